// Going through a history in order, with the state that each job should have seen. A job that saw
// just that contributes its recorded writes, and isn't run.

part of repair

type Pass<J: Job> {
  // What the jobs so far leave, as they've been revised. It's the whole state, since a job that is
  // rerun may read keys that it never read before.
  state: Map<J.Key, J.Value>,
  doubts: Doubts<J> = Doubts {},
}

// Goes past `entry`, which is the history's next after its `past`, and returns its revision if it
// needs one. `outcome_of` gives what a job does in a state.
//
// This and the two `instruction` methods are inline, or `counted_repair` may not be proved.
inline fn Pass.step<J: Job, E>(
  edit self,
  entry: Entry<J>,
  instruction: Instruction<J>,
  past: ProofOnly<Past<J>>,
  outcome_of: fn(J, Map<J.Key, J.Value>) -> Outcome<J> fails E,
) -> Revision<J>? fails E {
  proved require are_right_doubts(@doubts, @state, past.start, past.entries)
  proved require reads_hold(entry, past.start, past.entries)

  revision = match instruction {
    :leave => {
      stale = @first_stale_read(entry, past) else {
        @apply_recorded(entry, past)
        return none
      }

      entry.revised(:stale_read(stale), entry.job, outcome_of(entry.job, @state))
    }
    :strike => entry.revised(:struck, entry.job, Outcome.struck())
    :replace(job) => entry.revised(:replaced, job, outcome_of(job, @state))
    :take_back(earlier) => entry.taken_back(earlier, outcome_of(earlier.job, @state))
  }

  @apply_revised(entry, revision.after.outcome, past)
  revision
}

fn Pass.first_stale_read(edit self, entry: Entry<J>, past: ProofOnly<Past<J>>) -> Change<J>? {
  spec reads = entry.outcome.reads

  proved require are_right_doubts(@doubts, @state, past.start, past.entries)
  proved require reads_hold(entry, past.start, past.entries)
  claim identical(@state, old @state)
  claim are_right_doubts(@doubts, @state, past.start, past.entries)
  claim (result is none) == agrees(@state, reads)
  claim if result is some(change) {
    change.after == @state.get(change.key)
      and change.before != change.after
      and any at, cell in reads {
        cell.key == change.key and cell.value == change.before and agrees(@state, reads[..at])
      }
  }

  for at, cell in entry.outcome.reads {
    invariant are_right_doubts(@doubts, @state, past.start, past.entries)
    invariant agrees(@state, reads[..at])

    if @doubts.is_stale(cell, @state) {
      return Change { key: cell.key, before: cell.value, after: @state.get(cell.key) }
    }
  }

  none
}

// Goes past an entry that stays as it is.
fn Pass.apply_recorded(edit self, entry: Entry<J>, past: ProofOnly<Past<J>>) {
  proved require are_right_doubts(@doubts, @state, past.start, past.entries)
  claim are_right_doubts(@doubts, @state, past.start, past.entries + [entry])
  claim every key: J.Key {
    @state.get(key) == value_after_writes((old @state).get(key), entry.outcome.writes, key)
  }

  apply_writes(edit @state, entry.outcome.writes)
  @doubts.clear(entry.outcome.writes)
  proof writes_decide_their_keys(entry.outcome.writes)
}

// Goes past an entry that is to have this outcome in place of its own.
fn Pass.apply_revised(edit self, entry: Entry<J>, outcome: Outcome<J>, past: ProofOnly<Past<J>>) {
  proved require are_right_doubts(@doubts, @state, past.start, past.entries)
  claim are_right_doubts(@doubts, @state, past.start, past.entries + [entry])
  claim every key: J.Key {
    @state.get(key) == value_after_writes((old @state).get(key), outcome.writes, key)
  }

  apply_writes(edit @state, outcome.writes)
  @doubts.raise(entry.outcome.writes)
  @doubts.raise(outcome.writes)
  proof writes_decide_their_keys(entry.outcome.writes)
  proof writes_decide_their_keys(outcome.writes)
}
