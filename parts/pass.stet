// Going through a history in order, and finding the reads that no longer hold. A million jobs may
// have read one large value, so it mustn't be compared again for each of them.

part of repair

// A key is in doubt if a revised job was the last to write it, or no longer writes it.
type Doubt = unchecked | changed

type Pass<J: Job> {
  // What the jobs so far leave, as they've been revised.
  state: Map<J.Key, J.Value>,
  // Any other key has the value that it had before the revisions, so the history's reads of it
  // hold.
  doubts: Map<J.Key, Doubt> = Map(),
  // The last read that `fits` judged since each key was written, and whether it held.
  verdicts: Map<J.Key, (read Cell<J>, Bool)> = Map(),
}
  claim every key, verdict in @verdicts { verdict.1 == (verdict.0.value == @state.get(key)) }

// Goes past `entry`, which is the history's next after its `past`, and returns its revision if it
// needs one. `run` is how a job is run.
//
// This and what it's given are inline so that the prover can count a repair's runs.
inline fn Pass.step<J: Job, E>(
  edit self,
  entry: Entry<J>,
  instruction: Instruction<J>,
  past: ProofOnly<Past<J>>,
  run: fn(J, Map<J.Key, J.Value>) -> Outcome<J> fails E,
) -> Revision<J>? fails E {
  from instruction
  proved require are_right_doubts(@doubts, @state, past.start, past.entries)
  proved require reads_hold(entry, past.start, past.entries)

  revision = match instruction {
    :leave => {
      stale = @first_stale_read(entry, past) else {
        @keep(entry, past)
        return none
      }

      entry.revised(:stale_read(stale), entry.job, run(entry.job, @state))
    }
    :strike => entry.revised(:struck, entry.job, Outcome.struck())
    :replace(job) => entry.revised(:replaced, job, run(job, @state))
    :take_back(earlier) => {
      // Another repair may have changed a value that only the earlier record read.
      still_fits = @fits(earlier.outcome.reads)
      outcome = if still_fits { copy earlier.outcome } else { run(earlier.job, @state) }
      entry.taken_back(earlier, outcome)
    }
  }

  @amend(entry, revision.after.outcome, past)
  revision
}

fn Pass.first_stale_read(edit self, entry: Entry<J>, past: ProofOnly<Past<J>>) -> Change<J>? {
  spec reads = entry.outcome.reads

  proved require are_right_doubts(@doubts, @state, past.start, past.entries)
  proved require reads_hold(entry, past.start, past.entries)
  claim identical(@state, old @state)
  claim are_right_doubts(@doubts, @state, past.start, past.entries)
  claim (result is none) == agrees(@state, reads)
  claim if result is some(change) {
    change.after == @state.get(change.key)
      and change.before != change.after
      and any at, cell in reads {
        cell.key == change.key and cell.value == change.before and agrees(@state, reads[..at])
      }
  }

  for at, cell in entry.outcome.reads {
    invariant are_right_doubts(@doubts, @state, past.start, past.entries)
    invariant agrees(@state, reads[..at])

    edit doubt = @doubts.get(cell.key) else continue
    if doubt is :changed or not cell.holds_in(@state) {
      doubt = :changed
      return Change { key: cell.key, before: cell.value, after: @state.get(cell.key) }
    }

    @doubts.swap_remove(cell.key)
  }

  none
}

// Whether these reads hold. They come from a report, so the doubts say nothing about them.
fn Pass.fits(edit self, reads: [Cell<J>]) -> Bool {
  from reads
  claim result == agrees(@state, reads)
  claim identical(@state, old @state) and identical(@doubts, old @doubts)

  for cell in reads {
    holds = if @verdicts.get(cell.key) is some((last, held)) and last == cell {
      held
    } else {
      cell.holds_in(@state)
    }

    // Even an equal cell takes the last one's place, as the next is likelier to share its value.
    @verdicts[cell.key] = (cell, holds)
    if not holds { return false }
  }

  true
}

// Goes past an entry that stands as it is.
fn Pass.keep(edit self, entry: Entry<J>, past: ProofOnly<Past<J>>) {
  proved require are_right_doubts(@doubts, @state, past.start, past.entries)
  claim are_right_doubts(@doubts, @state, past.start, past.entries + [entry])
  claim every key: J.Key {
    @state.get(key) == value_after_writes((old @state).get(key), entry.outcome.writes, key)
  }

  @write(entry.outcome.writes)
  clear_doubts(edit @doubts, entry.outcome.writes)
  proof writes_decide_their_keys(entry.outcome.writes)
}

// Goes past an entry that is to have this outcome in place of its own.
fn Pass.amend(edit self, entry: Entry<J>, outcome: Outcome<J>, past: ProofOnly<Past<J>>) {
  proved require are_right_doubts(@doubts, @state, past.start, past.entries)
  claim are_right_doubts(@doubts, @state, past.start, past.entries + [entry])
  claim every key: J.Key {
    @state.get(key) == value_after_writes((old @state).get(key), outcome.writes, key)
  }

  @write(outcome.writes)
  raise_doubts(edit @doubts, entry.outcome.writes)
  raise_doubts(edit @doubts, outcome.writes)
  proof writes_decide_their_keys(entry.outcome.writes)
  proof writes_decide_their_keys(outcome.writes)
}

fn Pass.write(edit self, writes: [Cell<J>]) {
  claim identical(@doubts, old @doubts)
  claim every key: J.Key {
    @state.get(key) == value_after_writes((old @state).get(key), writes, key)
  }

  apply_writes(edit @state, writes)
  for cell in writes { @verdicts.swap_remove(cell.key) }
}

fn raise_doubts<J: Job>(edit doubts: Map<J.Key, Doubt>, writes: [Cell<J>]) {
  claim every key: J.Key {
    doubts.get(key)
      == if writes_key(writes, key) { some(Doubt.unchecked) } else { (old doubts).get(key) }
  }

  for cell in writes { doubts[cell.key] = :unchecked }
}

fn clear_doubts<J: Job>(edit doubts: Map<J.Key, Doubt>, writes: [Cell<J>]) {
  claim every key: J.Key {
    doubts.get(key) == if writes_key(writes, key) { none } else { (old doubts).get(key) }
  }

  for cell in writes { doubts.swap_remove(cell.key) }
}

fn Cell.holds_in(self, state: Map<J.Key, J.Value>) -> Bool {
  is_same<J.Value>(@value, state.get(@key))
}

// Use this in place of `==` on bare values, which would go through a Frozen that they share. As an
// optional or a part of a record, that is seen to be equal at once.
fn is_same<T: Equal>(a: read T?, b: read T?) -> Bool { a == b }
