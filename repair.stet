// Repairs the damage that a bad input did to a history of jobs.

pub module

// Every index and sum here has to be proved safe. `must not panic` would ask that of the demo's
// jobs too.
must only panic explicitly

import bytes { Bytes }
import json { Json }
import tasks

part parts/job, parts/amend, parts/plan, parts/pass, parts/comparing, parts/taking_back
part parts/notice, parts/outstanding, parts/settling, parts/ledger, parts/counting, parts/saving

// The terms that the claims are written in.
part terms/recording, terms/state, terms/replay, terms/amending, terms/pass, terms/report
part terms/taking_back, terms/books, terms/ledger, terms/restoring

// A job as the history has it.
pub data Entry<J: Job> {
  // In a history, this is the entry's position. It's none in one that was saved with no id, until
  // that is restored.
  id: Int? = none,
  job: J,
  outcome: Outcome<J>,
  // The actions that `History.run` handed out. No repair changes these, since they have happened.
  issued: List<J.Action>,
  // It's none until the job's first settlement, so an entry that has none is saved without it.
  ledger: Ledger<J>? = none,
}

// The jobs that have been run, in order, and the state that they led to. A job's id is its position
// in `entries`.
pub type History<J: Job> {
  pub readonly start: Map<J.Key, J.Value>,
  pub readonly entries: List<Entry<J>>,
  pub readonly state: Map<J.Key, J.Value>,
}
  // Every job read what the jobs before it left, and the state is what they all left.
  claim all_reads_hold(@start, @entries)
  claim is_state_after(@state, @start, @entries)

  // Every entry knows its id, so it's saved with it.
  claim every id, entry in @entries { entry.id == id }

  // No job has undone what didn't stand, or used a reference twice.
  claim every id, entry in @entries { entry.books().are_sound(id) }

  // No method, now or later, drops a job or changes the record of what it issued.
  claim every pub method {
    old @entries.size <= @entries.size
      and every id, entry in old @entries { @entries[id].issued == entry.issued }
  }

  // Nor does any lose or alter a settlement.
  claim every pub method {
    every id, entry in old @entries {
      @entries.get(id) is some(now)
        and now.books().up_to(entry.books().settlements.size).settlements
          == entry.books().settlements
    }
  }

// What the caller has to carry out for a new job. If it refused, there are no writes or actions.
pub data Receipt<J: Job> { id: Int, status: Status, writes: List<Cell<J>>, actions: List<J.Action> }

pub fn History.new(take start: Map<J.Key, J.Value> = Map()) -> History<J> {
  claim result.entries.is_empty() and identical(result.start, old start)

  History { start, entries: [], state: start }
}

// Runs a new job on the present state, and records it even if it refuses. This is the only call
// that hands out actions to be performed.
pub fn History.run(edit self, take job: J) -> Receipt<J> {
  claim result.id == old @entries.size and identical(@start, old @start)
  claim identical(
    @entries,
    old @entries + [
      Entry {
        id: result.id,
        job: old job,
        outcome: execute(old job, old @state),
        issued: result.actions,
      },
    ],
  )
  claim result.status == @entries[result.id].outcome.status
  claim result.writes == @entries[result.id].outcome.writes
  claim result.actions == @entries[result.id].outcome.actions
  claim if are_genuine(old @entries) { are_genuine(@entries) }

  id = @entries.size
  outcome = execute(job, @state)
  receipt = Receipt { id, status: outcome.status, writes: outcome.writes, actions: outcome.actions }
  apply_writes(edit @state, outcome.writes)
  @entries.push(Entry { id, job, issued: outcome.actions, outcome })
  receipt
}

// A repair calls this once for every job in the history.
inline fn apply_writes<J: Job>(edit state: Map<J.Key, J.Value>, writes: [Cell<J>]) {
  claim every key: J.Key {
    state.get(key) == value_after_writes((old state).get(key), writes, key)
  }

  for cell in writes {
    if cell.value is some(value) { state[cell.key] = value } else { state.swap_remove(cell.key) }
  }
}
