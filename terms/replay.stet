// Why a repaired history is a full replay, though most of its jobs weren't run again. None of this
// is compiled.

part of repair

pub spec fn gives<J: Job>(job: J, state: Map<J.Key, J.Value>, outcome: Outcome<J>) -> Bool {
  execute(job, state) returns _ and execute(job, state) == outcome
}

// Whether the entry is struck out, or records what its job really does in some state.
pub spec fn is_genuine<J: Job>(entry: Entry<J>) -> Bool {
  entry.outcome.status is :struck
    or any state: Map<J.Key, J.Value> { gives(entry.job, state, entry.outcome) }
}

// A history that's built by `run` and `repair` always has this. One that's restored has it if its
// entries came from the same job code.
pub spec fn are_genuine<J: Job>(entries: [Entry<J>]) -> Bool {
  every entry in entries { is_genuine(entry) }
}

// Whether a job does the same in any other state that has the values it read. proofs/table_job.stet
// proves this of any table of calls. That other code acts like a table rests on `Job.run` having no
// ports.
pub spec fn depends_only_on_reads<J: Job>(job: J) -> Bool {
  every first: Map<J.Key, J.Value> {
    every other: Map<J.Key, J.Value> {
      every outcome: Outcome<J> {
        not (gives(job, first, outcome) and agrees(other, outcome.reads))
          or gives(job, other, outcome)
      }
    }
  }
}

// Whether the job at `id`, run on what the jobs before it left, does just what its entry says. If
// that's so of every job, then replaying them all gives the history's own writes, and so its state.
pub spec fn replays_as_recorded<J: Job>(history: History<J>, id: Int) -> Bool {
  entry = history.entries.get(id) else return false
  entry.outcome.status is :struck or every state: Map<J.Key, J.Value> {
    not is_state_after(state, history.start, history.entries[..id])
      or gives(entry.job, state, entry.outcome)
  }
}

pub proof fn history_is_full_replay<J: Job>(history: History<J>) {
  require are_genuine(history.entries)
  require every entry in history.entries { depends_only_on_reads(entry.job) }
  claim every id in 0..history.entries.size { replays_as_recorded(history, id) }
}
