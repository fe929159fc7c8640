// Keeping a history, and what it hands out, from one run of a program to the next.

part of repair

// This job's record says that it read a value which the jobs before it didn't leave there.
pub data Inconsistent { id: Int }

Inconsistent is Shown {
  fn text(self) -> LogLine {
    "job {@id} read a value that the jobs before it didn't leave"
  }
}

// Rebuilds a history from its `start` and `entries`, without running any job.
pub fn History.restore(take start: Map<J.Key, J.Value>, take entries: List<Entry<J>>) -> History<J>
    fails Inconsistent {
  claim succeeds == all_reads_hold(old start, old entries)

  // A rejection names the first job whose record can't be right.
  claim if fails Inconsistent { id } {
    0 <= id < old entries.size
      and all_reads_hold(old start, (old entries)[..id])
      and not reads_hold((old entries)[id], old start, (old entries)[..id])
  }

  claim if succeeds {
    identical(result.entries, old entries) and identical(result.start, old start)
  }

  var state = start
  for id, entry in entries {
    invariant all_reads_hold(start, entries[..id]) and is_state_after(state, start, entries[..id])

    if first_stale_read(entry.outcome.reads, state) is not none { fail Inconsistent { id } }
    apply_writes(edit state, entry.outcome.writes)
  }

  History { start, entries, state }
}

// The present state isn't saved, since it follows from these.
pub data Saved<J: Job> { start: Map<J.Key, J.Value>, entries: List<Entry<J>> }

// Only the outermost type can say `is_saved`. Without it, the caller's types would be written with
// no versions, and an old job would be loaded without its `upgrade`.
Saved<J: Json + Job of Json> is Json { is_saved = true }
Saved<J: Bytes<For> + Job of Bytes<For>> is Bytes { is_saved = true }
Entry<J: Json + Job of Json> is Json { is_saved = true }
Entry<J: Bytes<For> + Job of Bytes<For>> is Bytes { is_saved = true }
Receipt<J: Json + Job of Json> is Json { is_saved = true }
Receipt<J: Bytes<For> + Job of Bytes<For>> is Bytes { is_saved = true }
Report<J: Json + Job of Json> is Json { is_saved = true }
Report<J: Bytes<For> + Job of Bytes<For>> is Bytes { is_saved = true }
Change<J: Json + Job of Json> is Json { is_saved = true }
Change<J: Bytes<For> + Job of Bytes<For>> is Bytes { is_saved = true }
Notice<J: Json + Job of Json> is Json { is_saved = true }
Notice<J: Bytes<For> + Job of Bytes<For>> is Bytes { is_saved = true }
Revision<J: Json + Job of Json> is Json { is_saved = true }
Revision<J: Bytes<For> + Job of Bytes<For>> is Bytes { is_saved = true }

pub History<J> is StandIn {
  rejection = "must have only jobs that read what the jobs before them left"

  fn stand_in(self) -> Saved<J> {
    claim identical(result.start, @start) and identical(result.entries, @entries)

    Saved { start: @start, entries: @entries }
  }

  fn from_stand_in(take saved: Saved<J>) -> History<J>? {
    claim (result is not none) == all_reads_hold(old saved.start, old saved.entries)
    claim if result is some(history) {
      identical(history.start, old saved.start) and identical(history.entries, old saved.entries)
    }

    History<J>.restore(saved.start, saved.entries) catch _ { return none }
  }
}
