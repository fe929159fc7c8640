// Keeping a history, and what it hands out, from one run of a program to the next.

part of repair

// This job's record says that it read a value which the jobs before it didn't leave there.
pub data Inconsistent { id: Int }

Inconsistent is Shown {
  fn text(self) -> LogLine {
    "job {@id} read a value that the jobs before it didn't leave"
  }
}

// The entry at this place has another job's id, so entries were lost, doubled or put out of order.
pub data OutOfPlace { place: Int, saved_id: Int }

OutOfPlace is Shown {
  fn text(self) -> LogLine { "the entry of job {@saved_id} is out of place, at {@place}" }
}

// The settlement at `place` among this job's undoes what didn't stand, repeats a reference or has
// another job's id.
pub data BadLedger { id: Int, place: Int }

BadLedger is Shown {
  fn text(self) -> LogLine {
    "settlement {@place} of job {@id} couldn't have been recorded"
  }
}

// A starting state, as it's saved apart from the entries. A bare Map is written with no versions,
// so its keys and values would miss their `upgrade`.
pub data Start<J: Job> { state: Map<J.Key, J.Value> }

// What to save in place of `start`, if the history is saved in parts.
pub fn History.start_to_save(self) -> Start<J> {
  claim identical(result.state, @start)

  Start { state: @start }
}

// Rebuilds a history from its starting state and its entries, without running any job. If they were
// saved, `start` is the `state` of a Start. An entry that has no id takes its place as its id.
pub fn History.restore(take start: Map<J.Key, J.Value>, take entries: List<Entry<J>>) -> History<J>
    fails OutOfPlace | Inconsistent | BadLedger {
  spec given = old entries

  claim succeeds == can_restore(old start, given)

  // A rejection names the first place at which anything is wrong. If that entry has several faults,
  // it names the first of these three.
  claim if fails OutOfPlace { place, saved_id } {
    0 <= place < given.size
      and can_restore(old start, given[..place])
      and given[place].id == saved_id
      and saved_id != place
  }

  claim if fails Inconsistent { id } {
    0 <= id < given.size
      and can_restore(old start, given[..id])
      and may_be_at(given[id], id)
      and not reads_hold(given[id], old start, given[..id])
  }

  claim if fails BadLedger { id, place } {
    0 <= id < given.size
      and can_restore(old start, given[..id])
      and may_be_at(given[id], id)
      and reads_hold(given[id], old start, given[..id])
      and given[id].books().first_go_wrong_at(id, place)
  }

  claim if succeeds {
    are_numbered(result.entries, given) and identical(result.start, old start)
  }

  var state = start
  for place, entry in entries {
    invariant can_restore(start, entries[..place])
      and is_state_after(state, start, entries[..place])

    if entry.id is some(saved_id) and saved_id != place { fail OutOfPlace { place, saved_id } }
    if not entry.outcome.reads.all(cell => cell.holds_in(state)) { fail Inconsistent { id: place } }
    if entry.first_bad_settlement(place) is some(bad) { fail BadLedger { id: place, place: bad } }
    apply_writes(edit state, entry.outcome.writes)
  }

  for id, edit entry in entries { entry.id = id }

  // The reads were checked before the entries were numbered, and still hold.
  prove every id in 0..given.size {
    every key: J.Key {
      value_after(start, entries[..id], key) == value_after(start, given[..id], key)
    }
  }

  History { start, entries, state }
}

fn Entry.first_bad_settlement(self, id: Int) -> Int? {
  claim (result is none) == @books().are_sound(id)
  claim if result is some(place) { @books().first_go_wrong_at(id, place) }

  if @ledger is none { return none }

  var tally = Tally.unsettled(self)
  for place, settlement in @settlements() {
    invariant tally.has_facts_of(@books().up_to(place))
    invariant every at in 0..place {
      @books().up_to(at).could_record(id, @books().settlements[at])
    }

    // A waiver isn't judged, since the job may have called for other actions at the time.
    if settlement.id != id
        or tally.objection_to(settlement) is some(:reference_used | :not_standing) {
      return place
    }

    prove @books().up_to(place + 1) == @books().up_to(place).plus([settlement])
    tally.add(settlement, proof_only(@books().up_to(place)))
  }

  none
}

// The present state isn't saved, since it follows from these.
pub data Saved<J: Job> { start: Map<J.Key, J.Value>, entries: List<Entry<J>> }

// Only the outermost type can say `is_saved`. Without it, the caller's types would be written with
// no versions, and an old job would be loaded without its `upgrade`.
Saved<J: Json + Job of Json> is Json { is_saved = true }
Saved<J: Bytes<For> + Job of Bytes<For>> is Bytes { is_saved = true }
Start<J: Json + Job of Json> is Json { is_saved = true }
Start<J: Bytes<For> + Job of Bytes<For>> is Bytes { is_saved = true }
Entry<J: Json + Job of Json> is Json { is_saved = true }
Entry<J: Bytes<For> + Job of Bytes<For>> is Bytes { is_saved = true }
Receipt<J: Json + Job of Json> is Json { is_saved = true }
Receipt<J: Bytes<For> + Job of Bytes<For>> is Bytes { is_saved = true }
Report<J: Json + Job of Json> is Json { is_saved = true }
Report<J: Bytes<For> + Job of Bytes<For>> is Bytes { is_saved = true }
Change<J: Json + Job of Json> is Json { is_saved = true }
Change<J: Bytes<For> + Job of Bytes<For>> is Bytes { is_saved = true }
Notice<J: Json + Job of Json> is Json { is_saved = true }
Notice<J: Bytes<For> + Job of Bytes<For>> is Bytes { is_saved = true }
Revision<J: Json + Job of Json> is Json { is_saved = true }
Revision<J: Bytes<For> + Job of Bytes<For>> is Bytes { is_saved = true }

pub History<J> is StandIn {
  rejection = "must have each job at its id's place, reading what the jobs before it left, with no impossible settlements"

  fn stand_in(self) -> Saved<J> {
    claim identical(result.start, @start) and identical(result.entries, @entries)

    Saved { start: @start, entries: @entries }
  }

  fn from_stand_in(take saved: Saved<J>) -> History<J>? {
    claim (result is not none) == can_restore(old saved.start, old saved.entries)
    claim if result is some(history) {
      identical(history.start, old saved.start) and are_numbered(history.entries, old saved.entries)
    }

    History<J>.restore(saved.start, saved.entries) catch _ { return none }
  }
}
