// Laws about several calls, for any type of job. Those that need a particular type are in this
// module's parts. Callers can't import any of it.

import bytes { Bytes }
import json { Json }
import ./repair {
  Amendment, History, Job, Notice, Outstanding, Report, Saved, Settlement, Start, Transaction,
  Entry, are_genuine, depends_only_on_reads, gives, history_is_full_replay, is_genuine,
  is_outstanding_list, is_state_after, replays_as_recorded,
}
import ./proofs/table_job { TableJob, table_job_depends_only_on_reads }

part proofs/table_histories, proofs/float_job, proofs/formats

// Someone who follows a notice ends up having done just what is due. They never undo what wasn't
// done, or undo an action only to perform it again.
pub proof fn following_a_notice_settles_it<J: Job>(notice: Notice<J>, action: J.Action) {
  spec done = notice.due_before.count_of(action)
  spec undone = notice.no_longer_due().count_of(action)
  spec performed = notice.newly_due().count_of(action)

  claim done - undone + performed == notice.due_now.count_of(action)
  claim undone <= done
  claim undone == 0 or performed == 0
}

// Someone who carries out a job's outstanding and waived items leaves standing just what it calls
// for. They never undo what doesn't stand, or undo an action only to perform it again.
pub proof fn carrying_out_leaves_what_is_due<J: Job>(
  history: History<J>,
  id: Int,
  action: J.Action,
) {
  require 0 <= id < history.entries.size

  spec entry = history.entries[id]
  spec items = entry.outstanding() + entry.waived()
  spec standing = entry.standing().count_of(action)
  spec undone = items.count_of(:undo(action))
  spec performed = items.count_of(:perform(action))

  claim standing - undone + performed == entry.outcome.actions.count_of(action)
  claim undone <= standing
  claim undone == 0 or performed == 0
}

// What's foreseen is what's outstanding once the repair is made.
pub fn foresee_and_repair<J: Job>(
  edit history: History<J>,
  amendments: [Amendment<J>],
) -> List<Outstanding<J>> {
  claim if succeeds { is_outstanding_list(result, history.entries) }

  foreseen = history.outstanding_after(amendments)
  _ = history.repair(amendments)
  foreseen
}

// A resent batch never counts twice.
pub fn settle_twice<J: Job>(edit history: History<J>, batch: [Settlement<J>]) {
  claim if succeeds { batch.is_empty() }

  history.settle(batch)
  history.settle(batch)
}

// Making a repair and taking it back leaves the history exactly as it was.
pub fn repair_and_take_back<J: Job + Equal>(edit history: History<J>, amendments: [Amendment<J>]) {
  claim succeeds
  claim identical(history.start, old history.start)
  claim identical(history.entries, old history.entries)
  claim history.state == old history.state

  spec original = history.entries
  report = history.repair(amendments) catch _ { return }
  spec repaired = history.entries
  _ = history.take_back(report)
  prove every id, entry in original {
    if identical(history.entries[..id], original[..id]) { identical(history.entries[id], entry) }
  }

  proof same_if_each_follows(history.entries, original, original.size)
}

proof fn same_if_each_follows<J: Job>(entries: [Entry<J>], others: [Entry<J>], count: Int) {
  require 0 <= count <= others.size, entries.size == others.size
  require every id, other in others {
    if identical(entries[..id], others[..id]) { identical(entries[id], other) }
  }

  claim identical(entries[..count], others[..count])

  if count > 0 { same_if_each_follows(entries, others, count - 1) }
}

// Whichever of a history's entries come back, in any order and however often, an id never comes to
// mean another job. Only a loss from the very end goes unnoticed.
pub fn restore_some<J: Job>(history: History<J>, ids: [Int]) -> History<J> {
  proved require every id in ids { 0 <= id < history.entries.size }
  claim succeeds == every place, id in ids { id == place }
  claim if succeeds {
    every id, entry in result.entries { identical(history.entries.get(id), some(entry)) }
  }

  History.restore(history.start, ids.map(id => history.entries[id]))
}

// A format writes a history as its Saved. That is always accepted again, and loses nothing, though
// the state isn't in it.
pub proof fn stand_in_loses_nothing<J: Job>(history: History<J>) {
  claim History<J>.from_stand_in(history.stand_in()) is some(loaded)
    and identical(loaded.start, history.start)
    and identical(loaded.entries, history.entries)
    and loaded.state == history.state
}
