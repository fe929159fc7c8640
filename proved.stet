// Laws about several calls, and proofs that need a particular type of job. Callers can't import
// this.

import bytes { Bytes }
import json { Json }
import ./repair {
  Amendment, History, Job, Notice, Outstanding, Report, Saved, Settlement, Start, Transaction,
  Entry, are_genuine, depends_only_on_reads, gives, history_is_full_replay, is_genuine,
  is_outstanding_list, is_state_after, replays_as_recorded,
}
import ./proofs/table_job { TableJob, table_job_depends_only_on_reads }

// The number picks one of the reports so far.
pub type Step = run(TableJob) | repair(List<Amendment<TableJob>>) | take_back(Int) | restore

// Whatever is run, repaired, taken back, rejected or restored, the state is that of a full replay.
pub fn history_after(start: Map<Int, Int>, steps: [Step]) -> History<TableJob> {
  claim succeeds and result.state == replayed(result).state

  var history = History<TableJob>.new(start), reports = List<Report<TableJob>>()
  for step in steps {
    // Each record came from a real run of its job, which is all that `replayed` needs.
    invariant are_genuine(history.entries)
    invariant every report in reports {
      every _, revision in report.revisions { is_genuine(revision.before) }
    }

    match step {
      :run(job) => _ = history.run(job)
      :repair(amendments) => reports.push(history.repair(amendments) catch _ { continue })
      :take_back(at) => {
        report = history.take_back(reports.get(at) else continue) catch _ { continue }
        reports.push(report)
      }
      :restore => history = History.restore(copy history.start, copy history.entries)
    }
  }

  history
}

// Runs every job that isn't struck out in a new history, and uses none of their recorded reads or
// writes.
pub fn replayed(history: History<TableJob>) -> History<TableJob> {
  proved require are_genuine(history.entries)
  claim result.state == history.state

  // It really is a replay, and not the history handed back.
  spec standing = history.entries.filter(entry => entry.outcome.status is not :struck)
  claim identical(result.start, history.start)
  claim identical(result.entries.map(entry => entry.job), standing.map(entry => entry.job))
  claim TableJob.run.calls.size == standing.size

  prove every entry in history.entries { depends_only_on_reads(entry.job) } by {
    table_job_depends_only_on_reads(entry.job)
  }

  proof history_is_full_replay(history)

  var replay = History<TableJob>.new(history.start)
  for id, entry in history.entries {
    invariant is_state_after(replay.state, history.start, history.entries[..id])

    if entry.outcome.status is not :struck {
      prove gives(entry.job, replay.state, entry.outcome)
      _ = replay.run(entry.job)
    }
  }

  replay
}

// How many jobs a report says were replaced, or rerun for a stale read.
pub spec fn reported_runs(report: Report<TableJob>) -> Int {
  report.revisions.values().count(revision => revision.cause is not :struck)
}

// A job's code is called just as often as the report says. The prover can only count those calls
// for a job type that it knows, which is why these claims aren't on History's methods.
pub fn counted_repair(
  edit history: History<TableJob>,
  amendments: [Amendment<TableJob>],
) -> Report<TableJob> {
  claim if succeeds { TableJob.run.calls.size == reported_runs(result) }
  claim if fails { TableJob.run never called }

  history.repair(amendments)
}

pub fn counted_preview(
  history: History<TableJob>,
  amendments: [Amendment<TableJob>],
) -> Report<TableJob> {
  claim if succeeds { TableJob.run.calls.size == reported_runs(result) }
  claim if fails { TableJob.run never called }

  history.preview(amendments)
}

pub fn counted_take_back(edit history: History<TableJob>, repaired: Report<TableJob>) {
  claim if fails { TableJob.run never called }

  _ = history.take_back(repaired)
}

pub fn counted_run(edit history: History<TableJob>, job: TableJob) {
  claim TableJob.run.calls.size == 1

  _ = history.run(job)
}

pub fn counted_restore(start: Map<Int, Int>, entries: List<Entry<TableJob>>) -> History<TableJob> {
  claim TableJob.run never called

  History.restore(start, entries)
}

pub fn counted_settle(edit history: History<TableJob>, batch: [Settlement<TableJob>]) {
  claim TableJob.run never called

  history.settle(batch)
}

// Someone who carries out a job's outstanding and waived items leaves standing just what it calls
// for. They never undo what doesn't stand, or undo an action only to perform it again.
pub proof fn carrying_out_leaves_what_is_due<J: Job>(
  history: History<J>,
  id: Int,
  action: J.Action,
) {
  require 0 <= id < history.entries.size

  spec entry = history.entries[id]
  spec items = entry.outstanding() + entry.waived()
  spec standing = entry.standing().count_of(action)
  spec undone = items.count_of(:undo(action))
  spec performed = items.count_of(:perform(action))

  claim standing - undone + performed == entry.outcome.actions.count_of(action)
  claim undone <= standing
  claim undone == 0 or performed == 0
}

// What's foreseen is what's outstanding once the repair is made.
pub fn foresee_and_repair<J: Job>(
  edit history: History<J>,
  amendments: [Amendment<J>],
) -> List<Outstanding<J>> {
  claim if succeeds { is_outstanding_list(result, history.entries) }

  foreseen = history.outstanding_after(amendments)
  _ = history.repair(amendments)
  foreseen
}

// Making a repair and taking it back leaves the history exactly as it was.
pub fn repair_and_take_back<J: Job + Equal>(edit history: History<J>, amendments: [Amendment<J>]) {
  claim succeeds
  claim identical(history.start, old history.start)
  claim identical(history.entries, old history.entries)
  claim history.state == old history.state

  spec original = history.entries
  report = history.repair(amendments) catch _ { return }
  spec repaired = history.entries
  _ = history.take_back(report)
  prove every id, entry in original {
    if identical(history.entries[..id], original[..id]) { identical(history.entries[id], entry) }
  }

  proof same_if_each_follows(history.entries, original, original.size)
}

proof fn same_if_each_follows<J: Job>(entries: [Entry<J>], others: [Entry<J>], count: Int) {
  require 0 <= count <= others.size, entries.size == others.size
  require every id, other in others {
    if identical(entries[..id], others[..id]) { identical(entries[id], other) }
  }

  claim identical(entries[..count], others[..count])

  if count > 0 { same_if_each_follows(entries, others, count - 1) }
}

// A resent batch never counts twice.
pub fn settle_twice<J: Job>(edit history: History<J>, batch: [Settlement<J>]) {
  claim if succeeds { batch.is_empty() }

  history.settle(batch)
  history.settle(batch)
}

// Someone who follows a notice ends up having done just what is due. They never undo what wasn't
// done, or undo an action only to perform it again.
pub proof fn following_a_notice_settles_it<J: Job>(notice: Notice<J>, action: J.Action) {
  spec done = notice.due_before.count_of(action)
  spec undone = notice.no_longer_due().count_of(action)
  spec performed = notice.newly_due().count_of(action)

  claim done - undone + performed == notice.due_now.count_of(action)
  claim undone <= done
  claim undone == 0 or performed == 0
}

// A job's inputs may hold floats and Maps, for which `==` doesn't mean "the same".
pub data LoadRates { rates: Map<Text, F64> }

pub LoadRates is Job {
  Key = Text
  Value = u64
  Action = Text

  fn run(self, edit tx: Transaction<LoadRates>) {
    for currency, rate in @rates { tx.put(currency, rate.bits()) }
  }
}

// These calls have History's claims proved for such a job.
pub fn use_every_call(
  edit history: History<LoadRates>,
  job: LoadRates,
  amendments: [Amendment<LoadRates>],
  batch: [Settlement<LoadRates>],
) {
  _ = history.run(job)
  _ = history.preview(amendments)
  for notice in history.repair(amendments).notices {
    _ = notice.no_longer_due() + notice.newly_due()
  }

  _ = history.outstanding() + history.outstanding_after(amendments)
  history.settle(batch)
  _ = history.take_back(history.preview(amendments))
  _ = History.restore(history.start, history.entries)
}

// Whichever of a history's entries come back, in any order and however often, an id never comes to
// mean another job. Only a loss from the very end goes unnoticed.
pub fn restore_some<J: Job>(history: History<J>, ids: [Int]) -> History<J> {
  proved require every id in ids { 0 <= id < history.entries.size }
  claim succeeds == every place, id in ids { id == place }
  claim if succeeds {
    every id, entry in result.entries { identical(history.entries.get(id), some(entry)) }
  }

  History.restore(history.start, ids.map(id => history.entries[id]))
}

// A format writes a history as its Saved. That is always accepted again, and loses nothing, though
// the state isn't in it.
pub proof fn stand_in_loses_nothing<J: Job>(history: History<J>) {
  claim History<J>.from_stand_in(history.stand_in()) is some(loaded)
    and identical(loaded.start, history.start)
    and identical(loaded.entries, history.entries)
    and loaded.state == history.state
}

// The formats need a sample job, since a caller's own types may lose something.
pub data Payment is Json, Bytes { account: Text, cents: Int }

pub Payment is Job {
  Key = Text
  Value = Int
  Action = Text

  fn run(self, edit tx: Transaction<Payment>) { tx.put(@account, @cents) }
}

pub proof fn saved_reads_back(saved: Saved<Payment>) {
  claim json.try_decode<Saved<Payment>>(json.encode(saved)) == saved
  claim bytes.try_decode<Saved<Payment>>(bytes.encode(saved)) == saved
}

pub proof fn start_reads_back(start: Start<Payment>) {
  claim json.try_decode<Start<Payment>>(json.encode(start)) == start
  claim bytes.try_decode<Start<Payment>>(bytes.encode(start)) == start
}

pub proof fn entry_reads_back(entry: Entry<Payment>) {
  claim json.try_decode<Entry<Payment>>(json.encode(entry)) == entry
  claim bytes.try_decode<Entry<Payment>>(bytes.encode(entry)) == entry
}

pub proof fn report_reads_back(report: Report<Payment>) {
  claim json.try_decode<Report<Payment>>(json.encode(report)) == report
  claim bytes.try_decode<Report<Payment>>(bytes.encode(report)) == report
}
