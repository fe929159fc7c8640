// Laws that need the prover to look inside a job, and so are proved for table jobs.

part of proved

// The number picks one of the reports so far.
pub type Step = run(TableJob) | repair(List<Amendment<TableJob>>) | take_back(Int) | restore

// Whatever is run, repaired, taken back, rejected or restored, the state is that of a full replay.
pub fn history_after(start: Map<Int, Int>, steps: [Step]) -> History<TableJob> {
  claim succeeds and result.state == replayed(result).state

  var history = History<TableJob>.new(start), reports = List<Report<TableJob>>()
  for step in steps {
    // Each record came from a real run of its job, which is all that `replayed` needs.
    invariant are_genuine(history.entries)
    invariant every report in reports {
      every _, revision in report.revisions { is_genuine(revision.before) }
    }

    match step {
      :run(job) => _ = history.run(job)
      :repair(amendments) => reports.push(history.repair(amendments) catch _ { continue })
      :take_back(at) => {
        report = history.take_back(reports.get(at) else continue) catch _ { continue }
        reports.push(report)
      }
      :restore => history = History.restore(copy history.start, copy history.entries)
    }
  }

  history
}

// Runs every job that isn't struck out in a new history, and uses none of their recorded reads or
// writes.
pub fn replayed(history: History<TableJob>) -> History<TableJob> {
  proved require are_genuine(history.entries)
  claim result.state == history.state

  // It really is a replay, and not the history handed back.
  spec unstruck = history.entries.filter(entry => entry.outcome.status is not :struck)
  claim identical(result.start, history.start)
  claim identical(result.entries.map(entry => entry.job), unstruck.map(entry => entry.job))
  claim TableJob.run.calls.size == unstruck.size

  prove every entry in history.entries { depends_only_on_reads(entry.job) } by {
    table_job_depends_only_on_reads(entry.job)
  }

  proof history_is_full_replay(history)

  var replay = History<TableJob>.new(history.start)
  for id, entry in history.entries {
    invariant is_state_after(replay.state, history.start, history.entries[..id])

    if entry.outcome.status is not :struck {
      prove gives(entry.job, replay.state, entry.outcome)
      _ = replay.run(entry.job)
    }
  }

  replay
}

// How many jobs a report says were replaced, or rerun for a stale read.
pub spec fn reported_runs(report: Report<TableJob>) -> Int {
  report.revisions.values().count(revision => revision.cause is not :struck)
}

// A job's code is called just as often as the report says. The prover can only count those calls
// for a job type that it knows, which is why these claims aren't on History's methods.
pub fn counted_repair(
  edit history: History<TableJob>,
  amendments: [Amendment<TableJob>],
) -> Report<TableJob> {
  claim if succeeds { TableJob.run.calls.size == reported_runs(result) }
  claim if fails { TableJob.run never called }

  history.repair(amendments)
}

pub fn counted_preview(
  history: History<TableJob>,
  amendments: [Amendment<TableJob>],
) -> Report<TableJob> {
  claim if succeeds { TableJob.run.calls.size == reported_runs(result) }
  claim if fails { TableJob.run never called }

  history.preview(amendments)
}

pub fn counted_take_back(edit history: History<TableJob>, repaired: Report<TableJob>) {
  claim if fails { TableJob.run never called }

  _ = history.take_back(repaired)
}

pub fn counted_run(edit history: History<TableJob>, job: TableJob) {
  claim TableJob.run.calls.size == 1

  _ = history.run(job)
}

pub fn counted_restore(start: Map<Int, Int>, entries: List<Entry<TableJob>>) -> History<TableJob> {
  claim TableJob.run never called

  History.restore(start, entries)
}

pub fn counted_settle(edit history: History<TableJob>, batch: [Settlement<TableJob>]) {
  claim TableJob.run never called

  history.settle(batch)
}
