// Taking back a repair, from the earlier records that its report has.

part of repair

// The first of a report's jobs that isn't there, or no longer has the inputs and results that the
// repair left it with.
pub type BadReport = unknown_job(Int) | job_changed(Int)

BadReport is Shown {
  fn text(self) -> LogLine {
    match self {
      :unknown_job(id) => "there is no job {id}"
      :job_changed(id) => "job {id} has changed since that repair"
    }
  }
}

// Gives each job that the report revised its earlier record. As in a repair, any job that then has
// read a value which turns out different is rerun.
pub fn History.take_back<J: Job + Equal>(edit self, repaired: Report<J>) -> Report<J>
    fails BadReport {
  check_report(@entries, repaired.revisions)
  Plan { report, state } = @plan(Map(), repaired.revisions)
  install(edit @entries, report.revisions)
  @state = state
  report
}

fn check_report<J: Job + Equal>(entries: [Entry<J>], revisions: Map<Int, Revision<J>>) {
  // Whoever saved the report may not have kept its revisions in order.
  var first: Int? = none
  for id, revision in revisions {
    if entries.get(id) is some(entry) and entry.is_as_left(revision.after) { continue }
    first = min(id, first else id)
  }

  if first is some(id) {
    fail if 0 <= id < entries.size { BadReport.job_changed(id) } else { BadReport.unknown_job(id) }
  }
}

// Inputs that hold a NaN don't equal themselves, yet their repair has to be able to be taken back.
fn Entry.is_as_left<J: Job + Equal>(self, left: Entry<J>) -> Bool {
  @outcome == left.outcome and (@job == left.job or (@job != @job and left.job != left.job))
}

// What was issued or settled has happened, so that doesn't come from `earlier`.
fn Entry.taken_back(self, earlier: Entry<J>, state: Map<J.Key, J.Value>) -> Revision<J> {
  // Another repair may have changed a value that only the earlier record read.
  still_fits = first_stale_read(earlier.outcome.reads, state) is none
  outcome = if still_fits { copy earlier.outcome } else { execute(earlier.job, state) }

  // A job that gets no notice keeps its waivers, and the earlier ones were about the earlier list.
  revives = outcome.actions != @outcome.actions and outcome.actions == earlier.outcome.actions
  var revision = @revised(:taken_back, earlier.job, outcome)
  if revives { revision.after.bring_back_waivers(earlier) }
  revision
}

// Leaves in force just the waivers that were in force in `earlier`.
fn Entry.bring_back_waivers(edit self, earlier: Entry<J>) {
  was = earlier.ledger else return
  edit ledger = @ledger else return

  // In a report from another history, the same places may hold other waivers.
  count = was.settlements.size
  if ledger.settlements.value.first_items(count) != was.settlements.value { return }

  var since = List<Int>()
  for place in count..ledger.settlements.size {
    if ledger.settlements.value[place].resolution is :waived(_) { since.push(place) }
  }

  ledger.before_notice = was.before_notice
  ledger.overtaken = if since.is_empty() {
    was.overtaken
  } else {
    Frozen.of(earlier.overtaken() + since)
  }
}
