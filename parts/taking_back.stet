// Taking back a repair, from the earlier records that its report has.

part of repair

// The first of a report's jobs that isn't there, or no longer has the inputs and results that the
// repair left it with.
pub type BadReport = unknown_job(Int) | job_changed(Int)

BadReport is Shown {
  fn text(self) -> LogLine {
    match self {
      :unknown_job(id) => "there is no job {id}"
      :job_changed(id) => "job {id} has changed since that repair"
    }
  }
}

// Gives each job that the report revised its earlier record. As in a repair, any job that then has
// read a value which turns out different is rerun.
pub fn History.take_back<J: Job + Equal>(edit self, repaired: Report<J>) -> Report<J>
    fails BadReport {
  spec before = old @entries

  claim succeeds == can_take_back(before, repaired.revisions)
  claim if fails problem {
    is_first_obstacle(problem, before, repaired.revisions) and identical(self, old self)
  }

  claim identical(@start, old @start) and @entries.size == before.size
  claim if succeeds {
    identical(@entries, with_revisions(before, result.revisions))
  }

  claim if succeeds {
    every id, _ in result.revisions { 0 <= id < before.size }
  }

  // Each of the report's jobs is taken back, and the rest fare as in a repair that leaves them
  // alone.
  claim if succeeds {
    every id, entry in before {
      found = result.revisions.get(id)
      if repaired.revisions.get(id) is some(mistake) {
        is_right_revision(found, entry, :take_back(mistake.before), @start, @entries[..id])
      } else {
        is_right_revision(found, entry, :leave, @start, @entries[..id])
      }
    }
  }

  claim if succeeds {
    every id, entry in before {
      repaired.revisions.has(id) or ends_waivers_at_notice(entry, @entries[id])
    }
  }

  // No waiver is revived for a job that people have acted on since the repair.
  claim every id, entry in before {
    if repaired.revisions.get(id) is some(mistake)
        and entry.books().are_acted_on_since(mistake.before.books()) {
      every item: Item<J> {
        @entries[id].books().times_waived(item) <= entry.books().times_waived(item)
      }
    }
  }

  claim every id, entry in before { keeps_settlements(entry, @entries[id]) }
  claim if succeeds { are_corrections(result.corrections, old @state, @state) }
  claim if succeeds { are_notices(result.notices, before, @entries) }
  claim if succeeds {
    result.revisions.keys().is_sorted() and result.notices.map(notice => notice.id).is_sorted()
  }

  // As for `repair`, this makes the result a full replay.
  claim if are_genuine(before)
      and every _, mistake in repaired.revisions { is_genuine(mistake.before) } {
    are_genuine(@entries)
  }

  check_report(@entries, repaired.revisions)
  @carry_out(:take_back(repaired.revisions))
}

fn check_report<J: Job + Equal>(entries: [Entry<J>], revisions: Map<Int, Revision<J>>) {
  claim succeeds == can_take_back(entries, revisions)
  claim if fails problem { is_first_obstacle(problem, entries, revisions) }

  // Whoever saved the report may not have kept its revisions in order.
  var first: Int? = none, matches = Matches<J> {}
  for id, revision in revisions {
    invariant first is not some(found)
      or (revisions.get(found) is some(bad) and not is_still(entries, found, bad.after))

    invariant every other, seen in revisions {
      _rest.has(other)
        or is_still(entries, other, seen.after)
        or (first is some(found) and found <= other)
    }

    if first is some(found) and found < id { continue }
    if entries.get(id) is some(entry) and entry.is_as_left(revision.after, edit matches) {
      continue
    }

    first = id
  }

  if first is some(id) {
    fail if 0 <= id < entries.size { BadReport.job_changed(id) } else { BadReport.unknown_job(id) }
  }
}

// Whether the job still has the inputs and results that a repair `left` it with.
fn Entry.is_as_left<J: Job + Equal>(self, left: Entry<J>, edit matches: Matches<J>) -> Bool {
  from self, left

  Outcome { status, reads, writes, actions } = left.outcome
  @outcome.status == status
    and matches.are_equal(@outcome.reads, reads)
    and @outcome.writes == writes
    and @outcome.actions == actions
    and are_same_inputs(@job, left.job)
}

// Inputs that hold a NaN don't equal themselves, yet their repair has to be able to be taken back.
fn are_same_inputs<J: Equal>(a: J, b: J) -> Bool { a == b or (a != a and b != b) }

// What was issued or settled has happened, so that doesn't come from `earlier`.
fn Entry.taken_back(self, earlier: Entry<J>, take outcome: Outcome<J>) -> Revision<J> {
  claim gets_back_waivers(earlier, self, result.after)

  // A job that gets no notice keeps its waivers, and the earlier ones were about the earlier list.
  revives = outcome.actions != @outcome.actions and outcome.actions == earlier.outcome.actions
  var revision = @revised(:taken_back, earlier.job, outcome)
  if revives { revision.after.bring_back_waivers(earlier) }
  revision
}
