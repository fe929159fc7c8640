// Terms for the claims about taking back a repair. None of this is compiled.

part of repair

// Whether job `id` is there, with the inputs and results of `left`. Inputs that hold a NaN don't
// equal themselves, and any two such count as the same.
pub spec fn is_still<J: Job + Equal>(entries: [Entry<J>], id: Int, left: Entry<J>) -> Bool {
  entry = entries.get(id) else return false
  entry.outcome == left.outcome
    and if entry.job == left.job { true } else { entry.job != entry.job and left.job != left.job }
}

pub spec fn can_take_back<J: Job + Equal>(
  entries: [Entry<J>],
  revisions: Map<Int, Revision<J>>,
) -> Bool {
  every id, revision in revisions { is_still(entries, id, revision.after) }
}

// Whether a rejection names the first of a report's jobs that's in the way, and says truly why.
pub spec fn is_first_obstacle<J: Job + Equal>(
  problem: BadReport,
  entries: [Entry<J>],
  revisions: Map<Int, Revision<J>>,
) -> Bool {
  named = match problem {
    :unknown_job(id) | :job_changed(id) => id
  }

  revisions.has(named)
    and (problem is :job_changed(_)) == (0 <= named < entries.size)
    and every id, revision in revisions {
      id > named or is_still(entries, id, revision.after) == (id < named)
    }
}

// Whether `after` is `before` with the record that it `had`, or if that read something which the
// `earlier` jobs no longer leave, with a new run of the inputs that it had.
pub spec fn gets_back<J: Job>(
  had: Entry<J>,
  before: Entry<J>,
  after: Entry<J>,
  start: Map<J.Key, J.Value>,
  earlier: [Entry<J>],
) -> Bool {
  opaque
  after.id == before.id
    and after.issued == before.issued
    and identical(after.job, had.job)
    and if reads_hold(had, start, earlier) {
      identical(after.outcome, had.outcome)
    } else {
      after.outcome.status is not :struck and is_genuine(after)
    }
}
