// The outside actions that a repair leaves for a person to deal with.

part of repair

// A job whose outside actions a repair has changed. Nothing in it is to be performed automatically.
pub data Notice<J: Job> {
  id: Int,
  // What really happened, when the job first ran.
  issued: List<J.Action>,
  // What the job called for until this repair. That is `issued`, unless it has had a notice before.
  due_before: List<J.Action>,
  due_now: List<J.Action>,
}

// The actions that a person may have to undo. This and `newly_due` are measured from the job's
// previous notice and not from `issued`, so that two notices never ask for the same refund.
pub fn Notice.no_longer_due(self) -> List<J.Action> {
  claim every action: J.Action {
    result.count_of(action) == max(@due_before.count_of(action) - @due_now.count_of(action), 0)
  }

  unmatched(@due_before, @due_now)
}

// The actions that a person may have to perform.
pub fn Notice.newly_due(self) -> List<J.Action> {
  claim every action: J.Action {
    result.count_of(action) == max(@due_now.count_of(action) - @due_before.count_of(action), 0)
  }

  unmatched(@due_now, @due_before)
}

fn notices_for<J: Job>(revisions: Map<Int, Revision<J>>) -> List<Notice<J>> {
  claim every at, notice in result {
    revisions.get(notice.id) is some(revision)
      and notice.issued == revision.before.issued
      and notice.due_before == revision.before.outcome.actions
      and notice.due_now == revision.after.outcome.actions
      and notice.due_before != notice.due_now
      and every earlier in 0..at { result[earlier].id != notice.id }
  }

  claim every id, revision in revisions {
    revision.before.outcome.actions == revision.after.outcome.actions
      or any notice in result { notice.id == id }
  }

  claim if revisions.keys().is_sorted() { result.map(notice => notice.id).is_sorted() }

  var notices = List<Notice<J>>()
  for id, revision in revisions {
    due_before = revision.before.outcome.actions
    due_now = revision.after.outcome.actions
    if due_now != due_before {
      notices.push(Notice { id, issued: revision.before.issued, due_before, due_now })
    }
  }

  notices
}
