// What is left for people to do, so that the outside world agrees with the history.

part of repair

pub type Item<J: Job> = undo(J.Action) | perform(J.Action)

// An item of the job with this id.
pub data Outstanding<J: Job> { id: Int, item: Item<J> }

// Every job's outstanding items, in the history's order.
pub fn History.outstanding(self) -> List<Outstanding<J>> {
  claim is_outstanding_list(result, @entries)

  outstanding_in(@entries, Map())
}

// Returns what would be outstanding after this repair, and leaves the history as it is.
pub fn History.outstanding_after(self, amendments: [Amendment<J>]) -> List<Outstanding<J>>
    fails BadAmendment {
  claim succeeds == are_valid(amendments, @entries.size)
  claim if fails problem { is_problem_with(problem, amendments, @entries.size) }

  outstanding_in(@entries, @preview(amendments).revisions)
}

fn outstanding_in<J: Job>(
  entries: [Entry<J>],
  revisions: Map<Int, Revision<J>>,
) -> List<Outstanding<J>> {
  spec revised = with_revisions(entries, revisions)
  claim is_outstanding_list(result, revised)

  var list = List<Outstanding<J>>()
  for id, entry in entries {
    invariant is_outstanding_list(list, revised[..id])

    latest = if revisions.get(id) is some(revision) { revision.after } else { entry }
    list.append(with_id(id, latest.outstanding()))
  }

  list
}

fn with_id<J: Job>(id: Int, items: [Item<J>]) -> List<Outstanding<J>> {
  claim every listed in result { listed.id == id }
  claim every listed: Outstanding<J> {
    result.count_of(listed) == if listed.id == id { items.count_of(listed.item) } else { 0 }
  }

  items.map(item => Outstanding<J> { id, item })
}

// The job's items to undo, oldest first, and then those to perform, in the job's order.
pub fn Entry.outstanding(self) -> List<Item<J>> {
  claim every item: Item<J> { result.count_of(item) == @books().times_outstanding(item) }

  // Most jobs are like this, and need no counting.
  if @ledger is none and @issued == @outcome.actions { return [] }

  without(@needed(), @tally().waived)
}

// The items that are off the list because of a waiver that hasn't ended.
pub fn Entry.waived(self) -> List<Item<J>> {
  claim every item: Item<J> { result.count_of(item) == @books().times_waived(item) }

  unmatched(@needed(), @outstanding())
}

// What would be outstanding if nothing were waived.
fn Entry.needed(self) -> List<Item<J>> {
  claim every item: Item<J> { result.count_of(item) == @books().times_needed(item) }

  standing = @standing()
  as_items<J>(unmatched(standing, @outcome.actions), unmatched(@outcome.actions, standing))
}

fn as_items<J: Job>(to_undo: [J.Action], to_perform: [J.Action]) -> List<Item<J>> {
  claim every action: J.Action { result.count_of(:undo(action)) == to_undo.count_of(action) }
  claim every action: J.Action {
    result.count_of(:perform(action)) == to_perform.count_of(action)
  }

  to_undo.map(action => Item<J>.undo(action)) + to_perform.map(action => Item<J>.perform(action))
}

// The actions that were issued or recorded as performed, and not recorded as undone, oldest first.
pub fn Entry.standing(self) -> List<J.Action> {
  claim every action: J.Action {
    result.count_of(action) == max(@books().times_standing(action), 0)
  }

  var done = @issued, undone = List<J.Action>()
  for at, settlement in @settlements() {
    invariant every action: J.Action {
      done.count_of(action) - undone.count_of(action) == @books().up_to(at).times_standing(action)
    }

    match settlement.resolution {
      :undone(action) => undone.push(action)
      :performed(action) => done.push(action)
      :waived(_) => {}
    }
  }

  unmatched(done, undone)
}
