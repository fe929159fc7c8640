// What is left for people to do, so that the outside world agrees with the history.

part of repair

pub type Item<J: Job> = undo(J.Action) | perform(J.Action)

// An item of the job with this id.
pub data Outstanding<J: Job> { id: Int, item: Item<J> }

// Every job's outstanding items, in the history's order.
pub fn History.outstanding(self) -> List<Outstanding<J>> { outstanding_in(@entries, Map()) }

// Returns what would be outstanding after this repair, and leaves the history as it is.
pub fn History.outstanding_after(self, amendments: [Amendment<J>]) -> List<Outstanding<J>>
    fails BadAmendment {
  outstanding_in(@entries, @preview(amendments).revisions)
}

fn outstanding_in<J: Job>(
  entries: [Entry<J>],
  revisions: Map<Int, Revision<J>>,
) -> List<Outstanding<J>> {
  var list = List<Outstanding<J>>()
  for id, entry in entries {
    latest = if revisions.get(id) is some(revision) { revision.after } else { entry }
    list.append(latest.outstanding().map(item => Outstanding<J> { id, item }))
  }

  list
}

// The job's items to undo, oldest first, and then those to perform, in the job's order.
pub fn Entry.outstanding(self) -> List<Item<J>> {
  // Most jobs are like this, and need no counting.
  if @ledger is none and @issued == @outcome.actions { return [] }

  without(@needed(), @tally().waived)
}

// The items that are off the list because of a waiver that hasn't ended.
pub fn Entry.waived(self) -> List<Item<J>> { unmatched(@needed(), @outstanding()) }

// What would be outstanding if nothing were waived.
fn Entry.needed(self) -> List<Item<J>> {
  standing = @standing()
  unmatched(standing, @outcome.actions).map(action => Item<J>.undo(action))
    + unmatched(@outcome.actions, standing).map(action => Item<J>.perform(action))
}

// The actions that were issued or recorded as performed, and not recorded as undone, oldest first.
pub fn Entry.standing(self) -> List<J.Action> {
  claim every action: J.Action {
    result.count_of(action) == max(@books().times_standing(action), 0)
  }

  var done = @issued, undone = List<J.Action>()
  for at, settlement in @settlements() {
    invariant every action: J.Action {
      done.count_of(action) - undone.count_of(action) == @books().up_to(at).times_standing(action)
    }

    match settlement.resolution {
      :undone(action) => undone.push(action)
      :performed(action) => done.push(action)
      :waived(_) => {}
    }
  }

  unmatched(done, undone)
}
