// Terms for what a revision does to a job's ledger. None of this is compiled.

part of repair

// Whether a job has the same settlements, and unless it got a notice, the very same ledger.
pub spec fn keeps_settlements<J: Job>(before: Entry<J>, after: Entry<J>) -> Bool {
  opaque
  after.books().settlements == before.books().settlements
    and (after.ledger is none) == (before.ledger is none)
    and (after.outcome.actions != before.outcome.actions or identical(after.ledger, before.ledger))
}

// Whether a repair kept a job's settlements, and ended its waivers just if it gave it a notice.
pub spec fn ends_waivers_at_notice<J: Job>(before: Entry<J>, after: Entry<J>) -> Bool {
  opaque
  was = before.books()
  now = after.books()
  keeps_settlements(before, after)
    and now.before_notice
      == if now.due == was.due { was.before_notice } else { was.settlements.size }
}

// This is the earlier name for that, which an importer's claims may use.
pub spec fn keeps_ledger<J: Job>(before: Entry<J>, after: Entry<J>) -> Bool {
  ends_waivers_at_notice(before, after)
}

// Whether a job whose notice gives it back the actions that it `had` is left with just the waivers
// that it had then, unless people have acted on it since. Any other job's ledger is treated as a
// repair would treat it.
pub spec fn gets_back_waivers<J: Job>(had: Entry<J>, before: Entry<J>, after: Entry<J>) -> Bool {
  opaque
  due = after.outcome.actions
  if due != before.outcome.actions
      and due == had.outcome.actions
      and before.books().starts_with(had.books())
      and not before.books().are_acted_on_since(had.books()) {
    keeps_settlements(before, after) and has_waivers_of(had, after)
  } else {
    ends_waivers_at_notice(before, after)
  }
}

// Whether every waiver has ended but for those that hadn't in `had`. If nothing has been settled
// since, the ledger is the very same.
pub spec fn has_waivers_of<J: Job>(had: Entry<J>, entry: Entry<J>) -> Bool {
  then = had.books()
  now = entry.books()
  (now.settlements != then.settlements
      or (entry.ledger is none) != (had.ledger is none)
      or identical(entry.ledger, had.ledger))
    and every place, settlement in now.settlements {
      settlement.resolution is not :waived(_)
        or now.has_ended(place) == (place >= then.settlements.size or then.has_ended(place))
    }
}

proof fn a_kept_ledger_stays_sound<J: Job>(before: Entry<J>, after: Entry<J>, id: Int) {
  require before.books().are_sound(id), after.issued == before.issued
  require ends_waivers_at_notice(before, after) or keeps_settlements(before, after)
  claim after.books().are_sound(id)
}
