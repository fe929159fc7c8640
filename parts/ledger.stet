// A job's settlements, and which of its waivers a notice has ended.

part of repair

// A job's settlements, oldest first. What stands and what's outstanding follow from these.
//
// A notice has ended a waiver if its place is below `before_notice`, or is in `overtaken`. The two
// mean the same, but both are part of the saved form. Only this file's code tells them apart.
pub data Ledger<J: Job> {
  // A repair makes several copies of each entry that it revises, and they share this.
  settlements: Frozen<List<Settlement<J>>>,
  // Each notice sets this to the number of settlements. It only goes back if a taking back brings
  // back the job's earlier waivers.
  before_notice: Size,
  // The places of the waivers that stayed ended then, since they were about the repair that was
  // taken back. A ledger that has none is saved without it.
  overtaken: Frozen<List<Int>>? = none,
}
  where before_notice <= settlements.size,
    overtaken is not some(places) or places.all(place => place < settlements.size)

// Every settlement of the job, oldest first.
pub fn Entry.settlements(self) -> [Settlement<J>] {
  claim result == @books().settlements

  if @ledger is some(ledger) { ledger.settlements.value } else { [] }
}

fn Entry.record(edit self, settlements: [Settlement<J>]) {
  proved require not settlements.is_empty()
  claim is_settled(old self, self, settlements)

  if edit @ledger is some(ledger) {
    ledger.settlements.edit_value(earlier => earlier.extend(settlements))
  } else {
    @ledger = Ledger { settlements: Frozen.of(copy settlements), before_notice: 0 }
  }
}

// The places at which a notice has ended a waiver, in a form that's quick to ask.
type EndedWaivers { below: Int, others: Set<Int> }

fn EndedWaivers.has(self, place: Int) -> Bool { place < @below or @others.has(place) }

fn Entry.ended_waivers(self) -> EndedWaivers {
  ledger = @ledger else return EndedWaivers { below: 0, others: Set() }
  EndedWaivers { below: ledger.before_notice, others: Set.of(ledger.overtaken_places()) }
}

fn Ledger.overtaken_places(self) -> [Int] {
  if @overtaken is some(places) { places.value } else { [] }
}

fn Entry.end_waivers(edit self) {
  if edit @ledger is some(ledger) {
    ledger.before_notice = ledger.settlements.size
    ledger.overtaken = none
  }
}

// Leaves in force just the waivers that were in force in `earlier`, unless people have acted since.
fn Entry.bring_back_waivers(edit self, earlier: Entry<J>) {
  spec ended = old @books()

  proved require @books().before_notice == @books().settlements.size
  claim identical(self, Entry { ..old self, ledger: @ledger })
  claim @books().settlements == ended.settlements and (@ledger is none) == (old @ledger is none)
  claim if ended.starts_with(earlier.books()) and not ended.are_acted_on_since(earlier.books()) {
    has_waivers_of(earlier, self)
  } else {
    identical(self, old self)
  }

  // A job's waivers are decided together, on what stood then, so one refund outdates them all.
  if earlier.ledger is some(was) and @ledger is some(now) and now.adds_only_waivers(was) {
    @ledger = now.with_waivers_of(was)
  }
}

// Whether these are the `earlier` ledger's settlements, followed by nothing but waivers. One from
// another history may have other settlements at the same places.
fn Ledger.adds_only_waivers(self, earlier: Ledger<J>) -> Bool {
  count = earlier.settlements.size
  @settlements.value.first_items(count) == earlier.settlements.value
    and @settlements.value[count..].all(settlement => settlement.resolution is :waived(_))
}

// These settlements, with each waiver ended that had ended in `earlier` or was made since.
fn Ledger.with_waivers_of(self, earlier: Ledger<J>) -> Ledger<J> {
  proved require earlier.settlements.size <= @settlements.size

  var since = List<Int>()
  for place in earlier.settlements.size..@settlements.size { since.push(place) }
  overtaken = if since.is_empty() {
    earlier.overtaken
  } else {
    Frozen.of(earlier.overtaken_places() + since)
  }

  // allow(slow-guard): there are no more places than the settlements that the caller has compared
  Ledger { settlements: @settlements, before_notice: earlier.before_notice, overtaken }
}
