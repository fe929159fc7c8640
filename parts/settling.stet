// Recording what people did about a job's outside actions.

part of repair

// The first two are facts, so they needn't have been outstanding. A waiver takes an outstanding
// item off the list, until the job's next notice or until the item is carried out after all.
pub type Resolution<J: Job> = undone(J.Action) | performed(J.Action) | waived(Item<J>)

// The reference is any text, such as a refund's number, that the job with this id hasn't used.
pub data Settlement<J: Job> { id: Int, reference: Text, resolution: Resolution<J> }

// A job's settlements, oldest first. What stands and what's outstanding follow from these.
pub data Ledger<J: Job> {
  // A repair makes several copies of each entry that it revises, and they share this.
  settlements: Frozen<List<Settlement<J>>>,
  // How many of them came before the job's latest notice, which ended the waivers among those.
  before_notice: Size,
} where before_notice <= settlements.size

// If several of these apply to a settlement, the first is given.
pub type Objection = unknown_job | reference_used | not_standing | not_outstanding

// The first settlement of a batch that can't be taken. `place` counts from 0, and `id` is its
// job's.
pub data BadSettlement { place: Int, id: Int, reason: Objection }

BadSettlement is Shown {
  fn text(self) -> LogLine {
    match @reason {
      :unknown_job => "settlement {@place}: there is no job {@id}"
      :reference_used => "settlement {@place}: job {@id} already has one with this reference"
      :not_standing => "settlement {@place}: the action doesn't stand for job {@id}"
      :not_outstanding => "settlement {@place}: the item isn't outstanding for job {@id}"
    }
  }
}

// Records a batch in order, whole or not at all. It changes only the entries that the batch names.
pub fn History.settle(edit self, batch: [Settlement<J>]) fails BadSettlement {
  check_batch(@entries, batch)
  for id, settlements in batch.group_by(settlement => settlement.id) {
    @entries[id].record(settlements)
  }
}

// Every settlement of the job, oldest first.
pub fn Entry.settlements(self) -> [Settlement<J>] {
  if @ledger is some(ledger) { ledger.settlements.value } else { [] }
}

fn Entry.settled_before_notice(self) -> Int { @ledger?.before_notice else 0 }

fn Entry.end_waivers(edit self) {
  if edit @ledger is some(ledger) { ledger.before_notice = ledger.settlements.size }
}

fn Entry.record(edit self, settlements: [Settlement<J>]) {
  if edit @ledger is some(ledger) {
    ledger.settlements.edit_value(earlier => earlier.extend(settlements))
  } else {
    @ledger = Ledger { settlements: Frozen.of(copy settlements), before_notice: 0 }
  }
}

fn check_batch<J: Job>(entries: [Entry<J>], batch: [Settlement<J>]) {
  var tallies = Map<Int, Tally<J>>()
  for place, settlement in batch {
    id = settlement.id
    entry = entries.get(id) else fail BadSettlement { place, id, reason: :unknown_job }
    edit tally = tallies.get_or_insert_by(id, () => entry.tally())
    if tally.objection_to(settlement) is some(reason) { fail BadSettlement { place, id, reason } }
    tally.add(settlement)
  }
}

// What one job's settlements add up to, so that the next can be judged without going through them
// again. It's never kept or saved.
type Tally<J: Job> {
  references: Set<Text>,
  standing: Map<J.Action, Int>,
  due: Map<J.Action, Int>,
  waived: Map<Item<J>, Int>,
}

fn Tally.unsettled(entry: Entry<J>) -> Tally<J> {
  Tally {
    references: Set(),
    standing: counts_of(entry.issued),
    due: counts_of(entry.outcome.actions),
    waived: Map(),
  }
}

fn Entry.tally(self) -> Tally<J> {
  var tally = Tally.unsettled(self)
  for at, settlement in @settlements() {
    tally.add(settlement)
    if at + 1 == @settled_before_notice() { tally.waived.clear() }
  }

  tally
}

fn Tally.objection_to(self, settlement: Settlement<J>) -> Objection? {
  if @references.has(settlement.reference) { return :reference_used }
  match settlement.resolution {
    :undone(action) if (@standing.get(action) else 0) <= 0 => :not_standing
    :waived(item) if (@waived.get(item) else 0) >= @needed(item) => :not_outstanding
    else => none
  }
}

fn Tally.add(edit self, settlement: Settlement<J>) {
  @references.add(settlement.reference)
  match settlement.resolution {
    :undone(action) => @standing.get_or_insert(action, 0) -= 1
    :performed(action) => @standing.get_or_insert(action, 0) += 1
    :waived(item) => @waived.get_or_insert(item, 0) += 1
  }

  // The outstanding items count as carried out first, so a waiver ends only when none is left.
  item = settlement.resolution.item()
  needed = @needed(item)
  if edit @waived.get(item) is some(count) { count = min(count, needed) }
}

// How often the item would have to be carried out, if nothing were waived.
fn Tally.needed(self, item: Item<J>) -> Int {
  match item {
    :undo(action) => max((@standing.get(action) else 0) - (@due.get(action) else 0), 0)
    :perform(action) => max((@due.get(action) else 0) - (@standing.get(action) else 0), 0)
  }
}

fn Resolution.item(self) -> Item<J> {
  match self {
    :undone(action) => :undo(action)
    :performed(action) => :perform(action)
    :waived(item) => item
  }
}
