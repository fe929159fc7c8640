// Compares the package with a model that keeps plain lists of what stands and what's waived, and
// changes them one settlement at a time.

import random
import repair {
  Amendment, BadReport, BadSettlement, History, Item, Objection, Outstanding, Report, Resolution,
  Settlement,
}
import ./exchange { Trade }
import ./formats { Format }

data Books {
  // What the job requests, unless it's struck out.
  inputs: List<Text>,
  due: List<Text>,
  standing: List<Text>,
  is_struck: Bool = false,
  waived: List<Item<Trade>> = [],
  settlements: List<Settlement<Trade>> = [],
  times_acted_on: Int = 0,
}

// Removes the earliest that equals `item`, and returns whether there was one.
fn cancel<T: Equal + Owned + Copy>(edit items: List<T>, item: T) -> Bool {
  at = items.find(item) else return false
  items.remove(at)
  true
}

fn Books.outstanding(self) -> List<Item<Trade>> {
  var items = @standing.map(action => Item<Trade>.undo(action))
    + @due.map(action => Item<Trade>.perform(action))

  for action in @due { _ = cancel(edit items, :undo(action)) }
  for action in @standing { _ = cancel(edit items, :perform(action)) }
  for item in @waived { _ = cancel(edit items, item) }
  items
}

fn Books.carry_out(edit self, item: Item<Trade>) {
  @times_acted_on += 1
  if not @outstanding().has(item) { _ = cancel(edit @waived, item) }
  match item {
    :undo(action) => if not cancel(edit @standing, action) { fail Objection.not_standing }
    :perform(action) => @standing.push(action)
  }
}

fn Books.settle(edit self, settlement: Settlement<Trade>) {
  if @settlements.any(earlier => earlier.reference == settlement.reference) {
    fail Objection.reference_used
  }

  match settlement.resolution {
    :undone(action) => @carry_out(:undo(action))
    :performed(action) => @carry_out(:perform(action))
    :waived(item) if @outstanding().has(item) => @waived.push(item)
    :waived(_) => fail Objection.not_outstanding
  }

  @settlements.push(settlement)
}

fn settled(take model: List<Books>, batch: [Settlement<Trade>]) -> List<Books> {
  for place, settlement in batch {
    id = settlement.id
    if not 0 <= id < model.size { fail BadSettlement { place, id, reason: :unknown_job } }
    model[id].settle(settlement) catch reason { fail BadSettlement { place, id, reason } }
  }

  model
}

fn check_batch(edit history: History<Trade>, edit model: List<Books>, batch: [Settlement<Trade>]) {
  before = history
  model = settled(model, batch) catch problem {
    expect history.settle(batch) fails problem
    expect history.entries == before.entries
    return
  }

  history.settle(batch)
  for id, entry in before.entries {
    expect (history.entries[id] != entry) == batch.any(settlement => settlement.id == id)
  }
}

// A repair or a taking back, with the books of the job that it revised.
data PastRepair { report: Report<Trade>, id: Int, before: Books, after: Books }

// The job is struck out if it's to call for nothing.
fn check_repair(
  edit history: History<Trade>,
  edit model: List<Books>,
  id: Int,
  due: [Text],
) -> PastRepair {
  amendment: Amendment<Trade> = if due.is_empty() {
    :strike(id)
  } else {
    :replace(id, :request(due))
  }

  foreseen = history.outstanding_after([amendment])
  before = model[id]
  report = history.repair([amendment])
  for notice in report.notices { model[notice.id].waived.clear() }
  model[id].due = due
  model[id].is_struck = due.is_empty()
  if not due.is_empty() { model[id].inputs = due }
  expect history.outstanding() == foreseen
  PastRepair { report, id, before, after: model[id] }
}

// Returns none if the report is rejected.
fn check_taking_back(
  edit history: History<Trade>,
  edit model: List<Books>,
  past: PastRepair,
) -> PastRepair? {
  before = model[past.id]
  entries = copy history.entries
  if before.inputs != past.after.inputs or before.is_struck != past.after.is_struck {
    expect history.take_back(past.report) fails BadReport.job_changed(past.id)
    expect history.entries == entries
    return none
  }

  report = history.take_back(past.report)
  model[past.id] = before.taken_back_to(past.before)

  var taken_back_twice = copy history
  _ = taken_back_twice.take_back(report)
  expect taken_back_twice.entries == entries
  PastRepair { report, id: past.id, before, after: model[past.id] }
}

// At a notice, the job gets the waivers that it had earlier, or none if people have acted since.
fn Books.taken_back_to(self, earlier: Books) -> Books {
  if earlier.due == @due {
    return Books { ..self, inputs: earlier.inputs, is_struck: earlier.is_struck }
  }

  Books {
    ..self,
    inputs: earlier.inputs,
    is_struck: earlier.is_struck,
    due: earlier.due,
    waived: if @times_acted_on == earlier.times_acted_on { earlier.waived } else { [] },
  }
}

fn expect_agreement(history: History<Trade>, model: [Books]) {
  var all = List<Outstanding<Trade>>()
  for id, books in model {
    entry = history.entries[id]
    expect entry.standing() == books.standing and entry.settlements() == books.settlements
    expect entry.outstanding() == books.outstanding()
    expect entry.waived().map(item => "{item}").sorted()
      == books.waived.map(item => "{item}").sorted()
    for item in books.outstanding() { all.push(Outstanding { id, item }) }
  }

  expect history.outstanding() == all
}

test "any runs, repairs, batches, takings back and restores agree with plain lists" (seed: u32) {
  var rng = random.new(seed), history = History<Trade>.new(), model = List<Books>()
  var repairs = List<PastRepair>()
  for step in 0..120 {
    // With few jobs and actions, each job has a long past in which equal actions often meet.
    if step % 50 == 0 {
      due = random_actions(edit rng)
      _ = history.run(:request(due))
      model.push(Books { inputs: due, due, standing: due })
    }

    match rng.below(20) {
      0 => history = Format.json.reload(history)
      1 => history = Format.bytes.reload(history)
      2..=4 => {
        id = rng.below(model.size)
        repairs.push(check_repair(edit history, edit model, id, random_actions(edit rng)))
      }
      else => {
        batch = List.filled_by(1 + rng.below(3), _ => random_settlement(edit rng, model))
        check_batch(edit history, edit model, batch)
      }
    }

    expect_agreement(history, model)
    if rng.below(5) == 0 and rng.choice(repairs.last_items(3)) is some(past) {
      if check_taking_back(edit history, edit model, past) is some(next) { repairs.push(next) }
      expect_agreement(history, model)
    }
  }
}

fn random_action(edit rng: random.Rng) -> Text { "mail {rng.below(3)}" }

fn random_actions(edit rng: random.Rng) -> List<Text> {
  List.filled_by(rng.below(6), _ => random_action(edit rng))
}

fn random_settlement(edit rng: random.Rng, model: [Books]) -> Settlement<Trade> {
  id = if rng.below(20) == 0 { model.size } else { rng.below(model.size) }
  action = random_action(edit rng)
  outstanding = if model.get(id) is some(books) { books.outstanding() } else { [] }
  resolution: Resolution<Trade> = match rng.below(8) {
    0..=2 => :undone(action)
    3 | 4 => :performed(action)
    5 => :waived(if rng.below(2) == 0 { :undo(action) } else { :perform(action) })
    else => :waived(rng.choice(outstanding) else :undo(action))
  }

  Settlement { id, reference: "r{rng.below(200)}", resolution }
}
