import json
import repair { BadSettlement, History, Item }
import ./exchange {
  Trade, lines, performed, repriced_sales, set_rate, six_items, three_sales, undone, waived,
  waived_sales,
}

const waived_items: List<Item<Trade>> = [:undo("charge C 140"), :perform("charge C 14")]

// `repriced_sales`, with both items of job 3 waived.
fn partly_waived_sales() -> History<Trade> {
  var history = repriced_sales()
  history.settle([waived(3, "w1", waived_items[0]), waived(3, "w2", waived_items[1])])
  history
}

test "the waivers that a repair ended come back" {
  var history = partly_waived_sales()
  repaired = history.repair([:replace(0, :load_rate(3))])
  expect history.outstanding().size == 6

  _ = history.take_back(repaired)
  expect lines(history.outstanding()) == six_items[..4]
  expect history.entries[3].waived() == waived_items and history.entries[3].settlements().size == 2
  expect json.encode(history) == json.encode(partly_waived_sales())
}

test "all 1,000 items of 500 sales are waived again when a strike of their rate is taken back" {
  var history = History<Trade>.new()
  _ = history.run(:load_rate(20))
  for n in 0..500 { _ = history.run(:sell("customer {n}", 5)) }
  set_rate(edit history, 2)
  history.settle(history.outstanding().map(listed => waived(listed.id, "{listed}", listed.item)))

  _ = history.take_back(history.repair([:strike(0)]))
  expect history.outstanding().is_empty()
  expect history.entries.sum(entry => entry.waived().size) == 1000
}

test "a waiver that was made since ends, and comes back if that is taken back in turn" {
  var history = repriced_sales()
  history.settle([waived(3, "w1", :perform("charge C 14"))])
  repaired = history.repair([:replace(0, :load_rate(3))])
  history.settle([waived(3, "w2", :undo("charge C 140"))])
  before = history

  taken_back = history.take_back(repaired)
  expect history.entries[3].waived() == [:perform("charge C 14")]
  expect history.entries[3].outstanding() == [:undo("charge C 140")]
  expect history.settle([waived(3, "w2", :undo("charge C 140"))]) fails BadSettlement {
    place: 0,
    id: 3,
    reason: :reference_used,
  }

  var waived_anew = copy history
  waived_anew.settle([waived(3, "w3", :undo("charge C 140"))])
  expect waived_anew.entries[3].waived() == waived_items

  _ = history.take_back(taken_back)
  expect history.entries == before.entries
}

test "no waiver comes back even if what people did since cancels out" {
  var history = waived_sales()
  repaired = history.repair([each(:strike(0), :replace(0, :load_rate(3)))])
  history.settle([undone(3, "r1", "charge C 140"), performed(3, "r2", "charge C 140")])
  _ = history.take_back(repaired)
  expect history.entries[3].waived().is_empty()
  expect lines(history.outstanding()) == ["3: undo charge C 140", "3: perform charge C 14"]
}

test "a job that was refunded since the repair gets back no waiver, and the others do" {
  var history = waived_sales()
  strike = history.repair([:strike(0)])
  history.settle([undone(3, "r1", "charge C 140")])
  _ = history.take_back(strike)
  expect lines(history.outstanding()) == ["3: perform charge C 14"]
  expect history.entries[3].waived().is_empty() and history.entries[3].settlements().size == 3
  expect history.entries[..3] == waived_sales().entries[..3]
}

test "waiving an item since the repair doesn't keep the earlier waivers from coming back" {
  var history = waived_sales()
  strike = history.repair([:strike(0)])
  history.settle([waived(3, "w", :undo("charge C 140"))])
  _ = history.take_back(strike)
  expect history.outstanding().is_empty()
  expect history.entries.map(entry => entry.waived().size) == [0, 2, 2, 2]
}

test "a refund from before the repair doesn't keep a waiver from coming back" {
  var history = repriced_sales()
  history.settle([undone(3, "r1", "charge C 140"), waived(3, "w", :perform("charge C 14"))])
  before = json.encode(history)
  _ = history.take_back(history.repair([:strike(0)]))
  expect history.entries[3].waived() == [:perform("charge C 14")] and json.encode(history) == before
}

test "a job that gets no notice keeps the waivers that were made since" {
  var history = repriced_sales()
  redone = history.repair([:replace(3, :sell("C", 7))])
  history.settle([waived(3, "w", :undo("charge C 140"))])
  _ = history.take_back(redone)
  expect history.entries[3].waived() == [:undo("charge C 140")]
}

test "striking a struck job changes nothing, and nor does taking that back" {
  var history = three_sales()
  _ = history.repair([:strike(2)])
  history.settle([waived(2, "w", :undo("charge B 120"))])
  second = history.repair([:strike(2)])
  for report in [second, history.take_back(second)] {
    expect report.revisions.keys() == [2]
    expect report.corrections.is_empty() and report.notices.is_empty()
  }

  expect history.entries[2].outcome.status is :struck
  expect history.entries[2].waived() == [:undo("charge B 120")] and history.outstanding().is_empty()
}

test "waivers that another repair ended stay ended" {
  var history = partly_waived_sales()
  redone = history.repair([:replace(3, :sell("C", 7))])
  set_rate(edit history, 3)
  set_rate(edit history, 2)
  _ = history.take_back(redone)
  expect lines(history.outstanding()) == six_items
}

test "waivers don't come back for a job that is rerun to other figures" {
  var history = partly_waived_sales()
  strike = history.repair([:strike(3)])
  set_rate(edit history, 3)
  _ = history.take_back(strike)
  expect history.entries[3].outstanding() == [:undo("charge C 140"), :perform("charge C 21")]
}

test "a report from a history with other settlements brings back no waiver" {
  foreign = partly_waived_sales().preview([:strike(3)])
  var history = repriced_sales()
  for n in 0..each(1, 2) { history.settle([waived(3, "other {n}", waived_items[n])]) }
  _ = history.repair([:strike(3)])
  settlements = copy history.entries[3].settlements()

  _ = history.take_back(foreign)
  expect lines(history.outstanding()) == six_items
  expect history.entries[3].settlements() == settlements
}
