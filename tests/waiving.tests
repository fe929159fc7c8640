import repair { BadSettlement, History }
import ./exchange { Trade, performed, repriced_sales, set_rate, three_sales, undone, waived }

test "waivers last until the job's next notice, and can be read afterward" {
  var history = repriced_sales()
  waivers = [waived(3, "w1", :undo("charge C 140")), waived(3, "w2", :perform("charge C 14"))]
  history.settle(waivers)
  expect history.entries[3].outstanding().is_empty()
  expect history.entries[3].standing() == ["charge C 140"]

  _ = history.repair([:replace(3, :sell("C", 7))])
  expect history.entries[3].outstanding().is_empty()
  expect history.entries[3].standing() == ["charge C 140"]
  expect history.entries[3].waived() == [:undo("charge C 140"), :perform("charge C 14")]

  set_rate(edit history, 3)
  expect history.entries[3].outstanding() == [:undo("charge C 140"), :perform("charge C 21")]
  set_rate(edit history, 2)
  expect history.entries[3].outstanding() == [:undo("charge C 140"), :perform("charge C 14")]
  expect history.entries[3].waived().is_empty() and history.entries[3].settlements() == waivers
}

// The shop, with a job 4 that requested these and was struck out.
fn with_struck_job(actions: [Text]) -> History<Trade> {
  var history = three_sales()
  _ = history.run(:request(actions))
  _ = history.repair([:strike(4)])
  history
}

test "a waiver ends when its item is carried out, after the equal ones that are outstanding" {
  var history = with_struck_job(["mail", "mail", "mail"])
  history.settle([waived(4, "w", :undo("mail"))])
  expect history.outstanding().size == 2
  for at, left in [1, 0, 0] {
    history.settle([undone(4, "r{at}", "mail")])
    expect history.outstanding().size == left
  }

  history.settle([performed(4, "p", "mail")])
  expect history.entries[4].outstanding() == [:undo("mail")]
}

test "a waiver takes the first of equal items, and no item can be waived twice" {
  var history = with_struck_job(["mail", "call", "mail"])
  history.settle([waived(4, "w1", :undo("mail"))])
  expect history.entries[4].outstanding() == [:undo("call"), :undo("mail")]
  expect history.settle([
    waived(4, "w2", :undo("mail")),
    waived(4, "w3", :undo("mail")),
  ]) fails BadSettlement { place: 1, id: 4, reason: :not_outstanding }
}

test "a notice for a change of order alone ends waivers too" {
  var history = with_struck_job(["mail", "a", "b"])
  _ = history.repair([:replace(4, :request(["a", "b"]))])
  history.settle([waived(4, "w", :undo("mail"))])
  expect history.repair([:replace(4, :request(["b", "a"]))]).notices.size == 1
  expect history.entries[4].outstanding() == [:undo("mail")]
}
