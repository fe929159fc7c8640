import repair { BadSettlement, Objection, Settlement }
import ./exchange {
  Trade, five_items, lines, partly_settled_sales, performed, repriced_sales, six_items, three_sales,
  undone, waived,
}

test "a later repair's items go by what people did, and its notices by the last notice" {
  var history = partly_settled_sales()
  expect lines(history.outstanding())
    == ["2: perform charge B 12", "3: undo charge C 140", "3: perform charge C 14"]

  notice = history.repair([:replace(0, :load_rate(3))]).notices[2]
  expect lines(history.outstanding()) == five_items
  expect notice.no_longer_due() == ["charge C 14"] and notice.newly_due() == ["charge C 21"]
}

test "a refund that a repair has overtaken is accepted, and has to be charged again" {
  var history = three_sales()
  _ = history.repair([:strike(2)])
  expect lines(history.outstanding()) == ["2: undo charge B 120"]
  _ = history.repair([:replace(2, :sell("B", 6))])
  expect history.outstanding().is_empty()

  history.settle([undone(2, "r1", "charge B 120")])
  expect lines(history.outstanding()) == ["2: perform charge B 120"]
}

test "an undo takes the oldest equal action, and actions of different jobs never cancel" {
  var history = three_sales()
  _ = history.run(:request(["mail", "call"]))
  history.settle([performed(4, "r1", "mail"), undone(4, "r2", "mail")])
  expect history.entries[4].standing() == ["call", "mail"] and history.outstanding().is_empty()

  history.settle([undone(4, "r3", "mail"), performed(1, "r1", "mail")])
  expect lines(history.outstanding()) == ["1: undo mail", "4: perform mail"]
}

fn expect_rejected(batch: [Settlement<Trade>], place: Int, reason: Objection) {
  var history = repriced_sales()
  problem = BadSettlement { place, id: batch[place].id, reason }
  expect history.settle(batch) fails problem
  expect lines(history.outstanding()) == six_items and history.entries == repriced_sales().entries
  expect history.settle([undone(1, "r1", "charge A 100")]) succeeds
}

test "a bad batch is rejected whole, at its first bad settlement and for the first reason" {
  refund = undone(1, "r1", "charge A 100")
  charge = performed(1, "r2", "charge A 10")
  expect_rejected([refund, undone(1, "r2", "charge A 100")], 1, :not_standing)
  expect_rejected([refund, refund], 1, :reference_used)
  expect_rejected([charge, charge], 1, :reference_used)
  expect_rejected([waived(1, "r1", :perform("charge A 100"))], 0, :not_outstanding)
  expect_rejected([refund, waived(1, "r2", :undo("charge A 100"))], 1, :not_outstanding)
  expect_rejected([refund, waived(1, "r1", :undo("charge A 100"))], 1, :reference_used)
  expect_rejected([waived(4, "r1", :undo("charge A 100"))], 0, :unknown_job)
  expect_rejected([undone(4, "r1", "charge A 100")], 0, :unknown_job)
  expect_rejected([refund, performed(each(4, -1), "r1", "mail"), refund], 1, :unknown_job)
  expect_rejected([undone(1, "r1", "charge A 10"), charge], 0, :not_standing)
}

test "an empty batch succeeds" {
  var history = repriced_sales()
  history.settle([])
  expect history.entries == repriced_sales().entries
}

test "a resent batch doesn't count twice" {
  var history = repriced_sales()
  batch: List<Settlement<Trade>> = [performed(1, "", "charge A 10")]
  history.settle(batch)
  expect history.settle(batch) fails BadSettlement { place: 0, id: 1, reason: :reference_used }
  expect history.entries[1].settlements() == batch
}

test "references are compared exactly, and what's performed for a job needn't be due" {
  var history = three_sales()
  for reference in ["r1", "R1", "r1 "] { history.settle([performed(0, reference, "mail")]) }
  expect history.settle([performed(0, "r1", "mail")]) fails BadSettlement {
    place: 0,
    id: 0,
    reason: :reference_used,
  }

  expect history.repair([:replace(0, :load_rate(2))]).notices.map(notice => notice.id) == [1, 2, 3]
  expect lines(history.outstanding()) == List<Text>.filled(3, "0: undo mail") + six_items
}

fn message(reason: Objection) -> Text { "{BadSettlement { place: 2, id: 7, reason }}" }

test message {
  :unknown_job     => "settlement 2: there is no job 7"
  :reference_used  => "settlement 2: job 7 already has one with this reference"
  :not_standing    => "settlement 2: the action doesn't stand for job 7"
  :not_outstanding => "settlement 2: the item isn't outstanding for job 7"
}
