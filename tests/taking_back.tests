import json
import repair { BadReport, Cause, Change, History, Job, Report, Transaction }
import ./accounts { state_of }
import ./exchange { Trade, lines, performed, set_rate, six_items, three_sales, undone }

fn corrections(report: Report<Trade>) -> List<(Text, Int?, Int?)> {
  report.corrections.map(change => (change.key, change.before, change.after))
}

fn causes(report: Report<Trade>) -> List<(Int, Cause<Trade>)> {
  report.revisions.map((id, revision) => (id, revision.cause))
}

test "taking back a new rate leaves the shop as it was" {
  var history = three_sales()
  report = history.take_back(history.repair([:replace(0, :load_rate(2))]))
  expect corrections(report) == [("rate", 2, 20), ("A", 10, 100), ("B", 12, 120), ("C", 14, 140)]
  expect causes(report) == [(0, :taken_back), (1, :taken_back), (2, :taken_back), (3, :taken_back)]
  expect report.notices.map(notice => notice.id) == [1, 2, 3]
  expect report.notices[0].no_longer_due() == ["charge A 10"]
  expect report.notices[0].newly_due() == ["charge A 100"]
  expect history.outstanding().is_empty()
  expect json.encode(history) == json.encode(three_sales())
}

test "taking back a strike brings back the absent keys" {
  var history = three_sales()
  strike = history.repair([:strike(0)])
  expect corrections(history.take_back(strike))
    == [("rate", none, 20), ("A", none, 100), ("B", none, 120), ("C", none, 140)]

  expect history.entries.all(entry => entry.outcome.status is :committed)
  expect history.outstanding().is_empty()
}

test "a job is struck out again with its earlier inputs, and then the strike is taken back" {
  var history = three_sales()
  strike = history.repair([:strike(2)])
  replacement = history.repair([:replace(2, :sell("B", 9))])
  expect corrections(history.take_back(replacement)) == [("B", 180, none)]
  expect history.entries[2].outcome.status is :struck and history.entries[2].job == :sell("B", 6)
  expect lines(history.outstanding()) == ["2: undo charge B 120"]

  expect corrections(history.take_back(strike)) == [("B", none, 120)]
  expect history.outstanding().is_empty()
}

test "a repair can't be taken back twice, but its taking back can be taken back" {
  var history = three_sales()
  repaired = history.repair([:replace(0, :load_rate(2))])
  taken_back = history.take_back(repaired)
  expect history.take_back(repaired) fails BadReport.job_changed(0)

  _ = history.take_back(taken_back)
  expect history.state.get("rate") == 2 and lines(history.outstanding()) == six_items
}

test "a report is rejected if one of its jobs has changed" {
  var history = three_sales()
  repaired = history.repair([:replace(0, :load_rate(2))])
  _ = history.repair([:strike(2)])
  before = history
  expect history.take_back(repaired) fails BadReport.job_changed(2)
  expect history.entries == before.entries and history.state == before.state
}

test "a report is accepted once a later repair has left its jobs the same again" {
  var history = three_sales()
  first = history.repair([:replace(0, :load_rate(2))])
  set_rate(edit history, 3)
  expect history.take_back(first) fails BadReport.job_changed(0)

  set_rate(edit history, 2)
  _ = history.take_back(first)
  expect history.state == state_of([("rate", 20), ("A", 100), ("B", 120), ("C", 140)])
  expect history.outstanding().is_empty()
}

test "a strike's report is accepted once more if the job is struck out again" {
  var history = three_sales()
  first = history.repair([:strike(2)])
  _ = history.take_back(first)
  _ = history.repair([:strike(2)])
  expect corrections(history.take_back(first)) == [("B", none, 120)]
  expect history.outstanding().is_empty()
}

test "a job has changed if just its inputs have" {
  var history = three_sales()
  strike = history.repair([:strike(2)])
  _ = history.repair([:replace(2, :sell("B", 9))])
  _ = history.repair([:strike(2)])
  expect history.take_back(strike) fails BadReport.job_changed(2)
}

fn two_sales() -> History<Trade> { History.restore(Map(), copy three_sales().entries[..3]) }

test "a report is rejected if one of its jobs is unknown" {
  var history = two_sales()
  expect history.take_back(three_sales().preview([:strike(3)])) fails BadReport.unknown_job(3)
}

test "a rejection names the first job in the history's order, however the report was kept" {
  var report = three_sales().preview([:strike(1), :strike(2), :strike(3)])
  if each(false, true) {
    report.revisions = Map.of_pairs(report.revisions.map((id, found) => (id, found)).reversed())
  }

  var history = two_sales()
  expect history.take_back(report) fails BadReport.job_changed(1)
}

expect "{BadReport.unknown_job(3)}" == "there is no job 3"
expect "{BadReport.job_changed(2)}" == "job 2 has changed since that repair"

test "taking back a repair that had no amendments gives an empty report" {
  var history = three_sales()
  empty = history.repair([])
  expect history.take_back(empty) == Report { corrections: [], notices: [], revisions: Map() }
}

test "a sale that was made at the mistaken rate is rerun" {
  var history = three_sales()
  repaired = history.repair([:replace(0, :load_rate(2))])
  _ = history.run(:sell("D", 8))
  report = history.take_back(repaired)
  expect causes(report)[4] == (4, :stale_read(Change { key: "rate", before: 2, after: 20 }))
  expect history.state.get("D") == 160
  expect lines(history.outstanding()) == ["4: undo charge D 16", "4: perform charge D 160"]
}

test "a sale that refused for lack of the struck rate goes through, and issues nothing" {
  var history = three_sales()
  strike = history.repair([:strike(0)])
  expect history.run(:sell("D", 8)).status == :refused("no rate")

  report = history.take_back(strike)
  expect report.revisions.keys() == [0, 1, 2, 3, 4]
  expect report.notices.map(notice => notice.id) == [1, 2, 3, 4]
  expect report.revisions[4].cause == :stale_read(Change { key: "rate", before: none, after: 20 })
  expect history.state.get("D") == 160 and history.entries[4].issued.is_empty()
  expect lines(history.outstanding()) == ["4: perform charge D 160"]
}

test "a sale that comes back after the rate has changed is rerun at the new rate" {
  var history = three_sales()
  strike = history.repair([:strike(2)])
  set_rate(edit history, 2)
  report = history.take_back(strike)
  expect causes(report) == [(2, :taken_back)] and corrections(report) == [("B", none, 12)]
  expect lines(history.outstanding()) == six_items
}

test "what people did for the repair stays done, and so is outstanding" {
  var history = three_sales()
  repaired = history.repair([:replace(0, :load_rate(2))])
  done = [undone(1, "r1", "charge A 100"), performed(1, "r2", "charge A 10")]
  history.settle(done)
  _ = history.take_back(repaired)
  expect history.entries[1].settlements() == done
  expect lines(history.outstanding()) == ["1: undo charge A 10", "1: perform charge A 100"]
}

data Reading { celsius: F64 }

Reading is Job {
  Key = Int
  Value = Int
  Action = Int

  fn run(self, edit tx: Transaction<Reading>) { tx.put(0, 1) }
}

test "a job whose inputs hold a NaN can be taken back, unless they've been replaced by a number" {
  var history = History<Reading>.new()
  _ = history.run(Reading { celsius: 20.0 })
  repaired = history.repair([:replace(0, Reading { celsius: 0.0 / 0.0 })])
  _ = history.take_back(repaired)
  expect history.entries[0].job.celsius == 20.0
  expect history.take_back(repaired) fails BadReport.job_changed(0)
}

data Quote { prices: Frozen<Map<Text, F64>> }

Quote is Job {
  Key = Int
  Value = Int
  Action = Int

  fn run(self, edit tx: Transaction<Quote>) { tx.request(@prices.size) }
}

fn quote(price: F64) -> Quote { Quote { prices: Frozen.of(Map.of_pairs([("tea", price)])) } }

test "a job has changed if a price in its frozen table has, and not if the table is just a copy" {
  var history = History<Quote>.new()
  _ = history.run(quote(1.0))
  repaired = history.repair([:replace(0, quote(2.0))])
  _ = history.repair([:replace(0, quote(2.5))])
  expect history.take_back(repaired) fails BadReport.job_changed(0)

  _ = history.repair([:replace(0, quote(2.0))])
  _ = history.take_back(repaired)
  expect history.entries[0].job == quote(1.0)
}
