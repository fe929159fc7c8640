// What happens when a history's records came from job code that has since been mended.

import json { Json }
import repair { Amendment, Change, History, Job, Refusal, Report, Transaction }
import ./exchange { Trade, three_sales }

// `has_bug` stands for the old code, which added 100 too much.
data Deposit { amount: Int, has_bug: Bool = false }

Deposit is Job {
  Key = Text
  Value = Int
  Action = Int

  fn run(self, edit tx: Transaction<Deposit>) {
    credit = @amount + if @has_bug { 100 } else { 0 }
    tx.put("bank", (tx.get("bank") else 0) + credit)
    tx.request(credit)
  }
}

// Deposits of 1, 2 and 4 were run by the old code, and are restored under the mended code.
fn mended_history() -> History<Deposit> {
  var history = History<Deposit>.new()
  for amount in [1, 2, 4] { _ = history.run(Deposit { amount, has_bug: true }) }

  var entries = copy history.entries
  for edit entry in entries { entry.job.has_bug = false }
  History.restore(history.start, entries)
}

// Replaces each of these jobs with itself, unless it's struck out.
fn redo<J: Job>(edit history: History<J>, ids: [Int]) -> Report<J> {
  unstruck = ids.filter(id => history.entries[id].outcome.status is not :struck)
  history.repair(unstruck.map(id => Amendment<J>.replace(id, history.entries[id].job)))
}

test "a rerun uses the mended code, and other jobs keep their records" {
  var history = mended_history()
  _ = history.repair([:strike(1)])
  expect history.state.get("bank") == 101 + 4
}

test "replacing each unstruck job with itself gives a full replay by the mended code" {
  var history = mended_history()
  _ = history.repair([:strike(1)])
  notices = redo(edit history, [0, 1, 2]).notices
  expect history.state.get("bank") == 1 + 4
  expect notices.map(notice => (notice.id, notice.issued, notice.due_now)) == [(0, [101], [1])]
}

// The shop's next release, whose sale adds a fee of 1.
type MendedTrade = load_rate(Int) | sell(customer: Text, euros: Int)

MendedTrade is Json

MendedTrade is Job {
  Key = Text
  Value = Int
  Action = Text

  fn run(self, edit tx: Transaction<MendedTrade>) {
    match self {
      :load_rate(rate) => tx.put("rate", rate)
      :sell(customer, euros) => {
        rate = tx.get("rate") else fail Refusal { reason: "no rate" }
        tx.put(customer, euros * rate + 1)
        tx.request("charge {customer} {euros * rate + 1}")
      }
    }
  }
}

// This and the next are README.md's steps for mended code.
fn load_and_redo(saved: History<Trade>) -> History<MendedTrade> {
  var history = json.decode_saved<History<MendedTrade>>(json.encode(saved))
  _ = redo(edit history, List.filled_by(saved.entries.size, id => id))
  history
}

// Returns the report of the last step.
fn take_back_older(
  edit history: History<MendedTrade>,
  older: Report<Trade>,
) -> Report<MendedTrade> {
  taken_back = history.take_back(loaded(older))
  redo(edit history, taken_back.revisions.keys())
}

fn loaded(saved: Report<Trade>) -> Report<MendedTrade> {
  json.decode_saved<Report<MendedTrade>>(json.encode(saved))
}

test "a report from before the code was mended brings back the old code's result" {
  var earlier = three_sales()
  strike = earlier.repair([:strike(2)])
  var history = load_and_redo(earlier)
  _ = history.take_back(loaded(strike))
  expect history.state.values() == [20, 101, 120, 141]
}

test "the steps for mended code correct a job that an older report brings back" {
  var earlier = three_sales()
  strike = earlier.repair([:strike(2)])
  var history = load_and_redo(earlier)
  report = take_back_older(edit history, strike)
  expect history.state.values() == [20, 101, 121, 141]
  expect report.corrections == [Change { key: "B", before: 120, after: 121 }]
  expect history.entries[2].outstanding() == [:undo("charge B 120"), :perform("charge B 121")]
}

type JobId = Int where 0 <= it <= 3

test "those steps leave a full replay by the mended code, whatever was struck" (ids: List<JobId>) {
  var earlier = three_sales()
  strikes = ids.map(id => earlier.repair([:strike(id)]))
  var history = load_and_redo(earlier)
  for strike in strikes.reversed() {
    _ = take_back_older(edit history, strike)

    var replay = History<MendedTrade>.new()
    for entry in history.entries {
      if entry.outcome.status is not :struck { _ = replay.run(entry.job) }
    }

    expect history.state == replay.state
  }
}
