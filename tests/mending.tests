// What happens when a history's records came from job code that has since been mended.

import repair { Amendment, History, Job, Transaction }

// `has_bug` stands for the old code, which added 100 too much.
data Deposit { amount: Int, has_bug: Bool = false }

Deposit is Job {
  Key = Text
  Value = Int
  Action = Int

  fn run(self, edit tx: Transaction<Deposit>) {
    credit = @amount + if @has_bug { 100 } else { 0 }
    tx.put("bank", (tx.get("bank") else 0) + credit)
    tx.request(credit)
  }
}

// Deposits of 1, 2 and 4 were run by the old code, and are restored under the mended code.
fn mended_history() -> History<Deposit> {
  var history = History<Deposit>.new()
  for amount in [1, 2, 4] { _ = history.run(Deposit { amount, has_bug: true }) }

  var entries = copy history.entries
  for edit entry in entries { entry.job.has_bug = false }
  History.restore(history.start, entries)
}

test "a rerun uses the mended code, and other jobs keep their records" {
  var history = mended_history()
  _ = history.repair([:strike(1)])
  expect history.state.get("bank") == 101 + 4
}

test "replacing each job that stands with itself gives a full replay by the mended code" {
  var history = mended_history()
  _ = history.repair([:strike(1)])

  var redo = List<Amendment<Deposit>>()
  for id, entry in history.entries {
    if entry.outcome.status is not :struck { redo.push(:replace(id, entry.job)) }
  }

  notices = history.repair(redo).notices
  expect history.state.get("bank") == 1 + 4
  expect notices.map(notice => (notice.id, notice.issued, notice.due_now)) == [(0, [101], [1])]
}
