import repair { Notice }
import ./accounts { Action, AccountJob, history_of }

test "a wrong charge is reported, and stays on record as what happened" {
  var history = history_of([:set("rate", 9), :sell("ann", 10)])
  notices = history.repair([:replace(0, :set("rate", 2))]).notices
  expect notices == [
    Notice {
      id: 1,
      issued: [:charge(90), :thank],
      due_before: [:charge(90), :thank],
      due_now: [:charge(20), :thank],
    },
  ]

  expect notices[0].no_longer_due() == [:charge(90)] and notices[0].newly_due() == [:charge(20)]
  expect history.entries[1].issued == [:charge(90), :thank]
}

test "a rerun that calls for the same actions needs no attention" {
  var history = history_of([:set("ann", 9), :withdraw("ann", 1)])
  report = history.repair([:replace(0, :set("ann", 5))])
  expect report.revisions.has(1) and report.notices.is_empty()
}

test "a struck job's actions are reported, and so are those of a job that now refuses" {
  var history = history_of([:set("rate", 2), :sell("ann", 10), :withdraw("ann", 5)])
  expect history.repair([:strike(1)]).notices.map(notice => (notice.id, notice.no_longer_due()))
    == [(1, [:charge(20), :thank]), (2, [:pay_out(5)])]
}

test "an action that should have happened is reported, and not issued" {
  var history = history_of([:set("ann", 1), :withdraw("ann", 5)])
  expect history.repair([:replace(0, :set("ann", 9))]).notices
    == [Notice { id: 1, issued: [], due_before: [], due_now: [:pay_out(5)] }]

  expect history.entries[1].issued.is_empty()
  expect history.run(:set("bo", 1)).actions.is_empty()
}

test "undoing a repair is reported too, since someone may have acted on its notice" {
  var history = history_of([:set("rate", 9), :sell("ann", 10)])
  _ = history.repair([:replace(0, :set("rate", 2))])
  notices = history.repair([:replace(0, :set("rate", 9))]).notices
  expect notices.size == 1 and notices[0].issued == notices[0].due_now
  expect notices[0].no_longer_due() == [:charge(20)] and notices[0].newly_due() == [:charge(90)]
}

test "a later repair doesn't repeat a notice" {
  var history = history_of([:set("ann", 1), :set("rate", 9), :sell("ann", 10)])
  _ = history.repair([:replace(1, :set("rate", 2))])
  report = history.repair([:strike(0)])
  expect report.revisions.has(2) and report.notices.is_empty()
}

test "equal actions are counted one by one" (before: List<Bool>, now: List<Bool>) {
  due_before = before.map(action_for)
  due_now = now.map(action_for)
  notice = Notice<AccountJob> { id: 0, issued: [], due_before, due_now }
  for action in [action_for(true), action_for(false)] {
    surplus = due_before.count(due => due == action) - due_now.count(due => due == action)
    expect notice.no_longer_due().count(listed => listed == action) == max(surplus, 0)
    expect notice.newly_due().count(listed => listed == action) == max(-surplus, 0)
  }
}

fn action_for(is_payment: Bool) -> Action {
  if is_payment { :pay_out(1) } else { :thank }
}
