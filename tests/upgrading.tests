// A history outlives the release that saved it, and the caller's types change in the meantime.
// Here the earlier release counted in dollars and numbered its accounts. The later one counts in
// cents and names them, so its jobs, keys, values and actions all have an `upgrade`.

import bytes { Anywhere, Bytes }
import json { Json }
import repair { Change, Entry, History, Job, Settlement, Start, Transaction }
import ./accounts { state_of }
import ./exchange { Trade, lines }
import ./formats { Format }

data OldAccount is Json, Bytes { id: u8 }
data OldMoney is Json, Bytes { amount: i32 }
data OldSale is Json, Bytes { account: OldAccount, price: u8 }

OldSale is Job {
  Key = OldAccount
  Value = OldMoney
  Action = OldMoney

  fn run(self, edit tx: Transaction<OldSale>) {
    tx.put(@account, OldMoney { amount: (tx.get(@account)?.amount else 0) + @price })
    tx.request(OldMoney { amount: @price })
  }
}

data Account { id: Text }
data Money { amount: Int }
data Sale { account: Account, price: Int }

Account is Json, Bytes {
  version = 2

  fn upgrade(take old: OldAccount) -> Account { Account { id: "till {old.id}" } }
}

Money is Json, Bytes {
  version = 2

  fn upgrade(take old: OldMoney) -> Money { Money { amount: Int(old.amount) * 100 } }
}

Sale is Json, Bytes {
  version = 2

  fn upgrade(take old: OldSale) -> Sale { sale(old.account.id, old.price) }
}

Sale is Job {
  Key = Account
  Value = Money
  Action = Money

  fn run(self, edit tx: Transaction<Sale>) {
    tx.put(@account, Money { amount: (tx.get(@account)?.amount else 0) + @price })
    tx.request(Money { amount: @price })
  }
}

fn sale(till: u8, dollars: u8) -> Sale {
  Sale { account: Account { id: "till {till}" }, price: Int(dollars) * 100 }
}

type Till = u8 where it < 3

// What happened in the shop, in dollars. Till 0 starts with the float.
data Trading { float: u8, sales: List<(Till, u8)> }

fn Trading.in_earlier_release(self) -> History<OldSale> {
  start = Map.of_pairs([(OldAccount { id: 0 }, OldMoney { amount: @float })])
  var history = History<OldSale>.new(start)
  for (id, price) in @sales {
    _ = history.run(OldSale { account: OldAccount { id }, price })
  }

  history
}

fn Trading.in_later_release(self) -> History<Sale> {
  start = Map.of_pairs([(Account { id: "till 0" }, Money { amount: Int(@float) * 100 })])
  var history = History<Sale>.new(start)
  for (till, dollars) in @sales { _ = history.run(sale(till, dollars)) }
  history
}

test "a job that an earlier release saved is upgraded before it's rerun" {
  earlier = Trading { float: 0, sales: [(0, 1), (0, 3)] }.in_earlier_release()
  var history = json.decode<History<Sale>>(json.encode(earlier))
  report = history.repair([:strike(0)])
  expect history.state.values() == [Money { amount: 300 }]
  expect report.notices.map(notice => notice.id) == [0]
}

fn expect_loads_as<J: Json + Bytes<Anywhere> + Job of Json + Bytes<Anywhere>>(
  saved: History<J>,
  wanted: History<Sale>,
) {
  for format in Format.all {
    loaded: History<Sale> = format.reload_as(saved)
    expect loaded.start == wanted.start and loaded.entries == wanted.entries

    restored: History<Sale> = format.reload_in_parts(saved)
    expect json.encode(restored) == json.encode(loaded) and restored.state == loaded.state
    for id, entry in saved.entries {
      loaded_entry: Entry<Sale> = format.reload_as(entry)
      expect loaded_entry == wanted.entries[id]
    }
  }
}

test "what either release saved loads as if the later one had made it" (trading: Trading) {
  later = trading.in_later_release()
  expect_loads_as(trading.in_earlier_release(), later)
  expect_loads_as(later, later)
}

test "the actions in settlements are upgraded too" {
  trading = Trading { float: 0, sales: [(0, 3)] }
  var earlier = trading.in_earlier_release(), later = trading.in_later_release()
  earlier.settle(refund_for_good<OldSale>(OldMoney { amount: 3 }))
  later.settle(refund_for_good<Sale>(Money { amount: 300 }))
  expect_loads_as(earlier, later)
  expect_loads_as(later, later)
}

fn refund_for_good<J: Job>(charge: J.Action) -> List<Settlement<J>> {
  [
    Settlement { id: 0, reference: "r1", resolution: :undone(charge) },
    Settlement { id: 0, reference: "r2", resolution: :waived(:perform(charge)) },
  ]
}

fn expect_both_load<Old: Json + Bytes<Anywhere>, New: Json + Bytes<Anywhere> + Owned + Equal>(
  earlier: Old,
  later: New,
) {
  for format in Format.all {
    upgraded: New = format.reload_as(earlier)
    loaded: New = format.reload_as(later)
    expect upgraded == later and loaded == later
  }
}

test "all that a call hands out can be saved, whole or in parts" (trading: Trading, price: u8) {
  var earlier = trading.in_earlier_release(), later = trading.in_later_release()
  old_receipt = earlier.run(OldSale { account: OldAccount { id: 0 }, price })
  expect_both_load(old_receipt, later.run(sale(0, price)))

  old_report = earlier.repair([:strike(0)])
  report = later.repair([:strike(0)])
  expect_both_load(old_report, report)
  expect_both_load(old_report.corrections, report.corrections)
  expect_both_load(old_report.notices, report.notices)
  expect_both_load(old_report.revisions, report.revisions)
}

// A bank's keys and jobs stay as they were, so nothing fails if its balances aren't upgraded.
data OldDeposit is Json, Bytes { name: Text }
data Deposit is Json, Bytes { name: Text }

OldDeposit is Job {
  Key = Text
  Value = OldMoney
  Action = OldMoney

  fn run(self, edit tx: Transaction<OldDeposit>) {
    tx.put(@name, OldMoney { amount: (tx.get(@name)?.amount else 0) + 3 })
  }
}

Deposit is Job {
  Key = Text
  Value = Money
  Action = Money

  fn run(self, edit tx: Transaction<Deposit>) {
    tx.put(@name, Money { amount: (tx.get(@name)?.amount else 0) + 300 })
  }
}

fn bank_in_dollars(depositor: Str) -> History<OldDeposit> {
  var history = History<OldDeposit>.new(Map.of_pairs([("Ann", OldMoney { amount: 500 })]))
  _ = history.run(OldDeposit { name: depositor })
  history
}

fn balances(history: History<Deposit>) -> List<Text> {
  history.state.map((name, money) => "{name} {money.amount}")
}

test "a starting state that's saved by itself is upgraded, and only once" {
  format = each(Format.all)
  history: History<Deposit> = format.reload_in_parts(bank_in_dollars("Bo"))
  expect balances(history) == ["Ann 50000", "Bo 300"]
  expect balances(format.reload_in_parts(history)) == ["Ann 50000", "Bo 300"]
}

test "a job that read the starting state still fits it after an upgrade" {
  var history: History<Deposit> = each(Format.all).reload_in_parts(bank_in_dollars("Ann"))
  expect balances(history) == ["Ann 50300"]
  expect history.repair([:strike(0)]).corrections
    == [Change { key: "Ann", before: Money { amount: 50300 }, after: Money { amount: 50000 } }]
}

test "a starting state that was saved as a bare Map restores while the types are unchanged" {
  format = each(Format.all)
  history = Trading { float: 5, sales: [(0, 3)] }.in_later_release()
  start: Map<Account, Money> = format.reload_as(history.start)
  expect History.restore(start, history.entries).state == history.state
}

test "a bare Map isn't taken for a Start" {
  bare = each(bank_in_dollars("Bo").start, Map())
  expect json.try_decode<Start<Deposit>>(json.encode(bare)) is none
  expect bytes.try_decode<Start<Deposit>>(bytes.encode(bare)) is none
}

test "a history with no jobs is saved in parts, and keeps its starting state through a repair" {
  start = state_of([("rate", 20)])
  var history: History<Trade> = each(Format.all).reload_in_parts(History<Trade>.new(start))
  receipt = history.run(:sell("A", 5))
  expect receipt.id == 0 and receipt.actions == ["charge A 100"]
  expect history.repair([:strike(0)]).corrections == [Change { key: "A", before: 100, after: none }]
  expect history.state == start and lines(history.outstanding()) == ["0: undo charge A 100"]
}
