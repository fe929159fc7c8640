// A history outlives the release that saved it, and the caller's types change in the meantime.

import json { Json }
import repair { History, Job, Transaction }

// The earlier release took a price in dollars. Both keep the bank, and charge cards, in cents.
data OldSale { price: u32 }

OldSale is Json

OldSale is Job {
  Key = Text
  Value = Int
  Action = Int

  fn run(self, edit tx: Transaction<OldSale>) {
    tx.put("bank", (tx.get("bank") else 0) + Int(@price) * 100)
    tx.request(Int(@price) * 100)
  }
}

data Sale { price: Int }

Sale is Json {
  version = 2

  fn upgrade(take old: OldSale) -> Sale { Sale { price: Int(old.price) * 100 } }
}

Sale is Job {
  Key = Text
  Value = Int
  Action = Int

  fn run(self, edit tx: Transaction<Sale>) {
    tx.put("bank", (tx.get("bank") else 0) + @price)
    tx.request(@price)
  }
}

test "a job that an earlier release saved is upgraded before it's rerun" {
  var earlier = History<OldSale>.new()
  _ = earlier.run(OldSale { price: 1 })
  _ = earlier.run(OldSale { price: 3 })

  var history = json.decode<History<Sale>>(json.encode(earlier))
  report = history.repair([:strike(0)])
  expect history.state.get("bank") == 300
  expect report.notices.map(notice => notice.id) == [0]
}
