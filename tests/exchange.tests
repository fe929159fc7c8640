// The shop that most of the tests share. Its sales read only the rate. No sale depends on another,
// so nothing that a later job read gives it away when one of them is damaged.

import bytes { Bytes }
import json { Json }
import repair { History, Item, Job, Outstanding, Refusal, Settlement, Transaction }

pub type Trade = load_rate(Int) | sell(customer: Text, euros: Int) | buy | request(List<Text>)

Trade is Json, Bytes

pub Trade is Job {
  Key = Text
  Value = Int
  Action = Text

  fn run(self, edit tx: Transaction<Trade>) {
    match self {
      :load_rate(rate) => tx.put("rate", rate)
      :sell(customer, euros) => {
        rate = tx.get("rate") else fail Refusal { reason: "no rate" }
        tx.put(customer, euros * rate)
        tx.request("charge {customer} {euros * rate}")
      }
      // This panics if the rate is 0, or there is none.
      :buy => tx.put("euros", 100 / (tx.get("rate") else 0))
      :request(actions) => for action in actions { tx.request(action) }
    }
  }
}

pub fn three_sales() -> History<Trade> {
  trades: List<Trade> = [:load_rate(20), :sell("A", 5), :sell("B", 6), :sell("C", 7)]
  var history = History<Trade>.new()
  for trade in trades { _ = history.run(trade) }
  history
}

pub fn set_rate(edit history: History<Trade>, rate: Int) {
  _ = history.repair([:replace(0, :load_rate(rate))])
}

pub fn repriced_sales() -> History<Trade> {
  var history = three_sales()
  set_rate(edit history, 2)
  history
}

// What's outstanding in `repriced_sales`.
pub const six_items: List<Text> = [
  "1: undo charge A 100",
  "1: perform charge A 10",
  "2: undo charge B 120",
  "2: perform charge B 12",
  "3: undo charge C 140",
  "3: perform charge C 14",
]

pub fn lines(list: [Outstanding<Trade>]) -> List<Text> {
  list.map(outstanding => match outstanding.item {
    :undo(action) => "{outstanding.id}: undo {action}"
    :perform(action) => "{outstanding.id}: perform {action}"
  })
}

pub fn undone(id: Int, reference: Str, action: Str) -> Settlement<Trade> {
  Settlement { id, reference, resolution: :undone(action) }
}

pub fn performed(id: Int, reference: Str, action: Str) -> Settlement<Trade> {
  Settlement { id, reference, resolution: :performed(action) }
}

pub fn waived(id: Int, reference: Str, item: Item<Trade>) -> Settlement<Trade> {
  Settlement { id, reference, resolution: :waived(item) }
}

// `repriced_sales`, once A has been refunded and charged anew, and B has been refunded.
pub fn partly_settled_sales() -> History<Trade> {
  var history = repriced_sales()
  history.settle([
    undone(1, "r1", "charge A 100"),
    performed(1, "r2", "charge A 10"),
    undone(2, "r1", "charge B 120"),
  ])

  history
}

// What's outstanding in `partly_settled_sales`, after the rate is replaced with 3.
pub const five_items: List<Text> = [
  "1: undo charge A 10",
  "1: perform charge A 15",
  "2: perform charge B 18",
  "3: undo charge C 140",
  "3: perform charge C 21",
]

// `repriced_sales`, with all six items waived.
pub fn waived_sales() -> History<Trade> {
  var history = repriced_sales()
  history.settle(history.outstanding().map(listed => waived(listed.id, "{listed}", listed.item)))
  history
}
