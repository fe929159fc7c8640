// A shop whose sales read only the rate. No sale depends on another, so nothing that a later job
// read gives it away when one of them is damaged.

import bytes { Bytes }
import json { Json }
import repair { History, Job, Refusal, Transaction }

pub type Trade = load_rate(Int) | sell(customer: Text, euros: Int) | buy

Trade is Json, Bytes

pub Trade is Job {
  Key = Text
  Value = Int
  Action = Text

  fn run(self, edit tx: Transaction<Trade>) {
    match self {
      :load_rate(rate) => tx.put("rate", rate)
      :sell(customer, euros) => {
        rate = tx.get("rate") else fail Refusal { reason: "no rate" }
        tx.put(customer, euros * rate)
        tx.request("charge {customer} {euros * rate}")
      }
      // This panics if the rate is 0, or there is none.
      :buy => tx.put("euros", 100 / (tx.get("rate") else 0))
    }
  }
}

pub fn three_sales() -> History<Trade> {
  trades: List<Trade> = [:load_rate(20), :sell("A", 5), :sell("B", 6), :sell("C", 7)]
  var history = History<Trade>.new()
  for trade in trades { _ = history.run(trade) }
  history
}
