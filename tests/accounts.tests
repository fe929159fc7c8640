// Jobs that keep accounts in dollars. Each builds on the balance that earlier ones left, so they
// suit the tests that follow a mistake from job to job.

import bytes { Bytes }
import json { Json }
import repair { History, Job, Refusal, Transaction }

pub type Action = charge(Int) | pay_out(Int) | thank

pub type AccountJob =
  | set(Text, Int)
  | close(Text)
  // Converts euros at the rate, and adds them to an account.
  | sell(Text, Int)
  | withdraw(Text, Int)
  // Copies the fee for the rate's level, so which key it reads depends on the rate.
  | pick_fee

Action is Json, Bytes
AccountJob is Json, Bytes

pub AccountJob is Job {
  Key = Text
  Value = Int
  Action = Action

  fn run(self, edit tx: Transaction<AccountJob>) {
    match self {
      :set(key, value) => tx.put(key, value)
      :close(key) => tx.remove(key)
      :sell(account, euros) => {
        dollars = euros * rate(edit tx)
        tx.put(account, (tx.get(account) else 0) + dollars)
        tx.request(:charge(dollars))
        tx.request(:thank)
      }
      :withdraw(account, dollars) => {
        balance = tx.get(account) else 0
        if balance < dollars { fail Refusal { reason: "too little" } }
        tx.put(account, balance - dollars)
        tx.request(:pay_out(dollars))
      }
      :pick_fee => {
        level = if rate(edit tx) > 5 { "high fee" } else { "low fee" }
        tx.put("fee", tx.get(level) else 0)
      }
    }
  }
}

fn rate(edit tx: Transaction<AccountJob>) -> Int {
  tx.get("rate") else fail Refusal { reason: "no rate" }
}

pub fn history_of(jobs: [AccountJob]) -> History<AccountJob> {
  var history = History<AccountJob>.new()
  for job in jobs { _ = history.run(job) }
  history
}

pub fn state_of(take pairs: List<(Text, Int)>) -> Map<Text, Int> { Map.of_pairs(pairs) }
