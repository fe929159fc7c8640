// A shop loads a wrong exchange rate, trades on it for a while, and then repairs its books.

import repair { History, Job, Outstanding, Refusal, Report, Settlement, Transaction }

type Usd = Decimal(2)
type Eur = Decimal(2)

// The rate is the price of one euro.
type ShopJob =
  | load_rate(Usd)
  | sell(customer: Text, price: Eur)
  | pay_rent(Usd)
  | count_petty_cash(Usd)

type Account = rate | bank | petty_cash
type Action = charge_card(customer: Text, amount: Usd) | wire_rent(Usd)

ShopJob is Job {
  Key = Account
  Value = Usd
  Action = Action

  fn run(self, edit tx: Transaction<ShopJob>) {
    match self {
      :load_rate(rate) => tx.put(:rate, rate)
      :sell(customer, price) => {
        rate = tx.get(:rate) else fail Refusal { reason: "no rate has been loaded" }
        amount = rate.mul(price, :half_even) else fail Refusal { reason: "the price is too large" }
        tx.put(:bank, (tx.get(:bank) else 0) + amount)
        tx.request(:charge_card(customer, amount))
      }
      :pay_rent(rent) => {
        balance = tx.get(:bank) else 0
        if balance < rent { fail Refusal { reason: "not enough in the bank" } }
        tx.put(:bank, balance - rent)
        tx.request(:wire_rent(rent))
      }
      :count_petty_cash(amount) => tx.put(:petty_cash, amount)
    }
  }
}

// A real program would save the history here, and then perform the actions.
fn submit(edit history: History<ShopJob>, job: ShopJob) -> Int {
  receipt = history.run(job)
  Console.print("  job {receipt.id}: {job} is {receipt.status}, and issues {receipt.actions}")
  receipt.id
}

fn shown(value: Usd?) -> Text {
  if value is some(amount) { "{amount}" } else { "nothing" }
}

fn print_report(report: Report<ShopJob>) {
  Console.print("What the mistake reached:")
  for id, revision in report.revisions {
    cause = match revision.cause {
      :struck => "struck out"
      :replaced => "replaced by {revision.after.job}"
      :stale_read(stale) =>
        "rerun, since it read {stale.key} as {shown(stale.before)}, not {shown(stale.after)}"
      :taken_back => "taken back"
    }

    Console.print("  job {id}: {cause}")
  }

  Console.print("Corrections:")
  for change in report.corrections {
    Console.print("  {change.key}: {shown(change.before)} becomes {shown(change.after)}")
  }
}

fn print_items(title: Str, list: [Outstanding<ShopJob>]) {
  Console.print(title)
  for outstanding in list {
    match outstanding.item {
      :undo(action) => Console.print("  job {outstanding.id}: undo {action}")
      :perform(action) => Console.print("  job {outstanding.id}: perform {action}")
    }
  }
}

fn main() {
  var history = History<ShopJob>.new()
  Console.print("Last week:")
  bad_rate = submit(edit history, :load_rate(11.00))
  later_jobs: List<ShopJob> = [
    :sell("Ann", 100),
    :count_petty_cash(50),
    :pay_rent(500),
    :load_rate(1.12),
    :sell("Bo", 50),
  ]

  for job in later_jobs { _ = submit(edit history, job) }
  print_report(history.repair([:replace(bad_rate, :load_rate(1.10))]))
  print_items("For a person to do:", history.outstanding())

  // Ann gets her refund, and the landlord may keep the rent.
  history.settle([
    Settlement { id: 1, reference: "refund 7041", resolution: :undone(:charge_card("Ann", 1100)) },
    Settlement { id: 3, reference: "owner's memo", resolution: :waived(:undo(:wire_rent(500))) },
  ])

  print_items("Still to do, some days later:", history.outstanding())

  // Someone strikes out Ann's sale by accident, and takes that back.
  accident = history.repair([:strike(1)])
  print_report(history.take_back(accident))
  print_items("Still to do, as before the accident:", history.outstanding())
}
