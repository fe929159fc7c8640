// Repairs, takes back and settles a million jobs, checks the answers, and prints how long each step
// took.

import json { Json }
import repair { Amendment, History, Job, Outstanding, Resolution, Settlement, Transaction }
import ./support/measuring { confirm, confirm_sizes, timed }

const job_count = 1_000_000
const account_count = 100_000
const jobs_per_rate = 1000
const rate_count = job_count / jobs_per_rate
const rate_key = -1

type Trade = load_rate(Int) | sell_one_euro(account: Int) | buy_at_discount(Int)

Trade is Json

Trade is Job {
  Key = Int
  Value = Int
  Action = Int

  fn run(self, edit tx: Transaction<Trade>) {
    match self {
      :load_rate(rate) => tx.put(rate_key, rate)
      :sell_one_euro(account) => {
        dollars = tx.get(rate_key) else panic("the first job loads a rate")
        tx.put(account, (tx.get(account) else 0) + dollars)
        tx.request(dollars)
      }
      :buy_at_discount(discount) => tx.request(100 / ((tx.get(rate_key) else 0) - discount))
    }
  }
}

fn trade(id: Int) -> Trade {
  if id % jobs_per_rate == 0 { :load_rate(2) } else { :sell_one_euro(id % account_count) }
}

fn carried_out(outstanding: Outstanding<Trade>) -> Settlement<Trade> {
  resolution: Resolution<Trade> = match outstanding.item {
    :undo(dollars) => :undone(dollars)
    :perform(dollars) => :performed(dollars)
  }

  Settlement { id: outstanding.id, reference: "{outstanding.item}", resolution }
}

fn settle_everything(edit history: History<Trade>) {
  // Each sale has a refund and a new charge, however many notices it had.
  batch = timed("list what's outstanding", () => history.outstanding()).map(carried_out)
  confirm("outstanding items", batch.size, 2 * 999_000)

  timed("settle 100,000, one by one", () => for one in batch[..100_000] { history.settle([one]) })
  timed("settle the rest", () => history.settle(batch[100_000..]))
  take_back_rates(edit history, rate_count)
  confirm("items left", history.outstanding().size, 0)

  // This would take hours if each settlement went through the job's earlier ones.
  for_one_job =
    List.filled_by(job_count, n => carried_out(Outstanding { id: 0, item: :perform(n) }))
  timed("settle a million for one job", () => history.settle(for_one_job))

  foreseen =
    timed("foresee a repair", () => history.outstanding_after([:replace(0, :load_rate(3))]))
  confirm("items foreseen", foreseen.size, job_count + 2 * 999)

  loaded = timed("save and load those", () => json.decode<History<Trade>>(json.encode(history)))
  confirm("items loaded", loaded.outstanding().size, job_count)
}

// Changes this many rates by mistake, and takes that back.
fn take_back_rates(edit history: History<Trade>, count: Int) {
  mistake: List<Amendment<Trade>> =
    List.filled_by(count, n => :replace(n * jobs_per_rate, :load_rate(7)))
  total = history.state.values().sum()
  repaired =
    timed("replace {count.with_noun("rate", "rates")} by mistake", () => history.repair(mistake))
  report = timed("take that back", () => history.take_back(repaired))
  confirm_sizes(report, repaired.revisions.size, repaired.corrections.size, repaired.notices.size)
  confirm("the total afterward", history.state.values().sum(), total)
}

fn main() {
  var history = History<Trade>.new()
  timed("run", () => for id in 0..job_count { _ = history.run(trade(id)) })

  // 999 sales used the first rate, and each of their accounts had nine more sales.
  first = timed("replace one rate", () => history.repair([:replace(0, :load_rate(3))]))
  confirm_sizes(first, revisions: 1 + 9990, corrections: 999, notices: 999)

  every_rate: List<Amendment<Trade>> =
    List.filled_by(rate_count, n => :replace(n * jobs_per_rate, :load_rate(5)))

  // The purchase is the last of a million jobs that have to be run.
  with_purchase = every_rate + [:replace(job_count - 1, :buy_at_discount(5))]
  panicking = timed("find a panic", () => history.first_panic(with_purchase))
  confirm("the job that panics", panicking else -1, job_count - 1)

  second = timed("replace every rate", () => history.repair(every_rate))
  confirm_sizes(second, revisions: job_count, corrections: 1 + 99_900, notices: 999_000)

  // The 999 sales that already had a notice are refunded at the rate that it gave them.
  refunds = second.notices.sum(notice => notice.no_longer_due().sum())
  confirm("refunds", refunds, 3 * 999 + 2 * (999_000 - 999))
  confirm("new charges", second.notices.sum(notice => notice.newly_due().sum()), 5 * 999_000)

  loaded = timed("save and load", () => json.decode<History<Trade>>(json.encode(history)))
  confirm("the rate plus the balances", loaded.state.values().sum(), 5 + 5 * 999_000)

  for count in [1, rate_count] { take_back_rates(edit history, count) }
  settle_everything(edit history)
}
