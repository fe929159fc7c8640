// A million sales read one frozen list of 50,000 prices. A call that went through the list for each
// sale would take over a minute, so the time limits can leave room for a slow and busy machine.

import repair { History, Job, Refusal, Report, Transaction }

const sale_count = 1_000_000
const item_count = 50_000

type Prices = Frozen<List<(Text, Int)>>
type Trade = load(Prices) | sell(item: Int)

Trade is Job {
  Key = Text
  Value = Prices
  Action = Int

  fn run(self, edit tx: Transaction<Trade>) {
    match self {
      :load(prices) => tx.put("prices", prices)
      :sell(item) => {
        prices = tx.get("prices") else fail Refusal { reason: "no prices" }
        tx.request(prices[item % prices.size].1)
      }
    }
  }
}

// Each call builds a list of its own.
fn price_list(size: Size, last_price: Int) -> Prices {
  Frozen.of(List.filled_by(size, n => ("item {n}", if n + 1 < size { n + 1 } else { last_price })))
}

data TooSlow { what: Text, took: Duration, limit: Duration }

fn in_time<T, E>(what: Str, limit: Duration, work: fn() -> T fails E) -> T {
  start = Clock.monotonic()
  answer = work()
  took = Clock.monotonic() - start
  Console.print("{what}: {took}")
  if took > limit { fail TooSlow { what, took, limit } }
  answer
}

data WrongSizes { found: (Int, Int, Int), expected: (Int, Int, Int) }

fn confirm_sizes(report: Report<Trade>, revisions: Int, corrections: Int, notices: Int) {
  found = (report.revisions.size, report.corrections.size, report.notices.size)
  expected = (revisions, corrections, notices)
  if found != expected { fail WrongSizes { found, expected } }
}

fn repair_a_million_sales() {
  var history = History<Trade>.new()
  _ = history.run(:load(price_list(item_count, item_count)))
  for id in 1..=sale_count { _ = history.run(:sell(id)) }

  nothing = in_time("preview no amendments", 2s, () => history.preview([]))
  confirm_sizes(nothing, revisions: 0, corrections: 0, notices: 0)

  strike = in_time("strike the last sale", 2s, () => history.repair([:strike(sale_count)]))
  confirm_sizes(strike, revisions: 1, corrections: 0, notices: 1)
  _ = history.take_back(strike)

  equal = in_time("load an equal list", 2s, () => {
    history.repair([:replace(0, :load(price_list(item_count, item_count)))])
  })

  confirm_sizes(equal, revisions: 1, corrections: 0, notices: 0)

  repriced = in_time("change the last price", 20s, () => {
    history.repair([:replace(0, :load(price_list(item_count, 7)))])
  })

  confirm_sizes(repriced, revisions: 1 + sale_count, corrections: 1, notices: 20)
}

fn main() { repair_a_million_sales() }
