// A million sales read one frozen list of 50,000 prices. A call that went through the list for each
// sale would take over a minute, so the time limits can leave room for a slow and busy machine.

import random
import repair { Amendment, History, Job, Refusal, Report, Transaction }
import ./support/measuring { confirm_sizes, in_time }

const sale_count = 1_000_000
const item_count = 50_000

type Prices = Frozen<List<(Text, Int)>>
type Trade = load(Prices) | sell(item: Int) | quote(customer: Text, prices: Prices)

Trade is Job {
  Key = Text
  Value = Prices
  Action = Int

  fn run(self, edit tx: Transaction<Trade>) {
    match self {
      :load(prices) => tx.put("prices", prices)
      :sell(item) => {
        prices = tx.get("prices") else fail Refusal { reason: "no prices" }
        tx.request(prices[item % prices.size].1)
      }
      :quote(customer, prices) => tx.put(customer, prices)
    }
  }
}

// Each call builds a list of its own.
fn price_list(size: Size, last_price: Int) -> Prices {
  Frozen.of(List.filled_by(size, n => ("item {n}", if n + 1 < size { n + 1 } else { last_price })))
}

fn repair_a_million_sales() {
  var history = History<Trade>.new()
  _ = history.run(:load(price_list(item_count, item_count)))
  for id in 1..=sale_count { _ = history.run(:sell(id)) }

  nothing = in_time("preview no amendments", 2s, () => history.preview([]))
  confirm_sizes(nothing, revisions: 0, corrections: 0, notices: 0)

  strike = in_time("strike the last sale", 2s, () => history.repair([:strike(sale_count)]))
  confirm_sizes(strike, revisions: 1, corrections: 0, notices: 1)
  _ = history.take_back(strike)

  unpriced = in_time("strike the list", 20s, () => history.repair([:strike(0)]))
  priced = in_time("take that back", 20s, () => history.take_back(unpriced))
  confirm_sizes(priced, revisions: 1 + sale_count, corrections: 1, notices: sale_count)

  equal = in_time("load an equal list", 2s, () => {
    history.repair([:replace(0, :load(price_list(item_count, item_count)))])
  })

  confirm_sizes(equal, revisions: 1, corrections: 0, notices: 0)

  repriced = in_time("change the last price", 20s, () => {
    history.repair([:replace(0, :load(price_list(item_count, 7)))])
  })

  confirm_sizes(repriced, revisions: 1 + sale_count, corrections: 1, notices: 20)

  // The sales' earlier records have the first list, and job 0's has the equal one.
  taken_back = in_time("take that back", 20s, () => history.take_back(repriced))
  confirm_sizes(taken_back, revisions: 1 + sale_count, corrections: 1, notices: 20)
}

const day_count = 3
const jobs_per_day = 30_000

type Shop { list_size: Size, history: History<Trade>, reports: List<Report<Trade>> = [] }

// Each day's first job loads an equal list, and the rest sell. Then many keys get one list.
fn Shop.new(list_size: Size) -> Shop {
  var history = History<Trade>.new()
  for _ in 0..day_count {
    _ = history.run(:load(price_list(list_size, 0)))
    for _ in 1..jobs_per_day { _ = history.run(:sell(0)) }
  }

  quoted = price_list(list_size, 0)
  for n in 0..jobs_per_day { _ = history.run(:quote("customer {n}", quoted)) }
  Shop { list_size, history }
}

// `age` counts back from the latest report.
type Call = restore | strike(Int) | reload(id: Int, last_price: Int) | requote | take_back(age: Int)

fn Shop.make(edit self, call: Call) {
  match call {
    :restore => @history = History.restore(copy @history.start, copy @history.entries)
    :strike(id) => @amend([:strike(id)])
    :reload(id, last_price) => @amend([:replace(id, :load(price_list(@list_size, last_price)))])
    :requote => @amend(List.filled_by(jobs_per_day, n => {
      id = day_count * jobs_per_day + n
      Amendment<Trade>.replace(id, @history.entries[id].job)
    }))
    :take_back(age) => {
      report = @reports.get(@reports.size - 1 - age) else return

      // A rejection has to be quick too.
      _ = @history.take_back(report) catch :job_changed(_) { return }
    }
  }
}

fn Shop.amend(edit self, amendments: [Amendment<Trade>]) {
  _ = @history.first_panic(amendments)
  _ = @history.outstanding_after(amendments)
  @reports.push(@history.repair(amendments))
}

fn random_call(edit rng: random.Rng) -> Call {
  load = rng.below(day_count) * jobs_per_day
  match rng.below(10) {
    0 => :strike(load + rng.below(jobs_per_day))
    1 => :strike(load)
    2 => :requote
    3..=6 => :reload(load, last_price: rng.below(2))
    else => :take_back(age: rng.below(8))
  }
}

// Whatever the call, the length of the list has to make little difference.
fn compare_with_a_short_list() {
  var rng = random.new(1), short = Shop.new(10), long = Shop.new(item_count)
  for call in [Call.restore] + List.filled_by(100, _ => random_call(edit rng)) {
    start = Clock.monotonic()
    short.make(call)
    in_time("{call}", (Clock.monotonic() - start) * 3 + 1s, () => long.make(call))
  }
}

fn main() {
  compare_with_a_short_list()
  repair_a_million_sales()
}
