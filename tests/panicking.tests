// Finding the job that would make a repair panic.

import repair { Amendment, History }
import sim
import tasks
import ./exchange { Trade, three_sales }

// Jobs 4 and 5 are purchases.
fn with_purchases() -> History<Trade> {
  var history = three_sales()
  for _ in 0..2 { _ = history.run(:buy) }
  history
}

test "the first job that would panic is named, and the history stays as it was" {
  sim.allow_panics(2)
  (amendments, id) = each<(List<Amendment<Trade>>, Int)>(
    ([:strike(0)], 4),
    ([:strike(0), :strike(4)], 5),
    ([:strike(0), :replace(1, :buy)], 1),
  )

  history = with_purchases()
  expect history.first_panic(amendments) == id
  expect history.entries == with_purchases().entries and history.state == with_purchases().state

  // A panic isn't a refusal, so the batch still doesn't go through.
  expect tasks.isolated(() => history.preview(amendments)) fails tasks.StopReport(_)
}

test "no job is named once those that would panic are struck out" {
  var history = with_purchases()
  amendments: List<Amendment<Trade>> = [:strike(0), :strike(4), :strike(5)]
  expect history.first_panic(amendments) is none
  expect history.repair(amendments).notices.map(notice => notice.id) == [1, 2, 3]
  expect history.state.is_empty()
}
