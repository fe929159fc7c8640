import repair { Cell, History, Receipt, Status }
import ./accounts { AccountJob, history_of, state_of }

test "a job sees the starting state, and its receipt says what to carry out" {
  var history = History<AccountJob>.new(state_of([("rate", 2)]))
  expect history.run(:sell("ann", 10)) == Receipt {
    id: 0,
    status: :committed,
    writes: [Cell { key: "ann", value: 20 }],
    actions: [:charge(20), :thank],
  }

  expect history.state == state_of([("rate", 2), ("ann", 20)])
  expect history.start == state_of([("rate", 2)])
  expect history.entries[0].issued == [:charge(20), :thank]
}

test "each job sees what the earlier ones wrote or removed" {
  history = history_of([:set("rate", 2), :sell("ann", 10), :close("ann"), :sell("ann", 1)])
  expect history.state == state_of([("rate", 2), ("ann", 2)])
}

test "a job that refuses is recorded, and changes nothing" {
  var history = history_of([:set("ann", 5)])
  receipt = history.run(:withdraw("ann", 6))
  expect receipt == Receipt { id: 1, status: :refused("too little"), writes: [], actions: [] }
  expect history.entries[1].outcome.reads == [Cell { key: "ann", value: 5 }]
  expect history.state == state_of([("ann", 5)])
}

expect "{Status.committed}" == "committed"
expect "{Status.refused("too little")}" == "refused (too little)"
expect "{Status.struck}" == "struck out"
