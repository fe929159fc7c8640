import repair { BadAmendment, Change, History }
import ./accounts { AccountJob, history_of, state_of }

fn change(key: Str, before: Int?, after: Int?) -> Change<AccountJob> {
  Change { key, before, after }
}

test "a replaced rate is followed through the jobs that used it, directly or not" {
  var history = history_of([:set("rate", 9), :sell("ann", 10), :set("bo", 1), :withdraw("ann", 5)])
  report = history.repair([:replace(0, :set("rate", 2))])
  expect report.corrections == [change("rate", 9, 2), change("ann", 85, 15)]
  expect history.state == state_of([("rate", 2), ("ann", 15), ("bo", 1)])
  expect report.revisions.map((id, revision) => (id, revision.cause)) == [
    (0, :replaced),
    (1, :stale_read(change("rate", 9, 2))),
    (3, :stale_read(change("ann", 90, 20))),
  ]
}

test "striking a write uncovers the one before it, until a later one covers that" {
  var history =
    history_of([:set("rate", 2), :set("rate", 9), :sell("ann", 1), :set("rate", 3), :sell("bo", 1)])

  report = history.repair([:strike(1)])
  expect report.revisions.keys() == [1, 2] and report.corrections == [change("ann", 9, 2)]
  expect history.entries[1].outcome.status is :struck
}

test "the damage stops at a rerun that writes what it wrote before" {
  var history = history_of([:set("rate", 9), :set("ann", 7), :sell("ann", 0), :withdraw("ann", 1)])
  expect history.repair([:replace(0, :set("rate", 2))]).revisions.keys() == [0, 2]
}

test "two amendments that cancel out don't rerun the jobs after them" {
  var history = history_of([:set("rate", 1), :sell("ann", 3), :sell("ann", 4), :withdraw("ann", 1)])
  report = history.repair([:replace(2, :sell("ann", 3)), :replace(1, :sell("ann", 4))])
  expect report.revisions.keys() == [1, 2] and report.corrections.is_empty()
}

test "a new read gets the value of its own time, and is followed in the next repair" {
  var history = history_of([:set("low fee", 1), :set("rate", 9), :pick_fee, :set("low fee", 4)])
  _ = history.repair([:replace(1, :set("rate", 2))])
  expect history.state.get("fee") == 1
  expect history.repair([:replace(0, :set("low fee", 3))]).corrections == [change("fee", 1, 3)]
}

test "a read that a rerun no longer makes isn't followed" {
  var history = history_of([:set("high fee", 8), :set("rate", 9), :pick_fee])
  _ = history.repair([:replace(1, :set("rate", 2))])
  expect history.repair([:strike(0)]).revisions.keys() == [0]
}

test "a job that found a key absent is rerun when the key appears" {
  var history = history_of([:set("rat", 2), :sell("ann", 10)])
  report = history.repair([:replace(0, :set("rate", 2))])
  expect report.corrections
    == [change("rat", 2, none), change("rate", none, 2), change("ann", none, 20)]
}

test "a job that went through may now refuse, and one that refused may go through" {
  var history = history_of([:set("ann", 10), :withdraw("ann", 8), :withdraw("ann", 3)])
  _ = history.repair([:replace(0, :set("ann", 5))])
  expect history.entries.map(entry => entry.outcome.status)
    == [:committed, :refused("too little"), :committed]

  expect history.state == state_of([("ann", 2)])
}

test "a struck job stays struck in later repairs, until it's replaced" {
  var history = history_of([:set("rate", 9), :sell("ann", 1)])
  _ = history.repair([:strike(1)])
  expect history.repair([:replace(0, :set("rate", 2))]).revisions.keys() == [0]
  expect history.repair([:strike(1)]).corrections.is_empty()
  expect history.repair([:replace(1, :sell("ann", 1))]).corrections == [change("ann", none, 2)]
}

test "a preview is the repair's report, and changes nothing" {
  var history = history_of([:set("rate", 9), :sell("ann", 10)])
  preview = history.preview([:strike(0)])
  expect history.state == state_of([("rate", 9), ("ann", 90)])
  expect history.repair([:strike(0)]) == preview and history.state.is_empty()
}

test "no amendments change nothing, even in an empty history" {
  var history = History<AccountJob>.new(state_of([("ann", 1)]))
  report = history.repair([])
  expect report.corrections.is_empty() and report.revisions.is_empty()
  expect history.state == state_of([("ann", 1)])
}

test "a batch with a bad amendment is rejected whole" {
  var history = history_of([:set("rate", 9), :sell("ann", 10)])
  entries = history.entries
  id = each(-1, 2, Int.max_value())
  expect history.repair([:strike(0), :strike(id)]) fails :unknown_job(_)
  expect history.repair([:strike(1), :replace(1, :pick_fee)]) fails :amended_twice(1)
  expect history.entries == entries and history.state == state_of([("rate", 9), ("ann", 90)])
}

test "a preview is rejected as the repair would be, and names the job at fault" {
  history = history_of([:set("rate", 9), :sell("ann", 10)])
  expect history.preview([:strike(0), :replace(2, :pick_fee)]) fails :unknown_job(2)
  expect history.preview([:strike(-1)]) fails :unknown_job(-1)
  expect history.preview([:strike(1), :strike(0), :strike(1)]) fails :amended_twice(1)
  expect history_of([]).preview([:strike(0)]) fails :unknown_job(0)
}

expect "{BadAmendment.unknown_job(7)}" == "there is no job 7"
expect "{BadAmendment.amended_twice(7)}" == "job 7 is amended twice"
