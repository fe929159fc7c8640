import repair { Amendment, Cell, Entry, History, Job, Outcome, Status, Transaction }
import sim
import tasks

// A job can't count its own runs, so this one shows a needless run by panicking.
type Tripwire = set(Int) | trip

Tripwire is Job {
  Key = Int
  Value = Int
  Action = Int

  fn run(self, edit tx: Transaction<Tripwire>) {
    :set(value) = self else panic("this job was run, though nothing that it read had changed")
    tx.put(0, value)
  }
}

test "neither restoring nor repairing runs a job whose reads still hold" {
  var history = History<Tripwire>.new()
  for value in [1, 2] { _ = history.run(:set(value)) }
  outcome = Outcome<Tripwire> {
    status: :committed,
    reads: [Cell { key: 0, value: 2 }],
    writes: [],
    actions: [],
  }

  history = History.restore(Map(), history.entries + [Entry { job: :trip, outcome, issued: [] }])
  expect history.repair([:strike(0), :replace(1, :set(2))]).revisions.keys() == [0, 1]
}

// Key 0 is set to 1 and then to 2, a tripwire has this outcome, and key 0 is set to 3.
fn history_with_tripwire(outcome: Outcome<Tripwire>) -> History<Tripwire> {
  var history = History<Tripwire>.new()
  for value in [1, 2] { _ = history.run(:set(value)) }

  tripwire = Entry<Tripwire> { job: :trip, outcome, issued: outcome.actions }
  history = History.restore(Map(), history.entries + [tripwire])
  _ = history.run(:set(3))
  history
}

fn each_outcome() -> Outcome<Tripwire> {
  present = Cell<Tripwire> { key: 0, value: 2 }
  absent = Cell<Tripwire> { key: 7, value: none }
  each<Outcome<Tripwire>>(
    Outcome { status: :committed, reads: [present], writes: [], actions: [5] },
    Outcome { status: :committed, reads: [absent], writes: [], actions: [] },
    Outcome { status: :committed, reads: [], writes: [present], actions: [] },
    Outcome { status: :refused("no"), reads: [present, absent], writes: [], actions: [] },
    Outcome { status: :refused("no"), reads: [], writes: [], actions: [] },
    Outcome { status: :struck, reads: [], writes: [], actions: [] },
  )
}

test "a job whose reads hold isn't run by a preview or a repair, whatever its outcome was" {
  var history = history_with_tripwire(each_outcome())
  amendments = each<List<Amendment<Tripwire>>>(
    [],
    [:strike(0)],
    [:replace(1, :set(2))],
    [:replace(0, :set(2)), :strike(1)],
    [:replace(3, :set(9))],
  )

  expect not history.preview(amendments).revisions.has(2)
  expect not history.repair(amendments).revisions.has(2)
}

test "a job that's being struck out or replaced isn't run, even if its read is stale" {
  var history = history_with_tripwire(each_outcome())
  amendments: List<Amendment<Tripwire>> = [:strike(1), each(:strike(2), :replace(2, :set(9)))]
  expect history.preview(amendments).revisions.keys() == [1, 2]
  expect history.repair(amendments).revisions.keys() == [1, 2]
}

test "a rejected batch runs nothing" {
  var history = history_with_tripwire(each_outcome())
  expect history.preview([:replace(1, :trip), :strike(4)]) fails :unknown_job(4)
  expect history.repair([:replace(1, :trip), :strike(4)]) fails :unknown_job(4)
}

test "a tripwire goes off when its read does turn out different" {
  sim.allow_panics(1)
  status = each<Status>(:committed, :refused("no"))
  history = history_with_tripwire(Outcome {
    status,
    reads: [Cell { key: 0, value: 2 }],
    writes: [],
    actions: [],
  })

  expect tasks.isolated(() => history.preview([:strike(1)])) fails tasks.StopReport(_)
}
