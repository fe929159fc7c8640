// Finding the job that would make a repair panic.

import repair { Amendment, BadAmendment, History, Job, Refusal, Transaction }
import sim
import tasks
import ./exchange { Trade, three_sales }

// Jobs 4 and 5 are purchases.
fn with_purchases() -> History<Trade> {
  var history = three_sales()
  for _ in 0..2 { _ = history.run(:buy) }
  history
}

test "the first job that would panic is named, and the history stays as it was" {
  sim.allow_panics(2)
  (amendments, id) = each<(List<Amendment<Trade>>, Int)>(
    ([:strike(0)], 4),
    ([:strike(0), :strike(4)], 5),
    ([:strike(0), :replace(1, :buy)], 1),
  )

  history = with_purchases()
  expect history.first_panic(amendments) == id
  expect history.entries == with_purchases().entries and history.state == with_purchases().state

  // A panic isn't a refusal, so the batch still doesn't go through.
  expect tasks.isolated(() => history.preview(amendments)) fails tasks.StopReport(_)
}

test "no job is named once those that would panic are struck out" {
  var history = with_purchases()
  amendments: List<Amendment<Trade>> = [:strike(0), :strike(4), :strike(5)]
  expect history.first_panic(amendments) is none
  expect history.repair(amendments).notices.map(notice => notice.id) == [1, 2, 3]
  expect history.state.is_empty()
}

test "a bad batch is rejected, though a job would panic" {
  expect with_purchases().first_panic([:strike(0), :strike(6)]) fails BadAmendment.unknown_job(6)
  expect with_purchases().first_panic([:strike(0), :strike(0)]) fails BadAmendment.amended_twice(0)
}

data Hoard { megabytes: Size }

Hoard is Job {
  Key = Int
  Value = Int
  Action = Text

  fn run(self, edit tx: Transaction<Hoard>) {
    for _ in 0..@megabytes { tx.request("x".repeat(1 << 20)) }
  }
}

test "a job that runs out of memory is neither named nor cleared" {
  sim.allow_panics(2)
  var history = History<Hoard>.new()
  _ = history.run(Hoard { megabytes: 0 })
  expect tasks.isolated(limits: tasks.Limits { memory: 8 << 20 }, () => history.first_panic([
    :replace(0, Hoard { megabytes: 64 }),
  ])) fails tasks.StopReport { reason: :memory, .. }
}

// These jobs turn a dial, so whether one panics depends on those before it, rerun or not.
type Mark = Int where 0 <= it <= 2
type Dial = set(Mark) | turn | refuse_at(Mark) | panic_at(Mark)

Dial is Job {
  Key = Text
  Value = Int
  Action = Int

  fn run(self, edit tx: Transaction<Dial>) {
    if self is :set(mark) { return tx.put("dial", mark) }
    dial = tx.get("dial") else 0
    tx.put("dial", (dial + 1) % 3)
    if self is :refuse_at(mark) and dial == mark { fail Refusal { reason: "stuck" } }
    if self is :panic_at(mark) and dial == mark { panic("broken") }
  }
}

// A full replay that uses nothing of the package's. A job that's struck out is none.
fn first_to_break(start: Mark, jobs: [Dial?]) -> Int? {
  var dial = Int(start)
  for id, job in jobs {
    match job {
      none => {}
      some(:set(mark)) => dial = mark
      some(:refuse_at(mark)) if dial == mark => {}
      some(:panic_at(mark)) if dial == mark => return id
      else => dial = (dial + 1) % 3
    }
  }

  none
}

data Trial { start: Mark, jobs: List<Dial>, picks: List<(u8, Dial?)> }

test "the job that's named is the first to panic in a full replay" (trial: Trial) {
  sim.allow_panics(1)
  var history = History<Dial>.new(Map<Text, Int>.of_pairs([("dial", trial.start)]))
  var jobs = List<Dial?>()
  for job in trial.jobs + [Dial.turn] {
    // A job that panics when it's first run never gets into a history.
    if first_to_break(trial.start, jobs + [some(job)]) is not none { continue }
    jobs.push(job)
    _ = history.run(job)
  }

  var amendments = List<Amendment<Dial>>()
  for id, job in Map.of(trial.picks, ((pick, job)) => (Int(pick) % history.entries.size, job)) {
    jobs[id] = job
    amendments.push(if job is some(new) { :replace(id, new) } else { :strike(id) })
  }

  expect history.first_panic(amendments) == first_to_break(trial.start, jobs)
}
