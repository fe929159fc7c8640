// Compares the package with a model that replays the whole history after every step. The jobs are
// small programs, whose reads, writes, actions and refusals all depend on the values that they see.

import bytes { Bytes }
import json { Json }
import random
import repair {
  Amendment, BadAmendment, BadReport, Cause, Change, Entry, History, Job, Notice, Refusal, Report,
  Transaction,
}
import ./formats { Format, Layout }

// With so few keys and values, jobs often meet, and often write the value that was already there.
type Digit = Int where 0 <= it <= 3

type Instruction =
  | add(Digit)
  | load(Digit)
  | load_indirect
  | store(Digit)
  | store_indirect(Digit)
  | remove(Digit)
  | send
  | stop_if(Digit)
  | refuse_if(Digit)

// A tripwire stands in for a job that mustn't be run, so none is generated.
data Program { instructions: List<Instruction>, is_tripwire: Bool = false }
type Runnable = Program where not it.is_tripwire

Program is Json, Bytes

// An absent key reads as this, so that a program can tell it from any value.
const absent = 4

Program is Job {
  Key = Int
  Value = Int
  Action = Int

  fn run(self, edit tx: Transaction<Program>) {
    if @is_tripwire {
      panic("this job was run, though nothing that it read had changed")
    }

    var register = 0
    for instruction in @instructions {
      match instruction {
        :add(n) => register = (register + n) % 4
        :load(key) => register = tx.get(key) else absent
        :load_indirect => register = tx.get(register) else absent
        :store(key) => tx.put(key, register % 4)
        :store_indirect(value) => tx.put(register, value)
        :remove(key) => tx.remove(key)
        :send => tx.request(register)
        :stop_if(n) => if register == n { return }
        :refuse_if(n) => if register == n { fail Refusal { reason: "refused" } }
      }
    }
  }
}

// The model has its own interpreter, which works on a plain Map and uses nothing of the package's.
data Run { seen: Map<Int, Int>, keys_read: Set<Int> = Set(), sent: List<Int> = [] }
data Replay { runs: List<Run>, state: Map<Int, Int> }

fn interpret(program: Program, edit state: Map<Int, Int>) -> Run {
  var run = Run { seen: state }, written = Set<Int>(), register = 0
  for instruction in program.instructions {
    match instruction {
      :add(n) => register = (register + n) % 4
      :load(_) | :load_indirect => {
        key = if instruction is :load(direct) { Int(direct) } else { register }
        if not written.has(key) { run.keys_read.add(key) }
        register = state.get(key) else absent
      }
      :store(key) => {
        state[key] = register % 4
        written.add(key)
      }
      :store_indirect(value) => {
        state[register] = value
        written.add(register)
      }
      :remove(key) => {
        state.swap_remove(key)
        written.add(key)
      }
      :send => run.sent.push(register)
      :stop_if(n) => if register == n { break }
      :refuse_if(n) => if register == n {
        state = copy run.seen
        run.sent.clear()
        break
      }
    }
  }

  run
}

// A job that's struck out is none.
type Model {
  start: Map<Int, Int>,
  jobs: List<Program?> = [],
  // Each job's inputs, even if it's struck out.
  inputs: List<Program> = [],
  issued: List<List<Int>> = [],
  // Each job's actions that stand in the outside world, where a person follows every notice.
  standing: List<List<Int>> = [],
  repairs: List<PastRepair> = [],
}

// A job's results follow from its inputs and from what it read.
data Record { inputs: Program, is_struck: Bool, reads: List<(Int, Int?)> }

// What the model had for each job that a repair, or a taking back, revised.
data PastRepair {
  report: Report<Program>,
  ids: List<Int>,
  before: List<Record>,
  after: List<Record>,
}

fn Model.records(self) -> List<Record> {
  runs = @replay().runs
  List.filled_by(runs.size, id => Record {
    inputs: @inputs[id],
    is_struck: @jobs[id] is none,
    reads: runs[id].keys_read.map(key => (key, runs[id].seen.get(key))),
  })
}

fn Model.follow(edit self, notice: Notice<Program>) {
  edit standing = @standing[notice.id]
  for action in notice.no_longer_due() {
    standing.remove(standing.find(action) else panic("asked to undo what wasn't done"))
  }

  standing.append(notice.newly_due())
}

fn Model.replay(self) -> Replay {
  var runs = List<Run>(), state = @start
  for job in @jobs {
    runs.push(interpret(job else Program { instructions: [] }, edit state))
  }

  Replay { runs, state }
}

// The number picks one of the jobs that have been run so far.
type Pick = (u8, Runnable?)

fn Model.picked(self, picks: [Pick]) -> Map<Int, Program?> {
  if @jobs.is_empty() { return Map() }
  Map.of(picks, ((pick, job)) => (Int(pick) % @jobs.size, job))
}

type BadId = negative | past_the_end | repeated

type Step =
  | run(Runnable)
  | amend(List<Pick>)
  // A batch with one more amendment, whose number says where in the batch it goes.
  | amend_badly(List<Pick>, BadId, Pick)
  | save_and_restore(Format, Layout)
  // The number counts back from the latest report.
  | take_back(u8)

fn check_steps(start: Map<Int, Int>, steps: [Step]) {
  var history = History<Program>.new(start), model = Model { start }
  for step in steps {
    match step {
      :run(program) => {
        model.jobs.push(program)
        model.inputs.push(program)
        sent = model.replay().runs[model.jobs.size - 1].sent
        expect history.run(program).actions == sent
        model.issued.push(sent)
        model.standing.push(sent)
      }
      :amend(picks) => check_repair(edit history, edit model, model.picked(picks))
      :amend_badly(picks, bad_id, extra) =>
        check_rejection(edit history, model.picked(picks), bad_id, extra)
      :save_and_restore(format, layout) => {
        loaded = format.reload_history(history, layout)
        expect_same(loaded, history)
        history = loaded
      }
      :take_back(age) => if not model.repairs.is_empty() {
        past = copy model.repairs[model.repairs.size - 1 - Int(age) % model.repairs.size]
        check_taking_back(edit history, edit model, past)
      }
    }

    expect history.state == model.replay().state
    expect history.entries.map(entry => entry.issued) == model.issued
  }
}

fn check_repair(edit history: History<Program>, edit model: Model, amended: Map<Int, Program?>) {
  model_before = model
  for id, job in amended {
    model.jobs[id] = job
    if job is some(program) { model.inputs[id] = program }
  }

  amendments = amended.map(amendment)
  history_before = history
  preview = history.preview(amendments)
  report = history.repair(amendments)
  expect report == preview

  asked = Map<Int, Cause<Program>>.of_pairs(amended.map((id, job) => (id, amendment_cause(job))))
  causes = check_report(report, asked, history_before, history, model_before, edit model)
  check_nothing_else_is_run(history_before, amendments, causes)
}

fn check_taking_back(edit history: History<Program>, edit model: Model, past: PastRepair) {
  history_before = history
  records = model.records()
  if past.ids.first_where(id => records[id] != past.after[id]) is some(id) {
    expect history.take_back(past.report) fails BadReport.job_changed(id)
    expect_same(history, history_before)
    return
  }

  model_before = model
  for id in past.ids {
    model.inputs[id] = past.before[id].inputs
    model.jobs[id] = if past.before[id].is_struck { none } else { past.before[id].inputs }
  }

  report = history.take_back(past.report)
  asked = Map.of(past.ids, id => (id, Cause<Program>.taken_back))
  causes = check_report(report, asked, history_before, history, model_before, edit model)

  // A job that is taken back may only be run if its earlier record read something else.
  now = model.records()
  rerun = causes.keys().filter(id => not asked.has(id) or now[id] != past.before[id])
  check_taking_back_runs_only(rerun, history_before, past.report)
}

// Returns the cause for each job that the model revised. `asked` has those that the caller named.
fn check_report(
  report: Report<Program>,
  asked: Map<Int, Cause<Program>>,
  history_before: History<Program>,
  history: History<Program>,
  model_before: Model,
  edit model: Model,
) -> Map<Int, Cause<Program>> {
  before = model_before.replay()
  after = model.replay()
  expect corrected(before.state, report) == after.state

  var causes = List<(Int, Cause<Program>)>()
  var notices = List<(Int, List<Int>, List<Int>, List<Int>)>()
  for id, was in before.runs {
    now = after.runs[id]
    if (asked.get(id) else stale_read(was, now)) is some(cause) { causes.push((id, cause)) }
    if was.sent != now.sent { notices.push((id, model.issued[id], was.sent, now.sent)) }
  }

  expect report.revisions.map((id, revision) => (id, revision.cause)) == causes
  expect report.notices.map(n => (n.id, n.issued, n.due_before, n.due_now)) == notices
  for id, revision in report.revisions {
    expect revision.before == history_before.entries[id] and revision.after == history.entries[id]
  }

  for notice in report.notices { model.follow(notice) }
  expect model.standing.map(actions => actions.sorted()) == after.runs.map(run => run.sent.sorted())
  expect history.entries.map(entry => entry.job) == model.inputs
  check_round_trip(history_before, history, report)

  ids = causes.map(((id, _)) => id)
  model.repairs.push(PastRepair {
    report,
    ids,
    before: model_before.records(),
    after: model.records(),
  })

  Map.of_pairs(causes)
}

// Taking a report back at once runs no job, and leaves even the state's keys in their old order.
fn check_round_trip(before: History<Program>, after: History<Program>, report: Report<Program>) {
  var history = copy after
  _ = history.take_back(report)
  expect_same(history, before)
  expect history.state.keys() == before.state.keys()
  check_taking_back_runs_only([], after, report)
}

// Takes the report back with a tripwire in place of every other job.
fn check_taking_back_runs_only(
  ids: [Int],
  history: History<Program>,
  take report: Report<Program>,
) {
  var entries = copy history.entries
  for id, edit entry in entries { entry.job.is_tripwire = not ids.has(id) }
  for id, edit revision in report.revisions {
    revision.before.job.is_tripwire = not ids.has(id)
    revision.after.job.is_tripwire = not ids.has(id)
  }

  var wired = History.restore(history.start, entries)
  expect wired.take_back(report) succeeds
}

// Makes the same repair with a tripwire in place of each job that the model has no cause to rerun.
fn check_nothing_else_is_run(
  history: History<Program>,
  amendments: [Amendment<Program>],
  causes: Map<Int, Cause<Program>>,
) {
  var entries = copy history.entries
  for id, edit entry in entries {
    entry.job.is_tripwire = causes.get(id) is not some(:stale_read(_))
  }

  var wired = History.restore(history.start, entries)
  expect wired.first_panic(amendments) is none
  expect wired.preview(amendments).revisions.keys() == causes.keys()
  expect wired.repair(amendments).revisions.keys() == causes.keys()
}

fn amendment_cause(job: Program?) -> Cause<Program> {
  if job is none { :struck } else { :replaced }
}

fn stale_read(was: Run, now: Run) -> Cause<Program>? {
  stale = try was.keys_read.keys().first_where(key => was.seen.get(key) != now.seen.get(key))
  :stale_read(Change { key: stale, before: was.seen.get(stale), after: now.seen.get(stale) })
}

fn check_rejection(
  edit history: History<Program>,
  amended: Map<Int, Program?>,
  bad_id: BadId,
  extra: Pick,
) {
  (place, job) = extra
  id = match bad_id {
    :negative => -1
    :repeated if not amended.is_empty() => amended.keys()[Int(place) % amended.size]
    :repeated | :past_the_end => history.entries.size
  }

  var amendments = amended.map(amendment)
  amendments.insert(Int(place) % (amended.size + 1), amendment(id, job))
  problem: BadAmendment = if amended.has(id) { :amended_twice(id) } else { :unknown_job(id) }

  before = history
  expect history.preview(amendments) fails problem
  expect history.repair(amendments) fails problem
  expect_same(history, before)
}

fn expect_same(history: History<Program>, other: History<Program>) {
  expect history.start == other.start
  expect history.entries == other.entries
  expect history.state == other.state
}

fn amendment(id: Int, job: Program?) -> Amendment<Program> {
  if job is some(program) { :replace(id, program) } else { :strike(id) }
}

// Applies the batch as a database would, with a compare-and-set for each key.
fn corrected(take state: Map<Int, Int>, report: Report<Program>) -> Map<Int, Int> {
  expect Set.of(report.corrections.map(change => change.key)).size == report.corrections.size
  for change in report.corrections {
    expect state.get(change.key) == change.before and change.before != change.after
    if change.after is some(value) {
      state[change.key] = value
    } else {
      state.swap_remove(change.key)
    }
  }

  state
}

test "any steps agree with a full replay" (start: List<(Digit, Digit)>, steps: List<Step>) {
  check_steps(Map.of(start, ((key, value)) => (Int(key), Int(value))), steps)
}

// Generated lists are mostly short, so these histories are built to have long chains of influence.
test "a long history that's repaired many times agrees with a full replay" (seed: u32) {
  var rng = random.new(seed), steps = List<Step>()
  for _ in 0..60 {
    if rng.below(5) > 0 {
      steps.push(:run(random_program(edit rng)))
    } else {
      steps.push(:amend(List.filled_by(1 + rng.below(3), _ => random_pick(edit rng))))
    }

    if rng.below(8) == 0 { steps.push(:take_back(u8(rng.below(4)))) }
    if rng.below(8) == 0 { steps.push(random_interruption(edit rng)) }
  }

  check_steps(Map(), steps)
}

// A step that has to leave the history as it is.
fn random_interruption(edit rng: random.Rng) -> Step {
  if rng.below(2) == 0 {
    format = Format.all[rng.below(Format.all.size)]
    return :save_and_restore(format, Layout.all[rng.below(Layout.all.size)])
  }

  picks = List.filled_by(rng.below(4), _ => random_pick(edit rng))
  :amend_badly(picks, BadId.all[rng.below(BadId.all.size)], random_pick(edit rng))
}

fn random_pick(edit rng: random.Rng) -> Pick {
  pick = u8(rng.below(256))
  if rng.below(2) == 0 { (pick, none) } else { (pick, random_program(edit rng)) }
}

fn random_program(edit rng: random.Rng) -> Runnable {
  Program { instructions: List.filled_by(6, _ => random_instruction(edit rng)) }
}

fn random_instruction(edit rng: random.Rng) -> Instruction {
  digit = Digit(rng.below(4))
  match rng.below(12) {
    0 => :add(digit)
    1..=3 => :load(digit)
    4 => :load_indirect
    5 | 6 => :store(digit)
    7 => :store_indirect(digit)
    8 => :remove(digit)
    9 => :send
    10 => :stop_if(digit)
    else => :refuse_if(digit)
  }
}
