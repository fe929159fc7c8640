// Proves `depends_only_on_reads` of any job that is written as a table.
//
// The prover can't compare two runs of code that it hasn't seen. But `Job.run` has no ports, so all
// that a job can do is choose each call from the answers so far, and a table can make the same
// choices. The tables here are run by the real Transaction.

import repair {
  Job, Outcome, Recording, Refusal, Transaction, agrees, depends_only_on_reads, gives,
}

pub type Call = get(Int) | put(Int, Int) | remove(Int) | request(Int)

// What a job's `get` calls have returned so far.
pub type Answers = List<Int?>

pub data TableJob {
  // On each turn, the job makes the call that's listed for its answers, if there is one.
  turns: List<Map<Answers, Call>>,
  // It then refuses, if a reason is listed for them.
  refusals: Map<Answers, Text>,
}
  // A transaction's Maps have room for this many keys.
  where turns.size < 1 << 32

pub TableJob is Job {
  Key = Int
  Value = Int
  Action = Int

  fn run(self, edit tx: Transaction<TableJob>) fails Refusal {
    spec start = old tx.recording()
    spec base = old tx.base()
    claim never panics
    claim terminates
    claim identical(tx.recording(), progress(@turns, base, start).recording)
    claim if @refusals.get(progress(@turns, base, start).answers) is some(reason) {
      fails Refusal { reason }
    } else {
      succeeds
    }

    var answers = Answers()
    for at, turn in @turns {
      invariant identical(tx.base(), base)
      invariant identical(tx.recording(), progress(@turns[..at], base, start).recording)
      invariant answers == progress(@turns[..at], base, start).answers

      call = turn.get(answers) else continue
      match call {
        :get(key) => answers.push(tx.get(key))
        :put(key, value) => tx.put(key, value)
        :remove(key) => tx.remove(key)
        :request(action) => tx.request(action)
      }
    }

    if @refusals.get(answers) is some(reason) { fail Refusal { reason } }
  }
}

pub spec data Progress { recording: Recording<TableJob>, answers: List<Int?> }

// How far a job has got after these turns.
pub spec fn progress(
  turns: [Map<Answers, Call>],
  base: Map<Int, Int>,
  start: Recording<TableJob>,
) -> Progress {
  claim result.answers.size <= turns.size

  turn = turns.last() else return Progress { recording: start, answers: [] }
  before = progress(turns[..turns.size - 1], base, start)
  Progress { recording, answers } = before
  call = turn.get(answers) else return before
  match call {
    :get(key) => Progress {
      recording: recording.after_get(key),
      answers: answers + [recording.answer(key, base)],
    }
    :put(key, value) => Progress { recording: recording.after_write(key, value), answers }
    :remove(key) => Progress { recording: recording.after_write(key, none), answers }
    :request(action) => Progress { recording: recording.after_request(action), answers }
  }
}

// A job's outcome is what its table does on that state, and is a refusal exactly if it refused.
pub proof fn outcome_follows_table(
  job: TableJob,
  state: Map<Int, Int>,
  outcome: Outcome<TableJob>,
) {
  require gives(job, state, outcome)

  spec done = progress(job.turns, state, Recording<TableJob>.empty())
  claim done.recording.is_kept_by(outcome)
  claim if job.refusals.get(done.answers) is some(reason) {
    outcome.status == :refused(reason) and outcome.writes.is_empty() and outcome.actions.is_empty()
  } else {
    outcome.status is :committed
  }
}

proof fn progress_rests_on_reads(
  turns: [Map<Answers, Call>],
  first: Map<Int, Int>,
  other: Map<Int, Int>,
  start: Recording<TableJob>,
) {
  require every key in progress(turns, first, start).recording.keys_read {
    first.get(key) == other.get(key)
  }

  claim identical(progress(turns, first, start), progress(turns, other, start))

  if not turns.is_empty() {
    progress_rests_on_reads(turns[..turns.size - 1], first, other, start)
  }
}

proof fn gives_the_same(
  job: TableJob,
  first: Map<Int, Int>,
  other: Map<Int, Int>,
  outcome: Outcome<TableJob>,
) {
  require gives(job, first, outcome) and agrees(other, outcome.reads)
  claim gives(job, other, outcome)

  progress_rests_on_reads(job.turns, first, other, Recording<TableJob>.empty())
}

pub proof fn table_job_depends_only_on_reads(job: TableJob) {
  claim depends_only_on_reads(job)

  prove every first: Map<Int, Int> {
    every other: Map<Int, Int> {
      every outcome: Outcome<TableJob> {
        if gives(job, first, outcome) and agrees(other, outcome.reads) {
          gives(job, other, outcome)
        }
      }
    }
  } by {
    gives_the_same(job, first, other, outcome)
  }
}
