// Amending the history: which jobs have to be rerun, and what that does to the present state.

part of repair

// What to do about the job with this id. A replacement runs at the same place in the history, and
// can bring back a job that was struck out.
pub type Amendment<J: Job> = strike(Int) | replace(Int, J)

pub type BadAmendment = unknown_job(Int) | amended_twice(Int)

BadAmendment is Shown {
  fn text(self) -> LogLine {
    match self {
      :unknown_job(id) => "there is no job {id}"
      :amended_twice(id) => "job {id} is amended twice"
    }
  }
}

// A key whose value turns out different. A value is none if the key is absent.
pub data Change<J: Job> { key: J.Key, before: J.Value?, after: J.Value? }

// Why a job was revised. `stale_read` has the first of its reads that turned out different.
pub type Cause<J: Job> = struck | replaced | stale_read(Change<J>) | taken_back

pub data Revision<J: Job> { cause: Cause<J>, before: Entry<J>, after: Entry<J> }

pub data Report<J: Job> {
  // The correcting batch, which has one change for each key of the present state that is wrong.
  corrections: List<Change<J>>,
  // The outside actions that need a person's attention, in the history's order.
  notices: List<Notice<J>>,
  // The jobs that were struck out, replaced, rerun or taken back, by id and in the history's order.
  revisions: Map<Int, Revision<J>>,
}

// Returns what `repair` would, and leaves the history as it is.
pub fn History.preview(self, amendments: [Amendment<J>]) -> Report<J> fails BadAmendment {
  claim succeeds == are_valid(amendments, @entries.size)
  claim if fails problem { is_problem_with(problem, amendments, @entries.size) }

  @plan(:repair(amendments_by_id(amendments, @entries.size))).report
}

// Amends the history, and reruns the jobs that read a value which turns out different. Later jobs
// run on the corrected state.
pub fn History.repair(edit self, amendments: [Amendment<J>]) -> Report<J> fails BadAmendment {
  spec before = old @entries

  claim succeeds == are_valid(amendments, before.size)
  claim if fails problem { is_problem_with(problem, amendments, before.size) }
  claim if fails { identical(self, old self) }
  claim identical(@start, old @start) and @entries.size == before.size
  claim every id, entry in before { @entries[id].issued == entry.issued }
  claim every id, entry in before { ends_waivers_at_notice(entry, @entries[id]) }
  claim if succeeds {
    every id, entry in before { follows_amendments(id, entry, @entries[id], amendments) }
  }

  // A job is revised exactly if it's amended or read something that turns out different, and the
  // rest stay as they were.
  claim if succeeds {
    every id, entry in before {
      result.revisions.has(id)
        == (is_amended(id, amendments) or not reads_hold(entry, @start, @entries[..id]))
    }
  }

  claim if succeeds {
    identical(@entries, with_revisions(before, result.revisions))
  }

  // Each revision has the old record, and says truly why it was made.
  claim if succeeds {
    every id, revision in result.revisions {
      0 <= id < before.size
        and identical(revision.before, before[id])
        and has_right_cause(revision, is_amended(id, amendments), @start, @entries[..id])
    }
  }

  claim if succeeds { are_corrections(result.corrections, old @state, @state) }
  claim if succeeds { are_notices(result.notices, before, @entries) }
  claim if succeeds { identical(result, (old self).preview(amendments)) }

  // A person gets the notices in the order that the jobs ran.
  claim if succeeds {
    result.revisions.keys().is_sorted() and result.notices.map(notice => notice.id).is_sorted()
  }

  // With History's own claims, this makes the result a full replay. See `history_is_full_replay`.
  claim if are_genuine(before) { are_genuine(@entries) }

  // A new record comes from today's code, even if the old ones didn't.
  claim if succeeds {
    every _, revision in result.revisions { is_genuine(revision.after) }
  }

  @carry_out(:repair(amendments_by_id(amendments, @entries.size)))
}

// Returns the id of the first job that would panic in this repair, or none if no job would. It's
// the only call that needs the grant `may use tasks`.
pub fn History.first_panic(self, amendments: [Amendment<J>]) -> Int?
    fails BadAmendment | tasks.StopReport uses tasks {
  claim (fails BadAmendment) == not are_valid(amendments, @entries.size)
  claim if fails BadAmendment(problem) { is_problem_with(problem, amendments, @entries.size) }

  request = Request<J>.repair(amendments_by_id(amendments, @entries.size))
  var pass = Pass<J> { state: @start }
  for id, entry in @entries {
    invariant are_right_doubts(pass.doubts, pass.state, @start, @entries[..id])

    _ = pass.step(entry, request.instruction(id), proof_only(@past(id)), (job, state) => {
      tasks.isolated(() => execute(job, state))
    }) catch stop {
      // A cancel or a limit leaves it unknown whether any job would panic.
      if stop.reason is not :panic { fail stop }
      return id
    }
  }

  none
}

fn amendments_by_id<J: Job>(
  amendments: [Amendment<J>],
  job_count: Int,
) -> Map<Int, read Amendment<J>> {
  claim succeeds == are_valid(amendments, job_count)
  claim if fails problem { is_problem_with(problem, amendments, job_count) }
  claim if succeeds { indexes(result, amendments) }

  var by_id = Map<Int, read Amendment<J>>()
  for at, amendment in amendments {
    invariant are_valid(amendments[..at], job_count) and indexes(by_id, amendments[..at])

    id = amendment.id()
    if not 0 <= id < job_count { fail BadAmendment.unknown_job(id) }
    if by_id.has(id) { fail BadAmendment.amended_twice(id) }
    by_id[id] = amendment
  }

  by_id
}

fn Amendment.id(self) -> Int {
  match self {
    :strike(id) | :replace(id, _) => id
  }
}

inline fn Amendment.instruction(self) -> Instruction<J> {
  match self {
    :strike(_) => :strike
    :replace(_, job) => :replace(job)
  }
}
