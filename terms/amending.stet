// Terms for a batch of amendments. None of this is compiled.

part of repair

pub spec fn Amendment.is_about(self, id: Int) -> Bool {
  match self {
    :strike(target) | :replace(target, _) => target == id
  }
}

pub spec fn is_amended<J: Job>(id: Int, amendments: [Amendment<J>]) -> Bool {
  any amendment in amendments { amendment.is_about(id) }
}

// Whether each amendment is about a job that exists, and no two are about the same one.
pub spec fn are_valid<J: Job>(amendments: [Amendment<J>], job_count: Int) -> Bool {
  every at, amendment in amendments {
    match amendment {
      :strike(id) | :replace(id, _) => 0 <= id < job_count and not is_amended(id, amendments[..at])
    }
  }
}

// Whether what a rejection says is true of these amendments.
pub spec fn is_problem_with<J: Job>(
  problem: BadAmendment,
  amendments: [Amendment<J>],
  job_count: Int,
) -> Bool {
  match problem {
    :unknown_job(id) => is_amended(id, amendments) and not 0 <= id < job_count
    :amended_twice(id) => any at, amendment in amendments {
      amendment.is_about(id) and is_amended(id, amendments[..at])
    }
  }
}

// Whether `after` has the job that the amendments put at this id, or else the one that was there.
pub spec fn follows_amendments<J: Job>(
  id: Int,
  before: Entry<J>,
  after: Entry<J>,
  amendments: [Amendment<J>],
) -> Bool {
  is_struck = after.outcome.status is :struck
  if not is_amended(id, amendments) {
    return identical(after.job, before.job) and is_struck == (before.outcome.status is :struck)
  }

  every amendment in amendments {
    match amendment {
      :strike(target) => target != id or (is_struck and identical(after.job, before.job))
      :replace(target, job) => target != id or (not is_struck and identical(after.job, job))
    }
  }
}

// Whether `by_id` has just these amendments, each under its job's id.
spec fn indexes<J: Job>(by_id: Map<Int, read Amendment<J>>, amendments: [Amendment<J>]) -> Bool {
  (every id: Int { by_id.has(id) == is_amended(id, amendments) })
    and every amendment in amendments {
      match amendment {
        :strike(id) | :replace(id, _) =>
          by_id.get(id) is some(found) and identical(found, amendment)
      }
    }
}
