// What the scripts on large histories share.

import repair { Job, Report }

pub data TooSlow { what: Text, took: Duration, limit: Duration }
pub data WrongAnswer { what: Text, found: Int, expected: Int }

// Prints how long the work took.
pub fn timed<T, E>(what: Str, work: fn() -> T fails E) -> T fails E {
  start = Clock.monotonic()
  answer = work()
  Console.print("{what}: {Clock.monotonic() - start}")
  answer
}

// The same, but it fails if that was over the limit.
pub fn in_time<T, E>(what: Str, limit: Duration, work: fn() -> T fails E) -> T {
  start = Clock.monotonic()
  answer = timed(what, work)
  took = Clock.monotonic() - start
  if took > limit { fail TooSlow { what, took, limit } }
  answer
}

pub fn confirm(what: Str, found: Int, expected: Int) {
  if found != expected { fail WrongAnswer { what, found, expected } }
}

pub fn confirm_sizes<J: Job>(report: Report<J>, revisions: Int, corrections: Int, notices: Int) {
  confirm("revisions", report.revisions.size, revisions)
  confirm("corrections", report.corrections.size, corrections)
  confirm("notices", report.notices.size, notices)
}
