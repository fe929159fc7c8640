// Amending the history: which jobs have to be rerun, and what that does to the present state.

part of repair

// What to do about the job with this id. A replacement runs at the same place in the history, and
// can bring back a job that was struck out.
pub type Amendment<J: Job> = strike(Int) | replace(Int, J)

pub type BadAmendment = unknown_job(Int) | amended_twice(Int)

BadAmendment is Shown {
  fn text(self) -> LogLine {
    match self {
      :unknown_job(id) => "there is no job {id}"
      :amended_twice(id) => "job {id} is amended twice"
    }
  }
}

// A key whose value turns out different. A value is none if the key is absent.
pub data Change<J: Job> { key: J.Key, before: J.Value?, after: J.Value? }

// Why a job was revised. `stale_read` has the first of its reads that turned out different.
pub type Cause<J: Job> = struck | replaced | stale_read(Change<J>) | taken_back

pub data Revision<J: Job> { cause: Cause<J>, before: Entry<J>, after: Entry<J> }

pub data Report<J: Job> {
  // The correcting batch, which has one change for each key of the present state that is wrong.
  corrections: List<Change<J>>,
  // The outside actions that need a person's attention, in the history's order.
  notices: List<Notice<J>>,
  // The jobs that were struck out, replaced, rerun or taken back, by id and in the history's order.
  revisions: Map<Int, Revision<J>>,
}

// What the amended history comes to.
type Plan<J: Job> { report: Report<J>, state: Map<J.Key, J.Value> }

// Returns what `repair` would, and leaves the history as it is.
pub fn History.preview(self, amendments: [Amendment<J>]) -> Report<J> fails BadAmendment {
  claim succeeds == are_valid(amendments, @entries.size)
  claim if fails problem { is_problem_with(problem, amendments, @entries.size) }

  @plan(replacements_by_id(amendments, @entries.size), Map()).report
}

// Amends the history, and reruns the jobs that read a value which turns out different. Later jobs
// run on the corrected state.
pub fn History.repair(edit self, amendments: [Amendment<J>]) -> Report<J> fails BadAmendment {
  spec before = old @entries

  claim succeeds == are_valid(amendments, before.size)
  claim if fails problem { is_problem_with(problem, amendments, before.size) }
  claim if fails { identical(self, old self) }
  claim identical(@start, old @start) and @entries.size == before.size
  claim every id, entry in before { @entries[id].issued == entry.issued }
  claim every id, entry in before { keeps_ledger(entry, @entries[id]) }
  claim if succeeds {
    every id, entry in before { follows_amendments(id, entry, @entries[id], amendments) }
  }

  // A job is revised exactly if it's amended or read something that turns out different, and the
  // rest stay as they were.
  claim if succeeds {
    every id, entry in before {
      result.revisions.has(id)
        == (is_amended(id, amendments) or not reads_hold(entry, @start, @entries[..id]))
    }
  }

  claim if succeeds {
    identical(@entries, with_revisions(before, result.revisions))
  }

  // Each revision has the old record, and says truly why it was made.
  claim if succeeds {
    every id, revision in result.revisions {
      0 <= id < before.size
        and identical(revision.before, before[id])
        and has_right_cause(revision, is_amended(id, amendments), @start, @entries[..id])
    }
  }

  claim if succeeds { are_corrections(result.corrections, old @state, @state) }
  claim if succeeds { are_notices(result.notices, before, @entries) }
  claim if succeeds { identical(result, (old self).preview(amendments)) }

  // A person gets the notices in the order that the jobs ran.
  claim if succeeds {
    result.revisions.keys().is_sorted() and result.notices.map(notice => notice.id).is_sorted()
  }

  // With History's own claims, this makes the result a full replay. See `history_is_full_replay`.
  claim if are_genuine(before) { are_genuine(@entries) }

  // A new record comes from today's code, even if the old ones didn't.
  claim if succeeds {
    every _, revision in result.revisions { is_genuine(revision.after) }
  }

  Plan { report, state } = @plan(replacements_by_id(amendments, @entries.size), Map())
  install(edit @entries, report.revisions)
  prove every id, entry in @entries { entry.books().are_sound(id) } by {
    a_kept_ledger_stays_sound(before[id], entry, id)
  }

  @state = state
  report
}

// Returns the id of the first job that would panic in this repair, or none if no job would. It's
// the only call that needs the grant `may use tasks`.
pub fn History.first_panic(self, amendments: [Amendment<J>]) -> Int?
    fails BadAmendment | tasks.StopReport uses tasks {
  claim (fails BadAmendment) == not are_valid(amendments, @entries.size)
  claim if fails BadAmendment(problem) { is_problem_with(problem, amendments, @entries.size) }

  replacements = replacements_by_id(amendments, @entries.size)
  var pass = Pass<J> { state: @start }
  for id, entry in @entries {
    invariant are_right_doubts(pass.doubts, pass.state, @start, @entries[..id])

    amended = replacements.get(id)
    stale = pass.first_stale_read(entry, proof_only(@past(id)))
    revised = tasks.isolated(() => revise(entry, amended, stale, pass.state)) catch stop {
      // A cancel or a limit leaves it unknown whether any job would panic.
      if stop.reason is not :panic { fail stop }
      return id
    }

    if revised is some(revision) {
      pass.amend(entry, revision.after.outcome, proof_only(@past(id)))
    } else {
      pass.keep(entry, proof_only(@past(id)))
    }
  }

  none
}

fn install<J: Job>(edit entries: List<Entry<J>>, revisions: Map<Int, Revision<J>>) {
  proved require every id, _ in revisions { 0 <= id < entries.size }
  claim identical(entries, with_revisions(old entries, revisions))

  for id, revision in revisions { entries[id] = revision.after }
}

// Returns the job that is to take each amended one's place, or none if it's struck out.
fn replacements_by_id<J: Job>(amendments: [Amendment<J>], job_count: Int) -> Map<Int, J?> {
  claim succeeds == are_valid(amendments, job_count)
  claim if fails problem { is_problem_with(problem, amendments, job_count) }
  claim if succeeds { indexes(result, amendments) }

  var replacements = Map<Int, J?>()
  for at, amendment in amendments {
    invariant are_valid(amendments[..at], job_count) and indexes(replacements, amendments[..at])

    id = amendment.id()
    if not 0 <= id < job_count { fail BadAmendment.unknown_job(id) }
    if replacements.has(id) { fail BadAmendment.amended_twice(id) }
    replacements[id] = amendment.replacement()
  }

  replacements
}

fn Amendment.id(self) -> Int {
  match self {
    :strike(id) | :replace(id, _) => id
  }
}

fn Amendment.replacement(self) -> J? {
  match self {
    :strike(_) => none
    :replace(_, job) => job
  }
}

// Goes through the history in order, with the state that each job should have seen. A job that
// saw just that contributes its recorded writes, and isn't run. The whole state is at hand because
// a job that is rerun may read keys that it never read before. `taken_back` has the revisions of a
// report that's being taken back.
fn History.plan(self, replacements: Map<Int, J?>, taken_back: Map<Int, Revision<J>>) -> Plan<J> {
  spec amended = with_revisions(@entries, result.report.revisions)
  claim all_reads_hold(@start, amended) and is_state_after(result.state, @start, amended)
  claim every id, _ in result.report.revisions { 0 <= id < @entries.size }
  claim every id, entry in @entries {
    found = result.report.revisions.get(id)
    if taken_back.get(id) is some(mistake) {
      is_right_taking_back(found, entry, mistake.before, @start, amended[..id])
    } else {
      is_right_revision(found, entry, replacements.get(id), @start, amended[..id])
    }
  }

  claim are_corrections(result.report.corrections, @state, result.state)
  claim are_notices(result.report.notices, @entries, amended)
  claim every id, revision in result.report.revisions {
    taken_back.has(id) or is_genuine(revision.after)
  }

  claim every id, revision in result.report.revisions {
    taken_back.has(id) or keeps_ledger(revision.before, revision.after)
  }

  claim result.report.revisions.keys().is_sorted()
  claim result.report.notices.map(notice => notice.id).is_sorted()

  var revisions = Map<Int, Revision<J>>(), pass = Pass<J> { state: @start }
  spec var done = List<Entry<J>>()
  for id, entry in @entries {
    invariant every other, _ in revisions { 0 <= other < id }
    invariant revisions.keys().is_sorted()
    invariant done.size == id and every i in 0..id {
      identical(
        done[i],
        if revisions.get(i) is some(revision) { revision.after } else { @entries[i] },
      )
    }

    invariant all_reads_hold(@start, done) and is_state_after(pass.state, @start, done)
    invariant are_right_doubts(pass.doubts, pass.state, @start, @entries[..id])
    invariant every i, revision in revisions { taken_back.has(i) or is_genuine(revision.after) }
    invariant every i, revision in revisions {
      taken_back.has(i) or keeps_ledger(revision.before, revision.after)
    }

    invariant every i in 0..id {
      taken_back.has(i)
        or is_right_revision(revisions.get(i), @entries[i], replacements.get(i), @start, done[..i])
    }

    invariant every i in 0..id {
      taken_back.get(i) is not some(mistake)
        or is_right_taking_back(revisions.get(i), @entries[i], mistake.before, @start, done[..i])
    }

    revised = if taken_back.get(id) is some(mistake) {
      still_fits = pass.fits(mistake.before.outcome.reads)
      entry.taken_back(mistake.before, still_fits, pass.state)
    } else {
      stale = pass.first_stale_read(entry, proof_only(@past(id)))
      revise(entry, replacements.get(id), stale, pass.state)
    }

    if revised is some(revision) {
      pass.amend(entry, revision.after.outcome, proof_only(@past(id)))
      spec done += [revision.after]
      revisions[id] = revision
    } else {
      pass.keep(entry, proof_only(@past(id)))
      spec done += [entry]
    }
  }

  prove identical(done, with_revisions(@entries, revisions))

  corrections = differences<J>(@state, pass.state)
  notices = notices_for(revisions)
  Plan { report: Report { corrections, notices, revisions }, state: pass.state }
}

// Returns none if the entry stands as it is. `amended` is none if the caller left the job alone.
fn revise<J: Job>(
  entry: Entry<J>,
  amended: J??,
  take stale: Change<J>?,
  state: Map<J.Key, J.Value>,
) -> Revision<J>? {
  claim if result is some(revision) {
    is_genuine(revision.after) and keeps_ledger(entry, revision.after)
  }

  match amended {
    some(none) => entry.revised(:struck, entry.job, Outcome.struck())
    some(some(job)) => entry.revised(:replaced, job, execute(job, state))
    none => entry.revised(:stale_read(try stale), entry.job, execute(entry.job, state))
  }
}

fn Entry.revised(self, take cause: Cause<J>, take job: J, take outcome: Outcome<J>) -> Revision<J> {
  var after = Entry { id: @id, job, outcome, issued: @issued, ledger: @ledger }

  // This is when the job gets a notice.
  if after.outcome.actions != @outcome.actions { after.end_waivers() }
  Revision { cause, before: self, after }
}

fn differences<J: Job>(before: Map<J.Key, J.Value>, after: Map<J.Key, J.Value>) -> List<Change<J>> {
  claim are_corrections(result, before, after)

  var changes = List<Change<J>>()
  for key, value in before {
    invariant are_distinct_changes(changes, before, after)
    invariant every other: J.Key {
      changes_key(changes, other)
        == (before.has(other) and not _rest.has(other) and before.get(other) != after.get(other))
    }

    if not is_same<J.Value>(value, after.get(key)) {
      changes.push(Change { key, before: value, after: after.get(key) })
    }
  }

  for key, value in after {
    invariant are_distinct_changes(changes, before, after)
    invariant every other: J.Key {
      changes_key(changes, other)
        == ((before.has(other) or not _rest.has(other)) and before.get(other) != after.get(other))
    }

    if not before.has(key) { changes.push(Change { key, before: none, after: value }) }
  }

  changes
}
