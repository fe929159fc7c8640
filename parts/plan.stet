// Working out what a repair or a taking back comes to, and putting that into effect.

part of repair

// What's asked of one job. One that's left is still rerun if a value that it read turns out
// different.
type Instruction<J: Job> = leave | strike | replace(read J) | take_back(earlier: read Entry<J>)

// What's asked of a history: a repair's amendments, or the revisions to take back, by id.
type Request<J: Job> = repair(Map<Int, read Amendment<J>>) | take_back(read Map<Int, Revision<J>>)

inline fn Request.instruction(self, id: Int) -> Instruction<J> {
  match self {
    :repair(amendments) if amendments.get(id) is some(amendment) => amendment.instruction()
    :take_back(revisions) if revisions.get(id) is some(mistake) => :take_back(mistake.before)
    else => :leave
  }
}

// What the revised history comes to.
type Plan<J: Job> { report: Report<J>, state: Map<J.Key, J.Value> }

fn History.plan(self, request: Request<J>) -> Plan<J> {
  spec revised = with_revisions(@entries, result.report.revisions)
  claim all_reads_hold(@start, revised) and is_state_after(result.state, @start, revised)
  claim every id, _ in result.report.revisions { 0 <= id < @entries.size }
  claim every id, entry in @entries {
    found = result.report.revisions.get(id)
    is_right_revision(found, entry, request.instruction(id), @start, revised[..id])
  }

  claim are_corrections(result.report.corrections, @state, result.state)
  claim are_notices(result.report.notices, @entries, revised)
  claim result.report.revisions.keys().is_sorted()
  claim result.report.notices.map(notice => notice.id).is_sorted()

  var revisions = Map<Int, Revision<J>>(), pass = Pass<J> { state: @start }
  var verdicts = Verdicts<J> {}  // A repair never looks at these, or keeps them up.
  spec var done = List<Entry<J>>()
  for id, entry in @entries {
    invariant every other, _ in revisions { 0 <= other < id }
    invariant revisions.keys().is_sorted()
    invariant done.size == id and every i in 0..id {
      identical(
        done[i],
        if revisions.get(i) is some(revision) { revision.after } else { @entries[i] },
      )
    }

    invariant all_reads_hold(@start, done) and is_state_after(pass.state, @start, done)
    invariant are_right_doubts(pass.doubts, pass.state, @start, @entries[..id])
    invariant request is :repair(_) or are_right_verdicts(verdicts, pass.state)
    invariant every i in 0..id {
      is_right_revision(revisions.get(i), @entries[i], request.instruction(i), @start, done[..i])
    }

    instruction = request.instruction(id)
    found = pass.step(entry, instruction, proof_only(@past(id)), (job, state) => {
      // An earlier record is reused, unless another repair has changed a value that it read.
      if instruction is :take_back(earlier) and verdicts.all_hold(earlier.outcome.reads, state) {
        return earlier.outcome
      }

      execute(job, state)
    })

    latest = found?.after else entry
    if request is :take_back(_) { verdicts.forget(latest.outcome.writes) }
    proof writes_decide_their_keys(latest.outcome.writes)
    spec done += [latest]
    if found is some(revision) { revisions[id] = revision }
  }

  prove identical(done, with_revisions(@entries, revisions))

  corrections = differences<J>(@state, pass.state)
  notices = notices_for(revisions)
  Plan { report: Report { corrections, notices, revisions }, state: pass.state }
}

fn History.carry_out(edit self, request: Request<J>) -> Report<J> {
  spec before = @entries
  Plan { report, state } = @plan(request)
  install(edit @entries, report.revisions)
  prove every id, entry in @entries { entry.books().are_sound(id) } by {
    a_kept_ledger_stays_sound(before[id], entry, id)
  }

  @state = state
  report
}

fn install<J: Job>(edit entries: List<Entry<J>>, revisions: Map<Int, Revision<J>>) {
  proved require every id, _ in revisions { 0 <= id < entries.size }
  claim identical(entries, with_revisions(old entries, revisions))

  for id, revision in revisions { entries[id] = revision.after }
}

fn Entry.revised(self, take cause: Cause<J>, take job: J, take outcome: Outcome<J>) -> Revision<J> {
  var after = Entry { id: @id, job, outcome, issued: @issued, ledger: @ledger }

  // This is when the job gets a notice.
  if after.outcome.actions != @outcome.actions { after.end_waivers() }
  Revision { cause, before: self, after }
}

fn differences<J: Job>(before: Map<J.Key, J.Value>, after: Map<J.Key, J.Value>) -> List<Change<J>> {
  claim are_corrections(result, before, after)

  var changes = List<Change<J>>()
  for key, value in before {
    invariant are_distinct_changes(changes, before, after)
    invariant every other: J.Key {
      changes_key(changes, other)
        == (before.has(other) and not _rest.has(other) and before.get(other) != after.get(other))
    }

    if not is_same<J.Value>(value, after.get(key)) {
      changes.push(Change { key, before: value, after: after.get(key) })
    }
  }

  for key, value in after {
    invariant are_distinct_changes(changes, before, after)
    invariant every other: J.Key {
      changes_key(changes, other)
        == ((before.has(other) or not _rest.has(other)) and before.get(other) != after.get(other))
    }

    if not before.has(key) { changes.push(Change { key, before: none, after: value }) }
  }

  changes
}
