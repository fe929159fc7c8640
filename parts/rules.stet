// The terms that the claims are written in. None of this is compiled.

part of repair

// A key's value after these writes, if it was `before` until then.
pub spec fn value_after_writes<J: Job>(
  before: J.Value?,
  writes: [Cell<J>],
  key: J.Key,
) -> J.Value? {
  last = writes.last() else return before
  if last.key == key {
    last.value
  } else {
    value_after_writes(before, writes[..writes.size - 1], key)
  }
}

spec fn writes_key<J: Job>(writes: [Cell<J>], key: J.Key) -> Bool {
  any cell in writes { cell.key == key }
}

// A key's earlier value doesn't matter if it's written, and stays if it isn't.
proof fn writes_decide_their_keys<J: Job>(writes: [Cell<J>]) {
  claim every key: J.Key {
    every before: J.Value? {
      value_after_writes(before, writes, key)
        == if writes_key(writes, key) { value_after_writes(none, writes, key) } else { before }
    }
  }

  if not writes.is_empty() { writes_decide_their_keys(writes[..writes.size - 1]) }
}

// A key's value after all the writes that these entries record.
pub spec fn value_after<J: Job>(
  start: Map<J.Key, J.Value>,
  entries: [Entry<J>],
  key: J.Key,
) -> J.Value? {
  last = entries.last() else return start.get(key)
  value_after_writes(value_after(start, entries[..entries.size - 1], key), last.outcome.writes, key)
}

pub spec fn is_state_after<J: Job>(
  state: Map<J.Key, J.Value>,
  start: Map<J.Key, J.Value>,
  entries: [Entry<J>],
) -> Bool {
  every key: J.Key { state.get(key) == value_after(start, entries, key) }
}

// Whether a job read just what the `earlier` ones left.
pub spec fn reads_hold<J: Job>(
  entry: Entry<J>,
  start: Map<J.Key, J.Value>,
  earlier: [Entry<J>],
) -> Bool {
  every cell in entry.outcome.reads { cell.value == value_after(start, earlier, cell.key) }
}

pub spec fn all_reads_hold<J: Job>(start: Map<J.Key, J.Value>, entries: [Entry<J>]) -> Bool {
  every id, entry in entries { reads_hold(entry, start, entries[..id]) }
}

// The part of a history that a pass has been through, as it was before any revisions.
spec data Past<J: Job> { start: Map<J.Key, J.Value>, entries: List<Entry<J>> }

spec fn History.past(self, count: Int) -> Past<J> {
  Past { start: @start, entries: @entries[..count.clamp(0, @entries.size)] }
}

// Whether each key that isn't in doubt has the value that the `earlier` entries left, and each that
// is said to have changed doesn't.
spec fn are_right_doubts<J: Job>(
  doubts: Doubts<J>,
  state: Map<J.Key, J.Value>,
  start: Map<J.Key, J.Value>,
  earlier: [Entry<J>],
) -> Bool {
  opaque
  every key: J.Key {
    match doubts.by_key.get(key) {
      none => state.get(key) == value_after(start, earlier, key)
      some(:changed) => state.get(key) != value_after(start, earlier, key)
      some(:unchecked) => true
    }
  }
}

spec fn are_right_verdicts<J: Job>(verdicts: Verdicts<J>, state: Map<J.Key, J.Value>) -> Bool {
  every key, verdict in verdicts.by_key { verdict.holds == (verdict.cell.value == state.get(key)) }
}

// An entry with no id may be anywhere.
pub spec fn may_be_at<J: Job>(entry: Entry<J>, place: Int) -> Bool {
  entry.id is none or entry.id == place
}

pub spec fn can_restore<J: Job>(start: Map<J.Key, J.Value>, entries: [Entry<J>]) -> Bool {
  all_reads_hold(start, entries)
    and every place, entry in entries { may_be_at(entry, place) and entry.books().are_sound(place) }
}

// Whether `entries` are the `given` ones, each with its place as its id.
pub spec fn are_numbered<J: Job>(entries: [Entry<J>], given: [Entry<J>]) -> Bool {
  entries.size == given.size
    and every id, entry in given { identical(entries[id], Entry { ..entry, id }) }
}

// The entries, with each revised one in place of the original.
pub spec fn with_revisions<J: Job>(
  entries: [Entry<J>],
  revisions: Map<Int, Revision<J>>,
) -> [Entry<J>] {
  claim result.size == entries.size
  claim every id, entry in entries {
    identical(result[id], if revisions.get(id) is some(revision) { revision.after } else { entry })
  }

  last = entries.last() else return []
  with_revisions(entries[..entries.size - 1], revisions)
    + [if revisions.get(entries.size - 1) is some(revision) { revision.after } else { last }]
}

pub spec fn Amendment.is_about(self, id: Int) -> Bool {
  match self {
    :strike(target) | :replace(target, _) => target == id
  }
}

pub spec fn is_amended<J: Job>(id: Int, amendments: [Amendment<J>]) -> Bool {
  any amendment in amendments { amendment.is_about(id) }
}

// Whether each amendment is about a job that exists, and no two are about the same one.
pub spec fn are_valid<J: Job>(amendments: [Amendment<J>], job_count: Int) -> Bool {
  every at, amendment in amendments {
    match amendment {
      :strike(id) | :replace(id, _) => 0 <= id < job_count and not is_amended(id, amendments[..at])
    }
  }
}

// Whether what a rejection says is true of these amendments.
pub spec fn is_problem_with<J: Job>(
  problem: BadAmendment,
  amendments: [Amendment<J>],
  job_count: Int,
) -> Bool {
  match problem {
    :unknown_job(id) => is_amended(id, amendments) and not 0 <= id < job_count
    :amended_twice(id) => any at, amendment in amendments {
      amendment.is_about(id) and is_amended(id, amendments[..at])
    }
  }
}

// Whether `after` has the job that the amendments put at this id, or else the one that was there.
pub spec fn follows_amendments<J: Job>(
  id: Int,
  before: Entry<J>,
  after: Entry<J>,
  amendments: [Amendment<J>],
) -> Bool {
  is_struck = after.outcome.status is :struck
  if not is_amended(id, amendments) {
    return identical(after.job, before.job) and is_struck == (before.outcome.status is :struck)
  }

  every amendment in amendments {
    match amendment {
      :strike(target) => target != id or (is_struck and identical(after.job, before.job))
      :replace(target, job) => target != id or (not is_struck and identical(after.job, job))
    }
  }
}

// Whether a job has the same settlements, and unless it got a notice, the very same ledger.
pub spec fn keeps_settlements<J: Job>(before: Entry<J>, after: Entry<J>) -> Bool {
  opaque
  after.books().settlements == before.books().settlements
    and (after.ledger is none) == (before.ledger is none)
    and (after.outcome.actions != before.outcome.actions or identical(after.ledger, before.ledger))
}

// Whether a repair kept a job's settlements, and ended its waivers just if it gave it a notice.
pub spec fn ends_waivers_at_notice<J: Job>(before: Entry<J>, after: Entry<J>) -> Bool {
  opaque
  was = before.books()
  now = after.books()
  keeps_settlements(before, after)
    and now.before_notice
      == if now.due == was.due { was.before_notice } else { was.settlements.size }
}

// This is the earlier name for that, which an importer's claims may use.
pub spec fn keeps_ledger<J: Job>(before: Entry<J>, after: Entry<J>) -> Bool {
  ends_waivers_at_notice(before, after)
}

// Whether job `id` is there, with the inputs and results of `left`. Inputs that hold a NaN don't
// equal themselves, and any two such count as the same.
pub spec fn is_still<J: Job + Equal>(entries: [Entry<J>], id: Int, left: Entry<J>) -> Bool {
  entry = entries.get(id) else return false
  entry.outcome == left.outcome
    and if entry.job == left.job { true } else { entry.job != entry.job and left.job != left.job }
}

pub spec fn can_take_back<J: Job + Equal>(
  entries: [Entry<J>],
  revisions: Map<Int, Revision<J>>,
) -> Bool {
  every id, revision in revisions { is_still(entries, id, revision.after) }
}

// Whether a rejection names the first of a report's jobs that's in the way, and says truly why.
pub spec fn is_first_obstacle<J: Job + Equal>(
  problem: BadReport,
  entries: [Entry<J>],
  revisions: Map<Int, Revision<J>>,
) -> Bool {
  named = match problem {
    :unknown_job(id) | :job_changed(id) => id
  }

  revisions.has(named)
    and (problem is :job_changed(_)) == (0 <= named < entries.size)
    and every id, revision in revisions {
      id > named or is_still(entries, id, revision.after) == (id < named)
    }
}

// Whether `after` is `before` with the record that it `had`, or if that read something which the
// `earlier` jobs no longer leave, with a new run of the inputs that it had.
pub spec fn gets_back<J: Job>(
  had: Entry<J>,
  before: Entry<J>,
  after: Entry<J>,
  start: Map<J.Key, J.Value>,
  earlier: [Entry<J>],
) -> Bool {
  opaque
  after.id == before.id
    and after.issued == before.issued
    and identical(after.job, had.job)
    and if reads_hold(had, start, earlier) {
      identical(after.outcome, had.outcome)
    } else {
      after.outcome.status is not :struck and is_genuine(after)
    }
}

// Whether a job whose notice gives it back the actions that it `had` is left with just the waivers
// that it had then, unless people have acted on it since. Any other job's ledger is treated as a
// repair would treat it.
pub spec fn gets_back_waivers<J: Job>(had: Entry<J>, before: Entry<J>, after: Entry<J>) -> Bool {
  opaque
  due = after.outcome.actions
  if due != before.outcome.actions
      and due == had.outcome.actions
      and before.books().starts_with(had.books())
      and not before.books().are_acted_on_since(had.books()) {
    keeps_settlements(before, after) and has_waivers_of(had, after)
  } else {
    ends_waivers_at_notice(before, after)
  }
}

// Whether every waiver has ended but for those that hadn't in `had`. If nothing has been settled
// since, the ledger is the very same.
pub spec fn has_waivers_of<J: Job>(had: Entry<J>, entry: Entry<J>) -> Bool {
  then = had.books()
  now = entry.books()
  (now.settlements != then.settlements
      or (entry.ledger is none) != (had.ledger is none)
      or identical(entry.ledger, had.ledger))
    and every place, settlement in now.settlements {
      settlement.resolution is not :waived(_)
        or now.has_ended(place) == (place >= then.settlements.size or then.has_ended(place))
    }
}

// Whether a revision is put down to its amendment, or if it had none, to its first stale read.
pub spec fn has_right_cause<J: Job>(
  revision: Revision<J>,
  was_amended: Bool,
  start: Map<J.Key, J.Value>,
  earlier: [Entry<J>],
) -> Bool {
  match revision.cause {
    :struck => was_amended and revision.after.outcome.status is :struck
    :replaced => was_amended and revision.after.outcome.status is not :struck
    :stale_read(change) =>
      not was_amended and is_first_stale_read(change, revision.before.outcome.reads, start, earlier)
    :taken_back => false
  }
}

pub spec fn is_first_stale_read<J: Job>(
  change: Change<J>,
  reads: [Cell<J>],
  start: Map<J.Key, J.Value>,
  earlier: [Entry<J>],
) -> Bool {
  change.after == value_after(start, earlier, change.key)
    and change.before != change.after
    and any at, cell in reads {
      cell.key == change.key
        and cell.value == change.before
        and every i in 0..at { reads[i].value == value_after(start, earlier, reads[i].key) }
    }
}

// Whether `changes` has each key that differs between the two states, once, and nothing else.
pub spec fn are_corrections<J: Job>(
  changes: [Change<J>],
  before: Map<J.Key, J.Value>,
  after: Map<J.Key, J.Value>,
) -> Bool {
  are_distinct_changes(changes, before, after) and every key: J.Key {
    before.get(key) == after.get(key) or changes_key(changes, key)
  }
}

pub spec fn are_distinct_changes<J: Job>(
  changes: [Change<J>],
  before: Map<J.Key, J.Value>,
  after: Map<J.Key, J.Value>,
) -> Bool {
  every at, change in changes {
    change.before == before.get(change.key)
      and change.after == after.get(change.key)
      and change.before != change.after
      and every earlier in 0..at { changes[earlier].key != change.key }
  }
}

pub spec fn changes_key<J: Job>(changes: [Change<J>], key: J.Key) -> Bool {
  any change in changes { change.key == key }
}

// Whether `notices` has each job whose actions differ between the two histories, once, and nothing
// else.
pub spec fn are_notices<J: Job>(
  notices: [Notice<J>],
  before: [Entry<J>],
  after: [Entry<J>],
) -> Bool {
  after.size == before.size
    and (every at, notice in notices {
      0 <= notice.id < before.size
        and notice.issued == before[notice.id].issued
        and notice.due_before == before[notice.id].outcome.actions
        and notice.due_now == after[notice.id].outcome.actions
        and notice.due_before != notice.due_now
        and every earlier in 0..at { notices[earlier].id != notice.id }
    })
    and every id, entry in before {
      entry.outcome.actions == after[id].outcome.actions
        or any notice in notices { notice.id == id }
    }
}

// Whether `by_id` has just these amendments, each under its job's id.
spec fn indexes<J: Job>(by_id: Map<Int, read Amendment<J>>, amendments: [Amendment<J>]) -> Bool {
  (every id: Int { by_id.has(id) == is_amended(id, amendments) })
    and every amendment in amendments {
      match amendment {
        :strike(id) | :replace(id, _) =>
          by_id.get(id) is some(found) and identical(found, amendment)
      }
    }
}

// Whether a plan did the right thing with one entry. `found` is none if it left the entry alone.
spec fn is_right_revision<J: Job>(
  found: Revision<J>?,
  entry: Entry<J>,
  instruction: Instruction<J>,
  start: Map<J.Key, J.Value>,
  earlier: [Entry<J>],
) -> Bool {
  revision = found else return instruction is :leave and reads_hold(entry, start, earlier)
  Revision { cause, before, after } = revision
  is_struck = after.outcome.status is :struck
  identical(before, entry) and match instruction {
    :leave => cause is :stale_read(change)
      and is_first_stale_read(change, entry.outcome.reads, start, earlier)
      and not reads_hold(entry, start, earlier)
      and not is_struck
      and gets_new_record(entry.job, entry, after)
    :strike => cause is :struck and is_struck and gets_new_record(entry.job, entry, after)
    :replace(job) => cause is :replaced and not is_struck and gets_new_record(job, entry, after)
    :take_back(had) => cause is :taken_back
      and gets_back(had, entry, after, start, earlier)
      and gets_back_waivers(had, entry, after)
  }
}

// Whether `after` is `before` with these inputs, and is struck out or has a real run of them.
spec fn gets_new_record<J: Job>(job: J, before: Entry<J>, after: Entry<J>) -> Bool {
  after.id == before.id
    and after.issued == before.issued
    and identical(after.job, job)
    and is_genuine(after)
    and ends_waivers_at_notice(before, after)
}
