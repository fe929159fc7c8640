// Terms for a report's revisions, corrections and notices. None of this is compiled.

part of repair

// The entries, with each revised one in place of the original.
pub spec fn with_revisions<J: Job>(
  entries: [Entry<J>],
  revisions: Map<Int, Revision<J>>,
) -> [Entry<J>] {
  claim result.size == entries.size
  claim every id, entry in entries {
    identical(result[id], if revisions.get(id) is some(revision) { revision.after } else { entry })
  }

  last = entries.last() else return []
  with_revisions(entries[..entries.size - 1], revisions)
    + [if revisions.get(entries.size - 1) is some(revision) { revision.after } else { last }]
}

// Whether a plan did the right thing with one entry. `found` is none if it left the entry alone.
spec fn is_right_revision<J: Job>(
  found: Revision<J>?,
  entry: Entry<J>,
  instruction: Instruction<J>,
  start: Map<J.Key, J.Value>,
  earlier: [Entry<J>],
) -> Bool {
  revision = found else return instruction is :leave and reads_hold(entry, start, earlier)
  Revision { cause, before, after } = revision
  is_struck = after.outcome.status is :struck
  identical(before, entry) and match instruction {
    :leave => cause is :stale_read(change)
      and is_first_stale_read(change, entry.outcome.reads, start, earlier)
      and not reads_hold(entry, start, earlier)
      and not is_struck
      and gets_new_record(entry.job, entry, after)
    :strike => cause is :struck and is_struck and gets_new_record(entry.job, entry, after)
    :replace(job) => cause is :replaced and not is_struck and gets_new_record(job, entry, after)
    :take_back(had) => cause is :taken_back
      and gets_back(had, entry, after, start, earlier)
      and gets_back_waivers(had, entry, after)
  }
}

// Whether `after` is `before` with these inputs, and is struck out or has a real run of them.
spec fn gets_new_record<J: Job>(job: J, before: Entry<J>, after: Entry<J>) -> Bool {
  after.id == before.id
    and after.issued == before.issued
    and identical(after.job, job)
    and is_genuine(after)
    and ends_waivers_at_notice(before, after)
}

// Whether a revision is put down to its amendment, or if it had none, to its first stale read.
pub spec fn has_right_cause<J: Job>(
  revision: Revision<J>,
  was_amended: Bool,
  start: Map<J.Key, J.Value>,
  earlier: [Entry<J>],
) -> Bool {
  match revision.cause {
    :struck => was_amended and revision.after.outcome.status is :struck
    :replaced => was_amended and revision.after.outcome.status is not :struck
    :stale_read(change) =>
      not was_amended and is_first_stale_read(change, revision.before.outcome.reads, start, earlier)
    :taken_back => false
  }
}

pub spec fn is_first_stale_read<J: Job>(
  change: Change<J>,
  reads: [Cell<J>],
  start: Map<J.Key, J.Value>,
  earlier: [Entry<J>],
) -> Bool {
  change.after == value_after(start, earlier, change.key)
    and change.before != change.after
    and any at, cell in reads {
      cell.key == change.key
        and cell.value == change.before
        and every i in 0..at { reads[i].value == value_after(start, earlier, reads[i].key) }
    }
}

// Whether `changes` has each key that differs between the two states, once, and nothing else.
pub spec fn are_corrections<J: Job>(
  changes: [Change<J>],
  before: Map<J.Key, J.Value>,
  after: Map<J.Key, J.Value>,
) -> Bool {
  are_distinct_changes(changes, before, after) and every key: J.Key {
    before.get(key) == after.get(key) or changes_key(changes, key)
  }
}

pub spec fn are_distinct_changes<J: Job>(
  changes: [Change<J>],
  before: Map<J.Key, J.Value>,
  after: Map<J.Key, J.Value>,
) -> Bool {
  every at, change in changes {
    change.before == before.get(change.key)
      and change.after == after.get(change.key)
      and change.before != change.after
      and every earlier in 0..at { changes[earlier].key != change.key }
  }
}

pub spec fn changes_key<J: Job>(changes: [Change<J>], key: J.Key) -> Bool {
  any change in changes { change.key == key }
}

// Whether `notices` has each job whose actions differ between the two histories, once, and nothing
// else.
pub spec fn are_notices<J: Job>(
  notices: [Notice<J>],
  before: [Entry<J>],
  after: [Entry<J>],
) -> Bool {
  after.size == before.size
    and (every at, notice in notices {
      0 <= notice.id < before.size
        and notice.issued == before[notice.id].issued
        and notice.due_before == before[notice.id].outcome.actions
        and notice.due_now == after[notice.id].outcome.actions
        and notice.due_before != notice.due_now
        and every earlier in 0..at { notices[earlier].id != notice.id }
    })
    and every id, entry in before {
      entry.outcome.actions == after[id].outcome.actions
        or any notice in notices { notice.id == id }
    }
}
