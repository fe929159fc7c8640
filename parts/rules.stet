// The terms that the claims are written in. None of this is compiled.

part of repair

// A key's value after these writes, if it was `before` until then.
pub spec fn value_after_writes<J: Job>(
  before: J.Value?,
  writes: [Cell<J>],
  key: J.Key,
) -> J.Value? {
  last = writes.last() else return before
  if last.key == key {
    last.value
  } else {
    value_after_writes(before, writes[..writes.size - 1], key)
  }
}

// A key's value after all the writes that these entries record.
pub spec fn value_after<J: Job>(
  start: Map<J.Key, J.Value>,
  entries: [Entry<J>],
  key: J.Key,
) -> J.Value? {
  last = entries.last() else return start.get(key)
  value_after_writes(value_after(start, entries[..entries.size - 1], key), last.outcome.writes, key)
}

pub spec fn is_state_after<J: Job>(
  state: Map<J.Key, J.Value>,
  start: Map<J.Key, J.Value>,
  entries: [Entry<J>],
) -> Bool {
  every key: J.Key { state.get(key) == value_after(start, entries, key) }
}

// Whether a job read just what the `earlier` ones left.
pub spec fn reads_hold<J: Job>(
  entry: Entry<J>,
  start: Map<J.Key, J.Value>,
  earlier: [Entry<J>],
) -> Bool {
  every cell in entry.outcome.reads { cell.value == value_after(start, earlier, cell.key) }
}

pub spec fn all_reads_hold<J: Job>(start: Map<J.Key, J.Value>, entries: [Entry<J>]) -> Bool {
  every id, entry in entries { reads_hold(entry, start, entries[..id]) }
}

// The entries, with each revised one in place of the original.
pub spec fn with_revisions<J: Job>(
  entries: [Entry<J>],
  revisions: Map<Int, Revision<J>>,
) -> [Entry<J>] {
  claim result.size == entries.size
  claim every id, entry in entries {
    result[id] == if revisions.get(id) is some(revision) { revision.after } else { entry }
  }

  last = entries.last() else return []
  with_revisions(entries[..entries.size - 1], revisions)
    + [if revisions.get(entries.size - 1) is some(revision) { revision.after } else { last }]
}
