// Terms for what the state is after some jobs, and whether a read holds in it. None of this is
// compiled.

part of repair

// A key's value after these writes, if it was `before` until then.
pub spec fn value_after_writes<J: Job>(
  before: J.Value?,
  writes: [Cell<J>],
  key: J.Key,
) -> J.Value? {
  last = writes.last() else return before
  if last.key == key {
    last.value
  } else {
    value_after_writes(before, writes[..writes.size - 1], key)
  }
}

spec fn writes_key<J: Job>(writes: [Cell<J>], key: J.Key) -> Bool {
  any cell in writes { cell.key == key }
}

// A key's earlier value doesn't matter if it's written, and stays if it isn't.
proof fn writes_decide_their_keys<J: Job>(writes: [Cell<J>]) {
  claim every key: J.Key {
    every before: J.Value? {
      value_after_writes(before, writes, key)
        == if writes_key(writes, key) { value_after_writes(none, writes, key) } else { before }
    }
  }

  if not writes.is_empty() { writes_decide_their_keys(writes[..writes.size - 1]) }
}

// A key's value after all the writes that these entries record.
pub spec fn value_after<J: Job>(
  start: Map<J.Key, J.Value>,
  entries: [Entry<J>],
  key: J.Key,
) -> J.Value? {
  last = entries.last() else return start.get(key)
  value_after_writes(value_after(start, entries[..entries.size - 1], key), last.outcome.writes, key)
}

pub spec fn is_state_after<J: Job>(
  state: Map<J.Key, J.Value>,
  start: Map<J.Key, J.Value>,
  entries: [Entry<J>],
) -> Bool {
  every key: J.Key { state.get(key) == value_after(start, entries, key) }
}

// Whether a job read just what the `earlier` ones left.
pub spec fn reads_hold<J: Job>(
  entry: Entry<J>,
  start: Map<J.Key, J.Value>,
  earlier: [Entry<J>],
) -> Bool {
  every cell in entry.outcome.reads { cell.value == value_after(start, earlier, cell.key) }
}

pub spec fn all_reads_hold<J: Job>(start: Map<J.Key, J.Value>, entries: [Entry<J>]) -> Bool {
  every id, entry in entries { reads_hold(entry, start, entries[..id]) }
}

pub spec fn agrees<J: Job>(state: Map<J.Key, J.Value>, reads: [Cell<J>]) -> Bool {
  every cell in reads { state.get(cell.key) == cell.value }
}
