// Comparing values that may be large. A million jobs may have read one long list, so it mustn't be
// gone through for each of them.
//
// `==` sees at once that two Frozens are equal if one was copied from the other, and they're inside
// a record or an optional. It has to go through two that were built separately. The records of jobs
// that read the same write share a Frozen, but the state or a report may have a separate one. So
// it's quick to compare a read with the previous read of its key, and may be slow to compare it
// with anything else. Three types here remember the result of a slow comparison:
//
// - Doubts, for the history's reads against the state, in every pass.
// - Verdicts, for a report's reads against the state, while it's taken back.
// - Matches, for a report's reads against the history's, while it's checked.
//
// None of them changes an answer. test/price_list.stet checks the speed.

part of repair

// Use this in place of `==` on bare values, which would go through even a Frozen that they share.
fn is_same<T: Equal>(a: read T?, b: read T?) -> Bool { a == b }

fn Cell.holds_in(self, state: Map<J.Key, J.Value>) -> Bool {
  is_same<J.Value>(@value, state.get(@key))
}

// A key is in doubt if a revised job was the last to write it, or no longer writes it. Any other
// key has the value that it had before the revisions, so the history's reads of it hold.
type Doubts<J: Job> { by_key: Map<J.Key, Doubt> = Map() }

type Doubt = unchecked | changed

// Whether one of the history's own reads no longer holds.
fn Doubts.is_stale(edit self, cell: Cell<J>, state: Map<J.Key, J.Value>) -> Bool {
  edit doubt = @by_key.get(cell.key) else return false
  if doubt is :changed or not cell.holds_in(state) {
    doubt = :changed
    return true
  }

  @by_key.swap_remove(cell.key)
  false
}

fn Doubts.raise(edit self, writes: [Cell<J>]) {
  claim every key: J.Key {
    @by_key.get(key)
      == if writes_key(writes, key) { some(Doubt.unchecked) } else { (old @by_key).get(key) }
  }

  for cell in writes { @by_key[cell.key] = :unchecked }
}

fn Doubts.clear(edit self, writes: [Cell<J>]) {
  claim every key: J.Key {
    @by_key.get(key) == if writes_key(writes, key) { none } else { (old @by_key).get(key) }
  }

  for cell in writes { @by_key.swap_remove(cell.key) }
}

// The last of a report's reads that was judged since each key was written. Doubts say nothing about
// these, since they aren't the history's own.
type Verdicts<J: Job> { by_key: Map<J.Key, Verdict<J>> = Map() }

data Verdict<J: Job> { cell: read Cell<J>, holds: Bool }

fn Verdicts.all_hold(edit self, reads: [Cell<J>], state: Map<J.Key, J.Value>) -> Bool {
  from reads
  proved require are_right_verdicts(self, state)
  claim result == agrees(state, reads)
  claim are_right_verdicts(self, state)

  for at, cell in reads {
    invariant are_right_verdicts(self, state) and agrees(state, reads[..at])

    holds = if @by_key.get(cell.key) is some(last) and last.cell == cell {
      last.holds
    } else {
      cell.holds_in(state)
    }

    // Even an equal cell takes the last one's place, as the next is likelier to share its value.
    @by_key[cell.key] = Verdict { cell, holds }
    if not holds { return false }
  }

  true
}

fn Verdicts.forget(edit self, writes: [Cell<J>]) {
  claim every key, verdict in @by_key {
    not writes_key(writes, key) and identical((old @by_key).get(key), some(verdict))
  }

  for cell in writes { @by_key.swap_remove(cell.key) }
}

// The last two reads of each key that were found equal.
type Matches<J: Job> { by_key: Map<J.Key, Match<J>> = Map() }
  claim every _, last in @by_key { last.in_history == last.in_report }

data Match<J: Job> { in_history: read Cell<J>, in_report: read Cell<J> }

fn Matches.are_equal(edit self, reads: [Cell<J>], reported: [Cell<J>]) -> Bool {
  from reads, reported
  claim result == (reads == reported)

  if reads.size != reported.size { return false }
  for at, in_history in reads {
    in_report = reported[at]
    is_known = @by_key.get(in_history.key) is some(last)
      and last.in_history == in_history
      and last.in_report == in_report

    if not is_known and in_history != in_report { return false }
    @by_key[in_history.key] = Match { in_history, in_report }
  }

  true
}
