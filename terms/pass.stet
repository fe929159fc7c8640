// Terms for what a pass remembers about the state. None of this is compiled.

part of repair

// The part of a history that a pass has been through, as it was before any revisions.
spec data Past<J: Job> { start: Map<J.Key, J.Value>, entries: List<Entry<J>> }

spec fn History.past(self, count: Int) -> Past<J> {
  Past { start: @start, entries: @entries[..count.clamp(0, @entries.size)] }
}

// Whether each key that isn't in doubt has the value that the `earlier` entries left, and each that
// is said to have changed doesn't.
spec fn are_right_doubts<J: Job>(
  doubts: Doubts<J>,
  state: Map<J.Key, J.Value>,
  start: Map<J.Key, J.Value>,
  earlier: [Entry<J>],
) -> Bool {
  opaque
  every key: J.Key {
    match doubts.by_key.get(key) {
      none => state.get(key) == value_after(start, earlier, key)
      some(:changed) => state.get(key) != value_after(start, earlier, key)
      some(:unchecked) => true
    }
  }
}

spec fn are_right_verdicts<J: Job>(verdicts: Verdicts<J>, state: Map<J.Key, J.Value>) -> Bool {
  every key, verdict in verdicts.by_key { verdict.holds == (verdict.cell.value == state.get(key)) }
}
