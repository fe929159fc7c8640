// What a transaction has to record, as its claims put it. None of this is compiled.

part of repair

// What a job has done so far.
pub spec data Recording<J: Job> {
  keys_read: List<J.Key>,
  writes: SpecMap<J.Key, J.Value?>,
  actions: List<J.Action>,
}

pub spec fn Recording.empty() -> Recording<J> {
  Recording { keys_read: [], writes: SpecMap(), actions: [] }
}

pub spec fn Transaction.recording(self) -> Recording<J> {
  Recording { keys_read: @keys_read.keys(), writes: SpecMap.of(@writes), actions: @actions }
}

// The state that the job started from.
pub spec fn Transaction.base(self) -> Map<J.Key, J.Value> { @state }

// What the job is told if it asks for this key.
pub spec fn Recording.answer(self, key: J.Key, base: Map<J.Key, J.Value>) -> J.Value? {
  if @writes.get(key) is some(written) { written } else { base.get(key) }
}

pub spec fn Recording.after_get(self, key: J.Key) -> Recording<J> {
  if @writes.has(key) or @keys_read.has(key) { return self }
  Recording { ..self, keys_read: @keys_read + [key] }
}

pub spec fn Recording.after_write(self, key: J.Key, value: J.Value?) -> Recording<J> {
  Recording { ..self, writes: @writes.with_entry(key, value) }
}

pub spec fn Recording.after_request(self, action: J.Action) -> Recording<J> {
  Recording { ..self, actions: @actions + [action] }
}

// Whether the outcome has every read, and if it's committed, every write and action.
pub spec fn Recording.is_kept_by(self, outcome: Outcome<J>) -> Bool {
  outcome.reads.map(cell => cell.key) == @keys_read
    and (outcome.status is not :committed
      or (outcome.actions == @actions
        and outcome.writes
          == @writes.entry_list().map(entry => Cell<J> { key: entry.key, value: entry.value })))
}

// A job learns nothing about the state but what it's recorded as having read.
pub proof fn answer_rests_on_recorded_reads<J: Job>(
  recording: Recording<J>,
  key: J.Key,
  first: Map<J.Key, J.Value>,
  other: Map<J.Key, J.Value>,
) {
  require every recorded in recording.after_get(key).keys_read {
    first.get(recorded) == other.get(recorded)
  }

  claim recording.answer(key, first) == recording.answer(key, other)
}
