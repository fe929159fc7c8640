// What a job is, and how one run of it is recorded.

part of repair

// The caller's type for a job's inputs, which is usually a variant with a case for each kind of
// job.
//
// `run` can use no port, so all that it knows is the job itself and what it gets from the
// transaction. That is why a job whose reads haven't changed needn't be run again, and why running
// one again can't pay or send anything.
//
// Values have to be `Key` and not just `Equal`, since `==` calls some floats and Maps equal that a
// job could tell apart, and a repair would then miss the change.
pub trait Job: Owned + Copy {
  type Key: Key + Owned + Copy
  type Value: Key + Owned + Copy
  type Action: Key + Owned + Copy

  run(self, edit tx: Transaction<Self>) fails Refusal uses nothing
}

// A job fails with this to roll back its writes and actions.
pub data Refusal { reason: Text }

// A key and its value, which is none if the key is absent.
pub data Cell<J: Job> { key: J.Key, value: J.Value? }

pub type Status = committed | refused(Text) | struck

Status is Json, Bytes

Status is Shown {
  fn text(self) -> Text {
    match self {
      :committed => "committed"
      :refused(reason) => "refused ({reason})"
      :struck => "struck out"
    }
  }
}

// What one run of a job read, wrote and called for. The lists have no defaults, or a saved record
// that had lost one would load as if it were empty.
pub data Outcome<J: Job> {
  status: Status,
  reads: List<Cell<J>>,
  writes: List<Cell<J>>,
  actions: List<J.Action>,
}
  where status is :committed or (writes.is_empty() and actions.is_empty()),
    status is not :struck or reads.is_empty()

fn Outcome.struck() -> Outcome<J> {
  Outcome { status: :struck, reads: [], writes: [], actions: [] }
}

// A job's view of the state. It is unique because a read through a copy wouldn't be recorded.
pub unique type Transaction<J: Job> {
  state: read Map<J.Key, J.Value>,
  keys_read: Set<J.Key>,
  writes: Map<J.Key, J.Value?>,
  actions: List<J.Action>,
}
  // Nothing that a job can do makes it forget a read, or look at another state.
  claim every pub method {
    identical(@state, old @state) and every key in old @keys_read { @keys_read.has(key) }
  }

// Returns a key's value. The job then depends on it, even if it's absent, unless the job wrote it
// itself.
pub fn Transaction.get(edit self, take key: J.Key) -> J.Value? {
  claim result == (old @recording()).answer(old key, @base())
  claim identical(@recording(), (old @recording()).after_get(old key))

  if @writes.get(key) is some(written) { return written }
  value = @state.get(key)
  @keys_read.put(key)
  value
}

pub fn Transaction.put(edit self, take key: J.Key, take value: J.Value) {
  claim identical(@recording(), (old @recording()).after_write(old key, old value))

  @writes.put(key, value)
}

pub fn Transaction.remove(edit self, take key: J.Key) {
  claim identical(@recording(), (old @recording()).after_write(old key, none))

  @writes.put(key, none)
}

// Calls for something outside the state, such as a payment or an e-mail. This only records it.
pub fn Transaction.request(edit self, take action: J.Action) {
  claim identical(@recording(), (old @recording()).after_request(old action))

  @actions.push(action)
}

// Runs a job in a new transaction, and returns that as the job left it.
fn attempt<J: Job>(job: J, state: Map<J.Key, J.Value>) -> (Transaction<J>, Status) {
  var tx = Transaction<J> { state, keys_read: Set(), writes: Map(), actions: [] }
  var status = Status.committed
  job.run(edit tx) catch refusal { status = :refused(refusal.reason) }
  (tx, status)
}

fn execute<J: Job>(job: J, state: Map<J.Key, J.Value>) -> Outcome<J> {
  claim result.status is not :struck
  claim every cell in result.reads { cell.value == state.get(cell.key) }
  claim result.status == attempt(job, state).1
  claim attempt(job, state).0.recording().is_kept_by(result)

  (tx, status) = attempt(job, state)

  // A refusal keeps its reads, since other values might have let the job through.
  reads = tx.keys_read.map(key => Cell<J> { key, value: state.get(key) })
  if status is not :committed { return Outcome { status, reads, writes: [], actions: [] } }

  writes = tx.writes.map((key, value) => Cell<J> { key, value })
  Outcome { status, reads, writes, actions: tx.actions }
}
