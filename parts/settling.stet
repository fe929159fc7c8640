// Recording what people did about a job's outside actions.

part of repair

// The first two are facts, so they needn't have been outstanding. A waiver takes an outstanding
// item off the list, until the job's next notice or until the item is carried out after all.
pub type Resolution<J: Job> = undone(J.Action) | performed(J.Action) | waived(Item<J>)

// The reference is any text, such as a refund's number, that the job with this id hasn't used.
pub data Settlement<J: Job> { id: Int, reference: Text, resolution: Resolution<J> }

// If several of these apply to a settlement, the first is given.
pub type Objection = unknown_job | reference_used | not_standing | not_outstanding

// The first settlement of a batch that can't be taken. `place` counts from 0, and `id` is its
// job's.
pub data BadSettlement { place: Int, id: Int, reason: Objection }

BadSettlement is Shown {
  fn text(self) -> LogLine {
    match @reason {
      :unknown_job => "settlement {@place}: there is no job {@id}"
      :reference_used => "settlement {@place}: job {@id} already has one with this reference"
      :not_standing => "settlement {@place}: the action doesn't stand for job {@id}"
      :not_outstanding => "settlement {@place}: the item isn't outstanding for job {@id}"
    }
  }
}

// Records a batch in order, whole or not at all. It changes only the entries that the batch names.
pub fn History.settle(edit self, batch: [Settlement<J>]) fails BadSettlement {
  claim succeeds == can_settle(old @entries, batch)
  claim if fails problem {
    is_first_problem(problem, old @entries, batch) and identical(self, old self)
  }

  claim identical(@start, old @start) and identical(@state, old @state)
  claim @entries.size == old @entries.size

  // Each job gets its own settlements, in order, and nothing else about it changes.
  claim if succeeds {
    every id, entry in old @entries { is_settled(entry, @entries[id], of_job(id, batch)) }
  }

  check_batch(@entries, batch)
  prove every id, entry in @entries { entry.books().plus(of_job(id, batch)).are_sound(id) } by {
    a_good_batch_keeps_books_sound(@entries, batch, id)
  }

  record_batch(edit @entries, batch)

  // The reads and writes are as they were.
  prove every id in 0..=@entries.size {
    every key: J.Key {
      value_after(@start, @entries[..id], key) == value_after(@start, (old @entries)[..id], key)
    }
  }
}

fn record_batch<J: Job>(edit entries: List<Entry<J>>, batch: [Settlement<J>]) {
  proved require every settlement in batch { 0 <= settlement.id < entries.size }
  claim entries.size == old entries.size
  claim every id, entry in old entries { is_settled(entry, entries[id], of_job(id, batch)) }

  by_job = batch.group_by(settlement => settlement.id)
  for id, settlements in by_job {
    invariant every job, entry in old entries {
      if _rest.has(job) {
        identical(entries[job], entry)
      } else {
        is_settled(entry, entries[job], of_job(job, batch))
      }
    }

    entries[id].record(settlements)
  }
}

fn check_batch<J: Job>(entries: [Entry<J>], batch: [Settlement<J>]) {
  claim succeeds == can_settle(entries, batch)
  claim if fails problem { is_first_problem(problem, entries, batch) }

  var tallies = Map<Int, Tally<J>>()
  for place, settlement in batch {
    invariant can_settle(entries, batch[..place])
    invariant every job, before in entries {
      if tallies.get(job) is some(found) {
        found.sums_up(before.books().plus(of_job(job, batch[..place])))
      } else {
        of_job(job, batch[..place]).is_empty()
      }
    }

    id = settlement.id
    entry = entries.get(id) else fail BadSettlement { place, id, reason: :unknown_job }
    edit tally = tallies.get_or_insert_by(id, () => entry.tally())
    prove tally.sums_up(entry.books().plus(of_job(id, batch[..place])))
    if tally.objection_to(settlement) is some(reason) { fail BadSettlement { place, id, reason } }
    spec books = entry.books().plus(of_job(id, batch[..place]))
    prove entry.books().plus(of_job(id, batch[..place + 1])) == books.plus([settlement])
    tally.add(settlement, proof_only(books))
  }
}

// What one job's settlements add up to, so that the next can be judged without going through them
// again. It's never kept or saved.
type Tally<J: Job> {
  references: Set<Text>,
  standing: Map<J.Action, Int>,
  due: Map<J.Action, Int>,
  waived: Map<Item<J>, Int>,
}
  claim every action: J.Action { (@due.get(action) else 0) >= 0 }

fn Tally.unsettled(entry: Entry<J>) -> Tally<J> {
  claim result.sums_up(entry.books().up_to(0))

  Tally {
    references: Set(),
    standing: counts_of(entry.issued),
    due: counts_of(entry.outcome.actions),
    waived: Map(),
  }
}

fn Entry.tally(self) -> Tally<J> {
  claim result.sums_up(@books())

  var tally = Tally.unsettled(self)
  ended = @ended_waivers()
  for at, settlement in @settlements() {
    invariant tally.sums_up(@books().up_to(at))

    if settlement.resolution is :waived(_) and ended.has(at) {
      proof one_more(@books().up_to(at), settlement)
      prove @books().up_to(at + 1) == @books().up_to(at).plus([settlement])
      tally.references.add(settlement.reference)  // That is all that's left of an ended waiver.
    } else {
      tally.add(settlement, proof_only(@books().up_to(at)))
    }
  }

  tally
}

fn Tally.objection_to(self, settlement: Settlement<J>) -> Objection? {
  claim every books: Books<J> {
    if @sums_up(books) { result == books.objection_to(settlement) }
  }

  if @references.has(settlement.reference) { return :reference_used }
  match settlement.resolution {
    :undone(action) if @times_standing(action) == 0 => :not_standing
    :waived(item) if (@waived.get(item) else 0) >= @needed(item) => :not_outstanding
    else => none
  }
}

// `books` are what the tally sums up so far.
fn Tally.add(edit self, settlement: Settlement<J>, books: ProofOnly<Books<J>>) {
  proved require @has_facts_of(books)
  claim @has_facts_of(books.plus([settlement]))
  claim if (old self).sums_up(books)
      and not (settlement.resolution is :waived(_) and books.has_ended(books.settlements.size)) {
    @sums_up(books.plus([settlement]))
  }

  proof one_more(books, settlement)
  @references.add(settlement.reference)
  match settlement.resolution {
    :undone(action) => @standing.get_or_insert(action, 0) -= 1
    :performed(action) => @standing.get_or_insert(action, 0) += 1
    :waived(item) => @waived.get_or_insert(item, 0) += 1
  }

  // The outstanding items count as carried out first, so a waiver ends only when none is left.
  item = settlement.resolution.item()
  needed = @needed(item)
  if edit @waived.get(item) is some(count) { count = min(count, needed) }
}

// The count is negative only for an entry that a restore would reject.
fn Tally.times_standing(self, action: J.Action) -> Int { max(@standing.get(action) else 0, 0) }

// How often the item would have to be carried out, if nothing were waived.
fn Tally.needed(self, item: Item<J>) -> Int {
  match item {
    :undo(action) => max(@times_standing(action) - (@due.get(action) else 0), 0)
    :perform(action) => max((@due.get(action) else 0) - @times_standing(action), 0)
  }
}

fn Resolution.item(self) -> Item<J> {
  match self {
    :undone(action) => :undo(action)
    :performed(action) => :perform(action)
    :waived(item) => item
  }
}
