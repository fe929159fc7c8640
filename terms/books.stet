// The terms that the claims about settling are written in. None of this is compiled.

part of repair

// All that decides what stands and what's outstanding for one job.
pub spec data Books<J: Job> {
  issued: List<J.Action>,
  due: List<J.Action>,
  settlements: List<Settlement<J>>,
  before_notice: Int,
  overtaken: List<Int>,
}

pub spec fn Entry.books(self) -> Books<J> {
  Books {
    issued: @issued,
    due: @outcome.actions,
    settlements: if @ledger is some(ledger) { ledger.settlements.value } else { [] },
    before_notice: if @ledger is some(ledger) { ledger.before_notice } else { 0 },
    overtaken: if @ledger is some(ledger) and ledger.overtaken is some(places) {
      places.value
    } else {
      []
    },
  }
}

// The books as they were after the first `count` settlements.
pub spec fn Books.up_to(self, count: Int) -> Books<J> {
  Books { ..self, settlements: @settlements[..count.clamp(0, @settlements.size)] }
}

pub spec fn Books.plus(self, more: [Settlement<J>]) -> Books<J> {
  Books { ..self, settlements: @settlements + more }
}

pub spec fn Books.starts_with(self, earlier: Books<J>) -> Bool {
  @up_to(earlier.settlements.size).settlements == earlier.settlements
}

// Whether anything has been recorded as undone or performed since the `earlier` books.
pub spec fn Books.are_acted_on_since(self, earlier: Books<J>) -> Bool {
  any place, settlement in @settlements {
    place >= earlier.settlements.size and settlement.resolution is :undone(_) | :performed(_)
  }
}

pub spec fn Books.has_reference(self, reference: Text) -> Bool {
  any settlement in @settlements { settlement.reference == reference }
}

pub spec fn Books.times_standing(self, action: J.Action) -> Int {
  @issued.count_of(action)
    + @settlements.count(settlement => settlement.resolution == :performed(action))
    - @settlements.count(settlement => settlement.resolution == :undone(action))
}

// How often the item is either outstanding or waived.
pub spec fn Books.times_needed(self, item: Item<J>) -> Int {
  match item {
    :undo(action) => max(@times_standing(action) - @due.count_of(action), 0)
    :perform(action) => max(@due.count_of(action) - max(@times_standing(action), 0), 0)
  }
}

// Whether a notice has ended a waiver at this place, and hasn't been taken back.
pub spec fn Books.has_ended(self, place: Int) -> Bool {
  place < @before_notice or @overtaken.has(place)
}

// Each waiver that no notice has ended counts, until there are more of them than are needed.
pub spec fn Books.times_waived(self, item: Item<J>) -> Int {
  decreases @settlements.size
  claim 0 <= result <= @times_needed(item)
  claim if @settlements.size <= @before_notice { result == 0 }

  last = @settlements.last() else return 0
  earlier = @up_to(@settlements.size - 1).times_waived(item)
  counts = last.resolution == :waived(item) and not @has_ended(@settlements.size - 1)
  min(earlier + if counts { 1 } else { 0 }, @times_needed(item))
}

pub spec fn Books.times_outstanding(self, item: Item<J>) -> Int {
  @times_needed(item) - @times_waived(item)
}

pub spec fn Books.objection_to(self, next: Settlement<J>) -> Objection? {
  if @has_reference(next.reference) { return :reference_used }
  match next.resolution {
    :undone(action) if @times_standing(action) <= 0 => :not_standing
    :waived(item) if @times_outstanding(item) == 0 => :not_outstanding
    else => none
  }
}

// Whether a restore accepts `next` as the next settlement of job `id`.
pub spec fn Books.could_record(self, id: Int, next: Settlement<J>) -> Bool {
  next.id == id
    and not @has_reference(next.reference)
    and not (next.resolution is :undone(action) and @times_standing(action) <= 0)
}

pub spec fn Books.are_sound(self, id: Int) -> Bool {
  every place, settlement in @settlements { @up_to(place).could_record(id, settlement) }
}

pub spec fn Books.first_go_wrong_at(self, id: Int, place: Int) -> Bool {
  0 <= place < @settlements.size and every at in 0..=place {
    @up_to(at).could_record(id, @settlements[at]) == (at < place)
  }
}

// Whether `list` has just the items that are outstanding for these entries, in the history's order.
pub spec fn is_outstanding_list<J: Job>(list: [Outstanding<J>], entries: [Entry<J>]) -> Bool {
  list.map(listed => listed.id).is_sorted()
    and (every listed in list { 0 <= listed.id < entries.size })
    and every id, entry in entries {
      every item: Item<J> {
        list.count_of(Outstanding { id, item }) == entry.books().times_outstanding(item)
      }
    }
}

pub spec fn of_job<J: Job>(id: Int, batch: [Settlement<J>]) -> [Settlement<J>] {
  batch.filter(settlement => settlement.id == id)
}

// What's wrong with `next`, once the `earlier` settlements of its batch have been taken.
pub spec fn objection_after<J: Job>(
  entries: [Entry<J>],
  earlier: [Settlement<J>],
  next: Settlement<J>,
) -> Objection? {
  entry = entries.get(next.id) else return :unknown_job
  entry.books().plus(of_job(next.id, earlier)).objection_to(next)
}

pub spec fn can_settle<J: Job>(entries: [Entry<J>], batch: [Settlement<J>]) -> Bool {
  every place, settlement in batch { objection_after(entries, batch[..place], settlement) is none }
}

pub spec fn is_first_problem<J: Job>(
  problem: BadSettlement,
  entries: [Entry<J>],
  batch: [Settlement<J>],
) -> Bool {
  bad = batch.get(problem.place) else return false
  earlier = batch[..problem.place]
  bad.id == problem.id
    and can_settle(entries, earlier)
    and objection_after(entries, earlier, bad) == problem.reason
}

// Whether `after` is `before` with these settlements added.
pub spec fn is_settled<J: Job>(before: Entry<J>, after: Entry<J>, added: [Settlement<J>]) -> Bool {
  after.books() == before.books().plus(added)
    and identical(
      after,
      if added.is_empty() { before } else { Entry { ..before, ledger: after.ledger } },
    )
}

spec fn Tally.has_facts_of(self, books: Books<J>) -> Bool {
  (every reference: Text { @references.has(reference) == books.has_reference(reference) })
    and every action: J.Action {
      (@standing.get(action) else 0) == books.times_standing(action)
        and (@due.get(action) else 0) == books.due.count_of(action)
    }
}

spec fn Tally.sums_up(self, books: Books<J>) -> Bool {
  @has_facts_of(books)
    and every item: Item<J> { (@waived.get(item) else 0) == books.times_waived(item) }
}

// What one more settlement does to the books.
proof fn one_more<J: Job>(books: Books<J>, next: Settlement<J>) {
  spec after = books.plus([next])

  claim every reference: Text {
    after.has_reference(reference)
      == (books.has_reference(reference) or next.reference == reference)
  }

  claim every action: J.Action {
    after.times_standing(action)
      == books.times_standing(action)
        + (if next.resolution == :performed(action) { 1 } else { 0 })
        - (if next.resolution == :undone(action) { 1 } else { 0 })
  }

  claim every item: Item<J> {
    after.times_waived(item)
      == if next.resolution == :waived(item) and not books.has_ended(books.settlements.size) {
        min(books.times_waived(item) + 1, after.times_needed(item))
      } else if next.resolution.item() == item {
        min(books.times_waived(item), after.times_needed(item))
      } else {
        books.times_waived(item)
      }
  }

  prove after.up_to(books.settlements.size) == books
}

proof fn a_good_batch_keeps_books_sound<J: Job>(
  entries: [Entry<J>],
  batch: [Settlement<J>],
  id: Int,
) {
  require 0 <= id < entries.size, entries[id].books().are_sound(id), can_settle(entries, batch)
  claim entries[id].books().plus(of_job(id, batch)).are_sound(id)

  last = batch.last() else return
  earlier = batch[..batch.size - 1]
  a_good_batch_keeps_books_sound(entries, earlier, id)
  books = entries[id].books().plus(of_job(id, earlier))
  after = entries[id].books().plus(of_job(id, batch))
  if last.id == id {
    prove every place in 0..=books.settlements.size { after.up_to(place) == books.up_to(place) }
  }
}
