// Lists in which equal items count one by one.

part of repair

// Returns what's left of `items` when each of `others` has canceled one that equals it.
fn unmatched<T: Key + Owned + Copy>(items: [T], others: [T]) -> List<T> {
  claim every value: T {
    result.count_of(value) == max(items.count_of(value) - others.count_of(value), 0)
  }

  without(items, counts_of(others))
}

// Returns `items` without the earliest of each value, as many as `counts` has for it.
fn without<T: Key + Owned + Copy>(items: [T], take counts: Map<T, Int>) -> List<T> {
  proved require every value: T { (counts.get(value) else 0) >= 0 }
  claim every value: T {
    result.count_of(value) == max(items.count_of(value) - ((old counts).get(value) else 0), 0)
  }

  var left = List<T>()
  for at, item in items {
    invariant every value: T {
      surplus = items[..at].count_of(value) - ((old counts).get(value) else 0)
      left.count_of(value) == max(surplus, 0) and (counts.get(value) else 0) == max(-surplus, 0)
    }

    edit count = counts.get_or_insert(item, 0)
    if count > 0 { count -= 1 } else { left.push(item) }
  }

  left
}

fn counts_of<T: Key + Owned + Copy>(items: [T]) -> Map<T, Int> {
  claim every value: T { (result.get(value) else 0) == items.count_of(value) }

  var counts = Map<T, Int>()
  for at, item in items {
    invariant every value: T { (counts.get(value) else 0) == items[..at].count_of(value) }

    counts.increment(item)
  }

  counts
}
