import repair { BadAmendment, History }
import ./exchange { Trade, lines, set_rate, six_items, three_sales }

test "a new rate leaves each sale's charge to undo and to perform, as was foreseen" {
  var history = three_sales()
  expect lines(history.outstanding_after([:replace(0, :load_rate(2))])) == six_items
  expect history.outstanding().is_empty()

  set_rate(edit history, 2)
  expect lines(history.outstanding()) == six_items
  expect history.entries[2].outstanding() == [:undo("charge B 120"), :perform("charge B 12")]
}

test "what's foreseen includes the items of jobs that the repair leaves alone" {
  var history = three_sales()
  _ = history.repair([:strike(3)])
  expect lines(history.outstanding_after([:strike(1)]))
    == ["1: undo charge A 100", "3: undo charge C 140"]

  expect history.outstanding_after([:strike(4)]) fails BadAmendment.unknown_job(4)
}

// What's outstanding when a job that issued one list of words comes to call for another.
fn after_change(issued: Str, due: Str) -> List<Text> {
  var history = History<Trade>.new()
  _ = history.run(:request(issued.words().map(word => "{word}")))
  _ = history.repair([:replace(0, :request(due.words().map(word => "{word}")))])
  lines(history.outstanding())
}

test "the earliest of equal actions cancels first, and order alone adds no item" {
  expect after_change("a b a", "a") == ["0: undo b", "0: undo a"]
  expect after_change("a c", "a b a") == ["0: undo c", "0: perform b", "0: perform a"]
  expect after_change("a b a", "b a a").is_empty()
}
