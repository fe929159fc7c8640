// A saved record that has lost one of its parts mustn't load as if that part were empty.

import bytes { Anywhere, Bytes }
import json { Json, Tree }
import repair { Entry, History, Inconsistent, Status }
import ./accounts { AccountJob, history_of }
import ./exchange { Trade, partly_settled_sales, three_sales }

fn expect_rejected<T: Json + Owned>(damaged: Str) {
  expect json.decode<T>(damaged) fails json.Error { .. }
  expect json.decode_saved<T>(damaged) fails json.Error { .. }
}

test "a sale doesn't load with its reads, writes or actions cut out, misspelled or null" {
  (name, misspelled, list) = each(
    ("reads", "reeds", `[{"key":"rate","value":20}]`),
    ("writes", "rites", `[{"key":"A","value":100}]`),
    ("actions", "auctions", `["charge A 100"]`),
  )

  history = three_sales()
  entry = json.encode(history.entries[1])
  damage = each("", ",\"{misspelled}\":{list}", ",\"{name}\":null")
  damaged = entry.replace(",\"{name}\":{list}", damage)
  _ = json.parse(damaged)  // It's still JSON.

  expect_rejected<Entry<Trade>>(damaged)
  expect_rejected<History<Trade>>(json.encode(history).replace(entry, damaged))
}

// Saves the shop's entries, cuts this text out of one of them, and restores them.
fn restored_without(id: Int, part: Str) -> History<Trade> {
  var saved = three_sales().entries.map(entry => json.encode(entry))
  saved[id] = saved[id].replace(part, "")
  History.restore(Map(), saved.map(line => json.decode_saved<Entry<Trade>>(line)))
}

test "a write that has lost its value loads as a removal, unless a later job read it" {
  history = restored_without(3, `,"value":140`)
  expect history.state.keys() == ["rate", "A", "B"] and history.outstanding().is_empty()
  expect restored_without(0, `,"value":20`) fails Inconsistent { id: 1 }
}

test "an empty list is fine" {
  entry = three_sales().entries[0]
  saved = json.encode(entry)
  expect saved.contains(`"reads":[]`) and saved.contains(`"actions":[]`)
  expect json.decode<Entry<Trade>>(saved) == entry
  expect json.decode_saved<Entry<Trade>>(saved) == entry
}

// Every way to cut one member out of the tree, at any depth, each with that member's name.
fn cuts(tree: Tree) -> List<(Text, Tree)> {
  var found = List<(Text, Tree)>()
  match tree {
    :list(items) => for at, item in items {
      for (name, cut) in cuts(item) {
        found.push((name, :list(items[..at] + [cut] + items[at + 1..])))
      }
    }
    :object(members) => for at, member in members.names {
      var damaged = copy tree
      for (name, cut) in cuts(members.values[at]) {
        _ = damaged.put(member, cut)
        found.push((name, damaged))
      }

      _ = damaged.remove(member)
      found.push((member, damaged))
    }
    else => {}
  }

  found
}

type Amount = Int where 0 <= it <= 9

test "a saved history needs every member that's always written" (rate: Amount, spent: Amount) {
  jobs: List<AccountJob> = [
    :set("bo", 1),
    :set("rate", rate),
    :sell("ann", 1),
    :withdraw("ann", spent),
    :close("rate"),
  ]

  var history = history_of(jobs)
  _ = history.repair([:strike(0)])
  for (name, damaged) in cuts(json.decode<Tree>(json.encode(history))) {
    // An old entry has no id, and a key that's absent or removed has no value.
    if name is not "id" | "value" { expect_rejected<History<AccountJob>>(damaged.json()) }
  }
}

test "a saved ledger needs every member, and can't have a notice after more than it holds" {
  saved = json.encode(partly_settled_sales().entries[1])
  ledger = json.parse(saved).at("ledger").json()
  for (_, damaged) in cuts(json.decode<Tree>(ledger)) {
    expect_rejected<Entry<Trade>>(saved.replace(ledger, damaged.json()))
  }

  miscounted = "\"before_notice\":{each(-1, 3)}"
  expect_rejected<Entry<Trade>>(saved.replace(`"before_notice":0`, miscounted))
}

// Bytes can't be cut by hand, so these write an outcome that lacks one of its lists.
data Whole is Bytes { status: Status, reads: List<Text>, writes: List<Text>, actions: List<Text> }
data NoReads is Bytes { status: Status, writes: List<Text>, actions: List<Text> }
data NoWrites is Bytes { status: Status, reads: List<Text>, actions: List<Text> }
data NoActions is Bytes { status: Status, reads: List<Text>, writes: List<Text> }
data EntryWith<T> { id: Int, job: Trade, outcome: T, issued: List<Text> }

EntryWith<T: Bytes<For>> is Bytes

fn loads_from_bytes<T: Bytes<Anywhere> + Owned>(take outcome: T) -> Bool {
  saved = bytes.encode(EntryWith { id: 0, job: :load_rate(20), outcome, issued: [] })
  bytes.try_decode<Entry<Trade>>(saved) is not none
}

test "a record in bytes needs all three lists too" {
  expect loads_from_bytes(Whole { status: :committed, reads: [], writes: [], actions: [] })
  expect not loads_from_bytes(NoReads { status: :committed, writes: [], actions: [] })
  expect not loads_from_bytes(NoWrites { status: :committed, reads: [], actions: [] })
  expect not loads_from_bytes(NoActions { status: :committed, reads: [], writes: [] })
}
