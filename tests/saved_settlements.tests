import json
import repair {
  BadLedger, BadSettlement, Entry, History, Inconsistent, Ledger, OutOfPlace, Saved, Settlement,
}
import ./exchange {
  Trade, five_items, lines, partly_settled_sales, performed, repriced_sales, set_rate, three_sales,
  undone, waived,
}
import ./formats { Format, Layout }
import ./samples

test "settlements and waivers are saved, whole and entry by entry" {
  var history = partly_settled_sales()
  history.settle([waived(3, "w1", :undo("charge C 140")), waived(3, "w2", :perform("charge C 14"))])

  format = each(Format.all)
  layout = each(Layout.all)
  var loaded = format.reload_history(history, layout)
  expect lines(loaded.outstanding()) == ["2: perform charge B 12"]
  expect loaded.settle([performed(1, "r2", "mail")]) fails BadSettlement {
    place: 0,
    id: 1,
    reason: :reference_used,
  }

  set_rate(edit loaded, 3)
  expect lines(loaded.outstanding()) == five_items

  // The waivers stay ended.
  expect lines(format.reload_history(loaded, layout).outstanding()) == five_items
}

test "a ledger's saved form stays as it is" {
  var history = repriced_sales()
  history.settle([undone(1, "r1", "charge A 100"), performed(1, "r2", "charge A 10")])
  set_rate(edit history, 3)
  history.settle([waived(1, "w1", :undo("charge A 10")), waived(1, "w2", :perform("charge A 15"))])
  expect json.parse(json.encode(history.entries[1])).at("ledger").json()
    == [
      `{"settlements":[{"id":1,"reference":"r1","resolution":{"undone":"charge A 100"}},`,
      `{"id":1,"reference":"r2","resolution":{"performed":"charge A 10"}},`,
      `{"id":1,"reference":"w1","resolution":{"waived":{"undo":"charge A 10"}}},`,
      `{"id":1,"reference":"w2","resolution":{"waived":{"perform":"charge A 15"}}}],`,
      `"before_notice":2}`,
    ].join("")
}

// The entries of `repriced_sales`, with these put in job 1's by hand.
fn entries_with(settlements: [Settlement<Trade>]) -> List<Entry<Trade>> {
  var entries = copy repriced_sales().entries
  entries[1].ledger = Ledger { settlements: Frozen.of(copy settlements), before_notice: 0 }
  entries
}

test "saved settlements can't undo what didn't stand, repeat a reference or be another job's" {
  bad = each(
    undone(1, "r2", "charge A 100"),
    undone(1, "r2", "charge A 10"),
    performed(1, "r1", "charge A 10"),
    waived(1, "r1", :perform("charge A 10")),
    performed(2, "r2", "charge B 12"),
  )

  entries = entries_with([undone(1, "r1", "charge A 100"), bad, performed(1, "r3", "charge A 10")])
  expect History.restore(Map(), entries) fails BadLedger { id: 1, place: 1 }

  format = each(Format.all)
  whole: History<Trade>? = format.try_reload_as(Saved { start: Map(), entries })
  expect whole is none
  expect History.restore(Map(), format.reload_each(entries)) fails BadLedger { id: 1, place: 1 }
}

test "a whole history with an impossible settlement fails to load, and says so" {
  var history = repriced_sales()
  history.settle([undone(1, "r1", "charge A 100"), performed(1, "r2", "charge A 10")])
  (part, damage) = each((`"r2"`, `"r1"`), (`"undone":"charge A 100"`, `"undone":"charge A 99"`))
  expect reason_against(json.encode(history).replace(part, damage)).contains("settlements")
}

test "a failed load's message covers whatever a restore finds wrong" {
  var entries = copy partly_settled_sales().entries
  id = each(1..=3)
  match each(0..3) {
    0 => entries[id].id = 7
    1 => entries[id].outcome = three_sales().entries[id].outcome
    else => entries[id].ledger = entries[id % 2 + 1].ledger
  }

  // If a restore gets another way to fail, this match won't compile until that is listed.
  _ = History.restore(Map(), entries) catch fault {
    subject = match fault {
      OutOfPlace(_) => "place"
      Inconsistent(_) => "reading"
      BadLedger(_) => "settlements"
    }

    expect reason_against(json.encode(Saved { start: Map(), entries })).contains(subject)
    return
  }

  panic("a damaged history was restored")
}

fn reason_against(saved: Str) -> Text {
  _ = json.decode_saved<History<Trade>>(saved) catch problem { return "{problem}" }
  panic("a damaged history was loaded")
}

expect "{BadLedger { id: 7, place: 2 }}" == "settlement 2 of job 7 couldn't have been recorded"

test "a saved waiver of an item that wasn't outstanding waives nothing, then or later" {
  entries = entries_with([waived(1, "w", :undo("mail")), performed(1, "r1", "mail")])
  format = each(Format.all)
  whole: History<Trade> = format.reload_as(Saved { start: Map(), entries })
  for loaded in [whole, History.restore(Map(), format.reload_each(entries))] {
    expect loaded.entries[1].outstanding()
      == [:undo("charge A 100"), :undo("mail"), :perform("charge A 10")]
  }
}

test "a history from before settlements loads with its earlier repairs outstanding" {
  history: History<Trade> = each(Format.all).load_sample(
    samples.history_before_settlements_json.join(""),
    samples.history_before_settlements_hex.join(""),
  )

  expect history.entries.all(entry => entry.settlements().is_empty())
  expect lines(history.outstanding()) == [
    "1: undo charge A 100",
    "1: perform charge A 10",
    "2: undo charge B 120",
    "3: undo charge C 140",
    "3: perform charge C 14",
  ]
}
