// Entries that are saved one by one can be lost, doubled or put out of order.

import json
import repair { Entry, History, Inconsistent, OutOfPlace, Saved }
import ./accounts { state_of }
import ./exchange { Trade, three_sales }
import ./formats { Format }
import ./samples

fn entries_before_ids(format: Format) -> List<Entry<Trade>> {
  List.filled_by(samples.entries_before_ids_json.size, id => {
    format.load_sample(samples.entries_before_ids_json[id], samples.entries_before_ids_hex[id])
  })
}

fn restore(entries: [Entry<Trade>], ids: [Int]) -> History<Trade> {
  History.restore(Map(), ids.map(id => entries[id]))
}

test "entries that are lost, doubled or out of order are rejected" {
  entries = each(Format.all).reload_each(three_sales().entries)
  expect restore(entries, [0, 2, 3]) fails OutOfPlace { place: 1, saved_id: 2 }
  expect restore(entries, [0, 1, 1, 2, 3]) fails OutOfPlace { place: 2, saved_id: 1 }
  expect restore(entries, [0, 2, 1, 3]) fails OutOfPlace { place: 1, saved_id: 2 }
}

test "an entry that's out of place is called that, even if its read is contradicted too" {
  entries = each(Format.all).reload_each(three_sales().entries)
  expect restore(entries, [1, 2, 3]) fails OutOfPlace { place: 0, saved_id: 1 }
}

test "the first fault is named, whichever kind it is" {
  var entries = copy three_sales().entries
  entries[1].outcome.reads[0].value = 2
  expect restore(entries, [0, 1, 3]) fails Inconsistent { id: 1 }
  expect restore(entries, [0, 3, 1]) fails OutOfPlace { place: 1, saved_id: 3 }
}

test "a loss from the very end isn't noticed" {
  var history = restore(each(Format.all).reload_each(three_sales().entries), [0, 1, 2])
  expect history.state == state_of([("rate", 20), ("A", 100), ("B", 120)])
  expect history.run(:sell("D", 1)).id == 3
}

test "a whole history doesn't load with an entry cut out of its text" {
  history = three_sales()
  damaged = json.encode(history).replace("{json.encode(history.entries[1])},", "")
  expect json.decode<Saved<Trade>>(damaged).entries.size == 3
  expect json.decode<History<Trade>>(damaged) fails json.Error { .. }
  expect json.decode_saved<History<Trade>>(damaged) fails json.Error { .. }
}

test "old entries restore, also among new ones, and are saved with their ids from then on" {
  format = each(Format.all)
  var entries = entries_before_ids(format)
  var history = restore(entries, [0, 1, 2, 3])
  expect history.state == state_of([("rate", 20), ("A", 100), ("B", 120), ("C", 140)])
  expect history.repair([:strike(2)]) == three_sales().preview([:strike(2)])

  saved_anew = format.reload_each(history.entries)
  entries[2] = saved_anew[2]
  expect restore(entries, [0, 1, 2, 3]).state == state_of([("rate", 20), ("A", 100), ("C", 140)])
  expect restore(entries, [0, 2, 3]) fails OutOfPlace { place: 1, saved_id: 2 }
  expect restore(saved_anew, [0, 1, 3]) fails OutOfPlace { place: 2, saved_id: 3 }
}

type SaleId = Int where 1 <= it <= 3
data Pick { id: SaleId, is_old: Bool }

test "a mix of old and new entries loads exactly if each new one is in place" (sales: List<Pick>) {
  old_entries = entries_before_ids(:json)
  new_entries = Format.json.reload_each(three_sales().entries)
  var saved = Saved<Trade> { start: Map(), entries: [old_entries[0]] }, is_in_place = true
  for pick in sales {
    if not pick.is_old and pick.id != saved.entries.size { is_in_place = false }
    saved.entries.push(if pick.is_old { old_entries[pick.id] } else { new_entries[pick.id] })
  }

  for format in Format.all {
    loaded: History<Trade>? = format.try_reload_as(saved)
    expect (loaded is not none) == is_in_place
  }
}
