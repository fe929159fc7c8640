// A saved record that has lost one of its parts mustn't load as if that part were empty.

import json { Json }
import repair { Entry, History }
import ./exchange { Trade, three_sales }

fn expect_rejected<T: Json + Owned>(damaged: Str) {
  expect json.decode<T>(damaged) fails json.Error { .. }
  expect json.decode_saved<T>(damaged) fails json.Error { .. }
}

test "a sale doesn't load with its reads, writes or actions cut out, misspelled or null" {
  (name, misspelled, list) = each(
    ("reads", "reeds", `[{"key":"rate","value":20}]`),
    ("writes", "rites", `[{"key":"A","value":100}]`),
    ("actions", "auctions", `["charge A 100"]`),
  )

  history = three_sales()
  entry = json.encode(history.entries[1])
  damage = each("", ",\"{misspelled}\":{list}", ",\"{name}\":null")
  damaged = entry.replace(",\"{name}\":{list}", damage)
  _ = json.parse(damaged)  // It's still JSON.

  expect_rejected<Entry<Trade>>(damaged)
  expect_rejected<History<Trade>>(json.encode(history).replace(entry, damaged))
}

test "an empty list is fine" {
  entry = three_sales().entries[0]
  saved = json.encode(entry)
  expect saved.contains(`"reads":[]`) and saved.contains(`"actions":[]`)
  expect json.decode<Entry<Trade>>(saved) == entry
  expect json.decode_saved<Entry<Trade>>(saved) == entry
}
