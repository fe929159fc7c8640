// Taking back a repair whose report was saved, perhaps by an earlier version of the package.

import bytes
import json
import repair { History, Report }
import ./exchange { Trade, lines, repriced_sales, three_sales, undone, waived, waived_sales }
import ./formats { Format }
import ./samples

test "a report that was saved and loaded is taken back, and the new report can be saved" {
  var history = three_sales()
  repaired = history.repair([:replace(0, :load_rate(2))])

  format = each(Format.all)
  var loaded = format.reload(history)
  report = loaded.take_back(format.reload(repaired))
  expect report == history.take_back(repaired)
  expect report == format.reload(report)
  expect json.encode(loaded) == json.encode(three_sales())
  expect bytes.encode(loaded) == bytes.encode(three_sales())
}

// Job 3 has a waiver that came back, and a later one that ended.
fn with_overtaken_waiver() -> History<Trade> {
  var history = repriced_sales()
  history.settle([waived(3, "w1", :perform("charge C 14"))])
  repaired = history.repair([:replace(0, :load_rate(3))])
  history.settle([waived(3, "w2", :undo("charge C 140"))])
  _ = history.take_back(repaired)
  history
}

test "which waivers came back is saved" {
  history = with_overtaken_waiver()
  expect json.encode(history.entries[3]).ends_with(`"before_notice":0,"overtaken":[1]}}`)
  expect each(Format.all).reload(history).entries[3].waived() == [:perform("charge C 14")]
}

test "a refunded job's waivers stay ended, if it's saved before or after the taking back" {
  var history = waived_sales()
  strike = history.repair([:strike(0)])
  history.settle([undone(3, "r1", "charge C 140")])

  format = each(Format.all)
  var saved_before = format.reload(history)
  _ = saved_before.take_back(format.reload(strike))
  _ = history.take_back(strike)
  for loaded in [saved_before, format.reload(history)] {
    expect lines(loaded.outstanding()) == ["3: perform charge C 14"]
    expect loaded.entries.map(entry => entry.waived().size) == [0, 2, 2, 0]
    expect loaded.entries[3].settlements().size == 3
  }
}

test "a saved ledger can't end a waiver that is yet to be made" {
  damaged = json.encode(with_overtaken_waiver()).replace(`"overtaken":[1]`, `"overtaken":[2]`)
  expect json.try_decode<History<Trade>>(damaged) is none
}

test "a report that an earlier version saved is taken back, with its waivers" {
  var history = repriced_sales()
  history.settle([waived(3, "w1", :undo("charge C 140"))])
  before = history
  _ = history.repair([:strike(3)])
  report: Report<Trade> = each(Format.all).load_sample(
    samples.report_before_taking_back_json.join(""),
    samples.report_before_taking_back_hex.join(""),
  )

  _ = history.take_back(report)
  expect history.entries == before.entries
}

test "a report from before entries had ids leaves the history's ids as they are" {
  var history = three_sales()
  saved = json.encode(history.repair([:strike(3)])).replace(`"id":3,"job"`, `"job"`)
  report = json.decode_saved<Report<Trade>>(saved)
  expect report.revisions[3].before.id is none

  _ = history.take_back(report)
  expect history.entries == three_sales().entries
}
