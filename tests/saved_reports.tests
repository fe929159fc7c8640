// Taking back a repair whose report was saved, perhaps by an earlier version of the package.

import bytes
import codec
import json
import repair { History, Report }
import ./exchange { Trade, lines, repriced_sales, three_sales, undone, waived, waived_sales }
import ./formats { Format }

test "a report that was saved and loaded is taken back, and the new report can be saved" {
  var history = three_sales()
  repaired = history.repair([:replace(0, :load_rate(2))])

  format = each(Format.all)
  var loaded = format.reload(history)
  report = loaded.take_back(format.reload(repaired))
  expect report == history.take_back(repaired)
  expect report == format.reload(report)
  expect json.encode(loaded) == json.encode(three_sales())
  expect bytes.encode(loaded) == bytes.encode(three_sales())
}

// Job 3 has a waiver that came back, and a later one that ended.
fn with_overtaken_waiver() -> History<Trade> {
  var history = repriced_sales()
  history.settle([waived(3, "w1", :perform("charge C 14"))])
  repaired = history.repair([:replace(0, :load_rate(3))])
  history.settle([waived(3, "w2", :undo("charge C 140"))])
  _ = history.take_back(repaired)
  history
}

test "which waivers came back is saved" {
  history = with_overtaken_waiver()
  expect json.encode(history.entries[3]).ends_with(`"before_notice":0,"overtaken":[1]}}`)
  expect each(Format.all).reload(history).entries[3].waived() == [:perform("charge C 14")]
}

test "a refunded job's waivers stay ended, if it's saved before or after the taking back" {
  var history = waived_sales()
  strike = history.repair([:strike(0)])
  history.settle([undone(3, "r1", "charge C 140")])

  format = each(Format.all)
  var saved_before = format.reload(history)
  _ = saved_before.take_back(format.reload(strike))
  _ = history.take_back(strike)
  for loaded in [saved_before, format.reload(history)] {
    expect lines(loaded.outstanding()) == ["3: perform charge C 14"]
    expect loaded.entries.map(entry => entry.waived().size) == [0, 2, 2, 0]
    expect loaded.entries[3].settlements().size == 3
  }
}

test "a saved ledger can't end a waiver that is yet to be made" {
  damaged = json.encode(with_overtaken_waiver()).replace(`"overtaken":[1]`, `"overtaken":[2]`)
  expect json.try_decode<History<Trade>>(damaged) is none
}

// The report of striking job 3, as the package wrote it before it could take one back.
const old_json: List<Text> = [
  `{"corrections":[{"key":"C","before":14}],"notices":[{"id":3,"issued":["charge C 140"],"due_before":["charge C 14"],"due_now":[]}],`,
  `"revisions":[[3,{"cause":"struck",`,
  `"before":{"id":3,"job":{"sell":["C",7]},"outcome":{"status":"committed","reads":[{"key":"rate","value":2}],"writes":[{"key":"C","value":14}],"actions":["charge C 14"]},"issued":["charge C 140"],`,
  `"ledger":{"settlements":[{"id":3,"reference":"w1","resolution":{"waived":{"undo":"charge C 140"}}}],"before_notice":0}},`,
  `"after":{"id":3,"job":{"sell":["C",7]},"outcome":{"status":"struck","reads":[],"writes":[],"actions":[]},"issued":["charge C 140"],`,
  `"ledger":{"settlements":[{"id":3,"reference":"w1","resolution":{"waived":{"undo":"charge C 140"}}}],"before_notice":1}}}]]}`,
]

const old_hex: List<Text> = [
  "8342522add49dea104d85db176b976c38f0360614b6368617267652043203134614c6368617267652043203134",
  "30a103a76679a07bc7e041430e6203838e1aa7667bc7c02f5f85d85d0881c38f08f2f0f203843113a4cd8cd7d1",
  "f360c02f5f6060614c636861726765204320313430c25ec7414307822f77d4dba103ae41d85d1ba9c17fa8c17f",
  "0f4c636861726765204320313430034277310185d85d0881c38f08f2f0f203843113a4cd8cd7d1f3a102949179",
  "a00e4143c0b66da102949179a0024472617465614b6368617267652043203134614c6368617267652043203134",
  "30c25ec7414307822f77d4dba103ae41d85d1ba9c17fa8c17f0f4c6368617267652043203134300342773100",
]

test "a report that an earlier version saved is taken back, with its waivers" {
  var history = repriced_sales()
  history.settle([waived(3, "w1", :undo("charge C 140"))])
  before = history
  _ = history.repair([:strike(3)])
  _ = history.take_back(
    each(
      json.decode_saved<Report<Trade>>(old_json.join("")),
      try bytes.try_decode<Report<Trade>>(try codec.from_hex(old_hex.join(""))),
    )
  )

  expect history.entries == before.entries
}

test "a report from before entries had ids leaves the history's ids as they are" {
  var history = three_sales()
  saved = json.encode(history.repair([:strike(3)])).replace(`"id":3,"job"`, `"job"`)
  report = json.decode_saved<Report<Trade>>(saved)
  expect report.revisions[3].before.id is none

  _ = history.take_back(report)
  expect history.entries == three_sales().entries
}
