import bytes { Bytes }
import codec
import json { Json }
import repair { Entry, History, Inconsistent, Job, OutOfPlace, Transaction }
import ./accounts { AccountJob, history_of, state_of }
import ./formats { Format, Layout }
import ./samples

// It has a struck job, a refusal, a removal, a read of an absent key and a wrongly issued action.
fn eventful_history() -> History<AccountJob> {
  var history = history_of([
    :set("rate", 2),
    :set("rate", 9),
    :sell("ann", 10),
    :withdraw("ann", 50),
    :close("rate"),
  ])

  _ = history.repair([:strike(1)]) catch _ { panic("job 1 exists") }
  history
}

test "a history reads back, whole or entry by entry, and can be repaired further" {
  history = eventful_history()
  var loaded = each(Format.all).reload_history(history, each(Layout.all))
  expect loaded.entries == history.entries and loaded.state == history.state
  expect loaded.repair([:strike(0)]) == history.preview([:strike(0)])
}

test "a repair's notices can be saved until someone has dealt with them" {
  notices = eventful_history().preview([:strike(0)]).notices
  expect notices.size == 1
  expect each(Format.all).reload(notices) == notices
}

const saved = `{"start":{"ann":5},"entries":[{"id":0,"job":{"withdraw":["ann",2]},"outcome":{"status":"committed","reads":[{"key":"ann","value":5}],"writes":[{"key":"ann","value":3}],"actions":[{"pay_out":2}]},"issued":[{"pay_out":2}]}]}`

test "the saved form stays as it is" {
  var history = History<AccountJob>.new(state_of([("ann", 5)]))
  _ = history.run(:withdraw("ann", 2))
  expect json.encode(history) == saved

  loaded = json.decode<History<AccountJob>>(each(saved, samples.withdrawal_before_ids_json))
  expect loaded.state == state_of([("ann", 3)]) and json.encode(loaded) == saved
}

test "every kind of entry that was saved before can still be read" {
  entries = eventful_history().entries
  loaded =
    samples.eventful_entries_before_ids_json.map(line => json.decode_saved<Entry<AccountJob>>(line))
  expect loaded == entries.map(entry => Entry { ..entry, id: none })
  expect History.restore(Map(), loaded).entries == entries

  sample = try codec.from_hex(samples.eventful_history_before_ids_hex.join(""))
  expect (try bytes.try_decode<History<AccountJob>>(sample)).entries == entries
}

test "a saved history that contradicts itself is rejected" {
  (part, damage) =
    each((`"ann":5`, `"ann":6`), (`"committed"`, `"struck"`), (`"committed"`, `{"refused":"no"}`))

  expect json.try_decode<History<AccountJob>>(saved.replace(part, damage)) is none
}

test "a history that lacks a job whose write was read is rejected" {
  var entries = copy history_of([:set("bo", 1), :set("rate", 2), :sell("ann", 10)]).entries
  entries.remove(1)
  expect History.restore(Map(), entries) fails OutOfPlace { place: 1, saved_id: 2 }

  for edit entry in entries { entry.id = none }
  expect History.restore(Map(), entries) fails Inconsistent { id: 1 }
}

expect "{Inconsistent { id: 7 }}" == "job 7 read a value that the jobs before it didn't leave"
expect "{OutOfPlace { place: 1, saved_id: 2 }}" == "the entry of job 2 is out of place, at 1"

data Blank { key: Int }

Blank is Json, Bytes

Blank is Job {
  Key = Int
  Value = Int?
  Action = Int

  fn run(self, edit tx: Transaction<Blank>) { tx.put(@key, none) }
}

test "a value of none doesn't read back as a removal" {
  var history = History<Blank>.new()
  _ = history.run(Blank { key: 1 })
  expect each(Format.all).reload(history).state.has(1)
}
