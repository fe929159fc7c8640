// Has History's claims proved for a job whose inputs are hard to compare.

part of proved

// A job's inputs may hold floats and Maps, for which `==` doesn't mean "the same".
pub data LoadRates { rates: Map<Text, F64> }

pub LoadRates is Job {
  Key = Text
  Value = u64
  Action = Text

  fn run(self, edit tx: Transaction<LoadRates>) {
    for currency, rate in @rates { tx.put(currency, rate.bits()) }
  }
}

// A generic function is proved for the types that it's called with.
pub fn use_every_call(
  edit history: History<LoadRates>,
  job: LoadRates,
  amendments: [Amendment<LoadRates>],
  batch: [Settlement<LoadRates>],
) {
  _ = history.run(job)
  _ = history.preview(amendments)
  _ = history.first_panic(amendments)
  for notice in history.repair(amendments).notices {
    _ = notice.no_longer_due() + notice.newly_due()
  }

  _ = history.outstanding() + history.outstanding_after(amendments)
  history.settle(batch)
  _ = history.take_back(history.preview(amendments))
  _ = History.restore(history.start_to_save().state, history.entries)
}
