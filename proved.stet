// Proofs that need a particular type of job. Importers don't get this module.

import ./repair { Amendment, History, Job, Transaction }

// A job's inputs may hold floats and Maps, for which `==` doesn't mean "the same".
pub data LoadRates { rates: Map<Text, F64> }

pub LoadRates is Job {
  Key = Text
  Value = u64
  Action = Text

  fn run(self, edit tx: Transaction<LoadRates>) {
    for currency, rate in @rates { tx.put(currency, rate.bits()) }
  }
}

// These calls have History's claims proved for such a job.
pub fn use_every_call(
  edit history: History<LoadRates>,
  job: LoadRates,
  amendments: [Amendment<LoadRates>],
) {
  _ = history.run(job)
  _ = history.preview(amendments)
  _ = history.repair(amendments)
  _ = History.restore(history.start, history.entries)
}
