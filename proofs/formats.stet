// What's saved reads back as it was written, in JSON and in bytes.

part of proved

// The formats need a sample job, since a caller's own types may lose something.
pub data Payment is Json, Bytes { account: Text, cents: Int }

pub Payment is Job {
  Key = Text
  Value = Int
  Action = Text

  fn run(self, edit tx: Transaction<Payment>) { tx.put(@account, @cents) }
}

pub proof fn saved_reads_back(saved: Saved<Payment>) {
  claim json.try_decode<Saved<Payment>>(json.encode(saved)) == saved
  claim bytes.try_decode<Saved<Payment>>(bytes.encode(saved)) == saved
}

pub proof fn start_reads_back(start: Start<Payment>) {
  claim json.try_decode<Start<Payment>>(json.encode(start)) == start
  claim bytes.try_decode<Start<Payment>>(bytes.encode(start)) == start
}

pub proof fn entry_reads_back(entry: Entry<Payment>) {
  claim json.try_decode<Entry<Payment>>(json.encode(entry)) == entry
  claim bytes.try_decode<Entry<Payment>>(bytes.encode(entry)) == entry
}

pub proof fn report_reads_back(report: Report<Payment>) {
  claim json.try_decode<Report<Payment>>(json.encode(report)) == report
  claim bytes.try_decode<Report<Payment>>(bytes.encode(report)) == report
}
