# repair

This Stet package cleans up after a bad input. Say that a wrong exchange rate was loaded last week,
and hundreds of sales have used it since. You tell the package what the rate should have been. It
reruns just the work that the mistake reached, corrects the present state, and lists the charges
that people now have to refund or make. It never repeats a charge itself.

To make that possible, you run each change to your state as a *job*. A job reads and writes values
by key, and may request outside *actions*, such as a payment or an e-mail. A *history* holds the
state, and keeps an *entry* for each job, with its inputs and all that it read, wrote and requested.

## Making a repair

Add the package with `stet add PATH/TO/THIS/FOLDER acme/repair`, where `acme` is any scope that you
like. This program loads a rate of 20 that should have been 2, makes a sale, and repairs both.

```stet
import acme/repair { History, Job, Refusal, Settlement, Transaction }

type Trade = load_rate(Int) | sell(euros: Int)

Trade is Job {
  Key = Text
  Value = Int
  Action = Text

  fn run(self, edit tx: Transaction<Trade>) {
    match self {
      :load_rate(rate) => tx.put("rate", rate)
      :sell(euros) => {
        rate = tx.get("rate") else fail Refusal { reason: "no rate" }
        tx.put("bank", (tx.get("bank") else 0) + euros * rate)
        tx.request("charge ${euros * rate}")
      }
    }
  }
}

fn main() {
  var history = History<Trade>.new()
  bad = history.run(:load_rate(20)).id
  for action in history.run(:sell(5)).actions { Console.print("performing: {action}") }

  // The rate should have been 2.
  report = history.repair([:replace(bad, :load_rate(2))])
  for change in report.corrections {
    if change.after is some(value) {
      Console.print("set {change.key} to {value}")
    } else {
      Console.print("remove {change.key}")
    }
  }

  for outstanding in history.outstanding() {
    match outstanding.item {
      :undo(action) => Console.print("job {outstanding.id}: undo {action}")
      :perform(action) => Console.print("job {outstanding.id}: perform {action}")
    }
  }

  // Days later, someone has made the refund.
  history.settle([Settlement { id: 1, reference: "refund 7", resolution: :undone("charge $100") }])
  Console.print("items left: {history.outstanding().size}")

  // Someone strikes the rate by accident. The repair's report is all it takes to put that right.
  accident = history.repair([:strike(bad)])
  Console.print("after the accident: {history.state}")
  taken_back = history.take_back(accident)
  Console.print("after taking it back: {history.state}")
  Console.print("entries to save: {taken_back.revisions.keys()}")
}
```

```text
performing: charge $100
set rate to 2
set bank to 10
job 1: undo charge $100
job 1: perform charge $10
items left: 1
after the accident: Map {}
after taking it back: Map { "rate": 2, "bank": 10 }
entries to save: [0, 1]
```

A repair takes a list of *amendments*. `:strike(id)` strikes a job out, as if it had never run, and
`:replace(id, job)` runs another in its place. Any later job is rerun if a value that it read turns
out different. The repair fails, and changes nothing, if an id is unknown or is given twice.
Otherwise it returns a *report*, which has three parts:

- The `corrections` give each key whose present value changes, with its values before and after.
- The `notices` name each job that now calls for different actions, with its old and new lists.
- The `revisions` give the old and new entries of each job that was amended or rerun, and the cause.

demo/main.stet is a longer example, which you can run with `stet run demo/main.stet`.

## Writing jobs

A job can call `tx.get`, `tx.put`, `tx.remove` and `tx.request`. It can also fail with a `Refusal`,
which rolls back its writes and actions. It can use no port, so put the time, random numbers and
outside answers in its inputs.

Every change to the state has to be a job. If you keep a copy of the state in a database, apply each
job's writes and each report's corrections to it.

| Call | What it does |
|-|-|
| `History<J>.new(start)` | Begins a history from a Map, which is empty by default. You can read its `state`, `entries` and `start`. |
| `history.run(job)` | Runs and records a job. It returns a receipt with the job's `id`, `status` and `writes`, and the `actions` for you to perform. |
| `history.repair(amendments)` | Makes a repair, and returns its report. |
| `history.preview(amendments)` | Returns the report that the repair would give. |
| `history.outstanding_after(amendments)` | Lists what people would have to do after the repair. |
| `history.first_panic(amendments)` | Returns the id of the first job or replacement that would panic in the repair, or none. |

The last three change nothing, and reject the same amendments as `repair`.

If a job panics, so does the call that ran it. Ask `first_panic` which job to amend, since that call
only logs the panic. It fails with a `tasks.StopReport` if a job is stopped for another reason, such
as a limit on memory. To call it, put `may use tasks` below this package's line in package.stet. No
other call needs a grant.

## Dealing with outside actions

A repair can't undo a payment, so it leaves that to people. `history.outstanding()` lists what they
still have to do, in the history's order. Each *item* is an `:undo(action)` or a `:perform(action)`.

An action *stands* if `run` issued it or you recorded it as performed, and you haven't recorded it
as undone. It's to be undone if it stands and its job doesn't call for it, and to be performed if
it's the other way around. Equal actions count one by one, and those of different jobs never cancel.

Record what people did with `history.settle(batch)`. Each `Settlement` has a job's `id`, a
`reference` such as a refund's number, and one of these resolutions:

| Resolution | What it says | When it's rejected |
|-|-|-|
| `:undone(action)` | A person undid this, whether or not that was outstanding. | `:not_standing` |
| `:performed(action)` | A person performed this, whether or not that was outstanding. | Never |
| `:waived(item)` | We leave this item as it is. | `:not_outstanding` |

Before those checks, a settlement is rejected as `:unknown_job`, or else as `:reference_used` if its
job already has that reference, so a resent batch never counts twice. A batch is recorded in order,
whole or not at all. A `BadSettlement` gives the first bad one's `place` (from 0), `id` and `reason`.

A *waiver* takes one item off the list, and changes nothing that stands. It ends when its job gets a
notice, or when its item is carried out and no equal one is outstanding.

Each entry keeps its job's settlements in a *ledger*, and has the calls `settlements()`,
`standing()`, `waived()` and `outstanding()`. The last lists the items to undo, oldest first, and
then those to perform, in the job's order.

**Have people work from the outstanding list, and not from notices.** A notice's `no_longer_due()`
and `newly_due()` assume that the job's previous notice was carried out. The list goes by what
you've recorded.

## Taking back a repair

If a repair was itself a mistake, pass its report to `history.take_back`. Each job that it revised
gets back its earlier inputs, results and waivers, and is struck out again if it was before. If
nothing has happened since, that runs no job and leaves the history exactly as it was. A report is
handed out only once, so keep it. It may have been saved and loaded, and it needn't be the latest.

You get a report like a repair's, in which those jobs' cause is `:taken_back`, and you can take that
back in turn. The call fails, and changes nothing, if one of the report's jobs is unknown or no
longer has the inputs and results that the repair left it with. The `BadReport` names the first, as
`:unknown_job(id)` or `:job_changed(id)`. Inputs are compared with `==`, so your job type needs it.

If the history has moved on since the repair, these rules apply:

- A job outside the report is rerun if a value that it read turns out different. So is one of the
  report's jobs, on its earlier inputs, if another repair has changed what it read back then.
- No settlement is taken back, and no action is issued. If people have carried out the repair,
  undoing their work becomes outstanding.
- A job that gets no notice keeps the waivers that it has. One that gets a notice loses them, and
  gets back those that the repair ended if it calls for its earlier actions again.
- No waiver comes back for a job if anything has been recorded as undone or performed for it since,
  even if that cancels out, or if its settlements don't start with those in the report.

## Saving a history

Save the history before you perform a receipt's actions, and after each repair, taking back or batch
of settlements. If your job, key, value and action types can be written with `json.encode` or
`bytes.encode`, so can a History, a Start, an Entry, a Receipt, and a Report or any of its three
parts. Read JSON with `json.decode_saved`, since `json.decode` skips a misspelled name.

Your types can change between releases, as `stet doc HOW.migrate` explains, because those records
are saved with their versions. `stet accept` then asks you to vouch for `History:same`. If you put a
history or a part of one in a record of your own, that record has to say `is_saved = true`. In all
of these, whatever has no version is read as version 1. Anything else that's saved by itself, such
as `history.start` or `entry.job`, is never upgraded.

### Saving in parts

You needn't save the whole history each time. Save `history.start_to_save()` once, and each entry
whenever it changes, including its `id` and `ledger`. A repair or a taking back changes only the
entries in its `revisions`, and a batch only those that it names. Save all of those or none.

`History.restore` rebuilds the history without running any job, just as if it had been saved whole.
Here one program plays two releases:

```stet
import json { Json }
import acme/repair { Entry, History, Job, Start, Transaction }

// The first release counts in dollars.
data Dollars is Json { amount: i32 }
data OldDeposit is Json { name: Text, sum: Dollars }

OldDeposit is Job {
  Key = Text
  Value = Dollars
  Action = Text

  fn run(self, edit tx: Transaction<OldDeposit>) {
    tx.put(@name, Dollars { amount: (tx.get(@name)?.amount else 0) + @sum.amount })
  }
}

// The next counts in cents.
data Cents { amount: Int }
data Deposit is Json { name: Text, sum: Cents }

Cents is Json {
  version = 2

  fn upgrade(take old: Dollars) -> Cents { Cents { amount: Int(old.amount) * 100 } }
}

Deposit is Job {
  Key = Text
  Value = Cents
  Action = Text

  fn run(self, edit tx: Transaction<Deposit>) {
    tx.put(@name, Cents { amount: (tx.get(@name)?.amount else 0) + @sum.amount })
  }
}

fn main() {
  var history = History<OldDeposit>.new(Map.of_pairs([("Ann", Dollars { amount: 500 })]))
  _ = history.run(OldDeposit { name: "Bo", sum: Dollars { amount: 3 } })
  saved_start = json.encode(history.start_to_save())
  saved_entries = history.entries.map(entry => json.encode(entry))

  start = json.decode_saved<Start<Deposit>>(saved_start)
  entries = saved_entries.map(saved => json.decode_saved<Entry<Deposit>>(saved))
  restored = History.restore(start.state, entries)
  for name, balance in restored.state { Console.print("{name} has {balance.amount} cents") }
}
```

```text
Ann has 50000 cents
Bo has 300 cents
```

A restore fails at the first bad entry, with the first of these that applies. Loading a whole
history makes the same checks.

- `OutOfPlace` means that the entry isn't at its id's place, so some were lost, doubled or reordered.
- `Inconsistent` means that it read a value which the jobs before it didn't leave.
- `BadLedger` means that one of its settlements undoes what didn't stand, repeats a reference or has
  another job's id.

## After mending a job's code

A rerun uses today's code, but every other job keeps the record that the old code made. These steps
give the state that the mended code would have reached:

1. Replace each job that isn't struck out with itself, as `:replace(id, history.entries[id].job)`.
   A preview of that batch shows what would change.
2. Whenever you take back an older report, replace with itself each job that it brings back. Those
   are the jobs in its `revisions` that aren't struck out afterward. A report can't tell which code
   made it, so until then they have the old code's results, and nothing shows that.

## What's proved

These hold for any type of job, and for the calls that return. The package's own indexes and sums
can't panic, short of counting 2^63 settlements.

- **Running.** `get` returns the job's own latest write to that key. If there is none, it returns
  the state's value and records the read. An entry has all of those reads, even if the job refuses.
  If it commits, the entry also has its actions and its last write to each key.
- **The history.** After every call, each job's reads are the values that the jobs before it left,
  the state is the result of all the writes, and each entry's id is its place. No call changes the
  record of what was issued, or loses or alters a settlement.
- **Repairing.** A repair makes your amendments, and leaves the other jobs' inputs alone. A job is
  revised exactly if you amended it or a value that it read turns out different. Its revision has
  the old and new entries, and gives your amendment or else the first such read as the cause.
- **Reports.** The corrections have just the keys whose value changes, once each, with the right
  values. There is one notice for each job whose actions change, and for no other. Notices and
  revisions are in the history's order. Following a notice takes a person from what was due to just
  what is due now. `preview` and `outstanding_after` give what the repair then does.
- **Settling.** The lists of what stands, what's waived and what's outstanding have each action or
  item just as often as is described above. Carrying out a job's outstanding and waived items would
  leave standing exactly what it calls for. Nobody is asked to undo what doesn't stand, or both to
  undo and to perform one action. An accepted batch adds its settlements, and changes nothing else.
- **Taking back.** Taking a repair back at once is never rejected, and leaves the same start,
  entries and state as before. A later taking back revises jobs and treats waivers as is described
  above, and its corrections and notices are right, as a repair's are.
- **Rejections.** Amendments, settlements, reports and restores are rejected for exactly the reasons
  above. Nothing changes, and the failure names a true fault. Except for amendments, it's proved to
  be the first one.
- **Restoring.** A history's start and entries rebuild it with the same state. If entries that have
  their ids are lost, doubled or reordered, the restore is rejected, unless they were only lost from
  the very end. For one sample job type, a start, entries and a report read back from JSON and bytes
  as they were written.

### Where the proofs stop

The prover can't look inside your job's code. So the next three rules are proved for every *table
job*, which is a job written as data, with Ints for its keys, values and actions. Its table says
what to do next, given what `get` has returned so far (proofs/table_job.stet).

- After any runs, repairs, takings back of its own reports and restores of its own entries, a
  history's state equals a *full replay*, which runs each job that isn't struck out from the start.
- A repair or a preview calls job code once for each job that it reports as replaced or rerun, and
  `run` calls it once. A restore, `settle`, or a rejected repair, preview or taking back never does.
- A job is rolled back exactly if it refuses.

For a job of your own type, it's proved that each job that isn't struck out, run on what the jobs
before it left, does just what its entry says. That assumes two things:

- Your job's outcome depends only on its inputs and on what `get` tells it. This rests on the
  compiler, which gives it no ports and no other way to see the state.
- The entries that you restore, and those in a report that you take back, are undamaged and came
  from the same job code. If you doubt that, follow "After mending a job's code". Each entry that a
  repair makes is proved to come from today's code.

## What's only tested

- The three rules about table jobs are tested for jobs that are written as code, by comparing
  generated histories with a model that replays everything (tests/replay.tests). Those tests also
  check that taking back runs no job whose earlier entry still fits, that it leaves the state's keys
  in their earlier order, and that taking it back in turn is exact.
- The order of one job's items, and of what stands, is compared with a model that keeps plain lists
  (tests/ledger_model.tests). The order of the corrections, and of a notice's lists, has examples.
- The job that `first_panic` names is compared with a full replay (tests/panicking.tests), and five
  kinds of panic are tried in a release (test/panicking.sh).
- Tests cover saving a whole history in one call, saving other job types, upgrades
  (tests/upgrading.tests), damaged data (tests/damage.tests), and loading what earlier versions of
  the package saved (tests/samples.tests).
- Tests also cover the steps for mended code (tests/mending.tests), how statuses and failures print,
  and the examples on this page (test/importing.sh).
- test/misuse.sh checks that the compiler rejects a job which uses a port, or copies or looks inside
  its transaction.
- Speed is only measured, though test/price_list.stet fails if a shared list makes a call much slower.

Two rules are checked at run time, whenever an entry's outcome or ledger is built or loaded. Only a
committed job has writes or actions, and a struck one has no reads. And a ledger can't mark a waiver
as ended that is yet to be made.

## Limits

### Types

- Keys, values and actions have to be types that can key a Map. Use a Decimal or `bits()` for a
  float, and a List for a Map. A job can't list the state's keys.
- A history can't be saved if its value type wraps an optional, as `Int??` and `Box<Int?>` do.

### Mistakes that go unnoticed

- A damaged report, another history's report or a resent one is taken back if its jobs match. Any
  two inputs that hold a NaN count as the same.
- A lost read, ledger or last entry in saved data goes unnoticed. A job that has lost a read escapes
  the repairs that should reach it. One that has lost its ledger looks as if nothing was settled. If
  the last entries are lost, new jobs get their ids.
- A write that has lost its `value` loads as a removal, unless a later job read it. If a ledger has
  lost its `overtaken` field, some ended waivers count again.
- An entry that has no id, because that was lost or an earlier version saved it, can't be checked
  for its place. It takes its place as its id, and is saved with it from then on.
- Nothing checks that a saved entry is what its job really does, so a wrong write can reach the
  state. A saved waiver whose item wasn't outstanding also loads, but it waives nothing.

### Looking ahead

- `preview` and `first_panic` don't cover taking back, which panics if a job that it reruns does.
- `first_panic` names one job for each pass over the history, so finding many is slow.

### Size and speed

- The history is held in memory, and a repair goes once through its entries. Among a million small
  jobs, rerunning 10,000 takes about 50 ms, and rerunning them all takes about half a second and
  1 GB. Taking back takes one to two times as long, and needs room for both reports.
- Each entry has a copy of all that its job read and wrote, so keep values small. If 10,000 jobs
  each add a key to one list, repairing them takes over 3 GB. A large value that's mostly read can
  be a `Frozen`, which the entries share until they're saved and loaded.
- A Frozen is saved once for each record that has it. A list of 50,000 prices and 200 sales came to
  208 MB of JSON.
- Two Frozens that were built separately are compared up to their first difference, which took
  0.08 ms for those prices. So copy one, and don't build it again. You pay that for each revised job
  that writes or requests such a value. A restore or a taking back also pays it for each read that
  has its own copy, as all do once they've been loaded.
- Taking back is slow if many jobs' inputs hold a large Frozen that has a float, a Map, a Set, a
  Deque or a type with its own `equals` in it, or that the inputs keep in a Map. `==` goes through
  all of such a value for every job. With a `Frozen<Map<Text, F64>>` of 20,000 prices, taking back
  200,000 sales took 24 s. With a frozen, sorted List of names and Decimals it took 0.2 s.
- Each call of `settle` goes through the actions and settlements of the jobs that it names, and of
  no others. Settling one job's 20,000 items one by one took 20 seconds, so give them in batches.

## Updating from an earlier version

Every history and report that an earlier version saved still loads. If you've run `stet accept`,
`stet check` may ask you to vouch for `History:same`, which is safe. The rest depends on what your
version lacked.

**If it didn't save ids,** `stet check` says that `Outcome.reads` may be missing from saved data,
though it was always written. Update the package in a commit of its own, and accept it with the
`:lost` words that check prints. That changes no data. You can't go back afterward, since the old
version refuses the ids.

**If it had no settlements,** your earlier repairs show as outstanding, even if people have carried
them out. Record what was done before anyone works from the list, or customers will be refunded and
charged twice. Don't go back once you've settled anything, since the old version refuses or drops
the settlements.

**If it had no `take_back`,** a `match` on a `Cause` now needs an arm for `:taken_back`. Don't go
back once you've taken anything back, since the old version could revive ended waivers.

**If it had no `Start`,** its `take_back` could revive the waivers of a job that people had acted
on. Those stay as they were saved, so look at `waived()` for any such job.

You may also have saved `history.start` as a bare Map. That restores while your key and value types
are unchanged, but it's never upgraded. In the example above, Ann's $500 would become 500 cents, and
the restore would only notice if a job had read her balance. So convert it before your types change:

1. In a release that still has the old types, read it as a Map, restore the history, and save
   `history.start_to_save()` in its place. Do the same for any backup that you may need.
2. When a later release stops reading the Map, `stet check` may ask whether anything has to. Accept
   that with the `:lost` word that it prints for the Map.

If your types have already changed, read it as a Map of the old ones, and convert each key and value
yourself before you restore.
