# repair

A Stet package for cleaning up after a bad input. It keeps each job's inputs and the values that it
read and wrote. When you strike out or replace the bad jobs, it reruns only those that read
something different, and gives you corrections for the present state and a list of the outside
actions that people have to undo or perform. You record what they did, and it keeps what's left.
If a repair was itself a mistake, you can take it back.

Add it with `stet add PATH/TO/THIS/FOLDER acme/repair`, where `acme` is any scope that you like.

```stet
import acme/repair { History, Job, Refusal, Settlement, Transaction }

type Trade = load_rate(Int) | sell(euros: Int)

Trade is Job {
  Key = Text
  Value = Int
  Action = Text

  fn run(self, edit tx: Transaction<Trade>) {
    match self {
      :load_rate(rate) => tx.put("rate", rate)
      :sell(euros) => {
        rate = tx.get("rate") else fail Refusal { reason: "no rate" }
        tx.put("bank", (tx.get("bank") else 0) + euros * rate)
        tx.request("charge ${euros * rate}")
      }
    }
  }
}

fn main() {
  var history = History<Trade>.new()
  bad = history.run(:load_rate(20)).id
  for action in history.run(:sell(5)).actions { Console.print("performing: {action}") }

  report = history.repair([:replace(bad, :load_rate(2))])
  for change in report.corrections {
    if change.after is some(value) {
      Console.print("set {change.key} to {value}")
    } else {
      Console.print("remove {change.key}")
    }
  }

  for outstanding in history.outstanding() {
    match outstanding.item {
      :undo(action) => Console.print("job {outstanding.id}: undo {action}")
      :perform(action) => Console.print("job {outstanding.id}: perform {action}")
    }
  }

  // Days later, someone has made the refund.
  history.settle([Settlement { id: 1, reference: "refund 7", resolution: :undone("charge $100") }])
  Console.print("items left: {history.outstanding().size}")

  // Someone strikes the rate by accident. The repair's report is all it takes to put that right.
  accident = history.repair([:strike(bad)])
  Console.print("after the accident: {history.state}")
  taken_back = history.take_back(accident)
  Console.print("after taking it back: {history.state}")
  Console.print("entries to save: {taken_back.revisions.keys()}")
}
```

```text
performing: charge $100
set rate to 2
set bank to 10
job 1: undo charge $100
job 1: perform charge $10
items left: 1
after the accident: Map {}
after taking it back: Map { "rate": 2, "bank": 10 }
entries to save: [0, 1]
```

demo/main.stet is a longer example. Build and run it with
`stet build demo/main.stet -o tmp/demo && tmp/demo`.

## Calls

| Call | What it does |
|-|-|
| `History<J>.new(start)` | Begins a history from a Map, which is empty by default. Read it through `state`, `entries` and `start`. |
| `history.run(job)` | Runs and records a job. The receipt has its `id`, `status`, `writes`, and the `actions` for you to perform. |
| `history.repair(amendments)` | Applies each `:strike(id)` and `:replace(id, job)`. The report has `corrections`, `notices`, and `revisions`, which say why each job was touched. It fails if an id is unknown or is given twice. |
| `history.preview(amendments)` | Returns the same report, and changes nothing. |
| `history.take_back(report)` | Takes back the repair that gave this report, and returns a report like a repair's. It fails with a `BadReport`, which is `:unknown_job(id)` or `:job_changed(id)`. See "Taking back a repair". |
| `history.first_panic(amendments)` | Returns the id of the first job or replacement that would panic in that repair, or none, and changes nothing. It rejects the same batches as `repair`. |
| `history.outstanding()` | Lists what people still have to do, in the history's order. Each has a job's `id` and an `item`, which is `:undo(action)` or `:perform(action)`. |
| `history.outstanding_after(amendments)` | Returns that list as it would be after the repair, and changes nothing. It runs jobs, panics and rejects batches as `preview` does. |
| `history.settle(batch)` | Records each `Settlement`, in order, and all of them or none. It fails with a `BadSettlement`, which has the first bad one's `place` in the batch (from 0), its job's `id` and the `reason`. |
| `history.entries[id].outstanding()` | One job's items: those to undo, oldest first, and then those to perform, in the job's order. An entry also has `standing()`, `waived()` for the items that are still waived, and `settlements()` for all that were ever recorded. |
| `history.start_to_save()` | Returns the starting state as a `Start`, which is saved with its versions. See "Saving in parts". |
| `History.restore(start, entries)` | Rebuilds a history without running any job. It fails at the first bad entry: with `OutOfPlace` if that isn't at its id's place, or else with `Inconsistent` if its reads contradict the writes before it, or else with `BadLedger` if one of its settlements undoes what didn't stand, repeats a reference or has another job's id. Loading a whole history checks the same. |
| `tx.get`, `tx.put`, `tx.remove`, `tx.request` | All that a job can do. It can also fail with a `Refusal`, which rolls it back. |

- **Every change to the state has to be a job.** If you keep a copy in a database, apply each
  receipt's writes and each report's corrections to it. A correction has the value to expect there.
- **A job can use no port,** so put the time, random numbers and outside answers in its inputs.
- **If a job panics, so does the repair or preview.** Ask `first_panic` which one to amend. A
  program that calls it needs `may use tasks` below this package's entry in package.stet, and no
  other call needs a grant. The job's panic is logged. If a job is stopped for another reason, such
  as a limit on memory, the call fails with a `tasks.StopReport`.
- **Keys, values and actions have to be types that can key a Map.** Use a Decimal (or `bits()`) for
  a float, and a List for a Map. Jobs read by key, and can't list the keys.
- **Save the history before you perform a receipt's actions, and after each repair, taking back or
  batch of settlements.** A report is handed out once, so keep it if you may take it back. A
  History, a Start, an Entry, a Receipt, and a Report or any of its three parts can be written with
  `json.encode` or `bytes.encode`, if your four types can, unless the value type wraps an optional,
  as `Int??` and `Box<Int?>` do. A repair or a taking back changes only the entries in its
  `revisions`, and a batch only those that it names, so save all of those or none.
- **An entry is saved with its id,** so a restore rejects entries that are lost, doubled or out of
  order. If you save an entry's fields yourself, save its `id` and its `ledger` too, in a record
  that says `is_saved = true`. There are two limits:
  - Entries that are lost from the very end can't be noticed, and new jobs get their ids.
  - An entry that was saved with no id, by an earlier version of this package, can't be checked. It
    takes its place as its id when it's restored, and is saved with it from then on.
- **Read JSON with `json.decode_saved`.** No reader loads a record that lacks its reads, writes or
  actions. But `json.decode` skips a misspelled `id`, `ledger` or `value`, and neither reader misses
  one that was cut out. The entry then looks like an old one or one with no settlements, or the
  write like a removal. So too for a ledger's `overtaken`, without which ended waivers count again.
- **Your types can change between releases,** by `stet doc HOW.migrate`, since they're saved with
  their versions. `stet accept` then asks you to vouch for `History:same`. If you save a history
  or a part of one inside a record of your own, that record's line has to say `is_saved = true`. In
  such a record, and in the types listed above, whatever has no version is read as version 1.
  Anything else that's saved by itself, such as `history.start` or `entry.job`, is never upgraded.
- **If you ran `stet accept` before this package saved ids,** `stet check` now says that
  `Outcome.reads` may be missing from saved data. It was always written, and your data still loads.
  Update the package in a commit of its own, and accept it with the `:lost` words that check prints.
  That changes no data. You can't go back afterward, since the old version refuses the ids.
- **If you ran `stet accept` before this package had settlements,** `stet check` asks you to vouch
  for `History:same`. That's safe, since all that was saved still loads. The same goes if you ran it
  before there was `take_back`. A `match` on a `Cause` then needs an arm for `:taken_back` too.
  Don't go back once you've taken anything back, since the older package could revive ended waivers.
- **If you ran it before this package had `Start`,** you're asked for `History:same` too, and it's
  just as safe. Waivers that an earlier version's `take_back` revived stay as they were saved, so
  look at `waived()` for any job that people acted on before you took its repair back.

The history is held in memory, and a repair makes one pass over its records. In test/million.stet,
which has a million small jobs, a repair that reruns 10,000 takes about 50 ms. One that reruns them
all takes about half a second, as does finding a panic in the last, and up to there the script peaks at
1 GB. Listing two million outstanding items takes about 0.15 s, and settling them 0.3 s.
Taking a repair back takes one to two times as long as making it, and needs room for both reports.

## Large values

**Keep values small,** since each job's record has a copy of all that it read and wrote. If 10,000
jobs each add a key to one list, repairing them takes over 3 GB. A large value that's mostly read
can be a `Frozen`, which the records share until the history is saved and loaded. Saving writes it
out for every record that has it.

In test/price_list.stet, a million sales read one frozen list of 50,000 prices. Striking one sale
takes about 40 ms, as does replacing the list with an equal one. Changing a price reruns them all in
about a second at most, and taking that back takes about as long.

**Taking back is slow if many jobs' inputs hold a large Frozen with a float, a Map, a Set or a Deque
anywhere in it,** or a type that has its own `equals`. The same goes for a Frozen that the inputs
keep in a Map. `take_back` has to check that each of the report's jobs is unchanged, and `==` goes
through all of such a value every time, even if it's shared. With one `Frozen<Map<Text, F64>>` of
20,000 prices that costs about 0.12 ms a job. For 200,000 sales it's 24 s, where the repair took
0.1 s.

Instead, use a `Frozen<List<(Text, Usd)>>`, where `Usd` is a Decimal, or hold each float's `bits()`.
Sort it by name, and look prices up with `partition_point`. The same taking back then takes 0.2 s.
You can also put that list in the state, and have the jobs read it. A float beside the Frozen, and
not inside it, costs nothing.

**Copy a Frozen, and don't build it again.** Two that were built separately are compared up to their
first difference, which took 0.08 ms for those 50,000 prices. A repair or a taking back pays that
for each revised job that writes or requests such a value, and not for each job that reads it.
Taking back also pays it each time that one reader's record has a different copy from the previous
reader's, as all do in a report that was loaded. A restore pays it for each read that doesn't share
the state's copy.

## Saving in parts

Save `history.start_to_save()` once, and each entry whenever it changes. Read the first back as a
`Start`, and give its `state` to `History.restore`. You get just what saving the history whole would
give, in either format and across any upgrade. Here one program plays two releases:

```stet
import json { Json }
import acme/repair { Entry, History, Job, Start, Transaction }

// The first release counts in dollars.
data Dollars is Json { amount: i32 }
data OldDeposit is Json { name: Text, sum: Dollars }

OldDeposit is Job {
  Key = Text
  Value = Dollars
  Action = Text

  fn run(self, edit tx: Transaction<OldDeposit>) {
    tx.put(@name, Dollars { amount: (tx.get(@name)?.amount else 0) + @sum.amount })
  }
}

// The next counts in cents.
data Cents { amount: Int }
data Deposit is Json { name: Text, sum: Cents }

Cents is Json {
  version = 2

  fn upgrade(take old: Dollars) -> Cents { Cents { amount: Int(old.amount) * 100 } }
}

Deposit is Job {
  Key = Text
  Value = Cents
  Action = Text

  fn run(self, edit tx: Transaction<Deposit>) {
    tx.put(@name, Cents { amount: (tx.get(@name)?.amount else 0) + @sum.amount })
  }
}

fn main() {
  var history = History<OldDeposit>.new(Map.of_pairs([("Ann", Dollars { amount: 500 })]))
  _ = history.run(OldDeposit { name: "Bo", sum: Dollars { amount: 3 } })
  saved_start = json.encode(history.start_to_save())
  saved_entries = history.entries.map(entry => json.encode(entry))

  start = json.decode_saved<Start<Deposit>>(saved_start)
  entries = saved_entries.map(saved => json.decode_saved<Entry<Deposit>>(saved))
  restored = History.restore(start.state, entries)
  for name, balance in restored.state { Console.print("{name} has {balance.amount} cents") }
}
```

```text
Ann has 50000 cents
Bo has 300 cents
```

> **A starting state that was saved as a bare Map, from `history.start`, has no versions.** It still
> restores while your key and value types are unchanged. But no `upgrade` is ever run on it, so
> after one, Ann's $500 would be 500 cents. The restore only notices if a job read her balance.
>
> **So convert it before you upgrade.** In a release that still has the types that saved it, read it
> as a Map, restore the history, and save `history.start_to_save()` in its place. Do the same for
> any backup that you may need. When a later release stops reading the Map, `stet check` may ask
> whether anything has to. Once every copy is converted, accept that with the `:lost` word that it
> prints for the Map. If you've already upgraded, read it as a Map of your old types, and convert
> each key and value yourself before you restore.

## Outstanding actions

**Have people work from `outstanding()`, and not from notices.** A notice says how one repair
changed what a job calls for, and its `no_longer_due()` and `newly_due()` assume that the last
notice was carried out. The list goes by what you've recorded.

> **A history that was saved before this package had settlements loads with none.** So its earlier
> repairs show as outstanding, even if people have carried them out. Record what was done before
> anyone works from the list, or customers will be refunded and charged twice. And don't go back to
> the older package once you've settled anything, since it refuses or drops the settlements.

An action *stands* if it was issued or recorded as performed, and hasn't been recorded as undone.
It's to be undone if it stands and its job doesn't call for it, and to be performed if it's the
other way around. Equal actions count one by one, and those of different jobs never cancel.

A Settlement has a job's `id`, a `reference` and a `resolution`. It's rejected as `:unknown_job`, or
else as `:reference_used` if that job already has one with this reference, so a resent batch never
counts twice. Then it depends on the resolution:

| Resolution | What it says | When it's rejected |
|-|-|-|
| `:undone(action)` | A person undid this, whether or not that was outstanding. | `:not_standing` |
| `:performed(action)` | A person performed this, whether or not that was outstanding. | Never |
| `:waived(item)` | We leave this item as it is. | `:not_outstanding` |

A waiver takes one item off the list, and changes nothing that stands. It ends when its job gets a
notice, or when its item is carried out and no equal one is outstanding.

**A restore doesn't check that a saved waiver's item was outstanding.** One whose item wasn't, which
damage or an `upgrade` can cause, still loads and can be read, but it waives nothing.

A call of `settle` goes once through the actions and settlements of each job that it names, and
looks at no other job. So if one job has thousands to settle, give them in batches.

## Taking back a repair

`history.take_back(report)` gives each job that the report revised its earlier record: its inputs,
its results, whether it was struck out, and the waivers that the repair ended. If nothing has
happened since, that runs no job and leaves the history exactly as it was. The report may have been
saved and loaded, even by an earlier version of this package, and it needn't be the latest.

You get a report like a repair's, in which those jobs' cause is `:taken_back`. Apply its
corrections and save the entries in its `revisions`. You can take it back in turn.

It's rejected, and changes nothing, if one of the report's jobs is unknown or no longer has the
inputs and results that the repair left it with. The `BadReport` names the first such job.

If the history has moved on since the repair:

- **The state is still that of a full replay.** A job outside the report, such as a sale that was
  made at the mistaken rate, is rerun if a value that it read turns out different. So is one of the
  report's jobs, on its earlier inputs, if another repair has changed what its earlier record read.
  If a job then panics, so does the call.
- **No settlement is taken back, and no action is issued.** If people have carried out the repair,
  undoing their work becomes outstanding.
- **A job that gets a notice loses the waivers that were made since.** Those that the repair ended
  come back if the job calls for its earlier actions again. A job that gets no notice keeps the
  waivers that it has.
- **No waiver comes back for a job that people have acted on.** That is any job for which something
  has been recorded as undone or performed since the repair, even if those settlements cancel out.

Inputs are compared with `==`, so this call needs a job type that has it. Two inputs that each hold
a NaN can't be told apart, and count as the same if their results are.

## After mending a job's code

A rerun uses today's code, but every other job keeps the record that the old code made. To get the
state of a full replay by the mended code:

1. Replace each job that isn't struck out with itself, as `:replace(id, history.entries[id].job)`.
   A preview of that batch shows what would change.
2. **Whenever you take back an older report, replace with itself each job that it brings back.**
   Those are the jobs in its `revisions` that aren't struck out afterward. A report can't tell which
   code made it, so until then they have the old code's results, and nothing shows that.

## What's proved

These hold for any type of job, and for the calls that return. The package's own indexes and sums
can't panic, short of counting 2^63 settlements. But if a job panics, so does the call that ran it,
unless that is `first_panic`.

**Running**

- `get` returns the job's own latest write to that key. If there is none, it returns the state's
  value and records the read. `put`, `remove` and `request` record just what they're given.
- A job's record has all of those reads, even if it refuses. If it commits, the record also has its
  actions and its last write to each key.
- After every call, each job's recorded reads are the values that the jobs before it left, and the
  state is the result of all the recorded writes. Each entry has its place as its id.
- No call changes the record of what an earlier job issued. The compiler rejects a job that uses a
  port, so a rerun can't perform an action.

**Repairing**

- A repair makes the amendments that you asked for, and leaves the other jobs' inputs alone.
- A job is revised exactly if you amended it or a value that it read turns out different. All other
  records stay as they were. A revision has the old and new records, and its `cause` is your
  amendment, or else the first read that turned out different, with both of its values.
- The corrections have each key whose present value changes, once, with the right values before and
  after, and no other key.
- There is one notice for each job whose list of actions changes, and for no other. Notices and
  revisions are in the history's order.
- Undoing `no_longer_due` and performing `newly_due` takes a person from `due_before` to just
  `due_now`, counting equal actions one by one. They're never asked to undo what wasn't due, or to
  undo an action and perform it again in one notice.
- `repair`, `preview`, `outstanding_after` and `first_panic` reject a batch exactly if an id is
  unknown or is given twice, and name such an id. A rejected repair changes nothing, and one that
  succeeds returns what a preview would have.

**Settling**

- The lists of what stands, what's waived and what's outstanding have each action or item just as
  often as "Outstanding actions" says, and the history's list has its jobs in order.
  `outstanding_after` lists what is outstanding once that repair is made.
- Carrying out a job's outstanding items *and its waived ones* would leave standing exactly what it
  calls for. Nobody is asked to undo what doesn't stand, or both to undo and to perform one action.
- `settle` rejects a batch exactly if a settlement has one of the four reasons against it, counting
  those before it in the batch. It names the first such settlement and its first reason, and changes
  nothing. A batch that is sent again at once is rejected, unless it's empty.
- A batch that's accepted adds each settlement to its job's, in order, and changes nothing else.
- No call loses or alters a settlement. No job has undone what didn't stand, or used a reference
  twice.
- A repair leaves what stands alone, and ends a job's waivers exactly if it gives that job a notice.

**Taking back**

- Making a repair and taking it back at once is never rejected, and leaves the same start, entries
  and state as before, settlements and waivers included.
- `take_back` rejects a report exactly if one of its jobs is unknown, or no longer has the inputs
  and results that the repair left it with. It names the lowest such id and which of the two it is,
  and changes nothing. Inputs are compared with `==`, and any two that hold a NaN count as the same.
- Otherwise each of the report's jobs is revised as taken back, and gets the earlier inputs that the
  report has. It gets the earlier results too, exactly if the values that they read still hold.
- Any other job is revised exactly if a value that it read turns out different. The corrections and
  notices are right, as for a repair, and nothing changes in what was issued or settled.
- A job that gets no notice keeps its waivers, and one that gets a notice loses them.
- If that notice gives one of the report's jobs its earlier actions again, it gets back the waivers
  that it had before the repair. It gets none back if anything has been recorded as undone or
  performed for it since, or if it no longer has the settlements that the report shows.

**Saving and restoring**

- A restore is rejected exactly if an entry has an id that isn't its place, read a value that the
  jobs before it didn't leave, or has a bad settlement. That is one which undoes what didn't stand,
  repeats a reference or is another job's. The rejection names the first such entry, and the first
  of those three faults that it has. A restore that succeeds only fills in the missing ids.
- If entries that were saved with their ids are lost, doubled or out of order, the restore is
  rejected, unless they were only lost from the very end. Any other restore of a history's own
  entries succeeds, and each restored id means the same job as before.
- A history's `start` and `entries`, which are all that's saved, are enough to rebuild it with the
  same state. For one sample job type, those two, a Start, an Entry and a Report read back from JSON
  and from bytes as they were written.

### Where the proofs stop

The prover can't look inside your job's code. So the next three rules are proved for every *table
job*, which is a job written as data. Its table says which call to make next, and whether to refuse,
given what `get` has returned so far. Its keys, values and actions are Ints. See proved.stet and
proofs/table_job.stet.

- After any runs, repairs, takings back of its own reports and restores of its own entries, a
  history's state equals a full replay of its jobs that aren't struck out.
- A repair or a preview calls job code once for each job that it reports as replaced or rerun, and
  no more. `run` calls it once. A restore, `settle`, or a rejected repair, preview or taking back
  never does.
- A job is rolled back exactly if it refuses.

For a job of your own type, it's proved that each job that isn't struck out, run on what the jobs
before it left, does just what its record says. **That assumes two things:**

- Your job acts like a table, so its outcome depends only on its inputs and on what `get` tells it.
  This rests on the compiler, which gives it no ports and no other way to see the state.
- The records that you restore, and those in a report that you take back, are undamaged and came
  from the same job code. **Nothing checks that a record is what its job really does,** so a wrong
  write in one can reach the state unnoticed. If you doubt the records, or the code has changed,
  replace with itself each job that isn't struck out, and later each that an older report brings
  back, as in "After mending a job's code". Each record that a repair makes is proved to come from
  today's code.

## What's only tested

- The three rules about table jobs, for jobs that are written as code. Generated histories are run,
  repaired, taken back, given bad batches, saved and restored, and compared at each step with a
  separate model that replays everything (tests/replay.tests). There and in tests/rerunning.tests,
  the jobs that mustn't be rerun are swapped for ones that panic.
- That taking back runs no job whose record still fits, that it leaves the state's keys in their
  earlier order, and that taking it back in turn is exact too (tests/replay.tests).
- The order of one job's items, and of what stands. Generated runs, repairs, takings back, batches
  and restores are compared with a model that keeps plain lists (tests/ledger_model.tests).
- That a history from before settlements still loads (tests/saved_settlements.tests), and that a
  report from an earlier version can be taken back (tests/saved_reports.tests).
- That the steps for mended code leave a full replay by that code (tests/mending.tests).
- Which job `first_panic` names. That is compared with a full replay of generated histories
  (tests/panicking.tests), and tried on five kinds of panic in a release (test/panicking.sh).
- That a saved record fails to load without its reads, writes or actions (tests/damage.tests), and
  that entries which were saved with no id still load (tests/restoring.tests).
- That the compiler rejects a job which uses a port, or copies or looks inside its transaction
  (test/misuse.sh).
- The order of the corrections, and of `no_longer_due` and `newly_due`.
- Saving and loading a whole history in one call, the formats for any other type, and loading what
  an earlier release saved, whole or in parts (tests/upgrading.tests).
- That the examples work in a program that has added the package (test/importing.sh).
- How a status or a failure prints.

Speed is only measured, though test/price_list.stet fails if a shared list makes a call much slower.

Two rules are checked at run time, whenever you build or load an Outcome or a Ledger. Only a
committed job has writes or actions, and a struck one has no reads. And a ledger's `before_notice`
is at most the number of its settlements, and its `overtaken` places are below that number.
