# repair

A Stet package for cleaning up after a bad input. It keeps each job's inputs and the values that it
read and wrote. When you strike out or replace the bad jobs, it reruns only those that read
something different, and gives you corrections for the present state and a list of the outside
actions that a person has to look at.

Add it with `stet add PATH/TO/THIS/FOLDER acme/repair`, where `acme` is any scope that you like.

```stet
import acme/repair { History, Job, Refusal, Transaction }

type Trade = load_rate(Int) | sell(euros: Int)

Trade is Job {
  Key = Text
  Value = Int
  Action = Text

  fn run(self, edit tx: Transaction<Trade>) {
    match self {
      :load_rate(rate) => tx.put("rate", rate)
      :sell(euros) => {
        rate = tx.get("rate") else fail Refusal { reason: "no rate" }
        tx.put("bank", (tx.get("bank") else 0) + euros * rate)
        tx.request("charge ${euros * rate}")
      }
    }
  }
}

fn main() {
  var history = History<Trade>.new()
  bad = history.run(:load_rate(20)).id
  for action in history.run(:sell(5)).actions { Console.print("performing: {action}") }

  report = history.repair([:replace(bad, :load_rate(2))])
  for change in report.corrections {
    if change.after is some(value) {
      Console.print("set {change.key} to {value}")
    } else {
      Console.print("remove {change.key}")
    }
  }

  for notice in report.notices {
    Console.print("job {notice.id}: undo {notice.no_longer_due()}, do {notice.newly_due()}")
  }
}
```

```text
performing: charge $100
set rate to 2
set bank to 10
job 1: undo ["charge $100"], do ["charge $10"]
```

demo/main.stet is a longer example. Build and run it with
`stet build demo/main.stet -o tmp/demo && tmp/demo`.

## Calls

| Call | What it does |
|-|-|
| `History<J>.new(start)` | Begins a history from a Map, which is empty by default. Read it through `state`, `entries` and `start`. |
| `history.run(job)` | Runs and records a job. The receipt has its `id`, `status`, `writes`, and the `actions` for you to perform. |
| `history.repair(amendments)` | Applies each `:strike(id)` and `:replace(id, job)`. The report has `corrections`, `notices`, and `revisions`, which say why each job was touched. It fails if an id is unknown or is given twice. |
| `history.preview(amendments)` | Returns the same report, and changes nothing. |
| `History.restore(start, entries)` | Rebuilds a history without running any job. It fails if a job's reads contradict the writes before it. |
| `tx.get`, `tx.put`, `tx.remove`, `tx.request` | All that a job can do. It can also fail with a `Refusal`, which rolls it back. |

- **Every change to the state has to be a job.** If you keep a copy in a database, apply each
  receipt's writes and each report's corrections to it. A correction has the value to expect there.
- **A job can use no port,** so put the time, random numbers and outside answers in its inputs.
- **Keys, values and actions have to be types that can key a Map.** Use a Decimal (or `bits()`) for
  a float, and a List for a Map. Jobs read by key, so keep a list of keys as a value if you need one.
- **Save the history before you perform a receipt's actions, and save a report's notices along with
  the repaired history,** since each is handed out once. A History or a single Entry can be written
  with `json.encode` or `bytes.encode`, if your four types can. A repair changes only the entries in
  its `revisions`.

The history is held in memory, and a repair makes one pass over its records. In test/million.stet,
which has a million small jobs, a repair that reruns 10,000 takes about 50 ms. One that reruns them
all takes about half a second, and the script peaks at 1 GB.

## What's proved

These hold for the calls that return. If a job panics, so does the call that ran it.

- After every run, repair or restore, each job's recorded reads are the values that the jobs before
  it left, and the state is the result of all the recorded writes.
- A repair makes the amendments that you asked for, and leaves the other jobs' inputs alone.
- The result is a full replay: each job that isn't struck out, run on what the jobs before it left,
  does just what its record says. **This assumes** that a job's outcome depends only on its inputs
  and its recorded reads, and that a restored history's records came from the same job code.
- A job is revised exactly if you amended it or a value that it read turns out different. All other
  records stay as they were.
- The corrections have each key whose present value changes, once, with the right values before and
  after, and no other key.
- There is one notice for each job whose list of actions changes, and for no other. No repair
  changes the record of what was issued.
- A repair is rejected exactly if an id is unknown or is given twice, and then changes nothing. One
  that succeeds returns what a preview would have.

The compiler rejects a job that uses a port, so a rerun can't perform an action.

## What's only tested

- That a transaction records every read and shows a job its own writes, and that a refusal rolls
  the job back. The first assumption above rests on this. Generated histories are compared with a
  separate model that replays everything (tests/replay.tests).
- That a job which isn't revised isn't called at all.
- The order of a report's lists, a revision's `cause` and `before`, and `no_longer_due` and
  `newly_due`.
- Writing and reading JSON and bytes.
