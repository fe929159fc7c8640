# Reviews

## 2027-01-08, of commit 0a806b0

Two bugs, both of speed. I found no wrong answer that the spec, README.md or NOTES.md rules out.

### What I tried
- 1,783 random histories of 150 steps, with jobs that depend on each other: runs, repairs, waivers,
  settlements, and taking back old, repeated and saved reports. After each step, a database kept
  only from receipts, corrections and revisions matched a full replay. Taking back in turn, and
  taking back four repairs from the last to the first, were exact.
- Saving a history and a report in both formats and then taking it back, with 16 pairs of key and
  value types, such as optionals, tuples, bytes, Decimals, Moments and `()`. All were exact.
- As an importer: the gaps that README.md and NOTES.md name, and timings with one argument changed.

### Bugs
Both were timed with `stet build`, in a program that has added the package.

**1. Taking back a repair that took a second takes minutes, if the jobs share a large `Frozen`.**

- Input: `Trade = load_rate(Int) | sell(item: Text, prices: Frozen<Map<Text, F64>>)`. A sale reads
  the rate, looks up one price and requests a charge. Run `load_rate(20)` and a million sales, all
  with the same Frozen of 20,000 prices. Replace the rate with 2, and take that back.
- Right: about as long as the repair. The ticket asks for that, and README.md says one to two times.
- Seen: the repair took 1.3 s, and taking it back **132 s**. With 200,000 sales it was 0.25 s and
  26 s, and the same with Int prices.
- It also happens when the Frozen is a value in the state, as README.md advises. In the history of
  bug 2, striking the price list took 0.9 s, and taking that back **69 s**.

**2. Every repair takes over a minute, however small, if the jobs read a large `Frozen` value.**

- Input: `Value = Frozen<List<(Text, Int)>>`. Job 0 puts a list of 50,000 prices, `("item {i}", i +
  1)`, under one key. A million sales each get that key and request one price. Strike the last sale.
- Right: well under a second. One job is revised and none is rerun, and running all the jobs took
  0.3 s. README.md recommends a Frozen for just this: a large value that's mostly read.
- Seen: **68 s**. The same strike took 45 ms with 10 prices, and 32 ms with 50,000 in a
  `Frozen<List<Int>>`. With 200,000 sales and 20,000 prices, even `preview([])` took 5.4 s.

### For the owner to decide
Each is allowed by the ticket, README.md or NOTES.md, but could hurt. "The shop" is the ticket's.

1. **A waiver that comes back can hide a missing charge.** In the shop, replace the rate with 2 and
   waive all six items, so C keeps the charge of 140 in place of 14. Strike the rate by accident,
   record that C140 was refunded, as the list asks, and take the strike back. The waiver of
   "perform C14" is back, so C has paid nothing and nothing is outstanding. README.md says that
   undoing people's work becomes outstanding. Should a job's waivers stay ended once someone has
   acted on the repair?
2. **A damaged report is taken back without warning.** Save the report of striking job 3, change its
   earlier write of 140 to 14, and load it with `json.decode_saved`. Taking it back sets C to 14,
   which no replay gives. With the `value` cut out, C stays absent. Nothing is outstanding either
   way.
3. **Another history's report is accepted.** Elsewhere, replace job 0's rate of 99 with 20. Give
   that report to the shop, and its rate becomes 99, which it never had, and all three sales are
   repriced. No call previews a taking back, short of trying it on a copy of the history.
4. **A NaN in a job's inputs lets taking back erase a later repair.** Replace `note("A", NaN)` with
   `note("B", NaN)` and then `note("C", NaN)`, all with the same results. Taking back the first
   repair succeeds and leaves A, where it would otherwise be rejected as changed.
5. **Nothing names the job that panics in a taking back.** Replace a rate of 0 with 2, run a job
   that divides by the rate, and take the repair back. It panics, and `first_panic` takes no report.
6. **A resent taking back can undo a later decision.** Strike job 2, take that back, and strike it
   again on purpose. The first report is accepted again, and brings the sale back.
7. **Two losses in saved data go unnoticed,** as README.md says. With a `ledger` cut out, a refund
   that was made is outstanding again. With the last entry lost, a new job gets its id.

## 2027-01-08, a second review, of commit b82ae53

One new bug, which gives wrong balances after an upgrade. The code is as the review above found it,
so that review's two bugs and seven questions are still open.

### What I tried
All of it was done in programs that have added the package.

- Two real releases, with `stet accept` and an `upgrade` between them, saving a history whole and
  in parts.
- 19 odd types, each as the key, the value, the action and a job's input, saved in both formats
  with settlements and reports. They included JSON's own null, NUL characters and i128s. Each came
  back exactly, or was refused by the compiler for wrapping an optional.
- 600,000 random corruptions of a saved history or report. Some 32,000 loaded, and none of those
  panicked. Each one that was taken back could be saved again, and taken back in turn exactly.
- Timings of every kind of call on other shapes of history: one job with 300,000 actions, equal or
  distinct, queues, a million removals, a chain of 300,000 jobs, and a `Frozen` as a key or in an
  action. No call took over a second.
- `first_panic` on a job that recurses up to 1.4 million levels deep, which it never blamed
  wrongly, and jobs that try to reach tasks, the log or the arguments, which the compiler refused.

### Bugs
**1. After an upgrade, a history that was saved in parts has its starting state in the old units.**

- Input: `Key = Text` and `Value = Money`, where `Money { amount: Int }` is in dollars. Start with
  `{"ann": Money { amount: 500 }}`, and run a deposit of $3 to "bo". Save `history.start` and
  `history.entries`, which are what `History.restore` takes, each with `json.encode`. The next
  release has Money at `version = 2`, in cents, with an `upgrade` that multiplies by 100. It reads
  both parts back and restores them.
- Right: ann 50000 and bo 300, as when the history is saved whole. README.md says that types can
  change "since they're saved with their versions", and that "whatever was saved with no version is
  read as version 1". It describes saving entry by entry, and gives no other way to save `start`.
- Seen: **ann 500** and bo 300, so Ann's $500 has become $5. The restore succeeds. If a job had read
  Ann's balance, the undamaged history is instead rejected as `Inconsistent`.
- With `start` read by `json.decode`, `stet check`, `accept` and `release` all pass without a word.
  With `json.decode_saved` or bytes the result is the same, but check first warns that Money may be
  saved without its version, and offers `Money:same`. If Money has a line for Bytes, check gives
  that warning even when nothing is wrong.

### For the owner to decide
README.md or NOTES.md allows each of these, but they could hurt.

1. **Taking back a strike can bring back a result of code that has since been mended.** In the shop,
   strike job 2. Mend the sale so that it adds a fee of 1, and replace each job that isn't struck
   out with itself, as README.md says. Now take back the strike. A is 101 and C is 141, but B is
   120, and job 2 has nothing outstanding. The mending skips struck jobs, and so their old reports.
2. **A saved record that has lost a read escapes later repairs.** Empty job 3's `reads`, restore the
   shop and replace the rate with 2. A is 10 and B is 12, but C stays 140, with no warning.
3. **Finding all the jobs that would panic takes one pass of the history for each.** With 200,000
   good jobs, and then 2,000 that divide by a rate that's replaced with 0, asking `first_panic` and
   striking each in turn took 70 s. The repair itself took 5 ms. Should one call name them all?
4. **A history whose jobs read a large `Frozen` soon can't be saved.** One list of 50,000 prices and
   just 2,000 sales came to 578 MB of JSON, so a million sales would need about 290 GB. README.md
   recommends a Frozen, and also says to save the history before performing any action.
5. **Settling a large job's items as they come in is slow.** For one job's 20,000 items, one batch
   took 4 ms, and a call for each took 19 s.
