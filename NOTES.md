# Notes

## Open questions about the spec
None.

## Rules that must always hold
1. After a repair, the state is what a full replay of the amended history would give.
2. The corrections take my present state to that state, and touch nothing else.
3. A job that I didn't amend is rerun only if a value that it read turns out different.
4. I'm told whenever a repair changes the outside actions that a job calls for.
5. A repair never issues an outside action, and never forgets one that was issued.
6. A repair that is rejected changes nothing.
7. An id that I was given means the same job after any save and restore that succeeds, within the
   two limits in README.md.
8. Every undamaged history and report that was saved before still loads, and the history repairs as
   it did.
9. Carrying out a job's outstanding and still waived items would leave standing exactly what it
   calls for. I'm never asked both to undo and to perform the same action for it.
10. Only a run, or a settlement of undone or performed, changes what stands. No settlement is ever
    lost or altered.
11. Settling runs no job, issues no action and leaves the state alone. A rejected batch changes
    nothing, and a resent batch never counts twice.
12. Making a repair and taking it back leaves the history exactly as it was.
13. Taking back issues no action, and if it's rejected it changes nothing. Rules 1 to 5 hold of it
    as of a repair, with the report's jobs as the amended ones.
14. A history that's saved in parts, as README.md shows, restores just as if it had been saved
    whole, across any upgrade.
15. Taking back never revives a waiver for a job that people have acted on since the repair.

## Other rules
- Ids count from 0 and never change. A struck job keeps its place, and replacing it brings it back.
- A replacement is always run, even if it equals the job that it replaces. That is how to redo a job
  after its code has been mended.
- A repair can't insert a job in the past, or change the starting state.
- Finding a key absent counts as a read. Writing a key, or reading one's own write, doesn't.
- An action counts as having happened once `run` has handed it out.
- A job's actions are compared as a list, so a change in their order alone gets a notice.
- An action is affected when a repair changes the list of actions that its job calls for. A job that
  is rerun and calls for the same list gets no notice, though it's still listed as rerun.
- An action that the amended history calls for, but that never happened, is reported to a person,
  and never issued.
- A job that refuses on its rerun is rolled back, and the repair goes on. A job that refused stays
  in the history, since a repair may let it through.
- A later notice for a job is measured from its previous one, so nobody is asked twice for one
  refund. If a sale is struck out and then brought back, `newly_due` has its charge, as if someone
  had refunded it. Only the outstanding list goes by what people really did.
- A panic never counts as a refusal. A repair can't go through until each job that would panic in it
  is amended too, or no longer reads what makes it panic.
- A saved write that has lost its `value` loads as a removal, unless a later job read it.
- Among equal actions, an undo takes away the oldest that stands. Among equal items, a waiver takes
  the first off the list.
- A notice for a change of order alone adds no item, but it ends the job's waivers like any other,
  so the waived items come back.
- References are compared exactly, and may be empty. One stays used after its waiver has ended.
- A restore rejects a saved settlement that has another job's id.
- Settling takes no longer among a million jobs than among ten.
- A job outside the report that taking back reruns has the stale read as its cause.
- Taking back goes by a job's inputs and results alone. Settling it doesn't count as a change, and
  nor do later repairs that left it the same again.
- A report from another history is accepted if its jobs match. It brings back no waiver for a job
  whose settlements don't start with those in the report.
