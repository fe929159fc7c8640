# Notes

## Open questions about the spec
None.

## Rules that must always hold
Rules 1 to 4 hold of a taking back as they do of a repair, with the report's jobs as the amended ones.

1. After a repair, the state is what a full replay of the amended history would give.
2. The corrections take my present state to that state, and touch nothing else.
3. A job that I didn't amend is rerun only if a value that it read turns out different.
4. I'm told whenever a repair changes the outside actions that a job calls for.
5. Only running a new job issues an outside action, and no call forgets one that was issued.
6. A repair, a taking back or a batch of settlements that is rejected changes nothing.
7. Carrying out a job's outstanding and still waived items would leave standing exactly what it
   calls for. I'm never asked both to undo and to perform the same action for it.
8. Only a run, or a settlement of undone or performed, changes what stands. No settlement is ever
   lost or altered, and a resent batch never counts twice.
9. Settling runs no job, and leaves the state alone.
10. Making a repair and taking it back leaves the history exactly as it was.
11. Taking back never revives a waiver for a job that people have acted on since the repair.
12. An id that I was given means the same job after any save and restore that succeeds, within the
    limits in README.md on lost last entries and entries that have no id.
13. Every undamaged history and report that any version saved loads, and the history repairs as it
    did before it was saved.
14. A history that's saved in parts, as README.md shows, restores just as if it had been saved
    whole, across any upgrade.

## Other rules
- Ids count from 0 and never change. A struck job keeps its place, and replacing it brings it back.
- A replacement is always run, even if it equals the job that it replaces.
- A repair can't insert a job in the past, or change the starting state.
- Finding a key absent counts as a read. Writing a key, or reading one's own write, doesn't.
- An action counts as having happened once `run` has handed it out.
- A job's actions are compared as a list. A change in their order alone gets a notice, which adds no
  item but ends the job's waivers like any other. A job that is rerun and calls for the same list
  gets no notice, though it's still listed as rerun.
- A job that refuses on its rerun is rolled back, and the repair goes on. A job that refused stays
  in the history, since a repair may let it through.
- A panic never counts as a refusal. A repair can't go through until each job that would panic in it
  is amended too, or no longer reads what makes it panic.
- A saved entry that lacks its list of reads, writes or actions doesn't load, with any reader.
- Among equal actions, an undo takes away the oldest that stands. Among equal items, a waiver takes
  the first off the list.
- References are compared exactly, and may be empty. One stays used after its waiver has ended.
- A job outside the report that taking back reruns has the stale read as its cause.
- Taking back goes by a job's inputs and results alone. Settling it doesn't count as a change, and
  nor do later repairs that left it the same again.
