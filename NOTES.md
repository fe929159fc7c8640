# Notes

## Open questions about the spec
- **When is an outside action "affected"?** Taken as: when a repair changes the list of actions that
  its job calls for. If a job is rerun and calls for exactly the same actions, nobody is alerted,
  though the job is still listed as rerun.
- **What about an action that the amended history calls for, but that never happened?** The spec
  only speaks of those that did. It is reported to a person too, and never issued.
- **What if a job refuses when it is rerun, say for lack of funds?** Taken as: it is rolled back, as
  it would be in a full replay, and the repair goes on. For the same reason a job that refused is
  kept in the history, since a repair may let it through.

## Rules that must always hold
1. After a repair, the state is what a full replay of the amended history would give.
2. The corrections take my present state to that state, and touch nothing else.
3. A job that I didn't amend is rerun only if a value that it read turns out different.
4. I'm told whenever a repair changes the outside actions that a job calls for.
5. A repair never issues an outside action, and never forgets one that was issued.
6. A repair that is rejected changes nothing.
