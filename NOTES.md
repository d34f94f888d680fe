# Notes

## Open questions
- **Does a loop have to hold both trains?** SPEC.md says "long enough to hold them", so both have
  to fit. Some railways let a long train run through while a short one stands clear. That's refused.
- **Which day does a train at 00:05 belong to?** The timetable is taken to repeat every day, so
  that train blocks the special on both sides of midnight. If the next day's service differs, its
  early trains have to be added to the plan.
- **What is "least disruptive"?** Regular trains are never moved, so it's the wedding's loss: the
  minutes between the departure and the wanted one, plus the minutes of extra waiting.

## Rules that must always hold
1. The special is never offered a section while another train is on it, or within the margin of one.
2. The special only meets or passes a train at a loop that's long enough for each of them, and is
   never the third train at a loop.
3. Midnight hides nothing: the fast search finds just the conflicts that a plain check does.
4. An offered timing can be driven. It keeps the running times, makes every stop and water stop in
   full, leaves inside the window, and never waits longer than it may.
5. If there's a workable timing, I'm offered one, and the first is the least disruptive of all.
6. If there's none, I'm told which regular trains are in the way, and no others are blamed.
