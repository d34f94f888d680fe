# Notes

## Open questions
There are none.

## Rules that must always hold
1. The special is never offered a section while another train is on it, or within the margin of one.
2. The special only meets or passes a train at a loop that's long enough for each of them, even if
   the longer one doesn't stop. It's never the third train at a loop.
3. Midnight hides nothing: the program finds just the conflicts that a plain check does.
4. Every offer and every miss can be driven. It leaves inside the window, keeps the running times and
   every promise, makes every stop and water stop in full, and never waits longer than a place allows.
5. If any safe timing can be driven, I'm offered one, and the first is the least disruptive of them.
6. If there's none, I'm told which regular trains are in the way, and no others are blamed.
7. I never get timings or misses for a plan in which a train, regular or special, begins or ends at
   a place with no siding. That includes a train that I've cut short.
8. Adding a siding to a plan that's already accepted never changes its answer.
9. Promises are never refused as impossible if a timing could keep them all on an empty line, less
   than 24 hours after the window opens.
10. What I've cancelled never blocks a timing, and is never blamed for a miss. The special keeps
    clear of every other train, and of all that the cancelled one still runs.
11. None of the special's statements is ever taken from under a regular train.
12. I never get timings or misses for a plan that has a time with a one-digit hour.

## Other rules

### Reading a plan
- Lines end with LF or CR LF. A comment that has any other line break inside it is refused.
- A plan's file is refused if its size or modification time changes while it's being read.
- Each number of minutes in a plan is less than a day.
- A regular train's time that's earlier than the one before it is on the next day. A train is
  refused if it would run for a day or more, or take no time over a section.
- A statement of the special's that's above every `train` and `special` line is the special's.
- Stops and water stops in a row at the same place add up. They're one call, which takes one `arrive`
  and one `depart`.
- Of two days on which a promise is as near to the wanted run, the later counts as nearest. Promises
  that can be kept on their nearest days may be over 24 hours after the window opens.

### Which mistake is reported
- A mistake in the options comes first, then one in the plan, and then one in the cancellation. The
  last of the plan's are a missing siding and then an impossible promise.
- A statement of the special's that's under a regular train is refused for that, whatever else is
  wrong with its line.
- For a missing siding, one train is named: the first regular one that lacks a siding, or else the
  special. Its beginning is checked before its end.
- An impossible promise has no line number. The one that's named is the first, in the heading's order,
  that would be refused together with those before it.
- Its refusal gives the earliest or latest time that the earlier promises allow. It's the earliest if
  they'd let it be kept a day late. Otherwise it's the nearer by the clock, from the promise's end to
  the earliest or from the latest to its start, or the latest if they're as near. For all of this,
  "a day late" included, the earlier promises stay on the days that they'd get alone.
- A cancellation's name is checked first, then its time, and then the siding where it would end.

### Timings
- A gap of exactly the margin is enough. With a margin of 0, one train may enter a section just as
  another leaves, but two that are at a place in the same minute still meet there.
- The margin applies at places too, so trains that call within it of each other count as meeting,
  and a loop's road is only free again after it.
- A terminus is a place like any other, and needs a loop to hold two trains.
- Within its limits, the special may wait even where there's no loop. Stopping adds nothing to its
  running times.
- Of two timings that are equally disruptive, the one that waits less is first, and then the earlier.
- Each departure is offered at most once, with its least waiting, and runs as far as it can before it
  waits. A timing that uses the same gaps on every section as a better one is left out, unless the
  better one breaks a promise or a limit.
- A miss's overlap is added up over the places and sections, with the margins included.
- Each departure gives one miss at most, even if other waits come as near and a different train
  blocks them. Of the departures whose misses the same trains block, only the nearest is shown.

### The report
- The heading counts every departure in the window, even one that can't keep the promises.
- It lists every place's own limit in line order, even one that's off the route or the same as the
  general one, and with no comma in the number. Promises follow in route order, arrival first.
- A train that's cancelled from its very last time gets its line in the heading too.
- A call that the table shows as `pass` arrives when it departs.
- The graph is of the first timing, at two minutes to a column. A `+` is only for trains that are at
  a loop in the same minute. Otherwise, of two that fall on one spot, the special is drawn, or else
  the one that's later in the plan.
