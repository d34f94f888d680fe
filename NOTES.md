# Notes

## Open questions
- Does "could only be kept a day late", in a refusal, let the earlier promises move to other days?
  It's taken not to: they stay on the days that they'd get alone. This only decides whether the
  message gives the earliest time or the latest.

## Rules that must always hold
1. The special is never offered a section while another train is on it, or within the margin of one.
2. The special only meets or passes a train at a loop that's long enough for each of them, and is
   never the third train at a loop.
3. Midnight hides nothing: the fast search finds just the conflicts that a plain check does.
4. An offered timing can be driven. It keeps the running times, makes every stop and water stop in
   full, leaves inside the window, and never waits longer than it may.
5. If any safe timing keeps my promises and limits, I'm offered one, and the first is the least
   disruptive of them.
6. If there's none, I'm told which regular trains are in the way, and no others are blamed.
7. I never get timings or misses for a plan in which a train, regular or special, begins or ends at
   a place with no siding. That includes a train that I've cut short.
8. Adding a siding to a plan that's already accepted never changes its answer.
9. No offer or miss breaks a promise, or waits anywhere for longer than that place allows.
10. Promises are never refused as impossible if a timing could keep them all on an empty line, less
    than 24 hours after the window opens.
11. With a train cancelled or cut short, the special keeps clear of every other train, and of all
    that the cancelled one still runs.
12. What I've cancelled never blocks a timing, and is never blamed for a miss.
13. None of the special's statements is ever taken from under a regular train.
14. I never get timings or misses for a plan that has a time with a one-digit hour.

## Other rules
- A loop has to hold both trains. A long one may not run through while a short one stands clear.
- The timetable repeats every day, so a train at 00:05 blocks the special on both sides of midnight.
  If the next day's service differs, its early trains have to be added to the plan.
- A gap of exactly the margin is enough. With a margin of 0, two trains that are at a place in the
  same minute still meet there.
- The margin applies at places too, so trains that call within it of each other count as meeting,
  and a loop's road is only free again after it.
- A terminus is a place like any other, and needs a loop to hold two trains.
- A statement of the special's that's under a regular train is refused for that, whatever else is
  wrong with its line. One that's above every `train` and `special` line is the special's.
- A missing siding is reported after every other mistake in the plan but an impossible promise. One
  train is named: the first regular one that lacks a siding, or else the special. Its beginning is
  checked before its end.
- An impossible promise is the last of a plan's mistakes, and has no line number. It's the first, in
  the heading's order, that would be refused together with those before it.
- Its refusal gives the earliest or latest time that those allow, on the days that they'd get alone.
  It's the earliest if they'd let it be kept a day late. Otherwise it's the nearer by the clock, from
  the span's end to the earliest or from the latest to its start, or the latest if they're as near.
- A mistake in the options is reported before any in the plan. What's wrong with a cancellation comes
  after all of those: first its name, then its time, and then a missing siding where it would end.
- `--from` is refused at a place with no siding, even one with a loop.
- A train that's cancelled from its very last time still gets its line in the heading. One that's
  cancelled from its first departure still stands at its first place until then.
- A regular train's time that's earlier than the one before it is on the next day. A train is
  refused if it would run for a day or more, or take no time over a section.
- Each number of minutes in a plan is less than a day.
- Lines end with LF or CR LF. A comment that has any other line break inside it is refused.
- A plan's file is refused if its size or modification time changes while it's being read.
- Within its limits, the special may wait anywhere between its first and last calls, even where
  there's no loop. Stopping adds nothing to its running times.
- Stops and water stops in a row at the same place add up. They're one call, which takes one `arrive`
  and one `depart`.
- Of two days on which a promise is as near to the wanted run, the later counts as nearest. Promises
  that can be kept on their nearest days may be over 24 hours after the window opens.
- A call that the table shows as `pass` arrives when it departs.
- A timing that breaks a promise or a limit never hides another, and a departure that can't keep them
  gives no offer and no miss. The heading still counts it.
- The heading lists every place's own limit in line order, even one that's off the route or the same
  as the general one, and with no comma in the number. Promises follow in route order, arrival first.
- Disruption is the minutes off the wanted departure plus the minutes of waiting. Regular trains are
  never moved.
- Of two timings that are equally disruptive, the one that waits less is first, and then the earlier.
- Each departure is offered at most once, with its least waiting, and runs as far as it can before it
  waits. A timing that uses the same gaps on every section as a better one is left out.
- Misses are only shown when nothing works. The nearest has the fewest minutes of overlap with
  bookings, margins included, added up over the places and sections. Of the departures whose nearest
  misses the same trains block, only the nearest is shown.
- Each departure gives one miss at most, even if other waits come as near and a different train
  blocks them.
- The graph is of the first timing, at two minutes to a column. A `+` is only for trains that are at
  a loop in the same minute. Otherwise, of two that fall on one spot, the special is drawn, or else
  the one that's later in the plan.
