# A Path for the Special

Fits an extra train between the regular ones on a single-track railway. Of every departure in a
window with every pattern of waits, it prints the least disruptive timings and a train graph. If
nothing works, it names the trains that block the nearest misses.

    stet build -o tmp/special
    tmp/special examples/wedding.plan -n 1

```text
Wedding special, against 4 regular trains with a margin of 3 minutes.
Tried 151 departures (13:00-15:30), with waits of up to 20 minutes at each place.

1. Leave at 14:12, 12 minutes late, with 25 minutes of waiting.
                arr    dep
   Ashwell      14:02  14:12  stop 10, meets 12:30 Steam
   Birch Halt   pass   14:20
   Coombe       14:26  14:32  water 6, meets 13:30 Railcar
   Dray Quarry  14:42  14:47  wait 5
   Eastleigh    14:54  15:29  stop 15, wait 20, meets 14:50 Steam
   Dray Quarry  pass   15:36
   Coombe       pass   15:45
   Birch Halt   pass   15:50
   Ashwell      15:58  16:03  stop 5

Train graph for timing 1
             14:00          14:30          15:00          15:30          16:00
Ashwell      |++++++A-------|-CCC++++++----|--------------|-------------###---------CCCC
             A      #       |   B      C   |              |            # |         C
             A       #      |   B       C  |              |           #  |         C
             |        #     |  B        C  |              |          #   |        C
Birch Halt   |.........#....|.B..........CC|..............|.........#....|......CC......
             |          #   |B             C              |        #     |     C
             |           #  B              |C             |       #      |     C
Coombe       |------------++##-------------|-CCCC---------|------#-------CCCCCC---------
             |           B  | #            |     C        |     #       C|
             |          B   |  #           |      C       |    #       C |
             |          B   |   #          |      C       |    #       C |
             |         B    |    #         |       C      |   #       C  |
Dray Quarry  |--------B-----|-----###------|--------C-----|--#-------C---|--------------
             |       B      |        #     |         C    |##      CC    |
             |      B       |         ##   |          CC  #       C      |
Eastleigh    BBBBBBB--------|-----------################++CCCCCCCC-------|--------------

#  Wedding special
A  12:30 Steam
B  13:30 Railcar
C  14:50 Steam
+  two trains at a loop. Places with a loop are ruled with dashes.
```

After 52 trains, the graph's letters repeat. Each train that shares one also has its first and last
places and times in the key, as it runs after any `--from`: `A  T53 (Birch 12:36 to Coombe 12:40)`.

`-n` is the most timings to print, which is 3 by default. `--margin` overrides the plan's margin, and
`tmp/special examples/wedding.plan --margin 20` shows what happens when nothing fits. With no file,
it reads standard input. It exits with 0 if a timing works, 1 if none does, 2 for a mistake in the
plan or the options, and 3 if it couldn't write its output. A closed pipe ends it with 141.

## The plan

Start from [examples/wedding.plan](examples/wedding.plan). Each line is one statement. Put a name
that has spaces in double quotes, and begin a comment with `#`. Everything is in whole minutes and
metres, and the line has to be listed before the trains that use it.

**Times are on the 24-hour clock,** and every hour needs two digits, so `2:00` is refused. But `02:00`
and `10:30` are always before noon, and the program can't tell if you meant later.

| Statement | Meaning |
|-|-|
| `margin 3` | The least minutes between one train leaving a piece of track and another entering it. |
| `place Coombe loop 140 siding` | The next place along the line. It holds one train, or with a loop, two that each fit it. With a siding, trains may begin and end there. Leave out whichever it doesn't have. |
| `section 6 5` | The single track to the next place, with the special's running times down (in the order listed) and up. One number serves for both. |
| `train Railcar length 40` | A regular train, whose `at` lines follow. |
| `at Coombe 13:42-13:45` | Its arrival and departure, or one time if it doesn't stop. List every place that it passes. It may turn back, and run past midnight. |
| `special Wedding length 110` | The extra train. |
| `leave 14:00 window 13:00-15:30` | When it's wanted, and the earliest and latest that it may leave. |
| `wait 20` | The longest that it may be held at any one place, on top of its stop there. |
| `wait 75 at Eastleigh` | A limit that replaces that one at every visit to a place, with or without a stop. Each place may have one, and the plain `wait` is still needed. |
| `stop Ashwell 10` | Its stops, in order. The first is for boarding, and the last ends the run. The places in between are filled in. |
| `water Coombe 6` | A water stop, in its order among the other stops. |
| `arrive 14:30-15:00` | A promise about the call that the nearest `stop` or `water` above makes. Both ends are included, and one time means exactly then. |
| `depart 15:50-16:15` | The same, for leaving that call. |

`leave`, `wait`, `stop`, `water`, `arrive` and `depart` are only for the special. They're refused
wherever the nearest `train` or `special` line above is a `train`.

Each regular train's first and last `at`, and the special's first and last places, have to be at a
place with a siding, or the plan is refused. That goes for an end of the line and a place with a
loop too. A siding does nothing else: no trains pass there, and the special can't wait in it.

**The program can't tell whether a train really goes into the siding.** Before its first time and
after its last, a train is taken to be in it, and the special may be sent past. So one that stays in
the platform between two trips has to be typed as one train, as in `at Birch 13:38-14:30`.

**The special is only kept clear of what's typed.** A plan needn't mark its end, and regular trains
aren't checked against each other, so a mistyped or unfinished timetable can go unnoticed.

## Promises

[examples/ceremony.plan](examples/ceremony.plan) has a wedding that's at the ceremony by 15:00, stays
until 15:50 and is home for dinner:

    wait 20
    wait 75 at Eastleigh
    wait 0 at "Birch Halt"
    wait 0 at "Dray Quarry"
    stop Ashwell 10
    water Coombe 6
    stop Eastleigh 15
      arrive 14:30-15:00
      depart 15:50-16:15
    stop Ashwell 5
      arrive 16:00-16:45

```text
Wedding special, against 4 regular trains with a margin of 3 minutes.
Tried 151 departures (13:00-15:30), with waits of up to 20 minutes at each place, but 0 at Birch Halt, 0 at Dray Quarry, 75 at Eastleigh.
Must arrive at Eastleigh 14:30-15:00.
Must depart from Eastleigh 15:50-16:15.
Must arrive at Ashwell 16:00-16:45.

1. Leave at 14:12, 12 minutes late, with 61 minutes of waiting.
```

Offers and misses both keep every promise and limit. Standing longer to keep a promise is waiting
like any other, so it needs a limit that allows it, and can't be done at the first call or the last.
A span may cross midnight, but a day late won't do. If the promises couldn't be kept even on an empty
line, the plan is refused. Without its `wait 75`, this one gets:

    special: Wedding special can't depart from Eastleigh 15:50-16:15, even with no other trains: the latest is 15:35

Each promise is put on the day that's nearest to a run that leaves as wanted and never waits. If they
can't all be kept on those days, they take the days of the earliest timing that keeps them all by the
clock. That timing has to keep the last less than 24 hours after the window opens. Either way, a
promise's whole span is for one day, and regular trains never affect which.

## Cancelling a train

To see what you'd gain without one regular train, give its exact name to `--cancel`. It's then
neither counted nor drawn. Add `--from` to cancel just the rest of its run:

    tmp/special examples/wedding.plan --cancel "13:30 Railcar"
    tmp/special examples/wedding.plan --cancel "13:30 Railcar" --from 13:54

The heading then ends with one of these:

    Supposing that 13:30 Railcar is cancelled.
    Supposing that 13:30 Railcar ends at Dray Quarry at 13:54.

The time is the last on one of its `at` lines, whether it stops there or not. The train runs as
booked up to that call, stays until that time, and then blocks nothing beyond the margin. Its very
last time cancels nothing. Like any train, **it can only end at a place with a siding**, so
`--from 13:45` is refused:

    special: 13:30 Railcar ends at Coombe, which has no siding: cancel it from another departure, or add 'siding' to the place

So is a name that no regular train has, or that several have, and a time that isn't one of its
departures. The whole plan is checked first, as it's written. Both options work with `-n` and
`--margin`, and if one is repeated, the last counts.

## How sure it is

The proofs are about the plan as it was read, and the answer before it's put into words. Reading and
printing are only tested. **The timetable is taken to repeat every day,** so if the next day's early
trains differ, add them to the plan.

The rules below are proved for every plan that gets an answer, and across midnight too. With
`--cancel`, they're about the trains and calls that are left. src/rules.stet says exactly what's
safe and what can be driven.

- **Offers are safe.** The special is never in a section with another train, or within the margin of
  one. It's only beside a train at a loop that holds each of them, and never beside two
  (src/harms.stet). With a margin of 0, one may enter a section just as the other leaves.
- **Offers can be driven.** Each leaves inside the window, and goes from each place to a neighbor at
  the line's running time for that direction. It makes each stop and water stop in full, keeps every
  promise, waits no longer than each place allows, and never waits at its first or last call. So
  does each miss.
- **Promises that can be kept aren't called impossible.** That's so if a timing on an empty line keeps
  them all by the clock, less than 24 hours after the window opens. It's also so if one keeps them on
  the days that they're first put on, and then they stay on those.
- **The best timing isn't lost.** If any timing is safe and can be driven, there's an offer, and no
  such timing is less disruptive than the first. Disruption is the minutes off the wanted departure
  plus the minutes of waiting. The report has an entry for each offer and no other, and they're
  worked out with the margin from `--margin`, if that's given.
- **No train is lost once it's been read.** The special is checked against every call and run that
  the regular trains make, and against nothing else.
- **No train vanishes.** Each regular train, and the special, begins and ends at a place with a
  siding. So does one that's cut short.
- **A cancellation takes just what it names.** Every other train keeps all its calls and runs, and
  so does the named one up to the `--from` departure. The rest of it is gone, so it can't block a
  timing or be blamed for a miss.
- **The fast code sees what a plain check does.** It finds a conflict just when a timing breaks a
  rule about margins, short loops or full loops. It adds up the same overlap as going through the
  bookings minute by minute.
- **A miss blames the right trains.** If nothing works, there's at least one miss. The report makes
  a line for each of its conflicts, with the rule that's broken, and for nothing else.
- **The misses are the nearest, by the program's count of overlap.** No timing that can be driven
  overlaps less than the first miss, and no two misses are blocked by the same set of trains. For
  each departure, just one of its nearest patterns of waits is considered. That's only left out if
  the same trains block a miss that's as near, or the list is full of misses that are as near. Which
  minutes are blocked is proved, but how many times each counts in the overlap is only tested.

Checked on every run: each timing goes through a separate check before it's offered, and each miss
has to have a train in its way. If either failed, the program would stop and print no timings.

Only tested:
- Reading the plan's words, names and times, passing on each `at` line, adding up the stops and
  placing the window. So are which call a promise is about, and which day it's for.
- That a plan is refused for a one-digit hour, or for a statement of the special's under a regular
  train. Only the steps that read one time and one line are proved to keep those rules.
- That impossible promises always get their refusal, and which promise and time it names.
- That a plan with all the sidings it needs isn't refused, and which train a refusal names.
- Reading `--cancel` and `--from` and passing them on, that a good cancellation isn't refused, and
  which refusal a bad one gets.
- That more sidings never change an answer. The compiler also keeps them from all code but the
  reader's.
- The words, names and times that are printed, the order of the entries, the graph and the exit
  code.
- That the program always finishes, and doesn't stop on a failed check or an overflow.
- Which other timings are offered after the first, and which of a miss's patterns is shown when
  several overlap as little.

For those, the search is compared with a model that tries every timing, on small generated plans
that are mostly around midnight. The reader and the whole report are compared with a plain version,
on generated plans up to the size of a gala day. That version is in src/plain, and compares a timing
with every call of every train.

Each module has its own claims, and src/proofs has the longer reasons for them.

## Speed

A gala day's plan, with 12 to 40 places and 30 to 240 trains, takes about 0.4 ms and 1 MB. Half of
that time goes on starting the program and fetching the file. The time hardly depends on the longest
wait, unless nothing works and the waits may be nearly three hours or more, which takes about 5 ms
on the largest of those lines. Misses that have promises to keep take as long, and about 10 ms if
the waits are that long too. To time 200 plans that have no promises:

    python3 bench/load.py tmp/load
    time sh -c 'while read run; do tmp/special $run; done < tmp/load/runs > /dev/null'

The bookings are kept in blocks of 32 (src/track.stet), so that an interval is compared with a block
at a time, in 16-bit vector lanes. Workable timings are found by jumping past the bookings that are
in the way (src/gaps.stet). If there are none, the least overlap is worked out for every minute of
the day at once (src/sheet.stet). Promises and long waits need a slower search (src/miss_search.stet).
src/main.counts is a profile that makes the build about 2% faster. After a large change, take it
again as bench/profile.sh says, or delete it.
