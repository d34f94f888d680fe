# A Path for the Special

This command helps a planner fit an extra train, the *special*, between the regular ones on a
single-track railway. You describe the line, the day's timetable and the special in a text file,
called the *plan*. The program considers every departure in your window with every pattern of waits,
and offers the safe timings that have the least *disruption*. That's the minutes by which the special
leaves early or late, plus the minutes that it waits on the way. Regular trains are never moved.

To build it, and see the best timing for an example plan with its train graph, run:

    stet build -o tmp/special
    tmp/special examples/wedding.plan -n 1

```text
Wedding special, against 4 regular trains with a margin of 3 minutes.
Tried 151 departures (13:00-15:30), with waits of up to 20 minutes at each place.

1. Leave at 14:12, 12 minutes late, with 25 minutes of waiting.
                arr    dep
   Ashwell      14:02  14:12  stop 10, meets 12:30 Steam
   Birch Halt   pass   14:20
   Coombe       14:26  14:32  water 6, meets 13:30 Railcar
   Dray Quarry  14:42  14:47  wait 5
   Eastleigh    14:54  15:29  stop 15, wait 20, meets 14:50 Steam
   Dray Quarry  pass   15:36
   Coombe       pass   15:45
   Birch Halt   pass   15:50
   Ashwell      15:58  16:03  stop 5

Train graph for timing 1
             14:00          14:30          15:00          15:30          16:00
Ashwell      |++++++A-------|-CCC++++++----|--------------|-------------###---------CCCC
             A      #       |   B      C   |              |            # |         C
             A       #      |   B       C  |              |           #  |         C
             |        #     |  B        C  |              |          #   |        C
Birch Halt   |.........#....|.B..........CC|..............|.........#....|......CC......
             |          #   |B             C              |        #     |     C
             |           #  B              |C             |       #      |     C
Coombe       |------------++##-------------|-CCCC---------|------#-------CCCCCC---------
             |           B  | #            |     C        |     #       C|
             |          B   |  #           |      C       |    #       C |
             |          B   |   #          |      C       |    #       C |
             |         B    |    #         |       C      |   #       C  |
Dray Quarry  |--------B-----|-----###------|--------C-----|--#-------C---|--------------
             |       B      |        #     |         C    |##      CC    |
             |      B       |         ##   |          CC  #       C      |
Eastleigh    BBBBBBB--------|-----------################++CCCCCCCC-------|--------------

#  Wedding special
A  12:30 Steam
B  13:30 Railcar
C  14:50 Steam
+  two trains at a loop. Places with a loop are ruled with dashes.
```

After 52 trains, the graph's letters repeat. Each train that shares one also has its first and last
places and times in the key, as it runs after any `--from`: `A  T53 (Birch 12:36 to Coombe 12:40)`.

Each row of the table is a *call*: one visit by a train to a place, whether it stops there or not.

If no timing is safe, the program shows the nearest *misses* instead. A miss is a timing that the
special could run if the trains that it names weren't in the way. The nearest has the least
*overlap*, which is the minutes for which it needs track that those trains or their margins hold.
With a margin of 20 minutes in place of the plan's own, nothing fits:

    tmp/special examples/wedding.plan --margin 20 -n 1

```text
Wedding special, against 4 regular trains with a margin of 20 minutes.
Tried 151 departures (13:00-15:30), with waits of up to 20 minutes at each place.

No timing works. These are the nearest misses, and none of them is safe to run.

1. Leave at 15:30, 90 minutes late, wait 6 at Birch Halt, wait 20 at Coombe. It overlaps by 5 minutes, and is blocked by:
   14:50 Steam, Dray Quarry to Coombe 15:52-16:01 (special 16:16-16:26)
```

`-n` is the most timings to print, which is 3 by default. If you name no file, the plan is read from
standard input. The program exits with 0 if a timing works, 1 if none does, 2 for a mistake in the
plan or the options, and 3 if it couldn't write its output. A closed pipe ends it with 141.

## The plan

Start from [examples/wedding.plan](examples/wedding.plan). Each line is one statement. Put a name
that has spaces in double quotes, and begin a comment with `#`. Everything is in whole minutes and
metres, and the line has to be listed before the trains that use it.

**Times are on the 24-hour clock,** and every hour needs two digits, so `2:00` is refused. But `02:00`
and `10:30` are always before noon, and the program can't tell if you meant later.

| Statement | Meaning |
|-|-|
| `margin 3` | The least minutes between one train leaving a piece of track and another entering it. |
| `place Coombe loop 140 siding` | The next place along the line. It holds one train, or with a loop, two that each fit it. With a siding, trains may begin and end there. Leave out whichever it doesn't have. |
| `section 6 5` | The single track to the next place, with the special's running times down (in the order listed) and up. One number serves for both. |
| `train Railcar length 40` | A regular train, whose `at` lines follow. |
| `at Coombe 13:42-13:45` | Its arrival and departure, or one time if it doesn't stop. List every place that it passes. It may turn back, and run past midnight. |
| `special Wedding length 110` | The extra train. |
| `leave 14:00 window 13:00-15:30` | When it's wanted, and the earliest and latest that it may leave. |
| `wait 20` | The longest that it may be held at any one place, on top of its stop there. |
| `wait 75 at Eastleigh` | A limit that replaces that one at every visit to a place, with or without a stop. Each place may have one, and the plain `wait` is still needed. |
| `stop Ashwell 10` | Its stops, in order. The first is for boarding, and the last ends the run. The places in between are filled in. |
| `water Coombe 6` | A water stop, in its order among the other stops. |
| `arrive 14:30-15:00` | A promise about the call that the nearest `stop` or `water` above makes. Both ends are included, and one time means exactly then. |
| `depart 15:50-16:15` | The same, for leaving that call. |

`leave`, `wait`, `stop`, `water`, `arrive` and `depart` are only for the special. They're refused
wherever the nearest `train` or `special` line above is a `train`.

Each regular train's first and last `at`, and the special's first and last places, have to be at a
place with a siding, or the plan is refused. That goes for an end of the line and a place with a
loop too. A siding does nothing else: no trains pass there, and the special can't wait in it.

**The program can't tell whether a train really goes into the siding.** Before its first time and
after its last, a train is taken to be in it, and the special may be sent past. So one that stays in
the platform between two trips has to be typed as one train, as in `at Birch 13:38-14:30`.

**The special is only kept clear of what's typed.** A plan needn't mark its end, and regular trains
aren't checked against each other, so a mistyped or unfinished timetable can go unnoticed.

**The timetable is taken to repeat every day,** so a train at 00:05 is in the way at both ends of the
day. If the next day's early trains differ, add them to the plan.

## Promises

A *promise* is a time, or a range of times, at which the special has to arrive or depart.
[examples/ceremony.plan](examples/ceremony.plan) has a wedding that's at the ceremony by 15:00, stays
until 15:50 and is home for dinner:

    wait 20
    wait 75 at Eastleigh
    wait 0 at "Birch Halt"
    wait 0 at "Dray Quarry"
    stop Ashwell 10
    water Coombe 6
    stop Eastleigh 15
      arrive 14:30-15:00
      depart 15:50-16:15
    stop Ashwell 5
      arrive 16:00-16:45

Its answer begins with the limits and the promises:

    tmp/special examples/ceremony.plan -n 1

```text
Wedding special, against 4 regular trains with a margin of 3 minutes.
Tried 151 departures (13:00-15:30), with waits of up to 20 minutes at each place, but 0 at Birch Halt, 0 at Dray Quarry, 75 at Eastleigh.
Must arrive at Eastleigh 14:30-15:00.
Must depart from Eastleigh 15:50-16:15.
Must arrive at Ashwell 16:00-16:45.

1. Leave at 14:12, 12 minutes late, with 61 minutes of waiting.
```

Offers and misses both keep every promise and limit. Standing longer to keep a promise is waiting
like any other, so it needs a limit that allows it, and can't be done at the first call or the last.
A promise may cross midnight, but a day late won't do. If the promises couldn't be kept even on an
empty line, the plan is refused, as this one is without its `wait 75`:

    grep -v 'wait 75' examples/ceremony.plan | tmp/special

```text
special: Wedding special can't depart from Eastleigh 15:50-16:15, even with no other trains: the latest is 15:35
```

Each promise is put on the day that's nearest to a run that leaves as wanted and never waits. If they
can't all be kept on those days, they take the days of the earliest timing that keeps them all by the
clock. That timing has to keep the last less than 24 hours after the window opens. Either way, a
promise's whole range is for one day, and regular trains never affect which.

## Cancelling a train

To see what you'd gain without one regular train, give its exact name to `--cancel`. It's then
neither counted nor drawn. Add `--from` to cancel just the rest of its run:

    tmp/special examples/wedding.plan --cancel "13:30 Railcar"
    tmp/special examples/wedding.plan --cancel "13:30 Railcar" --from 13:54

The heading then ends with one of these:

```text
Supposing that 13:30 Railcar is cancelled.
Supposing that 13:30 Railcar ends at Dray Quarry at 13:54.
```

The time is the last on one of its `at` lines, whether it stops there or not. The train runs as
booked up to that call, stays until that time, and then blocks nothing beyond the margin. Its very
last time cancels nothing. Like any train, **it can only end at a place with a siding**, and a loop
won't do:

    tmp/special examples/wedding.plan --cancel "13:30 Railcar" --from 13:45

```text
special: 13:30 Railcar ends at Coombe, which has no siding: cancel it from another departure, or add 'siding' to the place
```

The program also refuses a name that no regular train has, or that several have, and a time that isn't
one of that train's departures. The whole plan is checked first, as it's written. Both options work
with `-n` and `--margin`, and if one is repeated, the last counts.

## How sure it is

These things are proved for every plan that gets an answer, across midnight too. They're about the
plan as it was read, and the answer before it's put into words.

- **Offers are safe.** The special is never in a section with another train, or within the margin of
  one. It's only beside a train at a loop that holds each of them, and never beside two.
- **Offers and misses can be driven.** They keep the window, the running times, the stops, the
  promises and the limits on waiting.
- **The best timing isn't lost.** If any safe timing can be driven, there's an offer, and none is less
  disruptive than the first.
- **A miss blames just the trains that are in its way.** No timing that can be driven is nearer than
  the first miss, by the program's count of overlap, and no two misses blame the same set of trains.
- **Promises aren't called impossible** if a timing could keep them all on an empty line, less than 24
  hours after the window opens.
- **No train vanishes.** Each begins and ends at a siding, and the special is checked against all of
  its run. A cancellation takes away just what it names.

The rest is only tested, mostly against slower and simpler versions of the program:

- The plan and the options are read correctly, and each promise is put on the right day.
- A good plan or cancellation is accepted, and a bad one gets the right refusal. Extra sidings never
  change an answer.
- The words, the times, the order of the entries, the graph and the exit code are right.
- The right timings are offered after the first, each blocked minute counts the right number of times
  in an overlap, and the right waits are shown if a miss has several that are as near.
- The program always finishes, and doesn't crash.

On every run, a separate check also confirms that each offer is safe, and that each miss has a train
in its way. If that failed, the program would stop and print no timings.

## Speed

A gala day's plan, with 12 to 40 places and 30 to 240 trains, takes about 0.4 ms and 1 MB. Half of
that time goes on starting the program and fetching the file. The time hardly depends on the longest
wait, unless nothing works and the waits may be nearly three hours or more, which takes about 5 ms
on the largest of those lines. Misses that have promises to keep take as long, and about 10 ms if
the waits are that long too. To time 200 plans that have no promises:

    python3 bench/load.py tmp/load
    time sh -c 'while read run; do tmp/special $run; done < tmp/load/runs > /dev/null'

src/main.counts is a profile that makes the program about 2% faster. After a large change, take it
again as bench/profile.sh says, or delete it.

## A map of src/

A plan goes through these modules, from top to bottom.

| Modules | What they do |
|-|-|
| main, input | They read the options and fetch the plan's text. |
| plan_file, fields, call_lines | They read the statements. `Draft.into_plan` has the later refusals in order. |
| sidings, days, cancellations | They check the trains' ends, choose each promise's day and cancel a train. |
| railway, timetable, track, timing, clock | They hold the plan and its timings. A track has blocks of 32 stays, for 16-bit vector lanes. |
| bookings, crowds, spans, course | They work out when each piece of track on the special's route is taken. |
| advice | It asks for offers, and for misses if there are none. |
| gaps | This is the search for offers, which jumps past the bookings that are in the way. |
| miss_search, sheet | This is the search for misses. A sheet takes the whole day at once, but promises and long waits need a slower way. |
| misses, trails, bit_sets | They find which trains block each miss, and keep the nearest. |
| conflicts | This check has the last word on what's offered, so keep it apart from both searches. |
| report, promises, graph, page | They put the answer into words. |

Only claims use rules, harms and overlaps. They say exactly what's safe, what can be driven and what's
nearest. Each module has its own claims, and src/proofs has the longer reasons for them.

A subject's tests are in the .tests file of that name, and promises.tests covers days too. The helpers
that they share are in samples.tests, which makes plans, answers.tests, which answers them, and
main.tests, which runs the command. They compare the program with model.tests, which tries every
timing of a small plan, and with [src/plain](src/plain/README.md), a slow version of the whole program.
To check a change, run:

    stet prove --thorough
    stet test --thorough --scripts
