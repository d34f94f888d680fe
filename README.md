# A Path for the Special

Fits an extra train between the regular ones on a single-track railway. Of every departure in a
window with every pattern of waits, it prints the least disruptive timings and a train graph. If
nothing works, it names the trains that block the nearest misses.

    stet build -o tmp/special
    tmp/special examples/wedding.plan -n 1

```text
Wedding special, against 4 regular trains with a margin of 3 minutes.
Tried 151 departures (13:00-15:30), with waits of up to 20 minutes at each place.

1. Leave at 14:12, 12 minutes late, with 25 minutes of waiting.
                arr    dep
   Ashwell      14:02  14:12  stop 10, meets 12:30 Steam
   Birch Halt   pass   14:20
   Coombe       14:26  14:32  water 6, meets 13:30 Railcar
   Dray Quarry  14:42  14:47  wait 5
   Eastleigh    14:54  15:29  stop 15, wait 20, meets 14:50 Steam
   Dray Quarry  pass   15:36
   Coombe       pass   15:45
   Birch Halt   pass   15:50
   Ashwell      15:58  16:03  stop 5

Train graph for timing 1
             14:00          14:30          15:00          15:30          16:00
Ashwell      |++++++A-------|-CCC++++++----|--------------|-------------###---------CCCC
             A      #       |   B      C   |              |            # |         C
             A       #      |   B       C  |              |           #  |         C
             |        #     |  B        C  |              |          #   |        C
Birch Halt   |.........#....|.B..........CC|..............|.........#....|......CC......
             |          #   |B             C              |        #     |     C
             |           #  B              |C             |       #      |     C
Coombe       |------------++##-------------|-CCCC---------|------#-------CCCCCC---------
             |           B  | #            |     C        |     #       C|
             |          B   |  #           |      C       |    #       C |
             |          B   |   #          |      C       |    #       C |
             |         B    |    #         |       C      |   #       C  |
Dray Quarry  |--------B-----|-----###------|--------C-----|--#-------C---|--------------
             |       B      |        #     |         C    |##      CC    |
             |      B       |         ##   |          CC  #       C      |
Eastleigh    BBBBBBB--------|-----------################++CCCCCCCC-------|--------------

#  Wedding special
A  12:30 Steam
B  13:30 Railcar
C  14:50 Steam
+  two trains at a loop. Places with a loop are ruled with dashes.
```

`-n` is the most timings to print, which is 3 by default. `--margin` overrides the plan's margin, and
`tmp/special examples/wedding.plan --margin 20` shows what happens when nothing fits. With no file,
it reads standard input. It exits with 0 if a timing works, 1 if none does, 2 for a mistake in the
plan or the options, and 3 if it couldn't write its output.

## The plan

Start from [examples/wedding.plan](examples/wedding.plan). Each line is one statement. Put a name
that has spaces in double quotes, and begin a comment with `#`. Everything is in whole minutes and
metres, and the line has to be listed before the trains that use it.

| Statement | Meaning |
|-|-|
| `margin 3` | The least minutes between one train leaving a piece of track and another entering it. |
| `place Coombe loop 140` | The next place along the line. It holds one train, or with a loop, two that each fit it. |
| `section 6 5` | The single track to the next place, with the special's running times down (in the order listed) and up. One number serves for both. |
| `train Railcar length 40` | A regular train, whose `at` lines follow. |
| `at Coombe 13:42-13:45` | Its arrival and departure, or one time if it doesn't stop. List every place that it passes. It may turn back, and run past midnight. |
| `special Wedding length 110` | The extra train. |
| `leave 14:00 window 13:00-15:30` | When it's wanted, and the earliest and latest that it may leave. |
| `wait 20` | The longest that it may be held at any one place, on top of its stop there. |
| `stop Ashwell 10` | Its stops, in order. The first is for boarding, and the last ends the run. The places in between are filled in. |
| `water Coombe 6` | A water stop, in its order among the other stops. |

## How sure it is

A plan is read into a list of the regular trains' stays on each section and at each place. Proved,
for the plan in that form:
- The check lists exactly the stays that share a section with a timing or come within the margin of
  it, that meet it anywhere but at a loop which holds each train, or that make three with it at a
  loop. That includes conflicts across midnight. src/rules.stet has the rule.
- A timing that passes that check is never in a section at the same time as another train. With a
  margin of 0, one may enter just as the other leaves.
- Every offered timing leaves inside the window, keeps its route's running times, makes each stop
  and water stop in full, and waits no longer than it may.
- The vector code that counts one interval's overlap with the bookings gets the same as a
  minute-by-minute count does. The overlap of a whole miss is built on that, but is only tested.

Checked on every run: each timing goes through the check before it's offered. If the search and the
check disagreed about it, the program would stop and print no timings.

Only tested:
- That a workable timing is found whenever there is one, that the first is the least disruptive,
  and that the first miss is the nearest. On small generated plans, mostly around midnight, the
  search is compared with a model that tries every timing. That covers making the bookings too.
- Reading the plan, storing its stays and filling in the route, leaving out timings that are alike,
  the reason that's given for a conflict, and all that's printed. That includes the graph, and that
  each miss is printed with the check's list of trains.
- That the whole report is the same as a plain version's, on generated plans up to the size of a
  gala day. That version is in src/plain, and compares a timing with every call of every train.

## Speed

A gala day's plan, with 12 to 40 places and 30 to 240 trains, takes about 0.4 ms and 1 MB. Half of
that time goes on starting the program and fetching the file. The time hardly depends on the longest
wait, unless nothing works and the waits may be nearly three hours or more, which takes about 5 ms
on the largest of those lines. To time 200 such plans:

    python3 bench/load.py tmp/load
    time sh -c 'while read run; do tmp/special $run; done < tmp/load/runs > /dev/null'

The bookings are kept in blocks of 32 (src/track.stet), so that an interval is compared with a block
at a time, in 16-bit vector lanes. Workable timings are found by jumping past the bookings that are
in the way (src/gaps.stet). If there are none, the least overlap is worked out for every minute of
the day at once (src/sheet.stet). src/main.counts is a profile that makes the build about 2% faster.
After a large change, take it again with `stet build --profile`, or delete it.
