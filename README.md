# A Path for the Special

Fits an extra train between the regular ones on a single-track railway. It tries every departure in
a window with every pattern of waits, and prints the least disruptive timings and a train graph. If
nothing works, it names the trains that block the nearest misses.

    stet build -o tmp/special
    tmp/special examples/wedding.plan -n 1

```text
Wedding special, against 4 regular trains with a margin of 3 minutes.
Tried 151 departures (13:00-15:30), with waits of up to 20 minutes at each place.

1. Leave at 14:12, 12 minutes late, with 25 minutes of waiting.
                arr    dep
   Ashwell      14:02  14:12  stop 10, meets 12:30 Steam
   Birch Halt   pass   14:20
   Coombe       14:26  14:32  water 6, meets 13:30 Railcar
   Dray Quarry  14:42  14:47  wait 5
   Eastleigh    14:54  15:29  stop 15, wait 20, meets 14:50 Steam
   Dray Quarry  pass   15:36
   Coombe       pass   15:45
   Birch Halt   pass   15:50
   Ashwell      15:58  16:03  stop 5

Train graph for timing 1
             14:00          14:30          15:00          15:30          16:00
Ashwell      |++++++A-------|-CCC++++++----|--------------|-------------###---------CCCC
             A      #       |   B      C   |              |            # |         C
             A       #      |   B       C  |              |           #  |         C
             |        #     |  B        C  |              |          #   |        C
Birch Halt   |.........#....|.B..........CC|..............|.........#....|......CC......
             |          #   |B             C              |        #     |     C
             |           #  B              |C             |       #      |     C
Coombe       |------------++##-------------|-CCCC---------|------#-------CCCCCC---------
             |           B  | #            |     C        |     #       C|
             |          B   |  #           |      C       |    #       C |
             |          B   |   #          |      C       |    #       C |
             |         B    |    #         |       C      |   #       C  |
Dray Quarry  |--------B-----|-----###------|--------C-----|--#-------C---|--------------
             |       B      |        #     |         C    |##      CC    |
             |      B       |         ##   |          CC  #       C      |
Eastleigh    BBBBBBB--------|-----------################++CCCCCCCC-------|--------------

#  Wedding special
A  12:30 Steam
B  13:30 Railcar
C  14:50 Steam
+  two trains at a loop. Places with a loop are ruled with dashes.
```

`-n` is the most timings to print, which is 3 by default. `--margin` overrides the plan's margin, and
`tmp/special examples/wedding.plan --margin 20` shows what happens when nothing fits. With no file,
it reads standard input. It exits with 0 if a timing works, 1 if none does, 2 for a mistake in the
plan or the options, and 3 if it couldn't write its output.

## The plan

Start from [examples/wedding.plan](examples/wedding.plan). Each line is one statement. Put a name
that has spaces in double quotes, and begin a comment with `#`. Everything is in whole minutes and
metres, and the line has to be listed before the trains that use it.

| Statement | Meaning |
|-|-|
| `margin 3` | The least minutes between one train leaving a piece of track and another entering it. |
| `place Coombe loop 140` | The next place along the line. It holds one train, or with a loop, two that each fit it. |
| `section 6 5` | The single track to the next place, with the special's running times down (in the order listed) and up. One number serves for both. |
| `train Railcar length 40` | A regular train, whose `at` lines follow. |
| `at Coombe 13:42-13:45` | Its arrival and departure, or one time if it doesn't stop. List every place that it passes. It may turn back, and run past midnight. |
| `special Wedding length 110` | The extra train. |
| `leave 14:00 window 13:00-15:30` | When it's wanted, and the earliest and latest that it may leave. |
| `wait 20` | The longest that it may be held at any one place, on top of its stop there. |
| `stop Ashwell 10` | Its stops, in order. The first is for boarding, and the last ends the run. The places in between are filled in. |
| `water Coombe 6` | A water stop, in its order among the other stops. |

## How sure it is

Proved, for the plan as it was read:
- The plain check lists exactly the regular trains that share a section with a timing or come
  within the margin of it, that meet it anywhere but at a loop which holds each of them, or that
  make three with it at a loop. That includes conflicts across midnight. src/rules.stet has the rule.
- A timing that passes that check is never in a section at the same time as another train. With a
  margin of 0, one may enter just as the other leaves.
- Each miss comes with that check's list of trains.
- Every offered timing leaves inside the window, keeps its route's running times, makes each stop
  and water stop in full, and waits no longer than it may.
- The vector code counts the same overlap with a list of bookings as a minute-by-minute count does.

Checked on every run: each timing goes through the plain check before it's offered. If the search
and the check disagreed about it, the program would stop and print no timings.

Only tested:
- That a workable timing is found whenever there is one, that the first is the least disruptive,
  and that the first miss is the nearest. On small generated plans, mostly around midnight, the
  search is compared with a model that tries every timing. That covers making the bookings too.
- Reading the plan and filling in the route, leaving out timings that are alike, the reason that's
  given for a conflict, and all that's printed, including the graph.

## Speed

The patterns of waits share their intervals, so each distinct interval is compared with the bookings
just once, in 16-bit vector lanes (src/spans.stet and src/search.stet). The example takes about 5 ms.
A line of 40 places and 240 trains, with a window of the whole day, takes 30 ms with waits of up to
half an hour, and half a second with waits of up to a day. Listing misses is slower, since each goes
through the plain check: up to several seconds on that line, with a margin of hours.
