# Reviews

## 2027-01-08, at 32d2fce

No bug was found.

### What was tried
- 44,200 generated plans against a new model that goes minute by minute, and shares no code with the
  program. Every offer, wait, meeting, miss, overlap and line of blame agreed, and so did which
  promises are impossible. The plans crossed midnight, and had ties, promises, margins of 0 to 1,439,
  windows of a whole day, up to 520 trains, CR LF, and names such as `at`, `#1` and `10:00`.
- `--cancel` and `--from` on about half of those. Each answer, with its graph, was that of the edited
  plan plus the "Supposing" line. The graph's drawing was otherwise only looked at by eye.
- README.md's examples, bad and repeated options, a link, a folder, the plan twice, the program's own
  output as a plan, the example cut off at every byte, and a plan that's rewritten while it's read.
- Plans with up to 2,000 places or 20,000 trains. None took over 0.2 s or 70 MB.

### For the owner to decide
Each of these follows a written rule, but could hurt a planner.

1. **A promise that needs over 12 hours of waiting is refused as impossible.**

       margin 3
       place Ash siding
       section 20
       place Hall loop 200
       special Wedding length 100
       leave 10:00 window 09:45-10:15
       wait 10
       wait 800 at Hall
       stop Ash 10
       stop Hall 15
       depart 23:00
       stop Ash 5

   This gets "Wedding can't depart from Hall 23:00, even with no other trains: the earliest is
   10:20". Yet leaving at 10:15 and waiting 730 minutes at Hall keeps every limit. `depart 22:35` is
   accepted, and so is 23:00 with `stop Hall 60`. The rule about a promise's day, which its ticket
   asked for, takes 23:00 as the evening before, and the message doesn't say so. Should a promise go
   on a day on which it can be kept, as rule 10 in NOTES.md suggests?
2. **A plan that's cut short can get an unsafe timing, with no warning,** if its trains come last.

       margin 3
       place Ash siding
       section 8
       place Birch siding
       section 6
       place Coombe siding
       special Wedding length 100
       leave 14:00 window 14:00-15:00
       wait 0
       stop Ash 0
       stop Coombe 0
       train Railcar length 40
       at Ash 13:30
       at Birch 13:38-14:30
       at Ash 14:38

   This is offered 14:41. Cut off after `at Birch 13:38`, it's offered 14:00, through the Railcar at
   Birch. What's left is a valid plan, and README.md says that the Railcar is then taken to be in the
   siding. Should a plan have to mark its end, or an offer name the trains that it takes to be in a
   siding as it passes?
3. **Regular trains that collide with each other get no warning.** A plan that had two in one section,
   at 13:30-13:38 and 13:31-13:39, was answered as usual. That probably means a mistyped time, and the
   special is only kept clear of the times as typed.
4. **`--from` is refused at a place with no siding,** though its ticket allows any call. On
   examples/wedding.plan, that rules out `--cancel "13:30 Railcar" --from 13:45`. It's the open
   question in NOTES.md, and refusing is the safe choice.

## 2027-01-08, at 4b6b8a7

No bug was found. This review looked where the one above didn't.

### What was tried
- 30,000 generated plans, each also written another way: with mixed quotes, tabs, indents, comments
  and line endings, the special first, and the text lying across the 16, 32 or 64 KB mark. Names were
  up to 33 bytes, and some began with another's name or weren't ASCII. No answer changed.
- 90,000 one-character typos in those plans. None caused a panic, and each got the same answer or
  message from the quick reader of `at` lines as from the general one.
- A smaller `-n` always gave the start of the longer list. On 26,033 plans, reversing the line,
  shuffling the trains and moving every time by the same amount gave matching offers and misses.
- 10,000 of the plans could have runs, stops, waits and margins of up to 1,439 minutes, and so last
  for days. A new model agreed on which had an offer (1,023 did), and on its least disruption.
- 17,187 graphs, read back cell by cell against the timetable: labels, panels, stops, each `+`, the
  direction of each run that has its section to itself, and the key. 618 covered over a day, and 200
  had over 52 trains. None of the generated plans had promises or `--cancel`.
- Input from a terminal, one that hangs up, a socket, a named pipe, a pipe that trickles or stalls for
  70 s, and a deleted or part-read file. Also closed input and output, UTF-16, Latin-1 and emoji. Each
  gave the usual answer or an error.
- 300 crowded plans of 40 places and 240 trains, with up to five round trips. The slowest took 0.4 s
  with a margin of up to 20, and 3.3 s with one of 700.

### For the owner to decide
None of these is a bug by the tickets, but each could hurt a planner. The first three add to this
plan:

    margin 3
    place Ash siding
    section 8
    place Birch siding
    section 6
    place Coombe siding
    special Wedding length 100
    leave 14:00 window 14:00-15:00
    wait 0
    stop Ash 0
    stop Coombe 0

1. **A line that's typed under a regular train can go to the special, and give an unsafe timing.**

       train Railcar length 40
       at Ash 13:30
       at Birch 13:38
       depart 14:30

   The planner means `at Birch 13:38-14:30`, which is offered 14:25. This is offered 14:16, and passes
   Birch at 14:24, through the Railcar. The only sign is "Must depart from Coombe 14:30" in the
   heading. That's the ticket's rule, which takes the nearest `stop` above. Likewise, with that train
   listed before the special and `water Birch 30` as its last line, the special starts from Birch.
   Should `stop`, `water`, `arrive` and `depart` be refused under a train, as `at` is under the special?
2. **A time on the 12-hour clock is taken as the small hours, with no warning.**

       train Railcar length 40
       at Birch 2:00
       at Ash 2:08

   This is offered 14:00, "as wanted", head-on with the afternoon train that was meant. With `14:00`
   and `14:08`, it's offered 14:11. README.md only shows the 24-hour clock by example, and doesn't say
   that an hour may have one digit. Should it need two?
3. **A promise can be refused as impossible though it needs no waiting at all.** Add `arrive 22:00`,
   and change the window to `leave 09:00 window 08:00-23:00`. That gets "Wedding can't arrive at
   Coombe 22:00, even with no other trains: the earliest is 08:14". Yet 21:46 is in the window and
   keeps the promise, and it's offered with `leave 10:00`. This is the rule in the first question of
   the review above, reached by a wide window, where README.md's advice to lengthen a stop doesn't
   apply.
4. **On a gala day, one letter on the graph can stand for two trains,** as NOTES.md says. It happened
   in 2 of the 114 graphs for bench/load.py's plans, with up to 78 trains in the key. The table's names
   are still right. Should the key give the times of trains that share a letter?
