# Reviews

## 2027-01-08, at 32d2fce

No bug was found.

### What was tried
- 44,200 generated plans against a new model that goes minute by minute, and shares no code with the
  program. Every offer, wait, meeting, miss, overlap and line of blame agreed, and so did which
  promises are impossible. The plans crossed midnight, and had ties, promises, margins of 0 to 1,439,
  windows of a whole day, up to 520 trains, CR LF, and names such as `at`, `#1` and `10:00`.
- `--cancel` and `--from` on about half of those. Each answer, with its graph, was that of the edited
  plan plus the "Supposing" line. The graph's drawing was otherwise only looked at by eye.
- README.md's examples, bad and repeated options, a link, a folder, the plan twice, the program's own
  output as a plan, the example cut off at every byte, and a plan that's rewritten while it's read.
- Plans with up to 2,000 places or 20,000 trains. None took over 0.2 s or 70 MB.

### For the owner to decide
Each of these follows a written rule, but could hurt a planner.

1. **A promise that needs over 12 hours of waiting is refused as impossible.**

       margin 3
       place Ash siding
       section 20
       place Hall loop 200
       special Wedding length 100
       leave 10:00 window 09:45-10:15
       wait 10
       wait 800 at Hall
       stop Ash 10
       stop Hall 15
       depart 23:00
       stop Ash 5

   This gets "Wedding can't depart from Hall 23:00, even with no other trains: the earliest is
   10:20". Yet leaving at 10:15 and waiting 730 minutes at Hall keeps every limit. `depart 22:35` is
   accepted, and so is 23:00 with `stop Hall 60`. The rule about a promise's day, which its ticket
   asked for, takes 23:00 as the evening before, and the message doesn't say so. Should a promise go
   on a day on which it can be kept, as rule 10 in NOTES.md suggests?
2. **A plan that's cut short can get an unsafe timing, with no warning,** if its trains come last.

       margin 3
       place Ash siding
       section 8
       place Birch siding
       section 6
       place Coombe siding
       special Wedding length 100
       leave 14:00 window 14:00-15:00
       wait 0
       stop Ash 0
       stop Coombe 0
       train Railcar length 40
       at Ash 13:30
       at Birch 13:38-14:30
       at Ash 14:38

   This is offered 14:41. Cut off after `at Birch 13:38`, it's offered 14:00, through the Railcar at
   Birch. What's left is a valid plan, and README.md says that the Railcar is then taken to be in the
   siding. Should a plan have to mark its end, or an offer name the trains that it takes to be in a
   siding as it passes?
3. **Regular trains that collide with each other get no warning.** A plan that had two in one section,
   at 13:30-13:38 and 13:31-13:39, was answered as usual. That probably means a mistyped time, and the
   special is only kept clear of the times as typed.
4. **`--from` is refused at a place with no siding,** though its ticket allows any call. On
   examples/wedding.plan, that rules out `--cancel "13:30 Railcar" --from 13:45`. It's the open
   question in NOTES.md, and refusing is the safe choice.
