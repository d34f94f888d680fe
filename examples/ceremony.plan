# The same Saturday as wedding.plan, for a wedding that has times to keep.
margin 3

# The line, from one end to the other. Sections have the special's running times, down and up.
# A train can only begin or end at a place that has a siding.
place Ashwell loop 180 siding
section 8
place "Birch Halt"
section 6 5
place Coombe loop 140
section 10 9
place "Dray Quarry" loop 90 siding
section 7
place Eastleigh loop 160

train "12:30 Steam" length 130
  at Ashwell 12:15-12:30
  at "Birch Halt" 12:37-12:38
  at Coombe 12:44-12:50
  at "Dray Quarry" 12:59
  at Eastleigh 13:06-13:25
  at "Dray Quarry" 13:32
  at Coombe 13:41-13:50
  at "Birch Halt" 13:55-13:56
  at Ashwell 14:03-14:15

train "13:30 Railcar" length 40
  at Ashwell 13:20-13:30
  at "Birch Halt" 13:36-13:37
  at Coombe 13:42-13:45
  at "Dray Quarry" 13:53-13:54
  at Eastleigh 14:00-14:12
  at "Dray Quarry" 14:18-14:19
  at Coombe 14:27-14:29
  at "Birch Halt" 14:34-14:35
  at Ashwell 14:41-14:50

train "14:50 Steam" length 130
  at Ashwell 14:35-14:50
  at "Birch Halt" 14:57-14:58
  at Coombe 15:04-15:10
  at "Dray Quarry" 15:19
  at Eastleigh 15:26-15:45
  at "Dray Quarry" 15:52
  at Coombe 16:01-16:10
  at "Birch Halt" 16:15-16:16
  at Ashwell 16:23-16:35

train "Ballast" length 150
  at "Dray Quarry" 23:30-23:50
  at Coombe 00:05
  at "Birch Halt" 00:13
  at Ashwell 00:25

# Out to Eastleigh for the ceremony, and home for dinner.
special "Wedding special" length 110
  leave 14:00 window 13:00-15:30

  # The train may stand through the ceremony, but not at the halt or the quarry.
  wait 20
  wait 75 at Eastleigh
  wait 0 at "Birch Halt"
  wait 0 at "Dray Quarry"

  # Each promise is about the stop above it.
  stop Ashwell 10
  water Coombe 6
  stop Eastleigh 15
    arrive 14:30-15:00
    depart 15:50-16:15
  stop Ashwell 5
    arrive 16:00-16:45
