#!/bin/sh
# Runs $PROGRAM on a line far larger than a volunteer railway's: 40 places and 240 trains, with a
# window of the whole day.
set -eu
. "$(dirname "$0")/helpers.sh"

# Prints a plan in which each train shuttles over four sections. The argument is the longest wait.
plan() {
  awk -v wait="$1" 'BEGIN {
    print "margin 2"
    for (p = 0; p < 40; p++) {
      if (p > 0) print "section 3"
      print "place P" p " loop 200 siding"
    }
    for (t = 0; t < 240; t++) {
      print "train T" t " length 100"
      for (c = 0; c <= 8; c++) {
        minute = (t * 367 + c * 4) % 1440
        printf "at P%d %02d:%02d\n", t % 36 + (c <= 4 ? c : 8 - c), minute / 60, minute % 60
      }
    }
    print "special Wedding length 100"
    print "leave 23:00 window 11:00-10:59"
    print "wait " wait
    print "stop P0 10"; print "water P20 6"; print "stop P39 30"; print "stop P0 5"
  }'
}

plan 1439 | "$PROGRAM" -n 1440 > offers
grep -q '^1\. Leave at' offers
grep -q '^Train graph for timing 1' offers

plan 60 | expect_exit 1 "$PROGRAM" -n 100 --margin 90
grep -q '^No timing works' out

# The same, with a promise at the very end, so that every stage before it has to tell the days apart.
promised() {
  plan 1439
  echo 'arrive 05:00-03:00'
  echo 'wait 0 at P20'
}

promised | "$PROGRAM" -n 1440 > offers
grep -q '^Must arrive at P0 05:00-03:00' offers
grep -q '^Train graph for timing 1' offers

promised | expect_exit 1 "$PROGRAM" -n 100 --margin 90
grep -q '^No timing works' out

# The wanted run would be home at 15:15, so this promise is nearer on the day before it can be kept.
overnight() {
  plan 1439 | sed 's/^leave 23:00/leave 11:00/'
  echo 'arrive 09:00-10:59'
}

overnight | "$PROGRAM" -n 1440 > offers
grep -q '^Must arrive at P0 09:00-10:59' offers
grep -q '^A  T[0-9]* (P[0-9]* ..:.. to P[0-9]* ..:..)$' offers

{ overnight; echo 'depart 11:30'; } | expect_exit 2 "$PROGRAM"
grep -q "can't depart from P0 11:30, even with no other trains: the latest is 11:04" err

# Cancelling a train, or the rest of its run, is the same as deleting those lines of the plan. T227
# leaves P11 at 20:29, and turns at P15 at 20:45.
same_as_edited() {
  edit=$1
  shift
  plan 1439 | "$PROGRAM" -n 1440 "$@" > supposed
  plan 1439 | sed "$edit" | "$PROGRAM" -n 1440 > edited
  sed -n 3p supposed | grep -q '^Supposing that T227 '
  sed 3d supposed | cmp - edited
}

same_as_edited '/^train T227 /,/^train T228 /{/^train T228 /!d;}' --cancel T227
same_as_edited '/^train T227 /,/^train T228 /{/ 20:4[6-9]$/d;/ 20:5.$/d;/ 21:..$/d;}' \
  --cancel T227 --from 20:45
