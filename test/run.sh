#!/bin/sh
# Tests the output and exit codes of the built program, $PROGRAM. It runs in an empty folder.
set -eu
. "$(dirname "$0")/helpers.sh"

cat > night.plan <<'PLAN'
margin 3
place Ash siding
section 10
place Birch loop 100
section 10
place Coombe siding
train Owl length 80
  at Coombe 23:55
  at Birch 00:05
  at Ash 00:15
special Wedding length 100
  leave 23:50 window 23:50
  wait 10
  stop Ash 0
  stop Coombe 0
PLAN

expect_exit 0 "$PROGRAM" night.plan
expect_text out 'Birch   00:00  00:08  wait 8, meets Owl'

# A pipe, a pipe that's given by name and a redirected file are each read in their own way.
mv out from_file
expect_exit 0 sh -c 'cat night.plan | "$PROGRAM"'
cmp out from_file
expect_exit 0 sh -c 'cat night.plan | "$PROGRAM" /dev/stdin'
cmp out from_file
expect_exit 0 "$PROGRAM" < night.plan
cmp out from_file

expect_exit 1 "$PROGRAM" night.plan --margin 6
expect_text out 'Owl, '

expect_exit 0 "$PROGRAM" night.plan --margin 6 --cancel Owl
expect_text out 'Supposing that Owl is cancelled.'

expect_exit 2 "$PROGRAM" night.plan --cancel Owl --from 00:05
expect_text err 'Owl ends at Birch, which has no siding'

expect_exit 2 "$PROGRAM" missing
expect_text err 'no such file or folder'

printf 'place \377\n' > binary.plan
expect_exit 2 "$PROGRAM" binary.plan
expect_text err "isn't UTF-8"

if [ -w /dev/full ]; then
  expect_exit 3 sh -c '"$PROGRAM" night.plan > /dev/full'
  expect_text err 'the output is incomplete'
fi

expect_exit 0 "$PROGRAM" --help
expect_text out usage
expect_text out '--cancel TRAIN'
expect_text out '--from HH:MM'
