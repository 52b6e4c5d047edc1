#!/bin/sh
# Runs the built program, $PROGRAM, on boards that have large tables and thousands of distances, but
# few positions at each: rings of 64 squares. A build's time should follow the positions it finds.
set -eu
. "$(dirname "$0")/helpers.sh"

# The builds need 1 to 8 seconds of processor time. With a pass over the whole table for each
# distance, the first two need 60.
ulimit -t 30

# The tiles keep their order round a ring. So n gaps can be on any n of the 64 squares, and the
# 64 - n tiles can be turned in as many ways.
expect_ring() {
  awk -v start="$1" 'BEGIN {
    print start, "A A A A A A A A A A A A"
    for (row = 2; row < 17; row++) print "A # # # # # # # # # # # # # # # A"
    print "A A A A A A A A A A A A A A A A A"
  }' > board
  "$PROGRAM" build board table > out
  expect_text "$2"
}

expect_ring '. B C D D' '4,032 of 457,470,720 arrangements can be solved. The hardest takes 2,016 moves.'
expect_ring '. . B C D' '124,992 of 457,470,720 arrangements can be solved.'
expect_ring '. . . B C' '2,541,504 of 152,490,240 arrangements can be solved.'

# With a goal line, this ring's search takes minutes, so a mistyped folder has to be found first.
sed -i '1s/^. . . B C/. . B C D/' board
echo 'goal: B' >> board
status=0
run_within 2 build board no/table 2> error || status=$?
test "$status" -eq 2 || fail "a missing folder gave exit code $status"
test ! -s out
test ! -e no
grep -qxF 'slide: "no/table": no such file or folder' error
