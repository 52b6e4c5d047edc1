#!/bin/sh
# Runs the built program, $PROGRAM, on a board that has a large table and thousands of distances,
# but only two positions at each: a ring of 64 squares with one gap.
set -eu

awk 'BEGIN {
  print ". B C D D A A A A A A A A A A A A"
  for (row = 2; row < 17; row++) print "A # # # # # # # # # # # # # # # A"
  print "A A A A A A A A A A A A A A A A A"
}' > board

# This needs about a second of processor time. Reading the whole table for each distance needs 60.
ulimit -t 15

# The gap has 64 squares and the tiles have 63 turns, and the hardest is halfway round them all.
"$PROGRAM" build board table > out
echo '4,032 of 457,470,720 arrangements can be solved. The hardest takes 2,016 moves.' | diff - out
