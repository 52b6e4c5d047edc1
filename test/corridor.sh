#!/bin/sh
# Runs the built program, $PROGRAM, on a board near both limits that has walls, look-alikes and many
# gaps: six tiles at one end of a winding corridor of 64 squares. Tiles can't pass each other there,
# so a position's distance is just how far they have moved in all.
set -eu
. "$(dirname "$0")/helpers.sh"

cat > board <<'END'
A A B A A A . . . . . .
# # # # # # # # # # # .
. . . . . . . . . . . .
. # # # # # # # # # # #
. . . . . . . . . . . .
# # # # # # # # # # # .
. . . . . . . . . . . .
. # # # # # # # # # # #
. . . . . . . . . . . .
END

# Six of 64 squares can be chosen in 74,974,368 ways, and B can be on any of the six.
"$PROGRAM" build board table > out
expect_text '74,974,368 of 449,846,208 arrangements can be solved. The hardest takes 348 moves.'

# The positions at distance n are the ways to split n into at most six parts of at most 58.
awk 'BEGIN {
  ways[0] = 1
  for (tile = 1; tile <= 6; tile++) {
    for (n = 348; n >= 58 + tile; n--) ways[n] -= ways[n - 58 - tile]
    for (n = tile; n <= 348; n++) ways[n] += ways[n - tile]
  }
  for (n = 0; n <= 348; n++) print n, ways[n]
}' > expected
"$PROGRAM" check board table > out
tr -d , < out | awk 'NF == 2 && $1 ~ /^[0-9]+$/ { print $1, $2 }' | diff expected -

middle='###########./............/.###########/............/###########./............/.###########'
"$PROGRAM" solve board table "............/$middle/......AABAAA" > out
expect_text 'The shortest solution takes 348 moves.'
expect_text '  1. Slide A (row 9, column 7) left'

# Once the way is clear, B leads closer. With room only behind it, it has no hint.
"$PROGRAM" hint board table "AA........../$middle/........BAAA" --tile B > out
expect_text 'Slide B left. That leaves 231 moves.'
status=0
"$PROGRAM" hint --tile B board table "AAB........./$middle/.........AAA" 2> out || status=$?
test "$status" -eq 1
expect_text "no move of 'B' leads closer to the goal"

# B can't change its turn in the line.
status=0
"$PROGRAM" hint board table "............/$middle/......ABAAAA" 2> out || status=$?
test "$status" -eq 1
expect_text 'no moves lead from this position to the goal'
