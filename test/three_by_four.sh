#!/bin/sh
# Runs the built program, $PROGRAM, on the 3 by 4 puzzle, which is close to the largest allowed.
set -eu
. "$(dirname "$0")/helpers.sh"

printf '1 2 3 4\n5 6 7 8\n9 10 11 .\n' > board

# The published figures: half can be solved, and 18 positions take the most moves, 53.
"$PROGRAM" build board table > out
expect_text '239,500,800 of 479,001,600 arrangements can be solved. The hardest takes 53 moves.'
"$PROGRAM" check board table > out
expect_text '   36   21,841,159'
expect_text '   53           18'

# Two bits for each position come to 119,750,400 bytes. All the rest adds under one percent.
test "$(wc -c < table)" -lt 120947904

"$PROGRAM" sheet board table --moves 53 --count 100 > out
test "$(grep -o '53 moves' out | wc -l)" -eq 18

# Play the sheet's first puzzle to its end, by feeding each hint's picture back in.
position=$(grep '^|' out | sed -n 4,6p | cut -d '|' -f 2)
for left in $(seq 52 -1 1); do
  "$PROGRAM" hint board table "$position" > out
  expect_text "That leaves $left move"
  position=$(tail -n 3 out)
done
"$PROGRAM" hint board table "$position" > out
expect_text 'That solves it.'

expect_year '--moves 42' 390
expect_year '--moves 46' 390
expect_year '--moves 50' 300
expect_year '--grade easy' 350

for difficulty in '' '--grade easy' '--grade expert' '--moves 7' '--moves 36' '--moves 51'; do
  expect_full_sheet "$difficulty"
done
