#!/bin/sh
# Runs the built program, $PROGRAM, on the 3 by 4 puzzle, which is close to the largest allowed.
set -eu

expect_text() {
  grep -qF -- "$1" out || { echo "expected '$1', but got: $(cat out)"; exit 1; }
}

printf '1 2 3 4\n5 6 7 8\n9 10 11 .\n' > board

# The published figures: half can be solved, and 18 positions take the most moves, 53.
"$PROGRAM" build board table > out
expect_text '239,500,800 of 479,001,600 arrangements can be solved. The hardest takes 53 moves.'
"$PROGRAM" check board table > out
expect_text '   36   21,841,159'
expect_text '   53           18'

# Two bits for each position come to 119,750,400 bytes. All the rest adds under one percent.
test "$(wc -c < table)" -lt 120947904

"$PROGRAM" sheet board table --moves 53 --count 100 > out
test "$(grep -o '53 moves' out | wc -l)" -eq 18

# Play the sheet's first puzzle to its end, by feeding each hint's picture back in.
position=$(grep '^|' out | sed -n 4,6p | cut -d '|' -f 2)
for left in $(seq 52 -1 1); do
  "$PROGRAM" hint board table "$position" > out
  expect_text "That leaves $left move"
  position=$(tail -n 3 out)
done
"$PROGRAM" hint board table "$position" > out
expect_text 'That solves it.'

# Prints a sheet's puzzles, one to a line, given its seconds of processor time and its options.
puzzles() {
  (ulimit -t "$1"; shift; "$PROGRAM" sheet board table "$@") > out
  grep '^|' out | tail -n +4 | awk -F '|' '
    { for (at = 2; at < NF; at += 2) rows[at] = rows[at] $at }
    NR % 3 == 0 { for (at = 2; at < NF; at += 2) { print rows[at]; rows[at] = "" } }'
}

expect_different() {
  found=$(sort -u list | wc -l)
  test "$found" -ge "$1" || { echo "expected $1 different puzzles, but got $found"; exit 1; }
}

# A year of weekly sheets seldom repeats a puzzle.
expect_year() {
  for seed in $(seq 0 51); do puzzles 2 $1 --seed "$seed"; done > list
  expect_different "$2"
}

expect_year '--moves 42' 390
expect_year '--moves 46' 390
expect_year '--moves 50' 300
expect_year '--grade easy' 350

# The largest sheets are full, and don't take long.
for difficulty in '' '--grade easy' '--grade expert' '--moves 7' '--moves 36' '--moves 51'; do
  puzzles 10 $difficulty --count 100 --seed 1 > list
  expect_different 100
done
