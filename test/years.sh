#!/bin/sh
# Has the built program, $PROGRAM, print years of weekly sheets, and counts the puzzles on them.
set -eu
. "$(dirname "$0")/helpers.sh"

build() {
  cat > board
  "$PROGRAM" build board table > out
  rows=$(grep -cv '[=:]' board)
}

build <<'END'
1 2 3
4 5 6
7 8 .
END
expect_year '--grade expert --count 12' 550
expect_full_sheet '--grade expert'

build <<'END'
V V V V
V V V V
s H H s
s K K s
. K K .
K = 2x2
V = 2x1
H = 1x2
goal: K
END
expect_year '--grade expert' 350
expect_full_sheet '--grade expert'

# No moves join most of this board's positions.
build <<'END'
V V V V V
V V V V V
H H H H s
H H H H s
H H H H s
R R H H .
V = 2x1
H = 1x2
R = 1x2
goal: R
END
expect_text '219,723 of 2,744,352 arrangements can be solved. The hardest takes 21 moves.'
expect_year '--moves 1' 300
expect_year '--moves 5' 300
expect_year '--moves 10' 250
expect_year '--grade medium --count 12' 550
for difficulty in '' '--grade hard' '--moves 1' '--moves 12' '--moves 13'; do
  expect_full_sheet "$difficulty"
done

"$PROGRAM" sheet board table --moves 21 --seed 3 > out
test "$(grep '^|' out | tail -n 6 | tr -d ' |\n')" = HHHHVHHV.VVVVssVVsHHVHHHHVRRHH
expect_text 'The board has no other puzzles like these.'
