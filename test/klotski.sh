#!/bin/sh
# Runs the built program, $PROGRAM, on large boards that have sizes or a goal line.
set -eu

expect_text() {
  grep -qF -- "$1" out || { echo "expected '$1', but got: $(cat out)"; exit 1; }
}

# Builds within some seconds of processor time, so that even one core would be quick enough.
build_within() {
  (ulimit -t "$1"; "$PROGRAM" build board table) > out
}

printf 'V V V V\nV V V V\ns H H s\ns K K s\n. K K .\nK = 2x2\nV = 2x1\nH = 1x2\ngoal: K\n' > board
build_within 5
expect_text '53,954 of 65,880 arrangements can be solved. The hardest takes 126 moves.'

# With ten different labels, each position can be labeled in 4! times 4! ways, which is 576.
printf 'A B C D\nA B C D\na H H b\nc K K d\n. K K .\nK = 2x2\nH = 1x2\ngoal: K\n' > board
printf '%s = 2x1\n' A B C D >> board
build_within 120
expect_text '31,077,504 of 37,946,880 arrangements can be solved. The hardest takes 126 moves.'
"$PROGRAM" check board table > out
expect_text '    0    3,913,920'
"$PROGRAM" solve board table DKKA/DKKA/BHHC/BdaC/c..b > out
expect_text 'The shortest solution takes 116 moves.'
"$PROGRAM" sheet board table --moves 116 --count 100 > out
test "$(grep -o '116 moves' out | wc -l)" -eq 100

# This one is close to the limit. Nothing can pass, so it's solvable only if K is the first of the
# eleven tiles, and solved unless the gap is before K.
printf 'K K 1 2 3 4 5 6 7 8 9 10 .\nK = 1x2\ngoal: K\n' > board
"$PROGRAM" build board table > out
expect_text '43,545,600 of 479,001,600 arrangements can be solved. The hardest takes 1 move.'
"$PROGRAM" check board table > out
expect_text '    0   39,916,800'
