#!/bin/sh
# Runs the built program, $PROGRAM, on Klotski, with and without look-alikes.
set -eu
. "$(dirname "$0")/helpers.sh"

printf 'V V V V\nV V V V\ns H H s\ns K K s\n. K K .\nK = 2x2\nV = 2x1\nH = 1x2\ngoal: K\n' > board
run_within 5 build board table
expect_text '53,954 of 65,880 arrangements can be solved. The hardest takes 126 moves.'

# With ten different labels, each position can be labeled in 4! times 4! ways, which is 576.
printf 'A B C D\nA B C D\na H H b\nc K K d\n. K K .\nK = 2x2\nH = 1x2\ngoal: K\n' > board
printf '%s = 2x1\n' A B C D >> board
run_within 120 build board table
expect_text '31,077,504 of 37,946,880 arrangements can be solved. The hardest takes 126 moves.'
"$PROGRAM" check board table > out
expect_text '    0    3,913,920'
"$PROGRAM" solve board table DKKA/DKKA/BHHC/BdaC/c..b > out
expect_text 'The shortest solution takes 116 moves.'
"$PROGRAM" sheet board table --moves 116 --count 100 > out
test "$(grep -o '116 moves' out | wc -l)" -eq 100
