#!/bin/sh
# Runs the built program, $PROGRAM, on a board of one row that has a large tile and a goal line, and
# is close to the limit.
set -eu
. "$(dirname "$0")/helpers.sh"

# Nothing can pass, so it's solvable only if K is the first of the eleven tiles, and solved unless the
# gap is before K.
printf 'K K 1 2 3 4 5 6 7 8 9 10 .\nK = 1x2\ngoal: K\n' > board
"$PROGRAM" build board table > out
expect_text '43,545,600 of 479,001,600 arrangements can be solved. The hardest takes 1 move.'
"$PROGRAM" check board table > out
expect_text '    0   39,916,800'
