# slide

Exact hints and graded puzzle sheets for home-made sliding puzzles. `slide` searches outward from a
board's goal once, and saves a table with two bits for every arrangement: its distance modulo three,
or a mark that it can't be reached. Hints and sheets then come straight from the table.

Build it with `stet build -o tmp/slide`, and put that file on your PATH.

## Describe a board
Draw the goal in a text file, with spaces between the squares. This is boards/yard.txt:

    R R # B
    R . . B
    # Y B #

`#` is a wall, `.` is a gap, and a tile has a label of letters and digits. Tiles with the same label
look alike. `//` begins a comment. A move slides one tile one square into a gap.

A board may have up to 64 squares besides its walls, and up to 500,000,000 arrangements. The largest
took 10 to 45 seconds and about 260 MB of memory to build on four cores, and their tables are about
125 MB.

## Use it

    $ slide build boards/eight.txt eight.table
    181,440 of 362,880 arrangements can be solved. The hardest takes 31 moves.

    $ slide hint boards/eight.txt eight.table "1 2 3/. 4 6/7 5 8"
    Slide 4 left. That leaves 2 moves.

    1 2 3
    4 . 6
    7 5 8

Type a position in quotes, with its walls, and with `/` between the rows. If every label is one
character, the spaces are optional.

    $ slide solve boards/eight.txt eight.table "123/.46/758"
    $ slide sheet boards/eight.txt eight.table
    $ slide sheet boards/eight.txt eight.table --grade hard --count 12 --answers
    $ slide sheet boards/eight.txt eight.table --moves 10 --seed 42
    $ slide check boards/eight.txt eight.table

- `solve` lists a whole shortest solution.
- `sheet` prints eight puzzles, from easy to expert, or `--count` of them, up to 100. `--grade` (easy,
  medium, hard or expert) or `--moves` chooses one difficulty. `--answers` adds a page of solutions.
  To print a sheet again, give the same options and the `--seed` from its heading.
- `check` checks every page of a table, and lists how many positions there are at each distance.

| Exit code | Meaning |
|-|-|
| 1 | The position can't be solved, or the board has no puzzles of that difficulty. |
| 2 | There's a mistake in the command, the board or the position, or a file can't be read or written. |
| 3 | The table is damaged, or isn't this board's. |

## What's proved, and what's tested
Proved:
- Every arrangement has exactly one place in the table, and every place has an arrangement. The
  search uses a faster way to find places, which is only tested against the proved one.
- No board with too many arrangements is accepted. That the others are accepted is only tested.
- Whatever a table holds, a solution that's found has only legal moves, and ends at the goal.
- Given the true marks of a solvable position and its neighbors, the rule that picks a hint always
  finds a move, unless it's at the goal, and that move is exactly one closer. That the search writes
  true marks, and that they're read back from the right spot, is only tested.
- A page passes its check exactly when its checksum, its number and its board's id are right.
  Changing any one byte makes it fail. Wider damage is left to the 64-bit checksum.

Checked on every run: that the table's header holds this very board, every page that's read, and
that each puzzle's solution is as long as the sheet says.

Only tested:
- The marks, the "can't be solved" verdicts and the sheets' difficulty and lack of repeats, against a
  plain model on generated boards. The 3 by 3 and 3 by 4 puzzles' counts match published figures.
- That no command answers from a damaged page or another board's table.
- That a build which is killed, loses power or meets a failing disk leaves the old table or the new.
- Reading boards and positions, and all wording and layout.
