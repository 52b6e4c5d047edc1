# slide

`slide` gives exact hints and prints graded puzzle sheets for home-made sliding puzzles. It's meant for
the tutor of a puzzle circle that has one offline computer. You draw a board in a text file, and `slide`
solves all of its positions once and saves them in a table. Hints and sheets then come from that table.

## From a board to a hint and a sheet
Run these commands in the project's folder. First build the program, and put it on your PATH:

    $ stet build -o tmp/slide
    $ PATH="$PWD/tmp:$PATH"

A board's file is a picture of its goal, with a dot for the gap. Build this one's table:

    $ cat boards/eight.txt
    // The classic eight puzzle.
    1 2 3
    4 5 6
    7 8 .

    $ slide build boards/eight.txt eight.table
    181,440 of 362,880 arrangements can be solved. The hardest takes 31 moves.

    The goal, as it was read:

    1 2 3
    4 5 6
    7 8 .

When a member is stuck, type their position, with `/` between the rows:

    $ slide hint boards/eight.txt eight.table "1 2 3/. 4 6/7 5 8"
    Slide 4 left. That leaves 2 moves.

    1 2 3
    4 . 6
    7 5 8

Now make a sheet. Leave out `--seed` to get new puzzles, and add `> sheet.txt` to save it for printing.

    $ slide sheet boards/eight.txt eight.table --count 4 --seed 7
    SLIDING PUZZLES (seed 7)

    A move slides one tile one square into a gap (.).
    Each puzzle shows the fewest moves that reach this goal:

    +-------+
    | 1 2 3 |
    | 4 5 6 |
    | 7 8 . |
    +-------+

    1. easy      2. medium    3. hard      4. expert
    7 moves      13 moves     23 moves     28 moves
    +-------+    +-------+    +-------+    +-------+
    | 5 1 3 |    | 2 . 3 |    | 6 7 3 |    | 6 1 . |
    | . 2 6 |    | 7 8 5 |    | 4 8 1 |    | 5 3 4 |
    | 4 7 8 |    | 1 4 6 |    | 5 . 2 |    | 8 2 7 |
    +-------+    +-------+    +-------+    +-------+

## Describe your own board
Draw the goal in a text file, with spaces between the squares. This is the picture in boards/yard.txt:

    R R # B
    R . . B
    # Y B #

`#` is a wall, `.` is a gap, and a tile has a label of ASCII letters and digits. A board may have several
gaps, and tiles with the same label look alike. A move slides one tile one square into a gap.

`//` begins a comment. A title needs `//` before it, and a file holds one picture. Otherwise
`# Five puzzle` may be read as a wall and two tiles, and two pictures as one tall board. So look at the
goal that `build` prints.

### Large tiles and goal lines
More lines may come before or after the picture, in any order, with spaces between their words. This is
boards/klotski.txt:

    V V V V
    V V V V
    s H H s
    s K K s
    . K K .
    K = 2x2
    V = 2x1
    H = 1x2
    goal: K

`V = 2x1` makes every V tile 2 high and 1 wide, so this board has four. Pictures and positions repeat a
tile's label on each of its squares. Labels without a size are single squares, even where they touch. A
large tile slides whole and never turns, and every square that it enters must be a gap.

`goal:` lists the labels whose tiles must be as pictured. The others may be anywhere, and moves are
counted to the nearest such position. Without this line, the whole picture is the goal. Don't forget the
colon, since a goal line without it can be read as a row.

Sizes and the goal are part of the board, so build a new table if you change them. A line that changes
nothing, such as `A = 1x1` or a goal line that lists every label, needs no new table.

## The commands
Each command takes the board's file and then its table's.

### Hints and solutions
`hint` gives the next move of a shortest solution, and `solve` lists all of its moves. Type the position
in quotes, with its walls. If every label is one character, the spaces are optional.

A tile that has look-alikes is named by its row and column. They count from 1 at the top left, and include
walls. For a large tile, they are those of its top left square.

    $ slide build boards/yard.txt yard.table > /dev/null
    $ slide solve boards/yard.txt yard.table "RR#B/RY.B/#B.#"
    The shortest solution takes 2 moves.
      1. Slide B (row 3, column 2) right
      2. Slide Y down

When a member asks about one tile, give `hint` its label with `--tile`, in the same case as on the board.
If several tiles have that label, the hint may be about any of them. Like every hint, it leads one move
closer. So there's none if those tiles are hemmed in, or if none of their moves would help:

    $ slide hint boards/eight.txt eight.table "123/.46/758" --tile 7
    slide: no move of '7' leads closer to the goal

### Sheets
`sheet` prints eight puzzles, from easy to expert. A puzzle's difficulty is its distance from the goal,
which is the fewest moves that solve it. The four grades are the quarters of the way from the goal to
the board's hardest position.

- `--count` asks for another number of puzzles, up to 100.
- `--grade` chooses easy, medium, hard or expert. Any puzzle of a grade is about as likely as another.
- `--moves` chooses one distance instead. Use it to get the hardest puzzles, which are rare.
- `--answers` adds a page of solutions.
- `--seed` prints a sheet again, given the seed from its heading and the same options.

One kind of board can repeat its puzzles more than chance would: a large one with a goal line, at a very
rare distance whose positions lie in many games that no moves join, as they may if it's crowded. Very
rare means roughly one in a thousand of the solvable positions or fewer. Such a distance's puzzles come
from at most 100 of its games, with the free tiles shuffled among others of their size.

### Looking after tables
`check` checks every page of a table, and lists how many positions there are at each distance.

`build` replaces an old table without asking, even another board's, but it won't replace a text file. It
may not be able to tell a badly damaged table from one of your own files. So a table whose first bytes are
damaged, or that's cut to 16 bytes or fewer, has to be deleted by hand, even if `check` says to build it
again.

It's safe to stop a build with Ctrl-C. A forced kill or a power cut can leave a hidden, unfinished file
beside the table, and a disk error just as a save begins can leave an empty one. The next successful
build of that table removes them.

### Exit codes
| Exit code | Meaning |
|-|-|
| 1 | The position can't be solved, there's no hint for that `--tile`, or the board has no puzzles of that difficulty. |
| 2 | There's a mistake in the command, the board or the position, or a file can't be read or written. |
| 3 | The table is damaged, or isn't this board's. |

## Limits and times
A board may have up to 64 squares besides its walls, and up to 500,000,000 orders of its pieces. Count
each gap and each tile as one piece, however large it is. With n pieces, of which a, b and so on look
alike, there are n! / (a! b! …) orders. Klotski has 12 pieces, with four V, four s and two gaps, so it
counts as 12! / (4! 4! 2!) = 415,800.

An arrangement is a way to lay the tiles on the board. Without large tiles, each order is one. With them,
some orders don't fit, so `build` and `check` report fewer: Klotski has 65,880 arrangements.

These times are examples from a computer with four cores, and not the worst. Klotski builds at once, or
in about ten seconds if all ten tiles have different labels. Most of the largest boards that were tried
took up to a minute and a half to build, a second for a sheet of eight, and several seconds for one
of 100. Rings of 64 squares have taken two minutes to build, and 15 seconds for a sheet of 100. A nearly
empty 8 by 8 board with a large tile took eight minutes to build. The largest boards need about 260 MB
of memory, and their tables are about 125 MB.

## What's proved, and what's tested
The table has a place for each order of the pieces. Each place holds a mark of two bits, which gives the
distance modulo three, or says that the goal can't be reached. The marks are kept in pages, each with its
own checksum, after a header that has the board, and a count and some examples for each distance.

`stet prove --thorough` checks the proofs, and `stet test --thorough --scripts` runs the tests.

### Proved
The proofs begin once the board and the position have been read, and end before the answer is put into
words. They don't rule out a command that crashes, never ends or refuses a sound table.

- Every arrangement has exactly one place in the table, which no other shares. Without large tiles, no
  place is spare.
- A board is accepted exactly when it has a tile, a gap, at most 64 squares besides its walls, and at
  most 500,000,000 orders of its pieces.
- A move is legal exactly when a whole tile slides one square and enters only gaps. No move splits a
  tile, turns it, or puts it over a wall, the edge or another tile.
- The search gives every arrangement its true mark: its fewest moves to any solved position, modulo
  three, or "can't be reached" exactly when no moves lead to one.
- Each mark that a hint or a solution follows is read from the spot where the build put it, and only from
  a page that passes its check. Saving the pages to disk is only tested.
- A page passes its check exactly when it has the right checksum, page number and board's id. Changing
  any one byte makes it fail. Wider damage is all but certain to, but that isn't proved.
- The check that `build` makes before replacing a file never passes plain text, and no build succeeds
  without passing it after the pages are written. That it looks at the right file, before that file
  is replaced, is only tested.
- Whatever a table holds:
  - A solution, or an answer on a sheet, has only legal moves and ends at a solved position.
  - A sheet has no puzzle twice.
  - A `--tile` hint moves a tile with that label.
- If the table is as it was built, apart from damaged pages that fail their checks, and nothing changes
  it during the command:
  - A hint, with or without `--tile`, is a legal move that leads exactly one move closer to the nearest
    solved position. Its number of moves left is right.
  - A solution, or an answer on a sheet, is a shortest one.
  - `--tile` says that no move leads closer only if no tile with that label has such a move.
  - A position is called impossible only if no moves solve it.

### Checked on every run
A command checks that the table was made for this very board, that the file is as long as it should be,
that every page that it reads is sound, and that each puzzle's solution is as long as was asked for.

### Only tested
- The commands finish without a crash, and a sound table is never refused.
- A board's walls, tiles, sizes and goal, and a position, are read as they were written.
- The wording, pictures and layout are right, and just the solved positions are called "the goal already".
  Printed hints, solutions, sheets and answer pages are played on a plain model of the game, on
  generated boards of up to 64 squares with walls, look-alikes, large tiles and goal lines.
- `--tile` is read correctly from the command line, and accepts just the labels in the picture.
- The number of arrangements on a board with large tiles is right, and so are the header's counts and
  examples. The hardest position's moves, the grades and a sheet's being as full as it can be all rest on
  those. The counts match the model's, the known figures for Klotski and the 3 by 3 and 3 by 4 puzzles,
  and a formula for a corridor of 64 squares.
- Sheets vary. By distance, by grade or mixed, a year of weekly sheets has at least three quarters as many
  different puzzles as if they were drawn from a hat that held them all. Where the hat has 1,000 or more,
  none is on more than eight sheets. That's tested on generated boards, awkward ones and crowded ones
  with goal lines, and NOTES.md's figures are tested on their own boards.
- A command that needs a damaged page, or is given another board's table or one of the wrong size, prints
  no answer and exits with 3. Each page of a table is damaged in turn.
- A build that is killed, loses power or meets a failing disk leaves the old table or the new.
- Ctrl-C, a request to terminate, a closed terminal or a failed write, at any step of a build, leaves no
  unfinished file.
- The next successful build removes what killed builds of its table left, however many ran at once, and
  it leaves the tutor's files and running builds alone.
- A folder that is missing or can't be written in is reported before the search.
- A build doesn't replace a file that isn't a table, even one that's saved while it searches. One that's
  saved under the table's name later still, as the finished table is synced, can be lost.
- A sample board's table has the same bytes as in the first version, and two sample seeds give the
  sheets that they gave before.
