# slide

Exact hints and graded puzzle sheets for home-made sliding puzzles. `slide` searches outward from a
board's goal once, and saves a table with two bits for every arrangement: its distance modulo three,
or a mark that it can't be reached. Hints and sheets then come straight from the table.

Build it with `stet build -o tmp/slide`, and put that file on your PATH.

## Describe a board
Draw the goal in a text file, with spaces between the squares. This is boards/yard.txt:

    R R # B
    R . . B
    # Y B #

`#` is a wall, `.` is a gap, and a tile has a label of letters and digits. Tiles with the same label
look alike. `//` begins a comment. A move slides one tile one square into a gap.

A title needs `//` before it, and a file holds one picture. Otherwise `# Five puzzle` may be read as a
wall and two tiles, and two pictures as one tall board. So look at the goal that `build` prints.

### Large tiles and goal lines
More lines may come before or after the picture, in any order, with spaces between their words. This is
boards/klotski.txt:

    V V V V
    V V V V
    s H H s
    s K K s
    . K K .
    K = 2x2
    V = 2x1
    H = 1x2
    goal: K

`V = 2x1` makes every V tile 2 high and 1 wide, so this board has four. Pictures and positions repeat a
tile's label on each of its squares. Labels without a size are single squares, even where they touch. A
large tile slides whole and never turns, and every square that it enters must be a gap. If it has
look-alikes, a hint names its top left square.

`goal:` lists the labels whose tiles must be as pictured. The others may be anywhere, and distances go
by the nearest such position. Without this line, the whole picture is the goal.

Sizes and the goal are part of the board, so build a new table if you change them. A line that changes
nothing, such as `A = 1x1` or a goal line that lists every label, needs no new table.

### Limits
A board may have up to 64 squares besides its walls, and up to 500,000,000 orders of its pieces. Count
each gap and each tile as one piece, however large it is. With n pieces, of which a, b and so on look
alike, there are n! / (a! b! …) orders. Klotski has 12 pieces, with four V, four s and two gaps, so it
counts as 12! / (4! 4! 2!) = 415,800.

The table has a place for each order. Without large tiles, each is an arrangement. With them, some
don't fit on the board, so `build` and `check` report fewer: Klotski has 65,880 arrangements.

On four cores, Klotski builds at once, or in about ten seconds if all ten tiles have different labels.
The largest boards took up to a minute and a half without large tiles, and eight minutes for a nearly
empty 8 by 8 board with one. They need about 260 MB of memory, and their tables are about 125 MB. A
sheet of eight from them takes up to about a second, and one of 100 several seconds.

## Use it

    $ slide build boards/eight.txt eight.table
    181,440 of 362,880 arrangements can be solved. The hardest takes 31 moves.

    The goal, as it was read:

    1 2 3
    4 5 6
    7 8 .

    $ slide hint boards/eight.txt eight.table "1 2 3/. 4 6/7 5 8"
    Slide 4 left. That leaves 2 moves.

    1 2 3
    4 . 6
    7 5 8

Type a position in quotes, with its walls, and with `/` between the rows. If every label is one
character, the spaces are optional.

When a member asks about one tile, give its label with `--tile`, in the same case as on the board:

    $ slide hint boards/klotski.txt klotski.table "VsVV/V.VV/ssKK/VsKK/VHH." --tile H
    Slide H right. That leaves 40 moves.

    V s V V
    V . V V
    s s K K
    V s K K
    V . H H

If several tiles have that label, the hint may be about any of them. Like every hint, it leads one move
closer. So there's none if those tiles are hemmed in, or if none of their moves would help:

    $ slide hint boards/eight.txt eight.table "123/.46/758" --tile 7
    slide: no move of '7' leads closer to the goal

These are the other commands:

    $ slide solve boards/eight.txt eight.table "123/.46/758"
    $ slide sheet boards/eight.txt eight.table
    $ slide sheet boards/eight.txt eight.table --grade hard --count 12 --answers
    $ slide sheet boards/eight.txt eight.table --moves 10 --seed 42
    $ slide check boards/eight.txt eight.table

- `build` won't replace a text file, and it's safe to stop it with Ctrl-C. If it's forcibly killed,
  the next successful build of that table removes the hidden file that it left.
- `solve` lists a whole shortest solution.
- `sheet` prints eight puzzles, from easy to expert, or `--count` of them, up to 100. `--grade` (easy,
  medium, hard or expert) or `--moves` chooses one difficulty. `--answers` adds a page of solutions.
  Any puzzle of a grade is about as likely as another, so ask for the rare hardest ones with `--moves`.
  To print a sheet again, give the same options and the `--seed` from its heading.
- `check` checks every page of a table, and lists how many positions there are at each distance.

One kind of board can still repeat its puzzles more than chance would: a large one with a goal line, at a
very rare distance whose positions lie in many games that no moves join, as they may if it's crowded. Very
rare means roughly one in a thousand of the solvable positions or fewer, and `check` shows the counts.
Such a distance's puzzles come from at most 100 of its games, with the free tiles shuffled among others
of their size.

| Exit code | Meaning |
|-|-|
| 1 | The position can't be solved, there's no hint for that `--tile`, or the board has no puzzles of that difficulty. |
| 2 | There's a mistake in the command, the board or the position, or a file can't be read or written. |
| 3 | The table is damaged, or isn't this board's. |

## What's proved, and what's tested
The proofs begin once the board and the position have been read, and end before the answer is put into
words. They don't rule out a command that crashes, never ends or refuses a sound table.

Proved:
- Every arrangement has exactly one place in the table, which no other shares. Without large tiles, no
  place is spare.
- A board is accepted exactly when it has a tile, a gap, at most 64 squares besides its walls, and at
  most 500,000,000 orders of its pieces.
- A move is legal exactly when a whole tile slides one square and enters only gaps. No move splits a
  tile, turns it, or puts it over a wall, the edge or another tile.
- The search gives every arrangement its true mark: its fewest moves to any solved position, modulo
  three, or "can't be reached" exactly when no moves lead to one.
- Each mark is read from the spot where the build put it, and only from a page that passes its check.
  Saving the pages to disk is only tested.
- A page passes its check exactly when it has the right checksum, page number and board's id. Changing
  any one byte makes it fail. Wider damage is all but certain to, but that isn't proved.
- The check that `build` makes before replacing a file never passes plain text, and no build succeeds
  without passing it after the pages are written. That it looks at the right file, before that file
  is replaced, is only tested.
- Whatever a table holds:
  - A solution, or an answer on a sheet, has only legal moves and ends at a solved position.
  - A sheet has no puzzle twice.
  - A `--tile` hint moves a tile with that label.
- If the table is as it was built, apart from damaged pages that fail their checks, and nothing changes
  it during the command:
  - A hint, with or without `--tile`, is a legal move that leads exactly one move closer to the nearest
    solved position. Its number of moves left is right.
  - A solution, or an answer on a sheet, is a shortest one.
  - `--tile` says that no move leads closer only if no tile with that label has such a move.
  - A position is called impossible only if no moves solve it.

Checked on every run: that the table was made for this very board, that the file is as long as it
should be, that every page that's read is sound, and that each puzzle's solution is as long as was
asked for.

Only tested:
- That the commands finish without a crash, and that a sound table is never refused.
- That a board's walls, tiles, sizes and goal, and a position, are read as they were written.
- All wording, pictures and layout, and that just the solved positions are called "the goal already".
  Printed hints, solutions, sheets and answer pages are played on a plain model of the game, on
  generated boards of up to 64 squares with walls, look-alikes, large tiles and goal lines.
- Reading `--tile` from the command line, and that just the labels in the picture are accepted.
- The number of arrangements on a board with large tiles, and the header's counts and examples for each
  distance. So is what rests on them: the hardest position's moves, from which the grades are measured,
  and that a sheet is as full as it can be. The counts match the model's, the known figures for Klotski
  and the 3 by 3 and 3 by 4 puzzles, and a formula for a corridor of 64 squares.
- That sheets vary. By distance, by grade or mixed, a year of them has at least three quarters as many
  different puzzles as a draw from a hat would give. Where the hat has 1,000 or more, none is on more
  than eight sheets. That's tested on generated boards, awkward ones and crowded ones with goal lines,
  and NOTES.md's figures are tested on their own boards.
- That a command which needs a damaged page, or is given another board's table or one of the wrong
  size, prints nothing and exits with 3. Each page of a table is damaged in turn.
- That a build which is killed, loses power or meets a failing disk leaves the old table or the new.
- That Ctrl-C, a request to terminate, a closed terminal or a failed write, at any step of a build,
  leaves no unfinished file.
- That the next successful build removes what killed builds of its table left, however many ran at once,
  and that it leaves the tutor's files and running builds alone.
- That a folder which is missing or can't be written in is reported before the search.
- That a build doesn't replace a file that isn't a table, even one that's saved while it searches.
  One that's saved under the table's name later still, as the finished table is synced, can be lost.
- That a table's bytes are the same as in the first version, for one sample board.
