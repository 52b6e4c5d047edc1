# Notes

## Open questions
None.

## Rules that must always hold
1. Every arrangement has exactly one place in the table, which no other shares. Only a board with large
   tiles may have spare places.
2. A board with too many arrangements is refused before any searching or writing.
3. Each hint, with or without `--tile`, is a legal move that leads exactly one move closer to the nearest
   solved position.
4. A position is called impossible only if no moves lead from it to any solved position.
5. A table made for another board, or a damaged page, never supplies an answer.
6. A puzzle on a sheet takes exactly as many moves as the sheet says, is on it only once, and never
   comes from a damaged page.
7. A build that fails, or is stopped by Ctrl-C, a request to terminate or a closed terminal, leaves no
   unfinished file under any name, except that a disk error just as a save begins can leave an empty
   hidden one. However a build ends, the table's name has what it had before, or the whole new table.
8. A build never replaces a text file, which is one that isn't empty and has no zero byte. Text that
   another program saves under the table's name during the build's final sync needs no protection.
9. A large tile always moves whole: no hint, solution or sheet splits it, turns it, or puts it over a
   wall, the edge or another tile.
10. A hint that's asked for with `--tile` never moves a tile with another label.
11. A line that changes nothing, such as `A = 1x1` or a goal line that lists every label, doesn't make
    another board. A goal line that leaves out a label does, even if that tile could be nowhere else.
12. Clearing up never removes the tutor's own files, or spoils a build that's still running.

## Other rules
- A tile covers one square, unless a line such as `V = 2x1` gives its label a size. A move slides one
  whole tile one square, and every square that it enters must be a gap. A board may have several gaps.
- Given a `goal:` line, a position is solved when those labels' tiles are as pictured, even if no moves
  lead from it to the picture. Without one, only the picture is solved.
- A goal line that lists every label is still shown, by `build` and on sheets.
- A board has at most 500,000,000 orders of its pieces, where a large tile is one piece, and at most 64
  squares that aren't walls. `build` and `check` report the ways that the tiles can really be laid.
  So a refusal speaks of orders if the board has large tiles, and otherwise of arrangements.
- Size and goal lines may come anywhere, even between the picture's rows. `goal:` and a size's `x` are
  lower case. `K=2x2` and `goal:K` are refused, for want of spaces.
- A puzzle's difficulty is the fewest moves that solve it.
- Positions that differ only in free tiles' labels are different puzzles, so one sheet may have both.
- The grades are the four quarters of the way from the goal to the board's hardest position. A board
  whose hardest takes under four moves lacks some grades.
- A sheet never has a solved position as a puzzle. If the board has fewer puzzles than were asked for,
  the sheet has them all, and says so.
- Different seeds draw widely on a distance's positions, but a sheet doesn't know of earlier ones, so
  a puzzle can come again by chance. The same table, options and seed give the same sheet.
- Sheets draw widely even where a goal line leaves many games that no moves join, except at the very
  rare distances that README.md describes.
- A sheet without `--grade` or `--moves` has as many puzzles of each grade as an even spread over the
  distances would. Within a grade, each puzzle has about the same chance, so rare distances seldom come.
- A year is 52 sheets, with seeds 0 to 51. In a grade with 1,000 puzzles or more, none is on more than
  eight of a year's sheets of eight or twelve.
- With sheets of eight, a year of the 3 by 4 puzzle has at least 390 different puzzles at 42 moves or at
  46, 300 at 50, and 350 in the easy grade. Klotski's expert grade has 350. The crowded board in
  test/years.sh has 300 at 1 move or at 5, and 250 at 10. On those boards and the 3 by 3 puzzle, a sheet
  of eight takes under two seconds, and one of 100 under ten.
- A sheet is 72 columns wide, but a very wide board, or a long list of the goal's labels, is printed
  past them.
- Spacing and comments in a board's file don't matter, nor does the order of its size and goal lines, or
  of the goal's labels. Any change to the picture, the sizes or the goal, even to a label's case, makes
  another board, which needs its own table. Labels are ASCII.
- Any of Unicode's spaces separates squares, and any of its line ends, even a form feed, ends a row.
  A board's file is UTF-8, but its comments may be in an encoding such as Windows-1252. A file with a
  zero byte, as UTF-16 has, is refused.
- A tile that has look-alikes is named with its row and column, counted from 1 at the top left,
  including walls. For a large tile, they are those of its top left square.
- `--tile` gives a hint whenever some tile with that label has a move that leads closer. Its label is
  checked after the board and the table's header, and before the position.
- `--tile` names no move when none leads closer. A tile that can slide, but only farther away or to a
  position that's just as far, gets no hint, in the same words as one that's hemmed in.
- A position with too many or too few of a label is refused with a count of tiles, and not of squares.
- A hint reads the pages along a whole solution, and a sheet those that it comes across, which can be
  anywhere even for easy puzzles. With a goal line, a sheet usually reads every page. Damage to a page
  that's read stops the command with nothing printed. Damage elsewhere doesn't, unless it's in the header
  or changes the file's size. A hint reads the same pages with `--tile` as without it.
- The checks catch accidents. A table that's forged on purpose needs no defence.
- Besides its marks, a table keeps the number of positions at each distance and up to 100 examples of
  each, from which a sheet can set out to find others. That's why a sheet has at most 100 puzzles.
- `build` may replace another board's table, without asking.
- `build` replaces only an empty file, or one that has a zero byte and whose first line is
  `slide table 1`, as a table's is. It looks before the search, and again just before the new table is
  synced and takes the name. A table whose first bytes are damaged has to be deleted by hand.
- A build that can't begin a save, as in a folder that's missing or can't be written in, is refused
  before the search, and leaves nothing. A mistake in the board is reported first.
- Ctrl-C stops a build within a second or two, even during the search. The build prints nothing, and
  ends by the signal. If the table is already being synced, that finishes first, and the table stays.
- While it saves, a build heeds Ctrl-C even if a script started it with `&`. Under `nohup` it outlives
  the terminal.
- A forced kill, a power cut or rule 7's disk error can leave a hidden file beside the table. The next
  successful build of that table removes all such files, and leaves other tables' alone. One that can't
  be removed, or is in a folder that can't be listed, stays, and the build still succeeds.
- A hidden file is known by its name, such as `.table.77203729b376a83f-2.saving~`. Text under such a name
  is kept, unless the save itself needs that very name.
