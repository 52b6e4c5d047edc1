# Notes

## Rules that must always hold
1. Every arrangement has exactly one place in the table, which no other shares. Only a board with large
   tiles may have spare places.
2. A board whose pieces have too many orders is refused before any searching or writing.
3. Each hint is a legal move that leads exactly one move closer to the nearest solved position. With
   `--tile` it moves a tile with that label, and there's one whenever such a tile can lead closer.
4. A position is called impossible only if no moves lead from it to any solved position.
5. A large tile always moves whole: no hint, solution or sheet splits it, turns it, or puts it over a
   wall, the edge or another tile.
6. A puzzle on a sheet takes exactly as many moves as the sheet says, and is on it only once.
7. A table made for another board, or a damaged page, never supplies an answer or a puzzle. This is about
   accidents, and a table that's forged on purpose needs no defence.
8. Any change to the picture, the sizes or the goal makes another board, even a change to a label's case,
   or a goal line that leaves out a tile which could be nowhere else. Spacing, comments and the order of
   size and goal lines or of the goal's labels don't. Nor does `A = 1x1`, or a goal line with every label.
9. However a build ends, the table's name has what it had before, or the whole new table.
10. A build never replaces a text file, which is one that isn't empty and has no zero byte. Text that
    another program saves under the table's name during the build's final sync needs no protection.
11. A build that fails, or is stopped by Ctrl-C, a request to terminate or a closed terminal, leaves no
    unfinished file, except that a disk error just as a save begins can leave an empty hidden one. A
    forced kill or a power cut can leave a hidden file too. Clearing those up never removes the tutor's
    own files, or spoils a build that's still running.

## Other rules
These are the ones that neither SPEC.md nor README.md gives.

### Boards and positions
- Any of Unicode's spaces separates squares, and any of its line ends, even a form feed, ends a row.
  A board's file is UTF-8, but its comments may be in an encoding such as Windows-1252. A file with a
  zero byte, as UTF-16 has, is refused.
- Size and goal lines may even come between the picture's rows. `goal:` and a size's `x` are lower case.
  `K=2x2` and `goal:K` are refused.
- `build` and sheets show a goal line, even one that lists every label.
- The refusal of a board that's over the limit speaks of orders if the board has large tiles, and
  otherwise of arrangements.
- A position with too many or too few of a label is refused with a count of tiles, and not of squares.
- `--tile`'s label is checked after the board and the table's header, and before the position.

### Sheets
- A board whose hardest position takes under four moves lacks some grades.
- A sheet without `--grade` or `--moves` has as many puzzles of each grade as an even spread over the
  distances would.
- A sheet never has a solved position as a puzzle. Positions that differ only in free tiles' labels are
  different puzzles. If the board has fewer than were asked for, the sheet has them all, and says so.
- A sheet doesn't know of earlier ones, so a puzzle can come again by chance. A year is 52 sheets, with
  seeds 0 to 51, and README.md's limit on repeats is for sheets of eight or twelve. With sheets of eight,
  a year of the 3 by 4 puzzle has at least 390 different puzzles at 42 moves or at 46, 300 at 50, and 350
  in the easy grade. Klotski's expert grade has 350. The crowded board in test/years.sh has 300 at 1 move
  or at 5, and 250 at 10.
- On those boards and the 3 by 3 puzzle, a sheet of eight takes under two seconds, and one of 100 under ten.
- A sheet is 72 columns wide, but a very wide board, or a long list of the goal's labels, is printed
  past them.

### Damaged tables
- Damage stops a command only if it's in the header or on a page that's read, or changes the file's size.
  A hint, with or without `--tile`, reads the pages along a whole solution. A sheet reads those that it
  comes across, which can be anywhere even for easy puzzles, and with a goal line usually all of them.

### Building
- `build` replaces only an empty file, or one that has a zero byte and whose first line is
  `slide table 1`, as a table's is. It looks before the search, and again just before the new table is
  synced and takes the name.
- A build that can't begin a save is refused before the search. A mistake in the board is reported first.
- Ctrl-C stops a build within a second or two, even during the search. The build prints nothing, and
  ends by the signal. If the table is already being synced, that finishes first, and the table stays.
  While it saves, a build heeds Ctrl-C even if a script started it with `&`. Under `nohup` it outlives
  the terminal.
- A successful build knows its table's hidden files by their names, such as
  `.table.77203729b376a83f-2.saving~`, and leaves other tables' alone. One whose first 4,096 bytes are
  text is kept, unless the save itself needs that very name. One that can't be removed, or is in a folder
  that can't be listed, stays, and the build still succeeds.
