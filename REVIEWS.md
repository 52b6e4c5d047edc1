# Reviews

## 2027-01-08, at dc48a10
No wrong hint, solution, distance or puzzle turned up, and no panic. There are four lesser bugs.

### What was tried
- 1,772 random boards with walls, look-alikes, large tiles, goal lines and odd labels, against a
  separate model: the counts, hints with and without `--tile` for every label, solutions, and sheets of
  each kind with their answers. All agreed.
- Six large boards, most near a limit, and a year of sheets at some 130 distances of crowded boards.
- Tables that were cut short, damaged on each page in turn, or replaced, overwritten or cut during a
  sheet. Links, pipes, a file-size limit, and `build` piped into itself.
- Two builds at once, and seven signals during a save.
- Odd sizes, comments, positions and `--tile` labels, and the ends of each option's range.

### Bugs, worst first
**1. On a crowded board with a goal line, sheets keep repeating about a hundred puzzles.** Build this:

    V V V V V
    V V V V V
    H H H H s
    H H H H s
    H H H H s
    R R H H .
    V = 2x1
    H = 1x2
    R = 1x2
    goal: R

Then run `sheet BOARD TABLE --moves N --seed S` for seeds 0 to 51, a year, or 0 to 207, four years.
Different seeds should draw widely. NOTES.md says so, and the owner's ticket (79609f6) asks for it "on
any board", "and not on a fixed hundred". These are the different puzzles that came, with what a draw
from a hat would give in brackets:

| Moves | Positions | In a year's 416 | In four years' 1,664 |
|-|-|-|-|
| 1 | 10,747 | 105 (408) | 111 (1,542) |
| 5 | 7,041 | 203 (404) | 260 (1,483) |
| 10 | 942 | 129 (337) | 145 (782) |

Without `--moves`, the year had 240 different puzzles. So members get puzzles whose answers they've
seen. NOTES.md mentions a limit of 100 games, but no ticket allows it. Klotski itself was fine.

**2. A mistyped folder is reported only after the whole search, which is then lost.** Run
`build BOARD no/table`, where there's no folder `no`. That can be known at once, so it should exit 2 at
once, as it does when the name is a text file's. It gave "no such file or folder" after 19 seconds for
the 3 by 4 puzzle, and after 118 for a ring. The ring is the edge of a 17 by 17 board that's all walls
inside. Its first row begins `. . B C D`, its other squares are `A`, and it has `goal: B`.

**3. A refusal says that a board has over 500,000,000 arrangements when it hasn't.** In bug 1's board,
change the first two `s` to `x` and `y`, and build it. It has six times that board's 2,744,352
arrangements, which is 16,466,112. Refusing it is right, since its pieces have 588,107,520 orders, and
that should be the reason given. The program says "the board has more than 500,000,000 arrangements",
which is false as `build`, `check` and README.md use the word.

**4. A killed build's hidden file can stay for good.** Start two builds of `1 2 3 4 5 6 7 8 9 10 11 .`
to the same table. While both are saving, `kill -9` the one that began to save last. Then build again.
NOTES.md says that the next build removes the unfinished file. After two more builds, a hidden file of
65 MB, whose name ends in `-2.saving~`, was still there. After a lone killed build, it's removed.

### For the owner to decide
- `--tile` has the same words for a tile that's hemmed in as for one that can only slide the wrong way.
  On boards/eight.txt at `123/.46/758`, both 3 and 7 get "no move of '…' leads closer to the goal".
  This is NOTES.md's open question.
- Hints and answer pages say "row 3, column 1", but neither they nor README.md say that walls count.
- README.md's times aren't the worst. Bug 2's ring took 126 seconds to build, against "a minute and a
  half". A ring that begins `. . . . B`, with no goal line, took 15 seconds for a sheet of 100.

These gaps are ones that the owner has already accepted. Each was tried, and can still hurt:
- Text that's saved under the table's name during the final sync is replaced, with exit 0.
- A table that's edited and given new checksums passes `check`, and calls a position impossible that's
  one move from the goal.
- `# Five puzzle` above a board three squares wide is read as a row. Only the printed goal shows it.

## 2027-01-08, a second review, at 2435359
This looked where the first didn't. Again there was no wrong hint, solution or puzzle, no lost data and
no panic. There's one more lesser bug, and two slight ones. The code hasn't changed, so bugs 1 to 4 stand.

### What was tried
- 4,998 board files and 8,180 positions with typing slips, odd spaces and stray bytes, against a separate
  reader: what's accepted, the goal as it was read, and "the goal already". All agreed.
- A year of sheets of each grade on five boards. A year with `--moves` at some 600 distances of 188 other
  boards, among them Klotski with ten labels, corridors, and a ring whose hardest takes 6,337 moves. With
  `--moves`, each year had at least four fifths of the different puzzles that a hat would give.
- 582 builds, each with an error or a signal injected at one system call. The table was always the old or
  the whole new one. Ctrl-C stopped a long search with a large tile at once.
- Each page of a table swapped with its neighbor, blanked, or taken from another board's table.
- Earlier versions (18b0b29 and 7fb9310), on six boards each, and other numbers of cores: the tables have
  the same bytes. Six sheets, and hints and solutions for their 600 puzzles, are as before `--tile`.
- Odd and very long file names, options repeated or put first, a full or closed standard output, and
  memory on large boards with many gaps.

### Bugs, worst first
**5. Sheets by grade set the same few puzzles week after week, even on the sample boards.** Run
`sheet boards/eight.txt TABLE --grade expert --count 12 --seed S` for seeds 0 to 51. Both `647/85./321`
and `867/254/3.1` are on all 52 sheets, though the board has 65,352 expert puzzles. Every sheet of eight
has one of the two. On `1 2 3/4 5 .`, every expert sheet of eight has `45./123`, one of 87.

Another seed should give other puzzles when the grade has plenty. The owner's complaint (79609f6) was
that "members get puzzles whose answers they've been shown". NOTES.md says that a puzzle comes again "by
chance", and README.md that a year has three quarters of what a hat would give. With sheets of eight:

| Board | Grade | Puzzles of that grade | Different in a year | From a hat of them |
|-|-|-|-|-|
| boards/klotski.txt | expert | 4,582 | 267 | 398 |
| The 3 by 4 puzzle | easy | 10,029 | 273 | 408 |

The ticket's own figures are for one distance at a time. If the owner wants each sheet to have the same
spread of distances even so, then NOTES.md and README.md should say that some puzzles always come again.

**6. A build that meets a disk error as it begins to save can leave an empty hidden file.** Build
boards/eight.txt over an existing table `fi/t`, under `strace -f -e inject=close:error=EIO:when=17`. That
fails the closing of the old table, just after the hidden file is made. The same happens with
`newfstatat`, and 9 or 10. Rule 7 says that a failed build leaves no unfinished file. It exited 2, and
left a file of 0 bytes whose name ends in `.saving~`. The old table was whole, and the next build removed
the file. This was seen only with injected errors, and may be the toolchain's to mend.

**7. A table that's cut to 14, 15 or 16 bytes gets advice that doesn't work.** Keep the first 16 bytes
of boards/eight.txt's table. `check` says "the table was cut short or added to. Build it again", and
`build` then says that it "isn't a table, so it wasn't replaced". Refusing is right by rule 8, so
`check` should say that it isn't a table, as it does for 5 bytes.

### For the owner to decide
- A sheet can set one puzzle several times, with only the free tiles' labels changed. Give Klotski's ten
  tiles different labels (`ABCD/ABCD/aHHb/cKKd/.KK.`), and keep `goal: K`. With `--moves 126 --seed 1`,
  puzzles 3, 5 and 7 are solved by the same slides, and so are 1, 4 and 6.
- A table whose first page is blanked has to be deleted by hand. NOTES.md says so, but neither README.md
  nor any message tells the tutor.
- `goal 1 3`, without its colon, under `1 2 3/4 5 .` is read as a third row. As with a title, only the
  printed goal shows it.
- Rule 11 holds for its two examples, but not for every line that changes nothing. On `K K 1/K K .` with
  `K = 2x2`, adding `goal: 1` leaves the same one solved position, yet the table is then another board's.
