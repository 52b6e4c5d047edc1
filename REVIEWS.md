# Reviews

## 2027-01-08, at dc48a10
No wrong hint, solution, distance or puzzle turned up, and no panic. There are four lesser bugs.

### What was tried
- 1,772 random boards with walls, look-alikes, large tiles, goal lines and odd labels, against a
  separate model: the counts, hints with and without `--tile` for every label, solutions, and sheets of
  each kind with their answers. All agreed.
- Six large boards, most near a limit, and a year of sheets at some 130 distances of crowded boards.
- Tables that were cut short, damaged on each page in turn, or replaced, overwritten or cut during a
  sheet. Links, pipes, a file-size limit, and `build` piped into itself.
- Two builds at once, and seven signals during a save.
- Odd sizes, comments, positions and `--tile` labels, and the ends of each option's range.

### Bugs, worst first
**1. On a crowded board with a goal line, sheets keep repeating about a hundred puzzles.** Build this:

    V V V V V
    V V V V V
    H H H H s
    H H H H s
    H H H H s
    R R H H .
    V = 2x1
    H = 1x2
    R = 1x2
    goal: R

Then run `sheet BOARD TABLE --moves N --seed S` for seeds 0 to 51, a year, or 0 to 207, four years.
Different seeds should draw widely. NOTES.md says so, and the owner's ticket (79609f6) asks for it "on
any board", "and not on a fixed hundred". These are the different puzzles that came, with what a draw
from a hat would give in brackets:

| Moves | Positions | In a year's 416 | In four years' 1,664 |
|-|-|-|-|
| 1 | 10,747 | 105 (408) | 111 (1,542) |
| 5 | 7,041 | 203 (404) | 260 (1,483) |
| 10 | 942 | 129 (337) | 145 (782) |

Without `--moves`, the year had 240 different puzzles. So members get puzzles whose answers they've
seen. NOTES.md mentions a limit of 100 games, but no ticket allows it. Klotski itself was fine.

**2. A mistyped folder is reported only after the whole search, which is then lost.** Run
`build BOARD no/table`, where there's no folder `no`. That can be known at once, so it should exit 2 at
once, as it does when the name is a text file's. It gave "no such file or folder" after 19 seconds for
the 3 by 4 puzzle, and after 118 for a ring. The ring is the edge of a 17 by 17 board that's all walls
inside. Its first row begins `. . B C D`, its other squares are `A`, and it has `goal: B`.

**3. A refusal says that a board has over 500,000,000 arrangements when it hasn't.** In bug 1's board,
change the first two `s` to `x` and `y`, and build it. It has six times that board's 2,744,352
arrangements, which is 16,466,112. Refusing it is right, since its pieces have 588,107,520 orders, and
that should be the reason given. The program says "the board has more than 500,000,000 arrangements",
which is false as `build`, `check` and README.md use the word.

**4. A killed build's hidden file can stay for good.** Start two builds of `1 2 3 4 5 6 7 8 9 10 11 .`
to the same table. While both are saving, `kill -9` the one that began to save last. Then build again.
NOTES.md says that the next build removes the unfinished file. After two more builds, a hidden file of
65 MB, whose name ends in `-2.saving~`, was still there. After a lone killed build, it's removed.

### For the owner to decide
- `--tile` has the same words for a tile that's hemmed in as for one that can only slide the wrong way.
  On boards/eight.txt at `123/.46/758`, both 3 and 7 get "no move of '…' leads closer to the goal".
  This is NOTES.md's open question.
- Hints and answer pages say "row 3, column 1", but neither they nor README.md say that walls count.
- README.md's times aren't the worst. Bug 2's ring took 126 seconds to build, against "a minute and a
  half". A ring that begins `. . . . B`, with no goal line, took 15 seconds for a sheet of 100.

These gaps are ones that the owner has already accepted. Each was tried, and can still hurt:
- Text that's saved under the table's name during the final sync is replaced, with exit 0.
- A table that's edited and given new checksums passes `check`, and calls a position impossible that's
  one move from the goal.
- `# Five puzzle` above a board three squares wide is read as a row. Only the printed goal shows it.
