# Notes

## Open questions
- **Can a tile cover several squares, as in Klotski?** The spec doesn't say. Here a tile covers one
  square, and a move slides one tile one square into a gap. A board may have several gaps.
- **How many arrangements are too many?** Here, more than 500,000,000. That admits the 3 by 4 puzzle
  with eleven different tiles, and keeps a table to about 125 MB.
- **How small is a small board?** Here, at most 64 squares that aren't walls.
- **What is a puzzle's difficulty?** Here, the fewest moves that solve it.

## Rules that must always hold
1. Every arrangement has exactly one place in the table, and every place has one arrangement.
2. A board with too many arrangements is refused before any searching or writing.
3. Each hint is a legal move that leads exactly one move closer to the goal.
4. A position is called impossible only if no moves lead from it to the goal.
5. A table made for another board, or a damaged page, never supplies an answer.
6. A puzzle on a sheet takes exactly as many moves as the sheet says, and is on it only once.
7. A build that fails or is cut off leaves the old table as it was.
