// Draws a puzzle at a given distance. A mark doesn't tell a position's distance, so there are two
// ways to find one:
// - From the marks: sample all the positions with the right mark, and solve each until one fits.
//   That can find any position, but takes long if the distance is rare.
// - From the examples: wander off from one of those in the table's header, keeping track of the
//   distance. That suits even the rarest, but stays in the games that the examples are in.
import random { Rng }
import ./board { Board }
import ./distances { solves, takes }
import ./marks { Mark, count_marks, find_mark, mark_for, unreachable }
import ./moves { Move, after_move, legal_moves }
import ./search { Level, examples_per_level }
import ./solver
import ./table_file { BadTable, Table, marks_per_page }
import ./tiling { Position, gap }

pub data Puzzle { position: Position, solution: List<Move> }

// Returns a puzzle that isn't one of those taken. The distance must have such a one.
pub fn fresh_puzzle(
  edit table: Table,
  edit sampler: MarkSampler,
  distance: Size,
  taken: [Puzzle],
  edit rng: Rng,
) -> Puzzle {
  claim table.follows(old table)
  claim if succeeds {
    every puzzle in taken { puzzle.position != result.position }
  }

  claim if succeeds {
    solves(table.board, result.position, result.solution) and result.solution.size == distance
  }

  claim if succeeds and table.is_truthful() { takes(table.board, result.position, distance) }

  position = if needs_marks(table, distance) and can_afford_marks(table.levels, distance, taken) {
    position_from_marks(edit table, edit sampler, distance, taken, edit rng)
  } else {
    position_from_examples(edit table, distance, taken, edit rng)
  }

  solution = solver.solve(edit table, position) else fail BadTable.inconsistent
  if solution.size != distance { fail BadTable.inconsistent }
  Puzzle { position, solution }
}

fn is_fresh(position: Position, taken: [Puzzle]) -> Bool {
  taken.all(puzzle => puzzle.position != position)
}

// With a goal line, no moves may lead from a level's examples to the rest of it.
fn needs_marks(table: Table, distance: Size) -> Bool {
  table.board.goal_kinds is not none and table.levels[distance].count > examples_per_level
}

// The rarer a distance's fresh positions are, the more others are sampled and solved to find one.
// Sampling a position counts as a step, and so does each move of its solution.
fn can_afford_marks(levels: [Level], distance: Size, taken: [Puzzle]) -> Bool {
  fresh = levels[distance].count - taken.count(puzzle => puzzle.solution.size == distance)
  steps_to_solve_all = sharing_a_mark(levels, distance).sum(at => levels[at].count * (at + 1))
  steps_to_solve_all <= fresh * steps_per_puzzle(levels)
}

// A walk has to get well away from its example, even on a board with few distances.
const base_steps = 10_000

// It shares its steps among all the distances, so it needs more for each that the board has.
const steps_per_distance = 50

// How much work to spend on finding a puzzle, either way. Its figures aren't derived, but trade the
// variety of sheets against their speed, which the scripts in test/ both measure. Changing one
// changes the sheets that seeds give.
fn steps_per_puzzle(levels: [Level]) -> Size { base_steps + steps_per_distance * levels.size }

// Drawing from the marks.

fn position_from_marks(
  edit table: Table,
  edit sampler: MarkSampler,
  distance: Size,
  taken: [Puzzle],
  edit rng: Rng,
) -> Position {
  claim table.follows(old table)
  claim if succeeds { table.board.is_arrangement(result) }
  claim if succeeds {
    every puzzle in taken { puzzle.position != result }
  }

  // If `can_afford_marks`, a sound table takes a hundredth of these tries at most, on average.
  for _ in 0..100 * steps_per_puzzle(table.levels) {
    invariant table.follows(old table)

    drawn = sampler.draw(table, distance, edit rng)
    if solver.solve(edit table, drawn)?.size == distance and is_fresh(drawn, taken) { return drawn }
  }

  fail BadTable.inconsistent
}

// For one table. It knows how many places have a mark before each page, once that mark is drawn.
// Counting them reads every page, so a sheet's puzzles share a sampler.
pub type MarkSampler { counts_before: Map<Mark, List<Size>> }

pub fn MarkSampler.new() -> MarkSampler { MarkSampler { counts_before: Map() } }

// Returns a position that has this distance's mark, each with the same chance. Only solving it
// tells whether it's at this very distance.
fn MarkSampler.draw(edit self, table: Table, distance: Size, edit rng: Rng) -> Position {
  claim if succeeds { table.board.is_arrangement(result) }

  mark = mark_for(distance)
  counts_before = @counts_before.get_or_insert_by(mark, () => count_before_each_page(table, mark))

  // The header has the total. The pages' own would include the zeros that pad the last one.
  earlier = rng.below(sharing_a_mark(table.levels, distance).sum(at => Int(table.levels[at].count)))
  page = counts_before.partition_point(count => count <= earlier) - 1
  on_page = find_mark(table.page_of_marks(page), mark, earlier - counts_before[page])
    else fail BadTable.inconsistent
  table.board.position_at(page * marks_per_page + on_page)
}

fn sharing_a_mark(levels: [Level], distance: Size) -> List<Int> {
  List.filled_by(levels.size, at => at).filter(at => mark_for(at) == mark_for(distance))
}

fn count_before_each_page(table: Table, mark: Mark) -> List<Size> {
  var counts = List<Size>(), total: Size = 0
  for page in 0..table.board.numbering.size().ceil_div(marks_per_page) {
    counts.push(total)
    total += count_marks(table.page_of_marks(page), mark)
  }

  counts
}

// Drawing from the examples.

// Unless the examples are the whole level, this wanders off from one, and draws on all that it came
// to. Taking the last would favor the few positions that lead off to other parts of the game.
fn position_from_examples(
  edit table: Table,
  distance: Size,
  taken: [Puzzle],
  edit rng: Rng,
) -> Position {
  claim table.follows(old table)
  claim if succeeds { table.board.is_arrangement(result) }
  claim if succeeds {
    every puzzle in taken { puzzle.position != result }
  }

  level = table.levels[distance]
  examples = level.examples.map(place => table.board.position_at(place))
  start = rng.choice(examples.filter(position => is_fresh(position, taken)))
    else panic("the plan asks no level for more puzzles than it has examples")
  if examples.size == level.count { return start }

  visited = wander(edit table, start, distance, steps_per_puzzle(table.levels), edit rng)
  found = rng.choice(visited.filter(position => is_fresh(position, taken)))
    else panic("the start is fresh")
  shuffled = shuffle_free_tiles(table.board, found, edit rng)
  if is_fresh(shuffled, taken) { shuffled } else { found }
}

// Tries `steps` random moves from a position at `distance`. Returns the different positions at that
// distance that it comes to, including `start`.
fn wander(
  edit table: Table,
  start: Position,
  distance: Size,
  steps: Size,
  edit rng: Rng,
) -> List<Position> {
  proved require table.board.is_arrangement(start)
  claim table.follows(old table)
  claim if succeeds {
    every found in result { table.board.is_arrangement(found) }
  }

  var position = copy start, here: Int = distance, barred: Move? = none
  var visited = Set.of([start])
  for _ in 0..steps {
    invariant every found in visited { table.board.is_arrangement(found) }

    // Going straight back, or trying a move again, would get it nowhere in a long corridor.
    options = legal_moves(table.board, position).filter(move => move != barred)
    move = rng.choice(options) else barred else fail BadTable.inconsistent
    proof distances.move_can_be_undone(table.board, position, move)
    next = after_move(position, move)
    there = neighbor_distance(here, solver.mark_of(edit table, next))

    // Left to itself, it would stay among the commonest distances. So it's as much less likely to
    // enter a level as that level is larger, which gives each about the same share of the steps,
    // and each position of a level about the same chance. This is the Metropolis rule.
    if rng.below(table.levels[there].count) >= table.levels[here].count {
      barred = move
      continue
    }

    (position, here, barred) = (next, there, Move { from: move.to, to: move.from })
    if here == distance { visited.add(position) }
  }

  visited.keys()
}

// The distance of a position that has this mark, and is a move away from one at `distance`.
fn neighbor_distance(distance: Int, mark: Mark) -> Int {
  claim distance - 1 <= result <= distance + 1
  claim if mark != unreachable { result.floor_mod(3) == mark }

  distance - 1 + (Int(mark) - (distance - 1)).floor_mod(3)
}

// Tiles of one size that the goal leaves free can change places, and the distance stays the same.
// That may lead to a game that has no example.
fn shuffle_free_tiles(board: Board, position: Position, edit rng: Rng) -> Position {
  proved require board.is_arrangement(position)
  claim board.is_arrangement(result)

  goal_kinds = board.goal_kinds else return position
  var pieces = board.tiling.pieces_of(position)
  free = List
    .filled_by(pieces.size, at => at)
    .filter(at => pieces[at] != gap and not goal_kinds.has(pieces[at]))
  groups = free.group_by(at => board.tiling.shapes[pieces[at]])
  for _, group in groups {
    for done, at in group { pieces.swap(at, group[rng.below(done + 1)]) }
  }

  board.tiling.lay_out(pieces) else panic("the tiles' sizes are in the same order")
}
