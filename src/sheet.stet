// Chooses the puzzles for a sheet.
import random { Rng }
import ./board { Board }
import ./distances { solves, takes }
import ./hat { Hat, moves_to_solve_all }
import ./moves { Move }
import ./numbering { Position }
import ./search { Level, examples_per_level }
import ./solver
import ./table_file { BadTable, Table }
import ./tiling { gap }

// With no more than this, a level's examples can always fill a sheet.
pub type PuzzleCount = Int where 1 <= it <= examples_per_level

// Each grade is a quarter of the way from the goal to the board's hardest position.
pub type Grade = easy | medium | hard | expert

pub type Difficulty = mixed | grade(Grade) | moves(Int)
pub data Puzzle { position: Position, solution: List<Move> }

pub fn grade_of(distance: Int, hardest: Int) -> Grade {
  require 1 <= distance <= hardest
  claim Int(result) * hardest < 4 * distance <= (Int(result) + 1) * hardest

  Grade.all[(distance * Grade.all.size).ceil_div(hardest) - 1]
}

fn Difficulty.admits(self, distance: Int, hardest: Int) -> Bool {
  match self {
    :mixed => true
    :grade(grade) => grade_of(distance, hardest) == grade
    :moves(count) => distance == count
  }
}

// Each puzzle's answer solves it, and no shorter one would.
pub spec fn are_exact(board: Board, puzzles: [Puzzle]) -> Bool {
  every puzzle in puzzles {
    solves(board, puzzle.position, puzzle.solution)
      and takes(board, puzzle.position, puzzle.solution.size)
  }
}

pub spec fn are_different(puzzles: [Puzzle]) -> Bool {
  every later in 0..puzzles.size {
    every earlier in 0..later { puzzles[earlier].position != puzzles[later].position }
  }
}

spec fn has_difficulty(difficulty: Difficulty, distance: Int, hardest: Int) -> Bool {
  1 <= distance <= hardest and match difficulty {
    :mixed => true
    :grade(grade) => Int(grade) * hardest < 4 * distance <= (Int(grade) + 1) * hardest
    :moves(count) => distance == count
  }
}

// Returns different puzzles, the easiest first. There are fewer than `count` only if the board has
// no more of this difficulty.
pub fn choose(
  edit table: Table,
  difficulty: Difficulty,
  count: PuzzleCount,
  seed: Int,
) -> List<Puzzle> {
  claim table.follows(old table)
  claim if succeeds { are_different(result) }
  claim if succeeds {
    every puzzle in result { solves(table.board, puzzle.position, puzzle.solution) }
  }

  claim if succeeds and table.is_truthful() { are_exact(table.board, result) }
  claim if succeeds {
    every puzzle in result {
      has_difficulty(difficulty, puzzle.solution.size, table.levels.size - 1)
    }
  }

  var rng = random.new(seed), hat = Hat.new(), puzzles = List<Puzzle>()
  for distance in plan_distances(table.levels, difficulty, count, edit rng) {
    invariant table.follows(old table) and are_different(puzzles)

    position = fresh_position(edit table, edit hat, distance, puzzles, edit rng)
    solution = solver.solve(edit table, position) else fail BadTable.inconsistent
    if solution.size != distance { fail BadTable.inconsistent }
    puzzles.push(Puzzle { position, solution })
  }

  puzzles
}

// An even spread decides how many puzzles each grade gets. Within a grade, each position has the
// same chance, or the few at its rarest distances would come again every week.
fn plan_distances(
  levels: [Level],
  difficulty: Difficulty,
  count: PuzzleCount,
  edit rng: Rng,
) -> List<Int> {
  claim every distance in result { has_difficulty(difficulty, distance, levels.size - 1) }

  hardest = levels.size - 1
  admitted = List
    .filled_by(hardest, index => index + 1)
    .filter(distance => difficulty.admits(distance, hardest))
  var planned = List<Int>()
  for spread in spread_evenly(levels, admitted, count) {
    alike = admitted.filter(distance => grade_of(distance, hardest) == grade_of(spread, hardest))
    drawn = rng.weighted(alike.map(distance => F64(positions_left(levels, distance, planned))))
      else panic("the spread asks no grade for more puzzles than it has")
    planned.push(alike[drawn])
  }

  planned.sorted()
}

// Spreads the puzzles over the distances, as far as each has positions left.
fn spread_evenly(levels: [Level], admitted: [Int], count: PuzzleCount) -> List<Int> {
  var planned = List<Int>()
  for index in 0..count {
    middle_of_share = (2 * index + 1) * admitted.size / (2 * count)
    with_room = admitted.filter(distance => positions_left(levels, distance, planned) > 0)
    nearest = with_room.min_by(distance => (distance - admitted[middle_of_share]).abs()) else break
    planned.push(nearest)
  }

  planned
}

fn positions_left(levels: [Level], distance: Int, planned: [Int]) -> Int {
  levels[distance].count - planned.count(other => other == distance)
}

// How many moves to spend on finding a puzzle. A board with more distances takes longer to get
// about.
fn steps_per_puzzle(levels: [Level]) -> Size { 10_000 + 50 * levels.size }

fn fresh_position(
  edit table: Table,
  edit hat: Hat,
  distance: Size,
  taken: [Puzzle],
  edit rng: Rng,
) -> Position {
  claim table.follows(old table)
  claim if succeeds { table.board.is_arrangement(result) }
  claim if succeeds {
    every puzzle in taken { puzzle.position != result }
  }

  if needs_hat(table, distance) and can_afford_hat(table.levels, distance, taken) {
    // A sound table takes a hundredth of these draws at most, on average.
    for _ in 0..100 * steps_per_puzzle(table.levels) {
      invariant table.follows(old table)

      drawn = hat.draw(table, distance, edit rng)
      if solver.solve(edit table, drawn)?.size == distance and is_fresh(drawn, taken) {
        return drawn
      }
    }

    fail BadTable.inconsistent
  }

  position_from_examples(edit table, distance, taken, edit rng)
}

// With a goal line, no moves may lead from a level's examples to the rest of it.
fn needs_hat(table: Table, distance: Size) -> Bool {
  table.board.placed is not none and table.levels[distance].count > examples_per_level
}

// The rarer a distance's fresh positions are, the more others are drawn and solved to find one.
fn can_afford_hat(levels: [Level], distance: Size, taken: [Puzzle]) -> Bool {
  fresh = positions_left(levels, distance, taken.map(puzzle => puzzle.solution.size))
  moves_to_solve_all(levels, distance) <= fresh * steps_per_puzzle(levels)
}

// A mark doesn't tell a position's distance, so this begins at one of the level's examples. Unless
// those are the whole level, it wanders off, and draws on all that it came to. Taking the last
// would favor the few positions that lead off to other parts of the game.
fn position_from_examples(
  edit table: Table,
  distance: Size,
  taken: [Puzzle],
  edit rng: Rng,
) -> Position {
  claim table.follows(old table)
  claim if succeeds { table.board.is_arrangement(result) }
  claim if succeeds {
    every puzzle in taken { puzzle.position != result }
  }

  level = table.levels[distance]
  examples = level.examples.map(place => table.board.position_at(place))
  start = rng.choice(examples.filter(position => is_fresh(position, taken)))
    else panic("the plan asks no level for more puzzles than it has examples")
  if examples.size == level.count { return start }

  visited = solver.wander(edit table, start, distance, steps_per_puzzle(table.levels), edit rng)
  found = rng.choice(visited.filter(position => is_fresh(position, taken)))
    else panic("the start is fresh")
  shuffled = shuffle_free_tiles(table.board, found, edit rng)
  if is_fresh(shuffled, taken) { shuffled } else { found }
}

// Tiles of one size that the goal leaves free can change places, and the distance stays the same.
// That may lead to a game that has no example.
fn shuffle_free_tiles(board: Board, position: Position, edit rng: Rng) -> Position {
  proved require board.is_arrangement(position)
  claim board.is_arrangement(result)

  placed = board.placed else return position
  var pieces = board.tiling.pieces_of(position)
  free = List
    .filled_by(pieces.size, at => at)
    .filter(at => pieces[at] != gap and not placed.has(pieces[at]))
  groups = free.group_by(at => board.tiling.shapes[pieces[at]])
  for _, group in groups {
    for done, at in group { pieces.swap(at, group[rng.below(done + 1)]) }
  }

  board.tiling.lay_out(pieces) else panic("the tiles' sizes are in the same order")
}

fn is_fresh(position: Position, taken: [Puzzle]) -> Bool {
  taken.all(puzzle => puzzle.position != position)
}
