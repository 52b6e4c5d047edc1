// Plans a sheet: which distance each of its puzzles is drawn from.
import random { Rng }
import ./board { Board }
import ./distances { solves, takes }
import ./drawing { MarkSampler, Puzzle }
import ./search { Level, examples_per_level }
import ./table_file { Table }

// With no more than this, a level's examples can always fill a sheet.
pub type PuzzleCount = Int where 1 <= it <= examples_per_level

// Each grade is a quarter of the way from the goal to the board's hardest position.
pub type Grade = easy | medium | hard | expert

pub type Difficulty = mixed | grade(Grade) | moves(Int)

pub fn grade_of(distance: Int, hardest: Int) -> Grade {
  require 1 <= distance <= hardest
  claim Int(result) * hardest < 4 * distance <= (Int(result) + 1) * hardest

  Grade.all[(distance * Grade.all.size).ceil_div(hardest) - 1]
}

fn Difficulty.admits(self, distance: Int, hardest: Int) -> Bool {
  match self {
    :mixed => true
    :grade(grade) => grade_of(distance, hardest) == grade
    :moves(count) => distance == count
  }
}

// Each puzzle's answer solves it, and no shorter one would.
pub spec fn are_exact(board: Board, puzzles: [Puzzle]) -> Bool {
  every puzzle in puzzles {
    solves(board, puzzle.position, puzzle.solution)
      and takes(board, puzzle.position, puzzle.solution.size)
  }
}

pub spec fn are_different(puzzles: [Puzzle]) -> Bool {
  every later in 0..puzzles.size {
    every earlier in 0..later { puzzles[earlier].position != puzzles[later].position }
  }
}

spec fn has_difficulty(difficulty: Difficulty, distance: Int, hardest: Int) -> Bool {
  1 <= distance <= hardest and match difficulty {
    :mixed => true
    :grade(grade) => Int(grade) * hardest < 4 * distance <= (Int(grade) + 1) * hardest
    :moves(count) => distance == count
  }
}

// Returns different puzzles, the easiest first. There are fewer than `count` only if the board has
// no more of this difficulty.
pub fn choose(
  edit table: Table,
  difficulty: Difficulty,
  count: PuzzleCount,
  seed: Int,
) -> List<Puzzle> {
  claim table.follows(old table)
  claim if succeeds { are_different(result) }
  claim if succeeds {
    every puzzle in result { solves(table.board, puzzle.position, puzzle.solution) }
  }

  claim if succeeds and table.is_truthful() { are_exact(table.board, result) }
  claim if succeeds {
    every puzzle in result {
      has_difficulty(difficulty, puzzle.solution.size, table.levels.size - 1)
    }
  }

  var rng = random.new(seed), sampler = MarkSampler.new(), puzzles = List<Puzzle>()
  for distance in plan_distances(table.levels, difficulty, count, edit rng) {
    invariant table.follows(old table) and are_different(puzzles)

    puzzle = drawing.fresh_puzzle(edit table, edit sampler, distance, puzzles, edit rng)
    puzzles.push(puzzle)
  }

  puzzles
}

// An even spread decides how many puzzles each grade gets. Within a grade, each position has the
// same chance, or the few at its rarest distances would come again every week.
fn plan_distances(
  levels: [Level],
  difficulty: Difficulty,
  count: PuzzleCount,
  edit rng: Rng,
) -> List<Int> {
  claim every distance in result { has_difficulty(difficulty, distance, levels.size - 1) }

  hardest = levels.size - 1
  admitted = List
    .filled_by(hardest, index => index + 1)
    .filter(distance => difficulty.admits(distance, hardest))
  var planned = List<Int>()
  for spread in spread_evenly(levels, admitted, count) {
    alike = admitted.filter(distance => grade_of(distance, hardest) == grade_of(spread, hardest))
    drawn = rng.weighted(alike.map(distance => F64(positions_left(levels, distance, planned))))
      else panic("the spread asks no grade for more puzzles than it has")
    planned.push(alike[drawn])
  }

  planned.sorted()
}

// Spreads the puzzles over the distances, as far as each has positions left.
fn spread_evenly(levels: [Level], admitted: [Int], count: PuzzleCount) -> List<Int> {
  var planned = List<Int>()
  for index in 0..count {
    middle_of_share = (2 * index + 1) * admitted.size / (2 * count)
    with_room = admitted.filter(distance => positions_left(levels, distance, planned) > 0)
    nearest = with_room.min_by(distance => (distance - admitted[middle_of_share]).abs()) else break
    planned.push(nearest)
  }

  planned
}

fn positions_left(levels: [Level], distance: Int, planned: [Int]) -> Int {
  levels[distance].count - planned.count(other => other == distance)
}
