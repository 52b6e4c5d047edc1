import system { FakeDisk }
import ./fixtures { in_model_form, saved_table, table_for }
import ./model { Rules }
import ./search
import ./table_file { BadTable }
import ./tiling { Position }

with Fs, Disk, FileInfo, FileControl = FakeDisk.new()

fn suits(difficulty: Difficulty, distance: Int, hardest: Int) -> Bool {
  distance > 0 and match difficulty {
    :mixed => true
    :grade(grade) => Int(grade) * hardest < 4 * distance <= (Int(grade) + 1) * hardest
    :moves(count) => distance == count
  }
}

fn expect_fair_sheet(
  goal: Str,
  difficulty: Difficulty,
  count: PuzzleCount,
  seed: Int,
  rules: Rules = Rules {},
) {
  var table = table_for(goal, rules)
  distances = model.distances(goal, rules)
  hardest = distances.values().max() else panic("the goal is always reached")
  puzzles = choose(edit table, difficulty, count, seed)

  available = distances.values().count(distance => suits(difficulty, distance, hardest))
  expect puzzles.size == min(count, available)
  expect Set.of(puzzles.map(puzzle => puzzle.position)).size == puzzles.size
  expect puzzles.is_sorted_by(puzzle => puzzle.solution.size)
  for puzzle in puzzles {
    expect distances.get(in_model_form(table.board, puzzle.position)) == puzzle.solution.size
    expect suits(difficulty, puzzle.solution.size, hardest)
  }
}

test "a sheet is full, has no repeats, and has the model's distances" (
  sketch: model.Sketch,
  difficulty: Difficulty,
  count: PuzzleCount,
  seed: Int,
) {
  expect_fair_sheet(sketch.goal(), difficulty, count, seed)
}

test "a sheet can have every position of a level, even the hardest" {
  expect_fair_sheet("123/45.", :moves(each(1, 14, 20, 21, 22)), 100, 1)
}

test "a sheet can have most of a level that's larger than its examples" {
  expect_fair_sheet("BC###AD/AAA.AAE/AA###AA", :moves(32), 100, 1)
}

test "a sheet stays exact when the tiles that its goal leaves free change places" {
  rules = Rules { sizes: Map.of_pairs([('H', (1, 2)), ('J', (1, 2))]), goal_labels: ['1'] }
  expect_fair_sheet("1HH/JJ2/3..", :moves(each(2, 5)), 100, 1, rules)
}

test "the seed decides a sheet from a large level too" {
  var table = table_for("1234/567.", each(Rules {}, Rules { goal_labels: ['1', '2', '3'] }))
  puzzles = choose(edit table, :moves(20), 8, 1)
  expect choose(edit table, :moves(20), 8, 1) == puzzles
}

test "a mixed sheet has every grade, and its seed decides it" {
  var table = table_for("123/45.")
  puzzles = choose(edit table, :mixed, 4, 1)
  expect puzzles.map(puzzle => grade_of(puzzle.solution.size, 21)) == Grade.all
  expect choose(edit table, :mixed, 4, 1) == puzzles
  expect choose(edit table, :mixed, 4, 2) != puzzles
}

test "a mixed sheet has as many of each grade as an even spread of distances" {
  (goal, count, expected) = each(
    ("123/45.", 1, [0, 0, 1, 0]),
    ("123/45.", 7, [2, 1, 2, 2]),
    ("123/45.", 8, [2, 2, 2, 2]),
    ("123/45.", 100, [23, 25, 23, 29]),
    ("AAB...", 8, [2, 2, 1, 3]),
    ("AAB...", 12, [3, 2, 3, 4]),
    ("AAB...", 100, [3, 6, 6, 4]),
  )
  var table = table_for(goal)
  grades = choose(edit table, :mixed, count, each(1, 2))
    .map(puzzle => grade_of(puzzle.solution.size, table.levels.size - 1))
  expect Grade.all.map(grade => grades.count(other => other == grade)) == expected
}

// In each grade, a year of weekly sheets has at least three quarters as many different puzzles as
// it would if they were drawn from a hat that held all those that suit. If that's 1,000 or more,
// none is on more than eight sheets.
fn expect_varied_year(edit table: Table, difficulty: Difficulty, count: PuzzleCount = 8) {
  (weeks, hardest) = (52, table.levels.size - 1)
  var year = List<Puzzle>()
  for seed in 0..weeks { year.append(choose(edit table, difficulty, count, seed)) }
  for grade, puzzles in year.group_by(puzzle => grade_of(puzzle.solution.size, hardest)) {
    var sheets_with = Map<Position, Int>()
    for puzzle in puzzles { sheets_with.increment(puzzle.position) }
    available = List
      .filled_by(hardest + 1, distance => distance)
      .filter(distance => suits(difficulty, distance, hardest))
      .filter(distance => suits(:grade(grade), distance, hardest))
      .sum(distance => Int(table.levels[distance].count))

    from_hat = model.different_from_hat(available, drawn: puzzles.size, sheets: weeks)
    expect F64(sheets_with.size) >= 0.75 * from_hat
    expect available < 1000 or sheets_with.all((_, sheets) => sheets <= 8)
  }
}

// Tries the middle and the last of the distances that have more positions than a sheet can.
fn expect_varied_sheets(goal: Str, rules: Rules = Rules {}) {
  var table = table_for(goal, rules)
  crowded = List
    .filled_by(table.levels.size, distance => distance)
    .filter(distance => table.levels[distance].count > 100)
  last = crowded.last() else return
  expect_varied_year(edit table, :moves(crowded[crowded.size / 2]))
  expect_varied_year(edit table, :moves(last))
}

test "different seeds draw widely on a distance's positions" {
  set_time_limit(480s)
  expect_varied_sheets(model.drawn_goal(each(0..20), limit: 50_000))
}

test "sheets vary on boards that are hard to get about" {
  set_time_limit(120s)
  expect_varied_sheets(
    each(
      "123/456/78.",                                // The hardest positions are far apart.
      "BCD########/EAAAAAAAAA./AAA########",        // The gap begins at the end of a blind alley.
      ".BCDAA/AA###A/A####A/AAAAAA",                // A ring has one place to pass.
      "BC###AD/AAA.AAE/AA###AA",                    // A corridor joins two rooms.
      "AA#AAA/AAAA##/#AAA.A/A#AKAA/AAAA#A/#AA.A#",  // K needs both gaps to leave its room.
    )
  )
}

test "sheets vary where a goal line leaves many games that no moves join" {
  set_time_limit(120s)
  sizes = Map.of_pairs([('H', (1, 2)), ('J', (1, 2)), ('L', (1, 3))])
  (goal, rules) = each(
    ("123/4#5/67.", Rules { goal_labels: ['1'] }),           // Tiles keep their order round a ring.
    ("1HHJJLLL234..", Rules { sizes, goal_labels: ['1'] }),  // They do in a corridor too.
  )
  expect_varied_sheets(goal, rules)
}

test "sheets vary on crowded boards, whose games differ in more than their labels" {
  set_time_limit(480s)
  (goal, rules) = model.drawn_crowd(each(0..20), limit: 200_000)
  expect_varied_sheets(goal, rules)
  var table = table_for(goal, rules)
  expect_varied_year(edit table, :mixed, count: 12)
}

test "different seeds draw widely on each grade, whether or not it was asked for" {
  set_time_limit(480s)
  var table = table_for(model.drawn_goal(each(0..10), limit: 50_000))
  expect_varied_year(edit table, :mixed, count: 8)
  expect_varied_year(edit table, :grade(:easy), count: 8)
  expect_varied_year(edit table, :grade(:expert), count: 12)
}

test "a header whose example is too easy, or can't be solved, gives no sheet" {
  board = Board.parse("A B .")
  var survey = search.explore(board)
  example = board.place_of(board.parse_position(each(". A B", "B A .")))
  survey.levels.push(Level { count: 1, examples: [example] })
  var table = saved_table(board, survey)
  expect choose(edit table, :moves(3), 1, 1) fails BadTable.inconsistent
}
