import random
import system { FakeDisk }
import ./board { Board }
import ./fixtures { in_model_form, saved_table, table_for }
import ./model
import ./search

with Fs, Disk, FileInfo, FileControl = FakeDisk.new()

test "each move is legal and exactly one closer, by the model" (
  sketch: model.Sketch,
  numbers: [u16; 8],
) {
  var table = table_for(sketch.goal())
  board = copy table.board
  distances = model.distances(sketch.goal())
  for number in numbers {
    var position = board.position_at(Int(number) % board.numbering.size())
    solution = solve(edit table, position)
    expect solution?.size == distances.get(in_model_form(board, position))

    steps = solution else continue
    for done, move in steps {
      before = in_model_form(board, position)
      position = after_move(position, move)
      after = in_model_form(board, position)
      from = board.tiling.spots[move.from]
      expect model.Direction.all.any(
        way => model.slide(before, from.row, from.column, way) == after
      )
      expect distances.get(after) == steps.size - done - 1
    }
  }
}

test "a label gets a move exactly when one of its tiles can lead closer, by the model" (seed: Int) {
  set_time_limit(120s)
  (goal, rules) = model.drawn_game(seed, limit: 1000)
  var table = table_for(goal, rules), rng = random.new(seed)
  board = copy table.board
  distances = model.distances(goal, rules)
  var solvable = distances.keys()
  rng.shuffle(edit solvable)
  for typed in solvable.first_items(20) {
    position = board.parse_position(typed)
    for label in board.labels[1..] {
      closer = model.closer_by(typed, label, distances, rules)
      if closer_move_of(edit table, position, label) is some(move) {
        expect closer.has(in_model_form(board, after_move(position, move)))
      } else {
        expect closer.is_empty()
      }
    }
  }
}

test "marks that lead nowhere give no answer" {
  board = Board.parse("A . .")
  var survey = search.explore(board)
  marks.set_mark(edit survey.marks, board.place_of([0, 1, 0]), unreachable)
  var table = saved_table(board, survey)
  expect solve(edit table, [0, 0, 1]) fails BadTable.inconsistent
}

test "marks that lead round in a circle give no answer" {
  board = Board.parse("A # . . .\n# # . . .")
  var survey = search.explore(board)
  circle = [1, 2, 3, 6, 5, 4].map(tile_at => List.filled_by(7, at => Kind(Int(at == tile_at))))
  for step, position in circle {
    marks.set_mark(edit survey.marks, board.place_of(position), marks.mark_for(step))
  }

  survey.levels = survey.levels.repeat(20)
  var table = saved_table(board, survey)
  expect solve(edit table, circle[0]) fails BadTable.inconsistent
}
