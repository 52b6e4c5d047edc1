import ./fixtures { in_model_form }
import ./model { Rules }

fn expect_same_as_model(goal: Str, words_per_strip: Size = 512, rules: Rules = Rules {}) {
  board = Board.parse(model.board_file(goal, rules))
  distances = model.distances(goal, rules)
  survey = explore(board, words_per_strip)

  var expected = List.filled(board.numbering.size(), 3), counts = List<Int>()
  for position, distance in distances {
    expected[board.place_of(board.parse_position(position))] = distance % 3
    counts.grow_to(distance + 1, 0)
    counts[distance] += 1
  }

  expect List.filled_by(expected.size, place => Int(mark_at(survey.marks, place))) == expected
  expect survey.levels.map(level => Int(level.count)) == counts
  expect survey.arrangements == model.all_arrangements(goal, rules).size

  for distance, level in survey.levels {
    expect level.examples.size == Set.of(level.examples).size == min(counts[distance], 100)
    for place in level.examples {
      expect distances.get(in_model_form(board, board.position_at(place))) == distance
    }
  }
}

test "every mark is the model's distance modulo three, or unreachable" (sketch: model.Sketch) {
  expect_same_as_model(sketch.goal())
}

test "boards of up to 64 squares match the model, in strips of any size" (seed: Int, words: u8) {
  set_time_limit(120s)
  expect_same_as_model(model.drawn_goal(seed, limit: 5040), 1 + words % 3)
}

test "boards with rules match the model, in strips of any size" (seed: Int, words: u8) {
  set_time_limit(120s)
  (goal, rules) = model.drawn_game(seed, limit: 5040)
  expect_same_as_model(goal, 1 + words % 3, rules)
}

test "odd boards match the model too" {
  expect_same_as_model(
    each(
      "A#.",                               // Nothing can move.
      "A.#B./..#C.",                       // There are two rooms.
      "AAB/BCC/C..",                       // Some levels have more positions than examples.
      "AAB/C#B/CA.",                       // The tiles go round a ring.
      "......../".repeat(7) + ".......A",  // It has the most squares allowed.
    )
  )
}

test "wide boards with walls and look-alikes match the model" {
  expect_same_as_model(
    each(
      "A....#..../.###.#.##./.#B....#../.#.##.##.#/.........A",  // Most squares are gaps.
      "AAAAAAAAA/A#AAAAA#A/AAAA#AAAA/AAAAAAAA./#AAAAAAB#",       // Most are tiles.
      "AAAAAAAA/".repeat(7) + "AAAAAA..",                        // The gaps use the highest bits.
    )
  )
}

test "the size of a strip doesn't change the result" {
  board = Board.parse("1 2 3 4\n5 6 7 .\n{each("", "goal: 6")}")
  expect explore(board, words_per_strip: each(1, 3)) == explore(board)
}

// These are published figures (OEIS A089473).
test "the eight puzzle has its known distances" {
  counts = explore(Board.parse("1 2 3\n4 5 6\n7 8 .")).levels.map(level => Int(level.count))
  expect counts.sum() == 181_440
  expect counts[..8] == [1, 2, 4, 8, 16, 20, 39, 62]
  expect counts[29..] == [760, 221, 2]
}
