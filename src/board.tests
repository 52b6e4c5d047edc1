import random
import ./fixtures { in_model_form }
import ./model
import ./rules { BadRule }

const walled = "A A #\nB . 10"

test "a picture gives the squares, the kinds and the goal" {
  board = Board.parse(walled)
  expect (board.height, board.width) == (2, 3)
  expect board.labels == [".", "A", "B", "10"]
  expect board.goal == [1, 1, 2, 0, 3]
  expect board.tiling.spots[2] == Spot { row: 1, column: 0 }
  expect board.numbering.size() == 60
}

test "spacing, comments and a Windows editor don't change the board" {
  text = each(walled, "\u{feff}// Tuesday\r\n\r\n A\tA  #  // top\r\nB . 10\r\n")
  expect Board.parse(text).description() == " A  A  #\n B  . 10"
}

test "a bad board is refused with its reason" {
  expect Board.parse("") fails :no_tile
  expect Board.parse(". #") fails :no_tile
  expect Board.parse("A B") fails :no_gap
  expect Board.parse("A B\n\n.") fails :uneven_row(3, 1, 2)
  expect Board.parse("12{each("\n", "\r\n", "\r")}3.") fails :bad_label(2, "3.")
  expect Board.from_file([0xe9, ' ', '.']) fails :bad_label(1, "\u{fffd}")
  expect Board.from_file([0xff, 0xfe, 'A', 0, ' ', 0, '.', 0]) fails :not_text
  expect Board.parse("A B C D E F G H I J K L .") fails :too_many_arrangements
  expect Board.parse("A B C D E F G H I J K K .") fails :too_many_arrangements
  expect Board.parse("A" + " .".repeat(64)) fails :too_many_squares
  expect Board.parse("A # #" + " .".repeat(63)).numbering.size() == 64
}

test "a board is accepted exactly when it's within the limit" (seed: Int) {
  goal = model.drawn_goal(seed, limit: 5_000_000_000)
  pieces = goal.char_list().filter(char => char is not '/' | '#')
  if model.orders(pieces, limit: 500_000_000) is some(count) {
    expect Board.parse(model.board_file(goal)).numbering.size() == count
  } else {
    expect Board.parse(model.board_file(goal)) fails :too_many_arrangements
  }
}

test "a refusal counts arrangements only where each order of the pieces is one" (seed: Int) {
  var rng = random.new(seed)
  width = each(1, 2, 3)
  pieces =
    ['A', '.'] + List.filled_by(10 + rng.below(9), _ => Char(".ABCDEFGHIJKLMNO"[rng.below(16)]))
  row = pieces.map(piece => "{piece} ".repeat(if piece == 'A' { width } else { 1 })).join("")
  var reason = ""
  _ = Board.parse("{row}\nA = 1x{width}") catch BadBoard(bad) { reason = "{bad}".cut('.').0 }
  expect reason
    == if model.orders(pieces, limit: 500_000_000) is not none {
      ""
    } else if width == 1 {
      "the board has more than 500,000,000 arrangements"
    } else {
      "the board's pieces have more than 500,000,000 orders"
    }
}

// So a table's header, which holds the description, tells its board from every other.
test "a board reads back from its description" (seed: Int) {
  goal = model.drawn_goal(seed, limit: 500_000_000)
  board = Board.parse(model.board_file(goal).replace("B", each("B", "a", "B12")))
  again = Board.parse(board.description())
  expect (again.height, again.width, again.tiling.spots)
    == (board.height, board.width, board.tiling.spots)
  expect (again.labels, again.goal) == (board.labels, board.goal)
}

test "a position can be written in several ways" {
  text = each("2 . / 1 #", "2./1#", "2 .\r\n1 #\n")
  expect Board.parse("1 2\n. #").parse_position(text) == [2, 0, 1]
}

test "a bad position is refused with its reason" {
  board = Board.parse(walled)
  expect board.parse_position("") fails :wrong_shape(2, 3)
  expect board.parse_position("AA#/B.10") fails :wrong_shape(2, 3)
  expect board.parse_position("A # A/B . 10") fails :misplaced_wall(Spot { row: 0, column: 1 })
  expect board.parse_position("A A ./B . 10") fails :missing_wall(Spot { row: 0, column: 2 })
  expect board.parse_position("A a #/B . 10") fails :unknown_label("a")
  expect board.parse_position("A B #/B . 10") fails :wrong_count("A", 1, 2)
}

test "every position reads back from its picture" {
  board = Board.parse(walled)
  position = board.position_at(each(0..60))
  expect board.parse_position(board.picture(position).join("/")) == position
}

test "any text is read or refused, without a panic" (text: Text) {
  _ = Board.parse(text) catch _ {}
  _ = Board.parse("A .").parse_position(text) catch _ {}
}

test "a bad goal line is refused with its reason" {
  expect Board.parse("A . #\ngoal: A {each("B", "a", ".", "#", "A,")}") fails BadRule.not_a_tile(
    2,
    _,
  )
  expect Board.parse("goal: A\nA B .\ngoal: {each("A", "B")}") fails BadRule.second_goal(3)
  expect Board.parse("A .\n\ngoal: // A") fails BadRule.empty_goal(3)
  expect Board.parse("A B .\ngoal: A B A") fails BadRule.repeated_label(2, "A")
  expect Board.parse("A .\n{each("goal:A", "goal : A", "Goal: A")}") fails BadBoard.bad_label(2, _)
}

test "a goal's order doesn't change the board, nor does a goal that lists every label" {
  expect Board.parse(each("goal: A goal\ngoal A B .", "goal A B .\ngoal:\tgoal  A")).description()
    == "goal    A    B    .\ngoal: goal A"
  expect Board.parse("A B .\ngoal: B A").description() == "A B ."
}

test "a bad size line is refused with its reason" {
  size = each("", "2", "x2", "1x", "0x2", "1x0", "-1x2", "+1x2", "1.0x2", "1X2", "1 x 2", "1x2x1")
  expect Board.parse("A A .\nA = {size}") fails BadRule.bad_size(2, "A")
  expect Board.parse("A A . #\n{each("B", ".", "#")} = 1x1") fails BadRule.not_a_tile(2, _)
  expect Board.parse("A = 1x2\nA A .\nA = 1x2") fails BadRule.second_size(3, "A")
  expect Board.parse("A A .\nA=1x2") fails BadBoard.bad_label(2, _)
}

test "a picture has to divide into whole tiles" {
  text = each(
    "A A A .\nA = 1x2",
    "A A .\nA = 2x1",
    "A # A .\nA = 1x2",
    ". A\nA .\nA = 1x2",
    "A A .\nA A A\n. A A\nA = 2x2",
    ". .\n. A\nA = {Int.max_value()}x{Int.max_value()}",
  )
  expect Board.parse(text) fails BadBoard.broken_tile(BrokenTile { label: "A", .. })
}

test "a size of one square doesn't change the board" {
  expect Board.parse("A A .\nA = 1x1").description() == "A A ."
}

test "a large tile is one piece for the limit on orders, but not for that on squares" {
  expect Board.parse("A A B C D E F G H I J K .\nA = 1x2").numbering.size() == 479_001_600
  expect Board.parse("A A B C D E F G H I J K . .\nA = 1x2") fails :too_many_orders
  expect Board.parse("A ".repeat(63) + ".\nA = 1x63").numbering.size() == 2
  expect Board.parse("A ".repeat(64) + ".\nA = 1x64") fails :too_many_squares
}

test "a broken tile is named before any count that it upsets" {
  board = Board.parse("V V .\nV V .\nV = 2x1")
  expect board.parse_position("VV./V..") fails BadPosition.broken_tile(BrokenTile {
    label: "V",
    ..,
  })
}

test "a position is read exactly when it's one of the model's arrangements" (seed: Int) {
  set_time_limit(120s)
  (goal, given) = model.drawn_game(seed, limit: 1000)
  board = Board.parse(model.board_file(goal, given))
  arrangements = model.all_arrangements(goal, given)
  var rng = random.new(seed)
  for typed in arrangements.first_items(20)
      + List.filled_by(50, _ => model.shuffled(goal, edit rng)) {
    if arrangements.has(typed) {
      expect in_model_form(board, board.parse_position(typed)) == typed
    } else {
      expect board.parse_position(typed) fails BadPosition.broken_tile(_)
    }
  }
}
