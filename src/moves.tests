fn moves_from_goal(picture: Str) -> List<Text> {
  board = Board.parse(picture)
  legal_moves(board, board.goal).map(move => describe(board, board.goal, move))
}

test "a tile slides into a gap from any of four sides" {
  expect moves_from_goal("1 2 3\n4 . 5\n6 7 8") == ["2 down", "4 right", "5 left", "7 up"]
}

test "no tile crosses a wall, a corner or the edge" {
  expect moves_from_goal(each("A # .", "A #\n# .", "# .\nA #")).is_empty()
}

test "tiles that look alike are told apart by their squares" {
  expect moves_from_goal("A . . A") == ["A (row 1, column 1) right", "A (row 1, column 4) left"]
}

test "a move leaves a gap behind" {
  expect after_move([1, 2, 0], Move { from: 1, to: 2 }) == [1, 0, 2]
}
