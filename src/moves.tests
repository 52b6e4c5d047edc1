fn moves_from_goal(picture: Str) -> List<Text> {
  board = Board.parse(picture)
  legal_moves(board, board.goal).map(move => describe(board, board.goal, move))
}

test "a tile slides into a gap from any of four sides" {
  expect moves_from_goal("1 2 3\n4 . 5\n6 7 8") == ["2 down", "4 right", "5 left", "7 up"]
}

test "no tile crosses a wall, a corner or the edge" {
  expect moves_from_goal(each("A # .", "A #\n# .", "# .\nA #")).is_empty()
}

test "tiles that look alike are told apart by their squares" {
  expect moves_from_goal("A . . A") == ["A (row 1, column 1) right", "A (row 1, column 4) left"]
}

test "a move leaves a gap behind" {
  expect after_move([1, 2, 0], Move { from: 1, to: 2 }) == [1, 0, 2]
}

test "a large tile moves only where all of it can, and is named by its corner" {
  expect moves_from_goal("K K .\nK K {each("#", "s")}\n. . #\nK = 2x2")
      .filter(move => move.starts_with("K"))
    == ["K down"]
  expect moves_from_goal("H H H H .\nH = 1x2") == ["H (row 1, column 3) right"]
}
