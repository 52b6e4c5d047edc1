// What a position's distance from the goal means, in terms of the game alone. Only claims use this.
import ./board { Board }
import ./moves { Move, is_legal, slid }
import ./numbering { Kind }

// Where the moves lead, or none if one of them isn't legal.
pub spec fn played(board: Board, start: [Kind], steps: [Move]) -> [Kind]? {
  last = steps.last() else return start
  position = try played(board, start, steps[..steps.size - 1])
  if is_legal(board, position, last) { slid(position, last) } else { none }
}

// At most `count` moves lead to the goal.
pub spec fn is_within(board: Board, position: [Kind], count: Int) -> Bool {
  decreases count + 1

  if count < 0 { return false }
  position == board.goal or any move: Move {
    is_legal(board, position, move) and is_within(board, slid(position, move), count - 1)
  }
}

// The shortest solution has exactly `count` moves.
pub spec fn takes(board: Board, position: [Kind], count: Int) -> Bool {
  is_within(board, position, count) and not is_within(board, position, count - 1)
}

pub proof fn one_move_changes_little(board: Board, position: [Kind], move: Move, count: Int) {
  require takes(board, position, count), is_legal(board, position, move)
  claim takes(board, slid(position, move), count - 1)
    or takes(board, slid(position, move), count)
    or takes(board, slid(position, move), count + 1)

  // The move can be undone, so it can't lead more than one farther away.
  back = Move { from: move.to, to: move.from }
  prove is_legal(board, slid(position, move), back) and slid(slid(position, move), back) == position
}

pub proof fn some_move_is_closer(board: Board, position: [Kind], count: Int) {
  require count > 0, takes(board, position, count)
  claim any move: Move {
    is_legal(board, position, move) and takes(board, slid(position, move), count - 1)
  }
}
