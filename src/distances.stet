// What a position's distance from the goal means, in terms of the game alone. Only claims use this.
import ./board { Board }
import ./marks { unreachable }
import ./moves { Move, is_legal, is_move_of, slid }
import ./numbering { Kind }
import ./tiling { Position }

// Where the moves lead, or none if one of them isn't legal.
pub spec fn played(board: Board, start: [Kind], steps: [Move]) -> [Kind]? {
  last = steps.last() else return start
  position = try played(board, start, steps[..steps.size - 1])
  if is_legal(board, position, last) { slid(position, last) } else { none }
}

// At most `count` moves lead to a solved position.
pub spec fn is_within(board: Board, position: [Kind], count: Int) -> Bool {
  decreases count + 1

  if count < 0 { return false }
  board.is_solved(position) or any move: Move {
    is_legal(board, position, move) and is_within(board, slid(position, move), count - 1)
  }
}

// The shortest solution has exactly `count` moves.
pub spec fn takes(board: Board, position: [Kind], count: Int) -> Bool {
  is_within(board, position, count) and not is_within(board, position, count - 1)
}

// The position can be solved, but no tile with this label has a move that leads closer.
pub spec fn has_no_closer_move(board: Board, position: [Kind], label: Str) -> Bool {
  any count: Size {
    takes(board, position, count) and every move: Move {
      if is_move_of(board, position, label, move) {
        not takes(board, slid(position, move), count - 1)
      }
    }
  }
}

// The mark is the fewest moves that solve the position, modulo three, or else says that none do.
pub spec fn is_true_mark(board: Board, position: [Kind], mark: Int) -> Bool {
  if mark == unreachable {
    every count: Int { not is_within(board, position, count) }
  } else {
    any count: Size { takes(board, position, count) and mark == count % 3 }
  }
}

// No position takes as many as `limit` moves.
pub spec fn all_take_fewer(board: Board, limit: Int) -> Bool {
  every position: Position {
    every count: Int {
      if board.is_arrangement(position) and takes(board, position, count) { count < limit }
    }
  }
}

pub proof fn more_moves_do_too(board: Board, position: [Kind], count: Int, more: Int) {
  require count <= more
  decreases count + 1
  claim if is_within(board, position, count) { is_within(board, position, more) }

  if count >= 0 {
    prove every move: Move {
      if is_legal(board, position, move) and is_within(board, slid(position, move), count - 1) {
        is_within(board, slid(position, move), more - 1)
      }
    } by {
      more_moves_do_too(board, slid(position, move), count - 1, more - 1)
    }
  }
}

pub proof fn distance_is_unique(board: Board, position: [Kind], a: Int, b: Int) {
  claim if takes(board, position, a) and takes(board, position, b) { a == b }

  if a != b { more_moves_do_too(board, position, min(a, b), max(a, b) - 1) }
}

pub proof fn true_mark_is_distance(board: Board, position: [Kind], mark: Int, count: Int) {
  require is_true_mark(board, position, mark), takes(board, position, count)
  claim mark == count % 3

  prove every other: Size {
    if takes(board, position, other) { other == count }
  } by {
    distance_is_unique(board, position, other, count)
  }
}

pub proof fn move_can_be_undone(board: Board, position: [Kind], move: Move) {
  require is_legal(board, position, move)
  claim {
    (next, back) = (slid(position, move), Move { from: move.to, to: move.from })
    is_legal(board, next, back) and slid(next, back) == position
  }

  claim board.is_arrangement(slid(position, move)) == board.is_arrangement(position)
}

// The moves are legal and end at a solved position.
pub spec fn solves(board: Board, start: [Kind], steps: [Move]) -> Bool {
  played(board, start, steps) is some(end) and board.is_solved(end)
}

proof fn played_is_within(board: Board, start: [Kind], steps: [Move], count: Int) {
  claim if played(board, start, steps) is some(end) and is_within(board, end, count) {
    is_within(board, start, count + steps.size)
  }

  if steps.size > 0 {
    played_is_within(board, start, steps[..steps.size - 1], count + 1)
  }
}

// A position's distance is what a player means by it: no list of moves does better.
pub proof fn no_solution_is_shorter(board: Board, start: [Kind], steps: [Move]) {
  require solves(board, start, steps)
  claim is_within(board, start, steps.size)
  claim every count: Int {
    if takes(board, start, count) { count <= steps.size }
  }

  played_is_within(board, start, steps, 0)
  prove every count: Int {
    if count > steps.size { is_within(board, start, count - 1) }
  } by {
    more_moves_do_too(board, start, steps.size, count - 1)
  }
}

proof fn played_from_first(board: Board, start: [Kind], steps: [Move]) {
  require steps.size > 0, played(board, start, steps) is not none
  claim is_legal(board, start, steps[0])
    and played(board, slid(start, steps[0]), steps[1..]) == played(board, start, steps)

  if steps.size > 1 { played_from_first(board, start, steps[..steps.size - 1]) }
}

pub proof fn first_move_is_closer(board: Board, start: [Kind], steps: [Move]) {
  require solves(board, start, steps)
  claim if steps.size > 0 and takes(board, start, steps.size) {
    is_legal(board, start, steps[0]) and takes(board, slid(start, steps[0]), steps.size - 1)
  }

  if steps.size > 0 {
    played_from_first(board, start, steps)
    no_solution_is_shorter(board, slid(start, steps[0]), steps[1..])
  }
}

pub proof fn one_move_changes_little(board: Board, position: [Kind], move: Move, count: Int) {
  require takes(board, position, count), is_legal(board, position, move)
  claim takes(board, slid(position, move), count - 1)
    or takes(board, slid(position, move), count)
    or takes(board, slid(position, move), count + 1)

  // The move can be undone, so it can't lead more than one farther away.
  move_can_be_undone(board, position, move)
}

pub proof fn some_move_is_closer(board: Board, position: [Kind], count: Int) {
  require count > 0, takes(board, position, count)
  claim any move: Move {
    is_legal(board, position, move) and takes(board, slid(position, move), count - 1)
  }
}
