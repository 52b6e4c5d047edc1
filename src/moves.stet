// The rule of the game: a whole tile slides one square, and each square that it enters is a gap.
import ./board { Board }
import ./numbering { Kind, same_pieces }
import ./tiling { Position, Spot, gap }

// A tile slides so that its top left corner goes from the one square to the other.
pub data Move { from: Size, to: Size }

pub fn are_adjacent(a: Spot, b: Spot) -> Bool {
  claim result
    == (a.row == b.row and (a.column + 1 == b.column or b.column + 1 == a.column)
      or a.column == b.column and (a.row + 1 == b.row or b.row + 1 == a.row))

  (a.row - b.row).abs() + (a.column - b.column).abs() == 1
}

// The move would be legal if every tile were just its corner.
spec fn is_corner_move(spots: [Spot], position: [Kind], move: Move) -> Bool {
  move.from < position.size == spots.size
    and move.to < position.size
    and position[move.from] != gap
    and position[move.to] == gap
    and are_adjacent(spots[move.from], spots[move.to])
}

pub spec fn is_legal(board: Board, position: [Kind], move: Move) -> Bool {
  is_corner_move(board.tiling.spots, position, move)
    and board.tiling.allows(position)
    and board.tiling.allows(slid(position, move))
}

pub spec fn slid(position: [Kind], move: Move) -> [Kind] {
  require move.from < position.size, move.to < position.size

  position.with_item_at(move.to, position[move.from]).with_item_at(move.from, gap)
}

// The move is legal, and the tile that it slides has this label.
pub spec fn is_move_of(board: Board, position: [Kind], label: Str, move: Move) -> Bool {
  is_legal(board, position, move) and board.labels.get(position[move.from]) == label
}

// What makes a move legal, as a player would put it.
pub proof fn legal_move_enters_only_gaps(board: Board, position: [Kind], move: Move) {
  require board.tiling.allows(position), move.from < position.size, move.to < position.size
  claim is_legal(board, position, move)
    == (position[move.from] != gap
      and are_adjacent(board.tiling.spots[move.from], board.tiling.spots[move.to])
      and board.tiling.enters_only_gaps(position, move.from, move.to))

  if position[move.from] != gap and move.from != move.to {
    tiling.room_keeps_tiles_apart(board.tiling, position, move.from, move.to)
  }
}

// No move loses a tile, or puts one over a wall, the edge or another tile.
pub proof fn move_leads_to_arrangement(board: Board, position: [Kind], move: Move) {
  about is_legal(board, position, move)
  claim if board.is_arrangement(position) and is_legal(board, position, move) {
    board.is_arrangement(slid(position, move))
  }

  if is_legal(board, position, move) {
    tiling.same_tiles_make_same_pieces(board.tiling, position, slid(position, move))
  }
}

pub fn legal_moves(board: Board, position: [Kind]) -> List<Move> {
  proved require board.tiling.allows(position)
  claim every move: Move { result.has(move) == is_legal(board, position, move) }

  candidates = corner_moves(board.tiling.spots, position)
  if not board.tiling.has_large_tiles {
    prove every move in candidates { is_legal(board, position, move) } by {
      tiling.single_squares_lie_anywhere(board.tiling, slid(position, move))
    }

    return candidates
  }

  covered = board.tiling.covered_squares(position)
  var found = List<Move>()
  for done, next in candidates {
    invariant every move: Move {
      found.has(move) == (candidates[..done].has(move) and is_legal(board, position, move))
    }

    proof legal_move_enters_only_gaps(board, position, next)
    if board.tiling.has_room(position, covered, next.from, next.to) { found.push(next) }
  }

  found
}

fn corner_moves(spots: [Spot], position: [Kind]) -> List<Move> {
  require position.size == spots.size
  claim every move: Move { result.has(move) == is_corner_move(spots, position, move) }

  var found = List<Move>()
  for to in 0..position.size {
    if position[to] != gap { continue }
    for from in 0..position.size {
      invariant every move: Move {
        found.has(move)
          == (is_corner_move(spots, position, move) and (move.to, move.from) < (to, from))
      }

      if position[from] != gap and are_adjacent(spots[from], spots[to]) {
        found.push(Move { from, to })
      }
    }
  }

  found
}

pub fn after_move(position: [Kind], move: Move) -> Position {
  claim same_pieces(result, position)
  claim if position[move.to] == gap { result == slid(position, move) }

  var next = copy position
  next.swap(move.from, move.to)
  next
}

// Names the tile and its direction. A tile that has look-alikes is told apart by its square.
pub fn describe(board: Board, position: [Kind], move: Move) -> Text {
  (from, to) = (board.tiling.spots[move.from], board.tiling.spots[move.to])
  direction = if from.row == to.row {
    if to.column < from.column { "left" } else { "right" }
  } else {
    if to.row < from.row { "up" } else { "down" }
  }

  kind = position[move.from]
  label = board.labels[kind]
  has_look_alike = position.count(piece => piece == kind) > 1
  if has_look_alike { "{label} ({from}) {direction}" } else { "{label} {direction}" }
}
