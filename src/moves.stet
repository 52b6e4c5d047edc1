// The rule of the game: a tile slides one square, into a gap.
import ./board { Board }
import ./numbering { Kind, Position, same_pieces }
import ./tiling { Spot, gap }

// The tile on the square `from` slides to the square `to`.
pub data Move { from: Size, to: Size }

pub fn are_adjacent(a: Spot, b: Spot) -> Bool {
  claim result
    == (a.row == b.row and (a.column + 1 == b.column or b.column + 1 == a.column)
      or a.column == b.column and (a.row + 1 == b.row or b.row + 1 == a.row))

  (a.row - b.row).abs() + (a.column - b.column).abs() == 1
}

pub spec fn is_legal(board: Board, position: [Kind], move: Move) -> Bool {
  move.from < position.size == board.spots.size
    and move.to < position.size
    and position[move.from] != gap
    and position[move.to] == gap
    and are_adjacent(board.spots[move.from], board.spots[move.to])
}

pub spec fn slid(position: [Kind], move: Move) -> [Kind] {
  require move.from < position.size, move.to < position.size

  position.with_item_at(move.to, position[move.from]).with_item_at(move.from, gap)
}

pub fn legal_moves(board: Board, position: [Kind]) -> List<Move> {
  require position.size == board.spots.size
  claim every move: Move { result.has(move) == is_legal(board, position, move) }

  var found = List<Move>()
  for to in 0..position.size {
    if position[to] != gap { continue }
    for from in 0..position.size {
      invariant every move: Move {
        found.has(move) == (is_legal(board, position, move) and (move.to, move.from) < (to, from))
      }

      if position[from] != gap and are_adjacent(board.spots[from], board.spots[to]) {
        found.push(Move { from, to })
      }
    }
  }

  found
}

pub fn after_move(position: [Kind], move: Move) -> Position {
  claim same_pieces(result, position)
  claim if position[move.to] == gap { result == slid(position, move) }

  var next = copy position
  next.swap(move.from, move.to)
  next
}

// Names the tile and its direction. A tile that has look-alikes is told apart by its square.
pub fn describe(board: Board, position: [Kind], move: Move) -> Text {
  (from, to) = (board.spots[move.from], board.spots[move.to])
  direction = if from.row == to.row {
    if to.column < from.column { "left" } else { "right" }
  } else {
    if to.row < from.row { "up" } else { "down" }
  }

  kind = position[move.from]
  label = board.labels[kind]
  has_look_alike = position.count(piece => piece == kind) > 1
  if has_look_alike { "{label} ({from}) {direction}" } else { "{label} {direction}" }
}
