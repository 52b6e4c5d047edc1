// The rule of the game: a tile slides one square, into a gap.
import ./board { Board, Spot, gap }
import ./numbering { Kind, Position, same_pieces }

// The tile on the square `from` slides to the square `to`.
pub data Move { from: Size, to: Size }

pub fn are_adjacent(a: Spot, b: Spot) -> Bool {
  (a.row - b.row).abs() + (a.column - b.column).abs() == 1
}

pub fn legal_moves(board: Board, position: [Kind]) -> List<Move> {
  var found = List<Move>()
  for to in 0..position.size {
    if position[to] != gap { continue }
    for from in 0..position.size {
      if position[from] != gap and are_adjacent(board.spots[from], board.spots[to]) {
        found.push(Move { from, to })
      }
    }
  }

  found
}

pub fn after_move(position: [Kind], move: Move) -> Position {
  claim same_pieces(result, position)

  var next = copy position
  next.swap(move.from, move.to)
  next
}

// Names the tile and its direction. A tile that has look-alikes is told apart by its square.
pub fn describe(board: Board, position: [Kind], move: Move) -> Text {
  (from, to) = (board.spots[move.from], board.spots[move.to])
  direction = if from.row == to.row {
    if to.column < from.column { "left" } else { "right" }
  } else {
    if to.row < from.row { "up" } else { "down" }
  }

  kind = position[move.from]
  label = board.labels[kind]
  has_look_alike = position.count(piece => piece == kind) > 1
  if has_look_alike { "{label} ({from}) {direction}" } else { "{label} {direction}" }
}
