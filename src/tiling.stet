// How tiles of any size lie on a board's squares.
//
// A position's pieces are its tiles and its true gaps, in reading order. They decide the position,
// since each piece has to go on the first square that the earlier ones leave free. With large
// tiles, some orders of the pieces can't be laid, and their places in the table are spare.
import ./bit_set { bit_at, overlap, with_bit }
import ./numbering { Kind, Order, max_kinds, max_pieces, same_pieces }

part proofs/tiling

pub const gap: Kind = 0
pub const max_squares = max_pieces  // Each square may be a piece of its own.

// A kind for each square. A tile is on its top left square, which is its corner, and `gap` is on
// every other square, even one that a large tile covers. So there's no way to split or turn a tile.
pub type Position = List<Kind>

// Where a square is, counting from 0 at the top left.
pub data Spot { row: Size, column: Size }

pub Spot is Shown {
  fn text(self) -> Text { "row {@row + 1}, column {@column + 1}" }
}

pub type Side = Int where it >= 1
pub data Shape { height: Side, width: Side }

pub Shape is Shown {
  fn text(self) -> Text { "{@height} high and {@width} wide" }
}

pub const one_square = Shape { height: 1, width: 1 }

pub fn any_is_large(shapes: [Shape]) -> Bool { shapes.any(shape => shape != one_square) }

pub fn Shape.reaches(self, corner: Spot, spot: Spot) -> Bool {
  claim result
    == (corner.row <= spot.row < corner.row + @height
      and corner.column <= spot.column < corner.column + @width)

  0 <= spot.row - corner.row < @height and 0 <= spot.column - corner.column < @width
}

// The squares that aren't walls are numbered in reading order.
pub type Tiling {
  pub readonly spots: List<Spot>,           // one for each square
  pub readonly shapes: [Shape; max_kinds],  // one for each kind
  pub readonly has_large_tiles: Bool,

  // For each kind and corner, a bit for each square that the tile covers. A gap has no bits, and
  // nor has a tile that doesn't fit there.
  footprints: [[u64; max_squares]; max_kinds],
}
  claim @spots.size <= max_squares and are_in_reading_order(@spots)
  claim @has_large_tiles or every kind in 0..max_kinds { @shapes[kind] == one_square }
  claim every corner in 0..max_squares { @footprints[gap][corner] == 0 }
  claim every kind in 1..max_kinds {
    every corner in 0..@spots.size {
      is_footprint(@spots, @shapes[kind], @spots[corner], @footprints[kind][corner])
    }
  }

// A tile of this kind, with its corner on one square, lies on the other.
pub spec fn Tiling.covers(self, kind: Kind, corner: Int, square: Int) -> Bool {
  opaque

  claim if result { kind != gap and 0 <= corner <= square < @spots.size }
  claim if kind != gap and square == corner and 0 <= corner < @spots.size { result }

  kind != gap
    and 0 <= corner < @spots.size
    and 0 <= square < @spots.size
    and @shapes[kind].reaches(@spots[corner], @spots[square])
}

// No part of the shape is over a wall or the edge.
pub spec fn fits(spots: [Spot], shape: Shape, corner: Spot) -> Bool {
  opaque
  every row in corner.row..corner.row + shape.height {
    every column in corner.column..corner.column + shape.width { has_square(spots, row, column) }
  }
}

spec fn has_square(spots: [Spot], row: Int, column: Int) -> Bool {
  any spot in spots { spot.row == row and spot.column == column }
}

pub spec fn Tiling.allows(self, position: [Kind]) -> Bool {
  position.size == @spots.size and is_sound(self, position)
}

// Every tile of a position, or of its first squares, fits where it is, and no two overlap.
spec fn is_sound(tiling: Tiling, position: [Kind]) -> Bool {
  opaque
  position.size <= tiling.spots.size
    and (every corner, kind in position {
      kind == gap or fits(tiling.spots, tiling.shapes[kind], tiling.spots[corner])
    })
    and every a in 0..position.size {
      every b in 0..position.size {
        every square in 0..tiling.spots.size {
          if tiling.covers(position[a], a, square) and tiling.covers(position[b], b, square) {
            a == b
          }
        }
      }
    }
}

pub spec fn Tiling.is_covered(self, position: [Kind], square: Int) -> Bool {
  any corner in 0..position.size { @covers(position[corner], corner, square) }
}

// What's on each square, except those that an earlier tile covers.
pub spec fn Tiling.pieces(self, position: [Kind]) -> [Kind] {
  last = position.last() else return []
  earlier = position[..position.size - 1]
  if @is_covered(earlier, earlier.size) { @pieces(earlier) } else { @pieces(earlier) + [last] }
}

// The position that has these pieces, if they can be laid.
pub spec fn Tiling.laid(self, pieces: [Kind]) -> [Kind] {
  opaque
  laid_up_to(self, pieces, @spots.size)
}

pub spec fn Tiling.can_lay(self, pieces: [Kind]) -> Bool {
  @allows(@laid(pieces)) and @pieces(@laid(pieces)) == pieces
}

pub fn Tiling.of(take spots: List<Spot>, shapes: [Shape; max_kinds]) -> Tiling {
  require spots.size <= max_squares
  require every later in 0..spots.size {
    every earlier in 0..later { spots[earlier].comes_before(spots[later]) }
  }

  var footprints = [[u64(0); max_squares]; max_kinds]
  for kind in 1..max_kinds {
    for corner, spot in spots {
      footprints[kind][corner] = squares_under(spots, shapes[kind], spot)
    }
  }

  Tiling { spots, shapes, has_large_tiles: any_is_large(shapes), footprints }
}

fn Spot.comes_before(self, other: Spot) -> Bool { (@row, @column) < (other.row, other.column) }

fn squares_under(spots: [Spot], shape: Shape, corner: Spot) -> u64 {
  proved require spots.size <= max_squares, are_in_reading_order(spots)
  claim is_footprint(spots, shape, corner, result)

  proof full_count_means_fit(spots, shape, corner)
  if spots.count(spot => shape.reaches(corner, spot)) != shape.height * shape.width { return 0 }
  var squares = u64(0)
  for square, spot in spots {
    invariant every at in 0..64 {
      has_bit(squares, at) == (at < square and shape.reaches(corner, spots[at]))
    }

    squares = with_bit(squares, square, shape.reaches(corner, spot))
  }

  squares
}

inline fn Tiling.footprint(self, kind: Kind, corner: Size) -> u64 {
  proved require corner < @spots.size
  claim (result != 0) == (kind != gap and fits(@spots, @shapes[kind], @spots[corner]))
  claim every square in 0..64 {
    has_bit(result, square) == (result != 0 and @covers(kind, corner, square))
  }

  @footprints[kind][corner]
}

// The set has a bit for just the squares that are under the position's tiles.
pub spec fn Tiling.is_cover(self, position: [Kind], squares: u64) -> Bool {
  every square in 0..64 { has_bit(squares, square) == @is_covered(position, square) }
}

pub fn Tiling.covered_squares(self, position: [Kind]) -> u64 {
  proved require @allows(position)
  claim @is_cover(position, result)

  var covered = u64(0)
  for corner, kind in position {
    invariant @is_cover(position[..corner], covered)

    covered |= @footprint(kind, corner)
  }

  covered
}

// Whether a tile that's lifted from one corner can be put down at another.
pub fn Tiling.has_room(self, position: [Kind], covered: u64, from: Size, to: Size) -> Bool {
  proved require @allows(position), @is_cover(position, covered)
  proved require from < position.size, to < position.size, from != to, position[from] != gap
  claim result == @enters_only_gaps(position, from, to)

  (here, there) = (@footprint(position[from], from), @footprint(position[from], to))
  there != 0 and not overlap(there & ~here, covered)
}

// The tile fits at its new corner, and each square that it enters is a gap.
pub spec fn Tiling.enters_only_gaps(self, position: [Kind], from: Int, to: Int) -> Bool {
  require 0 <= from < position.size, 0 <= to < @spots.size

  kind = position[from]
  fits(@spots, @shapes[kind], @spots[to]) and every square in 0..@spots.size {
    if @covers(kind, to, square) and not @covers(kind, from, square) {
      not @is_covered(position, square)
    }
  }
}

pub fn Tiling.pieces_of(self, position: [Kind]) -> Order {
  proved require @allows(position)
  claim result == @pieces(position)

  var pieces = List<Kind>(), covered = u64(0)
  pieces.reserve(position.size)
  for square, kind in position {
    invariant @is_cover(position[..square], covered) and pieces == @pieces(position[..square])

    if not bit_at(covered, square) { pieces.push(kind) }
    covered |= @footprint(kind, square)
  }

  pieces
}

// Returns the position that has these pieces, or none if they can't be laid in this order.
pub fn Tiling.lay_out(self, pieces: [Kind]) -> Position? {
  claim if result is some(position) { @allows(position) and @pieces(position) == pieces }
  claim if result is none { not @can_lay(pieces) }

  var position = List<Kind>(), covered = u64(0), used: Size = 0
  position.reserve(@spots.size)
  for square in 0..@spots.size {
    invariant position.size == square and is_sound(self, position) and @is_cover(position, covered)
    invariant used <= pieces.size and @pieces(position) == pieces[..used]
    invariant if @can_lay(pieces) { position == laid_up_to(self, pieces, square) }

    proof next_piece_has_room(self, pieces, position)
    if bit_at(covered, square) {
      position.push(gap)
      continue
    }

    kind = try pieces.get(used)
    squares = @footprint(kind, square)
    if kind != gap and squares == 0 or overlap(squares, covered) { return none }
    position.push(kind)
    covered |= squares
    used += 1
  }

  if used == pieces.size { position } else { none }
}

// Positions that have the same pieces in the same order are the same.
pub proof fn pieces_decide_position(tiling: Tiling, position: [Kind]) {
  require tiling.allows(position)
  claim tiling.laid(tiling.pieces(position)) == position

  pieces_decide_beginning(tiling, position, position.size)
}

// However the same tiles are laid, they leave as many gaps.
pub proof fn same_tiles_make_same_pieces(tiling: Tiling, a: [Kind], b: [Kind]) {
  require tiling.allows(a), tiling.allows(b), same_pieces(a, b)
  claim same_pieces(tiling.pieces(a), tiling.pieces(b))

  pieces_fill_squares(tiling, a, a.size)
  pieces_fill_squares(tiling, b, b.size)
  permutation_sum(a, b, kind => area(tiling, kind))
}

// Looking at the squares that a tile enters is as good as looking at the whole new position.
pub proof fn room_keeps_tiles_apart(tiling: Tiling, position: [Kind], from: Size, to: Size) {
  require tiling.allows(position), from < position.size, to < position.size
  require from != to, position[from] != gap
  claim tiling.enters_only_gaps(position, from, to)
    == (position[to] == gap
      and tiling.allows(position.with_item_at(to, position[from]).with_item_at(from, gap)))

  if tiling.enters_only_gaps(position, from, to) { room_is_enough(tiling, position, from, to) }
}

pub proof fn single_squares_lie_anywhere(tiling: Tiling, position: [Kind]) {
  require not tiling.has_large_tiles
  claim tiling.allows(position) == (position.size == tiling.spots.size)
  claim tiling.pieces(position) == position

  if position.size > 0 {
    single_squares_lie_anywhere(tiling, position[..position.size - 1])
  }
}
