// How tiles of any size lie on a board's squares.
//
// A position has each tile on its top left square, which is its corner, and `gap` on every other
// square, even one that a large tile covers. So it has no way to split a tile or to turn one.
//
// A position's pieces are its tiles and its true gaps, in reading order. They decide the position,
// since each piece has to go on the first square that the earlier ones leave free.
import ./bit_set { bit_at, with_bit }
import ./numbering { Kind, Position, max_kinds, max_squares }

pub const gap: Kind = 0

// Where a square is, counting from 0 at the top left.
pub data Spot { row: Size, column: Size }

pub Spot is Shown {
  fn text(self) -> Text { "row {@row + 1}, column {@column + 1}" }
}

pub type Side = Int where it >= 1
pub data Shape { height: Side, width: Side }

pub Shape is Shown {
  fn text(self) -> Text { "{@height} high and {@width} wide" }
}

pub const one_square = Shape { height: 1, width: 1 }

pub fn Shape.reaches(self, corner: Spot, spot: Spot) -> Bool {
  0 <= spot.row - corner.row < @height and 0 <= spot.column - corner.column < @width
}

// The squares that aren't walls are numbered in reading order.
pub type Tiling {
  pub readonly spots: List<Spot>,           // one for each square
  pub readonly shapes: [Shape; max_kinds],  // one for each kind
  pub readonly has_large_tiles: Bool,

  // For each kind and corner, a bit for each square that the tile covers. A gap has no bits, and
  // nor has a tile that doesn't fit there.
  footprints: [[u64; max_squares]; max_kinds],
}

// A tile of this kind, with its corner on one square, lies on the other.
pub spec fn Tiling.covers(self, kind: Kind, corner: Int, square: Int) -> Bool {
  kind != gap
    and 0 <= corner < @spots.size
    and 0 <= square < @spots.size
    and @shapes[kind].reaches(@spots[corner], @spots[square])
}

// No part of the shape is over a wall or the edge.
pub spec fn fits(spots: [Spot], shape: Shape, corner: Spot) -> Bool {
  every row in corner.row..corner.row + shape.height {
    every column in corner.column..corner.column + shape.width { has_square(spots, row, column) }
  }
}

spec fn has_square(spots: [Spot], row: Int, column: Int) -> Bool {
  any spot in spots { spot.row == row and spot.column == column }
}

// Every tile fits where it is, and no two are on the same square.
pub spec fn Tiling.allows(self, position: [Kind]) -> Bool {
  position.size == @spots.size
    and (every corner, kind in position {
      kind == gap or fits(@spots, @shapes[kind], @spots[corner])
    })
    and every a in 0..position.size {
      every b in 0..a {
        every square in 0..position.size {
          not (@covers(position[a], a, square) and @covers(position[b], b, square))
        }
      }
    }
}

pub spec fn Tiling.is_covered(self, position: [Kind], square: Int) -> Bool {
  any corner in 0..position.size { @covers(position[corner], corner, square) }
}

// What's on each square, except those that an earlier tile covers.
pub spec fn Tiling.pieces(self, position: [Kind]) -> [Kind] {
  last = position.last() else return []
  earlier = position[..position.size - 1]
  if @is_covered(earlier, earlier.size) { @pieces(earlier) } else { @pieces(earlier) + [last] }
}

pub fn Tiling.of(take spots: List<Spot>, shapes: [Shape; max_kinds]) -> Tiling {
  var footprints = [[u64(0); max_squares]; max_kinds]
  for kind in 1..max_kinds {
    for corner, spot in spots {
      footprints[kind][corner] = footprint(spots, shapes[kind], spot)
    }
  }

  Tiling { spots, shapes, has_large_tiles: shapes.any(shape => shape != one_square), footprints }
}

fn footprint(spots: [Spot], shape: Shape, corner: Spot) -> u64 {
  if spots.count(spot => shape.reaches(corner, spot)) != shape.height * shape.width { return 0 }
  var squares = u64(0)
  for square, spot in spots {
    squares = with_bit(squares, square, shape.reaches(corner, spot))
  }

  squares
}

// Returns a bit for each square that's under a tile.
pub fn Tiling.covered_squares(self, position: [Kind]) -> u64 {
  var covered = u64(0)
  for corner, kind in position { covered |= @footprints[kind][corner] }
  covered
}

// Whether a tile that's lifted from one corner can be put down at another.
pub fn Tiling.has_room(self, position: [Kind], covered: u64, from: Size, to: Size) -> Bool {
  (here, there) = (@footprints[position[from]][from], @footprints[position[from]][to])
  there != 0 and there & ~here & covered == 0
}

pub fn Tiling.pieces_of(self, position: [Kind]) -> List<Kind> {
  var pieces = List<Kind>(), covered = u64(0)
  pieces.reserve(position.size)
  for square, kind in position {
    if not bit_at(covered, square) { pieces.push(kind) }
    covered |= @footprints[kind][square]
  }

  pieces
}

// Returns the position that has these pieces, or none if they can't be laid in this order.
pub fn Tiling.lay_out(self, pieces: [Kind]) -> Position? {
  var position = List<Kind>(), covered = u64(0), laid: Size = 0
  position.reserve(@spots.size)
  for square in 0..@spots.size {
    if bit_at(covered, square) {
      position.push(gap)
      continue
    }

    kind = try pieces.get(laid)
    squares = @footprints[kind][square]
    if kind != gap and squares == 0 or squares & covered != 0 { return none }
    position.push(kind)
    covered |= squares
    laid += 1
  }

  if laid == pieces.size { position } else { none }
}
