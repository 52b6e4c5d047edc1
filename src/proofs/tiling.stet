part of tiling

spec fn are_in_reading_order(spots: [Spot]) -> Bool {
  every later in 0..spots.size {
    every earlier in 0..later { spots[earlier].comes_before(spots[later]) }
  }
}

spec fn is_footprint(spots: [Spot], shape: Shape, corner: Spot, squares: u64) -> Bool {
  opaque
  every square in 0..64 {
    has_bit(squares, square)
      == (fits(spots, shape, corner)
        and square < spots.size
        and shape.reaches(corner, spots[square]))
  }
}

// A tile fits exactly when it has as many squares under it as its size says.

spec fn count_within(spots: [Spot], top: Int, left: Int, height: Int, width: Int) -> Int {
  spots.count(spot => top <= spot.row < top + height and left <= spot.column < left + width)
}

proof fn one_spot_counts_once(spots: [Spot], row: Int, column: Int) {
  require are_in_reading_order(spots)
  claim count_within(spots, row, column, 1, 1) == Int(has_square(spots, row, column))

  if spots.size > 0 { one_spot_counts_once(spots[..spots.size - 1], row, column) }
}

spec fn has_strip(spots: [Spot], row: Int, left: Int, width: Int) -> Bool {
  every column in left..left + width { has_square(spots, row, column) }
}

proof fn full_strip_counts_its_width(spots: [Spot], row: Int, left: Int, width: Int) {
  require are_in_reading_order(spots), width >= 0
  claim count_within(spots, row, left, 1, width) <= width
  claim (count_within(spots, row, left, 1, width) == width) == has_strip(spots, row, left, width)

  if width > 0 {
    full_strip_counts_its_width(spots, row, left, width - 1)
    one_spot_counts_once(spots, row, left + width - 1)
  }
}

proof fn full_box_counts_its_area(spots: [Spot], top: Int, left: Int, height: Int, width: Int) {
  require are_in_reading_order(spots), height >= 0, width >= 0
  claim count_within(spots, top, left, height, width) <= height * width
  claim (count_within(spots, top, left, height, width) == height * width)
    == every row in top..top + height { has_strip(spots, row, left, width) }

  if height > 0 {
    full_box_counts_its_area(spots, top, left, height - 1, width)
    full_strip_counts_its_width(spots, top + height - 1, left, width)
  }
}

proof fn full_count_means_fit(spots: [Spot], shape: Shape, corner: Spot) {
  require are_in_reading_order(spots)
  claim fits(spots, shape, corner)
    == (spots.count(spot => shape.reaches(corner, spot)) == shape.height * shape.width)

  full_box_counts_its_area(spots, corner.row, corner.column, shape.height, shape.width)
}

// Laying a position a square at a time.

// A piece of this kind can go on the square that comes after the earlier ones.
spec fn can_follow(tiling: Tiling, earlier: [Kind], kind: Kind) -> Bool {
  earlier.size < tiling.spots.size
    and (kind == gap or fits(tiling.spots, tiling.shapes[kind], tiling.spots[earlier.size]))
    and every square in 0..64 {
      not (tiling.covers(kind, earlier.size, square) and tiling.is_covered(earlier, square))
    }
}

spec fn laid_up_to(tiling: Tiling, pieces: [Kind], count: Int) -> [Kind] {
  if count <= 0 { return [] }
  earlier = laid_up_to(tiling, pieces, count - 1)
  if tiling.is_covered(earlier, count - 1) { return earlier + [gap] }
  earlier + [pieces.get(tiling.pieces(earlier).size) else gap]
}

proof fn free_square_has_next_piece(tiling: Tiling, position: [Kind], square: Int) {
  require 0 <= square < position.size
  claim tiling.is_covered(position[..square], square)
    or tiling.pieces(position).get(tiling.pieces(position[..square]).size) == position[square]
}

proof fn pieces_decide_beginning(tiling: Tiling, position: [Kind], count: Int) {
  require tiling.allows(position), 0 <= count <= position.size
  claim laid_up_to(tiling, tiling.pieces(position), count) == position[..count]

  if count > 0 {
    pieces_decide_beginning(tiling, position, count - 1)
    free_square_has_next_piece(tiling, position, count - 1)
  }
}

proof fn next_piece_has_room(tiling: Tiling, pieces: [Kind], earlier: [Kind]) {
  require earlier.size < tiling.spots.size
  require if tiling.can_lay(pieces) { earlier == laid_up_to(tiling, pieces, earlier.size) }
  claim if tiling.can_lay(pieces) and not tiling.is_covered(earlier, earlier.size) {
    pieces.get(tiling.pieces(earlier).size) is some(kind) and can_follow(tiling, earlier, kind)
  }

  if tiling.can_lay(pieces) {
    pieces_decide_beginning(tiling, tiling.laid(pieces), earlier.size)
    free_square_has_next_piece(tiling, tiling.laid(pieces), earlier.size)
  }
}

// Counting the gaps.

spec fn area(tiling: Tiling, kind: Kind) -> Int {
  opaque
  if kind == gap { 0 } else { tiling.shapes[kind].height * tiling.shapes[kind].width }
}

// How many squares are taken once the earlier ones have been laid.
spec fn filled(tiling: Tiling, earlier: [Kind]) -> Int {
  range_list(0, tiling.spots.size)
    .count(square => square < earlier.size or tiling.is_covered(earlier, square))
}

proof fn tile_covers_its_area(tiling: Tiling, kind: Kind, corner: Int) {
  require 0 <= corner < tiling.spots.size, kind != gap
  require fits(tiling.spots, tiling.shapes[kind], tiling.spots[corner])
  claim range_list(0, tiling.spots.size).count(square => tiling.covers(kind, corner, square))
    == area(tiling, kind)

  full_count_means_fit(tiling.spots, tiling.shapes[kind], tiling.spots[corner])
  prove range_list(0, tiling.spots.size).count(square => tiling.covers(kind, corner, square))
    == tiling.spots.count(spot => tiling.shapes[kind].reaches(tiling.spots[corner], spot))
}

proof fn piece_fills_its_area(tiling: Tiling, earlier: [Kind], kind: Kind) {
  require can_follow(tiling, earlier, kind)
  claim filled(tiling, earlier + [kind])
    == filled(tiling, earlier)
      + area(tiling, kind)
      + Int(kind == gap and not tiling.is_covered(earlier, earlier.size))

  squares = range_list(0, tiling.spots.size)
  if kind != gap {
    tile_covers_its_area(tiling, kind, earlier.size)
  } else {
    count_differs_at(
      squares,
      earlier.size,
      square => square < (earlier + [kind]).size or tiling.is_covered(earlier + [kind], square),
      square => square < earlier.size or tiling.is_covered(earlier, square),
    )
  }
}

proof fn pieces_fill_squares(tiling: Tiling, position: [Kind], count: Int) {
  require tiling.allows(position), 0 <= count <= position.size
  claim every kind in 1..max_kinds {
    tiling.pieces(position[..count]).count_of(kind) == position[..count].count_of(kind)
  }

  claim tiling.pieces(position[..count]).count_of(gap)
      + position[..count].sum(kind => area(tiling, kind))
    == filled(tiling, position[..count])

  if count > 0 {
    pieces_fill_squares(tiling, position, count - 1)
    piece_fills_its_area(tiling, position[..count - 1], position[count - 1])
  }
}

// Moving a tile.

proof fn room_is_enough(tiling: Tiling, position: [Kind], from: Size, to: Size) {
  require tiling.allows(position), from < position.size, to < position.size
  require from != to, position[from] != gap, tiling.enters_only_gaps(position, from, to)
  claim position[to] == gap
  claim tiling.allows(position.with_item_at(to, position[from]).with_item_at(from, gap))
}
