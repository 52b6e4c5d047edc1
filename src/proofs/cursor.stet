part of numbering

// The cursor is right for its first `done` squares.
spec fn is_filled(cursor: Cursor, numbering: Numbering, done: Int) -> Bool {
  0 <= done <= cursor.squares
    and cursor.bags[0] == numbering.bags.size - 1
    and cursor.bases[0] == 0
    and (every square in 0..=done {
      cursor.bags[square] < numbering.bags.size
        and numbering.bags[cursor.bags[square]].counts.sum() == cursor.squares - square
    })
    and every square in 0..done {
      kind = cursor.kinds[square]
      numbering.bags[cursor.bags[square]].counts[kind] > 0
        and cursor.bags[square + 1] == cursor.bags[square] - numbering.strides[kind]
        and cursor.bases[square + 1]
          == cursor.bases[square] + numbering.bags[cursor.bags[square]].starts[kind]
        and has_bit(cursor.gaps, square) == (kind == 0)
    }
}

spec fn has_no_stray_gaps(cursor: Cursor) -> Bool {
  every square in cursor.squares..64 { not has_bit(cursor.gaps, square) }
}

// The bag that's left when these pieces have been laid out.
spec fn bag_after(numbering: Numbering, pieces: [Kind]) -> Int {
  numbering.bags.size - 1 - pieces.sum(kind => numbering.strides[kind])
}

proof fn only_first_bag_is_empty(numbering: Numbering, bag: Int) {
  require 0 <= bag < numbering.bags.size
  claim (numbering.bags[bag].counts.sum() == 0) == (bag == 0)
  claim if bag == 0 { numbering.bags[bag].arrangements == 1 }
}

proof fn every_bag_has_an_arrangement(numbering: Numbering, bag: Int) {
  require 0 <= bag < numbering.bags.size
  decreases bag
  claim numbering.bags[bag].arrangements > 0

  if numbering.bags[bag].counts.find_where(count => count > 0) is some(kind) {
    every_bag_has_an_arrangement(numbering, bag - numbering.strides[kind])
  }
}

proof fn first_kind_is_in_bag(numbering: Numbering, bag: Int, kind: Kind, place: Int) {
  require 0 <= bag < numbering.bags.size
  require numbering.bags[bag].starts[kind] <= place < numbering.bags[bag].starts[kind + 1]
  claim {
    (from, rest) = (numbering.bags[bag], bag - numbering.strides[kind])
    from.counts[kind] > 0
      and 0 <= rest < bag
      and numbering.bags[rest].counts.sum() == from.counts.sum() - 1
      and place - from.starts[kind] < numbering.bags[rest].arrangements
  }
}

proof fn one_more_square(numbering: Numbering, position: [Kind], square: Int) {
  require 0 <= square < position.size
  claim bag_after(numbering, position[..square + 1])
    == bag_after(numbering, position[..square]) - numbering.strides[position[square]]
  claim numbering.place(position[..square + 1])
    == numbering.place(position[..square])
      + start_of(numbering, bag_after(numbering, position[..square]), position[square])

  place_with_one_more(numbering, numbering.bags.size - 1, position[..square], position[square])
}

proof fn sums_are_places(cursor: Cursor, numbering: Numbering, square: Int) {
  require cursor.fits(numbering), 0 <= square <= cursor.squares
  claim cursor.bags[square] == bag_after(numbering, cursor.position()[..square])
  claim cursor.bases[square] == numbering.place(cursor.position()[..square])

  if square > 0 {
    sums_are_places(cursor, numbering, square - 1)
    one_more_square(numbering, cursor.position(), square - 1)
  }
}

proof fn cursor_is_covered(cursor: Cursor, numbering: Numbering, square: Int) {
  require cursor.fits(numbering), 0 <= square <= cursor.squares
  decreases cursor.squares - square
  claim empties(numbering.bags[cursor.bags[square]], cursor.position()[square..])

  prove is_linked(numbering.bags, numbering.strides, cursor.bags[square])

  only_first_bag_is_empty(numbering, cursor.bags[square])
  if square < cursor.squares { cursor_is_covered(cursor, numbering, square + 1) }
}

proof fn place_in_two_parts(numbering: Numbering, bag: Int, position: [Kind], cut: Int) {
  require 0 <= cut <= position.size
  claim place_within(numbering, bag, position)
    == place_within(numbering, bag, position[..cut]) + place_within(
      numbering,
      bag - position[..cut].sum(kind => numbering.strides[kind]),
      position[cut..],
    )

  if cut > 0 {
    place_in_two_parts(numbering, bag - numbering.strides[position[0]], position[1..], cut - 1)
  }
}

// The squares after both of the exchanged ones add as much to the place as they did before.
proof fn swap_leaves_rest(cursor: Cursor, numbering: Numbering, low: Int, high: Int) {
  require cursor.fits(numbering), 0 <= low < high < cursor.squares
  claim numbering.place(swapped(cursor.position(), low, high))
    == numbering.place(swapped(cursor.position(), low, high)[..high + 1])
      + cursor.bases[cursor.squares]
      - cursor.bases[high + 1]

  before = cursor.position()
  after = swapped(before, low, high)
  sums_are_places(cursor, numbering, high + 1)
  sums_are_places(cursor, numbering, cursor.squares)
  place_in_two_parts(numbering, numbering.bags.size - 1, after, high + 1)
  prove after[..high + 1] == swapped(before[..high + 1], low, high)
}
