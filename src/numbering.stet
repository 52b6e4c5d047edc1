// Gives each arrangement of a board's pieces its place in the table, which is its position in
// dictionary order. Pieces of one kind look alike, so exchanging them makes no new arrangement.
//
// Think of laying the pieces out from a bag, a square at a time. For every bag that could be left
// on the way, a Numbering knows how many of its arrangements begin with each kind. A place is then
// a sum of one such number for each square.

import ./bit_set { with_bit }
import ./counting { exchanges, factorial, has_more_arrangements }

part cursor, proofs/counting, proofs/cursor, proofs/numbering

pub const max_arrangements = 500_000_000
pub const max_squares = 64

// Thirteen kinds would have at least 13! arrangements, which is too many.
pub const max_kinds = 12

pub type Kind = Int where 0 <= it < max_kinds

// The kind of piece on each square.
pub type Position = List<Kind>

// The two have as many pieces of each kind as each other.
pub spec fn same_pieces(a: [Kind], b: [Kind]) -> Bool {
  every kind in 0..max_kinds { a.count_of(kind) == b.count_of(kind) }
}

type Bag {
  // How many pieces it has of each kind.
  counts: [Int; max_kinds],

  // Its arrangements that begin with `kind` have the places `starts[kind]..starts[kind + 1]`.
  starts: [Int; max_kinds + 1],
  arrangements: Size,
}

// The first bag is empty, and the last has all the pieces. Taking a piece out of the bag at some
// index leaves the bag that's `strides[kind]` before it.
pub type Numbering { bags: List<Bag>, strides: [Int; max_kinds] }
  claim @bags.size > 0
  claim every at in 0..@bags.size { is_linked(@bags, @strides, at) }
  claim every at in 0..@bags.size { is_counted(@bags, @strides, at) }

// The position is an arrangement of the pieces that this was made for.
pub spec fn Numbering.covers(self, position: [Kind]) -> Bool {
  empties(@bags[@bags.size - 1], position)
}

// The place of a position that this covers.
pub spec fn Numbering.place(self, position: [Kind]) -> Int {
  place_within(self, @bags.size - 1, position)
}

// The position that has a place. Unlike `position_at`, this can't run out of memory.
pub spec fn Numbering.arrangement(self, place: Int) -> [Kind] {
  require 0 <= place < @size()
  claim @covers(result) and @place(result) == place

  arrangement_within(self, @bags.size - 1, place)
}

// Returns none if the pieces have too many arrangements. For each piece of a kind, it repeats the
// last stride's worth of bags with that piece added.
pub fn Numbering.of(pieces: [Kind]) -> Numbering? {
  claim if result is some(made) { made.covers(pieces) and made.size() <= max_arrangements }
  claim if result is some(made) { made.size() * exchanges(pieces) == factorial(pieces.size) }
  claim (result is none) == has_more_arrangements(pieces, 500_000_000)

  var bags: List<Bag> = [
    Bag { counts: [0; max_kinds], starts: [0; max_kinds + 1], arrangements: 1 },
  ]
  var strides = [1; max_kinds]
  for kind in 0..max_kinds {
    invariant bags.size > 0

    // So far, the last bag has all the pieces of the earlier kinds.
    invariant every done in 0..kind { bags[bags.size - 1].counts[done] == pieces.count_of(done) }
    invariant are_part_of(bags, pieces, kind, 0)

    strides[kind] = bags.size
    for added in 0..pieces.count(piece => piece == kind) {
      invariant every at in 0..bags.size { is_linked(bags, strides, at) }
      invariant every at in 0..bags.size { is_counted(bags, strides, at) }
      invariant has_none_from(bags, kind + 1) and repeats(bags, strides[kind], kind)
      invariant every done in 0..kind { bags[bags.size - 1].counts[done] == pieces.count_of(done) }
      invariant bags[bags.size - 1].counts[kind] == added
      invariant are_part_of(bags, pieces, kind, added)

      spec before = bags
      for copied in 0..strides[kind] {
        invariant bags.size == before.size + copied
        invariant bags[before.size - 1] == before[before.size - 1]
        invariant every at in 0..bags.size { is_linked(bags, strides, at) }
        invariant every at in 0..bags.size { is_counted(bags, strides, at) }
        invariant has_none_from(bags, kind + 1) and repeats(bags, strides[kind], kind)
        invariant bags[..before.size] == before and are_part_of(bags, pieces, kind, added + 1)

        var counts = copy bags[bags.size - strides[kind]].counts
        counts[kind] += 1
        bag = next_bag(bags, strides, counts)

        // The full bag has at least as many arrangements as any other.
        if bag.arrangements > max_arrangements {
          proof large_bag_means_too_many(bags, strides, bag, pieces)
          return none
        }

        spec earlier = bags
        bags.push(bag)
        prove every at in 0..earlier.size { is_counted(bags, strides, at) } by {
          prove is_linked(earlier, strides, at) and is_counted(earlier, strides, at)
        }
      }
    }
  }

  proof bag_has_textbook_count(bags, strides, bags.size - 1, pieces)
  Numbering { bags, strides }
}

// Counts the arrangements of the bag that comes after `bags`.
fn next_bag(bags: [Bag], strides: [Int; max_kinds], counts: [Int; max_kinds]) -> Bag {
  claim result.counts == counts and result.starts[0] == 0
  claim result.arrangements == result.starts[max_kinds]
  claim every kind in 0..max_kinds {
    result.starts[kind + 1]
      == result.starts[kind] + share(bags, bags.size - strides[kind], counts[kind])
  }

  var starts = [0; max_kinds + 1]
  for kind in 0..max_kinds {
    beginning_so = if counts[kind] > 0 { bags[bags.size - strides[kind]].arrangements } else { 0 }
    starts[kind + 1] = starts[kind] + beginning_so
  }

  Bag { counts, starts, arrangements: starts[max_kinds] }
}

// The kind that the bag's arrangement at this place begins with.
fn Bag.first_kind(self, place: Int) -> Kind {
  claim place < @starts[result + 1] and (result == 0 or @starts[result] <= place)

  var kind: Kind = 0
  while @starts[kind + 1] <= place { kind += 1 }
  kind
}

// The number of arrangements, and so of places.
pub fn Numbering.size(self) -> Int { @bags[@bags.size - 1].arrangements }

pub fn Numbering.place_of(self, position: [Kind]) -> Int {
  proved require @covers(position)
  claim never panics
  claim result == @place(position)
  claim 0 <= result < @size() by { place_is_in_range(self, @bags.size - 1, position) }

  var bag = @bags.size - 1, place = 0
  for square, kind in position {
    invariant 0 <= place and place + @bags[bag].arrangements <= max_arrangements
    invariant place + place_within(self, bag, position[square..])
      == place_within(self, @bags.size - 1, position)

    proof first_piece_leaves_rest(self, bag, position[square..])
    proof starts_rise(self, bag, 0, kind)
    proof starts_rise(self, bag, kind + 1, max_kinds)
    place += @bags[bag].starts[kind]
    bag -= @strides[kind]
  }

  place
}

pub fn Numbering.position_at(self, place: Int) -> Position {
  require 0 <= place < @size()
  claim never panics
  claim terminates
  claim @covers(result) and @place(result) == place

  var position = List<Kind>(), bag = @bags.size - 1, rest = place
  while bag > 0 {
    invariant 0 <= bag < @bags.size and 0 <= rest < @bags[bag].arrangements
    invariant bag == @bags.size - 1 - position.sum(kind => @strides[kind])
    invariant place_within(self, @bags.size - 1, position) + rest == place
    invariant every kind in 0..max_kinds {
      position.count_of(kind) + @bags[bag].counts[kind] == @bags[@bags.size - 1].counts[kind]
    }

    prove is_linked(@bags, @strides, bag) and is_counted(@bags, @strides, bag)
    kind = @bags[bag].first_kind(rest)
    proof place_with_one_more(self, @bags.size - 1, position, kind)
    position.push(kind)
    rest -= @bags[bag].starts[kind]
    bag -= @strides[kind]
  }

  position
}

// With the claims above, these say that places and arrangements pair off exactly.
pub proof fn every_arrangement_is_covered(numbering: Numbering, pieces: [Kind], position: [Kind]) {
  require numbering.covers(pieces)
  claim numbering.covers(position) == same_pieces(position, pieces)
}

pub proof fn no_place_is_shared(numbering: Numbering, a: [Kind], b: [Kind]) {
  require numbering.covers(a), numbering.covers(b)
  claim if numbering.place_of(a) == numbering.place_of(b) { a == b }

  place_decides_position(numbering, numbering.bags.size - 1, a, b)
}

// The same, in the terms that other modules' claims use.
pub proof fn place_stands_for_position(numbering: Numbering, position: [Kind]) {
  require numbering.covers(position)
  claim 0 <= numbering.place(position) < numbering.size()
  claim numbering.arrangement(numbering.place(position)) == position

  full = numbering.bags.size - 1
  place_is_in_range(numbering, full, position)
  place_decides_position(
    numbering,
    full,
    position,
    numbering.arrangement(numbering.place(position)),
  )
}

pub proof fn all_are_as_long(numbering: Numbering, a: [Kind], b: [Kind]) {
  require numbering.covers(a), numbering.covers(b)
  claim a.size == b.size

  size_is_sum_of_counts(a)
  size_is_sum_of_counts(b)
}

pub proof fn no_place_is_unused(numbering: Numbering, place: Size) {
  require place < numbering.size()
  claim numbering.place_of(numbering.position_at(place)) == place
}
