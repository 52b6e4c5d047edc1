// Gives each order of a board's pieces its place in the table, which is where a dictionary would
// list it. Pieces of one kind look alike, so exchanging them makes no new order. This knows nothing
// of squares: tiling.stet lays an order on the board, if it fits.
//
// Think of filling a row of slots from a bag of pieces. For every bag that could be left on the
// way, a Numbering knows how many of its orders begin with each kind. A place is then a sum of one
// such number for each slot.

import ./bit_set { with_bit }
import ./counting { exchanges, factorial, has_more_orders }

part cursor, proofs/counting, proofs/cursor, proofs/numbering

pub const max_orders = 500_000_000
pub const max_pieces = 64

// Thirteen kinds would have at least 13! orders, which is too many.
pub const max_kinds = 12

pub type Kind = Int where 0 <= it < max_kinds

// The kind of piece in each slot. A gap is one piece, and so is a tile, however large it is.
pub type Order = List<Kind>

// The two have as many pieces of each kind as each other.
pub spec fn same_pieces(a: [Kind], b: [Kind]) -> Bool {
  every kind in 0..max_kinds { a.count_of(kind) == b.count_of(kind) }
}

type Bag {
  // How many pieces it has of each kind.
  counts: [Int; max_kinds],

  // Its orders that begin with `kind` have the places `starts[kind]..starts[kind + 1]`.
  starts: [Int; max_kinds + 1],
  orders: Size,
}

// The first bag is empty, and the last has all the pieces. Taking a piece out of the bag at some
// index leaves the bag that's `strides[kind]` before it.
pub type Numbering { bags: List<Bag>, strides: [Int; max_kinds] }
  claim @bags.size > 0
  claim every at in 0..@bags.size { is_linked(@bags, @strides, at) }
  claim every at in 0..@bags.size { is_counted(@bags, @strides, at) }

// The order has just the pieces that this was made for.
pub spec fn Numbering.covers(self, order: [Kind]) -> Bool { empties(@bags[@bags.size - 1], order) }

// The place of an order that this covers.
pub spec fn Numbering.place(self, order: [Kind]) -> Int {
  place_within(self, @bags.size - 1, order)
}

// The order that has a place. Unlike `order_at`, this can't run out of memory.
pub spec fn Numbering.order(self, place: Int) -> [Kind] {
  require 0 <= place < @size()
  claim @covers(result) and @place(result) == place

  order_within(self, @bags.size - 1, place)
}

// Returns none if the pieces have too many orders. For each piece of a kind, it repeats the last
// stride's worth of bags with that piece added.
pub fn Numbering.of(pieces: [Kind]) -> Numbering? {
  claim if result is some(made) { made.covers(pieces) and made.size() <= max_orders }
  claim if result is some(made) { made.size() * exchanges(pieces) == factorial(pieces.size) }
  claim (result is none) == has_more_orders(pieces, 500_000_000)

  var bags: List<Bag> = [Bag { counts: [0; max_kinds], starts: [0; max_kinds + 1], orders: 1 }]
  var strides = [1; max_kinds]
  for kind in 0..max_kinds {
    invariant bags.size > 0

    // So far, the last bag has all the pieces of the earlier kinds.
    invariant every done in 0..kind { bags[bags.size - 1].counts[done] == pieces.count_of(done) }
    invariant are_part_of(bags, pieces, kind, 0)

    strides[kind] = bags.size
    for added in 0..pieces.count(piece => piece == kind) {
      invariant every at in 0..bags.size { is_linked(bags, strides, at) }
      invariant every at in 0..bags.size { is_counted(bags, strides, at) }
      invariant has_none_from(bags, kind + 1) and repeats(bags, strides[kind], kind)
      invariant every done in 0..kind { bags[bags.size - 1].counts[done] == pieces.count_of(done) }
      invariant bags[bags.size - 1].counts[kind] == added
      invariant are_part_of(bags, pieces, kind, added)

      spec before = bags
      for copied in 0..strides[kind] {
        invariant bags.size == before.size + copied
        invariant bags[before.size - 1] == before[before.size - 1]
        invariant every at in 0..bags.size { is_linked(bags, strides, at) }
        invariant every at in 0..bags.size { is_counted(bags, strides, at) }
        invariant has_none_from(bags, kind + 1) and repeats(bags, strides[kind], kind)
        invariant bags[..before.size] == before and are_part_of(bags, pieces, kind, added + 1)

        var counts = copy bags[bags.size - strides[kind]].counts
        counts[kind] += 1
        bag = next_bag(bags, strides, counts)

        // The full bag has at least as many orders as any other.
        if bag.orders > max_orders {
          proof large_bag_means_too_many(bags, strides, bag, pieces)
          return none
        }

        spec earlier = bags
        bags.push(bag)
        prove every at in 0..earlier.size { is_counted(bags, strides, at) } by {
          prove is_linked(earlier, strides, at) and is_counted(earlier, strides, at)
        }
      }
    }
  }

  proof bag_has_textbook_count(bags, strides, bags.size - 1, pieces)
  Numbering { bags, strides }
}

// Counts the orders of the bag that comes after `bags`.
fn next_bag(bags: [Bag], strides: [Int; max_kinds], counts: [Int; max_kinds]) -> Bag {
  claim result.counts == counts and result.starts[0] == 0
  claim result.orders == result.starts[max_kinds]
  claim every kind in 0..max_kinds {
    result.starts[kind + 1]
      == result.starts[kind] + share(bags, bags.size - strides[kind], counts[kind])
  }

  var starts = [0; max_kinds + 1]
  for kind in 0..max_kinds {
    beginning_so = if counts[kind] > 0 { bags[bags.size - strides[kind]].orders } else { 0 }
    starts[kind + 1] = starts[kind] + beginning_so
  }

  Bag { counts, starts, orders: starts[max_kinds] }
}

// The kind that the bag's order at this place begins with.
fn Bag.first_kind(self, place: Int) -> Kind {
  claim place < @starts[result + 1] and (result == 0 or @starts[result] <= place)

  var kind: Kind = 0
  while @starts[kind + 1] <= place { kind += 1 }
  kind
}

// The number of orders, and so of places.
pub fn Numbering.size(self) -> Int { @bags[@bags.size - 1].orders }

pub fn Numbering.place_of(self, order: [Kind]) -> Int {
  proved require @covers(order)
  claim never panics
  claim result == @place(order)
  claim 0 <= result < @size() by { place_is_in_range(self, @bags.size - 1, order) }

  var bag = @bags.size - 1, place = 0
  for slot, kind in order {
    invariant 0 <= place and place + @bags[bag].orders <= max_orders
    invariant place + place_within(self, bag, order[slot..])
      == place_within(self, @bags.size - 1, order)

    proof first_piece_leaves_rest(self, bag, order[slot..])
    proof starts_rise(self, bag, 0, kind)
    proof starts_rise(self, bag, kind + 1, max_kinds)
    place += @bags[bag].starts[kind]
    bag -= @strides[kind]
  }

  place
}

pub fn Numbering.order_at(self, place: Int) -> Order {
  require 0 <= place < @size()
  claim never panics
  claim terminates
  claim @covers(result) and @place(result) == place

  var order = List<Kind>(), bag = @bags.size - 1, rest = place
  while bag > 0 {
    invariant 0 <= bag < @bags.size and 0 <= rest < @bags[bag].orders
    invariant bag == @bags.size - 1 - order.sum(kind => @strides[kind])
    invariant place_within(self, @bags.size - 1, order) + rest == place
    invariant every kind in 0..max_kinds {
      order.count_of(kind) + @bags[bag].counts[kind] == @bags[@bags.size - 1].counts[kind]
    }

    prove is_linked(@bags, @strides, bag) and is_counted(@bags, @strides, bag)
    kind = @bags[bag].first_kind(rest)
    proof place_with_one_more(self, @bags.size - 1, order, kind)
    order.push(kind)
    rest -= @bags[bag].starts[kind]
    bag -= @strides[kind]
  }

  order
}

// With the claims above, these say that places and orders pair off exactly.
pub proof fn every_order_is_covered(numbering: Numbering, pieces: [Kind], order: [Kind]) {
  require numbering.covers(pieces)
  claim numbering.covers(order) == same_pieces(order, pieces)
}

// An order's place leads back to it, so no other order shares that place.
pub proof fn place_stands_for_order(numbering: Numbering, order: [Kind]) {
  require numbering.covers(order)
  claim 0 <= numbering.place(order) < numbering.size()
  claim numbering.order(numbering.place(order)) == order

  full = numbering.bags.size - 1
  place_is_in_range(numbering, full, order)
  place_decides_order(numbering, full, order, numbering.order(numbering.place(order)))
}

pub proof fn all_are_as_long(numbering: Numbering, a: [Kind], b: [Kind]) {
  require numbering.covers(a), numbering.covers(b)
  claim a.size == b.size

  size_is_sum_of_counts(a)
  size_is_sum_of_counts(b)
}

pub proof fn no_place_is_unused(numbering: Numbering, place: Size) {
  require place < numbering.size()
  claim numbering.place_of(numbering.order_at(place)) == place
}
