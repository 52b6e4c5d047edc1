part of numbering

// No bag has more of an earlier kind than there are pieces, or more than `most` of this kind.
spec fn are_part_of(bags: [Bag], pieces: [Kind], kind: Int, most: Int) -> Bool {
  every bag in bags {
    every other in 0..max_kinds {
      bag.counts[other] <= if other == kind { most } else { pieces.count_of(other) }
    }
  }
}

// As `is_counted`, but with no limit.
spec fn is_summed(bags: [Bag], strides: [Int; max_kinds], at: Int) -> Bool {
  require 0 <= at < bags.size

  bag = bags[at]
  bag.starts[0] == 0
    and bag.orders == (if at == 0 { 1 } else { bag.starts[max_kinds] })
    and every kind in 0..max_kinds {
      bag.starts[kind + 1] == bag.starts[kind] + share(bags, at - strides[kind], bag.counts[kind])
    }
}

spec fn are_sound(bags: [Bag], strides: [Int; max_kinds]) -> Bool {
  every at in 0..bags.size {
    is_linked(bags, strides, at) and is_summed(bags, strides, at)
  }
}

proof fn bag_has_textbook_count(bags: [Bag], strides: [Int; max_kinds], at: Int, pieces: [Kind]) {
  require are_sound(bags, strides), 0 <= at < bags.size, empties(bags[at], pieces)
  decreases (at, max_kinds + 1)
  claim bags[at].orders * exchanges(pieces) == factorial(pieces.size)

  if at > 0 {
    starts_have_textbook_count(bags, strides, at, pieces, max_kinds)
  }
}

// Each piece is first in an equal share of the n! permutations.
proof fn starts_have_textbook_count(
  bags: [Bag],
  strides: [Int; max_kinds],
  at: Int,
  pieces: [Kind],
  end: Int,
) {
  require are_sound(bags, strides),
    0 < at < bags.size,
    empties(bags[at], pieces),
    0 <= end <= max_kinds
  decreases (at, end)
  claim bags[at].starts[end] * exchanges(pieces)
    == pieces.count(piece => piece < end) * factorial(pieces.size - 1)

  prove is_linked(bags, strides, at) and is_summed(bags, strides, at)

  if end > 0 {
    kind = Kind(end - 1)
    starts_have_textbook_count(bags, strides, at, pieces, kind)
    prove pieces.count(piece => piece < end)
      == pieces.count(piece => piece < kind) + pieces.count_of(kind)
    if pieces.find(kind) is some(first) {
      counting.any_piece_may_be_last(pieces, first)
      bag_has_textbook_count(bags, strides, at - strides[kind], pieces.without(first))
      rest = bags[at - strides[kind]].orders
      prove bags[at].starts[end] == bags[at].starts[kind] + rest
      prove rest * exchanges(pieces) == pieces.count_of(kind) * factorial(pieces.size - 1)
    } else {
      prove bags[at].starts[end] == bags[at].starts[kind]
    }
  }
}

proof fn more_pieces_have_as_many(bags: [Bag], strides: [Int; max_kinds], at: Int, pieces: [Kind]) {
  require are_sound(bags, strides), 0 <= at < bags.size
  require every kind in 0..max_kinds { bags[at].counts[kind] <= pieces.count_of(kind) }
  decreases pieces.size
  claim bags[at].orders * exchanges(pieces) <= factorial(pieces.size)

  if pieces.find_where(kind => pieces.count_of(kind) > bags[at].counts[kind]) is some(spare) {
    more_pieces_have_as_many(bags, strides, at, pieces.without(spare))
    counting.any_piece_may_be_last(pieces, spare)
  } else {
    bag_has_textbook_count(bags, strides, at, pieces)
  }
}

proof fn large_bag_means_too_many(
  bags: [Bag],
  strides: [Int; max_kinds],
  bag: Bag,
  pieces: [Kind],
) {
  require are_sound(bags, strides),
    bags.size > 0,
    is_linked(bags + [bag], strides, bags.size),
    is_summed(bags + [bag], strides, bags.size)
  require every other in 0..max_kinds { bag.counts[other] <= pieces.count_of(other) }
  require bag.orders > max_orders
  claim has_more_orders(pieces, max_orders)

  more_pieces_have_as_many(bags + [bag], strides, bags.size, pieces)
}
