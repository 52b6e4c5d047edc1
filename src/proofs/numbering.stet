part of numbering

// The order uses every piece in the bag, and no other.
spec fn empties(bag: Bag, order: [Kind]) -> Bool {
  every kind in 0..max_kinds { order.count_of(kind) == bag.counts[kind] }
}

spec fn has_one_more(larger: Bag, smaller: Bag, kind: Int) -> Bool {
  every other in 0..max_kinds {
    larger.counts[other] == smaller.counts[other] + Int(other == kind)
  }
}

// Only the first bag is empty, and each stride leads from this bag to the right one.
spec fn is_linked(bags: [Bag], strides: [Int; max_kinds], at: Int) -> Bool {
  require 0 <= at < bags.size

  (at == 0) == (every kind in 0..max_kinds { bags[at].counts[kind] == 0 })
    and every kind in 0..max_kinds {
      bags[at].counts[kind] >= 0
        and if bags[at].counts[kind] > 0 {
          1 <= strides[kind] <= at and has_one_more(bags[at], bags[at - strides[kind]], kind)
        }
    }
}

// This bag's places are those of the bags that it leads to, one after the other.
spec fn is_counted(bags: [Bag], strides: [Int; max_kinds], at: Int) -> Bool {
  require 0 <= at < bags.size

  bag = bags[at]
  bag.starts[0] == 0
    and 0 <= bag.orders <= max_orders
    and bag.orders == (if at == 0 { 1 } else { bag.starts[max_kinds] })
    and every kind in 0..max_kinds {
      bag.starts[kind + 1] == bag.starts[kind] + share(bags, at - strides[kind], bag.counts[kind])
    }
}

// How many orders begin with a kind that a bag has `count` of, and that leads to `rest`.
spec fn share(bags: [Bag], rest: Int, count: Int) -> Int {
  if count > 0 and 0 <= rest < bags.size { bags[rest].orders } else { 0 }
}

spec fn has_none_from(bags: [Bag], first_kind: Size) -> Bool {
  every bag in bags {
    every kind in first_kind..max_kinds { bag.counts[kind] == 0 }
  }
}

// After the first `stride` bags, each is an earlier one with one more piece of this kind.
spec fn repeats(bags: [Bag], stride: Int, kind: Int) -> Bool {
  stride >= 1 and every at in stride..bags.size { has_one_more(bags[at], bags[at - stride], kind) }
}

// The order's place among the orders of one bag.
spec fn place_within(numbering: Numbering, bag: Int, order: [Kind]) -> Int {
  if order.size == 0 { return 0 }
  start_of(numbering, bag, order[0])
    + place_within(numbering, bag - numbering.strides[order[0]], order[1..])
}

// The order of one bag that has this place.
spec fn order_within(numbering: Numbering, bag: Int, place: Int) -> [Kind] {
  require 0 <= bag < numbering.bags.size, 0 <= place < numbering.bags[bag].orders
  decreases bag
  claim empties(numbering.bags[bag], result) and place_within(numbering, bag, result) == place

  prove is_linked(numbering.bags, numbering.strides, bag)
  prove is_counted(numbering.bags, numbering.strides, bag)

  if bag == 0 { return [] }
  starts = numbering.bags[bag].starts
  kind = Kind((starts.find_where(start => start > place) else 1) - 1)
  prove starts[kind] <= place < starts[kind + 1]
  [kind] + order_within(numbering, bag - numbering.strides[kind], place - starts[kind])
}

spec fn start_of(numbering: Numbering, bag: Int, kind: Kind) -> Int {
  if 0 <= bag < numbering.bags.size { numbering.bags[bag].starts[kind] } else { 0 }
}

proof fn place_with_one_more(numbering: Numbering, bag: Int, order: [Kind], next: Kind) {
  claim place_within(numbering, bag, order + [next])
    == place_within(numbering, bag, order)
      + start_of(numbering, bag - order.sum(kind => numbering.strides[kind]), next)

  if order.size > 0 {
    place_with_one_more(numbering, bag - numbering.strides[order[0]], order[1..], next)
  }
}

proof fn first_piece_leaves_rest(numbering: Numbering, bag: Int, order: [Kind]) {
  require 0 <= bag < numbering.bags.size, empties(numbering.bags[bag], order)
  claim (order.size == 0) == (bag == 0)
  claim if order.size > 0 {
    rest = bag - numbering.strides[order[0]]
    0 <= rest < bag
      and empties(numbering.bags[rest], order[1..])
      and numbering.bags[bag].starts[order[0] + 1]
        == numbering.bags[bag].starts[order[0]] + numbering.bags[rest].orders
  }

  prove is_linked(numbering.bags, numbering.strides, bag)
}

proof fn starts_rise(numbering: Numbering, bag: Int, low: Int, high: Int) {
  require 0 <= bag < numbering.bags.size, 0 <= low <= high <= max_kinds
  claim numbering.bags[bag].starts[low] <= numbering.bags[bag].starts[high]

  if low < high { starts_rise(numbering, bag, low, high - 1) }
}

proof fn place_is_in_range(numbering: Numbering, bag: Int, order: [Kind]) {
  require 0 <= bag < numbering.bags.size, empties(numbering.bags[bag], order)
  claim 0 <= place_within(numbering, bag, order) < numbering.bags[bag].orders

  if order.size > 0 {
    place_is_in_range(numbering, bag - numbering.strides[order[0]], order[1..])
  }
}

// Orders that begin with different kinds have their places in different ranges.
proof fn place_decides_order(numbering: Numbering, bag: Int, a: [Kind], b: [Kind]) {
  require 0 <= bag < numbering.bags.size
  require empties(numbering.bags[bag], a), empties(numbering.bags[bag], b)
  claim if place_within(numbering, bag, a) == place_within(numbering, bag, b) { a == b }

  first_piece_leaves_rest(numbering, bag, a)
  first_piece_leaves_rest(numbering, bag, b)
  if bag > 0 {
    place_is_in_range(numbering, bag - numbering.strides[a[0]], a[1..])
    if a[0] == b[0] {
      place_decides_order(numbering, bag - numbering.strides[a[0]], a[1..], b[1..])
    } else {
      starts_rise(numbering, bag, min(a[0], b[0]) + 1, max(a[0], b[0]))
    }
  }
}

proof fn size_is_sum_of_counts(order: [Kind]) {
  claim order.size == range_list(0, max_kinds).sum(kind => order.count_of(kind))

  if order.size > 0 { size_is_sum_of_counts(order[..order.size - 1]) }
}
