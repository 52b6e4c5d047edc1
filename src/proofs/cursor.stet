part of numbering

// The cursor is right for its first `done` slots.
spec fn is_filled(cursor: Cursor, numbering: Numbering, done: Int) -> Bool {
  0 <= done <= cursor.slots
    and cursor.bags[0] == numbering.bags.size - 1
    and cursor.bases[0] == 0
    and (every slot in 0..=done {
      cursor.bags[slot] < numbering.bags.size
        and numbering.bags[cursor.bags[slot]].counts.sum() == cursor.slots - slot
    })
    and every slot in 0..done {
      kind = cursor.kinds[slot]
      numbering.bags[cursor.bags[slot]].counts[kind] > 0
        and cursor.bags[slot + 1] == cursor.bags[slot] - numbering.strides[kind]
        and cursor.bases[slot + 1]
          == cursor.bases[slot] + numbering.bags[cursor.bags[slot]].starts[kind]
        and has_bit(cursor.gaps, slot) == (kind == 0)
    }
}

spec fn has_no_stray_gaps(cursor: Cursor) -> Bool {
  every slot in cursor.slots..64 { not has_bit(cursor.gaps, slot) }
}

// The bag that's left when these pieces have been taken out.
spec fn bag_after(numbering: Numbering, pieces: [Kind]) -> Int {
  numbering.bags.size - 1 - pieces.sum(kind => numbering.strides[kind])
}

proof fn only_first_bag_is_empty(numbering: Numbering, bag: Int) {
  require 0 <= bag < numbering.bags.size
  claim (numbering.bags[bag].counts.sum() == 0) == (bag == 0)
  claim if bag == 0 { numbering.bags[bag].orders == 1 }
}

proof fn every_bag_has_an_order(numbering: Numbering, bag: Int) {
  require 0 <= bag < numbering.bags.size
  decreases bag
  claim numbering.bags[bag].orders > 0

  if numbering.bags[bag].counts.find_where(count => count > 0) is some(kind) {
    every_bag_has_an_order(numbering, bag - numbering.strides[kind])
  }
}

proof fn first_kind_is_in_bag(numbering: Numbering, bag: Int, kind: Kind, place: Int) {
  require 0 <= bag < numbering.bags.size
  require numbering.bags[bag].starts[kind] <= place < numbering.bags[bag].starts[kind + 1]
  claim {
    (from, rest) = (numbering.bags[bag], bag - numbering.strides[kind])
    from.counts[kind] > 0
      and 0 <= rest < bag
      and numbering.bags[rest].counts.sum() == from.counts.sum() - 1
      and place - from.starts[kind] < numbering.bags[rest].orders
  }
}

proof fn one_more_slot(numbering: Numbering, order: [Kind], slot: Int) {
  require 0 <= slot < order.size
  claim bag_after(numbering, order[..slot + 1])
    == bag_after(numbering, order[..slot]) - numbering.strides[order[slot]]
  claim numbering.place(order[..slot + 1])
    == numbering.place(order[..slot])
      + start_of(numbering, bag_after(numbering, order[..slot]), order[slot])

  place_with_one_more(numbering, numbering.bags.size - 1, order[..slot], order[slot])
}

proof fn sums_are_places(cursor: Cursor, numbering: Numbering, slot: Int) {
  require cursor.fits(numbering), 0 <= slot <= cursor.slots
  claim cursor.bags[slot] == bag_after(numbering, cursor.order()[..slot])
  claim cursor.bases[slot] == numbering.place(cursor.order()[..slot])

  if slot > 0 {
    sums_are_places(cursor, numbering, slot - 1)
    one_more_slot(numbering, cursor.order(), slot - 1)
  }
}

proof fn cursor_is_covered(cursor: Cursor, numbering: Numbering, slot: Int) {
  require cursor.fits(numbering), 0 <= slot <= cursor.slots
  decreases cursor.slots - slot
  claim empties(numbering.bags[cursor.bags[slot]], cursor.order()[slot..])

  prove is_linked(numbering.bags, numbering.strides, cursor.bags[slot])

  only_first_bag_is_empty(numbering, cursor.bags[slot])
  if slot < cursor.slots { cursor_is_covered(cursor, numbering, slot + 1) }
}

proof fn place_in_two_parts(numbering: Numbering, bag: Int, order: [Kind], cut: Int) {
  require 0 <= cut <= order.size
  claim place_within(numbering, bag, order)
    == place_within(numbering, bag, order[..cut]) + place_within(
      numbering,
      bag - order[..cut].sum(kind => numbering.strides[kind]),
      order[cut..],
    )

  if cut > 0 {
    place_in_two_parts(numbering, bag - numbering.strides[order[0]], order[1..], cut - 1)
  }
}

// The slots after both of the exchanged ones add as much to the place as they did before.
proof fn swap_leaves_rest(cursor: Cursor, numbering: Numbering, low: Int, high: Int) {
  require cursor.fits(numbering), 0 <= low < high < cursor.slots
  claim numbering.place(swapped(cursor.order(), low, high))
    == numbering.place(swapped(cursor.order(), low, high)[..high + 1])
      + cursor.bases[cursor.slots]
      - cursor.bases[high + 1]

  before = cursor.order()
  after = swapped(before, low, high)
  sums_are_places(cursor, numbering, high + 1)
  sums_are_places(cursor, numbering, cursor.slots)
  place_in_two_parts(numbering, numbering.bags.size - 1, after, high + 1)
  prove after[..high + 1] == swapped(before[..high + 1], low, high)
}
