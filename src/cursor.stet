part of numbering

// The search's quick way between places and orders. Nearby places begin with the same pieces, and
// so do orders that are a move apart, so a Cursor keeps the sums for every beginning of its order
// and redoes only the part that differs. Use it with the Numbering that made it.
pub type Cursor {
  slots: Int where 0 <= it <= max_pieces,
  kinds: [Kind; max_pieces],

  // What's left in the bag before each slot is filled.
  bags: [Size; max_pieces + 1],

  // The first place whose order agrees with this one before each slot.
  bases: [Size; max_pieces + 1],

  // A bit for each slot that holds kind 0, which is a board's gap.
  pub readonly gaps: u64,
}

pub spec fn swapped(order: [Kind], a: Int, b: Int) -> [Kind] {
  require 0 <= a < order.size, 0 <= b < order.size

  order.with_item_at(a, order[b]).with_item_at(b, order[a])
}

pub spec fn Cursor.order(self) -> [Kind] { @kinds[..@slots] }

// The same, for code to call.
pub fn Cursor.pieces(self) -> [Kind] { @kinds[..@slots] }

// The cursor's sums and gaps are right for its order, which is one that the numbering covers.
pub spec fn Cursor.fits(self, numbering: Numbering) -> Bool {
  is_filled(self, numbering, @slots) and has_no_stray_gaps(self)
}

pub proof fn cursor_is_at_order(cursor: Cursor, numbering: Numbering) {
  require cursor.fits(numbering)
  claim numbering.covers(cursor.order())
  claim every slot in 0..64 {
    has_bit(cursor.gaps, slot) == (slot < cursor.order().size and cursor.order()[slot] == 0)
  }

  cursor_is_covered(cursor, numbering, 0)
}

// Returns a cursor at place 0.
pub fn Numbering.cursor(self) -> Cursor {
  claim result.fits(self)

  var cursor = Cursor {
    slots: @bags[@bags.size - 1].counts.sum(),
    kinds: [0; max_pieces],
    bags: [@bags.size - 1; max_pieces + 1],
    bases: [0; max_pieces + 1],
    gaps: 0,
  }

  proof every_bag_has_an_order(self, @bags.size - 1)
  cursor.fill_from(self, 0, 0)
  cursor
}

pub fn Cursor.seek(edit self, numbering: Numbering, place: Size) {
  proved require @fits(numbering)
  claim @fits(numbering) and numbering.place(@order()) == place

  var kept = @slots
  while not (0 <= place - @bases[kept] < numbering.bags[@bags[kept]].orders) { kept -= 1 }
  @fill_from(numbering, kept, place)
  proof sums_are_places(self, numbering, @slots)
}

fn Cursor.fill_from(edit self, numbering: Numbering, first_slot: Size, place: Size) {
  proved require first_slot <= @slots, is_filled(self, numbering, first_slot)
  proved require has_no_stray_gaps(self)
  proved require 0 <= place - @bases[first_slot] < numbering.bags[@bags[first_slot]].orders
  claim @fits(numbering) and @bases[@slots] == place

  var bag = @bags[first_slot], base = @bases[first_slot]
  for slot in first_slot..@slots {
    invariant is_filled(self, numbering, slot) and has_no_stray_gaps(self)
    invariant bag == @bags[slot] and base == @bases[slot]
    invariant 0 <= place - base < numbering.bags[bag].orders

    kind = numbering.bags[bag].first_kind(place - base)
    proof first_kind_is_in_bag(numbering, bag, kind, place - base)
    base += numbering.bags[bag].starts[kind]
    bag -= numbering.strides[kind]
    @kinds[slot] = kind
    @bags[slot + 1] = bag
    @bases[slot + 1] = base
    @gaps = with_bit(@gaps, slot, kind == 0)
  }

  proof only_first_bag_is_empty(numbering, bag)
}

// The place of the cursor's order with the pieces in two slots exchanged.
pub fn Cursor.place_after_swap(self, numbering: Numbering, low: Size, high: Size) -> Int {
  require low < high < @slots
  proved require @fits(numbering)
  claim result == numbering.place(swapped(@order(), low, high))

  spec after = swapped(@order(), low, high)
  proof sums_are_places(self, numbering, low)
  var bag = @bags[low], place = @bases[low], kind = @kinds[high]
  for slot in low..high {
    invariant bag == bag_after(numbering, after[..slot]) and place == numbering.place(after[..slot])
    invariant kind == if slot == low { @kinds[high] } else { @kinds[slot] }

    proof one_more_slot(numbering, after, slot)
    place += numbering.bags[bag].starts[kind]
    bag -= numbering.strides[kind]
    kind = @kinds[slot + 1]
  }

  // Past `high`, the same pieces come out of the same bag as before.
  proof one_more_slot(numbering, after, high)
  proof swap_leaves_rest(self, numbering, low, high)
  place + numbering.bags[bag].starts[@kinds[low]] + @bases[@slots] - @bases[high + 1]
}
