part of numbering

// The search's quick way between places and positions. Nearby places begin with the same pieces,
// and so do positions that are a move apart, so a Cursor keeps the sums for every beginning of its
// position and redoes only the part that differs. Use it with the Numbering that made it.
pub type Cursor {
  squares: Int where 0 <= it <= max_squares,
  kinds: [Kind; max_squares],

  // What's left in the bag before each square is filled.
  bags: [Size; max_squares + 1],

  // The first place whose position agrees with this one before each square.
  bases: [Size; max_squares + 1],

  // A bit for each square that holds kind 0, which is a board's gap.
  pub readonly gaps: u64,
}

pub spec fn swapped(position: [Kind], a: Int, b: Int) -> [Kind] {
  require 0 <= a < position.size, 0 <= b < position.size

  position.with_item_at(a, position[b]).with_item_at(b, position[a])
}

pub spec fn Cursor.position(self) -> [Kind] { @kinds[..@squares] }

// The same, for code to call.
pub fn Cursor.pieces(self) -> [Kind] { @kinds[..@squares] }

// The cursor's sums and gaps are right for its position, which is one that the numbering covers.
pub spec fn Cursor.fits(self, numbering: Numbering) -> Bool {
  is_filled(self, numbering, @squares) and has_no_stray_gaps(self)
}

pub proof fn cursor_is_at_arrangement(cursor: Cursor, numbering: Numbering) {
  require cursor.fits(numbering)
  claim numbering.covers(cursor.position())
  claim every square in 0..64 {
    has_bit(cursor.gaps, square)
      == (square < cursor.position().size and cursor.position()[square] == 0)
  }

  cursor_is_covered(cursor, numbering, 0)
}

// Returns a cursor at place 0.
pub fn Numbering.cursor(self) -> Cursor {
  claim result.fits(self)

  var cursor = Cursor {
    squares: @bags[@bags.size - 1].counts.sum(),
    kinds: [0; max_squares],
    bags: [@bags.size - 1; max_squares + 1],
    bases: [0; max_squares + 1],
    gaps: 0,
  }

  proof every_bag_has_an_arrangement(self, @bags.size - 1)
  cursor.fill_from(self, 0, 0)
  cursor
}

pub fn Cursor.seek(edit self, numbering: Numbering, place: Size) {
  proved require @fits(numbering)
  claim @fits(numbering) and numbering.place(@position()) == place

  var kept = @squares
  while not (0 <= place - @bases[kept] < numbering.bags[@bags[kept]].arrangements) { kept -= 1 }
  @fill_from(numbering, kept, place)
  proof sums_are_places(self, numbering, @squares)
}

fn Cursor.fill_from(edit self, numbering: Numbering, first_square: Size, place: Size) {
  proved require first_square <= @squares, is_filled(self, numbering, first_square)
  proved require has_no_stray_gaps(self)
  proved require 0
    <= place - @bases[first_square]
    < numbering.bags[@bags[first_square]].arrangements
  claim @fits(numbering) and @bases[@squares] == place

  var bag = @bags[first_square], base = @bases[first_square]
  for square in first_square..@squares {
    invariant is_filled(self, numbering, square) and has_no_stray_gaps(self)
    invariant bag == @bags[square] and base == @bases[square]
    invariant 0 <= place - base < numbering.bags[bag].arrangements

    kind = numbering.bags[bag].first_kind(place - base)
    proof first_kind_is_in_bag(numbering, bag, kind, place - base)
    base += numbering.bags[bag].starts[kind]
    bag -= numbering.strides[kind]
    @kinds[square] = kind
    @bags[square + 1] = bag
    @bases[square + 1] = base
    @gaps = with_bit(@gaps, square, kind == 0)
  }

  proof only_first_bag_is_empty(numbering, bag)
}

// The place of the cursor's position with the pieces on two squares exchanged.
pub fn Cursor.place_after_swap(self, numbering: Numbering, low: Size, high: Size) -> Int {
  require low < high < @squares
  proved require @fits(numbering)
  claim result == numbering.place(swapped(@position(), low, high))

  spec after = swapped(@position(), low, high)
  proof sums_are_places(self, numbering, low)
  var bag = @bags[low], place = @bases[low], kind = @kinds[high]
  for square in low..high {
    invariant bag == bag_after(numbering, after[..square])
      and place == numbering.place(after[..square])
    invariant kind == if square == low { @kinds[high] } else { @kinds[square] }

    proof one_more_square(numbering, after, square)
    place += numbering.bags[bag].starts[kind]
    bag -= numbering.strides[kind]
    kind = @kinds[square + 1]
  }

  // Past `high`, the same pieces come out of the same bag as before.
  proof one_more_square(numbering, after, high)
  proof swap_leaves_rest(self, numbering, low, high)
  place + numbering.bags[bag].starts[@kinds[low]] + @bases[@squares] - @bases[high + 1]
}
