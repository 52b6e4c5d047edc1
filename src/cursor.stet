part of numbering

// The search's quick way between places and positions. Nearby places begin with the same pieces,
// and so do positions that are a move apart, so a Cursor keeps the sums for every beginning of its
// position and redoes only the part that differs. Use it with the Numbering that made it.
pub type Cursor {
  squares: Int where 0 <= it <= max_squares,
  kinds: [Kind; max_squares],

  // What's left in the bag before each square is filled.
  bags: [Size; max_squares + 1],

  // The first place whose position agrees with this one before each square.
  bases: [Size; max_squares + 1],

  // A bit for each square that holds kind 0, which is a board's gap.
  pub readonly gaps: u64,
}

// Returns a cursor at place 0.
pub fn Numbering.cursor(self) -> Cursor {
  var cursor = Cursor {
    squares: @bags[@bags.size - 1].counts.sum(),
    kinds: [0; max_squares],
    bags: [@bags.size - 1; max_squares + 1],
    bases: [0; max_squares + 1],
    gaps: 0,
  }

  cursor.fill_from(self, 0, 0)
  cursor
}

pub fn Cursor.seek(edit self, numbering: Numbering, place: Size) {
  var kept = @squares
  while not (0 <= place - @bases[kept] < numbering.bags[@bags[kept]].arrangements) { kept -= 1 }
  @fill_from(numbering, kept, place)
}

fn Cursor.fill_from(edit self, numbering: Numbering, first_square: Size, place: Size) {
  var bag = @bags[first_square], base = @bases[first_square]
  for square in first_square..@squares {
    kind = numbering.bags[bag].first_kind(place - base)
    base += numbering.bags[bag].starts[kind]
    bag -= numbering.strides[kind]
    @kinds[square] = kind
    @bags[square + 1] = bag
    @bases[square + 1] = base
    @gaps = (@gaps & ~(u64(1) << square)) | (u64(kind == 0) << square)
  }
}

// The place of the cursor's position with the pieces on two squares exchanged.
pub fn Cursor.place_after_swap(self, numbering: Numbering, low: Size, high: Size) -> Int {
  require low < high < @squares

  var bag = @bags[low], place = @bases[low], kind = @kinds[high]
  for square in low..high {
    place += numbering.bags[bag].starts[kind]
    bag -= numbering.strides[kind]
    kind = @kinds[square + 1]
  }

  // Past `high`, the same pieces come out of the same bag as before.
  place + numbering.bags[bag].starts[@kinds[low]] + @bases[@squares] - @bases[high + 1]
}
