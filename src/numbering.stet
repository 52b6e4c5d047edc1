// Gives each arrangement of a board's pieces its place in the table, which is its position in
// dictionary order. Pieces of one kind look alike, so exchanging them makes no new arrangement.
//
// Think of laying the pieces out from a bag, a square at a time. For every bag that could be left
// on the way, a Numbering knows how many of its arrangements begin with each kind. A place is then
// a sum of one such number for each square.

part cursor

pub const max_arrangements = 500_000_000
pub const max_squares = 64

// Thirteen kinds would have at least 13! arrangements, which is too many.
pub const max_kinds = 12

pub type Kind = Int where 0 <= it < max_kinds

// The kind of piece on each square.
pub type Position = List<Kind>

type Bag {
  // How many pieces it has of each kind.
  counts: [Int; max_kinds],

  // Its arrangements that begin with `kind` have the places `starts[kind]..starts[kind + 1]`.
  starts: [Int; max_kinds + 1],
  arrangements: Int,
}

// The first bag is empty, and the last has all the pieces. Taking a piece out of the bag at some
// index leaves the bag that's `strides[kind]` before it.
pub type Numbering { bags: List<Bag>, strides: [Int; max_kinds] }

// Returns none if the pieces have too many arrangements.
pub fn Numbering.of(pieces: [Kind]) -> Numbering? {
  var bags: List<Bag> = [
    Bag { counts: [0; max_kinds], starts: [0; max_kinds + 1], arrangements: 1 },
  ]
  var strides = [1; max_kinds]
  for kind in 0..max_kinds {
    strides[kind] = bags.size
    for _ in 0..pieces.count(piece => piece == kind) {
      for _ in 0..strides[kind] {
        var counts = copy bags[bags.size - strides[kind]].counts
        counts[kind] += 1
        bag = next_bag(bags, strides, counts)

        // The full bag has at least as many arrangements as any other.
        if bag.arrangements > max_arrangements { return none }
        bags.push(bag)
      }
    }
  }

  Numbering { bags, strides }
}

// Counts the arrangements of the bag that comes after `bags`.
fn next_bag(bags: [Bag], strides: [Int; max_kinds], counts: [Int; max_kinds]) -> Bag {
  var starts = [0; max_kinds + 1]
  for kind in 0..max_kinds {
    beginning_so = if counts[kind] > 0 { bags[bags.size - strides[kind]].arrangements } else { 0 }
    starts[kind + 1] = starts[kind] + beginning_so
  }

  Bag { counts, starts, arrangements: starts[max_kinds] }
}

// The kind that the bag's arrangement at this place begins with.
fn Bag.first_kind(self, place: Int) -> Kind {
  var kind: Kind = 0
  while @starts[kind + 1] <= place { kind += 1 }
  kind
}

// The number of arrangements, and so of places.
pub fn Numbering.size(self) -> Int { @bags[@bags.size - 1].arrangements }

pub fn Numbering.place_of(self, position: [Kind]) -> Int {
  var bag = @bags.size - 1, place = 0
  for kind in position {
    place += @bags[bag].starts[kind]
    bag -= @strides[kind]
  }

  place
}

pub fn Numbering.position_at(self, place: Int) -> Position {
  require 0 <= place < @size()

  var position = List<Kind>(), bag = @bags.size - 1, rest = place
  while bag > 0 {
    kind = @bags[bag].first_kind(rest)
    position.push(kind)
    rest -= @bags[bag].starts[kind]
    bag -= @strides[kind]
  }

  position
}
