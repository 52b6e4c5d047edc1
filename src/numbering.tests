import random
import ./board { Board }
import ./model

fn pieces_of(counts: [Int]) -> Order {
  var pieces = List<Kind>()
  for kind, count in counts { pieces.grow_by(count, kind) }
  pieces
}

fn size_for(counts: [Int]) -> Int? { Numbering.of(pieces_of(counts))?.size() }

// The textbook count, n! / (a! b! …), or none if that's over the limit.
fn multinomial(counts: [Int]) -> Int? {
  var total = 1, placed = 0
  for count in counts {
    for alike in 1..=count {
      placed += 1
      total = total * placed / alike
      if total > 500_000_000 { return none }
    }
  }

  total
}

test "the limit admits the 3 by 4 puzzle, and little more" {
  expect size_for([1; 12]) == 479_001_600
  expect size_for([55, 7]) == 491_796_152
  expect size_for([56, 7]) is none
  expect size_for([5; 12]) is none
  expect multinomial([1; max_kinds + 1]) is none
}

test "the count and the refusal match the textbook formula" (pieces: List<Kind>) {
  counts = List.filled_by(max_kinds, kind => pieces.count(piece => piece == kind))
  expect Numbering.of(pieces)?.size() == multinomial(counts)
}

test "the places list every order once, as a dictionary would" {
  counts = [each(0..3), each(0..4), each(0..2), each(0..3)]
  pieces = pieces_of(counts)
  numbering = Numbering.of(pieces) else panic("there are few orders")
  expect numbering.size() == multinomial(counts)
  for place in 0..numbering.size() {
    order = numbering.order_at(place)
    expect order.sorted() == pieces
    expect numbering.place_of(order) == place
    if place > 0 { expect numbering.order_at(place - 1) < order }
  }
}

fn expect_cursor_agrees(pieces: [Kind], visits: [(u32, u8, u8)]) {
  numbering = Numbering.of(pieces) else panic("the pieces are within the limit")
  var cursor = numbering.cursor()
  for (number, first, second) in visits {
    place = Int(number) % numbering.size()
    cursor.seek(numbering, place)
    var order = numbering.order_at(place)
    for slot, kind in order { expect ((cursor.gaps >> slot) & 1 == 1) == (kind == 0) }

    (a, b) = (Int(first) % pieces.size, Int(second) % pieces.size)
    if a == b { continue }
    order.swap(a, b)
    expect cursor.place_after_swap(numbering, min(a, b), max(a, b)) == numbering.place_of(order)
  }
}

test "a cursor agrees with the plain numbering, wherever it was before" (
  pieces: List<Kind>,
  visits: List<(u32, u8, u8)>,
) {
  // Twelve pieces never have too many orders.
  expect_cursor_agrees(pieces.first_items(11) + [0], visits)
}

test "a cursor agrees with the plain numbering on up to 64 pieces" (seed: Int) {
  board = Board.parse(model.board_file(model.drawn_goal(seed, limit: 500_000_000)))
  var rng = random.new(seed), visits = List<(u32, u8, u8)>(), place = 0
  for _ in 0..100 {
    place += rng.below(1 << rng.below(25))  // A short step keeps more of the cursor's sums.
    visits.push((u32(place), u8(rng.below(256)), u8(rng.below(256))))
  }

  expect_cursor_agrees(board.goal, visits)
}
