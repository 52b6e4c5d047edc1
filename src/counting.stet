// How many orders some pieces have, by the textbook formula n! / (a! b! …), where a, b and so on
// count the pieces of each kind. Only claims use this.

pub spec fn factorial(n: Int) -> Int {
  claim result >= 1

  if n <= 0 { 1 } else { n * factorial(n - 1) }
}

// The ways to exchange look-alikes among themselves, which is a! b! …
pub spec fn exchanges<T: Exact>(pieces: [T]) -> Int {
  claim result >= 1

  if pieces.size == 0 { return 1 }
  exchanges(pieces[..pieces.size - 1]) * pieces.count_of(pieces[pieces.size - 1])
}

pub spec fn has_more_orders<T: Exact>(pieces: [T], limit: Int) -> Bool {
  factorial(pieces.size) > limit * exchanges(pieces)
}

pub proof fn any_piece_may_be_last<T: Exact>(pieces: [T], at: Int) {
  require 0 <= at < pieces.size
  claim exchanges(pieces) == exchanges(pieces.without(at)) * pieces.count_of(pieces[at])

  last = pieces.size - 1
  if at < last {
    any_piece_may_be_last(pieces[..last], at)
    prove pieces.without(at)[..last - 1] == pieces[..last].without(at)
    prove exchanges(pieces.without(at))
      == exchanges(pieces[..last].without(at)) * pieces.without(at).count_of(pieces[last])
  }
}

// It only matters which pieces look alike, and not what they're called.
pub proof fn names_do_not_matter<A: Exact, B: Exact>(a: [A], b: [B]) {
  require a.size == b.size
  require every i in 0..a.size {
    every j in 0..a.size { (a[i] == a[j]) == (b[i] == b[j]) }
  }

  claim exchanges(a) == exchanges(b)

  if a.size > 0 {
    last = a.size - 1
    names_do_not_matter(a[..last], b[..last])
  }
}

// Pieces of n different kinds have at least n! orders.
pub proof fn different_pieces_multiply<T: Exact>(pieces: [T], different: [T]) {
  require different.all_distinct(piece => piece), every piece in different { pieces.has(piece) }
  decreases pieces.size
  claim factorial(different.size) * exchanges(pieces) <= factorial(pieces.size)

  pigeonhole(different, piece => piece, pieces)
  if pieces.size > 0 {
    (rest, last) = (pieces[..pieces.size - 1], pieces[pieces.size - 1])
    if not rest.has(last) and different.find(last) is some(at) {
      different_pieces_multiply(rest, different.without(at))
      prove pieces.count_of(last) == 1
    } else {
      different_pieces_multiply(rest, different)
    }
  }
}
