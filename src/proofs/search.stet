part of search

// The game, in terms of places.

// The place is an arrangement's, and not a spare one.
spec fn is_used(board: Board, place: Int) -> Bool {
  opaque

  claim if result { 0 <= place < board.numbering.size() }

  0 <= place < board.numbering.size() and board.tiling.can_lay(board.numbering.order(place))
}

spec fn arrangement(board: Board, place: Int) -> [Kind] {
  opaque

  claim board.is_arrangement(result)
  claim if is_used(board, place) { board.place(result) == place }

  if is_used(board, place) { board.tiling.laid(board.numbering.order(place)) } else { board.goal }
}

spec fn is_at(board: Board, place: Int, distance: Int) -> Bool {
  opaque
  is_used(board, place) and takes(board, arrangement(board, place), distance)
}

// One move leads from the one place to the other.
spec fn is_step(board: Board, from: Int, to: Int) -> Bool {
  opaque
  any move: Move {
    is_legal(board, arrangement(board, from), move)
      and board.place(slid(arrangement(board, from), move)) == to
  }
}

// A place's mark once the search has gone this far.
spec fn mark_within(board: Board, place: Int, distance: Int) -> Int {
  decreases distance + 1

  if distance < 0 { return unreachable }
  if is_at(board, place, distance) { distance % 3 } else { mark_within(board, place, distance - 1) }
}

proof fn place_gives_position(board: Board, position: [Kind]) {
  require board.is_arrangement(position)
  claim is_used(board, board.place(position))
  claim arrangement(board, board.place(position)) == position

  numbering.place_stands_for_order(board.numbering, board.tiling.pieces(position))
  tiling.pieces_decide_position(board.tiling, position)
}

proof fn what_mark_within_means(board: Board, place: Int, distance: Int) {
  require is_used(board, place), distance <= 1 << 56
  decreases distance + 1
  claim (mark_within(board, place, distance) == unreachable)
    == not is_within(board, arrangement(board, place), distance)
  claim if mark_within(board, place, distance) != unreachable {
    any count: Size {
      count <= distance
        and takes(board, arrangement(board, place), count)
        and mark_within(board, place, distance) == count % 3
    }
  }

  if distance >= 0 {
    what_mark_within_means(board, place, distance - 1)
    distances.more_moves_do_too(board, arrangement(board, place), distance - 1, distance)
  }
}

proof fn unmarked_neighbor_is_next(board: Board, from: Int, to: Int, distance: Size) {
  require is_at(board, from, distance - 1), is_step(board, from, to)
  claim is_used(board, to)
  claim is_at(board, to, distance) or mark_within(board, to, distance - 1) != unreachable

  position = arrangement(board, from)
  prove every move: Move {
    if is_legal(board, position, move) and board.place(slid(position, move)) == to {
      is_used(board, to) and is_within(board, arrangement(board, to), distance)
    }
  } by {
    distances.move_can_be_undone(board, position, move)
    place_gives_position(board, slid(position, move))
  }

  what_mark_within_means(board, to, distance - 1)
}

proof fn next_is_unmarked_neighbor(board: Board, to: Int, distance: Size) {
  require distance > 0, is_at(board, to, distance)
  claim 0 <= to < board.numbering.size() and mark_within(board, to, distance - 1) == unreachable
  claim any from: Int {
    is_at(board, from, distance - 1) and is_step(board, from, to)
  }

  position = arrangement(board, to)
  what_mark_within_means(board, to, distance - 1)
  distances.some_move_is_closer(board, position, distance)
  prove every move: Move {
    if is_legal(board, position, move) and takes(board, slid(position, move), distance - 1) {
      from = board.place(slid(position, move))
      0 <= from < board.numbering.size()
        and is_at(board, from, distance - 1)
        and is_step(board, from, to)
    }
  } by {
    distances.move_can_be_undone(board, position, move)
    place_gives_position(board, slid(position, move))
  }
}

// Finding the solved places.

spec fn are_solved_places(board: Board, first: Int, end: Int, found: [u32]) -> Bool {
  every place: Int {
    has_found(found, place) == (first <= place < end and is_at(board, place, 0))
  }
}

spec fn has_solved_places(board: Board, frontier: [u64], end: Int) -> Bool {
  every place in 0..end {
    if is_at(board, place, 0) { has_member(frontier, place) }
  }
}

proof fn pieces_show_if_solved(board: Board, pieces: [Kind]) {
  require board.numbering.covers(pieces)
  claim is_at(board, board.numbering.place(pieces), 0)
    == (board.tiling.can_lay(pieces) and board.is_solved(board.tiling.laid(pieces)))

  numbering.place_stands_for_order(board.numbering, pieces)
}

// Finding one position's neighbors.

spec fn touch(board: Board, a: Int, b: Int) -> Bool {
  0 <= a < board.tiling.spots.size
    and 0 <= b < board.tiling.spots.size
    and are_adjacent(board.tiling.spots[a], board.tiling.spots[b])
}

spec fn Links.fits(self, board: Board) -> Bool {
  board.tiling.spots.size <= 64 and every a in 0..64 {
    has_bit(@squares, a) == (a < board.tiling.spots.size)
      and every b in 0..64 { has_bit(@adjacent[a], b) == touch(board, a, b) }
  }
}

spec fn can_exchange(board: Board, position: [Kind], a: Int, b: Int) -> Bool {
  position.size == board.tiling.spots.size
    and touch(board, a, b)
    and (position[a] == gap) != (position[b] == gap)
}

spec fn exchanged(board: Board, position: [Kind], a: Int, b: Int) -> Int {
  opaque
  if not (0 <= a < position.size and 0 <= b < position.size) { return -1 }
  board.place(swapped(position, min(a, b), max(a, b)))
}

spec fn is_unmarked(packed: [u8], place: Int) -> Bool { packed_mark(packed, place) == unreachable }

spec fn has_found(found: [u32], place: Int) -> Bool {
  any each in found { Int(each) == place }
}

// The place has its mark, or is about to get it.
spec fn is_handled(packed: [u8], found: [u32], place: Int) -> Bool {
  not is_unmarked(packed, place) or has_found(found, place)
}

spec fn has_neighbors_of(board: Board, packed: [u8], from: Int, found: [u32]) -> Bool {
  every to: Int {
    if is_step(board, from, to) { is_handled(packed, found, to) }
  }
}

spec fn can_slide(board: Board, position: [Kind], from: Int, to: Int) -> Bool {
  position.size == board.tiling.spots.size
    and touch(board, from, to)
    and position[from] != gap
    and board.tiling.enters_only_gaps(position, from, to)
}

spec fn is_slide_handled(
  board: Board,
  position: [Kind],
  packed: [u8],
  found: [u32],
  from: Int,
  to: Int,
) -> Bool {
  not can_slide(board, position, from, to)
    or is_handled(packed, found, exchanged(board, position, from, to))
}

proof fn slide_is_step(board: Board, position: [Kind], from: Size, to: Size) {
  require board.is_arrangement(position), is_legal(board, position, Move { from, to })
  claim exchanged(board, position, from, to) == board.place(slid(position, Move { from, to }))
  claim is_step(board, board.place(position), exchanged(board, position, from, to))

  place_gives_position(board, position)
}

proof fn steps_are_slides(board: Board, position: [Kind], packed: [u8], found: [u32]) {
  require board.is_arrangement(position)
  require every a in 0..position.size {
    every b in 0..64 { is_slide_handled(board, position, packed, found, a, b) }
  }

  claim has_neighbors_of(board, packed, board.place(position), found)

  place_gives_position(board, position)
  prove every move: Move {
    if is_legal(board, position, move) {
      is_handled(packed, found, board.place(slid(position, move)))
    }
  } by {
    moves.legal_move_enters_only_gaps(board, position, move)
    prove is_slide_handled(board, position, packed, found, move.from, move.to)
  }
}

proof fn single_squares_are_pieces(board: Board, position: [Kind]) {
  require not board.tiling.has_large_tiles, board.numbering.covers(position)
  claim board.is_arrangement(position) and board.place(position) == board.numbering.place(position)

  tiling.single_squares_lie_anywhere(board.tiling, position)
  tiling.single_squares_lie_anywhere(board.tiling, board.goal)
  numbering.all_are_as_long(board.numbering, position, board.goal)
}

proof fn exchange_is_step(board: Board, position: [Kind], a: Size, b: Size) {
  require board.is_arrangement(position), can_exchange(board, position, a, b)
  require not board.tiling.has_large_tiles
  claim exchanged(board, position, a, b)
    == board.numbering.place(swapped(position, min(a, b), max(a, b)))
  claim is_step(board, board.place(position), exchanged(board, position, a, b))

  place_gives_position(board, position)
  move = if position[a] == gap { Move { from: b, to: a } } else { Move { from: a, to: b } }
  tiling.single_squares_lie_anywhere(board.tiling, slid(position, move))
  prove is_legal(board, position, move)
    and slid(position, move) == swapped(position, min(a, b), max(a, b))
}

// Whether it starts from the gaps or from the tiles, the search misses no move.
proof fn steps_are_exchanges(
  board: Board,
  position: [Kind],
  packed: [u8],
  found: [u32],
  from_gaps: Bool,
) {
  require board.is_arrangement(position)
  require every a in 0..position.size {
    every b in 0..position.size {
      if (position[a] == gap) == from_gaps and can_exchange(board, position, a, b) {
        is_handled(packed, found, exchanged(board, position, a, b))
      }
    }
  }

  claim has_neighbors_of(board, packed, board.place(position), found)

  place_gives_position(board, position)
  prove every move: Move {
    if is_legal(board, position, move) {
      is_handled(packed, found, board.place(slid(position, move)))
    }
  } by {
    (a, b) = if from_gaps { (move.to, move.from) } else { (move.from, move.to) }
    prove can_exchange(board, position, a, b)
    prove slid(position, move) == swapped(position, min(a, b), max(a, b))
  }
}

// Finding the next level.

spec fn is_marked_to(board: Board, packed: [u8], distance: Int) -> Bool {
  every place in 0..board.numbering.size() {
    packed_mark(packed, place) == mark_within(board, place, distance)
  }
}

spec fn is_level(board: Board, places: [u64], distance: Int) -> Bool {
  every place: Int { has_member(places, place) == is_at(board, place, distance) }
}

// The earlier levels are marked, and so are the places in `next`, which are all at this distance.
spec fn is_partly_marked(board: Board, packed: [u8], next: [u64], distance: Int) -> Bool {
  (every place: Int {
    if has_member(next, place) { is_at(board, place, distance) }
  })
    and every place in 0..board.numbering.size() {
      packed_mark(packed, place)
        == if has_member(next, place) {
          distance % 3
        } else {
          mark_within(board, place, distance - 1)
        }
    }
}

spec fn are_neighbors(board: Board, frontier: [u64], found: [u32]) -> Bool {
  every to in found {
    any from: Int { has_member(frontier, from) and is_step(board, from, to) }
  }
}

// No neighbor of the frontier's places from `first` up to `end` has been missed.
spec fn covers_neighbors(
  board: Board,
  packed: [u8],
  frontier: [u64],
  first: Int,
  end: Int,
  found: [u32],
) -> Bool {
  every from in first..end {
    if has_member(frontier, from) { has_neighbors_of(board, packed, from, found) }
  }
}

// The found places that were unmarked now have their marks and are in `next`. The rest is as it
// was.
spec fn has_visited(
  found: [u32],
  distance: Int,
  packed_before: [u8],
  next_before: [u64],
  packed: [u8],
  next: [u64],
) -> Bool {
  every place: Int {
    if has_found(found, place) and is_unmarked(packed_before, place) {
      packed_mark(packed, place) == distance % 3 and has_member(next, place)
    } else {
      packed_mark(packed, place) == packed_mark(packed_before, place)
        and has_member(next, place) == has_member(next_before, place)
    }
  }
}

proof fn finds_are_at_distance(
  board: Board,
  frontier: [u64],
  found: [u32],
  packed_before: [u8],
  next_before: [u64],
  packed: [u8],
  next: [u64],
  distance: Size,
) {
  require is_level(board, frontier, distance - 1), are_neighbors(board, frontier, found)
  require is_partly_marked(board, packed_before, next_before, distance)
  require has_visited(found, distance, packed_before, next_before, packed, next)
  claim is_partly_marked(board, packed, next, distance)

  prove every to in found {
    every from: Int {
      if has_member(frontier, from) and is_step(board, from, to) {
        to < board.numbering.size()
          and (is_at(board, to, distance) or mark_within(board, to, distance - 1) != unreachable)
      }
    }
  } by {
    unmarked_neighbor_is_next(board, from, to, distance)
  }
}

proof fn level_is_complete(
  board: Board,
  packed: [u8],
  frontier: [u64],
  next: [u64],
  distance: Size,
) {
  require distance > 0,
    is_level(board, frontier, distance - 1),
    is_partly_marked(board, packed, next, distance)
  require covers_neighbors(board, packed, frontier, 0, 64 * frontier.size, [])
  claim is_level(board, next, distance) and is_marked_to(board, packed, distance)

  prove every to: Int {
    if is_at(board, to, distance) { has_member(next, to) }
  } by {
    next_is_unmarked_neighbor(board, to, distance)
  }
}

// The end of the search.

proof fn nothing_is_beyond(board: Board, position: [Kind], empty: Size, count: Int) {
  require board.is_arrangement(position), count >= empty
  require every place: Int { not is_at(board, place, empty) }
  decreases count
  claim is_within(board, position, count) == is_within(board, position, empty - 1)

  distances.more_moves_do_too(board, position, empty - 1, count)
  place_gives_position(board, position)
  prove not is_at(board, board.place(position), empty)
  if count > empty {
    prove every move: Move {
      if is_legal(board, position, move) {
        is_within(board, slid(position, move), count - 1)
          == is_within(board, slid(position, move), empty - 1)
      }
    } by {
      nothing_is_beyond(board, slid(position, move), empty, count - 1)
    }
  }
}

proof fn mark_is_final(board: Board, position: [Kind], empty: Size) {
  require board.is_arrangement(position), every place: Int { not is_at(board, place, empty) }
  claim is_true_mark(board, position, mark_within(board, board.place(position), empty))
  claim every count: Int {
    if takes(board, position, count) { count < empty }
  }

  place_gives_position(board, position)
  what_mark_within_means(board, board.place(position), empty)
  nothing_is_beyond(board, position, empty, empty)
  prove every count: Int {
    if is_within(board, position, count) { is_within(board, position, empty - 1) }
  } by {
    if count < empty {
      distances.more_moves_do_too(board, position, count, empty - 1)
    } else {
      nothing_is_beyond(board, position, empty, count)
    }
  }
}

proof fn search_is_complete(board: Board, packed: [u8], empty: Size) {
  require is_marked_to(board, packed, empty), every place: Int { not is_at(board, place, empty) }
  claim has_true_marks(board, packed) and all_take_fewer(board, empty)

  prove every position: Position {
    if board.is_arrangement(position) {
      packed_mark(packed, board.place(position)) is some(mark)
        and is_true_mark(board, position, mark)
        and every count: Int {
          if takes(board, position, count) { count < empty }
        }
    }
  } by {
    place_gives_position(board, position)
    mark_is_final(board, position, empty)
  }
}
