// A breadth-first search outward from the solved positions. Every move can be undone, so a
// position's distance from the nearest of them is also the fewest moves that solve it.
import parallel
import ./bit_set { BitSet, Bits, has_member, with_bit }
import ./board { Board }
import ./distances { all_take_fewer, is_true_mark, is_within, takes }
import ./marks { all_unreachable, mark_at, mark_for, packed_mark, set_mark, unreachable }
import ./moves { Move, after_move, are_adjacent, is_legal, slid }
import ./numbering { Cursor, Kind, swapped }
import ./tiling { Position, gap, max_squares }

part proofs/search

pub data Survey {
  // A mark for every place, packed.
  marks: List<u8>,

  // One for each distance, from 0 to the greatest.
  levels: List<Level>,

  // How many of the places aren't spare.
  arrangements: Size,
}

// The positions that are at one distance from the goal.
pub data Level {
  count: Size,

  // The places of all of them, or of `examples_per_level` if there are more. The marks alone can't
  // lead to the rare hardest positions without a whole new search.
  examples: List<Size>,
}

pub const examples_per_level = 100

// The cores take this many strips of the frontier at a time. Their finds are marked before the next
// batch begins, which keeps the lists of finds short.
const strips_per_batch = 64

// Every arrangement has its true mark, at its place.
pub spec fn has_true_marks(board: Board, packed: [u8]) -> Bool {
  every position: Position {
    if board.is_arrangement(position) {
      packed_mark(packed, board.place(position)) is some(mark)
        and is_true_mark(board, position, mark)
    }
  }
}

pub fn explore(board: Board, words_per_strip: Size = 512) -> Survey {
  require words_per_strip > 0
  claim has_true_marks(board, result.marks) and all_take_fewer(board, result.levels.size)
  claim result.marks.size == board.numbering.size().ceil_div(marks.marks_per_byte)

  links = Links.of(board)
  var packed = all_unreachable(board.numbering.size()), levels = List<Level>()
  var frontier = BitSet.new(board.numbering.size()), next = BitSet.new(board.numbering.size())
  census = visit_solved(board, edit packed, edit frontier, 64 * words_per_strip)
  var count = census.solved
  while count > 0 {
    // Each place up to this distance has its mark, and the frontier is those at just this distance.
    invariant is_marked_to(board, packed, levels.size)
      and is_level(board, frontier.words, levels.size)

    levels.push(Level { count, examples: spread_examples(frontier, count) })
    count = advance(board, links, edit packed, frontier, edit next, levels.size, words_per_strip)
    swap(edit frontier, edit next)
    next.clear()
  }

  proof search_is_complete(board, packed, levels.size)
  Survey { marks: packed, levels, arrangements: census.arrangements }
}

data Census { arrangements: Size, solved: Size }

// Marks the solved places, and puts them in the frontier. Moves needn't lead to all of them, nor to
// all of the arrangements, so unless both are known, this looks at every place.
fn visit_solved(
  board: Board,
  edit packed: [u8],
  edit frontier: BitSet,
  strip_size: Size,
) -> Census {
  proved require strip_size > 0, is_marked_to(board, packed, -1)
  proved require every place: Int { not has_member(frontier.words, place) }
  claim is_marked_to(board, packed, 0) and is_level(board, frontier.words, 0)
  claim every place: Int { result.solved > 0 or not has_member(frontier.words, place) }

  if board.goal_kinds is none and not board.tiling.has_large_tiles {
    visit(edit packed, edit frontier, board.place_of(board.goal), 0)
    proof place_gives_position(board, board.goal)
    prove every place: Int { is_at(board, place, 0) == (place == board.place(board.goal)) }
    return Census { arrangements: board.numbering.size(), solved: 1 }
  }

  var census = Census { arrangements: 0, solved: 0 }, start: Size = 0
  while start < board.numbering.size() {
    invariant is_partly_marked(board, packed, frontier.words, 0)

    end = min(start + strips_per_batch * strip_size, board.numbering.size())
    scans = parallel.filled_by((end - start).ceil_div(strip_size), strip => {
      first = start + strip * strip_size
      scan_places(board, first, min(first + strip_size, end))
    })

    for strip, scan in scans {
      invariant has_solved_places(board, frontier.words, min(start + strip * strip_size, end))

      census.arrangements += scan.arrangements
      census.solved += visit_unmarked(edit packed, edit frontier, scan.solved, 0)
    }

    start = end
  }

  census
}

data Scan { arrangements: Size, solved: List<u32> }

fn scan_places(board: Board, first: Size, end: Size) -> Scan {
  claim are_solved_places(board, first, end, result.solved)

  var arrangements: Size = 0, solved = List<u32>(), cursor = board.numbering.cursor()
  for place in first..end {
    // Of the earlier places, just those that are solved have been kept.
    invariant cursor.fits(board.numbering) and are_solved_places(board, first, place, solved)

    cursor.seek(board.numbering, place)
    proof numbering.cursor_is_at_order(cursor, board.numbering)
    proof pieces_show_if_solved(board, cursor.order())
    position = board.tiling.lay_out(cursor.pieces()) else continue
    proof tiling.pieces_decide_position(board.tiling, position)
    arrangements += 1
    if board.meets_goal(position) { solved.push(u32(place)) }
  }

  Scan { arrangements, solved }
}

// Marks the places at `distance`, which are a move beyond the frontier, and puts them in `next`.
// Returns how many there are.
fn advance(
  board: Board,
  links: Links,
  edit packed: [u8],
  frontier: BitSet,
  edit next: BitSet,
  distance: Size,
  words_per_strip: Size,
) -> Size {
  proved require links.fits(board), distance > 0, words_per_strip > 0
  proved require is_marked_to(board, packed, distance - 1),
    is_level(board, frontier.words, distance - 1)
  proved require every place: Int { not has_member(next.words, place) }
  claim is_marked_to(board, packed, distance) and is_level(board, next.words, distance)
  claim every place: Int { result > 0 or not has_member(next.words, place) }

  var count: Size = 0, start = frontier.next_word(0, frontier.words.size)
  while start < frontier.words.size {
    // Every neighbor of the earlier batches' places has been marked.
    invariant covers_neighbors(board, packed, frontier.words, 0, 64 * start, [])

    end = min(start + strips_per_batch * words_per_strip, frontier.words.size)
    finds = parallel.filled_by((end - start).ceil_div(words_per_strip), strip => {
      first_word = start + strip * words_per_strip
      unmarked_neighbors(
        board,
        links,
        packed,
        frontier,
        first_word,
        min(first_word + words_per_strip, end),
      )
    })

    for strip, found in finds {
      invariant covers_neighbors(
        board,
        packed,
        frontier.words,
        0,
        64 * min(start + strip * words_per_strip, end),
        [],
      )
      invariant every later in strip..finds.size {
        covers_neighbors(
          board,
          packed,
          frontier.words,
          64 * (start + later * words_per_strip),
          64 * min(start + later * words_per_strip + words_per_strip, end),
          finds[later],
        )
      }

      spec (packed_before, next_before) = (packed, next.words)
      count += visit_unmarked(edit packed, edit next, found, distance)
      proof finds_are_at_distance(
        board, frontier.words, found, packed_before, next_before, packed, next.words, distance,
      )
    }

    start = frontier.next_word(end, frontier.words.size)
  }

  proof level_is_complete(board, packed, frontier.words, next.words, distance)
  count
}

// Returns how many of the places were unmarked.
fn visit_unmarked(edit packed: [u8], edit next: BitSet, found: [u32], distance: Size) -> Size {
  claim has_visited(found, distance, old packed, old next.words, packed, next.words)
  claim result > 0 or next.words == old next.words

  var count: Size = 0
  for done, place in found {
    invariant has_visited(found[..done], distance, old packed, old next.words, packed, next.words)

    if mark_at(packed, place) != unreachable { continue }
    visit(edit packed, edit next, place, distance)
    count += 1
  }

  count
}

fn visit(edit packed: [u8], edit frontier: BitSet, place: Size, distance: Size) {
  set_mark(edit packed, place, mark_for(distance))
  frontier.add(place)
}

// Picks evenly spaced places from a frontier that has `count` of them.
fn spread_examples(frontier: BitSet, count: Size) -> List<Size> {
  wanted = min(count, examples_per_level)
  var examples = List<Size>(), passed = 0
  var word = frontier.next_word(0, frontier.words.size)
  while word < frontier.words.size {
    for bit in Bits { left: frontier.words[word] } {
      if passed * wanted >= examples.size * count { examples.push(64 * word + bit) }
      passed += 1
    }

    word = frontier.next_word(word + 1, frontier.words.size)
  }

  examples
}

// The unmarked places that are a move away from those in a strip of the frontier. A place may come
// more than once.
fn unmarked_neighbors(
  board: Board,
  links: Links,
  packed: [u8],
  frontier: BitSet,
  first_word: Size,
  end_word: Size,
) -> List<u32> {
  proved require links.fits(board)
  claim are_neighbors(board, frontier.words, result)
  claim covers_neighbors(board, packed, frontier.words, 64 * first_word, 64 * end_word, result)

  var found = List<u32>(), cursor = board.numbering.cursor()
  var word = frontier.next_word(first_word, end_word)
  while word < end_word {
    // The earlier words' neighbors have all been found. Those that were skipped have none.
    invariant covers_neighbors(board, packed, frontier.words, 64 * first_word, 64 * word, found)

    for bit in Bits { left: frontier.words[word] } {
      // All that has been found is a move away from the frontier.
      invariant cursor.fits(board.numbering) and are_neighbors(board, frontier.words, found)
      invariant every at in 0..64 {
        if has_bit(_rest.left, at) { has_bit(frontier.words[word], at) }
      }

      invariant every from in 64 * word..64 * word + 64 {
        has_bit(_rest.left, from - 64 * word)
          or not has_member(frontier.words, from)
          or has_neighbors_of(board, packed, from, found)
      }

      cursor.seek(board.numbering, 64 * word + bit)
      if board.tiling.has_large_tiles {
        proof numbering.cursor_is_at_order(cursor, board.numbering)
        add_slides(edit found, board, links, packed, cursor.pieces())
      } else {
        add_neighbors(edit found, board, links, packed, cursor)
      }
    }

    word = frontier.next_word(word + 1, end_word)
  }

  found
}

// Which squares touch, as sets with a bit for each square.
type Links { squares: u64, adjacent: [u64; max_squares], has_fewer_gaps_than_tiles: Bool }

fn Links.of(board: Board) -> Links {
  claim result.fits(board)

  var squares = u64(0), adjacent = [u64(0); max_squares]
  for square, spot in board.tiling.spots {
    squares = with_bit(squares, square, true)
    for other, other_spot in board.tiling.spots {
      invariant every a in 0..64 {
        every b in 0..64 {
          has_bit(adjacent[a], b) == ((a, b) < (square, other) and touch(board, a, b))
        }
      }

      if are_adjacent(spot, other_spot) {
        adjacent[square] = with_bit(adjacent[square], other, true)
      }
    }
  }

  gaps = board.goal.count(kind => kind == gap)
  Links { squares, adjacent, has_fewer_gaps_than_tiles: 2 * gaps < board.goal.size }
}

// Adds the unmarked places that are a move away from that of these pieces, whatever their sizes.
fn add_slides(edit found: List<u32>, board: Board, links: Links, packed: [u8], pieces: [Kind]) {
  proved require links.fits(board), board.numbering.covers(pieces)
  claim (old found).is_prefix_of(found)
  claim every at in (old found).size..found.size {
    is_step(board, board.numbering.place(pieces), found[at])
  }

  claim has_neighbors_of(board, packed, board.numbering.place(pieces), found)

  position = board.tiling.lay_out(pieces) else panic("the frontier has no spare place")
  covered = board.tiling.covered_squares(position)
  for from, kind in position {
    // No move of an earlier tile has been missed.
    invariant every a in 0..from {
      every b in 0..64 { is_slide_handled(board, position, packed, found, a, b) }
    }

    if kind == gap { continue }
    for to in Bits { left: links.adjacent[from] } {
      invariant every b in 0..64 {
        if has_bit(_rest.left, b) {
          touch(board, from, b)
        } else {
          is_slide_handled(board, position, packed, found, from, b)
        }
      }

      if not board.tiling.has_room(position, covered, from, to) { continue }
      proof moves.legal_move_enters_only_gaps(board, position, Move { from, to })
      place = board.place_of(after_move(position, Move { from, to }))
      proof slide_is_step(board, position, from, to)
      if mark_at(packed, place) == unreachable { found.push(u32(place)) }
    }
  }

  proof steps_are_slides(board, position, packed, found)
}

// The same from the cursor's place, and much quicker, if every tile is one square. A move then just
// exchanges a tile and a gap, so this starts from whichever there are fewer of.
inline fn add_neighbors(
  edit found: List<u32>,
  board: Board,
  links: Links,
  packed: [u8],
  cursor: Cursor,
) {
  proved require links.fits(board), cursor.fits(board.numbering), not board.tiling.has_large_tiles
  claim (old found).is_prefix_of(found)
  claim every at in (old found).size..found.size {
    is_step(board, board.numbering.place(cursor.order()), found[at])
  }

  claim has_neighbors_of(board, packed, board.numbering.place(cursor.order()), found)

  spec position = cursor.order()
  proof numbering.cursor_is_at_order(cursor, board.numbering)
  proof single_squares_are_pieces(board, position)
  few = if links.has_fewer_gaps_than_tiles { cursor.gaps } else { links.squares & ~cursor.gaps }
  prove every at in 0..64 {
    has_bit(few, at)
      == (at < position.size and (position[at] == gap) == links.has_fewer_gaps_than_tiles)
  }

  for square in Bits { left: few } {
    invariant every a in 0..64 {
      if has_bit(_rest.left, a) { has_bit(few, a) }
    }

    invariant every a in 0..64 {
      every b in 0..64 {
        if has_bit(few, a) and not has_bit(_rest.left, a) and can_exchange(board, position, a, b) {
          is_handled(packed, found, exchanged(board, position, a, b))
        }
      }
    }

    others = links.adjacent[square] & ~few
    for other in Bits { left: others } {
      invariant every b in 0..64 {
        if has_bit(_rest.left, b) { has_bit(others, b) }
      }

      invariant every b in 0..64 {
        if has_bit(others, b) and not has_bit(_rest.left, b) {
          is_handled(packed, found, exchanged(board, position, square, b))
        }
      }

      place = cursor.place_after_swap(board.numbering, min(square, other), max(square, other))
      proof exchange_is_step(board, position, square, other)
      if mark_at(packed, place) == unreachable { found.push(u32(place)) }
    }
  }

  proof steps_are_exchanges(board, position, packed, found, links.has_fewer_gaps_than_tiles)
}
