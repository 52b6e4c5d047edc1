// A breadth-first search outward from the goal. Every move can be undone, so a position's distance
// from the goal is also the fewest moves that solve it.
import parallel
import ./board { Board, gap }
import ./marks { all_unreachable, mark_at, mark_for, set_mark, unreachable }
import ./moves { are_adjacent }
import ./numbering { Cursor, Numbering, max_squares }

pub data Survey {
  // A mark for every place, packed.
  marks: List<u8>,

  // One for each distance, from 0 to the greatest.
  levels: List<Level>,
}

// The positions that are at one distance from the goal.
pub data Level {
  count: Size,

  // The places of all of them, or of `examples_per_level` if there are more. The marks alone can't
  // lead to the rare hardest positions without a whole new search.
  examples: List<Size>,
}

pub const examples_per_level = 100

// A set of places, with a bit for each.
type Frontier = List<u64>

// The cores take this many strips of the frontier at a time. Their finds are marked before the next
// batch begins, which keeps the lists of finds short.
const strips_per_batch = 64

pub fn explore(board: Board, words_per_strip: Size = 512) -> Survey {
  links = Links.of(board)
  var packed = all_unreachable(board.numbering.size()), levels = List<Level>()
  var frontier: Frontier = List.filled(board.numbering.size().ceil_div(64), u64(0))
  var next: Frontier = List.filled(frontier.size, u64(0))
  visit(edit packed, edit frontier, board.numbering.place_of(board.goal), 0)

  var count = 1
  while count > 0 {
    levels.push(Level { count, examples: spread_examples(frontier, count) })
    count = 0
    for start in 0..frontier.size by strips_per_batch * words_per_strip {
      strips = min(strips_per_batch, (frontier.size - start).ceil_div(words_per_strip))
      finds = parallel.filled_by(strips, index => {
        first_word = start + index * words_per_strip
        strip = frontier[first_word..].first_items(words_per_strip)
        unmarked_neighbors(board.numbering, links, packed, strip, first_word * 64)
      })

      for found in finds {
        for place in found {
          if mark_at(packed, place) != unreachable { continue }
          visit(edit packed, edit next, place, levels.size)
          count += 1
        }
      }
    }

    swap(edit frontier, edit next)
    next.fill(0)
  }

  Survey { marks: packed, levels }
}

fn visit(edit packed: [u8], edit frontier: [u64], place: Size, distance: Size) {
  set_mark(edit packed, place, mark_for(distance))
  frontier[place / 64] |= u64(1) << (place % 64)
}

// Picks evenly spaced places from a frontier that has `count` of them.
fn spread_examples(frontier: [u64], count: Size) -> List<Size> {
  wanted = min(count, examples_per_level)
  var examples = List<Size>(), passed = 0
  for index, word in frontier {
    each_bit(word, bit => {
      if passed * wanted >= examples.size * count { examples.push(index * 64 + bit) }
      passed += 1
    })
  }

  examples
}

// The unmarked places that are a move away from those in a strip. A place may come more than once.
fn unmarked_neighbors(
  numbering: Numbering,
  links: Links,
  packed: [u8],
  strip: [u64],
  first_place: Size,
) -> List<u32> {
  var found = List<u32>(), cursor = numbering.cursor()
  for index, word in strip {
    each_bit(word, bit => {
      cursor.seek(numbering, first_place + index * 64 + bit)
      links.each_move(cursor, (low, high) => {
        place = cursor.place_after_swap(numbering, low, high)
        if mark_at(packed, place) == unreachable { found.push(u32(place)) }
      })
    })
  }

  found
}

// Which squares touch, as sets with a bit for each square.
type Links { squares: u64, adjacent: [u64; max_squares], has_fewer_gaps_than_tiles: Bool }

fn Links.of(board: Board) -> Links {
  var squares = u64(0), adjacent = [u64(0); max_squares]
  for square, spot in board.spots {
    squares |= u64(1) << square
    for other, other_spot in board.spots {
      if are_adjacent(spot, other_spot) { adjacent[square] |= u64(1) << other }
    }
  }

  gaps = board.goal.count(kind => kind == gap)
  Links { squares, adjacent, has_fewer_gaps_than_tiles: 2 * gaps < board.goal.size }
}

// Passes on the two squares of each legal move, the lower first. A move pairs a tile with a gap, so
// this starts from whichever there are fewer of.
fn Links.each_move(self, cursor: Cursor, handle: fn(Size, Size)) {
  few = if @has_fewer_gaps_than_tiles { cursor.gaps } else { @squares & ~cursor.gaps }
  each_bit(few, square => {
    each_bit(@adjacent[square] & ~few, other => handle(min(square, other), max(square, other)))
  })
}

inline fn each_bit(word: u64, handle: fn(Size)) {
  var rest = word
  while rest != 0 {
    handle(rest.trailing_zeros())
    rest &= rest - 1
  }
}
