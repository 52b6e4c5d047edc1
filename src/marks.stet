// What the table holds for each position, packed four to a byte with the first in the lowest bits.

// A distance from the goal modulo three, or `unreachable`.
pub type Mark = u8 where it <= 3

pub const unreachable: Mark = 3
pub const marks_per_byte = 4

pub fn mark_for(distance: Size) -> Mark { u8(distance % 3) }

// The mark that some packed bytes hold for a place, or none if they end before it.
pub spec fn packed_mark(packed: [u8], place: Int) -> Int? {
  if not (0 <= place < marks_per_byte * packed.size) { return none }
  Int((packed[place / marks_per_byte] >> (2 * (place % marks_per_byte))) & 3)
}

pub fn all_unreachable(places: Size) -> List<u8> {
  claim result.size == places.ceil_div(marks_per_byte)
  claim every place in 0..places { packed_mark(result, place) == unreachable }

  List.filled(places.ceil_div(marks_per_byte), u8(0xff))
}

pub fn mark_at(packed: [u8], place: Size) -> Mark {
  claim packed_mark(packed, place) == Int(result)

  (packed[place / marks_per_byte] >> shift_for(place)) & 3
}

pub fn set_mark(edit packed: [u8], place: Size, mark: Mark) {
  claim packed_mark(packed, place) == Int(mark)
  claim every other: Int {
    other == place or packed_mark(packed, other) == packed_mark(old packed, other)
  }

  edit byte = packed[place / marks_per_byte]
  byte = with_mark(byte, place % marks_per_byte, mark)
}

inline fn with_mark(byte: u8, slot: Size, mark: Mark) -> u8 {
  require slot < marks_per_byte
  claim every at in 0..4 {
    (result >> (2 * at)) & 3 == if at == slot { mark } else { (byte >> (2 * at)) & 3 }
  }

  (byte & ~(u8(3) << shift_for(slot))) | (mark << shift_for(slot))
}

fn shift_for(place: Size) -> Int { 2 * (place % marks_per_byte) }

// These two take whole words of eight bytes, as a page's payload is.
pub fn count_marks(packed: [u8], mark: Mark) -> Size {
  require packed.size % 8 == 0

  var count: Size = 0
  for word in 0..packed.size / 8 { count += matches_in(packed, word, mark).count_ones() }
  count
}

// The place that has this mark, and has `earlier` such places before it.
pub fn find_mark(packed: [u8], mark: Mark, earlier: Size) -> Size? {
  require packed.size % 8 == 0

  var left = earlier
  for word in 0..packed.size / 8 {
    var matches = matches_in(packed, word, mark)
    if left < matches.count_ones() {
      for _ in 0..left { matches &= matches - 1 }
      return 8 * marks_per_byte * word + matches.trailing_zeros() / 2
    }

    left -= matches.count_ones()
  }

  none
}

const low_bits: u64 = 0x5555_5555_5555_5555

// Sets the lower bit of each of the word's places that has this mark.
inline fn matches_in(packed: [u8], word: Size, mark: Mark) -> u64 {
  same = ~(packed.load_le64(8 * word) ^ (low_bits * u64(mark)))
  same & (same >> 1) & low_bits
}

test "marks are counted and found a word at a time as they are one by one" (packed: [u8; 24]) {
  mark: Mark = each(0, 1, 2, unreachable)
  places = List.filled_by(96, place => place).filter(place => mark_at(packed, place) == mark)
  expect count_marks(packed, mark) == places.size
  for earlier in 0..=places.size {
    expect find_mark(packed, mark, earlier) == places.get(earlier)
  }
}

test "marks are packed from the lowest bits up" {
  var packed = all_unreachable(5)
  for distance in 0..3 { set_mark(edit packed, distance, mark_for(distance)) }
  set_mark(edit packed, 4, mark_for(31))
  expect packed == [0b11_10_01_00, 0b11_11_11_01]
  expect List.filled_by(5, place => mark_at(packed, place)) == [0, 1, 2, unreachable, 1]
}
