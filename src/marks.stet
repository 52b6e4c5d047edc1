// What the table holds for each position, packed four to a byte with the first in the lowest bits.

// A distance from the goal modulo three, or `unreachable`.
pub type Mark = u8 where it <= 3

pub const unreachable: Mark = 3
pub const marks_per_byte = 4

pub fn mark_for(distance: Size) -> Mark { u8(distance % 3) }

// The mark that some packed bytes hold for a place, or none if they end before it.
pub spec fn packed_mark(packed: [u8], place: Int) -> Int? {
  if not (0 <= place < marks_per_byte * packed.size) { return none }
  Int((packed[place / marks_per_byte] >> (2 * (place % marks_per_byte))) & 3)
}

pub fn all_unreachable(places: Size) -> List<u8> {
  claim result.size == places.ceil_div(marks_per_byte)
  claim every place in 0..places { packed_mark(result, place) == unreachable }

  List.filled(places.ceil_div(marks_per_byte), u8(0xff))
}

pub fn mark_at(packed: [u8], place: Size) -> Mark {
  claim packed_mark(packed, place) == Int(result)

  (packed[place / marks_per_byte] >> shift_for(place)) & 3
}

pub fn set_mark(edit packed: [u8], place: Size, mark: Mark) {
  claim packed_mark(packed, place) == Int(mark)
  claim every other: Int {
    other == place or packed_mark(packed, other) == packed_mark(old packed, other)
  }

  edit byte = packed[place / marks_per_byte]
  byte = with_mark(byte, place % marks_per_byte, mark)
}

inline fn with_mark(byte: u8, slot: Size, mark: Mark) -> u8 {
  require slot < marks_per_byte
  claim every at in 0..4 {
    (result >> (2 * at)) & 3 == if at == slot { mark } else { (byte >> (2 * at)) & 3 }
  }

  (byte & ~(u8(3) << shift_for(slot))) | (mark << shift_for(slot))
}

fn shift_for(place: Size) -> Int { 2 * (place % marks_per_byte) }

test "marks are packed from the lowest bits up" {
  var packed = all_unreachable(5)
  for distance in 0..3 { set_mark(edit packed, distance, mark_for(distance)) }
  set_mark(edit packed, 4, mark_for(31))
  expect packed == [0b11_10_01_00, 0b11_11_11_01]
  expect List.filled_by(5, place => mark_at(packed, place)) == [0, 1, 2, unreachable, 1]
}
