// Sets of small numbers, with a bit for each.

// Bit 0 of the first word stands for 0.
pub spec fn has_member(words: [u64], number: Int) -> Bool {
  0 <= number < 64 * words.size and has_bit(words[number / 64], number % 64)
}

pub inline fn add_member(edit words: [u64], number: Size) {
  claim every other: Int {
    has_member(words, other) == (other == number or has_member(old words, other))
  }

  words[number / 64] = with_bit(words[number / 64], number % 64, true)
}

pub inline fn with_bit(word: u64, at: Size, is_set: Bool) -> u64 {
  claim every bit in 0..64 {
    has_bit(result, bit) == if bit == at { is_set } else { has_bit(word, bit) }
  }

  (word & ~(u64(1) << at)) | (u64(is_set) << at)
}

// Visits the bits that are set in a word, the lowest first.
pub data Bits { left: u64 }

pub Bits is Iterator {
  inline fn next(edit self) -> Size? {
    claim if result is some(bit) { has_bit(old @left, bit) } else { old @left == 0 }
    claim every bit in 0..64 {
      has_bit(@left, bit) == (has_bit(old @left, bit) and result != bit)
    }

    if @left == 0 { return none }
    lowest = @left.trailing_zeros()
    @left &= @left - 1
    lowest
  }
}

test "a set has what was added, and its bits come in order" {
  var words = [u64(0); 2]
  for number in [127, 0, 64, 5, 5] { add_member(edit words, number) }
  expect Bits { left: words[0] }.list() == [0, 5]
  expect Bits { left: words[1] }.list() == [0, 63]
}
