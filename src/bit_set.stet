// Sets of small numbers, with a bit for each.

// Bit 0 of the first word stands for 0.
pub spec fn has_member(words: [u64], number: Int) -> Bool {
  0 <= number < 64 * words.size and has_bit(words[number / 64], number % 64)
}

inline fn add_member(edit words: [u64], number: Size) {
  claim every other: Int {
    has_member(words, other) == (other == number or has_member(old words, other))
  }

  words[number / 64] = with_bit(words[number / 64], number % 64, true)
}

pub inline fn bit_at(word: u64, at: Size) -> Bool {
  claim result == has_bit(word, at)

  (word >> at) & 1 == 1
}

pub inline fn overlap(a: u64, b: u64) -> Bool {
  claim result == any bit in 0..64 { has_bit(a, bit) and has_bit(b, bit) }

  a & b != 0
}

pub inline fn with_bit(word: u64, at: Size, is_set: Bool) -> u64 {
  claim every bit in 0..64 {
    has_bit(result, bit) == if bit == at { is_set } else { has_bit(word, bit) }
  }

  (word & ~(u64(1) << at)) | (u64(is_set) << at)
}

// A large set that's quick to go through, and to clear, when it has few members.
pub type BitSet {
  pub readonly words: List<u64>,

  // A bit for each of the words that has members.
  used: List<u64>,
}
  claim every word in 0..@words.size { @words[word] == 0 or has_member(@used, word) }

// Returns an empty set, with room for the numbers below `limit`.
pub fn BitSet.new(limit: Size) -> BitSet {
  claim every number: Int { not has_member(result.words, number) }

  size = limit.ceil_div(64)
  BitSet { words: List.filled(size, u64(0)), used: List.filled(size.ceil_div(64), u64(0)) }
}

pub inline fn BitSet.add(edit self, number: Size) {
  claim every other: Int {
    has_member(@words, other) == (other == number or has_member(old @words, other))
  }

  add_member(edit @used, number / 64)
  add_member(edit @words, number)
}

// The first of the words in `start..end` that may have members, or else `end`.
pub inline fn BitSet.next_word(self, start: Size, end: Size) -> Size {
  require start <= end <= @words.size
  claim start <= result <= end and every word in start..result { @words[word] == 0 }

  var at = start
  while at < end {
    invariant start <= at and every word in start..min(at, end) { not has_member(@used, word) }

    ahead = @used[at / 64] >> (at % 64)
    if ahead != 0 { return min(at + ahead.trailing_zeros(), end) }
    at += 64 - at % 64
  }

  end
}

pub fn BitSet.clear(edit self) {
  claim every number: Int { not has_member(@words, number) }

  var word = @next_word(0, @words.size)
  while word < @words.size {
    invariant every done in 0..word { @words[done] == 0 }

    @words[word] = 0
    word = @next_word(word + 1, @words.size)
  }

  @used.fill(0)
}

// Visits the bits that are set in a word, the lowest first.
pub data Bits { left: u64 }

pub Bits is Iterator {
  inline fn next(edit self) -> Size? {
    claim if result is some(bit) { has_bit(old @left, bit) } else { old @left == 0 }
    claim every bit in 0..64 {
      has_bit(@left, bit) == (has_bit(old @left, bit) and result != bit)
    }

    if @left == 0 { return none }
    lowest = @left.trailing_zeros()
    @left &= @left - 1
    lowest
  }
}

test "a set has what was added, and its bits come in order" {
  var words = [u64(0); 2]
  for number in [127, 0, 64, 5, 5] { add_member(edit words, number) }
  expect Bits { left: words[0] }.list() == [0, 5]
  expect Bits { left: words[1] }.list() == [0, 63]
}

test "a large set skips just its empty words, and can be used again" (rounds: List<List<u16>>) {
  var set = BitSet.new(1 << 16)
  for numbers in rounds {
    for number in numbers { set.add(number) }
    var visited = List<Int>(), word = set.next_word(0, set.words.size)
    while word < set.words.size {
      visited.push(word)
      word = set.next_word(word + 1, set.words.size)
    }

    expect visited == Set.of(numbers.map(number => Int(number) / 64)).keys().sorted()
    set.clear()
    expect set.words.all(members => members == 0)
  }
}
