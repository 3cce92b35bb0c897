// Words as rows of bits.

pub spec fn has_bit(word: u64, at: Int) -> Bool { 0 <= at < 64 and (word >> at) & 1 == 1 }

// Counts through several words, from the lowest bit of the first.
pub spec fn have_bit(words: [u64], at: Int) -> Bool {
  0 <= at < 64 * words.size and has_bit(words[at / 64], at % 64)
}

pub spec fn have_all(words: [u64], part: [u64]) -> Bool {
  every at in 0..64 * part.size {
    if have_bit(part, at) { have_bit(words, at) }
  }
}

// Drops a word's lowest bits, and fills it up from the next. A word can't be shifted by 64 at once,
// so that's done in two parts.
pub inline fn shifted_down(word: u64, next: u64, count: Int) -> u64 {
  require 1 <= count <= 64
  claim every at in 0..64 {
    has_bit(result, at) == (has_bit(word, at + count) or has_bit(next, at + count - 64))
  }

  ((word >> (count - 1)) >> 1) | (next <<% (64 - count))
}

pub inline fn shifted_up(word: u64, previous: u64, count: Int) -> u64 {
  require 1 <= count <= 64
  claim every at in 0..64 {
    has_bit(result, at) == (has_bit(word, at - count) or has_bit(previous, at - count + 64))
  }

  ((word <<% (count - 1)) <<% 1) | (previous >> (64 - count))
}
