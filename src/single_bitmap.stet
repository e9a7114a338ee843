// Keeps a bit for each item of a list, so that the few that are set can be found 64 at a time.

pub const word_bits = 64

pub spec fn is_set(words: [u64], at: Int) -> Bool {
  0 <= at < word_bits * words.size and has_bit(words[at / word_bits], at % word_bits)
}

pub inline fn set_bit(edit words: [u64], at: Size) {
  claim every other: Int {
    is_set(words, other) == (other == at or is_set(old words, other))
  }

  words[at / word_bits] = with_bit(words[at / word_bits], at % word_bits)
}

// This has no branch, since `is_cleared` may be hard to predict.
pub inline fn clear_bit_if(edit words: [u64], at: Size, is_cleared: Bool) {
  claim every other: Int {
    is_set(words, other) == (is_set(old words, other) and not (is_cleared and other == at))
  }

  words[at / word_bits] = without_bit_if(words[at / word_bits], at % word_bits, is_cleared)
}

type Bit = Int where 0 <= it < word_bits

inline fn with_bit(word: u64, bit: Bit) -> u64 {
  claim every k in 0..64 { has_bit(result, k) == (k == bit or has_bit(word, k)) }

  word | (u64(1) << bit)
}

inline fn without_bit_if(word: u64, bit: Bit, is_cleared: Bool) -> u64 {
  claim every k in 0..64 {
    has_bit(result, k) == (has_bit(word, k) and not (is_cleared and k == bit))
  }

  word & ~(u64(is_cleared) << bit)
}
