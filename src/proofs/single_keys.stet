// Why a key stands for just one pair.
part of single_keys

// One pair never has two keys.
pub proof fn keys_differ(a: PairKey, b: PairKey) {
  claim (levels_of(a) == levels_of(b)) == (a == b)

  key_comes_back(a)
}

// The table can tell from any key alone whether its levels are equal.
pub proof fn key_shows_equal_levels(key: PairKey) {
  claim has_equal_levels(key) == is_equal(levels_of(key))

  key_comes_back(key)
}

proof fn key_comes_back(key: PairKey) {
  claim key_of(levels_of(key).0, levels_of(key).1) == key

  factors_can_be_undone(key)
  factors_can_be_undone(fold_high_byte(key *% second_inverse))
  prove scramble(unscramble(key)) == key
}

proof fn factors_can_be_undone(bits: u32) {
  claim bits *% first_factor *% first_inverse == bits
  claim bits *% second_factor *% second_inverse == bits
  claim bits *% first_inverse *% first_factor == bits
  claim bits *% second_inverse *% second_factor == bits
  claim (u16.wrap(bits *% first_factor) == 0) == (u16.wrap(bits) == 0)
  claim (u16.wrap(bits *% second_factor) == 0) == (u16.wrap(bits) == 0)
}
