// The sums that a fresh count makes of a list of pairs. This is only for claims, and is never
// built.

// A pair's first and second gray levels.
pub type Pair = (u16, u16)

pub spec fn is_equal(pair: Pair) -> Bool { pair.0 == pair.1 }

pub spec fn squared_difference(pair: Pair) -> Int {
  opaque

  claim 0 <= result <= 65_535 * 65_535

  (Int(pair.0) - pair.1) * (Int(pair.0) - pair.1)
}

pub spec fn squared_differences(pairs: [Pair]) -> Int {
  pairs.sum(pair => squared_difference(pair))
}

// Whether two lists have the same pairs, in any order.
pub spec fn are_same_pairs(a: [Pair], b: [Pair]) -> Bool {
  every pair: Pair { a.count_of(pair) == b.count_of(pair) }
}

// The sum of the squared counts. A count of n is added once for each of its n pairs.
pub spec fn squares(pairs: [Pair]) -> Int { pairs.sum(pair => pairs.count_of(pair)) }

// The part of that sum which is from pairs of equal levels.
pub spec fn equal_level_squares(pairs: [Pair]) -> Int {
  pairs.sum(pair => if is_equal(pair) { pairs.count_of(pair) } else { 0 })
}

// Returns the list without one of the pair, if it has one.
pub spec fn without_one(pairs: [Pair], pair: Pair) -> [Pair] {
  opaque

  claim if pairs.count_of(pair) > 0 { are_same_pairs(result + [pair], pairs) }
  claim if pairs.count_of(pair) > 0 { result.size == pairs.size - 1 }

  last = pairs.last() else return []
  rest = pairs[..pairs.size - 1]
  if last == pair { rest } else { without_one(rest, pair) + [last] }
}

pub proof fn squares_after_adding(pairs: [Pair], pair: Pair) {
  spec step = 2 * pairs.count_of(pair) + 1

  claim squares(pairs + [pair]) == squares(pairs) + step
  claim equal_level_squares(pairs + [pair])
    == equal_level_squares(pairs) + if is_equal(pair) { step } else { 0 }
}

pub proof fn sums_ignore_order(a: [Pair], b: [Pair]) {
  require are_same_pairs(a, b)

  claim squares(a) == squares(b) and equal_level_squares(a) == equal_level_squares(b)
  claim a.size == b.size and squared_differences(a) == squared_differences(b)

  prove is_permutation(a, b)
}

pub proof fn squares_after_removing(pairs: [Pair], pair: Pair) {
  require pairs.count_of(pair) > 0

  spec rest = without_one(pairs, pair)
  spec step = 2 * pairs.count_of(pair) - 1

  claim squares(rest) == squares(pairs) - step
  claim equal_level_squares(rest)
    == equal_level_squares(pairs) - if is_equal(pair) { step } else { 0 }

  squares_after_adding(rest, pair)
  sums_ignore_order(rest + [pair], pairs)
}
