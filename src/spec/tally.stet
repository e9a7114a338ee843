// The sums that a fresh count makes of a list of pairs. This is only for claims, and is never
// built.
import ../floats { nearest_float }
import ../options { Order }

part proofs/tally

// A pair's first and second gray levels.
pub type Pair = (u16, u16)

pub spec fn is_equal(pair: Pair) -> Bool { pair.0 == pair.1 }

pub spec fn squared_difference(pair: Pair) -> Int {
  opaque

  claim 0 <= result <= 65_535 * 65_535

  (Int(pair.0) - pair.1) * (Int(pair.0) - pair.1)
}

pub spec fn squared_differences(pairs: [Pair]) -> Int {
  pairs.sum(pair => squared_difference(pair))
}

// Whether two lists have the same pairs, in any order.
pub spec fn are_same_pairs(a: [Pair], b: [Pair]) -> Bool {
  every pair: Pair { a.count_of(pair) == b.count_of(pair) }
}

// The sum of the squared counts. A count of n is added once for each of its n pairs.
pub spec fn squares(pairs: [Pair]) -> Int { pairs.sum(pair => pairs.count_of(pair)) }

// The part of that sum which is from pairs of equal levels.
pub spec fn equal_level_squares(pairs: [Pair]) -> Int {
  pairs.sum(pair => if is_equal(pair) { pairs.count_of(pair) } else { 0 })
}

// The measures of a window that has these pairs. With none, each is NaN.
pub spec fn contrast_of(pairs: [Pair]) -> F64 {
  opaque

  fraction(squared_differences(pairs), pairs.size)
}

pub spec fn uniformity_of(pairs: [Pair], order: Order) -> F64 {
  opaque

  size = pairs.size
  match order {
    :directed => fraction(squares(pairs), size * size)
    :symmetric => fraction(squares(pairs) + equal_level_squares(pairs), 2 * size * size)
  }
}

// No window's sums are negative, or too large for an Int.
pub spec fn fraction(above: Int, below: Int) -> F64 {
  if below <= 0 { return F64.nan() }
  nearest_float(min(max(above, 0), Int.max_value()), min(below, Int.max_value()))
}
