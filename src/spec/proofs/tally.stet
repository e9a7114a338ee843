// How the sums change as pairs come and go, and why their order doesn't matter.
part of tally

pub spec fn equal_level_count(pairs: [Pair]) -> Int { pairs.sum(pair => Int(is_equal(pair))) }

// What a pair adds to its count in a strip. Haralick's table has equal levels twice in one cell.
pub spec fn weight_of(pair: Pair, order: Order) -> Int {
  if order is :symmetric and is_equal(pair) { 2 } else { 1 }
}

// The ways to choose two pairs with the same levels, each with the weight of those levels.
pub spec fn matches_of(pairs: [Pair], order: Order) -> Int {
  opaque

  last = pairs.last() else return 0
  rest = pairs[..pairs.size - 1]
  matches_of(rest, order) + weight_of(last, order) * rest.count_of(last)
}

// Returns the list without one of the pair, if it has one.
pub spec fn without_one(pairs: [Pair], pair: Pair) -> [Pair] {
  opaque

  claim if pairs.count_of(pair) > 0 { are_same_pairs(result + [pair], pairs) }
  claim if pairs.count_of(pair) > 0 { result.size == pairs.size - 1 }

  last = pairs.last() else return []
  rest = pairs[..pairs.size - 1]
  if last == pair { rest } else { without_one(rest, pair) + [last] }
}

pub proof fn squares_after_adding(pairs: [Pair], pair: Pair) {
  spec step = 2 * pairs.count_of(pair) + 1

  claim squares(pairs + [pair]) == squares(pairs) + step
  claim equal_level_squares(pairs + [pair])
    == equal_level_squares(pairs) + if is_equal(pair) { step } else { 0 }

  // Each of the pairs that have the same levels now has a count that's one higher.
  counts_rise(pairs, pairs, pair)
}

proof fn counts_rise(some_pairs: [Pair], pairs: [Pair], pair: Pair) {
  spec more = pairs + [pair]
  spec rise = some_pairs.count_of(pair)

  claim some_pairs.sum(each => more.count_of(each))
    == some_pairs.sum(each => pairs.count_of(each)) + rise
  claim some_pairs.sum(each => if is_equal(each) { more.count_of(each) } else { 0 })
    == some_pairs.sum(each => if is_equal(each) { pairs.count_of(each) } else { 0 })
      + if is_equal(pair) { rise } else { 0 }

  // This is by induction on the pairs that are summed, while their counts stay those of the whole.
  if some_pairs.last() is some(last) {
    rest = some_pairs[..some_pairs.size - 1]
    prove some_pairs == rest + [last]
    counts_rise(rest, pairs, pair)
  }
}

pub proof fn sums_ignore_order(a: [Pair], b: [Pair]) {
  require are_same_pairs(a, b)

  claim squares(a) == squares(b) and equal_level_squares(a) == equal_level_squares(b)
  claim a.size == b.size and squared_differences(a) == squared_differences(b)
  claim equal_level_count(a) == equal_level_count(b)

  prove is_permutation(a, b)
}

pub proof fn squares_after_removing(pairs: [Pair], pair: Pair) {
  require pairs.count_of(pair) > 0

  spec rest = without_one(pairs, pair)
  spec step = 2 * pairs.count_of(pair) - 1

  claim squares(rest) == squares(pairs) - step
  claim equal_level_squares(rest)
    == equal_level_squares(pairs) - if is_equal(pair) { step } else { 0 }

  squares_after_adding(rest, pair)
  sums_ignore_order(rest + [pair], pairs)
}

pub proof fn measures_ignore_order(a: [Pair], b: [Pair], order: Order) {
  require are_same_pairs(a, b)

  claim a.size == b.size and identical(contrast_of(a), contrast_of(b))
  claim identical(uniformity_of(a, order), uniformity_of(b, order))

  sums_ignore_order(a, b)
}

// A window with no valid pairs can't be mistaken for a smooth one, and no other is marked.
pub proof fn just_empty_windows_are_marked(pairs: [Pair], order: Order) {
  claim contrast_of(pairs).is_nan() == (pairs.size == 0)
  claim uniformity_of(pairs, order).is_nan() == (pairs.size == 0)
}

pub proof fn matches_give_squares(pairs: [Pair], order: Order) {
  spec matches = matches_of(pairs, order)

  claim 0 <= equal_level_count(pairs) <= pairs.size
  claim 0 <= matches <= pairs.size * pairs.size - pairs.size
  claim match order {
    :directed => squares(pairs) == pairs.size + 2 * matches
    :symmetric => {
      squares(pairs) + equal_level_squares(pairs)
        == pairs.size + equal_level_count(pairs) + 2 * matches
    }
  }

  if pairs.last() is some(last) {
    rest = pairs[..pairs.size - 1]
    matches_give_squares(rest, order)
    squares_after_adding(rest, last)
  }
}

pub proof fn matches_ignore_order(a: [Pair], b: [Pair], order: Order) {
  require are_same_pairs(a, b)

  claim matches_of(a, order) == matches_of(b, order)

  sums_ignore_order(a, b)
  matches_give_squares(a, order)
  matches_give_squares(b, order)
}
