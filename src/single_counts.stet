// The pairs in one window, and the measures that come from their running sums. With bins, the table
// has the pairs of bin numbers, and only the squared differences are those of the true levels.
import ./floats { nearest_float }
import ./maps { Texture }
import ./options { Options, Order }
import ./single_keys { PairKey, key_of, levels_of, pairs_of, unordered_key_of }
import ./single_table { Capacity, PairTable }
import ./spec/binning { binned }
import ./spec/tally {
  Pair, are_same_pairs, contrast_of, fraction, measures_ignore_order, uniformity_of,
}

pub type PairCounts { table: PairTable, pub readonly order: Order, squared_differences: Int = 0 }

// The pairs that have been counted. A symmetric one has its lower level first.
pub spec fn PairCounts.pairs(self) -> [Pair] { @table.held }

pub spec fn PairCounts.differences(self) -> Int { @squared_differences }

// Whether these are the counts of a window that has these pairs of true levels.
pub spec fn PairCounts.are_of(self, pairs: [Pair], options: Options) -> Bool {
  @order == options.order
    and are_same_pairs(@pairs(), binned(pairs, options))
    and @differences() == tally.squared_differences(pairs)
}

// `texture` then returns that window's measures.
pub proof fn texture_is_right(counts: PairCounts, pairs: [Pair], options: Options) {
  require counts.are_of(pairs, options)

  claim (counts.texture() is none) == (pairs.size == 0)
  claim if counts.texture() is some(texture) {
    texture.pairs == pairs.size
      and identical(texture.contrast, contrast_of(pairs))
      and identical(texture.uniformity, uniformity_of(binned(pairs, options), options.order))
  }

  measures_ignore_order(counts.pairs(), binned(pairs, options), options.order)
}

// Returns the window's measures in constant time, or none if it has no valid pairs.
pub fn PairCounts.texture(self) -> Texture? {
  claim (result is none) == (@total() == 0)
  claim if result is some(texture) {
    texture.pairs == @pairs().size
      and identical(texture.contrast, fraction(@differences(), @pairs().size))
      and identical(texture.uniformity, uniformity_of(@pairs(), @order))
  }

  if @table.total == 0 { return none }

  // A symmetric table adds up to twice the pairs. A count of n is either two cells of n, or one of
  // 2n if the levels are equal.
  pairs = @table.total
  uniformity = match @order {
    :directed => nearest_float(@table.squares, pairs * pairs)
    :symmetric => nearest_float(@table.squares + @table.equal_level_squares, 2 * pairs * pairs)
  }

  Texture { contrast: nearest_float(@squared_differences, pairs), uniformity, pairs }
}

// Returns the number of valid pairs in the window.
pub fn PairCounts.total(self) -> Int {
  claim result == @pairs().size

  @table.total
}

// Returns how many pairs have these levels, or with bins, these bin numbers. If the order is
// symmetric, they may be either way round.
pub fn PairCounts.count(self, first: u16, second: u16) -> Int {
  spec is_swapped = @order is :symmetric and first > second

  claim result == @pairs().count_of(if is_swapped { (second, first) } else { (first, second) })

  match @order {
    :directed => @table.count(key_of(first, second))
    :symmetric => @table.count(unordered_key_of(first, second))
  }
}

// Calls visit with each pair of levels in the window and its count, in no particular order. A
// symmetric pair is visited once, with its lower level first. With bins, these are bin numbers.
pub fn PairCounts.each<E>(self, visit: fn(u16, u16, Int) fails E) fails E {
  @table.each((key, count) => {
    (first, second) = levels_of(key)
    visit(first, second, count)
  })
}

internal fn PairCounts.new(capacity: Capacity, order: Order) -> PairCounts {
  claim result.pairs() == [] and result.differences() == 0 and result.order == order

  PairCounts { table: PairTable.new(capacity), order }
}

// `squared_differences` is the sum for all of the edge's pairs.
internal fn PairCounts.add_edge(edit self, edge: [PairKey], squared_differences: Int) {
  claim @pairs() == (old self).pairs() + pairs_of(edge) and @order == old @order
  claim @differences() == (old self).differences() + squared_differences

  @table.add(edge)
  @squared_differences += squared_differences
}

internal fn PairCounts.remove_edge(edit self, edge: [PairKey], squared_differences: Int) {
  claim are_same_pairs(@pairs() + pairs_of(edge), (old self).pairs()) and @order == old @order
  claim @differences() == (old self).differences() - squared_differences

  @table.remove(edge)
  @squared_differences -= squared_differences
}
