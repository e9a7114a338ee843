import texture { Bins, BinsError }

const largest = Int.max_value()

test "a width, a count and a list give the first levels that they should" {
  expect Bins.of_width(100, 109, 4).first_levels == [100, 104, 108]
  expect Bins.of_count(100, 109, 4).first_levels == [100, 103, 105, 108]
  expect Bins.of_first_levels([100, 103, 105, 108], 109) == Bins.of_count(100, 109, 4)
  expect Bins.of_count(100, 102, 8).first_levels == [100, 101, 102]
  expect Bins.of_count(0, 65_535, 3).first_levels == [0, 21_846, 43_691]
}

test "no width or count is too large" {
  finest = Bins.of_count(0, 65_535, largest)
  expect finest.first_levels.size == 65_536 and finest.bin_of(65_535) == 65_535
  expect Bins.of_width(0, 65_535, 1) == finest
  expect Bins.of_width(0, 65_535, largest).first_levels == [0]
  expect Bins.of_width(65_535, 65_535, largest).first_levels == [65_535]
}

test "a level is in the bin that its formula gives" (a: u16, b: u16, drawn: u16, size: Int) {
  (low, high) = (min(a, b), max(a, b))
  (levels, n) = (Int(high - low) + 1, max(size, 1))
  (by_width, by_count) = (Bins.of_width(low, high, n), Bins.of_count(low, high, n))
  expect (by_width.low, by_width.high, by_count.low, by_count.high) == (low, high, low, high)
  for above in [0, Int(drawn) % levels, levels - 1] {
    expect by_width.bin_of(u16(low + above)) == above / n
    expect by_count.bin_of(u16(low + above)) == if n > levels { above } else { above * n / levels }
  }
}

test "a level outside the range is in the nearer end bin" {
  bins = Bins.of_first_levels([5, 6, 20], 30)
  levels: List<u16> = [0, 4, 5, 6, 19, 20, 30, 31, 65_535]
  expect levels.map(level => bins.bin_of(level)) == [0, 0, 0, 1, 1, 2, 2, 2, 2]
}

test "bins that make no sense are refused" {
  expect Bins.of_width(200, 100, 4) fails :low_above_high
  expect Bins.of_count(200, 100, 4) fails :low_above_high
  expect Bins.of_width(100, 200, each(0, -1, Int.min_value())) fails :width_below_one
  expect Bins.of_count(100, 200, each(0, -1, Int.min_value())) fails :count_below_one
  expect Bins.of_first_levels([], 20) fails :no_first_levels
  expect Bins.of_first_levels([5, 5], 20) fails :first_levels_not_rising
  expect Bins.of_first_levels([5, 9, 7], 20) fails :first_levels_not_rising
  expect Bins.of_first_levels([5, 20], 19) fails :first_level_past_high
  expect Bins.of_first_levels([5, 20], 20) succeeds
  expect "{BinsError.low_above_high}" == "the range's low level is above its high level"
}
