import json { Json }
import texture { Bins, BinsError, Image }
import ./model { Scene, random_scene }

const largest = Int.max_value()

test "a width, a count and a list give the first levels that they should" {
  expect Bins.of_width(100, 109, 4).first_levels == [100, 104, 108]
  expect Bins.of_count(100, 109, 4).first_levels == [100, 103, 105, 108]
  expect Bins.of_first_levels([100, 103, 105, 108], 109) == Bins.of_count(100, 109, 4)
  expect Bins.of_count(100, 102, 8).first_levels == [100, 101, 102]
  expect Bins.of_count(0, 65_535, 3).first_levels == [0, 21_846, 43_691]
}

expect "{texture.Options { bins: Bins.of_width(100, 109, 4) }}".contains("3 bins from 100 to 109")

data Job is Json { options: texture.Options }

test "options can be saved with their bins, and those from before bins still open" {
  job = Job { options: texture.Options { bins: Bins.of_width(100, 109, 4), outside: :left_out } }
  expect json.decode<Job>(json.encode(job)) == job

  before = `{"options":{"window_width":7,"window_height":7,"order":"symmetric"}}`
  expect json.decode<Job>(before) == Job { options: texture.Options {} }
  expect json.decode<Job>(`{"options":{"bins":{"first_levels":[5,5],"high":9}}}`) fails _
}

test "no width or count is too large" {
  finest = Bins.of_count(0, 65_535, largest)
  expect finest.first_levels.size == 65_536 and finest.bin_of(65_535) == 65_535
  expect Bins.of_width(0, 65_535, 1) == finest
  expect Bins.of_width(0, 65_535, largest).first_levels == [0]
  expect Bins.of_width(65_535, 65_535, largest).first_levels == [65_535]
}

test "a level is in the bin that its formula gives" (a: u16, b: u16, drawn: u16, size: Int) {
  (low, high) = (min(a, b), max(a, b))
  (levels, n) = (Int(high - low) + 1, max(size, 1))
  (by_width, by_count) = (Bins.of_width(low, high, n), Bins.of_count(low, high, n))
  expect (by_width.low, by_width.high, by_count.low, by_count.high) == (low, high, low, high)
  for above in [0, Int(drawn) % levels, levels - 1] {
    expect by_width.bin_of(u16(low + above)) == above / n
    expect by_count.bin_of(u16(low + above)) == if n > levels { above } else { above * n / levels }
  }
}

test "a level outside the range is in the nearer end bin" {
  bins = Bins.of_first_levels([5, 6, 20], 30)
  levels: List<u16> = [0, 4, 5, 6, 19, 20, 30, 31, 65_535]
  expect levels.map(level => bins.bin_of(level)) == [0, 0, 0, 1, 1, 2, 2, 2, 2]
}

test "bins that make no sense are refused" {
  expect Bins.of_width(200, 100, 4) fails :low_above_high
  expect Bins.of_count(200, 100, 4) fails :low_above_high
  expect Bins.of_width(100, 200, each(0, -1, Int.min_value())) fails :width_below_one
  expect Bins.of_count(100, 200, each(0, -1, Int.min_value())) fails :count_below_one
  expect Bins.of_first_levels([], 20) fails :no_first_levels
  expect Bins.of_first_levels([5, 5], 20) fails :first_levels_not_rising
  expect Bins.of_first_levels([5, 9, 7], 20) fails :first_levels_not_rising
  expect Bins.of_first_levels([5, 20], 19) fails :first_level_past_high
  expect Bins.of_first_levels([5, 20], 20) succeeds
  expect "{BinsError.low_above_high}" == "the range's low level is above its high level"
}

test "an even fit spans the unmasked levels" {
  pixels: List<u16> = [1000, 1003, each(65_535, 0), 1004, 1009]
  mask: List<Bool> = [false, false, true, false, false]
  bins = Bins.fit_evenly(Image.new(pixels, 5, 1, mask), 2)
  expect bins.low == 1000 and bins.high == 1009 and bins.first_levels == [1000, 1005]
}

// Returns the first levels and the high level.
fn equal_shares(row: [u16], count: Int) -> (List<u16>, u16) {
  bins = Bins.fit_equal_shares(Image.new(row, row.size, 1), count)
  (bins.first_levels, bins.high)
}

test equal_shares {
  [5, 900, 7, 40, 6, 41, 60_000, 8], 4      => ([5, 7, 40, 900], 60_000)
  [25, 1000, 27, 300, 26, 400, 1001, 28], 4 => ([25, 27, 300, 1000], 1001)
  [0, 0, 0, 0, 0, 0, 1, 2], 4               => ([0, 1], 2)
  [0, 1, 2, 2, 2, 2, 2, 2], 2               => ([0, 2], 2)
  [7, 7, 7], 4                              => ([7], 7)
  [65_535, 0, 9, 9], 1                      => ([0], 65_535)
  [65_535, 0, 9, 9], largest                => ([0, 9, 65_535], 65_535)
}

fn unmasked_levels(scene: Scene) -> List<u16> {
  var levels = List<u16>()
  for at, level in scene.pixels {
    if not (scene.mask is some(mask) and mask[at]) { levels.push(level) }
  }

  levels
}

test "fitted bins follow their formulas" (seed: u32, drawn: u8) {
  scene = random_scene(seed, 8, 8)
  (levels, n) = (unmasked_levels(scene).sorted(), 1 + Int(drawn))
  (some(low), some(high)) = (levels.first(), levels.last()) else return
  expect Bins.fit_evenly(scene.image(), n) == Bins.of_count(low, high, n)

  var lowest_of_share = Map<Int, u16>()
  for level in levels {
    (b, e) = (levels.count(other => other < level), levels.count(other => other == level))
    _ = lowest_of_share.get_or_insert(n * (2 * b + e) / (2 * levels.size), level)
  }

  expected = Bins.of_first_levels(lowest_of_share.values(), high)
  expect Bins.fit_equal_shares(scene.image(), n) == expected
}

test "a fit needs a count and an unmasked pixel" {
  pixels: List<u16> = [3, 4]
  count = each(0, -1, Int.min_value())
  expect Bins.fit_evenly(Image.new(pixels, 2, 1), count) fails :count_below_one
  expect Bins.fit_equal_shares(Image.new(pixels, 2, 1), count) fails :count_below_one

  mask: List<Bool> = [true, true]
  for image in [Image.new([], 0, 0), Image.new(pixels, 2, 1, mask)] {
    expect Bins.fit_evenly(image, 4) fails :no_unmasked_pixels
    expect Bins.fit_equal_shares(image, 4) fails :no_unmasked_pixels
  }
}
