// Groups a range of gray levels into unbroken runs, which are numbered from 0.
import ./bins_histogram { Histogram, are_extremes, level_count, unmasked_levels }
import ./image { Image }

part proofs/bins

pub type Bins {
  // The range, which includes both of these.
  pub readonly low: u16,
  pub readonly high: u16,

  // A bin ends just before the next one's first level, and the last ends at `high`.
  pub readonly first_levels: List<u16>,

  // What `bin_of` returns for each sixteen-bit level.
  numbers: List<u16>,
} where numbers.size == level_count
  claim are_first_levels(@first_levels, @high) and @first_levels.first() == @low
  claim are_numbers(@numbers, @first_levels)

Bins is Equal

pub Bins is Shown {
  fn text(self) -> LogLine { "{@first_levels.size} bins from {@low} to {@high}" }
}

// What's written when a caller saves options that have bins, in any format.
pub data SavedBins { first_levels: List<u16>, high: u16 }

pub Bins is StandIn {
  rejection = "must have first levels that rise, and don't go past high"

  fn stand_in(self) -> SavedBins { SavedBins { first_levels: @first_levels, high: @high } }

  fn from_stand_in(take saved: SavedBins) -> Bins? {
    Bins.of_first_levels(saved.first_levels, saved.high) catch _ { return none }
  }
}

pub type BinsError =
  | low_above_high
  | width_below_one
  | count_below_one
  | no_first_levels
  | first_levels_not_rising
  | first_level_past_high
  | no_unmasked_pixels

pub BinsError is Shown {
  fn text(self) -> Text {
    match self {
      :low_above_high => "the range's low level is above its high level"
      :width_below_one => "the bins' width has to be at least 1"
      :count_below_one => "the number of bins has to be at least 1"
      :no_first_levels => "the list of first levels is empty"
      :first_levels_not_rising => "each first level has to be above the one before it"
      :first_level_past_high => "a first level is above the range's high level"
      :no_unmasked_pixels => "bins can't be fitted to an image that has no unmasked pixel"
    }
  }
}

pub spec fn rises(levels: [u16]) -> Bool {
  opaque

  every later in 0..levels.size {
    every earlier in 0..later { levels[earlier] < levels[later] }
  }
}

pub spec fn are_first_levels(levels: [u16], high: u16) -> Bool {
  rises(levels) and levels.last() is some(last) and last <= high
}

// Whether a level is in a bin's run.
pub spec fn Bins.has(self, bin: Int, level: u16) -> Bool {
  0 <= bin < @first_levels.size
    and @first_levels[bin] <= level
    and if @first_levels.get(bin + 1) is some(next) { level < next } else { level <= @high }
}

// Every level in the range is in exactly one bin, and any other goes into the nearer end bin.
pub proof fn level_is_in_one_bin(bins: Bins, level: u16) {
  claim if bins.low <= level <= bins.high {
    every bin: Int { bins.has(bin, level) == (bin == bins.bin_of(level)) }
  }

  claim if level < bins.low { bins.bin_of(level) == 0 }
  claim if level > bins.high { bins.bin_of(level) == bins.first_levels.size - 1 }
}

// A higher level is never in a lower bin.
pub proof fn bins_keep_order(bins: Bins, lower: u16, higher: u16) {
  claim if lower <= higher { bins.bin_of(lower) <= bins.bin_of(higher) }
}

// Returns the number of a level's bin. For a level outside the range, that's the nearer end bin.
pub fn Bins.bin_of(self, level: u16) -> u16 { @numbers[level] }

// Masks each of the levels that's outside the range.
internal simd fn Bins.mask_outside(self, levels: [u16], edit is_masked: [Bool]) {
  require is_masked.size == levels.size

  claim every at in 0..levels.size {
    is_masked[at] == ((old is_masked)[at] or not @low <= levels[at] <= @high)
  }

  (low, high) = (@low, @high)
  for at in 0..levels.size {
    is_masked[at] = is_masked[at] | (levels[at] < low) | (levels[at] > high)
  }
}

// Each bin has `width` levels, except that the last may be short.
pub fn Bins.of_width(low: u16, high: u16, width: Int) -> Bins fails BinsError {
  claim succeeds == (low <= high and width >= 1)
  claim if fails {
    (fails :low_above_high and low > high) or (fails :width_below_one and width < 1)
  }

  claim if succeeds { result.low == low and result.high == high }
  claim if succeeds {
    every level: u16 {
      if low <= level <= high { result.bin_of(level) == (level - low) / width }
    }
  }

  if low > high { fail BinsError.low_above_high }
  if width < 1 { fail BinsError.width_below_one }

  count = Int(high - low) / width + 1
  first_levels = List.filled_by(count, bin => u16(low + bin * width))
  Bins.of_first_levels(first_levels, high)
}

// Whether these are the bins that a count gives for a range.
pub spec fn Bins.split_evenly(self, low: u16, high: u16, count: Int) -> Bool {
  levels = high - low + 1
  @low == low and @high == high and every level: u16 {
    if low <= level <= high {
      @bin_of(level) == if count > levels { level - low } else { (level - low) * count / levels }
    }
  }
}

// The bins' widths differ by at most one. If `count` exceeds the levels, each level is one bin.
pub fn Bins.of_count(low: u16, high: u16, count: Int) -> Bins fails BinsError {
  claim succeeds == (low <= high and count >= 1)
  claim if fails {
    (fails :low_above_high and low > high) or (fails :count_below_one and count < 1)
  }

  claim if succeeds { result.split_evenly(low, high, count) }

  if low > high { fail BinsError.low_above_high }
  if count < 1 { fail BinsError.count_below_one }

  levels = Int(high - low) + 1
  used = min(count, levels)
  first_levels = List.filled_by(used, bin => u16(low + (bin * levels).ceil_div(used)))
  proof counts_are_even(first_levels, low, high)
  Bins.of_first_levels(first_levels, high)
}

// The range is from the first of these levels to `high`.
pub fn Bins.of_first_levels(first_levels: [u16], high: u16) -> Bins fails BinsError {
  claim succeeds == are_first_levels(first_levels, high)
  claim if fails {
    (fails :no_first_levels and first_levels.is_empty())
      or (fails :first_levels_not_rising and not rises(first_levels))
      or (fails :first_level_past_high and first_levels.last() is some(top) and top > high)
  }

  claim if succeeds { result.first_levels == first_levels and result.high == high }

  low = first_levels.first() else fail BinsError.no_first_levels
  for bin in 1..first_levels.size {
    invariant every later in 0..bin {
      every earlier in 0..later { first_levels[earlier] < first_levels[later] }
    }

    if first_levels[bin] <= first_levels[bin - 1] { fail BinsError.first_levels_not_rising }
  }

  last = first_levels.size - 1
  if first_levels[last] > high { fail BinsError.first_level_past_high }

  var numbers = List<u16>()
  for bin in 0..last {
    invariant numbers.size == if bin == 0 { 0 } else { first_levels[bin] }

    numbers.grow_to(first_levels[bin + 1], u16(bin))
  }

  numbers.grow_to(level_count, u16(last))
  Bins { low, high, first_levels, numbers }
}

// The same as `of_count`, from the image's lowest unmasked level to its highest.
pub fn Bins.fit_evenly(image: Image, count: Int) -> Bins fails BinsError {
  spec levels = unmasked_levels(image)

  claim succeeds == (levels.size > 0 and count >= 1)
  claim if fails {
    (fails :no_unmasked_pixels and levels.size == 0) or (fails :count_below_one and count < 1)
  }

  claim if succeeds {
    are_extremes(result.low, result.high, levels)
      and result.split_evenly(result.low, result.high, count)
  }

  histogram = Histogram.of(image) else fail BinsError.no_unmasked_pixels
  Bins.of_count(histogram.lowest, histogram.highest, count)
}

// Which of `count` equal shares of these levels has the middle one of those that equal `level`.
pub spec fn share_of(levels: [u16], count: Int, level: u16) -> Int {
  opaque

  if levels.size == 0 { return 0 }
  count * (2 * levels.count(each => each < level) + levels.count_of(level)) / (2 * levels.size)
}

// Each bin has about as many of the image's unmasked pixels, and starts at a level that's among
// them. A level is never split, so there may be fewer than `count` bins.
pub fn Bins.fit_equal_shares(image: Image, count: Int) -> Bins fails BinsError {
  spec levels = unmasked_levels(image)

  claim succeeds == (levels.size > 0 and count >= 1)
  claim if fails {
    (fails :no_unmasked_pixels and levels.size == 0) or (fails :count_below_one and count < 1)
  }

  claim if succeeds { are_extremes(result.low, result.high, levels) }
  claim if succeeds {
    every first in result.first_levels { levels.count_of(first) > 0 }
  }

  claim if succeeds {
    every a: u16 {
      every b: u16 {
        if levels.count_of(a) > 0 and levels.count_of(b) > 0 {
          (result.bin_of(a) == result.bin_of(b))
            == (share_of(levels, count, a) == share_of(levels, count, b))
        }
      }
    }
  }

  histogram = Histogram.of(image) else fail BinsError.no_unmasked_pixels
  if count < 1 { fail BinsError.count_below_one }

  var first_levels = List<u16>(), below = 0, last_share: i128 = -1
  for level, pixels in histogram.counts {
    invariant below == levels.count(each => each < level)
    invariant start_shares(first_levels, levels, count, level)
    invariant last_share
      == if first_levels.last() is some(last) { share_of(levels, count, last) } else { -1 }

    proof level_is_passed(first_levels, levels, count, u16(level))
    if pixels == 0 { continue }

    // A level goes to the share that its middle pixel is in.
    share = i128(count) * (2 * below + pixels) / (2 * histogram.total)
    if share != last_share { first_levels.push(u16(level)) }
    last_share = share
    below += pixels
  }

  Bins.of_first_levels(first_levels, histogram.highest)
}
