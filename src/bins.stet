// Groups a range of gray levels into unbroken runs, which are numbered from 0.
import ./histogram { Histogram, level_count }
import ./image { Image }

pub type Bins {
  // The range, which includes both of these.
  pub readonly low: u16,
  pub readonly high: u16,

  // A bin ends just before the next one's first level, and the last ends at `high`.
  pub readonly first_levels: List<u16>,

  // What `bin_of` returns for each sixteen-bit level.
  numbers: List<u16>,
} where numbers.size == level_count

Bins is Equal

pub Bins is Shown {
  fn text(self) -> LogLine { "{@first_levels.size} bins from {@low} to {@high}" }
}

// What's written when a caller saves options that have bins, in any format.
pub data SavedBins { first_levels: List<u16>, high: u16 }

pub Bins is StandIn {
  rejection = "must have first levels that rise, and don't go past high"

  fn stand_in(self) -> SavedBins { SavedBins { first_levels: @first_levels, high: @high } }

  fn from_stand_in(take saved: SavedBins) -> Bins? {
    Bins.of_first_levels(saved.first_levels, saved.high) catch _ { return none }
  }
}

pub type BinsError =
  | low_above_high
  | width_below_one
  | count_below_one
  | no_first_levels
  | first_levels_not_rising
  | first_level_past_high
  | no_unmasked_pixels

pub BinsError is Shown {
  fn text(self) -> Text {
    match self {
      :low_above_high => "the range's low level is above its high level"
      :width_below_one => "the bins' width has to be at least 1"
      :count_below_one => "the number of bins has to be at least 1"
      :no_first_levels => "the list of first levels is empty"
      :first_levels_not_rising => "each first level has to be above the one before it"
      :first_level_past_high => "a first level is above the range's high level"
      :no_unmasked_pixels => "bins can't be fitted to an image that has no unmasked pixel"
    }
  }
}

// Returns the number of a level's bin. For a level outside the range, that's the nearer end bin.
pub fn Bins.bin_of(self, level: u16) -> u16 { @numbers[level] }

// Masks each of the levels that's outside the range.
internal simd fn Bins.mask_outside(self, levels: [u16], edit is_masked: [Bool]) {
  require is_masked.size == levels.size

  (low, high) = (@low, @high)
  for at in 0..levels.size {
    is_masked[at] = is_masked[at] | (levels[at] < low) | (levels[at] > high)
  }
}

// Each bin has `width` levels, except that the last may be short.
pub fn Bins.of_width(low: u16, high: u16, width: Int) -> Bins fails BinsError {
  if low > high { fail BinsError.low_above_high }
  if width < 1 { fail BinsError.width_below_one }

  count = Int(high - low) / width + 1
  Bins.of_first_levels(List.filled_by(count, bin => u16(low + bin * width)), high)
}

// The bins' widths differ by at most one. If `count` exceeds the levels, each level is one bin.
pub fn Bins.of_count(low: u16, high: u16, count: Int) -> Bins fails BinsError {
  if low > high { fail BinsError.low_above_high }
  if count < 1 { fail BinsError.count_below_one }

  levels = Int(high - low) + 1
  used = min(count, levels)
  Bins.of_first_levels(List.filled_by(used, bin => u16(low + (bin * levels).ceil_div(used))), high)
}

// The range is from the first of these levels to `high`.
pub fn Bins.of_first_levels(first_levels: [u16], high: u16) -> Bins fails BinsError {
  low = first_levels.first() else fail BinsError.no_first_levels
  for bin in 1..first_levels.size {
    if first_levels[bin] <= first_levels[bin - 1] { fail BinsError.first_levels_not_rising }
  }

  last = first_levels.size - 1
  if first_levels[last] > high { fail BinsError.first_level_past_high }

  var numbers = List<u16>()
  for bin in 0..last { numbers.grow_to(first_levels[bin + 1], u16(bin)) }
  numbers.grow_to(level_count, u16(last))
  Bins { low, high, first_levels, numbers }
}

// The same as `of_count`, from the image's lowest unmasked level to its highest.
pub fn Bins.fit_evenly(image: Image, count: Int) -> Bins fails BinsError {
  histogram = Histogram.of(image) else fail BinsError.no_unmasked_pixels
  Bins.of_count(histogram.lowest, histogram.highest, count)
}

// Each bin has about as many of the image's unmasked pixels, and starts at a level that's among
// them. A level is never split, so there may be fewer than `count` bins.
pub fn Bins.fit_equal_shares(image: Image, count: Int) -> Bins fails BinsError {
  histogram = Histogram.of(image) else fail BinsError.no_unmasked_pixels
  if count < 1 { fail BinsError.count_below_one }

  var first_levels = List<u16>(), below = 0, last_share: i128 = -1
  for level, pixels in histogram.counts {
    if pixels == 0 { continue }

    // A level goes to the share that its middle pixel is in.
    share = i128(count) * (2 * below + pixels) / (2 * histogram.total)
    if share != last_share { first_levels.push(u16(level)) }
    last_share = share
    below += pixels
  }

  Bins.of_first_levels(first_levels, histogram.highest)
}
