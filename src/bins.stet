// Groups a range of gray levels into unbroken runs, which are numbered from 0.

pub const level_count = 65_536

pub type Bins {
  // The range, which includes both of these.
  pub readonly low: u16,
  pub readonly high: u16,

  // A bin ends just before the next one's first level, and the last ends at `high`.
  pub readonly first_levels: List<u16>,

  // What `bin_of` returns for each sixteen-bit level.
  numbers: List<u16>,
} where numbers.size == level_count

Bins is Equal

pub type BinsError =
  | low_above_high
  | width_below_one
  | count_below_one
  | no_first_levels
  | first_levels_not_rising
  | first_level_past_high

pub BinsError is Shown {
  fn text(self) -> Text {
    match self {
      :low_above_high => "the range's low level is above its high level"
      :width_below_one => "the bins' width has to be at least 1"
      :count_below_one => "the number of bins has to be at least 1"
      :no_first_levels => "the list of first levels is empty"
      :first_levels_not_rising => "each first level has to be above the one before it"
      :first_level_past_high => "a first level is above the range's high level"
    }
  }
}

// Returns the number of a level's bin. For a level outside the range, that's the nearer end bin.
pub fn Bins.bin_of(self, level: u16) -> u16 { @numbers[level] }

// Each bin has `width` levels, except that the last may be short.
pub fn Bins.of_width(low: u16, high: u16, width: Int) -> Bins fails BinsError {
  if low > high { fail BinsError.low_above_high }
  if width < 1 { fail BinsError.width_below_one }

  count = Int(high - low) / width + 1
  Bins.of_first_levels(List.filled_by(count, bin => u16(low + bin * width)), high)
}

// The bins' widths differ by at most one. If `count` exceeds the levels, each level is one bin.
pub fn Bins.of_count(low: u16, high: u16, count: Int) -> Bins fails BinsError {
  if low > high { fail BinsError.low_above_high }
  if count < 1 { fail BinsError.count_below_one }

  levels = Int(high - low) + 1
  used = min(count, levels)
  Bins.of_first_levels(List.filled_by(used, bin => u16(low + (bin * levels).ceil_div(used))), high)
}

// The range is from the first of these levels to `high`.
pub fn Bins.of_first_levels(first_levels: [u16], high: u16) -> Bins fails BinsError {
  low = first_levels.first() else fail BinsError.no_first_levels
  for bin in 1..first_levels.size {
    if first_levels[bin] <= first_levels[bin - 1] { fail BinsError.first_levels_not_rising }
  }

  last = first_levels.size - 1
  if first_levels[last] > high { fail BinsError.first_level_past_high }

  var numbers = List<u16>()
  for bin in 0..last { numbers.grow_to(first_levels[bin + 1], u16(bin)) }
  numbers.grow_to(level_count, u16(last))
  Bins { low, high, first_levels, numbers }
}
