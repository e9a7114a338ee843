// Why the first levels that each way works out give the bins of its formula.
part of bins

// Whether a level is in a bin, when the end bins have no outer limits.
spec fn goes_into(first_levels: [u16], level: Int, bin: Int) -> Bool {
  0 <= bin < first_levels.size
    and (bin == 0 or first_levels[bin] <= level)
    and (bin == first_levels.size - 1 or level < first_levels[bin + 1])
}

spec fn are_numbers(numbers: [u16], first_levels: [u16]) -> Bool {
  opaque

  every level in 0..numbers.size { goes_into(first_levels, level, numbers[level]) }
}

proof fn widths_are_even(first_levels: [u16], low: u16, high: u16, width: Int) {
  require low <= high, width >= 1, first_levels.size == (high - low) / width + 1
  require every bin in 0..first_levels.size { first_levels[bin] == low + bin * width }

  claim are_first_levels(first_levels, high)
  claim every level in Int(low)..high + 1 {
    every bin in 0..first_levels.size {
      if goes_into(first_levels, level, bin) { bin == (level - low) / width }
    }
  }
}

proof fn counts_are_even(first_levels: [u16], low: u16, high: u16) {
  spec levels = high - low + 1
  spec count = first_levels.size

  require 1 <= count <= levels
  require every bin in 0..count { first_levels[bin] == low + (bin * levels).ceil_div(count) }

  claim are_first_levels(first_levels, high)
  claim every level in Int(low)..high + 1 {
    every bin in 0..count {
      if goes_into(first_levels, level, bin) { bin == (level - low) * count / levels }
    }
  }
}
