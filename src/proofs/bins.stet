// Why the first levels that each way works out give the bins of its formula.
part of bins

// Whether a level is in a bin, when the end bins have no outer limits.
spec fn goes_into(first_levels: [u16], level: Int, bin: Int) -> Bool {
  0 <= bin < first_levels.size
    and (bin == 0 or first_levels[bin] <= level)
    and (bin == first_levels.size - 1 or level < first_levels[bin + 1])
}

spec fn are_numbers(numbers: [u16], first_levels: [u16]) -> Bool {
  opaque

  every level in 0..numbers.size { goes_into(first_levels, level, numbers[level]) }
}

proof fn counts_are_even(first_levels: [u16], low: u16, high: u16) {
  spec levels = high - low + 1
  spec count = first_levels.size

  require 1 <= count <= levels
  require every bin in 0..count { first_levels[bin] == low + (bin * levels).ceil_div(count) }

  claim are_first_levels(first_levels, high)
  claim every level in Int(low)..high + 1 {
    every bin in 0..count {
      if goes_into(first_levels, level, bin) { bin == (level - low) * count / levels }
    }
  }
}

// Whether these are the lowest level of each share, among the levels that are below `end`.
spec fn start_shares(first_levels: [u16], levels: [u16], count: Int, end: Int) -> Bool {
  rises(first_levels)
    and (every first in first_levels { first < end and levels.count_of(first) > 0 })
    and (every later in 0..first_levels.size {
      every earlier in 0..later {
        share_of(levels, count, first_levels[earlier])
          < share_of(levels, count, first_levels[later])
      }
    })
    and every level: u16 {
      if level < end and levels.count_of(level) > 0 {
        first_levels.size > 0 and first_levels[0] <= level and every bin in 0..first_levels.size {
          if goes_into(first_levels, level, bin) {
            share_of(levels, count, level) == share_of(levels, count, first_levels[bin])
          }
        }
      }
    }
}

proof fn level_is_passed(first_levels: [u16], levels: [u16], count: Int, level: u16) {
  require count >= 1, start_shares(first_levels, levels, count, level)

  spec is_new = levels.count_of(level) > 0
    and not (first_levels.last() is some(last)
      and share_of(levels, count, last) == share_of(levels, count, level))

  claim share_of(levels, count, level) >= 0
  claim levels.count(each => each < level + 1)
    == levels.count(each => each < level) + levels.count_of(level)
  claim if is_new {
    start_shares(first_levels + [level], levels, count, level + 1)
  }

  claim if not is_new { start_shares(first_levels, levels, count, level + 1) }

  if first_levels.last() is some(last) { shares_rise(levels, count, last, level) }
}

proof fn shares_rise(levels: [u16], count: Int, lower: u16, higher: u16) {
  require count >= 1, lower < higher

  claim share_of(levels, count, lower) <= share_of(levels, count, higher)
}
