// Counts an image's unmasked pixels by their level, so that bins can be fitted to them.
import ./image { Image }

pub const level_count = 65_536

// `counts` has an item for each sixteen-bit level. The other fields are their sum, and the first
// and last levels that occur.
pub data Histogram { counts: List<Int>, total: Int, lowest: u16, highest: u16 }

// The levels of the image's unmasked pixels.
pub spec fn unmasked_levels(image: Image) -> [u16] { unmasked_before(image, image.pixels.size) }

spec fn unmasked_before(image: Image, end: Int) -> [u16] {
  decreases end

  if not 0 < end <= image.pixels.size { return [] }
  is_masked = image.mask is some(mask) and mask[end - 1]
  unmasked_before(image, end - 1) + if is_masked { [] } else { [image.pixels[end - 1]] }
}

// Whether these are the lowest and the highest of some levels.
pub spec fn are_extremes(low: u16, high: u16, levels: [u16]) -> Bool {
  levels.count_of(low) > 0
    and levels.count_of(high) > 0
    and every level: u16 { levels.count_of(level) == 0 or low <= level <= high }
}

// Returns none if the image has no unmasked pixel.
pub fn Histogram.of(image: Image) -> Histogram? {
  spec levels = unmasked_levels(image)

  claim (result is none) == (levels.size == 0)
  claim if result is some(found) {
    found.total == levels.size
      and are_extremes(found.lowest, found.highest, levels)
      and found.counts.size == level_count
      and every level: u16 { found.counts[level] == levels.count_of(level) }
  }

  var counts = List.filled(level_count, 0), total = 0
  for at, level in image.pixels {
    invariant counts.size == level_count and total == unmasked_before(image, at).size
    invariant every each: u16 { counts[each] == unmasked_before(image, at).count_of(each) }

    if image.mask is some(mask) and mask[at] { continue }
    counts[level] += 1
    total += 1
  }

  prove if levels.first() is some(first) { counts[first] > 0 }
  lowest = try counts.find_where(count => count > 0)
  highest = try counts.find_last_where(count => count > 0)
  Histogram { counts, total, lowest: u16(lowest), highest: u16(highest) }
}
