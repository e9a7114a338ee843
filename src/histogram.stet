// Counts an image's unmasked pixels by their level, so that bins can be fitted to them.
import ./image { Image }

pub const level_count = 65_536

// `counts` has an item for each sixteen-bit level. The other fields are their sum, and the first
// and last levels that occur.
pub data Histogram { counts: List<Int>, total: Int, lowest: u16, highest: u16 }

// Returns none if the image has no unmasked pixel.
pub fn Histogram.of(image: Image) -> Histogram? {
  var counts = List.filled(level_count, 0)
  for at, level in image.pixels {
    if not (image.mask is some(mask) and mask[at]) { counts[level] += 1 }
  }

  lowest = try counts.find_where(count => count > 0)
  highest = try counts.find_last_where(count => count > 0)
  Histogram { total: counts.sum(), lowest: u16(lowest), highest: u16(highest), counts }
}
