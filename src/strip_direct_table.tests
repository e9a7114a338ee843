import texture { Options }
import ./strip_direct_hash { survey }
import ./strip_patch { max_columns }
import ./strip_samples { Sample, sample_of, whole_sample }
import ../tests/model { Scene, grainy_scene }

// Returns false if a lane overflowed.
fn slides_correctly<C: Count, n>(sample: Sample, is_upward: Bool) -> Bool {
  :fine(hash) = survey(sample.patch, sample.window, 0) else return true
  var table = DirectTable<C, n>.new(sample.window)
  var out = List.filled(max_columns * sample.patch.rows, u32(9999))
  strip = Strip.new(sample.patch, sample.window, 0, is_upward)
  peak = table.slide(sample.patch, strip, hash, edit out)
  expect table.counts[..hash.slots * n].all(count => count.widened() == 0)
  if peak is none { return false }

  for row in 0..sample.patch.rows {
    for x in 0..min(sample.patch.columns, n) {
      expect out[row * max_columns + x] == sample.matches_at(x, row)
    }
  }

  true
}

test "the direct table's matches are a fresh count's, and it leaves every slot free" (
  seed: u32,
  is_upward: Bool,
) {
  sample = sample_of(grainy_scene(seed, 36, 24), seed) else return
  expect slides_correctly<u16, 16>(sample, is_upward)
  expect slides_correctly<u8, 32>(sample, is_upward) or 2 * sample.window.capacity > 254
}

test "a byte that would overflow is noticed" {
  // The window has all of the flat image's pairs. Symmetric ones count twice.
  (pairs, order, fits) = each(
    (127, Order.symmetric, true),
    (128, Order.symmetric, false),
    (254, Order.directed, true),
    (256, Order.directed, false),
  )

  (width, height) = if order is :symmetric { (2, pairs) } else { (3, pairs / 2) }
  options = Options { window_width: 5, window_height: 255, order }
  scene = Scene { width, height, pixels: List.filled(width * height, 7), mask: none, options }
  expect slides_correctly<u8, 32>(whole_sample(scene), false) == fits
}
