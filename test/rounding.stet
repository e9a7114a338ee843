// Checks the measures of windows whose sums are too large for a float to hold exactly. Those need
// millions of pairs, so this runs in the built program.
import texture { Image, Measure, Offset, Options, Scale }

data Uneven { which: Measure, scale: Scale }

// The columns repeat the given levels, so every window has the same true measure.
fn expect_even(side: Int, levels: [u16], options: Options, which: Measure, value: F64) {
  pixels = List.filled_by(side * side, at => levels[at % side % levels.size])
  maps = texture.measure(Image.new(pixels, side, side), options)
  values = if which is :contrast { maps.contrast[..] } else { maps.uniformity[..] }
  picture = texture.draw(maps, which)
  is_even = values.all(each => each == value) and picture.shades.all(shade => shade == 0)
  if not is_even or picture.scale != Scale { low: value, high: value } {
    fail Uneven { which, scale: picture.scale }
  }
}

fn main() {
  for window_width in [1501, 4096] {
    options = Options { window_width, window_height: 1501 }
    expect_even(2048, [0, 65_535], options, :contrast, 4_294_836_225.0)
  }

  offsets = List.filled(9, Offset { dx: 1, dy: 0 })
  options = Options { window_width: 8191, window_height: 4001, offsets, order: :directed }
  expect_even(4096, [0, 1, 2], options, :uniformity, 1.0 / 3.0)
}
