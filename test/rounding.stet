// Checks the measures of windows whose sums are too large for a float to hold exactly. Those need
// millions of pairs, so this runs in the built program.
import big
import random
import texture { Image, Measure, Offset, Options, Order, Scale, Texture }

data Uneven { which: Measure, scale: Scale }
data NotNearest { seed: Int, y: Int, found: Texture?, expected: Texture }

// The columns repeat the given levels, so every window has the same true measure.
fn expect_even(side: Int, levels: [u16], options: Options, which: Measure, value: F64) {
  pixels = List.filled_by(side * side, at => levels[at % side % levels.size])
  maps = texture.measure(Image.new(pixels, side, side), options)
  values = if which is :contrast { maps.contrast[..] } else { maps.uniformity[..] }
  picture = texture.draw(maps, which)
  is_even = values.all(each => each == value) and picture.shades.all(shade => shade == 0)
  if not is_even or picture.scale != Scale { low: value, high: value } {
    fail Uneven { which, scale: picture.scale }
  }
}

fn nearest(above: Int, below: Int) -> F64 {
  big.Integer.from_int(above).divide_to_float(big.Integer.from_int(below))
    else panic("it has pairs")
}

// Measures some whole rows from nothing, with the neighbor to the right listed `repeats` times.
fn exact_texture(rows: [u16], width: Int, repeats: Int, order: Order) -> Texture {
  var cells = [0; 16], pairs = 0, differences = 0
  for at in 0..rows.size {
    if at % width == width - 1 { continue }

    (first, second) = (Int(rows[at]), Int(rows[at + 1]))
    cells[first % 4 * 4 + second % 4] += repeats
    if order is :symmetric { cells[second % 4 * 4 + first % 4] += repeats }
    pairs += repeats
    differences += repeats * (first - second).pow(2)
  }

  Texture {
    contrast: nearest(differences, pairs),
    uniformity: nearest(cells.sum(count => count * count), cells.sum().pow(2)),
    pairs,
  }
}

// Noise of a few levels, in a window that covers whole rows and has up to about `most_pairs`.
fn expect_nearest(seed: Int, most_pairs: Int) {
  var rng = random.new(seed)
  (width, height) = (rng.between(300, 600), rng.between(100, 200))
  (repeats, reach) = (most_pairs / (width * height), rng.between(height / 2, height * 3 / 4))
  order: Order = if seed % 2 == 0 { :symmetric } else { :directed }

  // A level's last two bits say which of the four it is.
  levels: List<u16> = [0, 65_535, u16(4 * rng.below(16_384) + 1), u16(4 * rng.below(16_384) + 2)]
  level_count = rng.between(2, 4)
  pixels = List.filled_by(width * height, _ => levels[rng.below(level_count)])
  expected = List.filled_by(height, y => {
    rows = pixels[max(y - reach, 0) * width..min(y + reach + 1, height) * width]
    exact_texture(rows, width, repeats, order)
  })

  image = Image.new(pixels, width, height)
  offsets = List.filled(repeats, Offset { dx: 1, dy: 0 })
  options = Options { window_width: 2 * width, window_height: 2 * reach + 1, offsets, order }
  maps = texture.measure(image, options)
  texture.scan(image, options, (x, y, counts) => {
    for found in [counts.texture(), maps.at(x, y)] {
      if found != expected[y] { fail NotNearest { seed, y, found, expected: expected[y] } }
    }
  })
}

fn main() {
  // Contrast's sum outgrows a float at a few million pairs, and uniformity's at about 100 million.
  for seed, millions in [2, 3, 5, 8, 12, 20, 30, 50, 150, 200] {
    expect_nearest(seed, millions * 1_000_000)
  }

  for window_width in [1501, 4096] {
    options = Options { window_width, window_height: 1501 }
    expect_even(2048, [0, 65_535], options, :contrast, 4_294_836_225.0)
  }

  offsets = List.filled(9, Offset { dx: 1, dy: 0 })
  options = Options { window_width: 8191, window_height: 4001, offsets, order: :directed }
  expect_even(4096, [0, 1, 2], options, :uniformity, 1.0 / 3.0)
}
