import texture { Image, Offset, Options, Texture }
import ./model { Scene, random_scene }

// The example in Haralick, Shanmugam and Dinstein, "Textural Features for Image Classification"
// (1973). The default window around any of its pixels covers it all.
const haralick: List<u16> = [0, 0, 1, 1, 0, 0, 1, 1, 0, 2, 2, 2, 2, 2, 3, 3]

// The sums are taken by hand from the paper's four tables.
test "Haralick's example" {
  (dx, dy, total, differences, squares) =
    each((1, 0, 24, 14, 84), (0, 1, 24, 24, 80), (1, 1, 18, 32, 38), (1, -1, 18, 8, 48))

  maps = texture.measure(Image.new(haralick, 4, 4), Options { offsets: [Offset { dx, dy }] })
  expect maps.at(each(0, 3), each(0, 3)) == Texture {
    contrast: F64(differences) / F64(total),
    uniformity: F64(squares) / F64(total * total),
    pairs: total / 2,
  }
}

test "black beside white has the greatest contrast" {
  pixels = List.filled_by(81, i => u16(65_535 * (i % 2)))
  maps = texture.measure(Image.new(pixels, 9, 9))
  expect maps.at(4, 4) == Texture { contrast: 65_535.0 * 65_535.0, uniformity: 0.5, pairs: 42 }
}

test "a window with no valid pairs is marked, and a flat one isn't" {
  pixels = List.filled(5, u16(700))
  mask: List<Bool> = [false, true, false, false, true]
  maps = texture.measure(Image.new(pixels, 5, 1, mask), Options { window_width: 3 })
  expect maps.pairs == [0, 0, 1, 1, 0]
  expect maps.contrast.map(it => it.is_nan()) == [true, true, false, false, true]
  expect maps.uniformity.map(it => it.is_nan()) == [true, true, false, false, true]
  expect maps.at(1, 0) is none
  expect maps.at(2, 0) == Texture { contrast: 0.0, uniformity: 1.0, pairs: 1 }
}

test "what lies under the mask changes nothing" (seed: u32, hidden: u16) {
  scene = random_scene(seed, 12, 12)
  mask = scene.mask else List.filled_by(scene.pixels.size, i => i % 5 == 0)
  pixels = List.filled_by(mask.size, i => if mask[i] { hidden +% u16(i) } else { scene.pixels[i] })
  before = texture.measure(Scene { ..scene, mask }.image(), scene.options)
  after = texture.measure(Scene { ..scene, mask, pixels }.image(), scene.options)
  for y in 0..scene.height {
    for x in 0..scene.width { expect after.at(x, y) == before.at(x, y) }
  }
}

test "a measure is never outside its possible range" (seed: u32) {
  scene = random_scene(seed, 12, 12)
  maps = texture.measure(scene.image(), scene.options)
  for at, pairs in maps.pairs {
    if pairs == 0 { continue }
    expect 0.0 <= maps.contrast[at] <= 65_535.0 * 65_535.0
    expect 0.5 / F64(pairs) <= maps.uniformity[at] <= 1.0
  }
}

test "an image with no pixels has empty maps" {
  (width, height) = each((0, 0), (0, Int.max_value()), (Int.max_value(), 0))
  maps = texture.measure(Image.new([], width, height))
  expect maps.width == width and maps.height == height and maps.pairs.is_empty()
}

test "bad options are refused" {
  expect texture.measure(Image.new(haralick, 4, 4), Options {
    window_width: 1,
  }) fails :offset_outside_window(Offset { dx: 1, dy: 0 })
}

test "a refusal says what's wrong" {
  expect "{texture.ImageError.wrong_mask_size}" == "the mask doesn't have one entry for each pixel"
  expect "{texture.TooManyPairs {}}" == "a window would hold more than 1,073,741,824 pairs"

  too_long = texture.OptionsError.offset_outside_window(Offset { dx: -7, dy: 2 })
  expect "{too_long}" == "no pair with the offset (-7, 2) fits in the window"
}

test "offsets are counted together, and one that's listed twice is counted twice" {
  pixels: List<u16> = [0, 10, 30, 30]
  image = Image.new(pixels, 2, 2)
  (right, down) = (Offset { dx: 1, dy: 0 }, Offset { dx: 0, dy: 1 })
  (x, y) = (each(0, 1), each(0, 1))
  expect texture.measure(image, Options { offsets: [right, down] }).at(x, y)
    == Texture { contrast: 350.0, uniformity: 5.0 / 32.0, pairs: 4 }

  repeated = Options { offsets: [right, right, down] }
  expect texture.measure(image, repeated).at(x, y)
    == Texture { contrast: 250.0, uniformity: 7.0 / 36.0, pairs: 6 }

  var found = List<Int>()
  texture.scan(image, repeated, (_, _, counts) => found.push(counts.count(0, 10)))
  expect found == [2, 2, 2, 2]
}

test "a masked pixel's own window is measured, from the pairs around it" {
  pixels: List<u16> = [0, 10, 999, 20, 40]
  mask: List<Bool> = [false, false, true, false, false]
  options = Options { window_width: 5, window_height: 1 }
  maps = texture.measure(Image.new(pixels, 5, 1, mask), options)
  expect maps.pairs == [1, 1, 2, 1, 1]
  expect maps.contrast == [100.0, 100.0, 250.0, 400.0, 400.0]
  expect maps.at(2, 0) == Texture { contrast: 250.0, uniformity: 1.0 / 4.0, pairs: 2 }
}

test "an offset that's longer than the image has no pairs, and isn't refused" {
  pixels: List<u16> = [1, 2, 3, 4]
  image = Image.new(pixels, 4, 1)
  (right, down) = (Offset { dx: 1, dy: 0 }, Offset { dx: 0, dy: 1 })
  empty = texture.measure(image, Options { offsets: [down] })
  picture = texture.draw(empty, :contrast)
  expect picture.scale == texture.Scale { low: 0.0, high: 0.0 }
  expect picture.shades == [255, 255, 255, 255]

  maps = texture.measure(image, Options { offsets: [down, right] })
  for x in 0..4 {
    expect empty.at(x, 0) is none and picture.is_marked[x]
    expect maps.at(x, 0) == Texture { contrast: 1.0, uniformity: 1.0 / 6.0, pairs: 3 }
  }
}

// Each pixel's level is its y.
fn ramp() -> List<u16> { List.filled_by(500 * 500, at => u16(at / 500)) }

test "a tall window of even size is cut off at the borders, and keeps its offset's direction" {
  pixels = ramp()
  maps = texture.measure(Image.new(pixels, 500, 500), Options {
    window_width: 4,
    window_height: 400,
    offsets: [Offset { dx: 0, dy: 1 }],
    order: :directed,
  })

  expect maps.contrast.all(value => value == 1.0)
  expect maps.at(0, 0) == Texture { contrast: 1.0, uniformity: 1.0 / 200.0, pairs: 600 }
  expect maps.at(250, 250) == Texture { contrast: 1.0, uniformity: 1.0 / 399.0, pairs: 1596 }
  expect maps.at(499, 499) == Texture { contrast: 1.0, uniformity: 1.0 / 199.0, pairs: 398 }
}

test "a tall window's refusal names the offset as the caller gave it" {
  pixels = ramp()
  options = Options { window_width: 7, window_height: 301, offsets: [Offset { dx: 7, dy: 0 }] }
  var reason = ""
  _ = texture.measure(Image.new(pixels, 500, 500), options) catch e { reason = "{e}" }
  expect reason == "no pair with the offset (7, 0) fits in the window"
}

test "too many pairs are refused even under a mask, but a bad offset is reported first" {
  (pixels, mask) = (List.filled(256 * 256, u16(0)), List.filled(256 * 256, true))
  image = Image.new(pixels, 256, 256, mask)
  offsets = List.filled(16_449, Offset { dx: 1, dy: 0 })
  var options = Options { window_width: 256, window_height: 256, offsets }
  expect texture.measure(image, options) fails texture.TooManyPairs {}

  options.offsets.push(Offset { dx: 0, dy: 0 })
  expect texture.measure(image, options) fails :zero_offset
}
