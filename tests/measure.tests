import texture { Image, Offset, Options, Texture }
import ./model { Scene, random_scene }

// The example in Haralick, Shanmugam and Dinstein, "Textural Features for Image Classification"
// (1973). The default window around any of its pixels covers it all.
const haralick: List<u16> = [0, 0, 1, 1, 0, 0, 1, 1, 0, 2, 2, 2, 2, 2, 3, 3]

// The sums are taken by hand from the paper's four tables.
test "Haralick's example" {
  (dx, dy, total, differences, squares) =
    each((1, 0, 24, 14, 84), (0, 1, 24, 24, 80), (1, 1, 18, 32, 38), (1, -1, 18, 8, 48))

  maps = texture.measure(Image.new(haralick, 4, 4), Options { offsets: [Offset { dx, dy }] })
  expect maps.at(each(0, 3), each(0, 3)) == Texture {
    contrast: F64(differences) / F64(total),
    uniformity: F64(squares) / F64(total * total),
    pairs: total / 2,
  }
}

test "black beside white has the greatest contrast" {
  pixels = List.filled_by(81, i => u16(65_535 * (i % 2)))
  maps = texture.measure(Image.new(pixels, 9, 9))
  expect maps.at(4, 4) == Texture { contrast: 65_535.0 * 65_535.0, uniformity: 0.5, pairs: 42 }
}

test "a window with no valid pairs is marked, and a flat one isn't" {
  pixels = List.filled(5, u16(700))
  mask: List<Bool> = [false, true, false, false, true]
  maps = texture.measure(Image.new(pixels, 5, 1, mask), Options { window_width: 3 })
  expect maps.pairs == [0, 0, 1, 1, 0]
  expect maps.contrast.map(it => it.is_nan()) == [true, true, false, false, true]
  expect maps.uniformity.map(it => it.is_nan()) == [true, true, false, false, true]
  expect maps.at(1, 0) is none
  expect maps.at(2, 0) == Texture { contrast: 0.0, uniformity: 1.0, pairs: 1 }
}

test "what lies under the mask changes nothing" (seed: u32, hidden: u16) {
  scene = random_scene(seed, 12, 12)
  mask = scene.mask else List.filled_by(scene.pixels.size, i => i % 5 == 0)
  pixels = List.filled_by(mask.size, i => if mask[i] { hidden +% u16(i) } else { scene.pixels[i] })
  before = texture.measure(Scene { ..scene, mask }.image(), scene.options)
  after = texture.measure(Scene { ..scene, mask, pixels }.image(), scene.options)
  for y in 0..scene.height {
    for x in 0..scene.width { expect after.at(x, y) == before.at(x, y) }
  }
}

test "a measure is never outside its possible range" (seed: u32) {
  scene = random_scene(seed, 12, 12)
  maps = texture.measure(scene.image(), scene.options)
  for at, pairs in maps.pairs {
    if pairs == 0 { continue }
    expect 0.0 <= maps.contrast[at] <= 65_535.0 * 65_535.0
    expect 0.5 / F64(pairs) <= maps.uniformity[at] <= 1.0
  }
}

test "an image with no pixels has empty maps" {
  (width, height) = each((0, 0), (0, Int.max_value()), (Int.max_value(), 0))
  maps = texture.measure(Image.new([], width, height))
  expect maps.width == width and maps.height == height and maps.pairs.is_empty()
}

test "bad options are refused" {
  expect texture.measure(Image.new(haralick, 4, 4), Options {
    window_width: 1,
  }) fails :offset_outside_window(Offset { dx: 1, dy: 0 })
}

test "a refusal says what's wrong" {
  expect "{texture.ImageError.wrong_mask_size}" == "the mask doesn't have one entry for each pixel"
  expect "{texture.TooManyPairs {}}" == "a window would hold more than 1,073,741,824 pairs"

  too_long = texture.OptionsError.offset_outside_window(Offset { dx: -7, dy: 2 })
  expect "{too_long}" == "no pair with the offset (-7, 2) fits in the window"
}
