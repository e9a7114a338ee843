// Drawing maps as pictures. How one value is rounded is tested in src/picture_scale.tests.
import random
import texture { Bins, Image, Maps, Options, Scale }
import ./model { Fraction, exact_shade, grainy_scene, random_scene }

const three_wide = Options { window_width: 3, window_height: 1 }
const zero_to_one = Scale { low: 0.0, high: 1.0 }
const steps: List<u16> = [0, 0, 10, 30, 30]

fn maps_of(row: [u16], mask: [Bool]? = none) -> Maps {
  texture.measure(Image.new(row, row.size, 1, mask), three_wide)
}

test "contrast is drawn on the scale that's given" {
  maps = maps_of(steps)
  expect maps.contrast == [0.0, 50.0, 250.0, 200.0, 0.0]
  (scale, shades) = each(
    (Scale { low: 0.0, high: 100.0 }, [u8(0), 128, 255, 255, 0]),
    (Scale { low: 50.0, high: 300.0 }, [u8(0), 0, 204, 153, 0]),
    (Scale { low: 50.0, high: 50.0 }, [u8(0), 0, 255, 255, 0]),
  )

  picture = texture.draw(maps, :contrast, scale)
  expect picture.shades == shades and picture.scale == scale
  expect picture.width == 5 and picture.height == 1 and not picture.is_marked.has(true)
}

test "uniformity is drawn on the scale that's given" {
  maps = maps_of(steps)
  expect maps.uniformity == [1.0, 3.0 / 8.0, 1.0 / 4.0, 3.0 / 8.0, 1.0]
  expect texture.draw(maps, :uniformity, zero_to_one).shades == [255, 96, 64, 96, 255]
  expect texture.draw(maps_of([7, 7, 7]), :uniformity, zero_to_one).shades == [255, 255, 255]
}

test "a scale that makes no sense is refused, even if there's nothing to draw" {
  maps = if each(true, false) { maps_of(steps) } else { maps_of([]) }
  (scale, reason) = each(
    (Scale { low: 2.0, high: 1.0 }, "the scale's low end is above its high end"),
    (Scale { low: -1.0, high: 1.0 }, "an end of the scale is negative"),
    (Scale { low: 0.0, high: F64.infinity() }, "an end of the scale is infinite"),
    (Scale { low: F64.nan(), high: 1.0 }, "an end of the scale isn't a number"),
    (Scale { low: 0.0, high: F64.nan() }, "an end of the scale isn't a number"),
  )

  _ = texture.draw(maps, :contrast, scale) catch e {
    expect "{e}" == reason
    return
  }

  expect false
}

// The first two windows are smooth, and the last three have no valid pairs.
test "a window with no valid pairs is marked, and drawn unlike a smooth one" {
  maps = maps_of([7, 7, 9, 7, 9], [false, false, true, false, true])
  contrast = texture.draw(maps, :contrast, zero_to_one)
  expect contrast.is_marked == [false, false, true, true, true]
  expect contrast.shades == [0, 0, 255, 255, 255]

  uniformity = texture.draw(maps, :uniformity, zero_to_one)
  expect uniformity.is_marked == contrast.is_marked and uniformity.shades == [255, 255, 0, 0, 0]

  // On these scales, a uniformity of 1 is dark.
  expect texture.draw(maps, :uniformity, Scale { low: 1.0, high: 1.0 }).shades == contrast.shades
  expect texture.draw(maps, :uniformity, Scale { low: 0.0, high: 5.0 }).shades
    == [51, 51, 255, 255, 255]
}

test "in maps that were edited, either mark is enough" {
  var maps = maps_of(steps)
  maps.pairs[0] = 0
  maps.contrast[1] = F64.nan()
  expect texture.draw(maps, :contrast, zero_to_one).is_marked == [true, true, false, false, false]
}

fn expect_fit(maps: Maps, which: texture.Measure, low: F64, high: F64, shades: [u8]) {
  picture = texture.draw(maps, which)
  expect picture.scale == Scale { low, high } and picture.shades == shades
  expect picture.width == maps.width and picture.height == maps.height
  expect texture.draw(maps, which, picture.scale) == picture
}

test "a fitted scale is from the lowest value to the highest" {
  expect_fit(maps_of(steps), :contrast, 0.0, 250.0, [0, 51, 255, 204, 0])
  expect_fit(maps_of(steps), :uniformity, 0.25, 1.0, [255, 43, 0, 43, 255])
}

test "a second scan is drawn on the first one's scale, or on its own" {
  first = texture.draw(maps_of(steps), :contrast)
  maps = maps_of([0, 0, 5, 15, 15])
  expect maps.contrast == [0.0, 12.5, 62.5, 50.0, 0.0]
  expect texture.draw(maps, :contrast, first.scale).shades == [0, 13, 64, 51, 0]
  expect_fit(maps, :contrast, 0.0, 62.5, first.shades)
}

test "the shades go row by row" {
  pixels: List<u16> = [0, 0, 10, 0, 20, 20]
  maps = texture.measure(Image.new(pixels, 3, 2), three_wide)
  expect maps.width == 3 and maps.height == 2
  expect_fit(maps, :contrast, 0.0, 400.0, [0, 32, 64, 255, 128, 0])
}

test "a map that has one value is black on its fitted scale" {
  expect_fit(maps_of([7, 7, 7]), :contrast, 0.0, 0.0, [0, 0, 0])
  expect_fit(maps_of([7, 7, 7]), :uniformity, 1.0, 1.0, [0, 0, 0])
}

test "bins only change the picture of uniformity" {
  options = Options { ..three_wide, bins: Bins.of_width(0, 65_535, 256) }
  maps = texture.measure(Image.new(steps, 5, 1), options)
  expect texture.draw(maps, :contrast) == texture.draw(maps_of(steps), :contrast)
  expect texture.draw(maps, :uniformity, zero_to_one).shades == [255, 255, 255, 255, 255]
}

test "maps with no pixels give an empty picture" {
  (width, height) = each((0, 3), (3, 0), (0, 0))
  maps = texture.measure(Image.new(steps[..0], width, height), three_wide)
  expect maps.width == width and maps.height == height
  expect_fit(maps, each(texture.Measure.all), 0.0, 0.0, [])
}

test "a fit leaves out the windows that have no valid pairs" {
  maps = maps_of([each(0, 65_535), 0, 10, 30], [true, false, false, false])
  expect_fit(maps, :contrast, 100.0, 400.0, [255, 0, 128, 255])
  expect_fit(maps, :uniformity, 0.25, 0.5, [0, 255, 0, 255])
  expect texture.draw(maps, :contrast).is_marked == [true, false, false, false]

  all_masked = maps_of([1, 2], [true, true])
  expect_fit(all_masked, :contrast, 0.0, 0.0, [255, 255])
  expect_fit(all_masked, :uniformity, 0.0, 0.0, [0, 0])
}

test "edited maps can't give a picture whose scale would be refused" {
  var maps = maps_of(steps)
  maps.contrast[0] = F64.infinity()
  expect texture.draw(maps, :contrast) fails :infinite_end
  maps.contrast[0] = -1.0
  expect texture.draw(maps, :contrast) fails :negative_end
  expect texture.draw(maps, :contrast, zero_to_one).shades == [0, 255, 255, 255, 0]
}

test "the shades are those of the exact measures" (seed: u32, is_grainy: Bool, has_bins: Bool) {
  plain = if is_grainy { grainy_scene(seed, 12, 8) } else { random_scene(seed, 12, 8) }
  scene = if has_bins { plain.with_random_bins(seed) } else { plain }
  maps = texture.measure(scene.image(), scene.options)
  (zero, one) = (Fraction { above: 0, below: 1 }, Fraction { above: 1, below: 1 })
  pairs =
    List.filled_by(scene.pixels.size, at => scene.pairs_at(at % scene.width, at / scene.width).size)
  fullest = pairs.max() else 0
  for which in texture.Measure.all {
    exact = List.filled_by(scene.pixels.size, at => {
      scene.fraction_at(at % scene.width, at / scene.width, which)
    })

    var values = List<Fraction>()
    for at, found in exact {
      if found is some(value) and 2 * pairs[at] >= fullest { values.push(value) }
    }

    values.sort_with((a, b) => a.minus(b).above < 0)
    (low, high) = (values.first() else zero, values.last() else zero)

    fitted = texture.draw(maps, which)
    given = texture.draw(maps, which, zero_to_one)
    expect fitted.scale == Scale { low: low.float(), high: high.float() }
    expect texture.draw(maps, which, fitted.scale) == fitted
    expect fitted.is_marked == exact.map(value => value is none)
    for at, found in exact {
      value = found else continue
      expect fitted.shades[at] == exact_shade(value, low, high)
      expect given.shades[at] == exact_shade(value, zero, one)
    }
  }
}

// The last two pixels are cut off from the rest by five masked ones.
fn maps_with_an_island(first: u16, second: u16) -> Maps {
  row: List<u16> = [0, 10, 0, 20, 0, 0, 0, 0, 0, 0, first, second]
  mask = List.filled_by(row.size, at => 5 <= at < 10)
  texture.measure(Image.new(row, row.size, 1, mask), Options { window_width: 5, window_height: 1 })
}

test "a fit leaves out the windows with under half the most pairs, which are still drawn" {
  maps = maps_with_an_island(0, 100)
  expect maps.pairs == [2, 3, 4, 3, 2, 1, 0, 0, 0, 1, 1, 1]
  expect_fit(maps, :contrast, 100.0, 400.0, [
    0, 85, 128, 170, 255, 255, 255, 255, 255, 255, 255, 255,
  ])
  expect texture.draw(maps, :contrast).is_marked == maps.pairs.map(pairs => pairs == 0)
  expect texture.draw(maps, :contrast, Scale { low: 100.0, high: 10_000.0 }).shades
    == [0, 3, 4, 5, 8, 8, 255, 255, 255, 255, 255, 255]
}

test "windows with under half the most pairs set neither end of a fit, for either measure" {
  maps = maps_with_an_island(7, 7)
  expect_fit(maps, :uniformity, 0.25, 0.5, [255, 28, 0, 28, 255, 255, 0, 0, 0, 255, 255, 255])
  expect_fit(maps, :contrast, 100.0, 400.0, [0, 85, 128, 170, 255, 255, 255, 255, 255, 0, 0, 0])
}

test "a border can leave a window too few pairs, and half of three is more than one" {
  row: List<u16> = [0, 10, 0, 20, 80]
  maps = texture.measure(Image.new(row, 5, 1), Options { window_width: 4, window_height: 1 })
  expect maps.pairs == [2, 3, 3, 2, 1]
  expect_fit(maps, :contrast, 100.0, 2000.0, [0, 13, 170, 255, 255])
}

test "in maps that were edited, a marked window isn't the fullest, and a sparse one isn't refused" {
  var maps = maps_of(steps)
  maps.pairs = [1, 0xffff_ffff, 0x8000_0000, 0x7fff_ffff, 0x3fff_ffff]
  maps.contrast = [F64.infinity(), F64.nan(), 20.0, 10.0, -1.0]
  expect_fit(maps, :contrast, 10.0, 20.0, [255, 255, 255, 0, 0])
  expect_fit(maps, :uniformity, 0.25, 0.375, [255, 255, 0, 255, 255])
}

// The mean shades of the lower left and lower right of a 256 by 256 scan, whose halves have grain
// of 300 and 450 levels.
fn shades_of_halves(is_masked: fn(Int, Int) -> Bool, which: texture.Measure) -> List<Int> {
  var rng = random.new(1)
  pixels = List.filled_by(256 * 256, at => {
    grain = if at % 256 < 128 { 300.0 } else { 450.0 }
    u16((30_000.0 + grain * rng.normal()).to_int() else panic("it's a level"))
  })

  mask = List.filled_by(pixels.size, at => is_masked(at % 256, at / 256))
  options = Options { window_width: 15, window_height: 15, bins: Bins.of_width(0, 65_535, 256) }
  shades = texture.draw(texture.measure(Image.new(pixels, 256, 256, mask), options), which).shades
  [50, 140].map(left => {
    var total = 0
    for y in 128..192 {
      for x in left..left + 64 { total += shades[y * 256 + x] }
    }

    total / (64 * 64)
  })
}

test "a masked speck or surround doesn't darken the rest of a picture" {
  which = each(texture.Measure.all)
  (x0, y0, radius, is_speck) = each((40, 40, 12, true), (128, 128, 120, false))
  plain = shades_of_halves((_, _) => false, which)
  masked = shades_of_halves(
    (x, y) => ((x - x0).pow(2) + (y - y0).pow(2) <= radius * radius) == is_speck,
    which,
  )

  for half in 0..2 { expect 4 * masked[half] >= 3 * plain[half] }
}
