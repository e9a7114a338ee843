// Measuring with bins. Making them is tested in bins.tests.
import texture { Bins, Image, Options, Texture }
import ./model { Scene, random_scene }

// Returns the measures of a whole row, which the maps and a scan have to give at every position.
fn whole_row(row: [u16], options: Options, mask: [Bool]? = none) -> Texture? {
  image = Image.new(row, row.size, 1, mask)
  covering = Options { ..options, window_width: 2 * row.size }
  maps = texture.measure(image, covering)
  texture.scan(image, covering, (x, y, counts) => {
    expect counts.texture() == maps.at(0, 0) and maps.at(x, y) == maps.at(0, 0)
  })

  maps.at(0, 0)
}

const spread: List<u16> = [10, 250, 260, 500, 20]
const by_256 = Bins.of_width(0, 65_535, 256) catch e { panic("{e}") }

test "bins change uniformity, and not contrast" {
  plain = Texture { contrast: 86_425.0, uniformity: 1.0 / 8.0, pairs: 4 }
  expect whole_row(spread, Options {}) == plain
  expect whole_row(spread, Options { outside: :left_out }) == plain
  expect whole_row(spread, Options { bins: by_256 }) == Texture { ..plain, uniformity: 1.0 / 4.0 }
}

test "a scan lists and looks up its counts by bin number" {
  order: texture.Order = each(:symmetric, :directed)
  options = Options { window_width: 9, order, bins: by_256 }
  texture.scan(Image.new(spread, 5, 1), options, (_, _, counts) => {
    var listed = List<(u16, u16, Int)>()
    counts.each((first, second, count) => listed.push((first, second, count)))
    match order {
      :symmetric => {
        expect listed.sorted() == [(0, 0, 1), (0, 1, 2), (1, 1, 1)] and counts.count(1, 0) == 2
      }
      :directed => expect listed.sorted() == [(0, 0, 1), (0, 1, 1), (1, 0, 1), (1, 1, 1)]
    }

    expect counts.count(260, 500) == 0 and counts.count(0, 256) == 0
  })
}

const overflowing: List<u16> = [90, 100, 150, 199, 200]

test "a level outside the range goes into an end bin, or is left out" {
  bins = Bins.of_count(100, 199, 2)
  expect whole_row(overflowing, Options { bins })
    == Texture { contrast: 1250.5, uniformity: 11.0 / 32.0, pairs: 4 }
  expect whole_row(overflowing, Options { bins, outside: :left_out })
    == Texture { contrast: 2450.5, uniformity: 3.0 / 8.0, pairs: 2 }
}

test "a window whose pairs are all left out is marked" {
  bins = Bins.of_count(100, 199, 2)
  options = Options { window_width: 3, window_height: 1, bins, outside: :left_out }
  maps = texture.measure(Image.new(overflowing, 5, 1), options)
  expect maps.at(1, 0) == Texture { contrast: 2500.0, uniformity: 1.0 / 2.0, pairs: 1 }
  expect maps.at(2, 0) == Texture { contrast: 2450.5, uniformity: 3.0 / 8.0, pairs: 2 }
  expect maps.at(3, 0) == Texture { contrast: 2401.0, uniformity: 1.0, pairs: 1 }
  for x in [0, 4] {
    expect maps.at(x, 0) is none and maps.contrast[x].is_nan() and maps.uniformity[x].is_nan()
  }
}

test "what lies under the mask changes neither a fit nor its measures" {
  row: List<u16> = [1000, 1003, each(65_535, 0), 1004, 1009]
  mask: List<Bool> = [false, false, true, false, false]
  bins = Bins.fit_evenly(Image.new(row, 5, 1, mask), 2)
  expect whole_row(row, Options { bins }, mask)
    == Texture { contrast: 17.0, uniformity: 3.0 / 8.0, pairs: 2 }
}

fn in_four_shares(row: [u16]) -> Texture? {
  whole_row(row, Options { bins: Bins.fit_equal_shares(Image.new(row, row.size, 1), 4) })
}

test "equal shares give the same uniformity through another tone curve" {
  row = each([u16(5), 900, 7, 40, 6, 41, 60_000, 8], [u16(25), 1000, 27, 300, 26, 400, 1001, 28])
  expect in_four_shares(row) is some(found) and found.pairs == 7 and found.uniformity == 11.0 / 98.0
}

expect in_four_shares([7, 7, 7]) == Texture { contrast: 0.0, uniformity: 1.0, pairs: 2 }

test "contrast and pairs are those without bins, with what's left out masked by hand" (seed: u32) {
  scene = random_scene(seed, 12, 12).with_random_bins(seed)
  bins = scene.options.bins else panic("it was given bins")
  mask = List.filled_by(scene.pixels.size, at => {
    (scene.mask is some(given) and given[at])
      or (scene.options.outside is :left_out and not bins.low <= scene.pixels[at] <= bins.high)
  })

  masked = Scene { ..scene, mask }
  maps = texture.measure(scene.image(), scene.options)
  by_hand = texture.measure(masked.image(), Options { ..scene.options, outside: :nearer_bin })
  plain = texture.measure(masked.image(), Options { ..scene.options, bins: none })
  for y in 0..scene.height {
    for x in 0..scene.width {
      expect maps.at(x, y) == by_hand.at(x, y)
      expect maps.at(x, y)?.contrast == plain.at(x, y)?.contrast
    }
  }

  expect maps.pairs == plain.pairs
}

test "directed pairs of bins go the way of their offset, with or without the outside levels" {
  row: List<u16> = [90, 160, 120, 250]
  (outside, expected, falling) = each(
    (texture.Outside.nearer_bin, Texture { contrast: 7800.0, uniformity: 5.0 / 9.0, pairs: 3 }, 2),
    (texture.Outside.left_out, Texture { contrast: 1600.0, uniformity: 1.0, pairs: 1 }, 0),
  )

  offsets: List<texture.Offset> = [texture.Offset { dx: -1, dy: 0 }]
  options = Options { offsets, order: :directed, bins: Bins.of_count(100, 199, 2), outside }
  image = Image.new(row, 4, 1)
  maps = texture.measure(image, options)
  for x in 0..4 { expect maps.at(x, 0) == expected }

  var found = List<(Int, Int)>()
  texture.scan(image, options, (_, _, counts) => {
    found.push((counts.count(1, 0), counts.count(0, 1)))
  })

  expect found == List.filled(4, (falling, 1))
}
