import texture { Image, Offset, Options, TooManyPairs }
import ./model { Scene, random_scene }

fn expect_fresh_counts(scene: Scene) {
  var visits = 0
  texture.scan(scene.image(), scene.options, (x, y, counts) => {
    var fresh = Map<(u16, u16), Int>(), listed = List<((u16, u16), Int)>()
    for (first, second) in scene.counted_pairs_at(x, y) {
      is_swapped = scene.options.order is :symmetric and first > second
      fresh.increment(if is_swapped { (second, first) } else { (first, second) })
    }

    counts.each((first, second, count) => listed.push(((first, second), count)))
    expect listed.size == fresh.size and Map.of_pairs(listed) == fresh
    expect fresh.all((pair, count) => counts.count(pair.0, pair.1) == count)
    expect counts.total() == fresh.values().sum()
    expect counts.texture() == scene.texture_at(x, y)
    visits += 1
  })

  expect visits == scene.width * scene.height
}

test "the counts at every position equal a fresh count" (seed: u32) {
  expect_fresh_counts(random_scene(seed, 12, 12))
}

test "with bins, the counts equal a fresh count of the pairs of bins" (seed: u32, is_tall: Bool) {
  scene = if is_tall { random_scene(seed, 4, 40) } else { random_scene(seed, 12, 12) }
  expect_fresh_counts(scene.with_random_bins(seed))
}

test "the counts stay right down a tall image" (seed: u32) {
  expect_fresh_counts(random_scene(seed, 4, 60))
}

test "the counts are right under every mask of a small image" {
  pixels: List<u16> = [5, 5, 9, 9, 5, 0]
  offsets: List<Offset> = [Offset { dx: 1, dy: 0 }, Offset { dx: -1, dy: 1 }]
  options = Options { window_width: each(2, 3), window_height: 2, offsets }
  for bits in 0..64 {
    mask = List.filled_by(6, i => ((bits >> i) & 1) == 1)
    expect_fresh_counts(Scene { width: 3, height: 2, pixels, mask, options })
  }
}

test "the largest window and the longest offsets are cut down to the image" {
  far = Int.max_value() / 2
  options = Options {
    window_width: Int.max_value(),
    window_height: Int.max_value(),
    offsets: [Offset { dx: 1, dy: 1 }, Offset { dx: far, dy: 0 }, Offset { dx: 0, dy: -far }],
  }

  expect_fresh_counts(Scene { ..random_scene(each(1, 2, 3), 6, 6), options })
}

test "the window snakes" {
  var path = List<(Int, Int)>()
  pixels = List.filled(6, u16(0))
  texture.scan(Image.new(pixels, 2, 3), Options {}, (x, y, _) => path.push((x, y)))
  expect path == [(0, 0), (1, 0), (1, 1), (0, 1), (0, 2), (1, 2)]
}

data Found { x: Int, y: Int }

test "a scan stops at its closure's first failure" {
  pixels = List.filled(6, u16(0))
  image = Image.new(pixels, 2, 3)
  expect texture.scan(image, Options {}, (x, y, _) => if y > 0 {
    fail Found { x, y }
  }) fails Found { x: 1, y: 1 }
}

test "an image with no pixels has no windows, however long it is" {
  (width, height) = each((0, 0), (0, Int.max_value()), (Int.max_value(), 0))
  var visits = 0
  texture.scan(Image.new([], width, height), Options {}, (_, _, _) => { visits += 1 })
  expect visits == 0
}

test "bad options and oversized windows are refused" {
  pixels = List.filled(256 * 256, u16(0))
  image = Image.new(pixels, 256, 256)
  expect texture.scan(image, Options { offsets: [] }, (_, _, _) => {}) fails :no_offsets

  offsets = List.filled((1 << 30) / (255 * 256) + 1, Offset { dx: 1, dy: 0 })
  options = Options { window_width: 256, window_height: 256, offsets }
  expect texture.scan(image, options, (_, _, _) => {}) fails TooManyPairs {}
}

test "a failure while a window's counts are listed stops both the listing and the scan" {
  pixels: List<u16> = [0, 10, 30, 60]
  var visits = 0, calls = 0
  expect texture.scan(Image.new(pixels, 4, 1), Options {}, (x, y, counts) => {
    visits += 1
    counts.each((_, _, _) => {
      calls += 1
      if calls == 2 { fail Found { x, y } }
    })
  }) fails Found { x: 0, y: 0 }

  expect visits == 1 and calls == 2
}
