// Compares the maps, which strips of windows make on all cores, with a scan's one window. It runs
// in the built program, so that it has the vector code, and images that span several patches.
import random
import texture { Bins, Offset, Options }
import ../tests/model { Scene }

data Mismatch { scene: Int, x: Int, y: Int }

// The grain changes from one region to the next, so that one image needs each kind of table.
fn patchwork_scene(edit rng: random.Rng) -> Scene {
  (width, height) = (rng.between(20, 600), rng.between(20, 600))
  grains =
    List.filled_by(4, _ => [0.0, 0.4, 1.0, 2.0, 4.0, 15.0, 100.0, 300.0, 9000.0][rng.below(9)])
  (base, spacing) = ([0, 30_000, 65_400][rng.below(3)], [1, 1, 1, 16, 257][rng.below(5)])
  (across, down) = (rng.float() * rng.float() * 4.0, rng.float() * rng.float() * -4.0)
  (dust, surround) = ([0.0, 0.01, 0.4][rng.below(3)], [0, 0, 70][rng.below(3)])

  var pixels = List<u16>(), mask = List<Bool>()
  for y in 0..height {
    for x in 0..width {
      grain = grains[2 * (2 * y / height) + 2 * x / width]
      level =
        (across * F64(x) + down * F64(y) + grain * rng.normal()).to_int() else panic("it's small")
      pixels.push(u16.wrap(base + spacing * level))
      mask.push(x < surround or rng.chance(dust))
    }
  }

  Scene { width, height, pixels, mask, options: larger_options(edit rng) }
}

// These windows go up to 70 by 70, far past those of the model's small scenes.
fn larger_options(edit rng: random.Rng) -> Options {
  longest = [8, 33, 70][rng.below(3)]
  (window_width, window_height) = (rng.between(2, longest), rng.between(2, longest))
  var offsets = List<Offset>()
  for _ in 0..rng.between(1, 5) {
    reach = [1, longest][rng.below(2)]
    dx = rng.between(-min(reach, window_width - 1), min(reach, window_width - 1))
    dy = rng.between(-min(reach, window_height - 1), min(reach, window_height - 1))
    offsets.push(if (dx, dy) == (0, 0) { Offset { dx: 1, dy: 0 } } else { Offset { dx, dy } })
  }

  order: texture.Order = if rng.chance(0.5) { :symmetric } else { :directed }
  Options { window_width, window_height, offsets, order }
}

// The range is between two of the scene's levels, so that some are outside it.
fn with_even_bins(scene: Scene, edit rng: random.Rng) -> Scene {
  ends = List.filled_by(2, _ => scene.pixels[rng.below(scene.pixels.size)]).sorted()
  bins = Bins.of_count(ends[0], ends[1], [1, 2, 8, 64, 5000][rng.below(5)])
  outside: texture.Outside = if rng.chance(0.5) { :nearer_bin } else { :left_out }
  Scene { ..scene, options: Options { ..scene.options, bins, outside } }
}

// These have the highest counts and sums, in about the largest windows that strips take.
fn extreme_scenes() -> List<Scene> {
  (width, height) = (301, 280)
  flat = List.filled(width * height, u16(65_535))
  checkered = List.filled_by(width * height, at => u16(65_535 * (at % 2)))
  speckled = List.filled_by(width * height, at => if at % 5000 == 0 { u16(60_000) } else { 0 })
  right = Offset { dx: 1, dy: 0 }
  all_options: List<Options> = [
    Options { window_width: 225, window_height: 127 },
    Options { window_width: 97, window_height: 255 },
    Options { window_width: 256, window_height: 63, offsets: [Offset { dx: -255, dy: 62 }, right] },
    Options { window_width: 219, window_height: 31, offsets: List.filled(4, right) },
  ]

  mask = List.filled(width * height, false)
  all_options.flat_map(options => {
    [copy flat, copy checkered, copy speckled].map(pixels => Scene {
      width,
      height,
      pixels,
      mask,
      options,
    })
  })
}

// These drift so slowly that the direct table has only a few slots, and none to spare.
fn terraced_scenes() -> List<Scene> {
  (width, height) = (64, 200)
  mask = List.filled(width * height, false)
  var scenes = List<Scene>()
  for (window_height, terrace) in [(100, 50), (33, 16), (70, 9), (20, 7)] {
    for rise in [1, -1] {
      pixels = List.filled_by(mask.size, at => u16(1000 + rise * (at / width).ceil_div(terrace)))
      scenes.push(Scene { width, height, pixels, mask, options: Options { window_height } })
    }
  }

  scenes
}

fn compare(scene: Scene, number: Int) {
  image = scene.image()
  maps = texture.measure(image, scene.options)
  texture.scan(image, scene.options, (x, y, counts) => {
    at = y * scene.width + x
    is_marked = maps.contrast[at].is_nan() and maps.uniformity[at].is_nan()
    if counts.texture() != maps.at(x, y) or is_marked != (counts.total() == 0) {
      fail Mismatch { scene: number, x, y }
    }
  })
}

fn main() {
  var rng = random.new(1)
  for number in 0..120 { compare(patchwork_scene(edit rng), number) }
  for number, scene in extreme_scenes() + terraced_scenes() { compare(scene, -1 - number) }
  for number in 120..150 {
    compare(with_even_bins(patchwork_scene(edit rng), edit rng), number)
  }

  // One bin has the highest counts together with the highest contrast, in a checkered scene.
  for number, scene in extreme_scenes().filter(each => each.pixels[0] == 0 and each.pixels[1] > 0) {
    bins = Bins.of_count(0, 65_535, 1)
    compare(Scene { ..scene, options: Options { ..scene.options, bins } }, 150 + number)
  }
}
