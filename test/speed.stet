// Checks that a call isn't far slower than another way to get the same answer. Only ratios of times
// are compared, and with room to spare, so a slow or busy machine passes too.
import random
import texture { Image, Offset, Options }

const four_neighbors: List<Offset> = [
  Offset { dx: 1, dy: 0 },
  Offset { dx: 1, dy: 1 },
  Offset { dx: 0, dy: 1 },
  Offset { dx: -1, dy: 1 },
]

data TooSlow { call: Text, ms: Int, allowed_ms: Int }
data AnswersDiffer { call: Text }

// The other scripts run at the same time, and may hold up any one try.
const tries = 5

// Fails unless `work` gives the same answer as `baseline`, in at most `ratio` times as long.
fn expect_to_keep_up<E>(
  call: Str,
  ratio: Int,
  work: fn() -> Int fails E,
  baseline: fn() -> Int fails E,
) {
  for tried in 1..=tries {
    start = Clock.monotonic()
    expected = baseline()
    middle = Clock.monotonic()
    if work() != expected { fail AnswersDiffer { call } }

    (taken, allowed) = (Clock.monotonic() - middle, (middle - start) * ratio)
    if taken <= allowed { return }
    if tried == tries {
      fail TooSlow { call, ms: taken.ms(), allowed_ms: allowed.ms() }
    }
  }
}

fn noise(size: Size, levels: Int) -> List<u16> {
  var rng = random.new(1)
  List.filled_by(size, _ => u16(rng.below(levels)))
}

fn pairs_by_measure(image: Image, options: Options) -> Int {
  texture.measure(image, options).pairs.sum(pairs => Int(pairs))
}

// This keeps each window's measures, as `measure` has to.
fn pairs_by_scan(image: Image, options: Options) -> Int {
  var textures = List<texture.Texture?>()
  texture.scan(image, options, (_, _, counts) => textures.push(counts.texture()))
  textures.sum(here => here?.pairs else 0)
}

fn main() {
  pixels = noise(1500 * 1500, 4000)
  image = Image.new(pixels, 1500, 1500)
  options = Options { window_width: 9999, window_height: 9999, offsets: four_neighbors }
  expect_to_keep_up(
    "measure",
    3,
    () => pairs_by_measure(image, options),
    () => pairs_by_scan(image, options),
  )
}
