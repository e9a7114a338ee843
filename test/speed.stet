// Checks that a call isn't far slower than another way to get the same answer. Only ratios of times
// are compared, and with room to spare, so a slow or busy machine passes too.
import random
import texture { Image, Options }

data TooSlow { call: Text, ms: Int, allowed_ms: Int }
data AnswersDiffer { call: Text }

// The other scripts run at the same time, and may hold up any one try.
const tries = 5

// Fails unless `work` gives the same answer as `baseline`, in at most `ratio` times as long.
fn expect_to_keep_up<E>(
  call: Str,
  ratio: Int,
  work: fn() -> Int fails E,
  baseline: fn() -> Int fails E,
) {
  for tried in 1..=tries {
    start = Clock.monotonic()
    expected = baseline()
    middle = Clock.monotonic()
    if work() != expected { fail AnswersDiffer { call } }

    (taken, allowed) = (Clock.monotonic() - middle, (middle - start) * ratio)
    if taken <= allowed { return }
    if tried == tries {
      fail TooSlow { call, ms: taken.ms(), allowed_ms: allowed.ms() }
    }
  }
}

fn noise(size: Size, levels: Int) -> List<u16> {
  var rng = random.new(1)
  List.filled_by(size, _ => u16(rng.below(levels)))
}

fn pairs_by_measure(image: Image, options: Options) -> Int {
  texture.measure(image, options).pairs.sum(pairs => Int(pairs))
}

// This keeps each window's measures, as `measure` has to.
fn pairs_by_scan(image: Image, options: Options) -> Int {
  var textures = List<texture.Texture?>()
  texture.scan(image, options, (_, _, counts) => textures.push(counts.texture()))
  textures.sum(here => here?.pairs else 0)
}

// Sharing the work among the cores mustn't multiply it, whatever the window's shape. A window
// that's much wider than the image moves almost for free, so any work that the cores repeat stands
// out.
fn measure_keeps_up_with_a_scan(width: Size, height: Size) {
  pixels = noise(width * height, 4000)
  image = Image.new(pixels, width, height)
  var windows: List<(Int, Int)> = [(7, 7), (301, 3)]
  for window_width in [2 * width - 4, 9 * width] {
    for window_height in [7, height / 2, 9 * height] { windows.push((window_width, window_height)) }
  }

  for (window_width, window_height) in windows {
    options = Options { window_width, window_height }
    expect_to_keep_up(
      "measure, {window_width} by {window_height} in {width} by {height}",
      3,
      () => pairs_by_measure(image, options),
      () => pairs_by_scan(image, options),
    )
  }
}

fn main() {
  measure_keeps_up_with_a_scan(1500, 1500)
  measure_keeps_up_with_a_scan(300, 7000)
}
