// Checks that a call isn't far slower than another way to get the same answer. Only ratios of times
// are compared, and with room to spare, so a slow or busy machine passes too. test/speed.sh builds
// it and runs it.
import random
import texture { Bins, Image, Maps, Offset, Options }
import ../test/support/measuring { digest, four_neighbors }
import ../test/support/recount { window_span }
import ../test/support/timing { Timing, expect_in_time, timed }

// An image of even noise, and how to measure it.
data Trial { width: Size, height: Size, levels: Int, options: Options }

data AnswersDiffer { trial: Trial }

// Fails unless `work` gives the same answer as `baseline`, in at most `ratio` times as long.
fn expect_to_keep_up<E>(
  trial: Trial,
  ratio: Int,
  work: fn(Image, Options) -> u64 fails E,
  baseline: fn(Image, Options) -> u64 fails E,
) {
  expect_in_time("{trial}", tried => {
    var rng = random.new(tried)
    pixels = List.filled_by(trial.width * trial.height, _ => u16(rng.below(trial.levels)))
    image = Image.new(pixels, trial.width, trial.height)

    (expected, usual) = timed(() => baseline(image, trial.options), number => "{number}")
    (answer, taken) = timed(() => work(image, trial.options), number => "{number}")
    if answer != expected { fail AnswersDiffer { trial } }
    Timing { taken, allowed: usual * ratio }
  })
}

fn pairs_by_measure(image: Image, options: Options) -> u64 {
  texture.measure(image, options).pairs.sum(pairs => u64(pairs))
}

// This keeps each window's measures, as `measure` has to.
fn pairs_by_scan(image: Image, options: Options) -> u64 {
  var textures = List<texture.Texture?>()
  texture.scan(image, options, (_, _, counts) => textures.push(counts.texture()))
  u64(textures.sum(here => here?.pairs else 0))
}

// Sharing the work among the cores mustn't multiply it, whatever the window's shape. A window
// that's much wider than the image moves almost for free, so any work that the cores repeat stands
// out.
fn measure_keeps_up_with_a_scan(width: Size, height: Size) {
  var windows: List<(Int, Int)> = [(7, 7), (301, 3)]
  for window_width in [2 * width - 4, 9 * width] {
    for window_height in [7, height / 2, 9 * height] { windows.push((window_width, window_height)) }
  }

  for (window_width, window_height) in windows {
    options = Options { window_width, window_height }
    expect_to_keep_up(
      Trial { width, height, levels: 4000, options },
      3,
      pairs_by_measure,
      pairs_by_scan,
    )
  }
}

// Adds up each window's highest count, as a caller would for a measure of their own.
fn peaks_by_each(image: Image, options: Options) -> u64 {
  var total = 0
  texture.scan(image, options, (_, _, counts) => {
    var peak = 0
    counts.each((_, _, count) => { peak = max(peak, count) })
    total += peak
  })

  u64(total)
}

const few_levels = 4

// The same, by counting each window from nothing in a table of all the pairs of a few levels. No
// offset may point up.
fn peaks_by_recounting(image: Image, options: Options) -> u64 {
  var total = 0
  for center in 0..image.pixels.size {
    (left, right) = window_span(center % image.width, options.window_width, image.width)
    (top, bottom) = window_span(center / image.width, options.window_height, image.height)
    var counts = [0; few_levels * few_levels]
    for offset in options.offsets {
      for y in top..bottom - offset.dy {
        for x in left + max(-offset.dx, 0)..right - max(offset.dx, 0) {
          first = image.pixels[y * image.width + x]
          second = image.pixels[(y + offset.dy) * image.width + x + offset.dx]
          counts[min(first, second) * few_levels + max(first, second)] += 1
        }
      }
    }

    total += counts.max() else 0
  }

  u64(total)
}

// A window with few different pairs has to be quick to list, however many pairs it has in all.
fn each_keeps_up_with_a_recount() {
  var rng = random.new(1)
  for _ in 0..12 {
    options = Options {
      window_width: rng.between(20, 90),
      window_height: rng.between(20, 90),
      offsets: copy four_neighbors[..rng.between(1, 4)],
    }

    trial = Trial { width: 96, height: 96, levels: rng.between(1, few_levels), options }
    expect_to_keep_up(trial, 2, peaks_by_each, peaks_by_recounting)
  }
}

const bin_width = 256

fn digest_by_bins(image: Image, options: Options) -> u64 {
  maps = texture.measure(image, Options { ..options, bins: Bins.of_width(0, 65_535, bin_width) })
  digest(maps)
}

fn digest_by_measuring_twice(image: Image, options: Options) -> u64 {
  numbers = image.pixels.map(level => level / bin_width)
  binned = texture.measure(Image.new(numbers, image.width, image.height), options)
  digest(Maps { ..binned, contrast: texture.measure(image, options).contrast })
}

// The last window is too large for strips.
fn bins_keep_up_with_measuring_twice() {
  for (side, window) in [(2000, 7), (2000, 31), (400, 151)] {
    options = Options { window_width: window, window_height: window }
    trial = Trial { width: side, height: side, levels: 4000, options }
    expect_to_keep_up(trial, 2, digest_by_bins, digest_by_measuring_twice)
  }
}

fn digest_by_measure(image: Image, options: Options) -> u64 {
  digest(texture.measure(image, options))
}

fn by_columns<T: Plain>(items: [T], width: Int, height: Int) -> List<T> {
  List.filled_by(items.size, at => items[at % height * width + at / height])
}

fn digest_by_turning(image: Image, options: Options) -> u64 {
  (width, height) = (image.width, image.height)
  pixels = by_columns(image.pixels, width, height)
  maps = texture.measure(Image.new(pixels, height, width), Options {
    window_width: options.window_height,
    window_height: options.window_width,
    offsets: options.offsets.map(offset => Offset { dx: offset.dy, dy: offset.dx }),
  })

  digest(Maps {
    width,
    height,
    contrast: by_columns(maps.contrast, height, width),
    uniformity: by_columns(maps.uniformity, height, width),
    pairs: by_columns(maps.pairs, height, width),
  })
}

// A caller never gains much by turning a scan on its side. Some of these windows suit strips one
// way round, and some are longer than the image.
fn measure_keeps_up_with_turning_by_hand() {
  var rng = random.new(1)
  for _ in 0..40 {
    width = [12, 100, 700, 1024, 5000][rng.below(5)]
    (short, long) = (rng.between(2, 16), rng.between(17, [100, 400, 3000, 20_000][rng.below(4)]))
    (window_width, window_height) = if rng.chance(0.75) { (short, long) } else { (long, short) }
    offsets = copy four_neighbors[..rng.between(1, 4)]
    options = Options { window_width, window_height, offsets }
    trial = Trial { width, height: (1 << 20) / width, levels: [12, 4000][rng.below(2)], options }
    expect_to_keep_up(trial, 2, digest_by_measure, digest_by_turning)
  }
}

fn main() {
  measure_keeps_up_with_turning_by_hand()
  bins_keep_up_with_measuring_twice()
  each_keeps_up_with_a_recount()
  measure_keeps_up_with_a_scan(1500, 1500)
  measure_keeps_up_with_a_scan(300, 7000)
}
