// Measures with tall, narrow windows in the built program, and checks the maps and the time.
import random
import texture { Bins, Image, Maps, Offset, Options, Texture }

const side = 4096
const full_height = Options { window_width: 7, window_height: 8191 }

// It takes under a second alone, but the other scripts run at the same time.
const time_limit = 10s

data TooSlow { ms: Int }
data WrongStripes {}
data Mismatch { x: Int, y: Int }

fn measure_in_time(pixels: [u16]) -> Maps {
  start = Clock.monotonic()
  maps = texture.measure(Image.new(pixels, side, side), full_height)

  // This is printed so that the compiler can't put the work off until the clock has been read.
  Console.print("{maps.contrast[0]}")
  taken = Clock.monotonic() - start
  if taken > time_limit { fail TooSlow { ms: taken.ms() } }
  maps
}

fn streaks_are_found_in_seconds() {
  maps = measure_in_time(List.filled_by(side * side, at => u16(10 * (at % 2))))
  is_right = maps.contrast.all(value => value == 100.0)
    and maps.uniformity.all(value => value == 0.5)
    and maps.pairs[2048 * side + 2048] == 24_576
    and maps.pairs[0] == 12_288
  if not is_right { fail WrongStripes {} }

  var rng = random.new(1)
  _ = measure_in_time(List.filled_by(side * side, _ => u16(rng.below(65_536))))
}

const width = 300
const height = 700
const offsets: List<Offset> = [Offset { dx: 1, dy: 0 }, Offset { dx: -1, dy: 2 }]

// Counts one window of 6 by 400 from nothing, in directed order, with bins of width 256 from 1000.
fn fresh_texture(pixels: [u16], is_valid: [Bool], center_x: Int, center_y: Int) -> Texture? {
  (left, right) = (max(center_x - 2, 0), min(center_x + 3, width - 1))
  (top, bottom) = (max(center_y - 199, 0), min(center_y + 200, height - 1))
  var cells = List.filled(256 * 256, u16(0)), pairs = 0, differences = 0, squares = 0
  for offset in offsets {
    for y in top..=bottom - offset.dy {
      for x in max(left, left - offset.dx)..=min(right, right - offset.dx) {
        (first, second) = (y * width + x, (y + offset.dy) * width + x + offset.dx)
        if not (is_valid[first] and is_valid[second]) { continue }
        edit cell = cells[Int(pixels[first] - 1000) / 256 * 256 + (pixels[second] - 1000) / 256]
        squares += 2 * cell + 1
        cell += 1
        pairs += 1
        differences += (Int(pixels[first]) - pixels[second]).pow(2)
      }
    }
  }

  if pairs == 0 { return none }
  Texture {
    contrast: F64(differences) / F64(pairs),
    uniformity: F64(squares) / F64(pairs * pairs),
    pairs,
  }
}

// The noise grows from left to right. The mask has specks, and a patch that hides whole windows.
fn maps_equal_a_fresh_count() {
  var rng = random.new(2)
  pixels = List.filled_by(width * height, at => u16(rng.below(1200 + at % width * 215)))
  mask = List.filled_by(pixels.size, at => {
    (100 <= at % width < 110 and at / width < 450) or rng.chance(0.05)
  })

  is_valid = List.filled_by(pixels.size, at => not mask[at] and 1000 <= pixels[at] <= 60_000)
  maps = texture.measure(Image.new(pixels, width, height, mask), Options {
    window_width: 6,
    window_height: 400,
    offsets,
    order: :directed,
    bins: Bins.of_width(1000, 60_000, 256),
    outside: :left_out,
  })

  for y in 0..height {
    for x in 0..width {
      if maps.at(x, y) != fresh_texture(pixels, is_valid, x, y) { fail Mismatch { x, y } }
    }
  }
}

fn main() {
  streaks_are_found_in_seconds()
  maps_equal_a_fresh_count()
}
