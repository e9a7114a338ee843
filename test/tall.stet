// Measures with tall, narrow windows in the built program, and checks the maps and the time.
import random
import texture { Bins, Image, Maps, Offset, Options }
import ./support/recount { fresh_texture }
import ./support/timing { expect_within, timed }
import ../tests/model { Scene }

const side = 4096
const full_height = Options { window_width: 7, window_height: 8191 }

// It takes under a second alone, but the other scripts run at the same time.
const time_limit = 10s

data WrongStripes {}
data Mismatch { x: Int, y: Int }

fn measure_in_time(pixels: [u16]) -> Maps {
  image = Image.new(pixels, side, side)
  (maps, taken) = timed(() => texture.measure(image, full_height), made => "{made.contrast[0]}")
  expect_within("a window of the full height", taken, time_limit)
  maps
}

fn streaks_are_found_in_seconds() {
  maps = measure_in_time(List.filled_by(side * side, at => u16(10 * (at % 2))))
  is_right = maps.contrast.all(value => value == 100.0)
    and maps.uniformity.all(value => value == 0.5)
    and maps.pairs[2048 * side + 2048] == 24_576
    and maps.pairs[0] == 12_288
  if not is_right { fail WrongStripes {} }

  var rng = random.new(1)
  _ = measure_in_time(List.filled_by(side * side, _ => u16(rng.below(65_536))))
}

const width = 300
const height = 700
const offsets: List<Offset> = [Offset { dx: 1, dy: 0 }, Offset { dx: -1, dy: 2 }]

// The noise grows from left to right. The mask has specks, and a patch that hides whole windows.
fn maps_equal_a_fresh_count() {
  var rng = random.new(2)
  pixels = List.filled_by(width * height, at => u16(rng.below(1200 + at % width * 215)))
  mask = List.filled_by(pixels.size, at => {
    (100 <= at % width < 110 and at / width < 450) or rng.chance(0.05)
  })

  options = Options { window_width: 6, window_height: 400, offsets, order: :directed }
  binned = Options { ..options, bins: Bins.of_width(1000, 60_000, 256), outside: :left_out }
  maps = texture.measure(Image.new(pixels, width, height, mask), binned)

  numbers = pixels.map(level => u16(max(Int(level) - 1000, 0) / 256))
  left_out = List.filled_by(pixels.size, at => mask[at] or not 1000 <= pixels[at] <= 60_000)
  by_hand = Scene { width, height, pixels, mask: left_out, options }
  for y in 0..height {
    for x in 0..width {
      if maps.at(x, y) != fresh_texture(by_hand, numbers, x, y) { fail Mismatch { x, y } }
    }
  }
}

fn main() {
  streaks_are_found_in_seconds()
  maps_equal_a_fresh_count()
}
