// Draws the maps of a 4096 by 4096 scan in the built program, and checks the shades and the time.
import random
import texture { GrayPicture, Image, Maps, Measure }
import ./support/timing { Timing, expect_in_time, timed }

const side = 4096

data WrongPixel { which: Measure, at: Int }
data WrongScale { which: Measure }

// The noise grows from left to right, and the mask has squares that are larger than the window.
fn made_up_maps(seed: Int) -> Maps {
  var rng = random.new(seed)
  pixels = List.filled_by(side * side, at => u16(rng.below(2 + at % side / 64)))
  mask = List.filled_by(side * side, at => at % side % 200 < 30 and at / side % 200 < 30)
  texture.measure(Image.new(pixels, side, side, mask))
}

fn check(picture: GrayPicture, maps: Maps, which: Measure) {
  values = if which is :contrast { maps.contrast[..] } else { maps.uniformity[..] }
  (low, high) = (picture.scale.low, picture.scale.high)
  fullest = maps.pairs.max() else 0
  var lowest = F64.infinity(), highest = 0.0
  for at, value in values {
    if 2 * maps.pairs[at] >= fullest {
      (lowest, highest) = (min(lowest, value), max(highest, value))
    }

    shade = picture.shades[at]
    is_right = if maps.pairs[at] == 0 {
      picture.is_marked[at] and shade == if which is :contrast { 255 } else { 0 }
    } else {
      error = F64(shade) - 255.0 * (value.clamp(low, high) - low) / (high - low)
      not picture.is_marked[at] and -0.5 < error <= 0.500_000_001
    }

    if not is_right { fail WrongPixel { which, at } }
  }

  is_repeated = texture.draw(maps, which, picture.scale) == picture
  if not (low == lowest and high == highest and is_repeated) { fail WrongScale { which } }
}

fn draw_in_time(which: Measure) {
  expect_in_time("drawing {which}", tried => {
    maps = made_up_maps(tried)
    (picture, taken) =
      timed(() => texture.draw(maps, which), drawn => "{drawn.scale}, {drawn.shades.last() else 0}")
    check(picture, maps, which)
    Timing { taken, allowed: 1s }
  })
}

fn main() {
  for which in Measure.all { draw_in_time(which) }
}
