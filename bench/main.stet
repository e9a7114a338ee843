// Times the maps of a 4096 by 4096 scan. The amount of noise sets how many different pairs a window
// has, from one to nearly all of them.
import random
import texture { Image, Options }

const side = 4096

fn noisy_pixels(levels: Int) -> List<u16> {
  var rng = random.new(1), pixels = List<u16>()
  for _ in 0..side * side { pixels.push(u16(20_000 + rng.below(levels))) }
  pixels
}

fn main() {
  for levels in [1, 12, 4000] {
    pixels = noisy_pixels(levels)
    image = Image.new(pixels, side, side)
    for window in [3, 7, 15, 31, 101] {
      start = Clock.monotonic()
      maps = texture.measure(image, Options { window_width: window, window_height: window })
      elapsed = Clock.monotonic() - start

      middle = maps.at(side / 2, side / 2) else panic("an unmasked window has pairs")
      Console.print("{levels} levels, window {window}: {elapsed.ms()} ms, {middle.uniformity}")
    }
  }
}
