// Measures a scan of a real size in the built program, where the bands run on separate cores.
import random
import texture { Bins, Image, Offset, Options }
import ./support/recount { fresh_texture }
import ../tests/model { Scene }

const width = 4096
const height = 3001
const offsets: List<Offset> = [Offset { dx: 1, dy: 0 }, Offset { dx: -1, dy: 2 }]

data Mismatch { x: Int, y: Int }

// One unbroken snake has to agree with the bands everywhere, and with a fresh count in places.
fn compare(image: Image, options: Options, by_hand: Scene, counted: [u16]) {
  maps = texture.measure(image, options)
  texture.scan(image, options, (x, y, counts) => {
    if counts.texture() != maps.at(x, y) { fail Mismatch { x, y } }

    is_sampled = (y * width + x) % 499 == 0 or y == height - 1
    if is_sampled and maps.at(x, y) != fresh_texture(by_hand, counted, x, y) {
      fail Mismatch { x, y }
    }
  })
}

fn main() {
  // The noise grows from none at the left to all sixteen bits at the right. The mask has specks,
  // and squares that are larger than the window.
  var rng = random.new(1), pixels = List<u16>(), mask = List<Bool>()
  for y in 0..height {
    for x in 0..width {
      pixels.push(u16(rng.below(1 << (17 * x / width))))
      mask.push((x % 200 < 30 and y % 200 < 30) or rng.below(50) == 0)
    }
  }

  image = Image.new(pixels, width, height, mask)
  options = Options { window_width: 15, window_height: 15, offsets }
  plain = Scene { width, height, pixels, mask, options }
  compare(image, options, plain, pixels)

  // With bins, the fresh count gets pixels that are binned and left out by hand.
  binned = Options { ..options, bins: Bins.of_width(1, 40_000, 20), outside: :left_out }
  numbers = pixels.map(level => u16(max(Int(level) - 1, 0) / 20))
  left_out = List.filled_by(mask.size, at => mask[at] or not 1 <= pixels[at] <= 40_000)
  compare(image, binned, Scene { ..plain, mask: left_out }, numbers)
}
