// Measures a scan of a real size in the built program, where the bands run on separate cores.
import random
import texture { Bins, Image, Offset, Options, Texture }

const width = 4096
const height = 3001
const reach = 7
const offsets: List<Offset> = [Offset { dx: 1, dy: 0 }, Offset { dx: -1, dy: 2 }]

data Mismatch { x: Int, y: Int }

// Counts one window from nothing, with a table that has both orders of each pair. `counted` has
// each pixel's bin, or else its level.
fn fresh_texture(
  pixels: [u16],
  counted: [u16],
  mask: [Bool],
  center_x: Int,
  center_y: Int,
) -> Texture? {
  (left, right) = (max(center_x - reach, 0), min(center_x + reach, width - 1))
  (top, bottom) = (max(center_y - reach, 0), min(center_y + reach, height - 1))
  var cells = Map<(u16, u16), Int>(), pairs = 0, differences = 0
  for y in top..=bottom {
    for x in left..=right {
      for offset in offsets {
        if not (left <= x + offset.dx <= right and top <= y + offset.dy <= bottom) { continue }
        (first, second) = (y * width + x, (y + offset.dy) * width + x + offset.dx)
        if mask[first] or mask[second] { continue }
        cells.increment((counted[first], counted[second]))
        cells.increment((counted[second], counted[first]))
        pairs += 1
        differences += (Int(pixels[first]) - pixels[second]).pow(2)
      }
    }
  }

  if pairs == 0 { return none }
  Texture {
    contrast: F64(differences) / F64(pairs),
    uniformity: F64(cells.values().sum(count => count * count)) / F64(4 * pairs * pairs),
    pairs,
  }
}

// One unbroken snake has to agree with the bands everywhere, and with a fresh count in places.
fn compare(image: Image, options: Options, counted: [u16], mask: [Bool]) {
  maps = texture.measure(image, options)
  texture.scan(image, options, (x, y, counts) => {
    if counts.texture() != maps.at(x, y) { fail Mismatch { x, y } }

    is_sampled = (y * width + x) % 499 == 0 or y == height - 1
    if is_sampled and maps.at(x, y) != fresh_texture(image.pixels, counted, mask, x, y) {
      fail Mismatch { x, y }
    }
  })
}

fn main() {
  // The noise grows from none at the left to all sixteen bits at the right. The mask has specks,
  // and squares that are larger than the window.
  var rng = random.new(1), pixels = List<u16>(), mask = List<Bool>()
  for y in 0..height {
    for x in 0..width {
      pixels.push(u16(rng.below(1 << (17 * x / width))))
      mask.push((x % 200 < 30 and y % 200 < 30) or rng.below(50) == 0)
    }
  }

  image = Image.new(pixels, width, height, mask)
  options = Options { window_width: 2 * reach + 1, window_height: 2 * reach + 1, offsets }
  compare(image, options, pixels, mask)

  // With bins, the fresh count gets pixels that are binned and left out by hand.
  binned = Options { ..options, bins: Bins.of_width(1, 40_000, 20), outside: :left_out }
  numbers = pixels.map(level => u16(max(Int(level) - 1, 0) / 20))
  left_out = List.filled_by(mask.size, at => mask[at] or not 1 <= pixels[at] <= 40_000)
  compare(image, binned, numbers, left_out)
}
