// Times the maps of a batch of made-up 4096 by 4096 scans, each with three windows and two sets of
// neighbors. Each line ends with a digest of its maps, so that two builds can be compared. An
// argument gives a width of bins to measure with.
import random
import texture { Bins, Image, Offset, Options }
import ../test/support/measuring { digest, four_neighbors }

const side = 4096

// `grain` is the noise's standard deviation, and `shading` is how far the brightness drifts either
// way across the object. Both are in gray levels.
data Specimen { grain: F64, shading: F64 }

data NotAWidth {}

const batch: List<Specimen> = [
  Specimen { grain: 2.0, shading: 300.0 },
  Specimen { grain: 4.0, shading: 4000.0 },
  Specimen { grain: 100.0, shading: 300.0 },
  Specimen { grain: 300.0, shading: 4000.0 },
]

const right: List<Offset> = [Offset { dx: 1, dy: 0 }]

fn scan_pixels(specimen: Specimen, edit rng: random.Rng) -> List<u16> {
  waves = List.filled_by(side, at => (5.0 * F64(at) / F64(side)).sin())
  List.filled_by(side * side, at => {
    shade = specimen.shading * (waves[at % side] + waves[at / side]) / 2.0
    u16((30_000.0 + shade + specimen.grain * rng.normal()).to_int_clamped(0, 65_535))
  })
}

// Masks the surround of an object with rounded corners, and some specks of dust. That's about a
// tenth of the pixels.
fn scan_mask(edit rng: random.Rng) -> List<Bool> {
  var mask = List.filled_by(side * side, at => {
    (at % side - side / 2).pow(4) + (at / side - side / 2).pow(4) > 2030.pow(4)
  })

  for _ in 0..3000 {
    (x, y, radius) = (rng.between(8, side - 9), rng.between(8, side - 9), rng.between(1, 8))
    for dy in -radius..=radius {
      for dx in -radius..=radius {
        if dx * dx + dy * dy <= radius * radius { mask[(y + dy) * side + x + dx] = true }
      }
    }
  }

  mask
}

// Returns the time that the scan's six sets of maps took.
fn time_scan(specimen: Specimen, bins: Bins?) -> Duration {
  var rng = random.new(1), total = 0s
  pixels = scan_pixels(specimen, edit rng)
  mask = scan_mask(edit rng)
  image = Image.new(pixels, side, side, mask)
  for offsets in [right, four_neighbors] {
    for window in [7, 15, 31] {
      options = Options { window_width: window, window_height: window, offsets, bins: copy bins }
      start = Clock.monotonic()
      maps = texture.measure(image, options)
      elapsed = Clock.monotonic() - start

      total += elapsed
      label = "grain {specimen.grain}, offsets {offsets.size}, window {window}"
      Console.print("{label}: {elapsed.ms()} ms, {digest(maps).hex(16)}")
    }
  }

  total
}

fn main() {
  var total = 0s, bins: Bins? = none
  if Env.args() is [width] {
    bins = Bins.of_width(0, 65_535, width.to_int() else fail NotAWidth {})
  }

  for specimen in batch { total += time_scan(specimen, bins) }
  Console.print("the batch: {total.ms()} ms")
}
