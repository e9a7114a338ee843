// What README.md says that uniformity can and can't tell about grain.
import random
import texture { Bins, Image, Options, Texture }

const side = 64

fn middle_of(pixels: [u16], bins: Bins) -> Texture {
  options = Options { window_width: 15, window_height: 15, bins }
  maps = texture.measure(Image.new(pixels, side, side), options)
  maps.at(side / 2, side / 2) else panic("nothing is masked")
}

fn wide_bins() -> Bins { Bins.of_width(0, 65_535, 256) }

fn grain_of(deviation: F64, brightness: F64) -> List<u16> {
  var rng = random.new(1)
  List.filled_by(side * side, _ => {
    u16((brightness + deviation * rng.normal()).round().to_int() else panic("it's a level"))
  })
}

test "the weaker grain is less uniform if it straddles two bins, but has the lower contrast" {
  (levels, contrast, uniformity) =
    each(([u16(32_767), 32_768], 1.0, 0.5), ([u16(32_768), 33_023], 65_025.0, 1.0))
  pixels = List.filled_by(side * side, at => levels[at % 2])
  expect middle_of(pixels, wide_bins()) == Texture { contrast, uniformity, pairs: 210 }
}

test "bins that are much wider than the grain measure brightness" {
  expect middle_of(grain_of(4.0, 32_767.5), wide_bins()).uniformity.is_near(0.25, 0.02)
  expect middle_of(grain_of(4.0, 32_896.0), wide_bins()).uniformity == 1.0
}

test "bins that are about as wide as the grain rank it at any brightness" {
  weak = middle_of(grain_of(300.0, 32_768.0 + each(0.0, 64.0, 128.0, 192.0)), wide_bins())
  strong = middle_of(grain_of(450.0, 20_480.0 + each(0.0, 64.0, 128.0, 192.0)), wide_bins())
  expect weak.uniformity > strong.uniformity
}

test "equal shares that are fitted to each scan hide the grain's strength" {
  weak = grain_of(300.0, 30_000.0)
  strong = weak.map(level => u16(30_000 + 10 * (Int(level) - 30_000)))
  found = [weak, strong].map(pixels => {
    middle_of(pixels, Bins.fit_equal_shares(Image.new(pixels, side, side), 8)).uniformity
  })

  expect found[0] == found[1]
}
