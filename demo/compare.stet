// Compares the grain of two scans, with one set of bins for both. The scans are made up, so start
// by replacing `made_up_scan` with your own pixels. Keep the bins' width near your grain's standard
// deviation, since much wider bins measure brightness.
import random
import texture { Bins, Image, Options }

const side = 64

// `grain` is the noise's standard deviation, in gray levels.
fn made_up_scan(grain: Int) -> List<u16> {
  var rng = random.new(grain)
  List.filled_by(side * side, _ => {
    u16((30_000.0 + F64(grain) * rng.normal()).to_int_clamped(0, 65_535))
  })
}

fn describe(image: Image, options: Options) -> Text {
  middle = texture.measure(image, options).at(side / 2, side / 2) else return "no valid pairs"
  "contrast {middle.contrast.to_fixed(0)}, uniformity {middle.uniformity.to_fixed(4)}"
}

fn main() {
  plain = Options { window_width: 15, window_height: 15 }
  binned = Options { ..plain, bins: Bins.of_width(0, 65_535, 256) }
  for grain in [300, 450] {
    pixels = made_up_scan(grain)
    image = Image.new(pixels, side, side)
    Console.print("grain {grain}, without bins: {describe(image, plain)}")
    Console.print("grain {grain}, with bins:    {describe(image, binned)}")
  }
}
