// Draws the contrast of two scans on one scale. The scans are made up, so start by replacing
// `made_up_maps` with your own, and `show` with code that writes the shades to a file.
import random
import texture { GrayPicture, Image, Maps, Options, Scale }

const width = 60
const height = 4

// The noise grows from none at the left to `grain` levels at the right.
fn made_up_maps(grain: Int) -> Maps {
  var rng = random.new(grain)
  pixels = List.filled_by(width * height, at => {
    u16(30_000 + rng.below(1 + grain * (at % width) / width))
  })

  texture.measure(Image.new(pixels, width, height), Options { window_width: 15 })
}

// Prints a character for each pixel, from . for black to @ for white.
fn show(title: Str, picture: GrayPicture) {
  (low, high) = (picture.scale.low.to_fixed(0), picture.scale.high.to_fixed(0))
  Console.print("{title}, from . for {low} to @ for {high}")
  for y in 0..picture.height {
    var line = ""
    for at in y * picture.width..(y + 1) * picture.width {
      line.push(if picture.is_marked[at] { ' ' } else { ".:-=+*#@"[picture.shades[at] / 32] })
    }

    Console.print(line)
  }
}

fn main() {
  (fine, coarse) = (made_up_maps(300), made_up_maps(600))

  // Each of these has its own scale, so they'd look alike. One that covers both tells them apart.
  (one, other) = (texture.draw(fine, :contrast).scale, texture.draw(coarse, :contrast).scale)
  scale = Scale { low: min(one.low, other.low), high: max(one.high, other.high) }
  show("Fine grain", texture.draw(fine, :contrast, scale))
  show("Coarse grain", texture.draw(coarse, :contrast, scale))
}
