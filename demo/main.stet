// Compares the grain of three test patches that are equally bright. The scan is made up, so start
// by replacing `scan_patches` and `mask_dust` with your own pixels and mask.
import random
import texture { Image, Maps, Options }

// The patches lie side by side. A patch's noise is the most that a pixel is off by, in gray levels.
data Patch { name: Str, noise: Int }

const patches: List<Patch> = [
  Patch { name: "polished", noise: 1 },
  Patch { name: "brushed", noise: 4 },
  Patch { name: "sanded", noise: 9 },
]

const patch_side = 96
const width = 3 * patch_side
const height = patch_side

fn scan_patches() -> List<u16> {
  var rng = random.new(1), pixels = List<u16>()
  for at in 0..width * height {
    noise = patches[at % width / patch_side].noise
    pixels.push(u16(30_000 - noise + rng.below(2 * noise + 1)))
  }

  pixels
}

// Leaves out a round speck of dust, which lies across two of the patches.
fn mask_dust() -> List<Bool> {
  List.filled_by(width * height, at => (at % width - 192).pow(2) + (at / width - 48).pow(2) < 900)
}

// Draws a map with a character for every 4 by 8 pixels, which is heavier for a higher value.
fn draw(title: Str, maps: Maps, values: [F64], highest: F64) {
  shades = ".:-=+*#%@"
  Console.print("{title}, from . for 0 to @ for {highest}. It's blank where there are no pairs.")
  for y in 4..maps.height by 8 {
    var line = ""
    for x in 2..maps.width by 4 {
      at = y * maps.width + x
      shade = (values[at] / highest * F64(shades.size)).to_int_clamped(0, shades.size - 1)
      line.push_char(if maps.pairs[at] == 0 { ' ' } else { Char(shades[shade]) })
    }

    Console.print(line)
  }

  Console.print("")
}

fn main() {
  pixels = scan_patches()
  mask = mask_dust()
  image = Image.new(pixels, width, height, mask)
  maps = texture.measure(image, Options { window_width: 15, window_height: 15 })

  draw("Contrast", maps, maps.contrast, 72.0)
  draw("Uniformity", maps, maps.uniformity, 0.12)
  for index, patch in patches {
    summary = match maps.at(index * patch_side + patch_side / 2, height / 2) {
      some(middle) => {
        "contrast {middle.contrast.to_fixed(1)}, uniformity {middle.uniformity.to_fixed(4)}"
      }
      none => "no valid pairs"
    }

    Console.print("{patch.name}: {summary}")
  }
}
