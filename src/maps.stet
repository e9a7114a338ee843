// What `measure` returns: the measures of the window around each pixel.
import ./image { Image, Length }
import ./options { Options }
import ./spec/measured { is_fresh_at }

// The measures of a window that has at least one valid pair. Each is the float that's nearest to
// its exact fraction.
pub data Texture {
  // The mean squared difference between a pair's levels. It's 0 where the image is flat.
  contrast: F64,

  // The sum of the squared shares of the table's cells, or angular second moment. It's 1 where the
  // image is flat, and nears 0 where every pair is different.
  uniformity: F64,

  // How many valid pairs were measured.
  pairs: Int,
}

// Each map has an item for every pixel, row by row, which describes the window around that pixel.
// A window with no valid pairs has 0 in `pairs`, and NaN in the other two maps.
pub data Maps {
  width: Length,
  height: Length,
  contrast: List<F64>,
  uniformity: List<F64>,
  pairs: List<u32>,
}

// Whether the maps have the measures of a fresh count at every position.
pub spec fn Maps.are_fresh(self, image: Image, options: Options) -> Bool {
  size = image.pixels.size
  (@width, @height) == (image.width, image.height)
    and (@contrast.size, @uniformity.size, @pairs.size) == (size, size, size)
    and every y in 0..image.height {
      every x in 0..image.width { is_fresh_at(self, image, options, x, y) }
    }
}

// Returns the measures of the window around a pixel, or none if it has no valid pairs.
pub fn Maps.at(self, x: Int, y: Int) -> Texture? {
  require 0 <= x < @width, 0 <= y < @height

  spec index = y * @width + x

  claim (result is none) == (@pairs[index] == 0)
  claim if result is some(texture) {
    texture.pairs == @pairs[index]
      and identical(texture.contrast, @contrast[index])
      and identical(texture.uniformity, @uniformity[index])
  }

  at = y * @width + x
  if @pairs[at] == 0 { return none }
  Texture { contrast: @contrast[at], uniformity: @uniformity[at], pairs: @pairs[at] }
}
