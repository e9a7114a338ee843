// Measures local texture in sixteen-bit images, by counting the pairs of neighboring gray levels in
// a sliding window.
//
// There's a window around every pixel, cut off where the image ends. A pair is valid if both of its
// pixels are in the window and neither is masked.

pub module

import ./src/bins as bins_module
import ./src/image as image_module
import ./src/maps
import ./src/measuring
import ./src/options as options_module
import ./src/picture
import ./src/picture_scale
import ./src/shape { Shape }
import ./src/single_counts
import ./src/single_snake { has_too_many_pairs }

pub type Bins = bins_module.Bins
pub type BinsError = bins_module.BinsError
pub type GrayPicture = picture.GrayPicture
pub type Image = image_module.Image
pub type ImageError = image_module.ImageError
pub type Length = image_module.Length
pub type Maps = maps.Maps
pub type Measure = picture.Measure
pub type Offset = options_module.Offset
pub type Options = options_module.Options
pub type OptionsError = options_module.OptionsError
pub type Order = options_module.Order
pub type Outside = options_module.Outside
pub type PairCounts = single_counts.PairCounts
pub type Scale = picture_scale.Scale
pub type ScaleError = picture_scale.ScaleError
pub type Texture = maps.Texture
pub type TooManyPairs = single_snake.TooManyPairs

// Returns maps of the contrast and the uniformity around each pixel. A large image uses all cores.
pub fn measure(image: Image, options: Options = Options {}) -> Maps
    fails OptionsError | TooManyPairs {
  claim (fails OptionsError) == not options.is_valid()
  claim (fails TooManyPairs) == has_too_many_pairs(Shape.of(image), options)

  // At every position, the maps have the measures of a fresh count of that window.
  claim if succeeds { result.are_fresh(image, options) }

  measuring.measure(image, options)
}

// Calls visit with each pixel's x and y, and the counts of the window around it. It goes right
// along the top row, left along the next, and so on, and stops at the first call that fails.
pub fn scan<E>(image: Image, options: Options, visit: fn(Int, Int, PairCounts) fails E)
    fails E | OptionsError | TooManyPairs {
  claim (fails OptionsError) == not options.is_valid()
  claim (fails TooManyPairs) == has_too_many_pairs(Shape.of(image), options)

  single_snake.scan(image, options, visit)
}

// Returns one of the maps as an eight-bit gray picture, from black at the scale's low to white at
// its high. Without a scale, those are the lowest value and the highest among the windows that have
// at least half as many valid pairs as the fullest.
pub fn draw(maps: Maps, which: Measure, scale: Scale? = none) -> GrayPicture fails ScaleError {
  claim if succeeds { result.shows(maps, which) }
  claim if scale is some(given) { succeeds == given.is_valid() }
  claim if scale is none and picture.values_of(maps, which).all(picture.is_measurable) { succeeds }
  claim if succeeds {
    if scale is some(given) {
      identical(result.scale, given)
    } else {
      picture.is_fitted(result.scale, maps, which)
    }
  }

  picture.draw(maps, which, scale)
}
