// Says what the maps should hold. This is only for claims, and is never built.
import ./binning { binned }
import ./floats { float_of_is_exact }
import ./fresh { fresh_pairs }
import ./image { Image }
import ./options { Options, Order }
import ./tally { Pair, contrast_of, uniformity_of }

pub spec fn is_contrast(contrast: F64, pairs: [Pair]) -> Bool {
  identical(contrast, contrast_of(pairs)) or not float_of_is_exact()
}

// Whether these are the measures of a window that has these pairs, without bins.
pub spec fn are_measures(
  contrast: F64,
  uniformity: F64,
  count: u32,
  pairs: [Pair],
  order: Order,
) -> Bool {
  count == pairs.size
    and identical(uniformity, uniformity_of(pairs, order))
    and is_contrast(contrast, pairs)
}

// The items of the three maps, for some whole rows of the image from `top` down.
pub spec data Items { top: Int, contrast: List<F64>, uniformity: List<F64>, pairs: List<u32> }

pub spec fn Items.has_size(self, size: Int) -> Bool {
  @contrast.size == size and @uniformity.size == size and @pairs.size == size
}

// Whether the items at an index are the measures of these pairs. Bins only change uniformity.
pub spec fn Items.measure(self, at: Int, pairs: [Pair], options: Options) -> Bool {
  0 <= at < @pairs.size
    and @has_size(@pairs.size)
    and @pairs[at] == pairs.size
    and identical(@uniformity[at], uniformity_of(binned(pairs, options), options.order))
    and is_contrast(@contrast[at], pairs)
}

// Whether the items for (x, y) are those of a fresh count of the window around it.
pub spec fn Items.are_fresh(self, image: Image, options: Options, x: Int, y: Int) -> Bool {
  opaque

  0 <= x < image.width
    and @measure((y - @top) * image.width + x, fresh_pairs(image, options, x, y), options)
}

// The same, for a rectangle of positions.
pub spec fn Items.are_fresh_in(
  self,
  image: Image,
  options: Options,
  left: Int,
  right: Int,
  top: Int,
  bottom: Int,
) -> Bool {
  every y in top..bottom {
    every x in left..right { @are_fresh(image, options, x, y) }
  }
}

// The same, for all the rows that are above `bottom`.
pub spec fn Items.are_fresh_above(self, image: Image, options: Options, bottom: Int) -> Bool {
  @are_fresh_in(image, options, 0, image.width, @top, bottom)
}

pub spec fn Items.agree_at(self, other: Items, at: Int) -> Bool {
  if not (0 <= at < @pairs.size and @has_size(@pairs.size) and other.has_size(@pairs.size)) {
    return false
  }

  @pairs[at] == other.pairs[at]
    and identical(@contrast[at], other.contrast[at])
    and identical(@uniformity[at], other.uniformity[at])
}

// Writing fresh items to a part of row y leaves every fresh position so.
pub proof fn writing_spoils_nothing(
  before: Items,
  after: Items,
  image: Image,
  options: Options,
  left: Int,
  right: Int,
  y: Int,
) {
  spec start = (y - after.top) * image.width

  require 0 <= left <= right <= image.width, after.top == before.top
  require every x in left..right { after.are_fresh(image, options, x, y) }
  require every at in 0..before.pairs.size {
    start + left <= at < start + right or before.agree_at(after, at)
  }

  claim every row: Int {
    every x in 0..image.width {
      if before.are_fresh(image, options, x, row) { after.are_fresh(image, options, x, row) }
    }
  }
}

// A band's items are a part of the whole maps'.
pub proof fn band_is_added(
  before: Items,
  band: Items,
  after: Items,
  image: Image,
  options: Options,
  bottom: Int,
) {
  spec start = band.top * image.width
  spec end = start + band.pairs.size

  require before.top == 0, after.top == 0, band.top >= 0, end <= after.pairs.size
  require after.has_size(after.pairs.size), before.has_size(after.pairs.size)
  require band.has_size(band.pairs.size)
  require before.are_fresh_in(image, options, 0, image.width, 0, band.top)
  require band.are_fresh_in(image, options, 0, image.width, band.top, bottom)
  require every at in 0..start { before.agree_at(after, at) }
  require identical(after.contrast[start..end], band.contrast)
  require identical(after.uniformity[start..end], band.uniformity)
  require after.pairs[start..end] == band.pairs

  claim after.are_fresh_in(image, options, 0, image.width, 0, bottom)
}
