// Follows the maps while they're being filled in. This is only for proofs, and is never built.
//
// A finished set of maps is always a `Maps`. A core gets its band as three slices, since a record
// can't hold a slice that may be edited, and `BandMaps` lets a proof speak of those three together.
import ../image { Image }
import ../maps { Maps }
import ../options { Options }
import ../spec/fresh { fresh_pairs }
import ../spec/measured { are_measures }

// The items of the three maps, for some whole rows of the image from `top` down.
pub spec data BandMaps { top: Int, contrast: List<F64>, uniformity: List<F64>, pairs: List<u32> }

pub spec fn BandMaps.new(top: Int, contrast: [F64], uniformity: [F64], pairs: [u32]) -> BandMaps {
  BandMaps { top, contrast, uniformity, pairs }
}

pub spec fn BandMaps.has_size(self, size: Int) -> Bool {
  @contrast.size == size and @uniformity.size == size and @pairs.size == size
}

// Whether the items for (x, y) are those of a fresh count of the window around it.
pub spec fn BandMaps.are_fresh(self, image: Image, options: Options, x: Int, y: Int) -> Bool {
  opaque

  at = (y - @top) * image.width + x
  0 <= x < image.width
    and 0 <= at < @pairs.size
    and @has_size(@pairs.size)
    and are_measures(
      @contrast[at],
      @uniformity[at],
      @pairs[at],
      fresh_pairs(image, options, x, y),
      options,
    )
}

// The same, for a rectangle of positions.
pub spec fn BandMaps.are_fresh_in(
  self,
  image: Image,
  options: Options,
  left: Int,
  right: Int,
  top: Int,
  bottom: Int,
) -> Bool {
  every y in top..bottom {
    every x in left..right { @are_fresh(image, options, x, y) }
  }
}

// The same, for all the rows that are above `bottom`.
pub spec fn BandMaps.are_fresh_above(self, image: Image, options: Options, bottom: Int) -> Bool {
  @are_fresh_in(image, options, 0, image.width, @top, bottom)
}

pub spec fn BandMaps.agree_at(self, other: BandMaps, at: Int) -> Bool {
  if not (0 <= at < @pairs.size and @has_size(@pairs.size) and other.has_size(@pairs.size)) {
    return false
  }

  @pairs[at] == other.pairs[at]
    and identical(@contrast[at], other.contrast[at])
    and identical(@uniformity[at], other.uniformity[at])
}

// Writing fresh items to a part of row y leaves every fresh position so.
pub proof fn writing_spoils_nothing(
  before: BandMaps,
  after: BandMaps,
  image: Image,
  options: Options,
  left: Int,
  right: Int,
  y: Int,
) {
  spec start = (y - after.top) * image.width

  require 0 <= left <= right <= image.width, after.top == before.top
  require every x in left..right { after.are_fresh(image, options, x, y) }
  require every at in 0..before.pairs.size {
    start + left <= at < start + right or before.agree_at(after, at)
  }

  claim every row: Int {
    every x in 0..image.width {
      if before.are_fresh(image, options, x, row) { after.are_fresh(image, options, x, row) }
    }
  }
}

// A band's items are a part of the whole maps'.
pub proof fn band_is_added(
  before: BandMaps,
  band: BandMaps,
  after: BandMaps,
  image: Image,
  options: Options,
  bottom: Int,
) {
  spec start = band.top * image.width
  spec end = start + band.pairs.size

  require before.top == 0, after.top == 0, band.top >= 0, end <= after.pairs.size
  require after.has_size(after.pairs.size), before.has_size(after.pairs.size)
  require band.has_size(band.pairs.size)
  require before.are_fresh_in(image, options, 0, image.width, 0, band.top)
  require band.are_fresh_in(image, options, 0, image.width, band.top, bottom)
  require every at in 0..start { before.agree_at(after, at) }
  require identical(after.contrast[start..end], band.contrast)
  require identical(after.uniformity[start..end], band.uniformity)
  require after.pairs[start..end] == band.pairs

  claim after.are_fresh_in(image, options, 0, image.width, 0, bottom)
}

// A band that covers the image is the finished maps.
pub proof fn maps_are_finished(maps: Maps, image: Image, options: Options) {
  spec whole = BandMaps(0, maps.contrast, maps.uniformity, maps.pairs)

  require (maps.width, maps.height) == (image.width, image.height)
  require whole.has_size(image.pixels.size), whole.are_fresh_above(image, options, image.height)

  claim maps.are_fresh(image, options)
}
