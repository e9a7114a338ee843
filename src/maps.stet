// Measures every window of an image, in bands of rows that run on separate cores.
import parallel
import ./axis { Span }
import ./bands { measure_band }
import ./binning { binned }
import ./counts { Texture, texture_is_right }
import ./fresh { fresh_pairs }
import ./image { Image, Length }
import ./measured { Items, band_is_added, writing_spoils_nothing }
import ./method { Method, choose }
import ./options { Options, OptionsError }
import ./shape { Shape }
import ./snake { Plan, TooManyPairs, comes_before, has_too_many_pairs }
import ./tally
import ./turning { are_turned, turned }
import ./window { Window }

// Each map has an item for every pixel, row by row, which describes the window around that pixel.
// A window with no valid pairs has 0 in `pairs`, and NaN in the other two maps.
pub data Maps {
  width: Length,
  height: Length,
  contrast: List<F64>,
  uniformity: List<F64>,
  pairs: List<u32>,
}

// Whether the maps have the measures of a fresh count at every position.
pub spec fn Maps.are_fresh(self, image: Image, options: Options) -> Bool {
  items = Items { top: 0, contrast: @contrast, uniformity: @uniformity, pairs: @pairs }
  @width == image.width
    and @height == image.height
    and items.has_size(image.pixels.size)
    and items.are_fresh_in(image, options, 0, image.width, 0, image.height)
}

// Returns the measures of the window around a pixel, or none if it has no valid pairs.
pub fn Maps.at(self, x: Int, y: Int) -> Texture? {
  require 0 <= x < @width, 0 <= y < @height

  spec index = y * @width + x

  claim (result is none) == (@pairs[index] == 0)
  claim if result is some(texture) {
    texture.pairs == @pairs[index]
      and identical(texture.contrast, @contrast[index])
      and identical(texture.uniformity, @uniformity[index])
  }

  at = y * @width + x
  if @pairs[at] == 0 { return none }
  Texture { contrast: @contrast[at], uniformity: @uniformity[at], pairs: @pairs[at] }
}

pub fn measure(image: Image, options: Options) -> Maps {
  claim if succeeds { result.are_fresh(image, options) }

  shape = Shape.of(image)
  match choose(shape, options) {
    :upright(method) => measure_in_bands(image, options, method, method.band_rows(shape))
    :turned(side_options, method) =>
      measure_turned(image, proof_only(options), side_options, method)
  }
}

// Turns the image on its side, measures that, and turns the maps back.
fn measure_turned(
  image: Image,
  options: ProofOnly<Options>,
  side_options: Options,
  method: Method,
) -> Maps {
  proved require are_turned(side_options, options)
  proved require method.is_for(Shape.of(image).turned(), side_options)
  claim result.are_fresh(image, options)

  (width, height) = (image.width, image.height)
  pixels = turned(image.pixels, width, height, 0)
  mask = image.mask.map(flags => turned(flags, width, height, false))
  side_image = image.on_its_side(pixels, mask)
  side = measure_in_bands(side_image, side_options, method, method.band_rows(Shape.of(side_image)))
  contrast = turned(side.contrast, height, width, 0.0)
  uniformity = turned(side.uniformity, height, width, 0.0)
  pairs = turned(side.pairs, height, width, 0)
  proof turning.maps_are_turned_back(
    Items { top: 0, contrast: side.contrast, uniformity: side.uniformity, pairs: side.pairs },
    side_image,
    side_options,
    Items { top: 0, contrast, uniformity, pairs },
    image,
    options,
  )

  Maps { width, height, contrast, uniformity, pairs }
}

// The sums are exact integers, so the maps don't depend on where the bands begin.
fn measure_in_bands(image: Image, options: Options, method: Method, band_rows: Int) -> Maps {
  require band_rows > 0
  proved require method.is_for(Shape.of(image), options)
  claim result.are_fresh(image, options)

  size = image.pixels.size
  var contrast = List.filled(size, 0.0), uniformity = List.filled(size, 0.0)
  var pairs = List.filled(size, u32(0))
  band_size = band_rows * image.width
  bands = if size == 0 { 0 } else { size.ceil_div(band_size) }
  parallel.each_index(bands, band => {
    invariant Items { top: 0, contrast, uniformity, pairs }.are_fresh_above(
      image,
      options,
      min(band * band_rows, image.height),
    )

    spec before = Items { top: 0, contrast, uniformity, pairs }
    edit band_contrast = contrast.chunk_up_to(band, band_size)
    edit band_uniformity = uniformity.chunk_up_to(band, band_size)
    edit band_pairs = pairs.chunk_up_to(band, band_size)
    rows = Span { start: band * band_rows, end: min((band + 1) * band_rows, image.height) }
    match method {
      :strips(window) => measure_band(
        image,
        options,
        window,
        rows,
        edit band_contrast,
        edit band_uniformity,
        edit band_pairs,
      )
      :one_window(plan) => snake_band(
        image,
        options,
        plan,
        rows,
        edit band_contrast,
        edit band_uniformity,
        edit band_pairs,
      )
    }

    spec part = Items {
      top: rows.start,
      contrast: band_contrast,
      uniformity: band_uniformity,
      pairs: band_pairs,
    }

    spec after = Items { top: 0, contrast, uniformity, pairs }
    proof band_is_added(before, part, after, image, options, rows.end)
  })

  prove if image.width > 0 { bands * band_rows >= image.height }
  Maps { width: image.width, height: image.height, contrast, uniformity, pairs }
}

// Measures a band with one window. The three slices are the maps' items for its rows.
fn snake_band(
  image: Image,
  options: Options,
  plan: Plan,
  rows: Span,
  edit contrast: [F64],
  edit uniformity: [F64],
  edit pairs: [u32],
) {
  proved require plan.is_for(Shape.of(image), options) and rows.start <= rows.end
  proved require contrast.size == pairs.size and uniformity.size == pairs.size
  claim Items { top: rows.start, contrast, uniformity, pairs }.are_fresh_above(
    image, options, rows.end,
  )

  claim terminates

  plan.snake(image, options, rows, (x, y, counts) => {
    invariant every row in rows.start..rows.end {
      every column in 0..image.width {
        if comes_before(rows, column, row, x, y) {
          Items { top: rows.start, contrast, uniformity, pairs }.are_fresh(
            image, options, column, row,
          )
        }
      }
    }

    spec before = Items { top: rows.start, contrast, uniformity, pairs }
    at = (y - rows.start) * image.width + x
    texture = counts.texture() else Texture { contrast: F64.nan(), uniformity: F64.nan(), pairs: 0 }
    contrast[at] = texture.contrast
    uniformity[at] = texture.uniformity
    pairs[at] = u32(texture.pairs)

    spec after = Items { top: rows.start, contrast, uniformity, pairs }
    prove after.are_fresh(image, options, x, y) by {
      snake.counts_are_fresh(plan, counts, image, options, x, y)
      found = fresh_pairs(image, options, x, y)
      texture_is_right(counts, found, options)
      tally.just_empty_windows_are_marked(found, options.order)
    }

    proof writing_spoils_nothing(before, after, image, options, x, x + 1, y)
  })
}
