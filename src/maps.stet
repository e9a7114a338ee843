// Measures every window of an image, in bands of rows that run on separate cores.
import parallel
import ./axis { Span }
import ./bands { measure_band, rows_for_strips, strips_cost, strips_suit }
import ./binning { binned }
import ./counts { Texture, texture_is_right }
import ./fresh { fresh_pairs }
import ./image { Image, Length }
import ./measured { Items, band_is_added, writing_spoils_nothing }
import ./options { Options, OptionsError }
import ./shape { Shape }
import ./snake { Plan, TooManyPairs, comes_before, has_too_many_pairs }
import ./tally
import ./turning { turned, turned_options }
import ./window { Window }

// Each band has its own table, and starts by counting a whole window. These keep that cost small,
// and leave enough bands to share among the cores.
const max_bands = 64
const min_band_pixels = 1 << 15

// A single window's band takes at least this many times as long to cover as to start.
const min_cover_ratio = 4

// What it takes to turn an image and its maps, and to write one window's measures, in updates of a
// single window's table.
const turning_setup_cost = 6000
const turning_pixel_cost = 8
const visit_cost = 4

// Strips make about this many updates in the time of one of those.
const strip_speedup = 4

// With fewer bands than this, a usual machine has cores that stay idle.
const usual_cores = 4

// Strips are far quicker, but they can't take every window, and don't pay on a tiny image.
type Method = strips(Window) | one_window(Plan)

// Each map has an item for every pixel, row by row, which describes the window around that pixel.
// A window with no valid pairs has 0 in `pairs`, and NaN in the other two maps.
pub data Maps {
  width: Length,
  height: Length,
  contrast: List<F64>,
  uniformity: List<F64>,
  pairs: List<u32>,
}

// Whether the maps have the measures of a fresh count at every position.
pub spec fn Maps.are_fresh(self, image: Image, options: Options) -> Bool {
  items = Items { top: 0, contrast: @contrast, uniformity: @uniformity, pairs: @pairs }
  @width == image.width
    and @height == image.height
    and items.has_size(image.pixels.size)
    and items.are_fresh_in(image, options, 0, image.width, 0, image.height)
}

// Returns the measures of the window around a pixel, or none if it has no valid pairs.
pub fn Maps.at(self, x: Int, y: Int) -> Texture? {
  require 0 <= x < @width, 0 <= y < @height

  spec index = y * @width + x

  claim (result is none) == (@pairs[index] == 0)
  claim if result is some(texture) {
    texture.pairs == @pairs[index]
      and identical(texture.contrast, @contrast[index])
      and identical(texture.uniformity, @uniformity[index])
  }

  at = y * @width + x
  if @pairs[at] == 0 { return none }
  Texture { contrast: @contrast[at], uniformity: @uniformity[at], pairs: @pairs[at] }
}

pub fn measure(image: Image, options: Options) -> Maps {
  claim if succeeds { result.are_fresh(image, options) }

  shape = Shape.of(image)
  method = Method.of(shape, options)
  if is_quicker_turned(shape, options, method) { return measure_turned(image, options) }
  measure_in_bands(image, options, method, method.band_rows(shape))
}

spec fn Method.is_for(self, shape: Shape, options: Options) -> Bool {
  match self {
    :strips(window) => window.is_for(shape, options)
    :one_window(plan) => plan.is_for(shape, options)
  }
}

fn Method.of(shape: Shape, options: Options) -> Method {
  claim if succeeds { result.is_for(shape, options) }
  claim (fails OptionsError) == not options.is_valid()
  claim (fails TooManyPairs) == has_too_many_pairs(shape, options)

  plan = Plan.new(shape, options)
  if Window.of(shape, options) is some(window) and strips_suit(shape, window) {
    return :strips(window)
  }

  :one_window(plan)
}

fn Method.band_rows(self, shape: Shape) -> Int {
  least = max(shape.height.ceil_div(max_bands), min_band_pixels.ceil_div(max(shape.width, 1)))
  match self {
    :strips(window) => max(least, rows_for_strips(shape, window))
    :one_window(plan) => max(least, min_cover_ratio * plan.rows_per_start())
  }
}

// About how long the whole image takes, in updates of a single window's table.
fn Method.cost(self, shape: Shape) -> i128 {
  work: i128 = match self {
    :strips(window) => strips_cost(shape, window) / strip_speedup
    :one_window(plan) => {
      (start_cost, row_cost) = plan.costs()
      start_cost + i128(row_cost + visit_cost * shape.width) * shape.height
    }
  }

  // A small image has no work for more cores, whichever way round it is.
  cores = min(shape.pixel_count().ceil_div(min_band_pixels), usual_cores)
  work * cores / min(shape.height.ceil_div(@band_rows(shape)), cores)
}

// A single window trades a whole column of pairs at each pixel, so a tall one is far quicker on its
// side, where it may also suit strips. A tall window that suits them already can still leave a
// short image too few bands for the cores.
fn is_quicker_turned(shape: Shape, options: Options, method: Method) -> Bool {
  claim if options.is_valid() and not has_too_many_pairs(shape, options) { succeeds }

  is_tall = options.window_height > options.window_width
  if shape.pixel_count() == 0 or (method is :strips(_) and not is_tall) { return false }

  time_left = method.cost(shape) - turning_setup_cost - turning_pixel_cost * shape.pixel_count()
  if time_left <= 0 { return false }

  (side, side_options) = (shape.turned(), turned_options(options))

  // The options were accepted, so the turned ones are too.
  proof turning.refusals_are_the_same(shape, side_options, options)
  Method.of(side, side_options).cost(side) < time_left
}

// Turns the image on its side, measures that, and turns the maps back.
fn measure_turned(image: Image, options: Options) -> Maps {
  claim if succeeds { result.are_fresh(image, options) }
  claim if options.is_valid() and not has_too_many_pairs(Shape.of(image), options) { succeeds }

  (width, height) = (image.width, image.height)
  pixels = turned(image.pixels, width, height, 0)
  mask = image.mask.map(flags => turned(flags, width, height, false))
  (side_image, side_options) = (image.on_its_side(pixels, mask), turned_options(options))

  // The options were accepted, so the turned ones are too.
  proof turning.refusals_are_the_same(Shape.of(image), side_options, options)
  method = Method.of(Shape.of(side_image), side_options)
  side = measure_in_bands(side_image, side_options, method, method.band_rows(Shape.of(side_image)))
  contrast = turned(side.contrast, height, width, 0.0)
  uniformity = turned(side.uniformity, height, width, 0.0)
  pairs = turned(side.pairs, height, width, 0)
  proof turning.maps_are_turned_back(
    Items { top: 0, contrast: side.contrast, uniformity: side.uniformity, pairs: side.pairs },
    side_image,
    side_options,
    Items { top: 0, contrast, uniformity, pairs },
    image,
    options,
  )

  Maps { width, height, contrast, uniformity, pairs }
}

// The sums are exact integers, so the maps don't depend on where the bands begin.
fn measure_in_bands(image: Image, options: Options, method: Method, band_rows: Int) -> Maps {
  require band_rows > 0
  proved require method.is_for(Shape.of(image), options)
  claim result.are_fresh(image, options)

  size = image.pixels.size
  var contrast = List.filled(size, 0.0), uniformity = List.filled(size, 0.0)
  var pairs = List.filled(size, u32(0))
  band_size = band_rows * image.width
  bands = if size == 0 { 0 } else { size.ceil_div(band_size) }
  parallel.each_index(bands, band => {
    invariant Items { top: 0, contrast, uniformity, pairs }.are_fresh_above(
      image,
      options,
      min(band * band_rows, image.height),
    )

    spec before = Items { top: 0, contrast, uniformity, pairs }
    edit band_contrast = contrast.chunk_up_to(band, band_size)
    edit band_uniformity = uniformity.chunk_up_to(band, band_size)
    edit band_pairs = pairs.chunk_up_to(band, band_size)
    rows = Span { start: band * band_rows, end: min((band + 1) * band_rows, image.height) }
    match method {
      :strips(window) => measure_band(
        image,
        options,
        window,
        rows,
        edit band_contrast,
        edit band_uniformity,
        edit band_pairs,
      )
      :one_window(plan) => snake_band(
        image,
        options,
        plan,
        rows,
        edit band_contrast,
        edit band_uniformity,
        edit band_pairs,
      )
    }

    spec part = Items {
      top: rows.start,
      contrast: band_contrast,
      uniformity: band_uniformity,
      pairs: band_pairs,
    }

    spec after = Items { top: 0, contrast, uniformity, pairs }
    proof band_is_added(before, part, after, image, options, rows.end)
  })

  prove if image.width > 0 { bands * band_rows >= image.height }
  Maps { width: image.width, height: image.height, contrast, uniformity, pairs }
}

// Measures a band with one window. The three slices are the maps' items for its rows.
fn snake_band(
  image: Image,
  options: Options,
  plan: Plan,
  rows: Span,
  edit contrast: [F64],
  edit uniformity: [F64],
  edit pairs: [u32],
) {
  proved require plan.is_for(Shape.of(image), options) and rows.start <= rows.end
  proved require contrast.size == pairs.size and uniformity.size == pairs.size
  claim Items { top: rows.start, contrast, uniformity, pairs }.are_fresh_above(
    image, options, rows.end,
  )

  claim terminates

  plan.snake(image, options, rows, (x, y, counts) => {
    invariant every row in rows.start..rows.end {
      every column in 0..image.width {
        if comes_before(rows, column, row, x, y) {
          Items { top: rows.start, contrast, uniformity, pairs }.are_fresh(
            image, options, column, row,
          )
        }
      }
    }

    spec before = Items { top: rows.start, contrast, uniformity, pairs }
    at = (y - rows.start) * image.width + x
    texture = counts.texture() else Texture { contrast: F64.nan(), uniformity: F64.nan(), pairs: 0 }
    contrast[at] = texture.contrast
    uniformity[at] = texture.uniformity
    pairs[at] = u32(texture.pairs)

    spec after = Items { top: rows.start, contrast, uniformity, pairs }
    prove after.are_fresh(image, options, x, y) by {
      snake.counts_are_fresh(plan, counts, image, options, x, y)
      found = fresh_pairs(image, options, x, y)
      texture_is_right(counts, found, options)
      tally.just_empty_windows_are_marked(found, options.order)
    }

    proof writing_spoils_nothing(before, after, image, options, x, x + 1, y)
  })
}
