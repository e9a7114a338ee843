// Measures every window of an image, in bands of rows that run on separate cores.
import parallel
import ./axis { Span }
import ./bands { measure_band, rows_for_strips, strips_suit }
import ./counts { Texture }
import ./image { Image, Length }
import ./options { Options }
import ./snake { Plan }
import ./window { Window }

// Each band has its own table, and starts by counting a whole window. These keep that cost small,
// and leave enough bands to share among the cores.
const max_bands = 64
const min_band_pixels = 1 << 15

// Strips are far quicker, but they can't take every window, and don't pay on a tiny image.
type Method = strips(Window) | one_window(Plan)

// Each map has an item for every pixel, row by row, which describes the window around that pixel.
// A window with no valid pairs has 0 in `pairs`, and NaN in the other two maps.
pub data Maps {
  width: Length,
  height: Length,
  contrast: List<F64>,
  uniformity: List<F64>,
  pairs: List<u32>,
}

// Returns the measures of the window around a pixel, or none if it has no valid pairs.
pub fn Maps.at(self, x: Int, y: Int) -> Texture? {
  require 0 <= x < @width, 0 <= y < @height

  at = y * @width + x
  if @pairs[at] == 0 { return none }
  Texture { contrast: @contrast[at], uniformity: @uniformity[at], pairs: @pairs[at] }
}

pub fn measure(image: Image, options: Options) -> Maps {
  plan = Plan.new(image, options)
  band_rows = max(image.height.ceil_div(max_bands), min_band_pixels.ceil_div(max(image.width, 1)))
  if Window.of(image, options) is some(window) and strips_suit(image, window) {
    return measure_in_bands(image, :strips(window), max(band_rows, rows_for_strips(image, window)))
  }

  measure_in_bands(image, :one_window(plan), band_rows)
}

// The sums are exact integers, so the maps don't depend on where the bands begin.
fn measure_in_bands(image: Image, method: Method, band_rows: Int) -> Maps {
  require band_rows > 0
  proved require if method is :one_window(plan) { plan.suits(image) }

  size = image.pixels.size
  var contrast = List.filled(size, 0.0), uniformity = List.filled(size, 0.0)
  var pairs = List.filled(size, u32(0))
  band_size = band_rows * image.width
  bands = if size == 0 { 0 } else { size.ceil_div(band_size) }
  parallel.each_index(bands, band => {
    edit band_contrast = contrast.chunk_up_to(band, band_size)
    edit band_uniformity = uniformity.chunk_up_to(band, band_size)
    edit band_pairs = pairs.chunk_up_to(band, band_size)
    rows = Span { start: band * band_rows, end: min((band + 1) * band_rows, image.height) }
    match method {
      :strips(window) =>
        measure_band(image, window, rows, edit band_contrast, edit band_uniformity, edit band_pairs)
      :one_window(plan) => plan.snake(image, rows, (x, y, counts) => {
        at = (y - rows.start) * image.width + x
        texture = counts.texture()
          else Texture { contrast: F64.nan(), uniformity: F64.nan(), pairs: 0 }
        band_contrast[at] = texture.contrast
        band_uniformity[at] = texture.uniformity
        band_pairs[at] = u32(texture.pairs)
      })
    }
  })

  Maps { width: image.width, height: image.height, contrast, uniformity, pairs }
}
