// Says which pairs a fresh count of a window finds, as plainly as it can. The claims on the sliding
// code refer to this. It's never built, and it shares no code with what it judges.
import ./binning { kept }
import ./tally { Pair, are_same_pairs }
import ../image { Image }
import ../options { Offset, Options, Order }

part proofs/fresh

// Pixels and their mask, row by row. This is an image, or a patch of one.
pub spec data Raster { width: Int, height: Int, levels: List<u16>, is_masked: List<Bool> }

pub spec fn raster_of(image: Image) -> Raster {
  is_masked = match image.mask {
    some(mask) => mask
    none => []
  }

  Raster { width: image.width, height: image.height, levels: image.pixels, is_masked }
}

// Returns none for a pixel that's masked, or outside the raster.
pub spec fn Raster.level_at(self, x: Int, y: Int) -> u16? {
  opaque

  if not (0 <= x < @width and 0 <= y < @height) { return none }
  if @is_masked.get(y * @width + x) == true { return none }
  @levels.get(y * @width + x)
}

// A raster's pairs at one offset. A pair's position is its left column and its upper row.
pub spec data Layer { raster: Raster, offset: Offset, order: Order }

// Returns none unless both pixels have levels. A symmetric pair has its lower level first.
pub spec fn Layer.pair_at(self, x: Int, y: Int) -> Pair? {
  opaque

  (first_x, first_y) = (x + max(-@offset.dx, 0), y + max(-@offset.dy, 0))
  first = try @raster.level_at(first_x, first_y)
  second = try @raster.level_at(first_x + @offset.dx, first_y + @offset.dy)
  if @order is :symmetric and first > second { (second, first) } else { (first, second) }
}

pub spec fn listed(pair: Pair?) -> [Pair] {
  if pair is some(valid) { [valid] } else { [] }
}

// The valid pairs of row y, from `left` up to `right`.
pub spec fn Layer.row(self, left: Int, right: Int, y: Int) -> [Pair] {
  decreases right - left
  claim result.size <= max(right - left, 0)

  if right <= left { return [] }
  @row(left, right - 1, y) + listed(@pair_at(right - 1, y))
}

// The valid pairs of a rectangle, row by row.
pub spec fn Layer.rectangle(self, left: Int, right: Int, top: Int, bottom: Int) -> [Pair] {
  decreases bottom - top

  if bottom <= top { return [] }
  @rectangle(left, right, top, bottom - 1) + @row(left, right, bottom - 1)
}

// The valid pairs that have both of their pixels in the window around (x, y).
pub spec fn Layer.window(self, width: Int, height: Int, x: Int, y: Int) -> [Pair] {
  (left, top) = (x - (width - 1) / 2, y - (height - 1) / 2)
  (across, down) = (max(@offset.dx, -@offset.dx), max(@offset.dy, -@offset.dy))
  @rectangle(left, left + width - across, top, top + height - down)
}

// The same for each of the first `count` offsets in turn.
pub spec fn first_pairs(image: Image, options: Options, count: Int, x: Int, y: Int) -> [Pair] {
  decreases count

  if not 0 < count <= options.offsets.size { return [] }
  layer = Layer {
    raster: raster_of(image),
    offset: options.offsets[count - 1],
    order: options.order,
  }

  first_pairs(image, options, count - 1, x, y)
    + layer.window(options.window_width, options.window_height, x, y)
}

// All the valid pairs in the window around (x, y), by their true levels.
pub spec fn fresh_pairs(image: Image, options: Options, x: Int, y: Int) -> [Pair] {
  kept(first_pairs(image, options, options.offsets.size, x, y), options)
}

// Whether a pixel is in the image and in the window around `center`.
pub spec fn shows(image_length: Int, window_length: Int, center: Int, pixel: Int) -> Bool {
  0 <= pixel < image_length and -window_length < 2 * (pixel - center) <= window_length
}
