// How a rectangle's pairs change as it slides, or is cut off.
part of fresh

// The positions of a layer's pairs are below these.
pub spec fn Layer.columns(self) -> Int { max(@raster.width - max(@offset.dx, -@offset.dx), 0) }

pub spec fn Layer.rows(self) -> Int { max(@raster.height - max(@offset.dy, -@offset.dy), 0) }

pub proof fn pixel_is_read(image: Image, x: Int, y: Int, at: Int) {
  require 0 <= x < image.width, 0 <= y < image.height, at == y * image.width + x

  claim 0 <= at < image.pixels.size
  claim raster_of(image).level_at(x, y)
    == if image.mask is some(mask) and mask[at] { none } else { some(image.pixels[at]) }
}

pub proof fn row_splits(layer: Layer, left: Int, middle: Int, right: Int, y: Int) {
  require left <= middle <= right
  decreases right - middle

  claim layer.row(left, right, y) == layer.row(left, middle, y) + layer.row(middle, right, y)

  if middle < right { row_splits(layer, left, middle, right - 1, y) }
}

pub proof fn top_row_splits(layer: Layer, left: Int, right: Int, top: Int, bottom: Int) {
  require top < bottom

  claim layer.rectangle(left, right, top, bottom)
    == layer.row(left, right, top) + layer.rectangle(left, right, top + 1, bottom)
}

pub proof fn columns_split(
  layer: Layer,
  left: Int,
  middle: Int,
  right: Int,
  top: Int,
  bottom: Int,
) {
  require left <= middle <= right
  decreases bottom - top

  claim are_same_pairs(
    layer.rectangle(left, right, top, bottom),
    layer.rectangle(left, middle, top, bottom) + layer.rectangle(middle, right, top, bottom),
  )

  if top < bottom {
    columns_split(layer, left, middle, right, top, bottom - 1)
    row_splits(layer, left, middle, right, bottom - 1)
  }
}

// Returns the nearest number from 0 to `most`.
pub spec fn cut(at: Int, most: Int) -> Int { min(max(at, 0), most) }

pub proof fn row_is_cut_off(layer: Layer, left: Int, right: Int, y: Int) {
  decreases right - left

  claim layer.row(left, right, y)
    == layer.row(cut(left, layer.columns()), cut(right, layer.columns()), y)
  claim 0 <= y < layer.rows() or layer.row(left, right, y) == []

  if left < right { row_is_cut_off(layer, left, right - 1, y) }
}

// Only the part of a rectangle that's inside the raster matters.
pub proof fn rectangle_is_cut_off(layer: Layer, left: Int, right: Int, top: Int, bottom: Int) {
  decreases bottom - top

  spec columns = layer.columns()
  spec rows = layer.rows()

  claim layer.rectangle(left, right, top, bottom)
    == layer.rectangle(cut(left, columns), cut(right, columns), cut(top, rows), cut(bottom, rows))

  if top < bottom {
    rectangle_is_cut_off(layer, left, right, top, bottom - 1)
    row_is_cut_off(layer, left, right, bottom - 1)
  }
}

pub proof fn rectangle_fits(layer: Layer, left: Int, right: Int, top: Int, bottom: Int) {
  decreases bottom - top

  claim layer.rectangle(left, right, top, bottom).size
    <= max(right - left, 0) * max(bottom - top, 0)
  claim if right <= left { layer.rectangle(left, right, top, bottom) == [] }

  if top < bottom { rectangle_fits(layer, left, right, top, bottom - 1) }
}

pub proof fn window_of_empty_layer(layer: Layer, width: Int, height: Int, x: Int, y: Int) {
  require layer.columns() == 0 or layer.rows() == 0

  claim layer.window(width, height, x, y) == []

  (left, top) = (x - (width - 1) / 2, y - (height - 1) / 2)
  right = left + width - max(layer.offset.dx, -layer.offset.dx)
  bottom = top + height - max(layer.offset.dy, -layer.offset.dy)
  rectangle_is_cut_off(layer, left, right, top, bottom)
  rectangle_fits(layer, 0, 0, cut(top, layer.rows()), cut(bottom, layer.rows()))
}

pub proof fn rectangle_is_moved(
  layer: Layer,
  other: Layer,
  across: Int,
  down: Int,
  left: Int,
  right: Int,
  top: Int,
  bottom: Int,
) {
  require every y in top..bottom {
    every x in left..right { layer.pair_at(x, y) == other.pair_at(across + x, down + y) }
  }

  decreases bottom - top

  claim layer.rectangle(left, right, top, bottom)
    == other.rectangle(across + left, across + right, down + top, down + bottom)

  if top < bottom {
    rectangle_is_moved(layer, other, across, down, left, right, top, bottom - 1)
    prove every end in left..right + 1 {
      layer.row(left, end, bottom - 1) == other.row(across + left, across + end, down + bottom - 1)
    }
  }
}

pub proof fn rectangle_is_empty(layer: Layer, left: Int, right: Int, top: Int, bottom: Int) {
  require every y in top..bottom {
    every x in left..right { layer.pair_at(x, y) is none }
  }

  decreases bottom - top

  claim layer.rectangle(left, right, top, bottom) == []

  if top < bottom { rectangle_is_empty(layer, left, right, top, bottom - 1) }
}
