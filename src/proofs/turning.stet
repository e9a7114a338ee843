// Why a turned image's windows have the same measures.
part of turning

pub spec fn is_turned<T: Exact>(turned: [T], items: [T], width: Int, height: Int) -> Bool {
  items.size == width * height and turned.size == items.size and every x in 0..width {
    every y in 0..height { identical(turned[x * height + y], items[y * width + x]) }
  }
}

// Whether `out` starts with `count` columns from `left` on, as far down as `bottom`.
spec fn has_columns<T: Exact>(
  out: [T],
  items: [T],
  width: Int,
  height: Int,
  left: Int,
  count: Int,
  bottom: Int,
) -> Bool {
  every x in 0..count {
    every y in 0..bottom {
      identical(out.get(x * height + y), items.get(y * width + left + x))
    }
  }
}

proof fn columns_are_added<T: Exact>(
  before: [T],
  part: [T],
  after: [T],
  items: [T],
  width: Int,
  height: Int,
  left: Int,
  count: Int,
) {
  require left >= 0,
    count >= 0,
    height >= 0,
    (left + count) * height <= after.size,
    before.size == after.size
  require has_columns(before, items, width, height, 0, left, height)
  require has_columns(part, items, width, height, left, count, height)
  require every at in 0..left * height { identical(after[at], before[at]) }
  require identical(after[left * height..(left + count) * height], part)

  claim has_columns(after, items, width, height, 0, left + count, height)

  prove every x in left..left + count {
    every y in 0..height {
      identical(after.get(x * height + y), items.get(y * width + x))
    }
  } by {
    item_is_in_its_column(part, items, width, height, left, count, x - left, y)
  }
}

proof fn item_is_in_its_column<T: Exact>(
  out: [T],
  items: [T],
  width: Int,
  height: Int,
  left: Int,
  count: Int,
  x: Int,
  y: Int,
) {
  require has_columns(out, items, width, height, left, count, height),
    0 <= x < count,
    0 <= y < height

  claim identical(out.get(x * height + y), items.get(y * width + left + x))
  claim 0 <= x * height + y < count * height
}

pub spec fn are_turned(turned: Options, options: Options) -> Bool {
  (turned.window_width, turned.window_height) == (options.window_height, options.window_width)
    and turned.order == options.order
    and identical(turned.bins, options.bins)
    and turned.outside == options.outside
    and turned.offsets.size == options.offsets.size
    and every i, offset in options.offsets {
      turned.offsets[i] == Offset { dx: offset.dy, dy: offset.dx }
    }
}

// Turning never makes options invalid, or gives a window too many pairs.
pub proof fn refusals_are_the_same(shape: Shape, side_options: Options, options: Options) {
  require are_turned(side_options, options)

  claim side_options.is_valid() == options.is_valid()
  claim has_too_many_pairs(shape.turned(), side_options) == has_too_many_pairs(shape, options)

  // Each offset has as many pairs as before.
  prove every i, offset in options.offsets {
    most_pairs_at(shape.turned(), side_options, side_options.offsets[i])
      == most_pairs_at(shape, options, offset)
  }
}

// Whether `side` is the image on its side.
pub spec fn is_on_its_side(side: Image, image: Image) -> Bool {
  (side.width, side.height) == (image.height, image.width)
    and is_turned(side.pixels, image.pixels, image.width, image.height)
    and match image.mask {
      some(mask) => side.mask is some(flags) and is_turned(flags, mask, image.width, image.height)
      none => side.mask is none
    }
}

// Whether each pair of one layer is in the other, with its x and y swapped.
spec fn has_turned_pairs(
  side: Layer,
  layer: Layer,
  left: Int,
  right: Int,
  top: Int,
  bottom: Int,
) -> Bool {
  every y in top..bottom {
    every x in left..right { side.pair_at(y, x) == layer.pair_at(x, y) }
  }
}

proof fn pixel_is_turned(side: Image, image: Image, x: Int, y: Int) {
  require is_on_its_side(side, image)

  claim raster_of(side).level_at(y, x) == raster_of(image).level_at(x, y)

  // These are the two indexes that `is_turned` says have the same item.
  if 0 <= x < image.width and 0 <= y < image.height {
    fresh.pixel_is_read(image, x, y, y * image.width + x)
    fresh.pixel_is_read(side, y, x, x * image.height + y)
  }
}

proof fn pair_is_turned(side: Image, image: Image, offset: Offset, order: Order, x: Int, y: Int) {
  require is_on_its_side(side, image)

  spec other = Layer {
    raster: raster_of(side),
    offset: Offset { dx: offset.dy, dy: offset.dx },
    order,
  }

  claim other.pair_at(y, x) == Layer { raster: raster_of(image), offset, order }.pair_at(x, y)

  (first_x, first_y) = (x + max(-offset.dx, 0), y + max(-offset.dy, 0))
  pixel_is_turned(side, image, first_x, first_y)

  // The same goes for the pair's second pixel.
  pixel_is_turned(side, image, first_x + offset.dx, first_y + offset.dy)
}

proof fn row_is_a_column(side: Layer, layer: Layer, left: Int, right: Int, y: Int) {
  require every x in left..right { side.pair_at(y, x) == layer.pair_at(x, y) }
  decreases right - left

  claim side.rectangle(y, y + 1, left, right) == layer.row(left, right, y)

  if left < right { row_is_a_column(side, layer, left, right - 1, y) }
}

proof fn rectangle_is_turned(
  side: Layer,
  layer: Layer,
  left: Int,
  right: Int,
  top: Int,
  bottom: Int,
) {
  require has_turned_pairs(side, layer, left, right, top, bottom)
  decreases bottom - top

  claim are_same_pairs(
    side.rectangle(top, bottom, left, right),
    layer.rectangle(left, right, top, bottom),
  )

  if top < bottom {
    rectangle_is_turned(side, layer, left, right, top, bottom - 1)
    row_is_a_column(side, layer, left, right, bottom - 1)
    fresh.columns_split(side, top, bottom - 1, bottom, left, right)
  } else {
    fresh.rectangle_fits(side, top, bottom, left, right)
  }
}

proof fn window_is_turned(
  side: Image,
  side_options: Options,
  image: Image,
  options: Options,
  count: Int,
  x: Int,
  y: Int,
) {
  require is_on_its_side(side, image), are_turned(side_options, options)
  decreases count

  claim are_same_pairs(
    first_pairs(side, side_options, count, y, x),
    first_pairs(image, options, count, x, y),
  )

  if 0 < count <= options.offsets.size {
    window_is_turned(side, side_options, image, options, count - 1, x, y)
    (offset, order) = (options.offsets[count - 1], options.order)
    layer = Layer { raster: raster_of(image), offset, order }
    other = Layer { raster: raster_of(side), offset: side_options.offsets[count - 1], order }
    (left, top) = (x - (options.window_width - 1) / 2, y - (options.window_height - 1) / 2)
    right = left + options.window_width - max(offset.dx, -offset.dx)
    bottom = top + options.window_height - max(offset.dy, -offset.dy)
    prove every row in top..bottom {
      every column in left..right { other.pair_at(row, column) == layer.pair_at(column, row) }
    } by {
      pair_is_turned(side, image, offset, order, column, row)
    }

    rectangle_is_turned(other, layer, left, right, top, bottom)
  }
}

proof fn measures_are_turned(
  side: Image,
  side_options: Options,
  image: Image,
  options: Options,
  x: Int,
  y: Int,
) {
  require is_on_its_side(side, image), are_turned(side_options, options)

  spec (a, b) = (fresh_pairs(side, side_options, y, x), fresh_pairs(image, options, x, y))

  claim a.size == b.size and identical(contrast_of(a), contrast_of(b))
  claim identical(
    uniformity_of(binned(a, side_options), options.order),
    uniformity_of(binned(b, options), options.order),
  )

  count = options.offsets.size
  (all_a, all_b) =
    (first_pairs(side, side_options, count, y, x), first_pairs(image, options, count, x, y))
  window_is_turned(side, side_options, image, options, count, x, y)
  prove a == kept(all_a, options)
  prove is_permutation(a, b)
  measures_ignore_order(binned(a, options), binned(b, options), options.order)
}

// The maps of an image on its side are the image's own, once they're turned back.
proof fn maps_are_turned_back(
  side_maps: Maps,
  side: Image,
  side_options: Options,
  maps: Maps,
  image: Image,
  options: Options,
) {
  require is_on_its_side(side, image), are_turned(side_options, options)
  require (maps.width, maps.height) == (image.width, image.height)
  require side_maps.are_fresh(side, side_options)
  require is_turned(maps.contrast, side_maps.contrast, side.width, side.height)
  require is_turned(maps.uniformity, side_maps.uniformity, side.width, side.height)
  require is_turned(maps.pairs, side_maps.pairs, side.width, side.height)

  claim maps.are_fresh(image, options)

  prove every y in 0..image.height {
    every x in 0..image.width { is_fresh_at(maps, image, options, x, y) }
  } by {
    prove is_fresh_at(side_maps, side, side_options, y, x)
    measures_are_turned(side, side_options, image, options, x, y)
  }
}
