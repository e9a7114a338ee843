// The lemmas that the laws in proved.stet use.
part of proved

proof fn layers_agree(layer: Layer, raster: Raster, width: Int, height: Int, x: Int, y: Int) {
  require layer.raster.width == raster.width, layer.raster.height == raster.height
  require every row in 0..raster.height {
    every column in 0..raster.width {
      if shows(raster.width, width, x, column) and shows(raster.height, height, y, row) {
        layer.raster.level_at(column, row) == raster.level_at(column, row)
      }
    }
  }

  spec other = Layer { ..layer, raster }

  claim layer.window(width, height, x, y) == other.window(width, height, x, y)

  (left, top) = (x - (width - 1) / 2, y - (height - 1) / 2)
  right = left + width - max(layer.offset.dx, -layer.offset.dx)
  bottom = top + height - max(layer.offset.dy, -layer.offset.dy)

  fresh.rectangle_is_moved(layer, other, 0, 0, left, right, top, bottom)
}

proof fn masking_leaves_out(
  image: Image,
  options: Options,
  masked: Image,
  other: Options,
  count: Int,
  x: Int,
  y: Int,
) {
  require is_kept_part(raster_of(masked), raster_of(image), options)
  require other == Options { ..options, bins: other.bins, outside: :nearer_bin }
  decreases count

  claim first_pairs(masked, other, count, x, y)
    == kept(first_pairs(image, options, count, x, y), options)

  if 0 < count <= options.offsets.size {
    masking_leaves_out(image, options, masked, other, count - 1, x, y)
    offset = options.offsets[count - 1]
    (left, top) = (x - (options.window_width - 1) / 2, y - (options.window_height - 1) / 2)
    right = left + options.window_width - max(offset.dx, -offset.dx)
    bottom = top + options.window_height - max(offset.dy, -offset.dy)
    layer = Layer { raster: raster_of(image), offset, order: options.order }
    rectangle_is_changed(layer, raster_of(masked), options, left, right, top, bottom)
  }
}

proof fn measures_are_in_range(pairs: [Pair], order: Order) {
  claim is_measurable(tally.contrast_of(pairs)) and is_measurable(tally.uniformity_of(pairs, order))
}
