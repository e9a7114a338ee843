// Why trimming a window, and leaving out its longest offsets, loses no pairs.
part of strip_window

// Whether the blocks have the pairs of the first few offsets, in any image of this shape.
spec fn covers(
  blocks: [Block],
  left: Int,
  top: Int,
  shape: Shape,
  options: Options,
  offsets: Int,
) -> Bool {
  opaque

  every image: Image {
    every x in 0..shape.width {
      every y in 0..shape.height {
        if Shape.of(image) == shape {
          pairs_of_blocks(blocks, options.order, raster_of(image), x - left, y - top)
            == first_pairs(image, options, offsets, x, y)
        }
      }
    }
  }
}

proof fn long_offset_is_covered(
  blocks: [Block],
  left: Int,
  top: Int,
  shape: Shape,
  options: Options,
  done: Int,
) {
  require 0 <= done < options.offsets.size, covers(blocks, left, top, shape, options, done)

  spec offset = options.offsets[done]
  spec is_long =
    max(offset.dx, -offset.dx) >= shape.width or max(offset.dy, -offset.dy) >= shape.height

  claim if is_long { covers(blocks, left, top, shape, options, done + 1) }

  prove every image: Image {
    every x in 0..shape.width {
      every y in 0..shape.height {
        if is_long and Shape.of(image) == shape {
          first_pairs(image, options, done + 1, x, y) == first_pairs(image, options, done, x, y)
        }
      }
    }
  } by {
    layer = Layer { raster: raster_of(image), offset, order: options.order }
    fresh.window_of_empty_layer(layer, options.window_width, options.window_height, x, y)
  }
}

proof fn block_covers_its_offset(
  blocks: [Block],
  block: Block,
  left: Int,
  top: Int,
  shape: Shape,
  options: Options,
  done: Int,
) {
  spec right = min(options.window_width / 2, shape.width - 1)
  spec bottom = min(options.window_height / 2, shape.height - 1)

  require 0 <= done < options.offsets.size, covers(blocks, left, top, shape, options, done)
  require options.window_width > 0, options.window_height > 0
  require left == min((options.window_width - 1) / 2, shape.width - 1)
  require top == min((options.window_height - 1) / 2, shape.height - 1)
  require block.offset == options.offsets[done], block.fits(left + 1 + right, top + 1 + bottom)

  claim covers(blocks + [block], left, top, shape, options, done + 1)

  (across, down) = (max(block.offset.dx, -block.offset.dx), max(block.offset.dy, -block.offset.dy))
  prove every image: Image {
    every x in 0..shape.width {
      every y in 0..shape.height {
        if Shape.of(image) == shape {
          pairs_of_blocks(blocks + [block], options.order, raster_of(image), x - left, y - top)
            == first_pairs(image, options, done + 1, x, y)
        }
      }
    }
  } by {
    layer = Layer { raster: raster_of(image), offset: block.offset, order: options.order }
    (whole_x, whole_y) = (x - (options.window_width - 1) / 2, y - (options.window_height - 1) / 2)
    (end_x, end_y) =
      (whole_x + options.window_width - across, whole_y + options.window_height - down)
    fresh.rectangle_is_cut_off(
      layer,
      x - left,
      x - left + block.width,
      y - top,
      y - top + block.height,
    )
    fresh.rectangle_is_cut_off(layer, whole_x, end_x, whole_y, end_y)
  }
}

pub proof fn window_is_fresh(window: StripWindow, image: Image, options: Options, x: Int, y: Int) {
  require window.is_for(Shape.of(image), options), 0 <= x < image.width, 0 <= y < image.height

  claim kept(window.pairs_at(raster_of(image), x - window.left, y - window.top), options)
    == fresh_pairs(image, options, x, y)
}

pub proof fn blocks_fit(blocks: [Block], order: Order, raster: Raster, x: Int, y: Int) {
  claim pairs_of_blocks(blocks, order, raster, x, y).size
    <= blocks.sum(block => block.width * block.height)

  if blocks.last() is some(last) {
    blocks_fit(blocks[..blocks.size - 1], order, raster, x, y)
    layer = Layer { raster, offset: last.offset, order }
    fresh.rectangle_fits(layer, x, x + last.width, y, y + last.height)
  }
}

pub proof fn blocks_are_changed(
  blocks: [Block],
  order: Order,
  original: Raster,
  raster: Raster,
  options: Options,
  x: Int,
  y: Int,
) {
  spec before = pairs_of_blocks(blocks, order, original, x, y)
  spec after = pairs_of_blocks(blocks, order, raster, x, y)

  claim if is_kept_part(raster, original, options) { after == kept(before, options) }
  claim if has_numbers(raster, original, options) { after == binned(before, options) }

  if blocks.last() is some(last) {
    blocks_are_changed(blocks[..blocks.size - 1], order, original, raster, options, x, y)
    layer = Layer { raster: original, offset: last.offset, order }
    rectangle_is_changed(layer, raster, options, x, x + last.width, y, y + last.height)
  }
}
