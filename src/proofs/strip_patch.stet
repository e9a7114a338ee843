// Why a patch's windows have the same pairs as the image's.
part of strip_patch

// Whether a raster's first columns and rows are the original's from (left, top) on.
spec fn is_copy(
  raster: Raster,
  original: Raster,
  left: Int,
  top: Int,
  columns: Int,
  rows: Int,
) -> Bool {
  every y in 0..rows {
    every x in 0..columns {
      raster.level_at(x, y) == original.level_at(left + x, top + y)
    }
  }
}

proof fn row_is_copied(
  before: Raster,
  after: Raster,
  image: Image,
  left: Int,
  top: Int,
  columns: Int,
  row: Int,
) {
  spec start = row * after.width
  spec from = (top + row) * image.width + left

  require is_copy(before, raster_of(image), left, top, columns, row)
  require after.width == before.width, after.height == before.height
  require 0 <= columns <= after.width, 0 <= row < after.height
  require after.levels.size == before.levels.size, after.is_masked.size == after.levels.size
  require before.is_masked.size == after.levels.size, start + after.width <= after.levels.size
  require every at in 0..start {
    after.levels[at] == before.levels[at] and after.is_masked[at] == before.is_masked[at]
  }

  require every x in 0..columns {
    if 0 <= left + x < image.width and 0 <= top + row < image.height {
      image.pixels.get(from + x) == after.levels[start + x]
        and after.is_masked[start + x] == (image.mask is some(mask) and mask.get(from + x) == true)
    } else {
      after.is_masked[start + x]
    }
  }

  claim is_copy(after, raster_of(image), left, top, columns, row + 1)
}

proof fn blocks_are_copied(
  blocks: [Block],
  window: StripWindow,
  raster: Raster,
  original: Raster,
  left: Int,
  top: Int,
  columns: Int,
  x: Int,
  y: Int,
) {
  require is_copy(raster, original, left, top, columns, raster.height)
  require every block in blocks { block.fits(window.width, window.height) }
  require 0 <= x <= columns - window.width, 0 <= y <= raster.height - window.height

  claim pairs_of_blocks(blocks, window.order, raster, x, y)
    == pairs_of_blocks(blocks, window.order, original, left + x, top + y)

  if blocks.last() is some(last) {
    blocks_are_copied(blocks[..blocks.size - 1], window, raster, original, left, top, columns, x, y)
    (layer, source) = (window.layer(raster, last), window.layer(original, last))

    fresh.rectangle_is_moved(layer, source, left, top, x, x + last.width, y, y + last.height)
  }
}

// A patch's grid for a block has just that block's pairs.
pub proof fn grid_shows_layer(patch: Patch, window: StripWindow, block: Block, grid: PairGrid) {
  require patch.has_room_for(window), block.fits(window.width, window.height)
  require grid == patch.grid(block.offset)

  spec layer = window.layer(patch.raster(window), block)

  claim grid.shows(layer)
}

pub proof fn grid_has_pair(grid: PairGrid, layer: Layer, x: Int, y: Int) {
  require grid.shows(layer), 0 <= x < layer.columns(), 0 <= y < layer.rows()

  claim grid.pair_at(y * layer.raster.width + x, layer.order) == layer.pair_at(x, y)
}
