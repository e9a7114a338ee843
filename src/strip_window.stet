// The window as strips see it, which has to be small enough to be counted in the 16-bit lanes of a
// vector.
import ./image { Image, Length }
import ./options { Offset, Options, Order }
import ./shape { Shape }
import ./spec/binning { binned, has_numbers, is_kept_part, kept, rectangle_is_changed }
import ./spec/fresh { Layer, Raster, cut, first_pairs, fresh_pairs, raster_of, shows }
import ./spec/tally { Pair }

part proofs/strip_window

// A symmetric pair of equal levels is counted twice, and that count still has to fit in a lane.
pub const max_window_pairs = 32_767

// A patch has to be this much larger than the windows' centers, and still fit in a cache.
pub const max_side = 256

pub type Side = Int where 1 <= it <= max_side

// The window isn't cut off at the border here, since a patch masks whatever lies beyond that.
pub type StripWindow {
  // How far it reaches from its center, to the left and up.
  pub readonly left: Size,
  pub readonly top: Size,
  pub readonly width: Side,
  pub readonly height: Side,
  pub readonly blocks: List<Block>,
  pub readonly order: Order,

  // How many pairs it holds if none is masked.
  pub readonly capacity: Int where 1 <= it <= max_window_pairs,
}
  claim @left < @width and @top < @height and @blocks.size > 0
  claim every block in @blocks { block.fits(@width, @height) }
  claim @capacity == @blocks.sum(block => block.width * block.height)

// A window's pairs at one offset, which form a rectangle. As on an axis, a pair's position is its
// left column and its upper row.
pub data Block { offset: Offset, width: Side, height: Side }

pub spec fn Block.fits(self, window_width: Int, window_height: Int) -> Bool {
  @width == window_width - max(@offset.dx, -@offset.dx)
    and @height == window_height - max(@offset.dy, -@offset.dy)
}

// The valid pairs of some blocks, in the window whose top left pixel is a raster's (x, y).
pub spec fn pairs_of_blocks(
  blocks: [Block],
  order: Order,
  raster: Raster,
  x: Int,
  y: Int,
) -> [Pair] {
  last = blocks.last() else return []
  layer = Layer { raster, offset: last.offset, order }
  pairs_of_blocks(blocks[..blocks.size - 1], order, raster, x, y)
    + layer.rectangle(x, x + last.width, y, y + last.height)
}

pub spec fn StripWindow.layer(self, raster: Raster, block: Block) -> Layer {
  Layer { raster, offset: block.offset, order: @order }
}

pub spec fn StripWindow.pairs_at(self, raster: Raster, x: Int, y: Int) -> [Pair] {
  pairs_of_blocks(@blocks, @order, raster, x, y)
}

// Whether it has the pairs that the options ask for, around every pixel of any image of this shape.
pub spec fn StripWindow.is_for(self, shape: Shape, options: Options) -> Bool {
  @order == options.order and covers(@blocks, @left, @top, shape, options, options.offsets.size)
}

// Returns none if the window is too large, or can't have any pairs. The options have to be valid.
internal fn StripWindow.of(shape: Shape, options: Options) -> StripWindow? {
  proved require options.is_valid()
  claim if result is some(window) { window.is_for(shape, options) }

  if shape.width == 0 or shape.height == 0 { return none }

  (left, width) = fit(options.window_width, shape.width)
  (top, height) = fit(options.window_height, shape.height)
  if width > max_side or height > max_side { return none }

  var blocks = List<Block>(), capacity = 0
  for done, offset in options.offsets {
    invariant capacity == blocks.sum(block => block.width * block.height)

    // The blocks so far have the pairs of the offsets so far.
    invariant covers(blocks, left, top, shape, options, done)

    proof long_offset_is_covered(blocks, left, top, shape, options, done)
    if offset.dx.abs() >= shape.width or offset.dy.abs() >= shape.height { continue }

    block = Block { offset, width: width - offset.dx.abs(), height: height - offset.dy.abs() }
    capacity += block.width * block.height
    if capacity > max_window_pairs { return none }
    proof block_covers_its_offset(blocks, block, left, top, shape, options, done)
    blocks.push(block)
  }

  if capacity == 0 { return none }
  StripWindow { left, top, width, height, blocks, order: options.order, capacity }
}

// Returns how far a window reaches before its center, and its length, without the part that's
// outside the image wherever the center is.
fn fit(window_length: Int, image_length: Length) -> (Size, Size) {
  require window_length > 0, image_length > 0

  // Around any pixel, it shows just the part of the image that the whole window does.
  claim every center in 0..image_length {
    every pixel in 0..image_length {
      (0 <= pixel - center + result.0 < result.1)
        == shows(image_length, window_length, center, pixel)
    }
  }

  before = min((window_length - 1) / 2, image_length - 1)
  after = min(window_length / 2, image_length - 1)
  (before, before + 1 + after)
}
