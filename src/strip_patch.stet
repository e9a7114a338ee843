// A copy of the pixels under a rectangle of windows, which stays in the cache while they're
// measured. Whatever is outside the image is masked, so the loops that read it have no borders.
import ./bins { Bins }
import ./image { Image }
import ./options { Offset, Order }
import ./shape { Span }
import ./spec/fresh { Layer, Raster, raster_of }
import ./spec/tally { Pair }
import ./strip_window { Block, StripWindow, max_side, pairs_of_blocks }

part proofs/strip_patch

// The widest vector that reads a patch, in pixels.
pub const vector_pixels = 32

// A larger patch overlaps its neighbors less, but no longer stays in a core's own cache.
pub const max_columns = 256
pub const max_rows = 256

// A position across a patch, and a number of its rows.
pub type Column = Int where 0 <= it <= max_columns
pub type Rows = Int where 0 <= it <= max_rows

// The window (x, y) of a patch has its top left pixel at the patch's (x, y).
pub type Patch {
  // How many windows there are, across and down.
  pub readonly columns: Column = 0,
  pub readonly rows: Rows = 0,

  // The length of a row of pixels. That has room for the last vector to overshoot.
  pub readonly stride: Int where 0 <= it <= max_columns + max_side + vector_pixels = 0,
  pub readonly levels: List<u16> = [],
  pub readonly is_masked: List<Bool> = [],
}
  claim @is_masked.size == @levels.size

pub spec fn Patch.raster(self, window: StripWindow) -> Raster {
  Raster {
    width: @stride,
    height: @rows + window.height - 1,
    levels: @levels,
    is_masked: @is_masked,
  }
}

// Whether the patch has every pixel that its strips read.
pub spec fn Patch.has_room_for(self, window: StripWindow) -> Bool {
  @stride >= @columns + window.width + vector_pixels
    and @levels.size >= (@rows + window.height - 1) * @stride
}

pub spec fn Patch.is_like(self, other: Patch) -> Bool {
  @columns == other.columns
    and @rows == other.rows
    and @stride == other.stride
    and @levels.size == other.levels.size
}

// The valid pairs of the patch's window (x, y).
pub spec fn Patch.pairs_at(self, window: StripWindow, x: Int, y: Int) -> [Pair] {
  window.pairs_at(@raster(window), x, y)
}

// Neighboring pairs of one row. Where a pair is masked, its levels mean nothing.
pub data Pairs<n> { firsts: [u16; n], seconds: [u16; n], is_masked: [Bool; n] }

// The rows that are copied are too short and far apart for the processor to fetch them by itself.
const rows_ahead = 6

pub fn Patch.new() -> Patch { Patch {} }

// Copies what's under the windows whose centers are in the given columns and rows of the image.
internal fn Patch.load(edit self, image: Image, window: StripWindow, columns: Span, rows: Span) {
  proved require 0 <= columns.start < columns.end <= image.width
  claim @columns == columns.end - columns.start and @rows == rows.end - rows.start
  claim @has_room_for(window)

  // Each window has just the valid pairs that it has in the image.
  claim every y in 0..@rows {
    every x in 0..@columns {
      (left, top) = (columns.start + x - window.left, rows.start + y - window.top)
      @pairs_at(window, x, y) == window.pairs_at(raster_of(image), left, top)
    }
  }

  (@columns, @rows) = (columns.end - columns.start, rows.end - rows.start)
  @stride = @columns.round_up(vector_pixels) + window.width.round_up(vector_pixels) + vector_pixels
  pixel_rows = @rows + window.height - 1
  @levels.grow_to(pixel_rows * @stride, 0)
  @is_masked.grow_to(pixel_rows * @stride, true)

  (left, top) = (columns.start - window.left, rows.start - window.top)
  inside = Span { start: max(left, 0), end: min(left + @columns + window.width - 1, image.width) }

  size = inside.end - inside.start
  spec width = @columns + window.width - 1
  for row in 0..pixel_rows {
    invariant @levels.size == @is_masked.size and @levels.size >= pixel_rows * @stride
    invariant is_copy(@raster(window), raster_of(image), left, top, width, row)

    spec before = @raster(window)
    @is_masked.chunk(row, @stride).fill(true)
    if not 0 <= top + row < image.height {
      proof row_is_copied(before, @raster(window), image, left, top, width, row)
      continue
    }

    from = (top + row) * image.width + inside.start
    to = row * @stride + inside.start - left
    ahead = from + rows_ahead * image.width
    for at in ahead..ahead + size + 31 by 32 { image.pixels.prefetch(at) }
    @levels[to..to + size].copy_from(image.pixels[from..from + size])
    match image.mask {
      some(mask) => {
        for at in ahead..ahead + size + 63 by 64 { mask.prefetch(at) }
        @is_masked[to..to + size].copy_from(mask[from..from + size])
      }
      none => @is_masked[to..to + size].fill(false)
    }

    proof row_is_copied(before, @raster(window), image, left, top, width, row)
  }

  prove every y in 0..@rows {
    every x in 0..@columns {
      @pairs_at(window, x, y) == window.pairs_at(raster_of(image), left + x, top + y)
    }
  } by {
    blocks_are_copied(
      window.blocks,
      window,
      @raster(window),
      raster_of(image),
      left,
      top,
      width,
      x,
      y,
    )
  }
}

// Masks the pixels whose levels are outside the bins' range.
internal fn Patch.leave_out(edit self, bins: Bins) {
  claim @is_like(old self) and @levels == old @levels
  claim every at in 0..@levels.size {
    @is_masked[at] == ((old @is_masked)[at] or not bins.low <= @levels[at] <= bins.high)
  }

  bins.mask_outside(@levels, edit @is_masked)
}

// Becomes a copy of another patch, with the number of each pixel's bin in place of its level.
internal fn Patch.load_bins(edit self, source: Patch, bins: Bins) {
  claim @is_like(source) and @is_masked == source.is_masked
  claim every at in 0..@levels.size { @levels[at] == bins.bin_of(source.levels[at]) }

  (@columns, @rows, @stride) = (source.columns, source.rows, source.stride)
  @levels.clear()
  @levels.extend(source.levels)
  @is_masked.clear()
  @is_masked.extend(source.is_masked)
  for edit level in @levels { level = bins.bin_of(level) }
}

// All of a patch's pairs at one offset. The one at (x, y) has the index y * stride + x.
pub type PairGrid { firsts: [u16], seconds: [u16], first_masks: [Bool], second_masks: [Bool] }
  where seconds.size == firsts.size
    and first_masks.size == firsts.size
    and second_masks.size == firsts.size

// The pair at an index, or none if it's masked.
pub spec fn PairGrid.pair_at(self, at: Int, order: Order) -> Pair? {
  opaque

  if not 0 <= at < @firsts.size or @first_masks[at] or @second_masks[at] { return none }
  in_order((@firsts[at], @seconds[at]), order)
}

// Whether the grid has just the pairs of a layer.
pub spec fn PairGrid.shows(self, layer: Layer) -> Bool {
  opaque

  every y in 0..layer.rows() {
    every x in 0..layer.columns() {
      @pair_at(y * layer.raster.width + x, layer.order) == layer.pair_at(x, y)
    }
  }
}

// The pair in lane k, or none if it's masked.
pub spec fn Pairs.at(self, k: Int) -> Pair? {
  if 0 <= k < n and not @is_masked[k] { (@firsts[k], @seconds[k]) } else { none }
}

pub spec fn in_order(pair: Pair, order: Order) -> Pair {
  if order is :symmetric and pair.0 > pair.1 { (pair.1, pair.0) } else { pair }
}

pub inline fn Patch.grid(self, offset: Offset) -> PairGrid {
  first = max(-offset.dy, 0) * @stride + max(-offset.dx, 0)
  second = first + offset.dy * @stride + offset.dx
  size = @levels.size - max(first, second)
  PairGrid {
    firsts: @levels[first..first + size],
    seconds: @levels[second..second + size],
    first_masks: @is_masked[first..first + size],
    second_masks: @is_masked[second..second + size],
  }
}

// Returns the n pairs from an index on.
pub inline fn PairGrid.pairs<n>(self, at: Int) -> Pairs<n> {
  require 0 <= at <= @firsts.size - n

  claim every k in 0..n {
    every order: Order {
      result.at(k).map(pair => in_order(pair, order)) == @pair_at(at + k, order)
    }
  }

  var pairs = Pairs { firsts: [u16(0); n], seconds: [u16(0); n], is_masked: [false; n] }
  for k in 0..n { pairs.firsts[k] = @firsts[at + k] }
  for k in 0..n { pairs.seconds[k] = @seconds[at + k] }
  for k in 0..n {
    pairs.is_masked[k] = @first_masks[at + k] | @second_masks[at + k]
  }

  pairs
}

// Puts the lower level of a symmetric pair first.
pub inline fn Pairs.in_order(self, order: Order) -> Pairs<n> {
  claim every k in 0..n { result.at(k) == @at(k).map(pair => in_order(pair, order)) }

  // A mask decides, since a branch would move the lanes out of their registers.
  keep: u16 = if order is :symmetric { 0 } else { 0xffff }
  var firsts = [u16(0); n], seconds = [u16(0); n]
  for k in 0..n { firsts[k] = min(@firsts[k], @seconds[k] | keep) }
  for k in 0..n { seconds[k] = max(@seconds[k], @firsts[k] & ~keep) }
  Pairs { firsts, seconds, is_masked: @is_masked }
}
