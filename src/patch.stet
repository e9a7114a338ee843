// A copy of the pixels under a rectangle of windows, which stays in the cache while they're
// measured. Whatever is outside the image is masked, so the loops that read it have no borders.
import ./axis { Span }
import ./image { Image }
import ./options { Offset, Order }
import ./window { Window }

// The widest vector that reads a patch, in pixels.
pub const vector_pixels = 32

// The window (x, y) of a patch has its top left pixel at the patch's (x, y).
pub type Patch {
  // How many windows there are, across and down.
  pub readonly columns: Size = 0,
  pub readonly rows: Size = 0,

  // The length of a row of pixels. That has room for the last vector to overshoot.
  pub readonly stride: Size = 0,
  pub readonly levels: List<u16> = [],
  pub readonly is_masked: List<Bool> = [],
}

// Neighboring pairs of one row. Where a pair is masked, its levels mean nothing.
pub data Pairs<n> { firsts: [u16; n], seconds: [u16; n], is_masked: [Bool; n] }

pub fn Patch.new() -> Patch { Patch {} }

// Copies what's under the windows whose centers are in the given columns and rows of the image.
pub fn Patch.load(edit self, image: Image, window: Window, columns: Span, rows: Span) {
  (@columns, @rows) = (columns.end - columns.start, rows.end - rows.start)
  @stride = @columns.round_up(vector_pixels) + window.width.round_up(vector_pixels) + vector_pixels
  pixel_rows = @rows + window.height - 1
  @levels.grow_to(pixel_rows * @stride, 0)
  @is_masked.grow_to(pixel_rows * @stride, true)

  (left, top) = (columns.start - window.left, rows.start - window.top)
  inside = Span { start: max(left, 0), end: min(left + @columns + window.width - 1, image.width) }
  size = inside.end - inside.start
  for row in 0..pixel_rows {
    @is_masked.chunk(row, @stride).fill(true)
    if not 0 <= top + row < image.height { continue }

    from = (top + row) * image.width + inside.start
    to = row * @stride + inside.start - left
    @levels[to..to + size].copy_from(image.pixels[from..from + size])
    match image.mask {
      some(mask) => @is_masked[to..to + size].copy_from(mask[from..from + size])
      none => @is_masked[to..to + size].fill(false)
    }
  }
}

// Returns the pairs at n positions, starting from (x, y).
pub inline fn Patch.pairs<n>(self, offset: Offset, x: Int, y: Int) -> Pairs<n> {
  first = (y + max(-offset.dy, 0)) * @stride + x + max(-offset.dx, 0)
  second = first + offset.dy * @stride + offset.dx
  (firsts, seconds) = (@levels[first..first + n], @levels[second..second + n])
  (first_masks, second_masks) = (@is_masked[first..first + n], @is_masked[second..second + n])

  var pairs = Pairs { firsts: [u16(0); n], seconds: [u16(0); n], is_masked: [false; n] }
  for k in 0..n { pairs.firsts[k] = firsts[k] }
  for k in 0..n { pairs.seconds[k] = seconds[k] }
  for k in 0..n { pairs.is_masked[k] = first_masks[k] | second_masks[k] }
  pairs
}

// Puts the lower level of a symmetric pair first.
pub inline fn Pairs.in_order(self, order: Order) -> Pairs<n> {
  var sorted = self
  if order is :symmetric {
    for k in 0..n { sorted.firsts[k] = min(@firsts[k], @seconds[k]) }
    for k in 0..n { sorted.seconds[k] = max(@firsts[k], @seconds[k]) }
  }

  sorted
}
