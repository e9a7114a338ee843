// Keeps the running sums that need no table, for a whole row of a patch's windows, and works out
// the measures from them.
//
// Each column of pairs has its sums, which gain a row and lose one as the windows move down. A
// window's sums are then those of the one on its left, with one column more and one less.
import ./patch { Pairs, Patch, max_columns, vector_pixels }
import ./window { Block, Side, Window, max_side }

// There are columns of zeros on the left, from which the first window slides in.
const margin = max_side + vector_pixels
const column_count = margin + max_columns + max_side + vector_pixels

// The squared differences are added up by their low and high halves, so that no sum needs more than
// 31 bits for a window. The change from one sum to the next may be negative, and so wraps around.
type Columns {
  lows: [u32; column_count] = [0; column_count],
  highs: [u32; column_count] = [0; column_count],
  valid: [u16; column_count] = [0; column_count],
  equal: [u16; column_count] = [0; column_count],
}

pub type RowSums {
  // The blocks that have the same width share their columns.
  widths: List<Side>,
  columns: List<Columns>,

  // Each window's lows, its highs, and its valid and equal pairs in the two halves of a number.
  windows: [[u32; max_columns]; 3] = [[0; max_columns]; 3],
}

pub fn RowSums.new(window: Window) -> RowSums {
  var widths = List<Side>()
  for block in window.blocks { widths.push_unique(block.width) }
  RowSums { columns: List.filled(widths.size, Columns {}), widths }
}

// Moves to a row of the patch. That has to be its first, or the one below the last.
pub fn RowSums.move_to(edit self, patch: Patch, window: Window, row: Int) {
  for i, edit columns in @columns {
    if row == 0 { columns = Columns {} }
    for block in window.blocks {
      if block.width == @widths[i] { columns.move_to(patch, block, row) }
    }
  }

  @add_up(patch, window)
}

simd fn Columns.move_to(edit self, patch: Patch, block: Block, row: Int) {
  grid = patch.grid(block.offset)
  size = patch.columns + block.width - 1
  if row == 0 {
    for y in 0..block.height {
      for x in 0..size by vector_pixels {
        @exchange(x, Terms.of(grid.pairs<vector_pixels>(y * patch.stride + x)), Terms {})
      }
    }

    return
  }

  (front, back) = ((row + block.height - 1) * patch.stride, (row - 1) * patch.stride)
  for x in 0..size by vector_pixels {
    gained = Terms.of(grid.pairs<vector_pixels>(front + x))
    @exchange(x, gained, Terms.of(grid.pairs<vector_pixels>(back + x)))
  }
}

// What some neighboring pairs add to their columns. It's all zeros where one is masked.
type Terms {
  differences: [u16; vector_pixels] = [0; vector_pixels],
  valid: [u16; vector_pixels] = [0; vector_pixels],
  equal: [u16; vector_pixels] = [0; vector_pixels],
}

inline fn Terms.of(pairs: Pairs<vector_pixels>) -> Terms {
  var gaps = [u16(0); vector_pixels], differences = [u16(0); vector_pixels]
  var valid = [u16(0); vector_pixels], equal = [u16(0); vector_pixels]
  for k in 0..vector_pixels {
    gaps[k] = max(pairs.firsts[k], pairs.seconds[k]) - min(pairs.firsts[k], pairs.seconds[k])
  }

  for k in 0..vector_pixels {
    valid[k] = if pairs.is_masked[k] { 0 } else { 1 }
  }

  for k in 0..vector_pixels {
    differences[k] = if valid[k] == 0 { 0 } else { gaps[k] }
  }

  for k in 0..vector_pixels {
    equal[k] = if gaps[k] == 0 { valid[k] } else { 0 }
  }

  Terms { differences, valid, equal }
}

inline fn Columns.exchange(edit self, x: Int, gained: Terms, lost: Terms) {
  require 0 <= x <= column_count - margin - vector_pixels

  at = margin + x
  var added = [u32(0); vector_pixels], taken = [u32(0); vector_pixels]
  for k in 0..vector_pixels {
    added[k] = u32(gained.differences[k]) * u32(gained.differences[k])
  }

  for k in 0..vector_pixels {
    taken[k] = u32(lost.differences[k]) * u32(lost.differences[k])
  }

  for k in 0..vector_pixels {
    @lows[at + k] = @lows[at + k] +% (added[k] & 0xffff) -% (taken[k] & 0xffff)
  }

  for k in 0..vector_pixels {
    @highs[at + k] = @highs[at + k] +% (added[k] >> 16) -% (taken[k] >> 16)
  }

  for k in 0..vector_pixels {
    @valid[at + k] = @valid[at + k] +% gained.valid[k] -% lost.valid[k]
  }

  for k in 0..vector_pixels {
    @equal[at + k] = @equal[at + k] +% gained.equal[k] -% lost.equal[k]
  }
}

const lanes = 16

// Works out each window's sums from the columns'.
simd fn RowSums.add_up(edit self, patch: Patch, window: Window) {
  widths = @widths[..@columns.size]
  var before = [[u32(0); lanes]; 3]
  for vector in -(window.width - 1).ceil_div(lanes)..patch.columns.ceil_div(lanes) {
    x = vector * lanes
    var changes = [[u32(0); lanes]; 3]
    for i, columns in @columns {
      back = margin + x - 1
      front = back + widths[i]
      for k in 0..lanes {
        changes[0][k] = changes[0][k] +% columns.lows[front + k] -% columns.lows[back + k]
        changes[1][k] = changes[1][k] +% columns.highs[front + k] -% columns.highs[back + k]
        valid = u32(columns.valid[front + k]) -% u32(columns.valid[back + k])
        equal = u32(columns.equal[front + k]) -% u32(columns.equal[back + k])
        changes[2][k] = changes[2][k] +% valid +% (equal <<% 16)
      }
    }

    for part in 0..3 {
      sums = running_sums(changes[part])
      for k in 0..lanes { @windows[part][max(x, 0) + k] = before[part][k] +% sums[k] }
      for k in 0..lanes { before[part][k] = before[part][k] +% sums[lanes - 1] }
    }
  }
}

inline fn running_sums(items: [u32; lanes]) -> [u32; lanes] {
  add_from<8>(add_from<4>(add_from<2>(add_from<1>(items))))
}

// Adds to each lane the one that's `back` before it.
inline fn add_from<back>(items: [u32; lanes]) -> [u32; lanes] {
  var sums = [u32(0); lanes]
  for k in 0..lanes {
    sums[k] = items[k] +% if k >= back { items[k - back] } else { 0 }
  }

  sums
}

// Fills in the row's measures. `matches` is what a strip's table counted for each window.
pub simd fn RowSums.measure(
  self,
  window: Window,
  matches: [u32],
  edit contrast: [F64],
  edit uniformity: [F64],
  edit pairs: [u32],
) {
  require matches.size <= max_columns
  require contrast.size == matches.size, uniformity.size == matches.size, pairs.size == matches.size

  orders = if window.order is :symmetric { 2.0 } else { 1.0 }
  var x: Size = 0
  while x + 8 <= matches.size {
    @measure_at<8>(x, orders, matches, edit contrast, edit uniformity, edit pairs)
    x += 8
  }

  for rest in x..matches.size {
    @measure_at<1>(rest, orders, matches, edit contrast, edit uniformity, edit pairs)
  }
}

inline fn RowSums.measure_at<n>(
  self,
  x: Int,
  orders: F64,
  matches: [u32],
  edit contrast: [F64],
  edit uniformity: [F64],
  edit pairs: [u32],
) {
  var differences = [0.0; n], squares = [0.0; n], valid = [0.0; n]
  for k in 0..n {
    differences[k] = float_of(u64(@windows[0][x + k]) + (u64(@windows[1][x + k]) << 16))
  }

  // n squared is n, plus twice the ways to choose two of n.
  for k in 0..n { valid[k] = float_of(u64(@windows[2][x + k]) & 0xffff) }
  for k in 0..n {
    doubled = (orders - 1.0) * float_of(u64(@windows[2][x + k]) >> 16)
    squares[k] = valid[k] + doubled + 2.0 * float_of(u64(matches[x + k]))
  }

  // With no valid pairs, 0 / 0 gives NaN.
  for k in 0..n { contrast[x + k] = differences[k] / valid[k] }
  for k in 0..n {
    uniformity[x + k] = squares[k] / (orders * valid[k] * valid[k])
  }

  for k in 0..n { pairs[x + k] = @windows[2][x + k] & 0xffff }
}

// Converts a number below 2^52, in a way that AVX2 has instructions for.
inline fn float_of(whole: u64) -> F64 {
  F64.from_bits(whole | 0x4330_0000_0000_0000) - 4_503_599_627_370_496.0
}
