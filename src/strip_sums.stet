// Keeps the running sums that need no table, for a whole row of a patch's windows, and works out
// the measures from them.
//
// Each column of pairs has its sums, which gain a row and lose one as the windows move down. A
// window's sums are then those of the one on its left, with one column more and one less.
import ./floats { float_of }
import ./options { Order }
import ./spec/fresh { Layer, Raster }
import ./spec/measured { is_contrast }
import ./spec/tally {
  Pair, equal_level_count, matches_of, squared_difference, squared_differences, uniformity_of,
}
import ./strip_patch { PairGrid, Patch, grid_shows_layer, max_columns, vector_pixels }
import ./strip_window {
  Block, Side, StripWindow, blocks_fit, max_side, max_window_pairs, pairs_of_blocks,
}

part proofs/strip_sums

// There are columns of zeros on the left, from which the first window slides in.
const margin = max_side + vector_pixels
const column_count = margin + max_columns + max_side + vector_pixels

// The squared differences are added up by their low and high halves, so that no sum needs more than
// 31 bits for a window. The change from one sum to the next may be negative, and so wraps around.
type ColumnSums {
  lows: [u32; column_count] = [0; column_count],
  highs: [u32; column_count] = [0; column_count],
  valid: [u16; column_count] = [0; column_count],
  equal: [u16; column_count] = [0; column_count],
}

// A window's sums are kept in three parts, which all slide in the same way. The last has the valid
// pairs in its low half, and the equal ones in its high half.
const lows_part = 0
const highs_part = 1
const counts_part = 2
const part_count = 3

pub type RowSums {
  // The blocks that have the same width share their columns.
  widths: List<Side>,
  columns: List<ColumnSums>,

  windows: [[u32; max_columns]; part_count] = [[0; max_columns]; part_count],
}

// The sum of the squared differences in the row's window x.
inline fn RowSums.differences_at(self, x: Int) -> u64 {
  u64(@windows[lows_part][x]) + (u64(@windows[highs_part][x]) << 16)
}

// How many valid pairs it has, and how many of those have equal levels.
inline fn RowSums.valid_at(self, x: Int) -> u32 { @windows[counts_part][x] & 0xffff }

inline fn RowSums.equal_at(self, x: Int) -> u32 { @windows[counts_part][x] >> 16 }

// Whether the sums for the row's window x are exactly those of these pairs.
pub spec fn RowSums.has_sums(self, x: Int, pairs: [Pair]) -> Bool {
  opaque

  0 <= x < max_columns
    and pairs.size <= max_window_pairs
    and @windows[lows_part][x] + 65_536 * @windows[highs_part][x] == squared_differences(pairs)
    and @windows[counts_part][x] == pairs.size + 65_536 * equal_level_count(pairs)
}

pub fn RowSums.new(window: StripWindow) -> RowSums {
  claim result.suits(window)

  var widths = List<Side>()
  for block in window.blocks { widths.push_unique(block.width) }

  RowSums { columns: List.filled(widths.size, ColumnSums {}), widths }
}

// Moves to a row of the patch.
internal fn RowSums.move_to(edit self, patch: Patch, window: StripWindow, row: Int) {
  proved require @suits(window) and patch.has_room_for(window) and 0 <= row < patch.rows
  proved require row == 0 or @is_at(patch, window, row - 1)
  claim @suits(window) and @is_at(patch, window, row)
  claim every x in 0..patch.columns { @has_sums(x, patch.pairs_at(window, x, row)) }

  for i, edit columns in @columns {
    invariant every j in i..@columns.size { identical(@columns[j], (old @columns)[j]) }

    if row == 0 { columns = ColumnSums {} }
    proof columns_start_a_row(columns, patch, window, @widths[i], row)
    columns.move_blocks(patch, window, @widths[i], row)
  }

  @add_up(patch, window)
  prove every x in 0..patch.columns { @has_sums(x, patch.pairs_at(window, x, row)) } by {
    sums_are_exact(self, patch, window, row, x)
  }
}

// Moves all the blocks that share these columns.
fn ColumnSums.move_blocks(edit self, patch: Patch, window: StripWindow, width: Side, row: Int) {
  proved require patch.has_room_for(window) and 0 <= row < patch.rows
  proved require @have(patch, window, width, row, 0)
  claim @have(patch, window, width, row, window.blocks.size)

  for done, block in window.blocks {
    spec before = self
    if block.width == width { @move_to(patch, window, block, row) }
    proof columns_take_a_block(before, self, patch, window, width, row, done)
  }
}

simd fn ColumnSums.move_to(edit self, patch: Patch, window: StripWindow, block: Block, row: Int) {
  spec layer = window.layer(patch.raster(window), block)
  spec end = patch.columns + block.width - 1

  proved require patch.has_room_for(window) and block.fits(window.width, window.height)
  proved require 0 <= row < patch.rows
  claim @have_moved(old self, layer, end, row, block.height, end, row + block.height)

  grid = patch.grid(block.offset)
  size = patch.columns + block.width - 1
  proof grid_shows_layer(patch, window, block, grid)
  if row == 0 {
    for y in 0..block.height {
      for x in 0..size by vector_pixels {
        invariant @have_moved(old self, layer, end, 0, block.height, x, y + 1)

        spec before = self
        gained = Terms.at(grid, y * patch.stride + x)
        @exchange(x, gained, Terms {})
        proof vector_is_added(
          old self,
          before,
          self,
          gained,
          Terms {},
          layer,
          end,
          0,
          block.height,
          x,
          y + 1,
        )
      }
    }

    return
  }

  (front, back) = ((row + block.height - 1) * patch.stride, (row - 1) * patch.stride)
  for x in 0..size by vector_pixels {
    invariant @have_moved(old self, layer, end, row, block.height, x, row + block.height)

    spec before = self
    (gained, lost) = (Terms.at(grid, front + x), Terms.at(grid, back + x))
    @exchange(x, gained, lost)
    proof terms_are_read(grid, layer, gained, x, row + block.height - 1)
    proof vector_is_added(
      old self,
      before,
      self,
      gained,
      lost,
      layer,
      end,
      row,
      block.height,
      x,
      row + block.height,
    )
  }
}

// What some neighboring pairs add to their columns. It's all zeros where one is masked.
type Terms {
  differences: [u16; vector_pixels] = [0; vector_pixels],
  valid: [u16; vector_pixels] = [0; vector_pixels],
  equal: [u16; vector_pixels] = [0; vector_pixels],
}

inline fn Terms.at(grid: PairGrid, index: Int) -> Terms {
  claim result.are_read(grid, index)

  pairs = grid.pairs<vector_pixels>(index)
  var gaps = [u16(0); vector_pixels], differences = [u16(0); vector_pixels]
  var valid = [u16(0); vector_pixels], equal = [u16(0); vector_pixels]
  for k in 0..vector_pixels {
    gaps[k] = max(pairs.firsts[k], pairs.seconds[k]) - min(pairs.firsts[k], pairs.seconds[k])
  }

  for k in 0..vector_pixels {
    valid[k] = if pairs.is_masked[k] { 0 } else { 1 }
  }

  for k in 0..vector_pixels {
    differences[k] = if valid[k] == 0 { 0 } else { gaps[k] }
  }

  for k in 0..vector_pixels {
    equal[k] = if gaps[k] == 0 { valid[k] } else { 0 }
  }

  Terms { differences, valid, equal }
}

inline fn ColumnSums.exchange(edit self, x: Int, gained: Terms, lost: Terms) {
  require 0 <= x <= column_count - margin - vector_pixels

  claim @have_exchanged(old self, x, gained, lost)

  at = margin + x
  var added = [u32(0); vector_pixels], taken = [u32(0); vector_pixels]
  for k in 0..vector_pixels {
    added[k] = u32(gained.differences[k]) * u32(gained.differences[k])
  }

  for k in 0..vector_pixels {
    taken[k] = u32(lost.differences[k]) * u32(lost.differences[k])
  }

  for k in 0..vector_pixels {
    @lows[at + k] = @lows[at + k] +% (added[k] & 0xffff) -% (taken[k] & 0xffff)
  }

  for k in 0..vector_pixels {
    @highs[at + k] = @highs[at + k] +% (added[k] >> 16) -% (taken[k] >> 16)
  }

  for k in 0..vector_pixels {
    @valid[at + k] = @valid[at + k] +% gained.valid[k] -% lost.valid[k]
  }

  for k in 0..vector_pixels {
    @equal[at + k] = @equal[at + k] +% gained.equal[k] -% lost.equal[k]
  }
}

const lanes = 16

// Works out each window's sums from the columns'.
simd fn RowSums.add_up(edit self, patch: Patch, window: StripWindow) {
  proved require @suits(window) and every columns in @columns { columns.have_margin() }
  claim identical(@columns, old @columns) and @widths == old @widths
  claim every part in 0..part_count {
    every x in 0..patch.columns {
      wraps_to(window_sum(@columns, @widths, @columns.size, part, x), @windows[part][x])
    }
  }

  widths = @widths[..@columns.size]
  var before = [[u32(0); lanes]; part_count]
  spec first = -(window.width - 1).ceil_div(lanes) * lanes
  prove every part in 0..part_count {
    window_sum(@columns, @widths, @columns.size, part, first - 1) == 0
  }

  for vector in -(window.width - 1).ceil_div(lanes)..patch.columns.ceil_div(lanes) {
    invariant every part in 0..part_count {
      every at in 0..min(vector * lanes, max_columns) {
        wraps_to(window_sum(@columns, @widths, @columns.size, part, at), @windows[part][at])
      }
    }

    x = vector * lanes
    var changes = [[u32(0); lanes]; part_count]
    for i, columns in @columns {
      invariant every part in 0..part_count {
        every k in 0..lanes {
          wraps_to(change_at(@columns, @widths, i, part, x + k), changes[part][k])
        }
      }

      columns.add_changes(x, widths[i], edit changes)
    }

    for part in 0..part_count {
      invariant every done in 0..part {
        every k in 0..lanes {
          wraps_to(
            window_sum(@columns, @widths, @columns.size, done, x + lanes - 1),
            before[done][k],
          )
        }
      }

      invariant every done in 0..part {
        every at in 0..min(x + lanes, max_columns) {
          wraps_to(window_sum(@columns, @widths, @columns.size, done, at), @windows[done][at])
        }
      }

      sums = running_sums(changes[part])
      proof changes_add_up(@columns, @widths, part, x, before[part], changes[part], sums)
      for k in 0..lanes { @windows[part][max(x, 0) + k] = before[part][k] +% sums[k] }
      for k in 0..lanes { before[part][k] = before[part][k] +% sums[lanes - 1] }
    }
  }
}

// Adds what these columns change in the sums, from each window's left neighbor to itself.
inline fn ColumnSums.add_changes(
  self,
  x: Int,
  width: Side,
  edit changes: [[u32; lanes]; part_count],
) {
  claim every part in 0..part_count {
    every k in 0..lanes {
      change = @part_at(part, x + k - 1 + width) - @part_at(part, x + k - 1)
      wraps_to((old changes)[part][k] + change, changes[part][k])
    }
  }

  back = margin + x - 1
  front = back + width
  for k in 0..lanes {
    changes[lows_part][k] = changes[lows_part][k] +% @lows[front + k] -% @lows[back + k]
    changes[highs_part][k] = changes[highs_part][k] +% @highs[front + k] -% @highs[back + k]
    valid = u32(@valid[front + k]) -% u32(@valid[back + k])
    equal = u32(@equal[front + k]) -% u32(@equal[back + k])
    changes[counts_part][k] = changes[counts_part][k] +% valid +% (equal <<% 16)
  }
}

inline fn running_sums(items: [u32; lanes]) -> [u32; lanes] {
  claim result[0] == items[0]
  claim every k in 1..lanes { result[k] == result[k - 1] +% items[k] }

  add_from<8>(add_from<4>(add_from<2>(add_from<1>(items))))
}

// Adds to each lane the one that's `back` before it.
inline fn add_from<back>(items: [u32; lanes]) -> [u32; lanes] {
  var sums = [u32(0); lanes]
  for k in 0..lanes {
    sums[k] = items[k] +% if k >= back { items[k - back] } else { 0 }
  }

  sums
}

// Whether these are the measures of window x, if `matches` is right for it. See `measure`.
pub spec fn RowSums.lead_to(
  self,
  counted: RowSums,
  x: Int,
  order: Order,
  matches: u32,
  contrast: F64,
  uniformity: F64,
  count: u32,
) -> Bool {
  opaque

  (every pairs: List<Pair> {
    if @has_sums(x, pairs) { is_contrast(contrast, pairs) }
  })
    and every pairs: List<Pair> {
      if counted.has_sums(x, pairs) and matches == matches_of(pairs, order) {
        count == pairs.size and identical(uniformity, uniformity_of(pairs, order))
      }
    }
}

// Fills in the row's measures. Contrast comes from these sums. The other two come from the sums of
// what a strip's table counted, and the `matches` that it found in each window.
pub simd fn RowSums.measure(
  self,
  counted: RowSums,
  order: Order,
  matches: [u32],
  edit contrast: [F64],
  edit uniformity: [F64],
  edit pairs: [u32],
) {
  require matches.size <= max_columns
  require contrast.size == matches.size, uniformity.size == matches.size, pairs.size == matches.size

  claim every x in 0..matches.size {
    @lead_to(counted, x, order, matches[x], contrast[x], uniformity[x], pairs[x])
  }

  var x: Size = 0
  while x + 8 <= matches.size {
    @measure_at<8>(counted, x, order, matches, edit contrast, edit uniformity, edit pairs)
    x += 8
  }

  for rest in x..matches.size {
    @measure_at<1>(counted, rest, order, matches, edit contrast, edit uniformity, edit pairs)
  }
}

inline fn RowSums.measure_at<n>(
  self,
  counted: RowSums,
  x: Int,
  order: Order,
  matches: [u32],
  edit contrast: [F64],
  edit uniformity: [F64],
  edit pairs: [u32],
) {
  proved require 0 <= x <= matches.size - n and matches.size <= max_columns
  proved require contrast.size == matches.size and uniformity.size == matches.size
  proved require pairs.size == matches.size
  claim every i in 0..x {
    identical(contrast[i], (old contrast)[i])
      and identical(uniformity[i], (old uniformity)[i])
      and pairs[i] == (old pairs)[i]
  }

  claim every i in x..x + n {
    @lead_to(counted, i, order, matches[i], contrast[i], uniformity[i], pairs[i])
  }

  (orders, doubled) = if order is :symmetric { (u32(2), u32(0xffff)) } else { (u32(1), u32(0)) }
  var differences = [0.0; n], squares = [0.0; n], valid = [0.0; n], totals = [0.0; n]
  for k in 0..n { differences[k] = float_of(@differences_at(x + k)) }
  for k in 0..n { valid[k] = F64(i32(@valid_at(x + k))) }

  // n squared is n, plus twice the ways to choose two of n.
  for k in 0..n {
    cells = counted.valid_at(x + k) + (counted.equal_at(x + k) & doubled)
    squares[k] = F64(i32.wrap(cells +% 2 *% matches[x + k]))
  }

  for k in 0..n {
    count = counted.valid_at(x + k)
    totals[k] = F64(i32.wrap(orders *% count *% count))
  }

  // These are all exact, so dividing gives the nearest float. With no valid pairs, 0 / 0 gives NaN.
  for k in 0..n { contrast[x + k] = differences[k] / valid[k] }
  for k in 0..n { uniformity[x + k] = squares[k] / totals[k] }
  for k in 0..n { pairs[x + k] = counted.valid_at(x + k) }
  prove every i in x..x + n {
    @lead_to(counted, i, order, matches[i], contrast[i], uniformity[i], pairs[i])
  } by {
    floats_are_measures(
      self,
      counted,
      i,
      order,
      matches[i],
      differences[i - x],
      squares[i - x],
      valid[i - x],
      totals[i - x],
    )
  }
}
