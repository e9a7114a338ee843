// Keeps the running sums that need no table, for a whole row of a patch's windows, and works out
// the measures from them.
//
// Each column of pairs has its sums, which gain a row and lose one as the windows move down. A
// window's sums are then those of the one on its left, with one column more and one less.
import ./patch { Pairs, Patch, max_columns }
import ./window { Block, Side, Window, max_side }

const lanes = 16

// Each sum has three parts, so that none needs more than 31 bits for a window: the low halves of
// the squared differences, their high halves, and a tally. A tally has the valid pairs in its low
// half, and in its high half those that count twice. The difference of two sums may wrap around.
const parts = 3

type Sums = [[u32; lanes]; parts]

// There are columns of zeros on the left, from which the first window slides in.
const margin = 2 * max_side
const part_size = margin + max_columns + max_side + lanes

pub type RowSums {
  // The columns of all blocks with the same width are added together.
  groups: List<Group>,
  windows: [[u32; max_columns]; parts] = [[0; max_columns]; parts],
}

type Group { width: Side, columns: [[u32; part_size]; parts] = [[0; part_size]; parts] }

pub fn RowSums.new(window: Window) -> RowSums {
  var groups = List<Group>()
  for block in window.blocks {
    if not groups.any(group => group.width == block.width) {
      groups.push(Group { width: block.width })
    }
  }

  RowSums { groups }
}

// Moves to a row of the patch. That has to be its first, or the one below the last.
pub fn RowSums.move_to(edit self, patch: Patch, window: Window, row: Int) {
  for edit group in @groups {
    if row == 0 {
      for edit part in group.columns { part[margin..].fill(0) }
    }

    for block in window.blocks {
      if block.width == group.width { group.move_to(patch, window, block, row) }
    }
  }

  @add_up(patch, window)
}

simd fn Group.move_to(edit self, patch: Patch, window: Window, block: Block, row: Int) {
  equal_tally: u32 = if window.order is :symmetric { 0x1_0001 } else { 1 }
  grid = patch.grid(block.offset)
  vectors = (patch.columns + block.width - 1).ceil_div(lanes)
  if row == 0 {
    for y in 0..block.height {
      for v in 0..vectors {
        gained = sums_of(grid.pairs<lanes>(y * patch.stride + v * lanes), equal_tally)
        @add(v * lanes, gained)
      }
    }

    return
  }

  (front, back) = ((row + block.height - 1) * patch.stride, (row - 1) * patch.stride)
  for v in 0..vectors {
    var change = sums_of(grid.pairs<lanes>(front + v * lanes), equal_tally)
    lost = sums_of(grid.pairs<lanes>(back + v * lanes), equal_tally)
    for part in 0..parts {
      for k in 0..lanes { change[part][k] = change[part][k] -% lost[part][k] }
    }

    @add(v * lanes, change)
  }
}

inline fn sums_of(pairs: Pairs<lanes>, equal_tally: u32) -> Sums {
  var differences = [u32(0); lanes], valid = [u32(0); lanes], sums = [[u32(0); lanes]; parts]
  for k in 0..lanes {
    valid[k] = if pairs.is_masked[k] { 0 } else { 0xffff_ffff }
  }

  for k in 0..lanes {
    differences[k] = u32(pairs.firsts[k]) -% u32(pairs.seconds[k])
  }

  var squares = [u32(0); lanes]
  for k in 0..lanes { squares[k] = (differences[k] *% differences[k]) & valid[k] }
  for k in 0..lanes { sums[0][k] = squares[k] & 0xffff }
  for k in 0..lanes { sums[1][k] = squares[k] >> 16 }
  for k in 0..lanes {
    sums[2][k] = (if differences[k] == 0 { equal_tally } else { 1 }) & valid[k]
  }

  sums
}

inline fn Group.add(edit self, x: Int, sums: Sums) {
  require 0 <= x <= part_size - margin - lanes

  for part in 0..parts {
    for k in 0..lanes {
      @columns[part][margin + x + k] = @columns[part][margin + x + k] +% sums[part][k]
    }
  }
}

// Works out each window's sums from the columns'.
simd fn RowSums.add_up(edit self, patch: Patch, window: Window) {
  var before = [[u32(0); lanes]; parts]
  for v in -(window.width - 1).ceil_div(lanes)..patch.columns.ceil_div(lanes) {
    x = v * lanes
    var changes = [[u32(0); lanes]; parts]
    for group in @groups {
      back = margin + x - 1
      for part in 0..parts {
        for k in 0..lanes {
          change = group.columns[part][back + group.width + k] -% group.columns[part][back + k]
          changes[part][k] = changes[part][k] +% change
        }
      }
    }

    for part in 0..parts {
      sums = running_sums(changes[part])
      for k in 0..lanes { @windows[part][max(x, 0) + k] = before[part][k] +% sums[k] }
      for k in 0..lanes { before[part][k] = before[part][k] +% sums[lanes - 1] }
    }
  }
}

inline fn running_sums(items: [u32; lanes]) -> [u32; lanes] {
  add_from<8>(add_from<4>(add_from<2>(add_from<1>(items))))
}

// Adds to each lane the one that's `back` before it.
inline fn add_from<back>(items: [u32; lanes]) -> [u32; lanes] {
  var sums = [u32(0); lanes]
  for k in 0..lanes {
    sums[k] = items[k] +% if k >= back { items[k - back] } else { 0 }
  }

  sums
}

// Fills in the row's measures. `matches` is what a strip's table counted for each window.
pub simd fn RowSums.measure(
  self,
  window: Window,
  matches: [i32],
  edit contrast: [F64],
  edit uniformity: [F64],
  edit pairs: [u32],
) {
  require matches.size <= max_columns
  require contrast.size == matches.size, uniformity.size == matches.size, pairs.size == matches.size

  orders = if window.order is :symmetric { 2.0 } else { 1.0 }
  var x: Size = 0
  while x + 8 <= matches.size {
    @measure_at<8>(x, orders, matches, edit contrast, edit uniformity, edit pairs)
    x += 8
  }

  for rest in x..matches.size {
    @measure_at<1>(rest, orders, matches, edit contrast, edit uniformity, edit pairs)
  }
}

inline fn RowSums.measure_at<n>(
  self,
  x: Int,
  orders: F64,
  matches: [i32],
  edit contrast: [F64],
  edit uniformity: [F64],
  edit pairs: [u32],
) {
  var differences = [0.0; n], squares = [0.0; n], valid = [0.0; n]
  for k in 0..n {
    differences[k] =
      F64(i32.wrap(@windows[0][x + k])) + 65_536.0 * F64(i32.wrap(@windows[1][x + k]))
  }

  // n squared is n, plus twice the ways to choose two of n.
  for k in 0..n {
    tally = @windows[2][x + k]
    valid[k] = F64(i32(tally & 0xffff))
    squares[k] = valid[k] + F64(i32(tally >> 16)) + 2.0 * F64(matches[x + k])
  }

  // With no valid pairs, 0 / 0 gives NaN.
  for k in 0..n { contrast[x + k] = differences[k] / valid[k] }
  for k in 0..n {
    uniformity[x + k] = squares[k] / (orders * valid[k] * valid[k])
  }

  for k in 0..n { pairs[x + k] = @windows[2][x + k] & 0xffff }
}
