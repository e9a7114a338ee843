// Keeps the running sums that need no table, for a whole row of a patch's windows, and works out
// the measures from them.
//
// A pair is added to the column where it enters a window that's moving right, and to the one where
// it leaves. A window's sum is then all that has entered up to its last column, less all that has
// left. The sums are whole numbers below 2^47, so they're exact as floats.
import ./patch { Pairs, Patch, vector_pixels }
import ./window { Block, Window }

// Two counts in one number: the valid pairs in its low half, and in its high half those that count
// twice. Both fit for a whole window, but a difference may borrow, so the arithmetic wraps.
type Tally = u32

pub type RowSums { entering: Columns, leaving: Columns, windows: Columns }

type Columns { squared_differences: List<F64> = [], tallies: List<Tally> = [] }

pub fn RowSums.new() -> RowSums {
  RowSums { entering: Columns {}, leaving: Columns {}, windows: Columns {} }
}

// Moves to a row of the patch. That has to be its first, or the one below the last.
pub fn RowSums.move_to(edit self, patch: Patch, window: Window, row: Int) {
  if row == 0 {
    @entering.reset(patch.stride + window.width)
    @leaving.reset(patch.stride + window.width)
    @windows.reset(patch.stride)
    for block in window.blocks {
      for gained in 0..block.height { @exchange(patch, window, block, gained, none) }
    }
  } else {
    for block in window.blocks {
      @exchange(patch, window, block, row + block.height - 1, row - 1)
    }
  }

  size = (patch.columns + window.width - 1).round_up(16)
  add_up(edit @windows, @entering, @leaving, size)
}

// Fills in the row's measures. `matches` is what a strip's table counted for each window.
pub simd fn RowSums.measure(
  self,
  window: Window,
  matches: [i32],
  edit contrast: [F64],
  edit uniformity: [F64],
  edit pairs: [u32],
) {
  require contrast.size == matches.size, uniformity.size == matches.size, pairs.size == matches.size

  last = window.width - 1
  squared_differences = @windows.squared_differences[last..last + matches.size]
  tallies = @windows.tallies[last..last + matches.size]
  orders = if window.order is :symmetric { 2.0 } else { 1.0 }
  for x in 0..matches.size {
    (valid, doubled) = (i32(tallies[x] & 0xffff), i32(tallies[x] >> 16))

    // n squared is n, plus twice the ways to choose two of n. With no pairs, 0 / 0 gives NaN.
    squares = F64(valid + doubled) + 2.0 * F64(matches[x])
    contrast[x] = squared_differences[x] / F64(valid)
    uniformity[x] = squares / (orders * F64(valid) * F64(valid))
    pairs[x] = u32(valid)
  }
}

fn Columns.reset(edit self, size: Size) {
  @squared_differences.clear()
  @squared_differences.grow_to(size, 0.0)
  @tallies.clear()
  @tallies.grow_to(size, 0)
}

// Adds one row of a block's pairs to the columns, and takes another away.
simd fn RowSums.exchange(
  edit self,
  patch: Patch,
  window: Window,
  block: Block,
  gained_row: Int,
  lost_row: Int?,
) {
  equal_tally: Tally = if window.order is :symmetric { 0x1_0001 } else { 1 }
  for x in 0..patch.columns + block.width - 1 by 16 {
    (gained, gained_tallies) = parts_of(patch.pairs<16>(block.offset, x, gained_row), equal_tally)
    (lost, lost_tallies) = match lost_row {
      some(row) => parts_of(patch.pairs<16>(block.offset, x, row), equal_tally)
      none => ([i32(0); 16], [Tally(0); 16])
    }

    var squares = [0.0; 16], tallies = [Tally(0); 16]
    for k in 0..16 {
      squares[k] = F64(gained[k]) * F64(gained[k]) - F64(lost[k]) * F64(lost[k])
    }

    for k in 0..16 { tallies[k] = gained_tallies[k] -% lost_tallies[k] }
    @entering.add(x + window.width - block.width, squares, tallies)
    @leaving.add(x + window.width, squares, tallies)
  }
}

// Returns each pair's difference and its tally, which are both zero if it's masked.
inline fn parts_of(pairs: Pairs<16>, equal_tally: Tally) -> ([i32; 16], [Tally; 16]) {
  var differences = [i32(0); 16], tallies = [Tally(0); 16]
  for k in 0..16 {
    difference = i32(pairs.firsts[k]) - i32(pairs.seconds[k])
    differences[k] = if pairs.is_masked[k] { 0 } else { difference }
    tallies[k] = if pairs.is_masked[k] { 0 } else if difference == 0 { equal_tally } else { 1 }
  }

  (differences, tallies)
}

inline fn Columns.add(edit self, at: Int, squares: [F64; 16], tallies: [Tally; 16]) {
  edit old_squares = @squared_differences[at..at + 16]
  edit old_tallies = @tallies[at..at + 16]
  for k in 0..16 { old_squares[k] += squares[k] }
  for k in 0..16 { old_tallies[k] = old_tallies[k] +% tallies[k] }
}

// Sets each of the first `size` columns to the sums of the window that ends there.
simd fn add_up(edit windows: Columns, entering: Columns, leaving: Columns, size: Size) {
  edit squares = windows.squared_differences[..size]
  edit tallies = windows.tallies[..size]
  (squares_in, squares_out) =
    (entering.squared_differences[..size], leaving.squared_differences[..size])
  (tallies_in, tallies_out) = (entering.tallies[..size], leaving.tallies[..size])

  var squares_before = [0.0; 8], at: Size = 0
  while at + 8 <= size {
    var sums = [0.0; 8]
    for k in 0..8 { sums[k] = squares_in[at + k] - squares_out[at + k] }
    sums = add_floats_from<4>(add_floats_from<2>(add_floats_from<1>(sums)))
    for k in 0..8 { squares[at + k] = sums[k] + squares_before[k] }
    for k in 0..8 { squares_before[k] += sums[7] }
    at += 8
  }

  var tallies_before = [Tally(0); 16]
  at = 0
  while at + 16 <= size {
    var sums = [Tally(0); 16]
    for k in 0..16 { sums[k] = tallies_in[at + k] -% tallies_out[at + k] }
    sums = add_tallies_from<8>(add_tallies_from<4>(add_tallies_from<2>(add_tallies_from<1>(sums))))
    for k in 0..16 { tallies[at + k] = sums[k] +% tallies_before[k] }
    for k in 0..16 { tallies_before[k] = tallies_before[k] +% sums[15] }
    at += 16
  }
}

// Adds to each lane the one that's `back` before it. Doubling `back` each time gives running sums.
inline fn add_floats_from<back>(lanes: [F64; 8]) -> [F64; 8] {
  var sums = [0.0; 8]
  for k in 0..8 {
    sums[k] = lanes[k] + if k >= back { lanes[k - back] } else { 0.0 }
  }

  sums
}

inline fn add_tallies_from<back>(lanes: [Tally; 16]) -> [Tally; 16] {
  var sums = [Tally(0); 16]
  for k in 0..16 {
    sums[k] = lanes[k] +% if k >= back { lanes[k - back] } else { 0 }
  }

  sums
}
