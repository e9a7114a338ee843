// A strip is n windows side by side, which slide down a patch together, or up it, and share a
// table. A slot of that table has n counts, one for each window, in the lanes of a vector. So a
// pair is looked up once for all the windows that it's in.
//
// A table's running sum is each window's matches: the ways to choose two of its pairs that have the
// same levels. A pair that enters makes as many matches as its count was. A symmetric pair of equal
// levels counts twice, as it does in Haralick's table. So a window's matches are below 2^30, and
// the wrapping operators on them only ever see sums that fit.
import ./strip_lanes { Count, amount_of }
import ./strip_patch { Column, Patch, Rows, max_columns, max_rows }
import ./strip_window { Block, Side, StripWindow, max_side }

part proofs/strip

// The most windows that a strip has.
pub const strip_width = 32

// In each step the windows lose their back edge and gain a front one. They start just outside the
// patch and end just outside its other end, so that the table is empty again.
pub data Strip { x: Column, is_upward: Bool, rows: Rows, window_height: Side }

pub type Step = Int where -max_side <= it <= max_rows + 2 * max_side

pub fn Strip.new(patch: Patch, window: StripWindow, x: Column, is_upward: Bool) -> Strip {
  Strip { x, is_upward, rows: patch.rows, window_height: window.height }
}

pub fn Strip.steps(self) -> Step { @rows + 2 * @window_height - 1 }

// Whether a step adds a row to a block of this height. That row leaves `height` steps later.
pub fn Strip.has_entering(self, height: Side, step: Step) -> Bool {
  @window_height - height <= step < @rows + @window_height - 1
}

// The steps in which a block gains a row of pairs, and where those rows are in its grid.
pub data Path { first_step: Step, end_step: Step, origin: i32, pace: i32 }

// `at` is a position in the block's run.
pub fn Strip.path(self, patch: Patch, block: Block, at: Int) -> Path {
  (first_step, end_step) = (@window_height - block.height, @rows + @window_height - 1)
  (origin_row, direction) = if @is_upward { (end_step - 1, -1) } else { (-first_step, 1) }
  Path {
    first_step,
    end_step,
    origin: i32(origin_row * patch.stride + @x + at),
    pace: i32(direction * patch.stride),
  }
}

pub fn Path.index_at(self, step: Step) -> Int { @origin + step * @pace }

// Writes the windows' matches after a step, if they're inside the patch. `out` has a row of
// `max_columns` for each of the patch's.
pub inline fn Strip.record<n>(self, step: Step, matches: [u32; n], edit out: [u32]) {
  claim @has_written(old out, out, step, matches)

  distance = step - @window_height + 1
  if not 0 <= distance < @rows { return }

  row = if @is_upward { @rows - 1 - distance } else { distance }
  start = row * max_columns + @x
  edit part = out[start..start + n]
  for k in 0..n { part[k] = matches[k] }
}

// The most pairs that a strip's edge can have.
pub const max_edge_size = 1023

// There's room for a vector at any index that fits in 16 bits, so reading one needs no guard.
pub const increments_size = 65_536 + strip_width

pub type EdgeSize = Int where 0 <= it <= max_edge_size

// An edge has a run of pairs for each block. This says what each of them adds to a slot.
pub type Edge<C: Count, n> {
  pub readonly runs: List<Run>,
  pub readonly size: EdgeSize,

  // Vectors of n lanes, end to end. The first is all zeros, for a masked pair.
  pub readonly increments: List<C>,
  pub readonly window: ProofOnly<StripWindow>,
}
  claim are_runs_of(@runs, @window, n, @window.blocks.size, @size)
  claim @increments.size == increments_size and every k in 0..n { amount_of(@increments[k]) == 0 }
  claim every run in @runs {
    run.has_increments(@increments, n, equal_weight_of(@window), run.size)
  }

// The run's pairs are at `start..start + size` in the edge. Each has two increments in a row, from
// `first_increment` on. The second is for when its levels are equal.
pub data Run { block: Block, start: EdgeSize, size: EdgeSize, first_increment: u16 }

pub fn edge_size(window: StripWindow, lanes: Int) -> Int {
  window.blocks.sum(block => block.width + lanes - 1)
}

pub fn Edge.new(window: StripWindow) -> Edge<C, n> {
  require n > 0, edge_size(window, n) <= max_edge_size

  claim result.window == window and result.size == edge_size(window, n)

  equal_weight: u16 = if window.order is :symmetric { 2 } else { 1 }
  var runs = List<Run>(), size = 0, increments = List.filled(n, C.wrapping(0))
  for done, block in window.blocks {
    invariant are_runs_of(runs, window, n, done, size) and n <= increments.size <= n + 2 * n * size
    invariant size == window.blocks[..done].sum(each => each.width + n - 1)
    invariant every k in 0..n { amount_of(increments[k]) == 0 }
    invariant every run in runs { run.has_increments(increments, n, equal_weight, run.size) }

    run = Run {
      block,
      start: size,
      size: block.width + n - 1,
      first_increment: u16(increments.size),
    }

    size += run.size
    if runs.first_where(other => other.size == run.size) is some(twin) {
      runs.push(Run { ..run, first_increment: twin.first_increment })
      continue
    }

    prove size <= max_edge_size
    spec before = increments
    add_increments<C, n>(edit increments, run, equal_weight)
    proof increments_stay(runs, before, increments, n, equal_weight)
    runs.push(run)
  }

  spec before = increments
  increments.grow_to(increments_size, C.wrapping(0))
  proof increments_stay(runs, before, increments, n, equal_weight)
  Edge { runs, size, increments, window: proof_only(window) }
}

fn add_increments<C: Count, n>(edit increments: List<C>, run: Run, equal_weight: u16) {
  proved require run.first_increment == increments.size and 1 <= equal_weight <= 2
  proved require increments.size + 2 * n * run.size <= 65_536
  claim increments.size == old increments.size + 2 * n * run.size
  claim every at in 0..old increments.size { identical(increments[at], (old increments)[at]) }
  claim run.has_increments(increments, n, equal_weight, run.size)

  for position in 0..run.size {
    add_increment<C, n>(edit increments, run, position, 1)
    add_increment<C, n>(edit increments, run, position, equal_weight)
  }
}

fn add_increment<C: Count, n>(edit increments: List<C>, run: Run, position: Int, weight: u16) {
  spec start = old increments.size

  proved require 1 <= weight <= 2
  claim increments.size == start + n
  claim every at in 0..start { identical(increments[at], (old increments)[at]) }
  claim every at in start..start + n {
    amount_of(increments[at]) == run.amount(position, at - start, weight)
  }

  for lane in 0..n {
    is_inside = lane <= position < lane + run.block.width
    increments.push(C.wrapping(if is_inside { 0 -% weight } else { 0 }))
  }
}

pub fn power_of_two_from(least: Int) -> Int {
  claim least <= result < 2 * least and result.is_power_of_two()

  1 << (least - 1).bit_width()
}
