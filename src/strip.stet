// A strip is n windows side by side, which slide down a patch together, or up it, and share a
// table. A slot of that table has n counts, one for each window, in the lanes of a vector. So a
// pair is looked up once for all the windows that it's in.
//
// A table's running sum is each window's matches: the ways to choose two of its pairs that have the
// same levels. A pair that enters makes as many matches as its count was. A symmetric pair of equal
// levels counts twice, as it does in Haralick's table.
import ./patch { Patch }
import ./window { Block, Window }

// In each step the windows lose their back edge and gain a front one. They start just outside the
// patch and end just outside its other end, so that the table is empty again.
pub data Strip { x: Int, is_upward: Bool, rows: Size, window_height: Size }

pub fn Strip.new(patch: Patch, window: Window, x: Int, is_upward: Bool) -> Strip {
  Strip { x, is_upward, rows: patch.rows, window_height: window.height }
}

pub fn Strip.steps(self) -> Int { @rows + 2 * @window_height - 1 }

// Returns the row of a block's pairs that enters in a step. It leaves `block.height` steps later.
pub fn Strip.entering(self, block: Block, step: Int) -> Int? {
  @row_at(step - @window_height + block.height, @rows + block.height - 1)
}

pub fn Strip.leaving(self, block: Block, step: Int) -> Int? {
  @entering(block, step - block.height)
}

// Returns the row of the patch's windows that a step ends at.
pub fn Strip.row_after(self, step: Int) -> Int? { @row_at(step - @window_height + 1, @rows) }

fn Strip.row_at(self, distance: Int, rows: Int) -> Int? {
  if not 0 <= distance < rows { return none }
  if @is_upward { rows - 1 - distance } else { distance }
}

// The most pairs that a strip's edge can have.
pub const max_edge_size = 1023

// An edge has a run of pairs for each block. This says what each of them adds to a slot.
pub type Edge<n> {
  pub readonly runs: List<Run>,
  pub readonly size: Size,

  // Vectors of n lanes, end to end. The first is all zeros, for a masked pair.
  pub readonly increments: List<u16>,
}

// The run's pairs are at `start..start + size` in the edge. Each has two increments in a row, from
// `first_increment` on. The second is for when its levels are equal.
pub data Run { block: Block, start: Size, size: Size, first_increment: u16 }

pub fn edge_size(window: Window, lanes: Int) -> Int {
  window.blocks.sum(block => block.width + lanes - 1)
}

pub fn Edge.new<n>(window: Window) -> Edge<n> {
  require n > 0, edge_size(window, n) <= max_edge_size

  equal_weight: u16 = if window.order is :symmetric { 2 } else { 1 }
  var runs = List<Run>(), size = 0, increments = List.filled(n, u16(0))
  for block in window.blocks {
    run = Run {
      block,
      start: size,
      size: block.width + n - 1,
      first_increment: u16(increments.size),
    }

    size += run.size
    if runs.first_where(other => other.size == run.size) is some(twin) {
      runs.push(Run { ..run, first_increment: twin.first_increment })
      continue
    }

    runs.push(run)
    for position in 0..run.size {
      for weight in [1, equal_weight] {
        for lane in 0..n {
          increments.push(if lane <= position < lane + block.width { 0 -% weight } else { 0 })
        }
      }
    }
  }

  increments.grow_to(65_536 + n, 0)
  Edge { runs, size, increments }
}

// Counts are kept negated, modulo 2^16. An increment of -1 is then also a mask that picks out the
// lanes of the pair's windows, and so is one of -2, since it's only added to even counts.
//
// Adds a pair to a slot's counts, and returns the matches that it makes.
pub inline fn count_in<n>(edit counts: [u16], increment: [u16]) -> [u16; n] {
  require counts.size == n, increment.size == n

  (before, change) = (lanes_of<n>(counts), lanes_of<n>(increment))
  var matches = [u16(0); n]
  for k in 0..n { matches[k] = 0 -% (before[k] & change[k]) }
  for k in 0..n { counts[k] = before[k] +% change[k] }
  matches
}

// Takes a pair from a slot's counts, and returns the matches that it was in.
pub inline fn count_out<n>(edit counts: [u16], increment: [u16]) -> [u16; n] {
  require counts.size == n, increment.size == n

  change = lanes_of<n>(increment)
  var after = lanes_of<n>(counts), matches = [u16(0); n]
  for k in 0..n { after[k] = after[k] -% change[k] }
  for k in 0..n { matches[k] = 0 -% (after[k] & change[k]) }
  for k in 0..n { counts[k] = after[k] }
  matches
}

inline fn lanes_of<n>(items: [u16]) -> [u16; n] {
  require items.size == n

  var lanes = [u16(0); n]
  for k in 0..n { lanes[k] = items[k] }
  lanes
}
