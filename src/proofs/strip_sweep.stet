// Says which pairs each of a strip's windows holds as it slides, and partway through a step. The
// proofs of both tables rest on this. It's never built.
import ../spec/fresh { Layer, Raster, listed }
import ../spec/tally { Pair, are_same_pairs, matches_of, weight_of }
import ../strip { Edge, Path, Run, Strip, are_runs_of, strip_width }
import ../strip_lanes { Count, amount_of }
import ../strip_patch { PairGrid, Patch, max_columns }
import ../strip_window { Block, StripWindow, pairs_of_blocks }

part strip_sweep_lemmas

// One slide of a strip through a patch. It has a window for each lane.
pub spec data Sweep {
  window: StripWindow,
  raster: Raster,
  strip: Strip,
  runs: List<Run>,
  size: Int,
  lanes: Int,
}

// The pair that enters at one place of the edge, in one step.
pub spec data Cell { at: Int, step: Int }

// The cells that a table holds during a step. Those that leave in that step are gone from the
// places before `left`, unless they're `late`. Those that enter have done so before `entered`.
pub spec data Held { step: Int, left: Int, entered: Int, late: List<Cell> = [] }

pub spec fn sweep_of<C: Count, n>(edge: Edge<C, n>, patch: Patch, strip: Strip) -> Sweep {
  raster = patch.raster(edge.window)
  Sweep { window: edge.window, raster, strip, runs: edge.runs, size: edge.size, lanes: n }
}

// Whether a strip of this many windows can slide through the patch.
pub spec fn can_slide(patch: Patch, window: StripWindow, strip: Strip, lanes: Int) -> Bool {
  patch.has_room_for(window)
    and strip.rows == patch.rows
    and strip.window_height == window.height
    and strip.x + lanes <= min(max_columns, patch.columns + strip_width)
}

// Whether `out` has the matches of the window (x, y).
pub spec fn has_matches_at(
  out: [u32],
  window: StripWindow,
  raster: Raster,
  x: Int,
  y: Int,
) -> Bool {
  opaque

  out.get(y * max_columns + x) is some(matches)
    and matches == matches_of(window.pairs_at(raster, x, y), window.order)
}

// The same for all of a patch's windows in some columns.
pub spec fn has_matches(
  out: [u32],
  window: StripWindow,
  raster: Raster,
  left: Int,
  right: Int,
) -> Bool {
  every y in 0..raster.height - window.height + 1 {
    every x in left..right { has_matches_at(out, window, raster, x, y) }
  }
}

// Whether the windows left of a column have kept what was recorded for them.
pub spec fn keeps_left_of(before: [u32], after: [u32], column: Int) -> Bool {
  after.size == before.size
    and every at in 0..after.size { at % max_columns >= column or after[at] == before[at] }
}

// Whether `out` has the matches of the strip's windows before a step.
pub spec fn Sweep.has_recorded(self, out: [u32], step: Int) -> Bool {
  opaque

  every y in 0..@strip.rows {
    every x in @strip.x..@strip.x + @lanes {
      if (if @strip.is_upward { y > @top(step) } else { y < @top(step) }) {
        has_matches_at(out, @window, @raster, x, y)
      }
    }
  }
}

// Whether this is where a block's pairs are in its grid, from a position in its run on.
pub spec fn Sweep.follows(self, path: Path, height: Int, position: Int) -> Bool {
  path.first_step == @window.height - height
    and path.end_step == @raster.height
    and every step in Int(path.first_step)..path.end_step {
      path.origin + step * path.pace == @row(height, step) * @raster.width + @strip.x + position
    }
}

// Whether these are the lanes' matches.
pub spec fn Sweep.has_totals(self, held: Held, matches: [u32]) -> Bool {
  matches.size == @lanes and every k in 0..@lanes { matches[k] == @matches(held, k) }
}

// Where a cell's increment is, in its edge's list.
pub spec fn Sweep.increment(self, cell: Cell) -> Int {
  opaque

  pair = @pair(cell) else return 0
  run = @runs.get(@run_at(cell.at)) else return 0
  run.first_increment
    + 2 * @lanes * (cell.at - run.start)
    + if pair.0 == pair.1 { @lanes } else { 0 }
}

// Whether the list has each cell's amounts.
pub spec fn Sweep.has_increments<C: Count>(self, increments: [C]) -> Bool {
  opaque

  every cell: Cell {
    every k in 0..@lanes {
      increments.get(@increment(cell) + k) is some(change) and amount_of(change) == @amount(cell, k)
    }
  }
}

pub spec fn Sweep.is_valid(self) -> Bool {
  opaque

  are_runs_of(@runs, @window, @lanes, @window.blocks.size, @size)
    and @strip.window_height == @window.height
    and @raster.height == @strip.rows + @window.height - 1
    and 0 < @lanes
    and @strip.x + @lanes <= min(max_columns, @raster.width - @window.width)
}

pub spec fn Sweep.layer(self, run: Run) -> Layer { @window.layer(@raster, run.block) }

// The top row of the windows after a step.
pub spec fn Sweep.top(self, step: Int) -> Int {
  distance = step - @window.height + 1
  if @strip.is_upward { @strip.rows - 1 - distance } else { distance }
}

// The row of pairs that a block of this height gains in a step.
pub spec fn Sweep.row(self, height: Int, step: Int) -> Int {
  if @strip.is_upward { @top(step) } else { @top(step) + height - 1 }
}

// The number of the run that a place of the edge is in.
pub spec fn Sweep.run_at(self, at: Int) -> Int {
  opaque

  @runs.find_where(run => at < run.end()) else @runs.size
}

// Returns none if the pair is masked, or outside the patch.
pub spec fn Sweep.pair(self, cell: Cell) -> Pair? {
  opaque

  claim result is none or 0 <= cell.at < @size

  if not 0 <= cell.at < @size { return none }
  run = try @runs.get(@run_at(cell.at))
  @layer(run).pair_at(@strip.x + cell.at - run.start, @row(run.block.height, cell.step))
}

// For how many steps the pairs at a place stay.
pub spec fn Sweep.stay(self, at: Int) -> Int {
  opaque

  claim 1 <= result <= @window.height

  if @runs.get(@run_at(at)) is some(run) { min(run.block.height, @window.height) } else { 1 }
}

// Whether the pairs at a place are in the window of lane k.
pub spec fn Sweep.covers(self, k: Int, at: Int) -> Bool {
  opaque

  @runs.get(@run_at(at)) is some(run) and k <= at - run.start < k + run.block.width
}

// What a cell adds to a count in lane k.
pub spec fn Sweep.amount(self, cell: Cell, k: Int) -> Int {
  if @pair(cell) is some(pair) and @covers(k, cell.at) { weight_of(pair, @window.order) } else { 0 }
}

pub spec fn Sweep.holds(self, held: Held, cell: Cell) -> Bool {
  first = held.step - @stay(cell.at) + Int(cell.at < held.left)
  @pair(cell) is not none
    and (first <= cell.step < held.step + Int(cell.at < held.entered) or held.late.has(cell))
}

// What's held before a step begins.
pub spec fn before_step(step: Int) -> Held { Held { step, left: 0, entered: 0 } }

// The pairs that are held for the window of lane k.
pub spec fn Sweep.lane(self, held: Held, k: Int) -> [Pair] {
  opaque

  @columns(held, k, @size)
}

pub spec fn Sweep.matches(self, held: Held, k: Int) -> Int {
  opaque

  matches_of(@lane(held, k), @window.order)
}

// What a pair's slot should have in lane k.
pub spec fn Sweep.count(self, held: Held, k: Int, pair: Pair) -> Int {
  opaque

  claim result >= 0 and (weight_of(pair, @window.order) == 1 or result % 2 == 0)

  weight_of(pair, @window.order) * @lane(held, k).count_of(pair)
}

// Whether `more` has a cell that `less` lacks, unless that's masked, and they're otherwise the
// same.
pub spec fn Sweep.differ_by(self, less: Held, more: Held, cell: Cell) -> Bool {
  not @holds(less, cell)
    and @holds(more, cell) == (@pair(cell) is not none)
    and every other: Cell { other == cell or @holds(less, other) == @holds(more, other) }
}

pub spec fn Sweep.agree(self, a: Held, b: Held) -> Bool {
  every cell: Cell { @holds(a, cell) == @holds(b, cell) }
}

// Whether all that's held is in the windows after this step.
pub spec fn Sweep.is_among(self, held: Held, step: Int) -> Bool {
  every cell: Cell {
    if @holds(held, cell) { step - @stay(cell.at) < cell.step <= step }
  }
}
