// How the lanes' pairs change with each cell, and why they're the windows' pairs after a step.
part of strip_sweep

// The pairs that are held at one place, from the steps before `end`.
spec fn Sweep.column(self, held: Held, at: Int, end: Int) -> [Pair] {
  decreases end

  if end <= 0 { return [] }
  cell = Cell { at, step: end - 1 }
  @column(held, at, end - 1) + if @holds(held, cell) { listed(@pair(cell)) } else { [] }
}

// The pairs that are held for lane k, from the places before `end`.
spec fn Sweep.columns(self, held: Held, k: Int, end: Int) -> [Pair] {
  decreases end

  if end <= 0 { return [] }
  @columns(held, k, end - 1)
    + if @covers(k, end - 1) { @column(held, end - 1, @raster.height) } else { [] }
}

pub proof fn place_has_a_run(sweep: Sweep, at: Int) {
  require sweep.is_valid(), 0 <= at < sweep.size

  spec number = sweep.run_at(at)

  claim 0 <= number < sweep.runs.size and sweep.runs[number].start <= at < sweep.runs[number].end()
}

pub proof fn cell_is_in_run(sweep: Sweep, number: Int, cell: Cell) {
  require sweep.is_valid(), 0 <= number < sweep.runs.size

  spec run = sweep.runs[number]
  spec position = cell.at - run.start

  require run.start <= cell.at < run.end()

  claim sweep.run_at(cell.at) == number and sweep.stay(cell.at) == run.block.height
  claim sweep.pair(cell)
    == sweep.layer(run).pair_at(sweep.strip.x + position, sweep.row(run.block.height, cell.step))
  claim every k: Int {
    sweep.covers(k, cell.at) == (k <= position < k + run.block.width)
  }
}

// A valid pair enters in one of the steps that `Strip.has_entering` allows.
pub proof fn cell_is_inside(sweep: Sweep, cell: Cell) {
  require sweep.is_valid()

  claim if sweep.pair(cell) is not none {
    sweep.window.height - sweep.stay(cell.at) <= cell.step < sweep.raster.height
  }

  if 0 <= cell.at < sweep.size {
    run = sweep.runs[sweep.run_at(cell.at)]
    prove run.block.fits(sweep.window.width, sweep.window.height)
  }
}

proof fn column_changes(sweep: Sweep, less: Held, more: Held, cell: Cell, at: Int, end: Int) {
  require sweep.differ_by(less, more, cell)
  decreases end

  spec added = if at == cell.at and 0 <= cell.step < end { listed(sweep.pair(cell)) } else { [] }

  claim are_same_pairs(sweep.column(more, at, end), sweep.column(less, at, end) + added)

  if end > 0 { column_changes(sweep, less, more, cell, at, end - 1) }
}

proof fn columns_change(sweep: Sweep, less: Held, more: Held, cell: Cell, k: Int, end: Int) {
  require sweep.differ_by(less, more, cell)
  require sweep.pair(cell) is none or 0 <= cell.step < sweep.raster.height
  decreases end

  spec added = if cell.at < end and sweep.covers(k, cell.at) {
    listed(sweep.pair(cell))
  } else {
    []
  }

  claim are_same_pairs(sweep.columns(more, k, end), sweep.columns(less, k, end) + added)

  if end > 0 {
    columns_change(sweep, less, more, cell, k, end - 1)
    column_changes(sweep, less, more, cell, end - 1, sweep.raster.height)
  }
}

// A cell makes as many matches as its pair's count was, in each lane that it's in.
pub proof fn lane_gains_a_cell(sweep: Sweep, less: Held, more: Held, cell: Cell, k: Int) {
  require sweep.is_valid(), sweep.differ_by(less, more, cell)

  spec added = if sweep.covers(k, cell.at) { listed(sweep.pair(cell)) } else { [] }
  spec found = if sweep.pair(cell) is some(pair) and sweep.covers(k, cell.at) {
    sweep.count(less, k, pair)
  } else {
    0
  }

  claim are_same_pairs(sweep.lane(more, k), sweep.lane(less, k) + added)
  claim sweep.matches(more, k) == sweep.matches(less, k) + found
  claim every pair: Pair {
    sweep.count(more, k, pair)
      == sweep.count(less, k, pair)
        + if sweep.pair(cell) == pair { sweep.amount(cell, k) } else { 0 }
  }

  cell_is_inside(sweep, cell)
  columns_change(sweep, less, more, cell, k, sweep.size)
  tally.matches_ignore_order(sweep.lane(more, k), sweep.lane(less, k) + added, sweep.window.order)
}

pub proof fn lanes_agree(sweep: Sweep, a: Held, b: Held, k: Int) {
  require sweep.agree(a, b)

  claim sweep.lane(a, k) == sweep.lane(b, k) and sweep.matches(a, k) == sweep.matches(b, k)
  claim every pair: Pair { sweep.count(a, k, pair) == sweep.count(b, k, pair) }

  columns_agree(sweep, a, b, k, sweep.size)
}

proof fn columns_agree(sweep: Sweep, a: Held, b: Held, k: Int, end: Int) {
  require sweep.agree(a, b)
  decreases end

  claim sweep.columns(a, k, end) == sweep.columns(b, k, end)

  if end > 0 { columns_agree(sweep, a, b, k, end - 1) }
}

// A lane has a pair only if a cell that's held has it.
pub proof fn lane_lacks(sweep: Sweep, held: Held, k: Int, pair: Pair) {
  require every cell: Cell { not sweep.holds(held, cell) or sweep.pair(cell) != pair }

  claim sweep.lane(held, k).count_of(pair) == 0 and sweep.count(held, k, pair) == 0

  columns_lack(sweep, held, k, pair, sweep.size)
}

proof fn columns_lack(sweep: Sweep, held: Held, k: Int, pair: Pair, end: Int) {
  require every cell: Cell { not sweep.holds(held, cell) or sweep.pair(cell) != pair }
  decreases end

  claim sweep.columns(held, k, end).count_of(pair) == 0

  if end > 0 {
    columns_lack(sweep, held, k, pair, end - 1)
    prove every step in 0..sweep.raster.height + 1 {
      sweep.column(held, end - 1, step).count_of(pair) == 0
    }
  }
}

// The table is empty before the first step and after the last.
pub proof fn lane_is_empty(sweep: Sweep, step: Int, k: Int) {
  require sweep.is_valid(), step == 0 or step == sweep.raster.height + sweep.window.height

  spec held = before_step(step)

  claim every cell: Cell { not sweep.holds(held, cell) }
  claim sweep.lane(held, k) == [] and sweep.matches(held, k) == 0

  prove every cell: Cell { not sweep.holds(held, cell) } by { cell_is_inside(sweep, cell) }
  if sweep.lane(held, k).first() is some(pair) { lane_lacks(sweep, held, k, pair) }
}

// The part of a block's column that has entered before the step `end`.
spec fn Sweep.entered_column(self, run: Run, x: Int, step: Int, end: Int) -> [Pair] {
  rows = min(max(end - (step - run.block.height + 1), 0), run.block.height)
  top = if @strip.is_upward { @top(step) + run.block.height - rows } else { @top(step) }
  @layer(run).rectangle(x, x + 1, top, top + rows)
}

proof fn column_is_the_blocks(sweep: Sweep, number: Int, at: Int, step: Int, end: Int) {
  require sweep.is_valid(), 0 <= number < sweep.runs.size

  spec run = sweep.runs[number]
  spec x = sweep.strip.x + at - run.start

  require run.start <= at < run.end()
  decreases end - min(step - run.block.height + 1, 0)

  claim are_same_pairs(
    sweep.column(before_step(step + 1), at, end),
    sweep.entered_column(run, x, step, end),
  )

  cell = Cell { at, step: end - 1 }
  if end > min(step - run.block.height + 1, 0) {
    column_is_the_blocks(sweep, number, at, step, end - 1)
    cell_is_in_run(sweep, number, cell)
    row = sweep.row(run.block.height, end - 1)
    prove sweep.layer(run).row(x, x + 1, row) == listed(sweep.pair(cell))
    if step - run.block.height < end - 1 <= step {
      if sweep.strip.is_upward {
        fresh.top_row_splits(sweep.layer(run), x, x + 1, row, sweep.top(step) + run.block.height)
      }
    }
  }
}

proof fn column_is_whole(sweep: Sweep, held: Held, at: Int, end: Int) {
  require sweep.is_valid(), end >= sweep.raster.height
  decreases end - sweep.raster.height

  claim sweep.column(held, at, end) == sweep.column(held, at, sweep.raster.height)

  if end > sweep.raster.height {
    column_is_whole(sweep, held, at, end - 1)
    cell_is_inside(sweep, Cell { at, step: end - 1 })
  }
}

proof fn run_is_the_block(sweep: Sweep, number: Int, k: Int, step: Int, positions: Int) {
  require sweep.is_valid(), 0 <= number < sweep.runs.size, k >= 0

  spec run = sweep.runs[number]
  spec held = before_step(step + 1)
  spec left = sweep.strip.x + k
  spec right = left + min(max(positions - k, 0), run.block.width)
  spec top = sweep.top(step)
  spec bottom = top + run.block.height

  require 0 <= positions <= run.size
  decreases positions

  claim are_same_pairs(
    sweep.columns(held, k, run.start + positions),
    sweep.columns(held, k, run.start) + sweep.layer(run).rectangle(left, right, top, bottom),
  )

  fresh.rectangle_fits(sweep.layer(run), left, right, top, bottom)
  if positions > 0 {
    at = run.start + positions - 1
    run_is_the_block(sweep, number, k, step, positions - 1)
    cell_is_in_run(sweep, number, Cell { at, step })
    if sweep.covers(k, at) {
      end = max(step + 1, sweep.raster.height)
      column_is_the_blocks(sweep, number, at, step, end)
      column_is_whole(sweep, held, at, end)
      fresh.columns_split(sweep.layer(run), left, right - 1, right, top, bottom)
    }
  }
}

proof fn runs_are_the_blocks(sweep: Sweep, count: Int, k: Int, step: Int) {
  require sweep.is_valid(), 0 <= count <= sweep.runs.size, 0 <= k < sweep.lanes
  decreases count

  spec end = if count == 0 { 0 } else { sweep.runs[count - 1].end() }
  spec blocks = sweep.window.blocks[..count]

  claim are_same_pairs(
    sweep.columns(before_step(step + 1), k, end),
    pairs_of_blocks(blocks, sweep.window.order, sweep.raster, sweep.strip.x + k, sweep.top(step)),
  )

  if count > 0 {
    runs_are_the_blocks(sweep, count - 1, k, step)
    run_is_the_block(sweep, count - 1, k, step, sweep.runs[count - 1].size)
  }
}

// After a step, each lane has just the pairs of its window.
pub proof fn lane_is_the_window(sweep: Sweep, k: Int, step: Int) {
  require sweep.is_valid(), 0 <= k < sweep.lanes

  spec pairs = sweep.window.pairs_at(sweep.raster, sweep.strip.x + k, sweep.top(step))

  claim are_same_pairs(sweep.lane(before_step(step + 1), k), pairs)
  claim sweep.matches(before_step(step + 1), k) == matches_of(pairs, sweep.window.order)

  runs_are_the_blocks(sweep, sweep.runs.size, k, step)
  tally.matches_ignore_order(sweep.lane(before_step(step + 1), k), pairs, sweep.window.order)
}

proof fn columns_are_fewer(sweep: Sweep, less: Held, more: Held, k: Int, end: Int) {
  require every cell: Cell { sweep.holds(more, cell) or not sweep.holds(less, cell) }
  decreases end

  claim sweep.columns(less, k, end).size <= sweep.columns(more, k, end).size

  if end > 0 {
    columns_are_fewer(sweep, less, more, k, end - 1)
    prove every step in 0..sweep.raster.height + 1 {
      sweep.column(less, end - 1, step).size <= sweep.column(more, end - 1, step).size
    }
  }
}

// So a count always fits in 16 bits, and the matches in 30.
pub proof fn lane_fits(sweep: Sweep, held: Held, k: Int, step: Int) {
  require sweep.is_valid(), 0 <= k < sweep.lanes, sweep.is_among(held, step)

  claim 0 <= sweep.matches(held, k) < 1 << 30
  claim every pair: Pair { sweep.count(held, k, pair) <= 2 * sweep.window.capacity }

  (pairs, x, y) = (sweep.lane(held, k), sweep.strip.x + k, sweep.top(step))
  columns_are_fewer(sweep, held, before_step(step + 1), k, sweep.size)
  lane_is_the_window(sweep, k, step)
  tally.sums_ignore_order(
    sweep.lane(before_step(step + 1), k),
    sweep.window.pairs_at(sweep.raster, x, y),
  )
  strip_window.blocks_fit(sweep.window.blocks, sweep.window.order, sweep.raster, x, y)
  prove pairs.size <= sweep.window.capacity
  tally.matches_give_squares(pairs, sweep.window.order)
  prove pairs.size * pairs.size <= 32_767 * 32_767
}

pub proof fn sweep_is_valid<C: Count, n>(edge: Edge<C, n>, patch: Patch, strip: Strip) {
  require n > 0, can_slide(patch, edge.window, strip, n)

  spec sweep = sweep_of(edge, patch, strip)

  claim sweep.is_valid() and sweep.has_increments(edge.increments)

  prove sweep.is_valid()
  prove every cell: Cell {
    every k in 0..n {
      edge.increments.get(sweep.increment(cell) + k) is some(change)
        and amount_of(change) == sweep.amount(cell, k)
    }
  } by {
    unfold sweep.increment(cell)
    if sweep.pair(cell) is some(pair) {
      place_has_a_run(sweep, cell.at)
      cell_is_in_run(sweep, sweep.run_at(cell.at), cell)
      run = sweep.runs[sweep.run_at(cell.at)]
      at = run.first_increment + 2 * n * (cell.at - run.start) + k
      prove amount_of(edge.increments[at]) == run.amount(cell.at - run.start, k, 1)
    }
  }
}

// Whether a table has read a cell's pair, and worked out its increment.
pub proof fn cell_is_read(sweep: Sweep, number: Int, grid: PairGrid, cell: Cell, index: Int) {
  require sweep.is_valid(), 0 <= number < sweep.runs.size

  spec run = sweep.runs[number]
  spec position = cell.at - run.start

  require grid.shows(sweep.layer(run)), run.start <= cell.at < run.end()
  require sweep.window.height - run.block.height <= cell.step < sweep.raster.height
  require index
    == sweep.row(run.block.height, cell.step) * sweep.raster.width + sweep.strip.x + position

  claim sweep.pair(cell) == grid.pair_at(index, sweep.window.order)
  claim sweep.stay(cell.at) == run.block.height
  claim sweep.increment(cell) == match sweep.pair(cell) {
    some(pair) => run.first_increment
      + 2 * sweep.lanes * position
      + if pair.0 == pair.1 { sweep.lanes } else { 0 }
    none => 0
  }

  cell_is_in_run(sweep, number, cell)
  prove run.block.fits(sweep.window.width, sweep.window.height)
}

pub proof fn path_is_followed(sweep: Sweep, patch: Patch, block: Block, position: Int, path: Path) {
  require sweep.is_valid(),
    sweep.raster.width == patch.stride,
    path == sweep.strip.path(patch, block, position)

  claim sweep.follows(path, block.height, position)
}

pub proof fn records_add_up(sweep: Sweep, out: [u32], step: Int) {
  require sweep.is_valid()

  claim sweep.has_recorded(out, 0)
  claim if sweep.has_recorded(out, step) and step >= sweep.raster.height {
    has_matches(out, sweep.window, sweep.raster, sweep.strip.x, sweep.strip.x + sweep.lanes)
  }
}

pub proof fn step_is_recorded(
  sweep: Sweep,
  before: [u32],
  after: [u32],
  step: Int,
  matches: [u32],
) {
  require sweep.is_valid(), sweep.strip.has_written(before, after, step, matches)
  require matches.size == sweep.lanes

  spec (window, raster, left) = (sweep.window, sweep.raster, sweep.strip.x)

  claim keeps_left_of(before, after, left)
  claim if sweep.has_recorded(before, step) and sweep.has_totals(before_step(step + 1), matches) {
    sweep.has_recorded(after, step + 1)
  }

  prove every y in 0..sweep.strip.rows {
    every x in left..left + sweep.lanes {
      if y != sweep.top(step) {
        has_matches_at(after, window, raster, x, y) == has_matches_at(before, window, raster, x, y)
      } else {
        has_matches_at(after, window, raster, x, y)
          or not sweep.has_totals(before_step(step + 1), matches)
      }
    }
  } by {
    lane_is_the_window(sweep, x - left, step)
  }
}

pub proof fn matches_are_kept(
  before: [u32],
  after: [u32],
  window: StripWindow,
  raster: Raster,
  left: Int,
  right: Int,
) {
  require 0 <= left, right <= max_columns, keeps_left_of(before, after, right)
  require has_matches(before, window, raster, left, right)

  claim has_matches(after, window, raster, left, right)
}

// A step that's been taken in full leaves what the next one starts with.
pub proof fn step_is_over(sweep: Sweep, step: Int) {
  spec done = Held { step, left: sweep.size, entered: sweep.size }

  claim sweep.agree(done, before_step(step + 1))
  claim every k: Int {
    sweep.matches(done, k) == sweep.matches(before_step(step + 1), k)
  } by {
    lanes_agree(sweep, done, before_step(step + 1), k)
  }
}

// One of the lanes whose windows a place is in.
pub spec fn Sweep.lane_of(self, at: Int) -> Int {
  opaque

  if @runs.get(@run_at(at)) is some(run) { min(at - run.start, @lanes - 1) } else { 0 }
}

// Whether no other cell that's held has this one's pair.
pub spec fn Sweep.is_alone(self, held: Held, cell: Cell) -> Bool {
  opaque

  every other: Cell {
    other == cell or not @holds(held, other) or @pair(other) != @pair(cell)
  }
}

proof fn column_has_cell(sweep: Sweep, held: Held, cell: Cell, pair: Pair, at: Int, end: Int) {
  require sweep.holds(held, cell), sweep.pair(cell) == pair
  decreases end

  spec own = Int(at == cell.at and 0 <= cell.step < end)

  claim sweep.column(held, at, end).count_of(pair) >= own
  claim if sweep.is_alone(held, cell) { sweep.column(held, at, end).count_of(pair) == own }

  if end > 0 { column_has_cell(sweep, held, cell, pair, at, end - 1) }
}

proof fn columns_have_cell(sweep: Sweep, held: Held, cell: Cell, pair: Pair, k: Int, end: Int) {
  require sweep.holds(held, cell), sweep.pair(cell) == pair, 0 <= cell.step < sweep.raster.height
  decreases end

  spec own = Int(cell.at < end and sweep.covers(k, cell.at))

  claim sweep.columns(held, k, end).count_of(pair) >= own
  claim if sweep.is_alone(held, cell) { sweep.columns(held, k, end).count_of(pair) == own }

  if end > 0 {
    columns_have_cell(sweep, held, cell, pair, k, end - 1)
    column_has_cell(sweep, held, cell, pair, end - 1, sweep.raster.height)
  }
}

pub proof fn lane_has_cell(sweep: Sweep, held: Held, cell: Cell, pair: Pair, k: Int) {
  require sweep.is_valid(), sweep.holds(held, cell), sweep.pair(cell) == pair

  claim sweep.count(held, k, pair) >= sweep.amount(cell, k)
  claim if sweep.is_alone(held, cell) { sweep.count(held, k, pair) == sweep.amount(cell, k) }

  columns_have_cell(sweep, held, cell, pair, k, sweep.size)
}

// A cell that's masked or alone makes no matches, and changes no other pair's counts.
pub proof fn lone_cell_changes_nothing(sweep: Sweep, less: Held, more: Held, cell: Cell, k: Int) {
  require sweep.is_valid(), sweep.differ_by(less, more, cell), sweep.is_alone(less, cell)

  claim sweep.matches(more, k) == sweep.matches(less, k)
  claim every pair: Pair {
    sweep.pair(cell) == pair or sweep.count(more, k, pair) == sweep.count(less, k, pair)
  }

  lane_gains_a_cell(sweep, less, more, cell, k)
  if sweep.pair(cell) is some(pair) { lane_lacks(sweep, less, k, pair) }
}
