// Why the direct table's matches are right, unless it notices an overflow.
part of strip_direct_table

// Whether the parts lie end to end up to `size`, and have the heights of their runs.
spec fn are_parts_of(parts: [Part], runs: [Run], size: Int) -> Bool {
  size == (if parts.last() is some(last) { last.start + last.size } else { 0 })
    and every i in 0..parts.size {
      parts[i].start == (if i == 0 { 0 } else { parts[i - 1].start + parts[i - 1].size })
        and parts[i].start + parts[i].size <= size
        and parts[i].size > 0
        and parts[i].is_of(runs)
    }
}

spec fn Part.is_of(self, runs: [Run]) -> Bool {
  every run in runs {
    run.end() <= @start or @start + @size <= run.start or run.block.height == @height
  }
}

// No pair finds a higher count than this.
spec fn count_limit<C: Count>(window: StripWindow) -> Int { min(2 * window.capacity, C.most) }

spec fn is_clear<C: Count>(counts: [C], from: Int) -> Bool {
  every at in max(from, 0)..counts.size { counts[at].widened() == 0 }
}

// Whether two different pairs never share a slot while they're in the windows together.
spec fn suits(hash: Hash, sweep: Sweep) -> Bool {
  opaque

  every a: Cell {
    every b: Cell {
      if sweep.pair(a) is some(one) and sweep.pair(b) is some(other) and one != other {
        a.step + sweep.stay(a.at) <= b.step
          or b.step + sweep.stay(b.at) <= a.step
          or slot_of(hash, one) != slot_of(hash, other)
      }
    }
  }
}

spec fn slot_of(hash: Hash, pair: Pair) -> Int {
  opaque

  claim 0 <= result < hash.slots

  hash.slot_of(pair.0, pair.1)
}

spec fn spot_of(course: Course, sweep: Sweep, cell: Cell) -> Spot {
  block = sweep.run_at(cell.at)
  start = if sweep.runs.get(block) is some(run) { Int(run.start) } else { 0 }
  Spot {
    block,
    at: sweep.strip.x - course.x + cell.at - start,
    row: sweep.row(sweep.stay(cell.at), cell.step),
  }
}

spec fn is_on(course: Course, sweep: Sweep) -> Bool {
  sweep.is_valid()
    and course.window == sweep.window
    and course.raster == sweep.raster
    and course.x <= sweep.strip.x <= course.x + strip_width - sweep.lanes
}

proof fn cell_is_a_spot(course: Course, sweep: Sweep, cell: Cell) {
  require is_on(course, sweep)

  claim sweep.pair(cell) is none or course.pair_at(spot_of(course, sweep, cell)) == sweep.pair(cell)

  if sweep.pair(cell) is not none { sweeps.place_has_a_run(sweep, cell.at) }
}

proof fn hash_suits_sweep(hash: Hash, course: Course, sweep: Sweep) {
  require is_on(course, sweep), hash.is_perfect(course)

  claim suits(hash, sweep)

  prove every a: Cell {
    every b: Cell {
      if sweep.pair(a) is some(one) and sweep.pair(b) is some(other) and one != other {
        a.step + sweep.stay(a.at) <= b.step
          or b.step + sweep.stay(b.at) <= a.step
          or slot_of(hash, one) != slot_of(hash, other)
      }
    }
  } by {
    cell_is_a_spot(course, sweep, a)
    cell_is_a_spot(course, sweep, b)
  }
}

// What some pairs add to a slot.
spec fn load(pairs: [Pair], order: Order, hash: Hash, slot: Int) -> Int {
  opaque

  pairs.sum(pair => if slot_of(hash, pair) == slot { weight_of(pair, order) } else { 0 })
}

// Whether each lane of each slot has the load of the pairs that are held.
spec fn stores<C: Count, n>(sweep: Sweep, hash: Hash, counts: [C], held: Held) -> Bool {
  opaque

  counts.size == max_slots * n and every at in 0..counts.size {
    counts[at].widened() == load(sweep.lane(held, at % n), sweep.window.order, hash, at / n)
  }
}

// Whether all is right before a step.
spec fn is_at<C: Count, n>(
  sweep: Sweep,
  hash: Hash,
  counts: [C],
  matches: [u32],
  out: [u32],
  step: Int,
) -> Bool {
  stores<C, n>(sweep, hash, counts, before_step(step))
    and sweep.has_totals(before_step(step), matches)
    and sweep.has_recorded(out, step)
}

proof fn empty_table_is_stored<C: Count, n>(sweep: Sweep, hash: Hash, counts: [C], step: Int) {
  require sweep.is_valid(), counts.size == max_slots * n
  require step == 0 or step == sweep.raster.height + sweep.window.height

  claim stores<C, n>(sweep, hash, counts, before_step(step)) == is_clear(counts, 0)
  claim every k: Int { sweep.matches(before_step(step), k) == 0 } by {
    sweeps.lane_is_empty(sweep, step, k)
  }

  prove every at in 0..counts.size {
    load(sweep.lane(before_step(step), at % n), sweep.window.order, hash, at / n) == 0
  } by {
    sweeps.lane_is_empty(sweep, step, at % n)
  }
}

proof fn stored_alike<C: Count, n>(sweep: Sweep, hash: Hash, counts: [C], a: Held, b: Held) {
  require sweep.agree(a, b)

  claim stores<C, n>(sweep, hash, counts, a) == stores<C, n>(sweep, hash, counts, b)
}

// Whether a place and an increment are those of a cell.
spec fn is_entry(sweep: Sweep, hash: Hash, cell: Cell, place: Int, increment: Int) -> Bool {
  opaque

  increment == sweep.increment(cell)
    and if sweep.pair(cell) is some(pair) {
      place == slot_of(hash, pair) * sweep.lanes
    } else {
      true
    }
}

spec data Ring { places: List<u32>, increments: List<u16>, stride: Int, rows: Int }

spec fn DirectTable.ring(self) -> Ring {
  Ring { places: @places, increments: @increments, stride: @stride, rows: @last_row + 1 }
}

spec fn Edges.ring(self) -> Ring {
  Ring { places: @places, increments: @increments, stride: @stride, rows: @last_row + 1 }
}

spec fn Ring.index_of(self, cell: Cell) -> Int {
  opaque

  if @rows > 0 { cell.step % @rows * @stride + cell.at } else { 0 }
}

// Whether the ring has a cell's entry, if that's ever read.
spec fn Ring.has(self, sweep: Sweep, hash: Hash, cell: Cell) -> Bool {
  is_read = 0 <= cell.at < sweep.size
    and sweep.window.height - sweep.stay(cell.at) <= cell.step < sweep.raster.height
  not is_read
    or (@places.get(@index_of(cell)) is some(place)
      and @increments.get(@index_of(cell)) is some(increment)
      and is_entry(sweep, hash, cell, place, increment))
}

// Whether it has all the cells that the steps from `first` up to `last` need.
spec fn Ring.has_batch(self, sweep: Sweep, hash: Hash, first: Int, last: Int) -> Bool {
  every cell: Cell {
    if first - sweep.window.height <= cell.step < last { @has(sweep, hash, cell) }
  }
}

spec fn Ring.has_steps(self, sweep: Sweep, hash: Hash, end: Int) -> Bool {
  @has_batch(sweep, hash, end, end)
}

// The steps that are being hashed.
spec data Batch { sweep: Sweep, hash: Hash, first: Int, last: Int, stride: Int, rows: Int }

// Whether the ring has the cells before the place `at`, and a vector more up to `end` in the steps
// before `step`.
spec fn Batch.is_hashed(
  self,
  places: [u32],
  increments: [u16],
  at: Int,
  end: Int,
  step: Int,
) -> Bool {
  ring = Ring { places, increments, stride: @stride, rows: @rows }
  every cell: Cell {
    if @first - @sweep.window.height <= cell.step < @last
        and (cell.step < @first
          or cell.at < at
          or (cell.at < min(at + lanes, end) and cell.step < step)) {
      ring.has(@sweep, @hash, cell)
    }
  }
}

proof fn idle_steps_are_hashed(
  batch: Batch,
  places: [u32],
  increments: [u16],
  number: Int,
  at: Int,
  from: Int,
  to: Int,
) {
  spec sweep = batch.sweep

  require sweep.is_valid(), 0 <= number < sweep.runs.size

  spec run = sweep.runs[number]

  require run.start <= at, batch.is_hashed(places, increments, at, run.end(), from)
  require to <= from or to <= sweep.window.height - run.block.height or from >= sweep.raster.height

  claim batch.is_hashed(places, increments, at, run.end(), to)
}

spec fn is_hashed_pair(
  pair: Pair?,
  hash: Hash,
  size: Int,
  plain: Int,
  place: Int,
  increment: Int,
) -> Bool {
  valid = pair else return increment == 0
  place == slot_of(hash, valid) * size
    and increment == (plain + if valid.0 == valid.1 { size } else { 0 }) % 65_536
}

proof fn vector_is_hashed<n>(
  batch: Batch,
  number: Int,
  at: Int,
  step: Int,
  grid: PairGrid,
  plain: [u16],
  places: [u32],
  increments: [u16],
) {
  spec sweep = batch.sweep

  require sweep.is_valid(), sweep.lanes == n, 0 <= number < sweep.runs.size, at >= 0

  spec run = sweep.runs[number]
  spec index = sweep.row(run.block.height, step) * sweep.raster.width + sweep.strip.x + at

  require grid.shows(sweep.layer(run)),
    sweep.window.height - run.block.height <= step < sweep.raster.height
  require plain.size == lanes, places.size == lanes, increments.size == lanes
  require run.first_increment + 2 * n * run.size <= 65_536
  require every k in 0..lanes {
    plain[k] == (run.first_increment + 2 * n * (at + k)) % 65_536
  }

  require every k in 0..lanes {
    is_hashed_pair(
      grid.pair_at(index + k, sweep.window.order),
      batch.hash,
      n,
      plain[k],
      places[k],
      increments[k],
    )
  }

  claim every k in 0..min(lanes, run.size - at) {
    is_entry(sweep, batch.hash, Cell { at: run.start + at + k, step }, places[k], increments[k])
  } by {
    sweeps.cell_is_read(sweep, number, grid, Cell { at: run.start + at + k, step }, index + k)
  }
}

proof fn vector_is_stored(
  batch: Batch,
  at: Int,
  end: Int,
  step: Int,
  old_places: [u32],
  old_increments: [u16],
  places: [u32],
  increments: [u16],
) {
  spec sweep = batch.sweep

  require batch.rows >= sweep.window.height + batch.last - batch.first,
    batch.stride >= sweep.size + lanes
  require 0 <= batch.first <= step < batch.last, 0 <= at < end <= sweep.size

  spec start = step % batch.rows * batch.stride + at

  require batch.is_hashed(old_places, old_increments, at, end, step),
    0 <= start <= places.size - lanes
  require old_places.size == places.size,
    increments.size == places.size,
    old_increments.size == places.size
  require every i in 0..places.size {
    start <= i < start + lanes
      or (places[i] == old_places[i] and increments[i] == old_increments[i])
  }

  require every k in 0..min(lanes, end - at) {
    is_entry(sweep, batch.hash, Cell { at: at + k, step }, places[start + k], increments[start + k])
  }

  claim batch.is_hashed(places, increments, at, end, step + 1)
}

// The half of a step in which pairs leave, or the half in which they enter.
spec data Phase { sweep: Sweep, hash: Hash, step: Int, is_entering: Bool }

// What's held once the places before `at` are done.
spec fn Phase.held(self, at: Int) -> Held {
  if @is_entering {
    Held { step: @step, left: @sweep.size, entered: at }
  } else {
    Held { step: @step, left: at, entered: 0 }
  }
}

spec fn Phase.cell(self, at: Int) -> Cell {
  Cell { at, step: if @is_entering { @step } else { @step - @sweep.stay(at) } }
}

spec fn Phase.is_sound<C: Count, n>(self, vectors: [C], span: Int) -> Bool {
  @sweep.is_valid()
    and @sweep.lanes == n
    and suits(@hash, @sweep)
    and @sweep.has_increments(vectors)
    and span * count_limit<C>(@sweep.window) <= 65_535
}

spec fn has_overflowed<C: Count>(peaks: [u16]) -> Bool {
  opaque

  any peak in peaks { peak > C.most - 2 }
}

spec fn Phase.has_counts<C: Count, n>(self, counts: [C], peaks: [u16], at: Int) -> Bool {
  opaque

  is_clear(counts, @hash.slots * n)
    and (has_overflowed<C>(peaks) or stores<C, n>(@sweep, @hash, counts, @held(at)))
}

spec fn Phase.has_totals<C: Count>(self, matches: [u32], peaks: [u16], at: Int) -> Bool {
  opaque

  has_overflowed<C>(peaks) or @sweep.has_totals(@held(at), matches)
}

// Whether these are the matches that are made or lost between two places.
spec fn Phase.adds_up<C: Count>(self, sums: [u32], from: Int, to: Int) -> Bool {
  opaque

  sums.size == @sweep.lanes and every k in 0..sums.size {
    change = @sweep.matches(@held(to), k) - @sweep.matches(@held(from), k)
    sums[k] == (if @is_entering { change } else { -change })
      and sums[k] <= (to - from) * count_limit<C>(@sweep.window)
  }
}

spec fn Phase.has_entries(self, places: [u32], increments: [u16], start: Int) -> Bool {
  places.size == increments.size and every i in 0..places.size {
    is_entry(@sweep, @hash, @cell(start + i), places[i], increments[i])
  }
}

spec fn Ring.has_phase(self, phase: Phase) -> Bool {
  opaque

  every at in 0..phase.sweep.size { @has(phase.sweep, phase.hash, phase.cell(at)) }
}

proof fn ring_has_phase(ring: Ring, phase: Phase, first: Int, last: Int) {
  require ring.has_batch(phase.sweep, phase.hash, first, last), first <= phase.step < last

  claim ring.has_phase(phase)
}

spec fn Part.is_in(self, sweep: Sweep) -> Bool {
  @start + @size <= sweep.size and every at in @start..@start + @size { sweep.stay(at) == @height }
}

proof fn part_has_its_height(sweep: Sweep, part: Part) {
  require sweep.is_valid(), part.is_of(sweep.runs), 0 < part.size <= sweep.size - part.start

  claim part.is_in(sweep) and part.height == sweep.stay(part.start)
  claim sweep.strip.window_height == sweep.window.height
  claim sweep.raster.height == sweep.strip.rows + sweep.window.height - 1

  prove every at in part.start..part.start + part.size { sweep.stay(at) == part.height }
}

proof fn part_is_idle<C: Count, n>(
  phase: Phase,
  part: Part,
  counts: [C],
  matches: [u32],
  peaks: [u16],
) {
  spec sweep = phase.sweep
  spec entry = if phase.is_entering { phase.step } else { phase.step - part.height }
  spec end = part.start + part.size

  require sweep.is_valid(),
    part.is_in(sweep),
    not sweep.window.height - part.height <= entry < sweep.raster.height
  require phase.has_counts<C, n>(counts, peaks, part.start),
    phase.has_totals<C>(matches, peaks, part.start)

  claim phase.has_counts<C, n>(counts, peaks, end) and phase.has_totals<C>(matches, peaks, end)

  (before, after) = (phase.held(part.start), phase.held(end))
  prove every cell: Cell { sweep.holds(before, cell) == sweep.holds(after, cell) } by {
    sweeps.cell_is_inside(sweep, cell)
  }

  stored_alike<C, n>(sweep, phase.hash, counts, before, after)
  prove every k: Int { sweep.matches(before, k) == sweep.matches(after, k) }
}

proof fn part_is_in_ring(ring: Ring, phase: Phase, part: Part, entry: Int, row: Int) {
  spec sweep = phase.sweep
  spec start = row * ring.stride + part.start

  require entry == if phase.is_entering { phase.step } else { phase.step - part.height }
  require ring.has_phase(phase),
    part.is_in(sweep),
    sweep.window.height - part.height <= entry < sweep.raster.height
  require ring.rows > 0, row == entry % ring.rows
  require 0 <= start <= ring.places.size - part.size, ring.increments.size == ring.places.size

  claim phase.has_entries(
    ring.places[start..start + part.size],
    ring.increments[start..start + part.size],
    part.start,
  )
}

proof fn totals_change<C: Count>(
  phase: Phase,
  part: Part,
  before: [u32],
  change: [u32],
  after: [u32],
  old_peaks: [u16],
  peaks: [u16],
) {
  spec sweep = phase.sweep
  spec end = part.start + part.size

  require sweep.is_valid(),
    before.size == sweep.lanes,
    change.size == sweep.lanes,
    after.size == sweep.lanes
  require phase.has_totals<C>(before, old_peaks, part.start)
  require has_overflowed<C>(peaks)
    or (not has_overflowed<C>(old_peaks) and phase.adds_up<C>(change, part.start, end))
  require every k in 0..sweep.lanes {
    after[k] == if phase.is_entering { before[k] +% change[k] } else { before[k] -% change[k] }
  }

  claim phase.has_totals<C>(after, peaks, end)

  if not has_overflowed<C>(peaks) {
    prove every k in 0..sweep.lanes { after[k] == sweep.matches(phase.held(end), k) } by {
      sweeps.lane_fits(
        sweep,
        phase.held(end),
        k,
        if phase.is_entering { phase.step } else { phase.step - 1 },
      )
    }
  }
}

// The matches of up to `span` pairs fit in 16 bits.
proof fn sums_join<C: Count>(
  phase: Phase,
  span: Int,
  a: [u16],
  b: [u16],
  sum: [u16],
  from: Int,
  middle: Int,
  to: Int,
) {
  require span * count_limit<C>(phase.sweep.window) <= 65_535, from <= middle <= to <= from + span
  require a.size == sum.size, b.size == sum.size, every k in 0..sum.size { sum[k] == a[k] +% b[k] }

  claim if phase.adds_up<C>(a, from, middle) and phase.adds_up<C>(b, middle, to) {
    phase.adds_up<C>(sum, from, to)
  }
}

proof fn load_of_one_pair(pairs: [Pair], order: Order, hash: Hash, pair: Pair) {
  require every other in pairs { other == pair or slot_of(hash, other) != slot_of(hash, pair) }

  claim load(pairs, order, hash, slot_of(hash, pair))
    == weight_of(pair, order) * pairs.count_of(pair)

  if pairs.size > 0 { load_of_one_pair(pairs[..pairs.size - 1], order, hash, pair) }
}

// No other pair is in a pair's slot.
proof fn load_is_a_count(
  sweep: Sweep,
  hash: Hash,
  held: Held,
  cell: Cell,
  pair: Pair,
  k: Int,
  step: Int,
) {
  require suits(hash, sweep), sweep.is_among(held, step), sweep.pair(cell) == pair
  require step - sweep.stay(cell.at) < cell.step <= step

  claim load(sweep.lane(held, k), sweep.window.order, hash, slot_of(hash, pair))
    == sweep.count(held, k, pair)

  prove every other in sweep.lane(held, k) {
    other == pair or slot_of(hash, other) != slot_of(hash, pair)
  } by {
    sweeps.lane_lacks(sweep, held, k, other)
  }

  load_of_one_pair(sweep.lane(held, k), sweep.window.order, hash, pair)
}

proof fn load_gains_a_cell(
  sweep: Sweep,
  hash: Hash,
  less: Held,
  more: Held,
  cell: Cell,
  k: Int,
  slot: Int,
) {
  require sweep.is_valid(), sweep.differ_by(less, more, cell)

  spec order = sweep.window.order
  spec added = if sweep.pair(cell) is some(pair) and slot_of(hash, pair) == slot {
    sweep.amount(cell, k)
  } else {
    0
  }

  claim load(sweep.lane(more, k), order, hash, slot)
    == load(sweep.lane(less, k), order, hash, slot) + added

  sweeps.lane_gains_a_cell(sweep, less, more, cell, k)
  joined = sweep.lane(less, k)
    + if sweep.covers(k, cell.at) { fresh.listed(sweep.pair(cell)) } else { [] }
  prove is_permutation(sweep.lane(more, k), joined)
  prove load(sweep.lane(more, k), order, hash, slot) == load(joined, order, hash, slot)
}

// What one lane of a slot does with the cell at a place.
proof fn lane_is_counted<C: Count>(
  phase: Phase,
  at: Int,
  k: Int,
  before: Int,
  after: Int,
  found: Int,
) {
  spec (sweep, cell) = (phase.sweep, phase.cell(at))
  spec amount = sweep.amount(cell, k)

  require sweep.is_valid(), suits(phase.hash, sweep), 0 <= k < sweep.lanes, before <= C.most
  require if sweep.pair(cell) is some(pair) {
    before == load(
      sweep.lane(phase.held(at), k),
      sweep.window.order,
      phase.hash,
      slot_of(phase.hash, pair),
    )
  }

  require if phase.is_entering {
    is_counted_in(before, amount, C.most, after, found) and found <= C.most - 2
  } else {
    is_counted_out(before, amount, after, found)
  }

  spec sign = if phase.is_entering { 1 } else { -1 }

  claim after == before + sign * amount and found <= count_limit<C>(sweep.window)
  claim sweep.matches(phase.held(at + 1), k) == sweep.matches(phase.held(at), k) + sign * found

  (less, more) = if phase.is_entering {
    (phase.held(at), phase.held(at + 1))
  } else {
    (phase.held(at + 1), phase.held(at))
  }

  step = if phase.is_entering { phase.step } else { phase.step - 1 }
  sweeps.lane_gains_a_cell(sweep, less, more, cell, k)
  if sweep.pair(cell) is some(pair) {
    load_is_a_count(sweep, phase.hash, phase.held(at), cell, pair, k, step)
    sweeps.lane_fits(sweep, less, k, step)
  }
}

proof fn pair_is_counted<C: Count, n>(
  phase: Phase,
  at: Int,
  place: Int,
  vector: Int,
  vectors: [C],
  before: [C],
  after: [C],
  found: [u16],
  old_peaks: [u16],
  peaks: [u16],
) {
  spec (sweep, hash, cell) = (phase.sweep, phase.hash, phase.cell(at))

  require phase.is_sound<C, n>(vectors, 1), phase.has_counts<C, n>(before, old_peaks, at)
  require is_entry(sweep, hash, cell, place, vector), after.size == before.size
  require 0 <= place <= before.size - n, 0 <= vector <= vectors.size - n
  require found.size == n, peaks.size == n, old_peaks.size == n
  require every i in 0..before.size {
    place <= i < place + n or after[i].widened() == before[i].widened()
  }

  require every k in 0..n {
    (was, amount, now) =
      (before[place + k].widened(), amount_of(vectors[vector + k]), after[place + k].widened())
    if phase.is_entering {
      is_counted_in(was, amount, C.most, now, found[k]) and peaks[k] == max(old_peaks[k], found[k])
    } else {
      is_counted_out(was, amount, now, found[k]) and peaks[k] == old_peaks[k]
    }
  }

  claim phase.has_counts<C, n>(after, peaks, at + 1)
  claim has_overflowed<C>(peaks)
    or (not has_overflowed<C>(old_peaks) and phase.adds_up<C>(found, at, at + 1))

  unfold phase.has_counts<C, n>(before, old_peaks, at)
  prove every k in 0..n { amount_of(vectors[vector + k]) == sweep.amount(cell, k) }

  if not has_overflowed<C>(peaks) {
    prove not has_overflowed<C>(old_peaks)
    sign = if phase.is_entering { 1 } else { -1 }
    prove every k in 0..n {
      after[place + k].widened() == before[place + k].widened() + sign * sweep.amount(cell, k)
        and found[k] <= count_limit<C>(sweep.window)
        and sweep.matches(phase.held(at + 1), k)
          == sweep.matches(phase.held(at), k) + sign * found[k]
    } by {
      lane_is_counted<C>(
        phase,
        at,
        k,
        before[place + k].widened(),
        after[place + k].widened(),
        found[k],
      )
    }

    (less, more) = if phase.is_entering {
      (phase.held(at), phase.held(at + 1))
    } else {
      (phase.held(at + 1), phase.held(at))
    }

    prove every i in 0..after.size {
      after[i].widened()
        == load(sweep.lane(phase.held(at + 1), i % n), sweep.window.order, hash, i / n)
    } by {
      load_gains_a_cell(sweep, hash, less, more, cell, i % n, i / n)
    }
  }
}
