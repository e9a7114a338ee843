// A strip's table for fine grain, where nearly every pair repeats.
//
// Its hash has no collisions, so a slot needs no key and a search has just one step. A slot is free
// for another pair as soon as its counts are zero.
//
// A slot is 32 bytes, which are either a byte for each of 32 windows or two for each of 16. Slots
// of 64 bytes are slower, since a load then waits much longer for an earlier store.
import ./options { Order }
import ./proofs/strip_sweep as sweeps {
  Cell, Held, Sweep, before_step, can_slide, has_matches, keeps_left_of, sweep_of,
}
import ./spec/fresh
import ./spec/tally { Pair, weight_of }
import ./strip {
  Edge, EdgeSize, Run, Step, Strip, increments_size, max_edge_size, power_of_two_from, strip_width,
}
import ./strip_direct_hash { Course, Hash, Spot, max_slots }
import ./strip_lanes { Count, amount_of, count_in, count_out, is_counted_in, is_counted_out }
import ./strip_patch { PairGrid, Patch, grid_shows_layer, vector_pixels }
import ./strip_window { Side, StripWindow, max_side }

part proofs/strip_direct_table

// The pairs of this many steps are hashed together.
const batch_steps = 32

// How many pairs are hashed at once.
const lanes = vector_pixels

pub type DirectTable<C: Count, n> {
  edge: Edge<C, n>,
  parts: List<Part>,
  order: Order,
  counts: List<C>,

  // How many pairs' matches can be added up in 16 bits.
  span: SumSpan,

  // A ring of the last few steps' edges, each `stride` long. Its number of rows is a power of two.
  places: List<Place<n>>,
  increments: List<u16>,
  stride: Stride,
  last_row: RingRow,
}
  claim @order == @edge.window.order and are_parts_of(@parts, @edge.runs, @edge.size)
  claim @counts.size == max_slots * n and @span * count_limit<C>(@edge.window) <= 65_535
  claim @stride >= @edge.size + lanes and @increments.size == @places.size
  claim (@last_row + 1).is_power_of_two() and @last_row + 1 >= @edge.window.height + batch_steps

// Whether the table is for this window, and every slot is free.
pub spec fn DirectTable.is_ready_for(self, window: StripWindow) -> Bool {
  @edge.window == window and is_clear(@counts, 0)
}

type SumSpan = Int where 1 <= it <= 65_535
type Stride = Int where 0 <= it <= 2 * max_edge_size
type RingRow = Int where 0 <= it < 2 * max_side

// Where a slot's counts begin.
type Place<n> = u32 where it <= (max_slots - 1) * n

// Neighboring runs of an edge that stay for as many steps.
type Part { start: EdgeSize, size: EdgeSize, height: Side }

pub fn DirectTable.new(window: StripWindow) -> DirectTable<C, n> {
  claim result.is_ready_for(window)

  var edge = Edge<C, n>.new(window), parts = List<Part>()
  for done, run in edge.runs {
    invariant are_parts_of(parts, edge.runs, if done == 0 { 0 } else { edge.runs[done - 1].end() })

    if edit parts.last() is some(part) and part.height == run.block.height {
      part.size += run.size
    } else {
      parts.push(Part { start: run.start, size: run.size, height: run.block.height })
    }
  }

  stride = (edge.size + lanes).round_up(lanes)
  ring_rows = power_of_two_from(window.height + batch_steps)
  DirectTable {
    edge,
    parts,
    order: window.order,
    counts: List.filled(max_slots * n, C.wrapping(0)),
    span: 65_535 / min(2 * window.capacity, C.most),
    places: List.filled(ring_rows * stride, 0),
    increments: List.filled(ring_rows * stride, 0),
    stride,
    last_row: ring_rows - 1,
  }
}

// Slides a strip through a patch, and records its windows' matches. Returns the highest count that
// a pair found as it entered, or none if a lane overflowed and the matches are wrong.
internal fn DirectTable.slide(
  edit self,
  patch: Patch,
  strip: Strip,
  hash: Hash,
  edit out: [u32],
) -> u16? {
  spec window = old @edge.window
  spec raster = patch.raster(window)
  spec course = Course { window, raster, x: strip.x - strip.x % strip_width }

  proved require @is_ready_for(window) and can_slide(patch, window, strip, n)
  proved require hash.is_perfect(course) and strip.x + n <= course.x + strip_width
  claim @is_ready_for(window) and keeps_left_of(old out, out, strip.x)

  // An overflow is always noticed.
  claim if result is not none { has_matches(out, window, raster, strip.x, strip.x + n) }

  spec sweep = sweep_of(@edge, patch, strip)
  proof {
    sweeps.sweep_is_valid(@edge, patch, strip)
    hash_suits_sweep(hash, course, sweep)
    empty_table_is_stored<C, n>(sweep, hash, @counts, 0)
  }

  var matches = [u32(0); n], peak: u16 = 0
  for first in 0..strip.steps() by batch_steps {
    last = min(first + batch_steps, strip.steps())
    @hash_edges(patch, strip, hash, first, last)
    peak = max(
      peak,
      @move(strip, first, last, edit matches, edit out, proof_only(sweep), proof_only(hash)),
    )
    if peak > C.most - 2 {
      @counts[..hash.slots * n].fill(C.wrapping(0))
      return none
    }
  }

  proof empty_table_is_stored<C, n>(sweep, hash, @counts, strip.steps())
  proof sweeps.records_add_up(sweep, out, strip.steps())
  peak
}

// Finds the slots and the increments of the pairs that enter in the steps from `first` up to
// `last`.
simd fn DirectTable.hash_edges(
  edit self,
  patch: Patch,
  strip: Strip,
  hash: Hash,
  first: Step,
  last: Step,
) {
  spec sweep = sweep_of(old @edge, patch, strip)

  proved require can_slide(patch, @edge.window, strip, n) and sweep.is_valid()
  proved require @ring().has_steps(sweep, hash, first) and 0 <= first <= last <= first + batch_steps
  claim identical(@edge, old @edge) and identical(@counts, old @counts)
  claim @ring().has_batch(sweep, hash, first, last)

  edit all_places = @places[..]
  edit all_increments = @increments[..all_places.size]
  spec batch = Batch { sweep, hash, first, last, stride: @stride, rows: @last_row + 1 }
  for number, run in @edge.runs {
    spec reached = if number == 0 { 0 } else { @edge.runs[number - 1].end() }

    invariant batch.is_hashed(all_places, all_increments, reached, reached, first)

    grid = patch.grid(run.block.offset)
    proof grid_shows_layer(patch, @edge.window, run.block, grid)
    for at in 0..run.size by lanes {
      invariant batch.is_hashed(
        all_places,
        all_increments,
        min(run.start + at, run.end()),
        run.end(),
        first,
      )

      path = strip.path(patch, run.block, at)
      proof sweeps.path_is_followed(sweep, patch, run.block, at, path)
      var plain = [u16(0); lanes]
      for k in 0..lanes { plain[k] = run.first_increment +% u16.wrap(2 * n * (at + k)) }
      proof idle_steps_are_hashed(
        batch,
        all_places,
        all_increments,
        number,
        run.start + at,
        first,
        max(first, path.first_step),
      )
      for step in max(first, path.first_step)..min(last, path.end_step) {
        invariant batch.is_hashed(all_places, all_increments, run.start + at, run.end(), step)

        spec (old_places, old_increments) = (all_places, all_increments)
        start = ring_row(step, @last_row) * @stride + run.start + at
        edit places = all_places[start..start + lanes]
        edit increments = all_increments[start..start + lanes]
        prove path.index_at(step)
          == sweep.row(run.block.height, step) * sweep.raster.width + sweep.strip.x + at
        hash_pairs<n>(grid, path.index_at(step), @order, hash, plain, edit places, edit increments)
        proof vector_is_hashed<n>(batch, number, at, step, grid, plain, places, increments)
        proof vector_is_stored(
          batch,
          run.start + at,
          run.end(),
          step,
          old_places,
          old_increments,
          all_places,
          all_increments,
        )
      }

      proof idle_steps_are_hashed(
        batch,
        all_places,
        all_increments,
        number,
        run.start + at,
        max(max(first, path.first_step), min(last, path.end_step)),
        last,
      )
    }
  }
}

inline fn ring_row(step: Int, last_row: RingRow) -> Int {
  claim if step >= 0 and (last_row + 1).is_power_of_two() { result == step % (last_row + 1) }

  step & last_row
}

// Finds the places and the increments of the pairs from an index on. `plain` has the increments
// for unequal levels.
inline fn hash_pairs<n>(
  grid: PairGrid,
  index: Int,
  order: Order,
  hash: Hash,
  plain: [u16; lanes],
  edit places: [Place<n>],
  edit increments: [u16],
) {
  proved require places.size == lanes and increments.size == lanes
  claim every k in 0..lanes {
    is_hashed_pair(grid.pair_at(index + k, order), hash, n, plain[k], places[k], increments[k])
  }

  pairs = grid.pairs<lanes>(index).in_order(order)
  prove every k in 0..lanes { pairs.at(k) == grid.pair_at(index + k, order) }

  // A masked pair changes nothing, but a run of them in one slot would wait for each other.
  var slots = [u16(0); lanes]
  for k in 0..lanes {
    slot = hash.slot_of(pairs.firsts[k], pairs.seconds[k])
    slots[k] = if pairs.is_masked[k] { u16(k) } else { slot }
  }

  for k in 0..lanes { places[k] = u32(slots[k] & (max_slots - 1)) * u32(n) }
  for k in 0..lanes {
    increment = plain[k] +% if pairs.firsts[k] == pairs.seconds[k] { u16(n) } else { 0 }
    increments[k] = if pairs.is_masked[k] { 0 } else { increment }
  }
}

// Takes the steps from `first` up to `last`, and returns the highest count that a pair found.
simd fn DirectTable.move(
  edit self,
  strip: Strip,
  first: Step,
  last: Step,
  edit totals: [u32; n],
  edit out: [u32],
  sweep: ProofOnly<Sweep>,
  hash: ProofOnly<Hash>,
) -> u16 {
  proved require sweep.is_valid() and suits(hash, sweep) and sweep.has_increments(@edge.increments)
  proved require sweep.strip == strip and sweep.lanes == n and sweep.window == @edge.window
  proved require sweep.runs == @edge.runs and sweep.size == @edge.size
  proved require @ring().has_batch(sweep, hash, first, last) and 0 <= first <= last
  proved require is_clear(@counts, hash.slots * n)
    and is_at<C, n>(sweep, hash, @counts, totals, out, first)
  claim identical(@edge, old @edge) and @ring() == (old self).ring()
  claim is_clear(@counts, hash.slots * n) and keeps_left_of(old out, out, strip.x)
  claim result > C.most - 2 or is_at<C, n>(sweep, hash, @counts, totals, out, last)

  edit counts = @counts[..max_slots * n]
  vectors = @edge.increments[..increments_size]
  edges = Edges<n> {
    parts: @parts,
    places: @places,
    increments: @increments[..@places.size],
    stride: @stride,
    last_row: @last_row,
    span: @span,
  }

  var matches = totals, peaks = [u16(0); n]
  for step in first..last {
    invariant is_clear(counts, hash.slots * n) and keeps_left_of(old out, out, strip.x)
    invariant has_overflowed<C>(peaks) or is_at<C, n>(sweep, hash, counts, matches, out, step)

    spec phase = Phase { sweep, hash, step, is_entering: false }
    proof ring_has_phase(edges.ring(), phase, first, last)
    edges.count(
      strip,
      step,
      false,
      edit counts,
      vectors,
      edit matches,
      edit peaks,
      proof_only(phase),
    )
    spec next = Phase { ..phase, is_entering: true }
    proof ring_has_phase(edges.ring(), next, first, last)
    edges.count(strip, step, true, edit counts, vectors, edit matches, edit peaks, proof_only(next))

    spec before = out
    strip.record(step, matches, edit out)
    proof sweeps.step_is_over(sweep, step)
    proof stored_alike<C, n>(sweep, hash, counts, next.held(sweep.size), before_step(step + 1))
    proof sweeps.step_is_recorded(sweep, before, out, step, matches)
  }

  totals = matches
  var peak: u16 = 0
  for k in 0..n { peak = max(peak, peaks[k]) }
  peak
}

// What a table's steps read, which can then stay in registers.
type Edges<n> {
  parts: [Part],
  places: [Place<n>],
  increments: [u16],
  stride: Stride,
  last_row: RingRow,
  span: SumSpan,
} where increments.size == places.size

// Counts the pairs that leave in a step, or those that enter.
inline fn Edges.count<n, C: Count>(
  self,
  strip: Strip,
  step: Step,
  is_entering: Bool,
  edit counts: [C],
  vectors: [C],
  edit matches: [u32; n],
  edit peaks: [u16; n],
  phase: ProofOnly<Phase>,
) {
  proved require phase.is_sound<C, n>(vectors, @span) and phase.is_entering == is_entering
  proved require phase.step == step
    and phase.sweep.strip == strip
    and (@last_row + 1).is_power_of_two()
  proved require are_parts_of(@parts, phase.sweep.runs, phase.sweep.size)
    and @ring().has_phase(phase)
  proved require phase.has_counts<C, n>(counts, peaks, 0) and phase.has_totals<C>(matches, peaks, 0)
  claim phase.has_counts<C, n>(counts, peaks, phase.sweep.size)
    and phase.has_totals<C>(matches, peaks, phase.sweep.size)
  claim if has_overflowed<C>(old peaks) { has_overflowed<C>(peaks) }

  for done, part in @parts {
    spec reached = if done == 0 { 0 } else { @parts[done - 1].start + @parts[done - 1].size }

    invariant phase.has_counts<C, n>(counts, peaks, reached)
      and phase.has_totals<C>(matches, peaks, reached)

    entry = if is_entering { step } else { step - part.height }
    proof part_has_its_height(phase.sweep, part)
    if not strip.has_entering(part.height, entry) {
      proof part_is_idle<C, n>(phase, part, counts, matches, peaks)
      continue
    }

    row = ring_row(entry, @last_row)
    start = row * @stride + part.start
    pairs = Updates<n> {
      places: @places[start..start + part.size],
      increments: @increments[start..start + part.size],
    }

    proof part_is_in_ring(@ring(), phase, part, entry, row)
    spec (before, old_peaks) = (matches, peaks)
    change = pairs.count(
      @span,
      is_entering,
      edit counts,
      vectors,
      edit peaks,
      phase,
      proof_only(part.start),
    )
    for k in 0..n {
      matches[k] = if is_entering { matches[k] +% change[k] } else { matches[k] -% change[k] }
    }

    proof totals_change<C>(phase, part, before, change, matches, old_peaks, peaks)
  }
}

// Some pairs of one edge.
type Updates<n> { places: [Place<n>], increments: [u16] } where increments.size == places.size

// Counts each pair in or out, and adds up the matches that it makes or was in. They are widened
// once in `span` pairs. Adding four at a time keeps each sum from waiting for the last.
inline fn Updates.count<n, C: Count>(
  self,
  span: Int,
  is_entering: Bool,
  edit counts: [C],
  vectors: [C],
  edit peaks: [u16; n],
  phase: ProofOnly<Phase>,
  start: ProofOnly<Int>,
) -> [u32; n] {
  proved require phase.is_sound<C, n>(vectors, span)
    and phase.is_entering == is_entering
    and span > 0
  proved require phase.has_entries(@places, @increments, start)
    and phase.has_counts<C, n>(counts, peaks, start)
  proved require @places.size <= max_edge_size
  claim phase.has_counts<C, n>(counts, peaks, start + @places.size)
  claim has_overflowed<C>(peaks) or phase.adds_up<C>(result, start, start + @places.size)
  claim if has_overflowed<C>(old peaks) { has_overflowed<C>(peaks) }

  var total = [u32(0); n], at: Size = 0
  while at < @places.size {
    invariant has_overflowed<C>(peaks) or phase.adds_up<C>(total, start, start + at)

    spec (from, was_overflowed) = (at, has_overflowed<C>(peaks))
    end = min(at + span, @places.size)
    var sum = [u16(0); n]
    while at + 4 <= end {
      invariant from <= at <= end and phase.has_counts<C, n>(counts, peaks, start + at)
      invariant has_overflowed<C>(peaks)
        or (not was_overflowed and phase.adds_up<C>(sum, start + from, start + at))

      spec is_right = not has_overflowed<C>(peaks)
      var few = [u16(0); n]
      for i in 0..4 {
        // The counts are up to date as far as this pair.
        invariant phase.has_counts<C, n>(counts, peaks, start + at + i)
        invariant has_overflowed<C>(peaks)
          or (is_right and phase.adds_up<C>(few, start + at, start + at + i))

        matches = @count_one(at + i, is_entering, edit counts, vectors, edit peaks, phase, start)
        for k in 0..n { few[k] = few[k] +% matches[k] }
      }

      spec before = sum
      for k in 0..n { sum[k] = sum[k] +% few[k] }
      proof sums_join<C>(phase, span, before, few, sum, start + from, start + at, start + at + 4)
      at += 4
    }

    while at < end {
      invariant has_overflowed<C>(peaks)
        or (not was_overflowed and phase.adds_up<C>(sum, start + from, start + at))

      matches = @count_one(at, is_entering, edit counts, vectors, edit peaks, phase, start)
      for k in 0..n { sum[k] = sum[k] +% matches[k] }
      at += 1
    }

    for k in 0..n { total[k] = total[k] +% u32(sum[k]) }
  }

  total
}

inline fn Updates.count_one<n, C: Count>(
  self,
  at: Int,
  is_entering: Bool,
  edit counts: [C],
  vectors: [C],
  edit peaks: [u16; n],
  phase: ProofOnly<Phase>,
  start: ProofOnly<Int>,
) -> [u16; n] {
  proved require phase.is_sound<C, n>(vectors, 1) and phase.is_entering == is_entering
  proved require phase.has_entries(@places, @increments, start)
    and phase.has_counts<C, n>(counts, peaks, start + at)
  claim phase.has_counts<C, n>(counts, peaks, start + at + 1)
  claim has_overflowed<C>(peaks)
    or (not has_overflowed<C>(old peaks) and phase.adds_up<C>(result, start + at, start + at + 1))

  spec before = counts
  (place, vector) = (Int(@places[at]), Int(@increments[at]))
  edit slot = counts[place..place + n]
  increment = vectors[vector..vector + n]
  found = if is_entering {
    count_in<C, n>(edit slot, increment)
  } else {
    count_out<C, n>(edit slot, increment)
  }

  if is_entering {
    for k in 0..n { peaks[k] = max(peaks[k], found[k]) }
  }

  proof pair_is_counted<C, n>(
    phase,
    start + at,
    place,
    vector,
    vectors,
    before,
    counts,
    found,
    old peaks,
    peaks,
  )
  found
}
