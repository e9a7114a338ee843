// A strip's table for fine grain, where nearly every pair repeats.
//
// Where the levels are close together, there's a hash under which no two pairs of a strip's windows
// collide. A slot then needs no key, and a search has just one step. It's free for another pair as
// soon as its counts are zero.
import ./options { Order }
import ./patch { Patch, vector_pixels }
import ./strip { Edge, Run, Strip, count_in, count_out }
import ./window { Window }

// Twice as many would be slower, since a load waits longer for an earlier store of 64 bytes.
pub const lanes = 16

const max_slots = 1 << 15

// A pair's slot is its first level times `spacing`, plus its difference, modulo `slots`.
pub data Hash { spacing: u16, slots: Int where 1 <= it <= max_slots }

// Returns a hash that keeps the pairs of a strip's windows apart, if there's one that's small
// enough. The strip may go either way.
pub simd fn perfect_hash(patch: Patch, window: Window, x: Int) -> Hash? {
  // The pairs that are in the table together come from two neighboring groups of rows.
  var widest = 0, spread = 0, above = Extremes {}, hash = Hash { spacing: 1, slots: 1 }
  for top in 0..patch.rows + window.height - 1 by window.height {
    here = extremes_of(patch, window, x, top)
    widest = max(widest, here.widest)
    spread = max(spread, Int(max(here.highest, above.highest)) - min(here.lowest, above.lowest))
    above = here

    spacing = 1 + if window.order is :symmetric { widest } else { 2 * widest }
    if (spread + 1) * spacing > max_slots { return none }
    hash = Hash { spacing: u16(spacing), slots: power_of_two_from((spread + 1) * spacing) }
  }

  hash
}

fn power_of_two_from(least: Int) -> Int { 1 << (least - 1).bit_width() }

// The range of some valid pairs' first levels, and their largest difference.
type Extremes { lowest: u16 = 65_535, highest: u16 = 0, widest: u16 = 0 }

inline fn extremes_of(patch: Patch, window: Window, x: Int, top: Int) -> Extremes {
  var lowest = [u16(65_535); 32], highest = [u16(0); 32], widest = [u16(0); 32]
  for block in window.blocks {
    size = block.width + lanes - 1
    grid = patch.grid(block.offset)
    for at in 0..size by 32 {
      used = u16(min(size - at, 32))
      for row in top..min(top + window.height, patch.rows + block.height - 1) {
        pairs = grid.pairs<32>(row * patch.stride + x + at)
        for k in 0..32 {
          is_left_out = pairs.is_masked[k] | (u16(k) >= used)
          low = min(pairs.firsts[k], pairs.seconds[k])
          high = max(pairs.firsts[k], pairs.seconds[k])
          lowest[k] = if is_left_out { lowest[k] } else { min(lowest[k], low) }
          highest[k] = if is_left_out { highest[k] } else { max(highest[k], high) }
          widest[k] = if is_left_out { widest[k] } else { max(widest[k], high - low) }
        }
      }
    }
  }

  var all = Extremes {}
  for k in 0..32 { all.lowest = min(all.lowest, lowest[k]) }
  for k in 0..32 { all.highest = max(all.highest, highest[k]) }
  for k in 0..32 { all.widest = max(all.widest, widest[k]) }
  all
}

// Where a slot's counts begin.
type Place = u32 where it <= (max_slots - 1) * lanes

// The pairs of this many steps are hashed together.
const batch_steps = 16

pub type DirectTable {
  edge: Edge<lanes>,
  order: Order,
  counts: List<u16>,

  // The edges of the last `ring_rows` steps, each `stride` long.
  places: List<Place>,
  increments: List<u16>,
  stride: Size,
  ring_rows: Size,

  // How many pairs' matches can be added up in 16 bits.
  span: Size,
}

pub fn DirectTable.new(window: Window) -> DirectTable {
  var edge = Edge<lanes>.new(window)
  stride = (edge.size + vector_pixels).round_up(vector_pixels)
  ring_rows = power_of_two_from(window.height + batch_steps)
  DirectTable {
    edge,
    order: window.order,
    counts: List.filled(max_slots * lanes, 0),
    places: List.filled(ring_rows * stride, 0),
    increments: List.filled(ring_rows * stride, 0),
    stride,
    ring_rows,
    span: 65_535 / (2 * window.capacity),
  }
}

// Slides a strip through a patch, and writes its windows' matches, in rows of `row_size`.
pub fn DirectTable.slide(
  edit self,
  patch: Patch,
  strip: Strip,
  hash: Hash,
  edit out: [i32],
  row_size: Int,
) {
  var matches = [i32(0); lanes]
  for first in 0..strip.steps() by batch_steps {
    last = min(first + batch_steps, strip.steps())
    @hash_edges(patch, strip, hash, first, last)
    @move(strip, first, last, edit matches, edit out, row_size)
  }
}

simd fn DirectTable.hash_edges(
  edit self,
  patch: Patch,
  strip: Strip,
  hash: Hash,
  first: Int,
  last: Int,
) {
  (factor, last_slot) = (hash.spacing -% 1, u16(hash.slots - 1))
  for run in @edge.runs {
    grid = patch.grid(run.block.offset)
    for at in 0..run.size by 32 {
      var plain = [u16(0); 32]
      for k in 0..32 {
        plain[k] = run.first_increment +% u16.wrap(2 * lanes * (at + k))
      }

      for step in first..last {
        row = strip.entering(run.block, step) else continue
        pairs = grid.pairs<32>(row * patch.stride + strip.x + at).in_order(@order)
        start = (step & (@ring_rows - 1)) * @stride + run.start + at
        edit places = @places[start..start + 32]
        edit increments = @increments[start..start + 32]
        var slots = [u16(0); 32]
        for k in 0..32 {
          slots[k] = (pairs.firsts[k] *% factor +% pairs.seconds[k]) & last_slot
        }

        for k in 0..32 { places[k] = u32(slots[k] & (max_slots - 1)) * lanes }
        for k in 0..32 {
          increment = plain[k] +% if pairs.firsts[k] == pairs.seconds[k] { lanes } else { 0 }
          increments[k] = if pairs.is_masked[k] { 0 } else { increment }
        }
      }
    }
  }
}

simd fn DirectTable.move(
  edit self,
  strip: Strip,
  first: Int,
  last: Int,
  edit totals: [i32; lanes],
  edit out: [i32],
  row_size: Int,
) {
  edit counts = @counts[..max_slots * lanes]
  vectors = @edge.increments[..65_536 + lanes]
  var matches = totals
  for step in first..last {
    for run in @edge.runs {
      front = (step & (@ring_rows - 1)) * @stride + run.start
      back = ((step - run.block.height) & (@ring_rows - 1)) * @stride + run.start
      (front_places, front_increments) =
        (@places[front..front + run.size], @increments[front..front + run.size])
      (back_places, back_increments) =
        (@places[back..back + run.size], @increments[back..back + run.size])
      span = if run.block.width <= @span { run.size } else { @span }
      gains = strip.entering(run.block, step) is not none
      loses = strip.leaving(run.block, step) is not none
      for start in 0..run.size by span {
        var gained = [u16(0); lanes], lost = [u16(0); lanes]
        end = min(start + span, run.size)
        if gains and loses {
          for at in start..end {
            take_out(edit counts, vectors, back_places[at], back_increments[at], edit lost)
            put_in(edit counts, vectors, front_places[at], front_increments[at], edit gained)
          }
        } else if gains {
          for at in start..end {
            put_in(edit counts, vectors, front_places[at], front_increments[at], edit gained)
          }
        } else if loses {
          for at in start..end {
            take_out(edit counts, vectors, back_places[at], back_increments[at], edit lost)
          }
        }

        for k in 0..lanes { matches[k] = matches[k] +% (i32(gained[k]) - i32(lost[k])) }
      }
    }

    if strip.row_after(step) is some(row) {
      edit part = out[row * row_size + strip.x..row * row_size + strip.x + lanes]
      for k in 0..lanes { part[k] = matches[k] }
    }
  }

  totals = matches
}

inline fn put_in(
  edit counts: [u16],
  vectors: [u16],
  place: Place,
  increment: u16,
  edit sum: [u16; lanes],
) {
  at = Int(increment)
  matches = count_in<lanes>(edit counts[Int(place)..Int(place) + lanes], vectors[at..at + lanes])
  for k in 0..lanes { sum[k] = sum[k] +% matches[k] }
}

inline fn take_out(
  edit counts: [u16],
  vectors: [u16],
  place: Place,
  increment: u16,
  edit sum: [u16; lanes],
) {
  at = Int(increment)
  matches = count_out<lanes>(edit counts[Int(place)..Int(place) + lanes], vectors[at..at + lanes])
  for k in 0..lanes { sum[k] = sum[k] +% matches[k] }
}
