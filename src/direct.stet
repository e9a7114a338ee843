// A strip's table for fine grain, where nearly every pair repeats.
//
// Where the levels are close together, there's a hash under which no two pairs of a strip's windows
// collide. A slot then needs no key, and a search has just one step. It's free for another pair as
// soon as its counts are zero.
import ./options { Order }
import ./patch { Patch, vector_pixels }
import ./strip { Edge, EdgeSize, Step, Strip, count_in, count_out, max_edge_size }
import ./window { Side, Window, max_side }

// Twice as many would be slower, since a load waits longer for an earlier store of 64 bytes.
pub const lanes = 16

const max_slots = 1 << 15

// A pair's slot is its first level times `spacing`, plus its difference, modulo `slots`.
pub data Hash { spacing: u16, slots: Int where 1 <= it <= max_slots }

// Returns a hash that keeps the pairs of a strip's windows apart, if there's one that's small
// enough. The strip may go either way.
pub simd fn perfect_hash(patch: Patch, window: Window, x: Int) -> Hash? {
  // The pairs that are in the table together come from two neighboring groups of rows.
  var widest = 0, spread = 0, above = Extremes {}, hash = Hash { spacing: 1, slots: 1 }
  for top in 0..patch.rows + window.height - 1 by window.height {
    here = extremes_of(patch, window, x, top)
    widest = max(widest, here.widest)
    spread = max(spread, Int(max(here.highest, above.highest)) - min(here.lowest, above.lowest))
    above = here

    spacing = 1 + if window.order is :symmetric { widest } else { 2 * widest }
    if (spread + 1) * spacing > max_slots { return none }
    hash = Hash { spacing: u16(spacing), slots: power_of_two_from((spread + 1) * spacing) }
  }

  hash
}

fn power_of_two_from(least: Int) -> Int { 1 << (least - 1).bit_width() }

// The range of some valid pairs' first levels, and their largest difference.
type Extremes { lowest: u16 = 65_535, highest: u16 = 0, widest: u16 = 0 }

inline fn extremes_of(patch: Patch, window: Window, x: Int, top: Int) -> Extremes {
  var lowest = [u16(65_535); 32], highest = [u16(0); 32], widest = [u16(0); 32]
  for block in window.blocks {
    size = block.width + 2 * lanes - 1
    grid = patch.grid(block.offset)
    for at in 0..size by 32 {
      used = u16(min(size - at, 32))
      for row in top..min(top + window.height, patch.rows + block.height - 1) {
        pairs = grid.pairs<32>(row * patch.stride + x + at)
        for k in 0..32 {
          is_left_out = pairs.is_masked[k] | (u16(k) >= used)
          low = min(pairs.firsts[k], pairs.seconds[k])
          high = max(pairs.firsts[k], pairs.seconds[k])
          lowest[k] = if is_left_out { lowest[k] } else { min(lowest[k], low) }
          highest[k] = if is_left_out { highest[k] } else { max(highest[k], high) }
          widest[k] = if is_left_out { widest[k] } else { max(widest[k], high - low) }
        }
      }
    }
  }

  var all = Extremes {}
  for k in 0..32 { all.lowest = min(all.lowest, lowest[k]) }
  for k in 0..32 { all.highest = max(all.highest, highest[k]) }
  for k in 0..32 { all.widest = max(all.widest, widest[k]) }
  all
}

// Where a slot's counts begin.
type Place = u32 where it <= (max_slots - 1) * lanes

// The pairs of this many steps are hashed together.
const batch_steps = 16

pub type DirectTable {
  edge: Edge<lanes>,
  parts: List<Part>,
  order: Order,
  counts: List<u16>,

  // A ring of the last few steps' edges, each `stride` long. Its rows are a power of two.
  places: List<Place>,
  increments: List<u16>,
  stride: Int where 0 <= it <= 2 * max_edge_size,
  last_row: Int where 0 <= it < 2 * max_side,

  // Whether the matches of eight pairs could be too many for 16 bits.
  is_large: Bool,
}

// Neighboring runs of an edge that stay for as many steps.
type Part { start: EdgeSize, size: EdgeSize, height: Side }

pub fn DirectTable.new(window: Window) -> DirectTable {
  var edge = Edge<lanes>.new(window), parts = List<Part>()
  for run in edge.runs {
    if edit parts.last() is some(part) and part.height == run.block.height {
      part.size += run.size
    } else {
      parts.push(Part { start: run.start, size: run.size, height: run.block.height })
    }
  }

  stride = (edge.size + vector_pixels).round_up(vector_pixels)
  ring_rows = power_of_two_from(window.height + batch_steps)
  DirectTable {
    edge,
    parts,
    order: window.order,
    counts: List.filled(max_slots * lanes, 0),
    places: List.filled(ring_rows * stride, 0),
    increments: List.filled(ring_rows * stride, 0),
    stride,
    last_row: ring_rows - 1,
    is_large: 8 * 2 * window.capacity > 65_535,
  }
}

// Slides a strip through a patch, and records its windows' matches.
pub fn DirectTable.slide(edit self, patch: Patch, strip: Strip, hash: Hash, edit out: [i32]) {
  var matches = [i32(0); lanes]
  for first in 0..strip.steps() by batch_steps {
    last = min(first + batch_steps, strip.steps())
    @hash_edges(patch, strip, hash, first, last)
    @move(strip, first, last, edit matches, edit out)
  }
}

simd fn DirectTable.hash_edges(
  edit self,
  patch: Patch,
  strip: Strip,
  hash: Hash,
  first: Step,
  last: Step,
) {
  (factor, last_slot) = (hash.spacing -% 1, u16(hash.slots - 1) & (max_slots - 1))
  edit all_places = @places[..]
  edit all_increments = @increments[..all_places.size]
  for run in @edge.runs {
    grid = patch.grid(run.block.offset)
    path = strip.path(patch, run.block)
    for at in 0..run.size by 32 {
      var plain = [u16(0); 32]
      for k in 0..32 {
        plain[k] = run.first_increment +% u16.wrap(2 * lanes * (at + k))
      }

      for step in max(first, path.first_step)..min(last, path.end_step) {
        pairs = grid.pairs<32>(path.index_at(step) + at).in_order(@order)
        start = (step & @last_row) * @stride + run.start + at
        edit places = all_places[start..start + 32]
        edit increments = all_increments[start..start + 32]

        // A masked pair changes nothing, but a run of them in one slot would wait for each other.
        var slots = [u16(0); 32]
        for k in 0..32 {
          slot = (pairs.firsts[k] *% factor +% pairs.seconds[k]) & last_slot
          slots[k] = if pairs.is_masked[k] { u16(k) } else { slot }
        }

        for k in 0..32 { places[k] = u32(slots[k] & (max_slots - 1)) * lanes }
        for k in 0..32 {
          increment = plain[k] +% if pairs.firsts[k] == pairs.seconds[k] { lanes } else { 0 }
          increments[k] = if pairs.is_masked[k] { 0 } else { increment }
        }
      }
    }
  }
}

simd fn DirectTable.move(
  edit self,
  strip: Strip,
  first: Step,
  last: Step,
  edit totals: [i32; lanes],
  edit out: [i32],
) {
  edit counts = @counts[..max_slots * lanes]
  vectors = @edge.increments[..65_536 + lanes]
  (places, increments) = (@places[..], @increments[..@places.size])
  var matches = totals
  for step in first..last {
    for part in @parts {
      if strip.has_entering(part.height, step - part.height) {
        start = ((step - part.height) & @last_row) * @stride + part.start
        end = start + part.size
        update(
          edit counts,
          vectors,
          places[start..end],
          increments[start..end],
          @is_large,
          false,
          edit matches,
        )
      }
    }

    for part in @parts {
      if strip.has_entering(part.height, step) {
        start = (step & @last_row) * @stride + part.start
        end = start + part.size
        update(
          edit counts,
          vectors,
          places[start..end],
          increments[start..end],
          @is_large,
          true,
          edit matches,
        )
      }
    }

    strip.record(step, matches, edit out)
  }

  totals = matches
}

inline fn update(
  edit counts: [u16],
  vectors: [u16],
  places: [Place],
  increments: [u16],
  is_large: Bool,
  is_entering: Bool,
  edit matches: [i32; lanes],
) {
  var at: Size = 0
  if not is_large {
    while at + 8 <= places.size {
      update_some<8>(
        edit counts,
        vectors,
        places[at..at + 8],
        increments[at..at + 8],
        is_entering,
        edit matches,
      )
      at += 8
    }

    if at + 4 <= places.size {
      update_some<4>(
        edit counts,
        vectors,
        places[at..at + 4],
        increments[at..at + 4],
        is_entering,
        edit matches,
      )
      at += 4
    }
  }

  while at < places.size {
    update_some<1>(
      edit counts,
      vectors,
      places[at..at + 1],
      increments[at..at + 1],
      is_entering,
      edit matches,
    )
    at += 1
  }
}

inline fn update_some<n>(
  edit counts: [u16],
  vectors: [u16],
  places: [Place],
  increments: [u16],
  is_entering: Bool,
  edit matches: [i32; lanes],
) {
  var sum = [u16(0); lanes]
  for i in 0..n {
    (place, at) = (Int(places[i]), Int(increments[i]))
    edit slot = counts[place..place + lanes]
    some_matches = if is_entering {
      count_in<lanes>(edit slot, vectors[at..at + lanes])
    } else {
      count_out<lanes>(edit slot, vectors[at..at + lanes])
    }

    for k in 0..lanes { sum[k] = sum[k] +% some_matches[k] }
  }

  for k in 0..lanes {
    matches[k] = if is_entering { matches[k] +% i32(sum[k]) } else { matches[k] -% i32(sum[k]) }
  }
}
