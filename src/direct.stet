// A strip's table for fine grain, where nearly every pair repeats.
//
// Its hash has no collisions, so a slot needs no key and a search has just one step. A slot is free
// for another pair as soon as its counts are zero.
//
// A slot is 32 bytes, which are either a byte for each of 32 windows or two for each of 16. Slots
// of 64 bytes are slower, since a load then waits much longer for an earlier store.
import ./counting { Count, count_in, count_out }
import ./options { Order }
import ./patch { Patch, vector_pixels }
import ./perfect { Hash, max_slots }
import ./strip { Edge, EdgeSize, Step, Strip, increments_size, max_edge_size, power_of_two_from }
import ./window { Side, Window, max_side }

// The pairs of this many steps are hashed together.
const batch_steps = 32

// How many pairs are hashed at once.
const lanes = vector_pixels

pub type DirectTable<C: Count, n> {
  edge: Edge<C, n>,
  parts: List<Part>,
  order: Order,
  counts: List<C>,

  // How many pairs' matches can be added up in 16 bits.
  span: Int where 1 <= it <= 65_535,

  // A ring of the last few steps' edges, each `stride` long. Its number of rows is a power of two.
  places: List<Place<n>>,
  increments: List<u16>,
  stride: Int where 0 <= it <= 2 * max_edge_size,
  last_row: Int where 0 <= it < 2 * max_side,
}

// Where a slot's counts begin.
type Place<n> = u32 where it <= (max_slots - 1) * n

// Neighboring runs of an edge that stay for as many steps.
type Part { start: EdgeSize, size: EdgeSize, height: Side }

pub fn DirectTable.new(window: Window) -> DirectTable<C, n> {
  claim result.edge.window == window

  var edge = Edge<C, n>.new(window), parts = List<Part>()
  for run in edge.runs {
    if edit parts.last() is some(part) and part.height == run.block.height {
      part.size += run.size
    } else {
      parts.push(Part { start: run.start, size: run.size, height: run.block.height })
    }
  }

  stride = (edge.size + lanes).round_up(lanes)
  ring_rows = power_of_two_from(window.height + batch_steps)
  DirectTable {
    edge,
    parts,
    order: window.order,
    counts: List.filled(max_slots * n, C.wrapping(0)),
    span: 65_535 / min(2 * window.capacity, C.most),
    places: List.filled(ring_rows * stride, 0),
    increments: List.filled(ring_rows * stride, 0),
    stride,
    last_row: ring_rows - 1,
  }
}

// Slides a strip through a patch, and records its windows' matches. Returns the highest count that
// a pair found as it entered, or none if a lane overflowed and the matches are wrong.
pub fn DirectTable.slide(
  edit self,
  patch: Patch,
  strip: Strip,
  hash: Hash,
  edit out: [u32],
) -> u16? {
  claim if result is some(peak) { peak <= C.most - 2 }

  var matches = [u32(0); n], peak: u16 = 0
  for first in 0..strip.steps() by batch_steps {
    last = min(first + batch_steps, strip.steps())
    @hash_edges(patch, strip, hash, first, last)
    peak = max(peak, @move(strip, first, last, edit matches, edit out))
    if peak > C.most - 2 {
      @counts[..hash.slots * n].fill(C.wrapping(0))
      return none
    }
  }

  peak
}

// Finds the slots and the increments of the pairs that enter in the steps from `first` up to
// `last`.
simd fn DirectTable.hash_edges(
  edit self,
  patch: Patch,
  strip: Strip,
  hash: Hash,
  first: Step,
  last: Step,
) {
  edit all_places = @places[..]
  edit all_increments = @increments[..all_places.size]
  for run in @edge.runs {
    grid = patch.grid(run.block.offset)
    for at in 0..run.size by lanes {
      path = strip.path(patch, run.block, at)
      var plain = [u16(0); lanes]
      for k in 0..lanes { plain[k] = run.first_increment +% u16.wrap(2 * n * (at + k)) }
      for step in max(first, path.first_step)..min(last, path.end_step) {
        pairs = grid.pairs<lanes>(path.index_at(step)).in_order(@order)
        start = (step & @last_row) * @stride + run.start + at
        edit places = all_places[start..start + lanes]
        edit increments = all_increments[start..start + lanes]

        // A masked pair changes nothing, but a run of them in one slot would wait for each other.
        var slots = [u16(0); lanes]
        for k in 0..lanes {
          slot = hash.slot_of(pairs.firsts[k], pairs.seconds[k])
          slots[k] = if pairs.is_masked[k] { u16(k) } else { slot }
        }

        for k in 0..lanes { places[k] = u32(slots[k] & (max_slots - 1)) * u32(n) }
        for k in 0..lanes {
          increment = plain[k] +% if pairs.firsts[k] == pairs.seconds[k] { u16(n) } else { 0 }
          increments[k] = if pairs.is_masked[k] { 0 } else { increment }
        }
      }
    }
  }
}

// Takes the steps from `first` up to `last`, and returns the highest count that a pair found.
simd fn DirectTable.move(
  edit self,
  strip: Strip,
  first: Step,
  last: Step,
  edit totals: [u32; n],
  edit out: [u32],
) -> u16 {
  edit counts = @counts[..max_slots * n]
  vectors = @edge.increments[..increments_size]
  (places, increments) = (@places[..], @increments[..@places.size])
  var matches = totals, peaks = [u16(0); n]
  for step in first..last {
    for part in @parts {
      if not strip.has_entering(part.height, step - part.height) { continue }

      start = ((step - part.height) & @last_row) * @stride + part.start
      pairs = Updates<n> {
        places: places[start..start + part.size],
        increments: increments[start..start + part.size],
      }

      lost = pairs.add_up(@span, (place, vector) => {
        count_out<C, n>(edit counts[place..place + n], vectors[vector..vector + n])
      })

      for k in 0..n { matches[k] = matches[k] -% lost[k] }
    }

    for part in @parts {
      if not strip.has_entering(part.height, step) { continue }

      start = (step & @last_row) * @stride + part.start
      pairs = Updates<n> {
        places: places[start..start + part.size],
        increments: increments[start..start + part.size],
      }

      gained = pairs.add_up(@span, (place, vector) => {
        found = count_in<C, n>(edit counts[place..place + n], vectors[vector..vector + n])
        for k in 0..n { peaks[k] = max(peaks[k], found[k]) }
        found
      })

      for k in 0..n { matches[k] = matches[k] +% gained[k] }
    }

    strip.record(step, matches, edit out)
  }

  totals = matches
  var peak: u16 = 0
  for k in 0..n { peak = max(peak, peaks[k]) }
  peak
}

// Some pairs of one edge.
type Updates<n> { places: [Place<n>], increments: [u16] } where increments.size == places.size

// Calls update with each pair's place and increment, and adds up the matches that it returns. They
// are widened once in `span` pairs. Adding four at a time keeps each sum from waiting for the last.
inline fn Updates.add_up(self, span: Int, update: fn(Int, Int) -> [u16; n]) -> [u32; n] {
  var total = [u32(0); n], at: Size = 0
  while at < @places.size {
    end = min(at + span, @places.size)
    var sum = [u16(0); n]
    while at + 4 <= end {
      var few = [u16(0); n]
      for i in 0..4 {
        matches = update(@places[at + i], @increments[at + i])
        for k in 0..n { few[k] = few[k] +% matches[k] }
      }

      for k in 0..n { sum[k] = sum[k] +% few[k] }
      at += 4
    }

    while at < end {
      matches = update(@places[at], @increments[at])
      for k in 0..n { sum[k] = sum[k] +% matches[k] }
      at += 1
    }

    for k in 0..n { total[k] = total[k] +% u32(sum[k]) }
  }

  total
}
