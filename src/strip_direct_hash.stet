// Looks for a hash under which no two pairs in a strip's windows collide. There's a small one where
// the grain is fine, since the levels under the windows are then close together.
import ./spec/fresh { Raster }
import ./spec/tally { Pair }
import ./strip { power_of_two_from, strip_width }
import ./strip_patch { Column, PairGrid, Patch, grid_shows_layer, vector_pixels }
import ./strip_window { StripWindow, pairs_of_blocks }

part proofs/strip_direct_hash

pub const max_slots = 1 << 15

// A pair's slot is its first level times `spacing`, plus its difference, modulo `slots`. That's a
// power of two.
pub data Hash { spacing: u16, slots: Int where 1 <= it <= max_slots }

pub inline fn Hash.slot_of(self, first: u16, second: u16) -> u16 {
  (first *% (@spacing -% 1) +% second) & u16(@slots - 1)
}

pub type Grain = all_masked | fine(Hash) | coarse

// The part of a patch that a strip slides through, whose first window is at column x.
pub spec data Course { window: StripWindow, raster: Raster, x: Int }

// A position there, in the pairs of one of the window's blocks.
pub spec data Spot { block: Int, at: Int, row: Int }

pub spec fn Course.pair_at(self, spot: Spot) -> Pair? {
  opaque

  block = try @window.blocks.get(spot.block)
  if not 0 <= spot.at < block.width + strip_width - 1 { return none }
  @window.layer(@raster, block).pair_at(@x + spot.at, spot.row)
}

pub spec fn Course.is_all_masked(self) -> Bool {
  every spot: Spot { @pair_at(spot) is none }
}

// Whether two different pairs never share a slot, if they can be in the table together.
pub spec fn Hash.is_perfect(self, course: Course) -> Bool {
  opaque

  every a: Spot {
    every b: Spot {
      if course.pair_at(a) is some(one) and course.pair_at(b) is some(other) and one != other {
        max(a.row - b.row, b.row - a.row) >= course.window.height
          or @slot_of(one.0, one.1) != @slot_of(other.0, other.1)
      }
    }
  }
}

// Looks at the pairs of the strip that starts at column x. The answer holds for either direction.
internal simd fn survey(patch: Patch, window: StripWindow, x: Column) -> Grain {
  spec course = Course { window, raster: patch.raster(window), x }

  proved require patch.has_room_for(window) and x <= patch.columns
  claim if result is :fine(hash) { hash.is_perfect(course) }
  claim if result is :all_masked { course.is_all_masked() }

  // The pairs that are in the table together come from two neighboring groups of rows.
  var widest = 0, spread = -1, above = Extremes {}, spacing = 1
  for top in 0..patch.rows + window.height - 1 by group_rows(window) {
    invariant course.is_within(top, spread, widest)
      and above.cover(course, top - group_rows(window), top)
    invariant spread >= -1 and widest >= 0 and (spread + 1) * spacing <= max_slots
    invariant spacing == 1 + if window.order is :symmetric { widest } else { 2 * widest }

    here = extremes_of(patch, window, x, top)
    spec (old_spread, old_widest) = (spread, widest)
    widest = max(widest, here.widest)
    spread = max(spread, Int(max(here.highest, above.highest)) - min(here.lowest, above.lowest))
    proof group_is_within(
      course,
      top,
      group_rows(window),
      above,
      here,
      old_spread,
      old_widest,
      spread,
      widest,
    )
    spacing = 1 + if window.order is :symmetric { widest } else { 2 * widest }
    if (spread + 1) * spacing > max_slots { return :coarse }
    above = here
  }

  prove course.is_within(course.raster.height, spread, widest)
  proof all_is_surveyed(course, spread, widest)
  if spread < 0 { return :all_masked }

  hash = Hash { spacing: u16(spacing), slots: power_of_two_from((spread + 1) * spacing) }
  proof hash_is_perfect(course, spread, widest, hash)
  :fine(hash)
}

// A group is at least as tall as the window. Shorter ones than this take longer to look at.
fn group_rows(window: StripWindow) -> Int { max(window.height, 32) }

// The range of some valid pairs' levels, and their largest difference.
type Extremes { lowest: u16 = 65_535, highest: u16 = 0, widest: u16 = 0 }

const lanes = vector_pixels

inline fn extremes_of(patch: Patch, window: StripWindow, x: Column, top: Int) -> Extremes {
  spec course = Course { window, raster: patch.raster(window), x }
  spec bottom = top + group_rows(window)

  proved require patch.has_room_for(window) and x <= patch.columns and top >= 0
  claim result.cover(course, top, bottom)

  var found = LaneExtremes {}
  for number, block in window.blocks {
    invariant found.cover(course, top, bottom, Spot { block: number, at: 0, row: top })

    size = block.width + strip_width - 1
    grid = patch.grid(block.offset)
    proof grid_shows_layer(patch, window, block, grid)
    for at in 0..size by lanes {
      used = u16(min(size - at, lanes))
      var beyond = [u16(0); lanes]
      for k in 0..lanes {
        beyond[k] = if u16(k) < used { 0 } else { 0xffff }
      }

      end = min(top + group_rows(window), patch.rows + block.height - 1)
      for row in top..end {
        spec before = found
        found.add(grid, row * patch.stride + x + at, beyond)
        proof vector_is_covered(
          course,
          top,
          bottom,
          Spot { block: number, at, row },
          grid,
          beyond,
          before,
          found,
        )
      }

      proof rows_are_covered(
        course,
        top,
        bottom,
        Spot { block: number, at, row: max(end, top) },
        found,
      )
    }
  }

  var all = Extremes {}
  for k in 0..lanes { all.lowest = min(all.lowest, found.lowest[k]) }
  for k in 0..lanes { all.highest = max(all.highest, found.highest[k]) }
  for k in 0..lanes { all.widest = max(all.widest, found.widest[k]) }
  all
}

type LaneExtremes {
  lowest: [u16; lanes] = [65_535; lanes],
  highest: [u16; lanes] = [0; lanes],
  widest: [u16; lanes] = [0; lanes],
}

// Takes in the valid pairs from an index on, except in the lanes that are `beyond` the strip.
inline fn LaneExtremes.add(edit self, grid: PairGrid, index: Int, beyond: [u16; lanes]) {
  claim @have_added(old self, grid, index, beyond)

  pairs = grid.pairs<lanes>(index)
  var skipped = [u16(0); lanes], low = [u16(0); lanes], high = [u16(0); lanes]
  for k in 0..lanes {
    skipped[k] = if pairs.is_masked[k] { 0xffff } else { beyond[k] }
  }

  for k in 0..lanes { low[k] = min(pairs.firsts[k], pairs.seconds[k]) | skipped[k] }
  for k in 0..lanes {
    high[k] = max(pairs.firsts[k], pairs.seconds[k]) & ~skipped[k]
  }

  for k in 0..lanes { @lowest[k] = min(@lowest[k], low[k]) }
  for k in 0..lanes { @highest[k] = max(@highest[k], high[k]) }
  for k in 0..lanes { @widest[k] = max(@widest[k], max(high[k], low[k]) - low[k]) }
}
