// Looks for a hash under which no two pairs in a strip's windows collide. There's a small one where
// the grain is fine, since the levels under the windows are then close together.
import ./patch { Column, Patch, vector_pixels }
import ./strip { power_of_two_from, strip_width }
import ./window { Window }

pub const max_slots = 1 << 15

// A pair's slot is its first level times `spacing`, plus its difference, modulo `slots`. That's a
// power of two.
pub data Hash { spacing: u16, slots: Int where 1 <= it <= max_slots }

pub inline fn Hash.slot_of(self, first: u16, second: u16) -> u16 {
  (first *% (@spacing -% 1) +% second) & u16(@slots - 1)
}

pub type Grain = all_masked | fine(Hash) | coarse

// Looks at the pairs of the strip that starts at column x. The answer holds for either direction.
pub simd fn survey(patch: Patch, window: Window, x: Column) -> Grain {
  // The pairs that are in the table together come from two neighboring groups of rows.
  var widest = 0, spread = -1, above = Extremes {}, spacing = 1
  for top in 0..patch.rows + window.height - 1 by group_rows(window) {
    here = extremes_of(patch, window, x, top)
    widest = max(widest, here.widest)
    spread = max(spread, Int(max(here.highest, above.highest)) - min(here.lowest, above.lowest))
    spacing = 1 + if window.order is :symmetric { widest } else { 2 * widest }
    if (spread + 1) * spacing > max_slots { return :coarse }
    above = here
  }

  if spread < 0 { return :all_masked }
  :fine(Hash { spacing: u16(spacing), slots: power_of_two_from((spread + 1) * spacing) })
}

// A group is at least as tall as the window. Shorter ones than this take longer to look at.
fn group_rows(window: Window) -> Int { max(window.height, 32) }

// The range of some valid pairs' levels, and their largest difference.
type Extremes { lowest: u16 = 65_535, highest: u16 = 0, widest: u16 = 0 }

const lanes = vector_pixels

inline fn extremes_of(patch: Patch, window: Window, x: Column, top: Int) -> Extremes {
  var lowest = [u16(65_535); lanes], highest = [u16(0); lanes], widest = [u16(0); lanes]
  for block in window.blocks {
    size = block.width + strip_width - 1
    grid = patch.grid(block.offset)
    for at in 0..size by lanes {
      used = u16(min(size - at, lanes))
      var beyond = [u16(0); lanes]
      for k in 0..lanes {
        beyond[k] = if u16(k) < used { 0 } else { 0xffff }
      }

      for row in top..min(top + group_rows(window), patch.rows + block.height - 1) {
        pairs = grid.pairs<lanes>(row * patch.stride + x + at)
        var skipped = [u16(0); lanes], low = [u16(0); lanes], high = [u16(0); lanes]
        for k in 0..lanes {
          skipped[k] = if pairs.is_masked[k] { 0xffff } else { beyond[k] }
        }

        for k in 0..lanes { low[k] = min(pairs.firsts[k], pairs.seconds[k]) | skipped[k] }
        for k in 0..lanes {
          high[k] = max(pairs.firsts[k], pairs.seconds[k]) & ~skipped[k]
        }

        for k in 0..lanes { lowest[k] = min(lowest[k], low[k]) }
        for k in 0..lanes { highest[k] = max(highest[k], high[k]) }
        for k in 0..lanes { widest[k] = max(widest[k], max(high[k], low[k]) - low[k]) }
      }
    }
  }

  var all = Extremes {}
  for k in 0..lanes { all.lowest = min(all.lowest, lowest[k]) }
  for k in 0..lanes { all.highest = max(all.highest, highest[k]) }
  for k in 0..lanes { all.widest = max(all.widest, widest[k]) }
  all
}
