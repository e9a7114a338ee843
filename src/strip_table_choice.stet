// Chooses the quickest table that can count each strip.
import ./proofs/strip_sweep as sweeps { can_slide, has_matches, keeps_left_of }
import ./strip { Strip, strip_width }
import ./strip_chained_table { ChainedTable }
import ./strip_direct_hash { Course, Hash, survey }
import ./strip_direct_table { DirectTable }
import ./strip_patch { Column, Patch, max_columns }
import ./strip_window { StripWindow }

const half_width = strip_width / 2

// After a count this high, the next strip is likely to overflow a byte.
const crowded_count = 224

// Each table is made when a strip first needs it, and is empty between strips.
pub type StripTables {
  chained: ChainedTable? = none,
  narrow: DirectTable<u8, strip_width>? = none,
  wide: DirectTable<u16, half_width>? = none,
  is_crowded: Bool = false,
}

// Whether the tables that have been made are for this window, and empty.
pub spec fn StripTables.are_ready_for(self, window: StripWindow) -> Bool {
  (if @chained is some(table) { table.is_ready_for(window) } else { true })
    and (if @narrow is some(table) { table.is_ready_for(window) } else { true })
    and if @wide is some(table) { table.is_ready_for(window) } else { true }
}

// Whether the tables can slide the strip, with the hash that its survey chose.
spec fn can_hash(patch: Patch, window: StripWindow, strip: Strip, hash: Hash) -> Bool {
  can_slide(patch, window, strip, strip_width)
    and strip.x % strip_width == 0
    and hash.is_perfect(Course { window, raster: patch.raster(window), x: strip.x })
}

pub fn StripTables.new() -> StripTables {
  claim every window: StripWindow { result.are_ready_for(window) }

  StripTables {}
}

// Records the matches of all of a patch's windows.
internal fn StripTables.slide_all(edit self, patch: Patch, window: StripWindow, edit out: [u32]) {
  proved require patch.has_room_for(window) and @are_ready_for(window)
  claim @are_ready_for(window) and has_matches(out, window, patch.raster(window), 0, patch.columns)

  for x in 0..patch.columns by strip_width {
    invariant has_matches(out, window, patch.raster(window), 0, x)

    @slide(patch, window, x, edit out)
  }
}

// Records the matches of the strip that starts at column x.
fn StripTables.slide(edit self, patch: Patch, window: StripWindow, x: Column, edit out: [u32]) {
  proved require patch.has_room_for(window) and x < patch.columns and x % strip_width == 0
  proved require @are_ready_for(window)
  claim @are_ready_for(window) and keeps_left_of(old out, out, x)
  claim has_matches(out, window, patch.raster(window), x, x + strip_width)

  strip = Strip.new(patch, window, x, x / strip_width % 2 == 1)
  match survey(patch, window, x) {
    :all_masked => record_no_matches(patch, window, strip, edit out)
    :coarse => @slide_chained(patch, window, strip, edit out)
    :fine(hash) => {
      if @is_crowded or not @slide_narrow(patch, window, strip, hash, edit out) {
        @slide_wide(patch, window, strip, hash, edit out)
      }
    }
  }
}

fn record_no_matches(patch: Patch, window: StripWindow, strip: Strip, edit out: [u32]) {
  spec raster = patch.raster(window)
  spec course = Course { window, raster, x: strip.x }

  proved require can_slide(patch, window, strip, strip_width) and course.is_all_masked()
  claim keeps_left_of(old out, out, strip.x)
  claim has_matches(out, window, raster, strip.x, strip.x + strip_width)

  for step in 0..strip.steps() {
    invariant every y in 0..strip.rows {
      every x in Int(strip.x)..strip.x + strip_width {
        distance = if strip.is_upward { strip.rows - 1 - y } else { y }
        distance >= step - window.height + 1 or out.get(y * max_columns + x) == 0
      }
    }

    strip.record(step, [u32(0); strip_width], edit out)
  }

  prove every y in 0..strip.rows {
    every x in Int(strip.x)..strip.x + strip_width {
      sweeps.has_matches_at(out, window, raster, x, y)
    }
  } by {
    strip_direct_hash.masked_blocks_are_empty(course, window.blocks.size, x, y)
  }
}

fn StripTables.slide_chained(
  edit self,
  patch: Patch,
  window: StripWindow,
  strip: Strip,
  edit out: [u32],
) {
  proved require @are_ready_for(window) and can_slide(patch, window, strip, strip_width)
  claim @are_ready_for(window) and keeps_left_of(old out, out, strip.x)
  claim has_matches(out, window, patch.raster(window), strip.x, strip.x + strip_width)

  var table = @chained.take() else ChainedTable.new(window)
  table.slide(patch, strip, edit out)
  @chained = table
}

// Returns false if a count overflowed.
fn StripTables.slide_narrow(
  edit self,
  patch: Patch,
  window: StripWindow,
  strip: Strip,
  hash: Hash,
  edit out: [u32],
) -> Bool {
  proved require @are_ready_for(window) and can_hash(patch, window, strip, hash)
  claim @are_ready_for(window) and keeps_left_of(old out, out, strip.x)
  claim if result {
    has_matches(out, window, patch.raster(window), strip.x, strip.x + strip_width)
  }

  var table = @narrow.take() else DirectTable<u8, strip_width>.new(window)
  peak = table.slide(patch, strip, hash, edit out)
  @narrow = table
  peak is not none
}

// Slides half of the strip's windows one way, and the other half back.
fn StripTables.slide_wide(
  edit self,
  patch: Patch,
  window: StripWindow,
  strip: Strip,
  hash: Hash,
  edit out: [u32],
) {
  proved require @are_ready_for(window) and can_hash(patch, window, strip, hash)
  claim @are_ready_for(window) and keeps_left_of(old out, out, strip.x)
  claim has_matches(out, window, patch.raster(window), strip.x, strip.x + strip_width)

  var table = @wide.take() else DirectTable<u16, half_width>.new(window)
  @is_crowded = false
  for done, half in [
    strip,
    Strip { ..strip, x: strip.x + half_width, is_upward: not strip.is_upward },
  ] {
    invariant table.is_ready_for(window) and keeps_left_of(old out, out, strip.x)
    invariant has_matches(out, window, patch.raster(window), strip.x, strip.x + done * half_width)

    spec before = out
    peak = table.slide(patch, half, hash, edit out) else panic("a window's counts fit in 16 bits")
    proof sweeps.matches_are_kept(before, out, window, patch.raster(window), strip.x, half.x)
    if peak >= crowded_count { @is_crowded = true }
  }

  @wide = table
}
