// Chooses the quickest table that can count each strip.
import ./chained { ChainedTable }
import ./direct { DirectTable }
import ./patch { Column, Patch }
import ./perfect { Hash, survey }
import ./strip { Strip, strip_width }
import ./window { Window }

const half_width = strip_width / 2

// After a count this high, the next strip is likely to overflow a byte.
const crowded_count = 224

// Each table is made when a strip first needs it, and is empty between strips.
pub type Tables {
  chained: ChainedTable? = none,
  narrow: DirectTable<u8, strip_width>? = none,
  wide: DirectTable<u16, half_width>? = none,
  is_crowded: Bool = false,
}

pub fn Tables.new() -> Tables { Tables {} }

// Records the matches of the strip that starts at column x. The window has to be the same each
// time.
pub fn Tables.slide(edit self, patch: Patch, window: Window, x: Column, edit out: [u32]) {
  proved require patch.has_room_for(window) and x < patch.columns

  strip = Strip.new(patch, window, x, x / strip_width % 2 == 1)
  match survey(patch, window, x) {
    :all_masked => for step in 0..strip.steps() {
      strip.record(step, [u32(0); strip_width], edit out)
    }
    :coarse => @slide_chained(patch, window, strip, edit out)
    :fine(hash) => {
      if @is_crowded or not @slide_narrow(patch, window, strip, hash, edit out) {
        @slide_wide(patch, window, strip, hash, edit out)
      }
    }
  }
}

fn Tables.slide_chained(edit self, patch: Patch, window: Window, strip: Strip, edit out: [u32]) {
  var table = @chained.take() else ChainedTable.new(window)
  table.slide(patch, strip, edit out)
  @chained = table
}

// Returns false if a count overflowed.
fn Tables.slide_narrow(
  edit self,
  patch: Patch,
  window: Window,
  strip: Strip,
  hash: Hash,
  edit out: [u32],
) -> Bool {
  var table = @narrow.take() else DirectTable<u8, strip_width>.new(window)
  peak = table.slide(patch, strip, hash, edit out)
  @narrow = table
  peak is not none
}

// Slides half of the strip's windows one way, and the other half back.
fn Tables.slide_wide(
  edit self,
  patch: Patch,
  window: Window,
  strip: Strip,
  hash: Hash,
  edit out: [u32],
) {
  var table = @wide.take() else DirectTable<u16, half_width>.new(window)
  @is_crowded = false
  for half in [strip, Strip { ..strip, x: strip.x + half_width, is_upward: not strip.is_upward }] {
    peak = table.slide(patch, half, hash, edit out) else panic("a window's counts fit in 16 bits")
    if peak >= crowded_count { @is_crowded = true }
  }

  @wide = table
}
