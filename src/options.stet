// What the caller chooses: the window, which pixels are neighbors, and which levels count as equal.
import ./bins { Bins }

// Leads from a pair's first pixel to its second, which is dx to the right and dy down.
pub data Offset { dx: Int, dy: Int }

// With `symmetric`, the levels (3, 5) and (5, 3) are one pair, and the measures are those of
// Haralick's table, which has each pair in both orders. With `directed` they're different pairs.
pub type Order = symmetric | directed

// What happens to a level that's outside the bins' range. It goes into the nearer end bin, or it's
// left out as if its pixel were masked.
pub type Outside = nearer_bin | left_out

pub data Options {
  // A window is centered on its pixel. An even size has the extra column or row after the center.
  window_width: Int = 7,
  window_height: Int = 7,

  // The pairs of all these offsets are counted together.
  offsets: List<Offset> = [Offset { dx: 1, dy: 0 }],
  order: Order = :symmetric,

  // With bins, the counts and the uniformity are those of the pairs of bins. Contrast still comes
  // from the true levels.
  bins: Bins? = none,
  outside: Outside = :nearer_bin,
}

// Each of these would otherwise give maps that look like a measurement and aren't.
pub type OptionsError = empty_window | no_offsets | zero_offset | offset_outside_window(Offset)

pub OptionsError is Shown {
  fn text(self) -> Text {
    match self {
      :empty_window => "the window's width and height have to be at least 1"
      :no_offsets => "there has to be at least one offset"
      :zero_offset => "an offset of (0, 0) would pair each pixel with itself"
      :offset_outside_window(offset) => {
        "no pair with the offset ({offset.dx}, {offset.dy}) fits in the window"
      }
    }
  }
}

pub spec fn Options.is_valid(self) -> Bool {
  @offsets.size > 0 and every offset in @offsets {
    (offset.dx != 0 or offset.dy != 0)
      and max(offset.dx, -offset.dx) < @window_width
      and max(offset.dy, -offset.dy) < @window_height
  }
}

internal fn Options.check(self) {
  claim succeeds == @is_valid()

  // The reason that's given for a refusal is true.
  claim if fails :empty_window { @window_width < 1 or @window_height < 1 }
  claim if fails :no_offsets { @offsets.is_empty() }
  claim if fails :zero_offset { @offsets.has(Offset { dx: 0, dy: 0 }) }
  claim if fails :offset_outside_window(long) {
    @offsets.has(long)
      and (max(long.dx, -long.dx) >= @window_width or max(long.dy, -long.dy) >= @window_height)
  }

  if @window_width < 1 or @window_height < 1 { fail OptionsError.empty_window }
  if @offsets.is_empty() { fail OptionsError.no_offsets }
  for offset in @offsets {
    if offset.dx == 0 and offset.dy == 0 { fail OptionsError.zero_offset }

    fits_across = -@window_width < offset.dx < @window_width
    fits_down = -@window_height < offset.dy < @window_height
    if not (fits_across and fits_down) { fail OptionsError.offset_outside_window(offset) }
  }
}
