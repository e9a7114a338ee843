// Measures a band of the image a patch at a time. The windows snake through each patch in strips,
// down one and up the next.
import ./axis { Span }
import ./chained { ChainedTable }
import ./direct { DirectTable }
import ./image { Image }
import ./patch { Column, Patch, max_columns, max_rows }
import ./perfect { survey }
import ./strip { Strip, strip_width }
import ./sums { RowSums }
import ./window { Window }

// What it takes to set up the tables, and to move a strip or a window by one row for one offset,
// measured in updates of a table.
const setup_cost = 10_000
const strip_move_cost = 30
const window_move_cost = 4

// Whether strips can measure an image, and should be quicker than one window at a time. They aren't
// if it's tiny or very narrow, or if the window is much wider than it's tall.
pub fn suits(image: Image, window: Window) -> Bool {
  if not chained.fits(window) { return false }

  strip_moves = image.width.ceil_div(strip_width) * (image.height + window.height)
  strip_cost = window.blocks.sum(block => block.width + strip_width + strip_move_cost)
  window_cost = window.blocks.sum(block => 2 * block.height + window_move_cost)
  setup_cost + strip_moves * strip_cost < image.pixels.size * window_cost
}

// The three slices are the maps' items for the given rows.
pub fn measure_band(
  image: Image,
  window: Window,
  band: Span,
  edit contrast: [F64],
  edit uniformity: [F64],
  edit pairs: [u32],
) {
  var patch = Patch.new(), sums = RowSums.new(window), tables = Tables {}
  var matches = List.filled(max_columns * min(band.end - band.start, max_rows), u32(0))
  for top in band.start..band.end by max_rows {
    for left in 0..image.width by max_columns {
      columns = Span { start: left, end: min(left + max_columns, image.width) }
      patch.load(image, window, columns, Span { start: top, end: min(top + max_rows, band.end) })
      for x in 0..patch.columns by strip_width { tables.slide(patch, window, x, edit matches) }

      for row in 0..patch.rows {
        start = (top + row - band.start) * image.width + left
        end = start + patch.columns
        if row + 1 < patch.rows {
          for at in start + image.width..end + image.width by 16 {
            contrast.prefetch(at)
            contrast.prefetch(at + 8)
            uniformity.prefetch(at)
            uniformity.prefetch(at + 8)
            pairs.prefetch(at)
          }
        }

        sums.move_to(patch, window, row)
        sums.measure(
          window,
          matches[row * max_columns..row * max_columns + patch.columns],
          edit contrast[start..end],
          edit uniformity[start..end],
          edit pairs[start..end],
        )
      }
    }
  }
}

// Each table is made when a strip first needs it, and is empty between strips.
type Tables {
  chained: ChainedTable? = none,
  narrow: DirectTable<u8, strip_width>? = none,
  wide: DirectTable<u16, half_width>? = none,

  // Whether the last strip of fine grain came near to overflowing a byte. The next is likely to.
  is_crowded: Bool = false,
}

const half_width = strip_width / 2
const crowded_count = 224

// Records the matches of the strip that starts at column x, with the quickest table that can.
fn Tables.slide(edit self, patch: Patch, window: Window, x: Column, edit matches: [u32]) {
  strip = Strip.new(patch, window, x, x / strip_width % 2 == 1)
  match survey(patch, window, x) {
    :all_masked => {
      for step in 0..strip.steps() { strip.record(step, [u32(0); strip_width], edit matches) }
    }
    :coarse => {
      if @chained is none { @chained = ChainedTable.new(window) }
      if edit @chained is some(table) { table.slide(patch, strip, edit matches) }
    }
    :fine(hash) => {
      if not @is_crowded {
        if @narrow is none { @narrow = DirectTable<u8, strip_width>.new(window) }
        if edit @narrow is some(table)
            and table.slide(patch, strip, hash, edit matches) is not none {
          return
        }
      }

      if @wide is none { @wide = DirectTable<u16, half_width>.new(window) }
      edit table = @wide else panic("it was just made")
      @is_crowded = false
      for half in [
        Strip { ..strip, is_upward: false },
        Strip { ..strip, x: x + half_width, is_upward: true },
      ] {
        peak = table.slide(patch, half, hash, edit matches)
          else panic("a window's counts fit in 16 bits")
        if peak >= crowded_count { @is_crowded = true }
      }
    }
  }
}
