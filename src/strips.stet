// Measures a band of the image a patch at a time. The windows snake through each patch in strips,
// down one and up the next.
import ./axis { Span }
import ./chained { ChainedTable }
import ./direct { DirectTable, perfect_hash }
import ./image { Image }
import ./patch { Patch, max_columns, max_rows }
import ./strip { Strip }
import ./sums { RowSums }
import ./window { Window }

// What it takes to set up the tables, and to move a strip or a window by one row for one offset,
// measured in updates of a table.
const setup_cost = 10_000
const strip_move_cost = 30
const window_move_cost = 4

// Whether strips can measure an image, and should be quicker than one window at a time. They aren't
// if it's tiny or very narrow, or if the window is much wider than it's tall.
pub fn suits(image: Image, window: Window) -> Bool {
  if not chained.fits(window) { return false }

  strip_moves = image.width.ceil_div(chained.lanes) * (image.height + window.height)
  strip_cost = window.blocks.sum(block => block.width + chained.lanes + strip_move_cost)
  window_cost = window.blocks.sum(block => 2 * block.height + window_move_cost)
  setup_cost + strip_moves * strip_cost < image.pixels.size * window_cost
}

// The three slices are the maps' items for the given rows.
pub fn measure_band(
  image: Image,
  window: Window,
  band: Span,
  edit contrast: [F64],
  edit uniformity: [F64],
  edit pairs: [u32],
) {
  var patch = Patch.new(), sums = RowSums.new(window), table = ChainedTable.new(window)
  var fine = DirectTable.new(window)
  var matches = List.filled(max_columns * min(band.end - band.start, max_rows), i32(0))
  for top in band.start..band.end by max_rows {
    for left in 0..image.width by max_columns {
      columns = Span { start: left, end: min(left + max_columns, image.width) }
      patch.load(image, window, columns, Span { start: top, end: min(top + max_rows, band.end) })
      for x in 0..patch.columns by chained.lanes {
        if perfect_hash(patch, window, x) is some(hash) {
          fine.slide(patch, Strip.new(patch, window, x, false), hash, edit matches)
          fine.slide(patch, Strip.new(patch, window, x + 16, true), hash, edit matches)
        } else {
          table.slide(patch, Strip.new(patch, window, x, x / chained.lanes % 2 == 1), edit matches)
        }
      }

      for row in 0..patch.rows {
        start = (top + row - band.start) * image.width + left
        end = start + patch.columns
        sums.move_to(patch, window, row)
        sums.measure(
          window,
          matches[row * max_columns..row * max_columns + patch.columns],
          edit contrast[start..end],
          edit uniformity[start..end],
          edit pairs[start..end],
        )
      }
    }
  }
}
