// Measures the windows of one patch, a row at a time.
//
// Contrast comes from the pixels' levels. Uniformity comes from what the tables count, which is
// those same levels, or with bins, their bin numbers.
import ./image { Image }
import ./options { Options }
import ./proofs/strip_sweep { has_matches, has_matches_at }
import ./shape { Shape, Span }
import ./spec/binning { binned, has_numbers, is_kept_part, no_bins_change_nothing }
import ./spec/fresh { fresh_pairs, raster_of }
import ./spec/measured { are_measures }
import ./spec/tally { Pair }
import ./strip_patch { Patch, Rows, max_columns }
import ./strip_sums { RowSums }
import ./strip_table_choice { StripTables }
import ./strip_window { StripWindow, blocks_are_changed, window_is_fresh }

part proofs/strip_meter

pub type Meter {
  levels: Patch,
  level_sums: RowSums,

  // These two are only used with bins.
  numbers: Patch,
  number_sums: RowSums,

  // What the tables counted for each window, in rows of `max_columns`.
  tables: StripTables,
  matches: List<u32>,
}

// Returns a meter for patches of up to this many rows.
pub fn Meter.new(window: StripWindow, rows: Rows) -> Meter {
  claim result.suits(window)

  Meter {
    levels: Patch.new(),
    level_sums: RowSums.new(window),
    numbers: Patch.new(),
    number_sums: RowSums.new(window),
    tables: StripTables.new(),
    matches: List.filled(max_columns * rows, 0),
  }
}

// Reads and counts the windows whose centers are in the given columns and rows of the image.
internal fn Meter.load(
  edit self,
  image: Image,
  options: Options,
  window: StripWindow,
  columns: Span,
  rows: Span,
) {
  proved require @suits(window) and window.is_for(Shape.of(image), options)
  proved require 0 <= columns.start < columns.end <= image.width
  proved require 0 <= rows.start and rows.end <= image.height
  claim @suits(window) and @is_at(options, window, 0)
  claim @shows(image, options, window, columns, rows)

  @levels.load(image, window, columns, rows)
  spec loaded = @levels
  if options.bins is some(bins) {
    if options.outside is :left_out { @levels.leave_out(bins) }
    @numbers.load_bins(@levels, bins)

    // What these two did to each pixel, they did to each window's pairs.
    prove is_kept_part(@levels.raster(window), loaded.raster(window), options)
      and has_numbers(@numbers.raster(window), @levels.raster(window), options)
  }

  counted = if options.bins is none { @levels } else { @numbers }
  proof patches_are_loaded(loaded, @levels, counted, image, options, window, columns, rows)
  @tables.slide_all(counted, window, edit @matches)
}

// Fills in the measures of one row of the windows. The rows have to be measured in order.
internal fn Meter.measure_row(
  edit self,
  options: Options,
  window: StripWindow,
  row: Int,
  edit contrast: [F64],
  edit uniformity: [F64],
  edit pairs: [u32],
) {
  proved require @suits(window) and @is_at(options, window, row) and @has_row(row, pairs.size)
  proved require contrast.size == pairs.size and uniformity.size == pairs.size
  claim @suits(window) and @is_at(options, window, row + 1) and identical(@levels, old @levels)
  claim every x in 0..pairs.size {
    are_measures(contrast[x], uniformity[x], pairs[x], @pairs_at(window, x, row), options)
  }

  @level_sums.move_to(@levels, window, row)
  if options.bins is not none { @number_sums.move_to(@numbers, window, row) }

  counted_sums = if options.bins is none { @level_sums } else { @number_sums }
  matches = @matches[row * max_columns..row * max_columns + pairs.size]
  @level_sums.measure(
    counted_sums,
    window.order,
    matches,
    edit contrast,
    edit uniformity,
    edit pairs,
  )
  prove every x in 0..pairs.size {
    are_measures(contrast[x], uniformity[x], pairs[x], @pairs_at(window, x, row), options)
  } by {
    window_is_measured(
      self,
      counted_sums,
      options,
      window,
      x,
      row,
      contrast[x],
      uniformity[x],
      pairs[x],
    )
  }
}
