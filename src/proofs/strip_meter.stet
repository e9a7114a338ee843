// Why a meter's windows have a fresh count's pairs, and get their measures.
part of strip_meter

pub spec fn Meter.suits(self, window: StripWindow) -> Bool {
  @tables.are_ready_for(window) and @level_sums.suits(window) and @number_sums.suits(window)
}

pub spec fn Meter.has_row(self, row: Int, size: Int) -> Bool {
  0 <= row < @levels.rows and size == @levels.columns
}

// The valid pairs of the patch's window (x, y), by their true levels.
pub spec fn Meter.pairs_at(self, window: StripWindow, x: Int, y: Int) -> [Pair] {
  @levels.pairs_at(window, x, y)
}

// Whether its windows are the image's, in these columns and rows.
pub spec fn Meter.shows(
  self,
  image: Image,
  options: Options,
  window: StripWindow,
  columns: Span,
  rows: Span,
) -> Bool {
  has_fresh_pairs(@levels, image, options, window, columns, rows)
}

spec fn has_fresh_pairs(
  patch: Patch,
  image: Image,
  options: Options,
  window: StripWindow,
  columns: Span,
  rows: Span,
) -> Bool {
  (patch.columns, patch.rows) == (columns.end - columns.start, rows.end - rows.start)
    and every y in 0..patch.rows {
      every x in 0..patch.columns {
        patch.pairs_at(window, x, y)
          == fresh_pairs(image, options, columns.start + x, rows.start + y)
      }
    }
}

// Whether each window of `counted` has the pairs of bins of that window of `levels`.
spec fn is_binned(counted: Patch, levels: Patch, options: Options, window: StripWindow) -> Bool {
  counted.is_like(levels) and every y in 0..levels.rows {
    every x in 0..levels.columns {
      counted.pairs_at(window, x, y) == binned(levels.pairs_at(window, x, y), options)
    }
  }
}

// The patch that the tables count.
spec fn Meter.counted(self, options: Options) -> Patch {
  if options.bins is none { @levels } else { @numbers }
}

// Whether the patch has been counted, and this row is the next to be measured.
pub spec fn Meter.is_at(self, options: Options, window: StripWindow, row: Int) -> Bool {
  counted = @counted(options)
  window.order == options.order
    and @levels.has_room_for(window)
    and is_binned(counted, @levels, options, window)
    and has_matches(@matches, window, counted.raster(window), 0, counted.columns)
    and (row == 0 or @level_sums.is_at(@levels, window, row - 1))
    and (row == 0 or options.bins is none or @number_sums.is_at(@numbers, window, row - 1))
}

// `loaded` is the patch as it came from the image.
proof fn patches_are_loaded(
  loaded: Patch,
  levels: Patch,
  counted: Patch,
  image: Image,
  options: Options,
  window: StripWindow,
  columns: Span,
  rows: Span,
) {
  spec raster = levels.raster(window)

  require window.is_for(Shape.of(image), options), 0 <= columns.start, 0 <= rows.start
  require columns.end <= image.width, rows.end <= image.height
  require (loaded.columns, loaded.rows) == (columns.end - columns.start, rows.end - rows.start)
  require levels.is_like(loaded), counted.is_like(levels)
  require every y in 0..loaded.rows {
    every x in 0..loaded.columns {
      (left, top) = (columns.start + x - window.left, rows.start + y - window.top)
      loaded.pairs_at(window, x, y) == window.pairs_at(raster_of(image), left, top)
    }
  }

  require if options.bins is none {
    identical(levels, loaded) and identical(counted, loaded)
  } else {
    is_kept_part(raster, loaded.raster(window), options)
      and has_numbers(counted.raster(window), raster, options)
  }

  claim has_fresh_pairs(levels, image, options, window, columns, rows)
  claim is_binned(counted, levels, options, window)

  prove every y in 0..loaded.rows {
    every x in 0..loaded.columns {
      pairs = levels.pairs_at(window, x, y)
      pairs == fresh_pairs(image, options, columns.start + x, rows.start + y)
        and counted.pairs_at(window, x, y) == binned(pairs, options)
    }
  } by {
    // The loaded window has a fresh count's pairs, but for those that are still to be left out.
    window_is_fresh(window, image, options, columns.start + x, rows.start + y)
    no_bins_change_nothing(loaded.pairs_at(window, x, y), options)
    blocks_are_changed(window.blocks, window.order, loaded.raster(window), raster, options, x, y)
    blocks_are_changed(window.blocks, window.order, raster, counted.raster(window), options, x, y)
  }
}

proof fn window_is_measured(
  meter: Meter,
  counted_sums: RowSums,
  options: Options,
  window: StripWindow,
  x: Int,
  y: Int,
  contrast: F64,
  uniformity: F64,
  count: u32,
) {
  spec (pairs, counted) = (meter.pairs_at(window, x, y), meter.counted(options))

  require window.order == options.order, counted.pairs_at(window, x, y) == binned(pairs, options)
  require meter.level_sums.has_sums(x, pairs)
  require counted_sums.has_sums(x, counted.pairs_at(window, x, y))
  require has_matches_at(meter.matches, window, counted.raster(window), x, y)
  require meter.matches.get(y * max_columns + x) is some(matches)
    and meter.level_sums.lead_to(
      counted_sums, x, window.order, matches, contrast, uniformity, count,
    )

  claim are_measures(contrast, uniformity, count, pairs, options)
}
