// Measures a band of the image a patch at a time. The windows snake through each patch in strips,
// down one and up the next.
import ./axis { Span }
import ./binning { binned, has_numbers, is_kept_part, no_bins_change_nothing }
import ./chained
import ./fresh { fresh_pairs, picture_of }
import ./image { Image }
import ./measured { Items, are_measures, writing_spoils_nothing }
import ./options { Options }
import ./patch { Patch, max_columns, max_rows }
import ./shape { Shape }
import ./strip { strip_width }
import ./sums { RowSums }
import ./sweep { has_matches_at }
import ./tables { Tables }
import ./tally { Pair }
import ./window { Window, blocks_are_changed, window_is_fresh }

part proofs/strip_band

// The three slices are the maps' items for the given rows.
internal fn measure(
  image: Image,
  options: Options,
  window: Window,
  band: Span,
  edit contrast: [F64],
  edit uniformity: [F64],
  edit pairs: [u32],
) {
  proved require window.is_for(Shape.of(image), options)
    and 0 <= band.start <= band.end <= image.height
  proved require contrast.size == pairs.size and uniformity.size == pairs.size
  claim Items { top: band.start, contrast, uniformity, pairs }.are_fresh_above(
    image, options, band.end,
  )

  claim terminates

  var patch = Patch.new(), sums = RowSums.new(window), tables = Tables.new()

  // With bins, those measure the bins' numbers, and contrast comes from these.
  var true_patch = Patch.new(), true_sums = RowSums.new(window)
  var matches = List.filled(max_columns * min(band.end - band.start, max_rows), u32(0))
  for top in band.start..band.end by max_rows {
    invariant tables.are_ready_for(window) and sums.suits(window) and true_sums.suits(window)

    rows = Span { start: top, end: min(top + max_rows, band.end) }
    for left in 0..image.width by max_columns {
      spec items = Items { top: band.start, contrast, uniformity, pairs }

      invariant are_done(items, image, options, rows, min(left, image.width), 0, 0)

      columns = Span { start: left, end: min(left + max_columns, image.width) }
      load_patches(edit patch, edit true_patch, image, options, window, columns, rows)
      tables.slide_all(patch, window, edit matches)
      for row in 0..patch.rows {
        spec before = Items { top: band.start, contrast, uniformity, pairs }

        invariant are_done(before, image, options, rows, left, patch.columns, row)

        start = (top + row - band.start) * image.width + left
        end = start + patch.columns
        if row + 1 < patch.rows {
          prefetch_maps(contrast, uniformity, pairs, start + image.width, end + image.width)
        }

        sums.move_to(patch, window, row)
        sums.measure(
          window,
          matches[row * max_columns..row * max_columns + patch.columns],
          edit contrast[start..end],
          edit uniformity[start..end],
          edit pairs[start..end],
        )

        spec by_bins = Items { top: band.start, contrast, uniformity, pairs }
        if options.bins is not none {
          true_sums.move_to(true_patch, window, row)
          true_sums.measure_contrast(edit contrast[start..end])
        }

        spec after = Items { top: band.start, contrast, uniformity, pairs }
        prove every x in left..columns.end { after.are_fresh(image, options, x, top + row) } by {
          (column, at) = (x - left, start + (x - left))
          window_is_measured(sums, patch, window, matches, column, row, by_bins, at)
          prove are_loaded_at(patch, true_patch, image, options, window, columns, rows, column, row)
          contrast_is_true(
            true_sums,
            column,
            by_bins,
            after,
            at,
            fresh_pairs(image, options, x, top + row),
            options,
          )
        }

        proof writing_spoils_nothing(before, after, image, options, left, columns.end, top + row)
      }
    }
  }
}

// Loads `patch` with what the tables count. With bins, `true_patch` has the pixels' own levels.
fn load_patches(
  edit patch: Patch,
  edit true_patch: Patch,
  image: Image,
  options: Options,
  window: Window,
  columns: Span,
  rows: Span,
) {
  proved require window.is_for(Shape.of(image), options)
  proved require 0 <= columns.start < columns.end <= image.width
  proved require 0 <= rows.start and rows.end <= image.height
  claim patch.columns == columns.end - columns.start and patch.rows == rows.end - rows.start
  claim patch.has_room_for(window) and (options.bins is none or true_patch.is_like(patch))
  claim every y in 0..patch.rows {
    every x in 0..patch.columns {
      are_loaded_at(patch, true_patch, image, options, window, columns, rows, x, y)
    }
  }

  bins = options.bins else {
    patch.load(image, window, columns, rows)
    proof patches_are_loaded(patch, patch, true_patch, image, options, window, columns, rows)
    return
  }

  true_patch.load(image, window, columns, rows)
  spec loaded = true_patch
  if options.outside is :left_out { true_patch.leave_out(bins) }
  patch.load_bins(true_patch, bins)

  // What these two did to each pixel, they did to each window's pairs.
  prove is_kept_part(true_patch.picture(window), loaded.picture(window), options)
  prove has_numbers(patch.picture(window), true_patch.picture(window), options)
  proof patches_are_loaded(loaded, patch, true_patch, image, options, window, columns, rows)
}

// Asks for each cache line of the maps' items from `start` up to `end`, which are written next.
fn prefetch_maps(contrast: [F64], uniformity: [F64], pairs: [u32], start: Int, end: Int) {
  for at in start..end by 16 {
    contrast.prefetch(at)
    contrast.prefetch(at + 8)
    uniformity.prefetch(at)
    uniformity.prefetch(at + 8)
    pairs.prefetch(at)
  }
}
