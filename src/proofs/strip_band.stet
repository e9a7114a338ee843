// How a band's maps are filled in, a row of a patch at a time.
part of strip_band

// Whether the rows above a patch are done, and its own rows up to its left side. So are the first
// `done` rows of the patch itself, which is `width` wide.
spec fn are_done(
  items: Items,
  image: Image,
  options: Options,
  rows: Span,
  left: Int,
  width: Int,
  done: Int,
) -> Bool {
  items.are_fresh_in(image, options, 0, image.width, items.top, rows.start)
    and items.are_fresh_in(image, options, 0, left, rows.start, rows.end)
    and items.are_fresh_in(image, options, left, left + width, rows.start, rows.start + done)
}

proof fn window_is_measured(
  sums: RowSums,
  patch: Patch,
  window: Window,
  matches: [u32],
  x: Int,
  y: Int,
  items: Items,
  at: Int,
) {
  spec pairs = patch.pairs_at(window, x, y)

  require sums.has_sums(x, pairs), has_matches_at(matches, window, patch.picture(window), x, y)
  require 0 <= at < items.pairs.size,
    items.has_size(items.pairs.size),
    0 <= y * max_columns + x < matches.size
  require sums.lead_to(
    x,
    window.order,
    matches[y * max_columns + x],
    items.contrast[at],
    items.uniformity[at],
    items.pairs[at],
  )

  claim are_measures(items.contrast[at], items.uniformity[at], items.pairs[at], pairs, window.order)
}

// Whether the patches' window (x, y) has the pairs of a fresh count.
spec fn are_loaded_at(
  patch: Patch,
  true_patch: Patch,
  image: Image,
  options: Options,
  window: Window,
  columns: Span,
  rows: Span,
  x: Int,
  y: Int,
) -> Bool {
  pairs = fresh_pairs(image, options, columns.start + x, rows.start + y)
  patch.pairs_at(window, x, y) == binned(pairs, options)
    and (options.bins is none or true_patch.pairs_at(window, x, y) == pairs)
}

// `loaded` is the patch as it came from the image.
proof fn patches_are_loaded(
  loaded: Patch,
  patch: Patch,
  true_patch: Patch,
  image: Image,
  options: Options,
  window: Window,
  columns: Span,
  rows: Span,
) {
  spec picture = true_patch.picture(window)

  require window.is_for(Shape.of(image), options), 0 <= columns.start, 0 <= rows.start
  require columns.start + loaded.columns <= image.width, rows.start + loaded.rows <= image.height
  require every y in 0..loaded.rows {
    every x in 0..loaded.columns {
      (left, top) = (columns.start + x - window.left, rows.start + y - window.top)
      loaded.pairs_at(window, x, y) == window.pairs_at(picture_of(image), left, top)
    }
  }

  require if options.bins is none {
    identical(patch, loaded)
  } else {
    is_kept_part(picture, loaded.picture(window), options)
      and has_numbers(patch.picture(window), picture, options)
  }

  claim every y in 0..loaded.rows {
    every x in 0..loaded.columns {
      are_loaded_at(patch, true_patch, image, options, window, columns, rows, x, y)
    }
  } by {
    // The loaded window has a fresh count's pairs, but for those that are still to be left out.
    window_is_fresh(window, image, options, columns.start + x, rows.start + y)
    no_bins_change_nothing(loaded.pairs_at(window, x, y), options)
    blocks_are_changed(window.blocks, window.order, loaded.picture(window), picture, options, x, y)
    blocks_are_changed(window.blocks, window.order, picture, patch.picture(window), options, x, y)
  }
}

// The measures of the pairs of bins are right, once their contrast is that of the true levels.
proof fn contrast_is_true(
  sums: RowSums,
  x: Int,
  before: Items,
  after: Items,
  at: Int,
  pairs: [Pair],
  options: Options,
) {
  require 0 <= at < after.pairs.size,
    after.has_size(after.pairs.size),
    before.has_size(after.pairs.size)
  require are_measures(
    before.contrast[at],
    after.uniformity[at],
    after.pairs[at],
    binned(pairs, options),
    options.order,
  )
  require if options.bins is none {
    identical(after.contrast[at], before.contrast[at])
  } else {
    sums.has_sums(x, pairs) and sums.lead_to_contrast(x, after.contrast[at])
  }

  claim after.measure(at, pairs, options)
}
