// How a band's maps are filled in, a row of a patch at a time.
part of bands

// Whether the rows above a patch are done, and its own rows up to its left side. So are the first
// `done` rows of the patch itself, which is `width` wide.
spec fn are_done(
  items: Items,
  image: Image,
  options: Options,
  rows: Span,
  left: Int,
  width: Int,
  done: Int,
) -> Bool {
  items.are_fresh_in(image, options, 0, image.width, items.top, rows.start)
    and items.are_fresh_in(image, options, 0, left, rows.start, rows.end)
    and items.are_fresh_in(image, options, left, left + width, rows.start, rows.start + done)
}

proof fn window_is_measured(
  sums: RowSums,
  patch: Patch,
  window: Window,
  matches: [u32],
  x: Int,
  y: Int,
  items: Items,
  at: Int,
) {
  spec pairs = patch.pairs_at(window, x, y)

  require sums.has_sums(x, pairs), has_matches_at(matches, window, patch.picture(window), x, y)
  require 0 <= at < items.pairs.size,
    items.has_size(items.pairs.size),
    0 <= y * max_columns + x < matches.size
  require sums.lead_to(
    x,
    window.order,
    matches[y * max_columns + x],
    items.contrast[at],
    items.uniformity[at],
    items.pairs[at],
  )

  claim are_measures(items.contrast[at], items.uniformity[at], items.pairs[at], pairs, window.order)
}
