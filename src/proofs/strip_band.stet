// How a band's maps are filled in, a row of a patch at a time.
part of strip_band

// Whether the rows above a patch are done, and its own rows up to its left side. So are the first
// `done` rows of the patch itself, which is `width` wide.
spec fn are_done(
  maps: BandMaps,
  image: Image,
  options: Options,
  rows: Span,
  left: Int,
  width: Int,
  done: Int,
) -> Bool {
  maps.are_fresh_in(image, options, 0, image.width, maps.top, rows.start)
    and maps.are_fresh_in(image, options, 0, left, rows.start, rows.end)
    and maps.are_fresh_in(image, options, left, left + width, rows.start, rows.start + done)
}
