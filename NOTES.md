# Notes

## Rules that must always hold
1. At every position, the counts and the maps are those of a fresh count of that window, with no
   drift across the image and whatever the number of cores. With bins, the counts and the uniformity
   are those of its pairs of bins.
2. At every window size, in the maps and in a scan, each measure is the float nearest its exact
   fraction, with ties going to the even one. So truly equal measures get the same number, and a
   truly higher one never gets a lower number.
3. What lies under the mask never affects a result, or the bins that are fitted to an image.
4. A window with no valid pairs is marked, in the maps and in a picture, and can't be mistaken for a
   smooth one. No other is.
5. A pair whose count reaches zero, in every window that shares the table, frees its slot at once.
   So a table's size is bounded whatever the image's, and however much of it has gone by.
6. Two different pairs of gray levels are never counted as one, anywhere in the sixteen-bit range,
   unless the caller's bins make them the same pair of bins.
7. An image, options or bins that make no sense are refused with a reason, and never measured
   wrongly.
8. Bins never change contrast or the number of pairs, except through the pixels that the caller
   asked to leave out.
9. Every level in the bins' range is in exactly one bin, and a higher level is never in a lower bin.
10. On one scale, a higher value never gets a darker shade, and equal values get equal shades,
    whichever scan they come from.
11. A picture's own scale is always accepted, and gives that same picture again.
12. A window with under half the fullest window's pairs never affects a fitted scale.

## Other rules
- Uniformity isn't the square root of the angular second moment, which some tools call energy.
- A masked pixel's own window is measured, from the valid pairs around it.
- An image with no pixels gives empty maps, and a scan of it visits nothing.
- A window may be larger than the image. An offset that's longer than the image has no pairs, and
  isn't an error.
- An offset that's listed twice is counted twice.
- The limit of 2^30 pairs ignores the mask.
- A symmetric pair counts once in `pairs`, `total`, `count` and `each`, though the measures treat it
  as being in the table in both orders.
- `maps.at` panics for a position outside the image, since none means that a window has no pairs.
- Maps with a tall window take at most about twice as long as turning the image and its offsets on
  their side by hand, measuring, and turning the maps back.
- If bins or a scale could be refused for several reasons, any one of them may be given.
- No width or count of bins is too large. Their low, high and first levels are sixteen-bit.
- Without bins, the option `outside` does nothing.
- A marked window is drawn white if a perfectly smooth one would be darker than 128 on that scale,
  and otherwise black.
- A bad scale is refused even for maps with no pixels. An end of -0.0 isn't negative.
- A caller can build or edit maps. A window is then marked if it has 0 pairs or its value is NaN, a
  fitted scale is refused just as a given one is, and lists of the wrong size cause a panic.
