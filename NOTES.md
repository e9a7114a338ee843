# Notes

## Rules that must always hold
1. At every position, the counts and the maps are those of a fresh count of that window, with no
   drift across the image and whatever the number of cores. With bins, the counts and the uniformity
   are those of its pairs of bins.
2. At every window size, in the maps and in a scan, each measure is the float nearest its exact
   fraction, with ties going to the even one. So truly equal measures get the same number, and a
   truly higher one never gets a lower number.
3. What lies under the mask never affects a result, or the bins that are fitted to an image.
4. A window with no valid pairs is marked, in the maps and in a picture, and can't be mistaken for a
   smooth one. No other is.
5. A pair whose count reaches zero, in every window that shares the table, frees its slot at once.
   So a table's size is bounded whatever the image's, and however much of it has gone by.
6. Two different pairs of gray levels are never counted as one, anywhere in the sixteen-bit range,
   unless the caller's bins make them the same pair of bins.
7. An image, options or bins that make no sense are refused with a reason, and never measured
   wrongly.
8. Bins never change contrast or the number of pairs, except through the pixels that the caller
   asked to leave out.
9. Every level in the bins' range is in exactly one bin, and a higher level is never in a lower bin.
10. On one scale, a higher value never gets a darker shade, and equal values get equal shades,
    whichever scan they come from.
11. A picture's own scale is always accepted, and gives that same picture again.
12. A window with under half the fullest window's pairs never affects a fitted scale.

## Other rules
- Uniformity isn't the square root of the angular second moment, which some tools call energy.
- A masked pixel's own window is measured, from the valid pairs around it.
- An image with no pixels gives empty maps, and a scan of it visits nothing.
- A window may be larger than the image. An offset that's longer than the image has no pairs, and
  isn't an error.
- An offset that's listed twice is counted twice.
- The limit of 2^30 pairs ignores the mask.
- A symmetric pair counts once in `pairs`, `total`, `count` and `each`, though the measures treat it
  as being in the table in both orders.
- `maps.at` panics for a position outside the image, since none means that a window has no pairs.
- Maps with a tall window take at most about twice as long as turning the image and its offsets on
  their side by hand, measuring, and turning the maps back.
- Maps with bins take about as long as binning by hand and measuring twice, or less.

### Bins
- With divisions rounding down, level v is in bin (v - low) / width for `of_width`. For `of_count`
  it's in (v - low) × n / (high - low + 1), or in a bin of its own if n exceeds the levels. For
  `of_first_levels` it's in the last bin that starts at or below it.
- Both fits range from the lowest unmasked level to the highest, and an even one is as `of_count`.
- For equal shares, say that b of the N unmasked pixels are below a level and e are at it. Levels
  that occur share a bin if they have the same n × (2b + e) / (2N), rounded down. Each bin starts
  at its lowest such level, and ties may leave fewer than n bins.
- These are refused, with any reason that applies: low above high, a width or count below 1, a list
  that's empty, doesn't strictly rise or goes past high, and a fit to an image with no unmasked
  pixel. No width or count is too large. Low, high and the first levels are sixteen-bit.
- A scan's `count` and `each` go by bin number, and a number past the last bin has a count of 0.
- Without bins, the option `outside` does nothing.

### Pictures
- A picture has its map's size, even if that has no pixels.
- A value at or below low is 0, and any other at or above high is 255. The rest are rounded to the
  nearest shade, and a half goes up, as does anything within 10^-10 of a shade below a half.
- A fit ignores marked windows, and is 0 to 0 if all are marked. A marked window is white if a
  perfectly smooth one would be darker than 128 on that scale, and otherwise black.
- A scale is refused, with any reason that applies, if low is above high or an end is negative,
  infinite or not a number, even for maps with no pixels. -0.0 isn't negative.
- A caller can build or edit maps. A window is then marked if it has 0 pairs or its value is NaN, a
  fitted scale is refused just as a given one is, and lists of the wrong size cause a panic.
