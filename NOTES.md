# Notes

## Open questions
None.

## Rules that must always hold
1. The counts at every position equal a fresh count of that window. With bins, the counts and the
   uniformity equal a fresh count of that window's pairs of bins.
2. The contrast and uniformity in my maps are those of that fresh count, with no drift across the
   image, and whatever the number of cores.
3. What lies under my mask never affects a result, or the bins that are fitted to an image.
4. A window with no valid pairs is marked, in the maps and in a picture, and can't be mistaken for a
   smooth one. No other is.
5. A pair whose count reaches zero, in every window that shares the table, frees its slot at once.
   So a table's size is bounded whatever the image's, and however much of it has gone by.
6. Two different pairs of gray levels are never counted as one, anywhere in the sixteen-bit range,
   unless my bins make them the same pair of bins.
7. An image, options or bins that make no sense are refused with a reason, and never measured
   wrongly.
8. Bins never change contrast or the number of pairs, except through the pixels that I asked to
   leave out.
9. Every level in the bins' range is in exactly one bin, and a higher level is never in a lower bin.
10. On one scale, a higher value never gets a darker shade, and equal values get equal shades,
    whichever scan they come from.
11. A picture's own scale is always accepted, and gives that same picture again.
12. A window with under half the fullest window's pairs never affects a fitted scale.
13. Windows whose measures are truly equal get the same number, and a truly higher measure never
    gets a lower one.
14. Windows of up to 2 million pairs keep their measures to the bit, and ordinary windows keep their
    speed.

## Other rules
- Uniformity is Haralick's angular second moment, the sum of the squared shares of the pair table.
  It isn't the square root of that, which some tools call energy.
- At every window size, in the maps and in a scan, each measure is the float nearest its exact
  fraction, with ties going to the even one.
- The caller chooses which pixels are neighbors, and whether their order counts. The default is the
  pixel to the right, in either order (Haralick's symmetric table).
- The window is cut off at the border, and nothing is padded or mirrored, so the maps have the
  image's size.
- A masked pixel's own window is measured, from the valid pairs around it.
- Several windows may share the sliding table.
- Maps with a tall window take at most about twice as long as turning the image and its offsets on
  their side by hand, measuring, and turning the maps back. A scan keeps its order, and needn't be
  quicker.
- Otherwise, windows that are too large for strips, or have too many offsets, needn't be quicker or
  use less memory. README.md has to let a user work out beforehand which those are.
- Tests are enough for what README.md listed as only tested before there were bins.
- An image with no pixels gives empty maps, and a scan of it visits nothing.
- A window may be larger than the image. An offset that's longer than the image has no pairs, and
  isn't an error.
- An offset that's listed twice is counted twice.
- The limit of 2^30 pairs counts only the part of a window that's inside the image, and ignores the
  mask.
- A symmetric pair counts once in `pairs`, `total`, `count` and `each`, though the measures treat it
  as being in the table in both orders.
- `maps.at` panics for a position outside the image, since none means that a window has no pairs.

### Bins
- Bins split the levels from low to high, inclusive, into unbroken runs that are numbered from 0.
  They're made from a width, a count or a list of first levels, or fitted to an image's unmasked
  pixels, evenly or in equal shares. README.md has the formulas.
- These are refused: low above high, a width or count below 1, a list that's empty, doesn't strictly
  rise or goes past high, and a fit to an image with no unmasked pixel. If several apply, any one of
  them may be the reason. No width or count is too large.
- Low, high and the first levels are sixteen-bit, as the pixels are.
- A level outside the range goes into the nearer end bin, unless the caller asks to leave it out.
  Then it's exactly as if its pixel were masked. Without bins, that choice does nothing.
- Contrast comes from the true levels, even for one that went into an end bin.
- A scan looks up and lists its counts by bin number, and the count is 0 for a number past the last
  bin. Its measures equal the maps'.
- Maps with bins take about as long as binning by hand and measuring twice, or less.

### Pictures
- A picture is of the contrast map or the uniformity map, and has its size. A value at or below the
  scale's low is 0, any other at or above its high is 255, and the rest are in proportion, rounded
  to the nearest shade with halves going up. A value within 10^-10 of a shade below a half goes up
  too, and a true half may go down on a very narrow scale.
- Unless the caller gives the scale, it's from the lowest value to the highest among the windows
  that have at least half as many valid pairs as that map's fullest unmarked window. The others are
  drawn on that scale as usual, and aren't marked. With no unmarked window, the scale is 0 to 0.
- A marked window is flagged in a list beside the shades. It's white if a perfectly smooth one would
  be darker than 128 on that scale, and otherwise black.
- A scale is refused if low is above high, or either end is negative, infinite or not a number, even
  for maps with no pixels. If several apply, any one of them may be the reason. -0.0 isn't negative.
- A caller can build or edit maps. A window is then marked if it has 0 pairs or its value is NaN, a
  fitted scale is refused just as a given one is, and lists of the wrong size cause a panic.
- A picture of a 4096 by 4096 map takes well under a second.
