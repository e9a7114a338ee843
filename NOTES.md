# Notes

## Open questions
SPEC.md is a short brief. These are the choices that change the numbers, for the owner to confirm.
- **What is uniformity?** Haralick's angular second moment, the sum of the squared shares of the
  pair table. It isn't the square root of that, which some tools call energy.
- **Which pixels are neighbors, and does their order count?** The caller chooses. The default is
  the pixel to the right, in either order (Haralick's symmetric table).
- **What happens at the border?** The window is cut off there, and nothing is padded or mirrored,
  so the maps have the image's size.
- **Is a masked pixel's own window measured?** Yes, from the valid pairs around it. SPEC.md only
  marks windows that have no valid pairs.

Two more change no number.
- **May several windows share the sliding table?** I took it that they may. For speed, `measure`
  snakes 32 neighboring windows at a time, and a slot is freed when its count is zero in all of
  them. `scan` still moves one.
- **Do large windows have to be quick?** I took it that they don't. `measure` is 30 to 70 times as
  slow once a window is too large for strips, which is past 127 pixels a side with one offset, or 63
  with four. Closing that gap would take strips with wider counts, and new proofs for them.

## Rules that must always hold
1. The counts at every position equal a fresh count of that window.
2. The contrast and uniformity in my maps are those of that fresh count, with no drift across the
   image, and whatever the number of cores.
3. What lies under my mask never affects a result.
4. A window with no valid pairs is marked, and can't be mistaken for a smooth one. No other is.
5. A pair whose count reaches zero, in every window that shares the table, frees its slot at once.
   So a table's size is bounded whatever the image's, and however much of it has gone by.
6. Two different pairs of gray levels are never counted as one, anywhere in the sixteen-bit range.
7. An image or options that make no sense are refused with a reason, and never measured wrongly.

## Other rules
- An image with no pixels gives empty maps, and a scan of it visits nothing.
- A window may be larger than the image. An offset that's longer than the image has no pairs, and
  isn't an error.
- An offset that's listed twice is counted twice.
- The limit of 2^30 pairs counts only the part of a window that's inside the image, and ignores the
  mask.
- A symmetric pair counts once in `pairs`, `total`, `count` and `each`, though the measures treat it
  as being in the table in both orders.
- `maps.at` panics for a position outside the image, since none means that a window has no pairs.
