# Reviews

## 2027-01-09, at 63d79c8
One bug, which is rare and needs a very large window. Everything was tried from a separate project
that added the package with `stet add`.

### Bug: windows with the same contrast are drawn black, gray and white
- **Input:** a 2048 by 2048 image whose even columns are 0 and whose odd ones are 65535, like a
  line-pair target. Measure it with `Options { window_width: 1501, window_height: 1501 }`, and call
  `draw(maps, :contrast)`.
- **Right answer:** every pair differs by 65535, so every window's contrast is 4294836225, which a
  float holds exactly. The fitted scale is from that to itself, and every shade is 0, as in the
  ticket's case 6. Rule 10 in NOTES.md says that equal values get equal shades. Windows of 1401 by
  1401 and 4096 by 4096 do give this.
- **What it did:** the contrast is 4294836225 at (0, 0), 4294836224.9999995 at (747, 650) and
  4294836225.0000005 at (749, 650). The picture has 4,133,112 pixels of shade 128, 30,096 of 0 and
  31,096 of 255, so it shows a pattern that the image doesn't have. With a window of 4096 by 1501,
  half of the picture is gray and the rest is black and white bands.

### Known gaps, for the owner to decide
README.md or NOTES.md names each of these, and they could hurt a user.
1. **A tall, narrow window takes minutes.** On 4096 by 4096 noise, a window that's 7 wide and covers
   the whole height, as for finding a scanner's streaks, took 201 s. One that's 7 high and covers
   the whole width took 0.09 s. Also, 127 by 127 took 0.08 s and 128 by 128 took 5.5 s. You said
   that large windows needn't be quicker. Does that include this one?
2. **In the shades alone, a window with no valid pairs looks like the roughest one** (open question
   1). Take the row 0, 0, 10, 30, 30, 9, 9 with the last two masked, and a 3 by 1 window. Its
   contrast shades are 0, 51, 255, 204, 0, 255, 255, and the last two are empty windows. A report
   that's made from just `shades` shows masked dust as heavy grain.
3. **A true half can go down, even on a fitted scale** (open question 2). The row 0, 10002, 0,
   10001, 0, 10002 with a 5 by 1 window has the contrast shades 255, 127, 64, 64, 0, 64. The second
   is exactly 127.5, so the ticket gives 128. It goes the other way too: a contrast of 50 on the
   scale 0 to 100.00000000001 is 128, where the ticket gives 127. Each is off by one shade.

### Tried, and found right
- 16,000 made-up scenes in a built program. The maps equal a scan at every position, and a
  separately written count at four positions of each. They had sides and windows on both sides of
  the strips' limits, up to 33 offsets, both orders, flat, striped, ramped, speckled and noisy
  levels, several kinds of mask, and bins from a width, a count and both fits. They also checked
  the scan's order, `each` against `count`, the pictures' marks, and redrawing on a picture's scale.
- The largest and smallest Ints as windows and offsets, empty images of any length, scales with
  -0.0 and the smallest and largest floats, and a failure inside a scan's closure.
- Ten patterns at 4096 by 4096, with large windows that strips take and with the whole image as the
  window. Each took under a second, and `draw` took 30 to 125 ms.
- Options with bins through JSON, including damaged bins, README.md's three examples, and the demos.

## 2027-01-09, at 7c81cdc
No new bug. The code hasn't changed since the review above, so its bug and its three gaps are still
open. Everything was tried from a separate project that added the package with `stet add`.

### More gaps, for the owner to decide
The numbers in each follow the rules, and README.md names part of each, but they could hurt a user.
1. **One masked speck turns a fitted uniformity picture almost black.** Take a 256 by 256 scan with
   normal grain of 300 levels on its left half and 450 on its right, a 15 by 15 window, and bins of
   width 256 on 0 to 65535. The halves' shades average 126 and 30. Now mask a disc of radius 12 at
   (40, 40). Far from the disc they average 10 and 2, since a window with very few pairs has a
   uniformity of 1, which takes the scale's high from 0.097 to 1. A second scan that borrows the
   scale is as dark. README.md says that few pairs raise uniformity, but not what that does to a
   fit. Should a fit leave such windows out?
2. **README.md's `is_finer` can be wrong, since with wide bins uniformity depends on brightness.**
   Give it a 64 by 64 image whose columns alternate 32767 and 32768, and then one whose columns
   alternate 32768 and 33023. At (32, 32) it says false, from uniformities of 0.5 and 1, though the
   first has 1/255 of the grain. With its bins, normal grain of 4 levels averages 0.26 around 32768
   and 1 around 32896. The effect is gone when the width is near the grain's standard deviation, as
   README.md advises. But the example fixes it at 256, and nothing warns of a wrong answer.
3. **A small window with many offsets is about 50 times as slow.** On 4096 by 4096 noise, take the
   four directions at distances from 1 up. A 15 by 15 window took 0.4 s with 20 offsets, and 20 s
   with 24. A 31 by 31 one took 0.8 s with 16, and 47 s with 20. README.md gives the strips' limits
   only for one offset and for four. Are these "large windows", which needn't be quicker?

### Tried, and found right
- Other builds. 4,000 seeds of made-up scenes gave the same maps and pictures, by a checksum of
  their bits, in a plain build on one core and on four, a release on three, and a build without
  AVX-512. The first 300 also did in JavaScript, Wasm and a development build. The maps equal a scan
  everywhere, and the maps and `each` equal a separately written count at three positions of each.
- `stet release` of the package and of a caller, `stet prove deps`, and a caller's own claim that
  relies on those of `measure` and `draw`.
- `measure` inside a parallel loop, in 16 tasks at once, past a deadline, after a call that a CPU
  limit stopped, and inside a scan's closure, where it also failed with an `OptionsError`.
- Counts that are kept after their scan, bins in a constant, and maps with marked windows, pictures
  and options through JSON and Stet's binary format. This toolchain has no TOML or YAML to try.
- A window of exactly 2^30 pairs, by listing one offset 1,024 times (12 s, 4 GB). One more offset is
  refused. Also 16384 by 16384 (2 s), and 20 million by 1 both ways, where memory was as README.md
  says.
- Fifteen patterns, such as ramps, zone plates and levels that are multiples of 16, 256 or 257, to
  crowd the hash tables. None slowed the single window or the strips by more than three times,
  compared with noise.
