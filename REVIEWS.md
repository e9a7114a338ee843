# Reviews

## 2027-01-09, at 63d79c8
One bug, which is rare and needs a very large window. Everything was tried from a separate project
that added the package with `stet add`.

### Bug: windows with the same contrast are drawn black, gray and white
- **Input:** a 2048 by 2048 image whose even columns are 0 and whose odd ones are 65535, like a
  line-pair target. Measure it with `Options { window_width: 1501, window_height: 1501 }`, and call
  `draw(maps, :contrast)`.
- **Right answer:** every pair differs by 65535, so every window's contrast is 4294836225, which a
  float holds exactly. The fitted scale is from that to itself, and every shade is 0, as in the
  ticket's case 6. Rule 10 in NOTES.md says that equal values get equal shades. Windows of 1401 by
  1401 and 4096 by 4096 do give this.
- **What it did:** the contrast is 4294836225 at (0, 0), 4294836224.9999995 at (747, 650) and
  4294836225.0000005 at (749, 650). The picture has 4,133,112 pixels of shade 128, 30,096 of 0 and
  31,096 of 255, so it shows a pattern that the image doesn't have. With a window of 4096 by 1501,
  half of the picture is gray and the rest is black and white bands.

### Known gaps, for the owner to decide
README.md or NOTES.md names each of these, and they could hurt a user.
1. **A tall, narrow window takes minutes.** On 4096 by 4096 noise, a window that's 7 wide and covers
   the whole height, as for finding a scanner's streaks, took 201 s. One that's 7 high and covers
   the whole width took 0.09 s. Also, 127 by 127 took 0.08 s and 128 by 128 took 5.5 s. You said
   that large windows needn't be quicker. Does that include this one?
2. **In the shades alone, a window with no valid pairs looks like the roughest one** (open question
   1). Take the row 0, 0, 10, 30, 30, 9, 9 with the last two masked, and a 3 by 1 window. Its
   contrast shades are 0, 51, 255, 204, 0, 255, 255, and the last two are empty windows. A report
   that's made from just `shades` shows masked dust as heavy grain.
3. **A true half can go down, even on a fitted scale** (open question 2). The row 0, 10002, 0,
   10001, 0, 10002 with a 5 by 1 window has the contrast shades 255, 127, 64, 64, 0, 64. The second
   is exactly 127.5, so the ticket gives 128. It goes the other way too: a contrast of 50 on the
   scale 0 to 100.00000000001 is 128, where the ticket gives 127. Each is off by one shade.

### Tried, and found right
- 16,000 made-up scenes in a built program. The maps equal a scan at every position, and a
  separately written count at four positions of each. They had sides and windows on both sides of
  the strips' limits, up to 33 offsets, both orders, flat, striped, ramped, speckled and noisy
  levels, several kinds of mask, and bins from a width, a count and both fits. They also checked
  the scan's order, `each` against `count`, the pictures' marks, and redrawing on a picture's scale.
- The largest and smallest Ints as windows and offsets, empty images of any length, scales with
  -0.0 and the smallest and largest floats, and a failure inside a scan's closure.
- Ten patterns at 4096 by 4096, with large windows that strips take and with the whole image as the
  window. Each took under a second, and `draw` took 30 to 125 ms.
- Options with bins through JSON, including damaged bins, README.md's three examples, and the demos.
