# texture
This Stet package measures local texture in sixteen-bit images, so that you can compare the grain of
scans. It counts which gray levels occur beside each other in a window around every pixel, and gives
you maps of contrast and uniformity. With a usual window, a 4096 by 4096 scan takes about a tenth of
a second or less.

To work on the package itself, start with [src/README.md](src/README.md).

## Measuring an image
Make a project beside this folder, which is called `texture` here, and add the package to it:

```sh
stet new grain tool empty
cd grain
stet add ../texture imaging/texture
```

Put this in src/main.stet:

```stet
import imaging/texture { Image, Options }

fn main() {
  pixels: List<u16> = [0, 0, 1, 1, 0, 0, 1, 1, 0, 2, 2, 2, 2, 2, 3, 3]  // Row by row.
  mask = pixels.map(level => level == 3)  // True leaves a pixel out. The mask is optional.
  image = Image.new(pixels, 4, 4, mask)
  options = Options { window_width: 3, window_height: 3 }

  maps = texture.measure(image, options)
  match maps.at(1, 1) {
    some(here) => {
      Console.print("{here.pairs} pairs, contrast {here.contrast}")
      Console.print("uniformity {here.uniformity.to_fixed(3)}")
    }
    none => Console.print("no valid pairs")
  }

  // For a measure of your own, scan the counts themselves.
  texture.scan(image, options, (x, y, counts) => {
    if (x, y) == (1, 1) { Console.print("0 is beside 1 in {counts.count(0, 1)} pairs") }
  })
}
```

Then `stet run` prints:

```text
6 pairs, contrast 1
uniformity 0.208
0 is beside 1 in 2 pairs
```

A pair is valid if both of its pixels are in the window and neither is masked. The window is cut off
where the image ends, so the maps have the image's size. If p(i, j) is the share of the valid pairs
that have the levels i and j, the maps are these:

| Map | Value |
|-|-|
| `contrast` | The sum of (i - j)² p(i, j), in squared gray levels |
| `uniformity` | The sum of p(i, j)², which is Haralick's angular second moment |
| `pairs` | The number of valid pairs |

A window with no valid pairs has 0 in `pairs` and NaN in the other maps, and `maps.at` returns none
for it. Uniformity is higher where there are few pairs, as beside a mask or a border, so compare
windows that have about as many.

| Option | Default | Meaning |
|-|-|-|
| `window_width`, `window_height` | 7 | The window is centered on the pixel. An even size has its extra column on the right, or its extra row below. |
| `offsets` | `[Offset { dx: 1, dy: 0 }]` | These say where a pixel's neighbors are, to the right and down. They're all counted together. |
| `order` | `:symmetric` | p has each pair in both orders. With `:directed`, it has only the offset's order. |
| `bins` | none | Bins group the levels for uniformity and for a scan's counts, but not for contrast. |
| `outside` | `:nearer_bin` | A level outside the bins' range goes into the nearer end bin. With `:left_out`, it's as if its pixel were masked. |

`Image.new` fails if the sizes disagree. `measure` and `scan` fail if there's no offset, if one is
(0, 0) or doesn't fit in the window, or else if the part of a window that fits in the image would
hold more than 2^30 pairs.

## Comparing scans with bins
On a real scan nearly every pair is different, so uniformity only echoes the number of pairs. Bins
group nearby levels, so that pairs repeat. Make them once and use them for every scan that you
compare, as in `Options { bins: Bins.of_width(0, 65_535, 256) }`. In this folder,
`stet run demo/compare.stet` shows the difference on two made-up scans.

**Bins that are much wider than the grain measure brightness,** since uniformity then depends on
whether the levels straddle two bins. With a width of 256, grain of 4 levels has a uniformity of
about 0.25 around level 32,768, and 1 around 32,896. So choose a width near the grain's standard
deviation. To compare the grain's strength, use contrast.

**Equal shares that are fitted to each scan hide the grain's strength.** The same grain at ten times
the strength then has the same uniformity, and only its pattern is left to compare.

Bins split the levels from low to high, inclusive, into unbroken runs that are numbered from 0.

| Way | Choose it when |
|-|-|
| `Bins.of_width(low, high, width)` | The scans are from one scanner, at the same settings. Start here. |
| `Bins.of_count(low, high, n)` | You know the range, and a method calls for n bins. |
| `Bins.of_first_levels(levels, high)` | You're rebuilding published bins, from their `first_levels` and `high`. |
| `Bins.fit_evenly(image, n)` | You don't know the range. Fit to one reference scan, and mask its dust first, since one speck can stretch the range. |
| `Bins.fit_equal_shares(image, n)` | The scanners' tone curves differ. Fit each scan its own bins, with the same n. |

[NOTES.md](NOTES.md) has their formulas, and says which bins are refused.

## Drawing a map
`texture.draw(maps, :contrast)` returns an eight-bit gray picture, with its `shades` row by row. It
takes `:uniformity` too. The scale's low is black, its high is white, and the values between them
are in proportion. Writing the picture to a file is up to you.

**Two pictures can only be compared if they have the same scale.** Each gets its own fitted scale
unless you give one, so draw the second with `texture.draw(other_maps, :contrast, first.scale)`, or
pass both a scale such as `Scale { low: 0.0, high: 100.0 }`. Values outside it are plain black or
white. `stet run demo/pictures.stet` draws two scans on a scale that covers both.

**One unmasked hot pixel, or the object's edge, can set a fitted scale's high end,** so mask those
or give a scale. A fit goes from the lowest value to the highest among the windows that have at
least half as many valid pairs as the fullest. The others are still drawn, and aren't marked.

A window with no valid pairs is true in the picture's `is_marked`. In the shades alone it looks very
rough, so use that list to color those pixels or make them transparent.

## How long it takes
`measure` uses all cores. These times are for a 4096 by 4096 scan on four cores with AVX-512, from
bench/main.stet. With only AVX2 they're about a quarter longer. They need the optimized program that
`stet build` makes, and `stet run` can take over ten times as long.

| Grain's standard deviation | Offsets | 7 by 7 | 15 by 15 | 31 by 31 |
|-|-|-:|-:|-:|
| 4 levels | 1 | 25 ms | 26 ms | 31 ms |
| 4 levels | 4 | 49 ms | 56 ms | 74 ms |
| 300 levels | 1 | 21 ms | 22 ms | 26 ms |
| 300 levels | 4 | 40 ms | 45 ms | 64 ms |

- Bins add 5 to 10 ms, but those that are much wider than the grain can take five times as long.
- A tall window is about as quick as a wide one, so 7 by 8191 takes about half a second.
- To measure the image as a whole, make the window at least twice as wide and as tall. One of just
  the image's size is over 100 times as slow.
- `scan` uses one core, and its time grows with the window's height. Listing the counts with `each`
  at every pixel takes about 30 s for fine grain, with a 31 by 31 window and four offsets.
- The maps take 20 bytes a pixel. A tall or very large window can take 23 more during the call.
- `draw` takes about 50 ms, and a picture takes 2 bytes a pixel.

### Is my window on the quick side?
Just past these limits, `measure` takes 30 to 100 times as long. For each offset, work out the
window's width - |dx| + 31. The window passes if all of these hold:
1. Its width and its height are at most 256.
2. The offsets' numbers add up to at most 1023.
3. With the last offset's number rounded up to a multiple of 32, they add up to at most this:

| Window's height | Up to 15 | Up to 31 | Up to 63 | Up to 127 | Up to 255 | 256 |
|-|-:|-:|-:|-:|-:|-:|
| Limit | None | 1024 | 512 | 256 | 128 | 64 |

If it fails, try it on its side, with the width and the height swapped and dy in place of dx. If it
passes either way, a 4096 by 4096 scan takes about a second at most, though a very thin window with
several offsets can take a few. With the four directions (d, 0), (d, d), (0, d) and (-d, d), for d
from 1 up, these squares pass:

| Offsets | 1 | 4 | 8 | 12 | 16 | 20 | 24 |
|-|-:|-:|-:|-:|-:|-:|-:|
| Longest side | 127 | 63 | 34 | 31 | 31 | 21 | 14 |

If it fails both ways, multiply its shorter side by the number of offsets, and allow about a second
for every 10 of that. So 7 by 301 with one offset is still quick, and 128 by 128 takes over 10 s.

## What's proved
The proofs compare the code with a fresh count, which lists one window's valid pairs from scratch.
They're about calls that don't panic.

- At every position, `measure` gives a fresh count's pairs, uniformity and contrast, to the bit and
  on any number of cores. Just the windows with no valid pairs are marked.
- A pixel that's masked or outside a window never affects that window. The symmetric order gives the
  sums of Haralick's table.
- In a scan, `count`, `total` and `texture` agree with a fresh count, and `each` finds every
  different pair once. This isn't proved for your own closure if it has an effect, such as printing.
- A pair keeps its slot in a table only while a window that uses the table has that pair. A search
  of a table never loops forever, and nor does the work that `measure` gives to each core.
- Each way of making bins follows its formula, and a fit ignores masked pixels. Every level in the
  range is in exactly one bin, and a higher level is never in a lower bin.
- With bins, the uniformity and a scan's counts are those of the pairs of bins. Contrast and the
  number of pairs don't change, except that a pixel that's left out is as if it were masked.
- A picture has the scale that you gave or the fitted one, and each float in the map gets its shade
  on that scale, as worked out in floats. A higher value is never darker, equal values get equal
  shades, and a picture's own scale gives the same picture again.
- For maps that you haven't edited, a fitted scale is never refused, and just the windows with no
  valid pairs are marked. Those are drawn at least 128 shades from a smooth window.
- An image, options, bins or a scale that you give are refused in just the cases that are listed
  here and in NOTES.md, and the reason is true.

## What's only tested
- The proofs about contrast assume that one helper turns a whole number into a float exactly.
- Each measure is the float nearest its exact fraction. That's proved up to 2 million pairs in a
  window, and only tested above that, since the code and the fresh count share their rounding.
- A shade is that of the window's exact fraction, and not just of its float. On a scale whose ends
  differ by less than a thousandth of its high, which a fitted one can, a true half may go down.
- Valid input never causes a panic. Indexes and sums that aren't proved safe are checked at run
  time, so a bug there would panic and not give wrong numbers.
- `scan` visits each pixel once, going right along the top row, left along the next, and so on. It
  stops at its closure's first failure, and passes that on. `each` hands over the right levels and
  count for each pair.
- The warnings about bins, the check for quick windows, the wording of refusals and saving options
  as JSON all have tests.
- In an optimized build, `measure` keeps up with a scan, with turning the image by hand and with
  binning by hand, and `each` keeps up with a fresh count. A window of 7 by 8191 takes seconds at
  most, and drawing a 4096 by 4096 map takes under a second.

The tests also compare what's proved with a separately written model and with Haralick's example,
and try the built program on images of up to 16 megapixels.
