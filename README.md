# texture
Measures local texture in sixteen-bit images. A window snakes across the image, and a small hash
table counts the pairs of neighboring gray levels inside it. You get maps of contrast and
uniformity, with a value for every pixel.

Add it to a project with `stet add PATH/TO/THIS/FOLDER imaging/texture`, and then:

```stet
import imaging/texture { Image, Options }

fn main() {
  pixels: List<u16> = [0, 0, 1, 1, 0, 0, 1, 1, 0, 2, 2, 2, 2, 2, 3, 3]  // Row by row.
  mask = pixels.map(level => level == 3)  // True leaves a pixel out. The mask is optional.
  image = Image.new(pixels, 4, 4, mask)
  options = Options { window_width: 3, window_height: 3 }

  maps = texture.measure(image, options)
  match maps.at(1, 1) {  // This prints "6 pairs, contrast 1".
    some(here) => Console.print("{here.pairs} pairs, contrast {here.contrast}")
    none => Console.print("no valid pairs")
  }

  // For a measure of your own, look at the counts themselves.
  texture.scan(image, options, (x, y, counts) => {
    Console.print("({x}, {y}) has 0 beside 1 {counts.count(0, 1)} times in {counts.total()}")
  })
}
```

demo/main.stet compares the grain of three patches and draws their maps. Build and run it with
`stet build demo/main.stet -o tmp/demo && tmp/demo`.

## What it measures
A pair is valid if both of its pixels are in the window and neither is masked. The window is cut off
where the image ends. If p(i, j) is the share of the valid pairs that have the levels i and j:

| Map | Value |
|-|-|
| `contrast` | The sum of (i - j)² p(i, j), in squared gray levels |
| `uniformity` | The sum of p(i, j)², or angular second moment |
| `pairs` | The number of valid pairs |

Each measure is the float that's nearest its exact fraction, with ties going to the even one. So
windows whose measures are truly equal get the same number, and a truly higher one never gets a
lower number.

A window with no valid pairs has 0 in `pairs` and NaN in the other maps, and `maps.at` returns none
for it. Uniformity is higher where there are few pairs, as beside a mask or a border, so compare
windows that have about as many.

| Option | Default | Meaning |
|-|-|-|
| `window_width`, `window_height` | 7 | Centered on the pixel. An even size has its extra column on the right, or its extra row below. |
| `offsets` | `[Offset { dx: 1, dy: 0 }]` | Where a pixel's neighbors are, to the right and down. Several offsets are counted together. |
| `order` | `:symmetric` | p has each pair in both orders, as Haralick's table does. With `:directed` it has only the order that the offset gives. |
| `bins` | none | Groups the levels for uniformity and for a scan's counts. See below. |
| `outside` | `:nearer_bin` | A level that's outside the bins' range goes into the nearer end bin. With `:left_out`, it's as if its pixel were masked. |

`Image.new` fails with an `ImageError` if the sizes disagree. `measure` and `scan` fail with an
`OptionsError` if there's no offset, or one is (0, 0) or doesn't fit in the window, and with
`TooManyPairs` if a window would hold more than 2^30 pairs.

## Comparing scans with bins
On a real scan nearly every pair is different, so uniformity only echoes the number of pairs. Bins
group nearby levels, so that pairs repeat. Make them once, and use them for every scan that you
compare:

```stet
import imaging/texture { Bins, Image, Options }

// Says whether the first scan's pairs of bins are more uniform than the second's, around one pixel.
// That doesn't say which grain is finer: bins much wider than the grain measure brightness.
fn is_more_uniform(first: Image, second: Image, x: Int, y: Int) -> Bool? {
  bins = Bins.of_width(0, 65_535, 256)
  options = Options { window_width: 15, window_height: 15, bins }
  one = try texture.measure(first, options).at(x, y)
  other = try texture.measure(second, options).at(x, y)
  one.uniformity > other.uniformity
}
```

**Bins that are much wider than the grain measure brightness,** since uniformity then depends on
whether the levels straddle two bins. With these bins, grain of 4 levels has a uniformity of about
0.25 around level 32,768, and 1 around 32,896. Columns that alternate 32,767 and 32,768 have 0.5,
and far stronger ones of 32,768 and 33,023 have 1. So choose a width near the grain's standard
deviation. To compare the grain's strength, use contrast, which comes from the true levels.

**Equal shares that are fitted to each scan hide the grain's strength.** Each scan then fills its
bins evenly, so the same grain at ten times the strength has the same uniformity. What's left to
compare is its pattern.

`stet run demo/compare.stet` measures two made-up scans, with grain of 300 and 450 levels. Without
bins, both have a uniformity of 0.0024. With these bins, they have 0.0518 and 0.0314.

Bins split a range of levels, from low to high inclusive, into unbroken runs that are numbered
from 0. Divisions here round down.

| Way | Choose it when | Level v is in |
|-|-|-|
| `Bins.of_width(low, high, width)` | The scans are from one scanner, at the same settings. Start here, with a width near the grain's standard deviation. | Bin (v - low) / width, so the last may be short. |
| `Bins.of_count(low, high, n)` | You know the range, and a method calls for so many bins. | Bin (v - low) × n / (high - low + 1), or a bin of its own if n exceeds the levels. |
| `Bins.of_first_levels(levels, high)` | You're rebuilding published bins. To publish yours, give `bins.first_levels` and `bins.high`. | The last bin that starts at or below it. |
| `Bins.fit_evenly(image, n)` | You don't know the range. Fit to one reference scan and use those bins for all, since a fit to each would give each its own width. Mask dust first, as one speck can stretch the range. | As for `of_count`, from the lowest unmasked level to the highest. |
| `Bins.fit_equal_shares(image, n)` | The scanners' tone curves differ. Here, fit each scan its own bins with the same n. Then uniformity compares the grain's pattern and not its strength, and contrast still depends on the curve. | See below. |

Equal shares have the same range as an even fit. If b of the N unmasked pixels are below a level and
e are at it, the levels that occur share a bin when they have the same n × (2b + e) / (2N). Each bin
starts at the lowest such level, and ties may leave fewer than n bins.

- Uniformity is that of the pairs of bins. Contrast still comes from the true levels, even for one
  that went into an end bin.
- To drop dust and clipped highlights without a mask, end the range short of them, and set
  `outside: :left_out`.
- In a scan, `count` and `each` go by bin number, and a number past the last bin has a count of 0.
  `bins.bin_of(level)` gives a level's number, and `bins.low` and `bins.high` give the range.
- Making bins fails with a `BinsError` if low is above high, a width or count is below 1, a list is
  empty, doesn't strictly rise or goes past high, or an image has no unmasked pixel to fit to.

## Drawing two scans on one scale
`draw` turns the contrast map or the uniformity map into an eight-bit gray picture of the same size.
Its scale is fitted to the map, unless you give one. Two pictures can only be compared if they have
the same scale, so pass the first one's to the second:

```stet
import imaging/texture { GrayPicture, Image }

fn draw_both(reference: Image, sample: Image) -> (GrayPicture, GrayPicture) {
  first = texture.draw(texture.measure(reference), :contrast)  // Or :uniformity.
  second = texture.draw(texture.measure(sample), :contrast, first.scale)
  Console.print("Black is {first.scale.low} or less, and white is {first.scale.high} or more.")
  (first, second)
}
```

Any of the sample's values that are outside the reference's scale are then plain black or white. To
choose the scale yourself, pass one such as `Scale { low: 0.0, high: 100.0 }`, in the measure's own
units. `stet run demo/pictures.stet` draws two made-up scans on a scale that covers both.

A fitted scale goes from the lowest to the highest value among the windows that have at least half
as many valid pairs as the map's fullest unmarked window. So the windows that a mask or a border
leaves with few pairs, whose values can be extreme, don't darken the rest. They're drawn on that
scale as usual, and aren't marked. But one unmasked hot pixel, or the object's edge, still sets the
high end, so mask those or give a scale.

A picture has its `width`, `height` and `scale`, and its `shades` row by row from the top left.
Writing them to a file is up to you.

| A value v that's | Has the shade |
|-|-|
| At or below low | 0, which is black |
| Otherwise at or above high | 255, which is white |
| Between them | 255 × (v - low) / (high - low), rounded to the nearest, with halves going up |

- A window with no valid pairs has no value, so a fit leaves it out, and it's true in the picture's
  `is_marked`. Its shade is black or white, whichever is farther from a smooth window's. That's
  white for contrast, and usually black for uniformity. In the shades alone it looks very rough, so
  use `is_marked` to color those pixels or make them transparent.
- If no window has a value, the fitted scale is 0 to 0. Maps with no pixels give an empty picture.
- A float can fall just short of a true half, as 1/6 does on the scale 0 to 1. So anything within
  10^-10 of a shade below a half goes up too.
- Low may equal high. `draw` fails with a `ScaleError` if low is above high, or an end is negative,
  infinite or not a number.

## Speed
`measure` uses all cores. It slides 32 windows side by side, down one strip of the image and up the
next, through one table whose slots have a count for each window. So a pair is looked up once for
all the windows that it's in. Each strip gets the table that suits its levels:

| Grain | Table |
|-|-|
| Fine, so that most pairs repeat | src/strip_direct_table.stet, with a hash that has no collisions in that strip |
| Anything else | src/strip_chained_table.stet, where only the pairs that repeat need a slot of counts |

`scan` moves one window on one core, at a cost of one edge for each move. `measure` does that too,
on all cores, for a tiny or very narrow image, for a very flat window such as 200 by 3, and for a
window that's too large for strips. Just past their limits, `measure` takes 30 to 100 times as long,
so check your window as the next section says.

A tall window is about as quick as a wide one. For a tall one, or any that strips don't take,
`measure` turns the image on its side if that should be quicker, and turns the maps back. So 7 by
8191 takes about half a second on a 4096 by 4096 scan. `scan` keeps its order, so its time grows
with the window's height.

To measure the image as a whole, make the window at least twice as wide and as tall. Every window is
then the same, and is counted once. A window of just the image's size still has to slide, which is
over 100 times as slow on a megapixel, and worse on more.

`each` takes time for every different pair that it lists, and a little for every pair that the
window could hold. On a 4096 by 4096 scan of fine grain, with a 31 by 31 window and four offsets,
calling it at every pixel takes about 30 s.

These times are from bench/main.stet on four shared cores with AVX-512, for a 4096 by 4096 scan.
With only AVX2 they're about a quarter longer. bench/unusual.stet times other shapes and windows.

| Grain's standard deviation | Offsets | 7 by 7 | 15 by 15 | 31 by 31 |
|-|-|-:|-:|-:|
| 4 levels | 1 | 25 ms | 26 ms | 31 ms |
| 4 levels | 4 | 49 ms | 56 ms | 74 ms |
| 300 levels | 1 | 21 ms | 22 ms | 26 ms |
| 300 levels | 4 | 40 ms | 45 ms | 64 ms |

With bins, `measure` takes 5 to 10 ms more than it would on pixels that were binned by hand, and so
less than measuring twice. Bins that are much wider than the grain make the image flat, which takes
up to five times as long as the table says, whoever does the binning.

The maps take 20 bytes for each pixel. With these windows, each core needs another 1 to 3 MB. A
single window needs about 4 × (window height + 24) bytes for each column and offset, and its table.
That takes up to 4 MB, or 16 to 32 bytes for each pair that the window could hold if that's more.
`measure` may have such a window on every core. Turning takes up to 23 more bytes for each pixel,
until the call returns. A set of bins takes 128 to 256 KB, and needs no binned copy of the image.

`draw` takes about 50 ms for a 4096 by 4096 map, on one core. A picture takes 2 bytes a pixel.

## Is my window on the quick side?
That depends on its offsets as much as on its size. For each offset, work out width - |dx| + 31.
Strips can take the window if all of these hold:
1. Its width and its height are at most 256.
2. The offsets' numbers add up to at most 1023.
3. With the last offset's number rounded up to a multiple of 32, they add up to at most this:

| Window's height | Up to 15 | Up to 31 | Up to 63 | Up to 127 | Up to 255 | 256 |
|-|-:|-:|-:|-:|-:|-:|
| Limit | None | 1024 | 512 | 256 | 128 | 64 |

If it fails, try it on its side, with the width and the height swapped and dy in place of dx. It's
on the quick side if it passes either way, and then a 4096 by 4096 scan takes about a second at
most. A very thin one with several offsets, such as 256 by 7 with three, can take a few seconds. An
image that's smaller than the window only helps.

For example, take 15 by 15 with the four directions (d, 0), (d, d), (0, d) and (-d, d). For d from 1
to 5, the 20 numbers add up to 875, and it takes under a second. For d up to 6, the 24 add up to
1041 either way round, and it takes 20 to 40 s. With those directions, the limits are:

| Offsets | 1 | 4 | 8 | 12 | 16 | 20 | 24 |
|-|-:|-:|-:|-:|-:|-:|-:|
| Longest side of a quick square | 127 | 63 | 34 | 31 | 31 | 21 | 14 |

For a window that fails both ways, multiply its shorter side by the number of offsets. Allow about a
second for every 10 of that on a 4096 by 4096 scan, and in proportion for other sizes. So 7 by 301
with one offset is still quick, and 128 by 128 takes over 10 s.

## What's proved and what's tested
The proofs compare the code with a fresh count, which lists one window's valid pairs from scratch
and works out their measures. Three limits apply throughout:
- They're about calls that don't panic. That valid input never causes a panic is only tested.
- What they say about the contrast map and its pictures assumes that one helper, `float_of`, turns a
  whole number into a float exactly. That's only tested (src/floats.tests).
- The code and the fresh count share one helper, `nearest_float`, which rounds a measure's exact
  fraction. In windows of up to 2 million pairs, it's proved to be one division of two exact floats,
  which gives the nearest. That it gives the nearest in larger windows is only tested
  (src/floats.tests and test/rounding.stet).

Proved about measuring:
- At every position, `measure` gives the number of pairs, the uniformity and the contrast of a fresh
  count, to the bit, on any number of cores, and whether or not it turns the image. So two different
  pairs are never counted as one, unless your bins group them.
- A pixel that's masked or outside a window never affects that window. The symmetric order gives the
  sums of Haralick's table.
- A window has 0 in `pairs`, NaN in the other maps and none from `maps.at` exactly when it has no
  valid pairs.
- In a scan, `count`, `total` and `texture` agree with a fresh count at that position, and `each`
  finds every different pair once, and no other. This is proved for closures with no effects and for
  this project's own, but not for one of yours that has an effect, such as printing.
- A pair keeps its slot in a table only while a window that uses the table has that pair.
- A search of a table never loops forever, and nor does the work that `measure` gives to each core.

Proved about bins:
- Each of the five ways gives the range and the bins of its formula. A fit ignores masked pixels.
- Every level in the range is in exactly one bin, any other goes into the nearer end bin, and a
  higher level is never in a lower bin.
- The uniformity and a scan's counts are those of the pairs of bins. A number past the last bin has
  a count of 0.
- Bins don't change contrast or the number of pairs, except that a pixel that's left out is as if it
  were masked.

Proved about pictures, where a value is the float that's in the map:
- A picture has its map's size. Its scale is the one that you gave, or else it's from the lowest
  to the highest value among the windows with at least half the pairs of the fullest unmarked one.
  A window with fewer never affects it.
- Each value gets the shade in the table under "Drawing two scans on one scale". The formula is
  worked out in floats, and anything within 2 × 10^-10 of a shade below a half may go up.
- On one scale, a higher value never gets a darker shade, and equal values get equal shades,
  whichever maps they're from.
- A picture's own scale is accepted, and gives the same picture again.
- For maps that you haven't edited, a fitted scale is never refused, and just the windows with no
  valid pairs are marked. Those are drawn at least 128 shades from a smooth window.

Proved about refusals:
- An image, options, bins or a scale that you give are refused in just the cases that are listed
  above, and the reason is true. Invalid options are reported before `TooManyPairs`, which counts
  only the part of a window that fits in the image. Apart from these, `scan` passes on any failure
  of your own closure.

The maps hold floats, and it isn't proved that a shade is that of the window's exact fraction. Tests
check that on small images, but it can fail on a narrow scale, whose ends differ by less than a
thousandth of its high. A true half may then go down a shade. A fitted scale can be that narrow.

Only tested:
- `scan` visits each pixel once, going right along the top row, left along the next, and so on, and
  stops at its closure's first failure. `each` gives its closure the levels and the count of each
  pair that it finds.
- A picture of a 4096 by 4096 map takes under a second (test/picture.stet).
- What "Comparing scans with bins" says about brightness and strength (tests/comparing.tests).
- The check under "Is my window on the quick side?" is the one that strips make (src/method.tests).
- The wording of a refusal.
- Options that have bins can be saved as JSON, and read back.
- Valid input never causes a panic. Indexes and sums that aren't proved safe, and the limits on a
  table's size, are checked at run time, so a bug there would panic and not give wrong numbers.
  test/strips.stet tries the highest counts and contrast in about the largest windows for strips.
- Each strip gets the quickest table that can count it. `measure` keeps up with a scan and with
  turning the image by hand, `each` with a fresh count, and bins with measuring twice, on the
  windows that test/speed.stet times. A window of 7 by 8191 takes seconds at most (test/tall.stet).

The tests also check what's proved, against a model that was written separately (tests/model.stet)
and the example in Haralick's paper. In the built program, with its vector code and all cores, the
maps equal a single scan's on 174 varied scenes, 34 of them with bins (test/strips.stet). They do
on a 12-megapixel image too, with bins and without, where they also equal a fresh count at about
28,000 positions (test/large.stet).

To review the proofs, start with the fresh count, which is defined in src/spec/fresh.stet (a window's
pairs), src/spec/binning.stet (what bins do to them), src/spec/tally.stet (their sums) and src/spec/measured.stet
(what the maps hold). Then read proved.stet, the claims in texture.stet, src/image.stet,
src/options.stet, src/bins.stet, src/single_counts.stet, src/picture_scale.stet and src/picture.stet, those on
`show` in src/single_snake.stet and `each` in src/single_table.stet, and the spec functions that they name. The
lemmas are in src/proofs/.

A first `stet prove` takes about two minutes. A program that imports the package only repeats the
proofs that its own claims rely on, as long as no `pub` function here has a `proved require`.
