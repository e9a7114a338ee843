# texture
Measures local texture in sixteen-bit images. A window snakes across the image, and a small hash
table counts the pairs of neighboring gray levels inside it. You get maps of contrast and
uniformity, with a value for every pixel.

Add it to a project with `stet add PATH/TO/THIS/FOLDER imaging/texture`, and then:

```stet
import imaging/texture { Image, Options }

fn main() {
  pixels: List<u16> = [0, 0, 1, 1, 0, 0, 1, 1, 0, 2, 2, 2, 2, 2, 3, 3]  // Row by row.
  mask = pixels.map(level => level == 3)  // True leaves a pixel out. The mask is optional.
  image = Image.new(pixels, 4, 4, mask)
  options = Options { window_width: 3, window_height: 3 }

  maps = texture.measure(image, options)
  match maps.at(1, 1) {  // This prints "6 pairs, contrast 1".
    some(here) => Console.print("{here.pairs} pairs, contrast {here.contrast}")
    none => Console.print("no valid pairs")
  }

  // For a measure of your own, look at the counts themselves.
  texture.scan(image, options, (x, y, counts) => {
    Console.print("({x}, {y}) has 0 beside 1 {counts.count(0, 1)} times in {counts.total()}")
  })
}
```

demo/main.stet compares the grain of three patches and draws their maps. Build and run it with
`stet build demo/main.stet -o tmp/demo && tmp/demo`.

## What it measures
A pair is valid if both of its pixels are in the window and neither is masked. The window is cut off
where the image ends. If p(i, j) is the share of the valid pairs that have the levels i and j:

| Map | Value |
|-|-|
| `contrast` | The sum of (i - j)² p(i, j), in squared gray levels |
| `uniformity` | The sum of p(i, j)², or angular second moment |
| `pairs` | The number of valid pairs |

A window with no valid pairs has 0 in `pairs` and NaN in the other maps, and `maps.at` returns none
for it. Uniformity is higher where there are few pairs, as beside a mask or a border, so compare
windows that have about as many.

| Option | Default | Meaning |
|-|-|-|
| `window_width`, `window_height` | 7 | Centered on the pixel. An even size has its extra column on the right, or its extra row below. |
| `offsets` | `[Offset { dx: 1, dy: 0 }]` | Where a pixel's neighbors are, to the right and down. Several offsets are counted together. |
| `order` | `:symmetric` | p has each pair in both orders, as Haralick's table does. With `:directed` it has only the order that the offset gives. |

`Image.new` fails with an `ImageError` if the sizes disagree. `measure` and `scan` fail with an
`OptionsError` if there's no offset, or one is (0, 0) or doesn't fit in the window, and with
`TooManyPairs` if a window would hold more than 2^30 pairs.

## Speed
`measure` uses all cores. It slides 32 windows side by side, down one strip of the image and up the
next, through one table whose slots have a count for each window. So a pair is looked up once for
all the windows that it's in. Each strip gets the table that suits its levels:

| Grain | Table |
|-|-|
| Fine, so that most pairs repeat | src/direct.stet, with a hash that has no collisions in that strip |
| Anything else | src/chained.stet, where only the pairs that repeat need a slot of counts |

`scan` moves one window on one core, at a cost of one edge for each move. `measure` does that too,
on all cores, for a tiny or very narrow image and for a window that's too large for strips. They
take square windows of up to 127 pixels a side with one offset, and up to 63 with four.

These times are from bench/main.stet on four shared cores with AVX-512, for a 4096 by 4096 scan.
With only AVX2 they're about a quarter longer. bench/unusual.stet times other shapes and windows.

| Grain's standard deviation | Offsets | 7 by 7 | 15 by 15 | 31 by 31 |
|-|-|-:|-:|-:|
| 4 levels | 1 | 25 ms | 26 ms | 31 ms |
| 4 levels | 4 | 49 ms | 56 ms | 74 ms |
| 300 levels | 1 | 21 ms | 22 ms | 26 ms |
| 300 levels | 4 | 40 ms | 45 ms | 64 ms |

The maps take 20 bytes for each pixel. With these windows, each core needs another 1 to 3 MB. A
single window needs its table, and about 4 × (window height + 24) bytes for each column and offset.

## What's proved and what's tested
Proved, for every call that returns:
- An image is accepted just when its sizes agree, and the check of the options passes just when
  there are offsets and each is nonzero and fits in the window.
- For a single window, two different pairs of levels never get the same key, apart from the two
  orders of a symmetric pair, and a key gives its levels back.
- For a single window, the positions worked out along each axis are just those of the pairs with
  both pixels in the window and the image. The edges worked out for a move are just what it loses
  and gains. Reading the pixels at those positions is only tested.
- For strips, trimming a window to the image's size along an axis changes none of the pixels that it
  covers. Which pairs a strip then reads is only tested.
- In the chained table, a pair's hash and its second level give its first level back. That the
  direct table's hash has no collisions is only tested.

Only tested:
- The counts, contrast and uniformity at every position equal a fresh count (tests/model.tests), on
  generated images, masks and options, both for a single window and for each of the strips' tables.
  They also match the example in Haralick's paper.
- What's under the mask changes nothing, and just the windows with no valid pairs are marked.
- A count of zero frees its slot at once, and the other pairs can still be found, in tables that are
  made to collide. That a search of a table ends isn't proved.
- The strips' counts and sums fit in their vector lanes, and a byte that overflows is noticed, so
  that its strip is counted again in 16 bits. The lanes use wrapping arithmetic, with no check at
  run time. test/strips.stet tries the highest counts and contrast in about the largest windows.
- In the built program, the maps from all cores equal a single scan's on 120 varied scenes
  (test/strips.stet) and on a 12-megapixel image, where they also equal a fresh count at about
  28,000 positions (test/large.stet).

Other indexes and sums that aren't proved safe are checked at run time, so a bug there would panic.
