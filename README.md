# texture
Measures local texture in sixteen-bit images. A window snakes across the image, and a small hash
table counts the pairs of neighboring gray levels inside it. You get maps of contrast and
uniformity, with a value for every pixel.

Add it to a project with `stet add PATH/TO/THIS/FOLDER imaging/texture`, and then:

```stet
import imaging/texture { Image, Options }

fn main() {
  pixels: List<u16> = [0, 0, 1, 1, 0, 0, 1, 1, 0, 2, 2, 2, 2, 2, 3, 3]  // Row by row.
  mask = pixels.map(level => level == 3)  // True leaves a pixel out. The mask is optional.
  image = Image.new(pixels, 4, 4, mask)
  options = Options { window_width: 3, window_height: 3 }

  maps = texture.measure(image, options)
  match maps.at(1, 1) {  // This prints "6 pairs, contrast 1".
    some(here) => Console.print("{here.pairs} pairs, contrast {here.contrast}")
    none => Console.print("no valid pairs")
  }

  // For a measure of your own, look at the counts themselves.
  texture.scan(image, options, (x, y, counts) => {
    Console.print("({x}, {y}) has 0 beside 1 {counts.count(0, 1)} times in {counts.total()}")
  })
}
```

demo/main.stet compares the grain of three patches and draws their maps. Build and run it with
`stet build demo/main.stet -o tmp/demo && tmp/demo`.

## What it measures
A pair is valid if both of its pixels are in the window and neither is masked. The window is cut off
where the image ends. If p(i, j) is the share of the valid pairs that have the levels i and j:

| Map | Value |
|-|-|
| `contrast` | The sum of (i - j)² p(i, j), in squared gray levels |
| `uniformity` | The sum of p(i, j)², or angular second moment |
| `pairs` | The number of valid pairs |

A window with no valid pairs has 0 in `pairs` and NaN in the other maps, and `maps.at` returns none
for it. Uniformity is higher where there are few pairs, as beside a mask or a border, so compare
windows that have about as many.

| Option | Default | Meaning |
|-|-|-|
| `window_width`, `window_height` | 7 | Centered on the pixel. An even size has its extra column on the right, or its extra row below. |
| `offsets` | `[Offset { dx: 1, dy: 0 }]` | Where a pixel's neighbors are, to the right and down. Several offsets are counted together. |
| `order` | `:symmetric` | p has each pair in both orders, as Haralick's table does. With `:directed` it has only the order that the offset gives. |

`Image.new` fails with an `ImageError` if the sizes disagree. `measure` and `scan` fail with an
`OptionsError` if there's no offset, or one is (0, 0) or doesn't fit in the window, and with
`TooManyPairs` if a window would hold more than 2^30 pairs.

## Speed
`measure` uses all cores. It slides 32 windows side by side, down one strip of the image and up the
next, through one table whose slots have a count for each window. So a pair is looked up once for
all the windows that it's in. Each strip gets the table that suits its levels:

| Grain | Table |
|-|-|
| Fine, so that most pairs repeat | src/direct.stet, with a hash that has no collisions in that strip |
| Anything else | src/chained.stet, where only the pairs that repeat need a slot of counts |

`scan` moves one window on one core, at a cost of one edge for each move. `measure` does that too,
on all cores, for a tiny or very narrow image and for a window that's too large for strips. They
take square windows of up to 127 pixels a side with one offset, and up to 63 with four. Just past
those sizes, `measure` takes 30 to 70 times as long, and from there its time grows with the window's
height.

To measure the image as a whole, make the window at least twice as wide and as tall. Every window is
then the same, and is counted once. A window of just the image's size still has to slide, which is
over 100 times as slow on a megapixel, and worse on more.

`each` takes time for every different pair that it lists, and a little for every pair that the
window could hold. On a 4096 by 4096 scan of fine grain, with a 31 by 31 window and four offsets,
calling it at every pixel takes about 30 s.

These times are from bench/main.stet on four shared cores with AVX-512, for a 4096 by 4096 scan.
With only AVX2 they're about a quarter longer. bench/unusual.stet times other shapes and windows.

| Grain's standard deviation | Offsets | 7 by 7 | 15 by 15 | 31 by 31 |
|-|-|-:|-:|-:|
| 4 levels | 1 | 25 ms | 26 ms | 31 ms |
| 4 levels | 4 | 49 ms | 56 ms | 74 ms |
| 300 levels | 1 | 21 ms | 22 ms | 26 ms |
| 300 levels | 4 | 40 ms | 45 ms | 64 ms |

The maps take 20 bytes for each pixel. With these windows, each core needs another 1 to 3 MB. A
single window needs about 4 × (window height + 24) bytes for each column and offset, and its table.
That takes up to 4 MB, or 16 to 32 bytes for each pair that the window could hold if that's more.
`measure` may have such a window on every core.

## What's proved and what's tested
The proofs compare the code with a fresh count, which is defined in src/fresh.stet (a window's
pairs), src/tally.stet (their sums) and src/measured.stet (what the maps hold). To review what's
proved, read those, proved.stet, the claims in texture.stet, src/image.stet and src/options.stet,
those on `show` in src/snake.stet and `each` in src/table.stet, and the spec functions that they
name. The lemmas are in src/proofs/.

Proved, for every call that returns:
- At every position, `measure` gives the number of pairs, the uniformity and the contrast of a fresh
  count, to the bit. That holds for the single window and for both of the strips' tables, wherever
  the bands begin. For contrast, it's on the condition that `float_of` converts a whole number
  exactly, which is only tested.
- So two different pairs are never counted as one, the strips' counts and sums never wrap around
  unnoticed, and a strip whose bytes overflow is always counted again.
- The counts that `scan` gives its closure are those of a fresh count at that position, and so is
  what `count`, `total` and `texture` return. `each` finds every different pair in the window once,
  and no other. This is proved for closures with no effects, and for those in this project's
  programs.
- A fresh count doesn't depend on any pixel that's masked or outside the window. Its symmetric sums
  are those of Haralick's table.
- Just the windows with no valid pairs have 0 in `pairs`, NaN in the other maps, and none from
  `maps.at`. For contrast, that has the same condition as above.
- A slot is taken only while a window has its pair. In the direct table, that means that its counts
  are zero otherwise.
- Every search of a table ends, and so does the work on each of `measure`'s bands.
- An image is accepted just when its sizes agree. `measure` and `scan` fail with an `OptionsError`
  just when there's no offset, or one is (0, 0) or doesn't fit in the window. Otherwise they fail
  with `TooManyPairs` just when the part of a window that fits in the image has room for more than
  2^30 pairs. The reason in an `ImageError` or an `OptionsError` is true. All this leaves out a
  failure of your own closure, which `scan` passes on, whatever its type.

Only tested:
- `float_of` is exact (src/floats.tests). The prover can't follow a float that's built from its
  bits.
- `scan` visits each pixel once, in the order that it says, and stops at its closure's first
  failure. `each` gives its closure the levels and the count of each pair that it finds.
- The wording of a refusal.
- Valid input never causes a panic. Indexes and sums that aren't proved safe are checked at run
  time, and so are the limits on a table's size, so a bug there would panic and not give wrong
  numbers. test/strips.stet tries the highest counts and contrast in about the largest windows.
- Each strip gets the quickest table that can count it. `measure` keeps up with a scan, and `each`
  with a fresh count, on the windows that test/speed.stet times.

The tests also check what's proved, against a model that was written separately (tests/model.tests)
and the example in Haralick's paper. In the built program, with its vector code and all cores, the
maps equal a single scan's on 140 varied scenes (test/strips.stet) and on a 12-megapixel image,
where they also equal a fresh count at about 28,000 positions (test/large.stet).

A first `stet prove` takes about two minutes. A program that imports the package only repeats the
proofs that its own claims rely on, as long as no `pub` function here has a `proved require`.
