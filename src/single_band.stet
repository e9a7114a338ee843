// Measures a band of the image with a single window.
import ./image { Image }
import ./maps { Texture }
import ./options { Options }
import ./proofs/band_maps { BandMaps, writing_spoils_nothing }
import ./shape { Shape, Span }
import ./single_counts { texture_is_right }
import ./single_snake { Plan, comes_before }
import ./spec/fresh { fresh_pairs }
import ./spec/tally

// The three slices are the maps' items for the given rows.
internal fn measure(
  image: Image,
  options: Options,
  plan: Plan,
  rows: Span,
  edit contrast: [F64],
  edit uniformity: [F64],
  edit pairs: [u32],
) {
  proved require plan.is_for(Shape.of(image), options) and rows.start <= rows.end
  proved require contrast.size == pairs.size and uniformity.size == pairs.size
  claim BandMaps(rows.start, contrast, uniformity, pairs).are_fresh_above(image, options, rows.end)

  claim terminates

  plan.snake(image, options, rows, (x, y, counts) => {
    invariant every row in rows.start..rows.end {
      every column in 0..image.width {
        if comes_before(rows, column, row, x, y) {
          BandMaps(rows.start, contrast, uniformity, pairs).are_fresh(image, options, column, row)
        }
      }
    }

    spec before = BandMaps(rows.start, contrast, uniformity, pairs)
    at = (y - rows.start) * image.width + x
    texture = counts.texture() else Texture { contrast: F64.nan(), uniformity: F64.nan(), pairs: 0 }
    contrast[at] = texture.contrast
    uniformity[at] = texture.uniformity
    pairs[at] = u32(texture.pairs)

    spec after = BandMaps(rows.start, contrast, uniformity, pairs)
    prove after.are_fresh(image, options, x, y) by {
      single_snake.counts_are_fresh(plan, counts, image, options, x, y)
      found = fresh_pairs(image, options, x, y)
      texture_is_right(counts, found, options)
      tally.just_empty_windows_are_marked(found, options.order)
    }

    proof writing_spoils_nothing(before, after, image, options, x, x + 1, y)
  })
}
