// Measures a band of the image with strips of windows, a patch at a time.
import ./image { Image }
import ./options { Options }
import ./proofs/band_maps { BandMaps, writing_spoils_nothing }
import ./shape { Shape, Span }
import ./spec/fresh { fresh_pairs }
import ./strip_meter { Meter }
import ./strip_patch { max_columns, max_rows }
import ./strip_window { StripWindow }

part proofs/strip_band

// The three slices are the maps' items for the given rows.
internal fn measure(
  image: Image,
  options: Options,
  window: StripWindow,
  band: Span,
  edit contrast: [F64],
  edit uniformity: [F64],
  edit pairs: [u32],
) {
  proved require window.is_for(Shape.of(image), options)
  proved require 0 <= band.start <= band.end <= image.height
  proved require contrast.size == pairs.size and uniformity.size == pairs.size
  claim BandMaps(band.start, contrast, uniformity, pairs).are_fresh_above(image, options, band.end)
  claim terminates

  var meter = Meter.new(window, min(band.end - band.start, max_rows))
  for top in band.start..band.end by max_rows {
    rows = Span { start: top, end: min(top + max_rows, band.end) }
    for left in 0..image.width by max_columns {
      columns = Span { start: left, end: min(left + max_columns, image.width) }
      width = columns.end - left
      meter.load(image, options, window, columns, rows)
      for row in 0..rows.end - top {
        spec before = BandMaps(band.start, contrast, uniformity, pairs)

        invariant are_done(before, image, options, rows, left, width, row)

        start = (top + row - band.start) * image.width + left
        end = start + width
        if top + row + 1 < rows.end {
          prefetch_maps(contrast, uniformity, pairs, start + image.width, end + image.width)
        }

        meter.measure_row(
          options,
          window,
          row,
          edit contrast[start..end],
          edit uniformity[start..end],
          edit pairs[start..end],
        )

        spec after = BandMaps(band.start, contrast, uniformity, pairs)
        prove every x in left..columns.end { after.are_fresh(image, options, x, top + row) } by {
          prove meter.pairs_at(window, x - left, row) == fresh_pairs(image, options, x, top + row)
        }

        proof writing_spoils_nothing(before, after, image, options, left, columns.end, top + row)
      }
    }
  }
}

// Asks for each cache line of the maps' items from `start` up to `end`, which are written next.
fn prefetch_maps(contrast: [F64], uniformity: [F64], pairs: [u32], start: Int, end: Int) {
  for at in start..end by 16 {
    contrast.prefetch(at)
    contrast.prefetch(at + 8)
    uniformity.prefetch(at)
    uniformity.prefetch(at + 8)
    pairs.prefetch(at)
  }
}
