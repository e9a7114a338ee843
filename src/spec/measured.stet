// Says what the maps should hold. This is only for claims, and is never built.
import ./binning { binned }
import ./fresh { fresh_pairs }
import ./tally { Pair, contrast_of, uniformity_of }
import ../floats { float_of_is_exact }
import ../image { Image }
import ../maps { Maps }
import ../options { Options }

pub spec fn is_contrast(contrast: F64, pairs: [Pair]) -> Bool {
  identical(contrast, contrast_of(pairs)) or not float_of_is_exact()
}

// Whether these are the measures of a window that has these pairs. Bins only change uniformity.
pub spec fn are_measures(
  contrast: F64,
  uniformity: F64,
  count: u32,
  pairs: [Pair],
  options: Options,
) -> Bool {
  count == pairs.size
    and identical(uniformity, uniformity_of(binned(pairs, options), options.order))
    and is_contrast(contrast, pairs)
}

// Whether the maps have the measures of a fresh count of the window around (x, y).
pub spec fn is_fresh_at(maps: Maps, image: Image, options: Options, x: Int, y: Int) -> Bool {
  opaque

  at = y * image.width + x
  0 <= at < min(maps.pairs.size, min(maps.contrast.size, maps.uniformity.size))
    and are_measures(
      maps.contrast[at],
      maps.uniformity[at],
      maps.pairs[at],
      fresh_pairs(image, options, x, y),
      options,
    )
}
