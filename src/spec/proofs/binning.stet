// Why leaving out or binning a raster's pixels does the same to its pairs.
part of binning

// What some pairs add to a window's table, and to its sum for contrast.
pub spec fn counted(pairs: [Pair], options: Options) -> [Pair] {
  opaque

  claim result.size <= pairs.size

  binned(kept(pairs, options), options)
}

pub spec fn kept_differences(pairs: [Pair], options: Options) -> Int {
  opaque

  claim pairs.size > 0 or result == 0

  squared_differences(kept(pairs, options))
}

pub proof fn one_pair_is_counted(pair: Pair?, options: Options) {
  spec (found, difference) =
    (counted(listed(pair), options), kept_differences(listed(pair), options))

  claim if pair is some((first, second))
      and not is_left_out(first, options)
      and not is_left_out(second, options) {
    found == [(number_of(first, options), number_of(second, options))]
      and difference == squared_difference((first, second))
  } else {
    found == [] and difference == 0
  }
}

pub proof fn counting_splits(a: [Pair], b: [Pair], options: Options) {
  claim add_up_to(a + b, a, b, options)
}

// Whether some pairs count for as much as two parts of them do.
pub spec fn add_up_to(whole: [Pair], a: [Pair], b: [Pair], options: Options) -> Bool {
  counted(whole, options) == counted(a, options) + counted(b, options)
    and kept_differences(whole, options)
      == kept_differences(a, options) + kept_differences(b, options)
}

pub proof fn counting_ignores_order(a: [Pair], b: [Pair], options: Options) {
  require are_same_pairs(a, b)

  claim are_same_pairs(counted(a, options), counted(b, options))
  claim kept_differences(a, options) == kept_differences(b, options)

  prove is_permutation(a, b)
}

pub proof fn no_bins_change_nothing(pairs: [Pair], options: Options) {
  claim if options.bins is none or options.outside is :nearer_bin { kept(pairs, options) == pairs }
  claim if options.bins is none { binned(pairs, options) == pairs }
}

// Whether a raster is the original, with the pixels that are left out masked.
pub spec fn is_kept_part(raster: Raster, original: Raster, options: Options) -> Bool {
  opaque

  raster.width == original.width
    and raster.height == original.height
    and every y in 0..raster.height {
      every x in 0..raster.width {
        raster.level_at(x, y)
          == if original.level_at(x, y) is some(level) and not is_left_out(level, options) {
            some(level)
          } else {
            none
          }
      }
    }
}

// Whether a raster is the original, with numbers in place of its levels.
pub spec fn has_numbers(raster: Raster, original: Raster, options: Options) -> Bool {
  opaque

  raster.width == original.width
    and raster.height == original.height
    and every y in 0..raster.height {
      every x in 0..raster.width {
        raster.level_at(x, y) == original.level_at(x, y).map(level => number_of(level, options))
      }
    }
}

proof fn pair_is_changed(layer: Layer, raster: Raster, options: Options, x: Int, y: Int) {
  spec before = listed(layer.pair_at(x, y))
  spec after = listed(Layer { ..layer, raster }.pair_at(x, y))

  claim if is_kept_part(raster, layer.raster, options) { after == kept(before, options) }
  claim if has_numbers(raster, layer.raster, options) { after == binned(before, options) }
}

pub proof fn numbers_keep_order(a: u16, b: u16, options: Options) {
  claim if a <= b { number_of(a, options) <= number_of(b, options) }
  claim if b <= a { number_of(b, options) <= number_of(a, options) }
}

proof fn row_is_changed(
  layer: Layer,
  raster: Raster,
  options: Options,
  left: Int,
  right: Int,
  y: Int,
) {
  decreases right - left

  spec before = layer.row(left, right, y)
  spec after = Layer { ..layer, raster }.row(left, right, y)

  claim if is_kept_part(raster, layer.raster, options) { after == kept(before, options) }
  claim if has_numbers(raster, layer.raster, options) { after == binned(before, options) }

  if left < right {
    row_is_changed(layer, raster, options, left, right - 1, y)
    pair_is_changed(layer, raster, options, right - 1, y)
  }
}

pub proof fn rectangle_is_changed(
  layer: Layer,
  raster: Raster,
  options: Options,
  left: Int,
  right: Int,
  top: Int,
  bottom: Int,
) {
  decreases bottom - top

  spec before = layer.rectangle(left, right, top, bottom)
  spec after = Layer { ..layer, raster }.rectangle(left, right, top, bottom)

  claim if is_kept_part(raster, layer.raster, options) { after == kept(before, options) }
  claim if has_numbers(raster, layer.raster, options) { after == binned(before, options) }

  if top < bottom {
    rectangle_is_changed(layer, raster, options, left, right, top, bottom - 1)
    row_is_changed(layer, raster, options, left, right, bottom - 1)
  }
}
