// What follows from the claims on `measure` and `scan`, which say that they find the pairs of
// src/spec/fresh.stet and the sums of src/spec/tally.stet. These laws check those two definitions
// against the spec's own words. The laws at the end are about the pictures that `draw` makes.
import ./src/floats { float_of_is_exact }
import ./src/image { Image }
import ./src/maps { Maps }
import ./src/options { Options, Order }
import ./src/picture { GrayPicture, Measure, is_fitted, is_measurable, values_of }
import ./src/picture_scale { Scale, shades_keep_order }
import ./src/single_counts { PairCounts }
import ./src/spec/binning {
  binned, is_kept_part, is_left_out, kept, no_bins_change_nothing, rectangle_is_changed,
}
import ./src/spec/fresh { Layer, Raster, first_pairs, fresh_pairs, raster_of, shows }
import ./src/spec/measured { is_fresh_at }
import ./src/spec/tally { Pair, equal_level_squares, squared_differences, squares }

part src/proofs/laws

// A window with no valid pairs is marked in all three maps, and no other is marked in any.
pub proof fn just_empty_windows_are_marked(
  maps: Maps,
  image: Image,
  options: Options,
  x: Int,
  y: Int,
) {
  require maps.are_fresh(image, options), 0 <= x < image.width, 0 <= y < image.height

  spec at = y * image.width + x
  spec is_empty = fresh_pairs(image, options, x, y).size == 0

  claim (maps.at(x, y) is none) == is_empty and (maps.pairs[at] == 0) == is_empty
  claim maps.uniformity[at].is_nan() == is_empty
  claim if float_of_is_exact() { maps.contrast[at].is_nan() == is_empty }

  prove is_fresh_at(maps, image, options, x, y)
  tally.just_empty_windows_are_marked(fresh_pairs(image, options, x, y), options.order)
  tally.just_empty_windows_are_marked(
    binned(fresh_pairs(image, options, x, y), options),
    options.order,
  )
}

// With up to 2 million pairs, each measure is one division of two whole numbers that floats hold
// exactly. That's the nearest float by the definition of division, whatever `nearest_float` does
// with larger numbers.
pub proof fn ordinary_measures_are_one_division(pairs: [Pair], order: Order) {
  spec size = pairs.size
  spec differences = squared_differences(pairs)
  spec cells = squares(pairs) + if order is :symmetric { equal_level_squares(pairs) } else { 0 }
  spec whole = if order is :symmetric { 2 * size * size } else { size * size }

  require 0 < size <= 1 << 21

  claim 0 <= differences <= 1 << 53 and 0 <= cells <= 1 << 53 and whole <= 1 << 53
  claim identical(tally.contrast_of(pairs), F64(differences) / F64(size))
  claim identical(tally.uniformity_of(pairs, order), F64(cells) / F64(whole))
}

// What lies under the mask is in no window's pairs, so it never affects a result.
pub proof fn masked_pixels_are_ignored(a: Image, b: Image, options: Options, x: Int, y: Int) {
  require a.width == b.width, a.height == b.height, a.mask == b.mask
  require every at in 0..a.pixels.size {
    (a.mask is some(mask) and mask[at]) or a.pixels[at] == b.pixels[at]
  }

  claim fresh_pairs(a, options, x, y) == fresh_pairs(b, options, x, y)

  only_the_window_matters(a, b, options, x, y)
}

// Nor does a pixel that's outside the window.
pub proof fn only_the_window_matters(a: Image, b: Image, options: Options, x: Int, y: Int) {
  require a.width == b.width, a.height == b.height
  require every row in 0..a.height {
    every column in 0..a.width {
      if shows(a.width, options.window_width, x, column)
          and shows(a.height, options.window_height, y, row) {
        raster_of(a).level_at(column, row) == raster_of(b).level_at(column, row)
      }
    }
  }

  claim fresh_pairs(a, options, x, y) == fresh_pairs(b, options, x, y)

  prove every count in 0..options.offsets.size + 1 {
    first_pairs(a, options, count, x, y) == first_pairs(b, options, count, x, y)
  } by {
    if count > 0 {
      one = Layer { raster: raster_of(a), offset: options.offsets[count - 1], order: options.order }

      layers_agree(one, raster_of(b), options.window_width, options.window_height, x, y)
    }
  }
}

// Whether `masked` is the image, with the pixels that the options leave out masked by hand.
spec fn is_masked_by_hand(masked: Image, image: Image, options: Options) -> Bool {
  masked.width == image.width
    and masked.height == image.height
    and masked.pixels == image.pixels
    and every at in 0..image.pixels.size {
      (masked.mask is some(after) and after[at])
        == ((image.mask is some(before) and before[at]) or is_left_out(image.pixels[at], options))
    }
}

// Leaving a pixel out is the same as masking it, and bins do nothing else to contrast or the number
// of pairs. `other` leaves nothing out, and has any bins or none.
pub proof fn bins_only_change_uniformity(
  maps: Maps,
  image: Image,
  options: Options,
  by_hand: Maps,
  masked: Image,
  other: Options,
  x: Int,
  y: Int,
) {
  require maps.are_fresh(image, options), by_hand.are_fresh(masked, other)
  require is_masked_by_hand(masked, image, options), 0 <= x < image.width, 0 <= y < image.height
  require other == Options { ..options, bins: other.bins, outside: :nearer_bin }

  spec at = y * image.width + x

  claim maps.pairs[at] == by_hand.pairs[at]
  claim if float_of_is_exact() { identical(maps.contrast[at], by_hand.contrast[at]) }
  claim if other.bins == options.bins { identical(maps.uniformity[at], by_hand.uniformity[at]) }

  masking_leaves_out(image, options, masked, other, options.offsets.size, x, y)
  no_bins_change_nothing(first_pairs(masked, other, options.offsets.size, x, y), other)
  prove is_fresh_at(maps, image, options, x, y) and is_fresh_at(by_hand, masked, other, x, y)
}

// In a scan, a number that's past the last bin has a count of 0.
pub proof fn only_bins_are_counted(
  counts: PairCounts,
  pairs: [Pair],
  options: Options,
  first: u16,
  second: u16,
) {
  require counts.are_of(pairs, options)
  require options.bins is some(bins) and max(first, second) >= bins.first_levels.size

  claim counts.count(first, second) == 0

  numbers = binned(pairs, options)
  prove every pair in numbers { max(pair.0, pair.1) < max(first, second) }
}

// Haralick's table has each pair in both orders.
spec fn in_both_orders(pairs: [Pair]) -> [Pair] {
  last = pairs.last() else return []
  in_both_orders(pairs[..pairs.size - 1]) + [last] + [(last.1, last.0)]
}

// The symmetric measures are those of that table, which has twice the pairs and is never built.
pub proof fn symmetric_sums_are_haralicks(pairs: [Pair]) {
  require every pair in pairs { pair.0 <= pair.1 }

  spec both = in_both_orders(pairs)

  claim both.size == 2 * pairs.size
  claim every pair: Pair {
    both.count_of(pair) == pairs.count_of(pair) + pairs.count_of((pair.1, pair.0))
  }

  claim squared_differences(both) == 2 * squared_differences(pairs)
  claim squares(both) == 2 * (squares(pairs) + equal_level_squares(pairs))

  if pairs.last() is some(last) {
    (rest, swapped) = (pairs[..pairs.size - 1], (last.1, last.0))
    prove pairs == rest + [last]
    symmetric_sums_are_haralicks(rest)
    count_of_positive(rest, swapped)
    prove tally.squared_difference(swapped) == tally.squared_difference(last)
    tally.squares_after_adding(rest, last)
    tally.squares_after_adding(in_both_orders(rest), last)
    tally.squares_after_adding(in_both_orders(rest) + [last], swapped)
  }
}

// On one scale, a higher value is never darker and equal values have equal shades, whichever maps
// they're from.
pub proof fn pictures_keep_order(
  a: GrayPicture,
  a_maps: Maps,
  a_at: Int,
  b: GrayPicture,
  b_maps: Maps,
  b_at: Int,
  which: Measure,
) {
  require a.shows(a_maps, which), b.shows(b_maps, which), a.scale == b.scale
  require 0 <= a_at < a.shades.size, 0 <= b_at < b.shades.size
  require not a.is_marked[a_at], not b.is_marked[b_at]

  spec a_value = values_of(a_maps, which)[a_at]
  spec b_value = values_of(b_maps, which)[b_at]

  claim if a_value <= b_value { a.shades[a_at] <= b.shades[b_at] }
  claim if a_value == b_value { a.shades[a_at] == b.shades[b_at] }

  if a_value <= b_value { shades_keep_order(a.scale, a_value, b_value) }
}

// A window with under half the pairs of an unmarked one never affects a fitted scale. The two maps
// may differ in any way in the windows that have under half as many as the one at `full`.
pub proof fn sparse_windows_never_affect_a_fit(
  a: Maps,
  a_scale: Scale,
  b: Maps,
  b_scale: Scale,
  which: Measure,
  full: Int,
) {
  spec (a_values, b_values) = (values_of(a, which), values_of(b, which))
  spec size = a.pairs.size

  require is_fitted(a_scale, a, which), is_fitted(b_scale, b, which)
  require b.pairs.size == size, a_values.size == size, b_values.size == size
  require 0 <= full < size, not a_values[full].is_nan()
  require every at in 0..size {
    (a.pairs[at] == b.pairs[at] and identical(a_values[at], b_values[at]))
      or 2 * max(a.pairs[at], b.pairs[at]) < a.pairs[full]
  }

  claim a_scale == b_scale
}

// A picture's own scale is accepted, and gives the same picture again.
pub fn own_scale_repeats(first: GrayPicture, maps: Maps, which: Measure) -> Bool {
  proved require first.shows(maps, which)

  claim succeeds and result

  picture.draw(maps, which, first.scale) == first
}

// A picture of measured maps marks just the windows with no valid pairs.
pub proof fn pictures_mark_just_empty_windows(
  drawn: GrayPicture,
  maps: Maps,
  which: Measure,
  image: Image,
  options: Options,
  x: Int,
  y: Int,
) {
  require drawn.shows(maps, which), maps.are_fresh(image, options)
  require 0 <= x < image.width, 0 <= y < image.height
  require which is :uniformity or float_of_is_exact()

  spec at = y * image.width + x

  claim drawn.is_marked[at] == (fresh_pairs(image, options, x, y).size == 0)

  just_empty_windows_are_marked(maps, image, options, x, y)
}

// So `draw` never refuses the scale that it fits to measured maps.
pub proof fn measured_maps_can_be_fitted(
  maps: Maps,
  which: Measure,
  image: Image,
  options: Options,
) {
  require maps.are_fresh(image, options), which is :uniformity or float_of_is_exact()

  claim values_of(maps, which).all(is_measurable)

  prove every at in 0..image.pixels.size { is_measurable(values_of(maps, which)[at]) } by {
    (x, y) = (at % image.width, at / image.width)
    prove is_fresh_at(maps, image, options, x, y)
    measures_are_in_range(fresh_pairs(image, options, x, y), options.order)
    measures_are_in_range(binned(fresh_pairs(image, options, x, y), options), options.order)
  }
}
