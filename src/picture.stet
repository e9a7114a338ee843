// Turns a map into an eight-bit gray picture.
import ./image { Length }
import ./maps { Maps }
import ./picture_scale { Scale, black, white }

// Which of the maps to draw. `smooth` is the value that it has where the image is flat.
pub table Measure | smooth: F64 {
  contrast        | 0.0
  uniformity      | 1.0
}

// Both lists have an item for every pixel, row by row from the top left.
pub data GrayPicture {
  width: Length,
  height: Length,
  shades: List<u8>,

  // True where the window has no valid pairs. The scale uses every shade, so none is left to say
  // that. Such a pixel is black or white, whichever is farther from a smooth window's shade.
  is_marked: List<Bool>,
  scale: Scale,
}

pub fn values_of(maps: Maps, measure: Measure) -> [F64] {
  claim if measure is :contrast { identical(result, maps.contrast) }
  claim if measure is :uniformity { identical(result, maps.uniformity) }

  match measure {
    :contrast => maps.contrast
    :uniformity => maps.uniformity
  }
}

// A measured window has both of these marks or neither, but a caller may have edited the maps.
fn is_empty_window(value: F64, pairs: u32) -> Bool { pairs == 0 or value.is_nan() }

spec fn has_value(values: [F64], pairs: [u32], at: Int) -> Bool {
  0 <= at < min(values.size, pairs.size) and pairs[at] > 0 and not values[at].is_nan()
}

// Whether a window is unmarked, and has at least half as many pairs as any other that is.
spec fn counts_in_a_fit(values: [F64], pairs: [u32], at: Int) -> Bool {
  has_value(values, pairs, at) and every other in 0..pairs.size {
    if has_value(values, pairs, other) { 2 * pairs[at] >= pairs[other] }
  }
}

// Whether a scale is from the lowest to the highest value of the windows that count, among the
// first `count`. It's 0 to 0 if none does.
spec fn spans(scale: Scale, values: [F64], pairs: [u32], count: Int) -> Bool {
  if every at in 0..count { not counts_in_a_fit(values, pairs, at) } {
    return scale.low == 0.0 and scale.high == 0.0
  }

  (any at in 0..count {
    counts_in_a_fit(values, pairs, at) and values[at] == scale.low
  })
    and (any at in 0..count {
      counts_in_a_fit(values, pairs, at) and values[at] == scale.high
    })
    and every at in 0..count {
      if counts_in_a_fit(values, pairs, at) { scale.low <= values[at] <= scale.high }
    }
}

// Whether a scale is the one that's fitted to a map.
pub spec fn is_fitted(scale: Scale, maps: Maps, measure: Measure) -> Bool {
  spans(scale, values_of(maps, measure), maps.pairs, maps.pairs.size)
}

// Whether a value is one that a window could be measured to have. NaN is that of an empty one.
pub spec fn is_measurable(value: F64) -> Bool { value.is_nan() or 0.0 <= value < F64.infinity() }

// Whether a picture is that of a map, on the picture's own scale.
pub spec fn GrayPicture.shows(self, maps: Maps, measure: Measure) -> Bool {
  values = values_of(maps, measure)
  @scale.is_valid()
    and (@width, @height) == (maps.width, maps.height)
    and values.size == @width * @height
    and maps.pairs.size == values.size
    and @shades.size == values.size
    and @is_marked.size == values.size
    and every at in 0..values.size {
      if maps.pairs[at] == 0 or values[at].is_nan() {
        @is_marked[at]
          and @shades[at] == if @scale.shade_of(measure.smooth) < 128 { 255 } else { 0 }
      } else {
        not @is_marked[at] and @shades[at] == @scale.shade_of(values[at])
      }
    }
}

// Even in the shades alone, a marked window is far from a smooth one.
pub proof fn marks_are_unlike_smooth(picture: GrayPicture, maps: Maps, measure: Measure, at: Int) {
  require picture.shows(maps, measure), 0 <= at < picture.shades.size, picture.is_marked[at]

  spec smooth = picture.scale.shade_of(if measure is :contrast { 0.0 } else { 1.0 })

  claim picture.shades[at] >= smooth + 128 or picture.shades[at] <= smooth - 128
}

// Returns the most pairs that an unmarked window has, or 0 if all are marked.
fn most_pairs(values: [F64], pairs: [u32]) -> u32 {
  require values.size == pairs.size

  claim every at in 0..pairs.size { not has_value(values, pairs, at) or pairs[at] <= result }
  claim result == 0
    or any at in 0..pairs.size { has_value(values, pairs, at) and pairs[at] == result }

  var most: u32 = 0
  for at, count in pairs {
    if count > most and not is_empty_window(values[at], count) { most = count }
  }

  most
}

// A window with few pairs, as beside a mask, can have an extreme value by chance. It would squeeze
// all the others into a few shades, so it's left out.
fn fitted_scale(values: [F64], pairs: [u32]) -> Scale {
  require values.size == pairs.size

  claim spans(result, values, pairs, values.size)

  most = most_pairs(values, pairs)
  var fitted: Scale? = none
  for at, value in values {
    invariant (fitted is none) == every past in 0..at { not counts_in_a_fit(values, pairs, past) }

    // The scale so far is that of the values that have gone by.
    invariant if fitted is some(so_far) { spans(so_far, values, pairs, at) }

    if is_empty_window(value, pairs[at]) or 2 * Int(pairs[at]) < most { continue }
    fitted = match fitted {
      some(so_far) => Scale { low: min(so_far.low, value), high: max(so_far.high, value) }
      none => Scale { low: value, high: value }
    }
  }

  fitted else Scale { low: 0.0, high: 0.0 }
}

pub fn draw(maps: Maps, measure: Measure, given: Scale?) -> GrayPicture {
  require maps.pairs.size == maps.width * maps.height
  require values_of(maps, measure).size == maps.pairs.size

  // A fitted scale is checked too, since maps that were edited may have any values.
  values = values_of(maps, measure)
  scale = given else fitted_scale(values, maps.pairs)
  scale.check()

  marked_shade = if scale.shade_of(measure.smooth) < 128 { white } else { black }
  is_marked = List.filled_by(values.size, at => is_empty_window(values[at], maps.pairs[at]))
  shades = List.filled_by(values.size, at => {
    if is_marked[at] { marked_shade } else { scale.shade_of(values[at]) }
  })

  GrayPicture { width: maps.width, height: maps.height, shades, is_marked, scale }
}
