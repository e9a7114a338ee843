// Turns a map into an eight-bit gray picture.
import ./image { Length }
import ./maps { Maps }
import ./scale { Scale, black, white }

// Which of the maps to draw. `smooth` is the value that it has where the image is flat.
pub table Measure | smooth: F64 {
  contrast        | 0.0
  uniformity      | 1.0
}

// Both lists have an item for every pixel, row by row from the top left.
pub data GrayPicture {
  width: Length,
  height: Length,
  shades: List<u8>,

  // True where the window has no valid pairs. The scale uses every shade, so none is left to say
  // that. Such a pixel is black or white, whichever is farther from a smooth window's shade.
  is_marked: List<Bool>,
  scale: Scale,
}

fn values_of(maps: Maps, measure: Measure) -> [F64] {
  match measure {
    :contrast => maps.contrast
    :uniformity => maps.uniformity
  }
}

// A measured window has both of these marks or neither, but a caller may have edited the maps.
fn is_empty_window(value: F64, pairs: u32) -> Bool { pairs == 0 or value.is_nan() }

// The scale is from the lowest value to the highest, or 0 to 0 if every window is empty.
fn fitted_scale(values: [F64], pairs: [u32]) -> Scale {
  require values.size == pairs.size

  var fitted: Scale? = none
  for at, value in values {
    if is_empty_window(value, pairs[at]) { continue }
    fitted = match fitted {
      some(so_far) => Scale { low: min(so_far.low, value), high: max(so_far.high, value) }
      none => Scale { low: value, high: value }
    }
  }

  fitted else Scale { low: 0.0, high: 0.0 }
}

pub fn draw(maps: Maps, measure: Measure, given: Scale?) -> GrayPicture {
  require maps.pairs.size == maps.width * maps.height
  require values_of(maps, measure).size == maps.pairs.size

  // A fitted scale is checked too, since maps that were edited may have any values.
  values = values_of(maps, measure)
  scale = given else fitted_scale(values, maps.pairs)
  scale.check()

  marked_shade = if scale.shade_of(measure.smooth) < 128 { white } else { black }
  is_marked = List.filled_by(values.size, at => is_empty_window(values[at], maps.pairs[at]))
  shades = List.filled_by(values.size, at => {
    if is_marked[at] { marked_shade } else { scale.shade_of(values[at]) }
  })

  GrayPicture { width: maps.width, height: maps.height, shades, is_marked, scale }
}
