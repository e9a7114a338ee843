// Turns a measure's values into shades of gray.

// The values that are black and white, in the measure's own units.
pub data Scale { low: F64, high: F64 }

pub type ScaleError = end_not_a_number | infinite_end | negative_end | low_above_high

pub ScaleError is Shown {
  fn text(self) -> Text {
    match self {
      :end_not_a_number => "an end of the scale isn't a number"
      :infinite_end => "an end of the scale is infinite"
      :negative_end => "an end of the scale is negative"
      :low_above_high => "the scale's low end is above its high end"
    }
  }
}

pub const black: u8 = 0
pub const white: u8 = 255

// The measures are fractions that were rounded to floats, so one that's halfway between two shades
// often comes out a little short, as 1/6 does on the scale 0 to 1. This is how far short it may be,
// in shades, and still go up. It's enough on any scale whose high is under 1,000 times its span.
const half_slack = 1e-10

internal fn Scale.check(self) {
  if @low.is_nan() or @high.is_nan() { fail ScaleError.end_not_a_number }
  if not (@low.is_finite() and @high.is_finite()) { fail ScaleError.infinite_end }
  if @low < 0.0 or @high < 0.0 { fail ScaleError.negative_end }
  if @low > @high { fail ScaleError.low_above_high }
}

internal fn Scale.shade_of(self, value: F64) -> u8 {
  if value <= @low { return black }
  if value >= @high { return white }

  // Dividing comes first, so that nothing overflows on the largest scales.
  share = (value - @low) / (@high - @low)
  u8((255.0 * share + (0.5 + half_slack)).to_int() else panic("a share is from 0 to 1"))
}
