// Turns a measure's values into shades of gray.

// The values that are black and white, in the measure's own units.
pub data Scale { low: F64, high: F64 }

pub type ScaleError = end_not_a_number | infinite_end | negative_end | low_above_high

pub ScaleError is Shown {
  fn text(self) -> Text {
    match self {
      :end_not_a_number => "an end of the scale isn't a number"
      :infinite_end => "an end of the scale is infinite"
      :negative_end => "an end of the scale is negative"
      :low_above_high => "the scale's low end is above its high end"
    }
  }
}

pub const black: u8 = 0
pub const white: u8 = 255

// The measures are fractions that were rounded to floats, so one that's halfway between two shades
// often comes out a little short, as 1/6 does on the scale 0 to 1. This is how far short it may be,
// in shades, and still go up. It's enough on any scale whose high is under 1,000 times its span.
const half_slack = 1e-10

pub spec fn Scale.is_valid(self) -> Bool { 0.0 <= @low <= @high and @high.is_finite() }

internal fn Scale.check(self) {
  claim succeeds == @is_valid()

  // The reason that's given for a refusal is true.
  claim if fails :end_not_a_number { @low.is_nan() or @high.is_nan() }
  claim if fails :infinite_end {
    @low.abs() == F64.infinity() or @high.abs() == F64.infinity()
  }

  claim if fails :negative_end { @low < 0.0 or @high < 0.0 }
  claim if fails :low_above_high { @low > @high }

  if @low.is_nan() or @high.is_nan() { fail ScaleError.end_not_a_number }
  if not (@low.is_finite() and @high.is_finite()) { fail ScaleError.infinite_end }
  if @low < 0.0 or @high < 0.0 { fail ScaleError.negative_end }
  if @low > @high { fail ScaleError.low_above_high }
}

internal fn Scale.shade_of(self, value: F64) -> u8 {
  if value <= @low { return black }
  if value >= @high { return white }

  // Dividing comes first, so that nothing overflows on the largest scales.
  share = (value - @low) / (@high - @low)
  u8((255.0 * share + (0.5 + half_slack)).to_int() else panic("a share is from 0 to 1"))
}

// The ends are black and white, and a value between them gets the shade that's nearest its share.
pub proof fn shades_follow_the_scale(scale: Scale, value: F64) {
  require scale.is_valid()

  spec shade = scale.shade_of(value)

  claim if value <= scale.low { shade == 0 }
  claim if value > scale.low and value >= scale.high { shade == 255 }
  claim if scale.low < value < scale.high {
    spec unrounded = 255.0 * ((value - scale.low) / (scale.high - scale.low))
    -0.5 < F64(shade) - unrounded <= 0.500_000_000_2
  }
}

// A higher value is never darker, and equal values have equal shades.
pub proof fn shades_keep_order(scale: Scale, lower: F64, higher: F64) {
  require scale.is_valid(), lower <= higher

  claim scale.shade_of(lower) <= scale.shade_of(higher)
  claim if lower == higher { scale.shade_of(lower) == scale.shade_of(higher) }

  // Each step of the formula rounds, but rounding never swaps two numbers.
  if scale.low < lower and higher < scale.high {
    span = scale.high - scale.low
    prove 0.0 < lower - scale.low <= higher - scale.low <= span
    prove span.is_finite()
    (a, b) = ((lower - scale.low) / span, (higher - scale.low) / span)
    prove 0.0 <= a <= b <= 1.0
    (x, y) = (255.0 * a + (0.5 + half_slack), 255.0 * b + (0.5 + half_slack))
    prove 0.0 <= x <= y < 256.0
    prove x.to_int() is some(i) and y.to_int() is some(j) and i <= j
  }
}
