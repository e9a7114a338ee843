// Turns whole numbers and their fractions into floats.

// A float holds every whole number up to this exactly.
pub const max_exact = 1 << 53

// Returns the float that's nearest to a fraction, with ties going to the even one. For larger
// numbers than `max_exact`, that's only tested.
pub fn nearest_float(above: Int, below: Int) -> F64 {
  require above >= 0, below > 0

  claim 0.0 <= result < F64.infinity()
  claim if max(above, below) <= max_exact { identical(result, F64(above) / F64(below)) }

  if max(above, below) <= max_exact { return F64(above) / F64(below) }

  // The quotient gets 62 or 63 bits, of which a float keeps 53. Its last bit is set if anything
  // remains, so that what's just past a tie isn't taken for one. Only its conversion rounds.
  shift = 62 + below.bit_width() - above.bit_width()
  scaled = i128(above) << shift
  quotient = Int(scaled / below)
  F64(quotient | Int(i128(quotient) * below != scaled)).ldexp(-shift)
}

// Converts a number below 2^52, in a way that AVX2 has instructions for.
pub inline fn float_of(whole: u64) -> F64 {
  F64.from_bits(whole | 0x4330_0000_0000_0000) - 4_503_599_627_370_496.0
}

// The prover can't follow a float that's built from its bits. So this is only tested, and the
// claims about the map of contrast have it as a condition.
pub spec fn float_of_is_exact() -> Bool {
  opaque

  every whole: u64 { whole >= 1 << 52 or identical(float_of(whole), F64(whole)) }
}
