// Converts large whole numbers to floats in vectors.

// Converts a number below 2^52, in a way that AVX2 has instructions for.
pub inline fn float_of(whole: u64) -> F64 {
  F64.from_bits(whole | 0x4330_0000_0000_0000) - 4_503_599_627_370_496.0
}

// The prover can't follow a float that's built from its bits. So this is only tested, and the
// claims about the map of contrast have it as a condition.
pub spec fn float_of_is_exact() -> Bool {
  opaque

  every whole: u64 { whole >= 1 << 52 or identical(float_of(whole), F64(whole)) }
}
