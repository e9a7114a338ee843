fn expect_exact(whole: u64) { expect float_of(whole).bits() == F64(whole).bits() }

test "a number is converted exactly" (bits: u64) { expect_exact(bits >> 12) }

test "so are those around each power of two" {
  power = u64(1) << each(0..52)
  for whole in [power - 1, power, power + 1, 2 * power - 1] { expect_exact(whole) }
}
