test "a scale that makes no sense is refused, with its reason" {
  (nan, infinity) = (F64.nan(), F64.infinity())
  expect Scale { low: 2.0, high: 1.0 }.check() fails :low_above_high
  expect Scale { low: -1.0, high: 1.0 }.check() fails :negative_end
  expect Scale { low: 0.0, high: infinity }.check() fails :infinite_end
  expect Scale { low: infinity, high: infinity }.check() fails :infinite_end
  expect Scale { low: nan, high: 1.0 }.check() fails :end_not_a_number
  expect Scale { low: 0.0, high: nan }.check() fails :end_not_a_number
}

test "low may equal high, and is then black" {
  end = each(0.0, -0.0, 50.0)
  scale = Scale { low: end, high: end }
  scale.check()
  expect scale.shade_of(end) == 0 and scale.shade_of(end.nextafter(99.0)) == 255
}

// The scale's ends and the value are fractions with one denominator, as a window's measures are.
test "every half goes up, though its float may fall short" (start: u16, step: u16, pairs: u8) {
  (unit, denominator) = (Int(step) + 1, F64(Int(pairs) + 1))
  scale = Scale { low: F64(start) / denominator, high: F64(start + 510 * unit) / denominator }
  for shade in 1..=255 {
    half = start + (2 * shade - 1) * unit
    expect scale.shade_of(F64(half) / denominator) == shade
    expect scale.shade_of(F64(half - 1) / denominator) == shade - 1
  }
}

expect Scale { low: 0.0, high: 1.0 }.shade_of(1.0 / 6.0) == 43
expect Scale { low: 1.0 / 6.0, high: 1.0 / 2.0 }.shade_of(2.0 / 9.0) == 43

// This is 126.5 less 1.2e-10, which is about as near as whole contrasts come to a half and miss it.
expect Scale { low: 0.0, high: 4_294_836_097.0 }.shade_of(2_130_575_554.0) == 126

test "the widest and the narrowest scales have their middles" {
  (largest, least) = (F64.max_value(), 0.0.nextafter(1.0))
  expect Scale { low: 0.0, high: largest }.shade_of(largest / 2.0) == 128
  expect Scale { low: 0.0, high: 2.0 * least }.shade_of(least) == 128
  expect Scale { low: 1.0, high: 1.0 + 2.0 * F64.epsilon() }.shade_of(1.0 + F64.epsilon()) == 128
}

test "a higher value is never darker, on any scale" (a: F64, b: F64, c: F64, d: F64) {
  if not [a, b, c, d].all(number => number.is_finite()) { return }
  [low, lower, higher, high] = [a, b, c, d].map(number => number.abs()).sorted_by(it => it) else {
    panic("there are four")
  }

  scale = Scale { low, high }
  expect scale.shade_of(lower) <= scale.shade_of(higher)
}
