test "a key gives back its levels" (first: u16, second: u16) {
  expect levels_of(key_of(first, second)) == (first, second)
  expect has_equal_levels(key_of(first, second)) == (first == second)
}

test "an unordered key gives back the lower level first" {
  expect levels_of(unordered_key_of(65_535, 0)) == (0, 65_535)
  expect levels_of(unordered_key_of(0, 65_535)) == (0, 65_535)
}

// Random keys would fill about 994 of the 16,384 places.
test "the pairs of a ramp spread over a table" {
  step = each(1, 2, 3, 16, 17, 55, 63)
  rise = each(0, 1, step)
  places = List.filled_by(1024, i => key_of(u16(i * step), u16(i * step + rise)) >> 18)
  expect Set.of(places).size >= 950
}
