import ./single_keys { levels_of }

const levels: List<u16> = [10, 20, 65_535, 0, 21, 22]  // Two rows of three.

fn first_row(offset: Offset, order: Order, mask: [Bool]? = none) -> PairRow {
  var row = PairRow.new(3 - offset.dx.abs(), offset, order)
  row.read(Image.new(levels, 3, 2, mask), Options {}, 0)
  row
}

fn directed_pairs(dx: Int, dy: Int) -> List<(u16, u16)> {
  first_row(Offset { dx, dy }, :directed).keys.map(key => levels_of(key))
}

test directed_pairs {
  1, 0  => [(10, 20), (20, 65_535)]
  -1, 0 => [(20, 10), (65_535, 20)]
  0, -1 => [(0, 10), (21, 20), (22, 65_535)]
  -1, 1 => [(20, 0), (65_535, 21)]
  2, -1 => [(0, 65_535)]
  3, 0  => []
}

test "symmetric pairs have the lower level first" {
  row = first_row(Offset { dx: 0, dy: 1 }, :symmetric)
  expect row.keys.map(key => levels_of(key)) == [(0, 10), (20, 21), (22, 65_535)]
  expect row.squared_differences == [100, 1, 65_513 * 65_513]
}

test "a pair is masked if either of its pixels is" {
  mask: List<Bool> = [true, false, false, false, false, true]
  expect first_row(Offset { dx: 0, dy: 1 }, :symmetric, mask).is_masked == [true, false, true]
}
