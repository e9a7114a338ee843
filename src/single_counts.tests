test "symmetric pairs are measured as a table that has both of their orders" {
  var counts = PairCounts.new(4, :symmetric)
  counts.add_edge([unordered_key_of(3, 5), unordered_key_of(5, 3)], 8)
  counts.add_edge([unordered_key_of(7, 7), unordered_key_of(0, 2)], 4)
  expect counts.count(3, 5) == 2 and counts.count(5, 3) == 2 and counts.count(7, 7) == 1

  // The cells are 2, 2, 2, 1 and 1.
  expect counts.texture() == Texture { contrast: 3.0, uniformity: 14.0 / 64.0, pairs: 4 }
}

test "directed pairs keep their order" {
  var counts = PairCounts.new(4, :directed), listed = List<(u16, u16, Int)>()
  counts.add_edge([key_of(3, 5), key_of(3, 5), key_of(5, 3), key_of(7, 7)], 12)
  counts.each((first, second, count) => listed.push((first, second, count)))
  expect listed.sorted() == [(3, 5, 2), (5, 3, 1), (7, 7, 1)]
  expect counts.texture() == Texture { contrast: 3.0, uniformity: 6.0 / 16.0, pairs: 4 }
}

test "a window whose last pair has left has no texture" {
  var counts = PairCounts.new(1, :directed)
  counts.add_edge([key_of(1, 4)], 9)
  counts.remove_edge([key_of(1, 4)], 9)
  expect counts.texture() is none and counts.count(1, 4) == 0
}
