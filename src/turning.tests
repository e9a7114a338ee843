test "turning lists the items column by column, whether or not the tiles fit" {
  (width, height) = (each(0, 1, 31, 32, 70), each(0, 1, 32, 33, 65))
  items = List.filled_by(width * height, at => (at % width, at / width))
  expect turned(items, width, height, (0, 0)) == items.sorted()
}
