const six_pixels: List<u16> = [1, 2, 3, 4, 5, 6]

test "an image has to have all of its pixels" {
  expect Image.new(six_pixels, 3, 2).width == 3
  expect Image.new(six_pixels, 3, 3) fails :wrong_pixel_count
  expect Image.new(six_pixels, 5, 1) fails :wrong_pixel_count
  expect Image.new(six_pixels, -3, -2) fails :negative_size
}

test "a size whose product would wrap around is refused" {
  expect Image.new([], 1 << 32, 1 << 32) fails :wrong_pixel_count
}

test "a mask has to be as large as its image" {
  expect Image.new(six_pixels, 3, 2, mask: List.filled(6, false)) succeeds
  expect Image.new(six_pixels, 3, 2, mask: List.filled(each(0, 5, 7), false)) fails :wrong_mask_size
}
