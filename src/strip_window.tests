fn window_of(width: Int, height: Int, options: Options) -> StripWindow? {
  StripWindow.of(Shape { width, height }, options)
}

test "a window has a block of pairs for each offset that fits in the image" {
  offsets: List<Offset> = [Offset { dx: -1, dy: 2 }, Offset { dx: 0, dy: 3 }]
  window = window_of(9, 3, Options { window_width: 4, window_height: 99, offsets })
    else panic("it's small")
  expect (window.left, window.width, window.top, window.height) == (1, 4, 2, 5)
  expect window.blocks == [Block { offset: offsets[0], width: 3, height: 3 }]
  expect window.capacity == 9
}

test "a window's counts have to fit in a lane" {
  expect window_of(200, 200, Options { window_width: 218, window_height: 151 }) is not none
  expect window_of(200, 200, Options { window_width: 129, window_height: 256 }) is none
  expect window_of(200, 200, Options { window_width: Int.max_value(), window_height: 99 }) is none
}

test "an image that's too small for any pair has no window" {
  expect window_of(each(0, 1), 5, Options {}) is none
}
