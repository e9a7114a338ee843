fn with_offset(dx: Int, dy: Int) -> Options {
  Options { window_width: 5, window_height: 3, offsets: [Offset { dx, dy }] }
}

expect Options {}.check() succeeds

test "a window needs pixels, and pairs need an offset" {
  expect Options { window_width: each(0, -1) }.check() fails :empty_window
  expect Options { window_height: 0 }.check() fails :empty_window
  expect Options { offsets: [] }.check() fails :no_offsets
  expect with_offset(0, 0).check() fails :zero_offset
}

test "an offset may reach from one side of the window to the other, and no further" {
  expect with_offset(each(-4, 4), each(-2, 2)).check() succeeds
  expect with_offset(each(-5, 5, Int.min_value()), 0).check() fails :offset_outside_window(_)
  expect with_offset(0, each(-3, 3, Int.max_value())).check() fails :offset_outside_window(_)
}
