import ./shape { Span }

test "a window is centered, and is cut off at the image's ends" {
  axis = Axis.new(10, 5, 0)
  expect axis.span(0) == Span { start: 0, end: 3 }
  expect axis.span(4) == Span { start: 2, end: 7 }
  expect axis.span(9) == Span { start: 7, end: 10 }
}

test "an even window has its extra pixel after the center" {
  expect Axis.new(10, 4, 0).span(4) == Span { start: 3, end: 7 }
}

test "a window at the border may be too short for any pair" {
  axis = Axis.new(10, 5, 4)
  expect axis.span(1) == Span { start: 0, end: 0 }
  expect axis.entering(1, 2) == 0 and axis.leaving(1, 2) is none
  expect axis.entering(3, 2) == 0 and axis.leaving(3, 2) == 1
}

test "the largest window holds the whole image" {
  axis = Axis.new(10, Int.max_value(), 1)
  expect axis.span(each(0, 9)) == Span { start: 0, end: 9 }
  expect axis.longest_span() == 9
}
