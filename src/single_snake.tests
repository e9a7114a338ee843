fn is_refused_for_too_many_pairs(
  width: Int,
  height: Int,
  window_side: Int,
  offset_count: Int,
) -> Bool {
  offsets = List.filled(offset_count, Offset { dx: -1, dy: 0 })
  options = Options { window_width: window_side, window_height: window_side + 1, offsets }
  _ = Plan.new(Shape { width, height }, options) catch TooManyPairs {} { return true }
  false
}

// A window of 257 by 256 pixels has 2^16 pairs for each offset.
test is_refused_for_too_many_pairs {
  257, 256, 9999, 1 << 14       => false
  257, 256, 9999, (1 << 14) + 1 => true
  300, 256, 257, 1 << 14        => false
  300, 257, 257, 1 << 14        => true
}
