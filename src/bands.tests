import ./options { Offset }

fn suits(width: Int, height: Int, window_width: Int, window_height: Int) -> Bool {
  pixels = List.filled(width * height, u16(0))
  image = Image.new(pixels, width, height)
  Window.of(image, Options { window_width, window_height }) is some(window)
    and strips_suit(image, window)
}

test suits {
  300, 300, 7, 7     => true
  300, 300, 225, 127 => true
  300, 300, 97, 255  => true
  300, 300, 225, 128 => false
  300, 300, 200, 1   => false
  8, 8, 7, 7         => false
  4, 10_000, 7, 7    => false
}

test "strips take the square windows that the README says" {
  four = [(1, 0), (1, 1), (0, 1), (-1, 1)].map(((dx, dy)) => Offset { dx, dy })
  (offsets, longest) = each((copy four[..1], 127), (copy four, 63))
  pixels = List.filled(300 * 300, u16(0))
  image = Image.new(pixels, 300, 300)
  for side in 2..=longest + 1 {
    window = Window.of(image, Options { window_width: side, window_height: side, offsets })
    expect (window is some(fitted) and strips_suit(image, fitted)) == (side <= longest)
  }
}
