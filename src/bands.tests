import ./options { Options }

fn suits(width: Int, height: Int, window_width: Int, window_height: Int) -> Bool {
  pixels = List.filled(width * height, u16(0))
  image = Image.new(pixels, width, height)
  Window.of(image, Options { window_width, window_height }) is some(window)
    and strips_suit(image, window)
}

test suits {
  300, 300, 7, 7     => true
  300, 300, 225, 127 => true
  300, 300, 97, 255  => true
  300, 300, 225, 128 => false
  300, 300, 200, 1   => false
  8, 8, 7, 7         => false
  4, 10_000, 7, 7    => false
}
