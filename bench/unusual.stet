// Times inputs that are unlike the usual batch, so that tuning for it doesn't slow them unnoticed.
import random
import texture { Image, Options }

// The pixels are even noise of `levels` levels, which are `spacing` apart.
table Case     | width: Int | height: Int | window: Int | levels: Int | spacing: Int | calls: Int {
  tiny         | 4          | 4           | 3           | 4           | 1            | 100_000
  thumbnail    | 32         | 32          | 7           | 12          | 1            | 2000
  small        | 200        | 200         | 31          | 4000        | 1            | 100
  tall         | 3          | 1_000_000   | 7           | 12          | 1            | 1
  wide         | 1_000_000  | 3           | 7           | 12          | 1            | 1
  flat         | 4096       | 4096        | 15          | 1           | 1            | 1
  middling     | 4096       | 4096        | 31          | 150         | 1            | 1
  posterized   | 4096       | 4096        | 15          | 8           | 257          | 1
  full_range   | 4096       | 4096        | 3           | 65_536      | 1            | 1
  large_window | 4096       | 4096        | 101         | 4000        | 1            | 1
  huge_window  | 1024       | 1024        | 301         | 12          | 1            | 1
}

fn main() {
  for case in Case.all {
    var rng = random.new(1), sum = 0.0
    pixels =
      List.filled_by(case.width * case.height, _ => u16(case.spacing * rng.below(case.levels)))
    image = Image.new(pixels, case.width, case.height)
    options = Options { window_width: case.window, window_height: case.window }

    start = Clock.monotonic()
    for _ in 0..case.calls {
      sum += texture.measure(image, options).uniformity[pixels.size / 2]
    }

    elapsed = Clock.monotonic() - start
    Console.print(
      "{case.name}: {case.calls.with_noun("call", "calls")} in {elapsed.ms()} ms, {sum}"
    )
  }
}
