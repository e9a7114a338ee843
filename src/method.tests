import random
import ./options { Offset }

fn strips_are_chosen(width: Int, height: Int, window_width: Int, window_height: Int) -> Bool {
  shape = Shape { width, height }
  StripWindow.of(shape, Options { window_width, window_height }) is some(window)
    and strips_suit(shape, window)
}

test strips_are_chosen {
  300, 300, 7, 7     => true
  300, 300, 225, 127 => true
  300, 300, 97, 255  => true
  300, 300, 225, 128 => false
  300, 300, 200, 1   => false
  8, 8, 7, 7         => false
  4, 10_000, 7, 7    => false
}

// The four directions, at distances from 1 up.
fn directions(count: Int) -> List<Offset> {
  List.filled_by(count, at => {
    (dx, dy) = [(1, 0), (1, 1), (0, 1), (-1, 1)][at % 4]
    Offset { dx: dx * (1 + at / 4), dy: dy * (1 + at / 4) }
  })
}

test "strips take the square windows that the README says" {
  (count, longest) = each((1, 127), (4, 63), (8, 34), (12, 31), (16, 31), (20, 21), (24, 14))
  offsets = directions(count)
  shape = Shape { width: 300, height: 300 }
  for side in 1 + count.ceil_div(4)..=longest + 1 {
    window = StripWindow.of(shape, Options { window_width: side, window_height: side, offsets })
    expect (window is some(fitted) and strips_suit(shape, fitted)) == (side <= longest)
  }
}

// This is written from the words under "Is my window on the quick side?".
fn passes_the_readmes_check(options: Options) -> Bool {
  numbers = options.offsets.map(offset => options.window_width - offset.dx.abs() + 31)
  last = numbers[numbers.size - 1]
  rounded = numbers.sum() - last + last.round_up(32)
  max(options.window_width, options.window_height) <= 256
    and numbers.sum() <= 1023
    and match options.window_height {
      1..=15 => true
      16..=31 => rounded <= 1024
      32..=63 => rounded <= 512
      64..=127 => rounded <= 256
      128..=255 => rounded <= 128
      else => rounded <= 64
    }
}

test "strips can take just the windows that pass the README's check" (seed: u32) {
  var rng = random.new(seed)
  shape = Shape { width: 300, height: 300 }
  for _ in 0..20 {
    // Half of the heights are at or beside a step in the table.
    power = 16 << rng.below(5)
    window_height = if rng.chance(0.5) { power + rng.between(-1, 1) } else { rng.between(2, power) }
    var options = Options {
      window_width: rng.between(2, [20, 70, 260][rng.below(3)]),
      window_height,
      offsets: [],
    }

    for _ in 0..33 {
      reach = rng.below(options.window_width)
      options.offsets.push(Offset {
        dx: rng.between(-reach, reach),
        dy: rng.between(1, window_height - 1),
      })

      can_take = StripWindow.of(shape, options) is some(window) and strip_chained_table.fits(window)
      expect can_take == passes_the_readmes_check(options)
    }
  }
}

fn image_is_turned(width: Int, height: Int, window_width: Int, window_height: Int) -> Bool {
  choose(Shape { width, height }, Options { window_width, window_height }) is :turned(_, _)
}

test image_is_turned {
  500, 500, 7, 301    => true
  500, 500, 7, 9999   => true
  500, 500, 600, 999  => true
  500, 500, 250, 64   => true
  5000, 150, 63, 255  => true
  500, 500, 200, 3    => false
  3, 5000, 7, 7       => false
  500, 500, 301, 7    => false
  500, 500, 7, 7      => false
  500, 500, 7, 255    => false
  500, 500, 301, 301  => false
  500, 500, 999, 9999 => false
  100, 5000, 199, 401 => false
  4, 4, 3, 7          => false
  0, 500, 7, 301      => false
}

fn rows_per_start_of(window_width: Int, window_height: Int) -> Int {
  rows_per_start(
    Plan.new(Shape { width: 101, height: 200 }, Options { window_width, window_height })
  )
}

test rows_per_start_of {
  7, 7       => 0
  101, 200   => 0
  9999, 7    => 3
  9999, 9999 => 100
}
