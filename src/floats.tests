import big
import random

fn expect_exact(whole: u64) { expect float_of(whole).bits() == F64(whole).bits() }

test "a number is converted exactly" (bits: u64) { expect_exact(bits >> 12) }

test "the numbers around each power of two are converted exactly" {
  power = u64(1) << each(0..52)
  for whole in [power - 1, power, power + 1, 2 * power - 1] { expect_exact(whole) }
}

fn expect_nearest(above: Int, below: Int) {
  expect nearest_float(above, below)
    == big.Integer.from_int(above).divide_to_float(big.Integer.from_int(below))
}

test "a fraction gets the nearest float, whatever the sizes of its parts" (seed: u32) {
  var rng = random.new(seed)
  for _ in 0..200 {
    parts = List.filled_by(2, _ => rng.below(Int.max_value()) >> rng.below([12, 63][rng.below(2)]))
    expect_nearest(parts[0], parts[1] + 1)
  }
}

test "the fractions of numbers around each power of two get the nearest float" {
  var ends: List<Int> = [Int.max_value()]
  for power in 0..63 {
    ends.extend([(1 << power) - 1, 1 << power, (1 << power) + 1])
  }

  for above in ends {
    for below in ends.filter(end => end > 0) { expect_nearest(above, below) }
  }
}

// Floats are 2 apart from 2^53 on.
test "a tie goes to the even float" {
  below = each(1, 3, 1000)
  expect nearest_float((max_exact + 1) * below, below) == F64(max_exact)
  expect nearest_float((max_exact + 3) * below, below) == F64(max_exact + 4)
}

test "a fraction that's as close to a tie as can be goes the nearer way" (seed: u32) {
  var rng = random.new(seed)
  (below, power) = (2 * rng.below(1 << 40) + 1, i128(1) << 53)

  // A tie from 1 to 2 is an odd number over 2^53. Halving a remainder 53 times, modulo `below`,
  // finds the fraction that's only 1 / (below * 2^53) from such a number.
  for step in [1, below - 1] {
    var above = step
    for _ in 0..53 { above = (above + below * (above % 2)) / 2 }
    expect (i128(above) * power - step) % below == 0
    expect_nearest((below + above) << 20, below << 20)
  }
}

test "equal fractions get the same float, and a higher one never gets a lower" (seed: u32) {
  var rng = random.new(seed)
  (above, below) = (rng.below(1 << 32), 1 + rng.below(1 << rng.below(32)))
  for _ in 0..50 {
    times = 1 + rng.below(1 << rng.below(31))
    same = nearest_float(above * times, below * times)
    expect same == F64(above) / F64(below)
    expect nearest_float(above * times + 1, below * times) >= same
    expect nearest_float(above * times, below * times + 1) <= same
  }
}
