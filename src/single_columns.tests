import random
import ./image { Image }
import ./options { Offset, Options }
import ./single_keys { key_of }

test "each column has the valid pairs of the last few rows" (seed: u32) {
  var rng = random.new(seed)
  rows = 5 * spare_slots
  kept_rows = rng.between(1, 20)
  masked_share = rng.float() / 2.0
  var pixels = List<u16>(), mask = List<Bool>()
  for _ in 0..4 * rows {
    pixels.push(u16(rng.below(65_536)))
    mask.push(rng.chance(masked_share))
  }

  image = Image.new(pixels, 4, rows, mask)
  var row = PairRow.new(3, Offset { dx: 1, dy: 0 }, :directed)
  var columns = KeyColumns.new(3, kept_rows)
  for y in 0..rows {
    if y >= kept_rows {
      row.read(image, Options {}, y - kept_rows)
      columns.drop_top_row(row)
    }

    row.read(image, Options {}, y)
    columns.add_bottom_row(row)
    for x in 0..3 {
      var expected = List<PairKey>(), sum = 0
      for kept in max(y + 1 - kept_rows, 0)..=y {
        at = 4 * kept + x
        if mask[at] or mask[at + 1] { continue }
        expected.push(key_of(pixels[at], pixels[at + 1]))
        sum += (Int(pixels[at]) - pixels[at + 1]).pow(2)
      }

      expect columns.keys_at(x) == expected and columns.squared_differences_at(x) == sum
    }
  }
}
