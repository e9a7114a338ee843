import ./patch { max_columns }
import ../tests/model { grainy_scene }
import ../tests/samples { sample_of }

test "a strip's matches are a fresh count's, and it leaves every slot free" (
  seed: u32,
  is_upward: Bool,
) {
  sample = sample_of(grainy_scene(seed, 24, 40), seed) else return
  hash = perfect_hash(sample.patch, sample.window, 0) else return
  var table = DirectTable.new(sample.window)
  var out = List.filled(max_columns * sample.patch.rows, i32(-1))
  table.slide(sample.patch, Strip.new(sample.patch, sample.window, 0, is_upward), hash, edit out)
  for row in 0..sample.patch.rows {
    for x in 0..min(sample.patch.columns, lanes) {
      expect out[row * max_columns + x] == sample.matches_at(x, row)
    }
  }

  expect table.counts[..hash.slots * lanes].all(count => count == 0)
}
