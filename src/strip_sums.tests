import ./strip_samples { sample_of }
import ../tests/model { random_scene }

test "the running sums give a fresh count's measures, from its matches" (seed: u32) {
  sample = sample_of(random_scene(seed, 40, 6), seed) else return
  size = sample.patch.columns
  var sums = RowSums.new(sample.window), pairs = List.filled(size, u32(9))
  var contrast = List.filled(size, 9.0), uniformity = List.filled(size, 9.0)
  for row in 0..sample.patch.rows {
    matches = List.filled_by(size, column => sample.matches_at(column, row))
    sums.move_to(sample.patch, sample.window, row)
    sums.measure(sums, sample.window.order, matches, edit contrast, edit uniformity, edit pairs)
    for x in 0..size {
      match sample.scene.texture_at(sample.x + x, sample.y + row) {
        some(fresh) => {
          expect contrast[x] == fresh.contrast and uniformity[x] == fresh.uniformity
          expect pairs[x] == fresh.pairs
        }
        none => expect pairs[x] == 0 and contrast[x].is_nan() and uniformity[x].is_nan()
      }
    }
  }
}
