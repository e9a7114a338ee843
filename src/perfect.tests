import ../tests/model { grainy_scene }
import ../tests/samples { sample_of }

test "no two pairs of a strip's windows share a slot" (seed: u32) {
  sample = sample_of(grainy_scene(seed, 36, 70), seed) else return
  :fine(hash) = survey(sample.patch, sample.window, 0) else return
  for row in 0..sample.patch.rows by 7 {
    var owners = Map<u16, (u16, u16)>()
    for column in 0..min(sample.patch.columns, strip_width) {
      for (first, second) in sample.scene.pairs_at(sample.x + column, sample.y + row) {
        is_swapped = sample.window.order is :symmetric and first > second
        pair = if is_swapped { (second, first) } else { (first, second) }
        expect owners.get_or_insert(hash.slot_of(pair.0, pair.1), pair) == pair
      }
    }
  }
}
