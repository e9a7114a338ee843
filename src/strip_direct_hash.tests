import texture { Options }
import ./strip_samples { Sample, sample_of, whole_sample }
import ../tests/model { Scene, grainy_scene, terraced_scene }

fn expect_no_collisions(sample: Sample, hash: Hash, row: Int) {
  var owners = Map<u16, (u16, u16)>()
  for column in 0..min(sample.patch.columns, strip_width) {
    for (first, second) in sample.scene.pairs_at(sample.x + column, sample.y + row) {
      is_swapped = sample.window.order is :symmetric and first > second
      pair = if is_swapped { (second, first) } else { (first, second) }
      expect owners.get_or_insert(hash.slot_of(pair.0, pair.1), pair) == pair
    }
  }
}

test "no two pairs of a strip's windows share a slot" (seed: u32) {
  sample = sample_of(grainy_scene(seed, 36, 70), seed) else return
  :fine(hash) = survey(sample.patch, sample.window, 0) else return
  for row in 0..sample.patch.rows by 7 { expect_no_collisions(sample, hash, row) }
}

fn expect_perfect_hash(scene: Scene) {
  sample = whole_sample(scene)
  :fine(hash) = survey(sample.patch, sample.window, 0) else panic("the grain is fine")
  for row in 0..sample.patch.rows { expect_no_collisions(sample, hash, row) }
}

test "no two pairs share a slot where the levels drift down a tall window" (seed: u32) {
  expect_perfect_hash(terraced_scene(seed))
}

test "a window may span more levels than any one group of rows" {
  rise = each(-1, 1)
  pixels = List.filled_by(2 * 200, at => u16(1000 + rise * ((at / 2 + 49) / 50)))
  options = Options { window_height: 100, order: each(:symmetric, :directed) }
  expect_perfect_hash(Scene { width: 2, height: 200, pixels, mask: none, options })
}
