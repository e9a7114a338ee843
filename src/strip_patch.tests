import ./strip_samples { Sample, sample_of }
import ../tests/model { random_scene }

test "each window of a patch has the valid pairs of the image's window" (seed: u32) {
  Sample { scene, window, patch, x, y } = sample_of(random_scene(seed, 9, 9), seed) else return
  for row in 0..patch.rows {
    for column in 0..patch.columns {
      var found = List<(u16, u16)>()
      for block in window.blocks {
        for down in 0..block.height {
          pairs = patch.grid(block.offset).pairs<16>((row + down) * patch.stride + column)
          for k in 0..block.width {
            if not pairs.is_masked[k] { found.push((pairs.firsts[k], pairs.seconds[k])) }
          }
        }
      }

      expect found.sorted() == scene.pairs_at(x + column, y + row).sorted()
    }
  }
}
