import random
import ../tests/model { Scene, random_scene }

// A patch of a generated scene, whose first window is centered on (x, y).
pub data Sample { scene: Scene, window: Window, patch: Patch, x: Int, y: Int }

// Returns none if the scene is too small to have pairs.
pub fn sample_of(scene: Scene, seed: u32) -> Sample? {
  var rng = random.new(seed), patch = Patch.new()
  window = try Window.of(scene.image(), scene.options)
  (x, y) = (rng.below(1 + scene.width / 3), rng.below(1 + scene.height / 3))
  columns = Span { start: x, end: scene.width - rng.below(1 + scene.width / 3) }
  rows = Span { start: y, end: scene.height - rng.below(1 + scene.height / 3) }

  // A patch is used many times, and mustn't keep anything from before.
  patch.load(scene.image(), window, Span { start: 0, end: scene.width }, rows)
  patch.load(scene.image(), window, columns, rows)
  Sample { scene, window, patch, x, y }
}

test "each window of a patch has the valid pairs of the image's window" (seed: u32) {
  Sample { scene, window, patch, x, y } = sample_of(random_scene(seed, 9, 9), seed) else return
  for row in 0..patch.rows {
    for column in 0..patch.columns {
      var found = List<(u16, u16)>()
      for block in window.blocks {
        for down in 0..block.height {
          pairs = patch.pairs<16>(block.offset, column, row + down)
          for k in 0..block.width {
            if not pairs.is_masked[k] { found.push((pairs.firsts[k], pairs.seconds[k])) }
          }
        }
      }

      expect found.sorted() == scene.pairs_at(x + column, y + row).sorted()
    }
  }
}
