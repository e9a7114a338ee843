// Patches of generated scenes, for the tests of the code that reads a patch.
import random
import ./shape { Shape, Span }
import ./strip_patch { Patch }
import ./strip_window { StripWindow }
import ../tests/model { Scene }

// A patch of a generated scene, whose first window is centered on (x, y).
pub data Sample { scene: Scene, window: StripWindow, patch: Patch, x: Int, y: Int }

// Returns none if the scene is too small to have pairs.
pub fn sample_of(scene: Scene, seed: u32) -> Sample? {
  var rng = random.new(seed), patch = Patch.new()
  window = try StripWindow.of(Shape.of(scene.image()), scene.options)
  (x, y) = (rng.below(1 + scene.width / 3), rng.below(1 + scene.height / 3))
  columns = Span { start: x, end: scene.width - rng.below(1 + scene.width / 3) }
  rows = Span { start: y, end: scene.height - rng.below(1 + scene.height / 3) }

  // A patch is used many times, and mustn't keep anything from before.
  patch.load(scene.image(), window, Span { start: 0, end: scene.width }, rows)
  patch.load(scene.image(), window, columns, rows)
  Sample { scene, window, patch, x, y }
}

pub fn whole_sample(scene: Scene) -> Sample {
  var patch = Patch.new()
  window = StripWindow.of(Shape.of(scene.image()), scene.options)
    else panic("the scene has a small window")
  (columns, rows) = (Span { start: 0, end: scene.width }, Span { start: 0, end: scene.height })
  patch.load(scene.image(), window, columns, rows)
  Sample { scene, window, patch, x: 0, y: 0 }
}

// Counts afresh the ways to choose two pairs with the same levels from one of the patch's windows.
// In symmetric order, those of equal levels count twice.
pub fn Sample.matches_at(self, column: Int, row: Int) -> u32 {
  is_symmetric = @scene.options.order is :symmetric
  var counts = Map<(u16, u16), Int>(), matches = 0
  for (first, second) in @scene.pairs_at(@x + column, @y + row) {
    levels = if is_symmetric and first > second { (second, first) } else { (first, second) }
    matches += (counts.get(levels) else 0) * if is_symmetric and first == second { 2 } else { 1 }
    counts.increment(levels)
  }

  u32(matches)
}
