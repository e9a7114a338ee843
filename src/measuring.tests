import ./method { Method }
import ./single_snake { Plan }
import ./strip_window { StripWindow }
import ../tests/model { Scene, grainy_scene, random_scene }

fn expect_fresh_maps(scene: Scene, method: Method, band_rows: Int) {
  expect_fresh(scene, measure_in_bands(scene.image(), scene.options, method, band_rows))
}

fn expect_fresh(scene: Scene, maps: Maps) {
  expect maps.width == scene.width and maps.height == scene.height
  for y in 0..scene.height {
    for x in 0..scene.width { expect maps.at(x, y) == scene.texture_at(x, y) }
  }
}

test "a single window's maps are a fresh count's, wherever the bands begin" (seed: u32, cut: u8) {
  scene = random_scene(seed, 10, 14)
  expect_fresh_maps(
    scene,
    :one_window(Plan.new(Shape.of(scene.image()), scene.options)),
    1 + Int(cut) % 7,
  )
}

test "a single window's maps with bins are a fresh count's" (seed: u32, cut: u8) {
  scene = random_scene(seed, 10, 14).with_random_bins(seed)
  expect_fresh_maps(
    scene,
    :one_window(Plan.new(Shape.of(scene.image()), scene.options)),
    1 + Int(cut) % 7,
  )
}

test "the strips' maps are a fresh count's" (seed: u32, cut: u8, is_grainy: Bool) {
  scene = if is_grainy { grainy_scene(seed, 70, 10) } else { random_scene(seed, 70, 10) }
  window = StripWindow.of(Shape.of(scene.image()), scene.options) else return
  expect_fresh_maps(scene, :strips(window), 1 + Int(cut) % 11)
}

test "the strips' maps with bins are a fresh count's" (seed: u32, cut: u8, is_grainy: Bool) {
  plain = if is_grainy { grainy_scene(seed, 70, 10) } else { random_scene(seed, 70, 10) }
  scene = plain.with_random_bins(seed)
  window = StripWindow.of(Shape.of(scene.image()), scene.options) else return
  expect_fresh_maps(scene, :strips(window), 1 + Int(cut) % 11)
}

test "a turned image's maps are a fresh count's" (seed: u32, is_tall: Bool, has_bins: Bool) {
  plain = if is_tall { random_scene(seed, 8, 70) } else { random_scene(seed, 70, 8) }
  scene = if has_bins { plain.with_random_bins(seed) } else { plain }
  side_options = turning.turned_options(scene.options)
  method = Method.of(Shape.of(scene.image()).turned(), side_options)
  expect_fresh(
    scene,
    measure_turned(scene.image(), proof_only(scene.options), side_options, method),
  )
}
