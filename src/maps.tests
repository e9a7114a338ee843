import ../tests/model { Scene, grainy_scene, random_scene }

fn expect_fresh_maps(scene: Scene, method: Method, band_rows: Int) {
  maps = measure_in_bands(scene.image(), scene.options, method, band_rows)
  for y in 0..scene.height {
    for x in 0..scene.width { expect maps.at(x, y) == scene.texture_at(x, y) }
  }
}

test "the maps are those of a fresh count, wherever the bands begin" (seed: u32, cut: u8) {
  scene = random_scene(seed, 10, 14)
  expect_fresh_maps(scene, :one_window(Plan.new(scene.image(), scene.options)), 1 + Int(cut) % 7)
}

test "so are those with bins" (seed: u32, cut: u8) {
  scene = random_scene(seed, 10, 14).with_random_bins(seed)
  expect_fresh_maps(scene, :one_window(Plan.new(scene.image(), scene.options)), 1 + Int(cut) % 7)
}

test "so are the maps that strips make" (seed: u32, cut: u8, is_grainy: Bool) {
  scene = if is_grainy { grainy_scene(seed, 70, 10) } else { random_scene(seed, 70, 10) }
  window = Window.of(scene.image(), scene.options) else return
  expect_fresh_maps(scene, :strips(window), 1 + Int(cut) % 11)
}

test "and those that strips make with bins" (seed: u32, cut: u8, is_grainy: Bool) {
  plain = if is_grainy { grainy_scene(seed, 70, 10) } else { random_scene(seed, 70, 10) }
  scene = plain.with_random_bins(seed)
  window = Window.of(scene.image(), scene.options) else return
  expect_fresh_maps(scene, :strips(window), 1 + Int(cut) % 11)
}
