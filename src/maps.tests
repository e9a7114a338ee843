import ../tests/model { random_scene }

test "the maps are those of a fresh count, wherever the bands begin" (seed: u32, cut: u8) {
  scene = random_scene(seed, 10, 14)
  image = scene.image()
  maps = measure_in_bands(image, Plan.new(image, scene.options), 1 + Int(cut) % 7)
  for y in 0..scene.height {
    for x in 0..scene.width { expect maps.at(x, y) == scene.texture_at(x, y) }
  }
}
