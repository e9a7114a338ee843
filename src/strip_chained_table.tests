import random
import texture { Offset, Options }
import ./strip_patch { max_columns }
import ./strip_samples { Sample, sample_of }
import ../tests/model { Scene, random_scene }

fn expect_fresh_matches(edit table: ChainedTable, sample: Sample, is_upward: Bool) {
  var out = List.filled(max_columns * sample.patch.rows, u32(9999))
  for x in 0..sample.patch.columns by lanes {
    strip = Strip.new(sample.patch, sample.window, x, is_upward)
    table.slide(sample.patch, strip, edit out)
  }

  for row in 0..sample.patch.rows {
    for x in 0..sample.patch.columns {
      expect out[row * max_columns + x] == sample.matches_at(x, row)
    }
  }
}

test "the chained table's matches are a fresh count's" (seed: u32, is_upward: Bool) {
  sample = sample_of(random_scene(seed, 40, 12), seed) else return
  var table = ChainedTable.new(sample.window)
  expect_fresh_matches(edit table, sample, is_upward)
}

test "pairs with the same hash are told apart, even as the ids run out" {
  var rng = random.new(1), keys = List<[u16; 2]>(), pixels = List<u16>()
  for second in 0..5 {
    for first in 0..65_536 {
      if hash_of(u16(first), u16(second)) == 0 { keys.push([u16(first), u16(second)]) }
    }
  }

  for _ in 0..256 { pixels.extend(keys[rng.below(keys.size)]) }

  mask = pixels.map(_ => rng.chance(0.1))
  offsets: List<Offset> = [Offset { dx: 1, dy: 0 }, Offset { dx: 0, dy: 2 }]
  options = Options { window_width: 3, window_height: 8, offsets, order: :directed }
  sample = sample_of(Scene { width: 2, height: 256, pixels, mask, options }, 1) else panic("fits")
  expect keys.size == 5

  var table = ChainedTable.new(sample.window)
  for _ in 0..=2 * id_count / (sample.patch.rows * table.stride) {
    expect_fresh_matches(edit table, sample, false)
  }
}

test "a chained table's slot is free as soon as its counts reach zero" (seed: u32) {
  Sample { patch, window, .. } = sample_of(random_scene(seed, 12, 12), seed) else return
  var table = ChainedTable.new(window), matches = [u32(0); lanes]
  strip = Strip.new(patch, window, 0, false)
  sources = table.start(patch, strip)
  for step in 0..strip.steps() {
    table.move(sources, strip, step, edit matches)
    expect table.slots.taken() == table.nodes.slots_in_use(step, table.edge.size, table.stride)
  }

  expect table.slots.taken() == 0 and matches == [0; lanes]
}

// Returns how many different slots the nodes that are still in the windows have.
fn Nodes.slots_in_use(self, step: Int, size: Int, stride: Int) -> Int {
  var slots = Set<SlotId>()
  for node, slot in @slots {
    if node % stride < size and slot != 0 and @leaves[node] > step { slots.add(slot) }
  }

  slots.size
}
