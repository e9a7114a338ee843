import random

// A real table is so sparse that its keys seldom collide. This one has 16 slots, for 15 pairs.
fn crowded_table() -> PairTable {
  PairTable {
    slots: List.filled(16, Slot { key: 0, count: 0 }),
    shift: 28,
    capacity: 15,
    in_use: [0],
  }
}

// Returns a key with the given home in a crowded table. A tag of 0 stands for equal levels.
fn key_at(home: Int, tag: Int) -> PairKey { u32((home << 28) + tag) }

fn expect_counts(table: PairTable, pairs: [PairKey]) {
  var model = Map<PairKey, Int>(), listed = Map<PairKey, Int>()
  for key in pairs { model.increment(key) }
  table.each((key, count) => { listed[key] = count })

  expect listed == model
  expect model.all((key, count) => table.count(key) == count)
  expect table.slots.count(slot => slot.count != 0) == model.size
  expect table.total == pairs.size
  expect table.squares == model.values().sum(count => count * count)

  equal_level_counts =
    model.filter_map((key, count) => if key % 65_536 == 0 { count } else { none })
  expect table.equal_level_squares == equal_level_counts.sum(count => count * count)
}

test "a crowded table agrees with a list of its pairs" (seed: u32) {
  var rng = random.new(seed), table = crowded_table(), pairs = List<PairKey>()
  first_home = rng.below(16)
  homes = rng.between(1, 16)
  for _ in 0..100 {
    if rng.chance(0.6) {
      var batch = List<PairKey>()
      for _ in 0..min(rng.below(4), 15 - pairs.size) {
        batch.push(key_at((first_home + rng.below(homes)) % 16, rng.below(4)))
      }

      table.add(batch)
      pairs.extend(batch)
    } else {
      rng.shuffle(edit pairs)
      batch = pairs.split_off(max(pairs.size - rng.below(4), 0))
      table.remove(batch)
      expect batch.all(key => pairs.has(key) or table.count(key) == 0)
    }

    expect_counts(table, pairs)
  }
}

test "a slot is free as soon as its count reaches zero" {
  var table = crowded_table()
  table.add([key_at(3, 1), key_at(3, 1)])
  table.remove([key_at(3, 1)])
  expect table.slots[3] == Slot { key: key_at(3, 1), count: 1 }

  table.remove([key_at(3, 1)])
  table.add([key_at(3, 2)])
  expect table.slots[3] == Slot { key: key_at(3, 2), count: 1 }
}

test "pairs move back around the table's end, but never to before their home" {
  var table = crowded_table()
  table.add([key_at(15, 1), key_at(0, 1), key_at(15, 2)])
  table.remove([key_at(15, 1)])
  expect table.slots[15].key == key_at(15, 2) and table.slots[0].key == key_at(0, 1)
  expect_counts(table, [key_at(0, 1), key_at(15, 2)])
}

test "a full table has room for any turnover of new pairs" {
  capacity = each(1, 2, 100)
  var table = PairTable.new(capacity)
  stream = List.filled_by(5000, i => single_keys.key_of(u16(i), u16(7 * i)))
  table.add(stream[..capacity])
  for i in capacity..stream.size {
    table.remove([stream[i - capacity]])
    table.add([stream[i]])
  }

  expect_counts(table, stream[stream.size - capacity..])
}

test index_bits {
  0         => 1
  42        => 11
  100_000   => 19
  1_000_000 => 21
  max_pairs => 31
}
