// Why a column's queue keeps to its own space.
part of single_columns

spec fn KeyQueue.pairs(self, keys: [PairKey]) -> [Pair] {
  opaque

  if 0 <= @start <= @end <= keys.size { pairs_of(keys[@start..@end]) } else { [] }
}

spec fn KeyQueue.is_sound(self, keys: [PairKey], x: Int, space: Int) -> Bool {
  0 <= x * space <= @start <= @end <= x * space + space <= keys.size
    and @pairs(keys).size == @end - @start
}

proof fn column_grows(
  keys: [PairKey],
  column: KeyQueue,
  new_keys: [PairKey],
  grown: KeyQueue,
  x: Int,
  space: Int,
  key: PairKey,
) {
  require space > 0, column.is_sound(keys, x, space), new_keys.size == keys.size
  require x * space <= grown.start <= grown.end <= x * space + space
  require new_keys[grown.start..grown.end] == keys[column.start..column.end] + [key]
  require every at in 0..keys.size {
    x * space <= at < x * space + space or new_keys[at] == keys[at]
  }

  claim grown.pairs(new_keys) == column.pairs(keys) + [levels_of(key)]
  claim grown.is_sound(new_keys, x, space)
  claim every i: Int {
    every other: KeyQueue {
      if i != x and other.is_sound(keys, i, space) {
        other.pairs(new_keys) == other.pairs(keys) and other.is_sound(new_keys, i, space)
      }
    }
  }
}
