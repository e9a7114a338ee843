// Why a column's queue keeps to its own space.
part of columns

spec fn Column.pairs(self, keys: [PairKey]) -> [Pair] {
  opaque

  if 0 <= @start <= @end <= keys.size { pairs_of(keys[@start..@end]) } else { [] }
}

spec fn Column.is_sound(self, keys: [PairKey], x: Int, space: Int) -> Bool {
  0 <= x * space <= @start <= @end <= x * space + space <= keys.size
    and @pairs(keys).size == @end - @start
}

proof fn column_grows(
  keys: [PairKey],
  column: Column,
  new_keys: [PairKey],
  grown: Column,
  x: Int,
  space: Int,
  key: PairKey,
) {
  require space > 0, column.is_sound(keys, x, space), new_keys.size == keys.size
  require x * space <= grown.start <= grown.end <= x * space + space
  require new_keys[grown.start..grown.end] == keys[column.start..column.end] + [key]
  require every at in 0..keys.size {
    x * space <= at < x * space + space or new_keys[at] == keys[at]
  }

  claim grown.pairs(new_keys) == column.pairs(keys) + [levels_of(key)]
  claim grown.is_sound(new_keys, x, space)
  claim every i: Int {
    every other: Column {
      if i != x and other.is_sound(keys, i, space) {
        other.pairs(new_keys) == other.pairs(keys) and other.is_sound(new_keys, i, space)
      }
    }
  } by {
    if i != x and other.is_sound(keys, i, space) {
      column_is_left_alone(keys, new_keys, other, i, x, space)
    }
  }
}

proof fn column_is_left_alone(
  keys: [PairKey],
  new_keys: [PairKey],
  column: Column,
  i: Int,
  x: Int,
  space: Int,
) {
  require space > 0, i != x, column.is_sound(keys, i, space), new_keys.size == keys.size
  require every at in 0..keys.size {
    x * space <= at < x * space + space or new_keys[at] == keys[at]
  }

  claim column.pairs(new_keys) == column.pairs(keys)
}

proof fn column_shrinks(keys: [PairKey], column: Column, x: Int, space: Int) {
  require column.is_sound(keys, x, space), column.pairs(keys).size > 0

  spec pairs = column.pairs(keys)

  claim every rest: Column {
    if rest.start == column.start + 1 and rest.end == column.end { rest.pairs(keys) == pairs[1..] }
  }
}
