// Keeps the valid pairs of the rows that the window is passing along, column by column.
//
// The window's left or right edge is then one slice of keys, with its sum ready. So a sideways move
// reads no pixels and tests no mask, which makes a scan about twice as fast.
import ./single_keys { PairKey, levels_of, pairs_of }
import ./single_pair_row { PairRow }
import ./spec/fresh { listed }
import ./spec/tally { Pair }

part proofs/single_columns

// A column's keys drift toward the end of its space, and move back once in this many rows.
const spare_slots = 16

pub type KeyColumns { keys: List<PairKey>, columns: List<KeyQueue>, space_per_column: Int }
  claim @space_per_column > 0 and @keys.size == @columns.size * @space_per_column
  claim every x in 0..@columns.size { @columns[x].is_sound(@keys, x, @space_per_column) }

// One column, whose keys are in `start..end`, with the top row's first.
type KeyQueue { start: Int, end: Int, squared_differences: Int }

pub spec fn KeyColumns.size(self) -> Int { @columns.size }

// The most rows that it can hold.
pub spec fn KeyColumns.room(self) -> Int { @space_per_column }

pub spec fn KeyColumns.pairs_at(self, x: Int) -> [Pair] {
  if 0 <= x < @columns.size { @columns[x].pairs(@keys) } else { [] }
}

pub spec fn KeyColumns.differences_at(self, x: Int) -> Int {
  if 0 <= x < @columns.size { @columns[x].squared_differences } else { 0 }
}

// Returns `size` empty columns, which can hold up to `height` rows at a time.
pub fn KeyColumns.new(size: Size, height: Size) -> KeyColumns {
  claim result.size() == size and result.room() >= height
  claim every x in 0..size { result.pairs_at(x) == [] and result.differences_at(x) == 0 }

  space_per_column = height + spare_slots
  KeyColumns {
    keys: List.filled(size * space_per_column, 0),
    columns: List.filled_by(size, x => {
      KeyQueue { start: x * space_per_column, end: x * space_per_column, squared_differences: 0 }
    }),
    space_per_column,
  }
}

pub fn KeyColumns.keys_at(self, x: Int) -> [PairKey] {
  claim pairs_of(result) == @pairs_at(x)

  @keys[@columns[x].start..@columns[x].end]
}

pub fn KeyColumns.squared_differences_at(self, x: Int) -> Int {
  claim result == @differences_at(x)

  @columns[x].squared_differences
}

internal fn KeyColumns.add_bottom_row(edit self, row: PairRow) {
  proved require every x in 0..@size() { @pairs_at(x).size < @room() }
  claim @size() == (old self).size() and @room() == (old self).room()
  claim every x in 0..@size() {
    @pairs_at(x) == (old self).pairs_at(x) + listed(row.pair_at(x))
      and @differences_at(x) == (old self).differences_at(x) + row.difference_at(x)
  }

  for x, edit column in @columns {
    invariant every i in 0..@columns.size {
      @columns[i].pairs(@keys)
        == (old self).pairs_at(i) + if i < x { listed(row.pair_at(i)) } else { [] }
    }

    if row.is_masked[x] { continue }

    spec (keys, before) = (@keys, column)
    base = x * @space_per_column
    if column.end == base + @space_per_column {
      size = column.end - column.start
      @keys.copy_items(column.start, base, size)
      (column.start, column.end) = (base, base + size)
    }

    @keys[column.end] = row.keys[x]
    column.end += 1
    column.squared_differences += row.squared_differences[x]
    proof column_grows(keys, before, @keys, column, x, @space_per_column, row.keys[x])
  }
}

// `row` has to be the earliest of the rows that are still here.
internal fn KeyColumns.drop_top_row(edit self, row: PairRow) {
  proved require every x in 0..@size() {
    if row.pair_at(x) is some(pair) { @pairs_at(x).first() == pair }
  }

  claim @size() == (old self).size() and @room() == (old self).room()
  claim every x in 0..@size() {
    @pairs_at(x) == (old self).pairs_at(x)[listed(row.pair_at(x)).size..]
      and @differences_at(x) == (old self).differences_at(x) - row.difference_at(x)
  }

  for x, edit column in @columns {
    invariant every i in 0..x {
      @columns[i].is_sound(@keys, i, @space_per_column)
        and @columns[i].pairs(@keys) == (old self).pairs_at(i)[listed(row.pair_at(i)).size..]
        and @columns[i].squared_differences == (old self).differences_at(i) - row.difference_at(i)
    }

    if row.is_masked[x] { continue }

    column.start += 1
    column.squared_differences -= row.squared_differences[x]
  }
}
