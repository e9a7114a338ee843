// Keeps the valid pairs of the rows that the window is passing along, column by column.
//
// The window's left or right edge is then one slice of keys, with its sum ready. So a sideways move
// reads no pixels and tests no mask, which makes a scan about twice as fast.
import ./keys { PairKey }
import ./pair_row { PairRow }

// A column's keys drift toward the end of its space, and move back once in this many rows.
const spare_slots = 16

pub type Columns { keys: List<PairKey>, columns: List<Column>, space_per_column: Int }

// A queue of the keys in `start..end`, with the top row's first.
type Column { start: Int, end: Int, squared_differences: Int }

// Returns `size` empty columns, which can hold up to `height` rows at a time.
pub fn Columns.new(size: Size, height: Size) -> Columns {
  space_per_column = height + spare_slots
  Columns {
    keys: List.filled(size * space_per_column, 0),
    columns: List.filled_by(size, x => {
      Column { start: x * space_per_column, end: x * space_per_column, squared_differences: 0 }
    }),
    space_per_column,
  }
}

pub fn Columns.keys_at(self, x: Int) -> [PairKey] { @keys[@columns[x].start..@columns[x].end] }

pub fn Columns.squared_differences_at(self, x: Int) -> Int { @columns[x].squared_differences }

pub fn Columns.add_bottom_row(edit self, row: PairRow) {
  for x, edit column in @columns {
    if row.is_masked[x] { continue }

    base = x * @space_per_column
    if column.end == base + @space_per_column {
      size = column.end - column.start
      @keys.copy_items(column.start, base, size)
      (column.start, column.end) = (base, base + size)
    }

    @keys[column.end] = row.keys[x]
    column.end += 1
    column.squared_differences += row.squared_differences[x]
  }
}

// `row` has to be the earliest of the rows that are still here.
pub fn Columns.drop_top_row(edit self, row: PairRow) {
  for x, edit column in @columns {
    if row.is_masked[x] { continue }

    column.start += 1
    column.squared_differences -= row.squared_differences[x]
  }
}
