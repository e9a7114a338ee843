// Why the running sums are exact, although their lanes wrap around.
part of strip_sums

// The four things that are added up for each column.
type Term = low | high | valid | equal

spec fn term_of(pair: Pair, term: Term) -> Int {
  opaque

  claim 0 <= result <= most(term, 1)

  match term {
    :low => squared_difference(pair) % 65_536
    :high => squared_difference(pair) / 65_536
    :valid => 1
    :equal => Int(tally.is_equal(pair))
  }
}

// The most that this many pairs can add up to.
spec fn most(term: Term, pairs: Int) -> Int {
  if term is :low | :high { 65_535 * pairs } else { pairs }
}

spec fn total(pairs: [Pair], term: Term) -> Int {
  claim 0 <= result <= most(term, pairs.size) by { cases term }

  pairs.sum(pair => term_of(pair, term))
}

spec fn term_at(pair: Pair?, term: Term) -> Int {
  if pair is some(valid) { term_of(valid, term) } else { 0 }
}

spec fn Terms.value(self, term: Term, k: Int) -> Int {
  opaque

  if not 0 <= k < vector_pixels { return 0 }
  square = Int(@differences[k]) * @differences[k]
  match term {
    :low => square % 65_536
    :high => square / 65_536
    :valid => @valid[k]
    :equal => @equal[k]
  }
}

spec fn Terms.stand_for(self, k: Int, pair: Pair?) -> Bool {
  require 0 <= k < vector_pixels

  match pair {
    some((first, second)) => {
      @differences[k] == max(first, second) - min(first, second)
        and @valid[k] == 1
        and @equal[k] == Int(first == second)
    }
    none => @differences[k] == 0 and @valid[k] == 0 and @equal[k] == 0
  }
}

spec fn Terms.are_read(self, grid: PairGrid, index: Int) -> Bool {
  every k in 0..vector_pixels { @stand_for(k, grid.pair_at(index + k, :directed)) }
}

// Whether these are the terms of a layer's pairs from (x, y) on.
spec fn Terms.are_at(self, layer: Layer, x: Int, y: Int) -> Bool {
  every column in x..min(x + vector_pixels, layer.columns()) {
    every term: Term {
      @value(term, column - x) == term_at(layer.pair_at(column, y), term)
    }
  }
}

proof fn terms_are_read(grid: PairGrid, layer: Layer, terms: Terms, x: Int, y: Int) {
  require grid.shows(layer), x >= 0, 0 <= y < layer.rows()
  require terms.are_read(grid, y * layer.raster.width + x)

  claim terms.are_at(layer, x, y)

  prove every column in x..min(x + vector_pixels, layer.columns()) {
    every term: Term {
      terms.value(term, column - x) == term_at(layer.pair_at(column, y), term)
    }
  } by {
    terms_have_values(terms, column - x, layer.pair_at(column, y), term)
  }
}

proof fn terms_have_values(terms: Terms, k: Int, pair: Pair?, term: Term) {
  require 0 <= k < vector_pixels, terms.stand_for(k, pair)

  claim terms.value(term, k) == term_at(pair, term)
}

spec fn ColumnSums.value(self, term: Term, x: Int) -> Int {
  opaque

  if not 0 <= margin + x < column_count { return 0 }
  match term {
    :low => @lows[margin + x]
    :high => @highs[margin + x]
    :valid => @valid[margin + x]
    :equal => @equal[margin + x]
  }
}

spec fn ColumnSums.have_margin(self) -> Bool {
  every x in -margin..0 {
    every term: Term { @value(term, x) == 0 }
  }
}

// Whether a column's sum is the one that's wanted, provided that a window could have that sum.
spec fn ColumnSums.reach(self, term: Term, x: Int, wanted: Int) -> Bool {
  not 0 <= wanted <= most(term, max_window_pairs) or @value(term, x) == wanted
}

spec fn ColumnSums.have_exchanged(
  self,
  before: ColumnSums,
  x: Int,
  gained: Terms,
  lost: Terms,
) -> Bool {
  every at in -margin..column_count - margin {
    every term: Term {
      if x <= at < x + vector_pixels {
        @reach(
          term,
          at,
          before.value(term, at) + gained.value(term, at - x) - lost.value(term, at - x),
        )
      } else {
        @value(term, at) == before.value(term, at)
      }
    }
  }
}

spec fn column_total(layer: Layer, term: Term, x: Int, top: Int, bottom: Int) -> Int {
  opaque

  claim 0 <= result <= most(term, max(bottom - top, 0)) by {
    fresh.rectangle_fits(layer, x, x + 1, top, bottom)
  }

  total(layer.rectangle(x, x + 1, top, bottom), term)
}

// What a block of this height has in a column, in the row of windows above `row`.
spec fn total_above(layer: Layer, term: Term, x: Int, row: Int, height: Int) -> Int {
  if row == 0 { 0 } else { column_total(layer, term, x, row - 1, row - 1 + height) }
}

// Whether the columns before `done` have the layer's rows from `row` up to `bottom`, in place of
// what they had for the row above. The others, up to `end`, are one row of pairs behind.
spec fn ColumnSums.have_moved(
  self,
  first: ColumnSums,
  layer: Layer,
  end: Int,
  row: Int,
  height: Int,
  done: Int,
  bottom: Int,
) -> Bool {
  every x in -margin..end {
    every term: Term {
      if x < 0 or (x >= done and row > 0) {
        @value(term, x) == first.value(term, x)
      } else {
        gained = column_total(layer, term, x, row, if x < done { bottom } else { bottom - 1 })
        @reach(term, x, first.value(term, x) + gained - total_above(layer, term, x, row, height))
      }
    }
  }
}

proof fn column_grows(layer: Layer, term: Term, x: Int, top: Int, bottom: Int) {
  require top < bottom

  spec whole = column_total(layer, term, x, top, bottom)

  claim whole
    == column_total(layer, term, x, top, bottom - 1) + term_at(layer.pair_at(x, bottom - 1), term)
  claim whole
    == column_total(layer, term, x, top + 1, bottom) + term_at(layer.pair_at(x, top), term)

  fresh.top_row_splits(layer, x, x + 1, top, bottom)
}

proof fn vector_is_added(
  first: ColumnSums,
  before: ColumnSums,
  after: ColumnSums,
  gained: Terms,
  lost: Terms,
  layer: Layer,
  end: Int,
  row: Int,
  height: Int,
  done: Int,
  bottom: Int,
) {
  require 0 <= done, end <= layer.columns(), end <= column_count - margin, 0 <= row < bottom
  require before.have_moved(first, layer, end, row, height, done, bottom)
  require after.have_exchanged(before, done, gained, lost), gained.are_at(layer, done, bottom - 1)
  require if row == 0 {
    lost == Terms {}
  } else {
    lost.are_at(layer, done, row - 1) and bottom == row + height
  }

  claim after.have_moved(first, layer, end, row, height, done + vector_pixels, bottom)

  prove every x in done..min(done + vector_pixels, end) {
    every term: Term {
      whole = column_total(layer, term, x, row, bottom)
      after.reach(term, x, first.value(term, x) + whole - total_above(layer, term, x, row, height))
    }
  } by {
    column_grows(layer, term, x, row, bottom)
    column_grows(layer, term, x, row - 1, bottom)
  }
}

// What the blocks of one width have in a column. Those before `done` have moved to `row`.
spec fn shared_total(
  window: StripWindow,
  raster: Raster,
  count: Int,
  width: Int,
  term: Term,
  x: Int,
  row: Int,
  done: Int,
) -> Int {
  decreases count

  if not 0 < count <= window.blocks.size { return 0 }
  rest = shared_total(window, raster, count - 1, width, term, x, row, done)
  block = window.blocks[count - 1]
  layer = window.layer(raster, block)
  if block.width != width { return rest }
  rest + total_above(layer, term, x, if count <= done { row + 1 } else { row }, block.height)
}

spec fn ColumnSums.have(
  self,
  patch: Patch,
  window: StripWindow,
  width: Int,
  row: Int,
  done: Int,
) -> Bool {
  opaque

  @have_margin() and every x in 0..patch.columns + width - 1 {
    every term: Term {
      @value(term, x)
        == shared_total(window, patch.raster(window), window.blocks.size, width, term, x, row, done)
    }
  }
}

proof fn shared_total_changes(
  window: StripWindow,
  raster: Raster,
  count: Int,
  width: Int,
  term: Term,
  x: Int,
  row: Int,
  done: Int,
) {
  require 0 <= count <= window.blocks.size, 0 <= done < window.blocks.size, row >= 0
  decreases count

  spec block = window.blocks[done]
  spec layer = window.layer(raster, block)
  spec after = shared_total(window, raster, count, width, term, x, row, done + 1)
  spec before = shared_total(window, raster, count, width, term, x, row, done)

  claim 0 <= after <= most(term, window.blocks[..count].sum(each => each.width * each.height))
  claim after
    == before
      + if done < count and block.width == width {
        total_above(layer, term, x, row + 1, block.height)
          - total_above(layer, term, x, row, block.height)
      } else {
        0
      }

  if count > 0 {
    shared_total_changes(window, raster, count - 1, width, term, x, row, done)
  }
}

proof fn columns_start_a_row(
  columns: ColumnSums,
  patch: Patch,
  window: StripWindow,
  width: Int,
  row: Int,
) {
  require if row == 0 {
    columns == ColumnSums {}
  } else {
    columns.have(patch, window, width, row - 1, window.blocks.size)
  }

  claim columns.have(patch, window, width, row, 0)
}

proof fn columns_take_a_block(
  before: ColumnSums,
  after: ColumnSums,
  patch: Patch,
  window: StripWindow,
  width: Int,
  row: Int,
  done: Int,
) {
  require 0 <= done < window.blocks.size, row >= 0, before.have(patch, window, width, row, done)

  spec block = window.blocks[done]
  spec raster = patch.raster(window)
  spec end = patch.columns + width - 1

  require if block.width == width {
    after.have_moved(
      before,
      window.layer(raster, block),
      end,
      row,
      block.height,
      end,
      row + block.height,
    )
  } else {
    after == before
  }

  claim after.have(patch, window, width, row, done + 1)

  prove every x in 0..end {
    every term: Term {
      after.value(term, x)
        == shared_total(window, raster, window.blocks.size, width, term, x, row, done + 1)
    }
  } by {
    shared_total_changes(window, raster, window.blocks.size, width, term, x, row, done)
  }
}

spec fn are_widths_of(widths: [Side], window: StripWindow, blocks: Int) -> Bool {
  (every i in 0..min(blocks, window.blocks.size) { widths.has(window.blocks[i].width) })
    and every j in 0..widths.size {
      widths[j] <= window.width and every i in 0..j { widths[i] != widths[j] }
    }
}

pub spec fn RowSums.suits(self, window: StripWindow) -> Bool {
  @columns.size == @widths.size and are_widths_of(@widths, window, window.blocks.size)
}

// Whether the columns have the sums for a row of the patch's windows.
pub spec fn RowSums.is_at(self, patch: Patch, window: StripWindow, row: Int) -> Bool {
  @columns.size == @widths.size and every i in 0..@columns.size {
    @columns[i].have(patch, window, @widths[i], row, window.blocks.size)
  }
}

spec fn wraps_to(whole: Int, lane: u32) -> Bool { (whole - lane) % 4_294_967_296 == 0 }

// What a column adds to one of a window's three sums.
spec fn ColumnSums.part_at(self, part: Int, x: Int) -> Int {
  if part == lows_part { return @value(:low, x) }
  if part == highs_part { @value(:high, x) } else { @value(:valid, x) + 65_536 * @value(:equal, x) }
}

spec fn ColumnSums.part_between(self, part: Int, left: Int, right: Int) -> Int {
  decreases right - left

  if right <= left {
    0
  } else {
    @part_between(part, left, right - 1) + @part_at(part, right - 1)
  }
}

// One of the sums for window x, from the first few sets of columns.
spec fn window_sum(columns: [ColumnSums], widths: [Side], count: Int, part: Int, x: Int) -> Int {
  opaque

  decreases count

  if not 0 < count <= min(columns.size, widths.size) { return 0 }
  window_sum(columns, widths, count - 1, part, x)
    + columns[count - 1].part_between(part, x, x + widths[count - 1])
}

spec fn change_at(columns: [ColumnSums], widths: [Side], count: Int, part: Int, x: Int) -> Int {
  window_sum(columns, widths, count, part, x) - window_sum(columns, widths, count, part, x - 1)
}

proof fn changes_add_up(
  columns: [ColumnSums],
  widths: [Side],
  part: Int,
  x: Int,
  before: [u32; lanes],
  changes: [u32; lanes],
  sums: [u32; lanes],
) {
  spec count = columns.size

  require every k in 0..lanes {
    wraps_to(window_sum(columns, widths, count, part, x - 1), before[k])
  }

  require every k in 0..lanes {
    wraps_to(change_at(columns, widths, count, part, x + k), changes[k])
  }

  require sums[0] == changes[0], every k in 1..lanes { sums[k] == sums[k - 1] +% changes[k] }

  claim every at in x..x + lanes {
    wraps_to(window_sum(columns, widths, count, part, at), before[at - x] +% sums[at - x])
  }

  claim every k in 0..lanes {
    wraps_to(window_sum(columns, widths, count, part, x + lanes - 1), before[k] +% sums[lanes - 1])
  }

  prove every k in 0..lanes { before[k] == before[0] }
}

spec fn part_of(pairs: [Pair], part: Int) -> Int {
  if part == lows_part { return total(pairs, :low) }
  if part == highs_part {
    total(pairs, :high)
  } else {
    total(pairs, :valid) + 65_536 * total(pairs, :equal)
  }
}

// The pairs from `left` up to `right` that the first few blocks have, if they're this wide.
spec fn shared_part(
  window: StripWindow,
  raster: Raster,
  count: Int,
  width: Int,
  part: Int,
  left: Int,
  right: Int,
  row: Int,
) -> Int {
  decreases count

  if not 0 < count <= window.blocks.size { return 0 }
  rest = shared_part(window, raster, count - 1, width, part, left, right, row)
  block = window.blocks[count - 1]
  if block.width != width { return rest }
  rest + part_of(window.layer(raster, block).rectangle(left, right, row, row + block.height), part)
}

proof fn shared_part_widens(
  window: StripWindow,
  raster: Raster,
  count: Int,
  width: Int,
  part: Int,
  left: Int,
  x: Int,
  row: Int,
) {
  require left <= x, row >= 0
  decreases count

  spec all = window.blocks.size
  spec low = shared_total(window, raster, count, width, :low, x, row, all)
  spec high = shared_total(window, raster, count, width, :high, x, row, all)
  spec valid = shared_total(window, raster, count, width, :valid, x, row, all)
  spec equal = shared_total(window, raster, count, width, :equal, x, row, all)

  claim shared_part(window, raster, count, width, part, left, left, row) == 0
  claim shared_part(window, raster, count, width, part, left, x + 1, row)
    == shared_part(window, raster, count, width, part, left, x, row)
      + if part == lows_part {
        low
      } else if part == highs_part {
        high
      } else {
        valid + 65_536 * equal
      }

  if 0 < count <= all {
    shared_part_widens(window, raster, count - 1, width, part, left, x, row)
    block = window.blocks[count - 1]
    (layer, bottom) = (window.layer(raster, block), row + block.height)
    fresh.rectangle_fits(layer, left, left, row, bottom)
    prove every term: Term {
      total(layer.rectangle(left, x + 1, row, bottom), term)
        == total(layer.rectangle(left, x, row, bottom), term)
          + column_total(layer, term, x, row, bottom)
    } by {
      total_widens(layer, term, left, x, row, bottom)
    }
  }
}

proof fn total_widens(layer: Layer, term: Term, left: Int, x: Int, top: Int, bottom: Int) {
  require left <= x

  claim total(layer.rectangle(left, x + 1, top, bottom), term)
    == total(layer.rectangle(left, x, top, bottom), term)
      + column_total(layer, term, x, top, bottom)
}

// Adds up `shared_part` for window x, over the first few widths.
spec fn all_parts(
  window: StripWindow,
  raster: Raster,
  blocks: Int,
  widths: [Side],
  count: Int,
  part: Int,
  x: Int,
  row: Int,
) -> Int {
  decreases count

  if not 0 < count <= widths.size { return 0 }
  width = widths[count - 1]
  all_parts(window, raster, blocks, widths, count - 1, part, x, row)
    + shared_part(window, raster, blocks, width, part, x, x + width, row)
}

// Each block is in just one set of columns.
proof fn blocks_are_shared_out(
  window: StripWindow,
  raster: Raster,
  blocks: Int,
  widths: [Side],
  part: Int,
  x: Int,
  row: Int,
) {
  require 0 <= blocks <= window.blocks.size, are_widths_of(widths, window, window.blocks.size)
  decreases blocks

  claim all_parts(window, raster, blocks, widths, widths.size, part, x, row)
    == part_of(pairs_of_blocks(window.blocks[..blocks], window.order, raster, x, row), part)

  if blocks == 0 {
    prove every count in 0..widths.size + 1 {
      all_parts(window, raster, 0, widths, count, part, x, row) == 0
    }
  } else {
    blocks_are_shared_out(window, raster, blocks - 1, widths, part, x, row)
    block = window.blocks[blocks - 1]
    pairs = window.layer(raster, block).rectangle(x, x + block.width, row, row + block.height)
    at = widths.find(block.width) else 0
    prove at < widths.size and widths[at] == block.width
    prove every count in 0..widths.size + 1 {
      all_parts(window, raster, blocks, widths, count, part, x, row)
        == all_parts(window, raster, blocks - 1, widths, count, part, x, row)
          + if at < count { part_of(pairs, part) } else { 0 }
    }
  }
}

proof fn window_sum_is_shared(
  sums: RowSums,
  patch: Patch,
  window: StripWindow,
  count: Int,
  part: Int,
  x: Int,
  row: Int,
) {
  require sums.is_at(patch, window, row),
    0 <= count <= sums.columns.size,
    0 <= x < patch.columns,
    row >= 0
  decreases count

  spec raster = patch.raster(window)
  spec blocks = window.blocks.size

  claim window_sum(sums.columns, sums.widths, count, part, x)
    == all_parts(window, raster, blocks, sums.widths, count, part, x, row)

  if count > 0 {
    window_sum_is_shared(sums, patch, window, count - 1, part, x, row)
    (columns, width) = (sums.columns[count - 1], sums.widths[count - 1])
    prove every right in x..x + width + 1 {
      columns.part_between(part, x, right)
        == shared_part(window, raster, blocks, width, part, x, right, row)
    } by {
      shared_part_widens(window, raster, blocks, width, part, x, max(right - 1, x), row)
    }
  }
}

proof fn totals_are_sums(pairs: [Pair]) {
  claim total(pairs, :low) + 65_536 * total(pairs, :high) == squared_differences(pairs)
  claim total(pairs, :valid) == pairs.size and total(pairs, :equal) == equal_level_count(pairs)

  if pairs.size > 0 { totals_are_sums(pairs[..pairs.size - 1]) }
}

// No window has enough pairs for its sums to wrap around.
proof fn sums_are_exact(sums: RowSums, patch: Patch, window: StripWindow, row: Int, x: Int) {
  require sums.suits(window), sums.is_at(patch, window, row), 0 <= x < patch.columns, row >= 0
  require every part in 0..part_count {
    wraps_to(
      window_sum(sums.columns, sums.widths, sums.columns.size, part, x),
      sums.windows[part][x],
    )
  }

  spec pairs = patch.pairs_at(window, x, row)

  claim sums.has_sums(x, pairs)

  blocks_fit(window.blocks, window.order, patch.raster(window), x, row)
  prove every part in 0..part_count { sums.windows[part][x] == part_of(pairs, part) } by {
    window_sum_is_shared(sums, patch, window, sums.columns.size, part, x, row)
    blocks_are_shared_out(
      window,
      patch.raster(window),
      window.blocks.size,
      sums.widths,
      part,
      x,
      row,
    )
  }

  totals_are_sums(pairs)
}

proof fn floats_are_measures(
  sums: RowSums,
  counted: RowSums,
  x: Int,
  order: Order,
  matches: u32,
  differences: F64,
  squares: F64,
  valid: F64,
  total: F64,
) {
  require 0 <= x < max_columns

  spec count = counted.valid_at(x)
  spec cells = count + if order is :symmetric { counted.equal_at(x) } else { 0 }
  spec whole = if order is :symmetric { 2 * count * count } else { count * count }

  require identical(differences, float_of(sums.differences_at(x)))
  require identical(valid, F64(sums.valid_at(x)))
  require cells + 2 * matches >= 1 << 31 or identical(squares, F64(Int(cells) + 2 * matches))
  require count > max_window_pairs or identical(total, F64(Int(whole)))

  claim sums.lead_to(counted, x, order, matches, differences / valid, squares / total, count)

  prove every pairs: List<Pair> {
    if counted.has_sums(x, pairs) and matches == matches_of(pairs, order) {
      count == pairs.size and identical(squares / total, uniformity_of(pairs, order))
    }
  } by {
    tally.matches_give_squares(pairs, order)
  }
}
