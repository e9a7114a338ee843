// Why each slot has the counts of one pair, and is free just when they're all zero.
part of strip_chained_slots

spec fn Slots.count_at(self, slot: Int, k: Int) -> Int { @counts.get(slot * lanes + k) else 0 }

spec fn Slots.is_zero(self, slot: Int) -> Bool {
  every k in 0..lanes { @count_at(slot, k) == 0 }
}

spec fn Slots.free_list(self) -> [SlotId] { @free[..min(max(@free_size, 0), @free.size)] }

// A slot is free just when its counts are zero in every window.
spec fn Slots.frees_at_zero(self) -> Bool {
  opaque

  @counts.size == (@free.size + 1) * lanes
    and 0 <= @free_size <= @free.size < 65_536
    and every slot: SlotId {
      @free_list().count_of(slot) == Int(1 <= slot <= @free.size and @is_zero(slot))
    }
}

// Whether every slot is free, and no pair is waiting to leave.
pub spec fn Slots.is_idle(self, rows: Int, row_size: Int) -> Bool {
  (every slot in 1..@free.size + 1 { @is_zero(slot) })
    and @frees_at_zero()
    and @row_ends.size == rows
    and @row_size == row_size
    and every row in 0..rows { @row_ends[row] == row * row_size }
}

// Which slot each cell of a sweep has been given, and which cells each row of departures is for.
pub spec data Ledger {
  sweep: Sweep,
  row_size: Int,
  slots: SpecMap<Cell, Int>,
  due: List<List<Cell>>,
}

pub spec fn empty_ledger(sweep: Sweep, rows: Int, row_size: Int) -> Ledger {
  Ledger { sweep, row_size, slots: SpecMap<Cell, Int>(), due: range_list(0, rows).map(_ => []) }
}

// This is 0 for a cell that hasn't been given a slot.
pub spec fn Ledger.slot_of(self, cell: Cell) -> Int { @slots.get(cell) else 0 }

spec fn Ledger.row_of(self, step: Int) -> Int {
  opaque

  claim @due.size == 0 or 0 <= result < @due.size

  if @due.size == 0 { 0 } else { max(step, 0) % @due.size }
}

spec fn Ledger.due_at(self, step: Int) -> [Cell] { @due.get(@row_of(step)) else [] }

pub spec fn Ledger.leaving_step(self, cell: Cell) -> Int { cell.step + @sweep.stay(cell.at) }

pub spec fn Ledger.with_slot(self, cell: Cell, slot: Int) -> Ledger {
  if @due.size == 0 { return self }
  row = @row_of(@leaving_step(cell))
  Ledger {
    ..self,
    slots: @slots.with_entry(cell, slot),
    due: @due.with_item_at(row, @due[row] + [cell]),
  }
}

pub spec fn Ledger.after(self, step: Int) -> Ledger {
  if @due.size == 0 { self } else { Ledger { ..self, due: @due.with_item_at(@row_of(step), []) } }
}

spec fn Ledger.is_valid(self) -> Bool {
  @sweep.is_valid()
    and @sweep.lanes == lanes
    and @sweep.size <= @row_size
    and @sweep.window.height < @due.size
}

// Two cells share a slot just when they have the same pair.
spec fn Ledger.tells_apart(self, held: Held) -> Bool {
  opaque

  every a: Cell {
    every b: Cell {
      if a != b and @sweep.holds(held, a) and @sweep.holds(held, b) {
        (@sweep.pair(a) == @sweep.pair(b)) == (@slot_of(a) != 0 and @slot_of(a) == @slot_of(b))
      }
    }
  }
}

// Each cell that has a slot is due once, in the step in which it leaves.
spec fn Ledger.lists(self, held: Held) -> Bool {
  opaque

  (every cell: Cell {
    @slot_of(cell) == 0 or cell.step < held.step + Int(cell.at < held.entered)
  })
    and every row in 0..@due.size {
      every cell: Cell {
        @due[row].count_of(cell) == Int(
          @sweep.holds(held, cell) and @slot_of(cell) != 0 and @row_of(@leaving_step(cell)) == row
        )
      }
    }
}

spec fn Slots.has_counts(self, ledger: Ledger, held: Held) -> Bool {
  opaque

  every cell: Cell {
    if ledger.sweep.holds(held, cell)
        and ledger.slot_of(cell) != 0
        and ledger.sweep.pair(cell) is some(pair) {
      1 <= ledger.slot_of(cell) <= @free.size and every k in 0..lanes {
        @count_at(ledger.slot_of(cell), k) == ledger.sweep.count(held, k, pair)
      }
    }
  }
}

// Whether any cell that's held has been given this slot.
spec fn Ledger.needs(self, held: Held, slot: Int) -> Bool {
  any cell: Cell { @sweep.holds(held, cell) and @slot_of(cell) == slot }
}

// A slot that no cell needs is zero.
spec fn Slots.waste_nothing(self, ledger: Ledger, held: Held) -> Bool {
  opaque

  every slot in 1..@free.size + 1 { @is_zero(slot) or ledger.needs(held, slot) }
}

// A change that's only to one slot wastes none of the others.
proof fn nothing_is_wasted(
  before: Slots,
  after: Slots,
  ledger: Ledger,
  next: Ledger,
  from: Held,
  to: Held,
  slot: Int,
) {
  require before.waste_nothing(ledger, from),
    slot == 0 or after.is_zero(slot) or next.needs(to, slot)
  require every other in 1..after.free.size + 1 {
    other == slot
      or after.is_zero(other)
      or (other <= before.free.size and not before.is_zero(other))
  }

  require every cell: Cell {
    if ledger.sweep.holds(from, cell)
        and ledger.slot_of(cell) != 0
        and ledger.slot_of(cell) != slot {
      next.sweep.holds(to, cell) and next.slot_of(cell) == ledger.slot_of(cell)
    }
  }

  claim after.waste_nothing(next, to)
}

spec fn Ledger.is_departure(self, departure: Departure?, cell: Cell) -> Bool {
  departure is some(it) and it.slot == @slot_of(cell) and it.increment == @sweep.increment(cell)
}

spec fn Ledger.has_rows(self, departures: [Departure], row_ends: [Size], row_size: Int) -> Bool {
  opaque

  row_ends.size == @due.size and row_size == @row_size and every row in 0..@due.size {
    row_ends[row] == row * row_size + @due[row].size
      and @due[row].size <= row_size
      and every i in 0..@due[row].size {
        @is_departure(departures.get(row * row_size + i), @due[row][i])
      }
  }
}

// Whether the slots have the counts of the cells that are held, and will let each leave in time.
pub spec fn Slots.keep(self, ledger: Ledger, held: Held) -> Bool {
  opaque

  ledger.is_valid()
    and ledger.tells_apart(held)
    and ledger.lists(held)
    and ledger.has_rows(@departures, @row_ends, @row_size)
    and @frees_at_zero()
    and @has_counts(ledger, held)
    and @waste_nothing(ledger, held)
}

pub proof fn sweep_begins(slots: Slots, sweep: Sweep, rows: Int, row_size: Int) {
  require slots.is_idle(rows, row_size), sweep.is_valid(), sweep.lanes == lanes
  require sweep.size <= row_size, sweep.window.height < rows

  claim slots.keep(empty_ledger(sweep, rows, row_size), before_step(0))

  sweeps.lane_is_empty(sweep, 0, 0)
}

pub proof fn later_cells_have_no_slot(slots: Slots, ledger: Ledger, held: Held) {
  require slots.keep(ledger, held)

  claim every cell: Cell { cell.step <= held.step or ledger.slot_of(cell) == 0 }
}

pub proof fn sweep_ends(slots: Slots, ledger: Ledger) {
  spec steps = ledger.sweep.raster.height + ledger.sweep.window.height

  require slots.keep(ledger, before_step(steps))

  claim slots.is_idle(ledger.due.size, ledger.row_size)

  sweeps.lane_is_empty(ledger.sweep, steps, 0)
  prove every row in 0..ledger.due.size { ledger.due[row].size == 0 } by {
    if ledger.due[row].first() is some(cell) { count_of_positive(ledger.due[row], cell) }
  }
}

// Whether this has the same counts and departures as before, and perhaps more free slots.
pub spec fn Slots.has_grown(self, before: Slots) -> Bool {
  @departures == before.departures
    and @row_ends == before.row_ends
    and @row_size == before.row_size
    and @free.size >= before.free.size
    and @counts.size >= before.counts.size
    and (every at in 0..before.counts.size { @counts[at] == before.counts[at] })
    and (every at in before.counts.size..@counts.size { @counts[at] == 0 })
    and (@frees_at_zero() or not before.frees_at_zero())
}

proof fn slot_is_made(before: Slots, after: Slots) {
  require after.counts.size == before.counts.size + lanes, after.free.size == before.free.size + 1
  require every at in 0..after.counts.size { after.counts[at] == (before.counts.get(at) else 0) }
  require 0 <= before.free_size < after.free.size < 65_536, after.free_size == before.free_size + 1
  require after.free == (before.free + [0]).with_item_at(before.free_size, u16(after.free.size))

  claim after.frees_at_zero() or not before.frees_at_zero()

  if before.frees_at_zero() {
    prove after.free_list() == before.free_list() + [u16(after.free.size)]
    prove every slot in 0..after.free.size { after.is_zero(slot) == before.is_zero(slot) }
  }
}

pub proof fn growing_keeps(before: Slots, after: Slots, ledger: Ledger, held: Held) {
  require before.keep(ledger, held), after.has_grown(before)

  claim after.keep(ledger, held)

  prove every slot in 1..before.free.size + 1 {
    every k in 0..lanes { after.count_at(slot, k) == before.count_at(slot, k) }
  }
}

pub proof fn keeping_goes_on(slots: Slots, ledger: Ledger, step: Int) {
  spec done = Held { step, left: ledger.sweep.size, entered: ledger.sweep.size }

  require slots.keep(ledger, done)

  claim slots.keep(ledger, before_step(step + 1))

  counts_agree(slots, ledger, done, before_step(step + 1))
}

proof fn counts_agree(slots: Slots, ledger: Ledger, a: Held, b: Held) {
  require slots.has_counts(ledger, a), ledger.sweep.agree(a, b)

  claim slots.has_counts(ledger, b)
  claim every k: Int { ledger.sweep.matches(a, k) == ledger.sweep.matches(b, k) }

  prove every k: Int { ledger.sweep.lane(a, k) == ledger.sweep.lane(b, k) }
}

// A cell that's alone and has no slot comes or goes without a change to the slots.
proof fn lone_cell_needs_nothing(slots: Slots, ledger: Ledger, less: Held, more: Held, cell: Cell) {
  spec sweep = ledger.sweep

  require sweep.is_valid(), sweep.differ_by(less, more, cell), sweep.is_alone(less, cell)
  require ledger.slot_of(cell) == 0 or sweep.pair(cell) is none

  claim slots.has_counts(ledger, less) == slots.has_counts(ledger, more)
  claim every k: Int { sweep.matches(less, k) == sweep.matches(more, k) } by {
    sweeps.lone_cell_changes_nothing(sweep, less, more, cell, k)
  }

  prove every other: Cell {
    every k: Int {
      if sweep.holds(less, other) and sweep.pair(other) is some(pair) {
        sweep.count(less, k, pair) == sweep.count(more, k, pair)
      }
    }
  } by {
    sweeps.lone_cell_changes_nothing(sweep, less, more, cell, k)
  }
}

// What's held in a step once the cells before a place have entered.
pub spec fn entering(sweep: Sweep, step: Int, entered: Int) -> Held {
  Held { step, left: sweep.size, entered }
}

// Whether none of the cells that enter from `from` up to `to` finds its pair already there.
pub spec fn are_alone(sweep: Sweep, step: Int, from: Int, to: Int) -> Bool {
  every at in from..to { sweep.is_alone(entering(sweep, step, at), Cell { at, step }) }
}

pub proof fn lone_cells_enter(
  slots: Slots,
  ledger: Ledger,
  matches: [u32],
  step: Int,
  from: Int,
  to: Int,
) {
  spec sweep = ledger.sweep

  require from <= to, are_alone(sweep, step, from, to)
  require slots.keep(ledger, entering(sweep, step, from)),
    sweep.has_totals(entering(sweep, step, from), matches)
  decreases to - from

  claim slots.keep(ledger, entering(sweep, step, to))
    and sweep.has_totals(entering(sweep, step, to), matches)

  if from < to {
    lone_cells_enter(slots, ledger, matches, step, from, to - 1)
    (less, more, cell) =
      (entering(sweep, step, to - 1), entering(sweep, step, to), Cell { at: to - 1, step })
    lone_cell_needs_nothing(slots, ledger, less, more, cell)
  }
}

pub spec fn Slots.has_taken(self, before: Slots, slot: SlotId) -> Bool {
  self == Slots { ..before, free_size: @free_size }
    and @free_size == before.free_size - 1
    and @free.get(@free_size) == slot
}

spec fn Slots.differ_only_in(self, before: Slots, slot: Int) -> Bool {
  @counts.size == before.counts.size
    and every at in 0..@counts.size { at / lanes == slot or @counts[at] == before.counts[at] }
}

spec fn amount_at(increments: [u16], at: Int) -> Int { amount_of(increments.get(at) else 0) }

spec fn Slots.has_added(
  self,
  before: Slots,
  departure: Departure,
  leaves: Int,
  increments: [u16],
  found: [u16],
) -> Bool {
  opaque

  row = max(leaves, 0) % before.row_ends.size
  end = before.row_ends[row]
  end < before.departures.size
    and @departures == before.departures.with_item_at(end, departure)
    and @row_ends.size == before.row_ends.size
    and (every i in 0..@row_ends.size { @row_ends[i] == before.row_ends[i] + Int(i == row) })
    and @row_size == before.row_size
    and @free == before.free
    and @free_size == before.free_size
    and @differ_only_in(before, departure.slot)
    and found.size == lanes
    and every k in 0..lanes {
      amount = amount_at(increments, departure.increment + k)
      is_counted_in(
        before.count_at(departure.slot, k),
        amount,
        65_535,
        @count_at(departure.slot, k),
        found[k],
      )
    }
}

// Whether this is what `add` leaves, if it's given a cell's increment and its leaving step.
pub spec fn Slots.has_added_cell(
  self,
  before: Slots,
  ledger: Ledger,
  cell: Cell,
  slot: SlotId,
  increments: [u16],
  found: [u16],
) -> Bool {
  increment = ledger.sweep.increment(cell)
  0 <= increment < 65_536
    and ledger.sweep.has_increments(increments)
    and @has_added(
      before,
      Departure { slot, increment: u16(increment) },
      ledger.leaving_step(cell),
      increments,
      found,
    )
}

proof fn rows_are_apart(ledger: Ledger, a: Int, b: Int) {
  require a >= 0, b >= 0, -ledger.due.size < a - b < ledger.due.size

  claim (ledger.row_of(a) == ledger.row_of(b)) == (a == b)
}

// At most one cell leaves each place of the edge in a step, so a row has room for them all.
proof fn row_has_room(ledger: Ledger, step: Int, entered: Int, row: Int) {
  spec held = entering(ledger.sweep, step, entered)

  require ledger.is_valid(), ledger.lists(held), 0 <= row < ledger.due.size, step >= 0

  claim ledger.due[row].size <= ledger.row_size

  cells = ledger.due[row]
  prove every cell in cells {
    ledger.sweep.holds(held, cell) and ledger.row_of(ledger.leaving_step(cell)) == row
  }

  prove every j in 0..cells.size {
    every i in 0..j { cells[i].at != cells[j].at }
  } by {
    twice_counts_two(cells, i, j)
  }

  pigeonhole_in_range(cells, cell => cell.at, 0, max(ledger.sweep.size, 0))
}

proof fn twice_counts_two(cells: [Cell], i: Int, j: Int) {
  require 0 <= i < j < cells.size

  claim cells[i] != cells[j] or cells.count_of(cells[i]) >= 2
}

proof fn departure_is_listed(
  before: Slots,
  after: Slots,
  ledger: Ledger,
  step: Int,
  from: Int,
  to: Int,
  cell: Cell,
  slot: SlotId,
  increments: [u16],
  found: [u16],
) {
  spec (held, next) = (entering(ledger.sweep, step, from), entering(ledger.sweep, step, to))
  spec listed = ledger.with_slot(cell, slot)

  require ledger.is_valid(),
    ledger.lists(held),
    ledger.slot_of(cell) == 0,
    slot != 0,
    step >= 0,
    from <= to
  require ledger.has_rows(before.departures, before.row_ends, before.row_size)
  require every other: Cell {
    ledger.sweep.holds(next, other) == (ledger.sweep.holds(held, other) or other == cell)
  }

  require after.has_added_cell(before, ledger, cell, slot, increments, found)

  claim listed.lists(next) and listed.has_rows(after.departures, after.row_ends, after.row_size)

  row = ledger.row_of(ledger.leaving_step(cell))
  prove ledger.sweep.holds(next, cell)
  prove listed.lists(next) by { unfold ledger.lists(held) }
  row_has_room(listed, step, to, row)
  unfold ledger.has_rows(before.departures, before.row_ends, before.row_size)
  departure = Departure { slot, increment: u16(ledger.sweep.increment(cell)) }
  prove row == max(ledger.leaving_step(cell), 0) % before.row_ends.size
  end = row * ledger.row_size + ledger.due[row].size
  prove after.departures == before.departures.with_item_at(end, departure)
  prove every other in 0..ledger.due.size {
    every i in 0..ledger.due[other].size {
      listed.is_departure(after.departures.get(other * ledger.row_size + i), ledger.due[other][i])
    }
  }
}

// A slot that a cell is in isn't zero.
proof fn slot_is_in_use(slots: Slots, ledger: Ledger, held: Held, cell: Cell) {
  require ledger.is_valid(), slots.has_counts(ledger, held)

  claim if ledger.sweep.holds(held, cell) and ledger.slot_of(cell) != 0 {
    1 <= ledger.slot_of(cell) <= slots.free.size and not slots.is_zero(ledger.slot_of(cell))
  }

  if ledger.sweep.holds(held, cell) and ledger.sweep.pair(cell) is some(pair) {
    sweeps.lane_has_cell(ledger.sweep, held, cell, pair, ledger.sweep.lane_of(cell.at))
  }
}

proof fn amounts_are_read(sweep: Sweep, increments: [u16], cell: Cell) {
  require sweep.has_increments(increments), sweep.lanes == lanes

  claim every k in 0..lanes {
    amount_at(increments, sweep.increment(cell) + k) == sweep.amount(cell, k)
  }
}

proof fn other_slots_stay(before: Slots, after: Slots, slot: Int) {
  require after.differ_only_in(before, slot)

  claim every other: Int {
    every k in 0..lanes {
      other == slot or after.count_at(other, k) == before.count_at(other, k)
    }
  }

  claim every other: Int {
    other == slot or after.is_zero(other) == before.is_zero(other)
  }
}

// A cell that was alone is given a free slot.
pub proof fn slot_is_opened(
  before: Slots,
  taken: Slots,
  after: Slots,
  ledger: Ledger,
  step: Int,
  entered: Int,
  cell: Cell,
  slot: SlotId,
  increments: [u16],
  found: [u16],
) {
  spec sweep = ledger.sweep
  spec held = entering(sweep, step, entered)
  spec listed = ledger.with_slot(cell, slot)

  require before.keep(ledger, held), sweep.holds(held, cell), ledger.slot_of(cell) == 0, step >= 0
  require taken.has_taken(before, slot),
    after.has_added_cell(taken, ledger, cell, slot, increments, found)

  claim after.keep(listed, held) and slot != 0 and listed.slot_of(cell) == slot

  prove before.free_list() == taken.free_list() + [slot]
  prove 1 <= slot <= before.free.size
    and before.is_zero(slot)
    and taken.free_list().count_of(slot) == 0
  departure_is_listed(taken, after, ledger, step, entered, entered, cell, slot, increments, found)
  prove every other: Cell {
    not sweep.holds(held, other) or ledger.slot_of(other) != slot
  }

  prove sweep.is_alone(held, cell)
  other_slots_stay(before, after, slot)
  if sweep.pair(cell) is some(pair) {
    prove every k in 0..lanes { after.count_at(slot, k) == sweep.count(held, k, pair) } by {
      sweeps.lane_has_cell(sweep, held, cell, pair, k)
    }
  }

  slot_is_in_use(after, listed, held, cell)
  prove after.frees_at_zero()
  nothing_is_wasted(before, after, ledger, listed, held, held, slot)
}

// What a cell's coming or going does to its slot is what it does to its pair's counts.
proof fn counts_follow(
  before: Slots,
  after: Slots,
  ledger: Ledger,
  from: Held,
  to: Held,
  less: Held,
  more: Held,
  cell: Cell,
) {
  spec (sweep, slot) = (ledger.sweep, ledger.slot_of(cell))

  require sweep.is_valid(), sweep.differ_by(less, more, cell), ledger.tells_apart(more)
  require (from == less and to == more) or (from == more and to == less)
  require before.has_counts(ledger, from), after.differ_only_in(before, slot)
  require after.free.size == before.free.size, 1 <= slot <= after.free.size
  require sweep.pair(cell) is some(pair)
    and every k in 0..lanes { after.count_at(slot, k) == sweep.count(to, k, pair) }

  claim after.has_counts(ledger, to)

  prove every other: Cell {
    every k in 0..lanes {
      if sweep.holds(to, other) and ledger.slot_of(other) != 0 and sweep.pair(other) is some(pair) {
        1 <= ledger.slot_of(other) <= after.free.size
          and after.count_at(ledger.slot_of(other), k) == sweep.count(to, k, pair)
      }
    }
  } by {
    sweeps.lane_gains_a_cell(sweep, less, more, cell, k)
  }
}

// A cell enters the slot of an earlier one that has the same pair.
pub proof fn slot_is_joined(
  before: Slots,
  after: Slots,
  ledger: Ledger,
  cell: Cell,
  earlier: Cell,
  slot: SlotId,
  increments: [u16],
  old_matches: [u32],
  found: [u16],
  matches: [u32],
) {
  spec sweep = ledger.sweep
  spec (less, more) = (entering(sweep, cell.step, cell.at), entering(sweep, cell.step, cell.at + 1))
  spec listed = ledger.with_slot(cell, slot)

  require before.keep(ledger, less), sweep.has_totals(less, old_matches), cell.step >= 0
  require sweep.holds(less, earlier),
    sweep.pair(earlier) == sweep.pair(cell),
    ledger.slot_of(earlier) == slot,
    slot != 0
  require after.has_added_cell(before, ledger, cell, slot, increments, found)
  require old_matches.size == lanes, found.size == lanes, matches.size == lanes
  require every k in 0..lanes { matches[k] == old_matches[k] +% u32(found[k]) }

  claim after.keep(listed, more) and sweep.has_totals(more, matches)

  prove sweep.differ_by(less, more, cell)
  departure_is_listed(
    before,
    after,
    ledger,
    cell.step,
    cell.at,
    cell.at + 1,
    cell,
    slot,
    increments,
    found,
  )
  prove every other: Cell {
    if sweep.holds(less, other) {
      (sweep.pair(other) == sweep.pair(cell)) == (ledger.slot_of(other) == slot)
    }
  }

  prove listed.tells_apart(more)
  departure = Departure { slot, increment: u16(sweep.increment(cell)) }
  unfold after.has_added(before, departure, ledger.leaving_step(cell), increments, found)
  amounts_are_read(sweep, increments, cell)
  slot_is_in_use(before, ledger, less, earlier)
  if sweep.pair(cell) is some(pair) {
    prove every k in 0..lanes {
      after.count_at(slot, k) == sweep.count(more, k, pair) and matches[k] == sweep.matches(more, k)
    } by {
      sweeps.lane_gains_a_cell(sweep, less, more, cell, k)
      sweeps.lane_fits(sweep, more, k, cell.step)
    }
  }

  counts_follow(before, after, listed, less, more, less, more, cell)
  other_slots_stay(before, after, slot)
  nothing_is_wasted(before, after, ledger, listed, less, more, slot)
}

// Whether all is right before a step.
pub spec fn Ledger.is_before(
  self,
  slots: Slots,
  increments: [u16],
  matches: [u32],
  step: Int,
) -> Bool {
  step >= 0
    and slots.keep(self, before_step(step))
    and @sweep.has_increments(increments)
    and @sweep.has_totals(before_step(step), matches)
}

// The same once the step's pairs have left.
pub spec fn Ledger.is_after(self, slots: Slots, matches: [u32], step: Int) -> Bool {
  slots.keep(@after(step), entering(@sweep, step, 0))
    and @sweep.has_totals(entering(@sweep, step, 0), matches)
}

// What's held once the first few of a step's departures are done.
spec fn Ledger.leaving(self, step: Int, done: Int) -> Held {
  due = @due_at(step)
  Held { step, left: @sweep.size, entered: 0, late: due[min(max(done, 0), due.size)..] }
}

spec fn Ledger.is_leaving(
  self,
  slots: Slots,
  increments: [u16],
  matches: [u32],
  step: Int,
  done: Int,
) -> Bool {
  opaque

  step >= 0
    and @is_valid()
    and @sweep.has_increments(increments)
    and @tells_apart(before_step(step))
    and @lists(before_step(step))
    and @has_rows(slots.departures, slots.row_ends, slots.row_size)
    and slots.frees_at_zero()
    and slots.has_counts(self, @leaving(step, done))
    and slots.waste_nothing(self, @leaving(step, done))
    and @sweep.has_totals(@leaving(step, done), matches)
}

// The cells that are due in a step are those with slots that leave then.
proof fn due_cells_leave(ledger: Ledger, step: Int, cell: Cell) {
  require ledger.is_valid(), ledger.lists(before_step(step)), step >= 0

  spec is_due = ledger.sweep.pair(cell) is not none
    and ledger.slot_of(cell) != 0
    and ledger.leaving_step(cell) == step

  claim ledger.due_at(step).count_of(cell) == Int(is_due)
    and ledger.due_at(step).has(cell) == is_due

  unfold ledger.lists(before_step(step))
  if ledger.sweep.holds(before_step(step), cell) {
    rows_are_apart(ledger, ledger.leaving_step(cell), step)
  }
}

proof fn lone_cells_leave(slots: Slots, ledger: Ledger, matches: [u32], step: Int, left: Int) {
  spec (sweep, first) = (ledger.sweep, before_step(step))
  spec less = Held { step, left, entered: 0, late: ledger.due_at(step) }

  require ledger.is_valid(), ledger.tells_apart(first), ledger.lists(first), step >= 0, left >= 0
  require slots.has_counts(ledger, first), sweep.has_totals(first, matches)
  decreases left

  claim slots.has_counts(ledger, less) and sweep.has_totals(less, matches)

  prove every cell: Cell {
    less.late.has(cell)
      == (sweep.pair(cell) is not none
        and ledger.slot_of(cell) != 0
        and ledger.leaving_step(cell) == step)
  }

  if left == 0 {
    counts_agree(slots, ledger, first, less)
  } else {
    lone_cells_leave(slots, ledger, matches, step, left - 1)
    (more, cell) =
      (Held { ..less, left: left - 1 }, Cell { at: left - 1, step: step - sweep.stay(left - 1) })
    if less.late.has(cell) {
      counts_agree(slots, ledger, more, less)
    } else {
      lone_cell_needs_nothing(slots, ledger, less, more, cell)
    }
  }
}

proof fn leaving_begins(
  ledger: Ledger,
  slots: Slots,
  increments: [u16],
  matches: [u32],
  step: Int,
) {
  require ledger.is_before(slots, increments, matches, step)

  claim ledger.is_leaving(slots, increments, matches, step, 0)

  lone_cells_leave(slots, ledger, matches, step, ledger.sweep.size)

  nothing_is_wasted(slots, slots, ledger, ledger, before_step(step), ledger.leaving(step, 0), 0)
}

spec fn Slots.has_removed(
  self,
  before: Slots,
  departure: Departure,
  increments: [u16],
  lost: [u16],
) -> Bool {
  @departures == before.departures
    and @row_ends == before.row_ends
    and @row_size == before.row_size
    and 0 <= before.free_size < before.free.size
    and @free == before.free.with_item_at(before.free_size, departure.slot)
    and @free_size == before.free_size + Int(@is_zero(departure.slot))
    and @differ_only_in(before, departure.slot)
    and lost.size == lanes
    and every k in 0..lanes {
      amount = amount_at(increments, departure.increment + k)
      is_counted_out(
        before.count_at(departure.slot, k),
        amount,
        @count_at(departure.slot, k),
        lost[k],
      )
    }
}

proof fn slot_is_freed_at_zero(
  before: Slots,
  after: Slots,
  departure: Departure,
  increments: [u16],
  lost: [u16],
) {
  spec slot = departure.slot

  require before.frees_at_zero(), after.has_removed(before, departure, increments, lost)
  require 1 <= slot <= before.free.size, not before.is_zero(slot)

  claim after.frees_at_zero()

  other_slots_stay(before, after, slot)
  prove after.free_list() == before.free_list() + if after.is_zero(slot) { [slot] } else { [] }
}

proof fn next_cell_is_due(ledger: Ledger, step: Int, done: Int) {
  spec (sweep, due) = (ledger.sweep, ledger.due_at(step))
  spec (less, more) = (ledger.leaving(step, done + 1), ledger.leaving(step, done))

  require ledger.is_valid(), ledger.lists(before_step(step)), ledger.tells_apart(before_step(step))
  require step >= 0, 0 <= done < due.size

  claim sweep.differ_by(less, more, due[done])
    and sweep.holds(more, due[done])
    and ledger.slot_of(due[done]) != 0
  claim ledger.tells_apart(more) and sweep.is_among(less, step - 1)

  due_cells_leave(ledger, step, due[done])
  prove every cell: Cell {
    not sweep.holds(more, cell) or sweep.holds(before_step(step), cell)
  }
}

proof fn cell_leaves(
  ledger: Ledger,
  before: Slots,
  after: Slots,
  increments: [u16],
  old_matches: [u32],
  lost: [u16],
  matches: [u32],
  step: Int,
  done: Int,
) {
  spec row = max(step, 0) % before.row_ends.size
  spec at = row * before.row_size + done

  require ledger.is_leaving(before, increments, old_matches, step, done)
  require done >= 0, 0 <= at < min(before.row_ends[row], before.departures.size)
  require after.has_removed(before, before.departures[at], increments, lost)
  require old_matches.size == lanes, matches.size == lanes
  require every k in 0..lanes { matches[k] == old_matches[k] -% u32(lost[k]) }

  claim ledger.is_leaving(after, increments, matches, step, done + 1)

  unfold ledger.is_leaving(before, increments, old_matches, step, done)
  next_cell_is_due(ledger, step, done)
  (sweep, cell, slot) = (ledger.sweep, ledger.due_at(step)[done], before.departures[at].slot)
  (less, more) = (ledger.leaving(step, done + 1), ledger.leaving(step, done))
  prove ledger.is_departure(before.departures[at], cell)
  slot_is_in_use(before, ledger, more, cell)
  slot_is_freed_at_zero(before, after, before.departures[at], increments, lost)
  if sweep.pair(cell) is some(pair) {
    prove every k in 0..lanes {
      after.count_at(slot, k) == sweep.count(less, k, pair) and matches[k] == sweep.matches(less, k)
    } by {
      sweeps.lane_gains_a_cell(sweep, less, more, cell, k)
      sweeps.lane_fits(sweep, less, k, step - 1)
    }
  }

  counts_follow(before, after, ledger, more, less, less, more, cell)
  if not ledger.needs(less, slot) and sweep.pair(cell) is some(pair) {
    prove every k in 0..lanes { after.count_at(slot, k) == 0 } by {
      sweeps.lane_lacks(sweep, less, k, pair)
    }
  }

  nothing_is_wasted(before, after, ledger, ledger, more, less, slot)
}

proof fn leaving_ends(
  ledger: Ledger,
  before: Slots,
  after: Slots,
  increments: [u16],
  matches: [u32],
  step: Int,
) {
  spec row = max(step, 0) % before.row_ends.size
  spec done = max(before.row_ends[row] - row * before.row_size, 0)

  require ledger.is_leaving(before, increments, matches, step, done)
  require after == Slots { ..before, row_ends: after.row_ends },
    after.row_ends.size == before.row_ends.size
  require every i in 0..after.row_ends.size {
    after.row_ends[i] == if i == row { row * before.row_size } else { before.row_ends[i] }
  }

  claim ledger.is_after(after, matches, step)

  (next, held) = (ledger.after(step), entering(ledger.sweep, step, 0))
  prove row == ledger.row_of(step)
  prove ledger.leaving(step, done) == held
  prove next.tells_apart(held)
  prove every cell: Cell {
    if ledger.sweep.holds(before_step(step), cell) {
      (ledger.row_of(ledger.leaving_step(cell)) == row) == (ledger.leaving_step(cell) == step)
    }
  }

  prove next.lists(held)
  prove next.has_rows(after.departures, after.row_ends, after.row_size)
  prove after.frees_at_zero()
  prove after.has_counts(next, held)
  nothing_is_wasted(before, after, ledger, next, held, held, 0)
}
