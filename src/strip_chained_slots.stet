// The counts of the pairs that repeat in a chained table. A slot is taken for two pairs with the
// same levels, and is free again as soon as the last of them has left.
import masks
import ./proofs/strip_sweep as sweeps { Cell, Held, Sweep, before_step }
import ./strip { Step, increments_size, strip_width }
import ./strip_lanes { amount_of, count_in, count_out, is_counted_in, is_counted_out }

part proofs/strip_chained_slots

const lanes = strip_width

// Slot 0 is never taken, so that it can stand for none.
pub type SlotId = u16

pub type Slots {
  counts: List<u16>,

  // The first `free_size` of these are the slots whose counts are all zero.
  free: List<SlotId> = [],
  free_size: Int = 0,

  // A ring with a row for each step to come, which lists the pairs that leave their slots then.
  departures: List<Departure>,
  row_ends: List<Size>,
  row_size: Size,
}
  claim Int(@row_ends.size).is_power_of_two()

type Departure { slot: SlotId, increment: u16 }

// Up to `row_size` pairs may leave in one step. A pair stays for fewer steps than `rows`.
pub fn Slots.new(rows: Size, row_size: Size) -> Slots {
  require rows.is_power_of_two()

  claim result.is_idle(rows, row_size)

  Slots {
    counts: List.filled(lanes, 0),
    departures: List.filled(rows * row_size, Departure { slot: 0, increment: 0 }),
    row_ends: List.filled_by(rows, row => row * row_size),
    row_size,
  }
}

// Makes sure that there are at least this many free slots.
pub fn Slots.reserve(edit self, wanted: Int) {
  claim @has_grown(old self)

  for _ in @free_size..wanted {
    invariant @has_grown(old self)

    spec before = self
    @counts.grow_by(lanes, 0)
    @free.push(0)
    @free[@free_size] = u16(@free.size)
    @free_size += 1
    proof slot_is_made(before, self)
  }
}

// Returns the slot that was freed last, which is likeliest to be in the cache. There has to be one.
pub inline fn Slots.take_free(edit self) -> SlotId {
  claim @has_taken(old self, result)

  @free_size -= 1
  @free[@free_size]
}

// Counts a pair in a slot until the step in which it `leaves`, and returns the matches that it
// makes.
pub inline fn Slots.add(
  edit self,
  slot: SlotId,
  increment: u16,
  leaves: u16,
  increments: [u16],
) -> [u16; lanes] {
  require increments.size == increments_size

  claim @has_added(old self, Departure { slot, increment }, leaves, increments, result)

  edit end = @row_ends[Int(leaves) & (@row_ends.size - 1)]
  @departures[end] = Departure { slot, increment }
  end += 1
  at = Int(increment)
  count_in<u16, lanes>(edit @counts.chunk(slot, lanes), increments[at..at + lanes])
}

// Takes the pairs that leave in a step from their slots, and frees each slot that reaches zero.
pub inline fn Slots.remove_due(
  edit self,
  step: Step,
  increments: [u16],
  edit matches: [u32; lanes],
) {
  require increments.size == increments_size

  claim every ledger: Ledger {
    if ledger.is_before(old self, increments, old matches, step) {
      ledger.is_after(self, matches, step)
    }
  }

  row = step & (@row_ends.size - 1)
  prove every ledger: Ledger {
    if ledger.is_before(self, increments, matches, step) {
      ledger.is_leaving(self, increments, matches, step, 0)
    }
  } by {
    leaving_begins(ledger, self, increments, matches, step)
  }

  first = row * @row_size
  for at in first..@row_ends[row] {
    invariant every ledger: Ledger {
      if ledger.is_before(old self, increments, old matches, step) {
        ledger.is_leaving(self, increments, matches, step, at - first)
      }
    }

    spec (before, old_matches) = (self, matches)
    lost = @remove(@departures[at], increments)
    for k in 0..lanes { matches[k] = matches[k] -% u32(lost[k]) }
    prove every ledger: Ledger {
      if ledger.is_leaving(before, increments, old_matches, step, at - first) {
        ledger.is_leaving(self, increments, matches, step, at + 1 - first)
      }
    } by {
      cell_leaves(ledger, before, self, increments, old_matches, lost, matches, step, at - first)
    }
  }

  spec before = self
  @row_ends[row] = first
  prove every ledger: Ledger {
    if ledger.is_before(old self, increments, old matches, step) {
      ledger.is_after(self, matches, step)
    }
  } by {
    leaving_ends(ledger, before, self, increments, matches, step)
  }
}

// Takes a pair from its slot, and returns the matches that it was in.
inline fn Slots.remove(edit self, departure: Departure, increments: [u16]) -> [u16; lanes] {
  claim @has_removed(old self, departure, increments, result)

  edit counts = @counts.chunk(departure.slot, lanes)
  at = Int(departure.increment)
  lost = count_out<u16, lanes>(edit counts, increments[at..at + lanes])
  @free[@free_size] = departure.slot
  is_zero = masks.bitmask_x32(k => counts[k] != 0) == 0
  @free_size += Int(is_zero)
  lost
}

// Returns how many slots are taken.
pub fn Slots.taken(self) -> Int { @free.size - @free_size }

// Whenever a table is between two of its pairs, a slot is free just if none of its windows needs
// it.
pub proof fn just_needed_slots_are_taken(slots: Slots, ledger: Ledger, held: Held, slot: SlotId) {
  require slots.keep(ledger, held), 1 <= slot <= slots.free.size

  claim (slots.free_list().count_of(slot) == 0) == ledger.needs(held, slot)

  prove every cell: Cell {
    if ledger.sweep.holds(held, cell) and ledger.slot_of(cell) == slot { not slots.is_zero(slot) }
  } by {
    slot_is_in_use(slots, ledger, held, cell)
  }
}
