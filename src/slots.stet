// The counts of the pairs that repeat in a chained table. A slot is taken for two pairs with the
// same levels, and is free again as soon as the last of them has left.
import masks
import ./counting { count_in, count_out }
import ./strip { Step, increments_size, strip_width }

const lanes = strip_width

// Slot 0 is never taken, so that it can stand for none.
pub type SlotId = u16

pub type Slots {
  counts: List<u16>,

  // The first `free_size` of these are the slots whose counts are all zero.
  free: List<SlotId> = [],
  free_size: Int = 0,

  // A ring with a row for each step to come, which lists the pairs that leave their slots then.
  departures: List<Departure>,
  row_ends: List<Size>,
  row_size: Size,
}

type Departure { slot: SlotId, increment: u16 }

// Up to `row_size` pairs may leave in one step. A pair stays for fewer steps than `rows`.
pub fn Slots.new(rows: Size, row_size: Size) -> Slots {
  require rows.is_power_of_two()

  Slots {
    counts: List.filled(lanes, 0),
    departures: List.filled(rows * row_size, Departure { slot: 0, increment: 0 }),
    row_ends: List.filled_by(rows, row => row * row_size),
    row_size,
  }
}

// Makes sure that there are at least this many free slots.
pub fn Slots.reserve(edit self, wanted: Int) {
  for _ in @free_size..wanted {
    @counts.grow_by(lanes, 0)
    @free.push(0)
    @free[@free_size] = u16(@free.size)
    @free_size += 1
  }
}

// Returns the slot that was freed last, which is likeliest to be in the cache. There has to be one.
pub inline fn Slots.take_free(edit self) -> SlotId {
  @free_size -= 1
  @free[@free_size]
}

// Counts a pair in a slot until the step in which it `leaves`, and returns the matches that it
// makes.
pub inline fn Slots.add(
  edit self,
  slot: SlotId,
  increment: u16,
  leaves: u16,
  increments: [u16],
) -> [u16; lanes] {
  require increments.size == increments_size

  edit end = @row_ends[Int(leaves) & (@row_ends.size - 1)]
  @departures[end] = Departure { slot, increment }
  end += 1
  at = Int(increment)
  count_in<u16, lanes>(edit @counts.chunk(slot, lanes), increments[at..at + lanes])
}

// Takes the pairs that leave in a step from their slots, and frees each slot that reaches zero.
pub inline fn Slots.remove_due(
  edit self,
  step: Step,
  increments: [u16],
  edit matches: [u32; lanes],
) {
  require increments.size == increments_size

  row = step & (@row_ends.size - 1)
  for departure in @departures[row * @row_size..@row_ends[row]] {
    edit counts = @counts.chunk(departure.slot, lanes)
    at = Int(departure.increment)
    lost = count_out<u16, lanes>(edit counts, increments[at..at + lanes])
    for k in 0..lanes { matches[k] = matches[k] -% u32(lost[k]) }
    @free[@free_size] = departure.slot
    @free_size += Int(masks.bitmask_x32(k => counts[k] != 0) == 0)
  }

  @row_ends[row] = row * @row_size
}

// Returns how many slots are taken.
pub fn Slots.taken(self) -> Int { @free.size - @free_size }
