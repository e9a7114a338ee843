// Counts pairs in a hash table with linear probing, and keeps the sums that uniformity needs.
//
// A slot is free just when its count is zero. There are no tombstones: when a count reaches zero,
// the pairs that had probed past its slot move back. So the table never needs to be rebuilt.
import ./keys { PairKey, has_equal_levels }

// Up to here a count fits in 32 bits, and a window's sums of squares fit in an Int.
pub const max_pairs = 1 << 30

pub type Capacity = Int where 0 <= it <= max_pairs

// A collision costs a mispredicted branch, which takes longer than the rest of an update. So a
// table is kept almost empty, for as long as that doesn't push it out of the processor's caches.
const sparse_slots_per_pair = 32
const max_sparse_slots = 1 << 19
const dense_slots_per_pair = 2

// A free slot's key means nothing.
type Slot { key: PairKey, count: u32 }

pub type PairTable {
  slots: List<Slot>,
  shift: Shift,
  capacity: Capacity,

  // The sum of the counts.
  pub readonly total: Int = 0,

  // The sum of the squared counts, and the part of it that's from pairs of equal levels.
  pub readonly squares: Int = 0,
  pub readonly equal_level_squares: Int = 0,
}

// A key is shifted right by this much to give its home, the first slot that it tries.
type Shift = Int where 1 <= it <= 31

// Returns an empty table, whose counts may add up to at most `capacity`.
pub fn PairTable.new(capacity: Capacity) -> PairTable {
  bits = index_bits(capacity)
  PairTable { slots: List.filled(1 << bits, Slot { key: 0, count: 0 }), shift: 32 - bits, capacity }
}

fn index_bits(capacity: Capacity) -> Int {
  // A search ends at a free slot, so there always has to be one.
  claim 1 <= result <= 31 and 1 << result > capacity

  sparse = min(capacity * sparse_slots_per_pair, max_sparse_slots)
  wanted = max(sparse, capacity * dense_slots_per_pair)
  var bits = 1
  while 1 << bits < wanted {
    decreases 31 - bits

    bits += 1
  }

  bits
}

// Adds one to the count of each key.
pub fn PairTable.add(edit self, pairs: [PairKey]) {
  require pairs.size <= @capacity - @total

  edit slots = @slots[..]
  shift = @shift
  var squares = @squares, equal_level_squares = @equal_level_squares
  for key in pairs {
    at = find_slot(slots, shift, key)
    count = slots[at].count
    slots[at] = Slot { key, count: count + 1 }

    step = square_step(count)
    squares += step
    equal_level_squares += if has_equal_levels(key) { step } else { 0 }
  }

  @total += pairs.size
  (@squares, @equal_level_squares) = (squares, equal_level_squares)
}

// Takes one from the count of each key. It panics if that count is already zero.
pub fn PairTable.remove(edit self, pairs: [PairKey]) {
  edit slots = @slots[..]
  shift = @shift
  var squares = @squares, equal_level_squares = @equal_level_squares
  for key in pairs {
    at = find_slot(slots, shift, key)
    count = slots[at].count - 1
    slots[at] = Slot { key, count }

    if leaves_gap(count, slots[next_slot(slots, at)].count) { close_gap(edit slots, shift, at) }

    step = square_step(count)
    squares -= step
    equal_level_squares -= if has_equal_levels(key) { step } else { 0 }
  }

  @total -= pairs.size
  (@squares, @equal_level_squares) = (squares, equal_level_squares)
}

pub fn PairTable.count(self, key: PairKey) -> Int { @slots[find_slot(@slots, @shift, key)].count }

// Calls visit with the key and the count in each slot that's in use.
pub fn PairTable.each<E>(self, visit: fn(PairKey, Int) fails E) fails E {
  for slot in @slots {
    if slot.count != 0 { visit(slot.key, slot.count) }
  }
}

fn square_step(count: u32) -> Int {
  claim result == (count + 1) * (count + 1) - count * count

  2 * Int(count) + 1
}

// Returns the slot that has the key, or else the free one where it belongs.
inline fn find_slot(slots: [Slot], shift: Shift, key: PairKey) -> Int {
  var at = home_slot(shift, key)
  while is_taken_by_another(slots[at], key) { at = next_slot(slots, at) }
  at
}

// Either half of this test is hard to predict, but both are seldom true. Arithmetic makes them one
// branch, in fewer instructions than `&` of two comparisons takes.
fn is_taken_by_another(slot: Slot, key: PairKey) -> Bool {
  claim result == (slot.count != 0 and slot.key != key)

  u64(slot.key ^ key) * u64(slot.count) != 0
}

// Whether a slot has been freed just before one that's in use. This is one branch too.
fn leaves_gap(count: u32, next_count: u32) -> Bool {
  claim result == (count == 0 and next_count != 0)

  ((Int(count) - 1) & -Int(next_count)) < 0
}

// Fills a slot that was just freed, if a later pair could otherwise no longer be found, and does
// the same for the slot which that pair leaves.
fn close_gap(edit slots: [Slot], shift: Shift, freed: Int) {
  var gap = freed, at = next_slot(slots, freed)
  while slots[at].count != 0 {
    if distance(slots, home_slot(shift, slots[at].key), at) >= distance(slots, gap, at) {
      slots[gap] = slots[at]
      slots[at].count = 0
      gap = at
    }

    at = next_slot(slots, at)
  }
}

fn home_slot(shift: Shift, key: PairKey) -> Int { Int(key) >> shift }

// The number of slots is a power of two, and the first slot follows the last.
fn next_slot(slots: [Slot], at: Int) -> Int { (at + 1) & (slots.size - 1) }

fn distance(slots: [Slot], from: Int, to: Int) -> Int { (to - from) & (slots.size - 1) }
