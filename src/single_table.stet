// Counts pairs in a hash table with linear probing, and keeps the sums that uniformity needs.
//
// A slot is free just when its count is zero. There are no tombstones: when a count reaches zero,
// the pairs that had probed past its slot move back. So the table never needs to be rebuilt.
import masks
import ./single_bitmap { clear_bit_if, is_set, set_bit, word_bits }
import ./single_keys {
  PairKey, has_equal_levels, key_shows_equal_levels, keys_differ, levels_of, pairs_of,
}
import ./spec/tally {
  Pair, are_same_pairs, squares_after_adding, squares_after_removing, without_one,
}

part proofs/single_table

// Up to here a count fits in 32 bits, and a window's sums of squares fit in an Int.
pub const max_pairs = 1 << 30

pub type Capacity = Int where 0 <= it <= max_pairs

// A collision costs a mispredicted branch, which takes longer than the rest of an update. So a
// table is kept almost empty, for as long as that doesn't push it out of the processor's caches.
const sparse_slots_per_pair = 32
const max_sparse_slots = 1 << 19
const dense_slots_per_pair = 2

// A free slot's key means nothing.
type Slot { key: PairKey, count: u32 }

pub type PairTable {
  slots: List<Slot>,
  shift: Shift,
  capacity: Capacity,

  // A bit for each slot that's in use. Most are free, and this lets `each` skip them.
  in_use: List<u64>,

  // The sum of the counts.
  pub readonly total: Int = 0,

  // The sum of the squared counts, and the part of it that's from pairs of equal levels.
  pub readonly squares: Int = 0,
  pub readonly equal_level_squares: Int = 0,

  // The pairs that have been added and not removed.
  pub readonly held: ProofOnly<List<Pair>> = proof_only([]),
}
  claim stores(@slots, @shift, @held) and marks(@in_use, @slots)
  claim @total == @held.size and @total <= @capacity < @slots.size
  claim @squares == tally.squares(@held)
  claim @equal_level_squares == tally.equal_level_squares(@held)

// A key is shifted right by this much to give its home, the first slot that it tries.
type Shift = Int where 1 <= it <= 31

// Returns an empty table, whose counts may add up to at most `capacity`.
pub fn PairTable.new(capacity: Capacity) -> PairTable {
  claim result.held == []

  bits = index_bits(capacity)
  PairTable {
    slots: List.filled(1 << bits, Slot { key: 0, count: 0 }),
    shift: 32 - bits,
    capacity,
    in_use: List.filled((1 << bits).ceil_div(word_bits), 0),
  }
}

fn index_bits(capacity: Capacity) -> Int {
  // A search ends at a free slot, so there always has to be one.
  claim 1 <= result <= 31 and 1 << result > capacity

  sparse = min(capacity * sparse_slots_per_pair, max_sparse_slots)
  wanted = max(sparse, capacity * dense_slots_per_pair)
  var bits = 1
  while 1 << bits < wanted {
    decreases 31 - bits

    bits += 1
  }

  bits
}

// Adds one to the count of each key.
pub fn PairTable.add(edit self, pairs: [PairKey]) {
  require pairs.size <= @capacity - @total

  claim @held == old @held + pairs_of(pairs)
  claim terminates

  edit slots = @slots[..]
  edit in_use = @in_use[..]
  shift = @shift
  var squares = @squares, equal_level_squares = @equal_level_squares
  spec var held = old @held
  for key in pairs {
    at = find_slot(slots, shift, key)
    count = slots[at].count
    proof adding_keeps_the_table(slots, shift, held, at, Slot { key, count: count + 1 })
    slots[at] = Slot { key, count: count + 1 }
    set_bit(edit in_use, at)

    step = square_step(count)
    squares += step
    equal_level_squares += if has_equal_levels(key) { step } else { 0 }
    proof squares_after_adding(held, levels_of(key))
    proof key_shows_equal_levels(key)
    spec held = held + [levels_of(key)]
  }

  @total += pairs.size
  (@squares, @equal_level_squares) = (squares, equal_level_squares)
  @held = proof_only(held)
}

// Takes one from the count of each key. It panics if that count is already zero.
pub fn PairTable.remove(edit self, pairs: [PairKey]) {
  claim are_same_pairs(@held + pairs_of(pairs), old @held)
  claim terminates

  edit slots = @slots[..]
  edit in_use = @in_use[..]
  shift = @shift
  var squares = @squares, equal_level_squares = @equal_level_squares
  spec var held = old @held
  for done, key in pairs {
    invariant are_same_pairs(held + pairs_of(pairs[..done]), old @held)
    invariant held.size == old @total - done
    invariant stores(slots, shift, held) and marks(in_use, slots)
    invariant squares == tally.squares(held)
    invariant equal_level_squares == tally.equal_level_squares(held)

    at = find_slot(slots, shift, key)
    count = slots[at].count - 1
    proof removing_leaves_one_gap(slots, shift, held, at, Slot { key, count })
    slots[at] = Slot { key, count }

    is_gap = leaves_gap(count, slots[next_slot(slots, at)].count)
    freed = if is_gap { close_gap(edit slots, shift, at) } else { at }
    clear_bit_if(edit in_use, freed, count == 0)

    step = square_step(count)
    squares -= step
    equal_level_squares -= if has_equal_levels(key) { step } else { 0 }
    proof squares_after_removing(held, levels_of(key))
    proof key_shows_equal_levels(key)
    prove pairs_of(pairs[..done + 1]) == pairs_of(pairs[..done]) + [levels_of(key)]
    spec held = without_one(held, levels_of(key))
  }

  @total -= pairs.size
  (@squares, @equal_level_squares) = (squares, equal_level_squares)
  @held = proof_only(held)
}

pub fn PairTable.count(self, key: PairKey) -> Int {
  claim result == @held.count_of(levels_of(key))
  claim terminates

  at = find_slot(@slots, @shift, key)
  proof no_other_slot_has_it(@slots, @shift, key, at)
  @slots[at].count
}

// Calls visit with the key and the count in each slot that's in use.
pub fn PairTable.each<E>(self, visit: fn(PairKey, Int) fails E) fails E {
  // It shows no slot twice and no free one, and unless visit fails it shows all the others.
  claim before show_slot(at, _, _) { show_slot(at) never called }
  claim before show_slot(at, slot, _) { @slots.get(at) == slot and slot.count != 0 }
  claim if succeeds {
    every at in 0..@slots.size { @slots[at].count == 0 or show_slot(at) called }
  }

  for word, bits in @in_use {
    var rest = bits
    spec var from = 0
    while rest != 0 {
      invariant 0 <= from <= word_bits
      invariant every k in 0..64 { has_bit(rest, k) == (k >= from and has_bit(bits, k)) }
      invariant every at: Int {
        (show_slot(at) called) == (is_set(@in_use, at) and at < word * word_bits + from)
      }

      decreases rest

      bit = masks.first_set_bit(rest)
      at = word * word_bits + bit
      show_slot(at, @slots[at], visit)
      rest = masks.clear_first_set_bit(rest)
      spec from = bit + 1
    }
  }
}

// Every call of `each`'s closure goes through here. Only the claims read the slot's place.
inline fn show_slot<E>(_at: Int, slot: Slot, visit: fn(PairKey, Int) fails E) fails E {
  visit(slot.key, slot.count)
}

// A pair whose count is zero has no slot, and each other pair has one slot, with its count.
pub proof fn only_held_pairs_have_slots(table: PairTable) {
  claim has_no_twins(table.slots)
  claim every at in 0..table.slots.size {
    slot = table.slots[at]
    slot.count == 0 or slot.count == table.held.count_of(levels_of(slot.key))
  } by {
    slot_is_found(table.slots, at)
  }
}

fn square_step(count: u32) -> Int {
  claim result == (count + 1) * (count + 1) - count * count

  2 * Int(count) + 1
}

// Returns the slot that has the key, or else the free one where it belongs.
inline fn find_slot(slots: [Slot], shift: Shift, key: PairKey) -> Int {
  proved require fits_shift(slots, shift), stored_total(slots) < slots.size
  claim is_slot_for(slots, shift, key, result)
  claim terminates

  spec free = free_slot(slots)
  var at = home_slot(shift, key)
  while is_taken_by_another(slots[at], key) {
    decreases probes(slots.size, at, free)

    at = next_slot(slots, at)
  }

  at
}

// Either half of this test is hard to predict, but both are seldom true. Arithmetic makes them one
// branch, in fewer instructions than `&` of two comparisons takes.
fn is_taken_by_another(slot: Slot, key: PairKey) -> Bool {
  claim result == (slot.count != 0 and slot.key != key)

  u64(slot.key ^ key) * u64(slot.count) != 0
}

// Whether a slot has been freed just before one that's in use. This is one branch too.
fn leaves_gap(count: u32, next_count: u32) -> Bool {
  claim result == (count == 0 and next_count != 0)

  ((Int(count) - 1) & -Int(next_count)) < 0
}

// Fills a slot that was just freed, if a later pair could otherwise no longer be found, and does
// the same for the slot which that pair leaves. Returns the slot that ends up free.
fn close_gap(edit slots: [Slot], shift: Shift, freed: Int) -> Int {
  proved require fits_shift(slots, shift), 0 <= freed < slots.size, slots[freed].count == 0
  proved require has_no_twins(slots), stored_total(slots) < slots.size - 1
  proved require has_one_gap(slots, shift, freed, next_slot(slots, freed))
  claim has_no_gaps(slots, shift) and has_no_twins(slots)
  claim stored_total(slots) == stored_total(old slots)
  claim every key: PairKey { stored(slots, key) == stored(old slots, key) }
  claim is_gap_moved(old slots, slots, freed, result)
  claim terminates

  // The loop stops at the latest at this slot, which was already free.
  spec free = free_slot(slots.with_item_at(freed, Slot { key: 0, count: 1 }))
  var gap = freed, at = next_slot(slots, freed)
  while slots[at].count != 0 {
    invariant slots[gap].count == 0 and slots[free].count == 0
    invariant 0 < probes(slots.size, gap, at) <= probes(slots.size, gap, free)
    invariant has_one_gap(slots, shift, gap, at) and has_no_twins(slots)
    invariant every key: PairKey { stored(slots, key) == stored(old slots, key) }
    decreases probes(slots.size, at, free)

    proof gap_moves_on(slots, shift, gap, at)
    if distance(slots, home_slot(shift, slots[at].key), at) >= distance(slots, gap, at) {
      slots[gap] = slots[at]
      slots[at].count = 0
      gap = at
    }

    at = next_slot(slots, at)
  }

  // No search can need the gap that's left.
  proof gap_is_harmless(slots, shift, gap, at)
  gap
}

fn home_slot(shift: Shift, key: PairKey) -> Int {
  claim 0 <= result < 1 << (32 - shift)

  Int(key) >> shift
}

// The number of slots is a power of two, and the first slot follows the last.
fn next_slot(slots: [Slot], at: Int) -> Int {
  claim if slots.size.is_power_of_two() and 0 <= at < slots.size {
    result == if at + 1 == slots.size { 0 } else { at + 1 }
  }

  (at + 1) & (slots.size - 1)
}

fn distance(slots: [Slot], from: Int, to: Int) -> Int {
  claim if slots.size.is_power_of_two() and 0 <= from < slots.size and 0 <= to < slots.size {
    result == probes(slots.size, from, to)
  }

  (to - from) & (slots.size - 1)
}
