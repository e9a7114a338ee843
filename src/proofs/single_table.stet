// Why a search of the table ends, and finds its key if that's there.
part of single_table

// How far a search has to go from one slot to another.
spec fn probes(size: Int, from: Int, to: Int) -> Int {
  if to >= from { to - from } else { to - from + size }
}

spec fn fits_shift(slots: [Slot], shift: Shift) -> Bool {
  slots.size == 1 << (32 - shift) and Int(slots.size).is_power_of_two()
}

// Whether a search for the key in slot `at` passes the slot `passed`.
spec fn passes(slots: [Slot], shift: Shift, at: Int, passed: Int) -> Bool {
  require 0 <= at < slots.size

  home = home_slot(shift, slots[at].key)
  slots[at].count != 0 and probes(slots.size, home, passed) < probes(slots.size, home, at)
}

// No search stops at a free slot before it gets to its key.
spec fn has_no_gaps(slots: [Slot], shift: Shift) -> Bool {
  every at in 0..slots.size {
    every passed in 0..slots.size {
      if passes(slots, shift, at, passed) { slots[passed].count != 0 }
    }
  }
}

// The only free slot that a search meets is `gap`, and none for a slot between that and `next`
// does.
spec fn has_one_gap(slots: [Slot], shift: Shift, gap: Int, next: Int) -> Bool {
  every at in 0..slots.size {
    every passed in 0..slots.size {
      if passes(slots, shift, at, passed) and slots[passed].count == 0 {
        passed == gap and probes(slots.size, gap, at) >= probes(slots.size, gap, next)
      }
    }
  }
}

spec fn has_no_twins(slots: [Slot]) -> Bool {
  every a in 0..slots.size {
    every b in 0..slots.size {
      if slots[a].count != 0 and slots[b].count != 0 and slots[a].key == slots[b].key { a == b }
    }
  }
}

spec fn share_of(slot: Slot, key: PairKey) -> Int {
  if slot.key == key { slot.count } else { 0 }
}

// A key's count, wherever in the table it is.
spec fn stored(slots: [Slot], key: PairKey) -> Int { slots.sum(slot => share_of(slot, key)) }

spec fn stored_total(slots: [Slot]) -> Int { slots.sum(slot => Int(slot.count)) }

spec fn stores(slots: [Slot], shift: Shift, pairs: [Pair]) -> Bool {
  fits_shift(slots, shift)
    and has_no_gaps(slots, shift)
    and has_no_twins(slots)
    and stored_total(slots) == pairs.size
    and every key: PairKey { stored(slots, key) == pairs.count_of(levels_of(key)) }
}

// The bits that are set are just those of the slots that are in use.
spec fn marks(in_use: [u64], slots: [Slot]) -> Bool {
  every at: Int {
    is_set(in_use, at) == (0 <= at < slots.size and slots[at].count != 0)
  }
}

// The same slots are in use as before, except that `to` is free in place of `from`.
spec fn is_gap_moved(before: [Slot], after: [Slot], from: Int, to: Int) -> Bool {
  after.size == before.size
    and 0 <= to < after.size
    and (to == from or before[to].count != 0)
    and every at in 0..after.size {
      (after[at].count != 0) == (at != to and (at == from or before[at].count != 0))
    }
}

spec fn free_slot(slots: [Slot]) -> Int {
  opaque

  claim if stored_total(slots) < slots.size {
    0 <= result < slots.size and slots[result].count == 0
  }

  slots.find_where(slot => slot.count == 0) else 0
}

// Where a search for the key ends.
spec fn is_slot_for(slots: [Slot], shift: Shift, key: PairKey, at: Int) -> Bool {
  home = home_slot(shift, key)
  0 <= at < slots.size
    and (slots[at].count == 0 or slots[at].key == key)
    and every passed in 0..slots.size {
      if probes(slots.size, home, passed) < probes(slots.size, home, at) {
        slots[passed].count != 0 and slots[passed].key != key
      }
    }
}

proof fn no_other_slot_has_it(slots: [Slot], shift: Shift, key: PairKey, at: Int) {
  require fits_shift(slots, shift), has_no_gaps(slots, shift), has_no_twins(slots)
  require is_slot_for(slots, shift, key, at)

  claim every other in 0..slots.size { other == at or share_of(slots[other], key) == 0 }
  claim stored(slots, key) == slots[at].count
}

proof fn slot_is_found(slots: [Slot], at: Int) {
  require has_no_twins(slots), 0 <= at < slots.size, slots[at].count != 0

  spec key = slots[at].key

  claim stored(slots, key) == slots[at].count
}

proof fn adding_keeps_the_table(slots: [Slot], shift: Shift, pairs: [Pair], at: Int, slot: Slot) {
  require stores(slots, shift, pairs), is_slot_for(slots, shift, slot.key, at)
  require slot.count == slots[at].count + 1

  spec after = slots.with_item_at(at, slot)

  claim slots[at].count == pairs.count_of(levels_of(slot.key))
  claim stores(after, shift, pairs + [levels_of(slot.key)])

  no_other_slot_has_it(slots, shift, slot.key, at)
  prove has_no_gaps(after, shift)
  prove every key: PairKey {
    stored(after, key) == (pairs + [levels_of(slot.key)]).count_of(levels_of(key))
  } by {
    keys_differ(key, slot.key)
  }
}

proof fn removing_leaves_one_gap(slots: [Slot], shift: Shift, pairs: [Pair], at: Int, slot: Slot) {
  require stores(slots, shift, pairs), is_slot_for(slots, shift, slot.key, at)
  require slot.count == slots[at].count - 1

  spec after = slots.with_item_at(at, slot)
  spec rest = without_one(pairs, levels_of(slot.key))
  spec next = if at + 1 == slots.size { 0 } else { at + 1 }

  claim slots[at].count == pairs.count_of(levels_of(slot.key))
  claim has_no_twins(after) and has_one_gap(after, shift, at, next)
  claim if slot.count != 0 or after[next].count == 0 { has_no_gaps(after, shift) }
  claim stored_total(after) == rest.size
  claim every key: PairKey { stored(after, key) == rest.count_of(levels_of(key)) } by {
    keys_differ(key, slot.key)
    sum_with(slots, at, slot, each => share_of(each, key))
  }

  no_other_slot_has_it(slots, shift, slot.key, at)
}

// A search that passed the gap would have to pass the free slot after it too.
proof fn gap_is_harmless(slots: [Slot], shift: Shift, gap: Int, next: Int) {
  require fits_shift(slots, shift), 0 <= gap < slots.size, 0 <= next < slots.size, gap != next
  require has_one_gap(slots, shift, gap, next), slots[next].count == 0

  claim has_no_gaps(slots, shift)
}

// The pair at `at` moves back into the gap if its search passes that, and otherwise stays.
proof fn gap_moves_on(slots: [Slot], shift: Shift, gap: Int, at: Int) {
  require fits_shift(slots, shift), 0 <= gap < slots.size, 0 <= at < slots.size
  require slots[gap].count == 0, slots[at].count != 0
  require has_no_twins(slots), has_one_gap(slots, shift, gap, at)

  spec next = if at + 1 == slots.size { 0 } else { at + 1 }
  spec moved = slots.with_item_at(gap, slots[at]).with_item_at(at, Slot { ..slots[at], count: 0 })

  claim if passes(slots, shift, at, gap) {
    has_one_gap(moved, shift, at, next)
  } else {
    has_one_gap(slots, shift, gap, next)
  }

  claim has_no_twins(moved) and stored_total(moved) == stored_total(slots)
  claim every key: PairKey { stored(moved, key) == stored(slots, key) }
}
