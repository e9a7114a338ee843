// Counts pairs in a slot that has a lane for each window of a strip.
//
// An increment is negated, modulo the size of a lane, and then subtracted. That's because -1 is
// also a mask that picks out the lanes of the pair's windows. So is -2, which only meets even
// counts.

// The type of a lane. Twice as many bytes fit in a vector, but they may overflow.
pub trait Count: Plain + Copy {
  const most: u16

  wrapping(n: u16) -> Self
    claim result.widened() == n & Self.most

  widened(self) -> u16
    claim result <= Self.most and (Self.most == 255 or Self.most == 65_535)

  plus(self, other: Self) -> Self
    claim result.widened() == (@widened() +% other.widened()) & Self.most

  minus(self, other: Self) -> Self
    claim result.widened() == (@widened() -% other.widened()) & Self.most

  masked(self, mask: Self) -> Self
    claim result.widened() == @widened() & mask.widened()
}

pub u8 is Count {
  most = 255
  fn wrapping(n: u16) -> u8 { u8.wrap(n) }
  fn widened(self) -> u16 { self }
  fn plus(self, other: u8) -> u8 { self +% other }
  fn minus(self, other: u8) -> u8 { self -% other }
  fn masked(self, mask: u8) -> u8 { self & mask }
}

pub u16 is Count {
  most = 65_535
  fn wrapping(n: u16) -> u16 { n }
  fn widened(self) -> u16 { self }
  fn plus(self, other: u16) -> u16 { self +% other }
  fn minus(self, other: u16) -> u16 { self -% other }
  fn masked(self, mask: u16) -> u16 { self & mask }
}

// What an increment's lane adds to a count.
pub spec fn amount_of<C: Count>(change: C) -> Int {
  if change.widened() == 0 { 0 } else { Int(C.most) + 1 - change.widened() }
}

// Whether an increment's lane can serve as a mask for this count.
pub spec fn can_mask(amount: Int, count: Int) -> Bool {
  amount == 1 or (amount == 2 and count % 2 == 0)
}

// Whether a lane went from `before` to `after` and found `matches`, as adding a pair should.
pub spec fn is_counted_in(before: Int, amount: Int, most: Int, after: Int, matches: Int) -> Bool {
  if amount == 0 { return after == before and matches == 0 }
  not can_mask(amount, before)
    or (matches == before and (before + amount > most or after == before + amount))
}

pub spec fn is_counted_out(before: Int, amount: Int, after: Int, matches: Int) -> Bool {
  if amount == 0 { return after == before and matches == 0 }
  not can_mask(amount, before) or before < amount or (after == before - amount and matches == after)
}

// Adds a pair to a slot, and returns the matches that it makes in each window.
pub inline fn count_in<C: Count, n>(edit slot: [C], increment: [C]) -> [u16; n] {
  require slot.size == n, increment.size == n

  claim every k in 0..n {
    is_counted_in(
      (old slot)[k].widened(),
      amount_of(increment[k]),
      C.most,
      slot[k].widened(),
      result[k],
    )
  }

  var matches = [u16(0); n]
  for k in 0..n {
    (before, change) = (slot[k], increment[k])
    matches[k] = before.masked(change).widened()
    slot[k] = before.minus(change)
  }

  matches
}

// Takes a pair from a slot, and returns the matches that it was in.
pub inline fn count_out<C: Count, n>(edit slot: [C], increment: [C]) -> [u16; n] {
  require slot.size == n, increment.size == n

  claim every k in 0..n {
    is_counted_out((old slot)[k].widened(), amount_of(increment[k]), slot[k].widened(), result[k])
  }

  var matches = [u16(0); n]
  for k in 0..n {
    change = increment[k]
    after = slot[k].plus(change)
    matches[k] = after.masked(change).widened()
    slot[k] = after
  }

  matches
}
