// Counts pairs in a slot that has a lane for each window of a strip.
//
// An increment is negated, modulo the size of a lane, and then subtracted. That's because -1 is
// also a mask that picks out the lanes of the pair's windows. So is -2, which only meets even
// counts.

// The type of a lane. Twice as many bytes fit in a vector, but they may overflow.
pub trait Count: Plain + Copy {
  const most: u16
  wrapping(n: u16) -> Self
  widened(self) -> u16
  plus(self, other: Self) -> Self
  minus(self, other: Self) -> Self
  masked(self, mask: Self) -> Self
}

pub u8 is Count {
  most = 255
  fn wrapping(n: u16) -> u8 { u8.wrap(n) }
  fn widened(self) -> u16 { self }
  fn plus(self, other: u8) -> u8 { self +% other }
  fn minus(self, other: u8) -> u8 { self -% other }
  fn masked(self, mask: u8) -> u8 { self & mask }
}

pub u16 is Count {
  most = 65_535
  fn wrapping(n: u16) -> u16 { n }
  fn widened(self) -> u16 { self }
  fn plus(self, other: u16) -> u16 { self +% other }
  fn minus(self, other: u16) -> u16 { self -% other }
  fn masked(self, mask: u16) -> u16 { self & mask }
}

// Adds a pair to a slot, and returns the matches that it makes in each window.
pub inline fn count_in<C: Count, n>(edit slot: [C], increment: [C]) -> [u16; n] {
  require slot.size == n, increment.size == n

  var matches = [u16(0); n]
  for k in 0..n {
    (before, change) = (slot[k], increment[k])
    matches[k] = before.masked(change).widened()
    slot[k] = before.minus(change)
  }

  matches
}

// Takes a pair from a slot, and returns the matches that it was in.
pub inline fn count_out<C: Count, n>(edit slot: [C], increment: [C]) -> [u16; n] {
  require slot.size == n, increment.size == n

  var matches = [u16(0); n]
  for k in 0..n {
    change = increment[k]
    after = slot[k].plus(change)
    matches[k] = after.masked(change).widened()
    slot[k] = after
  }

  matches
}
