// Packs a pair of gray levels into a key that is also its hash.
//
// A pair enters and leaves the table once for each row of the window, so it's scrambled once here
// and the table only has to shift it. Every step can be undone, so no two pairs share a key.
import ./spec/tally { Pair, is_equal }

part proofs/single_keys

// The low half of a key is zero just when the two levels are equal. Each step of the scrambling
// keeps that true, so the table can tell without unpacking the key.
pub type PairKey = u32

const first_factor: u32 = 0x9e37_79b1
const first_inverse: u32 = 0x0e8b_2f51
const second_factor: u32 = 0x85eb_ca6b
const second_inverse: u32 = 0xa5cb_9243

pub fn key_of(first: u16, second: u16) -> PairKey {
  claim levels_of(result) == (first, second)
  claim has_equal_levels(result) == (first == second)

  scramble(u32(first) * 65_536 + u32(second -% first))
}

// Returns the same key for both orders of the levels.
pub fn unordered_key_of(first: u16, second: u16) -> PairKey {
  claim levels_of(result) == if first <= second { (first, second) } else { (second, first) }
  claim has_equal_levels(result) == (first == second)

  key_of(min(first, second), max(first, second))
}

pub fn levels_of(key: PairKey) -> (u16, u16) {
  packed = unscramble(key)
  first = u16(packed >> 16)
  (first, first +% u16.wrap(packed))
}

pub fn has_equal_levels(key: PairKey) -> Bool { u16.wrap(key) == 0 }

// The pairs that some keys stand for.
pub spec fn pairs_of(keys: [PairKey]) -> [Pair] { keys.map(key => levels_of(key)) }

fn scramble(bits: u32) -> u32 {
  claim unscramble(result) == bits
  claim (u16.wrap(result) == 0) == (u16.wrap(bits) == 0)

  spread = bits *% first_factor
  folded = fold_high_byte(spread)
  proof factors_can_be_undone(bits)
  proof factors_can_be_undone(folded)
  folded *% second_factor
}

fn unscramble(bits: u32) -> u32 { fold_high_byte(bits *% second_inverse) *% first_inverse }

// Multiplication alone would send some evenly spaced levels, such as a ramp's, to neighboring
// slots. This step breaks up that pattern. It's its own inverse, and leaves the low half alone.
fn fold_high_byte(bits: u32) -> u32 {
  claim result ^ ((result >> 8) & 0x00ff_0000) == bits
  claim u16.wrap(result) == u16.wrap(bits)

  bits ^ ((bits >> 8) & 0x00ff_0000)
}
