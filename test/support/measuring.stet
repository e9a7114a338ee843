// What the scripts and the benchmarks share for making maps and comparing them.
import texture { Maps, Offset }

pub const four_neighbors: List<Offset> = [
  Offset { dx: 1, dy: 0 },
  Offset { dx: 1, dy: 1 },
  Offset { dx: 0, dy: 1 },
  Offset { dx: -1, dy: 1 },
]

// A number that depends on the bits of every item, and on where it is.
pub fn digest(maps: Maps) -> u64 {
  var sum: u64 = 0
  for at, pairs in maps.pairs {
    sum = sum *% 31 +% maps.contrast[at].bits() +% 3 *% maps.uniformity[at].bits() +% u64(pairs)
  }

  sum
}
