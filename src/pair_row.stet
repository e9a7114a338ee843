// Turns one row of an image into the pairs that it has at one offset. This is the only module that
// reads pixels or the mask.
import ./image { Image }
import ./keys { PairKey, key_of, unordered_key_of }
import ./options { Offset, Order }

// Each list has an item for every position, so that the loops which fill them can be vectorized.
// Where a pair is masked, its key and its difference mean nothing.
pub type PairRow {
  offset: Offset,
  order: Order,
  pub readonly keys: List<PairKey>,
  pub readonly squared_differences: List<u32>,
  pub readonly is_masked: List<Bool>,
}

// Returns a buffer for rows of `size` pairs from one image, which `read` then fills.
pub fn PairRow.new(size: Size, offset: Offset, order: Order) -> PairRow {
  PairRow {
    offset,
    order,
    keys: List.filled(size, 0),
    squared_differences: List.filled(size, 0),
    is_masked: List.filled(size, false),
  }
}

// Reads the pairs whose upper pixel is in row `y`.
pub fn PairRow.read(edit self, image: Image, y: Int) {
  size = @keys.size
  if size == 0 { return }

  first = (y + max(-@offset.dy, 0)) * image.width + max(-@offset.dx, 0)
  second = first + @offset.dy * image.width + @offset.dx
  firsts = image.pixels[first..first + size]
  seconds = image.pixels[second..second + size]
  fill_keys(edit @keys, firsts, seconds, @order)
  fill_squared_differences(edit @squared_differences, firsts, seconds)
  if image.mask is some(mask) {
    fill_is_masked(edit @is_masked, mask[first..first + size], mask[second..second + size])
  }
}

simd fn fill_keys(edit out: [PairKey], firsts: [u16], seconds: [u16], order: Order) {
  require firsts.size == out.size, seconds.size == out.size

  match order {
    :symmetric => for x in 0..out.size { out[x] = unordered_key_of(firsts[x], seconds[x]) }
    :directed => for x in 0..out.size { out[x] = key_of(firsts[x], seconds[x]) }
  }
}

simd fn fill_squared_differences(edit out: [u32], firsts: [u16], seconds: [u16]) {
  require firsts.size == out.size, seconds.size == out.size

  for x in 0..out.size {
    difference = u32(max(firsts[x], seconds[x]) - min(firsts[x], seconds[x]))
    out[x] = difference * difference
  }
}

simd fn fill_is_masked(edit out: [Bool], firsts: [Bool], seconds: [Bool]) {
  require firsts.size == out.size, seconds.size == out.size

  for x in 0..out.size { out[x] = firsts[x] | seconds[x] }
}
