// Turns one row of an image into the pairs that it has at one offset. This is the only place
// where the single window reads pixels or the mask.
import ./bins { Bins }
import ./image { Image }
import ./options { Offset, Options, Order }
import ./single_keys { PairKey, key_of, levels_of, unordered_key_of }
import ./spec/binning { counted, kept_differences, numbers_keep_order, one_pair_is_counted }
import ./spec/fresh { Layer, listed, pixel_is_read, raster_of }
import ./spec/tally { Pair, squared_difference }

// Each list has an item for every position, so that the loops which fill them can be vectorized.
// Where a pair is masked, its key and its difference mean nothing. With bins, the key is that of
// the pair's bins, and the difference is still that of its levels.
pub type PairRow {
  pub readonly offset: Offset,
  pub readonly order: Order,
  pub readonly keys: List<PairKey>,
  pub readonly squared_differences: List<u32>,
  pub readonly is_masked: List<Bool>,
}
  claim @is_masked.size == @keys.size and @squared_differences.size == @keys.size

pub spec fn PairRow.pair_at(self, x: Int) -> Pair? {
  if 0 <= x < @keys.size and not @is_masked[x] { levels_of(@keys[x]) } else { none }
}

pub spec fn PairRow.difference_at(self, x: Int) -> Int {
  if 0 <= x < @keys.size and not @is_masked[x] { @squared_differences[x] } else { 0 }
}

pub spec fn PairRow.layer(self, image: Image) -> Layer {
  Layer { raster: raster_of(image), offset: @offset, order: @order }
}

// Whether this is a buffer for the image's rows.
pub spec fn PairRow.suits(self, image: Image, options: Options) -> Bool {
  can_leave_out = options.bins is not none and options.outside is :left_out
  @keys.size == @layer(image).columns()
    and (image.mask is not none
      or can_leave_out
      or every x in 0..@is_masked.size { not @is_masked[x] })
}

// Whether this has just the valid pairs of the layer's row y.
pub spec fn PairRow.shows(self, layer: Layer, options: Options, y: Int) -> Bool {
  every x in 0..@keys.size {
    listed(@pair_at(x)) == counted(listed(layer.pair_at(x, y)), options)
      and @difference_at(x) == kept_differences(listed(layer.pair_at(x, y)), options)
  }
}

// Returns a buffer for rows of `size` pairs from one image, which `read` then fills.
pub fn PairRow.new(size: Size, offset: Offset, order: Order) -> PairRow {
  claim result.offset == offset and result.order == order and result.keys.size == size
  claim every x in 0..size { not result.is_masked[x] }

  PairRow {
    offset,
    order,
    keys: List.filled(size, 0),
    squared_differences: List.filled(size, 0),
    is_masked: List.filled(size, false),
  }
}

// Reads the pairs whose upper pixel is in row `y`.
internal fn PairRow.read(edit self, image: Image, options: Options, y: Int) {
  proved require @suits(image, options), 0 <= y < @layer(image).rows()
  claim @offset == old @offset and @order == old @order and @suits(image, options)
  claim @shows(@layer(image), options, y)

  size = @keys.size
  if size == 0 { return }

  first = (y + max(-@offset.dy, 0)) * image.width + max(-@offset.dx, 0)
  second = first + @offset.dy * image.width + @offset.dx
  firsts = image.pixels[first..first + size]
  seconds = image.pixels[second..second + size]
  match options.bins {
    some(bins) => fill_keys_of_bins(edit @keys, firsts, seconds, @order, bins)
    none => fill_keys(edit @keys, firsts, seconds, @order)
  }

  fill_squared_differences(edit @squared_differences, firsts, seconds)
  if image.mask is some(mask) {
    fill_is_masked(edit @is_masked, mask[first..first + size], mask[second..second + size])
  }

  if options.bins is some(bins) and options.outside is :left_out {
    if image.mask is none { @is_masked.fill(false) }
    bins.mask_outside(firsts, edit @is_masked)
    bins.mask_outside(seconds, edit @is_masked)
  }

  spec (left, top) = (max(-@offset.dx, 0), y + max(-@offset.dy, 0))
  prove every x in 0..size {
    pairs = listed(@layer(image).pair_at(x, y))
    listed(@pair_at(x)) == counted(pairs, options)
      and @difference_at(x) == kept_differences(pairs, options)
  } by {
    numbers_keep_order(firsts[x], seconds[x], options)
    one_pair_is_counted(@layer(image).pair_at(x, y), options)
    pixel_is_read(image, left + x, top, first + x)
    pixel_is_read(image, left + x + @offset.dx, top + @offset.dy, second + x)
  }
}

simd fn fill_keys(edit out: [PairKey], firsts: [u16], seconds: [u16], order: Order) {
  require firsts.size == out.size, seconds.size == out.size

  claim every x in 0..out.size {
    levels_of(out[x])
      == if order is :symmetric and firsts[x] > seconds[x] {
        (seconds[x], firsts[x])
      } else {
        (firsts[x], seconds[x])
      }
  }

  match order {
    :symmetric => for x in 0..out.size { out[x] = unordered_key_of(firsts[x], seconds[x]) }
    :directed => for x in 0..out.size { out[x] = key_of(firsts[x], seconds[x]) }
  }
}

fn fill_keys_of_bins(edit out: [PairKey], firsts: [u16], seconds: [u16], order: Order, bins: Bins) {
  require firsts.size == out.size, seconds.size == out.size

  claim every x in 0..out.size {
    (first, second) = (bins.bin_of(firsts[x]), bins.bin_of(seconds[x]))
    levels_of(out[x])
      == if order is :symmetric and first > second { (second, first) } else { (first, second) }
  }

  for x in 0..out.size {
    (first, second) = (bins.bin_of(firsts[x]), bins.bin_of(seconds[x]))
    out[x] = if order is :symmetric {
      unordered_key_of(first, second)
    } else {
      key_of(first, second)
    }
  }
}

simd fn fill_squared_differences(edit out: [u32], firsts: [u16], seconds: [u16]) {
  require firsts.size == out.size, seconds.size == out.size

  claim every x in 0..out.size {
    out[x] == squared_difference((firsts[x], seconds[x]))
      and out[x] == squared_difference((seconds[x], firsts[x]))
  }

  for x in 0..out.size {
    difference = u32(max(firsts[x], seconds[x]) - min(firsts[x], seconds[x]))
    out[x] = difference * difference
  }
}

simd fn fill_is_masked(edit out: [Bool], firsts: [Bool], seconds: [Bool]) {
  require firsts.size == out.size, seconds.size == out.size

  claim every x in 0..out.size { out[x] == (firsts[x] or seconds[x]) }

  for x in 0..out.size { out[x] = firsts[x] | seconds[x] }
}
