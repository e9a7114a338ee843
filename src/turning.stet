// Measures an image on its side, where rows become columns. With its options turned too, each
// window has the pairs that it had before.
import parallel
import ./bands { measure_in_bands }
import ./image { Image, Length }
import ./maps { Maps }
import ./method { Method }
import ./options { Offset, Options, Order }
import ./shape { Shape }
import ./single_snake { has_too_many_pairs, most_pairs_at }
import ./spec/binning { binned, kept }
import ./spec/fresh { Layer, first_pairs, fresh_pairs, raster_of }
import ./spec/measured { is_fresh_at }
import ./spec/tally { are_same_pairs, contrast_of, measures_ignore_order, uniformity_of }

part proofs/turning

// Items are copied in squares of this side, so that reading and writing both stay in the cache.
const tile = 32

// Turns the image on its side, measures that, and turns the maps back.
internal fn measure_turned(
  image: Image,
  options: ProofOnly<Options>,
  side_options: Options,
  method: Method,
) -> Maps {
  proved require are_turned(side_options, options)
  proved require method.is_for(Shape.of(image).turned(), side_options)
  claim result.are_fresh(image, options)

  (width, height) = (image.width, image.height)
  pixels = turned(image.pixels, width, height, 0)
  mask = image.mask.map(flags => turned(flags, width, height, false))
  side_image = Image.of_proved_size(pixels, height, width, mask)
  side = measure_in_bands(side_image, side_options, method, method.band_rows(Shape.of(side_image)))
  maps = Maps {
    width,
    height,
    contrast: turned(side.contrast, height, width, 0.0),
    uniformity: turned(side.uniformity, height, width, 0.0),
    pairs: turned(side.pairs, height, width, 0),
  }

  proof maps_are_turned_back(side, side_image, side_options, maps, image, options)
  maps
}

pub fn turned_options(options: Options) -> Options {
  claim are_turned(result, options)

  Options {
    ..options,
    window_width: options.window_height,
    window_height: options.window_width,
    offsets: options.offsets.map(offset => Offset { dx: offset.dy, dy: offset.dx }),
  }
}

// Takes items that go row by row, and returns them column by column. `zero` is only a filler.
fn turned<T: Plain>(items: [T], width: Length, height: Length, zero: T) -> List<T> {
  require items.size == width * height

  claim is_turned(result, items, width, height)

  if items.is_empty() { return [] }

  var out = List.filled(items.size, zero)
  parallel.each_index(width.ceil_div(tile), band => {
    invariant has_columns(out, items, width, height, 0, min(band * tile, width), height)

    spec before = out
    (left, count) = (band * tile, min(tile, width - band * tile))
    edit part = out.chunk_up_to(band, tile * height)
    turn_columns(items, width, height, left, count, edit part)
    proof columns_are_added(before, part, out, items, width, height, left, count)
  })

  out
}

// Writes `count` columns, from `left` on, one after another.
fn turn_columns<T: Plain>(
  items: [T],
  width: Length,
  height: Length,
  left: Int,
  count: Int,
  edit out: [T],
) {
  proved require items.size == width * height and out.size == count * height
  proved require 0 <= left <= left + count <= width
  claim has_columns(out, items, width, height, left, count, height)

  for top in 0..height by tile {
    bottom = min(top + tile, height)
    for x in 0..count {
      invariant has_columns(out, items, width, height, left, count, top)
      invariant has_columns(out, items, width, height, left, x, bottom)

      edit column = out[x * height..(x + 1) * height]
      for y in top..bottom { column[y] = items[y * width + left + x] }
    }
  }
}
