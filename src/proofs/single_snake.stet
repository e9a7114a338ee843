// What the tracks and the counts hold as the window moves.
part of single_snake

spec fn Layout.layer(self, image: Image, order: Order) -> Layer {
  Layer { raster: raster_of(image), offset: @offset, order }
}

spec fn Layout.suits(self, shape: Shape) -> Bool {
  @across.size == max(shape.width - max(@offset.dx, -@offset.dx), 0)
    and @down.size == max(shape.height - max(@offset.dy, -@offset.dy), 0)
}

spec fn Layout.pairs(self, image: Image, order: Order, x: Int, y: Int) -> [Pair] {
  (left, right) = (x + @across.first, x + @across.last + 1)
  @layer(image, order).rectangle(left, right, y + @down.first, y + @down.last + 1)
}

spec fn pairs_in(layouts: [Layout], image: Image, order: Order, x: Int, y: Int) -> [Pair] {
  last = layouts.last() else return []
  pairs_in(layouts[..layouts.size - 1], image, order, x, y) + last.pairs(image, order, x, y)
}

// Whether the layouts have the pairs of the first few offsets, wherever the window is in any image
// of this shape.
spec fn covers(layouts: [Layout], shape: Shape, options: Options, offsets: Int) -> Bool {
  opaque

  every image: Image {
    every x: Int {
      every y: Int {
        if Shape.of(image) == shape {
          pairs_in(layouts, image, options.order, x, y)
            == first_pairs(image, options, offsets, x, y)
        }
      }
    }
  }
}

proof fn layout_covers_its_offset(
  layouts: [Layout],
  layout: Layout,
  shape: Shape,
  options: Options,
  done: Int,
) {
  require 0 <= done < options.offsets.size, covers(layouts, shape, options, done)
  require layout.offset == options.offsets[done], layout.suits(shape)
  require layout.across.first == -((options.window_width - 1) / 2)
  require layout.down.first == -((options.window_height - 1) / 2)
  require layout.across.last + 1 - layout.across.first
    == options.window_width - max(layout.offset.dx, -layout.offset.dx)
  require layout.down.last + 1 - layout.down.first
    == options.window_height - max(layout.offset.dy, -layout.offset.dy)

  claim covers(layouts + [layout], shape, options, done + 1)
  claim if layout.across.size == 0 or layout.down.size == 0 {
    covers(layouts, shape, options, done + 1)
  }

  prove every image: Image {
    every x: Int {
      every y: Int {
        if Shape.of(image) == shape and (layout.across.size == 0 or layout.down.size == 0) {
          layout.pairs(image, options.order, x, y) == []
        }
      }
    }
  } by {
    layer = layout.layer(image, options.order)
    fresh.window_of_empty_layer(layer, options.window_width, options.window_height, x, y)
  }
}

pub spec fn Plan.suits(self, shape: Shape) -> Bool {
  opaque

  every layout in @layouts { layout.suits(shape) }
}

spec fn Plan.is_followed_by(self, tracks: [Track], image: Image, options: Options, y: Int) -> Bool {
  opaque

  tracks.size == @layouts.size
    and every i in 0..tracks.size { tracks[i].follows(@layouts[i], image, options, @order, y) }
}

pub spec fn Plan.is_counted_by(
  self,
  counts: PairCounts,
  image: Image,
  options: Options,
  x: Int,
  y: Int,
) -> Bool {
  opaque

  pairs = pairs_in(@layouts, image, @order, x, y)
  counts.order == @order
    and are_same_pairs(counts.pairs(), counted(pairs, options))
    and counts.differences() == kept_differences(pairs, options)
}

// Whether the counts have lost some of the image's pairs, and gained others.
spec fn has_traded(
  before: PairCounts,
  after: PairCounts,
  lost: [Pair],
  gained: [Pair],
  options: Options,
) -> Bool {
  are_same_pairs(after.pairs() + counted(lost, options), before.pairs() + counted(gained, options))
    and after.differences() + kept_differences(lost, options)
      == before.differences() + kept_differences(gained, options)
}

pub proof fn counts_are_fresh(
  plan: Plan,
  counts: PairCounts,
  image: Image,
  options: Options,
  x: Int,
  y: Int,
) {
  require plan.is_for(Shape.of(image), options), plan.is_counted_by(counts, image, options, x, y)
  require Int.min_value() <= x <= Int.max_value(), Int.min_value() <= y <= Int.max_value()

  claim counts.are_of(fresh.fresh_pairs(image, options, x, y), options)
}

// The columns have just the valid pairs of the track's rows.
spec fn Track.is_sound(self, image: Image, options: Options) -> Bool {
  layer = @row.layer(image)
  @row.suits(image, options)
    and @across.size == layer.columns()
    and @down.size == layer.rows()
    and @columns.size() == @across.size
    and @columns.room() >= @down.longest_span()
    and 0 <= @rows.start <= @rows.end <= @down.size
    and every x in 0..@across.size {
      @has_column(x, column_of(layer, x, @rows.start, @rows.end), options)
    }
}

spec fn Track.has_column(self, x: Int, pairs: [Pair], options: Options) -> Bool {
  @columns.pairs_at(x) == counted(pairs, options)
    and @columns.differences_at(x) == kept_differences(pairs, options)
}

spec fn column_of(layer: Layer, x: Int, top: Int, bottom: Int) -> [Pair] {
  opaque

  layer.rectangle(x, x + 1, top, bottom)
}

// Its rows are those of the windows around row y.
spec fn Track.is_at(self, image: Image, options: Options, y: Int) -> Bool {
  @is_sound(image, options)
    and @rows.start == cut(y + @down.first, @down.size)
    and @rows.end == cut(y + @down.last + 1, @down.size)
}

spec fn Track.is_like(self, other: Track) -> Bool {
  @across == other.across
    and @down == other.down
    and @row.offset == other.row.offset
    and @row.order == other.row.order
}

spec fn Track.follows(
  self,
  layout: Layout,
  image: Image,
  options: Options,
  order: Order,
  y: Int,
) -> Bool {
  @across == layout.across
    and @down == layout.down
    and @row.offset == layout.offset
    and @row.order == order
    and @is_at(image, options, y)
}

// The pairs that the track has for the window around column x.
spec fn Track.pairs(self, image: Image, x: Int) -> [Pair] {
  @row.layer(image).rectangle(x + @across.first, x + @across.last + 1, @rows.start, @rows.end)
}

spec fn Track.row_of(self, image: Image, x: Int, y: Int) -> [Pair] {
  @row.layer(image).row(x + @across.first, x + @across.last + 1, y)
}

proof fn track_has_its_layout(
  layouts: [Layout],
  at: Int,
  track: Track,
  image: Image,
  options: Options,
  order: Order,
  x: Int,
  y: Int,
) {
  require 0 <= at < layouts.size, track.follows(layouts[at], image, options, order, y)

  claim add_up_to(
    pairs_in(layouts[..at + 1], image, order, x, y),
    pairs_in(layouts[..at], image, order, x, y),
    track.pairs(image, x),
    options,
  )

  layer = track.row.layer(image)
  (left, right) = (x + track.across.first, x + track.across.last + 1)
  fresh.rectangle_is_cut_off(layer, left, right, y + track.down.first, y + track.down.last + 1)
  fresh.rectangle_is_cut_off(layer, left, right, track.rows.start, track.rows.end)
  counting_splits(pairs_in(layouts[..at], image, order, x, y), track.pairs(image, x), options)
}

proof fn columns_gain_a_row(layer: Layer, options: Options, top: Int, row: Int) {
  require top <= row

  claim every x: Int {
    counted(column_of(layer, x, top, row), options).size <= row - top
  } by {
    fresh.rectangle_fits(layer, x, x + 1, top, row)
  }

  claim every x: Int {
    add_up_to(
      column_of(layer, x, top, row + 1),
      column_of(layer, x, top, row),
      fresh.listed(layer.pair_at(x, row)),
      options,
    )
  }
}

proof fn columns_lose_a_row(layer: Layer, options: Options, row: Int, bottom: Int) {
  require row < bottom

  claim every x: Int {
    add_up_to(
      column_of(layer, x, row, bottom),
      fresh.listed(layer.pair_at(x, row)),
      column_of(layer, x, row + 1, bottom),
      options,
    )
  } by {
    counting_splits(
      fresh.listed(layer.pair_at(x, row)),
      column_of(layer, x, row + 1, bottom),
      options,
    )
    fresh.top_row_splits(layer, x, x + 1, row, bottom)
  }
}

// The windows around x and x + 1 differ by a column at each end.
proof fn edge_columns(track: Track, image: Image, options: Options, x: Int) {
  require track.is_sound(image, options)

  spec left = x + track.across.first
  spec right = x + track.across.last + 1

  claim are_same_pairs(
    counted(track.pairs(image, x), options) + track.columns.pairs_at(right),
    track.columns.pairs_at(left) + counted(track.pairs(image, x + 1), options),
  )

  claim kept_differences(track.pairs(image, x), options) + track.columns.differences_at(right)
    == track.columns.differences_at(left) + kept_differences(track.pairs(image, x + 1), options)

  (layer, rows) = (track.row.layer(image), track.rows)
  fresh.columns_split(layer, left, right, right + 1, rows.start, rows.end)
  fresh.columns_split(layer, left, left + 1, right + 1, rows.start, rows.end)
  any_column(track, image, options, left)
  any_column(track, image, options, right)
  first = layer.rectangle(left, left + 1, rows.start, rows.end)
  last = layer.rectangle(right, right + 1, rows.start, rows.end)
  counting_ignores_order(track.pairs(image, x) + last, first + track.pairs(image, x + 1), options)
  counting_splits(track.pairs(image, x), last, options)
  counting_splits(first, track.pairs(image, x + 1), options)
}

proof fn any_column(track: Track, image: Image, options: Options, x: Int) {
  require track.is_sound(image, options)

  spec layer = track.row.layer(image)
  spec rows = track.rows

  claim track.has_column(x, layer.rectangle(x, x + 1, rows.start, rows.end), options)

  fresh.rectangle_is_cut_off(layer, x, x + 1, rows.start, rows.end)
  fresh.rectangle_fits(
    layer,
    cut(x, layer.columns()),
    cut(x + 1, layer.columns()),
    rows.start,
    rows.end,
  )
}

spec fn pairs_between(row: PairRow, start: Int, end: Int) -> [Pair] {
  decreases end - start

  if end <= start { return [] }
  pairs_between(row, start, end - 1) + fresh.listed(row.pair_at(end - 1))
}

spec fn differences_between(row: PairRow, start: Int, end: Int) -> Int {
  decreases end - start

  if end <= start { return 0 }
  differences_between(row, start, end - 1) + row.difference_at(end - 1)
}

proof fn row_is_read(track: Track, image: Image, options: Options, x: Int, y: Int, span: Span) {
  require track.row.shows(track.row.layer(image), options, y), track.row.suits(image, options)
  require track.across.size == track.row.keys.size
  require span.start == cut(x + track.across.first, track.across.size)
  require span.end == cut(x + track.across.last + 1, track.across.size)

  claim pairs_between(track.row, span.start, span.end)
    == counted(track.row_of(image, x, y), options)
  claim differences_between(track.row, span.start, span.end)
    == kept_differences(track.row_of(image, x, y), options)

  layer = track.row.layer(image)
  fresh.row_is_cut_off(layer, x + track.across.first, x + track.across.last + 1, y)
  prove every end in span.start..span.end + 1 {
    pairs_between(track.row, span.start, end) == counted(layer.row(span.start, end, y), options)
      and differences_between(track.row, span.start, end)
        == kept_differences(layer.row(span.start, end, y), options)
  } by {
    counting_splits(
      layer.row(span.start, end - 1, y),
      fresh.listed(layer.pair_at(end - 1, y)),
      options,
    )
  }
}
