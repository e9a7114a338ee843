// Moves a window over an image: right along a row, down one, left along the next, and so on. Each
// move deletes the pairs on one edge and adds those on the opposite edge.
import ./image { Image }
import ./options { Offset, Options, OptionsError, Order }
import ./shape { Shape, Span }
import ./single_axis { Axis }
import ./single_columns { KeyColumns }
import ./single_counts { PairCounts }
import ./single_keys { PairKey, pairs_of }
import ./single_pair_row { PairRow }
import ./single_table { Capacity, max_pairs }
import ./spec/binning {
  add_up_to, counted, counting_ignores_order, counting_splits, kept_differences,
}
import ./spec/fresh { Layer, cut, first_pairs, raster_of }
import ./spec/tally { Pair, are_same_pairs }

part proofs/single_snake

// Options that have been checked, and fitted to an image's size.
pub type Plan { pub readonly layouts: List<Layout>, order: Order, capacity: Capacity }

// Where a window's pairs are, for one offset.
pub data Layout { offset: Offset, across: Axis, down: Axis }

// A window may hold at most 2^30 pairs, over all its offsets. Only its part inside the image
// counts.
pub data TooManyPairs {}

pub TooManyPairs is Shown {
  fn text(self) -> Text {
    "a window would hold more than {max_pairs.with_commas()} pairs"
  }
}

// Whether the options are valid, but the window holds more than 2^30 pairs where it covers as much
// of the image as it can. The mask is ignored.
pub spec fn has_too_many_pairs(shape: Shape, options: Options) -> Bool {
  options.is_valid()
    and options.offsets.sum(offset => most_pairs_at(shape, options, offset)) > 1 << 30
}

pub spec fn most_pairs_at(shape: Shape, options: Options, offset: Offset) -> Int {
  claim result >= 0

  columns = min(options.window_width, shape.width) - max(offset.dx, -offset.dx)
  rows = min(options.window_height, shape.height) - max(offset.dy, -offset.dy)
  max(columns, 0) * max(rows, 0)
}

// Whether this plan's windows are the ones that the options ask for, in any image of this shape.
pub spec fn Plan.is_for(self, shape: Shape, options: Options) -> Bool {
  @order == options.order
    and @suits(shape)
    and covers(@layouts, shape, options, options.offsets.size)
}

pub fn Plan.new(shape: Shape, options: Options) -> Plan {
  claim if succeeds { result.is_for(shape, options) }
  claim (fails OptionsError) == not options.is_valid()
  claim (fails TooManyPairs) == has_too_many_pairs(shape, options)

  options.check()

  var layouts = List<Layout>(), capacity: Capacity = 0
  for done, offset in options.offsets {
    invariant capacity == options.offsets[..done].sum(each => most_pairs_at(shape, options, each))
    invariant every layout in layouts { layout.suits(shape) }
    invariant covers(layouts, shape, options, done)

    across = Axis.new(shape.width, options.window_width, offset.dx.abs())
    down = Axis.new(shape.height, options.window_height, offset.dy.abs())
    pairs = across.longest_span() * down.longest_span()
    capacity = Capacity.of(capacity + pairs) else fail TooManyPairs {}

    proof layout_covers_its_offset(layouts, Layout { offset, across, down }, shape, options, done)

    // An offset that's longer than the image has no pairs.
    if pairs > 0 { layouts.push(Layout { offset, across, down }) }
  }

  Plan { layouts, order: options.order, capacity }
}

// Calls visit with the x, the y and the counts of each of an image's windows.
pub inline fn scan<E>(image: Image, options: Options, visit: fn(Int, Int, PairCounts) fails E)
    fails E | OptionsError | TooManyPairs {
  plan = Plan.new(Shape.of(image), options)
  plan.snake(image, options, Span { start: 0, end: image.height }, (x, y, counts) => {
    proof counts_are_fresh(plan, counts, image, options, x, y)
    show(image, options, x, y, counts, visit)
  })
}

// Every call of a scan's `visit` goes through here.
inline fn show<E>(
  image: Image,
  options: Options,
  x: Int,
  y: Int,
  counts: PairCounts,
  visit: fn(Int, Int, PairCounts) fails E,
) fails E {
  // The counts at every position are those of a fresh count of that window.
  proved require 0 <= x < image.width and 0 <= y < image.height
  proved require counts.are_of(fresh.fresh_pairs(image, options, x, y), options)

  visit(x, y, counts)
}

// Whether a snake through these rows visits (x, y) before (next_x, next_y).
pub spec fn comes_before(rows: Span, x: Int, y: Int, next_x: Int, next_y: Int) -> Bool {
  y < next_y or (y == next_y and if (y - rows.start) % 2 == 0 { x < next_x } else { x > next_x })
}

// Calls visit with the x, the y and the counts of each window whose center is in the given rows.
internal inline fn Plan.snake<E>(
  self,
  image: Image,
  options: Options,
  rows: Span,
  visit: fn(Int, Int, PairCounts) fails E,
) fails E {
  proved require @suits(Shape.of(image)) and rows.start <= rows.end

  if image.width == 0 or rows.start == rows.end { return }

  var counts = PairCounts.new(@capacity, @order), x = 0, step = 1
  var tracks = @start(edit counts, image, options, rows.start)
  for y in rows.start..rows.end {
    invariant @is_followed_by(tracks, image, options, max(y - 1, rows.start))
    invariant @is_counted_by(counts, image, options, x, max(y - 1, rows.start))
    invariant step == if (y - rows.start) % 2 == 0 { 1 } else { -1 }
    invariant x == if step == 1 { 0 } else { image.width - 1 }

    if y > rows.start { @move_down(edit tracks, edit counts, image, options, x, y) }
    visit(x, y, counts)
    for visits in 1..image.width {
      invariant x == if step == 1 { visits - 1 } else { image.width - visits }

      @move_sideways(tracks, edit counts, image, options, x, x + step, y)
      x += step
      visit(x, y, counts)
    }

    step = -step
  }
}

// Counts the window at the left end of row `y`, and returns a track for each layout.
fn Plan.start(
  self,
  edit counts: PairCounts,
  image: Image,
  options: Options,
  y: Int,
) -> List<Track> {
  proved require @suits(Shape.of(image))
    and counts.pairs() == []
    and counts.differences() == 0
    and counts.order == @order
  claim @is_followed_by(result, image, options, y) and @is_counted_by(counts, image, options, 0, y)

  var tracks = List<Track>()
  for done, layout in @layouts {
    invariant tracks.size == done and counts.order == @order
    invariant every i in 0..done { tracks[i].follows(@layouts[i], image, options, @order, y) }
    invariant has_traded(
      old counts,
      counts,
      [],
      pairs_in(@layouts[..done], image, @order, 0, y),
      options,
    )

    var track = Track.new(layout, @order)
    track.start(edit counts, image, options, y)
    proof track_has_its_layout(@layouts, done, track, image, options, @order, 0, y)
    tracks.push(track)
  }

  tracks
}

// Moves the window to (x, y) from the row above.
fn Plan.move_down(
  self,
  edit tracks: [Track],
  edit counts: PairCounts,
  image: Image,
  options: Options,
  x: Int,
  y: Int,
) {
  proved require @is_followed_by(tracks, image, options, y - 1)
    and @is_counted_by(counts, image, options, x, y - 1)
  claim @is_followed_by(tracks, image, options, y) and @is_counted_by(counts, image, options, x, y)

  for done, edit track in tracks {
    invariant every i in 0..done { tracks[i].follows(@layouts[i], image, options, @order, y) }
    invariant has_traded(
      old counts,
      counts,
      pairs_in(@layouts[..done], image, @order, x, y - 1),
      pairs_in(@layouts[..done], image, @order, x, y),
      options,
    )

    proof track_has_its_layout(@layouts, done, track, image, options, @order, x, y - 1)
    track.move_down(edit counts, image, options, x, y)
    proof track_has_its_layout(@layouts, done, track, image, options, @order, x, y)
  }
}

// Moves the window by one along row `y`.
inline fn Plan.move_sideways(
  self,
  tracks: [Track],
  edit counts: PairCounts,
  image: Image,
  options: Options,
  from: Int,
  to: Int,
  y: Int,
) {
  proved require @is_followed_by(tracks, image, options, y)
    and @is_counted_by(counts, image, options, from, y)
  claim @is_counted_by(counts, image, options, to, y)

  for done, track in tracks {
    invariant has_traded(
      old counts,
      counts,
      pairs_in(@layouts[..done], image, @order, from, y),
      pairs_in(@layouts[..done], image, @order, to, y),
      options,
    )

    proof track_has_its_layout(@layouts, done, track, image, options, @order, from, y)
    proof track_has_its_layout(@layouts, done, track, image, options, @order, to, y)
    track.move_sideways(edit counts, from, to, proof_only(image), proof_only(options))
  }
}

// Supplies the window with the pairs of one offset. Each move deletes before it adds, so the table
// never holds more than one window's pairs.
type Track {
  across: Axis,
  down: Axis,
  columns: KeyColumns,
  row: PairRow,

  // The rows of pairs that are in the columns.
  rows: ProofOnly<Span> = proof_only(Span { start: 0, end: 0 }),
}

fn Track.new(layout: Layout, order: Order) -> Track {
  Track {
    across: layout.across,
    down: layout.down,
    columns: KeyColumns.new(layout.across.size, layout.down.longest_span()),
    row: PairRow.new(layout.across.size, layout.offset, order),
  }
}

// Counts the window at the left end of row `y`.
fn Track.start(edit self, edit counts: PairCounts, image: Image, options: Options, y: Int) {
  proved require @is_sound(image, options) and @rows.start == @rows.end
  claim @is_like(old self) and counts.order == old counts.order and @is_at(image, options, y)
  claim has_traded(old counts, counts, [], @pairs(image, 0), options)

  rows = @down.span(y)
  @rows = proof_only(Span { start: rows.start, end: rows.start })
  for row in rows.start..rows.end {
    // The counts have the pairs of the rows so far.
    invariant has_traded(old counts, counts, [], @pairs(image, 0), options)

    @add_row(edit counts, image, options, 0, row)
  }
}

inline fn Track.move_sideways(
  self,
  edit counts: PairCounts,
  from: Int,
  to: Int,
  image: ProofOnly<Image>,
  options: ProofOnly<Options>,
) {
  proved require @is_sound(image, options)
  claim counts.order == old counts.order
  claim has_traded(old counts, counts, @pairs(image, from), @pairs(image, to), options)

  proof edge_columns(self, image, options, min(from, to))
  if @across.leaving(from, to) is some(x) {
    counts.remove_edge(@columns.keys_at(x), @columns.squared_differences_at(x))
  }

  if @across.entering(from, to) is some(x) {
    counts.add_edge(@columns.keys_at(x), @columns.squared_differences_at(x))
  }
}

// Moves the window to (x, y) from the row above.
fn Track.move_down(
  edit self,
  edit counts: PairCounts,
  image: Image,
  options: Options,
  x: Int,
  y: Int,
) {
  proved require @is_at(image, options, y - 1)
  claim @is_like(old self) and counts.order == old counts.order and @is_at(image, options, y)
  claim has_traded(old counts, counts, (old self).pairs(image, x), @pairs(image, x), options)

  if @down.leaving(y - 1, y) is some(row) { @remove_row(edit counts, image, options, x, row) }
  if @down.entering(y - 1, y) is some(row) { @add_row(edit counts, image, options, x, row) }
}

fn Track.add_row(
  edit self,
  edit counts: PairCounts,
  image: Image,
  options: Options,
  x: Int,
  row: Int,
) {
  proved require @is_sound(image, options) and row == @rows.end and row < @down.size
  proved require row - @rows.start < @down.longest_span()
  claim @is_like(old self) and counts.order == old counts.order and @is_sound(image, options)
  claim @rows.start == old @rows.start and @rows.end == row + 1
  claim has_traded(old counts, counts, [], @row_of(image, x, row), options)
  claim add_up_to(@pairs(image, x), (old self).pairs(image, x), @row_of(image, x, row), options)

  @row.read(image, options, row)
  proof columns_gain_a_row(@row.layer(image), options, @rows.start, row)
  @columns.add_bottom_row(@row)
  @rows = proof_only(Span { ..@rows, end: row + 1 })
  (edge, squared_differences) = valid_pairs(@row, @across.span(x))
  proof row_is_read(self, image, options, x, row, @across.span(x))
  proof counting_splits((old self).pairs(image, x), @row_of(image, x, row), options)
  counts.add_edge(edge, squared_differences)
}

fn Track.remove_row(
  edit self,
  edit counts: PairCounts,
  image: Image,
  options: Options,
  x: Int,
  row: Int,
) {
  proved require @is_sound(image, options) and row == @rows.start and row < @rows.end
  claim @is_like(old self) and counts.order == old counts.order and @is_sound(image, options)
  claim @rows.start == row + 1 and @rows.end == old @rows.end
  claim has_traded(old counts, counts, @row_of(image, x, row), [], options)
  claim add_up_to((old self).pairs(image, x), @row_of(image, x, row), @pairs(image, x), options)

  @row.read(image, options, row)
  proof columns_lose_a_row(@row.layer(image), options, row, @rows.end)
  proof fresh.top_row_splits(
    @row.layer(image),
    x + @across.first,
    x + @across.last + 1,
    row,
    @rows.end,
  )
  @columns.drop_top_row(@row)
  @rows = proof_only(Span { ..@rows, start: row + 1 })
  (edge, squared_differences) = valid_pairs(@row, @across.span(x))
  proof row_is_read(self, image, options, x, row, @across.span(x))
  proof counting_splits(@row_of(image, x, row), @pairs(image, x), options)
  counts.remove_edge(edge, squared_differences)
}

// Returns the keys of the valid pairs in part of a row, and the sum of their squared differences.
fn valid_pairs(row: PairRow, span: Span) -> (List<PairKey>, Int) {
  claim pairs_of(result.0) == pairs_between(row, span.start, span.end)
  claim result.1 == differences_between(row, span.start, span.end)

  var edge = List<PairKey>(), squared_differences = 0
  for x in span.start..span.end {
    if row.is_masked[x] { continue }
    edge.push(row.keys[x])
    squared_differences += row.squared_differences[x]
  }

  (edge, squared_differences)
}
