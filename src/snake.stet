// Moves a window over an image: right along a row, down one, left along the next, and so on. Each
// move deletes the pairs on one edge and adds those on the opposite edge.
import ./axis { Axis, Span }
import ./columns { Columns }
import ./counts { PairCounts }
import ./image { Image }
import ./keys { PairKey }
import ./options { Offset, Options, OptionsError, Order }
import ./pair_row { PairRow }
import ./table { Capacity, max_pairs }

// Options that have been checked, and fitted to an image's size.
pub type Plan { layouts: List<Layout>, order: Order, capacity: Capacity }

// Where a window's pairs are, for one offset.
type Layout { offset: Offset, across: Axis, down: Axis }

// A window may hold at most 2^30 pairs, over all its offsets. Only its part inside the image
// counts.
pub data TooManyPairs {}

pub TooManyPairs is Shown {
  fn text(self) -> Text {
    "a window would hold more than {max_pairs.with_commas()} pairs"
  }
}

// Whether the options are valid, but the window holds more than 2^30 pairs where it covers as much
// of the image as it can. The mask is ignored.
pub spec fn has_too_many_pairs(image: Image, options: Options) -> Bool {
  options.is_valid()
    and options.offsets.sum(offset => most_pairs_at(image, options, offset)) > 1 << 30
}

spec fn most_pairs_at(image: Image, options: Options, offset: Offset) -> Int {
  claim result >= 0

  columns = min(options.window_width, image.width) - max(offset.dx, -offset.dx)
  rows = min(options.window_height, image.height) - max(offset.dy, -offset.dy)
  max(columns, 0) * max(rows, 0)
}

pub fn Plan.new(image: Image, options: Options) -> Plan {
  claim (fails OptionsError) == not options.is_valid()
  claim (fails TooManyPairs) == has_too_many_pairs(image, options)

  options.check()

  var layouts = List<Layout>(), capacity: Capacity = 0
  for done, offset in options.offsets {
    invariant capacity == options.offsets[..done].sum(each => most_pairs_at(image, options, each))

    across = Axis.new(image.width, options.window_width, offset.dx.abs())
    down = Axis.new(image.height, options.window_height, offset.dy.abs())
    pairs = across.longest_span() * down.longest_span()
    capacity = Capacity.of(capacity + pairs) else fail TooManyPairs {}

    // An offset that's longer than the image has no pairs.
    if pairs > 0 { layouts.push(Layout { offset, across, down }) }
  }

  Plan { layouts, order: options.order, capacity }
}

// Calls visit with the x, the y and the counts of each window whose center is in the given rows.
pub inline fn Plan.snake<E>(self, image: Image, rows: Span, visit: fn(Int, Int, PairCounts) fails E)
    fails E {
  if image.width == 0 or rows.start == rows.end { return }

  var counts = PairCounts.new(@capacity, @order), x = 0, step = 1
  var tracks = @layouts.map(layout => Track.new(layout, @order))
  for edit track in tracks { track.start(edit counts, image, rows.start) }

  for y in rows.start..rows.end {
    if y > rows.start {
      for edit track in tracks { track.move_down(edit counts, image, x, y) }
    }

    visit(x, y, counts)
    for _ in 1..image.width {
      for track in tracks { track.move_sideways(edit counts, x, x + step) }
      x += step
      visit(x, y, counts)
    }

    step = -step
  }
}

// Supplies the window with the pairs of one offset. Each move deletes before it adds, so the table
// never holds more than one window's pairs.
type Track { across: Axis, down: Axis, columns: Columns, row: PairRow }

fn Track.new(layout: Layout, order: Order) -> Track {
  Track {
    across: layout.across,
    down: layout.down,
    columns: Columns.new(layout.across.size, layout.down.longest_span()),
    row: PairRow.new(layout.across.size, layout.offset, order),
  }
}

// Counts the window at the left end of row `y`.
fn Track.start(edit self, edit counts: PairCounts, image: Image, y: Int) {
  rows = @down.span(y)
  for row in rows.start..rows.end { @add_row(edit counts, image, 0, row) }
}

inline fn Track.move_sideways(self, edit counts: PairCounts, from: Int, to: Int) {
  if @across.leaving(from, to) is some(x) {
    counts.remove_edge(@columns.keys_at(x), @columns.squared_differences_at(x))
  }

  if @across.entering(from, to) is some(x) {
    counts.add_edge(@columns.keys_at(x), @columns.squared_differences_at(x))
  }
}

// Moves the window to (x, y) from the row above.
fn Track.move_down(edit self, edit counts: PairCounts, image: Image, x: Int, y: Int) {
  if @down.leaving(y - 1, y) is some(row) { @remove_row(edit counts, image, x, row) }
  if @down.entering(y - 1, y) is some(row) { @add_row(edit counts, image, x, row) }
}

fn Track.add_row(edit self, edit counts: PairCounts, image: Image, x: Int, row: Int) {
  @row.read(image, row)
  @columns.add_bottom_row(@row)
  (edge, squared_differences) = valid_pairs(@row, @across.span(x))
  counts.add_edge(edge, squared_differences)
}

fn Track.remove_row(edit self, edit counts: PairCounts, image: Image, x: Int, row: Int) {
  @row.read(image, row)
  @columns.drop_top_row(@row)
  (edge, squared_differences) = valid_pairs(@row, @across.span(x))
  counts.remove_edge(edge, squared_differences)
}

// Returns the keys of the valid pairs in part of a row, and the sum of their squared differences.
fn valid_pairs(row: PairRow, span: Span) -> (List<PairKey>, Int) {
  var edge = List<PairKey>(), squared_differences = 0
  for x in span.start..span.end {
    if row.is_masked[x] { continue }
    edge.push(row.keys[x])
    squared_differences += row.squared_differences[x]
  }

  (edge, squared_differences)
}
