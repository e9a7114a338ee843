// Chooses how to measure an image: by strips or by a single window, which way round, and in bands
// of how many rows. Every choice gives the same maps, so this only affects the time that they take.
//
// All costs are estimates, in updates of a table.
import ./options { Options, OptionsError }
import ./shape { Shape }
import ./single_snake { Plan, TooManyPairs, has_too_many_pairs }
import ./strip { strip_width }
import ./strip_chained_table
import ./strip_patch { max_rows }
import ./strip_window { StripWindow }
import ./turning { are_turned, turned_options }

// Strips are far quicker, but they can't take every window, and don't pay on a tiny image.
pub type Method = strips(StripWindow) | one_window(Plan)

// A turned image has its own options and method.
pub type Choice = upright(Method) | turned(Options, Method)

pub spec fn Method.is_for(self, shape: Shape, options: Options) -> Bool {
  match self {
    :strips(window) => window.is_for(shape, options)
    :one_window(plan) => plan.is_for(shape, options)
  }
}

// What it takes to turn an image and its maps.
const turning_setup_cost = 6000
const turning_pixel_cost = 8

// Finds the method for the image as it is. Then turns the image, if the method for its side would
// save more time than turning takes.
pub fn choose(shape: Shape, options: Options) -> Choice {
  claim (fails OptionsError) == not options.is_valid()
  claim (fails TooManyPairs) == has_too_many_pairs(shape, options)
  claim if succeeds {
    match result {
      :upright(method) => method.is_for(shape, options)
      :turned(side_options, method) => {
        are_turned(side_options, options) and method.is_for(shape.turned(), side_options)
      }
    }
  }

  // This comes first, so that a refusal is about the options that the caller gave.
  method = Method.of(shape, options)
  if not may_gain_by_turning(shape, options, method) { return :upright(method) }

  time_left = method.cost(shape) - turning_setup_cost - turning_pixel_cost * shape.pixel_count()
  if time_left <= 0 { return :upright(method) }

  // The options were accepted, so the turned ones are too.
  (side, side_options) = (shape.turned(), turned_options(options))
  proof turning.refusals_are_the_same(shape, side_options, options)
  side_method = Method.of(side, side_options)
  if side_method.cost(side) < time_left { return :turned(side_options, side_method) }
  :upright(method)
}

// A single window trades a whole column of pairs at each pixel, so a tall one is far quicker on its
// side, where it may also suit strips. A tall window that suits them already can still leave a
// short image too few bands for the cores.
fn may_gain_by_turning(shape: Shape, options: Options, method: Method) -> Bool {
  is_tall = options.window_height > options.window_width
  shape.pixel_count() > 0 and (is_tall or method is :one_window(_))
}

// Returns the method for the image as it is.
pub fn Method.of(shape: Shape, options: Options) -> Method {
  claim if succeeds { result.is_for(shape, options) }
  claim (fails OptionsError) == not options.is_valid()
  claim (fails TooManyPairs) == has_too_many_pairs(shape, options)

  plan = Plan.new(shape, options)
  if StripWindow.of(shape, options) is some(window) and strips_suit(shape, window) {
    return :strips(window)
  }

  :one_window(plan)
}

// Whether strips can measure an image, and should be quicker than a single window. They aren't if
// it's tiny or very narrow, or if the window is much wider than it's tall.
//
// This was tuned with `rough_single_cost`, and with a strip's updates at full price, so it leans
// toward the single window. Using `Method.cost` here would change some choices, such as giving
// strips a window of 200 by 3, so time bench/unusual.stet if you try that.
fn strips_suit(shape: Shape, window: StripWindow) -> Bool {
  strip_chained_table.fits(window) and strips_cost(shape, window) < rough_single_cost(shape, window)
}

// Strips make about this many updates in the time that a single window takes for one.
const strip_speedup = 4

// With fewer bands than this, a usual machine has cores that stay idle.
const usual_cores = 4

// About how long the whole image takes, in a single window's updates. That's weighed against the
// time that turning takes, so it has to allow for the strips' speed and for idle cores.
fn Method.cost(self, shape: Shape) -> i128 {
  work: i128 = match self {
    :strips(window) => strips_cost(shape, window) / strip_speedup
    :one_window(plan) => single_cost(shape, plan)
  }

  // A small image has no work for more cores, whichever way round it is.
  cores = min(shape.pixel_count().ceil_div(min_band_pixels), usual_cores)
  work * cores / min(shape.height.ceil_div(@band_rows(shape)), cores)
}

// What it takes to set up the strips' tables, and to move a strip by one row for one offset.
const strip_setup_cost = 6000
const strip_move_cost = 30

fn strips_cost(shape: Shape, window: StripWindow) -> Int {
  step_cost = window.blocks.sum(block => 2 * (block.width + strip_width) + strip_move_cost)
  steps = shape.width.ceil_div(strip_width) * (shape.height + window.height)
  strip_setup_cost + steps * step_cost
}

// What it takes to write one window's measures.
const visit_cost = 4

// A single window's work on the whole image, for a window of any size.
fn single_cost(shape: Shape, plan: Plan) -> i128 {
  (start_cost, row_cost) = start_and_row_costs(plan)
  start_cost + i128(row_cost + visit_cost * shape.width) * shape.height
}

// What it takes a single window to make its first count, and then to cover a row.
fn start_and_row_costs(plan: Plan) -> (Int, Int) {
  var start_cost = 0, row_cost = 0
  for layout in plan.layouts {
    (columns, height) = (layout.across.size, layout.down.longest_span())
    entering_columns = columns - layout.across.span(0).end
    start_cost += columns * height
    row_cost += 2 * (columns + entering_columns * height)
  }

  (start_cost, row_cost)
}

// What it takes to move a single window by one pixel for one offset, apart from its edges.
const window_move_cost = 4

// A simpler estimate than `single_cost`, for a window that's small enough for strips. It leaves out
// the first count, and doesn't cut the window down to the image's height.
fn rough_single_cost(shape: Shape, window: StripWindow) -> Int {
  // Near the end of a row, a single window's edge is outside the image and costs nothing.
  edges = max(shape.width - window.width / 2, 0)
  row_cost = window.blocks.sum(block => 2 * block.height * edges + window_move_cost * shape.width)
  shape.height * row_cost
}

// Each band has its own table, and starts by counting a whole window. These keep that cost small,
// and leave enough bands to share among the cores.
const max_bands = 64
const min_band_pixels = 1 << 15

// A single window's band takes at least this many times as long to cover as to start.
const min_cover_ratio = 4

pub fn Method.band_rows(self, shape: Shape) -> Int {
  least = max(shape.height.ceil_div(max_bands), min_band_pixels.ceil_div(max(shape.width, 1)))
  match self {
    :strips(window) => max(least, rows_for_strips(shape, window))
    :one_window(plan) => max(least, min_cover_ratio * rows_per_start(plan))
  }
}

// A strip takes a window's height to get going, so a band is as tall as a patch if that leaves
// enough bands for the cores.
const min_bands = 16
const min_band_windows = 4

fn rows_for_strips(shape: Shape, window: StripWindow) -> Int {
  max(min(shape.height.ceil_div(min_bands), max_rows), min_band_windows * window.height)
}

// About how many rows a single window covers in the time that its first count takes. That's only
// many if the window is about twice as wide as the image, so that its sides seldom enter it.
fn rows_per_start(plan: Plan) -> Int {
  (start_cost, row_cost) = start_and_row_costs(plan)
  if row_cost == 0 { 0 } else { start_cost / row_cost }
}
