// Why the hash that a survey chooses has no collisions.
part of strip_direct_hash

spec fn gap(pair: Pair) -> Int { max(Int(pair.0) - pair.1, Int(pair.1) - pair.0) }

spec fn Extremes.have(self, pair: Pair) -> Bool {
  @lowest <= min(pair.0, pair.1) and max(pair.0, pair.1) <= @highest and gap(pair) <= @widest
}

// Whether these are bounds for all the valid pairs in some rows.
spec fn Extremes.cover(self, course: Course, top: Int, bottom: Int) -> Bool {
  every spot: Spot {
    if top <= spot.row < bottom and course.pair_at(spot) is some(pair) { @have(pair) }
  }
}

proof fn spot_is_inside(course: Course, spot: Spot) {
  claim if course.pair_at(spot) is some(pair) {
    0 <= spot.block < course.window.blocks.size
      and 0 <= spot.at < course.window.blocks[spot.block].width + strip_width - 1
      and 0 <= spot.row
      and spot.row
        < course.raster.height - course.window.height + course.window.blocks[spot.block].height
      and spot.row < course.raster.height
      and (course.window.order is :directed or pair.0 <= pair.1)
  }
}

spec fn LaneExtremes.lane(self, k: Int) -> Extremes {
  require 0 <= k < lanes

  Extremes { lowest: @lowest[k], highest: @highest[k], widest: @widest[k] }
}

spec fn Extremes.include(self, other: Extremes) -> Bool {
  @lowest <= other.lowest and @highest >= other.highest and @widest >= other.widest
}

spec fn LaneExtremes.have_added(
  self,
  before: LaneExtremes,
  grid: PairGrid,
  index: Int,
  beyond: [u16; lanes],
) -> Bool {
  every k in 0..lanes {
    @lane(k).include(before.lane(k))
      and if beyond[k] == 0 and grid.pair_at(index + k, :directed) is some(pair) {
        @lane(k).have(pair)
      } else {
        true
      }
  }
}

// Whether a spot is read before the vector that starts at `next`.
spec fn Spot.is_before(self, next: Spot) -> Bool {
  @block < next.block
    or (@block == next.block and (@at < next.at or (@at < next.at + lanes and @row < next.row)))
}

// Whether each pair of the rows that's been read is within the bounds of its lane.
spec fn LaneExtremes.cover(self, course: Course, top: Int, bottom: Int, next: Spot) -> Bool {
  every spot: Spot {
    if top <= spot.row < bottom
        and spot.at >= 0
        and spot.is_before(next)
        and course.pair_at(spot) is some(pair) {
      @lane(spot.at % lanes).have(pair)
    }
  }
}

proof fn vector_is_covered(
  course: Course,
  top: Int,
  bottom: Int,
  next: Spot,
  grid: PairGrid,
  beyond: [u16; lanes],
  before: LaneExtremes,
  after: LaneExtremes,
) {
  require 0 <= next.block < course.window.blocks.size, next.at >= 0, next.at % lanes == 0

  spec block = course.window.blocks[next.block]
  spec layer = course.window.layer(course.raster, block)
  spec index = next.row * course.raster.width + course.x + next.at

  require grid.shows(layer), before.cover(course, top, bottom, next)
  require every k in 0..lanes {
    beyond[k] == 0 or next.at + k >= block.width + strip_width - 1
  }

  require after.have_added(before, grid, index, beyond)

  claim after.cover(course, top, bottom, Spot { ..next, row: next.row + 1 })
}

proof fn rows_are_covered(course: Course, top: Int, bottom: Int, next: Spot, found: LaneExtremes) {
  require 0 <= next.block < course.window.blocks.size, found.cover(course, top, bottom, next)
  require next.row >= min(
    bottom,
    course.raster.height - course.window.height + course.window.blocks[next.block].height,
  )

  claim found.cover(course, top, bottom, Spot { block: next.block, at: next.at + lanes, row: top })
}

// Above the row `bottom`, no pair's levels differ by more than `widest`. Nor do the first levels
// of two pairs that can be in the table together differ by more than `spread`.
spec fn Course.is_within(self, bottom: Int, spread: Int, widest: Int) -> Bool {
  every a: Spot {
    every b: Spot {
      if 0 <= a.row < bottom
          and 0 <= b.row < bottom
          and max(a.row - b.row, b.row - a.row) < @window.height
          and @pair_at(a) is some(one)
          and @pair_at(b) is some(other) {
        gap(one) <= widest and Int(one.0) - other.0 <= spread
      }
    }
  }
}

proof fn group_is_within(
  course: Course,
  top: Int,
  rows: Int,
  above: Extremes,
  here: Extremes,
  spread: Int,
  widest: Int,
  new_spread: Int,
  new_widest: Int,
) {
  require rows >= course.window.height, course.is_within(top, spread, widest)
  require above.cover(course, top - rows, top), here.cover(course, top, top + rows)
  require new_widest >= max(widest, here.widest), new_spread >= spread
  require new_spread >= Int(max(here.highest, above.highest)) - min(here.lowest, above.lowest)

  claim course.is_within(top + rows, new_spread, new_widest)
}

proof fn all_is_surveyed(course: Course, spread: Int, widest: Int) {
  require course.is_within(course.raster.height, spread, widest)

  claim every spot: Spot {
    if course.pair_at(spot) is some(pair) { spread >= 0 and gap(pair) <= widest }
  }
}

// A slot is the remainder of a number that tells the pair's levels.
proof fn slot_is_a_remainder(hash: Hash, pair: Pair) {
  require hash.slots.is_power_of_two(), hash.spacing >= 1

  spec whole = Int(pair.0) * (Int(hash.spacing) - 1) + pair.1

  claim hash.slot_of(pair.0, pair.1) == whole % hash.slots

  prove 65_536 % hash.slots == 0
}

proof fn slots_differ(hash: Hash, spread: Int, one: Pair, other: Pair) {
  spec across = Int(one.0) - other.0
  spec down = (Int(one.1) - one.0) - (Int(other.1) - other.0)

  require hash.slots.is_power_of_two(), hash.spacing >= 1, (spread + 1) * hash.spacing <= hash.slots
  require -spread <= across <= spread, -Int(hash.spacing) < down < hash.spacing, one != other

  claim hash.slot_of(one.0, one.1) != hash.slot_of(other.0, other.1)

  slot_is_a_remainder(hash, one)
  slot_is_a_remainder(hash, other)
  difference = across * hash.spacing + down
  prove difference != 0
  prove -hash.slots < difference < hash.slots
}

proof fn hash_is_perfect(course: Course, spread: Int, widest: Int, hash: Hash) {
  require course.is_within(course.raster.height, spread, widest), widest >= 0
  require hash.spacing == 1 + if course.window.order is :symmetric { widest } else { 2 * widest }
  require hash.slots.is_power_of_two(), (spread + 1) * hash.spacing <= hash.slots

  claim hash.is_perfect(course)

  prove every a: Spot {
    every b: Spot {
      if course.pair_at(a) is some(one) and course.pair_at(b) is some(other) and one != other {
        max(a.row - b.row, b.row - a.row) >= course.window.height
          or hash.slot_of(one.0, one.1) != hash.slot_of(other.0, other.1)
      }
    }
  } by {
    spot_is_inside(course, a)
    if course.pair_at(a) is some(one) and course.pair_at(b) is some(other) {
      slots_differ(hash, spread, one, other)
    }
  }
}

pub proof fn masked_blocks_are_empty(course: Course, count: Int, x: Int, y: Int) {
  require course.is_all_masked(), 0 <= count <= course.window.blocks.size
  require course.x <= x < course.x + strip_width
  decreases count

  spec blocks = course.window.blocks[..count]

  claim pairs_of_blocks(blocks, course.window.order, course.raster, x, y) == []

  if count > 0 {
    masked_blocks_are_empty(course, count - 1, x, y)
    block = blocks[count - 1]
    layer = course.window.layer(course.raster, block)
    prove every row in y..y + block.height {
      every column in x..x + block.width { layer.pair_at(column, row) is none }
    } by {
      spot = Spot { block: count - 1, at: column - course.x, row }
      prove course.pair_at(spot) is none
      unfold course.pair_at(spot)
    }

    fresh.rectangle_is_empty(layer, x, x + block.width, y, y + block.height)
    prove blocks[..count - 1] == course.window.blocks[..count - 1]
  }
}
