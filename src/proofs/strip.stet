// What an edge's runs and increments are.
part of strip

// Whether `after` has the matches in the row of a step, and is otherwise like `before`.
pub spec fn Strip.has_written(
  self,
  before: [u32],
  after: [u32],
  step: Int,
  matches: [u32],
) -> Bool {
  distance = step - @window_height + 1
  start = (if @is_upward { @rows - 1 - distance } else { distance }) * max_columns + @x
  is_inside = 0 <= distance < @rows
  after.size == before.size
    and (not is_inside or start + matches.size <= after.size)
    and every at in 0..after.size {
      after[at]
        == if is_inside and start <= at < start + matches.size {
          matches[at - start]
        } else {
          before[at]
        }
    }
}

pub spec fn Run.end(self) -> Int { @start + @size }

// Whether these are the runs of the first few blocks, end to end up to `size`.
pub spec fn are_runs_of(
  runs: [Run],
  window: StripWindow,
  lanes: Int,
  blocks: Int,
  size: Int,
) -> Bool {
  runs.size == blocks
    and blocks <= window.blocks.size
    and size == (if blocks == 0 { 0 } else { runs[blocks - 1].end() })
    and (every i in 0..blocks {
      runs[i].block == window.blocks[i]
        and runs[i].size == runs[i].block.width + lanes - 1
        and runs[i].start == (if i == 0 { 0 } else { runs[i - 1].end() })
        and runs[i].end() <= size
    })
    and every j in 0..blocks {
      every i in 0..j { runs[i].end() <= runs[j].start }
    }
}

pub spec fn equal_weight_of(window: StripWindow) -> Int {
  if window.order is :symmetric { 2 } else { 1 }
}

// What the pair at a position adds to lane k.
pub spec fn Run.amount(self, position: Int, k: Int, weight: Int) -> Int {
  if k <= position < k + @block.width { weight } else { 0 }
}

pub spec fn Run.has_increments<C: Count>(
  self,
  increments: [C],
  lanes: Int,
  equal_weight: Int,
  size: Int,
) -> Bool {
  @first_increment + 2 * lanes * size <= min(increments.size, 65_536)
    and every position in 0..size {
      every k in 0..lanes {
        at = @first_increment + 2 * lanes * position + k
        0 <= at
          and at + lanes < increments.size
          and amount_of(increments[at]) == @amount(position, k, 1)
          and amount_of(increments[at + lanes]) == @amount(position, k, equal_weight)
      }
    }
}

proof fn increments_stay<C: Count>(
  runs: [Run],
  before: [C],
  after: [C],
  lanes: Int,
  equal_weight: Int,
) {
  require before.size <= after.size, every at in 0..before.size { identical(after[at], before[at]) }
  require every run in runs { run.has_increments(before, lanes, equal_weight, run.size) }

  claim every run in runs { run.has_increments(after, lanes, equal_weight, run.size) }
}
