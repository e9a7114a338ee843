// A strip's table for any levels, which is quickest where few pairs repeat.
//
// Each pair in the windows has a node, which is chained to the one before it that has the same
// hash. Nodes are numbered as they enter and kept in a ring, so one that has left needs no
// unlinking: a chain just ends at it. A pair that's alone has a count of one and makes no matches,
// so its node is all that it needs. It gets a slot of counts when a second one enters.
import masks
import ./options { Order }
import ./patch { Patch }
import ./strip { Edge, Run, Strip, count_in, count_out, edge_size, max_edge_size }
import ./window { Window }

pub const lanes = 32

type NodeId = u16
const id_count = 1 << 16

// Slot 0 stands for none.
type SlotId = u16

pub type ChainedTable {
  edge: Edge<lanes>,
  order: Order,

  // The newest node for each hash.
  heads: List<NodeId>,
  nodes: Nodes,

  // Each edge takes `stride` ids, and the next one starts at `next_id`.
  stride: Size,
  next_id: Int,
  hashes: List<u16>,
  repeats: List<Repeat>,
  slots: Slots,
}

// A node's place in each list is its id modulo the list's size, which is a power of two.
type Nodes {
  keys: List<u32>,
  older: List<NodeId>,
  increments: List<u16>,
  slots: List<SlotId>,

  // The step in which the pair leaves, or 0 if it's masked.
  leaves: List<u16>,
}

// The places of a node that's entering, and of the newest one before it that has the same levels.
type Repeat { node: u16, earlier: u16 }

type Slots {
  counts: List<u16>,

  // The first `free_size` of these are the slots whose counts are all zero.
  free: List<SlotId>,
  free_size: Int,

  // For each step to come, as a ring, the pairs that have to be taken from a slot then.
  departures: List<Departure>,
  departure_sizes: List<u16>,
}

type Departure { slot: SlotId, increment: u16 }

// Whether a window is small enough for this table.
pub fn fits(window: Window) -> Bool {
  edge_size(window, lanes) <= max_edge_size and ring_size(window) <= id_count / 2
}

pub fn ChainedTable.new(window: Window) -> ChainedTable {
  require fits(window)

  (size, stride) = (ring_size(window), stride_of(window))
  edge = Edge<lanes>.new(window)
  slot_count = edge.size * window.height
  ChainedTable {
    edge,
    order: window.order,
    heads: List.filled(1 << 16, 0),
    nodes: Nodes {
      keys: List.filled(size, 0),
      older: List.filled(size, 0),
      increments: List.filled(size, 0),
      slots: List.filled(size, 0),
      leaves: List.filled(size, 0),
    },
    stride,
    next_id: size,
    hashes: List.filled(stride, 0),
    repeats: List.filled(stride, Repeat { node: 0, earlier: 0 }),
    slots: Slots {
      counts: List.filled((slot_count + 1) * lanes, 0),
      free: List.filled_by(slot_count, i => u16(slot_count - i)),
      free_size: slot_count,
      departures: List.filled(size, Departure { slot: 0, increment: 0 }),
      departure_sizes: List.filled(size / stride, 0),
    },
  }
}

// An edge's last vector may overshoot it.
fn stride_of(window: Window) -> Size {
  last = window.blocks[window.blocks.size - 1].width + lanes - 1
  power_of_two_from(max(edge_size(window, lanes) - last + last.round_up(lanes), 64))
}

fn ring_size(window: Window) -> Int { stride_of(window) * power_of_two_from(window.height) }

fn power_of_two_from(least: Int) -> Int { 1 << (least - 1).bit_width() }

// Slides a strip through a patch, and writes its windows' matches, in rows of `row_size`.
pub simd fn ChainedTable.slide(
  edit self,
  patch: Patch,
  strip: Strip,
  edit out: [i32],
  row_size: Int,
) {
  var matches = [i32(0); lanes]
  for step in 0..strip.steps() {
    @move(patch, strip, step, edit matches)
    if strip.row_after(step) is some(row) {
      edit part = out[row * row_size + strip.x..row * row_size + strip.x + lanes]
      for k in 0..lanes { part[k] = matches[k] }
    }
  }
}

inline fn ChainedTable.move(
  edit self,
  patch: Patch,
  strip: Strip,
  step: Int,
  edit matches: [i32; lanes],
) {
  @slots.take_departures(@edge.increments, @stride, step, edit matches)

  if @next_id == id_count { @renumber() }
  if step < strip.rows + strip.window_height - 1 {
    for i in 0..@edge.runs.size { @read_run(patch, strip, @edge.runs[i], step) }
    @link_edge()
    repeats = @find_repeats(step, @next_id - (strip.window_height - 1) * @stride)
    @count_repeats(repeats, edit matches)
  }

  @next_id += @stride
}

fn hash_of(key: u32) -> u16 { u16((key *% 0x9e37_79b1) >> 16) }

fn ChainedTable.place_of(self, id: Int) -> Int { id & (@nodes.keys.size - 1) }

// Lowers every id by the same amount, when they've run out. One that has long left becomes 0.
simd fn ChainedTable.renumber(edit self) {
  drop = u16(id_count - @nodes.keys.size)
  for edit id in @heads { id = id.saturating_sub(drop) }
  for edit id in @nodes.older { id = id.saturating_sub(drop) }
  @next_id -= drop
}

// Fills in the nodes of the pairs that a run gains in a step.
inline fn ChainedTable.read_run(edit self, patch: Patch, strip: Strip, run: Run, step: Int) {
  start = @place_of(@next_id) + run.start
  row = strip.entering(run.block, step) else {
    @nodes.leaves[start..start + run.size].fill(0)
    return
  }

  leaves = u16(step + run.block.height)
  for at in 0..run.size by lanes {
    pairs =
      patch.grid(run.block.offset).pairs<lanes>(row * patch.stride + strip.x + at).in_order(@order)
    first_increment = run.first_increment + u16(2 * lanes * at)
    edit keys = @nodes.keys[start + at..start + at + lanes]
    edit increments = @nodes.increments[start + at..start + at + lanes]
    edit slots = @nodes.slots[start + at..start + at + lanes]
    edit all_leaves = @nodes.leaves[start + at..start + at + lanes]
    edit hashes = @hashes[run.start + at..run.start + at + lanes]
    var new_keys = [u32(0); lanes]
    for k in 0..lanes {
      new_keys[k] = (u32(pairs.firsts[k]) << 16) | u32(pairs.seconds[k])
    }

    for k in 0..lanes { keys[k] = new_keys[k] }
    for k in 0..lanes { hashes[k] = hash_of(new_keys[k]) }
    for k in 0..lanes { slots[k] = 0 }
    for k in 0..lanes {
      all_leaves[k] = if pairs.is_masked[k] { 0 } else { leaves }
    }

    for k in 0..lanes {
      increments[k] = first_increment
        +% u16(2 * lanes * k)
        +% if pairs.firsts[k] == pairs.seconds[k] { lanes } else { 0 }
    }
  }
}

// Puts each node of the edge at the head of its chain.
inline fn ChainedTable.link_edge(edit self) {
  start = @place_of(@next_id)
  edit heads = @heads[..1 << 16]
  edit older = @nodes.older[start..start + @edge.size]
  first_id = @next_id
  for at, hash in @hashes[..@edge.size] {
    older[at] = heads[Int(hash)]
    heads[Int(hash)] = u16.wrap(first_id + at)
  }
}

// Lists the edge's pairs whose levels are already in the table, and returns how many there are.
inline fn ChainedTable.find_repeats(edit self, step: Int, oldest: Int) -> Int {
  start = @place_of(@next_id)
  size = @nodes.keys.size
  (keys, older, leaves) = (@nodes.keys[..], @nodes.older[..size], @nodes.leaves[..size])
  edit repeats = @repeats[..]
  oldest_id = u16(oldest)
  var found = 0
  for at in start..start + @edge.size by 64 {
    (links, ends) = (older[at..at + 64], leaves[at..at + 64])
    var linked = masks.bitmask_x64(k => (links[k] >= oldest_id) & (ends[k] != 0))
    while linked != 0 {
      node = at + masks.first_set_bit(linked)
      linked = masks.clear_first_set_bit(linked)

      key = keys[node]
      var earlier = Int(older[node]) & (size - 1)
      var is_same = (keys[earlier] == key) & (leaves[earlier] > step)
      while (not is_same) & (older[earlier] >= oldest_id) {
        earlier = Int(older[earlier]) & (size - 1)
        is_same = (keys[earlier] == key) & (leaves[earlier] > step)
      }

      repeats[found] = Repeat { node: u16(node), earlier: u16(earlier) }
      found += Int(is_same)
    }
  }

  found
}

inline fn ChainedTable.count_repeats(edit self, found: Int, edit matches: [i32; lanes]) {
  for i in 0..found {
    repeat = @repeats[i]
    (node, earlier) = (Int(repeat.node), Int(repeat.earlier))
    var slot = @nodes.slots[earlier]
    if slot == 0 {
      @slots.free_size -= 1
      slot = @slots.free[@slots.free_size]
      _ = @join(earlier, slot)
    }

    gained = @join(node, slot)
    for k in 0..lanes { matches[k] = matches[k] +% i32(gained[k]) }
  }
}

// Counts a node in a slot until it leaves, and returns the matches that it makes.
inline fn ChainedTable.join(edit self, node: Int, slot: SlotId) -> [u16; lanes] {
  @nodes.slots[node] = slot
  increment = @nodes.increments[node]
  due = Int(@nodes.leaves[node]) & (@slots.departure_sizes.size - 1)
  @slots.departures[due * @stride + @slots.departure_sizes[due]] = Departure { slot, increment }
  @slots.departure_sizes[due] += 1
  count_in<lanes>(
    edit @slots.counts.chunk(slot, lanes),
    @edge.increments[Int(increment)..Int(increment) + lanes],
  )
}

// Takes the pairs that leave in a step from their slots, and frees each that reaches zero.
inline fn Slots.take_departures(
  edit self,
  increments: [u16],
  stride: Int,
  step: Int,
  edit matches: [i32; lanes],
) {
  due = step & (@departure_sizes.size - 1)
  for departure in @departures[due * stride..due * stride + @departure_sizes[due]] {
    edit counts = @counts.chunk(departure.slot, lanes)
    at = Int(departure.increment)
    lost = count_out<lanes>(edit counts, increments[at..at + lanes])
    for k in 0..lanes { matches[k] = matches[k] -% i32(lost[k]) }
    @free[@free_size] = departure.slot
    @free_size += Int(masks.bitmask_x32(k => counts[k] != 0) == 0)
  }

  @departure_sizes[due] = 0
}
