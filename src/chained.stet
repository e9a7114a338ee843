// A strip's table for any levels, which is quickest where few pairs repeat.
//
// Each pair in the windows has a node, which is chained to the one before it that has the same
// hash. Nodes are numbered as they enter and kept in a ring, so one that has left needs no
// unlinking: a chain just ends at it. A pair that's alone has a count of one and makes no matches,
// so its node is all that it needs. It gets a slot of counts when a second one enters.
import masks
import ./options { Order }
import ./patch { PairGrid, Patch }
import ./slots { SlotId, Slots }
import ./strip {
  Edge, EdgeSize, Path, Step, Strip, edge_size, increments_size, max_edge_size, power_of_two_from,
  strip_width,
}
import ./window { Side, Window }

const lanes = strip_width

type NodeId = u16
const id_count = 1 << 16
const max_ring_size = id_count / 2

pub type ChainedTable {
  edge: Edge<u16, lanes>,
  order: Order,

  // The newest node for each hash.
  heads: List<NodeId>,
  nodes: Nodes,
  slots: Slots,

  // Each edge takes `stride` ids, and the next one starts at `next_id`.
  stride: Int where 64 <= it <= 2048,
  next_id: Int where 0 <= it <= id_count,

  // Buffers for one edge.
  hashes: List<u16>,
  candidates: List<u16>,
  repeats: List<Repeat>,
}

// A node's place in each list is its id modulo the list's size, which is a power of two.
type Nodes {
  // With its hash, a pair's second level tells what its first is.
  seconds: List<u16>,
  older: List<NodeId>,
  increments: List<u16>,

  // This is 0 while the pair is alone.
  slots: List<SlotId>,

  // The step in which the pair leaves, or 0 if it's masked.
  leaves: List<u16>,
}
  where 64 <= seconds.size <= max_ring_size
    and older.size == seconds.size
    and increments.size == seconds.size
    and slots.size == seconds.size
    and leaves.size == seconds.size

// The places of a node that's entering, and of the newest one before it that has the same levels.
type Repeat { node: u16, earlier: u16 }

// Whether a window is small enough for this table.
pub fn fits(window: Window) -> Bool {
  edge_size(window, lanes) <= max_edge_size and ring_size(window) <= max_ring_size
}

pub fn ChainedTable.new(window: Window) -> ChainedTable {
  require fits(window)

  (size, stride) = (ring_size(window), stride_of(window))
  edge = Edge<u16, lanes>.new(window)
  ChainedTable {
    edge,
    order: window.order,
    heads: List.filled(1 << 16, 0),
    nodes: Nodes {
      seconds: List.filled(size, 0),
      older: List.filled(size, 0),
      increments: List.filled(size, 0),
      slots: List.filled(size, 0),
      leaves: List.filled(size, 0),
    },
    stride,
    next_id: size,
    hashes: List.filled(stride, 0),
    candidates: List.filled(stride + 8, 0),
    repeats: List.filled(stride + 8, Repeat { node: 0, earlier: 0 }),
    slots: Slots.new(size / stride, stride),
  }
}

// An edge's last vector may overshoot it, and its links are searched 64 at a time.
fn stride_of(window: Window) -> Size {
  last = window.blocks[window.blocks.size - 1].width + lanes - 1
  power_of_two_from(max(edge_size(window, lanes) - last + last.round_up(lanes), 64))
}

fn ring_size(window: Window) -> Int { stride_of(window) * power_of_two_from(window.height + 1) }

// Where one vector of a strip's edge gets its pairs. One that overshoots its run is overwritten by
// the next.
type Source { grid: PairGrid, path: Path, start: EdgeSize, height: Side, first_increment: u16 }

// Slides a strip through a patch, and records its windows' matches.
pub simd fn ChainedTable.slide(edit self, patch: Patch, strip: Strip, edit out: [u32]) {
  sources = @start(patch, strip)
  var matches = [u32(0); lanes]
  for step in 0..strip.steps() {
    @move(sources, strip, step, edit matches)
    strip.record(step, matches, edit out)
  }
}

// Reads a strip's first edge, and returns the sources of them all.
inline fn ChainedTable.start(edit self, patch: Patch, strip: Strip) -> List<Source> {
  var sources = List<Source>()
  for run in @edge.runs {
    for at in 0..run.size by lanes {
      sources.push(Source {
        grid: patch.grid(run.block.offset),
        path: strip.path(patch, run.block, at),
        start: run.start + at,
        height: run.block.height,
        first_increment: run.first_increment + u16(2 * lanes * at),
      })
    }
  }

  @read_edge(sources, 0, @next_id)
  sources
}

// Each edge is read a step early. That gives the vector stores time to finish before single items
// are loaded from them, and the same the other way round for the links.
inline fn ChainedTable.move(
  edit self,
  sources: [Source],
  strip: Strip,
  step: Step,
  edit matches: [u32; lanes],
) {
  @slots.remove_due(step, @edge.increments[..increments_size], edit matches)
  if @next_id == id_count { @renumber() }
  if strip.has_entering(strip.window_height, step) {
    @link_edge()
    @read_edge(sources, step + 1, @next_id + @stride)
    oldest = u16(@next_id - (strip.window_height - 1) * @stride)
    candidates = @list_candidates(oldest)
    repeats = @find_repeats(candidates, step, oldest)
    @count_repeats(repeats, edit matches)
  }

  @next_id += @stride
}

// Two pairs with the same second level have different hashes, since the first's factor is odd. The
// factors came from a search, and make nearby pairs collide less often than chance would. That also
// holds if the levels are multiples of 4, 16, 64, 256 or 257, as a scanner with fewer bits gives.
fn hash_of(first: u16, second: u16) -> u16 {
  claim first_level_of(result, second) == first

  first *% 0x222f +% scrambled(second)
}

fn scrambled(level: u16) -> u16 { level *% 0x5d0b +% u16((u32(level) * 0x8bb3) >> 16) }

spec fn first_level_of(hash: u16, second: u16) -> u16 { (hash -% scrambled(second)) *% 0x64cf }

fn Nodes.place_of(self, id: Int) -> Int { id & (@seconds.size - 1) }

// Lowers every id by the same amount, when they've run out. One that has long left becomes 0.
simd fn ChainedTable.renumber(edit self) {
  drop = u16(id_count - @nodes.older.size)
  for edit id in @heads { id = max(id, drop) - drop }
  for edit id in @nodes.older { id = max(id, drop) - drop }
  @next_id -= drop
}

// Fills in the nodes and the hashes of the pairs that enter in a step.
inline fn ChainedTable.read_edge(edit self, sources: [Source], step: Step, first_id: Int) {
  first = @nodes.place_of(first_id)
  edit all_seconds = @nodes.seconds[first..first + @stride]
  edit all_increments = @nodes.increments[first..first + @stride]
  edit all_slots = @nodes.slots[first..first + @stride]
  edit all_leaves = @nodes.leaves[first..first + @stride]
  edit all_hashes = @hashes[..@stride]
  for source in sources {
    start = source.start
    edit leaves = all_leaves[start..start + lanes]
    if not source.path.first_step <= step < source.path.end_step {
      for k in 0..lanes { leaves[k] = 0 }
      continue
    }

    pairs = source.grid.pairs<lanes>(source.path.index_at(step)).in_order(@order)
    last_step = u16(step + source.height)
    edit seconds = all_seconds[start..start + lanes]
    edit increments = all_increments[start..start + lanes]
    edit slots = all_slots[start..start + lanes]
    edit hashes = all_hashes[start..start + lanes]
    for k in 0..lanes { hashes[k] = hash_of(pairs.firsts[k], pairs.seconds[k]) }
    for k in 0..lanes { seconds[k] = pairs.seconds[k] }
    for k in 0..lanes { slots[k] = 0 }
    for k in 0..lanes {
      leaves[k] = if pairs.is_masked[k] { 0 } else { last_step }
    }

    for k in 0..lanes {
      plain = source.first_increment +% u16(2 * lanes * k)
      increments[k] = plain +% if pairs.firsts[k] == pairs.seconds[k] { lanes } else { 0 }
    }
  }
}

// Puts each node of the edge at the head of its chain.
fn ChainedTable.link_edge(edit self) {
  start = @nodes.place_of(@next_id)
  edit heads = @heads[..1 << 16]
  edit older = @nodes.older[start..start + @edge.size]
  hashes = @hashes[..older.size]
  first_id = @next_id
  var at: Size = 0
  while at + 8 <= hashes.size {
    for i in 0..8 {
      hash = Int(hashes[at + i])
      older[at + i] = heads[hash]
      heads[hash] = u16.wrap(first_id + at + i)
    }

    at += 8
  }

  for rest in at..hashes.size {
    hash = Int(hashes[rest])
    older[rest] = heads[hash]
    heads[hash] = u16.wrap(first_id + rest)
  }
}

// Lists the places of the edge's valid pairs that aren't alone in their chains, and returns how
// many.
inline fn ChainedTable.list_candidates(edit self, oldest: NodeId) -> Int {
  start = @nodes.place_of(@next_id)
  (older, leaves) = (@nodes.older[start..start + @stride], @nodes.leaves[start..start + @stride])
  var found: Size = 0
  for vector in 0..(@edge.size + 63) / 64 {
    at = 64 * vector
    (links, ends) = (older[at..at + 64], leaves[at..at + 64])
    var linked = masks.bitmask_x64(k => (links[k] >= oldest) & (ends[k] != 0))
    end = found + linked.count_ones()

    // A loop for just the set bits would end unpredictably, which costs more than the spare stores.
    loop {
      edit few = @candidates[found..found + 8]
      for i in 0..8 {
        few[i] = u16.wrap(start + at + masks.first_set_bit(linked))
        linked = masks.clear_first_set_bit(linked)
      }

      found += 8
      if linked == 0 { break }
    }

    found = end
  }

  found
}

// Lists the candidates whose levels are already in the table, and returns how many there are.
fn ChainedTable.find_repeats(edit self, candidates: Int, step: Step, oldest: NodeId) -> Int {
  (seconds, older, leaves) = (@nodes.seconds[..], @nodes.older[..], @nodes.leaves[..])
  edit repeats = @repeats[..]
  var found = 0
  for node in @candidates[..candidates] {
    second = seconds[node]
    var earlier = @nodes.place_of(older[node])
    var is_same = (seconds[earlier] == second) & (leaves[earlier] > step)
    while (not is_same) & (older[earlier] >= oldest) {
      earlier = @nodes.place_of(older[earlier])
      is_same = (seconds[earlier] == second) & (leaves[earlier] > step)
    }

    repeats[found] = Repeat { node, earlier: u16(earlier) }
    found += Int(is_same)
  }

  found
}

// Counts each repeat in the slot of the earlier pair, which is given one if it was alone.
inline fn ChainedTable.count_repeats(edit self, found: Int, edit matches: [u32; lanes]) {
  increments = @edge.increments[..increments_size]
  @slots.reserve(found)
  for repeat in @repeats[..found] {
    (node, earlier) = (@nodes.place_of(repeat.node), @nodes.place_of(repeat.earlier))
    var slot = @nodes.slots[earlier]
    if slot == 0 {
      slot = @slots.take_free()
      @nodes.slots[earlier] = slot
      _ = @slots.add(slot, @nodes.increments[earlier], @nodes.leaves[earlier], increments)
    }

    @nodes.slots[node] = slot
    gained = @slots.add(slot, @nodes.increments[node], @nodes.leaves[node], increments)
    for k in 0..lanes { matches[k] = matches[k] +% u32(gained[k]) }
  }
}
