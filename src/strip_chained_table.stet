// A strip's table for any levels, which is quickest where few pairs repeat.
//
// Each pair in the windows has a node, which is chained to the one before it that has the same
// hash. Nodes are numbered as they enter and kept in a ring, so one that has left needs no
// unlinking: a chain just ends at it. A pair that's alone has a count of one and makes no matches,
// so its node is all that it needs. It gets a slot of counts when a second one enters.
import masks
import ./options { Order }
import ./proofs/strip_sweep as sweeps {
  Cell, Sweep, before_step, can_slide, has_matches, keeps_left_of, sweep_of,
}
import ./spec/tally { Pair }
import ./strip {
  Edge, EdgeSize, Path, Step, Strip, edge_size, increments_size, max_edge_size, power_of_two_from,
  strip_width,
}
import ./strip_chained_slots { Ledger, SlotId, Slots, are_alone, empty_ledger, entering }
import ./strip_patch { PairGrid, Patch, grid_shows_layer }
import ./strip_window { Side, StripWindow }

part proofs/strip_chained_table

const lanes = strip_width

type NodeId = u16
const id_count = 1 << 16
const max_ring_size = id_count / 2

pub type ChainedTable {
  edge: Edge<u16, lanes>,
  order: Order,

  // The newest node for each hash.
  heads: List<NodeId>,
  nodes: Nodes,
  slots: Slots,

  // Each edge takes `stride` ids, and the next one starts at `next_id`.
  stride: Int where 64 <= it <= 2048,
  next_id: Int where 0 <= it <= id_count,

  // Buffers for one edge.
  hashes: List<u16>,
  candidates: List<u16>,
  repeats: List<Repeat>,

  // What the proofs know of the strip that's sliding. `linked` has the hash of each id that it has
  // used, or -1 for one that's beyond an edge.
  ring: ProofOnly<Ring>,
  linked: ProofOnly<List<Int>> = proof_only([]),
  ledger: ProofOnly<Ledger>,
}
  claim @order == @edge.window.order and @heads.size == 1 << 16
  claim is_shape(@stride, @nodes.older.size, @edge.size, @edge.window.height)
  claim @next_id >= @nodes.older.size and @next_id % @stride == 0
  claim has_clear_ends(@nodes.older, @stride, @edge.size)

// Whether the table is for this window, and has nothing in it.
pub spec fn ChainedTable.is_ready_for(self, window: StripWindow) -> Bool {
  @edge.window == window
    and @slots.is_idle(@nodes.older.size / @stride, @stride)
    and every id in @heads { id < @next_id - (window.height - 1) * @stride }
}

// A node's place in each list is its id modulo the list's size, which is a power of two.
type Nodes {
  // With its hash, a pair's second level tells what its first is.
  seconds: List<u16>,
  older: List<NodeId>,
  increments: List<u16>,

  // This is 0 while the pair is alone.
  slots: List<SlotId>,

  // The step in which the pair leaves, or 0 if it's masked.
  leaves: List<u16>,
}
  where 64 <= seconds.size <= max_ring_size
    and older.size == seconds.size
    and increments.size == seconds.size
    and slots.size == seconds.size
    and leaves.size == seconds.size

// The places of a node that's entering, and of the newest one before it that has the same levels.
type Repeat { node: u16, earlier: u16 }

// Whether a window is small enough for this table.
pub fn fits(window: StripWindow) -> Bool {
  edge_size(window, lanes) <= max_edge_size and ring_size(window) <= max_ring_size
}

pub fn ChainedTable.new(window: StripWindow) -> ChainedTable {
  require fits(window)

  claim result.is_ready_for(window)

  (size, stride) = (ring_size(window), stride_of(window))
  edge = Edge<u16, lanes>.new(window)
  proof ring_has_a_shape(stride, power_of_two_from(window.height + 1), edge.size, window.height)
  spec sweep = sweep_of(edge, Patch.new(), Strip.new(Patch.new(), window, 0, false))
  ChainedTable {
    edge,
    order: window.order,
    heads: List.filled(1 << 16, 0),
    nodes: Nodes {
      seconds: List.filled(size, 0),
      older: List.filled(size, 0),
      increments: List.filled(size, 0),
      slots: List.filled(size, 0),
      leaves: List.filled(size, 0),
    },
    stride,
    next_id: size,
    hashes: List.filled(stride, 0),
    candidates: List.filled(stride + 8, 0),
    repeats: List.filled(stride + 8, Repeat { node: 0, earlier: 0 }),
    slots: Slots.new(size / stride, stride),
    ring: proof_only(Ring { sweep, start: size, stride, size }),
    ledger: proof_only(empty_ledger(sweep, 0, 0)),
  }
}

// An edge's last vector may overshoot it, and its links are searched 64 at a time.
fn stride_of(window: StripWindow) -> Size {
  claim result.is_power_of_two() and result >= max(edge_size(window, lanes), 64)

  last = window.blocks[window.blocks.size - 1].width + lanes - 1
  power_of_two_from(max(edge_size(window, lanes) - last + last.round_up(lanes), 64))
}

fn ring_size(window: StripWindow) -> Int {
  stride_of(window) * power_of_two_from(window.height + 1)
}

// Where one vector of a strip's edge gets its pairs. One that overshoots its run is overwritten by
// the next.
type Source { grid: PairGrid, path: Path, start: EdgeSize, height: Side, first_increment: u16 }

// Slides a strip through a patch, and records its windows' matches.
internal simd fn ChainedTable.slide(edit self, patch: Patch, strip: Strip, edit out: [u32]) {
  spec window = old @edge.window

  proved require @is_ready_for(window) and can_slide(patch, window, strip, lanes)
  claim @is_ready_for(window) and keeps_left_of(old out, out, strip.x)
  claim has_matches(out, window, patch.raster(window), strip.x, strip.x + lanes)

  spec sweep = sweep_of(@edge, patch, strip)
  sources = @start(patch, strip)
  var matches = [u32(0); lanes]
  prove every k in 0..lanes { sweep.matches(before_step(0), k) == 0 } by {
    sweeps.lane_is_empty(sweep, 0, k)
  }

  for step in 0..strip.steps() {
    // The table and the matches are those of the windows before this step.
    invariant @is_at(step) and sweep.has_totals(before_step(step), matches)

    @move(sources, strip, step, edit matches)
    spec before = out
    strip.record(step, matches, edit out)
    proof sweeps.step_is_recorded(sweep, before, out, step, matches)
  }

  proof sweeps.records_add_up(sweep, out, strip.steps())
  proof table_is_ready(self, strip.steps())
}

// Reads a strip's first edge, and returns the sources of them all.
inline fn ChainedTable.start(edit self, patch: Patch, strip: Strip) -> List<Source> {
  spec sweep = sweep_of(old @edge, patch, strip)

  proved require @is_ready_for(@edge.window) and can_slide(patch, @edge.window, strip, lanes)
  claim @edge == old @edge and @ring.sweep == sweep and @is_at(0) and are_sources(result, sweep)

  proof sweeps.sweep_is_valid(@edge, patch, strip)
  sources = sources_of(@edge, patch, strip)
  @ring = proof_only(Ring { sweep, start: @next_id, stride: @stride, size: @nodes.older.size })
  @linked = proof_only([])
  @ledger = proof_only(empty_ledger(sweep, @nodes.older.size / @stride, @stride))
  proof strip_chained_slots.sweep_begins(@slots, sweep, @nodes.older.size / @stride, @stride)
  proof chains_start_empty(@chains(0), @heads, @nodes.older)
  @read_edge(sources, 0, @next_id)
  sources
}

inline fn sources_of(edge: Edge<u16, lanes>, patch: Patch, strip: Strip) -> List<Source> {
  from patch

  spec sweep = sweep_of(edge, patch, strip)

  proved require sweep.is_valid() and patch.has_room_for(edge.window)
  claim are_sources(result, sweep)

  var sources = List<Source>()
  for number, run in edge.runs {
    invariant reach(sources, sweep, if number == 0 { 0 } else { edge.runs[number - 1].end() })

    for at in 0..run.size by lanes {
      invariant reach(sources, sweep, min(run.start + at, run.end()))

      source = Source {
        grid: patch.grid(run.block.offset),
        path: strip.path(patch, run.block, at),
        start: run.start + at,
        height: run.block.height,
        first_increment: run.first_increment + u16(2 * lanes * at),
      }

      proof {
        grid_shows_layer(patch, edge.window, run.block, source.grid)
        sweeps.path_is_followed(sweep, patch, run.block, at, source.path)
        source_is_added(sources, source, sweep, number)
      }

      sources.push(source)
    }
  }

  sources
}

// Each edge is read a step early. That gives the vector stores time to finish before single items
// are loaded from them, and the same the other way round for the links.
inline fn ChainedTable.move(
  edit self,
  sources: [Source],
  strip: Strip,
  step: Step,
  edit matches: [u32; lanes],
) {
  spec sweep = old @ring.sweep

  proved require @is_at(step) and 0 <= step < strip.steps() and strip == sweep.strip
  proved require are_sources(sources, sweep) and sweep.has_totals(before_step(step), matches)
  claim @edge == old @edge and @ring == old @ring
  claim @is_at(step + 1) and sweep.has_totals(before_step(step + 1), matches)

  proof ring_is_valid(@ring)
  prove @ledger.is_before(@slots, @edge.increments[..increments_size], matches, step)
  @slots.remove_due(step, @edge.increments[..increments_size], edit matches)
  prove @ledger.is_after(@slots, matches, step)
  @ledger = proof_only(@ledger.after(step))
  if @next_id == id_count { @renumber(step) }
  if strip.has_entering(strip.window_height, step) {
    @link_edge(step)
    proof strip_chained_slots.later_cells_have_no_slot(@slots, @ledger, entering(sweep, step, 0))
    @read_edge(sources, step + 1, @next_id + @stride)
    proof nodes_age(@ring, @nodes, @ledger, step)
    oldest = u16(@next_id - (strip.window_height - 1) * @stride)
    candidates = @list_candidates(oldest)
    repeats = @find_repeats(candidates, step, oldest)
    @count_repeats(repeats, step, edit matches)
    proof nodes_age(@ring, @nodes, @ledger, step)
  } else {
    proof nothing_enters(sweep, step)
    proof strip_chained_slots.lone_cells_enter(@slots, @ledger, matches, step, 0, sweep.size)
  }

  proof strip_chained_slots.keeping_goes_on(@slots, @ledger, step)
  proof sweeps.step_is_over(sweep, step)
  proof chains_age(@chains(step), @heads, @nodes.older, @ring.oldest(step + 1))
  @next_id += @stride
}

// Two pairs with the same second level have different hashes, since the first's factor is odd. The
// factors came from a search, and make nearby pairs collide less often than chance would. That also
// holds if the levels are multiples of 4, 16, 64, 256 or 257, as a scanner with fewer bits gives.
fn hash_of(first: u16, second: u16) -> u16 {
  claim first_level_of(result, second) == first

  first *% 0x222f +% scrambled(second)
}

fn scrambled(level: u16) -> u16 { level *% 0x5d0b +% u16((u32(level) * 0x8bb3) >> 16) }

spec fn first_level_of(hash: u16, second: u16) -> u16 { (hash -% scrambled(second)) *% 0x64cf }

fn Nodes.place_of(self, id: Int) -> Int {
  claim if id >= 0 and Int(@seconds.size).is_power_of_two() { result == id % @seconds.size }

  id & (@seconds.size - 1)
}

// Lowers every id by the same amount, when they've run out. One that has long left becomes 0.
simd fn ChainedTable.renumber(edit self, step: Step) {
  proved require @is_linked(step, min(step, @ring.steps())) and @next_id == id_count
  proved require 0 <= step < @ring.steps() + @ring.sweep.window.height
  claim @is_linked(step, min(step, @ring.steps())) and @next_id < id_count

  claim @nodes == Nodes { ..old @nodes, older: @nodes.older }

  drop = u16(id_count - @nodes.older.size)
  lower(edit @heads, drop)
  lower(edit @nodes.older, drop)
  @next_id -= drop
  proof chains_are_renumbered(
    (old self).chains(step),
    step,
    drop,
    old @heads,
    old @nodes.older,
    @heads,
    @nodes.older,
  )
}

inline fn lower(edit ids: [NodeId], drop: u16) {
  claim are_lowered(old ids, ids, drop)

  for edit id in ids { id = max(id, drop) - drop }
}

// Fills in the nodes and the hashes of the pairs that enter in a step.
inline fn ChainedTable.read_edge(edit self, sources: [Source], step: Step, first_id: Int) {
  spec ring = old @ring

  proved require @has_ring() and are_sources(sources, ring.sweep) and step >= 0 and first_id >= 0
  proved require ring.is_origin(first_id - step * @stride)
  proved require ring.has_nodes(@nodes, @ledger, ring.oldest(step - 1), step * @stride) or step == 0
  proved require every cell: Cell { cell.step < step or @ledger.slot_of(cell) == 0 }
  claim @nodes.older == old @nodes.older and ring.has_hashes(@hashes, step)
  claim ring.has_nodes(@nodes, @ledger, ring.oldest(step - 1), (step + 1) * @stride)

  proof id_has_a_place(ring, first_id - step * @stride, step * @stride)
  first = @nodes.place_of(first_id)
  read_nodes(
    sources,
    step,
    @order,
    edit @nodes.seconds[first..first + @stride],
    edit @nodes.increments[first..first + @stride],
    edit @nodes.slots[first..first + @stride],
    edit @nodes.leaves[first..first + @stride],
    edit @hashes[..@stride],
    proof_only(ring.sweep),
  )

  proof edge_is_stored(ring, old @nodes, @nodes, @hashes, @ledger, step)
}

inline fn read_nodes(
  sources: [Source],
  step: Step,
  order: Order,
  edit all_seconds: [u16],
  edit all_increments: [u16],
  edit all_slots: [SlotId],
  edit all_leaves: [u16],
  edit all_hashes: [u16],
  sweep: ProofOnly<Sweep>,
) {
  proved require sweep.is_valid() and sweep.lanes == lanes and sweep.window.order == order
  proved require are_sources(sources, sweep)
  claim Row {
    seconds: all_seconds,
    increments: all_increments,
    slots: all_slots,
    leaves: all_leaves,
    hashes: all_hashes,
  }.is_read(sweep, step, sweep.size)

  for done, source in sources {
    spec row = Row {
      seconds: all_seconds,
      increments: all_increments,
      slots: all_slots,
      leaves: all_leaves,
      hashes: all_hashes,
    }

    invariant row.is_read(sweep, step, reached(sources, sweep, done))

    start = source.start
    edit leaves = all_leaves[start..start + lanes]
    if not source.path.first_step <= step < source.path.end_step {
      for k in 0..lanes { leaves[k] = 0 }
      proof idle_source_is_read(source, sweep, step)
      continue
    }

    index = source.path.index_at(step)
    pairs = source.grid.pairs<lanes>(index).in_order(order)
    proof source_is_read(source, sweep, step, index)
    last_step = u16(step + source.height)
    edit seconds = all_seconds[start..start + lanes]
    edit increments = all_increments[start..start + lanes]
    edit slots = all_slots[start..start + lanes]
    edit hashes = all_hashes[start..start + lanes]
    for k in 0..lanes { hashes[k] = hash_of(pairs.firsts[k], pairs.seconds[k]) }
    for k in 0..lanes { seconds[k] = pairs.seconds[k] }
    for k in 0..lanes { slots[k] = 0 }
    for k in 0..lanes {
      leaves[k] = if pairs.is_masked[k] { 0 } else { last_step }
    }

    for k in 0..lanes {
      plain = source.first_increment +% u16(2 * lanes * k)
      increments[k] = plain +% if pairs.firsts[k] == pairs.seconds[k] { lanes } else { 0 }
    }

    prove every at in Int(start)..source.end(sweep) {
      Row {
        seconds: all_seconds,
        increments: all_increments,
        slots: all_slots,
        leaves: all_leaves,
        hashes: all_hashes,
      }.has(sweep, Cell { at, step })
    } by {
      prove pairs.at(at - start) == sweep.pair(Cell { at, step })
    }
  }
}

// Puts each node of the edge at the head of its chain.
fn ChainedTable.link_edge(edit self, step: Step) {
  proved require @is_linked(step, step)
    and @ring.has_hashes(@hashes, step)
    and @next_id < id_count
    and step >= 0
  claim @is_linked(step, step + 1)
  claim @nodes == Nodes { ..old @nodes, older: @nodes.older }

  proof id_has_a_place(@ring, @next_id - step * @stride, step * @stride)
  start = @nodes.place_of(@next_id)
  link_all(
    edit @heads[..1 << 16],
    edit @nodes.older[start..start + @edge.size],
    @hashes[..@edge.size],
    @next_id,
  )
  proof edge_is_linked(
    (old self).chains(step),
    step,
    @hashes[..@edge.size],
    old @heads,
    old @nodes.older,
    @heads,
    @nodes.older,
  )
  @linked = proof_only(@linked + padded(@hashes[..@edge.size], @stride))
}

inline fn link_all(edit heads: [NodeId], edit older: [NodeId], hashes: [u16], first_id: Int) {
  proved require heads.size == 1 << 16 and older.size == hashes.size
  proved require 0 <= first_id <= id_count - hashes.size
  claim are_linked(old heads, heads, older, hashes, first_id, hashes.size)

  var at: Size = 0
  while at + 8 <= hashes.size {
    // The nodes before `at` are in their chains.
    invariant at <= hashes.size and are_linked(old heads, heads, older, hashes, first_id, at)

    for i in 0..8 {
      hash = Int(hashes[at + i])
      older[at + i] = heads[hash]
      heads[hash] = u16.wrap(first_id + at + i)
    }

    at += 8
  }

  for rest in at..hashes.size {
    hash = Int(hashes[rest])
    older[rest] = heads[hash]
    heads[hash] = u16.wrap(first_id + rest)
  }
}

// Lists the places of the edge's valid pairs that aren't alone in their chains, and returns how
// many.
inline fn ChainedTable.list_candidates(edit self, oldest: NodeId) -> Int {
  spec start = old @next_id % old @nodes.older.size
  spec search = Search { older: old @nodes.older, leaves: old @nodes.leaves, oldest, start }

  claim search.is_listed(@candidates, result, start + (@edge.size + 63) / 64 * 64)

  first = @nodes.place_of(@next_id)
  (older, leaves) = (@nodes.older[first..first + @stride], @nodes.leaves[first..first + @stride])
  var found: Size = 0
  for vector in 0..(@edge.size + 63) / 64 {
    invariant search.is_listed(@candidates, found, start + 64 * vector)

    at = 64 * vector
    (links, ends) = (older[at..at + 64], leaves[at..at + 64])
    linked = masks.bitmask_x64(k => (links[k] >= oldest) & (ends[k] != 0))
    found = list_set_bits(edit @candidates, found, first + at, linked, proof_only(search))
  }

  found
}

// Adds the places of a mask's set bits to the first `size` items, and returns how many that makes.
inline fn list_set_bits(
  edit places: [u16],
  size: Size,
  first: Int,
  mask: u64,
  search: ProofOnly<Search>,
) -> Size {
  proved require search.is_listed(places, size, first) and 0 <= first <= max_ring_size
  proved require every k in 0..64 { has_bit(mask, k) == search.is_candidate(first + k) }
  claim search.is_listed(places, result, first + 64)

  var rest = mask, at = size
  end = size + mask.count_ones()
  proof listing_begins(search, places, size, first, mask)

  // A loop for just the set bits would end unpredictably, which costs more than the spare stores.
  loop {
    invariant search.is_listing(places, first, rest, end, at)
    decreases rest

    spec begun = rest
    edit few = places[at..at + 8]
    for i in 0..8 {
      invariant search.is_listing(places, first, rest, end, at + i)
      invariant rest <= begun and (i == 0 or rest == 0 or rest < begun)

      spec before = places
      few[i] = u16.wrap(first + masks.first_set_bit(rest))
      proof bit_is_listed(search, before, places, first, rest, end, at + i)
      rest = masks.clear_first_set_bit(rest)
    }

    at += 8
    if rest == 0 { break }
  }

  proof listing_ends(search, places, first, end, at)
  end
}

// Lists the candidates whose levels are already in the table, and returns how many there are.
fn ChainedTable.find_repeats(edit self, candidates: Int, step: Step, oldest: NodeId) -> Int {
  spec ring = old @ring
  spec chains = (old self).chains(step)
  spec start = old @next_id % old @nodes.older.size
  spec search = Search { older: old @nodes.older, leaves: old @nodes.leaves, oldest, start }

  proved require @is_linked(step, step + 1)
    and oldest == chains.origin + chains.oldest
    and step >= 0
  proved require ring.has_nodes(@nodes, @ledger, ring.oldest(step), (step + 1) * @stride)
  proved require search.is_listed(@candidates, candidates, start + (@edge.size + 63) / 64 * 64)
  claim ring.are_repeats(@repeats, result, step, ring.sweep.size)
  claim terminates

  proof id_has_a_place(ring, chains.origin, step * @stride)
  proof table_is_searchable(self, step)
  proof candidates_are_enough(chains, @nodes, step, search, @candidates, candidates)
  edit repeats = @repeats[..]
  var found = 0
  for done, node in @candidates[..candidates] {
    invariant ring.are_repeats(repeats, found, step, after_candidates(@candidates, done, start))

    (earlier, is_same) = @nodes.find_same(node, step, oldest, proof_only(chains))
    repeats[found] = Repeat { node, earlier }
    found += Int(is_same)
  }

  found
}

// Follows a candidate's chain to the newest node that has the same levels and hasn't left. Returns
// the place where it stopped, and whether it found one.
inline fn Nodes.find_same(
  self,
  node: u16,
  step: Step,
  oldest: NodeId,
  chains: ProofOnly<Chains>,
) -> (u16, Bool) {
  spec ring = chains.ring
  spec at = node - ring.place(step * ring.stride)
  spec own = step * ring.stride + at

  proved require chains.are_searchable(self, step) and oldest == chains.origin + chains.oldest
  proved require 0 <= at < ring.sweep.size
    and node < @older.size
    and @older[node] >= oldest
    and @leaves[node] != 0
  claim if result.1 {
    ring.is_repeat(Repeat { node, earlier: result.0 }, step)
  } else {
    are_alone(ring.sweep, step, at, at + 1)
  }

  claim terminates

  second = @seconds[node]
  proof search_begins(chains, self, step, at)
  proof link_is_followed(chains, self, step, own, own)
  spec var seen = @older[node] - chains.origin
  var earlier = @place_of(@older[node])
  var is_same = (@seconds[earlier] == second) & (@leaves[earlier] > step)
  while (not is_same) & (@older[earlier] >= oldest) {
    invariant chains.has_reached(self, step, own, seen)
      and earlier == ring.place(seen)
      and 0 <= seen < own
    invariant is_same == (@seconds[earlier] == second and @leaves[earlier] > step)
    decreases seen

    proof link_is_followed(chains, self, step, own, seen)
    spec seen = @older[earlier] - chains.origin
    earlier = @place_of(@older[earlier])
    is_same = (@seconds[earlier] == second) & (@leaves[earlier] > step)
  }

  proof search_ends(chains, self, step, at, seen)
  (u16(earlier), is_same)
}

// Counts each repeat in the slot of the earlier pair, which is given one if it was alone.
inline fn ChainedTable.count_repeats(
  edit self,
  found: Int,
  step: Step,
  edit matches: [u32; lanes],
) {
  spec ring = old @ring
  spec sweep = ring.sweep

  proved require @has_ring() and ring.are_repeats(@repeats, found, step, sweep.size) and step >= 0
  proved require ring.has_entered(@nodes, @slots, @ledger, matches, step, 0)
  claim @nodes.older == old @nodes.older
  claim ring.has_entered(@nodes, @slots, @ledger, matches, step, sweep.size)

  increments = @edge.increments[..increments_size]
  @slots.reserve(found)
  proof strip_chained_slots.growing_keeps(old @slots, @slots, @ledger, entering(sweep, step, 0))
  for done, repeat in @repeats[..found] {
    invariant ring.has_entered(
      @nodes,
      @slots,
      @ledger,
      matches,
      step,
      ring.after_repeats(@repeats, done, step),
    )

    proof strip_chained_slots.lone_cells_enter(
      @slots,
      @ledger,
      matches,
      step,
      ring.after_repeats(@repeats, done, step),
      ring.entry_of(repeat, step),
    )
    count_repeat(
      edit @nodes,
      edit @slots,
      repeat,
      increments,
      edit matches,
      step,
      @ring,
      edit @ledger,
    )
  }

  proof strip_chained_slots.lone_cells_enter(
    @slots,
    @ledger,
    matches,
    step,
    ring.after_repeats(@repeats, found, step),
    sweep.size,
  )
}

inline fn count_repeat(
  edit nodes: Nodes,
  edit slots: Slots,
  repeat: Repeat,
  increments: [u16],
  edit matches: [u32; lanes],
  step: Step,
  ring: ProofOnly<Ring>,
  edit ledger: ProofOnly<Ledger>,
) {
  spec at = ring.entry_of(repeat, step)

  proved require ring.is_valid()
    and ring.sweep.has_increments(increments)
    and nodes.older.size == ring.size
  proved require ring.is_repeat(repeat, step) and step >= 0
  proved require ring.has_entered(nodes, slots, ledger, matches, step, at)
  claim nodes.older == old nodes.older
    and ring.has_entered(nodes, slots, ledger, matches, step, at + 1)

  spec (own, other) = (step * ring.stride + at, ring.number_at(repeat.earlier, step))
  spec (cell, twin) = (Cell { at, step }, ring.cell(other))
  proof repeat_has_nodes(ring, nodes, ledger, repeat, step)
  (node, earlier) = (nodes.place_of(repeat.node), nodes.place_of(repeat.earlier))
  var slot = nodes.slots[earlier]
  if slot == 0 {
    slot = slots.take_free()
    spec taken = slots
    nodes.slots[earlier] = slot
    none_yet = slots.add(slot, nodes.increments[earlier], nodes.leaves[earlier], increments)
    proof strip_chained_slots.slot_is_opened(
      old slots,
      taken,
      slots,
      ledger,
      step,
      at,
      twin,
      slot,
      increments,
      none_yet,
    )
    proof node_gets_a_slot(ring, old nodes, nodes, ledger, step, other, slot)
    ledger = proof_only(ledger.with_slot(twin, slot))
  }

  spec (old_nodes, old_slots) = (nodes, slots)
  nodes.slots[node] = slot
  gained = slots.add(slot, nodes.increments[node], nodes.leaves[node], increments)
  for k in 0..lanes { matches[k] = matches[k] +% u32(gained[k]) }
  proof strip_chained_slots.slot_is_joined(
    old_slots,
    slots,
    ledger,
    cell,
    twin,
    slot,
    increments,
    old matches,
    gained,
    matches,
  )
  proof node_gets_a_slot(ring, old_nodes, nodes, ledger, step, own, slot)
  ledger = proof_only(ledger.with_slot(cell, slot))
}
