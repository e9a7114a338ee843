// Why a search of a chain ends, and finds a pair just when the windows already have it.
//
// The proofs give each node of a sweep a number: its step times the stride, plus its place in the
// edge. That's its id less a fixed amount, and it doesn't change when the ids are renumbered.
part of strip_chained_table

spec fn is_shape(stride: Int, size: Int, edge_size: Int, height: Int) -> Bool {
  max(edge_size, 64) <= stride <= size <= max_ring_size
    and size.is_power_of_two()
    and stride % 64 == 0
    and size % stride == 0
    and id_count % size == 0
    and id_count % stride == 0
    and size / stride > height
    and size >= (height + 1) * stride
}

proof fn ring_has_a_shape(stride: Int, rows: Int, edge_size: Int, height: Int) {
  require 64 <= stride <= 2048,
    0 < height < rows <= 512,
    edge_size <= stride,
    stride * rows <= max_ring_size
  require stride.is_power_of_two(), rows.is_power_of_two()

  claim is_shape(stride, stride * rows, edge_size, height) by {
    prove stride is 64 | 128 | 256 | 512 | 1024 | 2048
    prove rows is 2 | 4 | 8 | 16 | 32 | 64 | 128 | 256 | 512
  }
}

// The nodes beyond each edge are never linked.
spec fn has_clear_ends(older: [NodeId], stride: Int, edge_size: Int) -> Bool {
  opaque

  stride > 0 and every place in 0..older.size { place % stride < edge_size or older[place] == 0 }
}

// Where a sweep's nodes are kept. The first one's id was `start`.
spec data Ring { sweep: Sweep, start: Int, stride: Int, size: Int }

spec fn Ring.is_valid(self) -> Bool {
  opaque

  @sweep.is_valid()
    and @sweep.lanes == lanes
    and is_shape(@stride, @size, @sweep.size, @sweep.window.height)
    and @start >= 0
    and @start % @stride == 0
}

proof fn ring_is_valid(ring: Ring) {
  require ring.is_valid()

  spec sweep = ring.sweep

  claim sweep.is_valid() and sweep.lanes == lanes and sweep.size >= 0
  claim 64 <= ring.stride <= ring.size <= max_ring_size and ring.size.is_power_of_two()
  claim sweep.size <= ring.stride and ring.size >= (sweep.window.height + 1) * ring.stride
  claim sweep.strip.window_height == sweep.window.height
  claim sweep.raster.height == sweep.strip.rows + sweep.window.height - 1
}

// The steps in which pairs enter.
spec fn Ring.steps(self) -> Int { @sweep.raster.height }

// The number of the oldest node that may still be in the windows, once a step's pairs have left.
spec fn Ring.oldest(self, step: Int) -> Int { (step - @sweep.window.height + 1) * @stride }

spec fn Ring.cell(self, number: Int) -> Cell {
  opaque

  if @stride > 0 {
    Cell { at: number % @stride, step: number / @stride }
  } else {
    Cell { at: -1, step: 0 }
  }
}

spec fn Ring.place(self, number: Int) -> Int {
  opaque

  claim @size <= 0 or 0 <= result < @size

  if @size > 0 { max(@start + number, 0) % @size } else { 0 }
}

// Whether the first node could have this id.
spec fn Ring.is_origin(self, id: Int) -> Bool { @size > 0 and (id - @start) % @size == 0 }

proof fn id_has_a_place(ring: Ring, origin: Int, number: Int) {
  require ring.is_valid(), ring.is_origin(origin), number >= 0, origin + number >= 0

  claim (origin + number) % ring.size == ring.place(number)

  turns = (origin - ring.start) / ring.size
  prove origin + number == ring.start + number + turns * ring.size
}

proof fn edge_has_room(stride: Int, start: Int, end: Int) {
  require stride > 0, start % stride == 0, end % stride == 0, start < end

  claim start + stride <= end
}

// An edge's nodes are side by side in the ring.
proof fn node_is_in_edge(ring: Ring, step: Int, at: Int) {
  require ring.is_valid(), step >= 0, 0 <= at < ring.stride

  spec first = ring.place(step * ring.stride)

  claim ring.place(step * ring.stride + at) == first + at and first + ring.stride <= ring.size
  claim (first + at) % ring.stride == at
  claim ring.cell(step * ring.stride + at) == Cell { at, step }

  (rows, id) = (ring.size / ring.stride, ring.start + step * ring.stride)
  prove first == id - id / ring.size * ring.size
  edge_has_room(ring.stride, first, ring.size)
}

spec fn Source.end(self, sweep: Sweep) -> Int {
  opaque

  if sweep.runs.get(sweep.run_at(@start)) is some(run) {
    min(@start + lanes, run.end())
  } else {
    @start
  }
}

spec fn Source.is_right(self, sweep: Sweep) -> Bool {
  opaque

  run = sweep.runs.get(sweep.run_at(@start)) else return false
  run.start <= @start < run.end()
    and @grid.shows(sweep.layer(run))
    and sweep.follows(@path, run.block.height, @start - run.start)
    and @height == run.block.height
    and @first_increment == run.first_increment + 2 * lanes * (@start - run.start)
    and run.first_increment + 2 * lanes * run.size <= 65_536
}

// How much of the edge the first few sources fill.
spec fn reached(sources: [Source], sweep: Sweep, count: Int) -> Int {
  if 0 < count <= sources.size { sources[count - 1].end(sweep) } else { 0 }
}

spec fn reach(sources: [Source], sweep: Sweep, end: Int) -> Bool {
  reached(sources, sweep, sources.size) == end and every i in 0..sources.size {
    sources[i].is_right(sweep) and sources[i].start == reached(sources, sweep, i)
  }
}

spec fn are_sources(sources: [Source], sweep: Sweep) -> Bool {
  opaque

  reach(sources, sweep, sweep.size)
}

proof fn source_is_added(sources: [Source], source: Source, sweep: Sweep, number: Int) {
  require sweep.is_valid(), 0 <= number < sweep.runs.size, reach(sources, sweep, source.start)

  spec run = sweep.runs[number]

  require run.start <= source.start < run.end(), source.grid.shows(sweep.layer(run))
  require sweep.follows(source.path, run.block.height, source.start - run.start),
    source.height == run.block.height
  require source.first_increment == run.first_increment + 2 * lanes * (source.start - run.start)
  require run.first_increment + 2 * lanes * run.size <= 65_536

  claim reach(sources + [source], sweep, min(source.start + lanes, run.end()))

  sweeps.cell_is_in_run(sweep, number, Cell { at: source.start, step: 0 })
}

proof fn idle_source_is_read(source: Source, sweep: Sweep, step: Int) {
  require sweep.is_valid(),
    source.is_right(sweep),
    not source.path.first_step <= step < source.path.end_step

  claim source.end(sweep) <= source.start + lanes
  claim every at in Int(source.start)..source.end(sweep) {
    sweep.pair(Cell { at, step }) is none
  } by {
    sweeps.cell_is_inside(sweep, Cell { at, step })
  }
}

proof fn source_is_read(source: Source, sweep: Sweep, step: Int, index: Int) {
  require sweep.is_valid(), sweep.lanes == lanes, source.is_right(sweep)
  require source.path.first_step <= step < source.path.end_step,
    index == source.path.origin + step * source.path.pace

  claim source.end(sweep) <= source.start + lanes
  claim every at in Int(source.start)..source.end(sweep) {
    (cell, plain) = (Cell { at, step }, source.first_increment + 2 * lanes * (at - source.start))
    sweep.pair(cell) == source.grid.pair_at(index + (at - source.start), sweep.window.order)
      and sweep.stay(at) == source.height
      and plain + lanes < 65_536
      and if sweep.pair(cell) is some(pair) {
        sweep.increment(cell) == plain + if pair.0 == pair.1 { lanes } else { 0 }
      } else {
        true
      }
  } by {
    sweeps.cell_is_read(
      sweep,
      sweep.run_at(source.start),
      source.grid,
      Cell { at, step },
      index + (at - source.start),
    )
  }
}

// The nodes and the hashes of one edge.
spec data Row {
  seconds: List<u16>,
  increments: List<u16>,
  slots: List<u16>,
  leaves: List<u16>,
  hashes: List<u16>,
}

spec fn is_node(
  sweep: Sweep,
  cell: Cell,
  second: u16?,
  increment: u16?,
  slot: u16?,
  leaves: u16?,
  given: Int,
) -> Bool {
  pair = sweep.pair(cell) else return cell.at >= sweep.size or leaves == 0
  second == pair.1
    and (increment is some(it) and it == sweep.increment(cell))
    and (slot is some(number) and number == given)
    and (leaves is some(step) and step == cell.step + sweep.stay(cell.at))
}

spec fn Row.has(self, sweep: Sweep, cell: Cell) -> Bool {
  at = cell.at
  is_node(sweep, cell, @seconds.get(at), @increments.get(at), @slots.get(at), @leaves.get(at), 0)
    and if sweep.pair(cell) is some(pair) {
      @hashes.get(at) == hash_of(pair.0, pair.1)
    } else {
      true
    }
}

spec fn Row.is_read(self, sweep: Sweep, step: Int, end: Int) -> Bool {
  every at in 0..end { @has(sweep, Cell { at, step }) }
}

spec fn Ring.has_node(self, nodes: Nodes, number: Int, given: Int) -> Bool {
  at = @place(number)
  is_node(
    @sweep,
    @cell(number),
    nodes.seconds.get(at),
    nodes.increments.get(at),
    nodes.slots.get(at),
    nodes.leaves.get(at),
    given,
  )
}

// Whether the nodes with these numbers have their cells' pairs and slots.
spec fn Ring.has_nodes(self, nodes: Nodes, ledger: Ledger, from: Int, to: Int) -> Bool {
  every number in max(from, 0)..to { @has_node(nodes, number, ledger.slot_of(@cell(number))) }
}

spec fn Ring.has_hashes(self, hashes: [u16], step: Int) -> Bool {
  opaque

  every at in 0..@sweep.size {
    if @sweep.pair(Cell { at, step }) is some(pair) { hashes.get(at) == hash_of(pair.0, pair.1) }
  }
}

proof fn edge_is_stored(
  ring: Ring,
  before: Nodes,
  after: Nodes,
  hashes: [u16],
  ledger: Ledger,
  step: Int,
) {
  spec first = ring.place(step * ring.stride)
  spec end = first + ring.stride

  require ring.is_valid(),
    step >= 0,
    0 <= first <= end <= after.seconds.size,
    before.seconds.size == after.seconds.size
  require ring.has_nodes(before, ledger, ring.oldest(step - 1), step * ring.stride),
    ring.stride <= hashes.size
  require every cell: Cell { cell.step < step or ledger.slot_of(cell) == 0 }
  require every at in 0..after.seconds.size {
    first <= at < end
      or (after.seconds[at] == before.seconds[at]
        and after.increments[at] == before.increments[at]
        and after.slots[at] == before.slots[at]
        and after.leaves[at] == before.leaves[at])
  }

  require Row {
    seconds: after.seconds[first..end],
    increments: after.increments[first..end],
    slots: after.slots[first..end],
    leaves: after.leaves[first..end],
    hashes: hashes[..ring.stride],
  }.is_read(ring.sweep, step, ring.sweep.size)

  claim ring.has_hashes(hashes, step)
  claim ring.has_nodes(after, ledger, ring.oldest(step - 1), (step + 1) * ring.stride)

  prove every number in max(ring.oldest(step - 1), 0)..(step + 1) * ring.stride {
    ring.has_node(after, number, ledger.slot_of(ring.cell(number)))
  } by {
    if number >= step * ring.stride { node_is_in_edge(ring, step, number - step * ring.stride) }
  }
}

proof fn nodes_age(ring: Ring, nodes: Nodes, ledger: Ledger, step: Int) {
  require ring.stride > 0,
    ring.has_nodes(nodes, ledger, ring.oldest(step), (step + 2) * ring.stride)

  claim ring.has_nodes(nodes, ledger, ring.oldest(step), (step + 1) * ring.stride)
  claim ring.has_nodes(nodes, ledger, ring.oldest(step + 1), (step + 2) * ring.stride)
}

// The chains, which reach back to the node `oldest`. A node's id is its number plus `origin`.
spec data Chains { ring: Ring, origin: Int, oldest: Int, hashes: List<Int> }

// Whether an id is that of the newest node before `end` with this hash, or is too old if none is.
spec fn Chains.is_link(self, id: Int, hash: Int, end: Int) -> Bool {
  opaque

  number = id - @origin
  number < end
    and (number < @oldest or @hashes.get(number) == hash)
    and every later in max(max(number + 1, @oldest), 0)..end { @hashes.get(later) != hash }
}

spec fn Chains.has_heads(self, heads: [NodeId]) -> Bool {
  every hash in 0..heads.size { @is_link(heads[hash], hash, @hashes.size) }
}

spec fn Chains.has_links(self, older: [NodeId]) -> Bool {
  every number in max(@oldest, 0)..@hashes.size {
    @hashes[number] < 0
      or (older.get(@ring.place(number)) is some(id) and @is_link(id, @hashes[number], number))
  }
}

spec fn Ring.is_hash(self, number: Int, hash: Int) -> Bool {
  cell = @cell(number)
  (hash >= 0) == (cell.at < @sweep.size)
    and if @sweep.pair(cell) is some(pair) { hash == hash_of(pair.0, pair.1) } else { true }
}

spec fn Chains.hold(self, heads: [NodeId], older: [NodeId]) -> Bool {
  opaque

  @has_heads(heads)
    and @has_links(older)
    and every number in 0..@hashes.size { @ring.is_hash(number, @hashes[number]) }
}

spec fn ChainedTable.chains(self, step: Int) -> Chains {
  Chains {
    ring: @ring,
    origin: @next_id - step * @stride,
    oldest: @ring.oldest(step),
    hashes: @linked,
  }
}

spec fn ChainedTable.has_ring(self) -> Bool {
  @ring.is_valid()
    and @ring.stride == @stride
    and @ring.size == @nodes.older.size
    and @ring.sweep.window == @edge.window
    and @ring.sweep.size == @edge.size
    and @ring.sweep.has_increments(@edge.increments)
}

// Whether, in a step, the chains have the nodes of this many edges.
spec fn ChainedTable.is_linked(self, step: Int, edges: Int) -> Bool {
  @has_ring()
    and @ring.is_origin(@next_id - step * @stride)
    and @linked.size == edges * @stride
    and @chains(step).hold(@heads, @nodes.older)
}

spec fn Ring.has_ledger(self, ledger: Ledger) -> Bool {
  @stride > 0
    and ledger.sweep == @sweep
    and ledger.row_size == @stride
    and ledger.due.size == @size / @stride
}

// Whether all is right before a step.
spec fn ChainedTable.is_at(self, step: Int) -> Bool {
  @is_linked(step, min(step, @ring.steps()))
    and @ring.has_ledger(@ledger)
    and @slots.keep(@ledger, before_step(step))
    and (step >= @ring.steps()
      or (@ring.has_hashes(@hashes, step)
        and @ring.has_nodes(@nodes, @ledger, @ring.oldest(step), (step + 1) * @stride)))
}

proof fn chains_start_empty(chains: Chains, heads: [NodeId], older: [NodeId]) {
  require chains.hashes == [],
    chains.oldest <= 0,
    every id in heads { id < chains.origin + chains.oldest }

  claim chains.hold(heads, older)
}

proof fn table_is_ready(table: ChainedTable, step: Int) {
  require table.is_at(step), step == table.ring.steps() + table.ring.sweep.window.height

  claim table.is_ready_for(table.edge.window)

  strip_chained_slots.sweep_ends(table.slots, table.ledger)
  chains = table.chains(step)
  unfold chains.hold(table.heads, table.nodes.older)
}

proof fn chains_age(chains: Chains, heads: [NodeId], older: [NodeId], oldest: Int) {
  require chains.hold(heads, older), oldest >= chains.oldest

  spec later = Chains { ..chains, oldest }

  claim later.hold(heads, older)
}

spec fn are_lowered(before: [NodeId], after: [NodeId], drop: Int) -> Bool {
  after.size == before.size and every at in 0..after.size { after[at] == max(before[at] - drop, 0) }
}

proof fn chains_are_renumbered(
  chains: Chains,
  step: Int,
  drop: Int,
  old_heads: [NodeId],
  old_older: [NodeId],
  heads: [NodeId],
  older: [NodeId],
) {
  spec ring = chains.ring
  spec lowered = Chains { ..chains, origin: chains.origin - drop }

  require ring.is_valid(), ring.is_origin(chains.origin), drop == id_count - ring.size
  require chains.origin == id_count - step * ring.stride, chains.oldest == ring.oldest(step)
  require chains.hashes.size >= (step - ring.sweep.window.height) * ring.stride
  require chains.hold(old_heads, old_older),
    are_lowered(old_heads, heads, drop),
    are_lowered(old_older, older, drop)

  claim lowered.hold(heads, older) and ring.is_origin(lowered.origin)
}

// The id at the head of a hash's chain, once some of an edge's nodes are linked.
spec fn newest(heads: [NodeId], hashes: [u16], first_id: Int, count: Int, hash: Int) -> Int {
  decreases count

  if not 0 < count <= hashes.size { return heads.get(hash) else 0 }
  if hashes[count - 1] == hash {
    first_id + count - 1
  } else {
    newest(heads, hashes, first_id, count - 1, hash)
  }
}

spec fn are_linked(
  before: [NodeId],
  heads: [NodeId],
  older: [NodeId],
  hashes: [u16],
  first_id: Int,
  count: Int,
) -> Bool {
  (every hash in 0..heads.size { heads[hash] == newest(before, hashes, first_id, count, hash) })
    and every at in 0..min(count, min(older.size, hashes.size)) {
      older[at] == newest(before, hashes, first_id, at, hashes[at])
    }
}

spec fn padded(hashes: [u16], size: Int) -> [Int] {
  opaque

  claim result.size == max(size, 0)
  claim every at in 0..size {
    result[at] == if at < hashes.size { Int(hashes[at]) } else { -1 }
  }

  range_list(0, size).map(at => if 0 <= at < hashes.size { Int(hashes[at]) } else { -1 })
}

proof fn newest_is_a_link(
  chains: Chains,
  heads: [NodeId],
  hashes: [u16],
  stride: Int,
  count: Int,
  hash: Int,
) {
  spec longer = Chains { ..chains, hashes: chains.hashes + padded(hashes, stride) }
  spec first = chains.hashes.size

  require 0 <= count <= stride, 0 <= hash < heads.size, chains.is_link(heads[hash], hash, first)
  decreases count

  claim longer.is_link(
    newest(heads, hashes, chains.origin + first, min(count, hashes.size), hash),
    hash,
    first + count,
  )

  if count > 0 {
    newest_is_a_link(chains, heads, hashes, stride, count - 1, hash)
  }
}

proof fn edge_is_linked(
  chains: Chains,
  step: Int,
  hashes: [u16],
  old_heads: [NodeId],
  old_older: [NodeId],
  heads: [NodeId],
  older: [NodeId],
) {
  spec ring = chains.ring
  spec first = step * ring.stride
  spec start = ring.place(first)
  spec longer = Chains { ..chains, hashes: chains.hashes + padded(hashes, ring.stride) }

  require ring.is_valid(),
    step >= 0,
    chains.hashes.size == first,
    chains.oldest == ring.oldest(step)
  require chains.hold(old_heads, old_older), has_clear_ends(old_older, ring.stride, ring.sweep.size)
  require hashes.size == ring.sweep.size, ring.has_hashes(hashes, step)
  require old_heads.size == 1 << 16,
    heads.size == 1 << 16,
    older.size == old_older.size,
    0 <= start <= older.size - hashes.size
  require every at in 0..older.size {
    start <= at < start + hashes.size or older[at] == old_older[at]
  }

  require are_linked(
    old_heads,
    heads,
    older[start..start + hashes.size],
    hashes,
    chains.origin + first,
    hashes.size,
  )

  claim longer.hold(heads, older) and has_clear_ends(older, ring.stride, ring.sweep.size)

  prove every hash in 0..heads.size { longer.is_link(heads[hash], hash, first + ring.stride) } by {
    newest_is_a_link(chains, old_heads, hashes, ring.stride, ring.stride, hash)
  }

  prove every number in max(chains.oldest, 0)..first + ring.stride {
    longer.hashes[number] < 0
      or (older.get(ring.place(number)) is some(id)
        and longer.is_link(id, longer.hashes[number], number))
  } by {
    if number >= first {
      node_is_in_edge(ring, step, number - first)
      newest_is_a_link(
        chains,
        old_heads,
        hashes,
        ring.stride,
        number - first,
        hashes[number - first],
      )
    }
  }

  prove every number in 0..first + ring.stride { ring.is_hash(number, longer.hashes[number]) }

  prove every place in start..start + hashes.size { place % ring.stride < ring.sweep.size } by {
    node_is_in_edge(ring, step, place - start)
  }
}

// Which of an edge's places are candidates. The edge begins at `start`.
spec data Search { older: List<u16>, leaves: List<u16>, oldest: Int, start: Int }

spec fn Search.is_candidate(self, place: Int) -> Bool {
  @older.get(place) is some(id) and id >= @oldest and @leaves.get(place) is some(step) and step != 0
}

// How much of the edge the first few candidates account for.
spec fn after_candidates(places: [u16], count: Int, start: Int) -> Int {
  if 0 < count <= places.size { places[count - 1] - start + 1 } else { 0 }
}

spec fn Search.skips(self, from: Int, to: Int) -> Bool {
  from <= to and every place in from..to { not @is_candidate(place) }
}

// Whether the first `count` items are the candidates before `end`, in order.
spec fn Search.is_listed(self, places: [u16], count: Int, end: Int) -> Bool {
  opaque

  0 <= count <= places.size
    and @skips(@start + after_candidates(places, count, @start), end)
    and every i in 0..count {
      places[i] < end
        and @is_candidate(places[i])
        and @skips(@start + after_candidates(places, i, @start), places[i])
    }
}

// Whether those before the mask's first bit are listed, and its bits are the rest.
spec fn Search.is_listing(self, places: [u16], first: Int, mask: u64, end: Int, next: Int) -> Bool {
  opaque

  (done, bit) = (end - mask.count_ones(), masks.first_set_bit(mask))
  (done == next or (mask == 0 and done <= next))
    and @is_listed(places, done, first + bit)
    and every k in bit..64 { has_bit(mask, k) == @is_candidate(first + k) }
}

proof fn list_skips(search: Search, places: [u16], count: Int, from: Int, to: Int) {
  require search.is_listed(places, count, from), search.skips(from, to)

  claim search.is_listed(places, count, to)
}

proof fn listing_begins(search: Search, places: [u16], size: Int, first: Int, mask: u64) {
  require search.is_listed(places, size, first)
  require every k in 0..64 { has_bit(mask, k) == search.is_candidate(first + k) }

  claim search.is_listing(places, first, mask, size + mask.count_ones(), size)
}

proof fn one_bit_fewer(mask: u64) {
  claim mask == 0 or masks.clear_first_set_bit(mask).count_ones() == mask.count_ones() - 1
}

proof fn bit_is_listed(
  search: Search,
  before: [u16],
  after: [u16],
  first: Int,
  mask: u64,
  end: Int,
  next: Int,
) {
  spec (bit, rest) = (masks.first_set_bit(mask), masks.clear_first_set_bit(mask))

  require search.is_listing(before, first, mask, end, next),
    0 <= next < after.size,
    after.size == before.size
  require after[next] == first + bit, every at in 0..next { after[at] == before[at] }

  claim search.is_listing(after, first, rest, end, next + 1)

  unfold search.is_listing(before, first, mask, end, next)
  one_bit_fewer(mask)
  if mask != 0 {
    prove search.is_candidate(first + bit)

    list_skips(search, after, next + 1, first + bit + 1, first + masks.first_set_bit(rest))
  }
}

proof fn listing_ends(search: Search, places: [u16], first: Int, end: Int, next: Int) {
  require search.is_listing(places, first, 0, end, next)

  claim search.is_listed(places, end, first + 64)
}

// Whether a node has its cell's pair, whatever its slot is.
spec fn Ring.has_pair(self, nodes: Nodes, number: Int) -> Bool {
  @has_node(nodes, number, nodes.slots.get(@place(number)) else 0)
}

// What a search in a step relies on.
spec fn Chains.are_searchable(self, nodes: Nodes, step: Int) -> Bool {
  opaque

  @ring.is_valid()
    and step >= 0
    and @ring.is_origin(@origin)
    and nodes.older.size == @ring.size
    and @oldest == @ring.oldest(step)
    and @origin + @oldest > 0
    and @hashes.size == (step + 1) * @ring.stride
    and has_clear_ends(nodes.older, @ring.stride, @ring.sweep.size)
    and @has_links(nodes.older)
    and every number in max(@oldest, 0)..@hashes.size {
      @ring.is_hash(number, @hashes[number]) and @ring.has_pair(nodes, number)
    }
}

proof fn table_is_searchable(table: ChainedTable, step: Int) {
  require table.is_linked(step, step + 1), step >= 0
  require table.ring.has_nodes(
    table.nodes,
    table.ledger,
    table.ring.oldest(step),
    (step + 1) * table.stride,
  )

  claim table.chains(step).are_searchable(table.nodes, step)
}

// Whether a search for the node `own` stops at this one, if it comes to it.
spec fn Chains.is_same(self, nodes: Nodes, step: Int, own: Int, number: Int) -> Bool {
  @hashes.get(number) == @hashes.get(own)
    and nodes.seconds.get(@ring.place(number)) == nodes.seconds.get(@ring.place(own))
    and nodes.leaves.get(@ring.place(number)) is some(leaves)
    and leaves > step
}

// Whether a search has come to a node of its chain, and has passed none that it should stop at.
spec fn Chains.has_reached(self, nodes: Nodes, step: Int, own: Int, number: Int) -> Bool {
  opaque

  max(@oldest, 0) <= number <= own < @hashes.size
    and @hashes[own] >= 0
    and @hashes[number] == @hashes[own]
    and every passed in number + 1..own { not @is_same(nodes, step, own, passed) }
}

proof fn search_begins(chains: Chains, nodes: Nodes, step: Int, at: Int) {
  spec ring = chains.ring
  spec own = step * ring.stride + at
  spec place = ring.place(step * ring.stride) + at

  require chains.are_searchable(nodes, step), 0 <= at < ring.sweep.size

  claim chains.has_reached(nodes, step, own, own) and ring.place(own) == place
  claim nodes.older.size == ring.size and Int(nodes.older.size).is_power_of_two()
  claim (nodes.leaves.get(place) == 0) == (ring.sweep.pair(Cell { at, step }) is none)

  node_is_in_edge(ring, step, at)
}

// Each link leads to an older node, so a search ends.
proof fn link_is_followed(chains: Chains, nodes: Nodes, step: Int, own: Int, number: Int) {
  spec id = nodes.older.get(chains.ring.place(number)) else 0
  spec next = id - chains.origin

  require chains.are_searchable(nodes, step), chains.has_reached(nodes, step, own, number)
  require number == own or not chains.is_same(nodes, step, own, number)

  claim if next >= chains.oldest {
    0 <= next < number
      and chains.has_reached(nodes, step, own, next)
      and chains.ring.size > 0
      and id % chains.ring.size == chains.ring.place(next)
  } else {
    every passed in max(chains.oldest, 0)..own { not chains.is_same(nodes, step, own, passed) }
  }

  prove chains.is_link(id, chains.hashes[own], number)
  if next >= chains.oldest { id_has_a_place(chains.ring, chains.origin, next) }
}

// With the same hash and the same second level, two pairs are the same.
proof fn hash_tells_apart(a: Pair, b: Pair) {
  claim a == b or a.1 != b.1 or hash_of(a.0, a.1) != hash_of(b.0, b.1)
}

// A search stops at just the nodes of the same pair that are still held.
proof fn same_is_held(chains: Chains, nodes: Nodes, step: Int, at: Int, number: Int) {
  spec (ring, sweep) = (chains.ring, chains.ring.sweep)
  spec (own, cell) = (step * ring.stride + at, ring.cell(number))

  require chains.are_searchable(nodes, step),
    0 <= at < sweep.size,
    sweep.pair(Cell { at, step }) is not none
  require max(chains.oldest, 0) <= number < own

  claim chains.is_same(nodes, step, own, number)
    == (sweep.holds(entering(sweep, step, at), cell)
      and sweep.pair(cell) == sweep.pair(Cell { at, step }))

  unfold chains.are_searchable(nodes, step)
  node_is_in_edge(ring, step, at)

  // A search doesn't compare the first levels, since the hash stands in for them.
  if sweep.pair(cell) is some(a) and sweep.pair(Cell { at, step }) is some(b) {
    hash_tells_apart(a, b)
  }
}

proof fn search_finds_nothing(chains: Chains, nodes: Nodes, step: Int, at: Int) {
  spec (ring, sweep) = (chains.ring, chains.ring.sweep)
  spec own = step * ring.stride + at

  require chains.are_searchable(nodes, step), 0 <= at < sweep.size
  require sweep.pair(Cell { at, step }) is none
    or every passed in max(chains.oldest, 0)..own { not chains.is_same(nodes, step, own, passed) }

  claim sweep.is_alone(entering(sweep, step, at), Cell { at, step })

  prove ring.is_valid() and chains.oldest == ring.oldest(step)
  ring_is_valid(ring)
  prove every other: Cell {
    not sweep.holds(entering(sweep, step, at), other)
      or sweep.pair(other) != sweep.pair(Cell { at, step })
  } by {
    number = other.step * ring.stride + other.at
    sweeps.cell_is_inside(sweep, other)
    same_is_held(chains, nodes, step, at, number)
  }
}

// The number of the node that's at a place in a step.
spec fn Ring.number_at(self, place: Int, step: Int) -> Int {
  opaque

  ahead = place - @place(step * @stride)
  step * @stride + if ahead < @stride { ahead } else { ahead - @size }
}

proof fn place_has_a_number(ring: Ring, step: Int, number: Int) {
  require ring.is_valid(), step >= 0, max(ring.oldest(step), 0) <= number < (step + 1) * ring.stride

  claim ring.number_at(ring.place(number), step) == number

  node_is_in_edge(ring, step, 0)
  first = step * ring.stride
  (turns, other_turns) = ((ring.start + first) / ring.size, (ring.start + number) / ring.size)
  prove turns - 1 <= other_turns <= turns
}

// Where in the edge a repeat enters.
spec fn Ring.entry_of(self, repeat: Repeat, step: Int) -> Int {
  repeat.node - @place(step * @stride)
}

spec fn Ring.is_repeat(self, repeat: Repeat, step: Int) -> Bool {
  opaque

  (at, number) = (@entry_of(repeat, step), @number_at(repeat.earlier, step))
  0 <= at < @sweep.size
    and max(@oldest(step), 0) <= number < step * @stride + at
    and @place(number) == repeat.earlier
    and @sweep.holds(entering(@sweep, step, at), @cell(number))
    and @sweep.pair(@cell(number)) == @sweep.pair(Cell { at, step })
}

proof fn search_ends(chains: Chains, nodes: Nodes, step: Int, at: Int, number: Int) {
  spec ring = chains.ring
  spec own = step * ring.stride + at
  spec (node, earlier) = (ring.place(own), ring.place(number))

  require chains.are_searchable(nodes, step),
    chains.has_reached(nodes, step, own, number),
    number < own
  require 0 <= at < ring.sweep.size, ring.sweep.pair(Cell { at, step }) is not none
  require 0 <= node < nodes.older.size, 0 <= earlier < nodes.older.size

  claim if nodes.seconds[earlier] == nodes.seconds[node] and nodes.leaves[earlier] > step {
    ring.is_repeat(Repeat { node: u16(node), earlier: u16(earlier) }, step)
  } else {
    nodes.older[earlier] >= chains.origin + chains.oldest or are_alone(ring.sweep, step, at, at + 1)
  }

  node_is_in_edge(ring, step, at)
  if chains.is_same(nodes, step, own, number) {
    same_is_held(chains, nodes, step, at, number)
    place_has_a_number(ring, step, number)
  } else {
    link_is_followed(chains, nodes, step, own, number)
    if nodes.older[earlier] < chains.origin + chains.oldest {
      search_finds_nothing(chains, nodes, step, at)
    }
  }
}

proof fn other_places_are_alone(chains: Chains, nodes: Nodes, step: Int, search: Search, at: Int) {
  spec ring = chains.ring

  require chains.are_searchable(nodes, step), 0 <= at < ring.stride
  require search == Search {
    older: nodes.older,
    leaves: nodes.leaves,
    oldest: chains.origin + chains.oldest,
    start: ring.place(step * ring.stride),
  }

  claim if search.is_candidate(search.start + at) {
    at < ring.sweep.size
  } else {
    at >= ring.sweep.size or ring.sweep.is_alone(entering(ring.sweep, step, at), Cell { at, step })
  }

  node_is_in_edge(ring, step, at)
  if at < ring.sweep.size and not search.is_candidate(search.start + at) {
    search_begins(chains, nodes, step, at)
    link_is_followed(chains, nodes, step, step * ring.stride + at, step * ring.stride + at)
    search_finds_nothing(chains, nodes, step, at)
  }
}

// Every cell that isn't a candidate is alone.
proof fn candidates_are_enough(
  chains: Chains,
  nodes: Nodes,
  step: Int,
  search: Search,
  places: [u16],
  count: Int,
) {
  spec (ring, sweep, start) = (chains.ring, chains.ring.sweep, search.start)
  spec end = start + (sweep.size + 63) / 64 * 64

  require chains.are_searchable(nodes, step), search.is_listed(places, count, end)
  require search == Search {
    older: nodes.older,
    leaves: nodes.leaves,
    oldest: chains.origin + chains.oldest,
    start: ring.place(step * ring.stride),
  }

  claim 0 <= count <= places.size and after_candidates(places, count, start) <= sweep.size
  claim are_alone(sweep, step, after_candidates(places, count, start), sweep.size)
  claim every i in 0..count {
    0 <= after_candidates(places, i, start) <= places[i] - start < sweep.size
      and search.is_candidate(places[i])
      and are_alone(sweep, step, after_candidates(places, i, start), places[i] - start)
  }

  prove ring.is_valid()
  prove every i in 0..count + 1 { after_candidates(places, i, start) >= 0 }
  prove every place in start..end {
    if search.is_candidate(place) {
      place - start < sweep.size
    } else {
      place - start >= sweep.size
        or sweep.is_alone(entering(sweep, step, place - start), Cell { at: place - start, step })
    }
  } by {
    other_places_are_alone(chains, nodes, step, search, place - start)
  }
}

// How much of the edge the first few repeats account for.
spec fn Ring.after_repeats(self, repeats: [Repeat], count: Int, step: Int) -> Int {
  if 0 < count <= repeats.size { @entry_of(repeats[count - 1], step) + 1 } else { 0 }
}

spec fn Ring.skips(self, step: Int, from: Int, to: Int) -> Bool {
  from <= to and are_alone(@sweep, step, from, to)
}

// Whether the first `count` items are the repeats before `end`, in order.
spec fn Ring.are_repeats(self, repeats: [Repeat], count: Int, step: Int, end: Int) -> Bool {
  0 <= count <= repeats.size
    and @skips(step, @after_repeats(repeats, count, step), end)
    and every i in 0..count {
      @is_repeat(repeats[i], step)
        and @skips(step, @after_repeats(repeats, i, step), @entry_of(repeats[i], step))
    }
}

// Whether all is right in a step, once the cells before a place have entered.
spec fn Ring.has_entered(
  self,
  nodes: Nodes,
  slots: Slots,
  ledger: Ledger,
  matches: [u32],
  step: Int,
  at: Int,
) -> Bool {
  @has_ledger(ledger)
    and @has_nodes(nodes, ledger, @oldest(step), (step + 2) * @stride)
    and slots.keep(ledger, entering(@sweep, step, at))
    and @sweep.has_totals(entering(@sweep, step, at), matches)
}

proof fn repeat_has_nodes(ring: Ring, nodes: Nodes, ledger: Ledger, repeat: Repeat, step: Int) {
  spec (sweep, at) = (ring.sweep, ring.entry_of(repeat, step))
  spec (own, other) = (step * ring.stride + at, ring.number_at(repeat.earlier, step))
  spec (cell, twin) = (Cell { at, step }, ring.cell(other))

  require ring.is_valid(), ring.is_repeat(repeat, step), step >= 0
  require ring.has_nodes(nodes, ledger, ring.oldest(step), (step + 2) * ring.stride)

  claim 0 < ring.size <= max_ring_size
    and ring.size.is_power_of_two()
    and ring.size / ring.stride > 0
  claim ring.place(own) == repeat.node
    and ring.place(other) == repeat.earlier
    and ring.cell(own) == cell
  claim max(ring.oldest(step), 0) <= other < own < (step + 2) * ring.stride
  claim sweep.holds(entering(sweep, step, at), twin) and sweep.pair(twin) == sweep.pair(cell)
  claim ring.has_node(nodes, own, ledger.slot_of(cell))
    and ring.has_node(nodes, other, ledger.slot_of(twin))

  node_is_in_edge(ring, step, at)
}

proof fn node_gets_a_slot(
  ring: Ring,
  before: Nodes,
  after: Nodes,
  ledger: Ledger,
  step: Int,
  number: Int,
  slot: SlotId,
) {
  spec (from, to) = (ring.oldest(step), (step + 2) * ring.stride)
  spec listed = ledger.with_slot(ring.cell(number), slot)

  require ring.is_valid(),
    ring.has_nodes(before, ledger, from, to),
    max(from, 0) <= number < to,
    ledger.due.size > 0
  require 0 <= ring.place(number) < before.slots.size
  require after == Nodes { ..before, slots: before.slots.with_item_at(ring.place(number), slot) }

  claim ring.has_nodes(after, listed, from, to)

  prove every other in max(from, 0)..to {
    ring.has_node(after, other, listed.slot_of(ring.cell(other)))
  }
}

proof fn nothing_enters(sweep: Sweep, step: Int) {
  require sweep.is_valid(), step >= sweep.raster.height

  claim are_alone(sweep, step, 0, sweep.size)

  prove every at in 0..sweep.size {
    sweep.is_alone(entering(sweep, step, at), Cell { at, step })
  } by {
    sweeps.cell_is_inside(sweep, Cell { at, step })
  }
}
