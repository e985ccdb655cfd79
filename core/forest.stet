// The graph that headquarters keeps, in which each meter is an edge between its two cells.
//
// Each cell has a linked list of its edges. Those lists hold under one edge on average, so they
// also serve as the hash table that finds a meter.

must not panic

part proofs/links, proofs/walks

import ./cells { Cell, Collector, Layout, Meter }
import ./graph {
  Cut, are_distinct, far_end, is_acyclic, is_group_beside, is_smaller_group, joins, only_crosses,
  touches,
}
import ./peeling { lookahead }

// An edge's position in the forest.
pub type EdgeId = u32

const no_edge: EdgeId = 0xffff_ffff

// `next` continues the lists of the meter's first cell and of its second. The cells themselves
// aren't stored, since hashing is cheaper than the memory that they'd take.
data Edge { meter: Meter, next: [EdgeId; 2] }

// The collectors are in the same order as the edges. After inserting an edge that closes a cycle,
// the caller has to relink the forest before it asks for another group.
pub type Forest {
  pub readonly layout: Layout,
  first_edges: List<EdgeId>,
  edges: List<Edge>,
  pub readonly collectors: List<Collector>,
  stamps: ProofOnly<Stamps>,
}

// The meters, in the order of their edges.
pub spec fn Forest.meter_list(self) -> [Meter] { meters_of(@edges) }

// Each meter has one edge, and each cell's list has exactly the edges that touch it. This isn't a
// claim on the type, since it doesn't hold while an edge is being linked or unlinked.
pub spec fn Forest.is_valid(self) -> Bool {
  @collectors.size == @edges.size
    and are_distinct(@meter_list())
    and @is_linked()
    and every stamp in @stamps.of_edges { stamp > 0 }
}

pub fn Forest.new(layout: Layout, meters: [Meter], take collectors: List<Collector>) -> Forest {
  require meters.size == collectors.size
  proved require meters.size < no_edge, are_distinct(meters)
  claim result.is_valid() and result.layout == layout
  claim result.meter_list() == meters and result.collectors == collectors

  var forest = without_lists(layout, meters, collectors)
  forest.relink(layout)
  forest
}

// Makes a forest again from another's link_order. Returns none unless that has each edge once.
pub fn Forest.linked_in(
  order: [EdgeId],
  layout: Layout,
  meters: [Meter],
  take collectors: List<Collector>,
) -> Forest? {
  require meters.size == collectors.size
  proved require meters.size < no_edge, are_distinct(meters)
  claim terminates
  claim (result is not none) == has_each_edge_once(order, meters.size)
  claim if result is some(forest) {
    forest.is_valid()
      and forest.layout == layout
      and forest.meter_list() == meters
      and forest.collectors == collectors
  }

  if order.size != meters.size { return none }
  var forest = without_lists(layout, meters, collectors)
  var is_linked = List.filled(meters.size, false)
  forest.unlink_all(layout)
  for at, id in order {
    invariant is_linked.size == meters.size and marks_each_once(is_linked, order[..at])
    invariant every other, stamp in forest.stamps.of_edges { (stamp > 0) == is_linked[other] }

    if id >= meters.size or is_linked[id] { return none }
    if order.get(at + lookahead) is some(later) { forest.prefetch_lists(later) }
    is_linked[id] = true
    forest.link(id)
  }

  forest
}

pub spec fn has_each_edge_once(order: [EdgeId], count: Int) -> Bool {
  order.size == count and are_distinct(order) and every id in order { id < count }
}

fn without_lists(layout: Layout, meters: [Meter], take collectors: List<Collector>) -> Forest {
  edges = meters.map(meter => Edge { meter, next: [no_edge; 2] })
  Forest { layout, first_edges: [], edges, collectors, stamps: proof_only(unlinked(0)) }
}

// Moves every edge to the cells that a new layout gives it.
pub fn Forest.relink(edit self, layout: Layout) {
  proved require @size() < no_edge, @collectors.size == @size(), are_distinct(@meter_list())
  claim @is_valid() and @layout == layout
  claim @meter_list() == (old self).meter_list() and @collectors == old @collectors

  @unlink_all(layout)
  for id in 0..@edges.size {
    invariant every other, stamp in @stamps.of_edges { (stamp > 0) == (other < id) }

    @prefetch_lists(id + lookahead)
    @link(u32(id))
  }
}

// Gives each of a layout's cells an empty list.
fn Forest.unlink_all(edit self, layout: Layout) {
  @layout = layout
  @stamps = proof_only(unlinked(@edges.size))
  @first_edges.clear()
  @first_edges.reserve_exact(layout.cell_count())
  @first_edges.grow_by(layout.cell_count(), no_edge)
}

inline fn Forest.prefetch_lists(self, id: Int) {
  if @edges.get(id) is some(edge) {
    (first, second) = @layout.cells_of(edge.meter)
    @first_edges.prefetch(first)
    @first_edges.prefetch(second)
  }
}

// Returns an order to link the edges in that gives these very lists, so each edge comes after those
// that are behind it. The lists decide the order of a patch's cells, and once a meter has been
// removed, they no longer follow from the edges' ids.
pub fn Forest.link_order(self) -> List<EdgeId> {
  proved require @is_valid()
  claim terminates
  claim has_each_edge_once(result, @size())

  var order = List<EdgeId>(), is_listed = List.filled(@size(), false), waiting = List<EdgeId>()
  order.reserve_exact(@size())
  for start in 0..@size() {
    invariant is_listed.size == @size() and marks_each_once(is_listed, order)
    invariant waiting.is_empty() and every earlier in 0..start { is_listed[earlier] }

    if not is_listed[start] { waiting.push(u32(start)) }
    while waiting.last() is some(id) {
      invariant is_listed.size == @size() and marks_each_once(is_listed, order)
      invariant every earlier in 0..start { is_listed[earlier] }
      invariant is_listed[start] or waiting.first() == u32(start)
      invariant @are_waiting(waiting, is_listed)
      decreases (@size() - order.size, @last_stamp(waiting))

      if @edges[id].next.first_where(next => next != no_edge and not is_listed[next])
          is some(older) {
        waiting.push(older)
      } else {
        _ = waiting.pop()
        is_listed[id] = true
        order.push(id)
      }
    }
  }

  order
}

pub fn Forest.meters(self) -> List<Meter> {
  claim result == @meter_list()

  @edges.map(edge => edge.meter)
}

pub fn Forest.size(self) -> Size { @edges.size }

pub fn Forest.find(self, meter: Meter) -> EdgeId? {
  proved require @is_valid()
  claim terminates
  claim if result is some(id) {
    id < @size() and @meter_list()[id] == meter
  } else {
    not @meter_list().has(meter)
  }

  (first, second) = @layout.cells_of(meter)
  @first_edges.prefetch(second)  // Any change to this meter will need it next.
  var id = @first_edges[first]
  spec var below = @stamps.next
  while id != no_edge {
    invariant @leads_to(id, first, 0, below)
    invariant every other, stamp in @stamps.of_edges {
      stamp < below or @meter_list()[other] != meter
    }

    decreases below

    spec below = @stamps.of_edges[id]
    if @edges[id].meter == meter { return id }
    id = @edges[id].next[0]
  }

  none
}

pub fn Forest.set_collector(edit self, id: EdgeId, collector: Collector) {
  proved require @is_valid(), id < @size()
  claim @is_valid() and @layout == old @layout and @meter_list() == (old self).meter_list()
  claim @collectors == (old @collectors).with_item_at(id, collector)

  @collectors[id] = collector
}

pub fn Forest.insert(edit self, meter: Meter, collector: Collector) {
  proved require @is_valid(), @size() + 1 < no_edge, not @meter_list().has(meter)
  claim @is_valid() and @layout == old @layout
  claim @meter_list() == (old self).meter_list() + [meter]
  claim @collectors == old @collectors + [collector]

  @edges.push(Edge { meter, next: [no_edge; 2] })
  @stamps = proof_only(Stamps { ..@stamps, of_edges: @stamps.of_edges + [0] })
  @collectors.push(collector)
  @link(u32(@edges.size - 1))
}

pub spec fn swap_removed<T: Exact>(items: [T], at: Int) -> [T] {
  require 0 <= at < items.size

  items.with_item_at(at, items[items.size - 1])[..items.size - 1]
}

// Moves the last edge into the gap, which changes that one's id.
pub fn Forest.remove(edit self, id: EdgeId) {
  proved require @is_valid(), id < @size()
  claim terminates
  claim @is_valid() and @layout == old @layout
  claim @meter_list() == swap_removed((old self).meter_list(), id)
  claim @collectors == swap_removed(old @collectors, id)

  last = u32(@edges.size - 1)
  @unlink(id)
  if id != last { @unlink(last) }
  @edges.swap_remove(id)
  @collectors.swap_remove(id)
  @stamps = proof_only(Stamps { ..@stamps, of_edges: @stamps.of_edges[..last] })
  if id != last { @link(id) }
}

// Puts an edge at the front of both of its cells' lists.
inline fn Forest.link(edit self, id: EdgeId) {
  proved require @is_linked(), id < @size(), @stamps.of_edges[id] == 0
  claim @is_linked() and @has_meters_of(old self)
  claim @stamps.of_edges == (old @stamps.of_edges).with_item_at(id, old @stamps.next)

  (first, second) = @layout.cells_of(@edges[id].meter)
  @edges[id].next = [replace(edit @first_edges[first], id), replace(edit @first_edges[second], id)]
  @stamps = proof_only(
    Stamps { of_edges: @stamps.of_edges.with_item_at(id, @stamps.next), next: @stamps.next + 1 }
  )
}

fn Forest.unlink(edit self, id: EdgeId) {
  proved require @is_linked(), id < @size(), @stamps.of_edges[id] > 0
  claim terminates
  claim @is_linked() and @has_meters_of(old self)
  claim @stamps.of_edges == (old @stamps.of_edges).with_item_at(id, 0)

  edge = @edges[id]
  (first, second) = @layout.cells_of(edge.meter)
  spec stamps = @stamps.of_edges
  spec without = stamps.with_item_at(id, 0)
  for side, cell in [first, second] {
    invariant @has_meters_of(old self)
      and @stamps == old @stamps
      and @first_edges.size == @layout.cell_count()
    invariant @edges[id] == edge
    invariant @side_is_linked(0, if side > 0 { without } else { stamps })
    invariant @side_is_linked(1, if side > 1 { without } else { stamps })

    var before = @first_edges[cell]
    if before == id {
      @first_edges[cell] = edge.next[side]
    } else {
      while @edges[before].next[side] != id {
        invariant before < @size()
          and @layout.end(@meter_list()[before], side) == cell
          and stamps[before] > stamps[id]
        decreases stamps[before]

        before = @edges[before].next[side]
      }

      @edges[before].next[side] = edge.next[side]
    }
  }

  @stamps = proof_only(Stamps { ..@stamps, of_edges: without })
}

// A cell that a walk has reached, the edge that led to it, and the visit that it was reached from.
data Visit { cell: Cell, via: EdgeId, parent: ProofOnly<Int> }

// A breadth-first walk of one tree. The edges of the first `done` visits have been followed.
type Walk { visits: List<Visit> = [], done: Size = 0 }

// Working space for smaller_group, which is kept so that each change needn't allocate it. It's
// emptied after each use, so a search leaves no trace on the value that holds it.
pub type Walks { pair: [Walk; 2] }

pub fn Walks.new() -> Walks { Walks { pair: [Walk {}, Walk {}] } }

fn Walks.clear(edit self) {
  claim identical(self, Walks.new())

  for edit walk in @pair {
    walk.visits.clear()
    walk.done = 0
  }
}

// The id is that of the meter's edge, or stands for none if it has none.
pub spec fn Forest.is_own_edge(self, meter: Meter, id: EdgeId) -> Bool {
  if id == no_edge { not @meter_list().has(meter) } else { @meter_list().get(id) == meter }
}

// Without the meter's own edge, its two cells are each in a tree. Returns the cells of the smaller
// tree, or none if they're in the same one, so that the meter's edge would close a cycle. `own` is
// that edge, if it's in the forest.
//
// XORing a number into all of those cells changes this meter's collector and nobody else's, since
// every other edge has both of its cells in the tree or neither.
pub fn Forest.smaller_group(self, meter: Meter, own: EdgeId?, edit walks: Walks) -> List<Cell>? {
  spec meters = @meter_list()
  spec own_id = own else no_edge

  proved require @is_valid(),
    is_acyclic(@layout, meters),
    @is_own_edge(meter, own_id),
    own != no_edge
  proved require identical(walks, Walks.new())
  claim terminates
  claim identical(walks, old walks)
  claim if result is some(group) {
    is_group_beside(@layout, meters, meter, group)
      and is_smaller_group(@layout, meters, meter, group)
  } else {
    own is none and not is_acyclic(@layout, meters + [meter])
  }

  (first, second) = @layout.cells_of(meter)
  ends = [first, second]
  for side, edit walk in walks.pair {
    invariant every earlier in 0..side { walks.pair[earlier].is_at_start(ends[earlier], own_id) }

    walk.visits.push(Visit { cell: ends[side], via: own else no_edge, parent: proof_only(-1) })
  }

  // The walk that has found fewer cells always goes next, so the larger tree is seldom walked far.
  loop {
    invariant every side in 0..2 { @is_walk(walks.pair[side], meter, ends[side], own_id) }
    decreases 2 * @layout.cell_count() - walks.pair[0].done - walks.pair[1].done

    side = Int(walks.pair[1].visits.size < walks.pair[0].visits.size)
    edit walk = walks.pair[side]
    if walk.done == walk.visits.size {
      group = walk.visits.map(visit => visit.cell)
      proof finished_walk_is_group(self, walk, meter, side, own_id, group)
      proof if not group.has(ends[1 - side]) {
        first_to_finish_is_smaller(self, walks.pair[1 - side], meter, side, own_id, group)
      }

      walks.clear()
      return if group.has(ends[1 - side]) { none } else { group }
    }

    @advance(edit walk, proof_only(meter), proof_only(ends[side]), proof_only(own_id))
  }
}

// In a tree, the only way back to a cell is the edge that led from it, so cells need no marks.
fn Forest.advance(
  self,
  edit walk: Walk,
  meter: ProofOnly<Meter>,
  start: ProofOnly<Cell>,
  own: ProofOnly<EdgeId>,
) {
  proved require @is_valid(), is_acyclic(@layout, @meter_list()), @is_own_edge(meter, own)
  proved require touches(@layout, meter, start),
    @is_walk(walk, meter, start, own),
    walk.done < walk.visits.size
  claim terminates
  claim @is_walk(walk, meter, start, own) and walk.done == old walk.done + 1

  spec at = walk.done
  spec var below = @stamps.next
  visit = walk.visits[walk.done]
  walk.done += 1
  side = @side_of(visit.cell)
  var id = @first_edges[visit.cell]
  while id != no_edge {
    // The list runs from new to old, so the edges that are left are those stamped before `below`.
    invariant @leads_to(id, visit.cell, side, below)

    // The walk has followed the rest of this cell's edges.
    invariant @is_partway(walk.visits, meter, start, own, at, below)
    decreases below

    spec before = walk.visits
    edge = @edges[id]
    if id != visit.via {
      (first, second) = @layout.cells_of(edge.meter)
      neighbor = if side == 0 { second } else { first }
      @first_edges.prefetch(neighbor)
      walk.visits.push(Visit { cell: neighbor, via: id, parent: proof_only(at) })
    }

    proof follow_edge(self, before, walk.visits, meter, start, own, at, below, id)
    spec below = @stamps.of_edges[id]
    id = edge.next[side]
  }

  proof end_visit(self, walk, meter, start, own, below)
}

// Returns 0 for a cell of the first array, and 1 for a cell of the second.
fn Forest.side_of(self, cell: Cell) -> Int { Int(cell >= @layout.array_size) }
