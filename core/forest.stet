// The graph that headquarters keeps, in which each meter is an edge between its two cells.
//
// Each cell has a linked list of its edges. Those lists hold under one edge on average, so they
// also serve as the hash table that finds a meter.

import ./cells { Cell, Collector, Layout, Meter }
import ./peeling { lookahead }

// An edge's position in the forest.
pub type EdgeId = u32

const no_edge: EdgeId = 0xffff_ffff

// `next` continues the lists of the meter's first cell and of its second. The cells themselves
// aren't stored, since hashing is cheaper than the memory that they'd take.
data Edge { meter: Meter, next: [EdgeId; 2] }

// The collectors are in the same order as the edges. After inserting an edge that closes a cycle,
// the caller has to relink the forest before it asks for another group.
pub type Forest {
  layout: Layout,
  first_edges: List<EdgeId>,
  edges: List<Edge>,
  pub readonly collectors: List<Collector>,
}

pub fn Forest.new(layout: Layout, meters: [Meter], take collectors: List<Collector>) -> Forest {
  require meters.size == collectors.size

  edges = meters.map(meter => Edge { meter, next: [no_edge; 2] })
  var forest = Forest { layout, first_edges: [], edges, collectors }
  forest.relink(layout)
  forest
}

// Moves every edge to the cells that a new layout gives it.
pub fn Forest.relink(edit self, layout: Layout) {
  @layout = layout
  @first_edges.clear()
  @first_edges.reserve_exact(layout.cell_count())
  @first_edges.grow_by(layout.cell_count(), no_edge)
  for id in 0..@edges.size {
    if @edges.get(id + lookahead) is some(later) {
      (first, second) = layout.cells_of(later.meter)
      @first_edges.prefetch(first)
      @first_edges.prefetch(second)
    }

    @link(u32(id))
  }
}

pub fn Forest.meters(self) -> List<Meter> { @edges.map(edge => edge.meter) }

pub fn Forest.size(self) -> Size { @edges.size }

pub fn Forest.find(self, meter: Meter) -> EdgeId? {
  (first, second) = @layout.cells_of(meter)
  @first_edges.prefetch(second)  // Any change to this meter will need it next.
  var id = @first_edges[first]
  while id != no_edge {
    if @edges[id].meter == meter { return id }
    id = @edges[id].next[0]
  }

  none
}

pub fn Forest.set_collector(edit self, id: EdgeId, collector: Collector) {
  @collectors[id] = collector
}

pub fn Forest.insert(edit self, meter: Meter, collector: Collector) {
  @edges.push(Edge { meter, next: [no_edge; 2] })
  @collectors.push(collector)
  @link(u32(@edges.size - 1))
}

// Moves the last edge into the gap, which changes that one's id.
pub fn Forest.remove(edit self, id: EdgeId) {
  last = u32(@edges.size - 1)
  @unlink(id)
  if id != last { @unlink(last) }
  @edges.swap_remove(id)
  @collectors.swap_remove(id)
  if id != last { @link(id) }
}

// Puts an edge at the front of both of its cells' lists.
inline fn Forest.link(edit self, id: EdgeId) {
  (first, second) = @layout.cells_of(@edges[id].meter)
  @edges[id].next = [replace(edit @first_edges[first], id), replace(edit @first_edges[second], id)]
}

fn Forest.unlink(edit self, id: EdgeId) {
  edge = @edges[id]
  (first, second) = @layout.cells_of(edge.meter)
  for side, cell in [first, second] {
    var before = @first_edges[cell]
    if before == id {
      @first_edges[cell] = edge.next[side]
    } else {
      while @edges[before].next[side] != id { before = @edges[before].next[side] }
      @edges[before].next[side] = edge.next[side]
    }
  }
}

// A cell that a walk has reached, and the edge that led to it.
data Visit { cell: Cell, via: EdgeId }

// A breadth-first walk of one tree. The edges of the first `done` visits have been followed.
type Walk { visits: List<Visit> = [], done: Size = 0 }

// Working space for smaller_group, which is kept so that each change needn't allocate it.
pub type Walks { pair: [Walk; 2] }

pub fn Walks.new() -> Walks { Walks { pair: [Walk {}, Walk {}] } }

// Without the meter's own edge, its two cells are each in a tree. Returns the cells of the smaller
// tree, or none if they're in the same one, so that the meter's edge would close a cycle. `own` is
// that edge, if it's in the forest.
//
// XORing a number into all of those cells changes this meter's collector and nobody else's, since
// every other edge has both of its cells in the tree or neither.
pub fn Forest.smaller_group(self, meter: Meter, own: EdgeId?, edit walks: Walks) -> List<Cell>? {
  (first, second) = @layout.cells_of(meter)
  ends = [first, second]
  for side, edit walk in walks.pair {
    walk.visits.clear()
    walk.visits.push(Visit { cell: ends[side], via: own else no_edge })
    walk.done = 0
  }

  // The walk that has found fewer cells always goes next, so the larger tree is seldom walked far.
  loop {
    side = Int(walks.pair[1].visits.size < walks.pair[0].visits.size)
    edit walk = walks.pair[side]
    if walk.done == walk.visits.size {
      group = walk.visits.map(visit => visit.cell)
      return if group.has(ends[1 - side]) { none } else { group }
    }

    @advance(edit walk)
  }
}

// In a tree, the only way back to a cell is the edge that led from it, so cells need no marks.
fn Forest.advance(self, edit walk: Walk) {
  visit = walk.visits[walk.done]
  walk.done += 1
  side = @side_of(visit.cell)
  var id = @first_edges[visit.cell]
  while id != no_edge {
    edge = @edges[id]
    if id != visit.via {
      (first, second) = @layout.cells_of(edge.meter)
      neighbor = if side == 0 { second } else { first }
      @first_edges.prefetch(neighbor)
      walk.visits.push(Visit { cell: neighbor, via: id })
    }

    id = edge.next[side]
  }
}

// Returns 0 for a cell of the first array, and 1 for a cell of the second.
fn Forest.side_of(self, cell: Cell) -> Int { Int(cell >= @layout.array_size) }
