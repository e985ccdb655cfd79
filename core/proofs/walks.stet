// Why a walk finds exactly one group, though it marks no cells.
//
// Its visits form a tree. An edge that isn't in that tree can't lead to a cell that is, or it
// wouldn't be a bridge. So no cell is visited twice, and the walk ends.

part of forest

spec fn cells_in(visits: [Visit]) -> [Cell] {
  opaque

  claim result.size == visits.size
  claim every at in 0..visits.size { result[at] == visits[at].cell }

  visits.map(visit => visit.cell)
}

spec fn Walk.is_at_start(self, start: Cell, own: EdgeId) -> Bool {
  @done == 0 and @visits.size == 1 and @visits[0].cell == start and @visits[0].via == own
}

// Each visit but the first was reached from an earlier one, by another edge than the meter's.
spec fn is_tree(layout: Layout, meters: [Meter], visits: [Visit], meter: Meter) -> Bool {
  every at in 1..visits.size {
    visit = visits[at]
    visit.via < meters.size
      and meters[visit.via] != meter
      and 0 <= visit.parent < at
      and joins(layout, meters[visit.via], visit.cell, visits[visit.parent].cell)
  }
}

proof fn tree_has_one_end_of_bridge(
  layout: Layout,
  meters: [Meter],
  visits: [Visit],
  meter: Meter,
  a: Int,
  b: Int,
) {
  require is_tree(layout, meters, visits, meter), graph.is_bridge(layout, meters, meter)
  require 0 <= a < visits.size, 0 <= b < visits.size
  claim not joins(layout, meter, visits[a].cell, visits[b].cell)

  prove every cut: Cut {
    if only_crosses(layout, meters, meter, cut) {
      not joins(layout, meter, visits[a].cell, visits[b].cell)
    }
  } by {
    tree_is_on_one_side(layout, meters, visits, meter, cut, a)
    tree_is_on_one_side(layout, meters, visits, meter, cut, b)
  }
}

proof fn tree_is_on_one_side(
  layout: Layout,
  meters: [Meter],
  visits: [Visit],
  meter: Meter,
  cut: Cut,
  at: Int,
) {
  require is_tree(layout, meters, visits, meter),
    only_crosses(layout, meters, meter, cut),
    0 <= at < visits.size
  decreases at
  claim cut.cells.has(visits[at].cell) == cut.cells.has(visits[0].cell)

  if at > 0 {
    tree_is_on_one_side(layout, meters, visits, meter, cut, visits[at].parent)
  }
}

// What holds of a walk's visits at all times.
spec fn Forest.are_visits(self, visits: [Visit], meter: Meter, start: Cell, own: EdgeId) -> Bool {
  visits.size > 0
    and visits[0].cell == start
    and visits[0].via == own
    and (every visit in visits { visit.cell < @layout.cell_count() })
    and is_tree(@layout, @meter_list(), visits, meter)
    and every j in 0..visits.size {
      every i in 0..j { visits[i].cell != visits[j].cell }
    }
}

// If this edge touches the cell, the walk has reached its other end, unless it's the meter's.
spec fn Forest.is_followed(self, visits: [Visit], meter: Meter, cell: Cell, other: Meter) -> Bool {
  other == meter
    or not touches(@layout, other, cell)
    or cells_in(visits).has(far_end(@layout, other, cell))
}

spec fn Forest.are_done(self, visits: [Visit], meter: Meter, done: Int) -> Bool {
  done <= visits.size and every at in 0..done {
    every other in @meter_list() { @is_followed(visits, meter, visits[at].cell, other) }
  }
}

spec fn Forest.is_walk(self, walk: Walk, meter: Meter, start: Cell, own: EdgeId) -> Bool {
  @are_visits(walk.visits, meter, start, own)
    and walk.visits.size <= @layout.cell_count()
    and @are_done(walk.visits, meter, walk.done)
    and every at in 1..walk.visits.size { walk.visits[at].parent < walk.done }
}

// The visit at `at` has followed just the edges whose stamps aren't under the limit.
spec fn Forest.is_partway(
  self,
  visits: [Visit],
  meter: Meter,
  start: Cell,
  own: EdgeId,
  at: Int,
  limit: Int,
) -> Bool {
  opaque

  stamps = @stamps.of_edges
  0 <= at < visits.size
    and stamps.size == @size()
    and @are_visits(visits, meter, start, own)
    and @are_done(visits, meter, at)
    and (every id, other in @meter_list() {
      stamps[id] < limit or @is_followed(visits, meter, visits[at].cell, other)
    })
    and every later in 1..visits.size {
      visits[later].parent < at
        or (visits[later].parent == at and stamps[visits[later].via] >= limit)
    }
}

// `after` is the visits once the edge has been followed, or skipped as the way back.
proof fn follow_edge(
  forest: Forest,
  visits: [Visit],
  after: [Visit],
  meter: Meter,
  start: Cell,
  own: EdgeId,
  at: Int,
  limit: Int,
  id: EdgeId,
) {
  spec layout = forest.layout
  spec meters = forest.meter_list()

  require forest.is_valid(),
    is_acyclic(layout, meters),
    forest.is_own_edge(meter, own),
    touches(layout, meter, start)
  require 0 <= at < visits.size, forest.is_partway(visits, meter, start, own, at, limit)
  require id < forest.size(),
    forest.leads_to(id, visits[at].cell, forest.side_of(visits[at].cell), limit)
  require if id == visits[at].via {
    identical(after, visits)
  } else {
    after.size == visits.size + 1
      and identical(after[..visits.size], visits)
      and after[visits.size].cell == far_end(layout, meters[id], visits[at].cell)
      and after[visits.size].via == id
      and after[visits.size].parent == at
  }

  claim forest.is_partway(after, meter, start, own, at, forest.stamps.of_edges[id])

  visit = visits[at]
  neighbor = far_end(layout, meters[id], visit.cell)

  prove every cell in cells_in(visits) { cells_in(after).has(cell) }
  if id != visit.via {
    // The edge isn't the meter's own or one of the tree's, so it leads to a new cell.
    prove is_tree(layout, meters, visits, meters[id])
    prove every other in 0..visits.size { visits[other].cell != neighbor } by {
      tree_has_one_end_of_bridge(layout, meters, visits, meters[id], at, other)
    }

    prove forest.are_done(after, meter, at)
  }
}

proof fn end_visit(forest: Forest, walk: Walk, meter: Meter, start: Cell, own: EdgeId, limit: Int) {
  spec at = walk.done - 1

  require forest.is_valid(),
    0 <= at < walk.visits.size,
    forest.is_partway(walk.visits, meter, start, own, at, limit)
  require forest.leads_to(
    no_edge,
    walk.visits[at].cell,
    forest.side_of(walk.visits[at].cell),
    limit,
  )

  claim forest.is_walk(walk, meter, start, own)

  pigeonhole_in_range(walk.visits, visit => Int(visit.cell), 0, forest.layout.cell_count())
}

proof fn finished_walk_is_group(
  forest: Forest,
  walk: Walk,
  meter: Meter,
  side: Int,
  own: EdgeId,
  group: [Cell],
) {
  spec layout = forest.layout
  spec meters = forest.meter_list()

  require is_acyclic(layout, meters), forest.is_own_edge(meter, own), 0 <= side <= 1
  require forest.is_walk(walk, meter, layout.end(meter, side), own), walk.done == walk.visits.size
  require group == cells_in(walk.visits)

  claim if group.has(layout.end(meter, 1 - side)) {
    own == no_edge and not is_acyclic(layout, meters + [meter])
  } else {
    is_group_beside(layout, meters, meter, group)
  }

  if group.find_where(cell => cell == layout.end(meter, 1 - side)) is some(at) {
    // The tree joins the meter's two cells, so its edge isn't a bridge and can't become one.
    prove is_tree(layout, meters + [meter], walk.visits, meter)
    if graph.is_bridge(layout, meters, meter) {
      tree_has_one_end_of_bridge(layout, meters, walk.visits, meter, 0, at)
    }
  } else {
    prove only_crosses(layout, meters, meter, Cut { cells: group })
  }
}

// The other walk has already found as many cells, and they're all in the other group.
proof fn first_to_finish_is_smaller(
  forest: Forest,
  other_walk: Walk,
  meter: Meter,
  side: Int,
  own: EdgeId,
  group: [Cell],
) {
  spec layout = forest.layout
  spec meters = forest.meter_list()

  require 0 <= side <= 1, forest.is_walk(other_walk, meter, layout.end(meter, 1 - side), own)
  require is_group_beside(layout, meters, meter, group), group.has(layout.end(meter, side))
  require group.size + side <= other_walk.visits.size

  claim is_smaller_group(layout, meters, meter, group)

  found = cells_in(other_walk.visits)
  other_end = layout.end(meter, 1 - side)
  prove every other: Cut {
    if is_group_beside(layout, meters, meter, other.cells) and other.cells.has(other_end) {
      found.size <= other.cells.size
    }
  } by {
    graph.group_has_connected_cells(layout, meters, meter, found, other.cells, other_end)
  }
}
