// What claims say about the meters' graph, in which each meter is an edge between its two cells.
// Nothing here runs.

import ./cells { Cell, Layout, Meter }

pub spec fn touches(layout: Layout, meter: Meter, cell: Int) -> Bool {
  layout.end(meter, 0) == cell or layout.end(meter, 1) == cell
}

pub spec fn joins(layout: Layout, meter: Meter, a: Int, b: Int) -> Bool {
  (layout.end(meter, 0) == a and layout.end(meter, 1) == b)
    or (layout.end(meter, 0) == b and layout.end(meter, 1) == a)
}

pub spec fn far_end(layout: Layout, meter: Meter, cell: Int) -> Cell {
  if layout.end(meter, 0) == cell { layout.end(meter, 1) } else { layout.end(meter, 0) }
}

// Some cells, as opposed to all the rest.
pub spec data Cut { cells: List<Cell> }

pub spec fn crosses(layout: Layout, meter: Meter, cut: Cut) -> Bool {
  cut.cells.has(layout.end(meter, 0)) != cut.cells.has(layout.end(meter, 1))
}

pub spec fn only_crosses(layout: Layout, meters: [Meter], meter: Meter, cut: Cut) -> Bool {
  crosses(layout, meter, cut)
    and every other in meters { other == meter or not crosses(layout, other, cut) }
}

// The meter's edge is the only way from one of its cells to the other.
pub spec fn is_bridge(layout: Layout, meters: [Meter], meter: Meter) -> Bool {
  opaque

  any cut: Cut { only_crosses(layout, meters, meter, cut) }
}

pub spec fn are_distinct<T: Exact>(items: [T]) -> Bool {
  opaque

  every j in 0..items.size {
    every i in 0..j { items[i] != items[j] }
  }
}

// A graph has no cycle if every edge is a bridge, as `acyclic_means_no_cycle` shows.
pub spec fn is_acyclic(layout: Layout, meters: [Meter]) -> Bool {
  opaque

  every meter in meters { is_bridge(layout, meters, meter) }
}

// Each cell but the first is joined to an earlier one, by another edge than the meter's.
pub spec fn is_connected(layout: Layout, meters: [Meter], meter: Meter, group: [Cell]) -> Bool {
  opaque

  every at in 1..group.size {
    any earlier in 0..at {
      any other in meters {
        other != meter and joins(layout, other, group[at], group[earlier])
      }
    }
  }
}

// The cells that are connected to one end of the meter's edge, without that edge.
pub spec fn is_group_beside(layout: Layout, meters: [Meter], meter: Meter, group: [Cell]) -> Bool {
  are_distinct(group)
    and (every cell in group { cell < layout.cell_count() })
    and is_connected(layout, meters, meter, group)
    and only_crosses(layout, meters, meter, Cut { cells: group })
}

pub proof fn group_fits_in_arrays(layout: Layout, meters: [Meter], meter: Meter, group: [Cell]) {
  require is_group_beside(layout, meters, meter, group)
  claim group.size <= layout.cell_count()

  pigeonhole_in_range(group, cell => Int(cell), 0, layout.cell_count())
}

// Of the two groups beside the meter, the one with fewer cells. A tie goes to its first cell's.
pub spec fn is_smaller_group(layout: Layout, meters: [Meter], meter: Meter, group: [Cell]) -> Bool {
  opaque

  has_first = group.has(layout.end(meter, 0))
  is_group_beside(layout, meters, meter, group) and every other: Cut {
    if is_group_beside(layout, meters, meter, other.cells)
        and other.cells.has(layout.end(meter, 0)) != has_first {
      group.size < other.cells.size + Int(has_first)
    }
  }
}

pub spec fn is_in_smaller_group(layout: Layout, meters: [Meter], meter: Meter, cell: Int) -> Bool {
  opaque

  any group: Cut {
    is_smaller_group(layout, meters, meter, group.cells) and group.cells.has(cell)
  }
}

proof fn connected_cells_are_on_one_side(
  layout: Layout,
  meters: [Meter],
  meter: Meter,
  cells: [Cell],
  cut: Cut,
  count: Int,
) {
  require is_connected(layout, meters, meter, cells), only_crosses(layout, meters, meter, cut)
  require 0 <= count <= cells.size
  decreases count
  claim every at in 0..count { cut.cells.has(cells[at]) == cut.cells.has(cells[0]) }

  if count > 0 {
    connected_cells_are_on_one_side(layout, meters, meter, cells, cut, count - 1)
  }
}

// A group has all of any connected cells that it has one of.
pub proof fn group_has_connected_cells(
  layout: Layout,
  meters: [Meter],
  meter: Meter,
  cells: [Cell],
  group: [Cell],
  shared_cell: Cell,
) {
  require is_connected(layout, meters, meter, cells), are_distinct(cells)
  require is_group_beside(layout, meters, meter, group)
  require cells.has(shared_cell), group.has(shared_cell)
  claim every cell in cells { group.has(cell) }
  claim cells.size <= group.size

  connected_cells_are_on_one_side(layout, meters, meter, cells, Cut { cells: group }, cells.size)
  pigeonhole(cells, cell => cell, group)
}

// So the graph alone decides which cells a change flips, whatever order a walk finds them in.
pub proof fn smaller_group_is_unique(layout: Layout, meters: [Meter], meter: Meter, group: [Cell]) {
  require is_smaller_group(layout, meters, meter, group)
  claim every cell in 0..layout.cell_count() {
    is_in_smaller_group(layout, meters, meter, cell) == group.has(cell)
  }

  first = layout.end(meter, 0)
  end = if group.has(first) { first } else { layout.end(meter, 1) }
  prove every other: Cut {
    if is_smaller_group(layout, meters, meter, other.cells) {
      every cell in other.cells { group.has(cell) }
    }
  } by {
    group_has_connected_cells(layout, meters, meter, other.cells, group, end)
  }
}

// A round trip through the stops, which takes no edge twice.
pub spec fn is_cycle(layout: Layout, trip: [Meter], stops: [Cell]) -> Bool {
  trip.size > 0
    and are_distinct(trip)
    and stops.size == trip.size + 1
    and stops[0] == stops[trip.size]
    and every at in 0..trip.size { joins(layout, trip[at], stops[at], stops[at + 1]) }
}

pub proof fn acyclic_means_no_cycle(layout: Layout, meters: [Meter], trip: [Meter], stops: [Cell]) {
  require is_acyclic(layout, meters), every meter in trip { meters.has(meter) }
  claim not is_cycle(layout, trip, stops)

  // Once the trip has crossed its first edge's cut, it has no way back.
  if is_cycle(layout, trip, stops) {
    prove is_bridge(layout, meters, trip[0])
    prove every cut: Cut {
      if only_crosses(layout, meters, trip[0], cut) { false }
    } by {
      prove every at in 1..trip.size { trip[at] != trip[0] and not crosses(layout, trip[at], cut) }
      prove every at in 1..stops.size { cut.cells.has(stops[at]) == cut.cells.has(stops[1]) }
    }
  }
}

pub proof fn subgraph_is_acyclic(layout: Layout, meters: [Meter], fewer: [Meter]) {
  require is_acyclic(layout, meters), every meter in fewer { meters.has(meter) }
  claim is_acyclic(layout, fewer)
}

// The cells that are in just one of two cuts.
spec fn toggled(a: Cut, b: Cut) -> Cut {
  opaque

  claim every cell: Cell {
    result.cells.has(cell) == (a.cells.has(cell) != b.cells.has(cell))
  }

  Cut { cells: (a.cells + b.cells).filter(cell => a.cells.has(cell) != b.cells.has(cell)) }
}

pub proof fn bridge_adds_no_cycle(layout: Layout, meters: [Meter], added: Meter, group: Cut) {
  require is_acyclic(layout, meters),
    not meters.has(added),
    only_crosses(layout, meters, added, group)
  claim is_acyclic(layout, meters + [added])

  all = meters + [added]

  // If the new edge crosses an old edge's cut, the group can change sides.
  prove every meter in meters { is_bridge(layout, all, meter) } by {
    prove every cut: Cut {
      if only_crosses(layout, meters, meter, cut) { is_bridge(layout, all, meter) }
    } by {
      if crosses(layout, added, cut) { prove only_crosses(layout, all, meter, toggled(cut, group)) }
    }
  }
}

// Each meter has a cell of its own, which no later meter touches.
pub spec fn is_peeling_order(layout: Layout, meters: [Meter], leaves: [Cell]) -> Bool {
  leaves.size == meters.size
    and (every at in 0..meters.size { touches(layout, meters[at], leaves[at]) })
    and every later in 0..meters.size {
      every at in 0..later { not touches(layout, meters[later], leaves[at]) }
    }
}

pub proof fn peeled_graph_is_acyclic(layout: Layout, meters: [Meter], leaves: [Cell]) {
  require is_peeling_order(layout, meters, leaves)
  decreases meters.size
  claim is_acyclic(layout, meters)

  if meters.size > 0 {
    peeled_graph_is_acyclic(layout, meters[1..], leaves[1..])
    bridge_adds_no_cycle(layout, meters[1..], meters[0], Cut { cells: [leaves[0]] })
    subgraph_is_acyclic(layout, meters[1..] + [meters[0]], meters)
  }
}
