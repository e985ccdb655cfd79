// Works out every cell's value for a whole set of meters.
//
// Each meter is an edge between its two cells. A cell with just one edge is a leaf, and can be
// given whatever value that edge needs. So leaves are peeled off until no edge is left, and then
// get their values in the opposite order. Any edges that can't be peeled contain a cycle.

import splitmix
import ./cells { ArraySize, Cell, Cells, Collector, Layout, Meter, Width }

// How many items ahead a loop asks for the memory that it's going to need.
pub const lookahead = 16

pub data Duplicate { meter: Meter }

// A cell's edges, XORed together. Once there's only one left, these are that edge's own values, so
// peeling needs no lists of edges.
data Node { degree: u32 = 0, neighbor: Cell = 0, value: u32 = 0 }

// Draws pairs of seeds until the meters' graph has no cycle. About half of all pairs will do for
// arrays that are full.
pub fn solve(
  meters: [Meter],
  collectors: [Collector],
  array_size: ArraySize,
  width: Width,
  edit seed_state: u64,
) -> Cells fails Duplicate {
  var nodes = List.filled(2 * array_size, Node {}), leaves = List<Cell>()
  loop {
    first_seed = splitmix.next(edit seed_state)
    layout = Layout { array_size, first_seed, second_seed: splitmix.next(edit seed_state) }
    add_edges(edit nodes, layout, meters, collectors)
    if peel(edit nodes, edit leaves) == meters.size {
      assign_values(edit nodes, leaves)
      return Cells.filled_by(layout, width, cell => nodes[cell].value)
    }

    // A meter that's listed twice is a cycle under any seeds, so the search would never end.
    if find_duplicate(nodes, layout, meters) is some(meter) { fail Duplicate { meter } }
    nodes.fill(Node {})
  }
}

fn add_edges(edit nodes: [Node], layout: Layout, meters: [Meter], collectors: [Collector]) {
  require meters.size == collectors.size, nodes.size == layout.cell_count()

  for at, meter in meters {
    if meters.get(at + lookahead) is some(later) {
      (first, second) = layout.cells_of(later)
      nodes.prefetch(first)
      nodes.prefetch(second)
    }

    (first, second) = layout.cells_of(meter)
    nodes[first].add_edge(second, collectors[at])
    nodes[second].add_edge(first, collectors[at])
  }
}

fn Node.add_edge(edit self, neighbor: Cell, collector: Collector) {
  @degree += 1
  @neighbor ^= neighbor
  @value ^= collector
}

// Lists the leaves in the order that they're peeled, and returns how many edges came off. A peeled
// leaf's node keeps the edge that it hung by.
fn peel(edit nodes: [Node], edit leaves: List<Cell>) -> Size {
  // Whether a cell is a leaf is too random to branch on, so each one is written, and only a leaf is
  // counted. That takes one spare place.
  leaves.grow_to(nodes.size + 1, 0)
  var found = 0
  for cell, node in nodes {
    leaves[found] = u32(cell)
    found += Int(node.degree == 1)
  }

  var at = 0, peeled = 0
  while at < found {
    if at + 2 * lookahead < found {
      nodes.prefetch(leaves[at + 2 * lookahead])
      nodes.prefetch(nodes[leaves[at + lookahead]].neighbor)
    }

    cell = leaves[at]
    at += 1
    leaf = nodes[cell]
    if leaf.degree == 0 { continue }  // Its edge was peeled from the other end, so it's a root.

    nodes[cell].degree = 0
    leaves[peeled] = cell
    peeled += 1

    edit parent = nodes[leaf.neighbor]
    parent.degree -= 1
    parent.neighbor ^= cell
    parent.value ^= leaf.value
    leaves[found] = leaf.neighbor
    found += Int(parent.degree == 1)
  }

  leaves.truncate(peeled)
  peeled
}

// Turns each leaf's collector into its cell's value. A root's value is already 0.
fn assign_values(edit nodes: [Node], leaves: [Cell]) {
  for at, cell in reverse leaves {
    if at >= 2 * lookahead {
      nodes.prefetch(leaves[at - 2 * lookahead])
      nodes.prefetch(nodes[leaves[at - lookahead]].neighbor)
    }

    nodes[cell].value ^= nodes[nodes[cell].neighbor].value
  }
}

// Looks only among the few edges that couldn't be peeled, since any duplicate is one of those.
fn find_duplicate(nodes: [Node], layout: Layout, meters: [Meter]) -> Meter? {
  var seen = Set<Meter>()
  for meter in meters {
    (first, second) = layout.cells_of(meter)
    if nodes[first].degree > 0 and nodes[second].degree > 0 {
      if seen.has(meter) { return meter }
      seen.add(meter)
    }
  }

  none
}
