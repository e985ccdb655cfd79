// Works out every cell's value for a whole set of meters.
//
// Each meter is an edge between its two cells. A cell with just one edge is a leaf, and can be
// given whatever value that edge needs. So leaves are peeled off until no edge is left, and then
// get their values in the opposite order. Any edges that can't be peeled contain a cycle.

must not panic

part proofs/peeling

import splitmix
import ./cells { ArraySize, Cell, Cells, Collector, Layout, Meter, Width, fits, xor_fits }
import ./graph {
  Cut, are_distinct, crosses, far_end, is_acyclic, is_bridge, is_peeling_order, joins, only_crosses,
  touches,
}

// How many items ahead a loop asks for the memory that it's going to need.
pub const lookahead = 16

pub data Duplicate { meter: Meter }

// A cell's edges, XORed together. Once there's only one left, these are that edge's own values, so
// peeling needs no lists of edges.
data Node { degree: u32 = 0, neighbor: Cell = 0, value: u32 = 0 }

// Draws pairs of seeds until the meters' graph has no cycle. About half of all pairs will do for
// arrays that are full. That's a matter of chance, so this is the one loop that isn't proved to
// end.
pub fn solve(
  meters: [Meter],
  collectors: [Collector],
  array_size: ArraySize,
  width: Width,
  edit seed_state: u64,
) -> Cells fails Duplicate {
  require meters.size == collectors.size, meters.size <= u32.max_value()
  proved require every collector in collectors { fits(collector, width) }
  claim succeeds == are_distinct(meters)
  claim if fails Duplicate { meter } { meters.has(meter) }
  claim if succeeds {
    result.layout.array_size == array_size
      and result.width == width
      and is_acyclic(result.layout, meters)
  }

  claim if succeeds {
    every at, meter in meters { result.contents().lookup(meter) == collectors[at] }
  }

  claim if succeeds {
    are_last_seeds(result.layout, seed_state) and result.is_clean()
  }

  var nodes = List.filled(2 * array_size, Node {}), leaves = List<Cell>()
  loop {
    first_seed = splitmix.next(edit seed_state)
    layout = Layout { array_size, first_seed, second_seed: splitmix.next(edit seed_state) }
    if peels_fully(edit nodes, edit leaves, layout, meters, collectors, proof_only(width)) {
      assign_values(edit nodes, leaves, proof_only(width))
      return Cells.filled_by(layout, width, cell => nodes[cell].value)
    }

    // A meter that's listed twice is a cycle under any seeds, so the search would never end.
    if find_duplicate(nodes, layout, meters) is some(meter) { fail Duplicate { meter } }
    nodes.fill(Node {})
  }
}

// The layout has the two seeds whose draw left this state.
pub fn are_last_seeds(layout: Layout, seed_state: u64) -> Bool {
  layout.first_seed == splitmix.mix(seed_state -% splitmix.increment)
    and layout.second_seed == splitmix.mix(seed_state)
}

// Returns whether the meters' graph has no cycle under these seeds, and no meter twice. The answer
// doesn't depend on the collectors. But peeling carries one along each edge, and passing the real
// ones is cheaper than making a list of zeros.
pub fn can_peel(layout: Layout, meters: [Meter], collectors: [Collector]) -> Bool {
  require meters.size == collectors.size, meters.size <= u32.max_value()
  claim terminates
  claim result == (are_distinct(meters) and is_acyclic(layout, meters))

  var nodes = List.filled(layout.cell_count(), Node {}), leaves = List<Cell>()
  peels_fully(edit nodes, edit leaves, layout, meters, collectors, proof_only(32))
}

// Puts the meters' edges into blank nodes, peels them, and returns whether they all came off.
inline fn peels_fully(
  edit nodes: [Node],
  edit leaves: List<Cell>,
  layout: Layout,
  meters: [Meter],
  collectors: [Collector],
  width: ProofOnly<Width>,
) -> Bool {
  spec edges = Edges { layout, meters, collectors }

  require meters.size == collectors.size, nodes.size == layout.cell_count()
  proved require meters.size <= u32.max_value(), every node in nodes { node == Node {} }
  proved require leaves.size <= nodes.size + 1
  proved require every collector in collectors { fits(collector, width) }
  claim terminates
  claim leaves.size <= nodes.size + 1 and all_fit(nodes, width)
  claim result == (are_distinct(meters) and is_acyclic(layout, meters))
  claim if result { is_fully_peeled(edges, nodes, leaves) }

  add_edges(edit nodes, layout, meters, collectors)
  prove all_fit(nodes, width) by {
    prove every cell, node in nodes { fits(node.value, width) } by {
      tally_fits(edges, untouched(meters.size).turns, cell, meters.size, width)
    }
  }

  peel(edit nodes, edit leaves, proof_only(edges), width) == meters.size
}

fn add_edges(edit nodes: [Node], layout: Layout, meters: [Meter], collectors: [Collector]) {
  spec edges = Edges { layout, meters, collectors }
  spec turns = untouched(meters.size).turns

  require meters.size == collectors.size, nodes.size == layout.cell_count()
  proved require meters.size <= u32.max_value(), every node in nodes { node == Node {} }
  claim terminates
  claim every cell, node in nodes { is_tally(node, tally(edges, turns, cell, meters.size)) }

  for at, meter in meters {
    invariant every cell, node in nodes { is_tally(node, tally(edges, turns, cell, at)) }

    if meters.get(at + lookahead) is some(later) {
      (first, second) = layout.cells_of(later)
      nodes.prefetch(first)
      nodes.prefetch(second)
    }

    (first, second) = layout.cells_of(meter)
    nodes[first].add_edge(second, collectors[at])
    nodes[second].add_edge(first, collectors[at])
  }
}

fn Node.add_edge(edit self, neighbor: Cell, collector: Collector) {
  proved require @degree < u32.max_value()

  @degree += 1
  @neighbor ^= neighbor
  @value ^= collector
}

// Lists the leaves in the order that they're peeled, and returns how many edges came off. A peeled
// leaf's node keeps the edge that it hung by.
fn peel(
  edit nodes: [Node],
  edit leaves: List<Cell>,
  edges: ProofOnly<Edges>,
  width: ProofOnly<Width>,
) -> Size {
  spec count = edges.meters.size

  proved require edges.collectors.size == count, nodes.size == edges.layout.cell_count()
  proved require leaves.size <= nodes.size + 1, all_fit(nodes, width)
  proved require every cell, node in nodes {
    is_tally(node, tally(edges, untouched(count).turns, cell, count))
  }

  claim terminates
  claim leaves.size <= nodes.size + 1 and all_fit(nodes, width)
  claim if result == count { is_fully_peeled(edges, nodes, leaves) }
  claim if are_distinct(edges.meters) and is_acyclic(edges.layout, edges.meters) { result == count }

  // Whether a cell is a leaf is too random to branch on, so each one is written, and only a leaf is
  // counted. That takes one spare place.
  leaves.grow_to(nodes.size + 1, 0)
  var found = 0
  spec var places = untouched(nodes.size).turns
  for cell, node in nodes {
    invariant 0 <= found and found + nodes[..cell].count(is_crowded) <= cell
    invariant places.size == nodes.size and are_queued(nodes[..cell], leaves, places, 0, found)

    spec places = places.with_item_at(cell, found)
    leaves[found] = u32(cell)
    found += Int(node.degree == 1)
  }

  var at = 0, peeled = 0
  spec var record = untouched(count)
  while at < found {
    invariant found + nodes.count(is_crowded) <= nodes.size
    invariant are_waiting(nodes, leaves, at, found) and all_fit(nodes, width)
    invariant record.order.size == peeled and is_record(edges, record, nodes, leaves)
    invariant places.size == nodes.size and are_queued(nodes, leaves, places, at, found)
    decreases nodes.size - at

    spec nodes_before = nodes
    spec leaves_before = leaves
    if at + 2 * lookahead < found {
      nodes.prefetch(leaves[at + 2 * lookahead])
      nodes.prefetch(nodes[leaves[at + lookahead]].neighbor)
    }

    cell = leaves[at]
    at += 1
    leaf = nodes[cell]
    if leaf.degree == 0 { continue }  // Its edge was peeled from the other end, so it's a root.

    spec id = last_edge(edges, record.turns, cell, count)
    proof leaf_has_one_edge(edges, record, nodes, leaves, cell)
    nodes[cell].degree = 0
    leaves[peeled] = cell
    peeled += 1

    edit parent = nodes[leaf.neighbor]
    parent.degree -= 1
    parent.neighbor ^= cell
    parent.value ^= leaf.value
    spec places = places.with_item_at(leaf.neighbor, found)
    leaves[found] = leaf.neighbor
    found += Int(parent.degree == 1)
    proof xor_fits(nodes_before[leaf.neighbor].value, leaf.value, width)
    proof peeling_keeps_record(edges, record, nodes_before, leaves_before, nodes, leaves, cell)
    spec record = record.with_peeled(id)
  }

  proof if peeled == count { full_record_is_fully_peeled(edges, record, nodes, leaves) }
  proof no_leaf_means_no_edge(edges, record, nodes, leaves)
  leaves.truncate(peeled)
  peeled
}

// Turns each leaf's collector into its cell's value. A root's value is already 0.
fn assign_values(edit nodes: [Node], leaves: [Cell], width: ProofOnly<Width>) {
  spec before = old nodes

  proved require hang_in_order(nodes, leaves), all_fit(nodes, width)
  claim terminates
  claim all_fit(nodes, width)
  claim every cell in leaves {
    nodes[cell].value ^ nodes[before[cell].neighbor].value == before[cell].value
  }

  for at, cell in reverse leaves {
    invariant every turn in 0..at { nodes[leaves[turn]].value == before[leaves[turn]].value }
    invariant every turn in at..leaves.size {
      nodes[leaves[turn]].value ^ nodes[before[leaves[turn]].neighbor].value
        == before[leaves[turn]].value
    }

    if at >= 2 * lookahead {
      nodes.prefetch(leaves[at - 2 * lookahead])
      nodes.prefetch(nodes[leaves[at - lookahead]].neighbor)
    }

    nodes[cell].value ^= nodes[nodes[cell].neighbor].value
  }
}

// Looks only among the few edges that couldn't be peeled, since any duplicate is one of those.
fn find_duplicate(nodes: [Node], layout: Layout, meters: [Meter]) -> Meter? {
  proved require nodes.size == layout.cell_count(), meters.size <= u32.max_value()
  claim terminates
  claim if result is some(meter) { meters.has(meter) and not are_distinct(meters) }

  var seen = Set<Meter>()
  for at, meter in meters {
    invariant seen.size <= at and every earlier in seen { meters[..at].has(earlier) }

    (first, second) = layout.cells_of(meter)
    if nodes[first].degree > 0 and nodes[second].degree > 0 {
      if seen.has(meter) { return meter }
      seen.add(meter)
    }
  }

  none
}
