// Why peeling works. A node holds only the XOR of its edges, so the proof keeps a record of which
// edges have come off, and says that each node is the tally of those that remain.

part of peeling

spec data Edges { layout: Layout, meters: List<Meter>, collectors: List<Collector> }

// `order` lists the edges that have been peeled. `turns` has each edge's place in that list, or -1
// if it remains.
spec data Record { order: List<Int>, turns: List<Int> }

spec fn untouched(count: Int) -> Record {
  opaque

  require count >= 0
  claim result.order.size == 0 and result.turns.size == count
  claim every turn in result.turns { turn == -1 }
  claim result.turns.count(turn => turn < 0) == count

  Record { order: [], turns: range_list(0, count).map(_ => -1) }
}

spec fn Record.with_peeled(self, id: Int) -> Record {
  require 0 <= id < @turns.size

  Record { order: @order + [id], turns: @turns.with_item_at(id, @order.size) }
}

spec fn remains_at(edges: Edges, turns: [Int], id: Int, cell: Int) -> Bool {
  0 <= id < edges.meters.size
    and id < edges.collectors.size
    and id < turns.size
    and turns[id] < 0
    and touches(edges.layout, edges.meters[id], cell)
}

spec data Tally { degree: Int, neighbor: Cell, value: u32 }

// Adds up a cell's remaining edges, among the first `count`.
spec fn tally(edges: Edges, turns: [Int], cell: Int, count: Int) -> Tally {
  decreases count
  claim 0 <= result.degree <= max(count, 0)

  if count <= 0 { return Tally { degree: 0, neighbor: 0, value: 0 } }
  id = count - 1
  rest = tally(edges, turns, cell, id)
  if not remains_at(edges, turns, id, cell) { return rest }
  Tally {
    degree: rest.degree + 1,
    neighbor: rest.neighbor ^ far_end(edges.layout, edges.meters[id], cell),
    value: rest.value ^ edges.collectors[id],
  }
}

spec fn is_tally(node: Node, total: Tally) -> Bool {
  node.degree == total.degree and node.neighbor == total.neighbor and node.value == total.value
}

// The last of those edges, or -1.
spec fn last_edge(edges: Edges, turns: [Int], cell: Int, count: Int) -> Int {
  decreases count

  if count <= 0 { return -1 }
  if remains_at(edges, turns, count - 1, cell) {
    count - 1
  } else {
    last_edge(edges, turns, cell, count - 1)
  }
}

proof fn tally_of_none(edges: Edges, turns: [Int], cell: Int, count: Int) {
  spec total = tally(edges, turns, cell, count)

  decreases count

  claim (total.degree == 0) == every id in 0..count { not remains_at(edges, turns, id, cell) }
  claim if total.degree == 0 { total.neighbor == 0 and total.value == 0 }

  if count > 0 { tally_of_none(edges, turns, cell, count - 1) }
}

proof fn tally_of_one(edges: Edges, turns: [Int], cell: Int, count: Int) {
  spec total = tally(edges, turns, cell, count)
  spec id = last_edge(edges, turns, cell, count)

  require total.degree == 1
  decreases count

  claim id < count
    and remains_at(edges, turns, id, cell)
    and total.neighbor == far_end(edges.layout, edges.meters[id], cell)
    and total.value == edges.collectors[id]
  claim every other in 0..count { other == id or not remains_at(edges, turns, other, cell) }

  if remains_at(edges, turns, count - 1, cell) {
    tally_of_none(edges, turns, cell, count - 1)
  } else {
    tally_of_one(edges, turns, cell, count - 1)
  }
}

proof fn tally_without(edges: Edges, turns: [Int], id: Int, turn: Int, cell: Int, count: Int) {
  spec before = tally(edges, turns, cell, count)
  spec after = tally(edges, turns.with_item_at(id, turn), cell, count)

  require 0 <= id < turns.size, turn >= 0
  decreases count

  claim if id < count and remains_at(edges, turns, id, cell) {
    after.degree == before.degree - 1
      and after.neighbor == before.neighbor ^ far_end(edges.layout, edges.meters[id], cell)
      and after.value == before.value ^ edges.collectors[id]
  } else {
    after == before
  }

  if count > 0 {
    tally_without(edges, turns, id, turn, cell, count - 1)
    last = count - 1
    if remains_at(edges, turns, id, cell) and remains_at(edges, turns, last, cell) {
      rest = tally(edges, turns, cell, last)
      xor_order_is_ignored(
        rest.neighbor,
        far_end(edges.layout, edges.meters[id], cell),
        far_end(edges.layout, edges.meters[last], cell),
      )
      xor_order_is_ignored(rest.value, edges.collectors[id], edges.collectors[last])
    }
  }
}

proof fn xor_order_is_ignored(a: u32, b: u32, c: u32) {
  claim (a ^ b) ^ c == (a ^ c) ^ b and (a ^ b) ^ b == a by bits
}

spec fn all_fit(nodes: [Node], width: Width) -> Bool {
  every node in nodes { fits(node.value, width) }
}

proof fn tally_fits(edges: Edges, turns: [Int], cell: Int, count: Int, width: Width) {
  require every collector in edges.collectors { fits(collector, width) }
  decreases count
  claim fits(tally(edges, turns, cell, count).value, width)

  if count > 0 {
    tally_fits(edges, turns, cell, count - 1, width)
    if remains_at(edges, turns, count - 1, cell) {
      xor_fits(tally(edges, turns, cell, count - 1).value, edges.collectors[count - 1], width)
    }
  }
}

// A cell that may yet become a leaf. Each does so once at most, so the queue can't overflow.
spec fn is_crowded(node: Node) -> Bool { node.degree > 1 }

spec fn are_waiting(nodes: [Node], leaves: [Cell], from: Int, to: Int) -> Bool {
  0 <= from
    and to <= leaves.size
    and every at in from..to { leaves[at] < nodes.size and nodes[leaves[at]].degree <= 1 }
}

// The leaf's node keeps this edge.
spec fn hangs_by(edges: Edges, nodes: [Node], leaf: Cell, id: Int) -> Bool {
  0 <= id < edges.meters.size
    and id < edges.collectors.size
    and leaf < nodes.size
    and joins(edges.layout, edges.meters[id], leaf, nodes[leaf].neighbor)
    and nodes[leaf].value == edges.collectors[id]
}

spec fn has_tallies(edges: Edges, turns: [Int], nodes: [Node]) -> Bool {
  every cell, node in nodes {
    total = tally(edges, turns, cell, edges.meters.size)
    if node.degree == 0 { total.degree == 0 } else { is_tally(node, total) }
  }
}

spec fn is_record(edges: Edges, record: Record, nodes: [Node], leaves: [Cell]) -> Bool {
  opaque

  peeled = record.order.size
  record.turns.size == edges.meters.size
    and edges.collectors.size == edges.meters.size
    and nodes.size == edges.layout.cell_count()
    and peeled <= leaves.size
    and record.turns.count(turn => turn < 0) == edges.meters.size - peeled
    and (every id, turn in record.turns {
      turn < 0 or (turn < peeled and record.order[turn] == id)
    })
    and has_tallies(edges, record.turns, nodes)
    and (every turn in 0..peeled {
      hangs_by(edges, nodes, leaves[turn], record.order[turn]) and nodes[leaves[turn]].degree == 0
    })
    and every later in 0..peeled {
      every turn in 0..later {
        not touches(edges.layout, edges.meters[record.order[later]], leaves[turn])
      }
    }
}

proof fn leaf_has_one_edge(
  edges: Edges,
  record: Record,
  nodes: [Node],
  leaves: [Cell],
  cell: Cell,
) {
  spec id = last_edge(edges, record.turns, cell, edges.meters.size)

  require is_record(edges, record, nodes, leaves), cell < nodes.size, nodes[cell].degree == 1

  claim remains_at(edges, record.turns, id, cell) and hangs_by(edges, nodes, cell, id)
  claim nodes[cell].neighbor < nodes.size
    and nodes[cell].neighbor != cell
    and nodes[nodes[cell].neighbor].degree > 0

  tally_of_one(edges, record.turns, cell, edges.meters.size)
  tally_of_none(edges, record.turns, nodes[cell].neighbor, edges.meters.size)
}

spec fn without_leaf(nodes: [Node], cell: Cell) -> [Node] {
  require cell < nodes.size,
    nodes[cell].neighbor < nodes.size,
    nodes[nodes[cell].neighbor].degree > 0

  leaf = nodes[cell]
  parent = nodes[leaf.neighbor]
  relieved = Node {
    degree: u32(parent.degree - 1),
    neighbor: parent.neighbor ^ cell,
    value: parent.value ^ leaf.value,
  }

  nodes.with_item_at(cell, Node { ..leaf, degree: 0 }).with_item_at(leaf.neighbor, relieved)
}

proof fn peeling_keeps_record(
  edges: Edges,
  record: Record,
  nodes: [Node],
  leaves: [Cell],
  new_nodes: [Node],
  new_leaves: [Cell],
  cell: Cell,
) {
  spec id = last_edge(edges, record.turns, cell, edges.meters.size)
  spec peeled = record.order.size

  require is_record(edges, record, nodes, leaves), cell < nodes.size, nodes[cell].degree == 1
  require 0 <= id < record.turns.size,
    nodes[cell].neighbor < nodes.size,
    nodes[nodes[cell].neighbor].degree > 0
  require new_nodes == without_leaf(nodes, cell)
  require new_leaves.size == leaves.size, peeled < leaves.size, new_leaves[peeled] == cell
  require every turn in 0..peeled { new_leaves[turn] == leaves[turn] }

  claim is_record(edges, record.with_peeled(id), new_nodes, new_leaves)

  after = record.with_peeled(id)
  leaf_has_one_edge(edges, record, nodes, leaves, cell)
  prove every other, node in new_nodes {
    total = tally(edges, after.turns, other, edges.meters.size)
    if node.degree == 0 { total.degree == 0 } else { is_tally(node, total) }
  } by {
    tally_without(edges, record.turns, id, peeled, other, edges.meters.size)
  }
}

// No leaf is listed twice, and none hangs from itself or from an earlier one.
spec fn hang_in_order(nodes: [Node], leaves: [Cell]) -> Bool {
  (every leaf in leaves {
    leaf < nodes.size and nodes[leaf].neighbor < nodes.size and nodes[leaf].neighbor != leaf
  })
    and every later in 0..leaves.size {
      every turn in 0..later {
        leaves[turn] != leaves[later] and leaves[turn] != nodes[leaves[later]].neighbor
      }
    }
}

spec fn is_fully_peeled(edges: Edges, nodes: [Node], leaves: [Cell]) -> Bool {
  are_distinct(edges.meters)
    and is_acyclic(edges.layout, edges.meters)
    and hang_in_order(nodes, leaves)
    and every id in 0..edges.meters.size {
      any leaf in leaves { hangs_by(edges, nodes, leaf, id) }
    }
}

proof fn full_record_is_fully_peeled(edges: Edges, record: Record, nodes: [Node], leaves: [Cell]) {
  spec count = edges.meters.size

  require is_record(edges, record, nodes, leaves), record.order.size == count

  claim count <= leaves.size and is_fully_peeled(edges, nodes, leaves[..count])

  in_order = record.order.map(id => edges.meters.get(id) else 0)

  // No edge remains, so each one has a place in the order.
  prove every id, turn in record.turns { 0 <= turn < count and in_order[turn] == edges.meters[id] }
  graph.peeled_graph_is_acyclic(edges.layout, in_order, leaves[..count])
  graph.subgraph_is_acyclic(edges.layout, in_order, edges.meters)
}

// Every leaf is in the queue, and `places` says where.
spec fn are_queued(nodes: [Node], leaves: [Cell], places: [Int], from: Int, to: Int) -> Bool {
  0 <= from and to <= leaves.size and nodes.size <= places.size and every cell, node in nodes {
    node.degree != 1 or (from <= places[cell] < to and leaves[places[cell]] == cell)
  }
}

// Peeling stops when there's no leaf, and without a cycle that's only when every edge is off.
proof fn no_leaf_means_no_edge(edges: Edges, record: Record, nodes: [Node], leaves: [Cell]) {
  require is_record(edges, record, nodes, leaves), every node in nodes { node.degree != 1 }
  claim if are_distinct(edges.meters) and is_acyclic(edges.layout, edges.meters) {
    record.order.size == edges.meters.size
  }

  if are_distinct(edges.meters) and is_acyclic(edges.layout, edges.meters) {
    if record.turns.find_where(turn => turn < 0) is some(id) {
      prove every cut: Cut {
        if only_crosses(edges.layout, edges.meters, edges.meters[id], cut) { false }
      } by {
        cut_has_leaf(edges, record.turns, id, cut)
      }
    }
  }
}

// Of the edges that remain, only this one crosses the cut.
spec fn leads_into(edges: Edges, turns: [Int], id: Int, cut: Cut) -> Bool {
  turns.size == edges.meters.size
    and 0 <= id < turns.size
    and turns[id] < 0
    and every other, meter in edges.meters {
      turns[other] >= 0 or crosses(edges.layout, meter, cut) == (other == id)
    }
}

// If the edge's end isn't a leaf, another edge leads on from there into a smaller cut.
proof fn cut_has_leaf(edges: Edges, turns: [Int], id: Int, cut: Cut) {
  spec layout = edges.layout
  spec count = edges.meters.size

  require are_distinct(edges.meters), is_acyclic(layout, edges.meters)
  require edges.collectors.size == count, leads_into(edges, turns, id, cut)
  decreases cut.cells.size

  claim any cell in 0..layout.cell_count() { tally(edges, turns, cell, count).degree == 1 }

  first = layout.end(edges.meters[id], 0)
  end = if cut.cells.has(first) { first } else { layout.end(edges.meters[id], 1) }
  if tally(edges, turns, end, count).degree != 1 {
    next = other_edge(edges, turns, end, count, id)
    other_edge_remains(edges, turns, end, count, id)
    prove every beyond: Cut {
      if only_crosses(layout, edges.meters, edges.meters[next], beyond) {
        any cell in 0..layout.cell_count() { tally(edges, turns, cell, count).degree == 1 }
      }
    } by {
      cut_has_leaf(edges, turns, next, narrowed(cut, beyond, end))
    }
  }
}

// The cut's cells that the second cut parts from this one.
spec fn narrowed(cut: Cut, second: Cut, cell: Cell) -> Cut {
  opaque

  claim every other: Cell {
    result.cells.has(other)
      == (cut.cells.has(other) and second.cells.has(other) != second.cells.has(cell))
  }

  claim if cut.cells.has(cell) { result.cells.size < cut.cells.size }

  Cut { cells: cut.cells.filter(other => second.cells.has(other) != second.cells.has(cell)) }
}

// The last of a cell's remaining edges apart from this one, or -1.
spec fn other_edge(edges: Edges, turns: [Int], cell: Int, count: Int, id: Int) -> Int {
  require 0 <= id < turns.size

  last_edge(edges, turns.with_item_at(id, 0), cell, count)
}

proof fn other_edge_remains(edges: Edges, turns: [Int], cell: Int, count: Int, id: Int) {
  spec other = other_edge(edges, turns, cell, count, id)

  require id < count,
    remains_at(edges, turns, id, cell),
    tally(edges, turns, cell, count).degree != 1

  claim other != id and remains_at(edges, turns, other, cell)

  tally_without(edges, turns, id, 0, cell, count)
  last_edge_remains(edges, turns.with_item_at(id, 0), cell, count)
}

proof fn last_edge_remains(edges: Edges, turns: [Int], cell: Int, count: Int) {
  require tally(edges, turns, cell, count).degree > 0
  decreases count
  claim remains_at(edges, turns, last_edge(edges, turns, cell, count), cell)

  if not remains_at(edges, turns, count - 1, cell) {
    last_edge_remains(edges, turns, cell, count - 1)
  }
}
