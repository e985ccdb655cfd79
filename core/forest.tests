import ./plain

// Returns the meters from 0 to 39, apart from those that would close a cycle.
fn meters_without_cycle(layout: Layout) -> List<Meter> {
  var meters = List<Meter>()
  for n in 0..40 {
    if not plain.has_cycle(layout, meters + [u64(n)]) { meters.push(u64(n)) }
  }

  meters
}

// Compares the forest with the plain version, for both registered meters and new ones.
fn expect_to_hold(forest: Forest, meters: [Meter]) {
  var walks = Walks.new()
  expect forest.size() == meters.size
  for n in 0..50 {
    meter = u64(n)
    own = forest.find(meter)
    expect own.map(id => forest.collectors[id]) == meters.find(meter).map(_ => u32(n + 100))

    labels = plain.groups(forest.layout, meters.filter(other => other != meter))
    (first, second) = forest.layout.cells_of(meter)
    all_cells = List.filled_by(labels.size, cell => u32(cell))
    trees = [first, second].map(end => all_cells.filter(cell => labels[cell] == labels[end]))
    smaller = if trees[1].size < trees[0].size { trees[1] } else { trees[0] }
    found = forest.smaller_group(meter, own, edit walks)
    if labels[first] == labels[second] {
      expect found is none
    } else {
      expect found?.sorted() == smaller
    }
  }
}

test "meters, groups and cycles agree with a plain version" (first_seed: u64, second_seed: u64) {
  layout = Layout { array_size: 24, first_seed, second_seed }
  meters = meters_without_cycle(layout)
  expect_to_hold(Forest.new(layout, meters, meters.map(meter => u32(meter + 100))), meters)
}

test "inserting and relinking give the same graph" (first_seed: u64, second_seed: u64) {
  layout = Layout { array_size: 24, first_seed, second_seed }
  meters = meters_without_cycle(layout)
  start = if each(true, false) { layout } else { Layout { ..layout, array_size: 3 } }
  var forest = Forest.new(start, [], [])
  for meter in meters { forest.insert(meter, u32(meter + 100)) }
  if start != layout { forest.relink(layout) }
  expect_to_hold(forest, meters)
}

test "removing meters leaves the rest of the graph" (first_seed: u64, removals: List<u8>) {
  layout = Layout { array_size: 24, first_seed, second_seed: 1 }
  var meters = meters_without_cycle(layout)
  var forest = Forest.new(layout, meters, meters.map(meter => u32(meter + 100)))
  for removal in removals {
    meter = u64(removal % 40)
    if forest.find(meter) is some(id) { forest.remove(id) }
    meters.retain(other => other != meter)
  }

  expect_to_hold(forest, meters)
}

// The arrays are crowded, so that the lists are long.
test "a forest's link order gives the same lists" (first_seed: u64, toggles: List<u8>) {
  layout = Layout { array_size: each(1, 5), first_seed, second_seed: 1 }
  var forest = Forest.new(layout, List.filled_by(30, n => u64(n)), List.filled(30, u32(0)))
  for toggle in toggles {
    meter = u64(toggle % 40)
    if forest.find(meter) is some(id) { forest.remove(id) } else { forest.insert(meter, 1) }
  }

  remade = Forest.linked_in(forest.link_order(), layout, forest.meters(), forest.collectors)
    else panic("the order has each edge once")
  expect remade.first_edges == forest.first_edges and remade.edges == forest.edges
}

test "a link order has to have each edge once" {
  layout = Layout { array_size: 4, first_seed: 1, second_seed: 2 }
  orders: List<List<EdgeId>> = [[], [0], [1, 1], [0, 2], [0, no_edge], [0, 1, 0]]
  for order in orders {
    expect Forest.linked_in(order, layout, [5, 6], [1, 2]) is none
  }

  expect Forest.linked_in([1, 0], layout, [5, 6], [1, 2]) is not none
}
