// Slow and obvious versions of the graph algorithms, for tests to compare with.

import ./cells { Cell, Layout, Meter }

// Labels each cell with the lowest cell that it's connected to.
pub fn groups(layout: Layout, meters: [Meter]) -> List<Cell> {
  var labels = List.filled_by(layout.cell_count(), cell => u32(cell))
  for meter in meters {
    (first, second) = layout.cells_of(meter)
    low = min(labels[first], labels[second])
    high = max(labels[first], labels[second])
    for edit label in labels {
      if label == high { label = low }
    }
  }

  labels
}

// In a graph with no cycle, every edge joins two groups into one.
pub fn has_cycle(layout: Layout, meters: [Meter]) -> Bool {
  Set.of(groups(layout, meters)).size != layout.cell_count() - meters.size
}
