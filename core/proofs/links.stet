// What it means for the cells' linked lists to be right.
//
// An edge is always linked at the front of a list, so each list runs from the newest edge to the
// oldest. The proof stamps each edge as it's linked, and says that every link leads to the next
// oldest edge of its cell. So no list can loop, or miss an edge.

part of forest

// An edge that isn't linked has the stamp 0.
spec data Stamps { of_edges: List<Int>, next: Int }

spec fn unlinked(count: Int) -> Stamps {
  opaque

  require count >= 0
  claim result.of_edges.size == count and result.next == 1
  claim every stamp in result.of_edges { stamp == 0 }

  Stamps { of_edges: range_list(0, count).map(_ => 0), next: 1 }
}

spec fn meters_of(edges: [Edge]) -> [Meter] {
  opaque

  claim result.size == edges.size
  claim every id in 0..edges.size { result[id] == edges[id].meter }

  edges.map(edge => edge.meter)
}

// The edge is linked at this cell, with a stamp under the limit.
spec fn is_older(
  layout: Layout,
  meters: [Meter],
  stamps: [Int],
  id: Int,
  cell: Int,
  side: Int,
  limit: Int,
) -> Bool {
  0 <= id < meters.size
    and id < stamps.size
    and 0 < stamps[id] < limit
    and layout.end(meters[id], side) == cell
}

// The link leads to the newest such edge, or to no edge if there's none.
spec fn is_newest(
  layout: Layout,
  meters: [Meter],
  stamps: [Int],
  link: EdgeId,
  cell: Int,
  side: Int,
  limit: Int,
) -> Bool {
  (link == no_edge or is_older(layout, meters, stamps, link, cell, side, limit))
    and every id in 0..meters.size {
      if is_older(layout, meters, stamps, id, cell, side, limit) {
        link != no_edge and stamps[id] <= stamps[link]
      }
    }
}

spec fn Forest.leads_to(self, link: EdgeId, cell: Int, side: Int, limit: Int) -> Bool {
  is_newest(@layout, @meter_list(), @stamps.of_edges, link, cell, side, limit)
}

spec fn Forest.side_is_linked(self, side: Int, stamps: [Int]) -> Bool {
  require 0 <= side <= 1

  meters = @meter_list()
  stamps.size == @edges.size
    and (every cell, link in @first_edges {
      if (cell < @layout.array_size) == (side == 0) {
        is_newest(@layout, meters, stamps, link, cell, side, @stamps.next)
      }
    })
    and every id, edge in @edges {
      if stamps[id] > 0 {
        is_newest(
          @layout,
          meters,
          stamps,
          edge.next[side],
          @layout.end(meters[id], side),
          side,
          stamps[id],
        )
      }
    }
}

spec fn Stamps.are_unique(self) -> Bool {
  @next > 0 and (every stamp in @of_edges { 0 <= stamp < @next }) and every j in 0..@of_edges.size {
    every i in 0..j { @of_edges[i] == 0 or @of_edges[i] != @of_edges[j] }
  }
}

spec fn Forest.is_linked(self) -> Bool {
  @first_edges.size == @layout.cell_count()
    and @edges.size < no_edge
    and @stamps.are_unique()
    and @side_is_linked(0, @stamps.of_edges)
    and @side_is_linked(1, @stamps.of_edges)
}

spec fn Forest.has_meters_of(self, other: Forest) -> Bool {
  @layout == other.layout
    and @meter_list() == other.meter_list()
    and @collectors == other.collectors
}

// The marked edges are just those in the list, which has none of them twice.
spec fn marks_each_once(marks: [Bool], ids: [EdgeId]) -> Bool {
  marks.count(is_marked => is_marked) == ids.size
    and (every id in ids { id < marks.size and marks[id] })
    and (every id, is_marked in marks {
      not is_marked or any other in ids { other == id }
    })
    and every j in 0..ids.size {
      every i in 0..j { ids[i] != ids[j] }
    }
}

// Each edge that link_order has yet to list waits for an older one, so none waits for itself.
spec fn Forest.are_waiting(self, waiting: [EdgeId], is_listed: [Bool]) -> Bool {
  stamps = @stamps.of_edges
  (every id in waiting {
    id < stamps.size and id < is_listed.size and not is_listed[id]
  })
    and every j in 0..waiting.size {
      every i in 0..j { stamps[waiting[j]] < stamps[waiting[i]] }
    }
}

spec fn Forest.last_stamp(self, waiting: [EdgeId]) -> Int {
  id = waiting.last() else return 0
  @stamps.of_edges.get(id) else 0
}
