// Which horizontal cuts each vertical cut meets. Cuts are known by their indexes.
//
// Every vertical cut may meet every horizontal one, so the pairs are never listed. A segment tree
// over the columns files each horizontal cut in O(log n) slots, and the cuts that a vertical one
// meets are then O(log n) runs of slots.
import ./geometry { Cut }

pub type Crossings {
  pub readonly vertical_count: Size,
  pub readonly horizontal_count: Size,
  slots: List<Size>,      // Each holds a horizontal cut.
  runs: List<List<Run>>,  // These are for each vertical cut.
}

data Run { from: Size, to: Size }

pub fn Crossings.of(verticals: [Cut], horizontals: [Cut]) -> Crossings {
  require every i in 1..horizontals.size { horizontals[i - 1].low.y <= horizontals[i].low.y }

  var columns = verticals.map(cut => cut.low.x).sorted()
  columns.dedup()
  nodes = file_by_columns(horizontals, columns)
  var slots = List<Size>(), first_slots = List<Size>()
  for node in nodes {
    first_slots.push(slots.size)
    slots.extend(node)
  }

  runs = verticals.map(cut => {
    var found = List<Run>(), node = columns.size + columns.partition_point(x => x < cut.low.x)
    while node > 0 {
      from = nodes[node].partition_point(index => horizontals[index].low.y < cut.low.y)
      to = nodes[node].partition_point(index => horizontals[index].low.y <= cut.high.y)
      if from < to {
        found.push(Run { from: first_slots[node] + from, to: first_slots[node] + to })
      }

      node /= 2
    }

    found
  })

  Crossings { vertical_count: verticals.size, horizontal_count: horizontals.size, slots, runs }
}

// Builds the tree. Column i is the leaf `columns.size + i`, and the parent of node n is n / 2. A
// cut spans a column if it's in that leaf or a node above it. Each node keeps the order of the
// cuts.
fn file_by_columns(horizontals: [Cut], columns: [Int]) -> List<List<Size>> {
  var nodes = List.filled(2 * columns.size, List<Size>())
  for index, cut in horizontals {
    var from = columns.size + columns.partition_point(x => x < cut.low.x)
    var to = columns.size + columns.partition_point(x => x <= cut.high.x)
    while from < to {
      if from % 2 == 1 { nodes[from].push(index) }
      if to % 2 == 1 { nodes[to - 1].push(index) }
      (from, to) = ((from + 1) / 2, to / 2)
    }
  }

  nodes
}

// A supply of the horizontal cuts, which hands each one out just once.
pub type Pool {
  crossings: read Crossings,
  pub readonly is_drawn: List<Bool>,
  skip_to: List<Size>,  // A slot points to itself until it's emptied, and then to a later one.
}

pub fn Pool.of(crossings: Crossings) -> Pool {
  Pool {
    crossings,
    is_drawn: List.filled(crossings.horizontal_count, false),
    skip_to: List.filled_by(crossings.slots.size + 1, slot => Size(slot)),
  }
}

// Takes out a horizontal cut that meets this vertical one, if there's one left.
pub fn Pool.draw(edit self, vertical: Size) -> Size? {
  for run in @crossings.runs[vertical] {
    var slot = first_full(edit @skip_to, run.from)
    while slot < run.to {
      @skip_to[slot] = slot + 1
      horizontal = @crossings.slots[slot]
      if not replace(edit @is_drawn[horizontal], true) { return horizontal }
      slot = first_full(edit @skip_to, slot)
    }
  }

  none
}

// Finds the first slot from `start` on that isn't empty, and shortens the way there for next time.
fn first_full(edit skip_to: [Size], start: Size) -> Size {
  var slot = start
  while skip_to[slot] != slot {
    skip_to[slot] = skip_to[skip_to[slot]]
    slot = skip_to[slot]
  }

  slot
}
