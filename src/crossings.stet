// Which cuts of one direction, the targets, each cut of the other direction meets. Those are the
// sources. Both are known by their indexes.
//
// Every source may meet every target, so the pairs are never listed. A segment tree files each
// target in O(log n) slots, and the targets that a source meets are then O(log n) runs of slots.
import ./geometry { Cut }

pub type Crossings {
  target_count: Size,
  slots: List<Size>,      // Each holds a target.
  runs: List<List<Run>>,  // These are for each source.
}

data Run { from: Size, to: Size }

// The vertical cuts are the sources.
pub fn Crossings.from_verticals(verticals: [Cut], horizontals: [Cut]) -> Crossings {
  require every i in 1..horizontals.size { horizontals[i - 1].low.y <= horizontals[i].low.y }

  var columns = verticals.map(cut => cut.low.x).sorted()
  columns.dedup()
  nodes = file_by_columns(horizontals, columns)
  var slots = List<Size>(), first_slots = List<Size>()
  for node in nodes {
    first_slots.push(slots.size)
    slots.extend(node)
  }

  runs = verticals.map(cut => {
    var found = List<Run>(), node = columns.size + columns.partition_point(x => x < cut.low.x)
    while node > 0 {
      from = nodes[node].partition_point(index => horizontals[index].low.y < cut.low.y)
      to = nodes[node].partition_point(index => horizontals[index].low.y <= cut.high.y)
      if from < to {
        found.push(Run { from: first_slots[node] + from, to: first_slots[node] + to })
      }

      node /= 2
    }

    found
  })

  Crossings { target_count: horizontals.size, slots, runs }
}

// The horizontal cuts are the sources. The vertical ones have to be in order of x.
pub fn Crossings.from_horizontals(horizontals: [Cut], verticals: [Cut]) -> Crossings {
  Crossings.from_verticals(
    horizontals.map(cut => cut.transposed()),
    verticals.map(cut => cut.transposed()),
  )
}

// Builds the tree. Column i is the leaf `columns.size + i`, and the parent of node n is n / 2. A
// cut spans a column if it's in that leaf or a node above it. Each node keeps the order of the
// cuts.
fn file_by_columns(horizontals: [Cut], columns: [Int]) -> List<List<Size>> {
  var nodes = List.filled(2 * columns.size, List<Size>())
  for index, cut in horizontals {
    var from = columns.size + columns.partition_point(x => x < cut.low.x)
    var to = columns.size + columns.partition_point(x => x <= cut.high.x)
    while from < to {
      if from % 2 == 1 { nodes[from].push(index) }
      if to % 2 == 1 { nodes[to - 1].push(index) }
      (from, to) = ((from + 1) / 2, to / 2)
    }
  }

  nodes
}

// A supply of the targets, which hands each one out just once.
pub type Pool {
  crossings: read Crossings,
  is_drawn: List<Bool>,
  skip_to: List<Size>,  // A slot points to itself until it's emptied, and then to a later one.
}

pub fn Pool.of(crossings: Crossings) -> Pool {
  Pool {
    crossings,
    is_drawn: List.filled(crossings.target_count, false),
    skip_to: List.filled_by(crossings.slots.size + 1, slot => Size(slot)),
  }
}

// Takes out a target that meets the source, if there's one left.
pub fn Pool.draw(edit self, source: Size) -> Size? {
  for run in @crossings.runs[source] {
    var slot = first_full(edit @skip_to, run.from)
    while slot < run.to {
      @skip_to[slot] = slot + 1
      target = @crossings.slots[slot]
      if not replace(edit @is_drawn[target], true) { return target }
      slot = first_full(edit @skip_to, slot)
    }
  }

  none
}

// Finds the first slot from `start` on that isn't empty, and shortens the way there for next time.
fn first_full(edit skip_to: [Size], start: Size) -> Size {
  var slot = start
  while skip_to[slot] != slot {
    skip_to[slot] = skip_to[skip_to[slot]]
    slot = skip_to[slot]
  }

  slot
}

// A rank for each target, which can only go up.
pub type Ranking {
  crossings: read Crossings,
  pub readonly ranks: List<Int>,
  // Slot i is the leaf `slots.size + i`, and every other node n has the lower of 2n and 2n + 1. A
  // leaf only catches up with its target's rank when a search comes upon it.
  tree: List<Ranked>,
}

data Ranked { rank: Int, slot: Size }

fn lower(a: Ranked, b: Ranked) -> Ranked {
  if b.rank < a.rank { b } else { a }
}

pub fn Ranking.of(crossings: Crossings, take ranks: List<Int>) -> Ranking {
  require ranks.size == crossings.target_count

  var tree = List.filled(crossings.slots.size, Ranked { rank: 0, slot: 0 })
  for slot, target in crossings.slots { tree.push(Ranked { rank: ranks[target], slot }) }
  for node in reverse 1..crossings.slots.size {
    tree[node] = lower(tree[2 * node], tree[2 * node + 1])
  }

  Ranking { crossings, ranks, tree }
}

pub fn Ranking.raise(edit self, target: Size) { @ranks[target] += 1 }

// Returns a target of the lowest rank that meets the source, or none if none is below `limit`.
pub fn Ranking.lowest(edit self, source: Size, limit: Int) -> Size? {
  loop {
    var best = Ranked { rank: limit, slot: 0 }
    for run in @crossings.runs[source] { best = lower(best, @lowest_in(run)) }
    if best.rank == limit { return none }
    target = @crossings.slots[best.slot]
    if best.rank == @ranks[target] { return target }
    @catch_up(best.slot)
  }
}

fn Ranking.lowest_in(self, run: Run) -> Ranked {
  var from = @crossings.slots.size + run.from, to = @crossings.slots.size + run.to
  var best = @tree[from]
  while from < to {
    if from % 2 == 1 { best = lower(best, @tree[from]) }
    if to % 2 == 1 { best = lower(best, @tree[to - 1]) }
    (from, to) = ((from + 1) / 2, to / 2)
  }

  best
}

fn Ranking.catch_up(edit self, slot: Size) {
  var node = @crossings.slots.size + slot
  @tree[node].rank = @ranks[@crossings.slots[slot]]
  while node > 1 and @tree[node / 2].slot == slot {
    node /= 2
    @tree[node] = lower(@tree[2 * node], @tree[2 * node + 1])
  }
}
