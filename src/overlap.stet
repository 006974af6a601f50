// Finds a point that two blocks share, in O(n log n) time.
import sorted
import ./geometry { Block, Point }

// Returns a point that's in more than one of the blocks, or none if there's no such point.
pub fn shared_point(blocks: [Block]) -> Point? {
  claim if result is some(point) { blocks.count(block => block.has(point)) >= 2 }
  claim if result is none {
    every point: Point { blocks.count(block => block.has(point)) <= 1 }
  }

  rising = blocks.sorted_by(block => block.low.y)
  var skyline = Skyline { by_left: sorted.SortedMap.new() }
  for at, block in rising {
    invariant every point: Point { rising[..at].count(done => done.has(point)) <= 1 }
    invariant every kept: Block {
      if skyline.has(kept) { rising[..at].has(kept) }
    }

    invariant every i in 0..at {
      skyline.has(rising[i]) or rising[i].high.y < rising[at - 1].low.y
    }

    if skyline.add(block) is some(other) {
      point = Point { x: max(block.low.x, other.low.x), y: block.low.y }
      prove rising[..at].count(done => done.has(point)) >= 1
      return point
    }

    // Every earlier block lies wholly below this one, or off to one side.
    prove every i in 0..at {
      rising[i].high.y < block.low.y or not shares_a_column(rising[i], block)
    }
  }

  none
}

spec fn shares_a_column(a: Block, b: Block) -> Bool { a.low.x <= b.high.x and b.low.x <= a.high.x }

// The blocks that a sweep from the bottom up may still run into, side by side.
type Skyline { by_left: sorted.SortedMap<Int, Block> }
  claim @by_left.is_valid()
  claim every left: Int {
    if @by_left.value_of(left) is some(block) { block.low.x == left }
  }
  claim every a: Block, b: Block {
    if @has(a) and @has(b) and shares_a_column(a, b) { a == b }
  }

spec fn Skyline.has(self, block: Block) -> Bool { @by_left.value_of(block.low.x) == block }

// Adds the block in place of those that lie below it. If one in its columns reaches up to its
// bottom row, that one is returned instead.
fn Skyline.add(edit self, block: Block) -> Block? {
  claim if result is some(other) {
    (old self).has(other) and shares_a_column(other, block) and other.high.y >= block.low.y
  }

  claim if result is none { @has(block) }
  claim every other: Block {
    if @has(other) { other == block or (old self).has(other) }
  }

  claim every other: Block {
    if result is none and (old self).has(other) {
      other.high.y < block.low.y or (@has(other) and not shares_a_column(other, block))
    }
  }

  while @last_up_to(block.high.x) is some(other) and other.high.x >= block.low.x {
    invariant every kept: Block {
      if @has(kept) { (old self).has(kept) }
    }

    invariant every kept: Block {
      if (old self).has(kept) { @has(kept) or kept.high.y < block.low.y }
    }

    if other.high.y >= block.low.y { return other }
    _ = @by_left.remove(other.low.x)
  }

  prove every kept: Block {
    if @has(kept) { not shares_a_column(kept, block) }
  }

  _ = @by_left.put(block.low.x, block)
  none
}

// Returns the rightmost block that begins at or before column x.
fn Skyline.last_up_to(self, x: Int) -> Block? {
  claim if result is some(last) { @has(last) and last.low.x <= x }
  claim every other: Block {
    if @has(other) and other.low.x <= x { result is some(last) and other.low.x <= last.low.x }
  }

  @by_left.iter().at_most(x).descending().first()?.value
}
