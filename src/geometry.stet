// Points and edges on the grid of whole numbers.
//
// The code speaks as if x grew to the right and y upward, so "low", "below" and "floor" all mean
// the side with the smaller y. In a map, y is the row's number and grows down the file. Nothing is
// flipped for that, so there a rectangle's low corner is the top left one.

pub data Point { x: Int, y: Int }

pub Point is Shown {
  fn text(self) -> Text { "{@x},{@y}" }
}

// The key that puts points in order, wherever they're sorted or compared.
pub fn Point.by_y_then_x(self) -> (Int, Int) { (@y, @x) }

// What the claims mean by that order.
pub spec fn is_before(a: Point, b: Point) -> Bool { a.y < b.y or (a.y == b.y and a.x < b.x) }

// A unit square, known by its low corner. Only claims use it, and its numbers have no limit.
pub spec data Square { x: Int, y: Int }

// A horizontal or vertical step of an outline. `line` is where the outline begins in the input.
pub data Edge { from: Point, to: Point, line: Int } where (from.x == to.x) != (from.y == to.y)

// All the grid points from `low` to `high`, both included. It may be just a line or a point.
pub data Block { low: Point, high: Point } where low.x <= high.x, low.y <= high.y

pub fn Block.has(self, point: Point) -> Bool {
  @low.x <= point.x <= @high.x and @low.y <= point.y <= @high.y
}

// The smallest block that has both points.
pub fn Block.spanning(a: Point, b: Point) -> Block {
  Block {
    low: Point { x: min(a.x, b.x), y: min(a.y, b.y) },
    high: Point { x: max(a.x, b.x), y: max(a.y, b.y) },
  }
}

// Transposing swaps x and y, so that code for horizontal things can serve for vertical ones.
pub fn Point.transposed(self) -> Point { Point { x: @y, y: @x } }

pub fn Edge.transposed(self) -> Edge {
  Edge { from: @from.transposed(), to: @to.transposed(), line: @line }
}

pub fn Block.transposed(self) -> Block {
  Block { low: @low.transposed(), high: @high.transposed() }
}

// A horizontal or vertical cut between two inward corners, as the grid points that it runs through.
pub type Cut = Block

pub Block is Shown {
  fn text(self) -> Text { "{@low} {@high}" }
}

pub fn Block.meets(self, other: Block) -> Bool {
  // Blocks meet just when they share a point, and then this is one.
  spec common = Point { x: max(@low.x, other.low.x), y: max(@low.y, other.low.y) }
  claim result == (@has(common) and other.has(common))
  claim every point: Point {
    if @has(point) and other.has(point) { result }
  }

  @low.x <= other.high.x
    and other.low.x <= @high.x
    and @low.y <= other.high.y
    and other.low.y <= @high.y
}

pub data Rectangle { low: Point, high: Point } where low.x < high.x, low.y < high.y

pub fn Rectangle.transposed(self) -> Rectangle {
  Rectangle { low: @low.transposed(), high: @high.transposed() }
}

pub type Direction = horizontal | vertical
