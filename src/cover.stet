// Checks that some rectangles cover a shape exactly, in O(n log n) time.
//
// The claims speak of the grid's unit squares, each known by its low corner.
import ./geometry { Block, Edge, Point, Rectangle }
import ./overlap
import ./region { crossed, is_inside }
import ./shape { Shape }

// Each square of the shape is in one rectangle, and every other square is in none.
pub spec fn covers_exactly(rectangles: [Rectangle], shape: Shape) -> Bool {
  every square: Point {
    layers(rectangles, square) == if is_inside(shape, square.x, square.y) { 1 } else { 0 }
  }
}

pub spec fn layers(rectangles: [Rectangle], square: Point) -> Int {
  rectangles.count(rectangle => covers(rectangle, square))
}

pub spec fn covers(rectangle: Rectangle, square: Point) -> Bool {
  rectangle.low.x <= square.x < rectangle.high.x and rectangle.low.y <= square.y < rectangle.high.y
}

// Rectangles that don't overlap cover the shape if their corners and the shape's cancel in pairs.
// That's because a square is in a figure just when an odd number of its corners lie to the square's
// lower left.
pub fn is_exact_cover(rectangles: [Rectangle], shape: Shape) -> Bool {
  claim if result { covers_exactly(rectangles, shape) }

  are_apart(rectangles)
    and cancel_in_pairs(rectangle_corners(rectangles) + edge_corners(shape.edges()))
}

fn are_apart(rectangles: [Rectangle]) -> Bool {
  claim if result {
    every square: Point { layers(rectangles, square) <= 1 }
  }

  overlap.shared_point(rectangles.map(rectangle => squares_of(rectangle))) is none
}

fn squares_of(rectangle: Rectangle) -> Block {
  Block { low: rectangle.low, high: Point { x: rectangle.high.x - 1, y: rectangle.high.y - 1 } }
}

spec fn lower_left(corners: [Point], square: Point) -> Int {
  corners.count(corner => corner.x <= square.x and corner.y <= square.y)
}

fn rectangle_corners(rectangles: [Rectangle]) -> List<Point> {
  claim every square: Point {
    lower_left(result, square) % 2 == layers(rectangles, square) % 2
  }

  var corners = List<Point>()
  for at, rectangle in rectangles {
    invariant every square: Point {
      lower_left(corners, square) % 2 == layers(rectangles[..at], square) % 2
    }

    (low, high) = (rectangle.low, rectangle.high)
    corners.extend([low, Point { x: high.x, y: low.y }, high, Point { x: low.x, y: high.y }])
  }

  corners
}

// A point partway along a side comes up twice, and so cancels itself.
fn edge_corners(edges: [Edge]) -> List<Point> {
  claim every square: Point {
    lower_left(result, square) % 2 == crossed(edges, square.x, square.y) % 2
  }

  var corners = List<Point>()
  for at, edge in edges {
    invariant every square: Point {
      lower_left(corners, square) % 2 == crossed(edges[..at], square.x, square.y) % 2
    }

    if edge.from.x == edge.to.x { corners.extend([edge.from, edge.to]) }
  }

  corners
}

fn cancel_in_pairs(corners: [Point]) -> Bool {
  claim if result {
    every square: Point { lower_left(corners, square) % 2 == 0 }
  }

  if corners.size % 2 == 1 { return false }
  in_order = corners.sorted_by(corner => corner.by_y_then_x())
  for pair in 0..in_order.size / 2 {
    invariant every square: Point { lower_left(in_order[..2 * pair], square) % 2 == 0 }

    if in_order[2 * pair] != in_order[2 * pair + 1] { return false }
  }

  true
}
