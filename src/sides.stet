// Finds a shape's horizontal sides, each as long as it can be. So a side runs on through a pinch,
// which is a point where two squares of the shape meet at just their corners.
import ./geometry { Block, Point, Square, is_before }
import ./region { crossed_below, is_inside }
import ./shape { Shape }

pub data Side { left: Point, right: Point } where left.y == right.y, left.x < right.x

// The sides are in order of y and then x, and a square is inside if it's above an odd number.
pub spec fn lists_sides(sides: [Side], shape: Shape) -> Bool {
  are_in_order(sides) and every square: Square {
    is_inside(shape, square.x, square.y) == (below(sides, square.x, square.y) % 2 == 1)
  }
}

pub spec fn are_in_order(sides: [Side]) -> Bool {
  every j in 0..sides.size {
    every i in 0..j { is_before(sides[i].right, sides[j].left) }
  }
}

pub spec fn below(sides: [Side], x: Int, y: Int) -> Int {
  sides.count(side => side.left.y <= y and side.left.x <= x < side.right.x)
}

pub fn horizontal_sides(shape: Shape) -> List<Side> {
  claim lists_sides(result, shape)

  parts = horizontal_edges(shape).sorted_by(part => part.left.by_y_then_x())
  var sides = List<Side>()
  for at, part in parts {
    invariant every square: Square {
      below(sides, square.x, square.y) == below(parts[..at], square.x, square.y)
    }

    if edit sides.last() is some(side) and side.right == part.left {
      side.right = part.right
    } else {
      if sides.last() is some(side) and side.right.by_y_then_x() > part.left.by_y_then_x() {
        panic("a shape's edges never overlap")
      }

      sides.push(part)
    }
  }

  sides
}

fn horizontal_edges(shape: Shape) -> List<Side> {
  claim every square: Square {
    is_inside(shape, square.x, square.y) == (below(result, square.x, square.y) % 2 == 1)
  } by {
    region.inside_from_below(shape, square.x, square.y)
  }

  edges = shape.edges()
  var parts = List<Side>()
  for at, edge in edges {
    invariant every square: Square {
      below(parts, square.x, square.y) == crossed_below(edges[..at], square.x, square.y)
    }

    span = Block.spanning(edge.from, edge.to)
    if edge.from.y == edge.to.y { parts.push(Side { left: span.low, right: span.high }) }
  }

  parts
}
