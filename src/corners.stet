// Picks out the corners that the count of rectangles rests on, from a shape's ledges.
import ./geometry { Point }
import ./minimum { is_anchor }
import ./region { is_inside, is_inward, lists_inward_corners }
import ./shape { Shape }
import ./sides { is_before }
import ./survey { Ledge, is_ledge, ledge_at, ledge_is_there, lists_ledges }

pub fn inward_corners(ledges: [Ledge], shape: ProofOnly<Shape>) -> List<Point> {
  proved require lists_ledges(ledges, shape)
  claim lists_inward_corners(result, shape)

  var corners = List<Point>()
  for at, ledge in ledges {
    invariant are_behind(corners, ledges, at)
    invariant every corner in corners { is_inward(shape, corner) }
    invariant every done in ledges[..at] {
      (not done.left.is_inward or corners.has(done.left.point))
        and (not done.right.is_inward or corners.has(done.right.point))
    }

    proof ends_of(shape, ledge)
    if ledge.left.is_inward { corners.push(ledge.left.point) }
    if ledge.right.is_inward { corners.push(ledge.right.point) }
  }

  prove every point: Point {
    if is_inward(shape, point) { corners.has(point) }
  } by {
    ends_a_ledge(shape, ledges, point)
  }

  corners
}

// These are the corners that `minimum.lower_bound` counts.
pub fn anchors(ledges: [Ledge], shape: ProofOnly<Shape>) -> List<Point> {
  proved require lists_ledges(ledges, shape)
  claim result.all_distinct(corner => corner)
  claim every corner in result { is_anchor(shape, corner) }

  var corners = List<Point>()
  for at, ledge in ledges {
    invariant are_behind(corners, ledges, at)
    invariant every corner in corners { is_anchor(shape, corner) }

    proof ends_of(shape, ledge)
    if ledge.is_floor or ledge.left.is_inward { corners.push(ledge.left.point) }
    if not ledge.is_floor and ledge.right.is_inward { corners.push(ledge.right.point) }
  }

  corners
}

// The corners are all different, and come before the ledges from `at` on.
spec fn are_behind(corners: [Point], ledges: [Ledge], at: Int) -> Bool {
  corners.all_distinct(corner => corner) and every corner in corners {
    every i in max(at, 0)..ledges.size { is_before(corner, ledges[i].left.point) }
  }
}

proof fn ends_of(shape: Shape, ledge: Ledge) {
  require is_ledge(shape, ledge)
  claim is_before(ledge.left.point, ledge.right.point)
  claim is_inward(shape, ledge.left.point) == ledge.left.is_inward
  claim is_inward(shape, ledge.right.point) == ledge.right.is_inward
  claim is_anchor(shape, ledge.left.point) == (ledge.is_floor or ledge.left.is_inward)
  claim is_anchor(shape, ledge.right.point) == (not ledge.is_floor and ledge.right.is_inward)
}

proof fn ends_a_ledge(shape: Shape, ledges: [Ledge], point: Point) {
  require lists_ledges(ledges, shape), is_inward(shape, point)
  claim any ledge in ledges {
    (ledge.left.is_inward and ledge.left.point == point)
      or (ledge.right.is_inward and ledge.right.point == point)
  }

  spec x = if is_inside(shape, point.x, point.y) != is_inside(shape, point.x, point.y - 1) {
    point.x
  } else {
    point.x - 1
  }

  ledge_is_there(shape, ledges, x, point.y)
  spec ledge = ledges[ledge_at(ledges, x, point.y)]
  prove (ledge.left.is_inward and ledge.left.point == point)
    or (ledge.right.is_inward and ledge.right.point == point)
}
