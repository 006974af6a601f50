// Picks out the corners that the count of rectangles rests on, from a shape's ledges.
import ./geometry { Point, is_before }
import ./minimum { is_anchor }
import ./region { is_inward, lists_inward_corners }
import ./shape { Shape }
import ./survey { Ledge, lists_ledges }

pub fn inward_corners(ledges: [Ledge], shape: ProofOnly<Shape>) -> List<Point> {
  proved require lists_ledges(ledges, shape)
  claim lists_inward_corners(result, shape)

  var corners = List<Point>()
  for at, ledge in ledges {
    // The list has just the inward corners of the ledges so far, once each.
    invariant are_behind(corners, ledges, at)
    invariant every corner in corners { is_inward(shape, corner) }
    invariant every done in ledges[..at] {
      (not done.left.is_inward or corners.has(done.left.point))
        and (not done.right.is_inward or corners.has(done.right.point))
    }

    if ledge.left.is_inward { corners.push(ledge.left.point) }
    if ledge.right.is_inward { corners.push(ledge.right.point) }
  }

  corners
}

// These are the corners that `minimum.lower_bound` counts.
pub fn anchors(ledges: [Ledge], shape: ProofOnly<Shape>) -> List<Point> {
  proved require lists_ledges(ledges, shape)
  claim result.all_distinct(corner => corner)
  claim every corner in result { is_anchor(shape, corner) }

  var corners = List<Point>()
  for at, ledge in ledges {
    invariant are_behind(corners, ledges, at)

    if ledge.is_floor or ledge.left.is_inward { corners.push(ledge.left.point) }
    if not ledge.is_floor and ledge.right.is_inward { corners.push(ledge.right.point) }
  }

  corners
}

// The corners are all different, and come before the ledges from `at` on.
spec fn are_behind(corners: [Point], ledges: [Ledge], at: Int) -> Bool {
  corners.all_distinct(corner => corner) and every corner in corners {
    every i in max(at, 0)..ledges.size { is_before(corner, ledges[i].left.point) }
  }
}
