// Proves how few rectangles a shape can be divided into. None of this is built.
//
// Some of a shape's corners are anchors. However the shape is divided, each anchor leads to the low
// corner of a rectangle, or else along a whole joining cut. No two lead to the same one, and those
// cuts never meet. So there are at least as many rectangles as anchors, less the largest number of
// joining cuts that could be made together.
part proofs/minimum

import ./certificate { can_make }
import ./cover { covers_exactly }
import ./geometry { Cut, Point, Rectangle }
import ./region { is_inside, is_inward, is_joining, lists_joining_cuts, runs_across, runs_up }
import ./shape { Shape }

// No rectangles that cover the shape exactly are fewer than these.
pub spec fn is_fewest(rectangles: [Rectangle], shape: Shape) -> Bool {
  every others: List<Rectangle> {
    if covers_exactly(others, shape) { rectangles.size <= others.size }
  }
}

// The anchors are the outward corners that point down and to the left, and the inward corners from
// which a cut could go down or to the left.
pub spec fn is_anchor(shape: Shape, point: Point) -> Bool {
  (x, y) = (point.x, point.y)
  (is_inside(shape, x, y) and not is_inside(shape, x - 1, y) and not is_inside(shape, x, y - 1))
    or (is_inward(shape, point) and is_inside(shape, x - 1, y - 1))
}

pub proof fn lower_bound(
  shape: Shape,
  rectangles: [Rectangle],
  anchors: [Point],
  joining_cuts: [Cut],
  most_cuts: Int,
) {
  require covers_exactly(rectangles, shape)
  require anchors.all_distinct(anchor => anchor),
    every anchor in anchors { is_anchor(shape, anchor) }
  require lists_joining_cuts(joining_cuts, shape)
  require every cuts: List<Cut> {
    if can_make(cuts, joining_cuts) { cuts.size <= most_cuts }
  }

  require joining_cuts.size <= 1 << 48
  claim rectangles.size >= anchors.size - most_cuts

  spec made = joining_cuts.filter(cut => is_made(rectangles, cut))
  made_cuts_never_meet(shape, rectangles, joining_cuts, made)
  count_anchors(shape, rectangles, anchors, made)
}
