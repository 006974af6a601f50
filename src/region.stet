// What the claims mean by a shape's inside, its inward corners and its joining cuts. None of this
// is built, and none of it depends on how the program finds them.
//
// The plane is made of unit squares, each known by its low corner.
part proofs/region

import ./geometry { Cut, Edge, Point }
import ./shape { Shape, edges_of, starts_match_ends }

// A square is inside if a ray going left from its middle crosses an odd number of edges.
pub spec fn is_inside(shape: Shape, x: Int, y: Int) -> Bool {
  opaque
  crossed(edges_of(shape.outlines), x, y) % 2 == 1
}

pub spec fn crossed(edges: [Edge], x: Int, y: Int) -> Int {
  edges.count(edge => edge.from.x <= x and (edge.from.y <= y) != (edge.to.y <= y))
}

// The shape has three of the four squares around an inward corner.
pub spec fn is_inward(shape: Shape, point: Point) -> Bool {
  squares_around(shape, point.x, point.y) == 3
}

pub spec fn squares_around(shape: Shape, x: Int, y: Int) -> Int {
  Int(is_inside(shape, x - 1, y))
    + Int(is_inside(shape, x, y))
    + Int(is_inside(shape, x - 1, y - 1))
    + Int(is_inside(shape, x, y - 1))
}

// The corners are all of the shape's inward corners, once each.
pub spec fn lists_inward_corners(corners: [Point], shape: Shape) -> Bool {
  corners.all_distinct(corner => corner)
    and every point: Point { corners.has(point) == is_inward(shape, point) }
}

// A joining cut runs straight from one inward corner to another, with the shape on both sides.
pub spec fn is_joining(shape: Shape, cut: Cut) -> Bool {
  is_inward(shape, cut.low)
    and is_inward(shape, cut.high)
    and (runs_across(shape, cut.low, cut.high) or runs_up(shape, cut.low, cut.high))
}

pub spec fn runs_across(shape: Shape, from: Point, to: Point) -> Bool {
  from.y == to.y and from.x < to.x and every x in from.x..to.x {
    is_inside(shape, x, from.y) and is_inside(shape, x, from.y - 1)
  }
}

pub spec fn runs_up(shape: Shape, from: Point, to: Point) -> Bool {
  from.x == to.x and from.y < to.y and every y in from.y..to.y {
    is_inside(shape, from.x, y) and is_inside(shape, from.x - 1, y)
  }
}

// The cuts are all of the shape's joining cuts, once each.
pub spec fn lists_joining_cuts(cuts: [Cut], shape: Shape) -> Bool {
  cuts.all_distinct(cut => cut) and every cut: Cut { cuts.has(cut) == is_joining(shape, cut) }
}
