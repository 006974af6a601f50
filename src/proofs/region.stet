part of region

pub proof fn parallel_cuts_never_meet(shape: Shape, a: Cut, b: Cut) {
  require is_joining(shape, a), is_joining(shape, b)
  claim if a.meets(b) and (a.low.y == a.high.y) == (b.low.y == b.high.y) { a == b }
}

// The edges that a ray going down from the square's middle crosses.
pub spec fn crossed_below(edges: [Edge], x: Int, y: Int) -> Int {
  edges.count(edge => edge.from.y <= y and (edge.from.x <= x) != (edge.to.x <= x))
}

// Since outlines are closed, it doesn't matter which way the ray goes.
pub proof fn inside_from_below(shape: Shape, x: Int, y: Int) {
  spec edges = edges_of(shape.outlines)
  claim is_inside(shape, x, y) == (crossed_below(edges, x, y) % 2 == 1)

  starts_match_ends(shape.outlines, point => point.x <= x and point.y <= y)
  both_rays(edges, x, y)
}

// An edge crosses one of the rays just when it enters or leaves the quadrant between them.
proof fn both_rays(edges: [Edge], x: Int, y: Int) {
  claim (
    crossed(edges, x, y) + crossed_below(edges, x, y)
      + edges.count(edge => edge.from.x <= x and edge.from.y <= y)
      + edges.count(edge => edge.to.x <= x and edge.to.y <= y)
  ) % 2 == 0

  if edges.size > 0 { both_rays(edges[..edges.size - 1], x, y) }
}

pub spec fn is_transpose(turned: Shape, shape: Shape) -> Bool {
  edges_of(turned.outlines) == edges_of(shape.outlines).map(edge => edge.transposed())
}

proof fn inside_transposed(shape: Shape, turned: Shape, x: Int, y: Int) {
  require is_transpose(turned, shape)
  claim is_inside(turned, y, x) == is_inside(shape, x, y)

  inside_from_below(shape, x, y)
}

pub proof fn joining_transposed(shape: Shape, turned: Shape, cut: Cut) {
  require is_transpose(turned, shape)
  claim is_joining(turned, cut.transposed()) == is_joining(shape, cut)

  spec low = cut.low
  spec high = cut.high
  prove every x in low.x..high.x {
    is_inside(turned, low.y, x) == is_inside(shape, x, low.y)
      and is_inside(turned, low.y - 1, x) == is_inside(shape, x, low.y - 1)
  } by {
    inside_transposed(shape, turned, x, low.y)
  }
}
