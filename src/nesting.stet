// Tells which of a shape's outlines are holes. Each of the rest goes round a piece.
import ./geometry { Point, is_before }
import ./outlines { Outline }
import ./region { crossed, is_inside }
import ./shape { Shape, edges_of }
import ./survey { Ledge, lists_ledges }

// A hole lies inside an odd number of outlines. Outlines never cross or share a side, so those are
// the ones that go round the square below and to the right of its lowest point.
pub spec fn is_hole(shape: Shape, outline: Outline) -> Bool {
  any point: Point {
    is_lowest(outline, point) and depth(shape.outlines, point.x, point.y - 1) % 2 == 1
  }
}

// How many outlines go round the square.
spec fn depth(outlines: [Outline], x: Int, y: Int) -> Int {
  outlines.count(outline => crossed(outline.edges, x, y) % 2 == 1)
}

spec fn is_lowest(outline: Outline, point: Point) -> Bool {
  (any edge in outline.edges { edge.from == point })
    and every edge in outline.edges { not is_before(edge.from, point) }
}

pub fn count_holes(shape: Shape, ledges: [Ledge]) -> Int {
  proved require lists_ledges(ledges, shape)
  claim result == shape.outlines.count(outline => is_hole(shape, outline))

  var holes = 0
  for outline in shape.outlines {
    if begins_with_ceiling(outline, ledges, proof_only(shape)) { holes += 1 }
  }

  holes
}

// An outline's lowest side is a ceiling just when the shape lies outside it.
fn begins_with_ceiling(outline: Outline, ledges: [Ledge], shape: ProofOnly<Shape>) -> Bool {
  proved require lists_ledges(ledges, shape)
  claim result == is_hole(shape, outline)

  lowest = lowest_point(outline)
  at = ledges.partition_point(ledge => ledge.left.point.by_y_then_x() < lowest.by_y_then_x())
  ledge = ledges[at]
  if ledge.left.point != lowest { panic("an outline's lowest point begins a ledge") }

  prove ledge.is_floor != is_inside(shape, lowest.x, lowest.y - 1)
  proof depth_by_edges(shape.outlines, lowest.x, lowest.y - 1)
  not ledge.is_floor
}

fn lowest_point(outline: Outline) -> Point {
  claim is_lowest(outline, result)

  lowest = outline.edges.min_by(edge => edge.from.by_y_then_x()) else panic("an outline has edges")
  lowest.from
}

proof fn depth_by_edges(outlines: [Outline], x: Int, y: Int) {
  claim depth(outlines, x, y) % 2 == crossed(edges_of(outlines), x, y) % 2

  if outlines.size > 0 { depth_by_edges(outlines[..outlines.size - 1], x, y) }
}
