// A shape is a set of closed outlines. An outline inside another is a hole in it, one inside a hole
// is an island, and so on. Written outlines never touch, but those round tiles may share a corner.
part proofs/shape

import ./geometry { Block, Edge, Point }
import ./outlines { BadLine, Outline, are_drawn, is_first_bad_line, is_path, read_outlines }
import ./overlap
import ./syntax { is_valid, lines_of }

pub data Shape { outlines: List<Outline> }

// No outline touches or crosses itself or another.
pub spec fn never_touch(outlines: [Outline]) -> Bool {
  every point: Point { visits(edges_of(outlines), point) <= 1 }
}

pub spec fn edges_of(outlines: [Outline]) -> [Edge] { outlines.flat_map(outline => outline.edges) }

pub fn Shape.edges(self) -> List<Edge> {
  claim result == edges_of(@outlines)

  @outlines.flat_map(outline => outline.edges)
}

// How many times a walk around every outline comes to this point. An edge leaves its end to the
// next edge. Edges on the grid can't meet without sharing a grid point, so no other points matter.
pub spec fn visits(edges: [Edge], point: Point) -> Int { edges.count(edge => passes(edge, point)) }

spec fn passes(edge: Edge, point: Point) -> Bool {
  (edge.from.x <= point.x <= edge.to.x or edge.to.x <= point.x <= edge.from.x)
    and (edge.from.y <= point.y <= edge.to.y or edge.to.y <= point.y <= edge.from.y)
    and point != edge.to
}

pub data NoOutline {}

pub NoOutline is Shown {
  fn text(self) -> Text { "the input has no outline" }
}

// The outlines on these two lines, which may be the same line, meet at `point`.
pub data Touch { point: Point, first_line: Int, second_line: Int }

pub Touch is Shown {
  fn text(self) -> Text {
    other = if @first_line == @second_line { "itself" } else { "the one on line {@first_line}" }
    "line {@second_line}: the outline touches {other} at {@point}"
  }
}

// At least two edges come to the point, and they're on the lines that are named.
spec fn is_real(touch: Touch, edges: [Edge]) -> Bool {
  any j in 0..edges.size {
    passes(edges[j], touch.point) and edges[j].line == touch.second_line and any i in 0..j {
      passes(edges[i], touch.point) and edges[i].line == touch.first_line
    }
  }
}

// A line is bad, or there's no outline, or the outlines touch.
pub spec fn has_fault(lines: [[u8]]) -> Bool {
  (any line in lines { not is_valid(line) })
    or are_drawn([], lines)
    or any outlines: List<Outline>, point: Point {
      are_drawn(outlines, lines) and visits(edges_of(outlines), point) >= 2
    }
}

pub fn Shape.read(input: [u8]) -> Shape fails BadLine | NoOutline | Touch {
  spec lines = lines_of(input)
  claim if succeeds {
    are_drawn(result.outlines, lines) and result.outlines.size > 0 and never_touch(result.outlines)
  }

  // An input is never refused without a fault, and the one that's named is true.
  claim if fails { has_fault(lines) }
  claim if fails BadLine(bad) { is_first_bad_line(bad.line, lines) }
  claim if fails NoOutline(_) { are_drawn([], lines) }
  claim if fails Touch(touch) {
    any outlines: List<Outline> {
      are_drawn(outlines, lines) and is_real(touch, edges_of(outlines))
    }
  }

  drawn = read_outlines(input)
  if drawn.is_empty() { fail NoOutline {} }
  Shape.of(drawn)
}

fn Shape.of(take outlines: List<Outline>) -> Shape {
  claim if succeeds {
    result.outlines == old outlines and never_touch(result.outlines)
  }

  // Outlines are only refused if they do touch, at the point that's named.
  claim if fails Touch(touch) { visits(edges_of(old outlines), touch.point) >= 2 }
  claim if fails Touch(touch) { is_real(touch, edges_of(old outlines)) }

  edges = outlines.flat_map(outline => outline.edges)
  if overlap.shared_point(edges.map(edge => trail(edge))) is some(point) {
    touching = edges.filter(edge => trail(edge).has(point))
    fail Touch { point, first_line: touching[0].line, second_line: touching[1].line }
  }

  Shape { outlines }
}

pub fn Shape.transposed(self) -> Shape {
  claim edges_of(result.outlines) == edges_of(@outlines).map(edge => edge.transposed())

  outlines = @outlines.map(outline => outline.transposed())
  proof transposed_edges(@outlines, outlines)
  Shape { outlines }
}

// The grid points of an edge, apart from its end.
fn trail(edge: Edge) -> Block {
  claim every point: Point { result.has(point) == passes(edge, point) }

  Block.spanning(edge.from, Point {
    x: one_short(edge.from.x, edge.to.x),
    y: one_short(edge.from.y, edge.to.y),
  })
}

fn one_short(from: Int, to: Int) -> Int {
  if from < to { to - 1 } else if from > to { to + 1 } else { to }
}
