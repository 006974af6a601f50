// Reads outlines from text. Each line is one closed outline, such as `0,0 4,0 4,3 0,3`.
import ./geometry { Edge, Point }

const byte_order_mark = "\u{feff}"
const excerpt_bytes = 60

pub type Outline { pub readonly edges: List<Edge> }
  claim @edges.size >= 4
  // Each edge begins where the one before it ends, and the first where the last ends.
  claim is_path(@edges) and @edges[0].from == @edges[@edges.size - 1].to

pub spec fn is_path(edges: [Edge]) -> Bool {
  every i in 1..edges.size { edges[i - 1].to == edges[i].from }
}

pub fn Outline.transposed(self) -> Outline {
  Outline { edges: @edges.map(edge => edge.transposed()) }
}

pub data BadLine { line: Int, problem: Problem }

pub type Problem = not_a_point(Text) | slanted(Point, Point) | too_few_corners

pub BadLine is Shown {
  fn text(self) -> Text {
    reason = match @problem {
      :not_a_point(word) =>
        "expected a point such as 3,-4, in whole numbers that fit in 64 bits, but found '{word}'"
      :slanted(from, to) => "the edge from {from} to {to} is neither horizontal nor vertical"
      :too_few_corners => "an outline needs at least four corners"
    }

    "line {@line}: {reason}"
  }
}

// Fails with the first line that's bad.
pub fn read_outlines(input: [u8]) -> List<Outline> {
  var outlines = List<Outline>(), line = 0
  for text in (input.strip_prefix(byte_order_mark) else input).split('\n') {
    line += 1
    (content, _) = text.cut('#')
    points = content.words().map(word => {
      read_point(word) else fail BadLine { line, problem: :not_a_point(excerpt(word)) }
    })

    if not points.is_empty() { outlines.push(Outline.through(points, line)) }
  }

  outlines
}

// A file of the wrong kind may be one huge word, which would flood the terminal.
fn excerpt(word: [u8]) -> Text {
  text = word.utf8_lossy()
  if text.size <= excerpt_bytes { text } else { "{text.first_bytes(excerpt_bytes)}..." }
}

fn read_point(word: [u8]) -> Point? {
  (x, rest) = word.cut(',')
  y = try rest
  Point { x: try x.to_int(), y: try y.to_int() }
}

// Joins each point to the next, and the last to the first. A point that's repeated adds no edge, so
// an outline may end with its first point.
fn Outline.through(points: [Point], line: Int) -> Outline {
  var edges = List<Edge>()
  for at, from in points {
    invariant is_path(edges)
    invariant if at > 0 {
      (edges.first()?.from else points[at % points.size]) == points[0]
    }

    invariant if edges.last() is some(last) { last.to == points[at % points.size] }

    to = points[(at + 1) % points.size]
    if from == to { continue }
    if from.x != to.x and from.y != to.y { fail BadLine { line, problem: :slanted(from, to) } }
    edges.push(Edge { from, to, line })
  }

  if edges.size < 4 { fail BadLine { line, problem: :too_few_corners } }
  Outline { edges }
}
