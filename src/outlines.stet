// Reads outlines from text. Each line is one closed outline, such as `0,0 4,0 4,3 0,3`.
import ./geometry { Edge, Point }
import ./lines { HiddenBreak, find_hidden_break, split_lines }
import ./quoting { excerpt }
import ./syntax {
  after, draws, is_blank, is_one_line, is_right_angled, is_valid, joins, lines_of, spells,
  spells_all,
}

pub type Outline { pub readonly edges: List<Edge> }
  claim @edges.size >= 4
  // Each edge begins where the one before it ends, and the first where the last ends.
  claim is_path(@edges) and @edges[0].from == @edges[@edges.size - 1].to

pub spec fn is_path(edges: [Edge]) -> Bool {
  every i in 1..edges.size { edges[i - 1].to == edges[i].from }
}

pub fn Outline.transposed(self) -> Outline {
  Outline { edges: @edges.map(edge => edge.transposed()) }
}

pub data BadLine { line: Int, problem: Problem }

pub type Problem =
  | hidden_break(HiddenBreak)
  | not_a_point(Text)
  | slanted(Point, Point)
  | too_few_corners

pub BadLine is Shown {
  fn text(self) -> Text {
    reason = match @problem {
      :hidden_break(hidden) => "{hidden}"
      :not_a_point(word) =>
        "expected a point such as 3,-4, in whole numbers that fit in 64 bits, but found '{word}'"
      :slanted(from, to) => "the edge from {from} to {to} is neither horizontal nor vertical"
      :too_few_corners => "an outline needs at least four corners"
    }

    "line {@line}: {reason}"
  }
}

// Each line that isn't blank draws one of the outlines, in order.
pub spec fn are_drawn(outlines: [Outline], lines: [[u8]]) -> Bool {
  line = lines.last() else return outlines.size == 0
  if not is_one_line(line) { return false }
  earlier = lines[..lines.size - 1]
  if is_blank(line) { return are_drawn(outlines, earlier) }
  outline = outlines.last() else return false
  draws(line, lines.size, outline.edges) and are_drawn(outlines[..outlines.size - 1], earlier)
}

pub spec fn is_first_bad_line(number: Int, lines: [[u8]]) -> Bool {
  lines.find_where(line => not is_valid(line)) == number - 1
}

pub fn read_outlines(input: [u8]) -> List<Outline> {
  spec lines = lines_of(input)
  claim succeeds == every text in lines { is_valid(text) }
  claim if succeeds { are_drawn(result, lines) }
  claim if fails BadLine(bad) { is_first_bad_line(bad.line, lines) }

  var outlines = List<Outline>(), line = 0
  for text in split_lines(input) {
    invariant 0 <= line <= lines.size and _rest.remaining() == lines[line..]
    invariant every earlier in lines[..line] { is_valid(earlier) }
    invariant are_drawn(outlines, lines[..line])  // This is the claim, for the lines read so far.

    line += 1
    if read_line(text, line) is some(outline) { outlines.push(outline) }
  }

  outlines
}

// Returns none if the line is blank.
fn read_line(text: [u8], line: Int) -> Outline? {
  claim succeeds == is_valid(text)
  claim if succeeds {
    if result is some(outline) {
      not is_blank(text) and draws(text, line, outline.edges)
    } else {
      is_blank(text)
    }
  }

  claim if fails BadLine(bad) { bad.line == line }

  if find_hidden_break(text) is some(hidden) {
    fail BadLine { line, problem: :hidden_break(hidden) }
  }

  points = read_points(text, line)

  if points.is_empty() { none } else { Outline.through(points, line) }
}

fn read_points(text: [u8], line: Int) -> List<Point> {
  claim if succeeds { spells_all(text, result) }
  claim if fails BadLine(bad) {
    bad.line == line and every points: List<Point> { not spells_all(text, points) }
  }

  (content, _) = text.cut('#')
  content.words().map(word => {
    read_point(word) else fail BadLine { line, problem: :not_a_point(excerpt(word)) }
  })
}

fn read_point(word: [u8]) -> Point? {
  claim every point: Point { (result == point) == spells(word, point) }

  (x, rest) = word.cut(',')
  y = try rest
  Point { x: try x.to_int(), y: try y.to_int() }
}

// Joins each point to the next, and the last to the first. A point that's repeated adds no edge, so
// an outline may end with its first point.
pub fn Outline.through(points: [Point], line: Int) -> Outline {
  claim succeeds == is_right_angled(points)
  claim if succeeds { joins(result.edges, points, points.size) }
  claim if succeeds {
    every edge in result.edges { edge.line == line }
  }

  claim if fails BadLine(bad) { bad.line == line }

  var edges = List<Edge>()
  for at, from in points {
    invariant joins(edges, points, at)
    invariant every i in 0..at {
      points[i].x == after(points, i).x or points[i].y == after(points, i).y
    }

    invariant is_path(edges)
    invariant if at > 0 {
      (edges.first()?.from else points[at % points.size]) == points[0]
    }

    invariant if edges.last() is some(last) { last.to == points[at % points.size] }

    to = points[(at + 1) % points.size]
    prove to == after(points, at)
    if from == to { continue }
    if from.x != to.x and from.y != to.y { fail BadLine { line, problem: :slanted(from, to) } }
    edges.push(Edge { from, to, line })
  }

  if edges.size < 4 { fail BadLine { line, problem: :too_few_corners } }
  Outline { edges }
}
