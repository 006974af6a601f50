// What the claims mean by an input's lines, points and outlines, and by a map's rows. None of this
// is built.
import ./geometry { Edge, Point }

pub spec fn lines_of(input: [u8]) -> [[u8]] {
  byte_order_mark: [u8] = [0xef, 0xbb, 0xbf]
  (if input.starts_with(byte_order_mark) { input[3..] } else { input }).parts('\n')
}

// These are the line breaks that don't end a line: a CR, and the five others that Unicode has.
pub spec type BreakKind = carriage_return | other

pub spec fn is_one_line(line: [u8]) -> Bool {
  not has_hidden_break(line, :carriage_return) and not has_hidden_break(line, :other)
}

// A break of this kind has text on both sides of it.
pub spec fn has_hidden_break(line: [u8], kind: BreakKind) -> Bool {
  any at in 0..line.size {
    (if kind is :carriage_return { line[at] == '\r' } else { is_in_other_break(line, at) })
      and (any i in 0..at { is_text(line, i, kind) })
      and any i in at..line.size { is_text(line, i, kind) }
  }
}

// White space is never text. The other breaks aren't text beside each other, but they are beside a
// CR. So a comment may end with two U+2028s, but not with a CR and then a U+2028.
pub spec fn is_text(line: [u8], at: Int, beside: BreakKind) -> Bool {
  line.get(at) is some(byte)
    and not byte.is_space()
    and (beside is :carriage_return or not is_in_other_break(line, at))
}

// The byte at this position is part of a line break, other than a CR or an LF.
pub spec fn is_in_other_break(line: [u8], at: Int) -> Bool {
  is_part_of("\u{b}", line, at)
    or is_part_of("\u{c}", line, at)
    or is_part_of("\u{85}", line, at)
    or is_part_of("\u{2028}", line, at)
    or is_part_of("\u{2029}", line, at)
}

spec fn is_part_of(character: [u8], line: [u8], at: Int) -> Bool {
  any i in 0..character.size {
    0 <= at - i < line.size and line[at - i..].starts_with(character)
  }
}

// A comment runs from # to the end of its line.
pub spec fn words_of(line: [u8]) -> [[u8]] { line.cut('#').0.word_list() }

pub spec fn spells(word: [u8], point: Point) -> Bool {
  word.cut(',') is (x, some(y)) and parsed_int(x) == point.x and parsed_int(y) == point.y
}

pub spec fn spells_all(line: [u8], points: [Point]) -> Bool {
  words_of(line).size == points.size
    and every i in 0..points.size { spells(words_of(line)[i], points[i]) }
}

// The last point leads back to the first.
pub spec fn after(points: [Point], at: Int) -> Point {
  require 0 <= at < points.size

  if at + 1 < points.size { points[at + 1] } else { points[0] }
}

// The positions, before `end`, of the points that the next one doesn't just repeat.
pub spec fn moves(points: [Point], end: Int) -> [Int] {
  require 0 <= end <= points.size

  range_list(0, end).filter(at => 0 <= at < points.size and points[at] != after(points, at))
}

pub spec fn is_right_angled(points: [Point]) -> Bool {
  moves(points, points.size).size >= 4 and every at in 0..points.size {
    points[at].x == after(points, at).x or points[at].y == after(points, at).y
  }
}

// There's an edge from each point to the next that differs, in order, and no other.
pub spec fn joins(edges: [Edge], points: [Point], end: Int) -> Bool {
  require 0 <= end <= points.size

  edges.size == moves(points, end).size and every i, at in moves(points, end) {
    0 <= at < points.size and edges[i].from == points[at] and edges[i].to == after(points, at)
  }
}

pub spec fn is_blank(line: [u8]) -> Bool { words_of(line).size == 0 }

pub spec fn is_valid(line: [u8]) -> Bool {
  is_one_line(line)
    and (is_blank(line)
      or any points: List<Point> { spells_all(line, points) and is_right_angled(points) })
}

// The edges are those that the line with this number draws.
pub spec fn draws(line: [u8], number: Int, edges: [Edge]) -> Bool {
  (every edge in edges { edge.line == number }) and any points: List<Point> {
    spells_all(line, points) and joins(edges, points, points.size)
  }
}

// Each line of a map is a row. A CR is only part of the line's end if an LF follows it.
pub spec fn row_of(lines: [[u8]], y: Int) -> [u8] {
  line = lines.get(y) else return []
  if y + 1 < lines.size and line.last() == '\r' { line[..line.size - 1] } else { line }
}

pub spec fn is_bad_tile(lines: [[u8]], x: Int, y: Int) -> Bool {
  row_of(lines, y).get(x) is some(tile) and tile != ' ' and not ('!' <= tile <= '~')
}
