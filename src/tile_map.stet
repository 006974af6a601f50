// Reads a map of tiles. Each line is a row, and each character a tile.
import ./cover { layers }
import ./geometry { Point, Rectangle, Square }
import ./lines { split_lines }
import ./syntax { is_bad_tile, lines_of, row_of }
import ./views { View }
import ./windows { Window, is_in_view }

// Rows keep the lengths that they were written with, so a ragged map takes no more room than its
// text. Any tiles outside the window count as empty. `lines` are the input's, which only claims
// use.
pub type TileMap { rows: List<List<u8>>, window: Window?, lines: ProofOnly<List<List<u8>>> }
  claim @rows.size == @lines.size and every y in 0..@rows.size { @rows[y] == row_of(@lines, y) }

pub spec fn TileMap.view(self) -> View { View { lines: @lines, window: @window } }

// Both numbers are counted from 1.
pub data BadTile { line: Int, column: Int }

pub BadTile is Shown {
  fn text(self) -> Text {
    "line {@line}, column {@column}: expected a space or a character from ! to ~"
  }
}

pub spec fn has_bad_tile(lines: [[u8]]) -> Bool {
  any square: Square { is_bad_tile(lines, square.x, square.y) }
}

spec fn is_first_bad_tile(lines: [[u8]], x: Int, y: Int) -> Bool {
  is_bad_tile(lines, x, y) and every other: Square {
    if is_bad_tile(lines, other.x, other.y) { y < other.y or (y == other.y and x <= other.x) }
  }
}

// A bad character is refused even if it's outside the window.
pub fn TileMap.read(input: [u8], window: Window? = none) -> TileMap {
  spec lines = lines_of(input)
  claim if succeeds {
    result.view() == View { lines, window } and not has_bad_tile(lines)
  }

  claim if fails { has_bad_tile(lines) }
  claim if fails BadTile(bad) { is_first_bad_tile(lines, bad.column - 1, bad.line - 1) }

  rows = split_rows(input)
  for y, row in rows {
    if row.find_where(tile => tile is not ' '..='~') is some(x) {
      prove is_bad_tile(lines, x, y)
      fail BadTile { line: y + 1, column: x + 1 }
    }
  }

  TileMap { rows, window, lines: proof_only(lines) }
}

fn split_rows(input: [u8]) -> List<List<u8>> {
  spec lines = lines_of(input)
  claim result.size == lines.size and every y in 0..lines.size { result[y] == row_of(lines, y) }

  var rows = split_lines(input).map(line => copy line)

  // No LF follows the last row, so a CR at its end is a lone one.
  for y in 0..rows.size - 1 {
    if rows[y].last() == '\r' { _ = rows[y].pop() }
  }

  rows
}

// Returns where the part of row y that's in view starts and ends. It may be empty.
fn TileMap.columns_in_view(self, y: Int) -> (Int, Int) {
  claim 0 <= result.0 <= result.1
  claim every x: Int {
    (result.0 <= x < result.1) == (0 <= x < row_of(@lines, y).size and is_in_view(@window, x, y))
  }

  row = @rows.get(y) else return (0, 0)
  window = @window else return (0, row.size)
  if y < window.y or y >= window.y + window.height { return (0, 0) }
  (min(window.x, row.size), min(window.x + window.width, row.size))
}

// Whether there's a tile of one of these kinds at x,y, which may be off the map.
pub fn TileMap.has(self, kinds: [u8], x: Int, y: Int) -> Bool {
  (start, end) = @columns_in_view(y)
  start <= x < end and kinds.has(@rows[y][x])
}

// Returns each unbroken run of these kinds along a row, in order of y and then x.
pub fn TileMap.runs(self, kinds: [u8]) -> List<Rectangle> {
  claim every tile: Point {
    layers(result, tile) == Int(@view().has_tile(kinds, tile.x, tile.y))
  }

  var runs = List<Rectangle>()
  for y, row in @rows {
    invariant cover_up_to(runs, @view(), kinds, 0, y)

    (start, end) = @columns_in_view(y)
    for x in start..end {
      invariant cover_up_to(runs, @view(), kinds, x, y)

      if not kinds.has(row[x]) { continue }
      if edit runs.last() is some(run) and run.low.y == y and run.high.x == x {
        run.high.x = x + 1
      } else {
        runs.push(Rectangle { low: Point { x, y }, high: Point { x: x + 1, y: y + 1 } })
      }
    }
  }

  runs
}

// The runs cover just the tiles of these kinds that come before x,y.
spec fn cover_up_to(runs: [Rectangle], view: View, kinds: [u8], x: Int, y: Int) -> Bool {
  (every run in runs { run.high.y == run.low.y + 1 }) and every tile: Point {
    layers(runs, tile)
      == Int(view.has_tile(kinds, tile.x, tile.y) and (tile.y < y or (tile.y == y and tile.x < x)))
  }
}
