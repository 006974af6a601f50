// Traces the outlines round a map's tiles.
//
// Where two tiles meet only at a corner, an outline keeps to the tile that it's on. So it parts the
// tiles and joins the gaps, and there's one outline for each piece and one for each hole.
import ./cover
import ./geometry { Point }
import ./outlines { Outline }
import ./region { is_inside }
import ./shape { Shape }
import ./tile_map { TileMap }
import ./views { View }

// The shape is just the tiles of these kinds.
pub spec fn is_traced(shape: Shape, view: View, kinds: [u8]) -> Bool {
  every tile: Point {
    is_inside(shape, tile.x, tile.y) == view.has_tile(kinds, tile.x, tile.y)
  }
}

// Returns none if the map has no tile of these kinds.
pub fn trace_shape(map: TileMap, kinds: [u8]) -> Shape? {
  claim (result is not none) == map.view().has_any_tile(kinds)
  claim if result is some(shape) { is_traced(shape, map.view(), kinds) }

  runs = map.runs(kinds)
  if runs.is_empty() { return none }

  // Every outline goes along the left end of some run.
  var shape = Shape { outlines: [] }, left_ends = Set<Point>()
  for run in runs {
    if not left_ends.has(run.low) {
      shape.outlines.push(trace_outline(map, kinds, run.low, edit left_ends))
    }
  }

  if not cover.is_exact_cover(runs, shape) { panic("the outlines don't go round just the tiles") }
  shape
}

// Walks on from the left side of a tile until it's back there. It adds each tile whose left side it
// goes along to `left_ends`.
fn trace_outline(map: TileMap, kinds: [u8], tile: Point, edit left_ends: Set<Point>) -> Outline {
  first = Step { tile, dx: 0, dy: 1 }
  var corners = List<Point>(), step = first
  loop {
    if step.dy == 1 { left_ends.add(step.tile) }
    next = step.next(map, kinds)
    if next.dx != step.dx { corners.push(next.start()) }
    if next == first { break }
    step = next
  }

  Outline.through(corners, line: tile.y + 1) catch _ { panic("a walk round tiles is right-angled") }
}

// A step along a side of a tile that faces a gap. On the left side, it goes toward a greater y.
data Step { tile: Point, dx: Int, dy: Int }

fn Step.start(self) -> Point {
  Point { x: @tile.x + Int(@dx < 0 or @dy < 0), y: @tile.y + Int(@dx > 0 or @dy < 0) }
}

// Turns an outward corner, goes straight on, or turns an inward corner.
fn Step.next(self, map: TileMap, kinds: [u8]) -> Step {
  ahead = Point { x: @tile.x + @dx, y: @tile.y + @dy }
  past_gap = Point { x: ahead.x - @dy, y: ahead.y + @dx }
  if not map.has(kinds, ahead.x, ahead.y) {
    Step { tile: @tile, dx: @dy, dy: -@dx }
  } else if not map.has(kinds, past_gap.x, past_gap.y) {
    Step { ..self, tile: ahead }
  } else {
    Step { tile: past_gap, dx: -@dy, dy: @dx }
  }
}
