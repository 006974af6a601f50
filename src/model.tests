// A slow model of the spec, for shapes that are made of square tiles. It calls none of the program.
import random

pub type ModelMap { pub readonly width: Int, pub readonly height: Int, solid: Set<(Int, Int)> }

pub fn ModelMap.filled_by(width: Int, height: Int, is_solid: fn(Int, Int) -> Bool) -> ModelMap {
  var solid = Set<(Int, Int)>()
  for y in 0..height {
    for x in 0..width {
      if is_solid(x, y) { solid.add((x, y)) }
    }
  }

  ModelMap { width, height, solid }
}

// Makes a map in which no tiles meet only at a corner, by flipping random tiles of a solid one.
pub fn ModelMap.random(edit rng: random.Rng, width: Int, height: Int) -> ModelMap {
  var map = ModelMap.filled_by(width, height, (_, _) => true)
  for _ in 0..rng.below(width * height) {
    (x, y) = (rng.below(width), rng.below(height))
    map.flip(x, y)
    if map.is_empty() or map.is_pinched() { map.flip(x, y) }
  }

  map
}

// Makes a map of scattered tiles, which often meet only at a corner. It always has one at 0,0.
pub fn ModelMap.noise(edit rng: random.Rng, width: Int, height: Int) -> ModelMap {
  share_solid = F64(rng.between(40, 95)) / 100.0
  ModelMap.filled_by(width, height, (x, y) => (x, y) == (0, 0) or rng.chance(share_solid))
}

pub fn ModelMap.drawing(self) -> Text {
  var text = ""
  for y in 0..@height {
    for x in 0..@width {
      text.push(if @has(x, y) { '#' } else { '.' })
    }

    text.push('\n')
  }

  text
}

fn ModelMap.flip(edit self, x: Int, y: Int) {
  if not @solid.add((x, y)) { _ = @solid.swap_remove((x, y)) }
}

pub fn ModelMap.has(self, x: Int, y: Int) -> Bool { @solid.has((x, y)) }
pub fn ModelMap.is_empty(self) -> Bool { @solid.is_empty() }

// Whether two tiles meet at just a corner, so that the outlines touch there.
pub fn ModelMap.is_pinched(self) -> Bool {
  @solid.any(
    ((x, y)) => [-1, 1].any(
      dx => @has(x + dx, y + 1) and not @has(x + dx, y) and not @has(x, y + 1)
    )
  )
}

// Returns the outlines, as the grid points along each.
pub fn ModelMap.outlines(self) -> List<List<(Int, Int)>> {
  var steps = Map<(Int, Int), List<(Int, Int)>>()
  for (x, y) in @solid {
    if not @has(x, y - 1) { steps.get_or_insert((x, y), []).push((x + 1, y)) }
    if not @has(x + 1, y) { steps.get_or_insert((x + 1, y), []).push((x + 1, y + 1)) }
    if not @has(x, y + 1) { steps.get_or_insert((x + 1, y + 1), []).push((x, y + 1)) }
    if not @has(x - 1, y) { steps.get_or_insert((x, y + 1), []).push((x, y)) }
  }

  var outlines = List<List<(Int, Int)>>()
  for start in steps.keys() {
    var outline = List<(Int, Int)>(), at = start
    while steps.get_or_insert(at, []).pop() is some(next) {
      outline.push(at)
      at = next
    }

    if not outline.is_empty() { outlines.push(outline) }
  }

  outlines
}

// Tries every way to split each row into runs of tiles. A run begins a new rectangle unless the row
// below has the same run.
pub fn ModelMap.fewest_rectangles(self) -> Int {
  var below: List<(List<(Int, Int)>, Int)> = [([], 0)]
  for y in 0..@height {
    below = @splits(y).map(runs => {
      totals = below.map(((under, total)) => total + runs.count(run => not under.has(run)))
      (runs, totals.min() else panic("a row has at least one split"))
    })
  }

  below.map(((_, total)) => total).min() else panic("a row has at least one split")
}

// Each run is its first and last x.
fn ModelMap.splits(self, y: Int) -> List<List<(Int, Int)>> {
  var splits: List<List<(Int, Int)>> = [[]]
  for x in 0..@width {
    if not @has(x, y) { continue }
    var longer = List<List<(Int, Int)>>()
    for runs in splits {
      longer.push(runs + [(x, x)])
      if runs.last() is some((first, last)) and last == x - 1 {
        longer.push(runs[..runs.size - 1] + [(first, x)])
      }
    }

    splits = longer
  }

  splits
}

fn ModelMap.tiles_around(self, x: Int, y: Int) -> Int {
  [(x - 1, y - 1), (x, y - 1), (x - 1, y), (x, y)].count(tile => @solid.has(tile))
}

pub fn ModelMap.inward_corners(self) -> List<(Int, Int)> {
  var corners = List<(Int, Int)>()
  for y in 0..@height {
    for x in 0..@width {
      if @tiles_around(x, y) == 3 { corners.push((x, y)) }
    }
  }

  corners
}

// Walks right and up from each inward corner, for as long as there are tiles on both sides.
pub fn ModelMap.joining_cuts(self) -> List<Text> {
  var cuts = List<Text>()
  for (x, y) in @inward_corners() {
    for (dx, dy) in [(1, 0), (0, 1)] {
      var end_x = x, end_y = y
      while @has(end_x, end_y) and @has(end_x - dy, end_y - dx) {
        (end_x, end_y) = (end_x + dx, end_y + dy)
      }

      if (end_x, end_y) != (x, y) and @tiles_around(end_x, end_y) == 3 {
        cuts.push("{x},{y} {end_x},{end_y}")
      }
    }
  }

  cuts
}

const by_sides: List<(Int, Int)> = [(-1, 0), (1, 0), (0, -1), (0, 1)]
const by_corners: List<(Int, Int)> = [(-1, -1), (1, -1), (-1, 1), (1, 1)]

pub fn ModelMap.pieces(self) -> Int { count_regions(@solid, by_sides) }

// The gaps, in a map with a margin around it, are the holes and the outside.
pub fn ModelMap.holes(self) -> Int {
  gaps = ModelMap.filled_by(@width + 2, @height + 2, (x, y) => not @has(x - 1, y - 1))
  count_regions(gaps.solid, by_sides + by_corners) - 1
}

fn count_regions(tiles: Set<(Int, Int)>, joins: [(Int, Int)]) -> Int {
  var seen = Set<(Int, Int)>(), regions = 0
  for start in tiles {
    if not seen.has(start) { regions += 1 }
    var pending: List<(Int, Int)> = [start]
    while pending.pop() is some((x, y)) {
      if tiles.has((x, y)) and seen.add((x, y)) {
        pending.extend(joins.map(((dx, dy)) => (x + dx, y + dy)))
      }
    }
  }

  regions
}
