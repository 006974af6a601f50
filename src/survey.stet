// Sweeps a shape from the bottom up, to find its inward corners, its holes, and the horizontal cuts
// that would join two inward corners.
import sorted
import ./geometry { Block, Cut, Point }
import ./shape { Shape }
import ./sides { Side, horizontal_sides }

// A whole horizontal side of the shape, from one corner to the next.
pub data Ledge {
  left: Corner,
  right: Corner,
  is_floor: Bool,  // The shape is above it, and not below.
}

// At an inward corner, the shape takes up three quarters of the turn.
pub data Corner { point: Point, is_inward: Bool }

pub data Survey {
  ledges: List<Ledge> = [],  // These and the cuts are in order of y, and then of x.
  cuts: List<Cut> = [],
  inward_corners: Int = 0,
  pieces: Int = 0,
  holes: Int = 0,
}

pub fn Survey.of(shape: Shape) -> Survey {
  var survey = Survey {}, walls = Walls {}, outlines_seen = Set<Int>()
  for side in horizontal_sides(shape) {
    nearest = walls.nearest_left_of(side.left.x)
    ledge = walls.pass(side, starts_inside: nearest is some(wall) and wall.has_shape_on_right)

    // The sweep meets an outline at its bottom, which is a floor unless the outline is a hole.
    if outlines_seen.add(side.line) {
      if ledge.is_floor { survey.pieces += 1 } else { survey.holes += 1 }
    }

    if ledge.left.is_inward
        and survey.ledges.last()?.right.point is some(previous)
        and previous.y == side.left.y
        and nearest is some(wall)
        and wall.x <= previous.x {
      survey.cuts.push(Block { low: previous, high: side.left })
    }

    survey.inward_corners += [ledge.left, ledge.right].count(corner => corner.is_inward)
    survey.ledges.push(ledge)
  }

  survey
}

data Wall { x: Int, has_shape_on_right: Bool }

// The vertical sides that cross the sweep line. Partway along a row, the line runs just above the
// ledges that it has passed, and just below the rest.
type Walls { by_x: sorted.SortedMap<Int, Wall> = sorted.SortedMap.new() }

fn Walls.nearest_left_of(self, x: Int) -> Wall? {
  @by_x.iter().less_than(x).descending().first()?.value
}

// Moves the sweep line over a side. `starts_inside` says if the shape lies just to its left. A
// corner is inward exactly when the side, carried on past it, would run into the shape.
fn Walls.pass(edit self, side: Side, starts_inside: Bool) -> Ledge {
  is_floor = @turn(side.left.x, starts_inside)
  ends_inside = @turn(side.right.x, is_floor)
  Ledge {
    left: Corner { point: side.left, is_inward: starts_inside },
    right: Corner { point: side.right, is_inward: ends_inside },
    is_floor,
  }
}

// Ends the wall at a corner's x, or begins one if there's none. It's told if the shape lies above
// the row on the corner's left, and returns whether it does on the right.
fn Walls.turn(edit self, x: Int, has_shape_on_left: Bool) -> Bool {
  if @by_x.remove(x) is not none { return has_shape_on_left }
  _ = @by_x.put(x, Wall { x, has_shape_on_right: not has_shape_on_left })
  not has_shape_on_left
}
