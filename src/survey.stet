// Sweeps a shape from the bottom up, to find its inward corners, and the horizontal cuts that would
// join two inward corners.
part proofs/survey

import sorted
import ./geometry { Block, Cut, Point, Square, is_before }
import ./region { is_inside, is_inward, is_joining, runs_across }
import ./shape { Shape }
import ./sides { Side, below, horizontal_sides, lists_sides }

// A horizontal side of the shape, from one corner to the next. A pinch is two outward corners.
pub data Ledge {
  left: Corner,
  right: Corner,
  is_floor: Bool,  // The shape is above it, and not below.
}

// At an inward corner, the shape takes up three quarters of the turn.
pub data Corner { point: Point, is_inward: Bool }

pub data Survey {
  ledges: List<Ledge> = [],  // These and the cuts are in order of y, and then of x.
  cuts: List<Cut> = [],
}

// The ledge runs from one corner of the shape to the next, and all that it says of them is true.
pub spec fn is_ledge(shape: Shape, ledge: Ledge) -> Bool {
  (left, right, y) = (ledge.left.point.x, ledge.right.point.x, ledge.left.point.y)
  left < right
    and ledge.right.point.y == y
    and (every x in left..right {
      is_inside(shape, x, y) == ledge.is_floor and is_inside(shape, x, y - 1) != ledge.is_floor
    })
    and ends_beside(shape, left - 1, y, ledge.left, ledge.is_floor)
    and ends_beside(shape, right, y, ledge.right, ledge.is_floor)
}

// Column x is just past a ledge's corner. The ledge doesn't go on there, and the corner is inward
// if the shape is both above and below.
spec fn ends_beside(shape: Shape, x: Int, y: Int, corner: Corner, is_floor: Bool) -> Bool {
  (is_above, is_below) = (is_inside(shape, x, y), is_inside(shape, x, y - 1))
  (is_above != is_floor or is_below == is_floor) and corner.is_inward == (is_above and is_below)
}

// The ledges are in order, and there's one wherever the shape has a floor or a ceiling.
pub spec fn lists_ledges(ledges: [Ledge], shape: Shape) -> Bool {
  (every ledge in ledges { is_ledge(shape, ledge) })
    and (every j in 0..ledges.size {
      every i in 0..j { not is_before(ledges[j].left.point, ledges[i].right.point) }
    })
    and every square: Square {
      if is_inside(shape, square.x, square.y) != is_inside(shape, square.x, square.y - 1) {
        any ledge in ledges {
          ledge.left.point.y == square.y and ledge.left.point.x <= square.x < ledge.right.point.x
        }
      }
    }
}

// The cuts are all of the shape's horizontal joining cuts, once each.
pub spec fn lists_horizontal_cuts(cuts: [Cut], shape: Shape) -> Bool {
  cuts.all_distinct(cut => cut) and every cut: Cut {
    cuts.has(cut) == (is_joining(shape, cut) and cut.low.y == cut.high.y)
  }
}

pub fn Survey.of(shape: Shape) -> Survey {
  claim lists_ledges(result.ledges, shape)
  claim lists_horizontal_cuts(result.cuts, shape)

  sides = horizontal_sides(shape)
  var survey = Survey {}, walls = Walls {}
  for at, side in sides {
    invariant are_walls(walls, sides[..at])  // Each ledge and cut is read off the walls.
    invariant are_ledges(survey.ledges, sides[..at], shape)
    invariant are_cuts(survey.cuts, sides, at, shape)

    nearest = walls.nearest_left_of(side.left.x)
    starts_inside = nearest is some(wall) and wall.has_shape_on_right
    proof beside_nearest(walls, sides[..at], side.left.x, nearest)
    proof gap_before(shape, sides, at, walls, nearest)
    if starts_inside
        and sides[..at].last()?.right is some(previous)
        and previous.y == side.left.y
        and nearest is some(wall)
        and wall.x <= previous.x {
      survey.cuts.push(Block { low: previous, high: side.left })
    }

    spec earlier = walls
    proof before_pass(shape, sides, at, walls, survey.ledges)
    walls.pass(side, starts_inside, edit survey.ledges, proof_only(shape))
    proof after_pass(shape, sides, at, earlier, walls)
  }

  proof none_is_missed(shape, sides, survey.ledges)
  proof no_cut_is_missed(shape, sides, survey.cuts)
  survey
}

data Wall { x: Int, has_shape_on_right: Bool }

// The vertical sides that cross the sweep line. Partway along a row, the line runs just above the
// ledges that it has passed, and just below the rest.
type Walls { by_x: sorted.SortedMap<Int, Wall> = sorted.SortedMap.new() }
  claim @by_x.is_valid()
  claim every x: Int {
    if @by_x.value_of(x) is some(wall) { wall.x == x }
  }

fn Walls.nearest_left_of(self, x: Int) -> Wall? {
  claim is_nearest(self, x, result)

  @by_x.iter().less_than(x).descending().first()?.value
}

// Returns the x of the first wall to the right of this x.
fn Walls.next_after(self, x: Int) -> Int? {
  claim if result is some(next) { x < next and @by_x.value_of(next) is not none }
  claim every other: Int {
    if x < other and @by_x.value_of(other) is not none { result is some(next) and next <= other }
  }

  @by_x.iter().greater_than(x).first()?.value.x
}

// Moves the sweep line over a side, and adds its ledges. `starts_inside` says if the shape lies
// just to its left. An end is inward exactly when the side, carried on past it, would run into the
// shape.
fn Walls.pass(
  edit self,
  side: Side,
  starts_inside: Bool,
  edit ledges: List<Ledge>,
  shape: ProofOnly<Shape>,
) {
  proved require is_whole(shape, side), is_below(self, shape, side)
  proved require starts_inside == is_inside(shape, side.left.x - 1, side.left.y)
  proved require are_ledges_up_to(ledges, side.left, shape)
  claim are_ledges_up_to(ledges, side.right, shape)
  claim has_passed(old self, self, shape, side.left, side.right)

  spec earlier = self
  var left = Corner { point: side.left, is_inward: starts_inside }
  var is_floor = @turn(side.left.x, starts_inside)

  // A wall crosses the side at each pinch. There a floor turns into a ceiling, or the reverse.
  while @next_after(left.point.x) is some(x) and x < side.right.x {
    // The ledges and the walls are right as far as `left`, where the next ledge begins.
    invariant left.point.y == side.left.y and side.left.x <= left.point.x < side.right.x
    invariant is_floor == is_inside(shape, left.point.x, side.left.y)
    invariant ends_beside(shape, left.point.x - 1, side.left.y, left, is_floor)
    invariant are_ledges_up_to(ledges, left.point, shape)
    invariant has_passed(earlier, self, shape, side.left, left.point)

    pinch = Corner { point: Point { x, y: side.left.y }, is_inward: false }
    proof no_wall_between(shape, side, earlier, left.point.x, x)
    proof one_more_ledge(shape, ledges, Ledge { left, right: pinch, is_floor })
    ledges.push(Ledge { left, right: pinch, is_floor })
    (left, is_floor) = (pinch, not is_floor)
    _ = @by_x.put(x, Wall { x, has_shape_on_right: is_floor })
  }

  proof no_wall_between(shape, side, earlier, left.point.x, side.right.x)
  right = Corner { point: side.right, is_inward: @turn(side.right.x, is_floor) }
  proof one_more_ledge(shape, ledges, Ledge { left, right, is_floor })
  ledges.push(Ledge { left, right, is_floor })
}

// Ends the wall at a corner's x, or begins one if there's none. It's told if the shape lies above
// the row on the corner's left, and returns whether it does on the right.
fn Walls.turn(edit self, x: Int, has_shape_on_left: Bool) -> Bool {
  if @by_x.remove(x) is not none { return has_shape_on_left }
  _ = @by_x.put(x, Wall { x, has_shape_on_right: not has_shape_on_left })
  not has_shape_on_left
}
