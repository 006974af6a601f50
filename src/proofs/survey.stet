part of survey

// Whether the sweep line is inside the shape at column x, once it has passed these sides.
spec fn is_line_inside(passed: [Side], x: Int) -> Bool {
  opaque
  passed.count(side => side.left.x <= x < side.right.x) % 2 == 1
}

// There's a wall just where the sweep line goes into the shape or out of it.
spec fn are_walls(walls: Walls, passed: [Side]) -> Bool {
  every x: Int {
    walls.by_x.value_of(x)
      == wall_between(x, is_line_inside(passed, x - 1), is_line_inside(passed, x))
  }
}

spec fn wall_between(x: Int, left: Bool, right: Bool) -> Wall? {
  require Int.min_value() <= x <= Int.max_value()

  if left == right { none } else { Wall { x, has_shape_on_right: right } }
}

// There's a wall at x just if row y goes into the shape or out of it there.
spec fn matches_row(walls: Walls, shape: Shape, x: Int, y: Int) -> Bool {
  require Int.min_value() <= x <= Int.max_value()

  walls.by_x.value_of(x) == wall_between(x, is_inside(shape, x - 1, y), is_inside(shape, x, y))
}

// The square stands on a floor or a ceiling.
spec fn is_on_side(shape: Shape, x: Int, y: Int) -> Bool {
  is_inside(shape, x, y) != is_inside(shape, x, y - 1)
}

spec fn is_whole(shape: Shape, side: Side) -> Bool {
  (every x in side.left.x..side.right.x { is_on_side(shape, x, side.left.y) })
    and not is_on_side(shape, side.left.x - 1, side.left.y)
    and not is_on_side(shape, side.right.x, side.left.y)
}

spec fn are_ledges(ledges: [Ledge], passed: [Side], shape: Shape) -> Bool {
  if passed.last() is some(last) {
    are_ledges_up_to(ledges, last.right, shape)
  } else {
    ledges.size == 0
  }
}

// This is `lists_ledges`, for the part of the shape that the sweep comes to before `end`.
spec fn are_ledges_up_to(ledges: [Ledge], end: Point, shape: Shape) -> Bool {
  opaque
  (every ledge in ledges {
    is_ledge(shape, ledge) and not is_before(end, ledge.right.point)
  })
    and (every j in 0..ledges.size {
      every i in 0..j { not is_before(ledges[j].left.point, ledges[i].right.point) }
    })
    and every square: Square {
      if is_on_side(shape, square.x, square.y)
          and (square.y < end.y or (square.y == end.y and square.x < end.x)) {
        any ledge in ledges {
          ledge.left.point.y == square.y and ledge.left.point.x <= square.x < ledge.right.point.x
        }
      }
    }
}

spec fn is_nearest(walls: Walls, x: Int, nearest: Wall?) -> Bool {
  (if nearest is some(wall) { wall.x < x and walls.by_x.value_of(wall.x) == wall } else { true })
    and every other: Int {
      if other < x and walls.by_x.value_of(other) is not none {
        nearest is some(wall) and other <= wall.x
      }
    }
}

// The sweep line is the same all the way back to the nearest wall.
proof fn beside_nearest(walls: Walls, passed: [Side], x: Int, nearest: Wall?) {
  require Int.min_value() <= x <= Int.max_value()
  require are_walls(walls, passed), is_nearest(walls, x, nearest)

  spec from = if nearest is some(wall) { wall.x } else { Int.min_value() - 1 }
  spec is_in = nearest is some(wall) and wall.has_shape_on_right
  claim every column in from..x { is_line_inside(passed, column) == is_in }
  claim is_line_inside(passed, x - 1) == is_in

  no_change(passed, from, x)
}

proof fn no_change(passed: [Side], from: Int, to: Int) {
  require every x in from + 1..to { is_line_inside(passed, x) == is_line_inside(passed, x - 1) }
  claim every x in from..to { is_line_inside(passed, x) == is_line_inside(passed, from) }
  decreases max(to - from, 0)

  if from < to { no_change(passed, from, to - 1) }
}

// The sweep line is in a row if the sides that it has passed are those at or below that row.
proof fn line_in_row(shape: Shape, sides: [Side], at: Int, x: Int, y: Int) {
  require lists_sides(sides, shape), 0 <= at <= sides.size
  require every i in 0..sides.size {
    if sides[i].left.x <= x < sides[i].right.x { (i < at) == (sides[i].left.y <= y) }
  }

  claim is_line_inside(sides[..at], x) == is_inside(shape, x, y)

  prove below(sides[at..], x, y) == 0
}

// What's above and below a column, from the end of the side before this one to just past this one.
proof fn column_near_side(shape: Shape, sides: [Side], at: Int, x: Int) {
  require lists_sides(sides, shape), 0 <= at < sides.size

  spec side = sides[at]

  require x <= side.right.x
  require at == 0 or sides[at - 1].right.y < side.left.y or sides[at - 1].right.x <= x

  claim is_inside(shape, x, side.left.y - 1) == is_line_inside(sides[..at], x)
  claim is_inside(shape, x, side.left.y)
    == (is_line_inside(sides[..at], x) != (side.left.x <= x < side.right.x))

  line_in_row(shape, sides, at + 1, x, side.left.y)
}

// Along a side and just past its ends, the sweep line is in the row below until it passes the side.
proof fn around_side(shape: Shape, sides: [Side], at: Int) {
  require lists_sides(sides, shape), 0 <= at < sides.size

  spec side = sides[at]
  claim every x in side.left.x - 1..=side.right.x {
    is_inside(shape, x, side.left.y - 1) == is_line_inside(sides[..at], x)
  }

  claim is_whole(shape, side)

  prove every x in side.left.x..side.right.x { is_on_side(shape, x, side.left.y) } by {
    column_near_side(shape, sides, at, x)
  }
}

// The walls from `left` to `right` have moved up to row y, and the rest are as they were.
spec fn has_passed(before: Walls, after: Walls, shape: Shape, left: Point, right: Point) -> Bool {
  every x: Int {
    if left.x <= x <= right.x {
      matches_row(after, shape, x, left.y)
    } else {
      after.by_x.value_of(x) == before.by_x.value_of(x)
    }
  }
}

spec fn is_below(walls: Walls, shape: Shape, side: Side) -> Bool {
  every x: Int {
    if side.left.x <= x <= side.right.x { matches_row(walls, shape, x, side.left.y - 1) }
  }
}

proof fn before_pass(shape: Shape, sides: [Side], at: Int, walls: Walls, ledges: [Ledge]) {
  require lists_sides(sides, shape), 0 <= at < sides.size
  require are_walls(walls, sides[..at]), are_ledges(ledges, sides[..at], shape)

  spec side = sides[at]
  claim is_whole(shape, side) and is_below(walls, shape, side)
  claim is_inside(shape, side.left.x - 1, side.left.y)
    == is_line_inside(sides[..at], side.left.x - 1)
  claim are_ledges_up_to(ledges, side.left, shape) by { no_side_is_missed(shape, sides) }

  around_side(shape, sides, at)
}

proof fn after_pass(shape: Shape, sides: [Side], at: Int, before: Walls, after: Walls) {
  require lists_sides(sides, shape), 0 <= at < sides.size

  spec side = sides[at]
  spec passed = sides[..at]

  require are_walls(before, passed), has_passed(before, after, shape, side.left, side.right)

  claim are_walls(after, sides[..at + 1])

  prove every x: Int {
    after.by_x.value_of(x)
      == wall_between(x, is_line_inside(passed + [side], x - 1), is_line_inside(passed + [side], x))
  } by {
    if side.left.x <= x <= side.right.x {
      column_near_side(shape, sides, at, x - 1)
      column_near_side(shape, sides, at, x)
    }
  }
}

// With no wall in between, the row below a side is the same from one x to the other.
proof fn no_wall_between(shape: Shape, side: Side, walls: Walls, from: Int, to: Int) {
  require is_below(walls, shape, side), side.left.x <= from < to <= side.right.x
  require every x: Int {
    if from < x < to { walls.by_x.value_of(x) is none }
  }

  spec y = side.left.y - 1
  claim every x in from..to { is_inside(shape, x, y) == is_inside(shape, from, y) }
  claim is_inside(shape, to - 1, y) == is_inside(shape, from, y)

  decreases to - from

  if from + 1 < to { no_wall_between(shape, side, walls, from, to - 1) }
}

proof fn one_more_ledge(shape: Shape, ledges: [Ledge], ledge: Ledge) {
  require are_ledges_up_to(ledges, ledge.left.point, shape), is_ledge(shape, ledge)
  claim are_ledges_up_to(ledges + [ledge], ledge.right.point, shape)
}

proof fn no_side_is_missed(shape: Shape, sides: [Side]) {
  require lists_sides(sides, shape)
  claim every square: Square {
    if is_on_side(shape, square.x, square.y) {
      any side in sides {
        side.left.y == square.y and side.left.x <= square.x < side.right.x
      }
    }
  }
}

proof fn none_is_missed(shape: Shape, sides: [Side], ledges: [Ledge]) {
  require lists_sides(sides, shape), are_ledges(ledges, sides, shape)
  claim lists_ledges(ledges, shape)
}

// Whether a cut could join this side to the one before it.
spec fn is_joined(shape: Shape, sides: [Side], at: Int) -> Bool {
  opaque
  0 < at < sides.size and runs_across(shape, sides[at - 1].right, sides[at].left)
}

spec fn spans_gap(cut: Cut, sides: [Side], at: Int) -> Bool {
  0 < at < sides.size and cut.low == sides[at - 1].right and cut.high == sides[at].left
}

// The cuts are those that join the first `count` sides, once each.
spec fn are_cuts(cuts: [Cut], sides: [Side], count: Int, shape: Shape) -> Bool {
  opaque
  cuts.all_distinct(cut => cut)
    and (every cut in cuts {
      any at in 0..count { spans_gap(cut, sides, at) and is_joined(shape, sides, at) }
    })
    and every at in 0..count {
      if is_joined(shape, sides, at) {
        any cut in cuts { spans_gap(cut, sides, at) }
      }
    }
}

// A gap is inside the shape if its right end is, and no wall stands in it.
proof fn gap_before(shape: Shape, sides: [Side], at: Int, walls: Walls, nearest: Wall?) {
  require lists_sides(sides, shape), 0 <= at < sides.size
  require are_walls(walls, sides[..at]), is_nearest(walls, sides[at].left.x, nearest)
  claim is_joined(shape, sides, at)
    == (at > 0
      and sides[at - 1].right.y == sides[at].left.y
      and nearest is some(wall)
      and wall.has_shape_on_right
      and wall.x <= sides[at - 1].right.x)

  if at > 0 and sides[at - 1].right.y == sides[at].left.y {
    spec from = sides[at - 1].right.x
    spec to = sides[at].left.x
    spec y = sides[at].left.y
    beside_nearest(walls, sides[..at], to, nearest)
    prove every x in from..to {
      is_inside(shape, x, y) == is_line_inside(sides[..at], x)
        and is_inside(shape, x, y - 1) == is_line_inside(sides[..at], x)
    } by {
      column_near_side(shape, sides, at, x)
    }
  }
}

// A joining cut ends at two sides, and no side lies between them.
proof fn cut_spans_a_gap(shape: Shape, sides: [Side], cut: Cut) {
  require lists_sides(sides, shape)
  require is_joining(shape, cut), cut.low.y == cut.high.y
  claim any at in 0..sides.size { spans_gap(cut, sides, at) and is_joined(shape, sides, at) }

  spec y = cut.low.y
  spec first = side_at(sides, cut.low.x - 1, y)
  spec second = side_at(sides, cut.high.x, y)

  // Each inward corner has a floor or a ceiling just beyond the cut.
  side_is_there(shape, sides, cut.low.x - 1, y)
  side_is_there(shape, sides, cut.high.x, y)
  prove sides[first].right == cut.low and sides[second].left == cut.high
  if first + 1 < second {
    spec between = sides[first + 1]
    around_side(shape, sides, first + 1)
    prove is_before(cut.low, between.left) and is_before(between.right, cut.high)
    prove is_on_side(shape, between.left.x, y)
  }
}

// The position of the side that the square stands on.
spec fn side_at(sides: [Side], x: Int, y: Int) -> Int {
  opaque
  sides.find_where(side => side.left.y == y and side.left.x <= x < side.right.x) else -1
}

proof fn side_is_there(shape: Shape, sides: [Side], x: Int, y: Int) {
  require lists_sides(sides, shape), is_on_side(shape, x, y)

  spec at = side_at(sides, x, y)
  claim 0 <= at < sides.size and is_whole(shape, sides[at])
  claim sides[at].left.y == y and sides[at].left.x <= x < sides[at].right.x

  around_side(shape, sides, at)
}

proof fn no_cut_is_missed(shape: Shape, sides: [Side], cuts: [Cut]) {
  require lists_sides(sides, shape), are_cuts(cuts, sides, sides.size, shape)
  claim lists_horizontal_cuts(cuts, shape)

  prove every at in 1..sides.size {
    if is_joined(shape, sides, at) {
      is_inward(shape, sides[at - 1].right) and is_inward(shape, sides[at].left)
    }
  } by {
    around_side(shape, sides, at - 1)
    around_side(shape, sides, at)
  }

  prove every cut: Cut {
    if is_joining(shape, cut) and cut.low.y == cut.high.y { cuts.has(cut) }
  } by {
    cut_spans_a_gap(shape, sides, cut)
  }
}
