part of survey

// Whether the sweep line is inside the shape at column x, once it has passed these sides.
spec fn is_line_inside(passed: [Side], x: Int) -> Bool {
  opaque
  passed.count(side => side.left.x <= x < side.right.x) % 2 == 1
}

// There's a wall just where the sweep line goes into the shape or out of it.
spec fn are_walls(walls: Walls, passed: [Side]) -> Bool {
  every x: Int {
    walls.by_x.value_of(x)
      == wall_between(x, is_line_inside(passed, x - 1), is_line_inside(passed, x))
  }
}

spec fn wall_between(x: Int, left: Bool, right: Bool) -> Wall? {
  require Int.min_value() <= x <= Int.max_value()

  if left == right { none } else { Wall { x, has_shape_on_right: right } }
}

spec fn are_ledges(ledges: [Ledge], sides: [Side], shape: Shape) -> Bool {
  ledges.size == sides.size and every i in 0..ledges.size {
    ledges[i].left.point == sides[i].left
      and ledges[i].right.point == sides[i].right
      and is_ledge(shape, ledges[i])
  }
}

spec fn is_nearest(walls: Walls, x: Int, nearest: Wall?) -> Bool {
  (if nearest is some(wall) { wall.x < x and walls.by_x.value_of(wall.x) == wall } else { true })
    and every other: Int {
      if other < x and walls.by_x.value_of(other) is not none {
        nearest is some(wall) and other <= wall.x
      }
    }
}

// The sweep line is the same all the way back to the nearest wall.
proof fn beside_nearest(walls: Walls, passed: [Side], x: Int, nearest: Wall?) {
  require Int.min_value() <= x <= Int.max_value()
  require are_walls(walls, passed), is_nearest(walls, x, nearest)

  spec from = if nearest is some(wall) { wall.x } else { Int.min_value() - 1 }
  spec is_in = nearest is some(wall) and wall.has_shape_on_right
  claim every column in from..x { is_line_inside(passed, column) == is_in }
  claim is_line_inside(passed, x - 1) == is_in

  no_change(passed, from, x)
}

proof fn no_change(passed: [Side], from: Int, to: Int) {
  require every x in from + 1..to { is_line_inside(passed, x) == is_line_inside(passed, x - 1) }
  claim every x in from..to { is_line_inside(passed, x) == is_line_inside(passed, from) }
  decreases max(to - from, 0)

  if from < to { no_change(passed, from, to - 1) }
}

// The sweep line is in a row if the sides that it has passed are those at or below that row.
proof fn line_in_row(shape: Shape, sides: [Side], at: Int, x: Int, y: Int) {
  require lists_sides(sides, shape), 0 <= at <= sides.size
  require every i in 0..sides.size {
    if sides[i].left.x <= x < sides[i].right.x { (i < at) == (sides[i].left.y <= y) }
  }

  claim is_line_inside(sides[..at], x) == is_inside(shape, x, y)

  prove below(sides[at..], x, y) == 0
}

proof fn one_more_side(passed: [Side], side: Side, x: Int) {
  claim is_line_inside(passed + [side], x)
    == (is_line_inside(passed, x) != (side.left.x <= x < side.right.x))
}

// What's above and below a column, from the end of the side before this one to just past this one.
proof fn column_near_side(shape: Shape, sides: [Side], at: Int, x: Int) {
  require lists_sides(sides, shape), 0 <= at < sides.size

  spec side = sides[at]

  require x <= side.right.x
  require at == 0 or sides[at - 1].right.y < side.left.y or sides[at - 1].right.x <= x

  claim is_inside(shape, x, side.left.y - 1) == is_line_inside(sides[..at], x)
  claim is_inside(shape, x, side.left.y)
    == (is_line_inside(sides[..at], x) != (side.left.x <= x < side.right.x))

  line_in_row(shape, sides, at + 1, x, side.left.y)
}

proof fn none_is_missed(shape: Shape, sides: [Side], ledges: [Ledge]) {
  require lists_sides(sides, shape), are_ledges(ledges, sides, shape)
  claim lists_ledges(ledges, shape)
}

// Whether a cut could join this side to the one before it.
spec fn is_joined(shape: Shape, sides: [Side], at: Int) -> Bool {
  opaque
  0 < at < sides.size and runs_across(shape, sides[at - 1].right, sides[at].left)
}

spec fn spans_gap(cut: Cut, sides: [Side], at: Int) -> Bool {
  0 < at < sides.size and cut.low == sides[at - 1].right and cut.high == sides[at].left
}

// The cuts are those that join the first `count` sides, once each.
spec fn are_cuts(cuts: [Cut], sides: [Side], count: Int, shape: Shape) -> Bool {
  opaque
  cuts.all_distinct(cut => cut)
    and (every cut in cuts {
      any at in 0..count { spans_gap(cut, sides, at) and is_joined(shape, sides, at) }
    })
    and every at in 0..count {
      if is_joined(shape, sides, at) {
        any cut in cuts { spans_gap(cut, sides, at) }
      }
    }
}

// A gap is inside the shape if its right end is, and no wall stands in it.
proof fn gap_before(shape: Shape, sides: [Side], at: Int, walls: Walls, nearest: Wall?) {
  require lists_sides(sides, shape), 0 <= at < sides.size
  require are_walls(walls, sides[..at]), is_nearest(walls, sides[at].left.x, nearest)
  claim is_joined(shape, sides, at)
    == (at > 0
      and sides[at - 1].right.y == sides[at].left.y
      and nearest is some(wall)
      and wall.has_shape_on_right
      and wall.x <= sides[at - 1].right.x)

  if at > 0 and sides[at - 1].right.y == sides[at].left.y {
    spec from = sides[at - 1].right.x
    spec to = sides[at].left.x
    spec y = sides[at].left.y
    beside_nearest(walls, sides[..at], to, nearest)
    prove every x in from..to {
      is_inside(shape, x, y) == is_line_inside(sides[..at], x)
        and is_inside(shape, x, y - 1) == is_line_inside(sides[..at], x)
    } by {
      column_near_side(shape, sides, at, x)
    }
  }
}

// A joining cut ends at two ledges, and no ledge lies between them.
proof fn cut_spans_a_gap(shape: Shape, sides: [Side], ledges: [Ledge], cut: Cut) {
  require are_ledges(ledges, sides, shape), lists_ledges(ledges, shape)
  require is_joining(shape, cut), cut.low.y == cut.high.y
  claim any at in 0..sides.size { spans_gap(cut, sides, at) and is_joined(shape, sides, at) }

  spec y = cut.low.y
  spec first = ledge_at(ledges, cut.low.x - 1, y)
  spec second = ledge_at(ledges, cut.high.x, y)

  // Each inward corner has a floor or a ceiling just beyond the cut.
  ledge_is_there(shape, ledges, cut.low.x - 1, y)
  ledge_is_there(shape, ledges, cut.high.x, y)
  prove ledges[first].right.point == cut.low and ledges[second].left.point == cut.high
  prove first < second
  if first + 1 < second {
    spec between = ledges[first + 1]
    prove is_before(cut.low, between.left.point) and is_before(between.right.point, cut.high)
    prove is_inside(shape, between.left.point.x, y) != is_inside(shape, between.left.point.x, y - 1)
  }
}

// The position of the ledge that the square stands on.
spec fn ledge_at(ledges: [Ledge], x: Int, y: Int) -> Int {
  opaque
  ledges.find_where(
    ledge => ledge.left.point.y == y and ledge.left.point.x <= x < ledge.right.point.x
  ) else -1
}

proof fn ledge_is_there(shape: Shape, ledges: [Ledge], x: Int, y: Int) {
  require lists_ledges(ledges, shape), is_inside(shape, x, y) != is_inside(shape, x, y - 1)

  spec at = ledge_at(ledges, x, y)
  claim 0 <= at < ledges.size and is_ledge(shape, ledges[at])
  claim ledges[at].left.point.y == y and ledges[at].left.point.x <= x < ledges[at].right.point.x
}

proof fn no_cut_is_missed(shape: Shape, sides: [Side], ledges: [Ledge], cuts: [Cut]) {
  require are_ledges(ledges, sides, shape),
    lists_ledges(ledges, shape),
    are_cuts(cuts, sides, sides.size, shape)
  claim lists_horizontal_cuts(cuts, shape)

  prove every cut: Cut {
    if is_joining(shape, cut) and cut.low.y == cut.high.y { cuts.has(cut) }
  } by {
    cut_spans_a_gap(shape, sides, ledges, cut)
  }
}
