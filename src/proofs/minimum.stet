part of minimum

// The position of the rectangle that has the square, or -1 if none has.
spec fn owner(rectangles: [Rectangle], x: Int, y: Int) -> Int {
  opaque

  claim -1 <= result < rectangles.size
  claim if result >= 0 { holds(rectangles[result], x, y) }

  rectangles.find_where(rectangle => holds(rectangle, x, y)) else -1
}

spec fn holds(rectangle: Rectangle, x: Int, y: Int) -> Bool {
  rectangle.low.x <= x < rectangle.high.x and rectangle.low.y <= y < rectangle.high.y
}

proof fn owner_of_square(shape: Shape, rectangles: [Rectangle], x: Int, y: Int) {
  require covers_exactly(rectangles, shape)
  require x <= Int.max_value(), y <= Int.max_value()
  claim (owner(rectangles, x, y) >= 0) == is_inside(shape, x, y)
  claim every i in 0..rectangles.size {
    if holds(rectangles[i], x, y) { owner(rectangles, x, y) == i }
  }
}

// Whether a rectangle's side runs along the unit step to the right of x,y.
spec fn is_side_across(rectangles: [Rectangle], x: Int, y: Int) -> Bool {
  owner(rectangles, x, y) != owner(rectangles, x, y - 1)
}

// The same, for the step up from x,y.
spec fn is_side_up(rectangles: [Rectangle], x: Int, y: Int) -> Bool {
  owner(rectangles, x, y) != owner(rectangles, x - 1, y)
}

// Whether sides run both left and right from x,y.
spec fn is_barred(rectangles: [Rectangle], x: Int, y: Int) -> Bool {
  is_side_across(rectangles, x - 1, y) and is_side_across(rectangles, x, y)
}

spec fn is_low_corner(rectangles: [Rectangle], point: Point) -> Bool {
  opaque
  any rectangle in rectangles { rectangle.low == point }
}

// All that the proof needs to know of the four squares around a point.
proof fn look_around(shape: Shape, rectangles: [Rectangle], point: Point) {
  require covers_exactly(rectangles, shape)

  spec upper_left = owner(rectangles, point.x - 1, point.y)
  spec upper_right = owner(rectangles, point.x, point.y)
  spec lower_left = owner(rectangles, point.x - 1, point.y - 1)
  spec lower_right = owner(rectangles, point.x, point.y - 1)
  claim (upper_left >= 0) == is_inside(shape, point.x - 1, point.y)
  claim (upper_right >= 0) == is_inside(shape, point.x, point.y)
  claim (lower_left >= 0) == is_inside(shape, point.x - 1, point.y - 1)
  claim (lower_right >= 0) == is_inside(shape, point.x, point.y - 1)

  // A rectangle that has two opposite squares has all four.
  claim if upper_left == lower_right >= 0 or upper_right == lower_left >= 0 {
    upper_left == upper_right == lower_left == lower_right
  }

  claim if upper_right >= 0 and upper_right != upper_left and upper_right != lower_right {
    is_low_corner(rectangles, point)
  }

  // These are the four squares.
  owner_of_square(shape, rectangles, point.x - 1, point.y)
  owner_of_square(shape, rectangles, point.x, point.y)
  owner_of_square(shape, rectangles, point.x, point.y - 1)
  owner_of_square(shape, rectangles, point.x - 1, point.y - 1)
}

// Of a joining cut, whether it counts as made. A horizontal one does if sides run all along it. A
// vertical one only has to be clear of those, so that two which count never meet.
spec fn is_made(rectangles: [Rectangle], cut: Cut) -> Bool {
  if cut.low.y == cut.high.y {
    every x in cut.low.x..cut.high.x { is_side_across(rectangles, x, cut.low.y) }
  } else {
    every y in cut.low.y..=cut.high.y { not is_barred(rectangles, cut.low.x, y) }
  }
}

proof fn two_made_cuts(shape: Shape, rectangles: [Rectangle], a: Cut, b: Cut, point: Point) {
  require covers_exactly(rectangles, shape)
  require is_joining(shape, a), is_made(rectangles, a), a.has(point)
  require is_joining(shape, b), is_made(rectangles, b), b.has(point)
  claim a == b

  // Whether the point is barred says which way each cut runs, so the two are parallel.
  made_cut_at(shape, rectangles, a, point)
  made_cut_at(shape, rectangles, b, point)
  region.parallel_cuts_never_meet(shape, a, b)
}

proof fn made_cut_at(shape: Shape, rectangles: [Rectangle], cut: Cut, point: Point) {
  require covers_exactly(rectangles, shape)
  require is_joining(shape, cut), is_made(rectangles, cut), cut.has(point)
  claim is_barred(rectangles, point.x, point.y) == (cut.low.y == cut.high.y)

  look_around(shape, rectangles, point)
}

proof fn made_cuts_never_meet(
  shape: Shape,
  rectangles: [Rectangle],
  joining_cuts: [Cut],
  made: [Cut],
) {
  require covers_exactly(rectangles, shape), lists_joining_cuts(joining_cuts, shape)
  require made == joining_cuts.filter(cut => is_made(rectangles, cut))
  claim can_make(made, joining_cuts)

  prove made.all_distinct(cut => cut)
  prove every cut in made {
    joining_cuts.has(cut) and is_joining(shape, cut) and is_made(rectangles, cut)
  }

  prove every point: Point { made.count(cut => cut.has(point)) <= 1 } by {
    if made.first_where(cut => cut.has(point)) is some(first) {
      prove every cut in made {
        if cut.has(point) { cut == first }
      } by {
        two_made_cuts(shape, rectangles, cut, first, point)
      }
    }
  }
}

// A cut that goes left ends here, against a side that it meets squarely.
spec fn ends_going_left(rectangles: [Rectangle], x: Int, y: Int) -> Bool {
  owner(rectangles, x, y - 1) >= 0 and not is_side_across(rectangles, x - 1, y)
}

spec fn ends_going_down(rectangles: [Rectangle], x: Int, y: Int) -> Bool {
  owner(rectangles, x - 1, y) >= 0 and is_barred(rectangles, x, y)
}

// The sides around a rectangle's low corner say which way its anchor lies.
spec fn leads_to(shape: Shape, rectangles: [Rectangle], anchor: Point, low: Point) -> Bool {
  if ends_going_left(rectangles, low.x, low.y) {
    runs_across(shape, low, anchor)
  } else if ends_going_down(rectangles, low.x, low.y) {
    runs_up(shape, low, anchor)
  } else {
    low == anchor
  }
}

spec fn has_rectangle(shape: Shape, rectangles: [Rectangle], anchor: Point) -> Bool {
  opaque
  any rectangle in rectangles { leads_to(shape, rectangles, anchor, rectangle.low) }
}

spec fn has_cut(shape: Shape, rectangles: [Rectangle], anchor: Point) -> Bool {
  opaque
  any cut: Cut {
    is_joining(shape, cut) and is_made(rectangles, cut) and cut.high == anchor
  }
}

proof fn follow_left(shape: Shape, rectangles: [Rectangle], anchor: Point, at: Point) {
  require covers_exactly(rectangles, shape), is_inward(shape, anchor)
  require runs_across(shape, at, anchor)
  require every x in at.x..anchor.x { is_side_across(rectangles, x, at.y) }
  claim has_rectangle(shape, rectangles, anchor) or has_cut(shape, rectangles, anchor)
  decreases at.x - Int.min_value()

  look_around(shape, rectangles, at)

  // It stops where the sides do, which is a low corner, or at the far end of a joining cut.
  if is_side_across(rectangles, at.x - 1, at.y) and not is_inward(shape, at) {
    follow_left(shape, rectangles, anchor, Point { x: at.x - 1, y: at.y })
  }
}

proof fn follow_down(shape: Shape, rectangles: [Rectangle], anchor: Point, at: Point) {
  require covers_exactly(rectangles, shape), is_inward(shape, anchor)
  require runs_up(shape, at, anchor), is_side_up(rectangles, at.x, at.y)
  require every y in at.y + 1..=anchor.y { not is_barred(rectangles, at.x, y) }
  claim has_rectangle(shape, rectangles, anchor) or has_cut(shape, rectangles, anchor)
  decreases at.y - Int.min_value()

  look_around(shape, rectangles, at)

  // It stops at the first bar across its way, which is a low corner, or at the far end of a cut.
  if not is_barred(rectangles, at.x, at.y) and not is_inward(shape, at) {
    follow_down(shape, rectangles, anchor, Point { x: at.x, y: at.y - 1 })
  }
}

// Every anchor leads somewhere. A horizontal cut is followed if there is one, and an anchor with no
// cut to follow is itself a low corner.
proof fn follow(shape: Shape, rectangles: [Rectangle], anchor: Point) {
  require covers_exactly(rectangles, shape), is_anchor(shape, anchor)
  claim has_rectangle(shape, rectangles, anchor) or has_cut(shape, rectangles, anchor)

  spec x = anchor.x
  spec y = anchor.y
  look_around(shape, rectangles, anchor)
  if is_inside(shape, x - 1, y) and is_side_across(rectangles, x - 1, y) {
    follow_left(shape, rectangles, anchor, Point { x: x - 1, y })
  } else if is_inside(shape, x, y - 1) and not is_barred(rectangles, x, y) {
    follow_down(shape, rectangles, anchor, Point { x, y: y - 1 })
  }
}

// Between a low corner and its anchor the shape is on all sides, so no other anchor is there.
proof fn one_anchor_each(shape: Shape, rectangles: [Rectangle], a: Point, b: Point, low: Point) {
  require is_anchor(shape, a), leads_to(shape, rectangles, a, low)
  require is_anchor(shape, b), leads_to(shape, rectangles, b, low)
  claim a == b
}

// Numbers what the anchors lead to: first the rectangles, and then the cuts.
spec fn destination(shape: Shape, rectangles: [Rectangle], made: [Cut], anchor: Point) -> Int {
  opaque
  rectangles.find_where(rectangle => leads_to(shape, rectangles, anchor, rectangle.low))
    else (rectangles.size + (made.find_where(cut => cut.high == anchor) else made.size))
}

proof fn arrives(shape: Shape, rectangles: [Rectangle], made: [Cut], anchor: Point) {
  require covers_exactly(rectangles, shape), is_anchor(shape, anchor)
  require every cut: Cut {
    if is_joining(shape, cut) and is_made(rectangles, cut) { made.has(cut) }
  }

  spec at = destination(shape, rectangles, made, anchor)
  claim 0 <= at < rectangles.size + made.size
  claim if at < rectangles.size {
    leads_to(shape, rectangles, anchor, rectangles[at].low)
  } else {
    made[at - rectangles.size].high == anchor
  }

  follow(shape, rectangles, anchor)
}

proof fn count_anchors(shape: Shape, rectangles: [Rectangle], anchors: [Point], made: [Cut]) {
  require covers_exactly(rectangles, shape)
  require anchors.all_distinct(anchor => anchor),
    every anchor in anchors { is_anchor(shape, anchor) }
  require every cut: Cut {
    if is_joining(shape, cut) and is_made(rectangles, cut) { made.has(cut) }
  }

  claim anchors.size <= rectangles.size + made.size

  prove every anchor in anchors {
    0 <= destination(shape, rectangles, made, anchor) < rectangles.size + made.size
  } by {
    arrives(shape, rectangles, made, anchor)
  }

  prove every i in 0..anchors.size {
    every j in 0..i {
      destination(shape, rectangles, made, anchors[i])
        != destination(shape, rectangles, made, anchors[j])
    }
  } by {
    arrives(shape, rectangles, made, anchors[i])
    arrives(shape, rectangles, made, anchors[j])

    // A cut has only one high end, so only a rectangle might be shared.
    spec at = destination(shape, rectangles, made, anchors[i])
    if at < rectangles.size and at == destination(shape, rectangles, made, anchors[j]) {
      one_anchor_each(shape, rectangles, anchors[i], anchors[j], rectangles[at].low)
    }
  }

  pigeonhole_in_range(
    anchors,
    anchor => destination(shape, rectangles, made, anchor),
    0,
    rectangles.size + made.size,
  )
}
