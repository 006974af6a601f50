import ./samples { block }

type Small = Int where 0 <= it <= 5

test "blocks share a point even if only their corners coincide" {
  expect shared_point([block(2, 2, 4, 4), block(0, 0, 2, 2)]) == Point { x: 2, y: 2 }
  expect shared_point([block(3, 2, 4, 4), block(0, 0, 2, 2)]) is none
}

test "a tall block is found behind short ones" {
  blocks = [block(0, 0, 0, 9), block(2, 0, 2, 1), block(4, 0, 4, 1), block(0, 5, 6, 5)]
  expect shared_point(blocks) == Point { x: 0, y: 5 }
}

test "agrees with painting each point" (corners: List<(Small, Small, Small, Small)>) {
  blocks = corners.map(((x, y, width, height)) => block(x, y, x + width / 2, y + height / 2))
  var paint = Map<Point, Int>()
  for painted in blocks {
    for x in painted.low.x..=painted.high.x {
      for y in painted.low.y..=painted.high.y { paint.increment(Point { x, y }) }
    }
  }

  match shared_point(blocks) {
    some(point) => expect paint.get(point) is some(coats) and coats > 1
    none => expect paint.all((_, coats) => coats == 1)
  }
}
