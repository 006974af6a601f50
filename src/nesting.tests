import ./survey { Survey }

fn holes_in(lines: [Text]) -> Int {
  shape = Shape.read(lines.join("\n"))
  count_holes(shape, Survey.of(shape).ledges)
}

test "every second ring is a hole, from the outside in" {
  count = each(1..=9)
  rings = List.filled_by(
    count,
    i => "{i + 1},{i + 1} {i + 1},{-i - 1} {-i - 1},{-i - 1} {-i - 1},{i + 1}",
  )
  expect holes_in(each(rings, rings.reversed())) == count / 2
}

test "a piece in another's notch isn't a hole" {
  expect holes_in(["0,0 5,0 5,5 4,5 4,1 1,1 1,5 0,5", "2,2 3,2 3,3 2,3"]) == 0
}
