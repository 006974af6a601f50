const square = "0,0 9,0 9,9 0,9"

fn verdict(input: Str) -> Text {
  _ = Shape.read(input) catch e { return "{e}" }
  "accepted"
}

test "holes, islands, separate pieces and points along an edge are accepted" {
  expect verdict("{square}\n1,1 8,1 8,8 1,8\n2,2 2,7 7,7 7,2\n10,0 11,0 12,0 12,1 10,1")
    == "accepted"
}

test "an input with no outline is refused" {
  expect verdict(each("", "# nothing\n\n")) == "the input has no outline"
}

table SelfTouch | outline: Str                      | point: Str {
  crossing      | "0,1 3,1 3,2 1,2 1,0 0,0"         | "1,1"
  pinch         | "0,0 1,0 1,1 2,1 2,2 1,2 1,1 0,1" | "1,1"
  spike         | "0,0 2,0 3,0 2,0 2,2 0,2"         | "2,0"
  first_spike   | "3,0 2,0 2,2 0,2 0,0"             | "2,0"
  shared_wall   | "0,0 4,0 4,2 3,2 3,0 1,0 1,2 0,2" | "2,0"
  flat          | "0,0 1,0 2,0 3,0"                 | "2,0"
  twice_round   | "0,0 1,0 1,1 0,1 0,0 1,0 1,1 0,1" | "0,0"
}

test "an outline that touches itself is refused" {
  case = each(SelfTouch.all)
  expect verdict(case.outline) == "line 1: the outline touches itself at {case.point}"
}

table Neighbor  | outline: Str          | point: Str {
  at_a_corner   | "9,9 12,9 12,12 9,12" | "9,9"
  along_an_edge | "9,3 12,3 12,4 9,4"   | "9,3"
  from_inside   | "3,3 4,3 4,9 3,9"     | "3,9"
  across        | "-1,3 10,3 10,4 -1,4" | "9,3"
  on_top_of_it  | "0,0 9,0 9,9 0,9"     | "0,0"
}

test "an outline that touches another is refused" {
  case = each(Neighbor.all)
  expect verdict("{square}\n\n{case.outline}")
    == "line 3: the outline touches the one on line 1 at {case.point}"
}
