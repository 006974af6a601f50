import ./corners
import ./nesting

fn describe(input: Str) -> Text {
  shape = Shape.read(input)
  survey = Survey.of(shape)
  inward = corners.inward_corners(survey.ledges, proof_only(shape)).size
  holes = nesting.count_holes(shape, survey.ledges)
  counts = "{inward} inward, {shape.outlines.size - holes} pieces, {holes} holes"
  "{counts}: {survey.cuts.map(cut => "{cut}").join("; ")}"
}

test "points along a straight side aren't corners" {
  expect describe("1,0 2,0 3,0 3,1 3,2 0,2 0,0") == "0 inward, 1 pieces, 0 holes: "
}

test "a cross has two horizontal cuts, whichever way round it's drawn" {
  points = "1,0 2,0 2,1 3,1 3,2 2,2 2,3 1,3 1,2 0,2 0,1 1,1".words().list()
  expect describe(each(points.join(" "), points.reversed().join(" ")))
    == "4 inward, 1 pieces, 0 holes: 1,1 2,1; 1,2 2,2"
}

test "an island in a hole is a piece" {
  expect describe("2,2 3,2 3,3 2,3\n0,0 5,0 5,5 0,5\n1,1 4,1 4,4 1,4")
    == "4 inward, 2 pieces, 1 holes: "
}

test "a cut joins two holes unless something is in the way" {
  two_holes = "0,0 9,0 9,9 0,9\n1,2 2,2 2,4 1,4\n7,2 8,2 8,4 7,4"
  expect describe(two_holes) == "8 inward, 1 pieces, 2 holes: 2,2 7,2; 2,4 7,4"
  expect describe("{two_holes}\n4,1 5,1 5,3 4,3") == "12 inward, 1 pieces, 3 holes: 2,4 7,4"
}

test "no cut runs outside the shape" {
  expect describe("0,0 3,0 3,2 2,2 2,1 1,1 1,2 0,2") == "2 inward, 1 pieces, 0 holes: "
}
