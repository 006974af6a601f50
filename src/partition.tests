import ./outlines { read_outlines }

fn rectangles(input: Str, preferred: Direction) -> Text {
  listed(Partition.of(Shape.read(input), preferred))
}

fn listed(partition: Partition) -> Text {
  partition.rectangles.map(part => "{part.low} {part.high}").join("; ")
}

// Skips the test for touching, which only applies to written outlines.
fn pinched(input: Str, preferred: Direction) -> Text {
  partition = Partition.of(Shape { outlines: read_outlines(input) }, preferred)
  "{partition.pieces} pieces, {partition.holes} holes: {listed(partition)}"
}

test "a rectangle is left whole" {
  expect rectangles("0,0 4,0 4,3 0,3", each(Direction.all)) == "0,0 4,3"
}

test "a lone inward corner gets a single cut, in the preferred direction" {
  ell = "0,0 2,0 2,1 1,1 1,2 0,2"
  expect rectangles(ell, :horizontal) == "0,0 2,1; 0,1 1,2"
  expect rectangles(ell, :vertical) == "0,0 1,2; 1,0 2,1"
}

test "the preference settles a tie between joining cuts" {
  cross = "1,0 2,0 2,1 3,1 3,2 2,2 2,3 1,3 1,2 0,2 0,1 1,1"
  expect rectangles(cross, :horizontal) == "1,0 2,1; 0,1 3,2; 1,2 2,3"
  expect rectangles(cross, :vertical) == "1,0 2,3; 0,1 1,2; 2,1 3,2"
}

test "a frame takes four rectangles" {
  expect rectangles("0,0 3,0 3,3 0,3\n1,1 2,1 2,2 1,2", :horizontal)
    == "0,0 3,1; 0,1 1,2; 2,1 3,2; 0,2 3,3"
}

test "an H is cut vertically whatever the preference, which saves two rectangles" {
  expect rectangles("0,0 1,0 1,1 2,1 2,0 3,0 3,3 2,3 2,2 1,2 1,3 0,3", each(Direction.all))
    == "0,0 1,3; 2,0 3,3; 1,1 2,2"
}

test "an H below and to the left of 0,0 takes three rectangles too" {
  input = "-10,-10 -9,-10 -9,-9 -8,-9 -8,-10 -7,-10 -7,-7 -8,-7 -8,-8 -9,-8 -9,-7 -10,-7"
  expect rectangles(input, each(Direction.all)) == "-10,-10 -9,-7; -8,-10 -7,-7; -9,-9 -8,-8"
}

test "coordinates may be as far apart as 64 bits allow" {
  (least, most) = (Int.min_value(), Int.max_value())
  expect rectangles(
    "{least},{least} {most},{least} {most},0 0,0 0,{most} {least},{most}",
    :horizontal,
  ) == "{least},{least} {most},0; {least},0 0,{most}"
}

test "squares that meet at a corner are two pieces" {
  preferred = each(Direction.all)
  expect pinched("0,0 1,0 1,1 0,1\n1,1 2,1 2,2 1,2", preferred)
    == "2 pieces, 0 holes: 0,0 1,1; 1,1 2,2"
  expect pinched("1,0 2,0 2,1 1,1\n0,1 1,1 1,2 0,2", preferred)
    == "2 pieces, 0 holes: 1,0 2,1; 0,1 1,2"
}

test "a ring that only closes at a corner has no hole" {
  ring = "0,0 2,0 2,1 1,1 1,2 2,2 2,1 3,1 3,3 0,3"
  expect pinched(ring, :horizontal) == "1 pieces, 0 holes: 0,0 2,1; 0,1 1,2; 2,1 3,2; 0,2 3,3"
  expect pinched(ring, :vertical) == "1 pieces, 0 holes: 0,0 1,3; 1,0 2,1; 2,1 3,3; 1,2 2,3"
}
