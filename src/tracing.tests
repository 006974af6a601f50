fn traced(input: Str) -> Text {
  shape = trace_shape(TileMap.read(input), "#D") else return "nothing"
  shape.outlines.map(outline => outline.edges.map(edge => "{edge.from}").join(" ")).join("; ")
}

test "an outline has just the corners, and goes round all the kinds that are asked for" {
  expect traced("#D#~\nD##") == "0,2 3,2 3,0 0,0"
  expect traced("~. ") == "nothing"
}

test "tiles that meet at a corner have an outline each" {
  expect traced("#.\n.#") == "0,1 1,1 1,0 0,0; 1,2 2,2 2,1 1,1"
}

test "gaps that meet at a corner share an outline" {
  expect traced("####\n#.##\n##.#\n####") == "0,4 4,4 4,0 0,0; 2,2 3,2 3,3 2,3 2,2 1,2 1,1 2,1"
}
