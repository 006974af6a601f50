// Compares the whole program, from an input to its report, with the slow model in model.tests.
import random
import ./geometry { Direction }
import ./grids { Grid }
import ./model { ModelMap }
import ./partition { Partition }
import ./report { render }
import ./shape { Shape, Touch }
import ./styles { Style }
import ./tile_map { TileMap }
import ./tracing

// Writes the outlines in any order, each from any point and in either direction. An outline keeps
// none, some or all of the points between its corners.
fn write_input(map: ModelMap, grid: Grid, edit rng: random.Rng) -> Text {
  var lines = List<Text>()
  for outline in map.outlines() {
    share_kept = F64(rng.below(3)) / 2.0
    start = rng.below(outline.size)
    var points = List<Text>()
    for step in start..start + outline.size {
      (x, y) = outline[step % outline.size]
      if is_corner(outline, step) or rng.chance(share_kept) { points.push(grid.write(x, y)) }
    }

    if rng.chance(0.5) { points.reverse() }
    lines.push(points.join(" "))
  }

  rng.shuffle(edit lines)
  lines.join("\n")
}

fn is_corner(outline: [(Int, Int)], step: Int) -> Bool {
  previous = outline[(step - 1).floor_mod(outline.size)]
  next = outline[(step + 1) % outline.size]
  previous.0 != next.0 and previous.1 != next.1
}

fn output_for(input: Str, preferred: Direction) -> Text {
  render(Partition.of(Shape.read(input), preferred), Style { lists_cuts: true })
}

// Returns the rest of each line that begins with the prefix.
fn lines_after(output: Str, prefix: Str) -> List<Text> {
  output.lines().filter(line => line.starts_with(prefix)).map(line => "{line[prefix.size..]}")
}

fn numbers(text: Str) -> List<Int> {
  text.replace(",", " ").words().filter_map(word => word.to_int())
}

fn count_of(output: Str, label: Str) -> Int { numbers(lines_after(output, "{label}: ")[0])[0] }

fn expect_exact_cover(map: ModelMap, output: Str) {
  rectangles = lines_after(output, "rectangle ").map(line => numbers(line))
  expect rectangles.size == count_of(output, "minimum")
  for y in -1..=map.height {
    for x in -1..=map.width {
      coats = rectangles.count(box => box[0] <= x < box[2] and box[1] <= y < box[3])
      expect coats == if map.has(x, y) { 1 } else { 0 }
    }
  }
}

fn expect_true_counts(map: ModelMap, output: Str) {
  (made, single) = (count_of(output, "joining cuts made"), count_of(output, "single cuts"))
  expect count_of(output, "pieces") == map.pieces()
  expect count_of(output, "holes") == map.holes()
  expect count_of(output, "inward corners") == map.inward_corners().size
  expect count_of(output, "joining cuts found") == map.joining_cuts().size
  expect count_of(output, "matched pairs") == map.joining_cuts().size - made
  expect 2 * made + single == map.inward_corners().size
  expect numbers(lines_after(output, "minimum: ")[0])
    == [map.pieces() + made + single - map.holes(), map.pieces(), made, single, map.holes()]
}

fn expect_every_cut_listed(map: ModelMap, output: Str) {
  choices = lines_after(output, "cut ")
  listed = choices.flat_map(line => line.split_text(" instead of ").map(cut => "{cut}"))
  expect listed.sorted() == map.joining_cuts().sorted()
  expect choices.size == count_of(output, "joining cuts made")
}

// The rectangles are split all along each cut that's listed as made. Any other split is a single
// cut, so it has to run in the preferred direction.
fn expect_cuts_made(map: ModelMap, output: Str, preferred: Direction) {
  rectangles = lines_after(output, "rectangle ").map(line => numbers(line))
  made = lines_after(output, "cut ").map(line => numbers(line))
  for y in 0..map.height {
    for x in 0..map.width {
      for (direction, dx, dy) in [(Direction.horizontal, 1, 0), (:vertical, 0, 1)] {
        if not map.has(x, y) or not map.has(x - dy, y - dx) { continue }
        is_split = rectangle_at(rectangles, x, y) != rectangle_at(rectangles, x - dy, y - dx)
        is_on_cut =
          made.any(cut => cut[0] <= x and x + dx <= cut[2] and cut[1] <= y and y + dy <= cut[3])
        expect is_split == is_on_cut or (is_split and direction == preferred)
      }
    }
  }
}

fn rectangle_at(rectangles: [List<Int>], x: Int, y: Int) -> Int? {
  rectangles.find_where(box => box[0] <= x < box[2] and box[1] <= y < box[3])
}

fn expect_in_order(lines: [Text]) {
  expect lines.map(line => numbers(line)).is_sorted_by(ends => (ends[1], ends[0]))
}

fn expect_right(map: ModelMap, output: Str, preferred: Direction, fewest: Int) {
  expect_exact_cover(map, output)
  expect_true_counts(map, output)
  expect_every_cut_listed(map, output)
  expect_cuts_made(map, output, preferred)
  expect_in_order(lines_after(output, "rectangle "))
  expect_in_order(lines_after(output, "cut "))
  expect count_of(output, "minimum") == fewest
}

fn expect_model_agrees(map: ModelMap, grid: Grid, edit rng: random.Rng) {
  fewest = map.fewest_rectangles()
  for preferred in Direction.all {
    output = grid.in_tiles(output_for(write_input(map, grid, edit rng), preferred))
    expect_right(map, output, preferred, fewest)
  }
}

// Gives the map as tiles. If its outlines would be accepted, they have to get the same report.
fn expect_right_as_tiles(map: ModelMap, edit rng: random.Rng) {
  fewest = map.fewest_rectangles()
  shape = tracing.trace_shape(TileMap.read(map.drawing()), "#") else panic("a map has a tile")
  for preferred in Direction.all {
    output = render(Partition.of(shape, preferred), Style { lists_cuts: true })
    expect_right(map, output, preferred, fewest)
    if not map.is_pinched() {
      outlines = write_input(map, Grid.unit(map.width, map.height), edit rng)
      expect output == output_for(outlines, preferred)
    }
  }
}

test "every 4 by 4 map gets the fewest rectangles, or is refused for touching" {
  set_time_limit(120s)
  var rng = random.new(1)
  for bits in 1..(1 << 16) {
    map = ModelMap.filled_by(4, 4, (x, y) => ((bits >> (4 * y + x)) & 1) == 1)
    for grid in [Grid.unit(4, 4), Grid.random(edit rng, 4, 4)] {
      if map.is_pinched() {
        expect Shape.read(write_input(map, grid, edit rng)) fails Touch { .. }
      } else {
        expect_model_agrees(map, grid, edit rng)
      }
    }
  }
}

test "random maps get the fewest rectangles" (seed: u32) {
  set_time_limit(120s)
  var rng = random.new(seed)
  map = ModelMap.random(edit rng, rng.between(5, 9), rng.between(5, 14))
  expect_model_agrees(map, Grid.unit(map.width, map.height), edit rng)
  expect_model_agrees(map, Grid.random(edit rng, map.width, map.height), edit rng)
}

test "the answer doesn't depend on how the outlines are written" (seed: u32, preferred: Direction) {
  var rng = random.new(seed)
  map = ModelMap.random(edit rng, 12, 12)
  grid = Grid.random(edit rng, 12, 12)
  first = output_for(write_input(map, grid, edit rng), preferred)
  expect output_for(write_input(map, grid, edit rng), preferred) == first
}

test "every 4 by 4 map that's given as tiles gets the fewest rectangles" {
  set_time_limit(120s)
  var rng = random.new(1)
  for bits in 1..(1 << 16) {
    map = ModelMap.filled_by(4, 4, (x, y) => ((bits >> (4 * y + x)) & 1) == 1)
    expect_right_as_tiles(map, edit rng)
  }
}

test "random maps that are given as tiles get the fewest rectangles" (seed: u32) {
  set_time_limit(120s)
  var rng = random.new(seed)
  (width, height) = (rng.between(5, 9), rng.between(5, 14))
  expect_right_as_tiles(ModelMap.noise(edit rng, width, height), edit rng)
  expect_right_as_tiles(ModelMap.random(edit rng, width, height), edit rng)
}
