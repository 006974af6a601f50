import random
import ./model { ModelMap }

test "every character from ! to ~ but the dot is a kind, and they come in ASCII order" {
  characters = List.filled_by(95, i => u8(32 + i))
  kinds =
    divide_each_kind(TileMap.read(characters.reversed()), :horizontal).map(section => section.kind)
  expect kinds == characters.filter(character => character != ' ' and character != '.')
}

test "a map with only dots, spaces and blank lines has no tiles" {
  map = TileMap.read(each("", "\n\r\n", ". .\n ", "\u{feff}"))
  expect divide_each_kind(map, :horizontal) fails NoTiles {}
}

// The rows have different lengths, and the first begins with a wall.
fn random_rows(edit rng: random.Rng) -> List<List<u8>> {
  tiles = "######~~~D. "
  var rows = List.filled_by(8, _ => List.filled_by(rng.below(9), _ => tiles[rng.below(tiles.size)]))
  rows[0].insert(0, '#')
  rows
}

// Draws just these kinds, as walls. comparison.tests compares such maps with the model.
fn divided_alone(rows: [List<u8>], kinds: [u8], preferred: Direction) -> Partition? {
  map = ModelMap.filled_by(9, 8, (x, y) => x < rows[y].size and kinds.has(rows[y][x]))
  divide(TileMap.read(map.drawing()), "#", preferred)
}

test "each kind is divided as if the rest were empty" (seed: u32, preferred: Direction) {
  var rng = random.new(seed)
  rows = random_rows(edit rng)
  expected = "#D~".bytes.filter_map(kind => {
    divided_alone(rows, [kind], preferred).map(partition => Section { kind, partition })
  })

  expect divide_each_kind(TileMap.read(rows.join("\n")), preferred) == expected
}

test "merged kinds are divided as if they were one" (seed: u32, preferred: Direction) {
  var rng = random.new(seed)
  rows = random_rows(edit rng)
  for kinds in ["#", "D#X#", "#~.", ".D~#"] {
    expect divide_merged(TileMap.read(rows.join("\n")), kinds, preferred)
      == divided_alone(rows, kinds, preferred)
  }
}

fn blanked_outside(rows: [List<u8>], window: Window) -> List<u8> {
  var blank = rows.map(row => List.filled(row.size, u8(' ')))
  for y in window.y..window.y + window.height {
    for x in window.x..window.x + window.width {
      if rows.get(y) is some(row) and row.get(x) is some(tile) { blank[y][x] = tile }
    }
  }

  blank.join("\n")
}

test "a window is divided as if the rest were empty" (seed: u32, preferred: Direction) {
  var rng = random.new(seed)
  rows = random_rows(edit rng)
  (width, height) = (1 + rng.below(9), 1 + rng.below(9))
  window = Window { x: rng.below(6), y: rng.below(9), width, height }
  (windowed, blanked) =
    (TileMap.read(rows.join("\n"), window), TileMap.read(blanked_outside(rows, window)))
  for kinds in ["#", "~", "D#", "#~."] {
    expect divide(windowed, kinds, preferred) == divide(blanked, kinds, preferred)
  }
}
