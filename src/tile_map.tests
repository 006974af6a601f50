fn rows_in(input: Str) -> Text {
  TileMap.read(input).rows.map(row => row.utf8_lossy()).join("|")
}

test "lines end with LF or CR LF, and the last needn't" {
  expect rows_in(each("#.\n\n ~", "#.\r\n\r\n ~", "#.\r\n\n ~")) == "#.|| ~"
  expect rows_in(each("#\n", "#\r\n")) == "#|"
}

test "a byte-order mark is skipped at the very start, and only there" {
  expect rows_in("\u{feff}#") == "#"
  expect TileMap.read("\u{feff}#\t") fails BadTile { line: 1, column: 2 }
  expect TileMap.read("\u{feff}\u{feff}#") fails BadTile { line: 1, column: 1 }
  expect TileMap.read("#\n\u{feff}#") fails BadTile { line: 2, column: 1 }
}

test "the first bad character is the one that's named" {
  expect TileMap.read("####\n#.\t#\t\n\t###\n") fails BadTile { line: 2, column: 3 }
}

test "a lone CR is refused, even at the end" {
  expect TileMap.read(each("#\r#", "#\r", "#\r\r\n", "#\r \n")) fails BadTile { line: 1, column: 2 }
}

test "a map has only spaces, line ends and the characters from ! to ~" {
  byte = u8(each(0..256))
  if byte == 10 or 32 <= byte <= 126 {
    expect TileMap.read(['#', byte]).has("#", 0, 0)
  } else {
    expect TileMap.read(['#', byte]) fails BadTile { line: 1, column: 2 }
  }
}

test "there's nothing past a short row or off the map, not even a dot" {
  map = TileMap.read("#..\n.")
  expect map.has(".", 2, 0) and map.has("#.", 0, 1)
  (x, y) = each((0, 0), (1, 1), (-1, 0), (0, -1), (0, 2))
  expect not map.has(".", x, y)
}

test "there's nothing outside the window, and tiles keep their places" {
  map = TileMap.read("####\n####\n####\n####", Window { x: 1, y: 2, width: 2, height: 1 })
  (x, y) = (each(-1..5), each(-1..5))
  expect map.has("#", x, y) == ((x, y) == (1, 2) or (x, y) == (2, 2))
}

test "runs stop at the window's edge, which may be past a row's end or the map's" {
  map = TileMap.read("#####\n#\n###\n##.###", Window { x: 2, y: 1, width: 3, height: 9 })
  expect map.runs("#").map(run => "{run.low} {run.high}") == ["2,2 3,3", "3,3 5,4"]
}
