// Places a tile map on lines of any spacing. Stretching changes none of a shape's counts, so the
// model's answer holds for them all.
import random

pub type Grid { columns: List<Int>, rows: List<Int> }

pub fn Grid.unit(width: Int, height: Int) -> Grid {
  Grid { columns: List.filled_by(width + 1, x => x), rows: List.filled_by(height + 1, y => y) }
}

pub fn Grid.random(edit rng: random.Rng, width: Int, height: Int) -> Grid {
  Grid { columns: random_lines(edit rng, width + 1), rows: random_lines(edit rng, height + 1) }
}

type Spread = below_zero | around_zero | at_the_limits | anywhere

fn random_lines(edit rng: random.Rng, count: Int) -> List<Int> {
  spread = Spread.all[rng.below(Spread.all.size)]
  var lines = Set<Int>()
  while lines.size < count {
    lines.add(match spread {
      :below_zero => -1 - rng.below(2 * count)
      :around_zero => rng.between(-count, count)
      :at_the_limits => Int.max_value() +% rng.between(-count, count)
      :anywhere => Int.wrap(rng.next())
    })
  }

  lines.keys().sorted()
}

pub fn Grid.write(self, x: Int, y: Int) -> Text { "{@columns[x]},{@rows[y]}" }

// Rewrites each point in the text as the numbers of its column and row.
pub fn Grid.in_tiles(self, text: Str) -> Text {
  text.lines().map(line => line.words().map(word => @word_in_tiles(word)).join(" ")).join("\n")
}

fn Grid.word_in_tiles(self, word: Str) -> Text {
  (x, some(y)) = word.cut(',') else return word
  "{line_number(@columns, x)},{line_number(@rows, y)}"
}

fn line_number(lines: [Int], coordinate: Str) -> Int {
  lines.find_where(line => "{line}" == coordinate) else panic("a point is off the grid's lines")
}
