// The choices that change how a partition is printed.
import ./lengths { Length, read_length }

pub data Style { lists_cuts: Bool = false, tile_size: TileSize = TileSize {} }

// Every printed x is multiplied by the width, and every y by the height.
pub data TileSize { width: Length = 1, height: Length = 1 }

pub TileSize is Shown {
  fn text(self) -> Text { "{@width},{@height}" }
}

pub TileSize is FromText {
  misfit = "has to be W,H or a single number, each a whole number from 1 to 1000000"

  fn read(text: Str) -> TileSize? {
    (width, height) = text.cut(',')
    TileSize { width: try read_length(width), height: try read_length(height else width) }
  }
}
