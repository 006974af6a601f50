// What the claims mean by the tiles in view. None of this is built.
import ./geometry { Point }
import ./syntax { row_of }
import ./windows { Window, is_in_view }

// The tiles that a map's lines draw, less any that are outside the window.
pub spec data View { lines: List<List<u8>>, window: Window? }

// One of these characters is written in row y, at position x, and it's in view.
pub spec fn View.has_tile(self, kinds: [u8], x: Int, y: Int) -> Bool {
  is_in_view(@window, x, y) and row_of(@lines, y).get(x) is some(tile) and kinds.has(tile)
}

pub spec fn View.has_any_tile(self, kinds: [u8]) -> Bool {
  any tile: Point { @has_tile(kinds, tile.x, tile.y) }
}

// A dot is empty, and so is a space.
pub spec fn View.has_kind(self, kind: u8) -> Bool {
  '!' <= kind <= '~' and kind != '.' and @has_any_tile([kind])
}
