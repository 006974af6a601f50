// A window picks out part of a tile map.
import ./styles { Length }

// The first tile is at x,y. All four numbers are in tiles, whatever size those are printed at.
pub data Window { x: Offset, y: Offset, width: Length, height: Length }

pub type Offset = Int where 0 <= it <= 1_000_000

// With no window, the whole map is in view.
pub spec fn is_in_view(window: Window?, x: Int, y: Int) -> Bool {
  window is not some(view)
    or (view.x <= x < view.x + view.width and view.y <= y < view.y + view.height)
}
