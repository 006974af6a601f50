// A window picks out part of a tile map.
import ./geometry { Rectangle }
import ./lengths { Length, read_length }

// The first tile is at x,y. All four numbers are in tiles, whatever size those are printed at.
pub data Window { x: Offset, y: Offset, width: Length, height: Length }

pub type Offset = Int where 0 <= it <= 1_000_000

pub Window is Shown {
  fn text(self) -> Text { "{@x},{@y},{@width},{@height}" }
}

pub Window is FromText {
  misfit = "has to be X,Y,W,H: whole numbers up to 1000000, with W and H at least 1"

  fn read(text: Str) -> Window? {
    [x, y, width, height] = text.split(',').list() else return none
    Window {
      x: try read_offset(x),
      y: try read_offset(y),
      width: try read_length(width),
      height: try read_length(height),
    }
  }
}

fn read_offset(text: Str) -> Offset? { Offset.of(try text.parse_digits(10)) }

// With no window, the whole map is in view.
pub spec fn is_in_view(window: Window?, x: Int, y: Int) -> Bool {
  window is not some(area)
    or (area.x <= x < area.x + area.width and area.y <= y < area.y + area.height)
}

// None of the rectangles reaches past an edge of the window.
pub spec fn stay_within(rectangles: [Rectangle], window: Window?) -> Bool {
  window is not some(area) or every rectangle in rectangles {
    area.x <= rectangle.low.x
      and rectangle.high.x <= area.x + area.width
      and area.y <= rectangle.low.y
      and rectangle.high.y <= area.y + area.height
  }
}
