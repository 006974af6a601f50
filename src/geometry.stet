// Points and edges on the grid of whole numbers. x grows to the right, and y grows upward.

pub data Point { x: Int, y: Int }

pub Point is Shown {
  fn text(self) -> Text { "{@x},{@y}" }
}

// A horizontal or vertical step of an outline. `line` is the outline's line in the input.
pub data Edge { from: Point, to: Point, line: Int } where (from.x == to.x) != (from.y == to.y)
