const frame = "0,0 3,0 3,3 0,3\n1,1 2,1 2,2 1,2"

fn covers_frame(boxes: [(Int, Int, Int, Int)]) -> Bool {
  rectangles = boxes.map(((left, bottom, right, top)) => {
    Rectangle { low: Point { x: left, y: bottom }, high: Point { x: right, y: top } }
  })

  is_exact_cover(rectangles, Shape.read(frame))
}

const pinwheel: List<(Int, Int, Int, Int)> = [
  (0, 0, 2, 1),
  (2, 0, 3, 2),
  (1, 2, 3, 3),
  (0, 1, 1, 3),
]

test "an exact cover passes" { expect covers_frame(pinwheel) }

test "a gap doesn't pass" { expect not covers_frame(pinwheel[..each(0..4)]) }

test "a rectangle in the hole or outside doesn't pass" {
  expect not covers_frame(pinwheel + [each((1, 1, 2, 2), (3, 0, 4, 1))])
}

test "an overlap doesn't pass, even if its corners cancel" {
  expect not covers_frame(pinwheel + [(0, 0, 1, 1), (0, 0, 1, 1)])
  expect not covers_frame([(0, 0, 3, 3), (1, 1, 2, 2)])
}
