// Divides a shape into the fewest rectangles.
//
// Every inward corner needs a cut. Each cut adds a rectangle, apart from one for each hole, which
// only opens the hole up. A cut that joins two inward corners serves both, so the more of those are
// made, the fewer rectangles there are. That nothing else can do better is a theorem of Lipski and
// others (1979), Ohtsuki (1982), and Ferrari, Sankar and Sklansky (1984).
import ./cover
import ./geometry { Rectangle }
import ./matching { Choice }
import ./shape { Shape }
import ./survey { Survey }
import ./tiling

pub data Partition {
  rectangles: List<Rectangle>,  // These are in order of their low corners, by y and then x.
  pieces: Int,
  holes: Int,
  inward_corners: Int,
  choices: List<Choice>,  // There's one for each joining cut that's made.
}

pub fn Partition.of(shape: Shape) -> Partition {
  claim cover.covers_exactly(result.rectangles, shape)

  partition = solve(shape)
  if not cover.is_exact_cover(partition.rectangles, shape) {
    panic("the rectangles don't cover the shape exactly")
  }

  partition
}

fn solve(shape: Shape) -> Partition {
  survey = Survey.of(shape)
  verticals = Survey.of(shape.transposed()).cuts.map(cut => cut.transposed())
  choices = matching.choose_cuts(verticals, survey.cuts)
  made = choices.map(choice => choice.made)
  rectangles = tiling.tile(survey.ledges, made.filter(cut => cut.low.x == cut.high.x))
  Partition {
    rectangles: rectangles.sorted_by(rectangle => (rectangle.low.y, rectangle.low.x)),
    pieces: survey.pieces,
    holes: survey.holes,
    inward_corners: survey.inward_corners,
    choices,
  }
}

// Each inward corner that no joining cut ends at gets a cut of its own.
pub fn Partition.single_cuts(self) -> Int { @inward_corners - 2 * @choices.size }
