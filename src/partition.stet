// Divides a shape into the fewest rectangles.
//
// Every inward corner needs a cut. Each cut adds a rectangle, apart from one for each hole, which
// only opens the hole up. A cut that joins two inward corners serves both, so the more of those are
// made, the fewer rectangles there are. That nothing else can do better is a theorem of Lipski and
// others (1979), Ohtsuki (1982), and Ferrari, Sankar and Sklansky (1984).
import ./certificate
import ./cover
import ./geometry { Cut, Direction, Rectangle }
import ./matching { Choice }
import ./shape { Shape }
import ./survey { Survey }
import ./tiling

pub data Partition {
  rectangles: List<Rectangle>,  // These are in order of their low corners, by y and then x.
  pieces: Int,
  holes: Int,
  inward_corners: Int,
  joining_cuts: List<Cut>,  // These are all that were found.
  choices: List<Choice>,    // There's one for each joining cut that's made.
}

// Of the largest sets of joining cuts, the one with the most in the preferred direction is made,
// and all the single cuts run that way. The answer is checked before it's returned, so that a bug
// can't go unnoticed.
pub fn Partition.of(shape: Shape, preferred: Direction) -> Partition {
  claim cover.covers_exactly(result.rectangles, shape)
  claim certificate.is_largest(result.choices, result.joining_cuts)
  claim result.rectangles.size
    == result.inward_corners - result.choices.size + result.pieces - result.holes

  var partition = match preferred {
    :horizontal => solve(shape)
    :vertical => solve(shape.transposed()).transposed()
  }

  partition.rectangles.sort_by(rectangle => (rectangle.low.y, rectangle.low.x))
  if not cover.is_exact_cover(partition.rectangles, shape) {
    panic("the rectangles don't cover the shape exactly")
  }

  if not certificate.proves_largest(partition.choices, partition.joining_cuts) {
    panic("the matching doesn't show that the most cuts were made")
  }

  cuts = partition.choices.size + partition.single_cuts()
  if partition.rectangles.size != partition.pieces + cuts - partition.holes {
    panic("the counts don't add up to the number of rectangles")
  }

  partition
}

// Prefers horizontal cuts.
fn solve(shape: Shape) -> Partition {
  survey = Survey.of(shape)
  verticals = Survey.of(shape.transposed()).cuts.map(cut => cut.transposed())
  choices = matching.choose_cuts(verticals, survey.cuts)
  made = choices.map(choice => choice.made)
  Partition {
    rectangles: tiling.tile(survey.ledges, made.filter(cut => cut.low.x == cut.high.x)),
    pieces: survey.pieces,
    holes: survey.holes,
    inward_corners: survey.inward_corners,
    joining_cuts: survey.cuts + verticals,
    choices,
  }
}

fn Partition.transposed(self) -> Partition {
  Partition {
    ..self,
    rectangles: @rectangles.map(rectangle => rectangle.transposed()),
    joining_cuts: @joining_cuts.map(cut => cut.transposed()),
    choices: @choices.map(choice => choice.transposed()),
  }
}

// Each inward corner that no joining cut ends at gets a cut of its own.
pub fn Partition.single_cuts(self) -> Int { @inward_corners - 2 * @choices.size }
