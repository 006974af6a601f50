// Divides a shape into the fewest rectangles.
//
// Every inward corner needs a cut. Each cut adds a rectangle, apart from one for each hole, which
// only opens the hole up. A cut that joins two inward corners serves both, so the more of those are
// made, the fewer rectangles there are. That nothing else can do better is a theorem of Lipski and
// others (1979), Ohtsuki (1982), and Ferrari, Sankar and Sklansky (1984). minimum.stet proves it.
import ./certificate
import ./corners
import ./cover
import ./cutting
import ./geometry { Cut, Direction, Point, Rectangle }
import ./matching { Choice }
import ./minimum
import ./nesting
import ./region
import ./shape { Shape }
import ./survey { Survey, lists_horizontal_cuts }

pub data Partition {
  rectangles: List<Rectangle>,  // These are in order of their low corners, by y and then x.
  pieces: Int,
  holes: Int,
  inward_corners: List<Point>,
  joining_cuts: List<Cut>,
  choices: List<Choice>,  // There's one for each joining cut that's made, in the same order.
}

pub spec fn is_right(partition: Partition, shape: Shape) -> Bool {
  cover.covers_exactly(partition.rectangles, shape)
    and minimum.is_fewest(partition.rectangles, shape)
    and partition.holes == shape.outlines.count(outline => nesting.is_hole(shape, outline))
    and partition.pieces == shape.outlines.size - partition.holes
    and region.lists_inward_corners(partition.inward_corners, shape)
    and region.lists_joining_cuts(partition.joining_cuts, shape)
    and certificate.is_largest(partition.choices, partition.joining_cuts)
    and certificate.is_matching(partition.choices, partition.joining_cuts)
    and partition.rectangles.size
      == partition.inward_corners.size - partition.choices.size + partition.pieces - partition.holes
}

// Of the largest sets of joining cuts, the one with the most in the preferred direction is made,
// and all the single cuts run that way. The answer is checked before it's returned, so that a bug
// can't go unnoticed.
pub fn Partition.of(shape: Shape, preferred: Direction) -> Partition {
  claim is_right(result, shape)

  turned = shape.transposed()
  (rows, columns) = (Survey.of(shape), Survey.of(turned))
  joining_cuts = rows.cuts + transposed(columns.cuts)
  proof both_directions(shape, turned, rows.cuts, columns.cuts, joining_cuts)
  Plan { rectangles, choices } = match preferred {
    :horizontal => solve(rows, columns)
    :vertical => solve(columns, rows).transposed()
  }

  holes = nesting.count_holes(shape, rows.ledges)
  partition = Partition {
    rectangles: rectangles.sorted_by(rectangle => rectangle.low.by_y_then_x()),
    pieces: shape.outlines.size - holes,
    holes,
    inward_corners: corners.inward_corners(rows.ledges, proof_only(shape)),
    joining_cuts,
    choices: choices.sorted_by(choice => choice.made.low.by_y_then_x()),
  }

  if not cover.is_exact_cover(partition.rectangles, shape) {
    panic("the rectangles don't cover the shape exactly")
  }

  if not certificate.proves_largest(partition.choices, partition.joining_cuts) {
    panic("the matching doesn't show that the most cuts were made")
  }

  anchors = corners.anchors(rows.ledges, proof_only(shape))
  if partition.rectangles.size != anchors.size - partition.choices.size {
    panic("the number of rectangles isn't the least that the corners and cuts allow")
  }

  prove every others: List<Rectangle> {
    if cover.covers_exactly(others, shape) { partition.rectangles.size <= others.size }
  } by {
    minimum.lower_bound(shape, others, anchors, partition.joining_cuts, partition.choices.size)
  }

  cuts = partition.choices.size + partition.single_cuts()
  if partition.rectangles.size != partition.pieces + cuts - partition.holes {
    panic("the counts don't add up to the number of rectangles")
  }

  partition
}

// A preference never costs a rectangle.
pub proof fn preference_is_free(shape: Shape) {
  claim if Partition.of(shape, :horizontal) returns across
      and Partition.of(shape, :vertical) returns upright {
    across.rectangles.size == upright.rectangles.size
  }
}

// An answer that has yet to be checked. Nothing is proved about how it's found.
data Plan { rectangles: List<Rectangle>, choices: List<Choice> }

// Prefers horizontal cuts. `columns` is the survey of the transposed shape.
fn solve(rows: Survey, columns: Survey) -> Plan {
  choices = matching.choose_cuts(transposed(columns.cuts), rows.cuts)
  made = choices.map(choice => choice.made)
  Plan {
    rectangles: cutting.cut_up(rows.ledges, made.filter(cut => cut.low.x == cut.high.x)),
    choices: choices.sorted_by(choice => choice.made.low.by_y_then_x()),
  }
}

fn Plan.transposed(self) -> Plan {
  Plan {
    rectangles: @rectangles.map(rectangle => rectangle.transposed()),
    choices: @choices.map(choice => choice.transposed()),
  }
}

fn transposed(cuts: [Cut]) -> List<Cut> { cuts.map(cut => cut.transposed()) }

// Each inward corner that no joining cut ends at gets a cut of its own.
pub fn Partition.single_cuts(self) -> Int { @inward_corners.size - 2 * @choices.size }

// The horizontal cuts of the transposed shape are the shape's vertical ones.
proof fn both_directions(shape: Shape, turned: Shape, rows: [Cut], columns: [Cut], all: [Cut]) {
  require region.is_transpose(turned, shape)
  require lists_horizontal_cuts(rows, shape), lists_horizontal_cuts(columns, turned)
  require all == rows + columns.map(cut => cut.transposed())
  claim region.lists_joining_cuts(all, shape)

  spec verticals = columns.map(cut => cut.transposed())
  prove every cut: Cut {
    verticals.has(cut) == (region.is_joining(shape, cut) and cut.low.y != cut.high.y)
  } by {
    region.joining_transposed(shape, turned, cut)
  }

  prove verticals.all_distinct(cut => cut)
}
