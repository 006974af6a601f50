// Divides a shape into the fewest rectangles.
//
// Every inward corner needs a cut. Each cut adds a rectangle, apart from one for each hole, which
// only opens the hole up. A cut that joins two inward corners serves both, so the more of those are
// made, the fewer rectangles there are. That nothing else can do better is a theorem of Lipski and
// others (1979), Ohtsuki (1982), and Ferrari, Sankar and Sklansky (1984). minimum.stet proves it.
import ./certificate
import ./corners
import ./cover
import ./geometry { Cut, Direction, Point, Rectangle }
import ./matching { Choice }
import ./minimum
import ./nesting
import ./plan { Plan }
import ./region
import ./shape { Shape }
import ./survey { Ledge, Survey, lists_horizontal_cuts, lists_ledges }

pub data Partition {
  rectangles: List<Rectangle>,  // These are in order of their low corners, by y and then x.
  pieces: Int,
  holes: Int,
  inward_corners: List<Point>,
  joining_cuts: List<Cut>,
  choices: List<Choice>,  // There's one for each joining cut that's made, in the same order.
}

pub spec fn is_right(partition: Partition, shape: Shape) -> Bool {
  cover.covers_exactly(partition.rectangles, shape)
    and minimum.is_fewest(partition.rectangles, shape)
    and has_true_counts(partition, shape)
    and certificate.is_largest(partition.choices, partition.joining_cuts)
    and certificate.is_matching(partition.choices, partition.joining_cuts)
    and partition.rectangles.size
      == partition.inward_corners.size - partition.choices.size + partition.pieces - partition.holes
}

// These are the facts about the shape, which don't depend on how it's divided.
spec fn has_true_counts(partition: Partition, shape: Shape) -> Bool {
  partition.holes == shape.outlines.count(outline => nesting.is_hole(shape, outline))
    and partition.pieces == shape.outlines.size - partition.holes
    and region.lists_inward_corners(partition.inward_corners, shape)
    and region.lists_joining_cuts(partition.joining_cuts, shape)
}

// The answer is checked before it's returned, so that a bug can't go unnoticed.
pub fn Partition.of(shape: Shape, preferred: Direction) -> Partition {
  claim is_right(result, shape)

  turned = shape.transposed()
  (rows, columns) = (Survey.of(shape), Survey.of(turned))
  joining_cuts = rows.cuts + columns.cuts.map(cut => cut.transposed())
  proof both_directions(shape, turned, rows.cuts, columns.cuts, joining_cuts)
  Plan { rectangles, choices } = Plan.of(rows, columns, preferred)
  holes = nesting.count_holes(shape, rows.ledges)
  partition = Partition {
    rectangles,
    pieces: shape.outlines.size - holes,
    holes,
    inward_corners: corners.inward_corners(rows.ledges, proof_only(shape)),
    joining_cuts,
    choices,
  }

  partition.check(shape, rows.ledges)
  partition
}

// Panics unless the rectangles and the choices, which come from an unproved plan, are right.
fn Partition.check(self, shape: Shape, ledges: [Ledge]) {
  proved require lists_ledges(ledges, shape), has_true_counts(self, shape)
  claim is_right(self, shape)

  if not cover.is_exact_cover(@rectangles, shape) {
    panic("the rectangles don't cover the shape exactly")
  }

  if not certificate.proves_largest(@choices, @joining_cuts) {
    panic("the matching doesn't show that the most cuts were made")
  }

  if not @meets_lower_bound(ledges, proof_only(shape)) {
    panic("the number of rectangles isn't the least that the corners and cuts allow")
  }

  if @rectangles.size != @pieces + @choices.size + @single_cuts() - @holes {
    panic("the counts don't add up to the number of rectangles")
  }
}

// Whether there are only as many rectangles as minimum.stet shows that any division needs.
fn Partition.meets_lower_bound(self, ledges: [Ledge], shape: ProofOnly<Shape>) -> Bool {
  proved require lists_ledges(ledges, shape), region.lists_joining_cuts(@joining_cuts, shape)
  proved require certificate.is_largest(@choices, @joining_cuts)
  claim if result { minimum.is_fewest(@rectangles, shape) }

  anchors = corners.anchors(ledges, shape)
  prove every others: List<Rectangle> {
    if cover.covers_exactly(others, shape) { anchors.size - @choices.size <= others.size }
  } by {
    minimum.lower_bound(shape, others, anchors, @joining_cuts, @choices.size)
  }

  @rectangles.size == anchors.size - @choices.size
}

// A preference never costs a rectangle.
pub proof fn preference_is_free(shape: Shape) {
  claim if Partition.of(shape, :horizontal) returns across
      and Partition.of(shape, :vertical) returns upright {
    across.rectangles.size == upright.rectangles.size
  }
}

// Each inward corner that no joining cut ends at gets a cut of its own.
pub fn Partition.single_cuts(self) -> Int { @inward_corners.size - 2 * @choices.size }

// The horizontal cuts of the transposed shape are the shape's vertical ones.
proof fn both_directions(shape: Shape, turned: Shape, rows: [Cut], columns: [Cut], all: [Cut]) {
  require region.is_transpose(turned, shape)
  require lists_horizontal_cuts(rows, shape), lists_horizontal_cuts(columns, turned)
  require all == rows + columns.map(cut => cut.transposed())
  claim region.lists_joining_cuts(all, shape)

  spec verticals = columns.map(cut => cut.transposed())
  prove every cut: Cut {
    verticals.has(cut) == (region.is_joining(shape, cut) and cut.low.y != cut.high.y)
  } by {
    region.joining_transposed(shape, turned, cut)
  }
}
