// Writes a partition as text: its rectangles, and then the counts behind their number.
import ./partition { Partition }

pub fn render(partition: Partition) -> Text {
  var text = ""
  for rectangle in partition.rectangles { text.add("rectangle {rectangle.low} {rectangle.high}\n") }
  text.add("\n{evidence(partition)}\n")
  text
}

fn evidence(partition: Partition) -> Text {
  pairs = partition.choices.count(choice => choice.rival is not none)
  """
    pieces: {partition.pieces}
    holes: {partition.holes}
    inward corners: {partition.inward_corners}
    joining cuts found: {partition.joining_cuts.size}
    matched pairs: {pairs}
    joining cuts made: {partition.choices.size}
    single cuts: {partition.single_cuts()}
    minimum: {partition.rectangles.size} = {formula(partition)}
    """
}

fn formula(partition: Partition) -> Text {
  pieces = partition.pieces.with_noun("piece", "pieces")
  joining = partition.choices.size.with_noun("joining cut", "joining cuts")
  single = partition.single_cuts().with_noun("single cut", "single cuts")
  "{pieces} + {joining} + {single} - {partition.holes.with_noun("hole", "holes")}"
}
