// Writes a partition as text: its rectangles, and then the counts behind their number.
import ./layout
import ./partition { Partition }
import ./sections { Section }

pub fn render(partition: Partition, lists_cuts: Bool = false) -> Text {
  claim result == layout.report_text(partition, lists_cuts)

  var text = ""
  for at, rectangle in partition.rectangles {
    invariant text == layout.rectangle_lines(partition.rectangles[..at])

    text.add("rectangle {rectangle.low} {rectangle.high}\n")
  }

  if lists_cuts and not partition.choices.is_empty() { text.add("\n{cut_list(partition)}") }
  text.add("\n{evidence(partition)}\n")
  text
}

pub fn render_sections(sections: [Section], lists_cuts: Bool) -> Text {
  claim result == layout.sections_text(sections, lists_cuts)

  var text = ""
  for section in sections {
    text.add("kind: {Char(section.kind)}\n{render(section.partition, lists_cuts)}\n")
  }

  text.add("total: {sections.sum(section => section.partition.rectangles.size)}\n")
  text
}

// Every joining cut that was found appears once, so a reader can check the matching by hand.
fn cut_list(partition: Partition) -> Text {
  claim result == layout.cut_lines(partition.choices)

  var text = ""
  for choice in partition.choices {
    match choice.rival {
      some(rival) => text.add("cut {choice.made} instead of {rival}\n")
      none => text.add("cut {choice.made}\n")
    }
  }

  text
}

fn evidence(partition: Partition) -> Text {
  claim result == layout.count_lines(partition)

  pairs = partition.choices.count(choice => choice.rival is not none)
  """
    pieces: {partition.pieces}
    holes: {partition.holes}
    inward corners: {partition.inward_corners.size}
    joining cuts found: {partition.joining_cuts.size}
    matched pairs: {pairs}
    joining cuts made: {partition.choices.size}
    single cuts: {partition.single_cuts()}
    minimum: {partition.rectangles.size} = {formula(partition)}
    """
}

fn formula(partition: Partition) -> Text {
  joining = counted(partition.choices.size, "joining cut")
  single = counted(partition.single_cuts(), "single cut")
  "{counted(partition.pieces, "piece")} + {joining} + {single} - {counted(partition.holes, "hole")}"
}

// Unlike `with_noun`, this puts no commas in the number, since a comma marks a point.
fn counted(count: Int, noun: Str) -> Text {
  claim result == layout.amount(count, noun)

  if count == 1 { "1 {noun}" } else { "{count} {noun}s" }
}
