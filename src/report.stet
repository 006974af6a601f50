// Writes a partition as text: its rectangles, and then the counts behind their number.
import ./geometry { Point }
import ./layout
import ./partition { Partition }
import ./sections { Section }
import ./styles { Style, TileSize }

pub fn render(partition: Partition, style: Style) -> Text {
  claim result == layout.report_text(partition, style)

  var text = ""
  for at, rectangle in partition.rectangles {
    invariant text == layout.rectangle_lines(partition.rectangles[..at], style.tile_size)

    text.add("rectangle {span(rectangle.low, rectangle.high, style.tile_size)}\n")
  }

  if style.lists_cuts and not partition.choices.is_empty() {
    text.add("\n{cut_list(partition, style.tile_size)}")
  }

  text.add("\n{evidence(partition)}\n")
  text
}

pub fn render_sections(sections: [Section], style: Style) -> Text {
  claim result == layout.sections_text(sections, style)

  var text = ""
  for section in sections {
    text.add("kind: {Char(section.kind)}\n{render(section.partition, style)}\n")
  }

  text.add("total: {sections.sum(section => section.partition.rectangles.size)}\n")
  text
}

// Every joining cut that was found appears once, so a reader can check the matching by hand.
fn cut_list(partition: Partition, size: TileSize) -> Text {
  claim result == layout.cut_lines(partition.choices, size)

  var text = ""
  for choice in partition.choices {
    made = span(choice.made.low, choice.made.high, size)
    match choice.rival {
      some(rival) => text.add("cut {made} instead of {span(rival.low, rival.high, size)}\n")
      none => text.add("cut {made}\n")
    }
  }

  text
}

fn span(low: Point, high: Point, size: TileSize) -> Text {
  claim result == layout.span(low, high, size)

  "{low.x * size.width},{low.y * size.height} {high.x * size.width},{high.y * size.height}"
}

fn evidence(partition: Partition) -> Text {
  claim result == layout.count_lines(partition)

  pairs = partition.choices.count(choice => choice.rival is not none)
  """
    pieces: {partition.pieces}
    holes: {partition.holes}
    inward corners: {partition.inward_corners.size}
    joining cuts found: {partition.joining_cuts.size}
    matched pairs: {pairs}
    joining cuts made: {partition.choices.size}
    single cuts: {partition.single_cuts()}
    minimum: {partition.rectangles.size} = {formula(partition)}
    """
}

fn formula(partition: Partition) -> Text {
  joining = counted(partition.choices.size, "joining cut")
  single = counted(partition.single_cuts(), "single cut")
  "{counted(partition.pieces, "piece")} + {joining} + {single} - {counted(partition.holes, "hole")}"
}

// Unlike `with_noun`, this puts no commas in the number, since a comma marks a point.
fn counted(count: Int, noun: Str) -> Text {
  claim result == layout.amount(count, noun)

  if count == 1 { "1 {noun}" } else { "{count} {noun}s" }
}
