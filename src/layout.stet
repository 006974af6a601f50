// What the claims mean by the text of a report. None of this is built.
import ./geometry { Point, Rectangle }
import ./matching { Choice }
import ./partition { Partition }
import ./sections { Section }
import ./syntax { spells }

pub spec fn report_text(partition: Partition, lists_cuts: Bool) -> [u8] {
  cuts: [u8] = if lists_cuts and partition.choices.size > 0 {
    "\n" + cut_lines(partition.choices)
  } else {
    []
  }

  rectangle_lines(partition.rectangles) + cuts + "\n" + count_lines(partition) + "\n"
}

pub spec fn sections_text(sections: [Section], lists_cuts: Bool) -> [u8] {
  total = sections.sum(section => section.partition.rectangles.size)
  sections.flat_map(section => section_text(section, lists_cuts)) + labeled("total: ", total) + "\n"
}

pub spec fn section_text(section: Section, lists_cuts: Bool) -> [u8] {
  "kind: " + [section.kind] + "\n" + report_text(section.partition, lists_cuts) + "\n"
}

pub spec fn rectangle_lines(rectangles: [Rectangle]) -> [u8] {
  rectangles.flat_map(rectangle => "rectangle " + span(rectangle.low, rectangle.high) + "\n")
}

pub spec fn cut_lines(choices: [Choice]) -> [u8] { choices.flat_map(choice => cut_line(choice)) }

pub spec fn cut_line(choice: Choice) -> [u8] {
  made = "cut " + span(choice.made.low, choice.made.high)
  match choice.rival {
    some(rival) => made + " instead of " + span(rival.low, rival.high) + "\n"
    none => made + "\n"
  }
}

pub spec fn count_lines(partition: Partition) -> [u8] {
  made = partition.choices.size
  single = partition.inward_corners.size - 2 * made
  cuts = amount(made, "joining cut") + " + " + amount(single, "single cut")
  formula =
    amount(partition.pieces, "piece") + " + " + cuts + " - " + amount(partition.holes, "hole")
  labeled("pieces: ", partition.pieces)
    + labeled("\nholes: ", partition.holes)
    + labeled("\ninward corners: ", partition.inward_corners.size)
    + labeled("\njoining cuts found: ", partition.joining_cuts.size)
    + labeled("\nmatched pairs: ", partition.choices.count(choice => choice.rival is not none))
    + labeled("\njoining cuts made: ", made)
    + labeled("\nsingle cuts: ", single)
    + labeled("\nminimum: ", partition.rectangles.size)
    + (" = " + formula)
}

spec fn labeled(label: [u8], count: Int) -> [u8] { label + signed_decimal(count) }

pub spec fn amount(count: Int, noun: [u8]) -> [u8] {
  if count == 1 { "1 " + noun } else { signed_decimal(count) + " " + noun + "s" }
}

spec fn span(low: Point, high: Point) -> [u8] { written(low) + " " + written(high) }

spec fn written(point: Point) -> [u8] { signed_decimal(point.x) + "," + signed_decimal(point.y) }

// A point that's printed would be read as that same point.
pub proof fn point_reads_back(point: Point) { claim spells(written(point), point) }
