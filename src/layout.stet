// What the claims mean by the text of a report. None of this is built.
import ./geometry { Point, Rectangle }
import ./matching { Choice }
import ./partition { Partition }
import ./sections { Section }
import ./styles { Style, TileSize }
import ./syntax { spells }

pub spec fn report_text(partition: Partition, style: Style) -> [u8] {
  cuts: [u8] = if style.lists_cuts and partition.choices.size > 0 {
    "\n" + cut_lines(partition.choices, style.tile_size)
  } else {
    []
  }

  rectangle_lines(partition.rectangles, style.tile_size)
    + cuts
    + "\n"
    + count_lines(partition)
    + "\n"
}

pub spec fn sections_text(sections: [Section], style: Style) -> [u8] {
  total = sections.sum(section => section.partition.rectangles.size)
  sections.flat_map(section => section_text(section, style)) + labeled("total: ", total) + "\n"
}

pub spec fn section_text(section: Section, style: Style) -> [u8] {
  "kind: " + [section.kind] + "\n" + report_text(section.partition, style) + "\n"
}

pub spec fn rectangle_lines(rectangles: [Rectangle], size: TileSize) -> [u8] {
  rectangles.flat_map(rectangle => "rectangle " + span(rectangle.low, rectangle.high, size) + "\n")
}

pub spec fn cut_lines(choices: [Choice], size: TileSize) -> [u8] {
  choices.flat_map(choice => cut_line(choice, size))
}

pub spec fn cut_line(choice: Choice, size: TileSize) -> [u8] {
  made = "cut " + span(choice.made.low, choice.made.high, size)
  match choice.rival {
    some(rival) => made + " instead of " + span(rival.low, rival.high, size) + "\n"
    none => made + "\n"
  }
}

pub spec fn count_lines(partition: Partition) -> [u8] {
  made = partition.choices.size
  single = partition.inward_corners.size - 2 * made
  cuts = amount(made, "joining cut") + " + " + amount(single, "single cut")
  formula =
    amount(partition.pieces, "piece") + " + " + cuts + " - " + amount(partition.holes, "hole")
  labeled("pieces: ", partition.pieces)
    + labeled("\nholes: ", partition.holes)
    + labeled("\ninward corners: ", partition.inward_corners.size)
    + labeled("\njoining cuts found: ", partition.joining_cuts.size)
    + labeled("\nmatched pairs: ", partition.choices.count(choice => choice.rival is not none))
    + labeled("\njoining cuts made: ", made)
    + labeled("\nsingle cuts: ", single)
    + labeled("\nminimum: ", partition.rectangles.size)
    + (" = " + formula)
}

spec fn labeled(label: [u8], count: Int) -> [u8] { label + signed_decimal(count) }

pub spec fn amount(count: Int, noun: [u8]) -> [u8] {
  if count == 1 { "1 " + noun } else { signed_decimal(count) + " " + noun + "s" }
}

pub spec fn span(low: Point, high: Point, size: TileSize) -> [u8] {
  written(low, size) + " " + written(high, size)
}

spec fn written(point: Point, size: TileSize) -> [u8] {
  signed_decimal(point.x * size.width) + "," + signed_decimal(point.y * size.height)
}

// With no tile size, a point that's printed would be read as that same point.
pub proof fn point_reads_back(point: Point) { claim spells(written(point, TileSize {}), point) }
