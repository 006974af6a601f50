// What the claims mean by a right run: the output that answers an input, and the inputs that are
// refused. None of this is built.
import ./layout { report_text, sections_text }
import ./options { Options }
import ./outlines { are_drawn }
import ./partition { Partition, is_right }
import ./sections { Section, are_sections, divides }
import ./shape { Shape, has_fault, never_touch }
import ./styles { Style }
import ./syntax { lines_of }
import ./views { View }
import ./tile_map { has_bad_tile }

pub spec fn answers(output: [u8], input: [u8], options: Options) -> Bool {
  if options.tiles {
    answers_map(output, input, options)
  } else {
    answers_outlines(output, input, options.style())
  }
}

// The output is the report of a right partition of the shape that the input draws.
spec fn answers_outlines(output: [u8], input: [u8], style: Style) -> Bool {
  any shape: Shape, solved: Partition {
    are_drawn(shape.outlines, lines_of(input))
      and never_touch(shape.outlines)
      and is_right(solved, shape)
      and output == report_text(solved, style)
  }
}

// The output is the report of a right partition of the merged kinds, or else of each kind.
spec fn answers_map(output: [u8], input: [u8], options: Options) -> Bool {
  view = View { lines: lines_of(input), window: options.window }
  not is_refused(input, options) and match options.solid {
    some(solid) => any solved: Partition {
      divides(solved, view, solid.text()) and output == report_text(solved, options.style())
    }
    none => any sections: List<Section> {
      are_sections(sections, view) and output == sections_text(sections, options.style())
    }
  }
}

// A map is refused if it has a bad character anywhere, or nothing in view to cover.
pub spec fn is_refused(input: [u8], options: Options) -> Bool {
  lines = lines_of(input)
  if not options.tiles { return has_fault(lines) }
  view = View { lines, window: options.window }
  has_bad_tile(lines) or match options.solid {
    some(solid) => not view.has_any_tile(solid.text())
    none => every kind: u8 { not view.has_kind(kind) }
  }
}
