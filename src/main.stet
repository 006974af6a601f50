// The command: it reads outlines or a map from a file or standard input, and prints the report.
import cli
import io
import system
import ./layout { report_text, sections_text }
import ./level { Level, has_bad_tile }
import ./options { Options }
import ./outlines { are_drawn }
import ./partition { Partition, is_right }
import ./report
import ./sections { Section, are_sections, divide_each_kind, divide_merged, divides }
import ./shape { Shape, has_fault, never_touch }
import ./styles { Style }
import ./syntax { has_any_tile, has_kind, lines_of }

const exit_refused: u8 = 1
const exit_unreadable: u8 = 2
const exit_output_lost: u8 = 3

fn read_input(file: cli.FileOrDash?) -> List<u8> {
  // Nothing that's read is dropped, and no input is too long.
  claim if succeeds {
    io.Reader.read_all(max_bytes: system.no_limit) returned result
  }

  io.reader_or_stdin(file?.path()).read_all()
}

spec fn answers(output: [u8], input: [u8], options: Options) -> Bool {
  if options.tiles {
    answers_map(output, input, options)
  } else {
    answers_outlines(output, input, options.style())
  }
}

// The output is the report of a right partition of the shape that the input draws.
spec fn answers_outlines(output: [u8], input: [u8], style: Style) -> Bool {
  any shape: Shape, solved: Partition {
    are_drawn(shape.outlines, lines_of(input))
      and never_touch(shape.outlines)
      and is_right(solved, shape)
      and output == report_text(solved, style)
  }
}

// The output is the report of a right partition of the merged kinds, or else of each kind.
spec fn answers_map(output: [u8], input: [u8], options: Options) -> Bool {
  lines = lines_of(input)
  not is_refused(input, options) and match options.solid {
    some(solid) => any solved: Partition {
      divides(solved, lines, options.window, solid.text())
        and output == report_text(solved, options.style())
    }
    none => any sections: List<Section> {
      are_sections(sections, lines, options.window)
        and output == sections_text(sections, options.style())
    }
  }
}

// A map is refused if it has a bad character anywhere, or nothing in view to cover.
spec fn is_refused(input: [u8], options: Options) -> Bool {
  lines = lines_of(input)
  if not options.tiles { return has_fault(lines) }
  has_bad_tile(lines) or match options.solid {
    some(solid) => not has_any_tile(lines, options.window, solid.text())
    none => every kind: u8 { not has_kind(lines, options.window, kind) }
  }
}

fn answer(input: [u8], options: Options) -> Text {
  claim if succeeds { answers(result, input, options) }
  claim if fails { is_refused(input, options) }

  if not options.tiles {
    return report.render(Partition.of(Shape.read(input), options.prefer), options.style())
  }

  map = Level.read(input, options.window)
  match options.solid {
    some(solid) => report.render(divide_merged(map, solid.text(), options.prefer), options.style())
    none => report.render_sections(divide_each_kind(map, options.prefer), options.style())
  }
}

// Prints the message on standard error, with any control characters escaped, and returns the code.
fn complain(exit_code: u8, message: Str) -> u8 {
  io.report(exit_code, "rectangles: {system.unquoted_line(message)}")
}

fn main() -> u8 {
  // Console can't say that output was lost, which would then pass for an internal error.
  claim Console.print never called and Console.line never called
  claim if result == 0 { io.with_stdout returned _ }
  claim if io.with_stdout failed _ { result == exit_output_lost }

  options = Options.read() catch e {
    if e.reason is :help { return write_output(e.help.map(line => "{line}\n").join("")) }
    return cli.report(e)
  }

  run(options)
}

fn run(options: Options) -> u8 {
  // It only exits with 0 once it has printed the answer to what it read, and nothing else.
  claim if result == 0 {
    any read_input(_) returned input {
      io.printed() is some(output) and answers(output, input, options)
    }
  }

  // Any other code has a true cause, so a sound input is never turned away.
  claim match result {
    0 => true
    main.exit_refused => any read_input(_) returned input { is_refused(input, options) }
    main.exit_unreadable => read_input failed _
    main.exit_output_lost => io.with_stdout failed _
    else => false
  }

  claim if result == exit_refused or result == exit_unreadable { io.printed() == "" }

  input = read_input(options.file) catch e { return complain(exit_unreadable, "{e}") }
  output = answer(input, options) catch e { return complain(exit_refused, "{e}") }
  write_output(output)
}

// Returns the exit code.
fn write_output(output: Str) -> u8 {
  io.with_stdout(print => print(output)) catch e {
    return complain(exit_output_lost, "the output is incomplete: {e}")
  }

  0
}
