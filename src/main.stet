// The command: it reads a shape from a file or standard input, and prints its partition.
import cli
import io
import system
import ./geometry { Direction }
import ./layout { report_text }
import ./outlines { are_drawn }
import ./partition { Partition, is_right }
import ./report
import ./shape { Shape, has_fault, never_touch }
import ./syntax { lines_of }

// Divides a right-angled shape into the fewest rectangles. Each line of FILE, or of standard input,
// is an outline such as "0,0 4,0 4,3 0,3". An outline inside another is a hole.
data Options {
  file: cli.FileOrDash?,
  prefer: Direction = :horizontal,  // which way to cut, where that costs no rectangle
  cuts: Bool,  // also list the joining cuts that are made, and the cuts matched with them
}

Options is cli.Cli { file as "FILE", prefer as "--prefer" }

const exit_refused: u8 = 1
const exit_unreadable: u8 = 2
const exit_output_lost: u8 = 3

fn read_input(file: cli.FileOrDash?) -> List<u8> {
  // Nothing that's read is dropped, and no input is too long.
  claim if succeeds {
    io.Reader.read_all(max_bytes: system.no_limit) returned result
  }

  io.reader_or_stdin(file?.path()).read_all()
}

// The output is the report of a right partition of the shape that the input draws.
spec fn answers(output: [u8], input: [u8], lists_cuts: Bool) -> Bool {
  any shape: Shape, solved: Partition {
    are_drawn(shape.outlines, lines_of(input))
      and never_touch(shape.outlines)
      and is_right(solved, shape)
      and output == report_text(solved, lists_cuts)
  }
}

fn answer(input: [u8], options: Options) -> Text {
  claim if succeeds { answers(result, input, options.cuts) }
  claim if fails { has_fault(lines_of(input)) }

  report.render(Partition.of(Shape.read(input), options.prefer), lists_cuts: options.cuts)
}

// Prints the message on standard error, with any control characters escaped, and returns the code.
fn complain(exit_code: u8, message: Str) -> u8 {
  io.report(exit_code, "rectangles: {system.unquoted_line(message)}")
}

fn main() -> u8 {
  options = cli.read<Options>("rectangles") catch e { return cli.report(e) }
  run(options)
}

fn run(options: Options) -> u8 {
  // It only exits with 0 once it has printed the answer to what it read, and nothing else.
  claim if result == 0 {
    any read_input(_) returned input {
      io.printed() is some(output) and answers(output, input, options.cuts)
    }
  }

  // Any other code has a true cause, so a sound shape is never turned away.
  claim match result {
    0 => true
    main.exit_refused => any read_input(_) returned input { has_fault(lines_of(input)) }
    main.exit_unreadable => read_input failed _
    main.exit_output_lost => io.with_stdout failed _
    else => false
  }

  claim if result == exit_refused or result == exit_unreadable { io.printed() == "" }

  input = read_input(options.file) catch e { return complain(exit_unreadable, "{e}") }
  output = answer(input, options) catch e { return complain(exit_refused, "{e}") }
  io.with_stdout(print => print(output)) catch e {
    return complain(exit_output_lost, "the output is incomplete: {e}")
  }

  0
}
