// The command: it reads outlines or a map from a file or standard input, and prints the report.
import cli
import io
import system
import ./answers { answers, is_refused }
import ./dispatch { answer }
import ./options { Options }

const exit_refused: u8 = 1
const exit_unreadable: u8 = 2
const exit_output_lost: u8 = 3

fn read_input(file: cli.FileOrDash?) -> List<u8> {
  // Nothing that's read is dropped, and no input is too long.
  claim if succeeds {
    io.Reader.read_all(max_bytes: system.no_limit) returned result
  }

  io.reader_or_stdin(file?.path()).read_all()
}

// Prints the message on standard error, with any control characters escaped, and returns the code.
fn complain(exit_code: u8, message: Str) -> u8 {
  io.report(exit_code, "rectangles: {system.unquoted_line(message)}")
}

fn main() -> u8 {
  // Console can't say that output was lost, which would then pass for an internal error.
  claim Console.print never called and Console.line never called
  claim if result == 0 { io.with_stdout returned _ }
  claim if io.with_stdout failed _ { result == exit_output_lost }

  options = Options.read() catch e {
    if e.reason is :help { return write_output(e.help.map(line => "{line}\n").join("")) }
    return cli.report(e)
  }

  run(options)
}

fn run(options: Options) -> u8 {
  // It only exits with 0 once it has printed the answer to what it read, and nothing else.
  claim if result == 0 {
    any read_input(_) returned input {
      io.printed() is some(output) and answers(output, input, options)
    }
  }

  // Any other code has a true cause, so a sound input is never turned away.
  claim match result {
    0 => true
    main.exit_refused => any read_input(_) returned input { is_refused(input, options) }
    main.exit_unreadable => read_input failed _
    main.exit_output_lost => io.with_stdout failed _
    else => false
  }

  claim if result == exit_refused or result == exit_unreadable { io.printed() == "" }

  input = read_input(options.file) catch e { return complain(exit_unreadable, "{e}") }
  output = answer(input, options) catch e { return complain(exit_refused, "{e}") }
  write_output(output)
}

// Returns the exit code.
fn write_output(output: Str) -> u8 {
  io.with_stdout(print => print(output)) catch e {
    return complain(exit_output_lost, "the output is incomplete: {e}")
  }

  0
}
