// Tests what the command's messages show of the input and the arguments that they quote.
import shlex
import system
import server/scenarios { CommandResult, run_command }
import ../main { with_tool }
import ./expected { refusal }

test "a refusal shows the bytes that make a point only look right" with scenarios {
  (word, shown) = each(
    ("\u{feff}1,1", `\xef\xbb\xbf1,1`),
    ("1,\u{200b}1", `1,\xe2\x80\x8b1`),
    ("1,1\u{a0}2,1", `1,1\xc2\xa02,1`),
    ("\u{2212}1,1", `\xe2\x88\x921,1`),
    ("1,1\u{2028}", `1,1\xe2\x80\xa8`),
  )

  expected = "expected a point such as 3,-4, in whole numbers that fit in 64 bits"
  with_tool(() => {
    expect run_command("", input: "0,0 4,0 4,4 0,4\n{word}\n")
      == refusal("line 2: {expected}, but found '{shown}'")
  })
}

test "a long word is cut short of a character that wouldn't fit" with scenarios {
  start = "a".repeat(59)
  with_tool(() => {
    ended = run_command("", input: "{start}é,1\n")
    expect ended.exit_code == 1 and ended.stdout == "" and ended.stderr.ends_with("'{start}...'\n")
  })
}

test "an unknown option shows the bytes that make it only look right" with scenarios {
  stderr = `rectangles: unknown option "--cuts\xe2\x80\x8b". Did you mean --cuts? (see --help)`
  arguments = each("--cuts\u{200b}", "--cuts\u{200b} --help")
  with_tool(() => {
    expect run_command(arguments) == CommandResult { exit_code: 2, stderr: "{stderr}\n" }
  })
}

test "an option's bytes that aren't UTF-8 can be told from an escape that was typed"
    with scenarios {
  option = system.decode_file_name(concat(["--", [0xff, 0x80], `}\x{ff}`]))
  with_tool(() => {
    expect run_command(shlex.join([option])).stderr.contains(`"--\xff\x80}\x5cx{ff}"`)
  })
}

test "a file's name is shown as it's written" with scenarios {
  with_tool(() => {
    expect run_command("Åland").stderr == "rectangles: \"Åland\": no such file or folder\n"
  })
}

// The message is one line of printable ASCII, and has these bytes once its escapes are read back.
fn expect_shown(message: Str, bytes: [u8]) {
  line = message.trim_suffix("\n")
  expect line.bytes.all(byte => byte is ' '..='~')

  var read_back = copy line.bytes
  for byte in 0..256 {
    if byte is not 0x20..=0x7e {
      read_back = read_back.replace("\\x{byte.hex(2)}", [u8(byte)])
    }
  }

  expect read_back.contains(bytes)
}

// Gives the bytes inside a word and inside an option, unless they'd end one.
fn expect_quoted(bytes: [u8]) {
  if not bytes.any(byte => byte.is_space() or byte == '#') {
    // At the end of its line, the word may even end with a line break.
    word = concat(["?", bytes])
    expect_shown(run_command("", input: word).stderr, concat(["'", word, "'"]))
  }

  // std/cli escapes a quote or a backslash too, and no argument can hold a zero.
  if not bytes.any(byte => byte is '=' | '"' | '\\' | 0) {
    option = concat(["--?", bytes])
    ended = run_command(shlex.join([system.decode_file_name(option)]))
    expect_shown(ended.stderr, concat(["\"", option, "\""]))
  }
}

test "any byte that's quoted can be seen" with scenarios {
  with_tool(() => for byte in 0..256 { expect_quoted([u8(byte)]) })
}

test "any character that's quoted can be seen, even after a stray byte" (byte: u8, character: Char)
    with scenarios {
  with_tool(() => expect_quoted(concat([[byte | 0x80], "{character}"])))
}
