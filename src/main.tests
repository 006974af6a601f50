// These tests run the real main on a simulated machine.
import shlex
import system
import tasks
import server/scenarios { CommandResult, run_command, start_command, write_file }

const tee = "0,0 3,0 3,1 2,1 2,3 1,3 1,1 0,1\n"

const tee_report = """
  rectangle 0,0 3,1
  rectangle 1,1 2,3

  pieces: 1
  holes: 0
  inward corners: 2
  joining cuts found: 1
  matched pairs: 0
  joining cuts made: 1
  single cuts: 0
  minimum: 2 = 1 piece + 1 joining cut + 0 single cuts - 0 holes

  """

// The block that ends a shape's report, as in `tee_report`, without its last line end.
fn counts(
  minimum: Int,
  pieces: Int = 1,
  holes: Int = 0,
  corners: Int = 0,
  found: Int = 0,
  pairs: Int = 0,
  made: Int = 0,
  single: Int = 0,
) -> Text {
  cuts = "{amount(made, "joining cut")} + {amount(single, "single cut")}"
  """
    pieces: {pieces}
    holes: {holes}
    inward corners: {corners}
    joining cuts found: {found}
    matched pairs: {pairs}
    joining cuts made: {made}
    single cuts: {single}
    minimum: {minimum} = {amount(pieces, "piece")} + {cuts} - {amount(holes, "hole")}
    """
}

fn amount(count: Int, noun: Str) -> Text { count.with_noun(noun, "{noun}s") }

fn with_tool(scene: fn()) {
  scenarios.run(main, autostart: false, files: [("tee", tee)], scene)
}

fn refusal(message: Str) -> CommandResult {
  CommandResult { exit_code: 1, stderr: "rectangles: {message}\n" }
}

test "reads a file or standard input" with scenarios {
  expected = CommandResult { stdout: tee_report }
  with_tool(() => {
    expect run_command("tee") == expected
    expect run_command("", input: tee) == expected
    expect run_command("-", input: tee) == expected
  })
}

test "--prefer turns the single cuts" with scenarios {
  ell = "0,0 2,0 2,1 1,1 1,2 0,2"
  with_tool(() => {
    expect run_command("", input: ell).stdout.starts_with("rectangle 0,0 2,1\n")
    expect run_command("--prefer horizontal", input: ell) == run_command("", input: ell)
    expect run_command("--prefer vertical", input: ell).stdout.starts_with("rectangle 0,0 1,2\n")
    expect run_command("--prefer diagonal", input: ell).exit_code == 2
  })
}

test "--cuts lists the cuts that are made, and their rivals" with scenarios {
  bolt = "1,0 2,0 2,1 3,1 3,3 1,3 1,2 0,2 0,1 1,1"
  with_tool(() => {
    expect run_command("tee --cuts").stdout == tee_report.replace("pieces", "cut 1,1 2,1\n\npieces")
    expect run_command("--cuts", input: bolt).stdout
      .contains("\n\ncut 1,1 2,1 instead of 1,1 1,2\n\n")
    expect run_command("--cuts --prefer vertical", input: bolt).stdout
      .contains("\n\ncut 1,1 1,2 instead of 1,1 2,1\n\n")
  })
}

test "a bad shape exits with 1, and prints only the reason" with scenarios {
  with_tool(() => {
    expect run_command("", input: "{tee}5,5 6,5")
      == refusal("line 2: an outline needs at least four corners")
  })
}

test "lines that end with just a CR are refused, not joined or lost in a comment" with scenarios {
  two_panels = "2,0 0,0 0,1 2,1\r3,1 5,1 5,0 3,0\r"
  frame = "0,0 3,0 3,3 0,3 # frame\r1,1 2,1 2,2 1,2 # window\r"
  input = each(two_panels, frame)
  with_tool(() => {
    expect run_command("", input: input)
      == refusal("line 1: a carriage return is inside the line; end each line with LF or CR LF")
  })
}

test "a comment can't hide a hole behind another kind of line break" with scenarios {
  line_break = each("\u{2028}", "\u{2029}", "\u{85}", "\u{b}", "\u{c}")
  (input, line) = each(
    ("# two outlines\n0,0 4,0 4,4 0,4 # panel{line_break}1,1 2,1 2,2 1,2\n", 2),
    ("0,0 4,0 4,4 0,4\n\n# hole{line_break}1,1 2,1 2,2 1,2\nnonsense\n", 3),
  )

  with_tool(() => {
    ended = run_command("", input: input)
    expect ended.exit_code == 1 and ended.stdout == ""
    expect ended.stderr.starts_with("rectangles: line {line}: ")
  })
}

test "a comment may end with a line break, and a form feed may stand alone" with scenarios {
  input = "# Åland… panel\u{2028}\n0,0 4,0 4,4 0,4\n\u{c}\n1,1 2,1 2,2 1,2 # hole\u{85}\n"
  stdout = """
    rectangle 0,0 4,1
    rectangle 0,1 1,2
    rectangle 2,1 4,2
    rectangle 0,2 4,4

    {counts(minimum: 4, holes: 1, corners: 4, single: 4)}

    """

  with_tool(() => {
    expect run_command("", input: input) == CommandResult { stdout }
  })
}

test "a refusal shows the bytes that make a point only look right" with scenarios {
  (word, shown) = each(
    ("\u{feff}1,1", `\xef\xbb\xbf1,1`),
    ("1,\u{200b}1", `1,\xe2\x80\x8b1`),
    ("1,1\u{a0}2,1", `1,1\xc2\xa02,1`),
    ("\u{2212}1,1", `\xe2\x88\x921,1`),
    ("1,1\u{2028}", `1,1\xe2\x80\xa8`),
  )

  expected = "expected a point such as 3,-4, in whole numbers that fit in 64 bits"
  with_tool(() => {
    expect run_command("", input: "0,0 4,0 4,4 0,4\n{word}\n")
      == refusal("line 2: {expected}, but found '{shown}'")
  })
}

test "an unknown option shows the bytes that make it only look right" with scenarios {
  stderr = `rectangles: unknown option "--cuts\xe2\x80\x8b". Did you mean --cuts? (see --help)`
  with_tool(() => {
    expect run_command("--cuts\u{200b}") == CommandResult { exit_code: 2, stderr: "{stderr}\n" }
  })
}

// The message is one line of printable ASCII, and has these bytes once its escapes are read back.
fn expect_shown(message: Str, bytes: [u8]) {
  line = message.trim_suffix("\n")
  expect line.bytes.all(byte => byte is ' '..='~')

  var read_back = copy line.bytes
  for byte in 0..256 {
    if byte is not 0x20..=0x7e {
      read_back = read_back.replace("\\x{byte.hex(2)}", [u8(byte)])
    }
  }

  expect read_back.contains(bytes)
}

// Gives the bytes inside a word and inside an option, unless they'd end one.
fn expect_quoted(bytes: [u8]) {
  if not bytes.any(byte => byte.is_space() or byte == '#') {
    // At the end of its line, the word may even end with a line break.
    word = concat(["?", bytes])
    expect_shown(run_command("", input: word).stderr, concat(["'", word, "'"]))
  }

  // std/cli escapes a quote or a backslash too, and no argument can hold a zero.
  if not bytes.any(byte => byte is '=' | '"' | '\\' | 0) {
    option = concat(["--?", bytes])
    ended = run_command(shlex.join([system.decode_file_name(option)]))
    expect_shown(ended.stderr, concat(["\"", option, "\""]))
  }
}

test "any byte that's quoted can be seen" with scenarios {
  with_tool(() => for byte in 0..256 { expect_quoted([u8(byte)]) })
}

test "any character that's quoted can be seen, even after a stray byte" (byte: u8, character: Char)
    with scenarios {
  with_tool(() => expect_quoted(concat([[byte | 0x80], "{character}"])))
}

test "a file's name is shown as it's written" with scenarios {
  with_tool(() => {
    expect run_command("Åland").stderr == "rectangles: \"Åland\": no such file or folder\n"
  })
}

test "a missing file or a wrong option exits with 2" with scenarios {
  with_tool(() => {
    expect run_command("x")
      == CommandResult { exit_code: 2, stderr: "rectangles: \"x\": no such file or folder\n" }
    expect run_command("tee --fast").exit_code == 2
    expect run_command("--help").stdout.contains("usage")
  })
}

test "a reader that goes away ends the tool with 141" with scenarios {
  arguments = each("tee", "--help")
  with_tool(() => {
    process = start_command(arguments)
    process.close_output()
    expect process.wait_for_exit(1m) == 141
  })
}

// Changes one byte of a valid input, or truncates the input there.
test "damaged input is answered or refused, with no panic or hang" (
  position: u16,
  new_byte: u8?,
  tiles: Bool,
) {
  var input = copy "# frame\n-1,0 3,0 5,0 5,5 -1,5 -1,0\r\n1,1 2,1 2,2 1,2\n".bytes
  index = Int(position) % input.size
  if new_byte is some(byte) { input[index] = byte } else { input.truncate(index) }
  options = Options { file: none, cuts: true, tiles, solid: none, tile_size: none, window: none }
  _ = tasks.isolated(
    limits: tasks.Limits { cpu: :total(1s), memory: 1 << 28 },
    () => (answer(input, options) catch e { "{e}" }).size,
  )
}

test "--tiles accepts a ring that only closes at a corner" with scenarios {
  stdout = """
    kind: #
    rectangle 0,0 2,1
    rectangle 0,1 1,2
    rectangle 2,1 3,2
    rectangle 0,2 3,3

    {counts(minimum: 4, corners: 3, single: 3)}

    total: 4

    """

  with_tool(() => {
    expect run_command("--tiles", input: "##.\n#.#\n###\n") == CommandResult { stdout }
  })
}

test "--tiles reports each kind, and then the total" with scenarios {
  stdout = """
    kind: #
    rectangle 0,0 1,4
    rectangle 1,0 2,1
    rectangle 2,0 3,2
    rectangle 3,0 4,4
    rectangle 1,2 2,4
    rectangle 2,3 3,4

    {counts(minimum: 6, holes: 1, corners: 6, single: 6)}

    kind: ~
    rectangle 1,1 2,2
    rectangle 2,2 3,3

    {counts(minimum: 2, pieces: 2)}

    total: 8

    """

  with_tool(() => {
    expect run_command("--tiles --prefer vertical", input: "####\n#~##\n##~#\n####\n")
      == CommandResult { stdout }
  })
}

test "a bad or empty map exits with 1, and prints only the reason" with scenarios {
  with_tool(() => {
    expect run_command("--tiles", input: "####\n#.\t#\n\t###\n")
      == refusal("line 2, column 3: expected a space or a character from ! to ~")
    expect run_command("--tiles", input: ". .\n") == refusal("the map has no tiles to cover")
  })
}

test "--solid with a dot selects only the dots that are written" with scenarios {
  stdout = """
    rectangle 1,1 3,2
    rectangle 0,2 1,4

    {counts(minimum: 2, pieces: 2)}

    """

  with_tool(() => {
    expect run_command("--tiles --solid .", input: "\r\n ..#\r\n.\r\n.") == CommandResult { stdout }
  })
}

test "--solid may repeat a kind, name a missing one, or begin with a dash" with scenarios {
  solid = each(" +-", " ++X-", " -+", " --+", "=-+")
  with_tool(() => {
    expect run_command("--tiles --solid{solid}", input: "-+-\n~+\n.-#")
      == CommandResult { stdout: tee_report }
  })
}

test "--solid refuses a map with none of its kinds, or with a bad character" with scenarios {
  with_tool(() => {
    expect run_command("--tiles --solid #", input: "..~\n.~~\n")
      == refusal("the map has no tiles to cover")
    expect run_command("--tiles --solid #", input: "~é")
      == refusal("line 1, column 2: expected a space or a character from ! to ~")
  })
}

fn expect_wrong_option(arguments: Str, option: Str, input: Str = tee) {
  ended = run_command(arguments, input: input)
  expect ended.exit_code == 2 and ended.stdout == "" and ended.stderr.contains(option)
}

test "--solid with a bad value or without --tiles exits with 2" with scenarios {
  arguments = each("--solid 0", "--tiles --solid=", "--tiles --solid 0é", "--tiles --solid '0 1'")
  with_tool(() => expect_wrong_option(arguments, "--solid"))
}

test "--help and -h print the whole help, and exit with 0" with scenarios {
  with_tool(() => {
    help = run_command("--help").stdout
    expect help.starts_with("usage: rectangles [options] [FILE]\nDivides")
    expect help.ends_with("X,Y\n  -h, --help\n")
    expect run_command(each("--help", "-h")) == CommandResult { stdout: help }
  })
}

// The help would leave out a row that began with #.
test "--help shows a map" with scenarios {
  with_tool(() => {
    expect run_command("--help").stdout.contains("\n~~##D##\n~.#...#\n..#####\n")
  })
}

test "--tile-size scales rectangles and cuts" with scenarios {
  stdout = """
    kind: #
    rectangle 16,0 32,8
    rectangle 0,8 48,16

    cut 16,8 32,8

    {counts(minimum: 2, corners: 2, found: 1, made: 1)}

    kind: ~
    rectangle 0,0 16,8

    {counts(minimum: 1)}

    total: 3

    """

  with_tool(() => {
    write_file("level.txt", "~#.\n###\n")
    expect run_command("--tiles --cuts --tile-size 16,8 level.txt") == CommandResult { stdout }
    expect run_command("--tiles --cuts --tile-size 1,1000000", input: ".#\n###\n.##").stdout
      .contains("\ncut 1,1000000 2,1000000 instead of 1,1000000 1,2000000\n")
  })
}

test "walls and doors can share a rectangle, and one number sets both sizes" with scenarios {
  stdout = """
    rectangle 0,0 160,32
    rectangle 0,32 32,64
    rectangle 128,32 160,64
    rectangle 0,64 160,96

    {counts(minimum: 4, holes: 1, corners: 4, single: 4)}

    """

  with_tool(() => {
    expect run_command("--tiles --solid D#X --tile-size 32", input: "##D##\n#.~.#\n#####\n")
      == CommandResult { stdout }
  })
}

test "--tile-size with a bad value exits with 2" with scenarios {
  size = each("", "0", "1,0", "1000001", "1,1000001", "-1", "+1", "1.5", "1,", ",1", "1,1,1", "1x1")
  with_tool(() => expect_wrong_option("--tiles --tile-size={size}", "--tile-size"))
}

test "--tile-size without --tiles exits with 2, even if it's 1" with scenarios {
  size = each(1, 16)
  with_tool(() => expect_wrong_option("--tile-size {size}", "--tile-size"))
}

test "--window divides and counts just the tiles inside it" with scenarios {
  input = "######\n#....#\n#....#\n######\n"
  stdout = """
    kind: #
    rectangle 3,0 6,1
    rectangle 5,1 6,3
    rectangle 3,3 6,4

    {counts(minimum: 3, corners: 2, single: 2)}

    total: 3

    """

  with_tool(() => {
    expect run_command("--tiles --window 3,0,3,4", input: input) == CommandResult { stdout }
  })
}

test "--window is in tiles whatever their size, and lists only its own kinds" with scenarios {
  input = "####~~~~\n####~~~~\n##DD~~~~\n######XX\n"
  stdout = """
    kind: #
    rectangle 48,8 64,16

    {counts(minimum: 1)}

    kind: D
    rectangle 48,16 64,24

    {counts(minimum: 1)}

    kind: ~
    rectangle 64,8 80,24

    {counts(minimum: 1)}

    total: 3

    """

  with_tool(() => {
    expect run_command("--tiles --window 3,1,2,2 --tile-size 16,8", input: input)
      == CommandResult { stdout }
  })
}

test "--window may reach past the map, and works with --solid and --prefer" with scenarios {
  input = "###D##\n#..~.#\n######\n"
  stdout = """
    rectangle 2,0 5,1
    rectangle 5,0 6,3
    rectangle 2,2 5,3

    {counts(minimum: 3, corners: 2, single: 2)}

    """

  with_tool(() => {
    expect run_command("--tiles --window 2,0,100,100 --solid #D --prefer vertical", input: input)
      == CommandResult { stdout }
  })
}

test "--window lists only its own cuts" with scenarios {
  input = "..#....#..\n##########\n"
  stdout = """
    kind: #
    rectangle 2,0 3,1
    rectangle 0,1 5,2

    cut 2,1 3,1

    {counts(minimum: 2, corners: 2, found: 1, made: 1)}

    total: 2

    """

  with_tool(() => {
    expect run_command("--tiles --window 0,0,5,2 --cuts", input: input) == CommandResult { stdout }
  })
}

// The whole map is cut vertically, so trimming its rectangles would leave two in the middle row,
// and would leave that cut in the top two rows.
test "a window gets its own minimum, and its own preferred cuts" with scenarios {
  input = "#.\n##\n#.\n"
  with_tool(() => {
    expect run_command("--tiles --solid # --window 0,1,2,1", input: input).stdout
      .starts_with("rectangle 0,1 2,2\n\n")
    expect run_command("--tiles --solid # --window 0,0,2,2", input: input).stdout
      .starts_with("rectangle 0,0 1,1\nrectangle 0,1 2,2\n\n")
  })
}

test "a window with nothing to cover is refused" with scenarios {
  window = each("2,0,2,2", "5,0,1,1", "0,2,1,1", "1000000,1000000,1000000,1000000")
  solid = each("", "--solid #")
  with_tool(() => {
    expect run_command("--tiles --window {window} {solid}", input: "##..#\n##..#\n")
      == refusal("the map has no tiles to cover")
  })
}

test "a bad character outside the window is refused" with scenarios {
  window = each("0,0,2,1", "0,1,3,1", "9,9,1,1")
  with_tool(() => {
    expect run_command("--tiles --window {window}", input: "####\n###\t\n")
      == refusal("line 2, column 4: expected a space or a character from ! to ~")
  })
}

test "a window that holds the whole map changes nothing, not even a refusal" with scenarios {
  input = each("~#.\n###\nD##\n", "\u{feff}\r\n #.\r\n..#", "", ". .", "#\t")
  options = each("--cuts", "--solid #. --tile-size 16,8 --prefer vertical")
  window = each("0,0,3,3", "0,0,1000000,1000000")
  with_tool(() => {
    expect run_command("--tiles {options} --window {window}", input: input)
      == run_command("--tiles {options}", input: input)
  })
}

test "--window with a wrong number in any place exits with 2" with scenarios {
  var numbers: List<Text> = ["0", "0", "2", "2"]
  numbers[each(0..4)] =
    each("", "-1", "-0", "+1", "1.5", " 1", "1_0", "1000001", "18446744073709551617")
  with_tool(() => expect_wrong_option("--tiles --window '{numbers.join(",")}'", "--window"))
}

test "--window with no area, or without four numbers, exits with 2" with scenarios {
  window = each("0,0,0,2", "0,0,2,0", "", "2", "2,2", "0,0,2", "0,0,2,2,", "0,0,2,2,2")
  with_tool(() => expect_wrong_option("--tiles --window={window}", "--window"))
}

test "--window without --tiles exits with 2" with scenarios {
  with_tool(() => {
    expect run_command("--window 0,0,2,2", input: "0,0 4,0 4,3 0,3\n").exit_code == 2
    expect_wrong_option("--window 0,0,2,2", "--window needs --tiles")
  })
}

test "--help shows a window, and its example is true" with scenarios {
  example = "--tiles --window 3,0,3,2"
  with_tool(() => {
    help = run_command("--help").stdout
    expect help.contains("--window X,Y,W,H") and help.contains(example)
    expect run_command(example, input: "~~##D##\n~.#...#\n..#####\n").stdout
        .lines()
        .filter(line => line.starts_with("kind") or line.starts_with("rectangle"))
      == ["kind: #", "rectangle 3,0 4,1", "rectangle 5,0 6,1", "kind: D", "rectangle 4,0 5,1"]
  })
}

test "no option takes two values, whether the other is the same, different or bad" with scenarios {
  (option, value, other, bad) = each(
    ("--solid", "#", "D", "é"),
    ("--window", "0,0,2,1", "2,0,1,1", "0,0,0,0"),
    ("--tile-size", "2", "16,8", "0"),
    ("--prefer", "vertical", "horizontal", "sideways"),
  )

  first = option + each(" ", "=") + each(value, other, bad)
  second = option + each(" ", "=") + value
  with_tool(() => {
    expect run_command("--tiles {second}", input: "##D##\n").exit_code == 0
    expect_wrong_option("{first} --tiles {second}", "{option} was given twice", "##D##\n")
    expect_wrong_option("--tiles {second} {first}", "{option} was given twice", "##D##\n")
  })
}

test "--prefer can't be repeated for outlines either" with scenarios {
  arguments = "--prefer vertical --cuts --prefer vertical"
  with_tool(() => expect_wrong_option(arguments, "--prefer was given twice", "0,0 4,0 4,3 0,3\n"))
}

test "a flag may be repeated, and the CHARS of --solid may look like an option" with scenarios {
  stdout = """
    rectangle 0,0 2,1

    {counts(minimum: 1)}

    """

  arguments = each(
    "--tiles --cuts --tiles --cuts --solid --solid",
    "--tiles --solid --tile-size --tile-size 1",
  )

  with_tool(() => {
    expect run_command(arguments, input: "-s.#\n") == CommandResult { stdout }
  })
}
