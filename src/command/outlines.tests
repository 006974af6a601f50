// Runs the command on outlines.
import server/scenarios { CommandResult, run_command, write_file }
import ../main { with_tool }
import ./expected { counts, refusal, tee, tee_report }

test "--prefer turns the single cuts" with scenarios {
  ell = "0,0 2,0 2,1 1,1 1,2 0,2"
  with_tool(() => {
    expect run_command("", input: ell).stdout.starts_with("rectangle 0,0 2,1\n")
    expect run_command("--prefer horizontal", input: ell) == run_command("", input: ell)
    expect run_command("--prefer vertical", input: ell).stdout.starts_with("rectangle 0,0 1,2\n")
  })
}

test "--cuts lists the cuts that are made, and their rivals" with scenarios {
  bolt = "1,0 2,0 2,1 3,1 3,3 1,3 1,2 0,2 0,1 1,1"
  with_tool(() => {
    expect run_command("tee --cuts").stdout == tee_report.replace("pieces", "cut 1,1 2,1\n\npieces")
    expect run_command("--cuts", input: bolt).stdout
      .contains("\n\ncut 1,1 2,1 instead of 1,1 1,2\n\n")
    expect run_command("--cuts --prefer vertical", input: bolt).stdout
      .contains("\n\ncut 1,1 1,2 instead of 1,1 2,1\n\n")
  })
}

test "separate pieces are listed and counted together" with scenarios {
  panels = """
    1,0 2,0 2,1 3,1 3,3 1,3 1,2 0,2 0,1 1,1\r
    10,-4 13,-4 13,-3 12,-3 12,-1 11,-1 11,-3 10,-3\r

    """

  stdout = """
    rectangle 10,-4 13,-3
    rectangle 11,-3 12,-1
    rectangle 1,0 2,3
    rectangle 0,1 1,2
    rectangle 2,1 3,3

    cut 11,-3 12,-3
    cut 1,1 1,2 instead of 1,1 2,1

    {counts(minimum: 5, pieces: 2, corners: 5, found: 3, pairs: 1, made: 2, single: 1)}

    """

  with_tool(() => {
    write_file("panels.txt", panels)
    expect run_command("--cuts --prefer vertical panels.txt") == CommandResult { stdout }
  })
}

test "an island may come before its hole, in a shape that reaches the limits" with scenarios {
  (least, most) = (Int.min_value(), Int.max_value())
  input = """
    \u{feff}-1,-1 -1,1 1,1 1,-1 -1,-1 # island\u{2028}\u{2028}
    {least},{least} 0,{least} {most},{least} {most},{most} {least},{most}
    -2,-2 2,-2 2,-2 2,2 -2,2
    """

  stdout = """
    rectangle {least},{least} {most},-2
    rectangle {least},-2 -2,2
    rectangle 2,-2 {most},2
    rectangle -1,-1 1,1
    rectangle {least},2 {most},{most}

    {counts(minimum: 5, pieces: 2, holes: 1, corners: 4, single: 4)}

    """

  with_tool(() => {
    expect run_command("-", input: input) == CommandResult { stdout }
  })
}

test "a bad shape exits with 1, and prints only the reason" with scenarios {
  with_tool(() => {
    expect run_command("", input: "{tee}5,5 6,5")
      == refusal("line 2: an outline needs at least four corners")
    expect run_command("", input: "0,0 4,0 4,4 0,4\n\n4,4 6,4 6,6 4,6\n")
      == refusal("line 3: the outline touches the one on line 1 at 4,4")
  })
}

test "lines that end with just a CR are refused, not joined or lost in a comment" with scenarios {
  two_panels = "2,0 0,0 0,1 2,1\r3,1 5,1 5,0 3,0\r"
  frame = "0,0 3,0 3,3 0,3 # frame\r1,1 2,1 2,2 1,2 # window\r"
  input = each(two_panels, frame)
  with_tool(() => {
    expect run_command("", input: input)
      == refusal("line 1: a carriage return is inside the line; end each line with LF or CR LF")
  })
}

test "another break counts as text beside a CR, and the CR is reported first" with scenarios {
  (input, line) = each(
    ("0,0 4,0 4,4 0,4 # panel\r\u{2028}\n", 1),
    ("0,0 4,0 4,4 0,4\n# one\u{2028}two\rthree\n", 2),
  )

  reason = "a carriage return is inside the line; end each line with LF or CR LF"
  with_tool(() => {
    expect run_command("", input: input) == refusal("line {line}: {reason}")
  })
}

test "a comment can't hide a hole behind another kind of line break" with scenarios {
  line_break = each("\u{2028}", "\u{2029}", "\u{85}", "\u{b}", "\u{c}")
  (input, line) = each(
    ("# two outlines\n0,0 4,0 4,4 0,4 # panel{line_break}1,1 2,1 2,2 1,2\n", 2),
    ("0,0 4,0 4,4 0,4\n\n# hole{line_break}1,1 2,1 2,2 1,2\nnonsense\n", 3),
  )

  with_tool(() => {
    ended = run_command("", input: input)
    expect ended.exit_code == 1 and ended.stdout == ""
    expect ended.stderr.starts_with("rectangles: line {line}: ")
  })
}

test "a comment may end with a line break, and a form feed may stand alone" with scenarios {
  input = "# Åland… panel\u{2028}\n0,0 4,0 4,4 0,4\n\u{c}\n1,1 2,1 2,2 1,2 # hole\u{85}\n"
  stdout = """
    rectangle 0,0 4,1
    rectangle 0,1 1,2
    rectangle 2,1 4,2
    rectangle 0,2 4,4

    {counts(minimum: 4, holes: 1, corners: 4, single: 4)}

    """

  with_tool(() => {
    expect run_command("", input: input) == CommandResult { stdout }
  })
}
