// Runs the command on part of a map, with --window.
import server/scenarios { CommandResult, run_command }
import ../main { with_tool }
import ./expected { counts, refusal }

test "--window divides and counts just the tiles inside it" with scenarios {
  input = "######\n#....#\n#....#\n######\n"
  stdout = """
    kind: #
    rectangle 3,0 6,1
    rectangle 5,1 6,3
    rectangle 3,3 6,4

    {counts(minimum: 3, corners: 2, single: 2)}

    total: 3

    """

  with_tool(() => {
    expect run_command("--tiles --window 3,0,3,4", input: input) == CommandResult { stdout }
  })
}

test "--window is in tiles whatever their size, and lists only its own kinds" with scenarios {
  input = "####~~~~\n####~~~~\n##DD~~~~\n######XX\n"
  stdout = """
    kind: #
    rectangle 48,8 64,16

    {counts(minimum: 1)}

    kind: D
    rectangle 48,16 64,24

    {counts(minimum: 1)}

    kind: ~
    rectangle 64,8 80,24

    {counts(minimum: 1)}

    total: 3

    """

  with_tool(() => {
    expect run_command("--tiles --window 3,1,2,2 --tile-size 16,8", input: input)
      == CommandResult { stdout }
  })
}

test "--window may reach past the map, and works with --solid and --prefer" with scenarios {
  input = "###D##\n#..~.#\n######\n"
  stdout = """
    rectangle 2,0 5,1
    rectangle 5,0 6,3
    rectangle 2,2 5,3

    {counts(minimum: 3, corners: 2, single: 2)}

    """

  with_tool(() => {
    expect run_command("--tiles --window 2,0,100,100 --solid #D --prefer vertical", input: input)
      == CommandResult { stdout }
  })
}

test "--window lists only its own cuts" with scenarios {
  input = "..#....#..\n##########\n"
  stdout = """
    kind: #
    rectangle 2,0 3,1
    rectangle 0,1 5,2

    cut 2,1 3,1

    {counts(minimum: 2, corners: 2, found: 1, made: 1)}

    total: 2

    """

  with_tool(() => {
    expect run_command("--tiles --window 0,0,5,2 --cuts", input: input) == CommandResult { stdout }
  })
}

// The whole map is cut vertically, so trimming its rectangles would leave two in the middle row,
// and would leave that cut in the top two rows.
test "a window gets its own minimum, and its own preferred cuts" with scenarios {
  input = "#.\n##\n#.\n"
  with_tool(() => {
    expect run_command("--tiles --solid # --window 0,1,2,1", input: input).stdout
      .starts_with("rectangle 0,1 2,2\n\n")
    expect run_command("--tiles --solid # --window 0,0,2,2", input: input).stdout
      .starts_with("rectangle 0,0 1,1\nrectangle 0,1 2,2\n\n")
  })
}

test "a window with nothing to cover is refused" with scenarios {
  window = each("2,0,2,2", "5,0,1,1", "0,2,1,1", "1000000,1000000,1000000,1000000")
  solid = each("", "--solid #")
  with_tool(() => {
    expect run_command("--tiles --window {window} {solid}", input: "##..#\n##..#\n")
      == refusal("the map has no tiles to cover")
  })
}

test "a bad character outside the window is refused" with scenarios {
  window = each("0,0,2,1", "0,1,3,1", "9,9,1,1")
  with_tool(() => {
    expect run_command("--tiles --window {window}", input: "####\n###\t\n")
      == refusal("line 2, column 4: expected a space or a character from ! to ~")
  })
}

test "a window that holds the whole map changes nothing, not even a refusal" with scenarios {
  input = each("~#.\n###\nD##\n", "\u{feff}\r\n #.\r\n..#", "", ". .", "#\t")
  options = each("--cuts", "--solid #. --tile-size 16,8 --prefer vertical")
  window = each("0,0,3,3", "0,0,1000000,1000000")
  with_tool(() => {
    expect run_command("--tiles {options} --window {window}", input: input)
      == run_command("--tiles {options}", input: input)
  })
}
