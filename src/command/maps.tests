// Runs the command on tile maps, with --tiles, --solid and --tile-size.
import server/scenarios { CommandResult, run_command, write_file }
import ../main { with_tool }
import ./expected { counts, refusal, tee_report }

test "--tiles reports each kind, and then the total" with scenarios {
  stdout = """
    kind: #
    rectangle 0,0 1,4
    rectangle 1,0 2,1
    rectangle 2,0 3,2
    rectangle 3,0 4,4
    rectangle 1,2 2,4
    rectangle 2,3 3,4

    {counts(minimum: 6, holes: 1, corners: 6, single: 6)}

    kind: ~
    rectangle 1,1 2,2
    rectangle 2,2 3,3

    {counts(minimum: 2, pieces: 2)}

    total: 8

    """

  with_tool(() => {
    expect run_command("--tiles --prefer vertical", input: "####\n#~##\n##~#\n####\n")
      == CommandResult { stdout }
  })
}

test "--tiles accepts a ring that only closes at a corner" with scenarios {
  stdout = """
    kind: #
    rectangle 0,0 2,1
    rectangle 0,1 1,2
    rectangle 2,1 3,2
    rectangle 0,2 3,3

    {counts(minimum: 4, corners: 3, single: 3)}

    total: 4

    """

  with_tool(() => {
    expect run_command("--tiles", input: "##.\n#.#\n###\n") == CommandResult { stdout }
  })
}

test "a bad or empty map exits with 1, and prints only the reason" with scenarios {
  with_tool(() => {
    expect run_command("--tiles", input: "####\n#.\t#\n\t###\n")
      == refusal("line 2, column 3: expected a space or a character from ! to ~")
    expect run_command("--tiles", input: "\u{feff}##\r")
      == refusal("line 1, column 3: expected a space or a character from ! to ~")
    expect run_command("--tiles", input: ". .\n") == refusal("the map has no tiles to cover")
  })
}

test "--solid with a dot selects only the dots that are written" with scenarios {
  stdout = """
    rectangle 1,1 3,2
    rectangle 0,2 1,4

    {counts(minimum: 2, pieces: 2)}

    """

  with_tool(() => {
    expect run_command("--tiles --solid .", input: "\r\n ..#\r\n.\r\n.") == CommandResult { stdout }
  })
}

test "--solid may repeat a kind, name a missing one, or begin with a dash" with scenarios {
  solid = each(" +-", " ++X-", " -+", " --+", "=-+")
  with_tool(() => {
    expect run_command("--tiles --solid{solid}", input: "-+-\n~+\n.-#")
      == CommandResult { stdout: tee_report }
  })
}

test "--solid refuses a map with none of its kinds, or with a bad character" with scenarios {
  with_tool(() => {
    expect run_command("--tiles --solid #", input: "..~\n.~~\n")
      == refusal("the map has no tiles to cover")
    expect run_command("--tiles --solid #", input: "~é")
      == refusal("line 1, column 2: expected a space or a character from ! to ~")
  })
}

test "--tile-size scales rectangles and cuts" with scenarios {
  stdout = """
    kind: #
    rectangle 16,0 32,8
    rectangle 0,8 48,16

    cut 16,8 32,8

    {counts(minimum: 2, corners: 2, found: 1, made: 1)}

    kind: ~
    rectangle 0,0 16,8

    {counts(minimum: 1)}

    total: 3

    """

  with_tool(() => {
    write_file("level.txt", "~#.\n###\n")
    expect run_command("--tiles --cuts --tile-size 16,8 level.txt") == CommandResult { stdout }
    expect run_command("--tiles --cuts --tile-size 1,1000000", input: ".#\n###\n.##").stdout
      .contains("\ncut 1,1000000 2,1000000 instead of 1,1000000 1,2000000\n")
  })
}

test "walls and doors can share a rectangle, and one number sets both sizes" with scenarios {
  stdout = """
    rectangle 0,0 160,32
    rectangle 0,32 32,64
    rectangle 128,32 160,64
    rectangle 0,64 160,96

    {counts(minimum: 4, holes: 1, corners: 4, single: 4)}

    """

  with_tool(() => {
    expect run_command("--tiles --solid D#X --tile-size 32", input: "##D##\n#.~.#\n#####\n")
      == CommandResult { stdout }
  })
}
