// Runs the command with options that are wrong or repeated.
import server/scenarios { CommandResult, run_command }
import ../main { with_tool }
import ./expected { counts, tee }

fn expect_wrong_option(arguments: Str, option: Str, input: Str = tee) {
  ended = run_command(arguments, input: input)
  expect ended.exit_code == 2 and ended.stdout == "" and ended.stderr.contains(option)
}

test "an unknown option exits with 2" with scenarios {
  with_tool(() => expect_wrong_option("tee --fast", "--fast"))
}

test "--prefer with a bad value exits with 2" with scenarios {
  with_tool(() => expect_wrong_option("--prefer diagonal", "--prefer"))
}

test "--solid with a bad value or without --tiles exits with 2" with scenarios {
  arguments = each("--solid 0", "--tiles --solid=", "--tiles --solid 0é", "--tiles --solid '0 1'")
  with_tool(() => expect_wrong_option(arguments, "--solid"))
}

test "--tile-size with a bad value exits with 2" with scenarios {
  size = each("", "0", "1,0", "1000001", "1,1000001", "-1", "+1", "1.5", "1,", ",1", "1,1,1", "1x1")
  with_tool(() => expect_wrong_option("--tiles --tile-size={size}", "--tile-size"))
}

test "--tile-size without --tiles exits with 2, even if it's 1" with scenarios {
  size = each(1, 16)
  with_tool(() => expect_wrong_option("--tile-size {size}", "--tile-size"))
}

test "--window with a wrong number in any place exits with 2" with scenarios {
  var numbers: List<Text> = ["0", "0", "2", "2"]
  numbers[each(0..4)] =
    each("", "-1", "-0", "+1", "1.5", " 1", "1_0", "1000001", "18446744073709551617")
  with_tool(() => expect_wrong_option("--tiles --window '{numbers.join(",")}'", "--window"))
}

test "--window with no area, or without four numbers, exits with 2" with scenarios {
  window = each("0,0,0,2", "0,0,2,0", "", "2", "2,2", "0,0,2", "0,0,2,2,", "0,0,2,2,2")
  with_tool(() => expect_wrong_option("--tiles --window={window}", "--window"))
}

test "--window without --tiles exits with 2" with scenarios {
  with_tool(() => {
    expect run_command("--window 0,0,2,2", input: "0,0 4,0 4,3 0,3\n").exit_code == 2
    expect_wrong_option("--window 0,0,2,2", "--window needs --tiles")
  })
}

test "no option takes two values, whether the other is the same, different or bad" with scenarios {
  (option, value, other, bad) = each(
    ("--solid", "#", "D", "é"),
    ("--window", "0,0,2,1", "2,0,1,1", "0,0,0,0"),
    ("--tile-size", "2", "16,8", "0"),
    ("--prefer", "vertical", "horizontal", "sideways"),
  )

  first = option + each(" ", "=") + each(value, other, bad)
  second = option + each(" ", "=") + value
  with_tool(() => {
    expect run_command("--tiles {second}", input: "##D##\n").exit_code == 0
    expect_wrong_option("{first} --tiles {second}", "{option} was given twice", "##D##\n")
    expect_wrong_option("--tiles {second} {first}", "{option} was given twice", "##D##\n")
  })
}

test "--prefer can't be repeated for outlines either" with scenarios {
  arguments = "--prefer vertical --cuts --prefer vertical"
  with_tool(() => expect_wrong_option(arguments, "--prefer was given twice", "0,0 4,0 4,3 0,3\n"))
}

test "a flag may be repeated, and the CHARS of --solid may look like an option" with scenarios {
  stdout = """
    rectangle 0,0 2,1

    {counts(minimum: 1)}

    """

  arguments = each(
    "--tiles --cuts --tiles --cuts --solid --solid",
    "--tiles --solid --tile-size --tile-size 1",
  )

  with_tool(() => {
    expect run_command(arguments, input: "-s.#\n") == CommandResult { stdout }
  })
}
