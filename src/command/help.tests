// Runs the command with --help.
import server/scenarios { CommandResult, run_command }
import ../main { with_tool }

test "--help and -h print the whole help, and exit with 0" with scenarios {
  with_tool(() => {
    help = run_command("--help").stdout
    expect help.starts_with("usage: rectangles [options] [FILE]\nDivides")
    expect help.ends_with("X,Y\n  -h, --help\n")
    expect run_command(each("--help", "-h")) == CommandResult { stdout: help }
  })
}

test "--help shows a map" with scenarios {
  with_tool(() => {
    expect run_command("--help").stdout.contains("\n~~##D##\n~.#...#\n..#####\n")
  })
}

test "--help shows a window, and its example is true" with scenarios {
  example = "--tiles --window 3,0,3,2"
  with_tool(() => {
    help = run_command("--help").stdout
    expect help.contains("--window X,Y,W,H") and help.contains(example)
    expect run_command(example, input: "~~##D##\n~.#...#\n..#####\n").stdout
        .lines()
        .filter(line => line.starts_with("kind") or line.starts_with("rectangle"))
      == ["kind: #", "rectangle 3,0 4,1", "rectangle 5,0 6,1", "kind: D", "rectangle 4,0 5,1"]
  })
}
