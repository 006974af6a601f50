// These tests run the real main on a simulated machine, to try its input and output. Those in
// command/ do the same for each other subject.
import server/scenarios { CommandResult, run_command, start_command }
import ./command/expected { tee, tee_report }

pub fn with_tool(scene: fn()) {
  scenarios.run(main, autostart: false, files: [("tee", tee)], scene)
}

test "reads a file or standard input" with scenarios {
  expected = CommandResult { stdout: tee_report }
  with_tool(() => {
    expect run_command("tee") == expected
    expect run_command("", input: tee) == expected
    expect run_command("-", input: tee) == expected
  })
}

test "a missing file exits with 2" with scenarios {
  with_tool(() => {
    expect run_command("x")
      == CommandResult { exit_code: 2, stderr: "rectangles: \"x\": no such file or folder\n" }
  })
}

test "a reader that goes away ends the tool with 141" with scenarios {
  arguments = each("tee", "--help")
  with_tool(() => {
    process = start_command(arguments)
    process.close_output()
    expect process.wait_for_exit(1m) == 141
  })
}
