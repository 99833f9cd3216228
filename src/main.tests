// These tests run the real main on a simulated machine.
import server/scenarios { CommandResult, check_all_or_nothing, read_file, run_command }

const triangle = "glyph a\n  move 0 0\n  line 10 0\n  line 0 10\n  close\n"

fn with_tool(scene: fn()) {
  scenarios.run(main, autostart: false, files: [("in", triangle), ("old", "# old\n")], scene)
}

fn refusal(exit_code: u8, message: Str) -> CommandResult {
  CommandResult { exit_code, stderr: "gridnorm: {message}\n" }
}

test "reads a file or standard input, and writes a file or standard output" with scenarios {
  with_tool(() => {
    expect run_command("in").stdout == triangle
    expect run_command("-", input: triangle).stdout == triangle
    expect run_command("in -o new").stdout == ""
    expect read_file("new") == triangle
  })
}

test "bad input is refused, and nothing is written" with scenarios {
  with_tool(() => {
    expect run_command("x") == refusal(2, "\"x\": no such file or folder")
    expect run_command("- -o old", input: "glyph a\nmove 0 0\n")
      == refusal(2, "line 2: the contour that begins here has no close")
    expect read_file("old") == "# old\n"
  })
}

test "the input is never overwritten" with scenarios {
  with_tool(() => {
    expect run_command("in -o ./in") == refusal(2, "--out would overwrite the input")
  })
}

test "output that can't be written exits with 3" with scenarios {
  with_tool(() => { expect run_command("in -o nowhere/new").exit_code == 3 })
}

test "whatever fails, the output is the old file or the new one" with scenarios {
  with_tool(() => check_all_or_nothing("in -o old"))
}
