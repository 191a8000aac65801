// These tests run the real main on a simulated machine.
import server/scenarios { CommandResult, run_command }

fn with_tool(scene: fn()) {
  scenarios.run(main, autostart: false, files: [("in", "0 1 2\n3 1\n")], scene)
}

fn refusal(exit_code: u8, message: Str) -> CommandResult {
  CommandResult { exit_code, stderr: "heatstrip: {message}\n" }
}

test "a trace is read from a file or from standard input" with scenarios {
  with_tool(() => {
    expect run_command("in") == CommandResult { stdout: "4 ticks, 2 pages\n" }
    expect run_command("-", input: "0 5") == CommandResult { stdout: "1 ticks, 1 pages\n" }
  })
}

test "a bad trace is refused" with scenarios {
  with_tool(() => {
    expect run_command("-", input: "0 1\n1 x")
      == refusal(1, "line 2: expected a page number, such as 42 or 0x2a")
    expect run_command("-", input: "# empty") == refusal(1, "the trace has no accesses")
    expect run_command("x") == refusal(2, "\"x\": no such file or folder")
  })
}
