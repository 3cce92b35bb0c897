// These tests run the real main on a simulated machine.
import server/scenarios { CommandResult, run_command }

fn with_tool(commands: fn()) {
  scenarios.run(main, autostart: false, files: [("step.txt", "S . 2\n")], commands)
}

test "the scene comes from a file or from standard input" with scenarios {
  with_tool(() => {
    from_file = run_command("step.txt")
    expect from_file == CommandResult { stdout: "2 blocks\n" }
    expect run_command("", input: "S . 2") == from_file
    expect run_command("-", input: "S . 2") == from_file
  })
}

fn refusal(exit_code: u8, message: Str) -> CommandResult {
  CommandResult { exit_code, stderr: "climb: {message}\n" }
}

test "bad input exits with 2" with scenarios {
  with_tool(() => {
    expect run_command("x") == refusal(2, "\"x\": no such file or folder")
    expect run_command("", input: "S .\n1")
      == refusal(2, "line 2: this row isn't as long as the first")
    expect run_command("", input: "")
      == refusal(2, "the scene has no supply point: mark one column with S")
  })
}
