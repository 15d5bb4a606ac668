// These tests run the real main on a simulated machine.
import server/scenarios { CommandResult, run_command, start_command }

const small_trace = "a 1 100\na 2 20\nf 1\n"

fn with_tool(scene: fn()) {
  scenarios.run(main, autostart: false, files: [("small.trace", small_trace)], scene)
}

test "a trace comes from a file or from standard input" with scenarios {
  with_tool(() => {
    from_file = run_command("small.trace")
    expect from_file.exit_code == 0 and from_file.stdout.contains("3 events")
    expect run_command("", input: small_trace) == from_file
    expect run_command("-", input: small_trace) == from_file
  })
}

test "a trace that's wrong or missing prints no report" with scenarios {
  with_tool(() => {
    expect run_command("", input: "a 1 8\nf 1\nf 1\n")
      == CommandResult { exit_code: 1, stderr: "fits: line 3: no live block has that id\n" }
    expect run_command("x")
      == CommandResult { exit_code: 2, stderr: "fits: \"x\": no such file or folder\n" }
  })
}

test "a reader that goes away ends the tool with 141" with scenarios {
  with_tool(() => {
    process = start_command("small.trace")
    process.close_output()
    expect process.wait_for_exit(1m) == 141
  })
}
