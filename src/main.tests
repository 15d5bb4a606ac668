// How the command reads its input, exits, and puts its output together.
import server/scenarios { CommandResult, run_command, start_command, write_file }
import ./command { small_trace, with_tool }

const nine_events = "a 1 200\na 2 20\na 3 100\na 4 20\nf 1\nf 3\na 5 100\na 6 200\nr 2 24\n"

test "a trace comes from a file or from standard input" with scenarios {
  with_tool(() => {
    from_file = run_command("small.trace")
    expect from_file.exit_code == 0 and from_file.stdout.contains("Events: 3.")
    expect run_command("", input: small_trace) == from_file
    expect run_command("-", input: small_trace) == from_file
  })
}

test "a trace that's wrong or missing prints no report" with scenarios {
  with_tool(() => {
    expect run_command("", input: "a 1 8\nf 1\nf 1\n")
      == CommandResult { exit_code: 1, stderr: "fits: line 3: no live block has that id\n" }
    expect run_command("x")
      == CommandResult { exit_code: 2, stderr: "fits: \"x\": no such file or folder\n" }
  })
}

test "events don't vanish into a comment after a bare carriage return" with scenarios {
  (input, line) =
    each(("# recorded\ra 1 100\rf 1\r", 1), ("a 1 100\n\na 2 20 # second\rf 1\nf 2\n", 3))
  with_tool(() => {
    result = run_command("", input: input)
    expect result.exit_code == 1 and result.stdout == ""
    expect result.stderr.starts_with("fits: line {line}: ")
    expect result.stderr.contains("carriage return")
  })
}

test "carriage returns and blanks may end a comment's line" with scenarios {
  with_tool(() => {
    input = "# recorded\r\na 1 100 # first\r\r\na 2 20 # second\r \t\r\nf 1\r\na 3 40"
    result = run_command("--samples 1", input: input)
    expect result.exit_code == 0 and result.stdout.starts_with("Events: 4.")
    expect result == run_command("--samples 1", input: "\na 1 100\na 2 20\nf 1\na 3 40\n")
  })
}

test "a reader that goes away ends the tool with 141" with scenarios {
  with_tool(() => {
    process = start_command("small.trace")
    process.close_output()
    expect process.wait_for_exit(1m) == 141
  })
}

test "the report is the same whatever --jobs is, from a file or standard input" with scenarios {
  (options, input) = each(
    ("--limit 400 --samples 1", nine_events),
    ("--samples 0", nine_events),
    ("--samples 0", "a 1 100\nr 1 300\nf 1\n"),
    ("--samples 0", "a 1 50000000000\na 2 8\nf 1\na 3 45000000000\n"),
  )
  set_time_limit(120s)
  with_tool(() => {
    write_file("trace", input)
    usual = run_command("{options} trace")
    expect usual.exit_code == 0
    for jobs in ["1", "2", "3", "4", "16", "99999999999999999999"] {
      expect run_command("--jobs {jobs} {options}", input: input) == usual
    }

    expect run_command("--jobs 1 {options} trace") == usual
  })
}

test "an explanation follows the usual report, whatever --jobs is" with scenarios {
  when = each("peak", "waste", "growth", "failure", "6", "99")
  set_time_limit(120s)
  with_tool(() => {
    write_file("trace", nine_events)
    usual = run_command("--limit 500 trace").stdout
    explained = run_command("--limit 500 --explain {when} trace")
    expect explained.exit_code == 0 and explained.stdout.count(", explained ==\n") == 4
    expect explained.stdout.starts_with("{usual}\n== first fit, explained ==\n")
    for jobs in 1..=3 {
      expect run_command("--limit 500 --explain {when} --jobs {jobs}", input: nine_events)
        == explained
    }
  })
}
