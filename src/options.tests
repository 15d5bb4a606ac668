// Which values each option takes, through the real command.
import server/scenarios { run_command }
import ./command { with_tool }

test "the options set the layout, and bad ones are refused" with scenarios {
  with_tool(() => {
    output = run_command("--header 16 --align 64 --min-block 100 --limit 2K", input: "a 1 5").stdout
    expect output.contains(
      "Header: 16. Alignment: 64. Smallest block: 128. Limit on a region: 2,048."
    )
    expect output.contains(
      "first fit     1     128        5       16       107        0      0  96.1%"
    )

    for bad in ["--align 24", "--header 7", "--min-block 8", "--limit 129T", "--samples=-1"] {
      result = run_command("small.trace {bad}")
      expect result.exit_code == 2 and result.stdout == ""
    }
  })
}

test "a limit of more than 32 GiB applies to every policy" with scenarios {
  with_tool(() => {
    output = run_command("--limit 40G", input: "a 1 50000000000\n").stdout
    expect output.count("\nfirst failure ") == 4
    expect output.ends_with("No policy served every request.\n")
  })
}

test "--jobs is in the help, and has to be a whole number of at least 1" with scenarios {
  with_tool(() => {
    expect run_command("--help").stdout.contains("--jobs N")
    for bad in ["0", "-1", "1.5", "two", "", "-99999999999999999999", "99999999999999999999x"] {
      result = run_command("small.trace --jobs={bad}")
      expect result.exit_code == 2 and result.stdout == "" and result.stderr.contains("--jobs")
    }
  })
}

test "--explain is in the help, and takes a worst moment or a line's number" with scenarios {
  with_tool(() => {
    expect run_command("--help").stdout.contains("--explain WHEN")
    last_line = run_command("small.trace --explain 3")
    expect last_line.stdout.count("Result: freed.") == 4
    for same in ["003", "4", "9223372036854775807", "99999999999999999999"] {
      expect run_command("small.trace --explain {same}") == last_line
    }

    for bad in [
      "0",
      "00",
      "-1",
      "+1",
      "0x1",
      "1.5",
      "1K",
      "",
      "Peak",
      "most_waste",
      "{"9".repeat(20)}x",
    ] {
      result = run_command("small.trace --explain={bad}")
      expect result.exit_code == 2 and result.stdout == "" and result.stderr.contains("--explain")
    }
  })
}

test "--spare is in the help, and is from 0 to 1000 with at most one decimal place" with scenarios {
  with_tool(() => {
    expect run_command("--help").stdout.contains("--spare PERCENT")
    for (given, shown) in [("0", "0.0"), ("0.1", "0.1"), ("007.5", "7.5"), ("1000.0", "1000.0")] {
      expect run_command("small.trace --spare {given}").stdout.contains("Peaks within {shown}% ")
    }

    expect run_command("small.trace --spare {"0".repeat(30)}2").stdout.contains("within 2.0% ")
    malformed = ["", ".", "2.", ".5", "2.55", "2.50", "2..", "2.x", "-0", "+2", "2%", "2,5", "1e2"]
    for bad in malformed[..] + ["1000.1", "1001", "9223372036854775807", "99999999999999999999"] {
      result = run_command("small.trace --spare={bad}")
      expect result.exit_code == 2 and result.stdout == "" and result.stderr.contains("--spare")
    }
  })
}
