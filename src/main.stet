// The command line, the input and the output. No other module uses a port.
import cli
import io
import ./trace { BadLine, Parser, Trace }

// Replays an allocation trace under first, next, best and worst fit, and ranks them.
// A trace has a line for each event: `a ID SIZE`, `r ID SIZE [NEW_ID]` or `f ID`.
data Options {
  file: cli.FileOrDash?,  // the trace (default: standard input)
}

Options is cli.Cli { file as "TRACE" }

fn read_trace(file: cli.FileOrDash?) -> Trace {
  var parser = Parser.new()
  io.reader_or_stdin(file?.path()).each_line(line => parser.add_line(line))
  parser.finish()
}

fn main() -> u8 {
  options = cli.read<Options>("fits") catch e { return cli.report(e) }
  events = read_trace(options.file) catch e {
    return match e {
      BadLine(bad) => io.report(1, "fits: line {bad.line}: {bad.problem.message}")
      io.Error(reason) => io.report(2, "fits: {reason}")
    }
  }

  output = "{events.events.size} events\n"
  io.with_stdout(add => add(output)) catch e { return io.report(3, "fits: output was lost: {e}") }

  0
}
