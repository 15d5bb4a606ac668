// Reads a trace, compares the policies on it and prints the report. Only this module and input.stet
// use ports.
import cli
import io
import ./comparison
import ./input
import ./options { Options }
import ./report
import ./trace { BadLine }

pub fn main() -> u8 {
  // Nothing is replayed or reported unless the trace was read without a failure.
  claim before comparison.compare(given, _, _, _) {
    any input.read_trace(_, _) returned whole { identical(given, whole) }
  }

  // The user's --jobs is the one that's kept to.
  claim before comparison.compare(_, _, jobs, _) {
    any cli.read<Options> returned chosen { jobs == chosen.jobs.count }
  }

  claim before comparison.explain(_, _, _, _, jobs) {
    any cli.read<Options> returned chosen { jobs == chosen.jobs.count }
  }

  // The ranking spares what the user chose.
  claim before comparison.compare(_, _, _, spare) {
    any cli.read<Options> returned chosen { spare == chosen.spare?.percent }
  }

  // What's explained is the replay that was reported.
  claim before comparison.explain(given, its_setup, outcomes, _, _) {
    any report.write(reported, setup, compared) returned _ {
      identical(given, reported) and its_setup == setup and outcomes == compared.outcomes
    }
  }

  // An explanation only ever follows the usual report, which is printed as it was written.
  claim result != 0 or report.write never called or any report.write(_, _, _) returned usual {
    io.printed() is some(printed) and printed.starts_with(usual.bytes)
  }

  claim if input.read_trace failed _ { result != 0 and report.write never called }

  options = cli.read<Options>("fits") catch e { return cli.report(e) }
  recorded = input.read_trace(io.reader_or_stdin(options.file?.path())) catch e {
    return match e {
      BadLine(bad) => io.report(1, "fits: line {bad.line}: {bad.problem.message}")
      io.Error(reason) => io.report(2, "fits: {reason}")
    }
  }

  setup = options.setup()
  jobs = options.jobs.count
  compared = comparison.compare(recorded, setup, jobs, options.spare?.percent)
  var output = report.write(recorded, setup, compared)
  if options.explain?.when is some(when) {
    explanations = comparison.explain(recorded, setup, compared.outcomes, when, jobs)
    output.add(report.write_explanations(recorded, explanations))
  }

  io.with_stdout(add => add(output)) catch e { return io.report(3, "fits: output was lost: {e}") }

  0
}
