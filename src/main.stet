// The command line and the output. Only this module and input.stet use ports.
import cli
import io
import settings
import ./comparison { Jobs }
import ./explanation { Line, When }
import ./heap { Limit }
import ./input
import ./layout { Alignment, Header, Layout, MinBlock }
import ./ranking { Spare }
import ./region { max_size }
import ./replay { Setup, Worst }
import ./report
import ./trace { BadLine }

// Replays an allocation trace under first, next, best and worst fit, and ranks them.
// A trace has a line for each event: `a ID SIZE`, `r ID SIZE [NEW_ID]` or `f ID`.
data Options {
  file: cli.FileOrDash?,  // the trace (default: standard input)
  // the most that a region may grow to, such as 4096 or 64M (default: no limit)
  limit: LimitOption?,
  header: Header = 8,        // the bytes before each payload
  align: Alignment = 16,     // the multiple that a block's size is rounded up to
  min_block: MinBlock = 32,  // the least size of a block
  samples: Size = 5,         // how many evenly spaced samples to list for each policy
  // the most policies to replay at once: fewer take less memory and more time
  jobs: JobsOption = JobsOption { count: 4 },
  // show which blocks keep the holes apart at: peak, waste, growth, failure or a line's number
  explain: WhenOption?,
  // rank by search work the peaks that are at most this much above the smallest (0 to 1000)
  spare: SpareOption?,
}

Options is cli.Cli {
  file as "TRACE",
  limit as "--limit SIZE",
  jobs as "--jobs N",
  explain as "--explain WHEN",
  spare as "--spare PERCENT"
}

type LimitOption { bytes: Limit }

LimitOption is Shown {
  fn text(self) -> Text { "{@bytes}" }
}

LimitOption is FromText {
  misfit = "must be a size from 0 to 128T, such as 4096 or 64M"

  fn read(text: Str) -> LimitOption? {
    LimitOption { bytes: try Limit.of(try settings.SizeBase.binary.parse_size(text)) }
  }
}

// A plain Int would refuse a number with too many digits, which is just more than 4.
type JobsOption { count: Jobs }

JobsOption is Shown {
  fn text(self) -> Text { "{@count}" }
}

JobsOption is FromText {
  misfit = "must be a whole number of at least 1"

  fn read(text: Str) -> JobsOption? {
    count = text.parse_int() catch e {
      if e is :malformed or text.starts_with("-") { return none }
      Int.max_value()
    }

    JobsOption { count: try Jobs.of(count) }
  }
}

type WhenOption { when: When }

WhenOption is Shown {
  fn text(self) -> Text {
    match @when {
      :worst(kind) => kind.word
      :line(line) => "{line}"
    }
  }
}

WhenOption is FromText {
  misfit = "must be peak, waste, growth, failure or a line's number, which is at least 1"

  fn read(text: Str) -> WhenOption? {
    if Worst.all.first_where(kind => kind.word == text) is some(kind) {
      return WhenOption { when: :worst(kind) }
    }

    if text.is_empty() or not text.bytes.all(byte => byte.is_digit()) { return none }

    // A number that's too large for an Int is past the end of any trace, as the largest Int is.
    WhenOption { when: :line(try Line.of(text.parse_digits(10) else Int.max_value())) }
  }
}

// A plain Spare would also be read from `+2`, `.5`, `2.50` and `1e2`.
type SpareOption { percent: Spare }

SpareOption is Shown {
  fn text(self) -> Text { "{@percent}" }
}

SpareOption is FromText {
  misfit = "must be from 0 to 1000, with at most one decimal place, such as 2 or 2.5"

  fn read(text: Str) -> SpareOption? {
    (whole, fraction) = text.cut('.')
    tenth = fraction else "0"
    if whole.is_empty() or tenth.size != 1 { return none }
    tenths = try "{whole}{tenth}".parse_digits(10)
    if tenths > 10_000 { return none }
    SpareOption { percent: Spare.units(tenths) }
  }
}

fn Options.setup(self) -> Setup {
  Setup {
    layout: Layout { header: @header, alignment: @align, min_block: @min_block },
    limit: @limit?.bytes else max_size,
    timeline_size: @samples,
  }
}

fn main() -> u8 {
  // Nothing is replayed or reported unless the trace was read without a failure.
  claim before comparison.compare(given, _, _, _) {
    any input.read_trace(_, _) returned whole { identical(given, whole) }
  }

  // The user's --jobs is the one that's kept to.
  claim before comparison.compare(_, _, jobs, _) {
    any cli.read<Options> returned chosen { jobs == chosen.jobs.count }
  }

  claim before comparison.explain(_, _, _, _, jobs) {
    any cli.read<Options> returned chosen { jobs == chosen.jobs.count }
  }

  // The ranking spares what the user chose.
  claim before comparison.compare(_, _, _, spare) {
    any cli.read<Options> returned chosen { spare == chosen.spare?.percent }
  }

  // What's explained is the replay that was reported.
  claim before comparison.explain(given, its_setup, outcomes, _, _) {
    any report.write(reported, setup, compared) returned _ {
      identical(given, reported) and its_setup == setup and outcomes == compared.outcomes
    }
  }

  // An explanation only ever follows the usual report, which is printed as it was written.
  claim result != 0 or report.write never called or any report.write(_, _, _) returned usual {
    io.printed() is some(printed) and printed.starts_with(usual.bytes)
  }

  claim if input.read_trace failed _ { result != 0 and report.write never called }

  options = cli.read<Options>("fits") catch e { return cli.report(e) }
  recorded = input.read_trace(io.reader_or_stdin(options.file?.path())) catch e {
    return match e {
      BadLine(bad) => io.report(1, "fits: line {bad.line}: {bad.problem.message}")
      io.Error(reason) => io.report(2, "fits: {reason}")
    }
  }

  setup = options.setup()
  jobs = options.jobs.count
  compared = comparison.compare(recorded, setup, jobs, options.spare?.percent)
  var output = report.write(recorded, setup, compared)
  if options.explain?.when is some(when) {
    explanations = comparison.explain(recorded, setup, compared.outcomes, when, jobs)
    output.add(report.write_explanations(recorded, compared.outcomes, explanations))
  }

  io.with_stdout(add => add(output)) catch e { return io.report(3, "fits: output was lost: {e}") }

  0
}
