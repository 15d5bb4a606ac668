// The command line. The comments in Options are the text of `--help`.
import cli
import settings
import ./comparison { Jobs }
import ./explanation { Line, When }
import ./heap { Limit }
import ./layout { Alignment, Header, Layout, MinBlock }
import ./outcome { Worst }
import ./ranking { Spare }
import ./region { max_size }
import ./setup { Setup }

// Replays an allocation trace under first, next, best and worst fit, and ranks them.
// A trace has a line for each event: `a ID SIZE`, `r ID SIZE [NEW_ID]` or `f ID`.
pub data Options {
  // the trace (default: standard input)
  file: cli.FileOrDash?,
  // the most that a region may grow to, such as 4096 or 64M (default: no limit)
  limit: LimitOption?,
  // the bytes before each payload
  header: Header = Layout {}.header,
  // the multiple that a block's size is rounded up to
  align: Alignment = Layout {}.alignment,
  // the least size of a block
  min_block: MinBlock = Layout {}.min_block,
  // how many evenly spaced samples to list for each policy
  samples: Size = 5,
  // the most policies to replay at once: fewer take less memory and more time
  jobs: JobsOption = JobsOption { count: 4 },
  // show which blocks keep the holes apart at: peak, waste, growth, failure or a line's number
  explain: WhenOption?,
  // rank by search work the peaks that are at most this much above the smallest (0 to 1000)
  spare: SpareOption?,
}

pub Options is cli.Cli {
  file as "TRACE",
  limit as "--limit SIZE",
  jobs as "--jobs N",
  explain as "--explain WHEN",
  spare as "--spare PERCENT"
}

pub fn Options.setup(self) -> Setup {
  Setup {
    layout: Layout { header: @header, alignment: @align, min_block: @min_block },
    limit: @limit?.bytes else max_size,
    timeline_size: @samples,
  }
}

pub data LimitOption { bytes: Limit }

pub LimitOption is Shown {
  fn text(self) -> Text { "{@bytes}" }
}

pub LimitOption is FromText {
  misfit = "must be a size from 0 to 128T, such as 4096 or 64M"

  fn read(text: Str) -> LimitOption? {
    LimitOption { bytes: try Limit.of(try settings.SizeBase.binary.parse_size(text)) }
  }
}

// A plain Int would refuse a number with too many digits, which is just more than 4.
pub data JobsOption { count: Jobs }

pub JobsOption is Shown {
  fn text(self) -> Text { "{@count}" }
}

pub JobsOption is FromText {
  misfit = "must be a whole number of at least 1"

  fn read(text: Str) -> JobsOption? {
    count = text.parse_int() catch e {
      if e is :malformed or text.starts_with("-") { return none }
      Int.max_value()
    }

    JobsOption { count: try Jobs.of(count) }
  }
}

pub data WhenOption { when: When }

pub WhenOption is Shown {
  fn text(self) -> Text {
    match @when {
      :worst(kind) => kind.word
      :line(line) => "{line}"
    }
  }
}

pub WhenOption is FromText {
  misfit = "must be peak, waste, growth, failure or a line's number, which is at least 1"

  fn read(text: Str) -> WhenOption? {
    if Worst.all.first_where(kind => kind.word == text) is some(kind) {
      return WhenOption { when: :worst(kind) }
    }

    if text.is_empty() or not text.bytes.all(byte => byte.is_digit()) { return none }

    // A number that's too large for an Int is past the end of any trace, as the largest Int is.
    WhenOption { when: :line(try Line.of(text.parse_digits(10) else Int.max_value())) }
  }
}

// A plain Spare would also be read from `+2`, `.5`, `2.50` and `1e2`.
pub data SpareOption { percent: Spare }

pub SpareOption is Shown {
  fn text(self) -> Text { "{@percent}" }
}

pub SpareOption is FromText {
  misfit = "must be from 0 to 1000, with at most one decimal place, such as 2 or 2.5"

  fn read(text: Str) -> SpareOption? {
    (whole, fraction) = text.cut('.')
    tenth = fraction else "0"
    if whole.is_empty() or tenth.size != 1 { return none }
    tenths = try "{whole}{tenth}".parse_digits(10)
    if tenths > 10_000 { return none }
    SpareOption { percent: Spare.units(tenths) }
  }
}
