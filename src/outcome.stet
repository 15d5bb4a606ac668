// What one policy's replay found, which is what the report shows.
import ./picture { Picture }
import ./policy { Policy }
import ./usage { Usage, exact_total }

// The state of a region after its first `events_done` events.
pub type Sample {
  pub readonly events_done: Size,
  pub readonly region_size: Size,
  pub readonly usage: Usage,
}
  // Payload and the waste categories add up exactly to the region's size.
  claim exact_total(@usage) == @region_size
  claim @usage.has_no_negative_part()

pub inline fn Sample.new(events_done: Size, region_size: Size, usage: Usage) -> Sample {
  proved require exact_total(usage) == region_size

  if not usage.has_no_negative_part() { panic("a category has fewer than no bytes") }
  Sample { events_done, region_size, usage }
}

// Frees are passed over, or the most waste would nearly always be the last few blocks before the
// exit. The worst growth is the request that made the region grow while the most bytes lay in
// holes.
pub table Worst | title: Str      | word: Str {
  peak          | "peak"          | "peak"
  most_waste    | "most waste"    | "waste"
  worst_growth  | "worst growth"  | "growth"
  first_failure | "first failure" | "failure"
}

pub data WorstMoment { kind: Worst, sample: Sample, picture: Picture }

pub data Outcome {
  policy: Policy,
  failed_requests: Size,
  holes_examined: Int,
  timeline: List<Sample>,
  peak: Sample,
  // These are in the order in which they happened. Of samples that tie, the earliest is kept.
  worst_moments: List<WorstMoment>,
}

pub fn Outcome.worst(self, kind: Worst) -> Sample? {
  @worst_moments.first_where(moment => moment.kind == kind)?.sample
}
