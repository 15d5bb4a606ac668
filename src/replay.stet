// Replays a trace under a policy, and samples the region after every event.
import ./heap { Heap, Limit }
import ./layout { Layout }
import ./picture { Picture }
import ./policy { Policy }
import ./region { max_size }
import ./trace { Event, Trace }
import ./usage { Meter, Usage, exact_total }

pub data Setup { layout: Layout = Layout {}, limit: Limit = max_size, timeline_size: Size = 0 }

// The state of a region after its first `events_done` events.
pub type Sample {
  pub readonly events_done: Size,
  pub readonly region_size: Size,
  pub readonly usage: Usage,
}
  // Payload and the waste categories add up exactly to the region's size.
  claim exact_total(@usage) == @region_size

// Of samples that tie for a worst moment, the earliest is kept.
pub data Outcome {
  policy: Policy,
  failed_requests: Size,
  holes_examined: Int,
  timeline: List<Sample>,
  peak: Sample,
  // Frees are passed over, or this would nearly always be the last few blocks before the exit.
  most_waste: Sample,
  // The request that made the region grow while the most bytes lay in holes, if any did.
  worst_growth: Sample?,
  first_failure: Sample?,
}

pub data WorstMoment { title: Str, sample: Sample }

// Returns them in the order in which they happened.
pub fn Outcome.worst_moments(self) -> List<WorstMoment> {
  var moments: List<WorstMoment> = [
    WorstMoment { title: "peak", sample: @peak },
    WorstMoment { title: "most waste", sample: @most_waste },
  ]
  if @worst_growth is some(sample) { moments.push(WorstMoment { title: "worst growth", sample }) }
  if @first_failure is some(sample) { moments.push(WorstMoment { title: "first failure", sample }) }
  moments.sorted_by(moment => moment.sample.events_done)
}

type Replay {
  heap: Heap,
  // Where each slot's block starts. A live slot has none if its allocation failed.
  starts: List<Size?>,
  events_done: Size = 0,
  failed_requests: Size = 0,
}
  claim @heap.unaccounted() == 0

fn Replay.new(trace: Trace, setup: Setup, policy: Policy) -> Replay {
  meter = Meter { layout: setup.layout, smallest_request: trace.smallest_request else 0 }
  Replay { heap: Heap.new(policy, meter, setup.limit), starts: List.filled(trace.slot_count, none) }
}

// As in C, freeing a block that was never served does nothing, and resizing one allocates it.
fn Replay.apply(edit self, event: Event) {
  @events_done += 1
  match event {
    :request(slot, size) => {
      placed = if @starts[slot] is some(start) {
        @heap.resize(start, size)
      } else {
        @heap.allocate(size)
      }

      if placed is none { @failed_requests += 1 } else { @starts[slot] = placed }
    }
    :free(slot) => if @starts[slot].take() is some(start) { @heap.free(start) }
  }
}

fn Replay.sample(self) -> Sample {
  Sample { events_done: @events_done, region_size: @heap.region.size, usage: @heap.usage }
}

fn Replay.check_tags(self) {
  if @heap.recount() != @heap.usage { panic("the running total disagrees with the region's tags") }
}

pub fn run(trace: Trace, setup: Setup, policy: Policy) -> Outcome {
  claim result.policy == policy

  // Whatever the policy, it's given each of the trace's events once, in order.
  claim before Replay.apply(_, event) { trace.events.get(Replay.apply.calls.size) == event }
  claim Replay.apply.calls.size == trace.events.size

  var replay = Replay.new(trace, setup, policy)
  var peak = replay.sample(), most_waste = replay.sample(), timeline = List<Sample>()
  var worst_growth: Sample? = none, first_failure: Sample? = none, missed_holes = 0
  stops = timeline_stops(trace.events.size, setup.timeline_size)
  for event in trace.events {
    before = replay.sample()
    replay.apply(event)
    sample = replay.sample()
    if stops.get(timeline.size) == sample.events_done { timeline.push(sample) }
    if event is :free(_) { continue }

    if sample.region_size > peak.region_size { peak = sample }
    if sample.usage.waste() > most_waste.usage.waste() { most_waste = sample }
    if sample.region_size > before.region_size and before.usage.holes > missed_holes {
      missed_holes = before.usage.holes
      worst_growth = sample
    }

    if replay.failed_requests > 0 and first_failure is none { first_failure = sample }
  }

  replay.check_tags()
  Outcome {
    policy,
    failed_requests: replay.failed_requests,
    holes_examined: replay.heap.holes_examined(),
    timeline,
    peak,
    most_waste,
    worst_growth,
    first_failure,
  }
}

// A moment is only known to be the worst once the trace has ended. Replaying up to it again costs
// less than drawing every moment that was the worst so far.
pub fn pictures_at(trace: Trace, setup: Setup, policy: Policy, samples: [Sample]) -> List<Picture> {
  require samples.map(sample => sample.events_done).is_sorted()

  var replay = Replay.new(trace, setup, policy), pictures = List<Picture>()
  for sample in samples {
    for event in trace.events[replay.events_done..sample.events_done] { replay.apply(event) }
    if replay.sample() != sample { panic("a second replay went differently") }
    replay.check_tags()
    pictures.push(picture.of(replay.heap))
  }

  pictures
}

// Returns evenly spaced counts of events, which end with all of them.
fn timeline_stops(event_count: Size, wanted: Size) -> List<Int> {
  count = min(wanted, event_count)
  List.filled_by(count, index => (index + 1) * event_count / count)
}
