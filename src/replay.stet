// Replays a trace under a policy, and samples the region after every event.
import ./batch { Batch, Event }
import ./heap { Heap, Limit }
import ./layout { Layout }
import ./picture { Picture }
import ./policy { Policy }
import ./region { max_size }
import ./trace { Trace }
import ./usage { Meter, Usage, exact_total }

pub data Setup { layout: Layout = Layout {}, limit: Limit = max_size, timeline_size: Size = 0 }

// The state of a region after its first `events_done` events.
pub type Sample {
  pub readonly events_done: Size,
  pub readonly region_size: Size,
  pub readonly usage: Usage,
}
  // Payload and the waste categories add up exactly to the region's size.
  claim exact_total(@usage) == @region_size

// Of samples that tie for a worst moment, the earliest is kept.
pub data Outcome {
  policy: Policy,
  failed_requests: Size,
  holes_examined: Int,
  timeline: List<Sample>,
  peak: Sample,
  // Frees are passed over, or this would nearly always be the last few blocks before the exit.
  most_waste: Sample,
  // The request that made the region grow while the most bytes lay in holes, if any did.
  worst_growth: Sample?,
  first_failure: Sample?,
}

pub data WorstMoment { title: Str, sample: Sample }

// Returns them in the order in which they happened.
pub fn Outcome.worst_moments(self) -> List<WorstMoment> {
  var moments: List<WorstMoment> = [
    WorstMoment { title: "peak", sample: @peak },
    WorstMoment { title: "most waste", sample: @most_waste },
  ]
  if @worst_growth is some(sample) { moments.push(WorstMoment { title: "worst growth", sample }) }
  if @first_failure is some(sample) { moments.push(WorstMoment { title: "first failure", sample }) }
  moments.sorted_by(moment => moment.sample.events_done)
}

type Replay {
  heap: Heap,
  // Where each slot's block starts. A live slot has none if its allocation failed.
  starts: List<Size?>,
  events_done: Size = 0,
  failed_requests: Size = 0,
}
  claim @heap.unaccounted() == 0

fn Replay.new(trace: Trace, setup: Setup, policy: Policy) -> Replay {
  meter = Meter { layout: setup.layout, smallest_request: trace.smallest_request else 0 }
  Replay { heap: Heap.new(policy, meter, setup.limit), starts: List.filled(trace.slot_count, none) }
}

// As in C, freeing a block that was never served does nothing, and resizing one allocates it.
fn Replay.apply(edit self, event: Event) {
  @events_done += 1
  match event {
    :request(slot, size) => {
      placed = if @starts[slot] is some(start) {
        @heap.resize(start, size)
      } else {
        @heap.allocate(size)
      }

      if placed is none { @failed_requests += 1 } else { @starts[slot] = placed }
    }
    :free(slot) => if @starts[slot].take() is some(start) { @heap.free(start) }
  }
}

fn Replay.sample(self) -> Sample {
  Sample { events_done: @events_done, region_size: @heap.region.size, usage: @heap.usage }
}

fn Replay.check_tags(self) {
  if @heap.recount() != @heap.usage { panic("the running total disagrees with the region's tags") }
}

// The samples that a replay has kept so far.
type Records {
  stops: List<Int>,
  timeline: List<Sample> = [],
  peak: Sample,
  most_waste: Sample,
  worst_growth: Sample? = none,
  missed_holes: Int = 0,
  first_failure: Sample? = none,
}

fn Replay.play(edit self, events: Batch, edit records: Records) {
  // Each of the batch's events is applied once, in order.
  claim before Replay.apply(_, event) {
    Replay.apply.calls.size < events.size() and events.event(Replay.apply.calls.size) == event
  }

  claim Replay.apply.calls.size == events.size()

  for index in 0..events.size() {
    event = events.event(index)
    before = @sample()
    @apply(event)
    sample = @sample()
    if records.stops.get(records.timeline.size) == sample.events_done {
      records.timeline.push(sample)
    }

    if event is :free(_) { continue }

    if sample.region_size > records.peak.region_size { records.peak = sample }
    if sample.usage.waste() > records.most_waste.usage.waste() { records.most_waste = sample }
    if sample.region_size > before.region_size and before.usage.holes > records.missed_holes {
      records.missed_holes = before.usage.holes
      records.worst_growth = sample
    }

    if @failed_requests > 0 and records.first_failure is none { records.first_failure = sample }
  }
}

pub fn run(trace: Trace, setup: Setup, policy: Policy) -> Outcome {
  claim result.policy == policy

  // Whatever the policy, it's given each of the trace's batches once, in order.
  claim before Replay.play(_, events, _) { trace.batches.get(Replay.play.calls.size) == events }
  claim Replay.play.calls.size == trace.batches.size

  var replay = Replay.new(trace, setup, policy)
  stops = timeline_stops(trace.event_count, setup.timeline_size)
  var records = Records { stops, peak: replay.sample(), most_waste: replay.sample() }
  for events in trace.batches { replay.play(events, edit records) }

  replay.check_tags()
  Outcome {
    policy,
    failed_requests: replay.failed_requests,
    holes_examined: replay.heap.holes_examined(),
    timeline: records.timeline,
    peak: records.peak,
    most_waste: records.most_waste,
    worst_growth: records.worst_growth,
    first_failure: records.first_failure,
  }
}

// A moment is only known to be the worst once the trace has ended. Replaying up to it again costs
// less than drawing every moment that was the worst so far.
pub fn pictures_at(trace: Trace, setup: Setup, policy: Policy, samples: [Sample]) -> List<Picture> {
  require samples.map(sample => sample.events_done).is_sorted()

  var replay = Replay.new(trace, setup, policy), pictures = List<Picture>()
  var current: Size = 0, index: Size = 0
  for sample in samples {
    while replay.events_done < sample.events_done {
      if index == trace.batches[current].size() {
        (current, index) = (current + 1, 0)
      } else {
        replay.apply(trace.batches[current].event(index))
        index += 1
      }
    }

    if replay.sample() != sample { panic("a second replay went differently") }
    replay.check_tags()
    pictures.push(picture.of(replay.heap))
  }

  pictures
}

// Returns evenly spaced counts of events, which end with all of them.
fn timeline_stops(event_count: Size, wanted: Size) -> List<Int> {
  count = min(wanted, event_count)
  List.filled_by(count, index => (index + 1) * event_count / count)
}
