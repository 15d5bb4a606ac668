// Replays a trace under a policy, and samples the region after every event.
import cpu/simd512
import ./batch { Batch, Event }
import ./heap { Heap, Limit }
import ./layout { Layout }
import ./ledger { Ledger }
import ./picture { Picture }
import ./policy { BestFit, FirstFit, NextFit, Policy, Rule, WorstFit }
import ./region { max_size }
import ./rows { Word }
import ./trace { Trace }
import ./usage { Meter, Usage, exact_total }

pub data Setup { layout: Layout = Layout {}, limit: Limit = max_size, timeline_size: Size = 0 }

// The state of a region after its first `events_done` events.
pub type Sample {
  pub readonly events_done: Size,
  pub readonly region_size: Size,
  pub readonly usage: Usage,
}
  // Payload and the waste categories add up exactly to the region's size.
  claim exact_total(@usage) == @region_size

// Frees are passed over, or the most waste would nearly always be the last few blocks before the
// exit. The worst growth is the request that made the region grow while the most bytes lay in
// holes.
pub table Worst | title: Str {
  peak          | "peak"
  most_waste    | "most waste"
  worst_growth  | "worst growth"
  first_failure | "first failure"
}

pub data WorstMoment { kind: Worst, sample: Sample, picture: Picture }

pub data Outcome {
  policy: Policy,
  failed_requests: Size,
  holes_examined: Int,
  timeline: List<Sample>,
  peak: Sample,
  // These are in the order in which they happened. Of samples that tie, the earliest is kept.
  worst_moments: List<WorstMoment>,
}

// How many events ahead a slot is fetched. Its block's leaf is fetched half as far ahead.
const lookahead = 24

type Replay<W: Word, R: Rule> {
  heap: Heap<W, R>,
  // A live slot has no block if its allocation failed.
  ledger: Ledger<W>,
  failed_requests: Size = 0,
}
  claim @heap.unaccounted() == 0

// The worst moment of one kind so far. It isn't drawn until it has stood for a while.
data Record { badness: Int = 0, sample: Sample, picture: Picture? = none }

// The samples that a replay has kept so far. `worst` has a record for each of `Worst.all`.
data Records { stops: List<Int>, timeline: List<Sample> = [], worst: [Record; 4] }

fn Replay.new(trace: Trace, setup: Setup, rule: R) -> Replay<W, R> {
  meter = Meter.new(setup.layout, trace.smallest_request else 0)
  Replay { heap: Heap<W, R>.new(rule, meter, setup.limit), ledger: Ledger<W>.new(trace.slot_count) }
}

fn Replay.sample(self) -> Sample {
  Sample { events_done: @ledger.events_done(), region_size: @heap.size(), usage: @heap.usage }
}

// As in C, freeing a block that was never served does nothing, and resizing one allocates it.
inline fn Replay.apply(edit self, event: Event, edit records: Records) {
  match event {
    :request(slot, size) => {
      (size_before, holes_before) = (@heap.region.size, @heap.usage.holes)
      had = @ledger.get(slot)
      placed = if had is some(block) { @heap.resize(block, size) } else { @heap.allocate(size) }

      if placed is some(block) {
        @ledger.record(slot, block)
      } else {
        @ledger.record(slot, had)
        @failed_requests += 1
        @challenge(edit records, :first_failure, 1)
      }

      @challenge(edit records, :most_waste, @heap.region.size - @heap.usage.payload)
      if @heap.region.size > size_before {
        @challenge(edit records, :peak, @heap.region.size)
        @challenge(edit records, :worst_growth, holes_before)
      }
    }
    :free(slot) => {
      if @ledger.get(slot) is some(block) { @heap.free(block) }
      @ledger.record(slot, none)
    }
  }
}

// Makes this moment the worst of its kind, if it beats the record.
inline fn Replay.challenge(self, edit records: Records, kind: Worst, badness: Int) {
  edit record = records.worst[Int(kind)]
  if badness > record.badness { record = Record { badness, sample: @sample() } }
}

simd fn Replay.play(edit self, events: Batch, edit records: Records) {
  // Each of the batch's events is applied once, in order.
  claim before Replay.apply(_, event, _) {
    Replay.apply.calls.size < events.size() and events.event(Replay.apply.calls.size) == event
  }

  claim Replay.apply.calls.size == events.size()

  simd512.enable()
  for index in 0..events.size() {
    if index + lookahead < events.size() {
      @ledger.prefetch(events.likely_slot(index + lookahead))
      @heap.prefetch(@ledger.peek(events.likely_slot(index + lookahead / 2)))
    }

    @apply(events.event(index), edit records)
    if records.stops.get(records.timeline.size) == @ledger.events_done() {
      records.timeline.push(@sample())
    }
  }
}

// A picture takes a step for each slot. So a record is drawn once it has stood for that many
// events, which bounds both the time spent on drawing and the past that the ledger has to keep.
fn Replay.draw_old_records(edit self, edit records: Records, slot_count: Size) {
  var oldest = @ledger.events_done()
  for edit record in records.worst {
    if record.picture is not none { continue }
    if record.badness == 0 or @ledger.events_done() - record.sample.events_done > slot_count {
      record.picture = @draw(record.sample)
    } else {
      oldest = min(oldest, record.sample.events_done)
    }
  }

  @ledger.forget_before(oldest)
}

fn Replay.draw(self, sample: Sample) -> Picture {
  drawn = picture.of(@ledger, sample.events_done, sample.region_size, @heap.meter)
  if drawn.usage() != sample.usage { panic("the running total disagrees with the live blocks") }
  drawn
}

// There's always a peak and a moment of most waste, even if the region stayed empty.
fn Replay.worst_moments(self, records: Records) -> List<WorstMoment> {
  var moments = List<WorstMoment>()
  for kind in Worst.all {
    record = records.worst[Int(kind)]
    if record.badness == 0 and kind is :worst_growth | :first_failure { continue }
    sample = record.sample
    moments.push(WorstMoment { kind, sample, picture: record.picture else @draw(sample) })
  }

  moments.sorted_by(moment => moment.sample.events_done)
}

// Addresses of 32 bits are quicker, and reach at least 16 GiB. A limit that no request meets
// changes nothing, so they're tried first, under the limit that they set.
pub fn run(trace: Trace, setup: Setup, policy: Policy) -> Outcome {
  claim result.policy == policy

  reach = (Int(i32.max_value()) - 1) * setup.layout.alignment
  near = Setup { ..setup, limit: min(setup.limit, reach) }
  narrow = match policy {
    :first => run_with<i32, FirstFit>(trace, near, FirstFit {})
    :next => run_with<i32, NextFit>(trace, near, NextFit {})
    :best => run_with<i32, BestFit>(trace, near, BestFit {})
    :worst => run_with<i32, WorstFit>(trace, near, WorstFit {})
  }

  if setup.limit <= reach or narrow.failed_requests == 0 { return narrow }
  run_with<Int, Policy>(trace, setup, policy)
}

fn run_with<W: Word, R: Rule>(trace: Trace, setup: Setup, rule: R) -> Outcome {
  claim result.policy == rule.policy()

  // Whatever the policy, it's given each of the trace's batches once, in order.
  claim before Replay.play(_, events, _) { trace.batches.get(Replay.play.calls.size) == events }
  claim Replay.play.calls.size == trace.batches.size

  var replay = Replay<W, R>.new(trace, setup, rule)
  start = Record { sample: replay.sample() }
  stops = timeline_stops(trace.event_count, setup.timeline_size)
  var records = Records { stops, worst: [start, start, start, start] }
  for events in trace.batches {
    replay.draw_old_records(edit records, trace.slot_count)
    replay.play(events, edit records)
  }

  if replay.heap.recount() != replay.heap.usage {
    panic("the running total disagrees with the region's tags")
  }

  Outcome {
    policy: rule.policy(),
    failed_requests: replay.failed_requests,
    holes_examined: replay.heap.holes_examined(),
    timeline: records.timeline,
    peak: records.worst[Int(Worst.peak)].sample,
    worst_moments: replay.worst_moments(records),
  }
}

// Returns evenly spaced counts of events, which end with all of them.
fn timeline_stops(event_count: Size, wanted: Size) -> List<Int> {
  count = min(wanted, event_count)
  List.filled_by(count, index => (index + 1) * event_count / count)
}
