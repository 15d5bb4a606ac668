// Replays a trace under a policy, and samples the region after every event.
part revisit

import ./audit
import ./batch { Batch, Event }
import ./block { Block, no_block }
import ./heap { Heap, Limit }
import ./ids { Slot }
import ./layout { Layout }
import ./ledger { Ledger }
import ./outcome { Outcome, Sample, Worst, WorstMoment }
import ./picture { Picture }
import ./policy { BestFit, FirstFit, NextFit, Policy, Rule, WorstFit }
import ./region { Mark, Offset, Region, max_size }
import ./rows { Word }
import ./setup { Setup }
import ./survey { Span }
import ./trace { Trace }

// Events are played in runs. Before each, its blocks' leaves are looked up and fetched.
const run_length = 32

// How many events ahead a slot is fetched.
const lookahead = 2 * run_length

// A trace doesn't say what its program wrote, so a replay takes each block to be filled this far.
// Moving all of a large block would take its size in time and memory, and change no result.
const filled_size = 4096

type Replay<W: Word, R: Rule> {
  heap: Heap<W, R>,
  // A live slot has no block if its allocation failed.
  ledger: Ledger<W>,
  many_holes: Size,
  failed_requests: Size = 0,
}
  claim @heap.unaccounted() == 0

// The worst moment of one kind so far.
data Record { badness: Int = 0, sample: Sample, mark: Mark = Mark {} }

// The samples that a replay has kept so far. The arrays have an item for each of `Worst.all`.
data Records {
  stops: List<Int>,
  timeline: List<Sample> = [],
  worst: [Record; 4],
  // A record isn't drawn until it has stood for a while, so this may be one that it has beaten.
  drawn: List<WorstMoment>,
}

fn Records.new(stops: List<Int>, start: Sample) -> Records {
  record = Record { sample: start }
  Records {
    stops,
    worst: [record, record, record, record],
    drawn: Worst.all.map(kind => WorstMoment { kind, sample: start, picture: picture.blank }),
  }
}

fn Replay.new(trace: Trace, setup: Setup, rule: R) -> Replay<W, R> {
  Replay {
    heap: Heap<W, R>.new(rule, setup.meter(trace), setup.limit),
    ledger: Ledger<W>.new(trace.slot_count),
    many_holes: setup.many_holes,
  }
}

fn Replay.sample(self, events_done: Size) -> Sample {
  Sample.new(events_done, @heap.size(), @heap.usage)
}

// Whether the heap has refused any request.
spec fn was_refused<W: Word, R: Rule>() -> Bool {
  Heap<W, R>.allocate returned none or Heap<W, R>.resize returned none
}

// As in C, freeing a block that was never served does nothing, and resizing one allocates it.
inline fn Replay.apply(edit self, event: Event, events_before: Size, edit records: Records) {
  claim @failed_requests == old @failed_requests + Int(was_refused<W, R>())

  match event {
    :request(slot, size) => {
      (size_before, holes_before) = (@heap.region.size, @heap.usage.holes)
      had = @ledger.get(slot)
      placed = if had.exists() {
        @heap.resize(had, size, filled_size)
      } else {
        @heap.allocate(size)
      }

      if placed is some(block) {
        @ledger.record(slot, block)
      } else {
        @ledger.record(slot, @ledger.get(slot))
        @failed_requests += 1
        @challenge(edit records, :first_failure, 1, events_before)
      }

      @challenge(edit records, :most_waste, @heap.region.size - @heap.usage.payload, events_before)
      if @heap.region.size > size_before {
        @challenge(edit records, :peak, @heap.region.size, events_before)
        @challenge(edit records, :worst_growth, holes_before, events_before)
      }
    }
    :free(slot) => {
      block = @ledger.get(slot)
      @ledger.record(slot, no_block<W>())
      if block.exists() { @heap.free(block) }
    }
  }
}

// Makes this moment the worst of its kind, if it beats the record.
inline fn Replay.challenge(
  edit self,
  edit records: Records,
  kind: Worst,
  badness: Int,
  events_before: Size,
) {
  if badness <= records.worst[Int(kind)].badness { return }
  mark = @heap.hold()
  records.worst[Int(kind)] = Record { badness, sample: @sample(events_before + 1), mark }
  @ledger.watch(events_before + 1)
}

// Takes the number of events in the batches before this one.
simd fn Replay.play(edit self, events: Batch, first: Size, edit records: Records) {
  // Each of the batch's events is applied once, in order.
  claim before Replay.apply(_, event, _, _) {
    Replay.apply.calls.size < events.size() and events.event(Replay.apply.calls.size) == event
  }

  claim Replay.apply.calls.size == events.size()
  claim (@failed_requests > 0) == (old @failed_requests > 0 or was_refused<W, R>())
  claim @heap.is_set_up_like(old @heap)

  rows.use_widest_vectors()
  var from: Size = 0
  while from < events.size() {
    invariant Replay.apply.calls.size == from and from <= events.size()

    stop = records.stops.get(records.timeline.size) else Int.max_value()
    to = from + Size(min(min(run_length, events.size() - from), stop - first - from))
    if @heap.hole_count() > @many_holes { @look_ahead(events, from, to) }
    for index in from..to {
      invariant Replay.apply.calls.size == index
      invariant (@failed_requests > 0) == (old @failed_requests > 0 or was_refused<W, R>())

      if index + lookahead < events.size() {
        @ledger.prefetch(events.likely_slot(index + lookahead))
      }

      @apply(events.event(index), first + index, edit records)
    }

    if first + to == stop { records.timeline.push(@sample(stop)) }
    from = to
  }
}

// Puts right the guesses of the blocks that a run will free or resize, and fetches their leaves.
// These searches don't depend on each other, so they overlap, as they couldn't during the run.
simd fn Replay.look_ahead(edit self, events: Batch, from: Size, to: Size) {
  rows.use_widest_vectors()
  var lost = [Slot(0); run_length], lost_count: Size = 0
  for index in from..to {
    slot = events.likely_slot(index)
    block = @ledger.peek(slot)
    @heap.prefetch(block.leaf)
    lost[lost_count] = slot
    lost_count += Int(block.exists() & (not @heap.knows_leaf(block)))
  }

  for slot in lost[..lost_count] {
    leaf = @heap.leaf_for(@ledger.get(slot))
    @heap.prefetch(leaf)
    @ledger.set_leaf(slot, leaf)
  }
}

// Checks and draws each record that has stood for this many events. The region's writes have been
// held back since the oldest, so they're taken in the order in which they happened.
fn Replay.draw_records(edit self, edit records: Records, now: Size, least_age: Size) {
  claim @heap.is_set_up_like(old @heap)

  var oldest: Record? = none
  for kind in Worst.all.sorted_by(other => records.worst[Int(other)].sample.events_done) {
    record = records.worst[Int(kind)]
    sample = record.sample
    if records.drawn[Int(kind)].sample == sample { continue }
    if now - sample.events_done < least_age {
      oldest = record
      break
    }

    @heap.catch_up(record.mark)
    map = if records.drawn.first_where(moment => moment.sample == sample) is some(same) {
      copy same.picture
    } else {
      audit.draw_past(@heap, @ledger, sample)
    }

    records.drawn[Int(kind)] = WorstMoment { kind, sample, picture: map }
  }

  @ledger.forget_before(oldest?.sample.events_done)
  @heap.catch_up(oldest?.mark)
}

// There's always a peak and a moment of most waste, even if the region stayed empty.
fn Records.worst_moments(self) -> List<WorstMoment> {
  @drawn
    .filter(moment => moment.sample.events_done > 0 or moment.kind is :peak | :most_waste)
    .sorted_by(moment => moment.sample.events_done)
}

// The largest region that addresses of 32 bits can serve.
fn narrow_reach(layout: Layout) -> Int { (Int(i32.max_value()) - 1) * layout.alignment }

// Addresses of 32 bits are quicker, and reach at least 16 GiB. A limit that no request meets
// changes nothing, so they're tried first, under the limit that they set.
pub fn run(trace: Trace, setup: Setup, policy: Policy) -> Outcome {
  claim result.policy == policy

  // Whichever copy of the replay runs, it's given this trace and this setup, but for a limit that
  // may be lower.
  claim before run_with(given, its_setup, _) {
    identical(given, trace)
      and its_setup.limit <= setup.limit
      and its_setup == Setup { ..setup, limit: its_setup.limit }
  }

  // No request that's reported as failed was failed by a lower limit.
  claim any run_with(_, its_setup, _) returned outcome {
    outcome == result and (its_setup.limit == setup.limit or outcome.failed_requests == 0)
  }

  // However large its block, no event copies more than a page.
  claim before Region.copy_bytes(_, _, _, count) { count <= 4096 }

  reach = narrow_reach(setup.layout)
  near = Setup { ..setup, limit: min(setup.limit, reach) }
  narrow = match policy {
    :first => run_with<i32, FirstFit>(trace, near, FirstFit {})
    :next => run_with<i32, NextFit>(trace, near, NextFit {})
    :best => run_with<i32, BestFit>(trace, near, BestFit {})
    :worst => run_with<i32, WorstFit>(trace, near, WorstFit {})
  }

  if setup.limit <= reach or narrow.failed_requests == 0 { return narrow }
  run_with<Int, Policy>(trace, setup, policy)
}

fn run_with<W: Word, R: Rule>(trace: Trace, setup: Setup, rule: R) -> Outcome {
  claim result.policy == rule.policy()

  // A policy is reported to have failed just if its heap refused a request.
  claim (result.failed_requests > 0) == was_refused<W, R>()

  // Whatever the policy, it's given each of the trace's batches once, in order.
  claim before Replay.play(_, events, _, _) { trace.batches.get(Replay.play.calls.size) == events }
  claim Replay.play.calls.size == trace.batches.size

  // The heap has this layout and this limit throughout.
  claim before Replay<W, R>.play(playing, _, _, _) {
    playing.heap.meter.layout == setup.layout and playing.heap.has_limit(setup.limit)
  }

  // Whatever the policy, it counts slivers by the size that the report gives.
  claim before Replay<W, R>.play(playing, _, _, _) {
    playing.heap.meter.smallest_usable_hole
      == setup.layout.block_size(trace.smallest_request else 0)
  }

  var replay = Replay<W, R>.new(trace, setup, rule)
  stops = timeline_stops(trace.event_count, setup.timeline_size)
  var records = Records.new(stops, replay.sample(0))

  // A picture takes a step for each slot. So a record is drawn once it has stood for that many
  // events, which bounds both the time spent on drawing and the past that the ledger has to keep.
  var events_done: Size = 0
  for events in trace.batches {
    replay.play(events, events_done, edit records)
    events_done += events.size()
    replay.draw_records(edit records, events_done, trace.slot_count)
  }

  replay.draw_records(edit records, events_done, 0)
  replay.heap.catch_up(none)
  if audit.recount(replay.heap) != replay.heap.usage {
    panic("the tags that a replay ends with disagree with its running total")
  }

  Outcome {
    policy: rule.policy(),
    failed_requests: replay.failed_requests,
    holes_examined: replay.heap.holes_examined(),
    timeline: records.timeline,
    peak: records.worst[Int(Worst.peak)].sample,
    worst_moments: records.worst_moments(),
  }
}

// Returns evenly spaced counts of events, which end with all of them.
fn timeline_stops(event_count: Size, wanted: Size) -> List<Int> {
  count = min(wanted, event_count)
  List.filled_by(count, index => (index + 1) * event_count / count)
}
