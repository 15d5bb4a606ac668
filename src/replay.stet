// Plays a trace's events on one policy's heap. `run` plays them all, for the report, and `revisit`
// plays them again as far as one moment, to explain it.
part revisit

import ./audit
import ./batch { Batch, Event }
import ./block { Block, no_block }
import ./heap { Heap }
import ./ids { Slot }
import ./ledger { Ledger }
import ./outcome { Outcome, Sample }
import ./picture { Picture }
import ./policy { Policy, Rule }
import ./records { Records }
import ./region { Offset, Region }
import ./rows { Word }
import ./setup { Setup }
import ./survey { Span }
import ./trace { Trace }
import ./width { Pass }

// Events are played in runs. Before each, its blocks' leaves are looked up and fetched.
const run_length = 32

// How many events ahead a slot is fetched.
const lookahead = 2 * run_length

// A trace doesn't say what its program wrote, so a replay takes each block to be filled this far.
// Moving all of a large block would take its size in time and memory, and change no result.
const filled_size = 4096

type Replay<W: Word, R: Rule> {
  heap: Heap<W, R>,
  // A live slot has no block if its allocation failed.
  ledger: Ledger<W>,
  // A second replay has none, so it takes no samples and keeps none of its past.
  records: Records?,
  many_holes: Size,
  failed_requests: Size = 0,
}
  claim @heap.unaccounted() == 0

fn Replay.new(trace: Trace, setup: Setup, rule: R, take records: Records?) -> Replay<W, R> {
  Replay {
    heap: Heap<W, R>.new(rule, setup.meter(trace), setup.limit),
    ledger: Ledger<W>.new(trace.slot_count),
    records,
    many_holes: setup.many_holes,
  }
}

fn Replay.sample(self, events_done: Size) -> Sample {
  Sample.new(events_done, @heap.size(), @heap.usage)
}

// Whether the heap has refused any request.
spec fn was_refused<W: Word, R: Rule>() -> Bool {
  Heap<W, R>.allocate returned none or Heap<W, R>.resize returned none
}

// As in C, freeing a block that was never served does nothing, and resizing one allocates it.
inline fn Replay.apply(edit self, event: Event, events_before: Size) {
  claim @failed_requests == old @failed_requests + Int(was_refused<W, R>())

  match event {
    :request(slot, size) => {
      (size_before, holes_before) = (@heap.region.size, @heap.usage.holes)
      now = events_before + 1
      had = @ledger.get(slot)
      placed = if had.exists() {
        @heap.resize(had, size, filled_size)
      } else {
        @heap.allocate(size)
      }

      if placed is some(block) {
        @ledger.record(slot, block)
      } else {
        @ledger.record(slot, @ledger.get(slot))
        @failed_requests += 1
        if edit @records is some(records) { records.note_failure(now, edit @heap, edit @ledger) }
      }

      if edit @records is some(records) {
        records.note_request(now, size_before, holes_before, edit @heap, edit @ledger)
      }
    }
    :free(slot) => {
      block = @ledger.get(slot)
      @ledger.record(slot, no_block<W>())
      if block.exists() { @heap.free(block) }
    }
  }
}

// Takes the number of events in the batches before this one.
simd fn Replay.play(edit self, events: Batch, first: Size) {
  // Each of the batch's events is applied once, in order.
  claim before Replay.apply(_, event, _) {
    Replay.apply.calls.size < events.size() and events.event(Replay.apply.calls.size) == event
  }

  claim Replay.apply.calls.size == events.size()
  claim (@failed_requests > 0) == (old @failed_requests > 0 or was_refused<W, R>())
  claim @heap.is_set_up_like(old @heap)

  rows.use_widest_vectors()
  var from: Size = 0
  while from < events.size() {
    invariant Replay.apply.calls.size == from and from <= events.size()

    stop = @records?.next_stop() else Int.max_value()
    to = from + Size(min(min(run_length, events.size() - from), stop - first - from))
    if @heap.hole_count() > @many_holes { @look_ahead(events, from, to) }
    for index in from..to {
      invariant Replay.apply.calls.size == index
      invariant (@failed_requests > 0) == (old @failed_requests > 0 or was_refused<W, R>())

      if index + lookahead < events.size() {
        @ledger.prefetch(events.likely_slot(index + lookahead))
      }

      @apply(events.event(index), first + index)
    }

    if first + to == stop {
      sample = @sample(stop)
      if edit @records is some(records) { records.add_sample(sample) }
    }

    from = to
  }
}

// Puts right the guesses of the blocks that a run will free or resize, and fetches their leaves.
// These searches don't depend on each other, so they overlap, as they couldn't during the run.
simd fn Replay.look_ahead(edit self, events: Batch, from: Size, to: Size) {
  rows.use_widest_vectors()
  var lost = [Slot(0); run_length], lost_count: Size = 0
  for index in from..to {
    slot = events.likely_slot(index)
    block = @ledger.peek(slot)
    @heap.prefetch(block.leaf)
    lost[lost_count] = slot
    lost_count += Int(block.exists() & (not @heap.knows_leaf(block)))
  }

  for slot in lost[..lost_count] {
    leaf = @heap.leaf_for(@ledger.get(slot))
    @heap.prefetch(leaf)
    @ledger.set_leaf(slot, leaf)
  }
}

fn Replay.draw_records(edit self, now: Size, least_age: Size) {
  claim @heap.is_set_up_like(old @heap)

  if edit @records is some(records) { records.draw(now, least_age, edit @heap, edit @ledger) }
}

// Replays the whole trace, for the report.
pub fn run(trace: Trace, setup: Setup, policy: Policy) -> Outcome {
  claim result.policy == policy

  // Whichever copy of the replay runs, it's given this trace and this setup, but for a limit that
  // may be lower.
  claim before run_with(given, its_setup, _) {
    identical(given, trace)
      and its_setup.limit <= setup.limit
      and its_setup == Setup { ..setup, limit: its_setup.limit }
  }

  // No request that's reported as failed was failed by a lower limit.
  claim any run_with(_, its_setup, _) returned outcome {
    outcome == result and (its_setup.limit == setup.limit or outcome.failed_requests == 0)
  }

  // However large its block, no event copies more than a page.
  claim before Region.copy_bytes(_, _, _, count) { count <= 4096 }

  narrow = width.make(FirstPass {}, :narrow, trace, setup, policy)
  if not width.must_widen(setup, narrow.failed_requests) { return narrow }
  width.make(FirstPass {}, :wide, trace, setup, policy)
}

data FirstPass {}

FirstPass is Pass {
  fn make<W: Word, R: Rule>(self, trace: Trace, setup: Setup, rule: R) -> Outcome {
    run_with<W, R>(trace, setup, rule)
  }
}

fn run_with<W: Word, R: Rule>(trace: Trace, setup: Setup, rule: R) -> Outcome {
  claim result.policy == rule.policy()

  // A policy is reported to have failed just if its heap refused a request.
  claim (result.failed_requests > 0) == was_refused<W, R>()

  // Whatever the policy, it's given each of the trace's batches once, in order.
  claim before Replay.play(_, events, _) { trace.batches.get(Replay.play.calls.size) == events }
  claim Replay.play.calls.size == trace.batches.size

  // The heap has this layout and this limit throughout.
  claim before Replay<W, R>.play(playing, _, _) {
    playing.heap.meter.layout == setup.layout and playing.heap.has_limit(setup.limit)
  }

  // Whatever the policy, it counts slivers by the size that the report gives.
  claim before Replay<W, R>.play(playing, _, _) {
    playing.heap.meter.smallest_usable_hole
      == setup.layout.block_size(trace.smallest_request else 0)
  }

  var replay =
    Replay<W, R>.new(trace, setup, rule, Records.new(trace.event_count, setup.timeline_size))

  // A picture takes a step for each slot. So a record is drawn once it has stood for that many
  // events, which bounds both the time spent on drawing and the past that the ledger has to keep.
  var events_done: Size = 0
  for events in trace.batches {
    replay.play(events, events_done)
    events_done += events.size()
    replay.draw_records(events_done, trace.slot_count)
  }

  replay.draw_records(events_done, 0)
  replay.heap.catch_up(none)
  if audit.recount(replay.heap) != replay.heap.usage {
    panic("the tags that a replay ends with disagree with its running total")
  }

  records = replay.records else panic("this replay was given records")
  Outcome {
    policy: rule.policy(),
    failed_requests: replay.failed_requests,
    holes_examined: replay.heap.holes_examined(),
    timeline: records.timeline,
    peak: records.peak(),
    worst_moments: records.worst_moments(),
  }
}
