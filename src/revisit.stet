// Replays a trace again, as far as one moment, to see more of it than the first replay kept.
part of replay

pub table Effect  | title: Str {
  failed          | "failed"
  grew_region     | "grew the region"
  took_hole       | "took a hole"
  stayed_in_place | "stayed in place"
}

// An event, and what came of it.
pub type Step = free | request(size: Size, needed: Int, effect: Effect)

// A region just after a step.
pub data Snapshot {
  step: Step,
  sample: Sample,
  picture: Picture,
  // The live blocks are here twice, since joining the two lists would take a sort, which can cost
  // more than the replay. The tags give them in address order, which is what a survey needs.
  blocks: List<Span>,
  // But a tag has no slot, and only its slot leads back to the line that allocated a block.
  start_by_slot: List<Offset?>,
}

// Takes the outcome of a replay of this trace with this setup.
pub fn revisit(trace: Trace, setup: Setup, outcome: Outcome, events_done: Size) -> Snapshot {
  require 1 <= events_done <= trace.event_count
  claim result.sample.events_done == events_done

  // However large its block, no event copies more than a page.
  claim before Region.copy_bytes(_, _, _, count) { count <= 4096 }

  needed = width.for_peak(setup.layout, outcome.peak.region_size)
  width.make(SecondPass { events_done }, needed, trace, setup, outcome.policy)
}

data SecondPass { events_done: Size }

SecondPass is Pass {
  fn make<W: Word, R: Rule>(self, trace: Trace, setup: Setup, rule: R) -> Snapshot {
    revisit_with<W, R>(trace, setup, rule, @events_done)
  }
}

fn revisit_with<W: Word, R: Rule>(
  trace: Trace,
  setup: Setup,
  rule: R,
  events_done: Size,
) -> Snapshot {
  var replay = Replay<W, R>.new(trace, setup, rule, records: none), first: Size = 0
  for events in trace.batches {
    if first + events.size() >= events_done {
      last = events_done - first - 1
      replay.play(events.between(0, last), first)
      step = replay.play_one(events.between(last, last + 1), first + last)
      return replay.snapshot(trace.slot_count, step, events_done)
    }

    replay.play(events, first)
    first += events.size()
  }

  panic("a trace has as many events as it counts")
}

// Plays a batch of one event, and tells what it did from what it changed.
fn Replay.play_one(edit self, events: Batch, first: Size) -> Step {
  :request(slot, size) = events.event(0) else {
    @play(events, first)
    return :free
  }

  (had, size_before, failed_before) = (@ledger.get(slot), @heap.size(), @failed_requests)
  @play(events, first)
  effect: Effect = if @failed_requests > failed_before {
    :failed
  } else if @heap.size() > size_before {
    :grew_region
  } else if had.exists() and @ledger.get(slot).start == had.start {
    :stayed_in_place
  } else {
    :took_hole
  }

  :request(size, @heap.meter.layout.block_size(size), effect)
}

fn Replay.snapshot(edit self, slot_count: Size, step: Step, events_done: Size) -> Snapshot {
  claim result.sample.events_done == events_done

  @heap.catch_up(none)
  sample = @sample(events_done)
  var blocks = List<Span>()
  blocks.reserve(slot_count)
  map = audit.draw_present(@heap, block => blocks.push(block))
  start_by_slot = List<Offset?>.filled_by(slot_count, slot => {
    block = @ledger.get(Slot(slot))
    if block.exists() { @heap.meter.bytes(block.start) } else { none }
  })

  Snapshot { step, sample, picture: map, blocks, start_by_slot }
}
