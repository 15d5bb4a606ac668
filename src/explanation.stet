// Explains one moment of a policy's replay. A moment is only known to be the worst once the trace
// has ended, so this takes a second replay, and the first pays nothing for it.
import ./outcome { Outcome, Sample, Worst }
import ./picture { Picture }
import ./region { Offset }
import ./replay { Snapshot, Step }
import ./setup { Setup }
import ./survey { Census, Pin }
import ./trace { Trace }

pub type Line = Int where it >= 1

// A line stands for the last event that's on it or before it.
pub type When = worst(Worst) | line(Line)

pub data Explanation {
  step: Step,
  sample: Sample,
  picture: Picture,
  census: Census,
  pins: List<Pin>,
  // For each pin, the index of the earliest `a` event among its blocks.
  oldest_allocations: List<Size>,
}

spec fn agree(a: Sample, b: Sample) -> Bool { a.events_done != b.events_done or a == b }

// Returns none if the policy has no such moment, or no event had happened by then.
pub fn of(trace: Trace, setup: Setup, outcome: Outcome, when: When) -> Explanation? {
  // The live blocks and the holes add up exactly to the region's size.
  claim if result is some(found) { found.census.total() == found.sample.region_size }

  // Freeing a listed pin's blocks would leave just what it shows, among the blocks that were live.
  claim if result is some(found) {
    any replay.revisit(_, _, _, _) returned seen {
      every pin in found.pins { pin.frees_as_shown(seen.blocks, found.sample.region_size) }
    }
  }

  // A worst moment is explained just if the report has it after some event, and with its numbers.
  claim if when is :worst(kind) {
    if outcome.worst(kind) is some(reported) and reported.events_done > 0 {
      result?.sample == reported
    } else {
      result is none
    }
  }

  // Whichever moment it is, the report has no other numbers for it.
  claim if result is some(found) {
    (every sample in outcome.timeline { agree(sample, found.sample) })
      and (every moment in outcome.worst_moments { agree(moment.sample, found.sample) })
      and agree(outcome.peak, found.sample)
  }

  events_done = match when {
    :worst(kind) => (try outcome.worst(kind)).events_done
    :line(line) => trace.events_through(line)
  }

  if events_done == 0 { return none }
  Snapshot { step, sample, picture, blocks, starts } =
    replay.revisit(trace, setup, outcome, events_done)
  if contradicts(outcome, sample) { panic("the second replay disagrees with the first") }
  if not survey.is_region(blocks, sample.region_size) {
    panic("the blocks don't make up the region")
  }

  pins = survey.heaviest_pins(blocks)
  Explanation {
    step,
    sample,
    picture,
    census: survey.census(blocks),
    oldest_allocations: oldest_allocations(pins, starts, trace.allocations_at(events_done)),
    pins,
  }
}

// Takes the start and the allocation of each slot's block.
fn oldest_allocations(pins: [Pin], starts: [Offset?], allocations: [Size?]) -> List<Size> {
  var oldest = List<Size?>.filled(pins.size, none)
  for slot, start in starts {
    address = start else continue
    index = pins.find_where(pin => pin.address <= address < pin.address + pin.bytes) else continue
    allocation = allocations[slot] else panic("a block was allocated")
    oldest[index] = min(allocation, oldest[index] else allocation)
  }

  oldest.map(found => found else panic("a pin has a block"))
}

// Whether the usual report has other numbers for this sample's moment.
fn contradicts(outcome: Outcome, sample: Sample) -> Bool {
  reported = outcome.timeline + outcome.worst_moments.map(moment => moment.sample) + [outcome.peak]
  reported.any(other => other.events_done == sample.events_done and other != sample)
}
