// Explains one moment of a policy's replay. A moment is only known to be the worst once the trace
// has ended, so this takes a second replay, and the first pays nothing for it.
import ./outcome { Outcome, Sample, Worst }
import ./picture { Picture }
import ./region { Offset }
import ./replay { Snapshot, Step }
import ./setup { Setup }
import ./survey { Census, Cluster }
import ./trace { Trace }

pub type Line = Int where it >= 1

// A line stands for the last event that's on it or before it.
pub type When = worst(Worst) | line(Line)

// Live blocks that keep holes apart, and the index of the earliest `a` event among them.
pub data Pin { cluster: Cluster, oldest_allocation: Size }

pub data Explanation {
  step: Step,
  sample: Sample,
  picture: Picture,
  census: Census,
  pins: List<Pin>,
}

spec fn agree(a: Sample, b: Sample) -> Bool { a.events_done != b.events_done or a == b }

// Returns none if the policy has no such moment, or no event had happened by then.
pub fn of(trace: Trace, setup: Setup, outcome: Outcome, when: When) -> Explanation? {
  // The live blocks and the holes add up exactly to the region's size.
  claim if result is some(found) { found.census.total() == found.sample.region_size }

  // Freeing a listed pin's blocks would leave just what it shows, among the blocks that were live.
  claim if result is some(found) {
    any replay.revisit(_, _, _, _) returned seen {
      every pin in found.pins {
        pin.cluster.frees_as_shown(seen.blocks, found.sample.region_size)
      }
    }
  }

  // A worst moment is explained just if the report has it after some event, and with its numbers.
  claim if when is :worst(kind) {
    if outcome.worst(kind) is some(reported) and reported.events_done > 0 {
      result?.sample == reported
    } else {
      result is none
    }
  }

  // Whichever moment it is, the report has no other numbers for it.
  claim if result is some(found) {
    (every sample in outcome.timeline { agree(sample, found.sample) })
      and (every moment in outcome.worst_moments { agree(moment.sample, found.sample) })
      and agree(outcome.peak, found.sample)
  }

  events_done = match when {
    :worst(kind) => (try outcome.worst(kind)).events_done
    :line(line) => trace.events_through(line)
  }

  if events_done == 0 { return none }
  Snapshot { step, sample, picture, blocks, start_by_slot } =
    replay.revisit(trace, setup, outcome, events_done)
  if contradicts(outcome, sample) { panic("the second replay disagrees with the first") }
  if not survey.is_region(blocks, sample.region_size) {
    panic("the blocks don't make up the region")
  }

  pins = pins_of(survey.heaviest_clusters(blocks), start_by_slot, trace.allocations_at(events_done))
  Explanation { step, sample, picture, census: survey.census(blocks), pins }
}

// A pin whose blocks are still being looked through.
data Draft { cluster: Cluster, oldest_allocation: Size? = none }

// Finds each cluster's oldest block, in one pass over the slots.
fn pins_of(
  clusters: [Cluster],
  start_by_slot: [Offset?],
  allocation_by_slot: [Size?],
) -> List<Pin> {
  var drafts = clusters.map(cluster => Draft { cluster })
  for slot, start in start_by_slot {
    address = start else continue
    edit draft = drafts.first_where(other => other.cluster.covers(address)) else continue
    allocation = allocation_by_slot[slot] else panic("a block was allocated")
    draft.oldest_allocation = min(allocation, draft.oldest_allocation else allocation)
  }

  drafts.map(draft => Pin {
    cluster: draft.cluster,
    oldest_allocation: draft.oldest_allocation else panic("a pin has a block"),
  })
}

// Whether the usual report has other numbers for this sample's moment.
fn contradicts(outcome: Outcome, sample: Sample) -> Bool {
  reported = outcome.timeline + outcome.worst_moments.map(moment => moment.sample) + [outcome.peak]
  reported.any(other => other.events_done == sample.events_done and other != sample)
}
