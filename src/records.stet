// What a replay keeps for the report as it goes: evenly spaced samples, and its worst moments.
import ./audit
import ./heap { Heap }
import ./ledger { Ledger }
import ./outcome { Sample, Worst, WorstMoment }
import ./picture
import ./policy { Rule }
import ./region { Mark }
import ./rows { Word }
import ./usage { Usage }

// The worst moment of one kind so far.
data Record { badness: Int = 0, sample: Sample, mark: Mark = Mark {} }

// `worst` and `drawn` have an item for each of `Worst.all`.
pub type Records {
  // The counts of events after which the timeline takes a sample.
  stops: List<Int>,
  pub readonly timeline: List<Sample> = [],
  worst: [Record; 4],
  // A record isn't drawn until it has stood for a while, so this may be one that it has beaten.
  drawn: List<WorstMoment>,
}

pub fn Records.new(event_count: Size, timeline_size: Size) -> Records {
  start = Sample.new(0, 0, Usage {})
  record = Record { sample: start }
  Records {
    stops: timeline_stops(event_count, timeline_size),
    worst: [record, record, record, record],
    drawn: Worst.all.map(kind => WorstMoment { kind, sample: start, picture: picture.blank }),
  }
}

// Returns evenly spaced counts of events, which end with all of them.
fn timeline_stops(event_count: Size, wanted: Size) -> List<Int> {
  count = min(wanted, event_count)
  List.filled_by(count, index => (index + 1) * event_count / count)
}

expect timeline_stops(10, 4) == [2, 5, 7, 10]
expect timeline_stops(2, 5) == [1, 2]
expect timeline_stops(0, 5).is_empty() and timeline_stops(10, 0).is_empty()

// Returns the count of events after which the timeline wants its next sample.
pub inline fn Records.next_stop(self) -> Int? { @stops.get(@timeline.size) }

pub inline fn Records.add_sample(edit self, sample: Sample) { @timeline.push(sample) }

// Call this just after a request has failed, with the count of events so far.
pub inline fn Records.note_failure<W: Word, R: Rule>(
  edit self,
  now: Size,
  edit heap: Heap<W, R>,
  edit ledger: Ledger<W>,
) {
  proved require heap.unaccounted() == 0

  @challenge(:first_failure, 1, now, edit heap, edit ledger)
}

// Call this just after every request, with the region's size and its bytes in holes before it.
pub inline fn Records.note_request<W: Word, R: Rule>(
  edit self,
  now: Size,
  size_before: Size,
  holes_before: Int,
  edit heap: Heap<W, R>,
  edit ledger: Ledger<W>,
) {
  proved require heap.unaccounted() == 0

  size = heap.region.size
  @challenge(:most_waste, size - heap.usage.payload, now, edit heap, edit ledger)
  if size > size_before {
    @challenge(:peak, size, now, edit heap, edit ledger)
    @challenge(:worst_growth, holes_before, now, edit heap, edit ledger)
  }
}

// Makes this moment the worst of its kind, if it beats the record. The heap and the ledger then
// keep their past, until `draw` has used it.
inline fn Records.challenge<W: Word, R: Rule>(
  edit self,
  kind: Worst,
  badness: Int,
  now: Size,
  edit heap: Heap<W, R>,
  edit ledger: Ledger<W>,
) {
  proved require heap.unaccounted() == 0

  if badness <= @worst[Int(kind)].badness { return }
  mark = heap.hold()
  @worst[Int(kind)] = Record { badness, sample: Sample.new(now, heap.size(), heap.usage), mark }
  ledger.watch(now)
}

// Checks and draws each record that has stood for `least_age` events. The region's writes have been
// held back since the oldest, so they're taken in the order in which they happened.
pub fn Records.draw<W: Word, R: Rule>(
  edit self,
  now: Size,
  least_age: Size,
  edit heap: Heap<W, R>,
  edit ledger: Ledger<W>,
) {
  claim heap.is_set_up_like(old heap) and heap.unaccounted() == (old heap).unaccounted()

  var oldest: Record? = none
  for kind in Worst.all.sorted_by(other => @worst[Int(other)].sample.events_done) {
    record = @worst[Int(kind)]
    sample = record.sample
    if @drawn[Int(kind)].sample == sample { continue }
    if now - sample.events_done < least_age {
      oldest = record
      break
    }

    heap.catch_up(record.mark)
    map = if @drawn.first_where(moment => moment.sample == sample) is some(same) {
      copy same.picture
    } else {
      audit.draw_past(heap, ledger, sample)
    }

    @drawn[Int(kind)] = WorstMoment { kind, sample, picture: map }
  }

  ledger.forget_before(oldest?.sample.events_done)
  heap.catch_up(oldest?.mark)
}

pub fn Records.peak(self) -> Sample { @worst[Int(Worst.peak)].sample }

// There's always a peak and a moment of most waste, even if the region stayed empty.
pub fn Records.worst_moments(self) -> List<WorstMoment> {
  @drawn
    .filter(moment => moment.sample.events_done > 0 or moment.kind is :peak | :most_waste)
    .sorted_by(moment => moment.sample.events_done)
}
