import ./helpers { check_map, drawn_layout, parse, random_trace }
import ./layout { Header, MinBlock }
import ./model { Model, read_events, smallest_request }
import ./region { max_size }

fn check_against_model(text: Str, lines_per_piece: Size, setup: Setup, policy: Policy) {
  trace = parse(text, lines_per_piece)
  outcome = run(trace, Setup { ..setup, timeline_size: trace.event_count }, policy)

  // With fewer samples, events are played in longer runs, which mustn't change anything else.
  count = min(setup.timeline_size, trace.event_count)
  timeline =
    List.filled_by(count, index => outcome.timeline[(index + 1) * trace.event_count / count - 1])
  expect run(trace, setup, policy) == Outcome { ..outcome, timeline }

  // Leaves are usually only looked up ahead among more holes than the model could walk.
  expect run(trace, Setup { ..setup, many_holes: 0 }, policy) == Outcome { ..outcome, timeline }

  events = read_events(text)
  smallest = smallest_request(events)
  var model = Model { policy, layout: setup.layout, limit: setup.limit }
  var requests = List<Sample>(), failures = List<Sample>()
  var growths = List<(Int, Sample)>()  // Each has the bytes that were in holes before it.
  for index, event in events.filter_map(event => event) {
    sample = outcome.timeline[index]
    (size_before, holes_before) = (model.size(), model.usage(smallest).holes)
    if event.size is not none { requests.push(sample) }
    if not model.play(event) { failures.push(sample) }
    if model.size() > size_before and holes_before > 0 { growths.push((holes_before, sample)) }

    expect sample.events_done == index + 1 and sample.region_size == model.size()
    expect sample.usage == model.usage(smallest)
    expect sample.usage.total() == sample.region_size
    for moment in outcome.worst_moments.filter(moment => moment.sample == sample) {
      check_map(moment.picture, model, smallest)
    }
  }

  expect outcome.failed_requests == failures.size
    and outcome.worst(:first_failure) == failures.first()
  expect growths.min_by(growth => -growth.0).map(growth => growth.1) == outcome.worst(:worst_growth)
  expect outcome.holes_examined == model.holes_examined
  expect outcome.timeline.min_by(sample => -sample.region_size) == outcome.peak
  expect outcome.worst(:peak) == outcome.peak
  expect requests.min_by(sample => sample.usage.payload - sample.region_size)
    == outcome.worst(:most_waste)
}

test "every sample, worst moment and map agrees with the model" (
  seed: u32,
  policy: Policy,
  is_tight: Bool,
) {
  set_time_limit(120s)
  text = random_trace(seed, 150, least_size: seed % 3 * 30)
  setup = Setup { limit: if is_tight { 2000 } else { max_size }, timeline_size: seed % 7 }
  check_against_model(text, 1 + seed % 40, setup, policy)
}

test "a replay agrees with the model in any layout" (
  seed: u32,
  policy: Policy,
  header: Header,
  min_block: MinBlock,
  doublings: u8,
  is_tight: Bool,
) {
  set_time_limit(120s)
  layout = drawn_layout(header, min_block, doublings)
  limit = if is_tight { 8 * layout.block_size(150) + seed % 100 } else { max_size }
  text = random_trace(seed, 100, least_size: seed % 3 * 30)
  check_against_model(
    text,
    1 + seed % 101,
    Setup { layout, limit, timeline_size: seed % 7 },
    policy,
  )
}

test "a replay whose region keeps emptying and growing again agrees with the model" (seed: u32) {
  set_time_limit(120s)
  rounds =
    List.filled_by(12, round => random_trace(seed + round, 25, id_count: 10, frees_all: true))
  for policy in Policy.all { check_against_model(rounds.join(""), 50, Setup {}, policy) }
}

test "a replay with too many holes for one leaf agrees with the model" {
  set_time_limit(120s)
  text = random_trace(1, 2500, least_size: each(0, 60), id_count: 500)
  check_against_model(text, 100, Setup { timeline_size: 5 }, each(Policy.all))
}

test "a replay that outgrows narrow addresses agrees with the model" {
  text = "a 100 34359738000\n" + random_trace(2, 150) + "f 100\na 100 8\n"
  limit = each(max_size, (32 << 30) + 1500)
  check_against_model(text, 20, Setup { limit, timeline_size: 3 }, each(Policy.all))
}

// Where a slot would be, a large event has its index among the large events, and there are more of
// those here than there are slots.
test "looking ahead isn't misled by events that are too large for a word" {
  text = "a 1 8\na 2 8\nf 1\n" + "a 1 3000000000\nf 1\n".repeat(40)
  check_against_model(text, 100, Setup {}, each(Policy.all))
}

const python_trace: [u8] = embed "../examples/python.trace"

test "a replay of part of a real program's trace agrees with the model" {
  set_time_limit(120s)
  check_against_model(python_trace.utf8_lossy(), 100, Setup {}, each(Policy.all))
}

test "the peak is the least limit under which nothing fails" (seed: u32, policy: Policy) {
  trace = parse(random_trace(seed, 150))
  unlimited = run(trace, Setup {}, policy)
  peak = unlimited.peak.region_size
  expect run(trace, Setup { limit: peak }, policy) == unlimited
  expect run(trace, Setup { limit: peak - 1 }, policy).failed_requests > 0
}

test "wide addresses give the same outcome as narrow ones" (seed: u32, policy: Policy) {
  trace = parse(random_trace(seed, 150))
  expect run_with<Int, Policy>(trace, Setup {}, policy) == run(trace, Setup {}, policy)
}

test "a limit that narrow addresses can't reach still holds, to the byte" {
  (trace, policy) = (parse("a 1 50000000000"), each(Policy.all))
  refused = run(trace, Setup { limit: each(40 << 30, 50_000_000_015) }, policy)
  expect refused.failed_requests == 1 and refused.peak.region_size == 0

  served = run(trace, Setup { limit: 50_000_000_016 }, policy)
  expect served.failed_requests == 0 and served.peak.region_size == 50_000_000_016
}

test "a block that wasn't served can still be resized and freed" {
  trace = parse("a 1 500\nf 1\na 2 500\nr 2 10\nr 2 500\nf 2")
  outcome = run(trace, Setup { limit: 100, timeline_size: 6 }, each(Policy.all))
  expect outcome.failed_requests == 3 and outcome.worst(:first_failure)?.events_done == 1
  expect outcome.timeline.map(sample => sample.usage.payload) == [0, 0, 0, 10, 10, 0]
}

test "a resize to 0 keeps its block, so one that freed it has to be recorded as a free" {
  (event, peak) = each(("r 2 0", 3056), ("f 2", 2016))
  trace = parse("a 1 1000\na 2 100\nf 1\n{event}\na 3 2000")
  expect run(trace, Setup {}, each(Policy.all)).peak.region_size == peak
}

test "moving a huge block takes no more memory than allocating it there" {
  moved = memory_after("a 1 200000000\na 2 8\nr 1 300000000")
  expect moved == memory_after("a 1 200000000\na 2 8\na 3 300000000")
}

fn memory_after(text: Str) -> Int {
  trace = parse(text)
  var replay = Replay<Int, Policy>.new(trace, Setup {}, :first, Records.new(trace.event_count, 0))
  replay.play(trace.batches[0], 0)
  replay.heap.catch_up(none)
  replay.heap.region.real_size()
}
