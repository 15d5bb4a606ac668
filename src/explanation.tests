import random
import sim
import ./helpers { check_map, drawn_layout, parse, random_trace }
import ./layout { Header, MinBlock }
import ./model { Model, read_events, smallest_request }
import ./policy { Policy }
import ./region { max_size }
import ./replay { Effect }
import ./survey { Tally }

// Explains every line.
fn check_against_model(text: Str, lines_per_piece: Size, setup: Setup, policy: Policy) {
  trace = parse(text, lines_per_piece)
  outcome = replay.run(trace, setup, policy)
  events = read_events(text)
  smallest = smallest_request(events)
  var model = Model { policy, layout: setup.layout, limit: setup.limit }
  var latest: Explanation? = none
  for index, on_line in events {
    found = of(trace, setup, outcome, :line(index + 1))
    event = on_line else {
      expect found == latest
      continue
    }

    explained = found else panic("an event has happened")
    if event.size is some(size) {
      effect = serve(edit model, event.owner, size)
      expect explained.step == :request(size, model.need(size), effect)
    } else {
      model.free(event.owner)
      expect explained.step == :free
    }

    expect trace.line_of(explained.sample.events_done - 1) == index + 1
    expect explained.sample.region_size == model.size()
    expect explained.sample.usage == model.usage(smallest)
    check_map(explained.picture, model, smallest)
    check_census(explained.census, model)
    check_pins(explained, model, trace)
    for moment in outcome.worst_moments {
      if moment.sample.events_done == explained.sample.events_done {
        expect of(trace, setup, outcome, :worst(moment.kind)) == explained
        expect explained.sample == moment.sample and explained.picture == moment.picture
      }
    }

    latest = explained
  }

  expect of(trace, setup, outcome, :line(Int.max_value())) == latest
}

fn serve(edit model: Model, owner: Int, size: Int) -> Effect {
  before = copy model
  if not model.request(owner, size) { return :failed }
  start = model.start_of(owner) else panic("it was served")
  if start + model.need(size) > before.size() { return :grew_region }
  if before.start_of(owner) == start { :stayed_in_place } else { :took_hole }
}

fn check_census(census: Census, model: Model) {
  live = model.pieces.filter(piece => piece.owner is not none).map(piece => piece.size)
  holes = model.pieces.filter(piece => piece.owner is none).map(piece => piece.size)
  expect census.live == tally_of(live)
  for power, tally in census.holes {
    expect tally == tally_of(holes.filter(size => 2.pow(power) <= size < 2.pow(power + 1)))
  }

  expect census.live.bytes + census.holes.sum(tally => tally.bytes) == model.size()
}

fn tally_of(sizes: [Int]) -> Tally {
  Tally { count: sizes.size, bytes: sizes.sum(), largest: sizes.max() else 0 }
}

// Finds the pins among the model's pieces, and frees each to see what that does.
fn check_pins(explained: Explanation, model: Model, trace: Trace) {
  (pins, pieces) = (explained.pins, model.pieces)
  var runs = List<(Int, Int, Int)>()  // Each has its weight, and its range of pieces.
  for at, hole in pieces {
    if hole.owner is not none { continue }
    count = pieces[at + 1..].find_where(piece => piece.owner is none) else (pieces.size - at - 1)
    next = pieces.get(at + 1 + count) else hole
    runs.push((min(hole.size, next.size), at + 1, at + 1 + count))
  }

  listed = runs.sorted_by(((weight, from, _)) => (-weight, from))
  expect pins.size == min(listed.size, 5)
  for index, pin in pins {
    Pin { cluster, oldest_allocation } = pin
    (_, from, to) = listed[index]
    owners = pieces[from..to].filter_map(piece => piece.owner)
    expect trace.line_of(oldest_allocation) == owners.min()
    expect cluster.address == model.start_of(owners[0]) and cluster.block_count == owners.size
    expect cluster.bytes == pieces[from..to].sum(piece => piece.size)
    expect cluster.hole_before == pieces[from - 1].size
      and cluster.hole_after == pieces.get(to)?.size

    var freed = copy model
    for owner in owners { freed.free(owner) }
    if cluster.hole_after is none {
      expect model.size() - freed.size() == cluster.if_freed()
    } else {
      expect freed.pieces[from - 1].owner is none
        and freed.pieces[from - 1].size == cluster.if_freed()
      expect freed.size() == model.size()
    }
  }
}

test "every line's explanation agrees with the model" (seed: u32, policy: Policy, is_tight: Bool) {
  set_time_limit(120s)
  text = "\n" + random_trace(seed, 60, least_size: seed % 3 * 30).replace("7\n", "7\n\n")
  setup = Setup { limit: if is_tight { 1500 } else { max_size }, timeline_size: seed % 7 }
  check_against_model(text, 1 + seed % 40, setup, policy)
}

test "with many more pins than are listed, an explanation agrees with the model" {
  set_time_limit(120s)
  check_against_model(random_trace(3, 400, id_count: 100), 64, Setup {}, each(Policy.all))
}

test "an explanation agrees with the model in any layout" (
  seed: u32,
  policy: Policy,
  header: Header,
  min_block: MinBlock,
  doublings: u8,
  is_tight: Bool,
) {
  set_time_limit(120s)
  layout = drawn_layout(header, min_block, doublings)
  limit = if is_tight { 6 * layout.block_size(150) + seed % 100 } else { max_size }
  text = random_trace(seed, 30, least_size: seed % 3 * 30, id_count: 10, frees_all: true)
  check_against_model(text, 1 + seed % 31, Setup { layout, limit }, policy)
}

// The first block is served past 32 GiB, or just short of it, or is refused by a limit past it.
test "an explanation agrees with the model around the reach of narrow addresses" {
  set_time_limit(120s)
  (size, limit) = each(
    (34_359_738_000, max_size),
    (34_359_738_000, (32 << 30) + 1000),
    (34_359_738_328, (32 << 30) - 32),
    (50_000_000_000, 40 << 30),
  )
  text = "a 100 {size}\n" + random_trace(2, 30, id_count: 10) + "f 100\na 100 8\n"
  check_against_model(text, 20, Setup { limit }, each(Policy.all))
}

fn explain(text: Str, when: When, setup: Setup = Setup {}) -> Explanation? {
  trace = parse(text)
  of(trace, setup, replay.run(trace, setup, :first), when)
}

test "each kind of request has its result" {
  (line, effect) = each<(Str, Effect)>(
    ("a 5 300", :grew_region),
    ("r 4 300", :grew_region),  // This extends the last block,
    ("r 1 300", :grew_region),  // and this moves to the end.
    ("a 5 8", :took_hole),
    ("r 4 100", :took_hole),        // The region shrinks.
    ("r 9 8", :took_hole),          // Its allocation had failed.
    ("r 1 100", :stayed_in_place),  // This grows into the hole after it.
    ("r 4 0", :stayed_in_place),
    ("a 5 5000", :failed),
    ("r 1 5000", :failed),
  )
  text = "a 1 8\na 2 200\na 3 8\na 4 50\na 9 5000\nf 2\n{line}"
  expect explain(text, :line(7), Setup { limit: 1000 })?.step is some(:request(_, _, found))
    and found == effect
}

test "a moment that never came, or came before any event, has no explanation" {
  expect explain("a 1 8", :worst(each(Worst.worst_growth, Worst.first_failure))) is none
  expect explain("# nothing", :worst(each(Worst.all))) is none
  expect explain("a 1 8", :worst(each(Worst.peak, Worst.most_waste)), Setup { limit: 0 }) is none
  expect explain("# start\n\na 1 8", :line(2)) is none and explain("", :line(1)) is none
}

// A test can't take times. But work that's done for each block, like a sort or another list of them
// all, shows in the bytes that are allocated. Takes a trace in which this many blocks are live.
fn check_cost(text: Str, block_count: Size, policy: Policy) {
  // These lines make every worst moment come at once, so the first replay has little to draw.
  trace = parse("a 0 20000000\na 1 100\nf 0\na 2 100\nf 1\nf 2\n" + text)
  setup = Setup { limit: 30 << 20 }
  outcome = replay.run(trace, setup, policy)
  first = sim.bytes_allocated(() => { _ = replay.run(trace, setup, policy) })
  second = sim.bytes_allocated(() => { _ = of(trace, setup, outcome, :line(Int.max_value())) })
  expect second - first <= 40 * block_count
}

test "explaining blocks that were served in no order costs little more than replaying them" {
  var text = ""
  for id in 0..5000 { text.add("a {id} 4000000000\n") }
  for index in 0..5000 { text.add("r {index * 3_090_169 % 5000} 32\n") }
  check_cost(text, 5000, each(Policy.all))
}

test "however its blocks came to be there, explaining costs little more than replaying" (
  seed: u32,
  policy: Policy,
  fails_first: Bool,
  is_shuffled: Bool,
  freed_tenths: u8,
) {
  set_time_limit(120s)
  var rng = random.new(seed), ids = List.filled_by(5000, id => id), text = ""
  least_size = seed % 3 * 30
  for id in ids {
    text.add("a {id} {if fails_first { 1 << 32 } else { least_size + rng.below(50) }}\n")
  }

  if is_shuffled { rng.shuffle(edit ids) }
  for id in ids { text.add("r {id} {least_size + rng.below(100)}\n") }
  for id in ids {
    if rng.below(10) < freed_tenths % 10 { text.add("f {id}\n") }
  }

  check_cost(text, ids.size, policy)
}
