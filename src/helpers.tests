import random
import ./batch { Event }
import ./layout { Header, Layout, MinBlock }
import ./lines
import ./model { Model }
import ./picture { Picture }
import ./trace { Parser, Trace }

pub fn parse(text: [u8], lines_per_piece: Size = 1000) -> Trace {
  var parser = Parser.new()
  for some_lines in text.lines().chunks(lines_per_piece) {
    parser.add(lines.read_piece(some_lines.flat_map(line => concat([line, "\n"]))))
  }

  parser.finish()
}

pub fn events_of(trace: Trace) -> List<Event> {
  trace.batches.flat_map(events => List.filled_by(events.size(), index => events.event(index)))
}

// Returns a valid trace in which up to `id_count` blocks are live at once.
pub fn random_trace(
  seed: Int,
  event_count: Size,
  least_size: Size = 0,
  id_count: Size = 25,
  frees_all: Bool = false,
) -> Text {
  var rng = random.new(seed), is_live = List.filled(id_count, false), text = ""
  for _ in 0..event_count {
    id = rng.below(is_live.size)
    size = least_size + rng.below(if rng.chance(0.1) { 900 } else { 120 })
    if not is_live[id] {
      text.add("a {id} {size}\n")
      is_live[id] = true
    } else if rng.chance(0.3) {
      text.add("r {id} {size}\n")
    } else {
      text.add("f {id}\n")
      is_live[id] = false
    }
  }

  for id in 0..id_count {
    if frees_all and is_live[id] { text.add("f {id}\n") }
  }

  text
}

// Makes a layout of a test's generated values. Few generated numbers would be powers of two.
pub fn drawn_layout(header: Header, min_block: MinBlock, doublings: u8) -> Layout {
  Layout { header, alignment: 8 << (doublings % 10), min_block }
}

// Checks that each of a map's cells has the bytes that the model has there.
pub fn check_map(map: Picture, model: Model, smallest_request: Int) {
  width = map.cell_size
  expect map.cells.size == model.size().ceil_div(width)
  for at, cell in map.cells {
    expect cell == model.usage_between(at * width, (at + 1) * width, smallest_request)
  }
}
