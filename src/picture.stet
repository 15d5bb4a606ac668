// Draws a region as text, with a character for each equal span of its bytes.
import ./ledger { Ledger }
import ./rows { Word }
import ./usage { Meter, Usage }

const columns = 64
const max_rows = 4

pub const legend = """
  In the maps:
    #        at least 3/4 payload
    h r s o  up to half waste, mainly headers, rounding, slivers or holes
    H R S :  over half waste, mainly headers, rounding, slivers or holes
    .        all hole

  """

pub data Picture { cell_size: Size, cells: List<Usage> }

// The picture of an empty region.
pub const blank = Picture { cell_size: 4, cells: [] }

// Has the cells for a region of this size, with nothing in them. The last cell may be short.
pub fn Picture.new(region_size: Size) -> Picture {
  cell_size = max(region_size.ceil_div(columns * max_rows), 1).round_up(4)
  Picture { cell_size, cells: List.filled(region_size.ceil_div(cell_size), Usage {}) }
}

// Draws the region as it was after this many events.
pub fn of<W: Word>(
  ledger: Ledger<W>,
  events_done: Size,
  region_size: Size,
  meter: Meter,
) -> Picture {
  var picture = Picture.new(region_size)
  ledger.each_block_at(events_done, block => {
    picture.paint_parts(meter.bytes(block.start), meter.bytes(block.size), meter.measure(block))
  })

  // The gaps between blocks only have to be measured if some may be too small to use.
  if meter.has_unusable_holes() {
    var spans = List<(Size, Size)>(), at = 0
    ledger.each_block_at(
      events_done,
      block => spans.push((meter.bytes(block.start), meter.bytes(block.end()))),
    )
    spans.sort_by_int(((start, _)) => start)
    for (start, end) in spans {
      gap = meter.measure_hole(start - at)
      picture.paint(edit at, gap.slivers, (edit cell, count) => { cell.slivers += count })
      at = end
    }
  }

  cell_size = picture.cell_size
  for index, edit cell in picture.cells {
    cell.holes = min(cell_size, region_size - index * cell_size) - cell.total()
  }

  picture
}

pub fn Picture.usage(self) -> Usage {
  var sum = Usage {}
  for cell in @cells { sum.add(cell) }
  sum
}

// Paints a block or a hole.
pub inline fn Picture.paint_parts(edit self, start: Int, size: Int, parts: Usage) {
  var at = start
  index = at / @cell_size
  if start + size <= (index + 1) * @cell_size { return @cells[index].add(parts) }

  // This is the order in which the parts lie in a block.
  @paint(edit at, parts.headers, (edit cell, count) => { cell.headers += count })
  @paint(edit at, parts.payload, (edit cell, count) => { cell.payload += count })
  @paint(edit at, parts.rounding, (edit cell, count) => { cell.rounding += count })
  @paint(edit at, parts.slivers, (edit cell, count) => { cell.slivers += count })
  @paint(edit at, parts.holes, (edit cell, count) => { cell.holes += count })
}

// Shares out the next `size` bytes among the cells that they fall in.
fn Picture.paint(edit self, edit at: Int, size: Int, add: fn(edit Usage, Int)) {
  end = at + size
  while at < end {
    index = at / @cell_size
    count = min(end, (index + 1) * @cell_size) - at
    add(edit @cells[index], count)
    at += count
  }
}

// Each row begins with its offset in the region.
pub fn Picture.draw(self) -> Text {
  var text = ""
  width = (@cells.size * @cell_size).with_commas().size
  for first in 0..@cells.size by columns {
    text.add("  {(first * @cell_size).with_commas().pad_start(width)} |")
    for cell in @cells[first..].first_items(columns) { text.add(symbol(cell)) }
    text.add("|\n")
  }

  text
}

fn symbol(cell: Usage) -> Str {
  if 4 * cell.payload >= 3 * cell.total() { return "#" }
  if cell.holes == cell.total() { return "." }

  most = max(max(cell.holes, cell.slivers), max(cell.rounding, cell.headers))
  (light, heavy) = if cell.holes == most {
    ("o", ":")
  } else if cell.slivers == most {
    ("s", "S")
  } else if cell.rounding == most {
    ("r", "R")
  } else {
    ("h", "H")
  }

  if cell.waste() > cell.payload { heavy } else { light }
}
