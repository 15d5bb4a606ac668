// Draws a region as text, with a character for each equal span of its bytes.
import ./heap { Heap }
import ./usage { Usage }

const columns = 64
const max_rows = 4

pub const legend = """
  In the maps:
    #        at least 3/4 payload
    h r s o  up to half waste, mainly headers, rounding, slivers or holes
    H R S :  over half waste, mainly headers, rounding, slivers or holes
    .        all hole

  """

pub data Picture { cell_size: Size, cells: List<Usage> }

// The last cell may be short.
pub fn of(heap: Heap) -> Picture {
  cell_size = max(heap.region.size.ceil_div(columns * max_rows), 1).round_up(4)
  var picture = Picture {
    cell_size,
    cells: List.filled(heap.region.size.ceil_div(cell_size), Usage {}),
  }

  var at = 0
  heap.region.each_block(block => {
    // This is the order in which the parts lie in a block.
    parts = heap.meter.measure(block)
    picture.paint(edit at, parts.headers, (edit cell, count) => { cell.headers += count })
    picture.paint(edit at, parts.payload, (edit cell, count) => { cell.payload += count })
    picture.paint(edit at, parts.rounding, (edit cell, count) => { cell.rounding += count })
    picture.paint(edit at, parts.slivers, (edit cell, count) => { cell.slivers += count })
    picture.paint(edit at, parts.holes, (edit cell, count) => { cell.holes += count })
  })

  picture
}

// Shares out the next `size` bytes among the cells that they fall in.
fn Picture.paint(edit self, edit at: Int, size: Int, add: fn(edit Usage, Int)) {
  end = at + size
  while at < end {
    index = at / @cell_size
    count = min(end, (index + 1) * @cell_size) - at
    add(edit @cells[index], count)
    at += count
  }
}

// Each row begins with its offset in the region.
pub fn Picture.draw(self) -> Text {
  var text = ""
  width = (@cells.size * @cell_size).with_commas().size
  for first in 0..@cells.size by columns {
    text.add("  {(first * @cell_size).with_commas().pad_start(width)} |")
    for cell in @cells[first..].first_items(columns) { text.add(symbol(cell)) }
    text.add("|\n")
  }

  text
}

fn symbol(cell: Usage) -> Str {
  if 4 * cell.payload >= 3 * cell.total() { return "#" }
  if cell.holes == cell.total() { return "." }

  most = max(max(cell.holes, cell.slivers), max(cell.rounding, cell.headers))
  (light, heavy) = if cell.holes == most {
    ("o", ":")
  } else if cell.slivers == most {
    ("s", "S")
  } else if cell.rounding == most {
    ("r", "R")
  } else {
    ("h", "H")
  }

  if cell.waste() > cell.payload { heavy } else { light }
}
