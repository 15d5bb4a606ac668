// Draws a region as text, with a character for each equal span of its bytes.
import ./usage { Usage }

const columns = 64
const max_rows = 4

pub const legend = """
  In the maps:
    #        at least 3/4 payload
    h r s o  up to half waste, mainly headers, rounding, slivers or holes
    H R S :  over half waste, mainly headers, rounding, slivers or holes
    .        all hole

  """

pub data Picture { cell_size: Size, cells: List<Usage> }

// The picture of an empty region.
pub const blank = Picture { cell_size: 4, cells: [] }

// Has the cells for a region of this size, with nothing in them. The last cell may be short.
pub fn Picture.new(region_size: Size) -> Picture {
  cell_size = max(region_size.ceil_div(columns * max_rows), 1).round_up(4)
  Picture { cell_size, cells: List.filled(region_size.ceil_div(cell_size), Usage {}) }
}

pub fn Picture.usage(self) -> Usage {
  var sum = Usage {}
  for cell in @cells { sum.add(cell) }
  sum
}

// Paints a block or a hole.
pub inline fn Picture.paint(edit self, start: Int, size: Int, parts: Usage) {
  var at = start
  index = at / @cell_size
  if start + size <= (index + 1) * @cell_size { return @cells[index].add(parts) }

  // This is the order in which the parts lie in a block.
  @share_out(edit at, parts.headers, (edit cell, count) => { cell.headers += count })
  @share_out(edit at, parts.payload, (edit cell, count) => { cell.payload += count })
  @share_out(edit at, parts.rounding, (edit cell, count) => { cell.rounding += count })
  @share_out(edit at, parts.slivers, (edit cell, count) => { cell.slivers += count })
  @share_out(edit at, parts.holes, (edit cell, count) => { cell.holes += count })
}

// Shares out the next `size` bytes among the cells that they fall in.
fn Picture.share_out(edit self, edit at: Int, size: Int, add: fn(edit Usage, Int)) {
  end = at + size
  while at < end {
    index = at / @cell_size
    count = min(end, (index + 1) * @cell_size) - at
    add(edit @cells[index], count)
    at += count
  }
}

// Each row begins with its offset in the region.
pub fn Picture.draw(self) -> Text {
  var text = ""
  width = (@cells.size * @cell_size).with_commas().size
  for first in 0..@cells.size by columns {
    text.add("  {(first * @cell_size).with_commas().pad_start(width)} |")
    for cell in @cells[first..].first_items(columns) { text.add(symbol(cell)) }
    text.add("|\n")
  }

  text
}

fn symbol(cell: Usage) -> Str {
  if 4 * cell.payload >= 3 * cell.total() { return "#" }
  if cell.holes == cell.total() { return "." }

  most = max(max(cell.holes, cell.slivers), max(cell.rounding, cell.headers))
  (light, heavy) = if cell.holes == most {
    ("o", ":")
  } else if cell.slivers == most {
    ("s", "S")
  } else if cell.rounding == most {
    ("r", "R")
  } else {
    ("h", "H")
  }

  if cell.waste() > cell.payload { heavy } else { light }
}
