// A shortcut for lines as a recorder writes them: single spaces, no comment, ids of up to 16 digits
// and a decimal size of up to 8. It cuts a group of lines into words, and then checks and converts
// the words side by side in vectors. A group with any other line is left for `add_line` to judge.
part of lines

const group_size = 64

// A line is seen through a window. That begins early, since words are loaded by where they end.
const margin = 16
const window_size = margin + 72

type Column = Int where 0 <= it <= 64
type Width = Int where -65 <= it <= 64

// This has room for all that the last block of text may add.
type Newlines = [Size; group_size + 72]

// The words of up to `group_size` steps, none of which has been checked.
type Group {
  step_count: Size = 0,
  line_count: Size = 0,
  newlines: Newlines = [0; group_size + 72],
  // A verb, a space and an id's first two bytes. A resize is an `r` with no size, and then an `a`.
  heads: [u64; group_size] = [0; group_size],
  // The sixteen bytes that end with an id, and the eight that end with a size.
  id_fronts: [u64; group_size] = [0; group_size],
  id_backs: [u64; group_size] = [0; group_size],
  sizes: [u64; group_size] = [0; group_size],
  id_widths: [Width; group_size] = [0; group_size],
  // This is -1 if the line ends with the id.
  size_widths: [Width; group_size] = [0; group_size],
}

// Fills the group from the lines that begin at `from`, and returns where they end. It stops at a
// long or empty line, and near either end of the text, so it may take none.
simd fn Group.cut(edit self, text: [u8], from: Size) -> Size {
  var at = from, row: Size = 0, resizes = 0
  count = find_newlines(text, from, edit @newlines)
  for index in 0..count {
    position = @newlines[index]
    newline = position - at
    if row >= group_size - 1 or newline < 1 or newline >= 64 { break }
    if at < margin or at > text.size - window_size { break }

    window = text[at - margin..][..window_size]
    line = window[margin..]
    end = newline - Int(line[newline - 1] == '\r')
    word_ends = (masks.bitmask_x64(k => line[k] == ' ') & ~3) | (u64(1) << end)
    id_end = word_ends.trailing_zeros()
    @set_id(row, window, line.load_le32(0), 2, id_end)
    if line[0] == 'r' {
      @set_size(row, window, id_end, id_end)
      row += 1
      resizes += 1
      size_end = min(masks.clear_first_set_bit(word_ends).trailing_zeros(), end)
      (new_start, new_end) = if size_end == end { (2, id_end) } else { (size_end + 1, end) }
      head = allocate_head | (u64(line.load_le16(new_start)) << 16)
      @set_id(row, window, head, new_start, new_end)
      @set_size(row, window, id_end, size_end)
    } else {
      @set_size(row, window, id_end, end)
    }

    row += 1
    at = position + 1
  }

  @step_count = row
  @line_count = row - resizes
  at
}

// Finds about a group's worth of newlines, unless lines are long, and returns how many.
inline fn find_newlines(text: [u8], from: Size, edit newlines: Newlines) -> Size {
  var count: Size = 0, at = from
  while count < group_size - 4 and at <= min(text.size - 64, from + 64 * count) {
    block = text[at..][..64]
    var mask = masks.bitmask_x64(k => block[k] == '\n'), written = count
    count += mask.count_ones()

    // Writing a few too many is quicker than a loop whose length can't be predicted.
    while mask != 0 {
      edit five = newlines[written..][..5]
      for k in 0..5 {
        five[k] = at + mask.trailing_zeros()
        mask = masks.clear_first_set_bit(mask)
      }

      written += 5
    }

    at += 64
  }

  count
}

inline fn Group.set_id(edit self, row: Size, window: [u8], head: u64, start: Column, end: Column) {
  @heads[row] = head
  @id_fronts[row] = window.load_le64(margin + end - 16)
  @id_backs[row] = window.load_le64(margin + end - 8)
  @id_widths[row] = end - start
}

inline fn Group.set_size(edit self, row: Size, window: [u8], id_end: Column, end: Column) {
  @sizes[row] = window.load_le64(margin + end - 8)
  @size_widths[row] = end - id_end - 1
}

const allocate_head = u64("a ".bytes.load_le16(0))
const resize_head = u64("r ".bytes.load_le16(0))
const free_head = u64("f ".bytes.load_le16(0))
const hex_prefix = u64("0x".bytes.load_le16(0))

// Returns false, and adds nothing, unless every line is a usual one.
simd fn Group.add_steps(self, edit steps: Steps) -> Bool {
  var ids = [u64(0); group_size], sizes = [0; group_size], faults = [u64(0); group_size]
  count = @step_count
  for row in 0..group_size {
    verb = @heads[row] & 0xffff
    is_hex = (@heads[row] >> 16) == hex_prefix
    digits = @id_widths[row] - (if is_hex { 2 } else { 0 })
    front = last_digits(@id_fronts[row], digits - 8)
    back = last_digits(@id_backs[row], digits)
    ids[row] = value_of(front, is_hex) * place_value(8, is_hex) + value_of(back, is_hex)

    width = @size_widths[row]
    size = last_digits(@sizes[row], width)
    sizes[row] = if verb == allocate_head {
      Int(value_of(size, false))
    } else if verb == free_head {
      freed
    } else {
      resized
    }

    is_sized = (verb == allocate_head) & (width >= 1) & (width <= 8)
    is_bare = ((verb == free_head) | (verb == resize_head)) & (width == -1)
    strays = non_digits(front, is_hex) | non_digits(back, is_hex) | non_digits(size, false)
    faults[row] = if (is_sized | is_bare) & (digits >= 1) & (digits <= 16) { strays } else { 1 }
  }

  if faults[..count].any(fault => fault != 0) { return false }
  steps.ids.extend(ids[..count])
  steps.sizes.extend(sizes[..count])
  true
}

// The functions below work on eight characters at once, with the first in the lowest byte.
const each_byte: u64 = 0x0101_0101_0101_0101

// Puts a '0' in place of all but the last `count` characters.
inline fn last_digits(text: u64, count: Int) -> u64 {
  kept = if count < 1 { u64(0) } else { u64.max_value() <<% (8 * (8 - count.clamp(1, 8))) }
  (text & kept) | ((each_byte * 0x30) & ~kept)
}

// Returns 0 if they're all digits.
inline fn non_digits(text: u64, is_hex: Bool) -> u64 {
  letters = if is_hex { in_range(text | (each_byte * 0x20), 'a', 'f') } else { 0 }
  (text | ~(in_range(text, '0', '9') | letters)) & (each_byte * 0x80)
}

// Each byte's top bit says whether its other seven are in the range.
inline fn in_range(text: u64, first: u8, last: u8) -> u64 {
  ascii = text & (each_byte * 0x7f)
  (ascii + each_byte * u64(0x80 - first)) & ~(ascii + each_byte * u64(0x7f - last))
}

// Each product joins neighboring runs of digits, and what it pushes off the top isn't wanted.
inline fn value_of(text: u64, is_hex: Bool) -> u64 {
  // A letter has bit 6 set, and its low bits count from 1.
  letters = (text >> 6) & each_byte
  values = (text & (each_byte * 0x0f)) + ((letters << 3) | letters)
  pairs = ((values *% ((place_value(1, is_hex) << 8) | 1)) >> 8) & 0x00ff_00ff_00ff_00ff
  fours = ((pairs *% ((place_value(2, is_hex) << 16) | 1)) >> 16) & 0x0000_ffff_0000_ffff
  (fours *% ((place_value(4, is_hex) << 32) | 1)) >> 32
}

inline fn place_value(place: Size, is_hex: Bool) -> u64 {
  if is_hex { u64(1) << (4 * place) } else { powers_of_ten[place] }
}

const powers_of_ten: [u64; 9] = [
  1, 10, 100, 1000, 10_000, 100_000, 1_000_000, 10_000_000, 100_000_000,
]
