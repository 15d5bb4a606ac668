// Reads the lines in one piece of a trace. That needs nothing from the pieces before it, so pieces
// are read on all cores.
part usual_lines

import masks

pub table Problem | message: LogLine {
  bad_shape       | "expected 'a ID SIZE', 'r ID SIZE', 'r ID SIZE NEW_ID' or 'f ID'"
  bad_id          | "an id must be a 64-bit number, in decimal or as 0x and hex digits"
  bad_size        | "a size must be a number of bytes from 0 to 2^56"
  hidden_text     | "a comment goes on after a carriage return, but only a newline ends a line"
  already_live    | "that id already names a live block"
  not_live        | "no live block has that id"
}

// In a step, an id begins or ceases to name a block. One that begins has the size requested, and
// one that ceases has `freed` or `resized` there, so that both can be handled without a branch. A
// resize takes two steps: the old id ceases, and then the new one begins.
pub data Steps { ids: List<u64> = [], sizes: List<Int> = [] }

fn Steps.push(edit self, id: u64, size: Int) {
  @ids.push(id)
  @sizes.push(size)
}

pub const freed = -1
pub const resized = -2

pub data Piece {
  steps: Steps = Steps {},
  event_count: Size = 0,
  request_count: Size = 0,
  smallest_request: Size? = none,
  // For each blank line or comment, the number of the piece's events before it.
  skipped_lines: List<Size> = [],
  // What's wrong with the line after all those, if reading stopped there.
  problem: Problem? = none,
}

// Takes whole lines, though the last needn't end with a newline.
pub fn read_piece(text: [u8]) -> Piece {
  var piece = Piece {}, group = Group {}, at: Size = 0
  piece.steps.ids.reserve(text.size / 16)
  piece.steps.sizes.reserve(text.size / 16)
  while at < text.size and piece.problem is none {
    end = group.cut(text, at)
    if end > at and group.add_steps(edit piece.steps) {
      piece.event_count += group.line_count
      at = end
    } else {
      at = piece.add_lines(text, at, max(end, at + 1))
    }
  }

  piece.sum_up_requests()
  piece
}

simd fn Piece.sum_up_requests(edit self) {
  var count = 0, smallest = Int.max_value()
  for size in @steps.sizes {
    count += Int(size >= 0)
    smallest = min(smallest, if size >= 0 { size } else { Int.max_value() })
  }

  @request_count = count
  @smallest_request = Size.of(smallest)
}

// Adds the lines that begin in `from..to`, up to any that's wrong, and returns where they end.
fn Piece.add_lines(edit self, text: [u8], from: Size, to: Size) -> Size {
  var at = from
  while at < to and @problem is none {
    line = text[at..][..text[at..].find_or_end('\n')]
    @add_line(line) catch problem { @problem = problem }
    at += line.size + 1
  }

  at
}

const blanks = ascii_set(" \t\r")

// Whether part of a comment would look like a line of its own in an editor.
spec fn hides_text(line: [u8]) -> Bool {
  any at, byte in line {
    byte == '\r'
      and line[..at].has('#')
      and any later in line[at..] { later != ' ' and later != '\t' and later != '\r' }
  }
}

fn Piece.add_line(edit self, line: [u8]) {
  // No event is lost in a comment, and no other line is refused for that.
  claim (fails Problem.hidden_text) == hides_text(line)

  comment_start = line.find_or_end('#')
  comment = line[comment_start..]
  if comment.skip(comment.find_or_end('\r'), blanks) < comment.size { fail Problem.hidden_text }

  var words = line[..comment_start].words()
  verb = words.next() else {
    @skipped_lines.push(@event_count)
    return
  }

  match (verb, words.next(), words.next(), words.next(), words.next()) {
    (['a'], some(id), some(size), none, none) => @steps.push(parse_id(id), parse_size(size))
    (['r'], some(id), some(size), new_id, none) => {
      (from, bytes, to) = (parse_id(id), parse_size(size), parse_id(new_id else id))
      @steps.push(from, resized)
      @steps.push(to, bytes)
    }
    (['f'], some(id), none, none, none) => @steps.push(parse_id(id), freed)
    else => fail Problem.bad_shape
  }

  @event_count += 1
}

fn parse_number(word: [u8]) -> u64? {
  if word.strip_prefix("0x") is some(digits) { return digits.parse_digits_u64(16) }
  word.parse_digits_u64(10)
}

fn parse_id(word: [u8]) -> u64 { parse_number(word) else fail Problem.bad_id }

fn parse_size(word: [u8]) -> Size {
  number = parse_number(word) else fail Problem.bad_size
  Size.of(number) else fail Problem.bad_size
}
