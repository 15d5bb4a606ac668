import system { FakeDisk }
import ./helpers { events_of, random_trace }
import ./trace { BadLine }

with Fs, Disk, FileInfo, FileControl = FakeDisk.new()

fn read_in_pieces(text: [u8], piece_size: Size) -> Trace {
  io.save("trace", text)
  read_trace(io.reader("trace"), piece_size)
}

test "a trace is the same wherever it's cut, even if a line is longer than a piece" {
  text = concat([byte_order_mark, random_trace(1, 2000), "#".repeat(40_000), "\n\na 99 1"])
  whole = read_in_pieces(text, text.size + 1)
  cut = read_in_pieces(text, each(1, 5000))
  expect events_of(cut) == events_of(whole) and cut.event_count == 2001
  expect cut.request_count == whole.request_count and cut.smallest_request == whole.smallest_request
  expect cut.line_of(1999) == 2000 and cut.line_of(2000) == 2003
}

test "the first mistake is the one that's reported" {
  text = random_trace(1, 2000) + "\nf 99\n" + "#\n".repeat(each(1, 20_000)) + "nonsense\n"
  expect read_in_pieces(text, 1) fails BadLine { line: 2002, problem: :not_live }
}
