// Cuts the input into pieces of whole lines, and has all cores read them.
import cores
import io
import ./lines
import ./trace { Parser, Trace }

const byte_order_mark: [u8; 3] = [0xef, 0xbb, 0xbf]

// A piece and its steps should fit in a core's cache.
const usual_piece_size = 256 * 1024

pub fn read_trace(take reader: io.Reader, piece_size: Size = usual_piece_size) -> Trace {
  _ = reader.fill(byte_order_mark.size)
  if reader.buffered().starts_with(byte_order_mark) { reader.skip(byte_order_mark.size) }

  (parser, _) = cores.fold_stream(
    reader,
    (edit source) => next_piece(edit source, piece_size),
    :in_order,
    Parser.new(),
    text => lines.read_piece(text),
    (edit parser, take piece) => parser.add(piece),
  )

  parser.finish()
}

fn next_piece(edit reader: io.Reader, piece_size: Size) -> List<u8>? {
  var wanted = piece_size
  while reader.fill(wanted) >= wanted {
    if reader.buffered().find_last('\n') is some(last) { return take_bytes(edit reader, last + 1) }
    wanted = 2 * reader.buffered().size
  }

  rest = reader.buffered().size
  if rest == 0 { none } else { take_bytes(edit reader, rest) }
}

fn take_bytes(edit reader: io.Reader, count: Size) -> List<u8> {
  bytes = copy reader.buffered()[..count]
  reader.skip(count)
  bytes
}
