import random

// Takes no shortcut.
fn plain_piece(text: [u8]) -> Piece {
  var piece = Piece {}
  for line in text.lines() {
    piece.add_line(line) catch problem { piece.problem = problem }
    if piece.problem is not none { break }
  }

  piece.sum_up_requests()
  piece
}

// The shortcut isn't taken near either end of a piece.
fn padded(text: [u8]) -> List<u8> {
  concat(["#".repeat(margin), "\n", text, "#".repeat(window_size)])
}

const usual_lines = [
  "a 0x55d0c0de12a0 4096\n",
  "a 1234567890123456 12345678\r\n",
  "f 0xFFffFFffFFffFFff\n",
  "f 0\r\n",
  "r 7 0\n",
  "r 0x7f00aa 24 0x0123456789abcdef\n",
]

test "a recorder's lines take the shortcut" {
  text = padded(usual_lines.join(""))
  var group = Group {}, steps = Steps {}
  expect group.cut(text, margin + 1) == text.size - window_size and group.add_steps(edit steps)
  expect steps == plain_piece(text).steps and group.line_count == usual_lines.size
}

test "the shortcut isn't fooled by any one wrong, extra or missing byte" {
  set_time_limit(120s)
  line = each(usual_lines).bytes
  for at in 0..line.size {
    var texts: List<List<u8>> = [concat([line[..at], line[at + 1..]])]
    for byte in 0..256 {
      for rest in [at, at + 1] { texts.push(concat([line[..at], [u8(byte)], line[rest..]])) }
    }

    for text in texts { expect read_piece(padded(text)) == plain_piece(padded(text)) }
  }
}

fn random_number(edit rng: random.Rng) -> Text {
  is_hex = rng.chance(0.4)
  var text: Text = if is_hex { "0x" } else { "" }
  for _ in 0..rng.below(if rng.chance(0.3) { 24 } else { 11 }) {
    text.add("0123456789abcdefABCDEF"[rng.below(if is_hex { 22 } else { 10 })..][..1])
  }

  text
}

test "the shortcut agrees on any count of numbers of any length" (seed: u32) {
  var rng = random.new(seed)
  for _ in 0..50 {
    var line: Text = ["a", "r", "f"][rng.below(3)]
    for _ in 0..rng.below(5) { line.add(" {random_number(edit rng)}") }
    text = padded(line + "\nf 1\n")
    expect read_piece(text) == plain_piece(text)
  }
}
