import ./helpers { parse, random_trace }

test "however many policies run side by side, they do what they would do alone" (seed: u32) {
  trace = parse(random_trace(seed, 100))
  setup = Setup { limit: 2500, timeline_size: 10 }
  alone = Policy.all.map(policy => replay.run(trace, setup, policy))
  for jobs in 1..=5 { expect compare(trace, setup, jobs).outcomes == alone }
}

test "the policy that served everything comes first, though the others searched no more" {
  // This leaves holes of 208 and 112 bytes. Only best fit keeps the larger one for the last
  // request.
  trace = parse("a 1 200\na 2 8\na 3 100\na 4 8\nf 1\nf 3\na 5 100\na 6 200")
  standings = compare(trace, Setup { limit: 384 }, each(1..=4)).standings
  expect standings.map(
    standing => (standing.place, standing.score.policy, standing.score.failed_requests)
  ) == [(1, :best, 0), (2, :first, 1), (2, :next, 1), (4, :worst, 1)]
}

// Changes one byte of a valid trace, or cuts the trace off there.
test "a damaged trace is refused or replayed, and never crashes" (position: u16, new_byte: u8?) {
  var text = copy "# start\na 1 200\na 0x2 8\nr 1 300 3\n\nf 2\nr 3 0x10 # small\nf 3\n".bytes
  index = Int(position) % text.size
  if new_byte is some(byte) { text[index] = byte } else { text.truncate(index) }
  trace = parse(text) catch bad {
    expect 1 <= bad.line <= text.lines().size
    return
  }

  expect compare(trace, Setup {}, 4).standings.all(standing => standing.score.failed_requests == 0)
}
