import random
import ./helpers { events_of, parse, random_trace }

test "events keep their order, and a freed slot is used again" {
  trace = parse("a 7 100\na 9 0\nr 7 250\nf 7\na 7 0x10")
  expect events_of(trace)
    == [:request(0, 100), :request(1, 0), :request(0, 250), :free(0), :request(0, 16)]
  expect trace.slot_count == 2 and trace.smallest_request == 0
}

test "a resize can give its block a new id" {
  expect events_of(parse("a 0xFFffFFffFFffFFff 8\nr 18446744073709551615 9 0x20\nf 32"))
    == [:request(0, 8), :request(0, 9), :free(0)]
  expect parse("a 1 8\nr 1 9 2\nf 1") fails BadLine { line: 3, problem: :not_live }
}

test "comments and blank lines count as lines, and not as events" {
  trace = parse("# start\n\na 1 8 # first\n \t\n\ta  2\t8\r\nf 1\n# end")
  expect trace.event_count == 3 and trace.request_count == 2
  expect [0, 1, 2].map(index => trace.line_of(index)) == [3, 5, 6]
}

test "the events through a line are those on it or before it" (is_event: List<Bool>) {
  var text = ""
  for index, has_event in is_event {
    text.add(if has_event { "a {index} 8\n" } else { "#\n" })
  }

  trace = parse(text, 3)
  for line in 1..=is_event.size + 2 {
    expect trace.events_through(line) == is_event.first_items(line).count(has_event => has_event)
  }
}

test "a block keeps its allocation through a change of id, and its slot's next block doesn't" {
  trace = parse("a 1 8\na 2 8\nr 1 99 3\nf 2\na 1 8\nr 3 0", each(1, 4, 6))
  expect trace.allocations_at(0) == [none, none] and trace.allocations_at(3) == [0, 1]
  expect trace.allocations_at(4) == [0, none] and trace.allocations_at(6) == [0, 4]
}

test "outside a comment, a carriage return is a blank" {
  expect events_of(parse("\ra 1\r8\r# first\n\r# none\r\nf 1\r")) == [:request(0, 8), :free(0)]
}

// An editor shows a new line after each of these.
const line_ends: List<Text> = ["\n", "\r\n", "\r\r\n", "\r \t\n", "\r", "\r\r", "\n\r"]

test "however its lines end, a trace is refused or has every event that was written" (seed: u32) {
  var rng = random.new(seed), text = ""
  plain = random_trace(seed, 1 + rng.below(6))
  for event in plain.lines() {
    if rng.chance(0.2) { text.add("# note" + line_ends[rng.below(line_ends.size)]) }
    text.add(event)
    text.add(["", "#", " # note", " # a # b\t"][rng.below(4)])
    text.add(line_ends[rng.below(line_ends.size)])
  }

  trace = parse(text) catch _ {
    // Only a carriage return in the middle of a line is a reason to refuse it.
    expect text.lines().any(line => line.trim().has('\r'))
    return
  }

  expect events_of(trace) == events_of(parse(plain))
}

table Mistake      | line: Str                  | problem: Problem {
  unknown_verb     | "m 3 8"                    | :bad_shape
  long_verb        | "alloc 3 8"                | :bad_shape
  no_size          | "a 3"                      | :bad_shape
  extra_word       | "a 3 8 9"                  | :bad_shape
  sized_free       | "f 1 8"                    | :bad_shape
  long_resize      | "r 1 8 3 4"                | :bad_shape
  word_as_id       | "a x 8"                    | :bad_id
  bare_prefix      | "a 0x 8"                   | :bad_id
  huge_id          | "a 18446744073709551616 8" | :bad_id
  negative_size    | "a 3 -8"                   | :bad_size
  huge_size        | "a 3 0x100000000000001"    | :bad_size
  event_in_comment | "a 3 8 # one\rf 3"         | :hidden_text
  late_in_comment  | "#\r \t\r#"                | :hidden_text
  form_feed        | "#\r\u{c}"                 | :hidden_text
  only_returns     | "f 1\rf 2\r# end\ra 1 8"   | :hidden_text
  uncommented      | "f 1\rf 2"                 | :bad_shape
  second_allocate  | "a 1 8"                    | :already_live
  resize_onto_live | "r 1 8 2"                  | :already_live
  double_free      | "f 4"                      | :not_live
  resize_of_freed  | "r 4 8"                    | :not_live
}

test "each mistake is refused with its line" {
  mistake = each(Mistake.all)
  _ = parse("a 1 8\na 2 8\n# a comment\na 4 8\nf 4\n{mistake.line}\n") catch bad {
    expect bad == BadLine { line: 6, problem: mistake.problem }
    return
  }

  expect false
}
