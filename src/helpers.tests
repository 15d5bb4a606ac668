import ./trace { Parser, Trace }

pub fn parse(text: [u8]) -> Trace {
  var parser = Parser.new()
  for line in text.lines() { parser.add_line(line) }
  parser.finish()
}
