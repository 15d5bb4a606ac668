test "a tag holds the largest overhead" {
  var region = Region.new()
  region.set_size(1 << 17)
  region.write_tag(0, 1 << 17, max_overhead)
  region.flush()
  expect region.tag_at(0).payload == (1 << 17) - max_overhead
}

fn Region.byte(self, at: Size) -> u8 { @segments[at / segment_size].get(at % segment_size) else 0 }

fn Region.set_byte(edit self, at: Size, byte: u8) {
  make_real(edit @segments[at / segment_size])
  @span(at, 1).fill(byte)
}

test "growing keeps every byte, and a move carries them across the ends of segments" {
  (from, to) = (each(0, segment_size - 3), each(64, segment_size + 64, 3 * segment_size - 5))
  var region = Region.new()
  region.set_size(from + 10)
  for at in 0..10 { region.set_byte(from + at, u8(at + 1)) }
  region.set_size(100 * segment_size)
  region.copy_bytes(from, to, 9)
  region.flush()
  expect List.filled_by(11, at => region.byte(to - 1 + at)) == [0, 1, 2, 3, 4, 5, 6, 7, 8, 9, 0]
}

test "bytes that were never written move as zeros, and take no memory unless they have to" {
  var region = Region.new()
  region.set_size(10 * segment_size)
  region.copy_bytes(0, 5 * segment_size + 8, 4 * segment_size)
  region.flush()
  expect region.segments.all(segment => segment.is_empty())

  region.set_byte(0, 7)
  region.copy_bytes(segment_size, 0, 1)
  region.flush()
  expect region.byte(0) == 0
}

test "queued writes are made in order, however many there are" {
  count = each(1, max_queued, 3 * max_queued)
  var region = Region.new()
  region.set_size(4096)
  for index in 1..=count {
    region.write_tag(0, 512, u16(512 - index))
    region.copy_bytes(0, 8 * index, 8)
  }

  region.flush()
  for index in 1..=count { expect region.tag_at(8 * index).payload == index }
}

test "a region that's held can be read as it was at each mark" {
  var region = Region.new(), marks = List<Mark>()
  region.set_size(4096)
  for index in 1..=3 * max_queued {
    region.write_tag(0, 512, u16(512 - index))
    region.copy_bytes(0, 512, 8)
    marks.push(region.hold())
  }

  for index in 0..marks.size by each(1, 7, 300) {
    region.write_up_to(marks[index])
    for at in [0, 512] { expect region.tag_as_written(at, 4096).payload == index + 1 }
  }

  region.flush()
  expect region.tag_at(512).payload == marks.size
}
