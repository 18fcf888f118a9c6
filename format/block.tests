import random

const start_of_stream = Place { offset: 0, first_record: 0, record_start: 0 }

fn block_of(data: [u8], ends: [Length] = [], place: Place = start_of_stream) -> List<u8> {
  var out = List<u8>()
  put(0x0403_0201, place, data, ends, edit out)
  out
}

fn Block.bytes(edit self, start: Size, end: Size) -> List<u8> {
  @unpack(start, end)
  copy @piece(start, end)
}

test "the format, worked by hand" {
  stored =
    block_of("abcde", [2, 2, 4], Place { offset: 0x105, first_record: 7, record_start: 0x100 })
  expect stored[..6] == [0xf5, 'S', 'e', 'K', 0xc1, 1]
  expect stored.load_le32(6) == crc.crc32c(0, stored[10..57])
  expect stored[10..14] == [1, 2, 3, 4]
  expect stored[14..38] == [5, 1, 0, 0, 0, 0, 0, 0, 7, 0, 0, 0, 0, 0, 0, 0, 0, 1, 0, 0, 0, 0, 0, 0]
  expect stored[38..52] == [5, 0, 0, 0, 3, 0, 3, 0, 3, 0, 8, 0, 0, 0]
  expect stored.load_le32(52) == crc.crc32c(0, stored[57..])
  expect stored[56..] == [0, 2, 0, 2, 'a', 'b', 'c', 'd', 'e']

  var block = Block.open(stored)
  expect block.bytes(1, 4) == "bcd".bytes
  expect block.record_bounds(0) == (0x100, 0x107)
  expect block.record_bounds(1) == (0x107, 0x107)
  expect block.record_bounds(2) == (0x107, 0x109)
}

test "offsets and record numbers can pass 32 bits" {
  place = Place { offset: 5 << 40, first_record: 3 << 40, record_start: 1 << 40 }
  var block = Block.open(block_of("abc", [3], place))
  expect block.header.place == place
  expect block.record_bounds(0) == (1 << 40, (5 << 40) + 3)
}

test "records of one size need almost no table" {
  ends = List.filled_by(max_records, i => Length(8 * (i + 1)))
  var block = Block.open(block_of(List.filled(8 * max_records, u8(1)), ends))
  expect block.header.packed_table_size < 32
  expect block.record_bounds(max_records - 1) == (8 * max_records - 8, 8 * max_records)
}

test "a block of larger records lists their ends" {
  place = Place { offset: 50, first_record: 7, record_start: 20 }
  size = each(1024, 65_535, 65_536)
  stored = block_of(List.filled(size, u8(1)), [0x102, 0x102, Length(size)], place)
  if size < 65_536 {
    expect stored[56..61] == [6, 2, 1, 2, 1] and stored.load_le16(61) == size
  }

  var block = Block.open(stored)
  expect block.record_bounds(2) == (308, 50 + size)
  expect block.record_bounds(1) == (308, 308)
  expect block.record_bounds(0) == (20, 308)
}

test "only the start of a block is unpacked to read its start" {
  text = List.filled_by(1000, i => "line {i * i} of the text\n").join("")
  var block = Block.open(block_of(text, [20]))
  _ = block.record_bounds(0)
  expect block.unpacked_size() == 0
  expect block.bytes(100, 200) == text.bytes[100..200] and block.unpacked_size() < 250
  expect block.bytes(0, text.size) == text.bytes
}

test "any range of a segmented block is returned in one piece" (ranges: List<(u16, u16)>) {
  text = List.filled_by(1000, i => "line {i * i} of the text\n").join("")
  var block = Block.open(block_of(text))
  expect block.header.is_segmented
  for (a, b) in ranges + [(8191, 1), (8191, 2), (8192, 0), (8192, 8192)] {
    start = Int(a) % text.size
    end = min(start + b, text.size)
    expect block.bytes(start, end) == text.bytes[start..end]
  }
}

type Piece = part_of_marker(u8) | whole_marker | zero | noise

test "a body never contains the marker" (pieces: List<Piece>) {
  var data = List<u8>(), rng = random.new(1)
  for piece in pieces {
    match piece {
      :part_of_marker(size) => data.extend(marker[..size % 6])
      :whole_marker => data.extend(marker)
      :zero => data.push(0)
      :noise => data.extend(rng.bytes(40))
    }
  }

  stored = block_of(data)
  expect stored.find_all_bytes(marker) == [0]
  var block = Block.open(stored)
  expect block.bytes(0, data.size) == data
}

// Each way of storing a block, with the flags that its header has.
table Layout        | flags: u8 {
  plain             | 0
  lz4               | 0
  escaped           | 1
  segmented         | 2
  plain_listed      | 4
  segmented_listed  | 6
  segmented_escaped | 7
}

fn block_in(layout: Layout) -> List<u8> {
  text = "to be or not to be, or not to be, or not to be"
  var rng = random.new(1)
  match layout {
    :plain => block_of("abcde", [2])
    :lz4 => block_of(text, [5, 18])
    :escaped => block_of(marker, [2])
    :segmented => block_of(text.repeat(200), List.filled_by(900, i => Length(10 * i)))
    :plain_listed => block_of(rng.bytes(1024), [5, 18])
    :segmented_listed => block_of(text.repeat(200), [5, 18])
    :segmented_escaped => block_of(concat([marker, text.repeat(200)]), [5, 18])
  }
}

test "a change to any bit or to the size is noticed" {
  layout = each(Layout.all)
  stored = block_in(layout)
  expect stored[56] == layout.flags
  expect Block.open(stored) succeeds
  for at in 0..stored.size {
    expect Block.open(copy stored[..at]) fails Damaged {}
    for bit in 0..8 {
      var changed = copy stored
      changed[at] ^= u8(1) << bit
      expect Block.open(changed) fails Damaged {}
    }
  }

  expect Block.open(stored + [0]) fails Damaged {}
}

// Anyone can forge a checksum, so what's behind one still has to be checked.
test "a forged block is refused or stays in bounds" (at: u8, byte: u8) {
  text = "to be or not to be, or not to be, or not to be"
  var stored = block_of(text.repeat(each(1, 200)), [5, 18])
  stored[10 + Int(at) % (stored.size - 10)] = byte
  stored.store_le32(52, crc.crc32c(0, stored[header_size..]))
  stored.store_le32(6, crc.crc32c(0, stored[10..header_size]))

  var block = Block.open(stored) catch _ { return }
  header = block.header
  for index in 0..header.record_count {
    (start, end) = block.record_bounds(index) catch _ { break }
    expect start <= end <= header.place.offset + header.size
  }

  bytes = block.bytes(0, header.size) catch _ { return }
  expect bytes.size == header.size
}

test "a block that would end past the largest offset is refused" {
  var stored = block_of("abc", [3])
  stored.store_le64(each(14, 22), 1 << 56)
  stored.store_le32(6, crc.crc32c(0, stored[10..header_size]))
  expect Block.open(stored) fails Damaged {}
}
