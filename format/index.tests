data Entry { stored: u16, bytes: u8, records: u8 }

// An index with no blocks in front of it, so that it can describe more than fits in memory.
data Sample { spans: List<Span>, start: Size, bytes: List<u8> }

const unscaled = Point { position: 1, offset: 1, record: 1 }

// Each of an entry's numbers is multiplied by its own scale.
fn sample_of(entries: [Entry], scale: Point = unscaled) -> Sample {
  var builder = Builder.new(), spans = List<Span>(), start = Point {}
  for entry in entries {
    end = Point {
      position: start.position + entry.stored * scale.position,
      offset: start.offset + entry.bytes * scale.offset,
      record: start.record + entry.records * scale.record,
    }

    builder.add(end)
    spans.push(Span { start, end })
    start = end
  }

  Sample { spans, start: start.position, bytes: builder.finish(77) }
}

fn Sample.fetch(self, position: Size, size: Size) -> List<u8>? {
  copy try @bytes.slice(position - @start, position - @start + size)
}

fn Sample.open(self) -> Index {
  Index.open(@start + @bytes.size, (position, size) => @fetch(position, size))
}

fn Sample.find(self, edit index: Index, target: Target) -> Span? {
  index.find(target, (position, size) => @fetch(position, size))
}

fn varied_entries(count: Size) -> List<Entry> {
  List.filled_by(count, i => Entry {
    stored: u16(100 + i % 900),
    bytes: u8(i % 5),
    records: u8(i % 3),
  })
}

test "the format, worked by hand" {
  bytes = sample_of([
    Entry { stored: 300, bytes: 5, records: 1 },
    Entry { stored: 9, bytes: 2, records: 0 },
  ]).bytes
  expect bytes[..7] == [0xac, 2, 5, 1, 9, 2, 0]
  expect bytes[7..13] == [0xb5, 2, 7, 1, 7, 0] and bytes.load_le32(13) == crc.crc32c(0, bytes[..7])
  expect bytes.load_le64(17) == 10 and bytes.load_le32(25) == crc.crc32c(0, bytes[7..17])
  expect bytes.load_le32(29) == 77 and bytes.load_le32(33) == crc.crc32c(0, bytes[17..33])
  expect bytes[37..] == [0xf5, 'S', 'e', 'I', 0xc1, 1]
}

fn expect_same_as_search(sample: Sample, numbers: [Size]) {
  var index = sample.open()
  expect index.stream_id == 77
  for n in numbers {
    expect sample.find(edit index, :byte(n))
      == sample.spans
        .filter(span => span.start.offset <= n < span.end.offset)
        .first()
        .map(span => span)
    expect sample.find(edit index, :record(n))
      == sample.spans
        .filter(span => span.start.record <= n < span.end.record)
        .first()
        .map(span => span)
  }
}

test "a lookup agrees with a search of every block" (entries: List<Entry>, numbers: List<u8>) {
  expect_same_as_search(sample_of(entries), numbers.map(n => Size(n)))
}

test "lookups at the edges of pages" {
  count = each(0, 1, 127, 128, 129, 256, 300)
  expect_same_as_search(
    sample_of(varied_entries(count)),
    List.filled_by(2 * count + 2, n => Size(n)),
  )
}

test "positions, offsets and record numbers can pass 32 bits" {
  scale = Point { position: 1 << 33, offset: 1 << 33, record: 1 << 33 }
  sample = sample_of(varied_entries(300), scale)
  expect_same_as_search(sample, List.filled_by(100, n => Size(n * 50_000_000_000)))
}

test "a page that passes 32 bits in just one of its numbers gives the same spans each time" {
  step = each(Size(1 << 31) - 1, 1 << 31, (1 << 32) + 5)
  scale = each(
    Point { ..unscaled, position: step },
    Point { ..unscaled, offset: step },
    Point { ..unscaled, record: step },
  )

  sample = sample_of(List.filled(each(2, 3, 9), Entry { stored: 1, bytes: 1, records: 1 }), scale)
  var index = sample.open()
  for span in sample.spans + sample.spans {
    expect sample.find(edit index, :byte(span.start.offset)) == span
    expect sample.find(edit index, :record(span.end.record - 1)) == span
  }
}

test "a lookup fetches one page, and only the first time that it's needed" {
  sample = sample_of(varied_entries(1000))
  var index = sample.open(), fetches = 0
  for offset in [900, 901, 5, 6, 902] {
    _ = index.find(:byte(offset), (position, size) => {
      fetches += 1
      expect size <= 4 * blocks_per_page
      sample.fetch(position, size)
    })
  }

  expect fetches == 2
}

test "pages that take each other's place in memory aren't confused" {
  count = (max_kept_pages + 2) * blocks_per_page
  sample =
    sample_of(List.filled_by(count, i => Entry { stored: u16(i % 999), bytes: 1, records: 1 }))
  var index = sample.open()
  for number in [5, 5 + max_kept_pages * blocks_per_page, 6, count - 1, 255, count - 2] {
    expect sample.find(edit index, :record(number)) == sample.spans[number]
  }
}

test "a change to any byte is noticed" {
  sample = sample_of(varied_entries(10))
  for at in 0..sample.bytes.size {
    var changed = copy sample
    changed.bytes[at] ^= 1
    var index = changed.open() catch Damaged(_) { continue }
    expect changed.find(edit index, :byte(0)) fails Damaged {}
  }
}

test "a damaged page leaves the others usable" {
  var sample = sample_of(varied_entries(300))
  sample.bytes[0] ^= 1
  var index = sample.open()
  expect sample.find(edit index, :byte(0)) fails Damaged {}
  expect sample.find(edit index, :byte(599)) == sample.spans[299]
}

test "an index that isn't where it was written is refused" {
  sample = sample_of(varied_entries(10))
  expect Sample { ..sample, start: sample.start + each(-1, 1) }.open() fails Damaged {}
}

test "a page that doesn't add up is refused, even if its checksums were forged" {
  var sample = sample_of([Entry { stored: 9, bytes: 2, records: 1 }])
  sample.bytes[each(0..3)] = each(0, 0x80)
  sample.bytes.store_le32(8, crc.crc32c(0, sample.bytes[..3]))
  sample.bytes.store_le32(20, crc.crc32c(0, sample.bytes[3..12]))
  sample.bytes.store_le32(28, crc.crc32c(0, sample.bytes[12..28]))
  var index = sample.open()
  expect sample.find(edit index, :byte(0)) fails Damaged {}
}

test "a page that has gone since the index was opened is damage" {
  var index = sample_of(varied_entries(10)).open()
  expect index.find(:byte(0), (_, _) => none) fails Damaged {}
}
