import io
import random
import seekable { Error, Range, Reader }
import system { FakeDisk }
import ./helpers/calls { open, rebuild }
import ./helpers/samples {
  RecordSize, SmallBlockSize, blocks_of, part_of, sample_of, small_sample, text_of_size,
  text_sample, without_index,
}
import ./helpers/watched { Offline, Online, Store, Watched, fetched_blocks }

with Store = Online {}

test "any range equals the same range of the original" (
  sizes: List<RecordSize>,
  block_size: SmallBlockSize,
  ranges: List<(u16, u16)>,
) {
  sample = small_sample(sizes, block_size)
  var reader = open(sample.stream)
  expect reader.size() == sample.original.size
  for (a, b) in ranges {
    (offset, size) = part_of(sample.original.size, a, b)
    expect reader.read(offset, size) == sample.original[offset..offset + size]

    var pieces = List<List<u8>>()
    reader.read_with(offset, size, piece => pieces.push(piece))
    expect pieces.join([]) == sample.original[offset..offset + size]
    expect pieces.all(piece => 0 < piece.size <= block_size)
  }

  expect reader.read(0, reader.size()) == sample.original
}

test "ranges of text and noise, with many pages or with large blocks" {
  var rng = random.new(5)
  original = text_of_size(100_000) + rng.bytes(70_000) + text_of_size(30_000)
  sample =
    sample_of(original, List.filled(2000, Size(100)), each(300, 2000, 32_768, 65_536, 1 << 24))
  var reader = open(sample.stream)
  for _ in 0..40 {
    offset = rng.below(199_000)
    size = rng.below(1000)
    expect reader.read(offset, size) == original[offset..offset + size]
  }

  expect reader.read(0, 200_000) == original
}

test "a range that isn't all there is refused" {
  var reader = open(text_sample([10, 20], 16).stream)
  (largest, smallest) = (Int.max_value(), Int.min_value())
  for (offset, size) in [
    (0, 31),
    (30, 1),
    (31, 0),
    (-1, 2),
    (2, -1),
    (largest, largest),
    (1, largest),
    (smallest, 1),
  ] {
    expect reader.read(offset, size) fails :out_of_range
    expect reader.read_with(offset, size, _ => panic("nothing is visited")) fails :out_of_range
  }

  expect reader.read(30, 0) == []
}

test "a read fetches just the blocks that overlap it" (
  sizes: List<RecordSize>,
  block_size: SmallBlockSize,
  a: u16,
  b: u16,
) {
  sample = small_sample(sizes, block_size)
  (offset, size) = part_of(sample.original.size, a, b)
  var reader = Reader.open(Watched { bytes: sample.stream })
  _ = reader.read(offset, size)
  overlapping = blocks_of(sample.stream)
    .filter(block => max(offset, block.start) < min(offset + size, block.end))
  expect fetched_blocks(sample) == overlapping.map(block => block.position)
}

test "small reads in order fetch each block once" {
  sample = text_sample([1000], 100)
  var reader = Reader.open(Watched { bytes: sample.stream })
  for offset in 0..1000 by 8 {
    expect reader.read(offset, 8) == sample.original[offset..offset + 8]
  }

  expect fetched_blocks(sample).size == 10
}

test "a source's failure is passed on, and the read can be tried again" {
  sample = text_sample([1000], 5)
  var reader = Reader.open(Watched { bytes: sample.stream })
  expect reader.read(0, 3) == sample.original[..3]

  // One of these needs another page, and the other just another block.
  offset = each(900, 20)
  Store.fetched.answer_next(false)
  expect reader.read(offset, 3) fails Offline {}
  expect reader.read(offset, 3) == sample.original[offset..offset + 3]
}

test "a file that shrinks once it's open loses only the blocks that have gone"
    with Fs, Disk, FileInfo, FileControl = FakeDisk.new() {
  sample = text_sample([90, 20, 100, 50], 100)
  io.save("stream", sample.stream)
  var reader = Reader.open(io.open("stream"))
  for number in 0..4 { expect reader.record(number) == sample.record(number) }

  io.open_to_write("stream", create: false).resize(blocks_of(sample.stream)[2].end_position - 1)
  expect reader.record(2) fails Error.damaged_block(_, _)
  expect reader.record(1) == sample.record(1)
}

test "damage to any byte of a block leaves the others readable" {
  sample = text_sample([50, 10, 70, 0, 30], 64)
  blocks = blocks_of(sample.stream)
  for damaged in blocks {
    for at in damaged.position..damaged.end_position {
      var stream = copy sample.stream
      stream[at] ^= 0x10
      var reader = open(stream)
      for block in blocks {
        size = block.end - block.start
        if block == damaged and size > 0 {
          expect reader.read(block.start, 1) fails :damaged_block(_, _)
        } else {
          expect reader.read(block.start, size) == sample.original[block.start..block.end]
        }
      }
    }
  }
}

test "damage to a block of the default size is noticed, and leaves the others readable" {
  sample = text_sample(List.filled(1000, Size(100)), seekable.default_block_size)
  damaged = blocks_of(sample.stream)[1]
  for at in damaged.position..damaged.end_position by 97 {
    var stream = copy sample.stream
    stream[at] ^= 1
    var reader = open(stream)
    expect reader.record(0) == sample.record(0)
    expect reader.read(damaged.start, 1) fails :damaged_block(_, _)
    expect reader.record(damaged.start / 100) fails :damaged_block(_, _)
    expect reader.read(damaged.start - 9, 9) == sample.original[damaged.start - 9..damaged.start]
    expect reader.read(damaged.end, 9) == sample.original[damaged.end..damaged.end + 9]
  }
}

test "a failure says what was lost, after the bytes before it were visited" {
  sample = text_sample([10, 4, 6, 10], 10)
  var stream = copy sample.stream, visited = List<u8>()
  stream[blocks_of(stream)[1].position] = 0
  var reader = open(stream)
  expect reader.read_with(5, 25, piece => visited.extend(piece)) fails :damaged_block(
    Range { start: 10, end: 20 },
    Range { start: 1, end: 3 },
  )
  expect visited == sample.original[5..10]
}

test "an intact block in the wrong place is damage" {
  sample = text_sample([10, 10], 10)
  other = sample_of("0123456789abcdefghij", [10, 10], 10)
  [first, second, _] = blocks_of(sample.stream) else panic("there are two blocks and the end")
  var stream = copy sample.stream
  stream[second.position..second.end_position].copy_from(
    each(
      sample.stream[first.position..first.end_position],
      other.stream[second.position..second.end_position],
    )
  )

  var reader = open(stream)
  expect reader.read(10, 1) fails :damaged_block(_, _)
}

test "a stream that's cut short anywhere has no index" {
  sample = text_sample([10, 20], 16)
  for size in 0..sample.stream.size { expect open(sample.stream[..size]) fails Error.damaged_index }
}

test "any record is what was written" (
  sizes: List<RecordSize>,
  block_size: SmallBlockSize,
  order: u8,
) {
  sample = small_sample(sizes, block_size)
  var reader = open(sample.stream)
  var numbers = List.filled_by(sizes.size, n => n)
  var rng = random.new(order)
  rng.shuffle(edit numbers)
  expect reader.record_count() == sizes.size
  for number in numbers {
    expect reader.record(number) == sample.record(number)
    expect reader.record_range(number)
      == Range { start: sample.bounds[number], end: sample.bounds[number + 1] }
  }

  for number in [-1, sizes.size, Int.max_value()] {
    expect reader.record(number) fails :out_of_range
  }
}

test "whole blocks of empty records keep their numbers" {
  empties = List.filled(9000, Size(0))
  sample = text_sample([Size(3)].list() + empties + [25] + empties, 10)
  var reader = open(sample.stream)
  expect reader.record_count() == 18_002 and reader.read(0, 28) == sample.original
  for number in [0, 1, 4095, 4096, 8191, 8192, 9000, 9001, 9002, 13_097, 18_001] {
    expect reader.record(number) == sample.record(number)
  }
}

test "reading a record fetches just the blocks that hold it" (
  sizes: List<RecordSize>,
  block_size: SmallBlockSize,
  pick: u16,
) {
  sample = small_sample(sizes + [1], block_size)
  number = Int(pick) % sample.record_count()
  (start, end) = (sample.bounds[number], sample.bounds[number + 1])
  var reader = Reader.open(Watched { bytes: sample.stream })
  _ = reader.record(number)
  if end - start <= block_size { expect fetched_blocks(sample).size == 1 }
  if start == end { return }
  overlapping =
    blocks_of(sample.stream).filter(block => max(start, block.start) < min(end, block.end))
  expect Set.of(fetched_blocks(sample)) == Set.of(overlapping.map(block => block.position))
}

test "damage to a block loses only the records that are in it" (
  sizes: List<RecordSize>,
  block_size: SmallBlockSize,
  pick: u16,
) {
  sample = small_sample(sizes, block_size)
  blocks = blocks_of(sample.stream)
  which = Int(pick) % blocks.size
  damaged = blocks[which]
  first_record = blocks[..which].sum(block => block.record_count)
  var stream = copy sample.stream
  stream[damaged.position..damaged.end_position].fill(0)

  var reader = open(stream)
  for number in 0..sizes.size {
    overlaps =
      max(sample.bounds[number], damaged.start) < min(sample.bounds[number + 1], damaged.end)
    if overlaps or first_record <= number < first_record + damaged.record_count {
      expect reader.record(number) fails :damaged_block(_, _)
    } else {
      expect reader.record(number) == sample.record(number)
    }
  }
}

// This was written before there were segmented blocks. Don't write it again.
const lz4_only: [u8] = embed "lz4_only.sk"

test "a stream from the first version is still read and rebuilt" {
  lines = List.filled_by(2000, n => "line {n % 50} of the text\n")
  var reader = open(lz4_only)
  expect reader.read(0, reader.size()) == lines.join("").bytes
  for number, line in reverse lines { expect reader.record(number) == line.bytes }

  blocks = without_index(lz4_only)
  expect rebuild(blocks) is :complete(index) and blocks + index == lz4_only
}
