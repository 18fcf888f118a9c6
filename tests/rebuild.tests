// Rebuilding the index of one stream. Files of several are in shared_file.tests.

import crc
import random
import seekable { InMemory, Reader, Source, Writer, rebuild_index }
import ./helpers/calls { open, rebuild, recover }
import ./helpers/checks { expect_only_lost, expect_untouched_kept }
import ./helpers/samples {
  Edit, RecordSize, SmallBlockSize, apply_edits, blocks_of, sample_of, small_sample, text_sample,
  without_index,
}

test "a rebuilt index is the one that was lost" (
  sizes: List<RecordSize>,
  block_size: SmallBlockSize,
) {
  sample = small_sample(sizes, block_size)
  stream = without_index(sample.stream)
  expect rebuild(stream) is :complete(index) and stream + index == sample.stream
}

test "a damaged index can be replaced by appending a new one" {
  sample = text_sample(List.filled(100, Size(13)), 8)
  var stream = copy sample.stream
  stream[without_index(sample.stream).size] ^= 1
  var broken = open(stream)
  expect broken.record(0) fails :damaged_index
  expect_only_lost(sample, stream, [])

  :complete(index) = rebuild(stream) else panic("the end is there")
  var reader = open(stream + index)
  expect reader.read(0, 1300) == sample.original
}

test "a stream that's cut short anywhere keeps its whole blocks" {
  sample = text_sample([30, 5, 70, 0, 12], 40)
  blocks = blocks_of(sample.stream)
  for size in 57..sample.stream.size {
    whole = blocks.filter(block => block.end_position <= size)
    expect (rebuild(sample.stream[..size]) is :complete(_)) == (whole.size == blocks.size)
    var reader = recover(sample.stream[..size])
    expect reader.read(0, reader.size()) == sample.original[..whole.last()?.end else 0]
    expect reader.record_count() == whole.sum(block => block.record_count)
    for number in 0..reader.record_count() { expect reader.record(number) == sample.record(number) }
  }
}

test "the last whole block before a cut is kept, however large" {
  var rng = random.new(1)
  sample = sample_of(rng.bytes(120_000), List.filled(4, Size(30_000)), seekable.default_block_size)
  cut = sample.stream[..blocks_of(sample.stream)[3].position + 10]
  expect rebuild(cut) is :cut_short(_)
  var reader = recover(cut)
  expect reader.record_count() == 3
  for number in 0..3 { expect reader.record(number) == sample.record(number) }
}

test "a block of empty records isn't taken for the stream's end" {
  sample = text_sample(List.filled(12_288, Size(0)), seekable.default_block_size)
  blocks = blocks_of(sample.stream)
  var stream = copy sample.stream[..blocks[2].end_position]
  stream[..blocks[0].end_position].fill(0)
  expect rebuild(stream) is :cut_short(_)
  var reader = recover(stream)
  expect reader.record_count() == 12_288 and reader.record(4096).is_empty()
  expect reader.record(4095) fails :damaged_block(_, _)
}

test "a stream that was cut short can be repaired twice" {
  sample = text_sample([40, 40, 40], 40)
  cut = sample.stream[..blocks_of(sample.stream)[2].end_position - 5]
  :cut_short(index) = rebuild(cut) else panic("the end is missing")
  var reader = recover(concat([cut, index]))
  expect reader.record_count() == 2 and reader.read(0, reader.size()) == sample.original[..80]
}

test "a block that was written in part, and then again in full, is kept" {
  sample = text_sample([40, 40, 40], 40)
  block = blocks_of(sample.stream)[1]
  stream = without_index(sample.stream)
  expect_only_lost(sample, concat([stream[..block.end_position - 5], stream[block.position..]]), [])
}

type Sequel = bytes(List<u8>) | zeros(u8) | new_index | retry(u16)

test "whatever follows a cut, the stream ends at its last whole block" (
  sizes: List<RecordSize>,
  block_size: SmallBlockSize,
  place: u16,
  sequel: Sequel,
) {
  sample = small_sample(sizes, block_size)
  written = without_index(sample.stream)
  cut = written[..57 + Int(place) % (written.size - 56)]
  stream = concat([
    cut,
    match sequel {
      :bytes(bytes) => bytes
      :zeros(count) => List.filled(count, u8(0))
      :new_index => match rebuild(cut) {
        :complete(index) | :cut_short(index) => index
      }
      :retry(from) => {
        blocks = blocks_of(written).filter(block => block.position <= cut.size)
        copy written[blocks[Int(from) % blocks.size].position..]
      }
    },
  ])

  whole =
    blocks_of(written).filter(block => stream.contains(written[block.position..block.end_position]))
  expect (rebuild(stream) is :complete(_)) == (whole.size == blocks_of(written).size)
  var reader = recover(stream)
  expect reader.read(0, reader.size()) == sample.original[..whole.last()?.end else 0]
  expect reader.record_count() == whole.sum(block => block.record_count)
}

type Harm = flip | erase | drop_byte | drop_rest | drop_block | insert

test "damage to one block, with the index lost too" (
  sizes: List<RecordSize>,
  block_size: SmallBlockSize,
  harm: Harm,
  which: u16,
  place: u16,
) {
  sample = small_sample(sizes + [1], block_size)
  blocks = blocks_of(sample.stream)
  block = blocks[Int(which) % (blocks.size - 1)]
  at = block.position + Int(place) % (block.end_position - block.position)
  var stream = without_index(sample.stream)
  match harm {
    :flip => stream[at] ^= 4
    :erase => stream[block.position..block.end_position].fill(0)
    :drop_byte => stream.remove_range(at, at + 1)
    :drop_rest => stream.remove_range(at, block.end_position)
    :drop_block => stream.remove_range(block.position, block.end_position)
    // Bytes in front of a block's marker would leave the block whole.
    :insert => stream.replace_range(max(at, block.position + 1), max(at, block.position + 1), "~~~")
  }

  expect_only_lost(sample, stream, [block])
}

test "a copy of one block over another loses only that one" {
  sample = text_sample(List.filled(6, Size(10)), 10)
  blocks = blocks_of(sample.stream)
  (from, to) = (blocks[each(0..7)], blocks[each(0..6)])
  if from == to { return }
  var stream = without_index(sample.stream)
  stream.replace_range(
    to.position,
    to.end_position,
    sample.stream[from.position..from.end_position],
  )
  expect_only_lost(sample, stream, [to])
}

test "a copy of the last two blocks over an early one loses only that one" {
  sample = text_sample(List.filled(6, Size(10)), 10)
  blocks = blocks_of(sample.stream)
  var stream = without_index(sample.stream)
  stream.replace_range(
    blocks[1].position,
    blocks[1].end_position,
    copy stream[blocks[5].position..],
  )
  expect_only_lost(sample, stream, [blocks[1]])
}

test "two pieces that have changed places lose only their own blocks" {
  sample = text_sample(List.filled(12, Size(10)), 10)
  blocks = blocks_of(sample.stream)
  pieces = [(0, 1), (8, 10), (3, 8), (1, 3), (10, 13)].map(
    ((from, to)) => copy sample.stream[blocks[from].position..blocks[to - 1].end_position]
  )
  expect_only_lost(sample, pieces.join([]), [blocks[1], blocks[2], blocks[8], blocks[9]])
}

test "any piece of a stream that's copied over any other spares the rest" (
  sizes: List<RecordSize>,
  block_size: SmallBlockSize,
  seed: u16,
) {
  sample = small_sample(sizes + [120, 120, 120, 120], block_size)
  var stream = without_index(sample.stream), rng = random.new(seed)
  length = rng.below(stream.size / 3)
  stream.copy_items(
    rng.below(stream.size - length + 1),
    rng.below(stream.size - length + 1),
    length,
  )
  expect_untouched_kept(sample, stream)
}

type BlockNumber = Int where 0 <= it <= 20

// The most of these numbers that can be picked in rising order, found the slow way.
fn most_in_order(numbers: [BlockNumber]) -> Int {
  var ending_at = List<Int>()
  for at, number in numbers {
    var best = 0
    for earlier in 0..at {
      if numbers[earlier] < number { best = max(best, ending_at[earlier]) }
    }

    ending_at.push(best + 1)
  }

  ending_at.max() else 0
}

test "however blocks are moved, repeated or dropped, as many are kept as an index can list" (
  numbers: List<BlockNumber>,
) {
  if numbers.is_empty() { return }
  sample = text_sample(List.filled(20, Size(10)), 10)
  blocks = blocks_of(sample.stream)
  stream = numbers.flat_map(n => copy sample.stream[blocks[n].position..blocks[n].end_position])

  // Number 20 is the empty block that marks the end.
  var reader = recover(stream), kept = if rebuild(stream) is :complete(_) { 1 } else { 0 }
  for number in 0..20 {
    record = reader.record(number) catch _ { continue }
    expect record == sample.record(number)
    kept += 1
  }

  expect kept == most_in_order(numbers)
}

test "the search finds a header on either side of its window's edge" {
  sample = text_sample([10, 10, 10], 10)
  block = blocks_of(sample.stream)[1]
  for size in (16 << 10) - 130..(16 << 10) - 60 {
    var stream = without_index(sample.stream)
    stream.replace_range(block.position, block.end_position, List.filled(size, u8(0)))
    expect_only_lost(sample, stream, [block])
  }
}

// Rewrites a block's header, as if this many more bytes and records had come before it.
fn move_later(edit header: [u8], bytes: Size, records: Size) {
  for (at, amount) in [(14, bytes), (22, records), (30, bytes)] {
    header.store_le64(at, header.load_le64(at) + u64(amount))
  }

  header.store_le32(6, crc.crc32c(0, header[10..57]))
}

test "what follows a gap of over 4 GiB keeps its numbers" {
  (lost_bytes, lost_records) = (Size(5 << 30), each(Size(7), 5 << 30))
  sample = text_sample(List.filled(6, Size(10)), 10)
  var stream = without_index(sample.stream)
  for block in blocks_of(sample.stream)[3..] {
    move_later(edit stream[block.position..], lost_bytes, lost_records)
  }

  var reader = recover(stream)
  for number in [0, 3, 1, 4, 2, 5, 3] {
    (bytes, records) = if number < 3 { (0, 0) } else { (lost_bytes, lost_records) }
    expect reader.read(bytes + 10 * number, 10) == sample.record(number)
    expect reader.read(30 + (1 << 32), 1) fails :damaged_block(
      seekable.Range { start: 30, end: 30 + lost_bytes },
      seekable.Range { start: 3, end: 3 + lost_records },
    )
    expect reader.record(records + number) == sample.record(number)
  }

  expect reader.record(lost_records + 4) == sample.record(4)
}

test "there's nothing to rebuild from other data" {
  expect rebuild(each("", "plain text ".repeat(20))) fails :no_blocks
}

test "however much is damaged, a read is right or fails" (
  sizes: List<RecordSize>,
  block_size: SmallBlockSize,
  edits: List<Edit>,
) {
  sample = small_sample(sizes, block_size)
  var stream = copy sample.stream
  apply_edits(edit stream, edits)
  var reader = open(stream) catch _ {
    recover(stream) catch _ { return }
  }

  for number in 0..reader.record_count() {
    record = reader.record(number) catch _ { continue }
    expect record == sample.record(number)
  }

  for offset in 0..reader.size() by 7 {
    bytes = reader.read(offset, 1) catch _ { continue }
    expect bytes == [sample.original[offset]]
  }
}

// A file whose second block is replaced once its header has been read, as carrying on may do.
data Replaced { before: List<u8>, after: List<u8>, position: Size }

Replaced is Source {
  fn stream_size(self) -> Size { @before.size }

  fn fetch(self, position: Size, size: Size) -> List<u8>? {
    is_whole_block = position == @position and size > 57
    file = if is_whole_block { @after[..] } else { @before[..] }
    copy try file.slice(position, position + size)
  }
}

// A stream in which "a" was made safe, and then these records were.
fn safe_after_a(records: [Str]) -> List<u8> {
  var writer = Writer.new(stream_id: 1), stream = List<u8>()
  writer.write_record("a", edit stream)
  writer.make_safe(edit stream)
  for record in records { writer.write_record(record, edit stream) }
  writer.make_safe(edit stream)
  stream
}

test "a header isn't kept on the strength of another block that took its place" {
  (before, after) = (safe_after_a(["b", "c"]), safe_after_a(["xyz"]))
  expect before.size == 120 and after.size == 120 and safe_after_a([]).size == 59

  :cut_short(index) =
    rebuild_index(Replaced { before, after, position: 59 }) else panic("there's no end")
  var reader = Reader.open_with_index(InMemory { bytes: after }, index)
  expect reader.record_count() == 1 and reader.record(0) == "a"
}
