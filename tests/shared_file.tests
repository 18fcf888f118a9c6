// Rebuilding and carrying on a file that has the blocks of several streams.

import crc
import random
import seekable { FoundStream, InMemory, Writer }
import ./helpers/calls { open, rebuild, recover }
import ./helpers/checks { expect_carried_on, expect_only_lost, expect_untouched_kept }
import ./helpers/samples {
  RecordSize, Sample, SmallBlockSize, StoredBlock, blocks_of, id_of, sample_of, small_sample,
  text_sample, without_index,
}

fn padded(text: Str) -> List<u8> { text.pad_end(100).into_bytes() }

// Ten records, each in a block of its own: `first`, and then "NAME 1" to "NAME 9".
fn log_of(first: Str, name: Str, stream_id: u32) -> Sample {
  records = List.filled_by(10, n => if n == 0 { padded(first) } else { padded("{name} {n}") })
  sample_of(records.join([]), List.filled(10, Size(100)), 100, stream_id)
}

fn stream_a() -> Sample { log_of("a 0", "a", 1) }
fn stream_b() -> Sample { log_of("b 0", "b", 2) }

fn first_blocks(sample: Sample, count: Size) -> [u8] {
  sample.stream[..blocks_of(sample.stream)[count].position]
}

fn overwritten(file: [u8], at: Size, piece: [u8]) -> List<u8> {
  concat([file[..at], piece, file[min(at + piece.size, file.size)..]])
}

fn new_log_over_old() -> List<u8> {
  overwritten(
    without_index(log_of("header", "old", 1).stream),
    0,
    first_blocks(log_of("header", "new", 2), 4),
  )
}

fn b_over_the_start_of_a() -> List<u8> {
  overwritten(without_index(stream_a().stream), 0, first_blocks(stream_b(), 2))
}

fn a_and_then_b() -> List<u8> { stream_a().stream + stream_b().stream }

// The streams that a rebuild with no id lists, or none of them if it doesn't refuse.
fn refusal(file: [u8]) -> List<FoundStream> {
  _ = rebuild(file) catch :several_streams(streams) { return streams }
  []
}

fn listed(id: u32, position: Size, header_count: Size) -> FoundStream {
  FoundStream { id, position, header_count }
}

test "a rebuild doesn't choose between a new log and the old one under it" {
  written = first_blocks(log_of("header", "new", 2), 4).size
  expect refusal(new_log_over_old()) == [listed(2, 0, 4), listed(1, written, 7)]
}

test "a rebuild doesn't take another stream's first blocks for the stream" {
  expect refusal(b_over_the_start_of_a())
    == [listed(2, 0, 2), listed(1, first_blocks(stream_a(), 2).size, 9)]
}

test "a rebuild doesn't drop the second of two joined streams" {
  expect refusal(a_and_then_b()) == [listed(1, 0, 11), listed(2, stream_a().stream.size, 11)]
}

test "one header long after the end is found and counted once, wherever a search's window ends" {
  (a, empty) = (stream_a().stream, without_index(sample_of("", [], 100, 2).stream))
  for position in (16 << 10) - 60..(16 << 10) + a.size {
    file = concat([a, a, List.filled(position - 2 * a.size, u8(0)), empty])
    expect refusal(file) == [listed(1, 0, 22), listed(2, position, 1)]
  }
}

test "one stream twice over isn't several" {
  var reader = recover(stream_a().stream + stream_a().stream)
  expect reader.stream_id() == 1 and reader.read(0, reader.size()) == stream_a().original
}

test "a new log that's named gets none of the old one's records" {
  expect rebuild(new_log_over_old(), 2) is :cut_short(_)
  var reader = recover(new_log_over_old(), 2)
  expect reader.record_count() == 4 and reader.record(3) == padded("new 3")
  expect reader.record(4) fails :out_of_range
}

test "a stream that's named is found behind another's first blocks" {
  expect rebuild(b_over_the_start_of_a(), 1) is :complete(_)
  var reader = recover(b_over_the_start_of_a(), 1)
  expect reader.record_count() == 10
  for number in 0..2 { expect reader.record(number) fails :damaged_block(_, _) }
  for number in 2..10 { expect reader.record(number) == padded("a {number}") }
}

test "either of two joined streams can be named" {
  (stream_id, name) = each((u32(1), "a"), (2, "b"))
  :complete(index) = rebuild(a_and_then_b(), stream_id) else panic("its end is there")
  var reader = open(a_and_then_b() + index)
  expect reader.stream_id() == stream_id and reader.record_count() == 10 and reader.size() == 1000
  for number in 0..10 { expect reader.record(number) == padded("{name} {number}") }
}

test "an id that no header has gives no blocks" {
  expect rebuild(each(a_and_then_b(), stream_a().stream), each(u32(0), 3)) fails :no_blocks
}

test "the lowest and the highest id are kept, with the index or without it" {
  (sample, stream_id) = each(
    (sample_of("", [], 100, 0), u32(0)),
    (sample_of("x", [1], 100, 4_294_967_295), u32(4_294_967_295)),
  )
  expect open(sample.stream).stream_id() == stream_id
  var reader = recover(without_index(sample.stream), each(none, some(stream_id)))
  expect reader.stream_id() == stream_id and reader.record_count() == sample.record_count()
  expect reader.read(0, reader.size()) == sample.original
}

test "a file that still ends in an older stream's index opens with that stream's id" {
  file = overwritten(stream_a().stream, 0, first_blocks(stream_b(), 2))
  var reader = open(file)
  expect reader.stream_id() == 1 and reader.record(2) == padded("a 2")
  expect reader.record(0) fails :damaged_block(_, _)
}

test "a stream inside a damaged block isn't taken for the outer one" {
  var rng = random.new(1)
  inner = sample_of(rng.bytes(3000), [1000, 1000, 1000], 1000).stream
  sample = sample_of(inner + rng.bytes(3000), [inner.size, 3000], inner.size)
  block = blocks_of(sample.stream)[0]
  var stream = without_index(sample.stream)
  stream[block.position] = 0
  expect_only_lost(sample, stream, [block])
}

test "blocks left over from an earlier stream in the same file are ignored" {
  earlier = sample_of("abcdefghij".repeat(5), [10, 10, 10, 10, 10], 10)
  later = text_sample([10, 10, 10], 10)
  written = blocks_of(later.stream)[1].end_position
  stream = concat([later.stream[..written], earlier.stream[written..]])
  expect rebuild(stream, id_of(later)) is :cut_short(_)
  var reader = recover(stream, id_of(later))
  expect reader.read(0, reader.size()) == later.original[..20]
}

test "a piece of another stream over the first block loses only that block" {
  sample = text_sample(List.filled(6, Size(10)), 10)
  other = sample_of("abcdefghij".repeat(6), List.filled(6, Size(10)), 10)
  (first, piece) = (blocks_of(sample.stream)[0], blocks_of(other.stream)[3])
  var stream = without_index(sample.stream)
  stream.replace_range(0, first.end_position, other.stream[piece.position..piece.end_position])
  expect_only_lost(sample, stream, [first], id_of(sample))
}

// A stream with nothing in common with the samples' text, and more of it.
fn other_stream(sample: Sample, block_size: SmallBlockSize) -> List<u8> {
  var rng = random.new(3)
  size = 2 * sample.original.size + 1000
  sample_of(rng.bytes(size), [size], block_size).stream
}

test "a piece from late in another stream is never read, wherever it lands" (
  sizes: List<RecordSize>,
  block_size: SmallBlockSize,
  seed: u16,
) {
  sample = small_sample(sizes + [120, 120, 120, 120], block_size)
  other = other_stream(sample, block_size)
  var stream = without_index(sample.stream), rng = random.new(seed)
  from = other.size / 2 + rng.below(other.size / 2)
  piece = other[from..].first_items(rng.below(stream.size / 4))
  at = each(0, rng.below(57), rng.below(stream.size - piece.size + 1))
  stream[at..at + piece.size].copy_from(piece)
  expect_untouched_kept(sample, stream, id_of(sample))
}

test "a larger stream after this one is never read, even if the first header is damaged" (
  sizes: List<RecordSize>,
  block_size: SmallBlockSize,
  is_left_over: Bool,
) {
  sample = small_sample(sizes + [120], block_size)
  other = other_stream(sample, block_size)
  var stream = without_index(sample.stream)

  // It was either appended, or in the file before this one was written over its start.
  stream.extend(if is_left_over { other[min(stream.size, other.size)..] } else { other[..] })
  stream[0] = 0
  expect_only_lost(sample, stream, [blocks_of(sample.stream)[0]], id_of(sample))
}

test "a longer stream with the same first block adds nothing past the end" {
  earlier = text_sample(List.filled(30, Size(10)), 10)
  later = sample_of(earlier.original[..10] + "abcdefghij".repeat(3).bytes, [10, 10, 10, 10], 10)
  damaged = blocks_of(later.stream)[1]
  var stream = concat([later.stream, earlier.stream[later.stream.size..]])
  stream[damaged.position] = 0
  expect_only_lost(later, stream, [damaged])
}

test "of two endings with the same id, the first is taken" {
  later = text_sample(List.filled(6, Size(10)), 10)
  earlier =
    sample_of(later.original[..10] + "abcdefghij".repeat(5).bytes, List.filled(6, Size(10)), 10)
  damaged = blocks_of(later.stream)[1]
  var stream = concat([later.stream, earlier.stream[blocks_of(earlier.stream)[4].position..]])
  stream[damaged.position] = 0
  expect_only_lost(later, stream, [damaged])
}

// Blocks of random bytes, which are at the same positions in any stream with the same block size.
fn noise(stream_id: u32, block_size: Size, block_count: Size) -> Sample {
  var rng = random.new(stream_id)
  sizes = List.filled(block_count, block_size)
  sample_of(rng.bytes(block_size * block_count), sizes, block_size, stream_id)
}

test "a block that was only partly written is left out, even if another stream's follows on" {
  (earlier, later) = (noise(1, 100, 10), noise(2, 100, 10))
  expect blocks_of(earlier.stream) == blocks_of(later.stream)
  file =
    overwritten(earlier.stream, 0, later.stream[..blocks_of(later.stream)[4].end_position - 20])
  expect rebuild(file, 2) is :cut_short(_)
  var reader = recover(file, 2)
  expect reader.record_count() == 4 and reader.record(3) == later.record(3)
  expect reader.record(4) fails :out_of_range
}

test "a stream that's named is found inside another's block, which is all that the other loses" {
  (outer, inner) = (noise(1, 2000, 3), noise(2, 10, 3))
  file = overwritten(outer.stream, blocks_of(outer.stream)[1].position + 500, inner.stream)
  var reader = recover(file, 2)
  expect reader.read(0, reader.size()) == inner.original

  reader = recover(file, 1)
  expect reader.record(0) == outer.record(0) and reader.record(2) == outer.record(2)
  expect reader.record(1) fails :damaged_block(_, _)
}

type Extent = whole | start | end | middle
type Landing = after_the_rest | at_the_start | at_a_block | anywhere

// A stream of its own, some of which is written to a file that may have others.
data Write { block_size: Size, extent: Extent, landing: Landing }
  where block_size == 10 or block_size == 100 or block_size == 700

type Writes = List<Write> where 1 <= it.size <= 4

// Returns the file, and the streams, whose ids count from 0.
fn file_after(writes: Writes, seed: u16) -> (List<u8>, List<Sample>) {
  var file = List<u8>(), samples = List<Sample>(), rng = random.new(seed)
  for stream_id, write in writes {
    sample = noise(u32(stream_id), write.block_size, rng.below(8))
    size = sample.stream.size
    from = if write.extent is :whole | :start { 0 } else { rng.below(size) }
    to = if write.extent is :whole | :end { size } else { from + rng.below(size - from + 1) }
    at = match write.landing {
      :after_the_rest => file.size
      :at_the_start => 0
      :at_a_block => rng.choice(headers_in(file).map(header => header.position)) else 0
      :anywhere => rng.below(file.size + 1)
    }

    file = overwritten(file, at, sample.stream[from..to])
    samples.push(sample)
  }

  (file, samples)
}

data Header { position: Size, stream_id: u32 }

// Finds the intact headers by the format's description alone.
fn headers_in(file: [u8]) -> List<Header> {
  file.find_all_bytes([0xf5, 'S', 'e', 'K', 0xc1, 1])
    .filter(
      at => at + 57 <= file.size and file.load_le32(at + 6) == crc.crc32c(0, file[at + 10..at + 57])
    )
    .map(at => Header { position: at, stream_id: file.load_le32(at + 10) })
}

// Whether the file has this block's header, and the next block's just where this one ends.
fn is_followed(block: StoredBlock, sample: Sample, file: [u8]) -> Bool {
  next_header = sample.stream.slice(block.end_position, block.end_position + 57) else return false
  at = file.find_bytes(sample.stream[block.position..block.position + 57]) else return false
  file.find_bytes(next_header) == at + block.end_position - block.position
}

test "a stream that's named keeps each block that no other overwrote, and gets none of theirs" (
  writes: Writes,
  seed: u16,
) {
  (file, samples) = file_after(writes, seed)
  for number, sample in samples {
    stream_id = u32(number)
    if not headers_in(file).any(header => header.stream_id == stream_id) {
      expect rebuild(file, stream_id) fails :no_blocks
      continue
    }

    blocks = blocks_of(sample.stream)
    kept = blocks.filter(block => file.contains(sample.stream[block.position..block.end_position]))
    expect (rebuild(file, stream_id) is :complete(_)) == (kept.last() == blocks.last())
    var reader = recover(file, stream_id)
    expect reader.stream_id() == stream_id

    // A block that's followed by the next one's header was all written, even if it's damaged now.
    last = blocks.last_where(block => kept.has(block) or is_followed(block, sample, file))
    expect reader.size() == (last?.end else 0)
    for record in 0..reader.record_count() {
      if kept.has(blocks[record]) {
        expect reader.record(record) == sample.record(record)
      } else {
        expect reader.record(record) fails :damaged_block(_, _)
      }
    }
  }
}

// Whether a header is inside another's block, and the next header of that block's stream is in its
// place. A rebuild steps over such a block without reading it (README.md).
fn is_hidden(header: Header, file: [u8], samples: [Sample]) -> Bool {
  samples.any(sample => blocks_of(sample.stream).any(block => {
    at = file.find_bytes(sample.stream[block.position..block.position + 57]) else return false
    at < header.position < at + block.end_position - block.position
      and is_followed(block, sample, file)
  }))
}

fn streams_of(headers: [Header]) -> List<FoundStream> {
  var streams = List<FoundStream>()
  for header in headers {
    id = header.stream_id
    if streams.any(stream => stream.id == id) { continue }
    streams.push(listed(id, header.position, headers.count(other => other.stream_id == id)))
  }

  streams
}

test "with no id named, a file is rebuilt only if it has one stream" (writes: Writes, seed: u16) {
  (file, samples) = file_after(writes, seed)
  headers = headers_in(file)
  first = headers.first() else {
    expect rebuild(file) fails :no_blocks
    return
  }

  if headers.any(
    other => other.stream_id != first.stream_id and not is_hidden(other, file, samples)
  ) {
    expect refusal(file) == streams_of(headers)
  } else {
    expect rebuild(file) == rebuild(file, first.stream_id)
  }
}

test "whatever shares its file, a stream is carried on just where a rebuild finds it" (
  writes: Writes,
  seed: u16,
  stream_id: u8?,
) {
  (file, _) = file_after(writes, seed)
  if file.is_empty() { return }
  named = stream_id.map(id => u32(id % 5))
  _ = rebuild(file, named) catch failure {
    _ = Writer.carry_on(InMemory { bytes: file }, stream_id: named) catch again {
      expect again == failure
      return
    }

    panic("a file that can't be rebuilt was carried on")
  }

  expect_carried_on(file, named)
}
