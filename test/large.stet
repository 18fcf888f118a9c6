// Runs the built package at sizes that the other tests can't reach: an original of over 4 GiB, the
// largest block, a file of very many streams, and a loss of megabytes. It also packs on several
// cores, which they can't.

import io
import random
import seekable { InMemory, Reader, Source, Writer }

const record_size = 4000
const record_count = 1_100_000

fn check(holds: Bool, what: Str) {
  if not holds { panic("wrong: {what}") }
}

// Mostly zeros, so that the stream fits in memory.
fn record(number: Int) -> List<u8> {
  var bytes = List.filled(record_size, u8(0))
  bytes.store_le64(0, u64(number))
  bytes.store_le64(record_size - 8, ~u64(number))
  bytes
}

fn past_four_gibibytes() {
  var writer = Writer.new(), stream = List<u8>()
  for number in 0..record_count { writer.write_record(record(number), edit stream) }
  writer.finish(edit stream)
  check_reads(Reader.open(InMemory { bytes: stream }))

  stream.truncate(stream.size - 1000)
  :complete(index) = seekable.rebuild_index(InMemory { bytes: stream }) else panic("no end")
  check_reads(Reader.open_with_index(InMemory { bytes: stream }, index))

  var reader = Reader.open(InMemory { bytes: with_new_record(stream) })
  check(reader.record(record_count) == "new", "the record after 4 GiB")
  check(reader.read(record_count * record_size, 3) == "new", "the bytes after 4 GiB")
  check(reader.record(record_count - 1) == record(record_count - 1), "the last old record")
}

// Carries on the stream in a file, adds the record "new", and finishes.
fn with_new_record(take file: List<u8>, stream_id: u32? = none) -> List<u8> {
  var (writer, so_far) = Writer.carry_on(InMemory { bytes: file }, stream_id: stream_id)
  var stream = file
  stream.truncate(so_far.bytes_to_keep)
  writer.write_record("new", edit stream)
  writer.finish(edit stream)
  stream
}

fn check_reads(take opened: Reader<InMemory>) {
  var reader = opened
  check(reader.size() == record_count * record_size, "the size")
  check(reader.record_count() == record_count, "the number of records")
  for number in 0..record_count - 1 by 101 {
    check(reader.record(number) == record(number), "record {number}")
    across = concat([record(number)[record_size - 8..], record(number + 1)[..8]])
    check(reader.read((number + 1) * record_size - 8, 16) == across, "the end of record {number}")
  }

  var number = 1
  reader.records_with(1, record_count - 1, piece => {
    for bytes in piece.chunks(record_size) {
      check(bytes == record(number), "record {number} in a run")
      number += 1
    }
  })

  check(number == record_count, "the length of a run of over 4 GiB")
}

fn largest_blocks(path: Path) {
  block_size = 1 << 24
  var rng = random.new(1)

  // Noise doesn't compress, and what looks like a block's marker has to be escaped.
  var noise = rng.bytes(block_size)
  for at in 0..block_size - 5 by 50_000 { noise[at..at + 5].copy_from([0xf5, 'S', 'e', 'K', 0xc1]) }
  records = [noise, List.filled(block_size, u8(7)), rng.bytes(block_size + 1)]

  var writer = Writer.new(block_size), stream = List<u8>()
  for bytes in records { writer.write_record(bytes, edit stream) }
  writer.finish(edit stream)
  io.save(path, stream, durable: false)

  var reader = Reader.open(io.open(path))
  for number, bytes in records {
    check(reader.record(number) == bytes, "large record {number}")
  }

  var joined = List<u8>()
  reader.records_with(0, records.size, piece => joined.extend(piece))
  check(joined == concat([records[0], records[1], records[2]]), "a run of large records")
}

// Only its checksum can show that the last block before a cut is whole.
fn cut_after_largest_blocks() {
  block_size = 1 << 24
  var rng = random.new(3), writer = Writer.new(block_size), stream = List<u8>()
  records = List.filled_by(4, _ => rng.bytes(block_size))
  for bytes in records { writer.write_record(bytes, edit stream) }
  writer.flush(edit stream)
  fourth_block = stream.size
  writer.finish(edit stream)
  stream.truncate(fourth_block + 10)

  :cut_short(index) = seekable.rebuild_index(InMemory { bytes: stream }) else panic("an end")
  var reader = Reader.open_with_index(InMemory { bytes: stream }, index)
  check(reader.record_count() == 3, "the number of large records before a cut")
  for number, bytes in records[..3] {
    check(reader.record(number) == bytes, "large record {number} before a cut")
  }
}

// Only a block's record table can show that the stream stops inside a record.
fn crash_inside_largest_blocks() {
  block_size = 1 << 24
  var rng = random.new(4), writer = Writer.new(block_size), stream = List<u8>()
  bytes = rng.bytes(block_size + 1)
  writer.end_record(edit stream)
  writer.write(bytes, edit stream)
  writer.make_safe(edit stream)

  var reader = Reader.open(InMemory { bytes: with_new_record(stream) })
  check(reader.record_count() == 3 and reader.record(2) == "new", "the record after a crash")
  check(reader.read(0, block_size) == bytes[..block_size], "a large interrupted record's bytes")
  _ = reader.record(1) catch :damaged_block(_, _) { return }
  panic("a large interrupted record was read as whole")
}

// Listing the streams, or finding the last, has to take time in proportion to the file's size.
fn many_streams() {
  stream_count = 300_000
  var file = List<u8>(), expected = List<seekable.FoundStream>()
  for number in reverse 0..stream_count {
    expected.push(seekable.FoundStream { id: u32(number), position: file.size, header_count: 2 })
    var writer = Writer.new(stream_id: u32(number))
    writer.write_record("stream {number}", edit file)
    writer.finish(edit file)
  }

  source = InMemory { bytes: file }
  var listed = List<seekable.FoundStream>()
  _ = seekable.rebuild_index(source) catch :several_streams(streams) { listed = streams }
  check(listed == expected, "the list of streams")

  :complete(index) = seekable.rebuild_index(source, 0) else panic("no end")
  var reader = Reader.open_with_index(source, index)
  check(reader.record_count() == 1 and reader.record(0) == "stream 0", "the last stream")

  reader = Reader.open(InMemory { bytes: with_new_record(source.bytes, 0) })
  check(reader.record(0) == "stream 0" and reader.record(1) == "new", "the last stream, carried on")
}

// A stream whose blocks are of the default size, so that no read has a reason to fetch more.
data SmallFetches { bytes: List<u8> }

SmallFetches is Source {
  fn stream_size(self) -> Size { @bytes.size }

  fn fetch(self, position: Size, size: Size) -> List<u8>? {
    check(size <= 2 * seekable.default_block_size, "a fetch of {size} bytes")
    copy try @bytes.slice(position, position + size)
  }
}

// Tries these records of `seq 1000000`, and returns how many are lost.
fn count_lost(take stream: List<u8>, numbers: [Int]) -> Int {
  var reader = Reader.open(SmallFetches { bytes: stream })
  var lost = 0
  for number in numbers {
    line = reader.record(number) catch :damaged_block(_, _) {
      lost += 1
      continue
    }

    check(line == "{number + 1}\n".bytes, "line {number} of a damaged stream")
  }

  lost
}

// The same, once these mebibytes of its stream have been zeroed, both before and after a repair.
fn lost_around_repair(zeroed: [Int], numbers: [Int]) -> Int {
  var writer = Writer.new(), stream = List<u8>()
  for number in 1..=1_000_000 { writer.write_record("{number}\n", edit stream) }
  writer.finish(edit stream)
  for start in zeroed { stream[start << 20..(start + 1) << 20].fill(0) }
  lost = count_lost(stream, numbers)

  :complete(index) = seekable.rebuild_index(InMemory { bytes: stream }) else panic("no end")
  check(count_lost(stream + index, numbers) == lost, "the records that are lost after a repair")
  lost
}

fn megabytes_lost() {
  var rng = random.new(5)
  in_order = List.filled_by(1_000_000, number => Int(number))
  at_random = List.filled_by(100_000, _ => rng.below(1_000_000))
  check(lost_around_repair([1, 2], in_order) == 516_096, "the records in one lost stretch")
  check(lost_around_repair([0, 2], at_random) > 40_000, "the records in two lost stretches")
}

// Only a built program has several cores. Flushing often keeps the writer to one.
fn same_on_any_cores() {
  var rng = random.new(2)
  var batched = Writer.new(), batched_stream = List<u8>()
  var flushed = Writer.new(), flushed_stream = List<u8>()
  lines = List.filled_by(200_000, number => {
    // A few lines span several blocks.
    repeats = rng.below(if number % 1000 == 0 { 5000 } else { 6 })
    "request {number} from {rng.below(5000)} took {rng.below(900)} ms. ".repeat(repeats)
  })

  for line in lines {
    batched.write_record(line, edit batched_stream)
    for chunk in line.bytes.chunks(10_000) {
      flushed.write(chunk, edit flushed_stream)
      flushed.flush(edit flushed_stream)
    }

    flushed.end_record(edit flushed_stream)
  }

  batched.finish(edit batched_stream)
  flushed.finish(edit flushed_stream)
  check(batched_stream == flushed_stream, "the stream from several cores")

  var reader = Reader.open(InMemory { bytes: batched_stream })
  for number, line in lines { check(reader.record(number) == line.bytes, "line {number}") }
}

fn main() {
  same_on_any_cores()
  past_four_gibibytes()
  cut_after_largest_blocks()
  crash_inside_largest_blocks()
  many_streams()
  megabytes_lost()
  io.with_temp_folder(folder => largest_blocks("{folder}/stream"))
}
