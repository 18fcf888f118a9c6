// Carrying on a stream that's in a file.

import seekable { FoundStream, InMemory, SoFar, Writer }
import ./helpers/calls { append, open, recover, repaired }
import ./helpers/samples {
  RecordSize, SmallBlockSize, blocks_of, numbered_record, safe_after_two_of_six, sample_of,
  small_sample, write_records,
}

fn finished(first: Int, last: Int, stream_id: u32 = 1) -> List<u8> {
  var writer = Writer.new(100, stream_id), stream = List<u8>()
  write_records(edit writer, first, last, edit stream)
  writer.finish(edit stream)
  stream
}

fn told(bytes_to_keep: Size, is_cut_short: Bool, size: Size, record_count: Size) -> SoFar {
  SoFar { bytes_to_keep, is_cut_short, size, record_count }
}

test "a finished stream goes on as if it had only been made safe" {
  var file = finished(0, 1)
  expect append(edit file, []) == told(blocks_of(finished(0, 1))[0].end_position, false, 60, 2)
  expect file == finished(0, 1)

  append(edit file, [2, 3, 4, 5].map(number => numbered_record(number)))
  expect file == safe_after_two_of_six()
}

test "carrying on after each of 300 records is making each safe" {
  var file = List<u8>(), writer = Writer.new(100, 1), stream = List<u8>()
  for number in 0..300 {
    append(edit file, [numbered_record(number)], stream_id: 1)
    writer.write_record(numbered_record(number), edit stream)
    writer.make_safe(edit stream)
  }

  writer.finish(edit stream)
  expect file == stream
}

test "carrying on anywhere is making the records safe there" (
  records: List<(RecordSize, Bool)>,
  block_size: SmallBlockSize,
  stream_id: u32,
  loses_index: Bool,
) {
  sample = small_sample(records.map(record => record.0), block_size)
  var one = Writer.new(block_size, stream_id), stream = List<u8>()
  var file = List<u8>(), waiting = List<List<u8>>()
  for number, (_, stops) in records {
    one.write_record(sample.record(number), edit stream)
    waiting.push(sample.record(number))
    if not stops { continue }
    one.make_safe(edit stream)
    append(edit file, waiting.take(), block_size, stream_id)
    if loses_index { file.truncate(stream.size) }
  }

  one.finish(edit stream)
  append(edit file, waiting, block_size, stream_id)
  expect file == stream
}

test "a stream that was cut short goes on from its last whole block, even if it was repaired" {
  blocks = blocks_of(safe_after_two_of_six())
  var file = copy safe_after_two_of_six()[..blocks[1].end_position - 10]
  var repaired_file = repaired(file)
  expect append(edit file, ["new"]) == told(blocks[0].end_position, true, 60, 2)
  var reader = open(file)
  expect reader.size() == 63 and reader.record_count() == 3 and reader.record(2) == "new"

  expect append(edit repaired_file, ["new"]) == told(blocks[0].end_position, true, 60, 2)
  expect repaired_file == file
}

test "a damaged last block keeps its numbers, and the new records get the new block size" {
  var file = finished(0, 9)
  last = blocks_of(file)[3]
  file[last.position..last.end_position].fill(0)
  large = List.filled(500, u8('x'))
  expect append(edit file, [large], 1000) == told(last.end_position, false, 300, 10)
  expect blocks_of(file[last.end_position..]).map(block => block.end - block.start) == [500, 0]

  var reader = each(open(file), recover(file))
  expect reader.record_range(10) == seekable.Range { start: 300, end: 800 }
  expect reader.record(10) == large and reader.record(8) == numbered_record(8)
  expect reader.record(9) fails :damaged_block(_, _)
}

test "the block size is the default again unless it's chosen" {
  var file = finished(0, 1)
  var (writer, so_far) = Writer.carry_on(InMemory { bytes: file })
  file.truncate(so_far.bytes_to_keep)
  writer.write(List.filled(40_000, u8(0)), edit file)
  writer.finish(edit file)
  expect blocks_of(file).map(block => block.end - block.start) == [60, 32_768, 7232, 0]
}

test "of several streams, only the one that's named is carried on" {
  var file = finished(0, 1) + finished(2, 2, 2)
  streams: List<FoundStream> = [
    FoundStream { id: 1, position: 0, header_count: 2 },
    FoundStream { id: 2, position: finished(0, 1).size, header_count: 2 },
  ]
  expect append(edit file, []) fails :several_streams(streams)
  expect append(edit file, [], stream_id: 3) fails :no_blocks

  append(edit file, [numbered_record(3)], stream_id: 2)
  var reader = open(file)
  expect reader.stream_id() == 2 and reader.record_count() == 2
  expect reader.record(0) == numbered_record(2) and reader.record(1) == numbered_record(3)

  reader = recover(file, 1)
  expect reader.record_count() == 2
    and reader.record(0) == numbered_record(0)
    and reader.record(1) == numbered_record(1)
}

test "a stream that follows the one that's carried on is cut off" {
  var file = finished(0, 1) + finished(2, 2, 2)
  append(edit file, [], stream_id: 1)
  expect file == finished(0, 1)
}

test "a stream with no whole block is kept up to its first intact header, and keeps its id" {
  before = each(List<u8>(), finished(0, 1))
  var file = concat([before, finished(2, 2, 2)[..60]])
  named: u32? = if before.is_empty() { none } else { 2 }
  expect append(edit file, ["new"], stream_id: named) == told(before.size, true, 0, 0)
  var reader = open(file)
  expect reader.stream_id() == 2 and reader.record_count() == 1 and reader.record(0) == "new"
}

test "other data isn't carried on" {
  expect Writer.carry_on(
    InMemory { bytes: "hello" },
    stream_id: each(none, some(u32(1))),
  ) fails :no_blocks
}

test "an empty file starts a new stream, with any id that's named" {
  named = each(none, some(u32(7)))
  var file = List<u8>()
  expect append(edit file, [numbered_record(0)], stream_id: named) == told(0, false, 0, 0)
  expect file == sample_of(numbered_record(0), [30], 100, named).stream
}
