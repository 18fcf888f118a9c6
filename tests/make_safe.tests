// Making records safe.

import seekable { Writer }
import ./helpers/calls { open, rebuild, recover }
import ./helpers/checks { expect_none_split }
import ./helpers/samples {
  RecordSize, SmallBlockSize, blocks_of, numbered_record, safe_after_two_of_six, small_sample,
  write_records,
}

test "making records safe ends their block" {
  expect blocks_of(safe_after_two_of_six()).map(block => block.record_count) == [2, 3, 1, 0]
}

test "safe records can be rebuilt, and making them safe again adds nothing" {
  var writer = Writer.new(100, 1), out = List<u8>()
  writer.make_safe(edit out)
  expect out.is_empty()

  write_records(edit writer, 0, 1, edit out)
  writer.make_safe(edit out)
  expect rebuild(out) is :cut_short(_) and recover(out).record_count() == 2

  size = out.size
  writer.make_safe(edit out)
  expect out.size == size
}

test "a record that's still open isn't split by making the others safe" {
  var writer = Writer.new(100, 1), out = List<u8>()
  writer.write_record(numbered_record(0), edit out)
  writer.write(numbered_record(1)[..10], edit out)
  writer.make_safe(edit out)
  expect recover(out).record_count() == 1 and recover(out).size() == 30

  writer.write_record(numbered_record(1)[10..], edit out)
  writer.finish(edit out)
  expect blocks_of(out).map(block => block.end - block.start) == [30, 30, 0]
  var reader = open(out)
  expect reader.record(1) == numbered_record(1)
}

test "with no record ending in the current block, making records safe is just a flush" {
  var safe = Writer.new(10), safe_out = List<u8>(), flushed = Writer.new(10), out = List<u8>()
  safe.write(numbered_record(0), edit safe_out)
  safe.make_safe(edit safe_out)
  flushed.write(numbered_record(0), edit out)
  flushed.flush(edit out)
  expect safe_out == out and recover(out).size() == 20

  safe.finish(edit safe_out)
  flushed.finish(edit out)
  expect safe_out == out
}

// Each record may come with how many of its bytes are written before the others are made safe.
test "wherever records are made safe, all that have ended come out, and none that fits is split" (
  records: List<(RecordSize, RecordSize?)>,
  block_size: SmallBlockSize,
) {
  sample = small_sample(records.map(record => record.0), block_size)
  var writer = Writer.new(block_size), out = List<u8>()
  for number, (size, safe_at) in records {
    written = min(safe_at else 0, size)
    writer.write(sample.record(number)[..written], edit out)
    if safe_at is not none {
      writer.make_safe(edit out)
      if number > 0 {
        var reader = recover(out)
        expect reader.record_count() == number
        expect reader.record(number - 1) == sample.record(number - 1)
      }
    }

    writer.write_record(sample.record(number)[written..], edit out)
  }

  writer.finish(edit out)
  var reader = open(out)
  for number in 0..records.size { expect reader.record(number) == sample.record(number) }
  expect_none_split(out, sample.bounds[1..], block_size)
}
