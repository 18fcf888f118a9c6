// Checks that tests in several files make.

import seekable { InMemory, Reader }
import ./calls { carry_on, open, rebuild, recover }
import ./samples { Sample, StoredBlock, blocks_of }

// Each record is in as few blocks as it could be, so none that fits in one is split. `ends` has
// where each ends, counting from the first of these blocks.
pub fn expect_none_split(stream: [u8], ends: [Size], block_size: Size) {
  blocks = blocks_of(stream)
  var start = 0
  for end in ends {
    pieces = blocks.count(block => max(start, block.start) < min(end, block.end))
    expect pieces == (end - start).ceil_div(block_size)
    start = end
  }
}

// Every block but the lost ones reads as it was written, and so does every record outside them.
pub fn expect_only_lost(sample: Sample, stream: [u8], lost: [StoredBlock], named: u32? = none) {
  expect rebuild(stream, named) is :complete(_)
  var reader = recover(stream, named), first_record = 0
  expect reader.size() == sample.original.size and reader.record_count() == sample.record_count()
  for block in blocks_of(sample.stream) {
    if not lost.has(block) {
      expect reader.read(block.start, block.end - block.start)
        == sample.original[block.start..block.end]
    } else if block.start < block.end {
      expect reader.read(block.start, 1) fails :damaged_block(_, _)
    }

    for number in first_record..first_record + block.record_count {
      (start, end) = (sample.bounds[number], sample.bounds[number + 1])
      if lost.has(block) or lost.any(other => max(start, other.start) < min(end, other.end)) {
        expect reader.record(number) fails :damaged_block(_, _)
      } else {
        expect reader.record(number) == sample.record(number)
      }
    }

    first_record += block.record_count
  }
}

// Every block that's still where it was written can be read, and no read of the others is wrong.
pub fn expect_untouched_kept(sample: Sample, stream: [u8], named: u32? = none) {
  var reader = recover(stream, named)
  for block in blocks_of(sample.stream).filter(block => block.start < block.end) {
    (from, to) = (block.position, block.end_position)
    bytes = reader.read(block.start, block.end - block.start) catch _ {
      expect stream[from..to] != sample.stream[from..to]
      continue
    }

    expect bytes == sample.original[block.start..block.end]
  }
}

const new_records: List<List<u8>> = ["first new", "", "a new record of several blocks"]

// Whatever a rebuild could read before is still there, and so are the new records. That holds if it
// crashes once they're safe, and if it finishes, with the index or without it.
pub fn expect_carried_on(file: [u8], named: u32? = none) {
  var before = recover(file, named), now = copy file
  var (writer, so_far) = carry_on(edit now, 10, named)
  expect so_far.is_cut_short == (rebuild(file, named) is :cut_short(_))
  expect so_far.size == before.size()
  expect so_far.record_count == before.record_count()
    or (so_far.is_cut_short and so_far.record_count == before.record_count() + 1)

  for record in new_records { writer.write_record(record, edit now) }
  writer.make_safe(edit now)
  expect_extended(edit before, recover(now, named), so_far.record_count)
  writer.finish(edit now)
  expect_extended(edit before, open(now), so_far.record_count)
  expect_extended(edit before, recover(now, named), so_far.record_count)
}

fn expect_extended(edit before: Reader<InMemory>, take opened: Reader<InMemory>, first_new: Size) {
  var after = opened
  expect after.stream_id() == before.stream_id()
  for number in 0..first_new {
    record = before.record(number) catch _ {
      expect after.record(number) fails :damaged_block(_, _)
      continue
    }

    expect after.record(number) == record
  }

  for offset in 0..before.size() by 7 {
    bytes = before.read(offset, 1) catch _ { continue }
    expect after.read(offset, 1) == bytes
  }

  expect after.record_count() == first_new + new_records.size
  expect after.read(before.size(), after.size() - before.size()) == new_records.join([])
  for number, record in new_records { expect after.record(first_new + number) == record }
}
