// Carrying on a stream that's damaged, or that shares its file.

import seekable { InMemory, Reader, Writer }
import ./carry_on { append, carry_on, open }
import ./rebuild { rebuild, recover }
import ./samples { RecordSize, SmallBlockSize, blocks_of, small_sample, text_sample }

const new_records: List<List<u8>> = ["first new", "", "a new record of several blocks"]

// Whatever a rebuild could read before is still there, and so are the new records. That holds if it
// crashes once they're safe, and if it finishes, with the index or without it.
pub fn expect_carried_on(file: [u8], named: u32? = none) {
  var before = recover(file, named), now = copy file
  var (writer, so_far) = carry_on(edit now, 10, named)
  expect so_far.is_cut_short == (rebuild(file, named) is :cut_short(_))
  expect so_far.size == before.size()
  expect so_far.record_count == before.record_count()
    or (so_far.is_cut_short and so_far.record_count == before.record_count() + 1)

  for record in new_records { writer.write_record(record, edit now) }
  writer.make_safe(edit now)
  expect_extended(edit before, recover(now, named), so_far.record_count)
  writer.finish(edit now)
  expect_extended(edit before, open(now), so_far.record_count)
  expect_extended(edit before, recover(now, named), so_far.record_count)
}

fn expect_extended(edit before: Reader<InMemory>, take opened: Reader<InMemory>, first_new: Size) {
  var after = opened
  expect after.stream_id() == before.stream_id()
  for number in 0..first_new {
    record = before.record(number) catch _ {
      expect after.record(number) fails :damaged_block(_, _)
      continue
    }

    expect after.record(number) == record
  }

  for offset in 0..before.size() by 7 {
    bytes = before.read(offset, 1) catch _ { continue }
    expect after.read(offset, 1) == bytes
  }

  expect after.record_count() == first_new + new_records.size
  expect after.read(before.size(), after.size() - before.size()) == new_records.join([])
  for number, record in new_records { expect after.record(first_new + number) == record }
}

// These blocks of a stream that has six, and then the empty one at its end as number 6.
fn rearranged(numbers: [Int]) -> List<u8> {
  stream = text_sample(List.filled(6, Size(10)), 10).stream
  blocks = blocks_of(stream)
  numbers.flat_map(n => copy stream[blocks[n].position..blocks[n].end_position])
}

test "a stray copy of the stream's end doesn't lose the records that are added later" {
  expect_carried_on(rearranged([0, 6, 2, 3, 4, 5, 6]))
  expect_carried_on(rearranged([0, 1, 2, 3, 6, 5, 6]))
  expect_carried_on(rearranged([0, 6, 4, 5]))
  expect_carried_on(rearranged([0, 2, 3, 4, 5, 6, 0, 1, 2, 3, 4, 5, 6]))
}

test "an end from before the stream was carried on, over a later block, loses only that block" {
  var file = rearranged([0, 2, 3, 4, 5, 6])
  append(edit file, List.filled(4, List.filled(10, u8('x'))), 10)
  lost = blocks_of(file)[6]
  file.replace_range(lost.position, lost.end_position, rearranged([6]))
  var reader = recover(file)
  expect reader.record(7) fails :damaged_block(_, _)
  for number in [6, 8, 9] { expect reader.record(number) == "xxxxxxxxxx" }
}

type BlockNumber = Int where 0 <= it <= 6

test "however blocks are moved, repeated or dropped, carrying on loses nothing" (
  numbers: List<BlockNumber>,
) {
  if not numbers.is_empty() { expect_carried_on(rearranged(numbers.map(n => Int(n)))) }
}

test "however much is damaged, carrying on loses nothing more" (
  sizes: List<RecordSize>,
  block_size: SmallBlockSize,
  edits: List<(u16, u8, List<u8>)>,
  cut: u8,
) {
  var file = small_sample(sizes, block_size).stream
  for (place, removed, inserted) in edits {
    at = Int(place) % (file.size + 1)
    file.replace_range(at, min(at + removed, file.size), inserted)
  }

  file.truncate(max(file.size - cut, 0))
  if file.is_empty() { return }
  _ = rebuild(file) catch :no_blocks {
    expect Writer.carry_on(InMemory { bytes: file }) fails :no_blocks
    return
  }

  expect_carried_on(file)
}
