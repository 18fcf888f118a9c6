// Carrying on a stream that's damaged, or that shares its file.

import seekable { InMemory, Writer }
import ./helpers/calls { append, rebuild, recover }
import ./helpers/checks { expect_carried_on }
import ./helpers/samples {
  Edit, RecordSize, SmallBlockSize, apply_edits, blocks_of, small_sample, text_sample,
}

// These blocks of a stream that has six, and then the empty one at its end as number 6.
fn rearranged(numbers: [Int]) -> List<u8> {
  stream = text_sample(List.filled(6, Size(10)), 10).stream
  blocks = blocks_of(stream)
  numbers.flat_map(n => copy stream[blocks[n].position..blocks[n].end_position])
}

test "a stray copy of the stream's end doesn't lose the records that are added later" {
  expect_carried_on(rearranged([0, 6, 2, 3, 4, 5, 6]))
  expect_carried_on(rearranged([0, 1, 2, 3, 6, 5, 6]))
  expect_carried_on(rearranged([0, 6, 4, 5]))
  expect_carried_on(rearranged([0, 2, 3, 4, 5, 6, 0, 1, 2, 3, 4, 5, 6]))
}

test "an end from before the stream was carried on, over a later block, loses only that block" {
  var file = rearranged([0, 2, 3, 4, 5, 6])
  append(edit file, List.filled(4, List.filled(10, u8('x'))), 10)
  lost = blocks_of(file)[6]
  file.replace_range(lost.position, lost.end_position, rearranged([6]))
  var reader = recover(file)
  expect reader.record(7) fails :damaged_block(_, _)
  for number in [6, 8, 9] { expect reader.record(number) == "xxxxxxxxxx" }
}

type BlockNumber = Int where 0 <= it <= 6

test "however blocks are moved, repeated or dropped, carrying on loses nothing" (
  numbers: List<BlockNumber>,
) {
  if not numbers.is_empty() { expect_carried_on(rearranged(numbers.map(n => Int(n)))) }
}

test "however much is damaged, carrying on loses nothing more" (
  sizes: List<RecordSize>,
  block_size: SmallBlockSize,
  edits: List<Edit>,
  cut: u8,
) {
  var file = small_sample(sizes, block_size).stream
  apply_edits(edit file, edits)
  file.truncate(max(file.size - cut, 0))
  if file.is_empty() { return }
  _ = rebuild(file) catch :no_blocks {
    expect Writer.carry_on(InMemory { bytes: file }) fails :no_blocks
    return
  }

  expect_carried_on(file)
}
