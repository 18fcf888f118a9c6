// What it costs to read a stream that has lost some of its blocks, once it has been repaired.

import seekable { Error, Range, Reader }
import ./helpers/calls { rebuild }
import ./helpers/samples { SmallBlockSize, blocks_of, sample_of, text_sample }
import ./helpers/watched { Online, Store, Watched }

with Store = Online {}

test "however much is lost, a read costs about a block, in any order" (
  block_size: SmallBlockSize,
  zeroed: List<(u8, u8)>,
  stride: u8,
  is_by_offset: Bool,
) {
  // Each record has a block to itself, and the damage can start and end anywhere in those.
  record_count = 101
  sample = text_sample(List.filled(record_count, Size(block_size)), block_size)
  blocks = blocks_of(sample.stream)
  blocks_end = blocks[record_count].position
  var file = copy sample.stream
  for (a, b) in zeroed.first_items(3) {
    file[blocks_end * min(a, b) / 255..blocks_end * max(a, b) / 255].fill(0)
  }

  :complete(index) = rebuild(file) else panic("the end wasn't damaged")
  var reader = Reader.open(Watched { bytes: file + index })
  read_count = 5 * record_count
  for step in 0..read_count {
    number = step * stride % record_count
    block = blocks[number]
    stored = file[block.position..block.end_position]
    is_intact = stored == sample.stream[block.position..block.end_position]
    bytes = (if is_by_offset {
      reader.read(block.start, block_size)
    } else {
      reader.record(number)
    }) catch Error.damaged_block(_, records) {
      expect not is_intact and records.start <= number < records.end
      continue
    }

    expect bytes == sample.record(number)
  }

  // It may take one look at the whole file to learn what's lost.
  largest = blocks.map(block => block.end_position - block.position).max() else 0
  expect Store.fetched.calls.sum(call => Int(call.args.size))
    <= file.size + read_count * 2 * largest
}

test "intact blocks are fetched just once, even between reads of a lost stretch" {
  sample = sample_of(List.filled(1000, u8('x')), List.filled(10, Size(100)), 100)
  blocks = blocks_of(sample.stream)
  var file = copy sample.stream
  file[blocks[3].position + 57..blocks[7].position].fill(0)
  :complete(index) = rebuild(file) else panic("the end wasn't damaged")
  var reader = Reader.open(Watched { bytes: file + index })
  expect reader.record(5) fails Error.damaged_block(_, _)
  expect reader.record(0) == sample.record(0)

  for number in [1, 8, 2, 9] {
    earlier = Store.fetched.calls.size
    expect reader.record(5) fails Error.damaged_block(
      Range { start: 300, end: 700 },
      Range { start: 3, end: 7 },
    )

    expect reader.record(number) == sample.record(number)
    block = blocks[number]
    expect Store.fetched.calls[earlier..].map(call => (call.args.position, Int(call.args.size)))
      == [(blocks[3].position, 57), (block.position, block.end_position - block.position)]
  }
}
