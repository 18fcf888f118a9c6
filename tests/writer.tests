import crc
import seekable { BlockSize, Writer }
import ./helpers/calls { open }
import ./helpers/checks { expect_none_split }
import ./helpers/samples {
  RecordSize, SmallBlockSize, blocks_of, sample_of, small_sample, text_sample,
}

fn block_sizes(record_sizes: [Size], block_size: Int) -> List<Int> {
  blocks_of(text_sample(record_sizes, block_size).stream).map(block => block.end - block.start)
}

test block_sizes {
  [], 10            => [0]
  [4, 6], 10        => [10, 0]
  [4, 7], 10        => [4, 7, 0]
  [1, 10, 1], 10    => [1, 10, 1, 0]
  [3, 25, 5, 1], 10 => [3, 10, 10, 10, 1, 0]
  [20, 0], 10       => [10, 10, 0]
  [0, 0, 11], 10    => [10, 1, 0]
}

test "a record that fits in a block is never split" (
  sizes: List<RecordSize>,
  block_size: SmallBlockSize,
) {
  sample = small_sample(sizes, block_size)
  blocks = blocks_of(sample.stream)
  expect blocks.all(block => block.end - block.start <= block_size)
  expect blocks.last()?.end == sample.original.size
  expect_none_split(sample.stream, sample.bounds[1..], block_size)
}

test "a block ends only when the next record won't fit" (
  sizes: List<RecordSize>,
  block_size: SmallBlockSize,
) {
  sample = small_sample(sizes, block_size)
  for block in blocks_of(sample.stream) {
    next_end = sample.bounds.first_where(bound => bound > block.end) else continue
    expect next_end - block.start > block_size
  }
}

test "how the input is divided among calls makes no difference" (
  sizes: List<RecordSize>,
  block_size: SmallBlockSize,
  step: SmallBlockSize,
) {
  sample = small_sample(sizes, block_size)
  var writer = Writer.new(block_size), out = List<u8>(), saved = List<u8>()
  for number in 0..sample.record_count() {
    for chunk in sample.record(number).chunks(step) {
      writer.write(chunk, edit out)
      saved.append(out.take())
    }

    writer.end_record(edit out)
  }

  writer.finish(edit out)
  expect saved + out == sample.stream
}

test "bytes after the last boundary become a record" {
  sample = text_sample([5, each(1, 10, 20, 25)], 10)
  var writer = Writer.new(10), stream = List<u8>()
  writer.write_record(sample.record(0), edit stream)
  writer.write(sample.record(1), edit stream)
  writer.finish(edit stream)
  expect stream == sample.stream
}

test "a block ends at 4096 records" {
  blocks = blocks_of(text_sample(List.filled(8193, Size(each(0, 1))), 65_536).stream)
  expect blocks.map(block => block.record_count) == [4096, 4096, 1, 0]
}

test "the caller's id is in every block, and the reader tells it" (
  sizes: List<RecordSize>,
  block_size: SmallBlockSize,
  stream_id: u32,
) {
  original = small_sample(sizes, block_size).original
  stream = sample_of(original, sizes.map(size => Size(size)), block_size, stream_id).stream
  expect blocks_of(stream).all(block => stream.load_le32(block.position + 10) == stream_id)
  var reader = open(stream)
  expect reader.stream_id() == stream_id and reader.read(0, reader.size()) == original
}

test "with no id given, it's the checksum of the first block's data" (
  sizes: List<RecordSize>,
  block_size: SmallBlockSize,
) {
  sample = small_sample(sizes, block_size)
  checksum = crc.crc32c(0, sample.original[..blocks_of(sample.stream)[0].end])
  expect open(sample.stream).stream_id() == checksum
  expect sample_of(sample.original, sizes.map(size => Size(size)), block_size, checksum) == sample
}

test "text is compressed" {
  sample = text_sample(List.filled(2000, Size(100)), 65_536)
  expect sample.stream.size < sample.original.size / 4
}

test "a flush brings out every full block, and doesn't change the stream" (
  sizes: List<RecordSize>,
  block_size: SmallBlockSize,
) {
  sample = small_sample(sizes, block_size)
  blocks = blocks_of(sample.stream)
  var writer = Writer.new(block_size), out = List<u8>()
  for number in 0..sample.record_count() {
    writer.write_record(sample.record(number), edit out)
    writer.flush(edit out)
    full = blocks.filter(block => block.end < sample.bounds[number + 1])
    expect out.size == (full.last()?.end_position else 0)
  }

  writer.finish(edit out)
  expect out == sample.stream
}

test "no more than a batch of blocks waits to be written" {
  (block_size, batch_size) = each((10, 256), (32 << 10, 16), (1 << 20, 1))
  var writer = Writer.new(block_size), out = List<u8>()
  writer.write(List.filled(block_size * batch_size + 1, u8(0)), edit out)
  expect out.find_all_bytes([0xf5, 'S', 'e', 'K', 0xc1, 1]).size == batch_size
}

// A batch of 64 KiB or more takes the path for several cores. A flush after every block's worth of
// input keeps a writer off it.
fn expect_same_in_batches(sizes: [Size], block_size: BlockSize) {
  sample = text_sample(sizes, block_size)
  var reader = open(sample.stream)
  var writer = Writer.new(block_size), flushed = List<u8>()
  for number in 0..sizes.size {
    expect reader.record(number) == sample.record(number)
    for chunk in sample.record(number).chunks(block_size) {
      writer.write(chunk, edit flushed)
      writer.flush(edit flushed)
    }

    writer.end_record(edit flushed)
  }

  writer.finish(edit flushed)
  expect flushed == sample.stream
}

test "a record that spans blocks, or batches, is whole when several cores pack it" {
  expect_same_in_batches([80, each(100_001, 600_000), 0, 80], seekable.default_block_size)
}

type LargeRecordSize = Int where 0 <= it <= 20_000
type LargeRecordSizes = List<LargeRecordSize> where it.size <= 12

test "blocks that are packed together are those that would be packed alone" (
  sizes: LargeRecordSizes,
) {
  expect_same_in_batches(sizes.map(size => Size(size)) + [70_000, 5], each(500, 4096))
}
