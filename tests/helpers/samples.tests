// Streams for the other tests, and a plain walk through a stream's blocks.

import random
import seekable { BlockSize, Writer }

pub type SmallBlockSize = Int where 1 <= it <= 80
pub type RecordSize = Int where 0 <= it <= 120

// What was written, and the stream that it made. `bounds` has 0 and then each record's end.
pub data Sample { original: List<u8>, bounds: List<Size>, stream: List<u8> }

pub fn Sample.record_count(self) -> Size { @bounds.size - 1 }
pub fn Sample.record(self, number: Int) -> [u8] { @original[@bounds[number]..@bounds[number + 1]] }

// Text with enough repeats to compress, and enough noise that a wrong offset shows.
pub fn text_of_size(size: Size, seed: Int = 1) -> List<u8> {
  var rng = random.new(seed), text = List<u8>()
  while text.size < size {
    text.extend("{rng.below(1000)} green bottles, green bottles ")
  }

  text.truncate(size)
  text
}

pub fn sample_of(
  original: [u8],
  record_sizes: [Size],
  block_size: BlockSize,
  stream_id: u32? = none,
) -> Sample {
  var writer = Writer.new(block_size, stream_id), stream = List<u8>()
  var bounds: List<Size> = [0], start = 0
  for size in record_sizes {
    writer.write_record(original[start..start + size], edit stream)
    start += size
    bounds.push(start)
  }

  writer.finish(edit stream)
  Sample { original, bounds, stream }
}

pub fn text_sample(record_sizes: [Size], block_size: BlockSize) -> Sample {
  sample_of(text_of_size(record_sizes.sum()), record_sizes, block_size)
}

pub fn small_sample(record_sizes: [RecordSize], block_size: SmallBlockSize) -> Sample {
  text_sample(record_sizes.map(size => Size(size)), block_size)
}

// "r 0", "r 1" and so on, padded to 30 bytes. So three fit in a block of 100, and a fourth doesn't.
pub fn numbered_record(number: Int) -> List<u8> { "r {number}".pad_end(30).into_bytes() }

// Writes the numbered records from `first` to `last`, including both.
pub fn write_records(edit writer: Writer, first: Int, last: Int, edit out: List<u8>) {
  for number in first..=last { writer.write_record(numbered_record(number), edit out) }
}

pub fn safe_after_two_of_six() -> List<u8> {
  var writer = Writer.new(100, 1), stream = List<u8>()
  write_records(edit writer, 0, 1, edit stream)
  writer.make_safe(edit stream)
  write_records(edit writer, 2, 5, edit stream)
  writer.finish(edit stream)
  stream
}

// A block is stored from `position` to `end_position`, and holds the bytes from `start` to `end`.
pub data StoredBlock {
  position: Size,
  end_position: Size,
  start: Size,
  end: Size,
  record_count: Size,
}

// Lists the blocks, including the empty last one, by the format's description alone.
pub fn blocks_of(stream: [u8]) -> List<StoredBlock> {
  var blocks = List<StoredBlock>(), position = 0, start = 0
  loop {
    end = start + stream.load_le32(position + 38)
    record_count = stream.load_le16(position + 42)
    end_position = position + 57 + stream.load_le32(position + 48)
    blocks.push(StoredBlock { position, end_position, start, end, record_count })
    if end == start and record_count == 0 { return blocks }
    (position, start) = (end_position, end)
  }
}

pub fn without_index(stream: [u8]) -> List<u8> {
  copy stream[..blocks_of(stream).last()?.end_position else 0]
}

pub fn id_of(sample: Sample) -> u32 { sample.stream.load_le32(10) }

// Turns two drawn numbers into the start and the length of some part of `total` bytes or records.
pub fn part_of(total: Size, a: u16, b: u16) -> (Int, Int) {
  start = Int(a) % (total + 1)
  (start, Int(b) % (total - start + 1))
}

// Somewhere in a file, up to `removed` bytes are replaced with others.
pub data Edit { place: u16, removed: u8, inserted: List<u8> }

pub fn apply_edits(edit file: List<u8>, edits: [Edit]) {
  for change in edits {
    at = Int(change.place) % (file.size + 1)
    file.replace_range(at, min(at + change.removed, file.size), change.inserted)
  }
}
