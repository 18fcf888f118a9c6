// Cuts the input into blocks, at record boundaries where it can.

part of seekable

// How many bytes of the original a block may hold, up to 16 MiB. Larger blocks compress a little
// better, and smaller ones make small reads quicker.
pub type BlockSize = Int where 1 <= it <= block.max_size

pub const default_block_size = 32 << 10

// Writes one stream. Each method appends the bytes that are ready to `out`, which the caller can
// save and clear between any two calls. Blocks are packed about 512 KiB at a time, on several
// cores.
pub unique type Writer {
  block_size: BlockSize,

  // The input that isn't in a block yet, and the positions in it at which records end.
  pending: List<u8> = [],
  ends: List<block.Length> = [],

  // Where the next block belongs.
  place: block.Place = block.Place { offset: 0, first_record: 0, record_start: 0 },
  stream_id: u32? = none,
  batch: batch.Batch = batch.Batch.new(),
  builder: index.Builder = index.Builder.new(),
}
  claim @place.record_start <= @place.offset, @ends.is_sorted()
  claim (@ends.last() else 0) <= @pending.size <= @block_size, @ends.size <= block.max_records

// How many bytes the writer has been given, and the offset at which the current record starts.
spec fn Writer.total(self) -> Int { @place.offset + @pending.size }

spec fn Writer.current_start(self) -> Int {
  if @ends.last() is some(end) { @place.offset + end } else { @place.record_start }
}

pub fn Writer.new(block_size: BlockSize = default_block_size) -> Writer { Writer { block_size } }

// Adds bytes to the current record. How a record is divided among calls makes no difference.
pub fn Writer.write(edit self, bytes: [u8], edit out: List<u8>) {
  spec start = old @current_start()
  spec total = old @total() + bytes.size

  claim @current_start() == start and @total() == total

  // A block ends where the current record starts, or inside it if it's too large for any block.
  claim before batch.Batch.add(_, place, size, _, _) {
    place.offset + size == start
      or (place.offset + size > start and total - start > old @block_size)
  }

  claim before batch.Batch.add(_, _, size, _, _) { 0 < size <= old @block_size }

  var rest = bytes
  while @pending.size + rest.size > @block_size {
    invariant @current_start() == start and @total() + rest.size == total
    decreases @pending.size + rest.size

    if @last_boundary() > 0 {
      // The current record may yet fit in a block of its own.
      @end_block(@last_boundary(), edit out)
    } else {
      room = @block_size - @pending.size
      @pending.extend(rest[..room])
      rest = rest[room..]
      @end_block(@block_size, edit out)
    }
  }

  @pending.extend(rest)
}

// Ends the current record, which may be empty. Records are numbered from 0.
pub fn Writer.end_record(edit self, edit out: List<u8>) {
  claim @current_start() == @total() and @total() == old @total()
  claim before batch.Batch.add(_, place, size, _, _) { place.offset + size == old @current_start() }

  if @ends.size == block.max_records { @end_block(@last_boundary(), edit out) }
  @ends.push(@pending.size)
}

// Adds bytes to the current record, and ends it.
pub fn Writer.write_record(edit self, bytes: [u8], edit out: List<u8>) {
  // A new record that fits in a block is all still pending, so it's in one piece.
  claim if old @current_start() == old @total() and bytes.size <= old @block_size {
    @pending.ends_with(bytes) and @last_boundary() == @pending.size
  }

  @write(bytes, edit out)
  @end_record(edit out)
}

// Writes the blocks that are full but still wait to be packed. It doesn't end the current block, so
// it changes when the stream's bytes come out, and not what they are.
pub fn Writer.flush(edit self, edit out: List<u8>) {
  if @stream_id is some(stream_id) { @batch.put(stream_id, edit @builder, edit out) }
}

// Writes the last block and the index. Any bytes after the last record's end become one more
// record.
pub fn Writer.finish(take self, edit out: List<u8>) {
  // A block ends where the last record starts, or where the input ends.
  claim before batch.Batch.add(_, place, size, _, _) {
    place.offset + size == old @current_start() or place.offset + size == old @total()
  }

  var writer = take self
  if writer.pending.size > writer.last_boundary() { writer.end_record(edit out) }
  if not writer.ends.is_empty() { writer.end_block(writer.pending.size, edit out) }

  // If the index is lost, this empty block shows that the stream wasn't cut short as well.
  stream_id = writer.end_block(0, edit out)
  writer.flush(edit out)
  out.append((take writer.builder).finish(stream_id))
}

// Where the current record's bytes start in `pending`.
fn Writer.last_boundary(self) -> block.Length { @ends.last() else 0 }

// Makes a block of the first `size` pending bytes, with all the record ends so far. Returns the
// stream's id.
fn Writer.end_block(edit self, size: block.Length, edit out: List<u8>) -> ignorable u32 {
  require @last_boundary() <= size <= @pending.size

  // The id tells this stream's blocks from those of one that was in the same file before. It comes
  // from the data, so that the same input always gives the same stream.
  stream_id = @stream_id else crc.crc32c(0, @pending[..size])
  @stream_id = stream_id

  place = @place
  @place = block.Place {
    offset: place.offset + size,
    first_record: place.first_record + @ends.size,
    record_start: if @ends.last() is some(end) { place.offset + end } else { place.record_start },
  }

  @batch.add(place, size, edit @pending, edit @ends)
  if @batch.is_full() { @batch.put(stream_id, edit @builder, edit out) }
  stream_id
}
