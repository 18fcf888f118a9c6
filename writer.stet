// Cuts the input into blocks, at record boundaries where it can.

part of seekable

// How many bytes of the original a block may hold, up to 16 MiB. Larger blocks compress a little
// better, and smaller ones make small reads quicker.
pub type BlockSize = Int where 1 <= it <= block.max_size

pub const default_block_size = 32 << 10

// Writes one stream. Each method appends the bytes that are ready to `out`, which the caller can
// save and clear between any two calls. Blocks are packed about 512 KiB at a time, on several
// cores.
pub unique type Writer {
  block_size: BlockSize,

  // The input that isn't in a block yet, and the positions in it at which records end.
  pending: List<u8> = [],
  ends: List<block.Length> = [],

  // Where the next block belongs.
  place: block.Place = block.Place { offset: 0, first_record: 0, record_start: 0 },

  // The caller's id for the stream, or else none until the first block ends.
  stream_id: u32?,
  batch: batch.Batch = batch.Batch.new(),

  // All the bytes and boundaries that it has been given.
  given: ProofOnly<Original> = proof_only(Original {}),
}
  claim @place.record_start <= @place.offset, block.are_in_order(@ends, @pending.size)
  claim @pending.size <= @block_size, @ends.size <= block.max_records
  // The blocks so far, and then what's pending, are just what it has been given.
  claim every contents in @batch.blocks {
    @given.has(contents) and @stream_id == contents.stream_id
  }
  claim batch.is_next(@place, @batch.blocks, @batch.blocks.size)
  claim @given.ends_with(@place, @pending, @ends)
  // A record that fits in a block is never split.
  claim every pub method {
    @block_size == old @block_size and if (old self).is_valid() { @is_valid() }
  }
  claim every method { @kept() == (old self).kept() }
  // Once the stream has an id, it keeps it.
  claim every method { old @stream_id is none or @stream_id == old @stream_id }

// What the writer has been given, all that it has appended to any `out`, its block size and its id.
// If it carries on a stream, the first two start with stand-ins for what was kept.
internal spec fn Writer.kept(self) -> Kept { @batch.kept }
internal spec fn Writer.input(self) -> Original { @given }
internal spec fn Writer.output(self) -> [u8] { @batch.written }
internal spec fn Writer.limit(self) -> Int { @block_size }
internal spec fn Writer.id(self) -> u32? { @stream_id }

// What holds between calls: no record that fits has been split, and one that has been split still
// has some bytes pending.
internal spec fn Writer.is_valid(self) -> Bool {
  @keeps_records_whole(@given) and (@place.record_start == @place.offset or @pending.size > 0)
}

// Whether every record that has ended is in the whole blocks that have come out.
internal spec fn Writer.has_written_every_record(self) -> Bool {
  @batch.has_written_records(@given.record_count())
}

// Whether the blocks so far, and the start of the next, split none of these records that fits.
spec fn Writer.keeps_records_whole(self, original: Original) -> Bool {
  layout.keep_records_whole(@batch.blocks, original, @block_size)
    and (@place.record_start == @place.offset
      or original.record_size(@place.first_record) > @block_size)
}

// How many bytes the writer has been given, and the offset at which the current record starts.
spec fn Writer.total(self) -> Int { @place.offset + @pending.size }

spec fn Writer.current_start(self) -> Int {
  if @ends.last() is some(end) { @place.offset + end } else { @place.record_start }
}

// A stream's id tells its blocks from those of any other in the same file, so give each stream a
// new one if you reuse a file or a device. By default it's a checksum of the first block's data.
pub fn Writer.new(block_size: BlockSize = default_block_size, stream_id: u32? = none) -> Writer {
  claim result.input() == Original {}, result.output().is_empty(), result.limit() == block_size
  claim result.id() == stream_id, result.is_valid(), result.kept() == Kept {}

  Writer { block_size, stream_id }
}

// A writer whose blocks follow those that `builder` has indexed, starting with a new record.
fn Writer.after(take builder: index.Builder, block_size: BlockSize, stream_id: u32) -> Writer {
  claim result.starts_at(builder.end), result.id() == stream_id, result.limit() == block_size

  end = builder.end
  place = block.Place { offset: end.offset, first_record: end.record, record_start: end.offset }
  spec stand_in = block.Contents { stream_id, place, data: [], ends: [] }
  spec given = Original {
    bytes: repeated(u8(0), end.offset),
    bounds: repeated(Int(end.offset), end.record + 1),
  }

  Writer {
    block_size,
    place,
    stream_id,
    batch: batch.Batch.after(builder, proof_only(stand_in)),
    given: proof_only(given),
  }
}

// Whether it has been given nothing yet, and its first block and record will start at this point.
internal spec fn Writer.starts_at(self, point: index.Point) -> Bool {
  @is_valid()
    and @kept().end == point
    and @output().size == point.position
    and @input().bytes.size == point.offset
    and @input().record_count() == point.record
    and @input().bound(point.record) == point.offset
}

// Adds bytes to the current record. How a record is divided among calls makes no difference.
pub fn Writer.write(edit self, bytes: [u8], edit out: List<u8>) {
  spec start = old @current_start()
  spec total = old @total() + bytes.size
  spec all = (old @input()).with_bytes(bytes)

  claim never panics except [block.add_to_total]
  claim batch.gain_the_same(old out, out, old @output(), @output())
  claim @input() == all, @current_start() == start and @total() == total

  // A block ends where the current record starts, or inside it if it's too large for any block.
  claim before batch.Batch.add(_, _, place, size, _, _) {
    place.offset + size == start
      or (place.offset + size > start and total - start > old @block_size)
  }

  claim before batch.Batch.add(_, _, _, size, _, _) { 0 < size <= old @block_size }

  var rest = bytes
  while @pending.size + rest.size > @block_size {
    invariant @current_start() == start and @total() + rest.size == total
    invariant @given.with_bytes(rest) == all, @block_size == old @block_size
    invariant batch.gain_the_same(old out, out, old @output(), @output())
    invariant if (old self).is_valid() { @keeps_records_whole(all) }
    decreases @pending.size + rest.size

    if @last_boundary() > 0 {
      // The current record may yet fit in a block of its own.
      @end_block(@last_boundary(), edit out)
    } else {
      room = @block_size - @pending.size
      @add_pending(rest[..room])
      rest = rest[room..]
      @end_block(@block_size, edit out)
    }
  }

  @add_pending(rest)
}

inline fn Writer.add_pending(edit self, bytes: [u8]) {
  proved require @pending.size + bytes.size <= @block_size
  claim @given == (old @given).with_bytes(bytes), @pending == old @pending + bytes

  @pending.extend(bytes)
  @given = proof_only(@given.with_bytes(bytes))
}

// Ends the current record, which may be empty. Records are numbered from 0.
pub fn Writer.end_record(edit self, edit out: List<u8>) {
  claim never panics except [block.add_to_total]
  claim batch.gain_the_same(old out, out, old @output(), @output())
  claim @input() == (old @input()).with_boundary()
  claim @current_start() == @total() and @total() == old @total()
  claim before batch.Batch.add(_, _, place, size, _, _) {
    place.offset + size == old @current_start()
  }

  if @ends.size == block.max_records { @end_block(@last_boundary(), edit out) }
  @ends.push(@pending.size)
  @given = proof_only(@given.with_boundary())
}

// Adds bytes to the current record, and ends it.
pub fn Writer.write_record(edit self, bytes: [u8], edit out: List<u8>) {
  claim never panics except [block.add_to_total]
  claim batch.gain_the_same(old out, out, old @output(), @output())
  claim @input() == (old @input()).with_bytes(bytes).with_boundary()

  // A new record that fits in a block is all still pending, so it's in one piece.
  claim if old @current_start() == old @total() and bytes.size <= old @block_size {
    @pending.ends_with(bytes) and @last_boundary() == @pending.size
  }

  @write(bytes, edit out)
  @end_record(edit out)
}

// Writes the blocks that have ended but still wait to be packed. It doesn't end the current block,
// even a full one, so it changes when the stream's bytes come out, and not what they are.
pub fn Writer.flush(edit self, edit out: List<u8>) {
  claim never panics except [block.add_to_total]
  claim batch.gain_the_same(old out, out, old @output(), @output())
  claim @input() == old @input(), @batch.is_empty()

  @batch.put(edit out)
}

// Writes every record that has ended, in whole blocks, so that no crash can lose them once you've
// saved `out`. The current block ends with the last of them, and a record that's still being
// written stays open.
pub fn Writer.make_safe(edit self, edit out: List<u8>) {
  claim never panics except [block.add_to_total]
  claim batch.gain_the_same(old out, out, old @output(), @output())
  claim @input() == old @input(), @has_written_every_record()

  if not @ends.is_empty() { @end_block(@last_boundary(), edit out) }
  @flush(edit out)
}

// Writes the last block and the index. Any bytes after the last record's end become one more
// record.
pub fn Writer.finish(take self, edit out: List<u8>) {
  claim never panics except [block.add_to_total]

  // All that has come out is a stream of all that went in, whose blocks split no record that fits.
  claim (old out).is_prefix_of(out)
    and if @is_valid() {
      any made: Layout {
        made.spells_after(@kept(), @output() + out[old out.size..], @input().finished())
          and (@kept() != Kept {} or made.splits_no_record(@limit()))
          and (@id() is none or @id() == made.indexed.stream_id)
      }
    }

  // A block ends where the last record starts, or where the input ends.
  claim before batch.Batch.add(_, _, place, size, _, _) {
    place.offset + size == old @current_start() or place.offset + size == old @total()
  }

  var writer = take self
  if writer.pending.size > writer.last_boundary() { writer.end_record(edit out) }
  if not writer.ends.is_empty() { writer.end_block(writer.pending.size, edit out) }

  // If the index is lost, this empty block shows that the stream wasn't cut short as well.
  stream_id = writer.end_block(0, edit out)
  spec (blocks, original, kept) = (writer.batch.blocks, writer.given, writer.kept())
  prove batch.gain_the_same(old out, out, old @output(), writer.output())
  indexed = (take writer.batch).finish(stream_id, edit out)
  spec made = Layout { indexed, blocks, original, kept }
  prove made.spells_after(kept, old @output() + out[old out.size..], original)
  proof if old @is_valid() and kept == Kept {} { layout.no_record_is_split(made, old @limit()) }
}

// Where the current record's bytes start in `pending`.
fn Writer.last_boundary(self) -> block.Length { @ends.last() else 0 }

// Makes a block of the first `size` pending bytes, with all the record ends so far. Returns the
// stream's id.
fn Writer.end_block(edit self, size: block.Length, edit out: List<u8>) -> ignorable u32 {
  require @last_boundary() <= size <= @pending.size

  claim never panics except [block.add_to_total]
  claim batch.gain_the_same(old out, out, old @output(), @output())
  claim @given == old @given, @stream_id == result, @ends.is_empty()
  claim @pending == (old @pending)[size..], @place.record_start == old @current_start()
  claim @batch.blocks
    == old @batch.blocks + [
      block.Contents {
        stream_id: result,
        place: old @place,
        data: (old @pending)[..size],
        ends: old @ends,
      },
    ]

  // The default id comes from the data, so that the same input always gives the same stream.
  stream_id = @stream_id else crc.crc32c(0, @pending[..size])
  @stream_id = stream_id

  place = @place
  offset = block.add_to_total(place.offset, size)
  @place = block.Place {
    offset,
    first_record: block.add_to_total(place.first_record, @ends.size),
    record_start: if @ends.last() is some(end) { place.offset + end } else { place.record_start },
  }

  @batch.add(stream_id, place, size, edit @pending, edit @ends)
  if @batch.is_full() { @batch.put(edit out) }
  stream_id
}
