// What's proved about whole calls. Each function makes the real calls, and its claims hold for any
// arguments.
//
// After a few helpers, its sections are those of README.md's list, in the same order. Each says
// where to find any of its claims that aren't here. The demo's one claim is in demo/tail.stet.
//
// Each codec, the block and the index has a spec function, `spells`, that says what its bytes stand
// for, and format/layout.stet joins those. The code that writes and the code that reads are each
// proved against them, with lemmas in format/proofs/. `stet prove` calls some claims in reader.stet
// and carry_on.stet empty. That's only in the programs that read nothing but files, since a proof
// doesn't know a file's bytes.

import ./format/block { Block }
import ./format/layout { Layout, Original }
import ./seekable { BlockSize, Error, InMemory, Reader, SoFar, Writer, rebuild_index }

// A call of a writer's method. `save` is the caller moving what has come out somewhere else.
pub type Call = write(List<u8>) | end_record | write_record(List<u8>) | flush | make_safe | save

// A call of a reader's method, which may fail.
pub type Request =
  | range(Int, Int)
  | pieces(Int, Int)
  | record(Int)
  | record_range(Int)
  | run(Int, Int)

// The bytes and the records that a finished writer has been given.
pub spec fn original_of(calls: [Call]) -> Original { input_of(calls).finished() }

spec fn input_of(calls: [Call]) -> Original {
  last = calls.last() else return Original {}
  earlier = input_of(calls[..calls.size - 1])
  match last {
    :write(bytes) => earlier.with_bytes(bytes)
    :end_record => earlier.with_boundary()
    :write_record(bytes) => earlier.with_bytes(bytes).with_boundary()
    :flush | :make_safe | :save => earlier
  }
}

inline fn make_call(call: Call, edit writer: Writer, edit saved: List<u8>, edit out: List<u8>) {
  match call {
    :write(bytes) => writer.write(bytes, edit out)
    :end_record => writer.end_record(edit out)
    :write_record(bytes) => writer.write_record(bytes, edit out)
    :flush => writer.flush(edit out)
    :make_safe => writer.make_safe(edit out)
    :save => saved.append(out.take())
  }
}

// Opens a stream and uses it, so that the claims below cover whatever a reader keeps in memory.
fn reader_after(take stream: List<u8>, earlier: [Request]) -> Reader<InMemory> fails Error {
  claim every made: Layout {
    if made.is_valid() and made.indexed.stream == stream { succeeds and result.follows(made) }
  }

  var reader = Reader.open(InMemory { bytes: stream })
  make_requests(edit reader, earlier)
  reader
}

inline fn make_requests(edit reader: Reader<InMemory>, requests: [Request]) {
  for request in requests {
    match request {
      :range(offset, size) => {
        _ = reader.read(offset, size) catch _ {}
      }
      :pieces(offset, size) => reader.read_with(offset, size, _ => {}) catch _ {}
      :record(number) => {
        _ = reader.record(number) catch _ {}
      }
      :record_range(number) => {
        _ = reader.record_range(number) catch _ {}
      }
      :run(first, count) => reader.records_with(first, count, _ => {}) catch _ {}
    }
  }
}

// == Writing ==
//
// That safe records are all in whole blocks is claimed by `Writer.make_safe`, in writer.stet.

pub fn stream_of(block_size: BlockSize, stream_id: u32?, calls: [Call]) -> List<u8> {
  // Writing only panics if the stream passes 2^56 bytes or records, and it never loops forever.
  claim never panics except [block.add_to_total]
  claim terminates

  // The stream has just what was written and any id that was given, and each record that fits is
  // all in one of its blocks.
  claim any made: Layout {
    made.spells(result, original_of(calls))
      and made.splits_no_record(block_size)
      and (stream_id is none or stream_id == made.indexed.stream_id)
  }

  var writer = Writer.new(block_size, stream_id), saved = List<u8>(), out = List<u8>()
  for done, call in calls {
    invariant writer.input() == input_of(calls[..done]), writer.output() == saved + out
    invariant stream_id is none or writer.id() == stream_id

    make_call(call, edit writer, edit saved, edit out)
  }

  writer.finish(edit out)
  saved + out
}

// == Reading an undamaged stream ==

// Any range read equals the same range of the original.
pub fn a_range_is_what_was_written(
  block_size: BlockSize,
  stream_id: u32?,
  calls: [Call],
  earlier: [Request],
  offset: Int,
  size: Int,
) -> List<u8> fails Error {
  spec original = original_of(calls).bytes
  claim succeeds == (0 <= offset <= offset + size <= original.size)
  claim if succeeds { result == original[offset..offset + size] }

  var reader = reader_after(stream_of(block_size, stream_id, calls), earlier)
  reader.read(offset, size)
}

// So do the pieces that `read_with` gives.
pub fn the_pieces_are_what_was_written(
  block_size: BlockSize,
  stream_id: u32?,
  calls: [Call],
  earlier: [Request],
  offset: Int,
  size: Int,
) -> List<u8> fails Error {
  spec original = original_of(calls).bytes
  claim succeeds == (0 <= offset <= offset + size <= original.size)
  claim if succeeds { result == original[offset..offset + size] }

  var reader = reader_after(stream_of(block_size, stream_id, calls), earlier)
  joined_pieces(edit reader, offset, size)
}

fn joined_pieces(edit reader: Reader<InMemory>, offset: Int, size: Int) -> List<u8> fails Error {
  claim if succeeds {
    0 <= offset <= offset + size <= old reader.size() and result.size == size
  }

  claim every made: Layout {
    if (old reader).follows(made) and made.can_read(offset, offset + size) {
      succeeds and made.original.has_range(offset, offset + size, result)
    }
  }

  spec before = reader
  var bytes = List<u8>()
  reader.read_with(offset, size, piece => {
    invariant every made: Layout {
      if before.follows(made) and made.can_read(offset, offset + size) {
        made.original.has_range(offset, offset + bytes.size, bytes)
      }
    }

    bytes.extend(piece)
  })

  bytes
}

// Any record is the one that was written with that number.
pub fn a_record_is_what_was_written(
  block_size: BlockSize,
  stream_id: u32?,
  calls: [Call],
  earlier: [Request],
  number: Int,
) -> List<u8> fails Error {
  claim succeeds == (0 <= number < original_of(calls).record_count())
  claim if succeeds { original_of(calls).has_record(number, result) }

  var reader = reader_after(stream_of(block_size, stream_id, calls), earlier)
  reader.record(number)
}

pub fn the_sizes_are_what_was_written(
  block_size: BlockSize,
  stream_id: u32?,
  calls: [Call],
  earlier: [Request],
) -> (Size, Size) fails Error {
  spec original = original_of(calls)
  claim succeeds and result.0 == original.bytes.size and result.1 == original.record_count()

  reader = reader_after(stream_of(block_size, stream_id, calls), earlier)
  (reader.size(), reader.record_count())
}

pub fn the_id_is_the_one_that_was_given(
  block_size: BlockSize,
  stream_id: u32,
  calls: [Call],
  earlier: [Request],
) -> u32 fails Error {
  claim succeeds and result == stream_id

  reader_after(stream_of(block_size, stream_id, calls), earlier).stream_id()
}

// A run succeeds if all its records were written, and gives as many bytes as they have.
pub fn a_run_is_as_long_as_its_records(
  block_size: BlockSize,
  stream_id: u32?,
  calls: [Call],
  earlier: [Request],
  first: Int,
  count: Int,
) -> List<u8> fails Error {
  spec original = original_of(calls)
  claim succeeds == (0 <= first <= first + count <= original.record_count())
  claim if succeeds {
    result.size == original.bound(first + count) - original.bound(first)
  }

  var reader = reader_after(stream_of(block_size, stream_id, calls), earlier)
  joined_run(edit reader, first, count)
}

fn joined_run(edit reader: Reader<InMemory>, first: Int, count: Int) -> List<u8> fails Error {
  claim every made: Layout {
    if (old reader).follows(made) and made.is_undamaged() {
      succeeds == (0 <= first <= first + count <= made.original.record_count())
        and if succeeds {
          result.size == made.original.bound(first + count) - made.original.bound(first)
        }
    }
  }

  var bytes = List<u8>()
  reader.records_with(first, count, piece => {
    // With any invariant here, the prover follows this closure through the run's loops.
    invariant bytes.size >= 0

    bytes.extend(piece)
  })

  bytes
}

// == Reading after damage ==
//
// That a run fails at a damaged block is claimed by `Reader.records_with`, in reader.stet.

// Damage to one block, of any kind that leaves the stream's other bytes where they are, leaves the
// other blocks readable.
pub fn damage_spares_other_ranges(
  take damaged: List<u8>,
  which: Int,
  earlier: [Request],
  offset: Int,
  size: Int,
) -> List<u8> fails Error {
  claim every made: Layout {
    if made.differs_only_in(which, damaged)
        and made.has_range_outside(which, offset, offset + size) {
      succeeds and made.original.has_range(offset, offset + size, result)
    }
  }

  proof layout.other_ranges_are_intact(which, damaged, offset, offset + size)
  var reader = reader_after(damaged, earlier)
  reader.read(offset, size)
}

pub fn damage_spares_other_records(
  take damaged: List<u8>,
  which: Int,
  earlier: [Request],
  number: Int,
) -> List<u8> fails Error {
  claim every made: Layout {
    if made.differs_only_in(which, damaged) and made.has_record_outside(which, number) {
      succeeds and made.original.has_record(number, result)
    }
  }

  proof layout.other_records_are_intact(which, damaged, number)
  var reader = reader_after(damaged, earlier)
  reader.record(number)
}

// If any one byte of any block is changed, a read is still right, or else it fails.
pub fn a_changed_byte_gives_no_wrong_range(
  take damaged: List<u8>,
  at: Int,
  earlier: [Request],
  offset: Int,
  size: Int,
) -> List<u8> fails Error {
  claim every made: Layout {
    if succeeds and made.differs_only_at(at, damaged) {
      made.original.has_range(offset, offset + size, result)
    }
  }

  proof layout.one_byte_forges_nothing(at, damaged)
  var reader = reader_after(damaged, earlier)
  reader.read(offset, size)
}

pub fn a_changed_byte_gives_no_wrong_record(
  take damaged: List<u8>,
  at: Int,
  earlier: [Request],
  number: Int,
) -> List<u8> fails Error {
  claim every made: Layout {
    if succeeds and made.differs_only_at(at, damaged) { made.original.has_record(number, result) }
  }

  proof layout.one_byte_forges_nothing(at, damaged)
  var reader = reader_after(damaged, earlier)
  reader.record(number)
}

// == Reading no more than is needed ==
//
// These hold whatever bytes the stream has. That unpacking stops once it has enough is claimed by
// `Block.unpack` in format/block.stet, and by each `Decoder.advance` that it calls.

pub fn a_read_keeps_to_its_range(edit reader: Reader<InMemory>, offset: Int, size: Int) {
  // It fetches only blocks that overlap the range.
  claim before Reader.fetch_block(_, span) {
    max(offset, span.start.offset) < min(offset + size, span.end.offset)
  }

  // It asks a block only for bytes that are in the range, going by the block's own header.
  claim before Block.unpack(opened, start, end) {
    offset <= opened.header.place.offset + start < opened.header.place.offset + end <= offset + size
  }

  _ = reader.read(offset, size) catch _ { return }
}

// The same two promises, for `read_with`.
pub fn the_pieces_keep_to_their_range(edit reader: Reader<InMemory>, offset: Int, size: Int)
    fails Error {
  claim before Reader.fetch_block(_, span) { layout.overlaps(span, offset, offset + size) }
  claim before Block.unpack(opened, start, end) {
    offset <= opened.header.place.offset + start < opened.header.place.offset + end <= offset + size
  }

  reader.read_with(offset, size, _ => {})
}

pub fn a_record_keeps_to_its_blocks(edit reader: Reader<InMemory>, number: Int) {
  // It fetches only the block in which the record ends, and those that have its bytes.
  claim before Reader.fetch_block(_, span) {
    span.start.record <= number < span.end.record
      or any Reader.record_range(_, asked) returned range {
        asked == number and layout.overlaps(span, range.start, range.end)
      }
  }

  // It asks a block only for the record's own bytes.
  claim before Block.unpack(opened, start, end) {
    offset = opened.header.place.offset
    any Reader.record_range(_, asked) returned range {
      asked == number and range.start <= offset + start < offset + end <= range.end
    }
  }

  _ = reader.record(number) catch _ { return }
}

pub fn a_run_keeps_to_its_blocks(edit reader: Reader<InMemory>, first: Int, count: Int) {
  // It fetches only blocks in which its records end, and those that have their bytes.
  claim before Reader.fetch_block(_, span) {
    max(first, span.start.record) < min(first + count, span.end.record)
      or any Reader.record_range(_, low) returned from {
        any Reader.record_range(_, high) returned to {
          first <= low <= high < first + count and layout.overlaps(span, from.start, to.end)
        }
      }
  }

  // It asks a block only for those records' bytes.
  claim before Block.unpack(opened, start, end) {
    offset = opened.header.place.offset
    any Reader.record_range(_, low) returned from {
      any Reader.record_range(_, high) returned to {
        first <= low <= high < first + count
          and from.start <= offset + start < offset + end <= to.end
      }
    }
  }

  reader.records_with(first, count, _ => {}) catch _ { return }
}

// == Rebuilding an index ==

// Whatever else the file holds, a stream that's rebuilt by its id is read only from its own blocks.
pub fn a_named_stream_gives_only_its_own_bytes(
  take file: InMemory,
  stream_id: u32,
  requests: [Request],
) -> u32 fails Error {
  claim if succeeds { result == stream_id }
  claim before Block.unpack(opened, _, _) { opened.header.stream_id == stream_id }
  claim before Block.record_bounds(opened, _) { opened.header.stream_id == stream_id }

  var reader = match rebuild_index(file, stream_id) {
    :complete(index) | :cut_short(index) => Reader.open_with_index(file, index)
  }

  make_requests(edit reader, requests)
  reader.stream_id()
}

// == Carrying on ==
//
// That the place to cut is within the file is claimed by `Writer.carry_on`, in carry_on.stet.

// Whatever a file held, if it's carried on and finished, it opens. Each new record then reads as it
// was written, at the number that follows on from the count that the caller was told.
pub fn a_new_record_is_what_was_written(
  file: InMemory,
  block_size: BlockSize,
  stream_id: u32?,
  calls: [Call],
  earlier: [Request],
  number: Size,
) -> List<u8>? fails Error {
  claim succeeds or number >= original_of(calls).record_count()
  claim if succeeds and result is some(record) { original_of(calls).has_record(number, record) }

  (stream, so_far) = try carried_on(file, block_size, stream_id, calls)
  proof layout.added_records_are_intact(stream, so_far.end(), original_of(calls), number)
  var reader = reader_after(stream, earlier)
  reader.record(so_far.record_count + number)
}

// So does any range of the new bytes, from the size that the caller was told.
pub fn a_new_range_is_what_was_written(
  file: InMemory,
  block_size: BlockSize,
  stream_id: u32?,
  calls: [Call],
  earlier: [Request],
  offset: Size,
  size: Size,
) -> List<u8>? fails Error {
  spec added = original_of(calls)
  claim if offset + size <= added.bytes.size {
    succeeds and if result is some(bytes) { added.has_range(offset, offset + size, bytes) }
  }

  (stream, so_far) = try carried_on(file, block_size, stream_id, calls)
  var reader = reader_after(stream, earlier)
  reader.read(so_far.size + offset, size)
}

// Carries on any file at all, and returns what it becomes, or none if it's refused.
fn carried_on(
  file: InMemory,
  block_size: BlockSize,
  stream_id: u32?,
  calls: [Call],
) -> (List<u8>, SoFar)? {
  claim if result is some((stream, so_far)) {
    any made: Layout { made.adds(stream, so_far.end(), original_of(calls)) }
  }

  var (writer, so_far) = Writer.carry_on(file, block_size, stream_id) catch _ { return none }
  spec stand_in = writer.output()
  var saved = List<u8>(), out = List<u8>()
  for done, call in calls {
    invariant writer.input().continues_with(so_far.end(), input_of(calls[..done]))
    invariant writer.output() == stand_in + saved + out
    invariant writer.is_valid(), writer.kept().end == so_far.end()

    make_call(call, edit writer, edit saved, edit out)
  }

  prove writer.input().finished().continues_with(so_far.end(), original_of(calls))
  writer.finish(edit out)
  kept = file.bytes[..so_far.bytes_to_keep]
  proof layout.kept_bytes_may_be_any(stand_in, kept, saved + out)
  (concat([kept, saved + out]), so_far)
}

// == Files that hold anything at all ==
//
// That a block has to pass its checks is claimed by `Block.open` in format/block.stet, which is the
// only way to make one.

// None of these calls panics or loops forever.
pub fn opening_is_safe(take stream: List<u8>, take rebuilt: List<u8>) {
  claim never panics
  claim terminates

  _ = Reader.open_with_index(InMemory { bytes: stream }, rebuilt) catch _ { return }
}

pub fn reading_a_range_is_safe(edit reader: Reader<InMemory>, offset: Int, size: Int) {
  claim never panics
  claim terminates

  _ = reader.read(offset, size) catch _ { return }
}

pub fn reading_in_pieces_is_safe(edit reader: Reader<InMemory>, offset: Int, size: Int) {
  claim never panics
  claim terminates

  var bytes = List<u8>()
  reader.read_with(offset, size, piece => bytes.extend(piece)) catch _ { return }
}

pub fn reading_a_record_is_safe(edit reader: Reader<InMemory>, number: Int) {
  claim never panics
  claim terminates

  _ = reader.record(number) catch _ { return }
}

pub fn reading_a_run_is_safe(edit reader: Reader<InMemory>, first: Int, count: Int) {
  claim never panics
  claim terminates

  reader.records_with(first, count, _ => {}) catch _ { return }
}

pub fn rebuilding_is_safe(stream: InMemory, stream_id: u32?) {
  claim never panics
  claim terminates

  _ = rebuild_index(stream, stream_id) catch _ { return }
}

pub fn carrying_on_is_safe(file: InMemory, block_size: BlockSize, stream_id: u32?) {
  claim never panics
  claim terminates

  _ = Writer.carry_on(file, block_size, stream_id) catch _ { return }
}

// A read that succeeds was in range, and gives just as many bytes as were asked for.
pub fn a_read_is_never_short(edit reader: Reader<InMemory>, offset: Int, size: Int) -> List<u8>
    fails Error {
  claim if succeeds {
    result.size == size and 0 <= offset <= old reader.size() - size
  }

  reader.read(offset, size)
}

// So do the pieces that `read_with` gives, once they're joined.
pub fn the_pieces_are_never_short(edit reader: Reader<InMemory>, offset: Int, size: Int) -> List<u8>
    fails Error {
  claim if succeeds {
    result.size == size and 0 <= offset <= old reader.size() - size
  }

  joined_pieces(edit reader, offset, size)
}
