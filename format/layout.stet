// What it means for a whole stream to stand for an original. The writer and the reader are each
// proved against this. Nothing here runs.

part proofs/layout

import ./block { Contents }
import ./copies { is_copy }
import ./index { Indexed, Point, Span, nth }

// What a writer was given. `bounds` has 0, and then the offset at which each record ends.
pub spec data Original { bytes: List<u8> = [], bounds: List<Int> = [0] }

pub spec fn Original.record_count(self) -> Int { @bounds.size - 1 }

pub spec fn Original.with_bytes(self, more: [u8]) -> Original {
  Original { ..self, bytes: @bytes + more }
}

pub spec fn Original.with_boundary(self) -> Original {
  Original { ..self, bounds: @bounds + [@bytes.size] }
}

// Any bytes after the last boundary become one more record.
pub spec fn Original.finished(self) -> Original {
  if @bound(@record_count()) < @bytes.size { @with_boundary() } else { self }
}

// A record's size, or its size so far if it hasn't ended.
pub spec fn Original.record_size(self, number: Int) -> Int { @bound(number + 1) - @bound(number) }

// Where the record with this number starts, or else the end of the bytes.
pub spec fn Original.bound(self, number: Int) -> Int {
  if 0 <= number < @bounds.size { @bounds[number] } else { @bytes.size }
}

// Whether this is some bytes and records that stop at `point`, and then just those of `added`.
pub spec fn Original.continues_with(self, point: Point, added: Original) -> Bool {
  @bytes.size == point.offset + added.bytes.size
    and is_copy(added.bytes, 0, @bytes, point.offset, added.bytes.size)
    and @bounds.size == point.record + added.bounds.size
    and added.bounds.size > 0
    and every n in 0..added.bounds.size {
      added.bounds[n] >= 0 and @bounds[point.record + n] == point.offset + added.bounds[n]
    }
}

// Whether a block's bytes and record ends are the original's, at the place that it names.
pub spec fn Original.has(self, contents: Contents) -> Bool {
  contents.is_valid() and @has_at(contents.place, contents.data, contents.ends)
}

pub spec fn Original.has_at(self, place: block.Place, data: [u8], ends: [block.Length]) -> Bool {
  first = place.first_record
  is_copy(data, 0, @bytes, place.offset, data.size)
    and first + ends.size < @bounds.size
    and @bounds[first] == place.record_start
    and every n in 0..ends.size { place.offset + ends[n] == @bounds[first + n + 1] }
}

// The same, if nothing comes after them.
pub spec fn Original.ends_with(self, place: block.Place, data: [u8], ends: [block.Length]) -> Bool {
  @has_at(place, data, ends)
    and place.offset + data.size == @bytes.size
    and place.first_record + ends.size == @record_count()
}

// What a stream already had when it was carried on: `count` blocks or gaps, which stop at `end`.
// Proofs don't know what's in those, so their bytes, contents and records are only stand-ins.
pub spec data Kept { count: Int = 0, end: Point = Point {} }

pub spec fn repeated<T: Exact>(item: T, count: Int) -> [T] {
  claim result.size == max(count, 0), every i in 0..result.size { result[i] == item }

  if count <= 0 { [] } else { repeated(item, count - 1) + [item] }
}

// A stream, what each of its blocks was written with, and the original that those add up to.
pub spec data Layout { indexed: Indexed, blocks: List<Contents>, original: Original, kept: Kept }

// Whether the index is intact, and lists those blocks. Their stored bytes may have been damaged.
pub spec fn Layout.is_valid(self) -> Bool {
  @indexed.has_index()
    and @indexed.points.size == @blocks.size + 1
    and @indexed.end().offset == @original.bytes.size
    and @indexed.end().record == @original.record_count()
    and 0 <= @kept.count <= @blocks.size
    and @kept.end == nth(@indexed.points, @kept.count)
    and every number in @kept.count..@blocks.size {
      @blocks[number].stream_id == @indexed.stream_id
        and fills(@blocks[number], @indexed.span(number))
        and @original.has(@blocks[number])
    }
}

// Whether a block has just the bytes and records that a span says.
pub spec fn fills(contents: Contents, span: Span) -> Bool {
  contents.place.offset == span.start.offset
    and contents.place.first_record == span.start.record
    and contents.data.size == span.end.offset - span.start.offset
    and contents.ends.size == span.end.record - span.start.record
}

// The bytes that are stored at a span's positions.
pub spec fn stored_at(stream: [u8], span: Span) -> [u8] {
  (start, end) = (span.start.position, span.end.position)
  if start <= end <= stream.size { stream[start..end] } else { [] }
}

pub spec fn Layout.stored(self, number: Int) -> [u8] {
  stored_at(@indexed.stream, @indexed.span(number))
}

// Whether the block with this number still stands for what it was written with.
pub spec fn Layout.is_intact(self, number: Int) -> Bool {
  max(@kept.count, 0) <= number < @blocks.size and block.spells(@stored(number), @blocks[number])
}

// Whether this is an undamaged stream of `original`.
pub spec fn Layout.spells(self, stream: [u8], original: Original) -> Bool {
  @spells_after(Kept {}, stream, original)
}

// The same, apart from what was kept when it was carried on.
pub spec fn Layout.spells_after(self, kept: Kept, stream: [u8], original: Original) -> Bool {
  @is_valid()
    and @kept == kept
    and @indexed.stream == stream
    and @original == original
    and every number in kept.count..@blocks.size { @is_intact(number) }
}

pub spec fn Layout.is_undamaged(self) -> Bool { @spells(@indexed.stream, @original) }

// Whether each record of up to `block_size` bytes is all in the block where it ends.
pub spec fn Layout.splits_no_record(self, block_size: Int) -> Bool {
  (every contents in @blocks { contents.data.size <= block_size })
    and every number in 0..@original.record_count() {
      @original.record_size(number) > block_size or @is_in_one_block(number)
    }
}

spec fn Layout.is_in_one_block(self, number: Int) -> Bool {
  if not (0 <= number < @indexed.end().record) { return false }
  span = @indexed.span(@indexed.number_of(:record(number)))
  span.start.offset <= @original.bound(number) and @original.bound(number + 1) <= span.end.offset
}

// Whether no block is too large, and none starts partway through a record that would fit in one.
pub spec fn keep_records_whole(blocks: [Contents], original: Original, block_size: Int) -> Bool {
  every contents in blocks {
    contents.data.size <= block_size
      and (contents.place.record_start == contents.place.offset
        or original.record_size(contents.place.first_record) > block_size)
  }
}

// Whether the original has the bytes from `start` up to `end`, and their blocks are all intact.
pub spec fn Layout.can_read(self, start: Int, end: Int) -> Bool {
  0 <= start <= end <= @original.bytes.size and every number in 0..@blocks.size {
    if overlaps(@indexed.span(number), start, end) { @is_intact(number) }
  }
}

pub spec fn overlaps(span: Span, start: Int, end: Int) -> Bool {
  max(start, span.start.offset) < min(end, span.end.offset)
}

// The same, for a record. That also needs the block in which it ends, even if it's empty.
pub spec fn Layout.can_read_record(self, number: Int) -> Bool {
  @can_find_record(number) and @can_read(@original.bound(number), @original.bound(number + 1))
}

pub spec fn Layout.can_find_record(self, number: Int) -> Bool {
  0 <= number < @indexed.end().record and @is_intact(@indexed.number_of(:record(number)))
}

pub spec fn Layout.can_find_records(self, first: Int, end: Int) -> Bool {
  every number in first..end { @can_find_record(number) }
}

// Whether the checksums notice all the damage that there is.
pub spec fn Layout.has_no_forgery(self) -> Bool {
  every number in 0..@blocks.size {
    @is_intact(number) or not block.passes_checks(@stored(number))
  }
}

// Whether `bytes` is what the original has from `start` up to `end`.
pub spec fn Original.has_range(self, start: Int, end: Int, bytes: [u8]) -> Bool {
  0 <= start <= end <= @bytes.size and bytes == @bytes[start..end]
}

pub spec fn Original.has_record(self, number: Int, bytes: [u8]) -> Bool {
  0 <= number < @record_count() and @has_range(@bound(number), @bound(number + 1), bytes)
}

// Whether this stream is undamaged, and `damaged` is the same but for some of its blocks' bytes,
// from `start` up to `end`.
spec fn Layout.differs_only_between(self, start: Int, end: Int, damaged: [u8]) -> Bool {
  stream = @indexed.stream
  @spells(stream, @original)
    and end <= @indexed.end().position
    and damaged.size == stream.size
    and every i in 0..stream.size { start <= i < end or damaged[i] == stream[i] }
}

// The same, for the block with this number, and for one byte.
pub spec fn Layout.differs_only_in(self, which: Int, damaged: [u8]) -> Bool {
  span = @indexed.span(which)
  0 <= which < @blocks.size
    and @differs_only_between(span.start.position, span.end.position, damaged)
}

pub spec fn Layout.differs_only_at(self, at: Int, damaged: [u8]) -> Bool {
  @differs_only_between(at, at + 1, damaged)
}

// Whether the original has this range, and the block `which` has none of it.
pub spec fn Layout.has_range_outside(self, which: Int, start: Int, end: Int) -> Bool {
  0 <= start <= end <= @original.bytes.size and not overlaps(@indexed.span(which), start, end)
}

// Whether it has this record, and that neither has bytes in the block nor ends there.
pub spec fn Layout.has_record_outside(self, which: Int, number: Int) -> Bool {
  span = @indexed.span(which)
  0 <= number < @original.record_count()
    and not (span.start.record <= number < span.end.record)
    and not overlaps(span, @original.bound(number), @original.bound(number + 1))
}

// Whether this is `stream`, which is undamaged from `point` on, and has just `added` there.
pub spec fn Layout.adds(self, stream: [u8], point: Point, added: Original) -> Bool {
  @spells_after(@kept, stream, @original)
    and @kept.end == point
    and @original.continues_with(point, added)
}

pub spec fn Layout.with_stream(self, stream: [u8]) -> Layout {
  Layout { ..self, indexed: Indexed { ..@indexed, stream } }
}
