// What it means for a whole stream to stand for an original. The writer and the reader are each
// proved against this. Nothing here runs.

import ./block { Contents }
import ./copies { is_copy }
import ./index { Indexed, Span }

// What a writer was given. `bounds` has 0, and then the offset at which each record ends.
pub spec data Original { bytes: List<u8> = [], bounds: List<Int> = [0] }

pub spec fn Original.record_count(self) -> Int { @bounds.size - 1 }

pub spec fn Original.with_bytes(self, more: [u8]) -> Original {
  Original { ..self, bytes: @bytes + more }
}

pub spec fn Original.with_boundary(self) -> Original {
  Original { ..self, bounds: @bounds + [@bytes.size] }
}

// Any bytes after the last boundary become one more record.
pub spec fn Original.finished(self) -> Original {
  if @bound(@record_count()) < @bytes.size { @with_boundary() } else { self }
}

// A record's size, or its size so far if it hasn't ended.
pub spec fn Original.record_size(self, number: Int) -> Int { @bound(number + 1) - @bound(number) }

// Where the record with this number starts, or else the end of the bytes.
pub spec fn Original.bound(self, number: Int) -> Int {
  if 0 <= number < @bounds.size { @bounds[number] } else { @bytes.size }
}

// Whether a block's bytes and record ends are the original's, at the place that it names.
pub spec fn Original.has(self, contents: Contents) -> Bool {
  contents.is_valid() and @has_at(contents.place, contents.data, contents.ends)
}

pub spec fn Original.has_at(self, place: block.Place, data: [u8], ends: [block.Length]) -> Bool {
  first = place.first_record
  is_copy(data, 0, @bytes, place.offset, data.size)
    and first + ends.size < @bounds.size
    and @bounds[first] == place.record_start
    and every n in 0..ends.size { place.offset + ends[n] == @bounds[first + n + 1] }
}

// The same, if nothing comes after them.
pub spec fn Original.ends_with(self, place: block.Place, data: [u8], ends: [block.Length]) -> Bool {
  @has_at(place, data, ends)
    and place.offset + data.size == @bytes.size
    and place.first_record + ends.size == @record_count()
}

// A stream, what each of its blocks was written with, and the original that those add up to.
pub spec data Layout { indexed: Indexed, blocks: List<Contents>, original: Original }

// Whether the index is intact, and lists those blocks. Their stored bytes may have been damaged.
pub spec fn Layout.is_valid(self) -> Bool {
  @indexed.has_index()
    and @indexed.points.size == @blocks.size + 1
    and @indexed.end().offset == @original.bytes.size
    and @indexed.end().record == @original.record_count()
    and every number in 0..@blocks.size {
      @blocks[number].stream_id == @indexed.stream_id
        and fills(@blocks[number], @indexed.span(number))
        and @original.has(@blocks[number])
    }
}

// Whether a block has just the bytes and records that a span says.
pub spec fn fills(contents: Contents, span: Span) -> Bool {
  contents.place.offset == span.start.offset
    and contents.place.first_record == span.start.record
    and contents.data.size == span.end.offset - span.start.offset
    and contents.ends.size == span.end.record - span.start.record
}

// The bytes that are stored at a span's positions.
pub spec fn stored_at(stream: [u8], span: Span) -> [u8] {
  (start, end) = (span.start.position, span.end.position)
  if start <= end <= stream.size { stream[start..end] } else { [] }
}

pub spec fn Layout.stored(self, number: Int) -> [u8] {
  stored_at(@indexed.stream, @indexed.span(number))
}

// Whether the block with this number still stands for what it was written with.
pub spec fn Layout.is_intact(self, number: Int) -> Bool {
  0 <= number < @blocks.size and block.spells(@stored(number), @blocks[number])
}

// Whether this is an undamaged stream of `original`.
pub spec fn Layout.spells(self, stream: [u8], original: Original) -> Bool {
  @is_valid()
    and @indexed.stream == stream
    and @original == original
    and every number in 0..@blocks.size { @is_intact(number) }
}

// Whether each record of up to `block_size` bytes is all in the block where it ends.
pub spec fn Layout.splits_no_record(self, block_size: Int) -> Bool {
  (every contents in @blocks { contents.data.size <= block_size })
    and every number in 0..@original.record_count() {
      @original.record_size(number) > block_size or @is_in_one_block(number)
    }
}

spec fn Layout.is_in_one_block(self, number: Int) -> Bool {
  if not (0 <= number < @indexed.end().record) { return false }
  span = @indexed.span(@indexed.number_of(:record(number)))
  span.start.offset <= @original.bound(number) and @original.bound(number + 1) <= span.end.offset
}

// What a record's block says of its bounds.
proof fn record_is_in_order(layout: Layout, number: Int) {
  require layout.is_valid(), 0 <= number < layout.indexed.end().record

  spec (start, end) = (layout.original.bound(number), layout.original.bound(number + 1))
  claim 0 <= start <= end <= layout.original.bytes.size
  spec place = layout.blocks[layout.indexed.number_of(:record(number))].place
  claim layout.is_in_one_block(number)
    or (place.first_record == number and place.record_start < place.offset)

  contents = layout.blocks[layout.indexed.number_of(:record(number))]
  within = number - contents.place.first_record
  prove layout.original.has(contents), 0 <= within < contents.ends.size
  prove start == contents.bound(within), end == contents.bound(within + 1)
}

pub proof fn no_record_is_split(layout: Layout, block_size: Int) {
  require layout.is_valid(), keep_records_whole(layout.blocks, layout.original, block_size)
  claim layout.splits_no_record(block_size)

  prove every number in 0..layout.original.record_count() {
    layout.original.record_size(number) > block_size or layout.is_in_one_block(number)
  } by {
    record_is_in_order(layout, number)
  }
}

// Whether no block is too large, and none starts partway through a record that would fit in one.
pub spec fn keep_records_whole(blocks: [Contents], original: Original, block_size: Int) -> Bool {
  every contents in blocks {
    contents.data.size <= block_size
      and (contents.place.record_start == contents.place.offset
        or original.record_size(contents.place.first_record) > block_size)
  }
}

// Whether the original has the bytes from `start` up to `end`, and their blocks are all intact.
pub spec fn Layout.can_read(self, start: Int, end: Int) -> Bool {
  0 <= start <= end <= @original.bytes.size and every number in 0..@blocks.size {
    if overlaps(@indexed.span(number), start, end) { @is_intact(number) }
  }
}

pub spec fn overlaps(span: Span, start: Int, end: Int) -> Bool {
  max(start, span.start.offset) < min(end, span.end.offset)
}

// The same, for a record. That also needs the block in which it ends, even if it's empty.
pub spec fn Layout.can_read_record(self, number: Int) -> Bool {
  @can_find_record(number) and @can_read(@original.bound(number), @original.bound(number + 1))
}

pub spec fn Layout.can_find_record(self, number: Int) -> Bool {
  0 <= number < @indexed.end().record and @is_intact(@indexed.number_of(:record(number)))
}

// Whether the checksums notice all the damage that there is.
pub spec fn Layout.has_no_forgery(self) -> Bool {
  every number in 0..@blocks.size {
    @is_intact(number) or not block.passes_checks(@stored(number))
  }
}

// Whether `bytes` is what the original has from `start` up to `end`.
pub spec fn Original.has_range(self, start: Int, end: Int, bytes: [u8]) -> Bool {
  0 <= start <= end <= @bytes.size and bytes == @bytes[start..end]
}

pub spec fn Original.has_record(self, number: Int, bytes: [u8]) -> Bool {
  0 <= number < @record_count() and @has_range(@bound(number), @bound(number + 1), bytes)
}

// Whether this stream is undamaged, and `damaged` is the same but for some of its blocks' bytes,
// from `start` up to `end`.
spec fn Layout.differs_only_between(self, start: Int, end: Int, damaged: [u8]) -> Bool {
  stream = @indexed.stream
  @spells(stream, @original)
    and end <= @indexed.end().position
    and damaged.size == stream.size
    and every i in 0..stream.size { start <= i < end or damaged[i] == stream[i] }
}

// The same, for the block with this number, and for one byte.
pub spec fn Layout.differs_only_in(self, which: Int, damaged: [u8]) -> Bool {
  span = @indexed.span(which)
  0 <= which < @blocks.size
    and @differs_only_between(span.start.position, span.end.position, damaged)
}

pub spec fn Layout.differs_only_at(self, at: Int, damaged: [u8]) -> Bool {
  @differs_only_between(at, at + 1, damaged)
}

// Whether the original has this range, and the block `which` has none of it.
pub spec fn Layout.has_range_outside(self, which: Int, start: Int, end: Int) -> Bool {
  0 <= start <= end <= @original.bytes.size and not overlaps(@indexed.span(which), start, end)
}

// Whether it has this record, and that neither has bytes in the block nor ends there.
pub spec fn Layout.has_record_outside(self, which: Int, number: Int) -> Bool {
  span = @indexed.span(which)
  0 <= number < @original.record_count()
    and not (span.start.record <= number < span.end.record)
    and not overlaps(span, @original.bound(number), @original.bound(number + 1))
}

pub spec fn Layout.with_stream(self, stream: [u8]) -> Layout {
  Layout { ..self, indexed: Indexed { ..@indexed, stream } }
}

proof fn index_is_spared(made: Layout, start: Int, end: Int, damaged: [u8]) {
  require made.differs_only_between(start, end, damaged)
  claim made.with_stream(damaged).is_valid()

  position = made.indexed.end().position
  prove damaged[position..] == made.indexed.stream[position..]
}

proof fn other_blocks_are_intact(made: Layout, which: Int, damaged: [u8]) {
  require made.differs_only_in(which, damaged)

  spec now = made.with_stream(damaged)
  claim now.is_valid(),
    every number in 0..made.blocks.size { number == which or now.is_intact(number) }

  span = made.indexed.span(which)
  index_is_spared(made, span.start.position, span.end.position, damaged)
  prove every number in 0..made.blocks.size { number == which or now.is_intact(number) } by {
    other = made.indexed.span(number)
    prove other.end.position <= span.start.position or span.end.position <= other.start.position
    prove now.stored(number) == made.stored(number)
  }
}

pub proof fn other_ranges_are_intact(which: Int, damaged: [u8], start: Int, end: Int) {
  claim every made: Layout {
    if made.differs_only_in(which, damaged) and made.has_range_outside(which, start, end) {
      made.with_stream(damaged).is_valid() and made.with_stream(damaged).can_read(start, end)
    }
  } by {
    other_blocks_are_intact(made, which, damaged)
  }
}

pub proof fn other_records_are_intact(which: Int, damaged: [u8], number: Int) {
  claim every made: Layout {
    if made.differs_only_in(which, damaged) and made.has_record_outside(which, number) {
      made.with_stream(damaged).is_valid() and made.with_stream(damaged).can_read_record(number)
    }
  } by {
    other_blocks_are_intact(made, which, damaged)
    record_is_in_order(made, number)
  }
}

proof fn is_intact_or_refused(made: Layout, at: Int, damaged: [u8], number: Int) {
  require made.differs_only_at(at, damaged), 0 <= number < made.blocks.size

  spec now = made.with_stream(damaged)
  claim now.is_intact(number) or not block.passes_checks(now.stored(number))

  within = at - made.indexed.span(number).start.position
  prove made.is_intact(number)
  if 0 <= within < made.stored(number).size and damaged[at] != made.indexed.stream[at] {
    prove now.stored(number) == made.stored(number).with_item_at(within, damaged[at])
    block.a_changed_byte_is_noticed(made.stored(number), within, damaged[at])
  } else {
    prove now.stored(number) == made.stored(number)
  }
}

pub proof fn one_byte_forges_nothing(at: Int, damaged: [u8]) {
  claim every made: Layout {
    if made.differs_only_at(at, damaged) {
      made.with_stream(damaged).is_valid() and made.with_stream(damaged).has_no_forgery()
    }
  } by {
    now = made.with_stream(damaged)
    index_is_spared(made, at, at + 1, damaged)
    prove every number in 0..made.blocks.size {
      now.is_intact(number) or not block.passes_checks(now.stored(number))
    } by {
      is_intact_or_refused(made, at, damaged, number)
    }
  }
}
