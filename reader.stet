// Fetches any part of a stream, by way of its index.

part of seekable

// - `out_of_range`: the stream doesn't have all that was asked for.
// - `damaged_index`: the index is missing or damaged, or this isn't a stream at all.
// - `damaged_block`: a block is damaged. It held these bytes, and these records ended in it.
// - `no_blocks`: there's no intact block header to rebuild an index from, or none with the id
//   that was named.
// - `several_streams`: a rebuild has to be told which of these is meant. They're in the order that
//   they first appear.
pub type Error =
  | out_of_range
  | damaged_index
  | damaged_block(bytes: Range, records: Range)
  | no_blocks
  | several_streams(List<FoundStream>)

Error is Shown {
  fn text(self) -> Text {
    match self {
      :out_of_range => "that's past the end of the stream"
      :damaged_index => "the stream's index is missing or damaged"
      :damaged_block(bytes, _) => "the block with bytes {bytes.start}..{bytes.end} is damaged"
      :no_blocks => "no block of a seekable stream was found"
      :several_streams(streams) =>
        "blocks of {streams.size} streams were found, so name one by its id"
    }
  }
}

// No block of the default size is stored in more than this.
const usual_stored_size = 2 * default_block_size

// Reads one stream. It keeps the last block that it used, so nearby reads share their work. It can
// still be used after any failure.
pub type Reader<S: Source> {
  stream: Stream<S>,
  index: index.Index,
  current: block.Block? = none,

  // The largest block that it fetches without looking at the header first (see `fetch_block`).
  trusted_size: Size = usual_stored_size,
}
  // No call, even one that fails, spoils a later one.
  claim every method except [block_with] {
    every layout: Layout {
      if (old self).follows(layout) { @follows(layout) }
    }
  }
  // It never holds another stream's block.
  claim if @current is some(current) { current.header.stream_id == @index.stream_id }

// Whether this is a reader of that stream, and all that it keeps in memory is right.
internal spec fn Reader.follows(self, layout: Layout) -> Bool {
  @has_index_of(layout)
    and (@current is none
      or (@current is some(current)
        and any number in 0..layout.blocks.size { was_opened(current, layout, number) }))
}

spec fn Reader.has_index_of(self, layout: Layout) -> Bool {
  layout.is_valid() and @stream.holds(layout.indexed.stream) and @index.follows(layout.indexed)
}

spec fn Reader.is_at(self, layout: Layout, target: index.Target) -> Bool {
  @current is some(current) and was_opened(current, layout, layout.indexed.number_of(target))
}

// Whether `current` came from the block with this number.
spec fn was_opened(current: block.Block, layout: Layout, number: Int) -> Bool {
  0 <= number < layout.blocks.size
    and is_expected(current.header, layout.indexed.stream_id, layout.indexed.span(number))
    and block.passes_checks(layout.stored(number))
    and (not layout.is_intact(number) or current.follows(layout.blocks[number]))
}

// A source's bytes, followed by those of a rebuilt index if there is one.
type Stream<S: Source> { source: S, source_size: Size, appended: List<u8> }

spec fn Stream.holds(self, stream: [u8]) -> Bool {
  @source.holds(stream) and @source_size == stream.size and stream.size <= 1 << 48
}

fn Stream.fetch(self, position: Size, size: Size) -> List<u8>? fails S.Failure {
  claim every stream: List<u8> {
    if @holds(stream) and position < stream.size {
      succeeds and is_fetch_of(stream, position, size, result)
    }
  }

  if position < @source_size { return @source.fetch(position, size) }
  start = position - @source_size
  copy try @appended.slice(start, start + size)
}

fn Stream.fetch_reusing(self, position: Size, size: Size, take spare: List<u8>) -> List<u8>?
    fails S.Failure {
  claim every stream: List<u8> {
    if @holds(stream) and position < stream.size {
      succeeds and is_fetch_of(stream, position, size, result)
    }
  }

  if position < @source_size {
    @source.fetch_reusing(position, size, spare)
  } else {
    @fetch(position, size)
  }
}

// Reads the top level of the stream's index, and none of its blocks.
pub fn Reader.open(take source: S) -> Reader<S> fails Error | S.Failure {
  claim every layout: Layout {
    if is_source_of(source, layout) { succeeds and result.follows(layout) }
  }

  Reader.open_with_index(source, [])
}

internal spec fn is_source_of<S: Source>(source: S, layout: Layout) -> Bool {
  layout.is_valid()
    and source.holds(layout.indexed.stream)
    and layout.indexed.stream.size <= 1 << 48
}

// Opens a stream as if an index from `rebuild_index` had been appended to it, without changing it.
pub fn Reader.open_with_index(take source: S, take rebuilt: List<u8>) -> Reader<S>
    fails Error | S.Failure {
  claim every layout: Layout {
    if is_source_of(source, layout) and rebuilt.is_empty() { succeeds and result.follows(layout) }
  }

  claim every id: u32 {
    if succeeds and index.ends_with_id(rebuilt, id) { result.stream_id() == id }
  }

  source_size = source.stream_size()
  total_size = Size.of(source_size + rebuilt.size) else fail Error.damaged_index
  stream = Stream { source, source_size, appended: rebuilt }
  opened = index.Index.open(
    total_size,
    (at, size) => stream.fetch(at, size),
  ) catch index.Damaged(_) {
    fail Error.damaged_index
  }

  Reader { stream, index: opened }
}

// The size of the original, in bytes.
pub fn Reader.size(self) -> Size { @index.end.offset }

pub fn Reader.record_count(self) -> Size { @index.end.record }

// The id of the stream that the index belongs to. If a file was reused, and still ends in an older
// stream's index, this is the older stream's.
pub fn Reader.stream_id(self) -> u32 { @index.stream_id }

// Returns `size` bytes of the original, from `offset` on.
pub fn Reader.read(edit self, offset: Int, size: Int) -> List<u8> fails Error | S.Failure {
  // It succeeds if the range's blocks are intact, and is only wrong if damage passed the checksums.
  claim every layout: Layout {
    if (old self).follows(layout) {
      (succeeds or not layout.can_read(offset, offset + size))
        and if succeeds and (layout.can_read(offset, offset + size) or layout.has_no_forgery()) {
          layout.original.has_range(offset, offset + size, result)
        }
    }
  }

  end = @end_of_range(offset, size)
  var bytes = List<u8>()
  while bytes.size < size {
    // The bytes so far are right.
    invariant every layout: Layout {
      if (old self).follows(layout) and (layout.can_read(offset, end) or layout.has_no_forgery()) {
        layout.original.has_range(offset, offset + bytes.size, bytes)
      }
    }

    decreases size - bytes.size

    at = offset + bytes.size
    stop = @unpack(at, end)
    add_piece(@piece(at, stop), edit bytes)
  }

  bytes
}

// Most reads are one piece, and it's quicker to copy that than to grow a list for it.
inline fn add_piece(piece: [u8], edit bytes: List<u8>) {
  claim bytes.size == old bytes.size + piece.size

  if bytes.is_empty() { bytes = copy piece } else { bytes.extend(piece) }
}

// Passes the same bytes to `visit` in order, a block's worth at most at a time, so the range
// needn't fit in memory. If a block is damaged, it fails after it has visited the bytes before that
// block.
pub fn Reader.read_with<S, E>(edit self, offset: Int, size: Int, visit: fn([u8]) fails E)
    fails E | Error | S.Failure {
  end = @end_of_range(offset, size)
  var at = offset
  while at < end {
    // These keep the proofs about runs quick, since there this loop is inside another.
    invariant offset <= at <= end
    invariant every layout: Layout {
      if (old self).follows(layout) { @follows(layout) }
    }

    decreases end - at

    stop = @unpack(at, end)
    visit(@piece(at, stop))
    at = stop
  }
}

inline fn Reader.end_of_range(self, offset: Int, size: Int) -> Size fails Error {
  if offset < 0 or size < 0 or size > @size() - offset { fail Error.out_of_range }
  offset + size
}

// Gets the original's bytes from `at` on ready for `piece`. Returns where they stop, which is
// `end`, or the end of their block if that's sooner.
fn Reader.unpack(edit self, at: Size, end: Size) -> Size fails Error | S.Failure {
  require at < end

  claim if succeeds { at < result <= end and @has_ready(at, result) }
  claim every layout: Layout {
    if (old self).follows(layout) and at < layout.original.bytes.size {
      number = layout.indexed.number_of(:byte(at))
      if layout.is_intact(number) {
        succeeds and layout.original.has_range(at, result, @piece(at, result))
      } else {
        fails or not layout.has_no_forgery()
      }
    }
  }

  edit current = @block_with(:byte(at))
  held = Extent.of_header(current.header)
  stop = min(end, held.bytes.end)
  current.unpack(at - held.bytes.start, stop - held.bytes.start) catch _ { fail held.damage() }
  stop
}

fn Reader.piece(self, at: Size, stop: Size) -> [u8] {
  require @has_ready(at, stop)

  claim never panics
  claim result.size == stop - at

  current = @current else never
  current.piece(at - current.header.place.offset, stop - current.header.place.offset)
}

fn Reader.has_ready(self, at: Size, stop: Size) -> Bool {
  current = @current else return false
  start = current.header.place.offset
  start <= at <= stop and current.has_ready(at - start, stop - start)
}

// Returns the record with this number. The first is number 0.
pub fn Reader.record(edit self, number: Int) -> List<u8> fails Error | S.Failure {
  claim every layout: Layout {
    if (old self).follows(layout) {
      (succeeds or not layout.can_read_record(number))
        and if succeeds and (layout.can_read_record(number) or layout.has_no_forgery()) {
          layout.original.has_record(number, result)
        }
    }
  }

  range = @record_range(number)
  @read(range.start, range.end - range.start)
}

// Passes the bytes of `count` records, from number `first` on, to `visit` in order. A piece has a
// block's worth at most, and records can share one. If a record is damaged or was interrupted, it
// fails as `record` would, after it has visited the records before that one.
pub fn Reader.records_with<S, E>(edit self, first: Int, count: Int, visit: fn([u8]) fails E)
    fails E | Error | S.Failure {
  // It never steps over a damaged block in which a record ends, even one that has no bytes.
  claim every layout: Layout {
    if (old self).follows(layout) and layout.has_no_forgery() and succeeds {
      layout.can_find_records(first, first + count)
    }
  }

  if first < 0 or count < 0 or count > @record_count() - first { fail Error.out_of_range }

  // This goes by the blocks where records end. One range for the whole run would step over a
  // record that was interrupted, and join its bytes to the next.
  end = first + count
  var number = first
  while number < end {
    invariant first <= number <= end
    invariant every layout: Layout {
      if (old self).follows(layout) and layout.has_no_forgery() {
        layout.can_find_records(first, number)
      }
    }

    decreases end - number

    (stop, range) = @next_records(number, end)
    @read_with(range.start, range.end - range.start, visit)
    number = stop
  }
}

// Finds the records from `first` on, and before `end`, that end in the same block. Returns the
// number that follows theirs, and where their bytes are, once it has checked all their blocks.
fn Reader.next_records(edit self, first: Size, end: Size) -> (Size, Range) fails Error | S.Failure {
  require first < end

  claim if succeeds { first < result.0 <= end }
  claim every layout: Layout {
    if (old self).follows(layout) and layout.has_no_forgery() and succeeds {
      layout.can_find_records(first, result.0)
        and result.1.start == layout.original.bound(first)
        and result.1.end == layout.original.bound(result.0)
    }
  }

  claim every layout: Layout {
    if (old self).follows(layout)
        and layout.is_undamaged()
        and end <= layout.original.record_count() {
      succeeds and layout.can_read(result.1.start, result.1.end)
    }
  }

  held = Extent.of_header(@block_with(:record(first)).header)
  stop = min(end, held.records.end)
  range = Range { start: @record_range(first).start, end: @record_range(stop - 1).end }
  prove held.bytes.start <= range.end
  proof layout.undamaged_runs_can_be_read(first, stop)
  @check_blocks(range.start, held.bytes.start)
  (stop, range)
}

// Checks the blocks with the bytes from `start` up to `end`, and unpacks none of them. So a record
// that spans blocks is known to be whole before any of it is visited, and needn't fit in memory.
fn Reader.check_blocks(edit self, start: Size, end: Size) fails Error | S.Failure {
  claim before Reader.fetch_block(_, span) { layout.overlaps(span, start, end) }
  claim every layout: Layout {
    if (old self).follows(layout) and layout.is_undamaged() and end <= @size() { succeeds }
  }

  var at = start
  while at < end {
    invariant start <= at
    decreases end - at

    at = Extent.of_header(@block_with(:byte(at)).header).bytes.end
  }
}

// Returns where a record is in the original, without unpacking any of its bytes. Use it to read
// part of a large record.
pub fn Reader.record_range(edit self, number: Int) -> Range fails Error | S.Failure {
  claim every layout: Layout {
    if (old self).follows(layout) {
      if layout.can_find_record(number) {
        succeeds
          and result.start == layout.original.bound(number)
          and result.end == layout.original.bound(number + 1)
      } else {
        fails or not layout.has_no_forgery()
      }
    }
  }

  // A record that ends in the current block is found there.
  claim if succeeds
      and old @current is some(before)
      and Extent.of_header(before.header).holds(:record(number)) {
    @current is some(current)
      and current.header == before.header
      and before.header.place.offset <= result.end
  }

  if number < 0 or number >= @record_count() { fail Error.out_of_range }

  edit current = @block_with(:record(number))
  (start, end) = current.record_bounds(number - current.header.place.first_record) catch _ {
    fail Extent.of_header(current.header).damage()
  }

  Range { start, end }
}

fn Reader.find(edit self, target: index.Target) -> index.Span fails Error | S.Failure {
  claim if succeeds { result.holds(target) }
  claim every layout: Layout {
    if (old self).follows(layout) and layout.indexed.end().is_past(target) {
      succeeds and result == layout.indexed.span(layout.indexed.number_of(target))
    }
  }

  span = @index.find(target, (at, size) => @stream.fetch(at, size)) catch index.Damaged(_) {
    fail Error.damaged_index
  }

  span else fail Error.out_of_range
}

// Returns the block that has the target, and fetches it unless it's the current one.
inline fn Reader.block_with(edit self, target: index.Target) -> edit block.Block
    fails Error | S.Failure {
  @move_to(target)
  @current else never
}

inline fn Reader.move_to(edit self, target: index.Target) fails Error | S.Failure {
  claim if succeeds {
    @current is some(current) and Extent.of_header(current.header).holds(target)
  }

  claim every layout: Layout {
    if (old self).follows(layout) and layout.indexed.end().is_past(target) {
      if succeeds {
        @is_at(layout, target)
      } else {
        not layout.is_intact(layout.indexed.number_of(target))
      }
    }
  }

  if @current is some(current) and Extent.of_header(current.header).holds(target) { return }

  span = @find(target)
  fetched = @fetch_block(span) else fail Extent.of_span(span).damage()
  @current = fetched
}

// Returns none if the block is damaged.
//
// A rebuilt index lists a whole lost stretch as one block, and fetching that for each record in it
// would take minutes. So a block over `trusted_size` is only fetched if its header is right. Each
// intact block raises that size to its own, so good reads seldom need the extra fetch. A trusted
// block that turns out damaged drops it to 0, since a lost stretch can be of the usual size too.
fn Reader.fetch_block(edit self, span: index.Span) -> block.Block? fails S.Failure {
  // The source is asked for this block's bytes, and no others.
  claim before Stream.fetch_reusing(_, position, size, _) {
    position == span.start.position and position + size == span.end.position
  }

  claim before Stream.fetch(_, position, size) {
    position == span.start.position and position + size <= span.end.position
  }

  claim every layout: Layout {
    every number in 0..layout.blocks.size {
      if (old self).follows(layout) and span == layout.indexed.span(number) {
        succeeds
          and if result is some(fetched) {
            was_opened(fetched, layout, number)
          } else {
            not layout.is_intact(number)
          }
      }
    }
  }

  size = span.end.position - span.start.position
  is_trusted = size <= @trusted_size
  is_worth_fetching =
    block.header_size <= size <= block.max_stored_size and (is_trusted or @has_header(span, size))
  fetched = if is_worth_fetching { @fetch_whole(span, size) } else { none }
  if fetched is not none {
    @trusted_size = max(@trusted_size, size)
  } else if is_trusted {
    @trusted_size = 0
  }

  fetched
}

// Whether the span starts with the header of the block that belongs there, in `size` bytes.
inline fn Reader.has_header(self, span: index.Span, size: Size) -> Bool fails S.Failure {
  bytes = @stream.fetch(span.start.position, block.header_size) else return false
  header = block.Header.parse(bytes) else return false
  header.stored_size() == size and is_expected(header, @index.stream_id, span)
}

// The new block takes over the current one's memory.
inline fn Reader.fetch_whole(edit self, span: index.Span, size: Size) -> block.Block?
    fails S.Failure {
  (spare, memory) = match @current.take() {
    some(previous) => previous.into_memory()
    none => (List<u8>(), block.Memory.new())
  }

  bytes = try @stream.fetch_reusing(span.start.position, size, spare)
  fetched = block.Block.open(bytes, memory) catch block.Damaged(_) { return none }
  if is_expected(fetched.header, @index.stream_id, span) { fetched } else { none }
}

// An intact block can still be the wrong one, if it was saved in another's place.
fn is_expected(header: block.Header, stream_id: u32, span: index.Span) -> Bool {
  header.stream_id == stream_id and Extent.of_header(header) == Extent.of_span(span)
}
