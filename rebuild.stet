// Makes a new index from the block headers.

part of seekable

// A new index. Append it to the stream, or pass it to `Reader.open_with_index`.
// - `complete`: the stream's end was found, so the index covers all of the original.
// - `cut_short`: it wasn't, so an unknown amount may be missing after the last block that was
//   found.
pub type Rebuilt = complete(List<u8>) | cut_short(List<u8>)

// One of several streams in a source: its id, the position of its first intact header, and how many
// intact headers it has, counting that of the empty block at its end.
pub data FoundStream { id: u32, position: Size, header_count: Size }

// How much is fetched at a time to look for a header.
const search_window = 16 << 10

// A block's intact header, and where it is in the source. The rest of the block may not be there.
data LocatedHeader { position: Size, header: block.Header }

// Rebuilds the index of a stream whose own is damaged or was never written. It decodes nothing, and
// fetches only the headers, unless it has to search past damage. What can't be found keeps its
// offsets and record numbers, and a read of it fails with `damaged_block`.
//
// With a `stream_id`, it rebuilds that stream wherever it lies, and any other's blocks count as
// damage. With none, it searches past the stream's end too, and fails with `several_streams` if it
// finds a header with another id. It doesn't look inside a block whose successor is in place.
pub fn rebuild_index<S: Source>(source: S, stream_id: u32? = none) -> Rebuilt
    fails Error | S.Failure {
  claim if succeeds and stream_id is some(id) {
    match result {
      :complete(bytes) | :cut_short(bytes) => index.ends_with_id(bytes, id)
    }
  }

  size = source.stream_size()
  survey = Survey.of(source, size, stream_id)
  end = survey.end_block()
  var builder = take survey.builder
  if end is some(found) { builder.add(found.end()) }
  add_gap(edit builder, index.Point { ..builder.end, position: size })
  bytes = builder.finish(survey.first.header.stream_id)
  if end is not none { :complete(bytes) } else { :cut_short(bytes) }
}

// What's been found of a stream: its first intact header, its last whole block, and an index of all
// that comes before the empty block at its end.
type Survey {
  first: LocatedHeader,
  last: LocatedHeader? = none,
  builder: index.Builder = index.Builder.new(),
}

fn Survey.of<S: Source>(source: S, size: Size, named: u32?) -> Survey fails Error | S.Failure {
  claim if succeeds { result.first.matches(named) and result.is_within(size) }

  first = search(source, 0, size, found => found.matches(named)) else fail Error.no_blocks
  var survey = Survey { first }
  var blocks = walk(source, size, named, edit survey)

  // What's left may be in any order.
  blocks.retain(found => found.comes_after(survey.builder.end))
  for number in longest_rising(blocks) {
    // The index never passes the end of the source, so the last gap can't go backward.
    invariant survey.is_within(size), survey.first == first

    found = blocks[number]

    // Blocks can only overlap if they're from two streams with the same id.
    if found.comes_after(survey.builder.end) { survey.add(found) }
  }

  survey
}

inline fn Survey.add(edit self, found: LocatedHeader) {
  add_gap(edit @builder, found.start())
  if not found.header.is_end() { @builder.add(found.end()) }
  @last = found
}

// The empty block at the stream's end, if that was found.
fn Survey.end_block(self) -> LocatedHeader? {
  if @last is some(last) and last.header.is_end() { last } else { none }
}

// Whether the block starts just where the survey has got to, and has data or records.
fn Survey.is_continued_by(self, found: LocatedHeader) -> Bool {
  found.start() == @builder.end and not found.header.is_end()
}

// The same, for the empty block at the stream's end.
fn Survey.is_ended_by(self, found: LocatedHeader) -> Bool {
  found.start() == @builder.end and found.header.is_end()
}

// Whether the index stops at the last block, and nothing runs past the end of the source.
spec fn Survey.is_within(self, size: Size) -> Bool {
  @first.position <= size
    and if @last is some(last) {
      last.position + last.header.stored_size() <= size
        and @builder.end == if last.header.is_end() { last.start() } else { last.end() }
    } else {
      @builder.end == index.Point {}
    }
}

// Goes from header to header, starting at the survey's first. It fails at one of another stream,
// and leaves out a block that isn't whole. Blocks with data or records that come before any damage
// go straight into the survey, which takes far less memory. It returns the others.
fn walk<S: Source>(source: S, size: Size, named: u32?, edit survey: Survey) -> List<LocatedHeader>
    fails Error | S.Failure {
  proved require survey.is_within(size)
  claim survey.first == old survey.first
  claim if succeeds { survey.is_within(size) and end_within(result, size) }

  var others = List<LocatedHeader>(), next: LocatedHeader? = survey.first
  while next is some(found) {
    // Whatever a header says, nothing that's kept runs past the end of the source.
    invariant survey.is_within(size), end_within(others, size)
    decreases if next is some(ahead) { size + 1 - ahead.position } else { 0 }

    refuse_another_stream(source, size, survey.first, found)
    next = if survey.is_ended_by(found) {
      header_after_end(source, size, named, found)
    } else {
      next_header(source, size, named, found)
    }

    if not is_whole(source, size, found, next) { continue }
    if survey.is_continued_by(found) { survey.add(found) } else { others.push(found) }
  }

  others
}

spec fn end_within(blocks: [LocatedHeader], size: Size) -> Bool {
  every found in blocks { found.position + found.header.stored_size() <= size }
}

// A walk only meets another stream's header if none was named, and it never chooses between them.
fn refuse_another_stream<S: Source>(
  source: S,
  size: Size,
  first: LocatedHeader,
  found: LocatedHeader,
) fails Error | S.Failure {
  if found.header.stream_id != first.header.stream_id {
    fail Error.several_streams(list_streams(source, size))
  }
}

// Lists the streams in the order that they first appear. This reads the whole source.
fn list_streams<S: Source>(source: S, size: Size) -> List<FoundStream> fails S.Failure {
  var streams = Map<u32, FoundStream>(), scan = HeaderScan.new(0, size)
  while scan.next(source) is some(found) {
    // No count overflows, since no two headers start at the same byte.
    invariant every _, stream in streams { stream.header_count <= scan.from }
    decreases size - scan.from

    id = found.header.stream_id
    new = FoundStream { id, position: found.position, header_count: 0 }
    streams.get_or_insert(id, new).header_count += 1
  }

  streams.values()
}

// A number that rises from each of a stream's blocks to the next, even if one has no bytes.
fn progress(point: index.Point) -> Int { point.offset + point.record }

// Returns the indexes of as many of the blocks as can be picked in rising order. An index has to
// list blocks in the order that they're stored, so this loses the fewest. A tie goes to the series
// that ends first, since a stream comes before any leftovers.
//
// What follows the stream's end and goes past it is left from a longer stream. But an empty block
// is only the end while no other series is as long as its own. Otherwise it's a stray copy, which
// carrying on leaves in the file, and it mustn't hide the records that are added then.
fn longest_rising(blocks: [LocatedHeader]) -> List<Size> {
  proved require end_within(blocks, Size.largest())
  claim never panics
  claim every number in result { number < blocks.size }

  // For each length, the lowest progress at which the last block of such a series starts so far.
  // For each block, the length of the longest series that it ends, or 0 if it's left out.
  var lowest = List<Int>(), lengths = List<Int>(), end: Int? = none
  for found in blocks {
    start = progress(found.start())
    shorter = lowest.partition_point(low => low < start)
    is_leftover = end is some(limit) and progress(found.end()) > limit
    if is_leftover or (found.header.is_end() and shorter < lowest.size) {
      lengths.push(0)
      continue
    }

    if shorter == lowest.size { lowest.push(start) } else { lowest[shorter] = start }
    lengths.push(shorter + 1)
    if shorter + 1 == lowest.size {
      end = if found.header.is_end() { start } else { none }
    }
  }

  // Going back, the nearest block that ends a series of the next length down is always lower.
  lengths.truncate((lengths.find(lowest.size) else return []) + 1)
  var picked = List<Size>()
  for number, length in reverse lengths {
    if length > 0 and length == lowest.size - picked.size { picked.push(number) }
  }

  picked.reverse()
  picked
}

// Returns the header of the block that follows on from `found`, or else the next intact one. If a
// stream is named, it has to be that stream's.
fn next_header<S: Source>(
  source: S,
  size: Size,
  named: u32?,
  found: LocatedHeader,
) -> LocatedHeader? fails S.Failure {
  claim if succeeds and result is some(next) { found.position < next.position <= size }

  position = found.end().position
  if header_at(source, position, size) is some(header) {
    next = LocatedHeader { position, header }
    if next.follows_on_from(found) { return next }
  }

  // The search starts inside this block, since some of its bytes may have been dropped.
  search(source, found.position + 1, size, later => later.matches(named))
}

// Once a stream has ended in place, all that matters is whether another follows it, and then only
// if none was named. Returns that stream's first header.
fn header_after_end<S: Source>(
  source: S,
  size: Size,
  named: u32?,
  end: LocatedHeader,
) -> LocatedHeader? fails S.Failure {
  claim if succeeds and result is some(next) { end.position < next.position <= size }

  if named is not none { return none }
  search(source, end.position + 1, size, later => later.header.stream_id != end.header.stream_id)
}

// Whether all of a block was written. It was if its successor starts where it ends, and otherwise
// only its checksum can tell.
fn is_whole<S: Source>(source: S, size: Size, found: LocatedHeader, next: LocatedHeader?) -> Bool
    fails S.Failure {
  require next is none or (next is some(following) and following.position <= size)

  claim if succeeds and result { found.position + found.header.stored_size() <= size }

  if next is some(following) and following.follows_on_from(found) { return true }

  // No block has a header inside it. Testing that first means that no byte is checked twice.
  stored_size = found.header.stored_size()
  if found.end().position > (next?.position else size) { return false }
  if stored_size > block.max_stored_size { return false }
  stored = source.fetch(found.position, stored_size) else return false
  opened = block.Block.open(stored) catch block.Damaged(_) { return false }

  // Carrying on may have replaced the block since its header was read.
  opened.header == found.header
}

fn header_at<S: Source>(source: S, position: Size, size: Size) -> block.Header? fails S.Failure {
  // The source may have grown since its size was taken, if it's still being written.
  if position + block.header_size > size { return none }
  block.Header.parse(try source.fetch(position, block.header_size))
}

// Returns the first intact header from `start` on that's wanted.
fn search<S: Source>(
  source: S,
  start: Size,
  size: Size,
  is_wanted: pure fn(LocatedHeader) -> Bool,
) -> LocatedHeader? fails S.Failure {
  claim if succeeds and result is some(found) {
    start <= found.position <= size and is_wanted(found)
  }

  var scan = HeaderScan.new(start, size)
  while scan.next(source) is some(found) {
    decreases size - scan.from

    if is_wanted(found) { return found }
  }

  none
}

// Goes through the intact headers in a source's first `size` bytes, a window at a time. It has
// dealt with those that start before `from`.
type HeaderScan { size: Size, from: Size, window: Window, next_window: Int }
  claim @window.position <= @from <= @window.end()
  claim @from <= @next_window
  claim @window.bytes.is_empty()
    or @window.end() <= min(@size, @next_window + block.header_size - 1)

fn HeaderScan.new(start: Size, size: Size) -> HeaderScan {
  claim result.from == start, result.size == size

  HeaderScan {
    size,
    from: start,
    window: Window { position: start, bytes: [] },
    next_window: start,
  }
}

fn HeaderScan.next<S: Source>(edit self, source: S) -> LocatedHeader? fails S.Failure {
  claim @size == old @size
  claim if succeeds and result is some(found) { old @from <= found.position < @from <= @size }

  loop {
    decreases @size + search_window - @next_window

    if @window.first_header(@from) is some(found) {
      @from = found.position + 1
      return found
    }

    if @next_window >= @size { return none }
    @window = try Window.fetch(source, @next_window, @size)
    @from = @next_window
    @next_window += search_window
  }
}

// The source's bytes from `position` on. Windows overlap, so that a header which starts in the
// first `search_window` bytes of one is all there.
data Window { position: Size, bytes: List<u8> }
  where bytes.size < search_window + block.header_size, position + bytes.size <= Size.largest()

spec fn Window.end(self) -> Int { @position + @bytes.size }

fn Window.fetch<S: Source>(source: S, position: Size, size: Size) -> Window? fails S.Failure {
  require position <= size

  claim if succeeds and result is some(window) {
    window.position == position and position + window.bytes.size <= size
  }

  window_size = min(search_window + block.header_size - 1, size - position)
  bytes = try source.fetch(position, window_size)
  if bytes.size > window_size { panic("a Source returned more bytes than it was asked for") }
  Window { position, bytes }
}

// Returns the first intact header from this position in the source on.
fn Window.first_header(self, from: Size) -> LocatedHeader? {
  require @position <= from <= @position + @bytes.size

  claim if result is some(found) {
    from <= found.position <= @position + @bytes.size - block.header_size
  }

  var at = from - @position
  while @bytes[at..].find_bytes(block.marker) is some(skipped) {
    at += skipped
    if block.Header.parse(@bytes[at..]) is some(header) {
      return LocatedHeader { position: @position + at, header }
    }

    at += block.marker.size
  }

  none
}

// A gap is indexed as if it were a block. A reader finds no header there, and so reports damage.
fn add_gap(edit builder: index.Builder, end: index.Point) {
  if end != builder.end { builder.add(end) }
}

fn LocatedHeader.start(self) -> index.Point {
  held = Extent.of_header(@header)
  index.Point { position: @position, offset: held.bytes.start, record: held.records.start }
}

// Where the block ends, according to its header.
fn LocatedHeader.end(self) -> index.Point {
  held = Extent.of_header(@header)
  position = @position + @header.stored_size()
  index.Point { position, offset: held.bytes.end, record: held.records.end }
}

// Whether it's a block of the stream that's named. If none is, any block matches.
fn LocatedHeader.matches(self, named: u32?) -> Bool { named is none or named == @header.stream_id }

// Whether it comes after the point, both in the source and in the original.
fn LocatedHeader.comes_after(self, point: index.Point) -> Bool { point.is_at_or_before(@start()) }

fn LocatedHeader.follows_on_from(self, previous: LocatedHeader) -> Bool {
  @header.stream_id == previous.header.stream_id and @start() == previous.end()
}
