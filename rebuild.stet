// Makes a new index from the block headers.

part of seekable

// A new index. Append it to the stream, or pass it to `Reader.open_with_index`.
// - `complete`: the stream's end was found, so the index covers all of the original.
// - `cut_short`: it wasn't, so an unknown amount may be missing after the last block that was
//   found.
pub type Rebuilt = complete(List<u8>) | cut_short(List<u8>)

// How much is fetched at a time to look for a header.
const search_window = 16 << 10

data Found { position: Size, header: block.Header }

// Rebuilds the index of a stream whose own is damaged or was never written. It decodes nothing, and
// fetches only the headers, unless it has to search past damage. What can't be found keeps its
// offsets and record numbers, and a read of it fails with `damaged_block`.
//
// With a `stream_id`, it rebuilds that stream wherever it lies, and any other's blocks count as
// damage.
pub fn rebuild_index<S: Source>(source: S, stream_id: u32? = none) -> Rebuilt
    fails Error | S.Failure {
  size = source.stream_size()
  first = search(source, 0, size, found => found.matches(stream_id)) else fail Error.no_blocks
  var builder = index.Builder.new()
  var blocks = walk(source, size, stream_id, first, edit builder), is_complete = false

  // What's left may be in any order, and needn't all be this stream's.
  chosen = choose_stream(first, blocks)
  blocks.retain(found => found.header.stream_id == chosen and found.comes_after(builder.end))
  prove end_within(blocks, size)
  drop_leftovers(edit blocks)
  prove end_within(blocks, size)
  for number in longest_rising(blocks.map(found => progress(found.start()))) {
    // The index never passes the end of the source, so the last gap can't go backward.
    invariant builder.end.position <= size

    found = blocks[number]

    // Blocks can only overlap if they're from two streams with the same id.
    if not found.comes_after(builder.end) { continue }
    add_gap(edit builder, found.start())
    builder.add(found.end())
    is_complete = found.header.is_end()
  }

  add_gap(edit builder, index.Point { ..builder.end, position: size })
  bytes = builder.finish(chosen)
  if is_complete { :complete(bytes) } else { :cut_short(bytes) }
}

// Goes through the source's whole blocks. Those with data or records that come before any damage
// go straight into the index, which takes far less memory. It returns the others.
fn walk<S: Source>(
  source: S,
  size: Size,
  named: u32?,
  first: Found,
  edit builder: index.Builder,
) -> List<Found> fails S.Failure {
  require first.position <= size, builder.end.position <= size

  claim if succeeds { builder.end.position <= size and end_within(result, size) }

  var others = List<Found>(), next: Found? = first
  while next is some(found) {
    // Whatever a header says, nothing that's kept runs past the end of the source.
    invariant builder.end.position <= size, end_within(others, size)
    invariant next is none or (next is some(ahead) and ahead.position <= size)
    decreases if next is some(ahead) { size + 1 - ahead.position } else { 0 }

    is_in_place = found.header.stream_id == first.header.stream_id and found.start() == builder.end
    next = if is_in_place and found.header.is_end() {
      none
    } else {
      next_header(source, size, named, found)
    }

    if not is_whole(source, size, found, next) { continue }

    if is_in_place and not found.header.is_end() {
      builder.add(found.end())
    } else {
      others.push(found)
    }
  }

  others
}

spec fn end_within(blocks: [Found], size: Size) -> Bool {
  every found in blocks { found.position + found.header.stored_size() <= size }
}

// Returns the id of the stream that the source is meant to hold. That's the first header's, unless
// it's a stray piece over the start of a stream that has more blocks.
fn choose_stream(first: Found, blocks: [Found]) -> u32 {
  var chosen = first.header.stream_id
  if progress(first.start()) == 0 { return chosen }

  var most = blocks.count(found => found.header.stream_id == chosen)
  for stream_id, own in blocks.group_by(found => found.header.stream_id) {
    // A stream that has its own start was appended. One that's further along is left over.
    start = own[0].start()
    if own.size > most and progress(start) > 0 and start.offset <= first.start().offset {
      (chosen, most) = (stream_id, own.size)
    }
  }

  chosen
}

// Drops what follows the stream's end and goes past it, which is left from a longer stream.
inline fn drop_leftovers(edit blocks: List<Found>) {
  last = blocks.first_where(found => found.header.is_end()) else return
  blocks.retain(
    found => found.position < last.position or progress(found.end()) <= progress(last.end())
  )
}

// A number that rises from each of a stream's blocks to the next, even if one has no bytes.
fn progress(point: index.Point) -> Int { point.offset + point.record }

// Returns the indexes of as many of the values as can be picked in rising order. An index has to
// list blocks in the order that they're stored, so this loses the fewest. A tie goes to the series
// that ends first, since a stream comes before any leftovers.
fn longest_rising(values: [Int]) -> List<Size> {
  claim every number in result { number < values.size }

  // For each length, the lowest value that ends a rising series of that length so far. For each
  // value, the length of the longest series that it ends.
  var lowest = List<Int>(), lengths = List<Int>()
  for value in values {
    shorter = lowest.partition_point(low => low < value)
    if shorter == lowest.size { lowest.push(value) } else { lowest[shorter] = value }
    lengths.push(shorter + 1)
  }

  // Going back, the nearest value that ends a series of the next length down is always lower.
  lengths.truncate((lengths.find(lowest.size) else return []) + 1)
  var picked = List<Size>()
  for number, length in reverse lengths {
    if length == lowest.size - picked.size { picked.push(number) }
  }

  picked.reverse()
  picked
}

// Returns the header of the block that follows on from `found`, or else the next intact one. If a
// stream is named, it has to be that stream's.
fn next_header<S: Source>(source: S, size: Size, named: u32?, found: Found) -> Found?
    fails S.Failure {
  claim if succeeds and result is some(next) { found.position < next.position <= size }

  position = found.end().position
  if header_at(source, position, size) is some(header) {
    next = Found { position, header }
    if next.follows_on_from(found) { return next }
  }

  // The search starts inside this block, since some of its bytes may have been dropped.
  search(source, found.position + 1, size, later => later.matches(named))
}

// Whether all of a block was written. It was if its successor starts where it ends, and otherwise
// only its checksum can tell.
fn is_whole<S: Source>(source: S, size: Size, found: Found, next: Found?) -> Bool fails S.Failure {
  require next is none or (next is some(following) and following.position <= size)

  claim if succeeds and result { found.position + found.header.stored_size() <= size }

  if next is some(following) and following.follows_on_from(found) { return true }

  // No block has a header inside it. Testing that first means that no byte is checked twice.
  stored_size = found.header.stored_size()
  if found.end().position > (next?.position else size) { return false }
  if stored_size > block.max_stored_size { return false }
  stored = source.fetch(found.position, stored_size) else return false
  _ = block.Block.open(stored) catch block.Damaged(_) { return false }
  true
}

fn header_at<S: Source>(source: S, position: Size, size: Size) -> block.Header? fails S.Failure {
  // The source may have grown since its size was taken, if it's still being written.
  if position + block.header_size > size { return none }
  block.Header.parse(try source.fetch(position, block.header_size))
}

// Returns the first intact header from `start` on that's wanted.
fn search<S: Source>(source: S, start: Size, size: Size, is_wanted: fn(Found) -> Bool) -> Found?
    fails S.Failure {
  claim if succeeds and result is some(found) { start <= found.position <= size }

  for position in start..size by search_window {
    // Windows overlap, so that a header which starts in one is all there.
    window_size = min(search_window + block.header_size - 1, size - position)
    window = try source.fetch(position, window_size)
    if window.size > window_size { panic("a Source returned more bytes than it was asked for") }

    var at = 0
    while window[at..].find_bytes(block.marker) is some(skipped) {
      at += skipped
      if block.Header.parse(window[at..]) is some(header) {
        found = Found { position: position + at, header }
        if is_wanted(found) { return found }
      }

      at += block.marker.size
    }
  }

  none
}

// A gap is indexed as if it were a block. A reader finds no header there, and so reports damage.
fn add_gap(edit builder: index.Builder, end: index.Point) {
  if end != builder.end { builder.add(end) }
}

fn Found.start(self) -> index.Point {
  index.Point {
    position: @position,
    offset: @header.place.offset,
    record: @header.place.first_record,
  }
}

// Where the block ends, according to its header.
fn Found.end(self) -> index.Point {
  index.Point {
    position: @position + @header.stored_size(),
    offset: @header.place.offset + @header.size,
    record: @header.place.first_record + @header.record_count,
  }
}

// Whether it's a block of the stream that's named. If none is, any block matches.
fn Found.matches(self, named: u32?) -> Bool { named is none or named == @header.stream_id }

// Whether it comes after the point, both in the source and in the original.
fn Found.comes_after(self, point: index.Point) -> Bool { point.is_at_or_before(@start()) }

fn Found.follows_on_from(self, previous: Found) -> Bool {
  @header.stream_id == previous.header.stream_id and @start() == previous.end()
}
