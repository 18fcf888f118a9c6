// Makes a new index from the block headers.

part of seekable

// A new index. Append it to the stream, or pass it to `Reader.open_with_index`.
// - `complete`: the stream's end was found, so the index covers all of the original.
// - `cut_short`: it wasn't, so an unknown amount may be missing after the last block that was
//   found.
pub type Rebuilt = complete(List<u8>) | cut_short(List<u8>)

// How much is fetched at a time to look for a header.
const search_window = 16 << 10

data Found { position: Size, header: block.Header }

// Rebuilds the index of a stream whose own is damaged or was never written. It decodes nothing, and
// fetches only the headers, unless it has to search past damage. What can't be found keeps its
// offsets and record numbers, and a read of it fails with `damaged_block`.
pub fn rebuild_index<S: Source>(source: S) -> Rebuilt fails Error | S.Failure {
  size = source.stream_size()
  first = search(source, 0, size) else fail Error.no_blocks
  stream_id = first.header.stream_id

  // A block that skips ahead either follows damage, or is a later block's copy in the wrong place.
  // So each is held until the next one agrees with it.
  var builder = index.Builder.new(), held: Found? = none, next: Found? = first
  while next is some(found) {
    next = next_header(source, size, found)
    if found.header.stream_id != stream_id or not found.comes_after(builder.end) { continue }
    if not is_whole(source, size, found, next) { continue }

    if held is some(previous) and found.comes_after(previous.end()) {
      add_block(edit builder, previous)
    }

    held = found
    if found.header.is_end() and starts_at(found.header, builder.end) { break }
  }

  if held is some(last) { add_block(edit builder, last) }
  add_gap(edit builder, index.Point { ..builder.end, position: size })
  bytes = builder.finish(stream_id)
  if held is some(last) and last.header.is_end() { :complete(bytes) } else { :cut_short(bytes) }
}

// Returns the header of the block that follows on from `found`, or else the next intact one.
fn next_header<S: Source>(source: S, size: Size, found: Found) -> Found? fails S.Failure {
  claim if succeeds and result is some(next) { found.position < next.position <= size }

  position = found.end().position
  if header_at(source, position, size) is some(header) {
    next = Found { position, header }
    if next.follows_on_from(found) { return next }
  }

  // The search starts inside this block, since some of its bytes may have been dropped.
  search(source, found.position + 1, size)
}

// Whether all of a block was written. It was if its successor starts where it ends, and otherwise
// only its checksum can tell.
fn is_whole<S: Source>(source: S, size: Size, found: Found, next: Found?) -> Bool fails S.Failure {
  if next is some(following) and following.follows_on_from(found) { return true }

  // No block has a header inside it. Testing that first means that no byte is checked twice.
  stored_size = found.header.stored_size()
  if found.end().position > (next?.position else size) { return false }
  if stored_size > block.max_stored_size { return false }
  stored = source.fetch(found.position, stored_size) else return false
  _ = block.Block.open(stored) catch block.Damaged(_) { return false }
  true
}

fn header_at<S: Source>(source: S, position: Size, size: Size) -> block.Header? fails S.Failure {
  // The source may have grown since its size was taken, if it's still being written.
  if position + block.header_size > size { return none }
  block.Header.parse(try source.fetch(position, block.header_size))
}

// Returns the first intact header from `start` on.
fn search<S: Source>(source: S, start: Size, size: Size) -> Found? fails S.Failure {
  claim if succeeds and result is some(found) { start <= found.position <= size }

  for position in start..size by search_window {
    // Windows overlap, so that a header which starts in one is all there.
    window_size = min(search_window + block.header_size - 1, size - position)
    window = try source.fetch(position, window_size)
    if window.size > window_size { panic("a Source returned more bytes than it was asked for") }

    var at = 0
    while window[at..].find_bytes(block.marker) is some(skipped) {
      at += skipped
      if block.Header.parse(window[at..]) is some(header) {
        return Found { position: position + at, header }
      }

      at += block.marker.size
    }
  }

  none
}

// Adds a block, and anything that's missing before it.
fn add_block(edit builder: index.Builder, found: Found) {
  add_gap(edit builder, found.start())
  builder.add(found.end())
}

// A gap is indexed as if it were a block. A reader finds no header there, and so reports damage.
fn add_gap(edit builder: index.Builder, end: index.Point) {
  if end != builder.end { builder.add(end) }
}

fn Found.start(self) -> index.Point {
  index.Point {
    position: @position,
    offset: @header.place.offset,
    record: @header.place.first_record,
  }
}

// Where the block ends, according to its header.
fn Found.end(self) -> index.Point {
  index.Point {
    position: @position + @header.stored_size(),
    offset: @header.place.offset + @header.size,
    record: @header.place.first_record + @header.record_count,
  }
}

fn starts_at(header: block.Header, point: index.Point) -> Bool {
  header.place.offset == point.offset and header.place.first_record == point.record
}

// Whether it comes after the point, both in the source and in the original.
fn Found.comes_after(self, point: index.Point) -> Bool { point.is_at_or_before(@start()) }

fn Found.follows_on_from(self, previous: Found) -> Bool {
  @header.stream_id == previous.header.stream_id and @start() == previous.end()
}
