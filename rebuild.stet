// Makes a new index from the block headers.

part of seekable

// A new index. Append it to the stream, or pass it to `Reader.open_with_index`.
// - `complete`: the stream's end was found, so the index covers all of the original.
// - `cut_short`: it wasn't, so an unknown amount may be missing after the last block that was
//   found.
pub type Rebuilt = complete(List<u8>) | cut_short(List<u8>)

// How much is fetched at a time to look for a header.
const search_window = 16 << 10

data Found { position: Size, header: block.Header }

// Rebuilds the index of a stream whose own is damaged or was never written. It decodes nothing, and
// fetches only the headers, unless it has to search past damage. What can't be found keeps its
// offsets and record numbers, and a read of it fails with `damaged_block`.
pub fn rebuild_index<S: Source>(source: S) -> Rebuilt fails Error | S.Failure {
  size = source.stream_size()
  var found = search(source, 0, size, none, index.Point {}) else fail Error.no_blocks
  var builder = index.Builder.new()
  stream_id = found.header.stream_id

  while next_block(source, size, found, builder.end) is some(next) {
    decreases size - found.position

    if is_at_or_after(next.header, found.end()) { add_block(edit builder, found, next.position) }
    found = next
  }

  // A last block that was only partly written is left out, so the stream ends where it's whole.
  if found.end().position <= size { add_block(edit builder, found, size) }
  add_gap(edit builder, index.Point { ..builder.end, position: size })
  bytes = builder.finish(stream_id)
  if found.header.is_end() { :complete(bytes) } else { :cut_short(bytes) }
}

// Returns the block that comes after `found`, or one that should be taken in its place. `known` is
// where the blocks before `found` end.
fn next_block<S: Source>(source: S, size: Size, found: Found, known: index.Point) -> Found?
    fails S.Failure {
  claim if succeeds and is_at_or_after(found.header, known) and result is some(next) {
    found.position < next.position <= size and is_at_or_after(next.header, known)
  }

  // A block that skips ahead either follows damage, or is a later block's copy in the wrong place.
  is_certain = starts_at(found.header, known)
  if is_certain and found.header.is_end() { return none }

  end = found.end()
  stream_id = found.header.stream_id
  if header_at(source, end.position, size) is some(header)
      and header.stream_id == stream_id
      and starts_at(header, end) {
    return Found { position: end.position, header }
  }

  // The search starts inside this block, since some of its bytes may have been dropped.
  earliest = if is_certain { end } else { known }
  search(source, found.position + 1, size, stream_id, earliest)
}

fn header_at<S: Source>(source: S, position: Size, size: Size) -> block.Header? fails S.Failure {
  // The source may have grown since its size was taken, if it's still being written.
  if position + block.header_size > size { return none }
  block.Header.parse(try source.fetch(position, block.header_size))
}

// Returns the first intact header from `start` on whose contents don't come before `earliest`, and
// that has the stream's id if that's known.
fn search<S: Source>(
  source: S,
  start: Size,
  size: Size,
  stream_id: u32?,
  earliest: index.Point,
) -> Found? fails S.Failure {
  claim if succeeds and result is some(found) {
    start <= found.position <= size and is_at_or_after(found.header, earliest)
  }

  for position in start..size by search_window {
    // Windows overlap, so that a header which starts in one is all there.
    window_size = min(search_window + block.header_size - 1, size - position)
    window = try source.fetch(position, window_size)
    if window.size > window_size { panic("a Source returned more bytes than it was asked for") }

    var at = 0
    while window[at..].find_bytes(block.marker) is some(skipped) {
      at += skipped
      if block.Header.parse(window[at..]) is some(header)
          and header.stream_id == (stream_id else header.stream_id)
          and is_at_or_after(header, earliest) {
        return Found { position: position + at, header }
      }

      at += block.marker.size
    }
  }

  none
}

// Adds a block, and anything that's missing before it. Its stored bytes can't go past `limit`.
fn add_block(edit builder: index.Builder, found: Found, limit: Size) {
  place = found.header.place
  add_gap(edit builder, index.Point {
    position: found.position,
    offset: place.offset,
    record: place.first_record,
  })

  end = found.end()
  builder.add(index.Point { ..end, position: min(end.position, limit) })
}

// A gap is indexed as if it were a block. A reader finds no header there, and so reports damage.
fn add_gap(edit builder: index.Builder, end: index.Point) {
  if end != builder.end { builder.add(end) }
}

// Where the block ends, according to its header.
fn Found.end(self) -> index.Point {
  index.Point {
    position: @position + @header.stored_size(),
    offset: @header.place.offset + @header.size,
    record: @header.place.first_record + @header.record_count,
  }
}

fn starts_at(header: block.Header, point: index.Point) -> Bool {
  header.place.offset == point.offset and header.place.first_record == point.record
}

fn is_at_or_after(header: block.Header, point: index.Point) -> Bool {
  header.place.offset >= point.offset and header.place.first_record >= point.record
}
