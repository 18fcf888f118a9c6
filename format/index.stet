// The two-level index at the end of a stream, which says which block has a byte or a record.
//
// A stream is its blocks, then the index's pages, then its top level, and then a trailer. A reader
// keeps the top level in memory, and fetches each page when it first needs it.
//
// A page has an entry for each of up to 128 blocks. An entry is three varints: the block's stored
// size, how many bytes of the original it holds, and how many records end in it.
//
// The top level has an entry for each page, with the totals of the same three numbers. Each is
// followed by the page's size as a u16, and its CRC-32C as a u32.
//
// The trailer's numbers are little-endian, as those two are:
//
//    0  u64      the size of the top level
//    8  u32      the CRC-32C of the top level
//   12  u32      the stream's id
//   16  u32      the CRC-32C of the trailer so far
//   20  6 bytes  the end marker, whose last byte is the format's version

import crc
import leb128

const blocks_per_page = 128
const max_entry_size = 3 * leb128.max_size
const trailer_size = 26
const end_marker: [u8] = [0xf5, 'S', 'e', 'I', 0xc1, 1]

// A page takes 1.5 KB in memory. This many cover 4 GiB at the default block size, and after that
// they take each other's places.
const max_kept_pages = 1024

pub type Damaged {}

// A point between two blocks: how many stored bytes, original bytes and record ends come before it.
pub data Point { position: Size = 0, offset: Size = 0, record: Size = 0 }

// What lies between two points, which is a block or the blocks of a page.
pub data Span { start: Point, end: Point }

// What to look for: the block that holds a byte, or the one in which a record ends.
pub type Target = byte(Size) | record(Size)

pub fn Point.is_past(self, target: Target) -> Bool {
  match target {
    :byte(offset) => @offset > offset
    :record(number) => @record > number
  }
}

pub fn Point.is_at_or_before(self, other: Point) -> Bool {
  @position <= other.position and @offset <= other.offset and @record <= other.record
}

pub fn Span.holds(self, target: Target) -> Bool {
  @end.is_past(target) and not @start.is_past(target)
}

fn put_entry(start: Point, end: Point, edit out: List<u8>) {
  require start.is_at_or_before(end)

  claim out.size <= old out.size + max_entry_size

  leb128.put(edit out, u64(end.position - start.position))
  leb128.put(edit out, u64(end.offset - start.offset))
  leb128.put(edit out, u64(end.record - start.record))
}

// Reads an entry that starts at the point `start`, and returns the point where it ends.
fn read_entry(start: Point, bytes: [u8], edit at: Int) -> Point? {
  claim if result is not none { 0 <= old at < at <= bytes.size }

  Point {
    position: try read_total(start.position, bytes, edit at),
    offset: try read_total(start.offset, bytes, edit at),
    record: try read_total(start.record, bytes, edit at),
  }
}

inline fn read_total(before: Size, bytes: [u8], edit at: Int) -> Size? {
  amount = try Size.of(try leb128.read(bytes, edit at))
  Size.of(before + amount)
}

// Collects an index as the blocks go by.
pub type Builder {
  pub readonly end: Point = Point {},
  pages: List<u8> = [],
  top: List<u8> = [],
  page: List<u8> = [],
  page_start: Point = Point {},
  page_entries: Size = 0,
}
  claim @page_start.is_at_or_before(@end)
  claim @page_entries <= blocks_per_page, @page.size <= @page_entries * max_entry_size

pub fn Builder.new() -> Builder { Builder {} }

// Adds a block that runs from the end of the last one to `end`.
pub fn Builder.add(edit self, end: Point) {
  require @end.is_at_or_before(end)

  claim @end == end

  if @page_entries == blocks_per_page { @end_page() }
  put_entry(@end, end, edit @page)
  @end = end
  @page_entries += 1
}

fn Builder.end_page(edit self) {
  put_entry(@page_start, @end, edit @top)
  @top.put_le16(u16(@page.size))
  @top.put_le32(crc.crc32c(0, @page))
  @pages.append(@page.take())
  @page_start = @end
  @page_entries = 0
}

// Returns the bytes that go after the last block.
pub fn Builder.finish(take self, stream_id: u32) -> List<u8> {
  var builder = take self
  if builder.page_entries > 0 { builder.end_page() }

  var trailer = List<u8>()
  trailer.put_le64(u64(builder.top.size))
  trailer.put_le32(crc.crc32c(0, builder.top))
  trailer.put_le32(stream_id)
  trailer.put_le32(crc.crc32c(0, trailer))
  concat([builder.pages, builder.top, trailer, end_marker])
}

// Where a page is. Its start counts from the end of the blocks.
data PageLocation { start: Size, size: u16, checksum: u32 }

// How far a point is from its page's start, in half the memory of a Point.
data Distance { position: u32, offset: u32, record: u32 }

// The points between the blocks of the page with this number.
data KeptPage { number: Size, points: List<Distance> }

// An index that's open for reading. `page_points` has the points between pages, and `kept` has
// pages that have been used, each at its number modulo `max_kept_pages`.
pub type Index {
  pub readonly stream_id: u32,
  pub readonly end: Point,
  pages: List<PageLocation>,
  page_points: List<Point>,
  kept: List<KeptPage?>,
} where page_points.size == pages.size + 1, kept.size == min(pages.size, max_kept_pages)
  claim every page in @pages { @end.position + page.start <= Size.largest() }

// Reads the trailer and the top level. `fetch(position, size)` returns some of the stream's bytes,
// or none if it doesn't have them all.
pub fn Index.open<E>(stream_size: Size, fetch: fn(Size, Size) -> List<u8>? fails E) -> Index {
  trailer_start = Size.of(stream_size - trailer_size) else fail Damaged {}
  trailer = fetch(trailer_start, trailer_size) else fail Damaged {}
  if trailer.size != trailer_size or not trailer.ends_with(end_marker) { fail Damaged {} }
  if trailer.load_le32(16) != crc.crc32c(0, trailer[..16]) { fail Damaged {} }
  top_size = Size.of(trailer.load_le64(0)) else fail Damaged {}
  top_start = Size.of(trailer_start - top_size) else fail Damaged {}
  top = fetch(top_start, top_size) else fail Damaged {}
  if trailer.load_le32(8) != crc.crc32c(0, top) { fail Damaged {} }

  var pages = List<PageLocation>(), page_points: List<Point> = [Point {}]
  var end = Point {}, pages_size: Size = 0, at = 0
  while at < top.size {
    invariant every page in pages { page.start <= pages_size }

    end = read_entry(end, top, edit at) else fail Damaged {}
    if at > top.size - 6 { fail Damaged {} }
    page = PageLocation {
      start: pages_size,
      size: top.load_le16(at),
      checksum: top.load_le32(at + 2),
    }

    at += 6
    pages_size = Size.of(pages_size + page.size) else fail Damaged {}
    pages.push(page)
    page_points.push(end)
  }

  // If bytes were added or lost, or this trailer is of a stream inside a block, no position is
  // right.
  if end.position + pages_size != top_start { fail Damaged {} }
  kept = List<KeptPage?>.filled(min(pages.size, max_kept_pages), none)
  Index { stream_id: trailer.load_le32(12), end, pages, page_points, kept }
}

// Returns the span of the block that has the target, or none if that's past the end of the stream.
pub fn Index.find<E>(
  edit self,
  target: Target,
  fetch: fn(Size, Size) -> List<u8>? fails E,
) -> Span? {
  claim if succeeds and result is some(span) { span.holds(target) }

  (number, page_span) = try find_span(
    Span { start: Point {}, end: @end },
    @page_points.size,
    n => @page_points[n],
    target,
  )
  slot = number % max_kept_pages
  if @kept[slot] is some(kept) and kept.number == number {
    (_, span) = find_span(
      page_span,
      kept.points.size,
      n => page_span.start.plus(kept.points[n]),
      target,
    ) else fail Damaged {}
    return span
  }

  page = @pages[number]
  bytes = fetch(@end.position + page.start, page.size) else fail Damaged {}
  if crc.crc32c(0, bytes) != page.checksum { fail Damaged {} }
  points = read_page(bytes, page_span) else fail Damaged {}

  // Only a gap of gigabytes in a rebuilt index makes a page too long to keep.
  if distances_from(page_span.start, points) is some(distances) {
    @kept[slot] = KeptPage { number, points: distances }
  }

  (_, span) = find_span(page_span, points.size, n => points[n], target) else fail Damaged {}
  span
}

fn distances_from(start: Point, points: [Point]) -> List<Distance>? {
  var distances = List<Distance>()
  distances.reserve_exact(points.size)
  for point in points {
    distances.push(Distance {
      position: try u32.of(point.position - start.position),
      offset: try u32.of(point.offset - start.offset),
      record: try u32.of(point.record - start.record),
    })
  }

  distances
}

inline fn Point.plus(self, distance: Distance) -> Point fails Damaged {
  Point {
    position: Size.of(@position + distance.position) else fail Damaged {},
    offset: Size.of(@offset + distance.offset) else fail Damaged {},
    record: Size.of(@record + distance.record) else fail Damaged {},
  }
}

// Returns the points between a page's blocks, or none if they don't add up to the page's span.
fn read_page(bytes: [u8], span: Span) -> List<Point>? {
  var points: List<Point> = [span.start], end = span.start, at = 0
  points.reserve(blocks_per_page)
  while at < bytes.size {
    end = try read_entry(end, bytes, edit at)
    points.push(end)
  }

  if end == span.end { points } else { none }
}

// Returns the number and the span of the gap between two of `count` points that holds the target.
// `whole` runs from the first to the last, which saves loading those two.
inline fn find_span<E>(
  whole: Span,
  count: Size,
  point_at: fn(Size) -> Point fails E,
  target: Target,
) -> (Size, Span)? {
  claim if succeeds and result is some((number, span)) { number + 1 < count and span.holds(target) }

  if count < 2 or not whole.holds(target) { return none }
  var low: Size = 0, high: Size = count - 1, span = whole

  // Most blocks are about the same size, so the search starts at a guess and its neighbors.
  guess = (span.share_before(target) * F64(high)).to_int_clamped(0, high)
  var tries = 0
  while high - low > 1 {
    middle = if tries < 3 { guess.clamp(low + 1, high - 1) } else { (low + high) / 2 }
    point = point_at(middle)
    if point.is_past(target) {
      (high, span.end) = (middle, point)
    } else {
      (low, span.start) = (middle, point)
    }

    tries += 1
  }

  (low, span)
}

// How much of the span comes before the target, from 0 to 1.
fn Span.share_before(self, target: Target) -> F64 {
  match target {
    :byte(offset) => F64(offset - @start.offset) / F64(@end.offset - @start.offset)
    :record(number) => F64(number - @start.record) / F64(@end.record - @start.record)
  }
}
