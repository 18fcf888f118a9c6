// The two-level index at the end of a stream, which says which block has a byte or a record.
//
// A stream is its blocks, then the index's pages, then its top level, and then a trailer. A reader
// keeps the top level in memory, and fetches each page when it first needs it.
//
// A page has an entry for each of up to 128 blocks. An entry is three varints: the block's stored
// size, how many bytes of the original it holds, and how many records end in it.
//
// The top level has an entry for each page, with the totals of the same three numbers. Each is
// followed by the page's size as a u16, and its CRC-32C as a u32.
//
// The trailer's numbers are little-endian, as those two are:
//
//    0  u64      the size of the top level
//    8  u32      the CRC-32C of the top level
//   12  u32      the stream's id
//   16  u32      the CRC-32C of the trailer so far
//   20  6 bytes  the end marker, whose last byte is the format's version

part proofs/index

import crc
import leb128

const blocks_per_page = 128
const max_entry_size = 3 * leb128.max_size
const trailer_size = 26
const end_marker: [u8] = [0xf5, 'S', 'e', 'I', 0xc1, 1]

// A page takes 1.5 KB in memory. This many cover 4 GiB at the default block size, and after that
// they take each other's places.
const max_kept_pages = 1024

pub type Damaged {}

// A point between two blocks: how many stored bytes, original bytes and record ends come before it.
pub data Point { position: Size = 0, offset: Size = 0, record: Size = 0 }

// What lies between two points, which is a block or the blocks of a page.
pub data Span { start: Point, end: Point }

// What to look for: the block that holds a byte, or the one in which a record ends.
pub type Target = byte(Size) | record(Size)

pub fn Point.is_past(self, target: Target) -> Bool {
  match target {
    :byte(offset) => @offset > offset
    :record(number) => @record > number
  }
}

pub fn Point.is_at_or_before(self, other: Point) -> Bool {
  @position <= other.position and @offset <= other.offset and @record <= other.record
}

pub fn Span.holds(self, target: Target) -> Bool {
  @end.is_past(target) and not @start.is_past(target)
}

// A stream's bytes and id, and the points before, between and after its blocks.
pub spec data Indexed { stream: List<u8>, stream_id: u32, points: List<Point> }

// Whether the stream ends with the index of those points. It says nothing of the blocks' own bytes.
// `Builder` and `Index` are each proved against this.
pub spec fn Indexed.has_index(self) -> Bool {
  position = nth(@points, @points.size - 1).position
  position <= @stream.size and spells(@stream[position..], @stream_id, @points)
}

pub spec fn spells(bytes: [u8], stream_id: u32, points: [Point]) -> Bool {
  opaque

  claim if result { are_in_order(points) }

  (pages, top) = (pages_of(points, page_count(points)), top_of(points, page_count(points)))
  are_in_order(points)
    and bytes.size == pages.size + top.size + trailer_size
    and bytes[..pages.size] == pages
    and bytes[pages.size..pages.size + top.size] == top
    and is_trailer(bytes[pages.size + top.size..], top, stream_id)
}

pub spec fn are_in_order(points: [Point]) -> Bool {
  points.size > 0 and points[0] == Point {} and every j in 0..points.size {
    every i in 0..j { points[i].is_at_or_before(points[j]) }
  }
}

pub spec fn nth(points: [Point], i: Int) -> Point {
  if 0 <= i < points.size { points[i] } else { Point {} }
}

spec fn page_count(points: [Point]) -> Int { (points.size - 1).ceil_div(blocks_per_page) }

// How many blocks come before the page with this number.
spec fn edge(points: [Point], number: Int) -> Int { min(number * blocks_per_page, points.size - 1) }

spec fn entry_of(start: Point, end: Point) -> [u8] {
  leb128.encoding(max(end.position - start.position, 0))
    + leb128.encoding(max(end.offset - start.offset, 0))
    + leb128.encoding(max(end.record - start.record, 0))
}

// The entries of the blocks between two of the points.
spec fn entries_of(points: [Point], first: Int, last: Int) -> [u8] {
  decreases max(last - first, 0)

  if last <= first { return [] }
  entries_of(points, first, last - 1) + entry_of(nth(points, last - 1), nth(points, last))
}

spec fn page_of(points: [Point], number: Int) -> [u8] {
  entries_of(points, edge(points, number), edge(points, number + 1))
}

// The first `count` pages, and their entries in the top level.
spec fn pages_of(points: [Point], count: Int) -> [u8] {
  if count <= 0 { [] } else { pages_of(points, count - 1) + page_of(points, count - 1) }
}

spec fn top_of(points: [Point], count: Int) -> [u8] {
  if count <= 0 { return [] }
  top_of(points, count - 1)
    + entry_of(nth(points, edge(points, count - 1)), nth(points, edge(points, count)))
    + summary_of(page_of(points, count - 1))
}

// A page's size and checksum.
spec fn summary_of(page: [u8]) -> [u8] {
  claim result.size == 6
  claim result.load_le16(0) == page.size % 65_536, result.load_le32(2) == crc.crc32c_of(0, page)

  u16(page.size % 65_536).le_bytes() + crc.crc32c_of(0, page).le_bytes()
}

spec fn is_trailer(bytes: [u8], top: [u8], stream_id: u32) -> Bool {
  bytes.size == trailer_size
    and bytes.load_le64(0) == top.size
    and bytes.load_le32(8) == crc.crc32c_of(0, top)
    and bytes.load_le32(12) == stream_id
    and bytes.load_le32(16) == crc.crc32c_of(0, bytes[..16])
    and bytes[20..] == end_marker
}

fn put_entry(start: Point, end: Point, edit out: List<u8>) {
  require start.is_at_or_before(end)

  claim out.size <= old out.size + max_entry_size
  claim out == old out + entry_of(start, end)

  leb128.put(edit out, u64(end.position - start.position))
  leb128.put(edit out, u64(end.offset - start.offset))
  leb128.put(edit out, u64(end.record - start.record))
}

// Reads an entry that starts at the point `start`, and returns the point where it ends.
fn read_entry(start: Point, bytes: [u8], edit at: Int) -> Point? {
  claim if result is not none { 0 <= old at < at <= bytes.size }

  Point {
    position: try read_total(start.position, bytes, edit at),
    offset: try read_total(start.offset, bytes, edit at),
    record: try read_total(start.record, bytes, edit at),
  }
}

inline fn read_total(before: Size, bytes: [u8], edit at: Int) -> Size? {
  amount = try Size.of(try leb128.read(bytes, edit at))
  Size.of(before + amount)
}

// Collects an index as the blocks go by.
pub type Builder {
  pub readonly end: Point = Point {},
  pages: List<u8> = [],
  top: List<u8> = [],
  page: List<u8> = [],
  page_start: Point = Point {},
  page_entries: Size = 0,
  pub readonly points: ProofOnly<List<Point>> = proof_only([Point {}]),
}
  claim @page_start.is_at_or_before(@end)
  claim @page_entries <= blocks_per_page, @page.size <= @page_entries * max_entry_size
  claim are_in_order(@points), @end == nth(@points, @points.size - 1)
  claim @is_up_to_date()

// Whether the pages, the top level and the unfinished page are those of the points so far.
spec fn Builder.is_up_to_date(self) -> Bool {
  first = @points.size - 1 - @page_entries
  count = first / blocks_per_page
  first >= 0
    and first % blocks_per_page == 0
    and @page_start == nth(@points, first)
    and @page == entries_of(@points, first, @points.size - 1)
    and @pages == pages_of(@points, count)
    and @top == top_of(@points, count)
}

pub fn Builder.new() -> Builder {
  claim result.points == [Point {}]

  Builder {}
}

// Adds a block that runs from the end of the last one to `end`.
pub fn Builder.add(edit self, end: Point) {
  require @end.is_at_or_before(end)

  claim never panics
  claim @end == end, @points == old @points + [end]

  if @page_entries == blocks_per_page {
    put_page(Span { start: @page_start, end: @end }, @page, edit @pages, edit @top)
    @page.clear()
    @page_start = @end
    @page_entries = 0
  }

  spec first = @points.size - 1 - @page_entries
  prove @pages == pages_of(@points, first / blocks_per_page),
    @top == top_of(@points, first / blocks_per_page)
  proof entries_are_kept(@points, end, first, @points.size - 1)
  proof pages_are_kept(@points, end, first / blocks_per_page)
  put_entry(@end, end, edit @page)
  @end = end
  @page_entries += 1
  @points = proof_only(@points + [end])
}

fn put_page(span: Span, page: [u8], edit pages: List<u8>, edit top: List<u8>) {
  require span.start.is_at_or_before(span.end), page.size < 1 << 16

  claim never panics
  claim pages == old pages + page,
    top == old top + entry_of(span.start, span.end) + summary_of(page)

  put_entry(span.start, span.end, edit top)
  top.put_le16(u16(page.size))
  top.put_le32(crc.crc32c(0, page))
  pages.extend(page)
}

// Returns the bytes that go after the last block.
pub fn Builder.finish(take self, stream_id: u32) -> List<u8> {
  claim never panics
  claim spells(result, stream_id, @points)

  spec points = @points
  (span, has_page) = (Span { start: @page_start, end: @end }, @page_entries > 0)
  Builder { pages: full_pages, top: full_top, page, .. } = take self
  var pages = full_pages, top = full_top
  if has_page { put_page(span, page, edit pages, edit top) }
  prove pages == pages_of(points, page_count(points)), top == top_of(points, page_count(points))
  concat([pages, top, trailer_for(top, stream_id)])
}

fn trailer_for(top: [u8], stream_id: u32) -> [u8; trailer_size] {
  claim is_trailer(result, top, stream_id)

  var trailer = [u8(0); trailer_size]
  trailer.store_le64(0, u64(top.size))
  trailer.store_le32(8, crc.crc32c(0, top))
  trailer.store_le32(12, stream_id)
  trailer.store_le32(16, crc.crc32c(0, trailer[..16]))
  trailer[20..].copy_from(end_marker)
  trailer
}

// Where a page is. Its start counts from the end of the blocks.
data PageLocation { start: Size, size: u16, checksum: u32 }

// How far a point is from its page's start, in half the memory of a Point.
data Distance { position: u32, offset: u32, record: u32 }

// The points between the blocks of the page with this number.
data KeptPage { number: Size, points: List<Distance> }

// An index that's open for reading. `page_points` has the points between pages, and `kept` has
// pages that have been used, each at its number modulo `max_kept_pages`.
pub type Index {
  pub readonly stream_id: u32,
  pub readonly end: Point,
  pages: List<PageLocation>,
  page_points: List<Point>,
  kept: List<KeptPage?>,
} where page_points.size == pages.size + 1, kept.size == min(pages.size, max_kept_pages)
  claim every page in @pages { @end.position + page.start <= Size.largest() }

// Reads the trailer and the top level. `fetch(position, size)` returns some of the stream's bytes,
// or none if it doesn't have them all.
pub fn Index.open<E>(stream_size: Size, fetch: fn(Size, Size) -> List<u8>? fails E) -> Index {
  trailer_start = Size.of(stream_size - trailer_size) else fail Damaged {}
  trailer = fetch(trailer_start, trailer_size) else fail Damaged {}
  if trailer.size != trailer_size or not trailer.ends_with(end_marker) { fail Damaged {} }
  if trailer.load_le32(16) != crc.crc32c(0, trailer[..16]) { fail Damaged {} }
  top_size = Size.of(trailer.load_le64(0)) else fail Damaged {}
  top_start = Size.of(trailer_start - top_size) else fail Damaged {}
  top = fetch(top_start, top_size) else fail Damaged {}
  if trailer.load_le32(8) != crc.crc32c(0, top) { fail Damaged {} }

  var pages = List<PageLocation>(), page_points: List<Point> = [Point {}]
  var end = Point {}, pages_size: Size = 0, at = 0
  while at < top.size {
    invariant every page in pages { page.start <= pages_size }

    end = read_entry(end, top, edit at) else fail Damaged {}
    if at > top.size - 6 { fail Damaged {} }
    page = PageLocation {
      start: pages_size,
      size: top.load_le16(at),
      checksum: top.load_le32(at + 2),
    }

    at += 6
    pages_size = Size.of(pages_size + page.size) else fail Damaged {}
    pages.push(page)
    page_points.push(end)
  }

  // If bytes were added or lost, or this trailer is of a stream inside a block, no position is
  // right.
  if end.position + pages_size != top_start { fail Damaged {} }
  kept = List<KeptPage?>.filled(min(pages.size, max_kept_pages), none)
  Index { stream_id: trailer.load_le32(12), end, pages, page_points, kept }
}

// Returns the span of the block that has the target, or none if that's past the end of the stream.
pub fn Index.find<E>(
  edit self,
  target: Target,
  fetch: fn(Size, Size) -> List<u8>? fails E,
) -> Span? {
  claim if succeeds and result is some(span) { span.holds(target) }

  (number, page_span) = try find_span(
    Span { start: Point {}, end: @end },
    @page_points.size,
    n => @page_points[n],
    target,
  )
  slot = number % max_kept_pages
  if @kept[slot] is some(kept) and kept.number == number {
    (_, span) = find_span(
      page_span,
      kept.points.size,
      n => page_span.start.plus(kept.points[n]),
      target,
    ) else fail Damaged {}
    return span
  }

  page = @pages[number]
  bytes = fetch(@end.position + page.start, page.size) else fail Damaged {}
  if crc.crc32c(0, bytes) != page.checksum { fail Damaged {} }
  points = read_page(bytes, page_span) else fail Damaged {}

  // Only a gap of gigabytes in a rebuilt index makes a page too long to keep.
  if distances_from(page_span.start, points) is some(distances) {
    @kept[slot] = KeptPage { number, points: distances }
  }

  (_, span) = find_span(page_span, points.size, n => points[n], target) else fail Damaged {}
  span
}

fn distances_from(start: Point, points: [Point]) -> List<Distance>? {
  var distances = List<Distance>()
  distances.reserve_exact(points.size)
  for point in points {
    distances.push(Distance {
      position: try u32.of(point.position - start.position),
      offset: try u32.of(point.offset - start.offset),
      record: try u32.of(point.record - start.record),
    })
  }

  distances
}

inline fn Point.plus(self, distance: Distance) -> Point fails Damaged {
  Point {
    position: Size.of(@position + distance.position) else fail Damaged {},
    offset: Size.of(@offset + distance.offset) else fail Damaged {},
    record: Size.of(@record + distance.record) else fail Damaged {},
  }
}

// Returns the points between a page's blocks, or none if they don't add up to the page's span.
fn read_page(bytes: [u8], span: Span) -> List<Point>? {
  var points: List<Point> = [span.start], end = span.start, at = 0
  points.reserve(blocks_per_page)
  while at < bytes.size {
    end = try read_entry(end, bytes, edit at)
    points.push(end)
  }

  if end == span.end { points } else { none }
}

// Returns the number and the span of the gap between two of `count` points that holds the target.
// `whole` runs from the first to the last, which saves loading those two.
inline fn find_span<E>(
  whole: Span,
  count: Size,
  point_at: fn(Size) -> Point fails E,
  target: Target,
) -> (Size, Span)? {
  claim if succeeds and result is some((number, span)) { number + 1 < count and span.holds(target) }

  if count < 2 or not whole.holds(target) { return none }
  var low: Size = 0, high: Size = count - 1, span = whole

  // Most blocks are about the same size, so the search starts at a guess and its neighbors.
  guess = (span.share_before(target) * F64(high)).to_int_clamped(0, high)
  var tries = 0
  while high - low > 1 {
    middle = if tries < 3 { guess.clamp(low + 1, high - 1) } else { (low + high) / 2 }
    point = point_at(middle)
    if point.is_past(target) {
      (high, span.end) = (middle, point)
    } else {
      (low, span.start) = (middle, point)
    }

    tries += 1
  }

  (low, span)
}

// How much of the span comes before the target, from 0 to 1.
fn Span.share_before(self, target: Target) -> F64 {
  match target {
    :byte(offset) => F64(offset - @start.offset) / F64(@end.offset - @start.offset)
    :record(number) => F64(number - @start.record) / F64(@end.record - @start.record)
  }
}
