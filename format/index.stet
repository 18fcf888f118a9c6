// The two-level index at the end of a stream, which says which block has a byte or a record.
//
// A stream is its blocks, then the index's pages, then its top level, and then a trailer. A reader
// keeps the top level in memory, and fetches each page when it first needs it.
//
// A page has an entry for each of up to 128 blocks. An entry is three varints: the block's stored
// size, how many bytes of the original it holds, and how many records end in it.
//
// The top level has an entry for each page, with the totals of the same three numbers. Each is
// followed by the page's size as a u16, and its CRC-32C as a u32.
//
// The trailer's numbers are little-endian, as those two are:
//
//    0  u64      the size of the top level
//    8  u32      the CRC-32C of the top level
//   12  u32      the stream's id
//   16  u32      the CRC-32C of the trailer so far
//   20  6 bytes  the end marker, whose last byte is the format's version

part proofs/index

import crc
import leb128
import ./copies { agree, is_copy }

const blocks_per_page = 128
const max_entry_size = 3 * leb128.max_size
const trailer_size = 26
const end_marker: [u8] = [0xf5, 'S', 'e', 'I', 0xc1, 1]

// A page takes 1.5 KB in memory. This many cover 4 GiB at the default block size, and after that
// they take each other's places.
const max_kept_pages = 1024

pub type Damaged {}

// A point between two blocks: how many stored bytes, original bytes and record ends come before it.
pub data Point { position: Size = 0, offset: Size = 0, record: Size = 0 }

// What lies between two points, which is a block or the blocks of a page.
pub data Span { start: Point, end: Point }

// What to look for: the block that holds a byte, or the one in which a record ends.
pub type Target = byte(Size) | record(Size)

pub fn Point.is_past(self, target: Target) -> Bool {
  match target {
    :byte(offset) => @offset > offset
    :record(number) => @record > number
  }
}

pub fn Point.is_at_or_before(self, other: Point) -> Bool {
  @position <= other.position and @offset <= other.offset and @record <= other.record
}

pub fn Span.holds(self, target: Target) -> Bool {
  @end.is_past(target) and not @start.is_past(target)
}

// A stream's bytes and id, and the points before, between and after its blocks.
pub spec data Indexed { stream: List<u8>, stream_id: u32, points: List<Point> }

// Whether the stream ends with the index of those points. It says nothing of the blocks' own bytes.
// `Builder` and `Index` are each proved against this.
pub spec fn Indexed.has_index(self) -> Bool {
  position = @end().position
  position <= @stream.size and spells(@stream[position..], @stream_id, @points)
}

// The span of the block with this number, and the number of the block that has a target.
pub spec fn Indexed.span(self, number: Int) -> Span {
  Span { start: nth(@points, number), end: nth(@points, number + 1) }
}

pub spec fn Indexed.number_of(self, target: Target) -> Int {
  opaque

  claim if are_in_order(@points) and @end().is_past(target) {
    0 <= result < @points.size - 1 and @span(result).holds(target)
  }

  (@points.find_where(point => point.is_past(target)) else 0) - 1
}

// Only one block has it.
pub proof fn is_the_block(indexed: Indexed, target: Target, number: Int) {
  require are_in_order(indexed.points), 0 <= number < indexed.points.size - 1
  require indexed.span(number).holds(target)
  claim indexed.end().is_past(target), indexed.number_of(target) == number
}

pub spec fn Indexed.end(self) -> Point { nth(@points, @points.size - 1) }

pub spec fn spells(bytes: [u8], stream_id: u32, points: [Point]) -> Bool {
  opaque

  claim if result { are_in_order(points) and bytes.size >= trailer_size }

  (pages, top) = (pages_of(points, page_count(points)), top_of(points, page_count(points)))
  are_in_order(points)
    and bytes.size == pages.size + top.size + trailer_size
    and bytes[..pages.size] == pages
    and bytes[pages.size..pages.size + top.size] == top
    and is_trailer(bytes[pages.size + top.size..], top, stream_id)
}

pub spec fn are_in_order(points: [Point]) -> Bool {
  points.size > 0 and points[0] == Point {} and every j in 0..points.size {
    every i in 0..j { points[i].is_at_or_before(points[j]) }
  }
}

pub spec fn nth(points: [Point], i: Int) -> Point {
  if 0 <= i < points.size { points[i] } else { Point {} }
}

spec fn page_count(points: [Point]) -> Int { (points.size - 1).ceil_div(blocks_per_page) }

// How many blocks come before the page with this number.
spec fn edge(points: [Point], number: Int) -> Int { min(number * blocks_per_page, points.size - 1) }

spec fn entry_of(start: Point, end: Point) -> [u8] {
  leb128.encoding(max(end.position - start.position, 0))
    + leb128.encoding(max(end.offset - start.offset, 0))
    + leb128.encoding(max(end.record - start.record, 0))
}

// The entries of the blocks between two of the points.
spec fn entries_of(points: [Point], first: Int, last: Int) -> [u8] {
  decreases max(last - first, 0)

  if last <= first { return [] }
  entries_of(points, first, last - 1) + entry_of(nth(points, last - 1), nth(points, last))
}

spec fn page_of(points: [Point], number: Int) -> [u8] {
  entries_of(points, edge(points, number), edge(points, number + 1))
}

// The first `count` pages, and their entries in the top level.
spec fn pages_of(points: [Point], count: Int) -> [u8] {
  if count <= 0 { [] } else { pages_of(points, count - 1) + page_of(points, count - 1) }
}

spec fn top_of(points: [Point], count: Int) -> [u8] {
  if count <= 0 { return [] }
  top_of(points, count - 1)
    + entry_of(nth(points, edge(points, count - 1)), nth(points, edge(points, count)))
    + summary_of(page_of(points, count - 1))
}

// A page's size and checksum.
spec fn summary_of(page: [u8]) -> [u8] {
  claim result.size == 6
  claim result.load_le16(0) == page.size % 65_536, result.load_le32(2) == crc.crc32c_of(0, page)

  u16(page.size % 65_536).le_bytes() + crc.crc32c_of(0, page).le_bytes()
}

spec fn is_trailer(bytes: [u8], top: [u8], stream_id: u32) -> Bool {
  bytes.size == trailer_size
    and bytes.load_le64(0) == top.size
    and bytes.load_le32(8) == crc.crc32c_of(0, top)
    and bytes.load_le32(12) == stream_id
    and bytes.load_le32(16) == crc.crc32c_of(0, bytes[..16])
    and bytes[20..] == end_marker
}

// Whether these bytes end in a trailer with this id.
pub spec fn ends_with_id(bytes: [u8], stream_id: u32) -> Bool {
  bytes.size >= trailer_size and bytes.load_le32(bytes.size - trailer_size + 12) == stream_id
}

fn put_entry(start: Point, end: Point, edit out: List<u8>) {
  require start.is_at_or_before(end)

  claim out.size <= old out.size + max_entry_size
  claim out == old out + entry_of(start, end)

  leb128.put(edit out, u64(end.position - start.position))
  leb128.put(edit out, u64(end.offset - start.offset))
  leb128.put(edit out, u64(end.record - start.record))
}

// Reads an entry that starts at the point `start`, and returns the point where it ends.
fn read_entry(start: Point, bytes: [u8], edit at: Int) -> Point? {
  claim if result is not none { 0 <= old at < at <= bytes.size }
  claim result == entry_at(start, bytes, old at), result is none or at == entry_end(bytes, old at)

  Point {
    position: try read_total(start.position, bytes, edit at),
    offset: try read_total(start.offset, bytes, edit at),
    record: try read_total(start.record, bytes, edit at),
  }
}

inline fn read_total(before: Size, bytes: [u8], edit at: Int) -> Size? {
  claim result == total_at(before, bytes, old at)
  claim result is none or (at == varint_end(bytes, old at) and 0 <= old at < at <= bytes.size)

  amount = try Size.of(try leb128.read(bytes, edit at))
  Size.of(before + amount)
}

// Collects an index as the blocks go by.
pub type Builder {
  pub readonly end: Point = Point {},
  pages: List<u8> = [],
  top: List<u8> = [],
  page: List<u8> = [],
  page_start: Point = Point {},
  page_entries: Size = 0,
  pub readonly points: ProofOnly<List<Point>> = proof_only([Point {}]),
}
  claim @page_start.is_at_or_before(@end)
  claim @page_entries <= blocks_per_page, @page.size <= @page_entries * max_entry_size
  claim are_in_order(@points), @end == nth(@points, @points.size - 1)
  claim @is_up_to_date()

// Whether the pages, the top level and the unfinished page are those of the points so far.
spec fn Builder.is_up_to_date(self) -> Bool {
  first = @points.size - 1 - @page_entries
  count = first / blocks_per_page
  first >= 0
    and first % blocks_per_page == 0
    and @page_start == nth(@points, first)
    and @page == entries_of(@points, first, @points.size - 1)
    and @pages == pages_of(@points, count)
    and @top == top_of(@points, count)
}

pub fn Builder.new() -> Builder {
  claim result.points == [Point {}]

  Builder {}
}

// Adds a block that runs from the end of the last one to `end`.
pub fn Builder.add(edit self, end: Point) {
  require @end.is_at_or_before(end)

  claim never panics
  claim @end == end, @points == old @points + [end]

  if @page_entries == blocks_per_page {
    put_page(Span { start: @page_start, end: @end }, @page, edit @pages, edit @top)
    @page.clear()
    @page_start = @end
    @page_entries = 0
  }

  spec first = @points.size - 1 - @page_entries
  proof entries_are_kept(@points, end, first, @points.size - 1)
  proof pages_are_kept(@points, end, first / blocks_per_page)
  put_entry(@end, end, edit @page)
  @end = end
  @page_entries += 1
  @points = proof_only(@points + [end])
}

fn put_page(span: Span, page: [u8], edit pages: List<u8>, edit top: List<u8>) {
  require span.start.is_at_or_before(span.end), page.size < 1 << 16

  claim never panics
  claim pages == old pages + page,
    top == old top + entry_of(span.start, span.end) + summary_of(page)

  put_entry(span.start, span.end, edit top)
  top.put_le16(u16(page.size))
  top.put_le32(crc.crc32c(0, page))
  pages.extend(page)
}

// Returns the bytes that go after the last block.
pub fn Builder.finish(take self, stream_id: u32) -> List<u8> {
  claim never panics
  claim spells(result, stream_id, @points), ends_with_id(result, stream_id)

  (span, has_page) = (Span { start: @page_start, end: @end }, @page_entries > 0)
  Builder { pages: full_pages, top: full_top, page, .. } = take self
  var pages = full_pages, top = full_top
  if has_page { put_page(span, page, edit pages, edit top) }
  concat([pages, top, trailer_for(top, stream_id)])
}

fn trailer_for(top: [u8], stream_id: u32) -> [u8; trailer_size] {
  claim is_trailer(result, top, stream_id)

  var trailer = [u8(0); trailer_size]
  trailer.store_le64(0, u64(top.size))
  trailer.store_le32(8, crc.crc32c(0, top))
  trailer.store_le32(12, stream_id)
  trailer.store_le32(16, crc.crc32c(0, trailer[..16]))
  trailer[20..].copy_from(end_marker)
  trailer
}

// Where a page is. Its start counts from the end of the blocks.
data PageLocation { start: Size, size: u16, checksum: u32 }

// How far a point is from its page's start, in half the memory of a Point.
data Distance { position: u32, offset: u32, record: u32 }

// The points between the blocks of the page with this number.
type KeptPage { number: Size, start: Point, points: List<Distance> }
  claim every distance in @points { distance.fits_after(@start) }

// An index that's open for reading. `page_points` has the points between pages, and `kept` has
// pages that have been used, each at its number modulo `max_kept_pages`.
pub type Index {
  pub readonly stream_id: u32,
  pub readonly end: Point,
  pages: List<PageLocation>,
  page_points: List<Point>,
  kept: List<KeptPage?>,
} where page_points.size == pages.size + 1, kept.size == min(pages.size, max_kept_pages)
  claim every page in @pages { @end.position + page.start <= Size.largest() }

// Whether this is the stream's own index, and every page that it has kept is right.
pub spec fn Index.follows(self, indexed: Indexed) -> Bool {
  opaque

  claim if result {
    indexed.has_index() and @end == indexed.end() and @stream_id == indexed.stream_id
  }

  points = indexed.points
  indexed.has_index()
    and @stream_id == indexed.stream_id
    and @end == indexed.end()
    and @pages.size == page_count(points)
    and are_pages_of(@pages, @page_points, points)
    and every slot in 0..@kept.size {
      if @kept[slot] is some(kept) { kept.has(points_of_page(points, kept.number)) }
    }
}

// Reads the trailer and the top level. `fetch(position, size)` returns some of the stream's bytes,
// or none if it doesn't have them all.
pub inline fn Index.open<E>(
  stream_size: Size,
  fetch: fn(Size, Size) -> List<u8>? fails E,
) -> Index {
  trailer_start = Size.of(stream_size - trailer_size) else fail Damaged {}
  bytes = fetch(trailer_start, trailer_size) else fail Damaged {}
  trailer = Trailer.parse(bytes, trailer_start)
  top = fetch(trailer.top_start, trailer.top_size) else fail Damaged {}
  Index.from_top(top, trailer)
}

data Trailer { top_start: Size, top_size: Size, top_checksum: u32, stream_id: u32 }

// Reads a trailer that was at this position.
fn Trailer.parse(bytes: [u8], position: Size) -> Trailer fails Damaged {
  claim every indexed: Indexed {
    if indexed.has_trailer(bytes, position) { succeeds and result.is_of(indexed) }
  }

  if bytes.size != trailer_size or not bytes.ends_with(end_marker) { fail Damaged {} }
  if bytes.load_le32(16) != crc.crc32c(0, bytes[..16]) { fail Damaged {} }
  top_size = Size.of(bytes.load_le64(0)) else fail Damaged {}
  top_start = Size.of(position - top_size) else fail Damaged {}
  Trailer { top_start, top_size, top_checksum: bytes.load_le32(8), stream_id: bytes.load_le32(12) }
}

fn Index.from_top(top: [u8], trailer: Trailer) -> Index fails Damaged {
  claim every indexed: Indexed {
    if indexed.has_top(top, trailer) { succeeds and result.follows(indexed) }
  }

  claim if succeeds { result.stream_id == trailer.stream_id }

  if trailer.top_checksum != crc.crc32c(0, top) { fail Damaged {} }

  var pages = List<PageLocation>(), page_points: List<Point> = [Point {}]
  var end = Point {}, pages_size: Size = 0, at = 0
  while at < top.size {
    invariant every page in pages { page.start <= pages_size }
    invariant every indexed: Indexed {
      if indexed.has_top(top, trailer) {
        pages.size <= page_count(indexed.points)
          and at == top_of(indexed.points, pages.size).size
          and pages_size == pages_of(indexed.points, pages.size).size
          and end == nth(indexed.points, edge(indexed.points, pages.size))
          and are_pages_of(pages, page_points, indexed.points)
      }
    }

    prove every indexed: Indexed {
      if indexed.has_top(top, trailer) { has_top_entry(top, indexed.points, pages.size) }
    } by {
      top_entry_is_there(indexed.points, pages.size)
    }

    end = read_entry(end, top, edit at) else fail Damaged {}
    if at > top.size - 6 { fail Damaged {} }
    page = PageLocation {
      start: pages_size,
      size: top.load_le16(at),
      checksum: top.load_le32(at + 2),
    }

    at += 6
    pages_size = Size.of(pages_size + page.size) else fail Damaged {}
    pages.push(page)
    page_points.push(end)
  }

  prove every indexed: Indexed {
    if indexed.has_top(top, trailer) { pages.size == page_count(indexed.points) }
  } by {
    if pages.size < page_count(indexed.points) { top_entry_is_there(indexed.points, pages.size) }
  }

  // If bytes were added or lost, or this trailer is of a stream inside a block, no position is
  // right.
  if end.position + pages_size != trailer.top_start { fail Damaged {} }
  kept = List<KeptPage?>.filled(min(pages.size, max_kept_pages), none)
  Index { stream_id: trailer.stream_id, end, pages, page_points, kept }
}

// Returns the span of the block that has the target, or none if that's past the end of the stream.
pub inline fn Index.find<E>(
  edit self,
  target: Target,
  fetch: fn(Size, Size) -> List<u8>? fails E,
) -> Span? {
  claim if succeeds and result is some(span) { span.holds(target) }

  number = try @page_with(target)
  if @find_in_kept(number, target) is some(span) { return span }
  (position, size) = @where_is(number)
  bytes = fetch(position, size) else fail Damaged {}
  @find_in_fetched(number, bytes, target)
}

// Returns the number of the page that has the target.
inline fn Index.page_with(self, target: Target) -> Size? {
  claim if result is some(number) { number < @pages.size }
  claim every indexed: Indexed {
    if @follows(indexed) and @end.is_past(target) {
      result is some(number) and indexed.is_page_with(target, number)
    }
  }

  whole = Span { start: Point {}, end: @end }
  (number, _) = try find_span(whole, @page_points.size, n => @page_points[n], target)
  number
}

inline fn Index.page_span(self, number: Size) -> Span {
  Span { start: @page_points[number], end: @page_points[number + 1] }
}

// Returns none if that page isn't in memory.
inline fn Index.find_in_kept(self, number: Size, target: Target) -> Span? fails Damaged {
  require number < @pages.size

  claim if succeeds and result is some(span) { span.holds(target) }
  claim every indexed: Indexed {
    if @follows(indexed) and indexed.is_page_with(target, number) {
      succeeds and (result is none or result == indexed.span(indexed.number_of(target)))
    }
  }

  kept = try @kept[number % max_kept_pages]
  if kept.number != number { return none }
  whole = @page_span(number)

  (within, span) = find_span(whole, kept.points.size, n => kept.point(n), target)
    else fail Damaged {}
  prove every indexed: Indexed {
    if @follows(indexed) { span == indexed.span(indexed.number_of(target)) }
  } by {
    prove span == indexed.span(edge(indexed.points, number) + within)
    is_the_block(indexed, target, edge(indexed.points, number) + within)
  }

  span
}

// Returns a page's position and size in the stream.
inline fn Index.where_is(self, number: Size) -> (Size, Size) {
  require number < @pages.size

  claim every indexed: Indexed {
    if @follows(indexed) { indexed.has_page(number, result.0, result.1) }
  } by {
    page_is_there(indexed, number)
  }

  page = @pages[number]
  (@end.position + page.start, page.size)
}

// Searches a page that has just been fetched, and keeps it.
fn Index.find_in_fetched(edit self, number: Size, bytes: [u8], target: Target) -> Span
    fails Damaged {
  require number < @pages.size

  claim if succeeds { result.holds(target) }
  claim every indexed: Indexed {
    if (old self).follows(indexed)
        and indexed.is_page_with(target, number)
        and bytes == page_of(indexed.points, number) {
      succeeds and @follows(indexed) and result == indexed.span(indexed.number_of(target))
    }
  }

  if crc.crc32c(0, bytes) != @pages[number].checksum { fail Damaged {} }
  whole = @page_span(number)
  points = @read_page(number, bytes) else fail Damaged {}
  (within, span) = find_span(whole, points.size, n => points[n], target) else fail Damaged {}
  prove every indexed: Indexed {
    if @follows(indexed) and bytes == page_of(indexed.points, number) {
      points == points_of_page(indexed.points, number)
        and span == indexed.span(indexed.number_of(target))
    }
  } by {
    prove indexed.is_page(number, bytes, whole)
    prove span == indexed.span(edge(indexed.points, number) + within)
    is_the_block(indexed, target, edge(indexed.points, number) + within)
  }

  // Only a gap of gigabytes in a rebuilt index makes a page too long to keep.
  if distances_from(whole.start, points) is some(distances) {
    @kept[number % max_kept_pages] = KeptPage { number, start: whole.start, points: distances }
  }

  span
}

fn distances_from(start: Point, points: [Point]) -> List<Distance>? {
  claim if result is some(distances) {
    distances.size == points.size
      and every i in 0..points.size { distances[i].leads(start, points[i]) }
  }

  var distances = List<Distance>()
  distances.reserve_exact(points.size)
  for point in points {
    distances.push(Distance {
      position: try u32.of(point.position - start.position),
      offset: try u32.of(point.offset - start.offset),
      record: try u32.of(point.record - start.record),
    })
  }

  distances
}

inline fn KeptPage.point(self, n: Size) -> Point {
  distance = @points[n]
  Point {
    position: @start.position + distance.position,
    offset: @start.offset + distance.offset,
    record: @start.record + distance.record,
  }
}

// Returns the points between a page's blocks, or none if they don't add up to the page's span.
fn Index.read_page(self, number: Size, bytes: [u8]) -> List<Point>? {
  require number < @pages.size

  claim every indexed: Indexed {
    if indexed.is_page(number, bytes, @page_span(number)) {
      result is some(points) and points == points_of_page(indexed.points, number)
    }
  }

  spec first = number * blocks_per_page
  span = @page_span(number)
  var points: List<Point> = [span.start], end = span.start, at = 0
  points.reserve(blocks_per_page)
  while at < bytes.size {
    invariant points.last() == end
    invariant every indexed: Indexed {
      if indexed.is_page(number, bytes, span) {
        first + points.size - 1 <= edge(indexed.points, number + 1)
          and points == indexed.points[first..first + points.size]
          and at == entries_of(indexed.points, first, first + points.size - 1).size
      }
    }

    prove every indexed: Indexed {
      if indexed.is_page(number, bytes, span) {
        first + points.size <= edge(indexed.points, number + 1)
          and has_page_entry(bytes, indexed.points, first, first + points.size - 1)
      }
    } by {
      page_entry_is_there(
        indexed.points,
        first,
        first + points.size - 1,
        edge(indexed.points, number + 1),
      )
    }

    end = try read_entry(end, bytes, edit at)
    points.push(end)
  }

  prove every indexed: Indexed {
    if indexed.is_page(number, bytes, span) {
      first + points.size - 1 == edge(indexed.points, number + 1)
    }
  } by {
    entries_grow(indexed.points, first, first + points.size - 1, edge(indexed.points, number + 1))
  }

  if end == span.end { points } else { none }
}

// Returns the number and the span of the gap between two of `count` points that holds the target.
// `whole` runs from the first to the last, which saves loading those two.
inline fn find_span(
  whole: Span,
  count: Size,
  point_at: fn(Size) -> Point,
  target: Target,
) -> (Size, Span)? {
  claim (result is not none) == (count >= 2 and whole.holds(target))
  claim if result is some((number, span)) { number + 1 < count and span.holds(target) }
  claim if result is some((number, span)) {
    (if number == 0 { span.start == whole.start } else { point_at(number) == span.start })
      and if number + 2 == count { span.end == whole.end } else { point_at(number + 1) == span.end }
  }

  if count < 2 or not whole.holds(target) { return none }
  var low: Size = 0, high: Size = count - 1, span = whole

  // Most blocks are about the same size, so the search starts at a guess and its neighbors.
  guess = (span.share_before(target) * F64(high)).to_int_clamped(0, high)
  var tries = 0
  while high - low > 1 {
    invariant low < high < count
    invariant if high + 1 == count { span.end == whole.end } else { point_at(high) == span.end }

    middle = if tries < 3 { guess.clamp(low + 1, high - 1) } else { (low + high) / 2 }
    point = point_at(middle)
    if point.is_past(target) {
      (high, span.end) = (middle, point)
    } else {
      (low, span.start) = (middle, point)
    }

    tries += 1
  }

  (low, span)
}

// How much of the span comes before the target, from 0 to 1.
fn Span.share_before(self, target: Target) -> F64 {
  match target {
    :byte(offset) => F64(offset - @start.offset) / F64(@end.offset - @start.offset)
    :record(number) => F64(number - @start.record) / F64(@end.record - @start.record)
  }
}
