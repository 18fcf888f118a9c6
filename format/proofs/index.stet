// The lemmas behind the index's claims.

part of index

// One more point changes nothing that's been written for the earlier ones.
proof fn entries_are_kept(points: [Point], next: Point, first: Int, last: Int) {
  require last < points.size
  decreases max(last - first, 0)
  claim entries_of(points + [next], first, last) == entries_of(points, first, last)

  if first < last { entries_are_kept(points, next, first, last - 1) }
}

proof fn pages_are_kept(points: [Point], next: Point, count: Int) {
  require 0 <= count * blocks_per_page < points.size
  decreases count
  claim pages_of(points + [next], count) == pages_of(points, count)
  claim top_of(points + [next], count) == top_of(points, count)

  if count > 0 { pages_are_kept(points, next, count - 1) }
}

// What a reader makes of the entry at `at`, and where that entry ends.
spec fn entry_at(start: Point, bytes: [u8], at: Int) -> Point? {
  second = varint_end(bytes, at)
  Point {
    position: try total_at(start.position, bytes, at),
    offset: try total_at(start.offset, bytes, second),
    record: try total_at(start.record, bytes, varint_end(bytes, second)),
  }
}

spec fn entry_end(bytes: [u8], at: Int) -> Int {
  varint_end(bytes, varint_end(bytes, varint_end(bytes, at)))
}

spec fn total_at(before: Size, bytes: [u8], at: Int) -> Size? {
  if varint_end(bytes, at) == at { return none }
  total = before + leb128.first(bytes[at..])
  if total <= Size.largest() { Size(total) } else { none }
}

spec fn varint_end(bytes: [u8], at: Int) -> Int {
  if 0 <= at <= bytes.size { at + leb128.end(bytes[at..], 0) } else { at }
}

proof fn entry_reads_back(bytes: [u8], at: Int, start: Point, end: Point) {
  spec entry = entry_of(start, end)

  require start.is_at_or_before(end), is_copy(entry, 0, bytes, at, entry.size)

  claim entry_at(start, bytes, at) == end, entry_end(bytes, at) == at + entry.size
}

proof fn varint_is_short(number: Int) {
  require 0 <= number <= Size.largest()
  claim leb128.encoding(number).size <= leb128.max_size
}

proof fn entries_grow(points: [Point], first: Int, middle: Int, last: Int) {
  require first <= middle <= last

  spec (fewer, all) = (entries_of(points, first, middle), entries_of(points, first, last))

  decreases last - first

  claim agree(all, fewer, fewer.size)
  claim last - middle <= all.size - fewer.size <= max_entry_size * (last - middle)

  if middle < last {
    entries_grow(points, first, middle, last - 1)
    (start, end) = (nth(points, last - 1), nth(points, last))

    // An entry is three varints, and none is longer than `leb128.max_size`.
    varint_is_short(max(end.position - start.position, 0))
    varint_is_short(max(end.offset - start.offset, 0))
    varint_is_short(max(end.record - start.record, 0))
  }
}

proof fn pages_grow(points: [Point], count: Int, more: Int) {
  require 0 <= count <= more
  decreases more
  claim agree(pages_of(points, more), pages_of(points, count), pages_of(points, count).size)
  claim agree(top_of(points, more), top_of(points, count), top_of(points, count).size)

  if count < more { pages_grow(points, count, more - 1) }
}

// Whether a page that starts with the block `first` has the entry of the block with this number.
spec fn has_page_entry(page: [u8], points: [Point], first: Int, number: Int) -> Bool {
  at = entries_of(points, first, number).size
  entry_at(nth(points, number), page, at) == nth(points, number + 1)
    and entry_end(page, at) == entries_of(points, first, number + 1).size
}

proof fn page_entry_is_there(points: [Point], first: Int, number: Int, last: Int) {
  require are_in_order(points), 0 <= first <= number < last < points.size
  claim has_page_entry(entries_of(points, first, last), points, first, number)

  (page, earlier) = (entries_of(points, first, last), entries_of(points, first, number))
  entries_grow(points, first, number + 1, last)
  copies.parts_are_copies(earlier, entry_of(points[number], points[number + 1]), page, 0)
}

// The same, for the top level and a page.
spec fn has_top_entry(top: [u8], points: [Point], number: Int) -> Bool {
  (at, end) = (top_of(points, number).size, top_of(points, number + 1).size)
  number < page_count(points)
    and at + 6 <= end <= top.size
    and entry_at(nth(points, edge(points, number)), top, at)
      == nth(points, edge(points, number + 1))
    and entry_end(top, at) == end - 6
    and top.load_le16(end - 6) == page_of(points, number).size
    and top.load_le32(end - 4) == crc.crc32c_of(0, page_of(points, number))
    and pages_of(points, number + 1).size <= pages_of(points, page_count(points)).size
}

proof fn top_entry_is_there(points: [Point], number: Int) {
  require are_in_order(points), 0 <= number < page_count(points)

  spec top = top_of(points, page_count(points))
  claim has_top_entry(top, points, number)

  (first, last) = (edge(points, number), edge(points, number + 1))
  (earlier, entry) = (top_of(points, number), entry_of(points[first], points[last]))
  pages_grow(points, number + 1, page_count(points))
  entries_grow(points, first, first, last)
  entry_reads_back(top, earlier.size, points[first], points[last])
}

spec fn Indexed.has_page(self, number: Int, position: Int, size: Int) -> Bool {
  0 <= position <= position + size < @stream.size
    and @stream[position..position + size] == page_of(@points, number)
}

proof fn page_is_there(indexed: Indexed, number: Int) {
  spec (points, start) = (indexed.points, indexed.end().position)

  require indexed.has_index(), 0 <= number < page_count(points)

  claim indexed.has_page(
    number,
    start + pages_of(points, number).size,
    page_of(points, number).size,
  )

  pages_grow(points, number + 1, page_count(points))
}

spec fn Trailer.is_of(self, indexed: Indexed) -> Bool {
  (points, count) = (indexed.points, page_count(indexed.points))
  indexed.has_index()
    and @stream_id == indexed.stream_id
    and @top_start == indexed.end().position + pages_of(points, count).size
    and @top_start + @top_size <= indexed.stream.size
    and indexed.stream[@top_start..@top_start + @top_size] == top_of(points, count)
    and @top_checksum == crc.crc32c_of(0, top_of(points, count))
}

spec fn Indexed.has_trailer(self, bytes: [u8], position: Int) -> Bool {
  @has_index()
    and 0 <= position
    and position == @stream.size - trailer_size
    and bytes == @stream[position..]
}

spec fn Indexed.has_top(self, top: [u8], trailer: Trailer) -> Bool {
  trailer.is_of(self) and top == top_of(@points, page_count(@points))
}

spec fn Indexed.is_page_with(self, target: Target, number: Int) -> Bool {
  0 <= number < page_count(@points)
    and Span {
      start: nth(@points, edge(@points, number)),
      end: nth(@points, edge(@points, number + 1)),
    }.holds(target)
}

spec fn Indexed.is_page(self, number: Int, bytes: [u8], span: Span) -> Bool {
  are_in_order(@points)
    and 0 <= number < page_count(@points)
    and bytes == page_of(@points, number)
    and span.start == nth(@points, edge(@points, number))
    and span.end == nth(@points, edge(@points, number + 1))
}

spec fn are_pages_of(pages: [PageLocation], page_points: [Point], points: [Point]) -> Bool {
  page_points.size == pages.size + 1
    and (every n in 0..page_points.size { page_points[n] == nth(points, edge(points, n)) })
    and every n in 0..pages.size { pages[n].is_of(points, n) }
}

spec fn PageLocation.is_of(self, points: [Point], number: Int) -> Bool {
  page = page_of(points, number)
  @start == pages_of(points, number).size
    and @size == page.size
    and @checksum == crc.crc32c_of(0, page)
}

spec fn points_of_page(points: [Point], number: Int) -> [Point] {
  if number < 0 or points.is_empty() {
    []
  } else {
    points[edge(points, number)..edge(points, number + 1) + 1]
  }
}

spec fn KeptPage.has(self, points: [Point]) -> Bool {
  @points.size == points.size and every i in 0..points.size { @points[i].leads(@start, points[i]) }
}

spec fn Distance.fits_after(self, start: Point) -> Bool {
  start.position + @position <= Size.largest()
    and start.offset + @offset <= Size.largest()
    and start.record + @record <= Size.largest()
}

spec fn Distance.leads(self, start: Point, end: Point) -> Bool {
  start.position + @position == end.position
    and start.offset + @offset == end.offset
    and start.record + @record == end.record
}
