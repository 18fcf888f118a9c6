// One block of a stream, which can be checked, placed and unpacked without any of the others.
//
// It starts with a header, whose numbers are little-endian:
//
//    0  6 bytes  the marker, whose last byte is the format's version
//    6  u32      the CRC-32C of the rest of the header
//   10  u32      the stream's id
//   14  u64      the offset of the block's first byte in the original
//   22  u64      the number of the first record that didn't end in an earlier block
//   30  u64      the offset at which that record starts
//   38  u32      how many bytes of the original the block holds
//   42  u16      how many records end in it
//   44  u16      the size of the record table
//   46  u16      the size of the record table once it's packed
//   48  u32      the size of the body
//   52  u32      the CRC-32C of the body
//   56  1 byte   flags: 1 if the body is escaped, 2 if the data is segmented, 4 if ends are listed
//
// The body is the record table and then the data. The table has a varint for each record that ends
// in the block, which is how many of its bytes are there. Each of the two is packed with LZ4 if
// that makes it smaller, and is otherwise stored as it is. But data of 1 to 64 KiB is packed as
// segmented.stet describes, which is much quicker to read a part of. If such a block's
// records aren't tiny, its table just lists where each ends, as a u16, and needs no decoding.
//
// A body never contains the marker, since a 0 is put after anything that looks like the marker's
// first five bytes. So a search for headers isn't fooled by a stream that holds another stream.

part proofs/block

import crc
import leb128
import ./copies { agree, has_varint, is_copy, u16_at }
import ./lz4
import ./segmented

pub const max_size = 1 << 24

// A block is ended early at this many records, so that finding one of them stays quick.
pub const max_records = 4096

// The most bytes or records in a stream, which is the largest Size.
pub const max_total = 1 << 56

// Adds to a stream's count of bytes or records. This is the only place where writing can panic.
pub fn add_to_total(total: Size, more: Size) -> Size {
  Size.of(total + more) else panic("a stream can't have over 2^56 bytes or records")
}

pub const header_size = 57
pub const marker: [u8] = [0xf5, 'S', 'e', 'K', 0xc1, 1]
const marker_start: [u8] = [0xf5, 'S', 'e', 'K', 0xc1]
const escaped_marker_start: [u8] = [0xf5, 'S', 'e', 'K', 0xc1, 0]

const escaped_flag: u8 = 1
const segmented_flag: u8 = 2
const listed_flag: u8 = 4
const all_flags = escaped_flag | segmented_flag | listed_flag

// Below this, setting up a window costs more than it saves.
const min_segmented_size = 1 << 10

// Ends are listed if the records are this large on average, so that the list adds 3% at most.
const min_listed_record = 64

// A varint for a size up to max_size takes four bytes, and escaping adds at most one byte in five.
const max_table_size = 4 * max_records
const max_body_size = (max_table_size + max_size) * 6 / 5
pub const max_stored_size = header_size + max_body_size

// A number of the original's bytes that one block can hold.
pub type Length = Int where 0 <= it <= max_size

pub type Damaged {}

// Where a block's contents belong in the original.
pub data Place { offset: Size, first_record: Size, record_start: Size }

pub data Header {
  stream_id: u32,
  place: Place,
  size: Length,
  record_count: u16,
  table_size: u16,
  packed_table_size: u16,
  body_size: u32,
  body_checksum: u32,
  is_escaped: Bool,
  is_segmented: Bool,
  has_listed_ends: Bool,
} where place.offset + size <= max_total, place.first_record + record_count <= max_total

// Returns the header that `bytes` starts with, or none if there's no intact one.
pub fn Header.parse(bytes: [u8]) -> Header? {
  if bytes.size < header_size or not bytes.starts_with(marker) { return none }
  if bytes.load_le32(6) != crc.crc32c(0, bytes[10..header_size]) { return none }
  place = Place {
    offset: try Size.of(bytes.load_le64(14)),
    first_record: try Size.of(bytes.load_le64(22)),
    record_start: try Size.of(bytes.load_le64(30)),
  }

  size = try Length.of(bytes.load_le32(38))
  record_count = bytes.load_le16(42)
  if place.offset + size > max_total or place.first_record + record_count > max_total {
    return none
  }

  flags = bytes[56]
  if place.record_start > place.offset or flags > all_flags { return none }
  Header {
    stream_id: bytes.load_le32(10),
    place,
    size,
    record_count,
    table_size: bytes.load_le16(44),
    packed_table_size: bytes.load_le16(46),
    body_size: bytes.load_le32(48),
    body_checksum: bytes.load_le32(52),
    is_escaped: (flags & escaped_flag) != 0,
    is_segmented: (flags & segmented_flag) != 0,
    has_listed_ends: (flags & listed_flag) != 0,
  }
}

fn Header.store(self, edit bytes: [u8]) {
  require bytes.size == header_size

  claim @is_at_start_of(bytes)

  bytes[..6].copy_from(marker)
  bytes.store_le32(10, @stream_id)
  bytes.store_le64(14, u64(@place.offset))
  bytes.store_le64(22, u64(@place.first_record))
  bytes.store_le64(30, u64(@place.record_start))
  bytes.store_le32(38, u32(@size))
  bytes.store_le16(42, @record_count)
  bytes.store_le16(44, @table_size)
  bytes.store_le16(46, @packed_table_size)
  bytes.store_le32(48, @body_size)
  bytes.store_le32(52, @body_checksum)
  bytes[56] = flag_if(@is_escaped, escaped_flag)
    | flag_if(@is_segmented, segmented_flag)
    | flag_if(@has_listed_ends, listed_flag)
  bytes.store_le32(6, crc.crc32c(0, bytes[10..]))
}

// The table at the top of this file.
spec fn Header.is_at_start_of(self, bytes: [u8]) -> Bool {
  bytes.size >= header_size
    and bytes[..6] == marker
    and bytes.load_le32(6) == crc.crc32c_of(0, bytes[10..header_size])
    and bytes.load_le32(10) == @stream_id
    and bytes.load_le64(14) == @place.offset
    and bytes.load_le64(22) == @place.first_record
    and bytes.load_le64(30) == @place.record_start
    and bytes.load_le32(38) == @size
    and bytes.load_le16(42) == @record_count
    and bytes.load_le16(44) == @table_size
    and bytes.load_le16(46) == @packed_table_size
    and bytes.load_le32(48) == @body_size
    and bytes.load_le32(52) == @body_checksum
    and bytes[56] <= all_flags
    and ((bytes[56] & escaped_flag) != 0) == @is_escaped
    and ((bytes[56] & segmented_flag) != 0) == @is_segmented
    and ((bytes[56] & listed_flag) != 0) == @has_listed_ends
}

fn flag_if(is_set: Bool, flag: u8) -> u8 {
  if is_set { flag } else { 0 }
}

pub fn Header.stored_size(self) -> Size { header_size + Int(@body_size) }

// Whether this is the empty block that ends a stream.
pub fn Header.is_end(self) -> Bool { @size == 0 and @record_count == 0 }

// All that a block stands for. `ends` has the position in `data` at which each record ends.
pub spec data Contents { stream_id: u32, place: Place, data: List<u8>, ends: List<Length> }

pub spec fn Contents.is_valid(self) -> Bool {
  @data.size <= max_size
    and @ends.size <= max_records
    and are_in_order(@ends, @data.size)
    and @place.record_start <= @place.offset <= max_total - @data.size
    and @place.first_record + @ends.size <= max_total
}

// The offset in the original at which a record starts, once `count` of this block's have ended.
pub spec fn Contents.bound(self, count: Int) -> Int {
  if count == 0 { @place.record_start } else { @place.offset + end_before(@ends, count) }
}

pub spec fn are_in_order(ends: [Length], size: Int) -> Bool {
  every i in 0..ends.size { end_before(ends, i) <= ends[i] <= size }
}

spec fn end_before(ends: [Length], i: Int) -> Int {
  if 0 < i <= ends.size { ends[i - 1] } else { 0 }
}

// Whether `stored` is a block with these contents. `put` and `Block` are each proved against this.
pub spec fn spells(stored: [u8], contents: Contents) -> Bool {
  opaque

  claim if result {
    passes_checks(stored) and stored.size <= max_stored_size and contents.is_valid()
  }

  if stored.size > max_stored_size or not passes_checks(stored) { return false }
  header = Header.parse(stored) else return false
  body = stored[header_size..]
  header.spells(if header.is_escaped { unescaped(body) } else { body }, contents)
}

spec fn unescaped(body: [u8]) -> [u8] { body.replace(escaped_marker_start, marker_start) }

spec fn Header.spells(self, body: [u8], contents: Contents) -> Bool {
  contents.is_valid()
    and @describes(contents)
    and @packed_table_size <= body.size
    and spells_ends(body[..@packed_table_size], @has_listed_ends, @table_size, contents.ends)
    and spells_data(body[@packed_table_size..], @is_segmented, contents.data)
}

pub spec fn Header.describes(self, contents: Contents) -> Bool {
  @stream_id == contents.stream_id
    and @place == contents.place
    and @size == contents.data.size
    and @record_count == contents.ends.size
}

spec fn spells_data(packed: [u8], is_segmented: Bool, data: [u8]) -> Bool {
  if is_segmented { return segmented.spells(packed, data) }
  if packed.size == data.size { packed == data } else { lz4.spells(packed, data) }
}

spec fn spells_ends(packed: [u8], is_listed: Bool, table_size: Int, ends: [Length]) -> Bool {
  if is_listed {
    return packed.size == 2 * ends.size
      and every i in 0..ends.size { u16_at(packed, 2 * i) == ends[i] }
  }

  table = table_of(ends, ends.size)
  table.size == table_size and spells_data(packed, false, table)
}

// The varints for the first `count` records' sizes.
spec fn table_of(ends: [Length], count: Int) -> [u8] {
  if count <= 0 or count > ends.size { return [] }
  table_of(ends, count - 1) + leb128.encoding(max(ends[count - 1] - end_before(ends, count - 1), 0))
}

// Appends a block that holds `data`. `ends` has the position in `data` at which each record ends.
pub fn put(stream_id: u32, place: Place, data: [u8], ends: [Length], edit out: List<u8>) {
  require data.size <= max_size, ends.size <= max_records
  require every i in 0..ends.size { (i == 0 or ends[i - 1] <= ends[i]) and ends[i] <= data.size }
  require place.record_start <= place.offset <= max_total - data.size
  require place.first_record + ends.size <= max_total

  spec contents = Contents { stream_id, place, data, ends }
  claim never panics
  claim terminates
  claim agree(out, old out, old out.size), spells(out[old out.size..], contents)

  start = out.size
  body_start = start + header_size
  out.grow_by(header_size, 0)
  has_listed_ends = max(min_segmented_size, ends.size * min_listed_record) <= data.size < 1 << 16
  table_size = if has_listed_ends { put_ends(ends, edit out) } else { put_sizes(ends, edit out) }
  packed_table_size = out.size - body_start
  is_segmented = put_data(data, edit out)
  is_escaped = escape(edit out, body_start)

  header = Header {
    stream_id,
    place,
    size: data.size,
    record_count: u16(ends.size),
    table_size: u16(table_size),
    packed_table_size: u16(packed_table_size),
    body_size: u32(out.size - body_start),
    body_checksum: crc.crc32c(0, out[body_start..]),
    is_escaped,
    is_segmented,
    has_listed_ends,
  }

  header.store(edit out[start..body_start])
}

// These append the two kinds of record table, and return its size before any packing.
fn put_ends(ends: [Length], edit out: List<u8>) -> Int {
  proved require every end in ends { end < 1 << 16 }
  claim never panics
  claim agree(out, old out, old out.size),
    out.size - old out.size == result,
    result == 2 * ends.size
  claim spells_ends(out[old out.size..], true, result, ends)

  out.put_le16s(ends, end => u16(end))
  2 * ends.size
}

fn put_sizes(ends: [Length], edit out: List<u8>) -> Int {
  proved require are_in_order(ends, max_size), ends.size <= max_records
  claim never panics
  claim agree(out, old out, old out.size), out.size - old out.size <= result <= 4 * ends.size
  claim spells_ends(out[old out.size..], false, result, ends)

  var table = List<u8>(), previous = 0
  for count, end in ends {
    invariant table == table_of(ends, count), table.size <= 4 * count
    invariant previous == end_before(ends, count)

    prove leb128.encoding(end - previous).size <= 4
    leb128.put(edit table, u64(end - previous))
    previous = end
  }

  if not lz4.pack_if_smaller(table, edit out) { out.extend(table) }
  table.size
}

// Appends the data, packed if that makes it smaller. Returns whether it's segmented.
fn put_data(data: [u8], edit out: List<u8>) -> Bool {
  claim never panics
  claim agree(out, old out, old out.size), out.size - old out.size <= data.size
  claim spells_data(out[old out.size..], result, data)

  is_segmented = min_segmented_size <= data.size <= segmented.max_size
    and segmented.pack_if_smaller(data, edit out)
  if not is_segmented and not lz4.pack_if_smaller(data, edit out) { out.extend(data) }
  is_segmented
}

// Escapes the bytes from `start` on, and returns whether there was any need.
fn escape(edit out: List<u8>, start: Size) -> Bool {
  require start <= out.size

  spec body = (old out)[start..]
  claim never panics
  claim agree(out, old out, start), 5 * (out.size - start) <= 6 * body.size
  claim body == if result { unescaped(out[start..]) } else { out[start..] }

  if not out[start..].contains(marker_start) { return false }
  proof escaping_is_undone(body)
  escaped = out.split_off(start).replace(marker_start, escaped_marker_start)
  out.append(escaped)
  true
}

// A block whose checksums were right. It's unpacked only as far as it's been read.
pub type Block {
  pub readonly header: Header,
  stored: List<u8>,
  data_start: Size,

  // What LZ4 has unpacked, or else a range that was joined from several segments.
  unpacked: List<u8> = [],
  decoder: lz4.Decoder = lz4.Decoder.new(),
  segments: segmented.Decoder = segmented.Decoder.new(),
  ends: List<Length>? = none,
} where header_size <= data_start <= stored.size
  claim if @ends is some(ends) { @header.fits(ends) }

spec fn Header.fits(self, ends: [Length]) -> Bool {
  ends.size == @record_count and every end in ends { end <= @size }
}

// Whether the block stands for these contents, and all that it has unpacked so far is right.
pub spec fn Block.follows(self, contents: Contents) -> Bool {
  opaque

  claim if result { @header.describes(contents) }

  (table, packed) = (@stored[header_size..@data_start], @stored[@data_start..])
  contents.is_valid()
    and @header.describes(contents)
    and spells_ends(table, @header.has_listed_ends, @header.table_size, contents.ends)
    and spells_data(packed, @header.is_segmented, contents.data)
    and (@ends else contents.ends) == contents.ends
    and @segments.follows(packed, contents.data)
    and (@header.is_segmented or @is_plain() or @decoder.follows(packed, @unpacked, contents.data))
}

// What a block is unpacked into. Reusing it saves allocating and clearing more.
pub type Memory { unpacked: List<u8> = [], segments: segmented.Decoder = segmented.Decoder.new() }

pub fn Memory.new() -> Memory { Memory {} }

// Whether these bytes have the marker, the size and both the checksums that the format asks for.
pub spec fn passes_checks(stored: [u8]) -> Bool {
  stored.size >= header_size
    and stored[..6] == marker
    and stored.size == header_size + stored.load_le32(48)
    and stored.load_le32(6) == crc.crc32c_of(0, stored[10..header_size])
    and stored.load_le32(52) == crc.crc32c_of(0, stored[header_size..])
}

// The checks notice any change to one byte, wherever it is and however the block is packed.
pub proof fn a_changed_byte_is_noticed(stored: [u8], at: Int, byte: u8) {
  require passes_checks(stored), 0 <= at < stored.size, byte != stored[at]
  claim not passes_checks(stored.with_item_at(at, byte))

  // The first ten bytes are compared outright, and a checksum covers each of the others.
  if 10 <= at < header_size {
    crc.crc32c_shows_change(0, stored[10..header_size], at - 10, byte)
  } else if at >= header_size {
    crc.crc32c_shows_change(0, stored[header_size..], at - header_size, byte)
  }
}

// Checks a block's stored bytes. The checksum covers the packed body, and not the original data, so
// that it can be checked without unpacking anything.
pub fn Block.open(take bytes: List<u8>, take memory: Memory = Memory.new()) -> Block fails Damaged {
  claim if succeeds { passes_checks(bytes) }
  claim every contents: Contents {
    if spells(bytes, contents) { succeeds and result.follows(contents) }
  }

  header = Header.parse(bytes) else fail Damaged {}
  if bytes.size != header.stored_size() { fail Damaged {} }
  if crc.crc32c(0, bytes[header_size..]) != header.body_checksum { fail Damaged {} }

  var stored = bytes
  if header.is_escaped {
    body = stored.split_off(header_size)
    stored.append(body.replace(escaped_marker_start, marker_start))
  }

  data_start = header_size + Int(header.packed_table_size)
  if data_start > stored.size { fail Damaged {} }
  var segments = take memory.segments
  segments.reset()
  Block { header, stored, data_start, unpacked: take memory.unpacked, segments }
}

// Gives up the block, so that its memory can be used for another. The list held its stored bytes.
pub fn Block.into_memory(take self) -> (List<u8>, Memory) {
  Block { stored, unpacked, segments, .. } = take self
  (stored, Memory { unpacked, segments })
}

// Where in the block's data the unpacking has stopped.
pub fn Block.unpacked_size(self) -> Int {
  if @header.is_segmented { @segments.position() } else { @decoder.produced }
}

// Gets the block's data from `start` up to `end` ready for `piece`.
pub fn Block.unpack(edit self, start: Size, end: Size) fails Damaged {
  require start <= end <= @header.size

  claim if succeeds { @has_ready(start, end) }
  claim every contents: Contents {
    if (old self).follows(contents) {
      succeeds and @follows(contents) and @piece(start, end) == contents.data[start..end]
    }
  }

  // The decoder is asked for nothing past the end of the range.
  claim before lz4.Decoder.advance(_, _, _, wanted) { wanted == end }

  if @header.is_segmented {
    @unpack_segments(start, end)
  } else if not @is_plain() {
    @unpacked.grow_to(@header.size, 0)
    @decoder.advance(@stored[@data_start..], edit @unpacked[..@header.size], end) catch _ {
      fail Damaged {}
    }
  }
}

fn Block.unpack_segments(edit self, start: Size, end: Size) fails Damaged {
  require start <= end <= @header.size, @header.is_segmented

  claim if succeeds { @has_ready(start, end) }
  claim every contents: Contents {
    if (old self).follows(contents) {
      succeeds and @follows(contents) and @piece(start, end) == contents.data[start..end]
    }
  }

  // The decoder is asked only for segments that overlap the range, and for nothing past its end.
  claim before segmented.Decoder.advance(_, _, _, segment, wanted) {
    start < segment * segmented.segment_size + wanted <= end
  }

  @unpacked.clear()
  var at: Size = start
  while at < end {
    invariant start <= at <= end, @unpacked.size == at - start
    invariant at == start or not is_in_one_segment(start, end)
    invariant every contents: Contents {
      if (old self).follows(contents) {
        @segments.follows(@stored[@data_start..], contents.data)
          and is_copy(@unpacked, 0, contents.data, start, at - start)
      }
    }

    number = at / segmented.segment_size
    segment_start = number * segmented.segment_size
    stop = min(end, segment_start + segmented.segment_size)
    @segments.advance(@stored[@data_start..], @header.size, number, stop - segment_start) catch _ {
      fail Damaged {}
    }

    if is_in_one_segment(start, end) { return }
    @unpacked.extend(@segments.ready()[at - segment_start..stop - segment_start])
    at = stop
  }
}

// Returns the data from `start` up to `end`, which has to be what `unpack` was last asked for.
pub fn Block.piece(self, start: Size, end: Size) -> [u8] {
  require @has_ready(start, end)

  claim never panics
  claim result.size == end - start

  if not @header.is_segmented {
    if @is_plain() {
      @stored[@data_start + start..@data_start + end]
    } else {
      @unpacked[start..end]
    }
  } else if is_in_one_segment(start, end) {
    from = start % segmented.segment_size
    @segments.ready()[from..from + end - start]
  } else {
    @unpacked[..]
  }
}

pub fn Block.has_ready(self, start: Size, end: Size) -> Bool {
  if not (start <= end <= @header.size) { return false }
  if not @header.is_segmented { return @is_plain() or end <= @unpacked.size }
  if not is_in_one_segment(start, end) { return @unpacked.size == end - start }
  start % segmented.segment_size + end - start <= @segments.ready().size
}

// Whether data that isn't segmented is stored as it is.
fn Block.is_plain(self) -> Bool { @stored.size - @data_start == @header.size }

// Such a range is read from the decoder's window, and needn't be joined.
fn is_in_one_segment(start: Size, end: Size) -> Bool {
  start < end <= (start / segmented.segment_size + 1) * segmented.segment_size
}

// Returns the offsets in the original of the start and end of a record that ends in this block.
// The first such record has the index 0.
pub fn Block.record_bounds(edit self, index: Size) -> (Size, Size) fails Damaged {
  require index < @header.record_count

  claim every contents: Contents {
    if (old self).follows(contents) {
      succeeds
        and @follows(contents)
        and result.0 == contents.bound(index)
        and result.1 == contents.bound(index + 1)
    }
  }

  (start, end) = (if index == 0 { 0 } else { @record_end(index - 1) }, @record_end(index))
  if start > end { fail Damaged {} }
  place = @header.place
  (if index == 0 { place.record_start } else { place.offset + start }, place.offset + end)
}

// Returns where a record ends in the block's data.
inline fn Block.record_end(edit self, index: Size) -> Length fails Damaged {
  require index < @header.record_count

  claim every contents: Contents {
    if (old self).follows(contents) {
      succeeds and @follows(contents) and result == contents.ends[index]
    }
  }

  if @header.has_listed_ends {
    end = @stored[header_size..@data_start].le16(2 * index) else fail Damaged {}
    if end > @header.size { fail Damaged {} }
    return end
  }

  if @ends is none { @ends = @read_table() }
  ends = @ends else never
  ends[index]
}

fn Block.read_table(self) -> List<Length> fails Damaged {
  claim if succeeds { @header.fits(result) }
  claim every contents: Contents {
    if @follows(contents) and not @header.has_listed_ends { succeeds and result == contents.ends }
  }

  read_sizes(unpack_table(@stored[header_size..@data_start], @header.table_size), @header)
}

fn unpack_table(packed: [u8], size: u16) -> List<u8> fails Damaged {
  claim every original: List<u8> {
    if original.size == size and spells_data(packed, false, original) {
      succeeds and result == original
    }
  }

  if packed.size == size { return packed }
  var table = List.filled(size, u8(0)), decoder = lz4.Decoder.new()
  decoder.advance(packed, edit table, size) catch _ { fail Damaged {} }
  table
}

// Returns the ends of the records whose sizes are in the table.
fn read_sizes(table: [u8], header: Header) -> List<Length> fails Damaged {
  claim if succeeds { header.fits(result) }
  claim every written: List<Length> {
    if header.has_table(table, written) { succeeds and result == written }
  }

  var ends = List<Length>(), at = 0, end: Length = 0
  ends.reserve(header.record_count)
  for count in 0..header.record_count {
    invariant every written: List<Length> {
      if header.has_table(table, written) {
        ends == written[..count]
          and end == end_before(written, count)
          and at == table_of(written, count).size
      }
    }

    prove every written: List<Length> {
      if header.has_table(table, written) {
        has_varint(table, at, written[count] - end, table_of(written, count + 1).size)
      }
    } by {
      size_reads_back(written, count, header.size)
    }

    size = leb128.read(table, edit at) else fail Damaged {}
    if size > header.size - end { fail Damaged {} }
    end += Int(size)
    ends.push(end)
  }

  ends
}

spec fn Header.has_table(self, table: [u8], ends: [Length]) -> Bool {
  ends.size == @record_count and are_in_order(ends, @size) and table == table_of(ends, ends.size)
}
