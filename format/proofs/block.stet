// The lemmas behind a block's claims.

part of block

proof fn table_grows(ends: [Length], count: Int, more: Int) {
  require 0 <= count <= more <= ends.size
  decreases more
  claim agree(table_of(ends, more), table_of(ends, count), table_of(ends, count).size)

  if count < more { table_grows(ends, count, more - 1) }
}

proof fn size_reads_back(ends: [Length], count: Int, size: Int) {
  require 0 <= count < ends.size, are_in_order(ends, size)

  spec (table, at) = (table_of(ends, ends.size), table_of(ends, count).size)
  claim has_varint(table, at, ends[count] - end_before(ends, count), table_of(ends, count + 1).size)

  table_grows(ends, count + 1, ends.size)
  copies.varint_reads_back(table, at, ends[count] - end_before(ends, count))
}

proof fn escaping_is_undone(body: [u8]) {
  spec escaped = body.replace(marker_start, escaped_marker_start)

  decreases body.size

  claim unescaped(escaped) == body, 5 * escaped.size <= 6 * body.size

  if body.find_bytes(marker_start) is some(at) {
    rest = body[at + 5..].replace(marker_start, escaped_marker_start)
    escaping_is_undone(body[at + 5..])
    prove escaped == body[..at] + escaped_marker_start + rest
    prove agree(escaped, body, at + 5), appears_at(escaped, escaped_marker_start, at)
    prove every i in 0..at { not appears_at(escaped, escaped_marker_start, i) } by {
      prove not appears_at(body, marker_start, i)
    }

    prove escaped.find_bytes(escaped_marker_start) == at
    prove escaped[at + 6..] == rest
    prove unescaped(escaped) == escaped[..at] + marker_start + unescaped(rest)
  } else {
    prove every i in 0..body.size { not appears_at(body, escaped_marker_start, i) } by {
      prove not appears_at(body, marker_start, i)
    }

    prove body.find_bytes(escaped_marker_start) is none
  }
}

proof fn header_reads_back(stored: [u8], header: Header) {
  require stored.size <= max_stored_size, header.is_at_start_of(stored)
  require header.place.record_start <= header.place.offset
  claim Header.parse(stored) == header
}

proof fn is_spelled(stored: [u8], header: Header, body: [u8], contents: Contents) {
  require stored.size == header.stored_size(), stored.size <= max_stored_size
  require header.is_at_start_of(stored[..header_size]), header.spells(body, contents)
  require header.body_checksum == crc.crc32c_of(0, stored[header_size..])
  require body
    == if header.is_escaped { unescaped(stored[header_size..]) } else { stored[header_size..] }
  claim spells(stored, contents)

  header_reads_back(stored, header)
  unfold spells(stored, contents)
}
