// The lemmas behind a block's claims.

part of block

proof fn table_grows(ends: [Length], count: Int, more: Int) {
  require 0 <= count <= more <= ends.size
  decreases more
  claim agree(table_of(ends, more), table_of(ends, count), table_of(ends, count).size)

  if count < more { table_grows(ends, count, more - 1) }
}

proof fn size_reads_back(ends: [Length], count: Int, size: Int) {
  require 0 <= count < ends.size, are_in_order(ends, size)

  spec (table, at) = (table_of(ends, ends.size), table_of(ends, count).size)
  claim has_varint(table, at, ends[count] - end_before(ends, count), table_of(ends, count + 1).size)

  table_grows(ends, count + 1, ends.size)
}

proof fn escaping_is_undone(body: [u8]) {
  spec escaped = body.replace(marker_start, escaped_marker_start)

  decreases body.size

  claim unescaped(escaped) == body, 5 * escaped.size <= 6 * body.size

  if body.find_bytes(marker_start) is some(at) {
    escaping_is_undone(body[at + 5..])
    prove agree(escaped, body, at + 5), appears_at(escaped, escaped_marker_start, at)
    prove every i in 0..at { not appears_at(escaped, escaped_marker_start, i) }
  } else {
    prove every i in 0..body.size { not appears_at(body, escaped_marker_start, i) }
  }
}
