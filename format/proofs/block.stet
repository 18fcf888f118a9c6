// The lemmas behind a block's claims.

part of block

proof fn table_grows(ends: [Length], count: Int, more: Int) {
  require 0 <= count <= more <= ends.size
  decreases more
  claim agree(table_of(ends, more), table_of(ends, count), table_of(ends, count).size)

  if count < more { table_grows(ends, count, more - 1) }
}

proof fn size_reads_back(ends: [Length], count: Int, size: Int) {
  require 0 <= count < ends.size, are_in_order(ends, size)

  spec (table, at) = (table_of(ends, ends.size), table_of(ends, count).size)
  claim has_varint(table, at, ends[count] - end_before(ends, count), table_of(ends, count + 1).size)

  table_grows(ends, count + 1, ends.size)
  copies.varint_reads_back(table, at, ends[count] - end_before(ends, count))
}
