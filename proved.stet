// What's proved about whole calls, for a stream that may hold any bytes at all.

import ./format/block { Block }
import ./seekable { InMemory, Reader, rebuild_index }

pub fn opening_is_safe(take stream: List<u8>, take rebuilt: List<u8>) {
  claim never panics
  claim terminates

  _ = Reader.open_with_index(InMemory { bytes: stream }, rebuilt) catch _ { return }
}

pub fn reading_a_range_is_safe(edit reader: Reader<InMemory>, offset: Int, size: Int) {
  claim never panics
  claim terminates

  _ = reader.read(offset, size) catch _ { return }
}

pub fn reading_a_record_is_safe(edit reader: Reader<InMemory>, number: Int) {
  claim never panics
  claim terminates

  _ = reader.record(number) catch _ { return }
}

pub fn rebuilding_is_safe(stream: InMemory) {
  claim never panics
  claim terminates

  _ = rebuild_index(stream) catch _ { return }
}

pub fn a_read_keeps_to_its_range(edit reader: Reader<InMemory>, offset: Int, size: Int) {
  // It fetches only blocks that overlap the range.
  claim before Reader.fetch_block(_, span) {
    max(offset, span.start.offset) < min(offset + size, span.end.offset)
  }

  // It asks a block only for bytes that are in the range, going by the block's own header.
  claim before Block.unpack(opened, start, end) {
    offset <= opened.header.place.offset + start < opened.header.place.offset + end <= offset + size
  }

  _ = reader.read(offset, size) catch _ { return }
}

pub fn a_read_is_never_short(edit reader: Reader<InMemory>, offset: Int, size: Int) -> List<u8>
    fails seekable.Error {
  claim if succeeds {
    result.size == size and 0 <= offset <= old reader.size() - size
  }

  reader.read(offset, size)
}
