// Which part of the original a block has, by its own header or by the index.

part of seekable

// The bytes or records from `start` up to, but not including, `end`.
pub data Range { start: Size, end: Size }

// The bytes that a block holds, and the records that end in it.
data Extent { bytes: Range, records: Range }

inline fn Extent.of_header(header: block.Header) -> Extent {
  (offset, record) = (header.place.offset, header.place.first_record)
  Extent {
    bytes: Range { start: offset, end: offset + header.size },
    records: Range { start: record, end: record + header.record_count },
  }
}

inline fn Extent.of_span(span: index.Span) -> Extent {
  Extent {
    bytes: Range { start: span.start.offset, end: span.end.offset },
    records: Range { start: span.start.record, end: span.end.record },
  }
}

inline fn Extent.holds(self, target: index.Target) -> Bool {
  match target {
    :byte(offset) => @bytes.start <= offset < @bytes.end
    :record(number) => @records.start <= number < @records.end
  }
}

// How a read fails if this block is damaged.
fn Extent.damage(self) -> Error { :damaged_block(@bytes, @records) }
