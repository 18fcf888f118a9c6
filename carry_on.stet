// Makes a writer that adds to a stream which is already in a file.

part of seekable

// How far a stream had got. Keep the first `bytes_to_keep` of its file, and cut off the rest.
// `size` and `record_count` are the original's, so they're the next record's offset and number.
pub data SoFar { bytes_to_keep: Size, is_cut_short: Bool, size: Size, record_count: Size }

internal spec fn SoFar.end(self) -> index.Point {
  index.Point { position: @bytes_to_keep, offset: @size, record: @record_count }
}

// Returns a writer that carries on the stream in `source`, whether that was finished, cut short or
// repaired. It changes nothing itself: cut the file where it says, and append what the writer
// gives. All that followed the stream is then gone, even another stream.
//
// It finds the stream as `rebuild_index` does, and fails as that does, except that an empty source
// starts a new stream. `block_size` is for the new records. If the stream stops inside a record,
// that record takes up its number, and can only be read by offset.
pub fn Writer.carry_on<S: Source>(
  source: S,
  block_size: BlockSize = default_block_size,
  stream_id: u32? = none,
) -> (Writer, SoFar) fails Error | S.Failure {
  claim if succeeds { result.0.starts_at(result.1.end()) }
  claim every stream: List<u8> {
    if succeeds and source.holds(stream) { result.1.bytes_to_keep <= stream.size }
  }

  size = source.stream_size()
  if size == 0 {
    nothing = SoFar { bytes_to_keep: 0, is_cut_short: false, size: 0, record_count: 0 }
    return (Writer.new(block_size, stream_id), nothing)
  }

  survey = Survey.of(source, size, stream_id)
  is_cut_short = survey.end_block() is none
  var builder = take survey.builder
  match survey.last {
    none => add_gap(edit builder, index.Point { position: survey.first.position })
    some(last) => if is_cut_short and stops_inside_record(source, size, last) {
      // That record ends in a gap of no bytes, so reading it fails. The next block's header skips
      // its number, and so a rebuild makes the same gap.
      record = Size.of(builder.end.record + 1) else fail Error.out_of_range
      add_gap(edit builder, index.Point { ..builder.end, record })
    }
  }

  end = builder.end
  (
    Writer.after(builder, block_size, survey.first.header.stream_id),
    SoFar { bytes_to_keep: end.position, is_cut_short, size: end.offset, record_count: end.record },
  )
}

// Whether a block ends with bytes of a record that doesn't end in it. If damage hides that, it's
// taken to, since a number that's skipped does less harm than one that's given to two records.
fn stops_inside_record<S: Source>(source: S, size: Size, last: LocatedHeader) -> Bool
    fails S.Failure {
  require last.position + last.header.stored_size() <= size

  // The next header says, if it's there. If it isn't, this block has passed its checksum.
  end = last.end()
  if header_at(source, end.position, size) is some(header)
      and LocatedHeader { position: end.position, header }.follows_on_from(last) {
    return header.place.record_start < end.offset
  }

  stored = source.fetch(last.position, last.header.stored_size()) else return true
  var opened = block.Block.open(stored) catch block.Damaged(_) { return true }
  number = Size.of(Int(opened.header.record_count) - 1) else return true
  (_, record_end) = opened.record_bounds(number) catch block.Damaged(_) { return true }
  record_end < end.offset
}
