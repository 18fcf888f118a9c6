// Makes a writer that adds to a stream which is already in a file.

part of seekable

// How far a stream had got. Keep the first `bytes_to_keep` of its file, and cut off the rest.
// `size` and `record_count` are the original's, so they're the next record's offset and number.
pub data SoFar { bytes_to_keep: Size, is_cut_short: Bool, size: Size, record_count: Size }

// Returns a writer that carries on the stream in `source`, whether that was finished, cut short or
// repaired. It changes nothing itself: cut the file where it says, and append what the writer
// gives. All that followed the stream is then gone, even another stream.
//
// It finds the stream as `rebuild_index` does, and fails as that does, except that an empty source
// starts a new stream. `block_size` is for the new records.
pub fn Writer.carry_on<S: Source>(
  source: S,
  block_size: BlockSize = default_block_size,
  stream_id: u32? = none,
) -> (Writer, SoFar) fails Error | S.Failure {
  size = source.stream_size()
  if size == 0 {
    nothing = SoFar { bytes_to_keep: 0, is_cut_short: false, size: 0, record_count: 0 }
    return (Writer.new(block_size, stream_id), nothing)
  }

  survey = Survey.of(source, size, stream_id)
  is_cut_short = survey.end_block() is none
  var builder = take survey.builder
  if survey.last is none {
    add_gap(edit builder, index.Point { position: survey.first.position })
  }

  end = builder.end
  (
    Writer.after(builder, block_size, survey.first.header.stream_id),
    SoFar { bytes_to_keep: end.position, is_cut_short, size: end.offset, record_count: end.record },
  )
}
