// The package's calls, on a file that's just a list of bytes.

import seekable { BlockSize, InMemory, Reader, Rebuilt, SoFar, Writer, rebuild_index }

pub fn open(file: [u8]) -> Reader<InMemory> { Reader.open(InMemory { bytes: file }) }

pub fn rebuild(stream: [u8], stream_id: u32? = none) -> Rebuilt {
  rebuild_index(InMemory { bytes: stream }, stream_id)
}

// Opens a stream with a rebuilt index.
pub fn recover(stream: [u8], stream_id: u32? = none) -> Reader<InMemory> {
  match rebuild(stream, stream_id) {
    :complete(index) | :cut_short(index) =>
      Reader.open_with_index(InMemory { bytes: stream }, index)
  }
}

// The file with a rebuilt index after it.
pub fn repaired(file: [u8], stream_id: u32? = none) -> List<u8> {
  match rebuild(file, stream_id) {
    :complete(index) | :cut_short(index) => concat([file, index])
  }
}

// Carries on, and cuts the file as it's told to.
pub fn carry_on(
  edit file: List<u8>,
  block_size: BlockSize = 100,
  stream_id: u32? = none,
) -> (Writer, SoFar) {
  (writer, so_far) = Writer.carry_on(InMemory { bytes: file }, block_size, stream_id)
  expect so_far.bytes_to_keep <= file.size
  file.truncate(so_far.bytes_to_keep)
  (writer, so_far)
}

// The same, and then adds some records and finishes.
pub fn append(
  edit file: List<u8>,
  records: [List<u8>],
  block_size: BlockSize = 100,
  stream_id: u32? = none,
) -> ignorable SoFar {
  var (writer, so_far) = carry_on(edit file, block_size, stream_id)
  for record in records { writer.write_record(record, edit file) }
  writer.finish(edit file)
  so_far
}
