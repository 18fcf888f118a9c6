// Where a reader gets a stream's bytes.

part of seekable

// Anything that can be read at a position: an `io.File`, an `InMemory`, or a type of your own, such
// as one that sends HTTP range requests. Its failures pass through the reader.
pub trait Source {
  type Failure

  // For proofs: whether the stream is always these bytes, and can always be read. You can leave
  // this out.
  spec holds(self, _stream: [u8]) -> Bool { false }

  // Returns the stream's size in bytes.
  stream_size(self) -> Size fails Self.Failure
    claim every stream: List<u8> {
      if @holds(stream) { succeeds and result == stream.size }
    }

  // Returns `size` bytes from `position` on, or none if the stream ends before they do.
  fetch(self, position: Size, size: Size) -> List<u8>? fails Self.Failure
    claim every stream: List<u8> {
      if @holds(stream) { succeeds and is_fetch_of(stream, position, size, result) }
    }

  // The same, but it may use the memory of a list that's no longer needed. You can leave this out.
  fetch_reusing(self, position: Size, size: Size, take _spare: List<u8>) -> List<u8>?
      fails Self.Failure {
    claim every stream: List<u8> {
      if @holds(stream) { succeeds and is_fetch_of(stream, position, size, result) }
    }

    @fetch(position, size)
  }
}

spec fn is_fetch_of(stream: [u8], position: Size, size: Size, fetched: List<u8>?) -> Bool {
  position + size > stream.size
    or (fetched is some(bytes) and bytes == stream[position..position + size])
}

pub io.File is Source {
  fn stream_size(self) -> Size fails io.Error uses files.read { @size() }

  fn fetch(self, position: Size, size: Size) -> List<u8>? fails io.Error uses files.read {
    @read_exact(position, size)
  }

  // `File.read_at` would let other tasks run, and so couldn't be used in a shared type's method.
  fn fetch_reusing(self, position: Size, size: Size, take spare: List<u8>) -> List<u8>?
      fails io.Error uses files.read {
    var bytes = spare
    bytes.truncate(size)
    bytes.grow_to(size, 0)
    match system.Disk.read_at(@handle, position, edit bytes) {
      :ok(count) => if count == size { bytes } else { @read_exact(position, size) }
      :failed(reason) => fail @error(reason)
    }
  }
}

// A stream that's in memory, and that the reader owns.
pub data InMemory { bytes: List<u8> }

pub InMemory is Source {
  spec fn holds(self, stream: [u8]) -> Bool { @bytes == stream }

  fn stream_size(self) -> Size { @bytes.size }

  fn fetch(self, position: Size, size: Size) -> List<u8>? {
    copy try @bytes.slice(position, position + size)
  }
}
