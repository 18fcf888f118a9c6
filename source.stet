// Where a reader gets a stream's bytes.

part of seekable

// Anything that can be read at a position: an `io.File`, an `InMemory`, or a type of your own, such
// as one that sends HTTP range requests. Its failures pass through the reader.
pub trait Source {
  type Failure

  // Returns the stream's size in bytes.
  stream_size(self) -> Size fails Self.Failure

  // Returns `size` bytes from `position` on, or none if the stream ends before they do.
  fetch(self, position: Size, size: Size) -> List<u8>? fails Self.Failure
}

pub io.File is Source {
  fn stream_size(self) -> Size fails io.Error uses files.read { @size() }

  fn fetch(self, position: Size, size: Size) -> List<u8>? fails io.Error uses files.read {
    @read_exact(position, size)
  }
}

// A stream that's in memory, and that the reader owns.
pub data InMemory { bytes: List<u8> }

pub InMemory is Source {
  fn stream_size(self) -> Size { @bytes.size }

  fn fetch(self, position: Size, size: Size) -> List<u8>? {
    copy try @bytes.slice(position, position + size)
  }
}
