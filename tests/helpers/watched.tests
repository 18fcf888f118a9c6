// A source that notes each fetch, and that a test can make fail. A file that uses it needs
// `with Store = Online {}`.

import seekable { Source }
import ./samples { Sample, without_index }

// Notes a fetch, and says whether it works.
pub port Store {
  fetched(position: Size, size: Size) -> Bool
}

pub data Watched { bytes: List<u8> }
pub data Offline {}

pub Watched is Source {
  fn stream_size(self) -> Size { @bytes.size }

  fn fetch(self, position: Size, size: Size) -> List<u8>? fails Offline {
    if not Store.fetched(position, size) { fail Offline {} }
    copy try @bytes.slice(position, position + size)
  }
}

pub data Online {}

pub Online is Store {
  fn fetched(self, _position: Size, _size: Size) -> Bool { true }
}

// The positions of the blocks that have been fetched.
pub fn fetched_blocks(sample: Sample) -> List<Size> {
  blocks_end = without_index(sample.stream).size
  Store.fetched.calls.map(call => call.args.position).filter(at => at < blocks_end)
}
