// Collects the blocks that a writer has cut, so that several cores can pack them at once.

import ./format/block
import ./format/index

// A batch is packed once it has this many bytes or blocks.
const max_bytes = 500 << 10
const max_blocks = 256

// Less than this is packed sooner than another core can be woken.
const min_parallel_bytes = 64 << 10

// `bytes` has the block's `size` bytes of data, until `pack` replaces them with its stored form.
data Slot {
  place: block.Place,
  size: Size = 0,
  bytes: List<u8> = [],
  ends: List<block.Length> = [],
}

// The first `count` slots have blocks, of `size` bytes in all. The rest are kept for their memory.
pub type Batch { slots: List<Slot> = [], count: Size = 0, size: Size = 0 } where count <= slots.size

pub fn Batch.new() -> Batch { Batch {} }

pub fn Batch.is_full(self) -> Bool { @size >= max_bytes or @count >= max_blocks }

// Adds a block of the first `size` bytes of `data`, with all of `ends`, and removes them from those
// lists. The block's bytes aren't copied.
pub fn Batch.add(
  edit self,
  place: block.Place,
  size: Size,
  edit data: List<u8>,
  edit ends: List<block.Length>,
) {
  require size <= data.size

  claim data == (old data)[size..] and ends.is_empty()

  if @count == @slots.size { @slots.push(Slot { place }) }
  edit slot = @slots[@count]
  slot.place = place
  slot.size = size
  slot.bytes.clear()
  slot.bytes.extend(data[size..])
  data.truncate(size)
  swap(edit slot.bytes, edit data)
  slot.ends.clear()
  swap(edit slot.ends, edit ends)
  @count += 1
  @size += size
}

// Appends the blocks to `out` and adds them to the index, which leaves the batch empty.
pub fn Batch.put(edit self, stream_id: u32, edit builder: index.Builder, edit out: List<u8>) {
  edit slots = @slots[..@count]
  is_parallel = @count > 1 and @size >= min_parallel_bytes
  if is_parallel { slots.parallel_each((_, edit slot) => slot.pack(stream_id)) }

  for slot in slots {
    size_before = out.size
    if is_parallel {
      out.extend(slot.bytes)
    } else {
      block.put(stream_id, slot.place, slot.bytes, slot.ends, edit out)
    }

    builder.add(index.Point {
      position: builder.end.position + out.size - size_before,
      offset: slot.place.offset + slot.size,
      record: slot.place.first_record + slot.ends.size,
    })
  }

  @count = 0
  @size = 0
}

fn Slot.pack(edit self, stream_id: u32) {
  var stored = List<u8>()
  stored.reserve(@size / 2)
  block.put(stream_id, @place, @bytes, @ends, edit stored)
  @bytes.clear()
  @bytes.extend(stored)
}
