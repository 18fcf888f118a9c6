// Collects the blocks that a writer has cut, so that several cores can pack them at once, and
// indexes them as they're written.

import ./format/block { Contents }
import ./format/copies { agree }
import ./format/index { Point, Span, nth }
import ./format/layout { Kept, fills, repeated, stored_at }

// A batch is packed once it has this many bytes or blocks.
const max_bytes = 500 << 10
const max_blocks = 256

// Less than this is packed sooner than another core can be woken.
const min_parallel_bytes = 64 << 10

// `bytes` has the block's `size` bytes of data, until `pack` replaces them with its stored form.
data Slot {
  stream_id: u32,
  place: block.Place,
  size: Size = 0,
  bytes: List<u8> = [],
  ends: List<block.Length> = [],
}

spec fn Slot.contents(self) -> Contents {
  Contents { stream_id: @stream_id, place: @place, data: @bytes, ends: @ends }
}

spec fn Slot.has(self, contents: Contents, is_packed: Bool) -> Bool {
  contents.is_valid()
    and @place == contents.place
    and @size == contents.data.size
    and @ends.size == contents.ends.size
    and if is_packed { block.spells(@bytes, contents) } else { @contents() == contents }
}

// The first `count` slots have blocks, of `size` bytes in all. The rest are kept for their memory.
pub type Batch {
  slots: List<Slot> = [],
  count: Size = 0,
  size: Size = 0,
  builder: index.Builder = index.Builder.new(),

  // Every block that has ever been added, and all the bytes that have come out. Both start with
  // stand-ins for anything that was kept.
  pub readonly kept: ProofOnly<Kept> = proof_only(Kept {}),
  pub readonly blocks: ProofOnly<List<Contents>> = proof_only([]),
  pub readonly written: ProofOnly<List<u8>> = proof_only([]),
} where count <= slots.size
  // Each block has either been written as it was cut, or is still in its slot.
  claim @builder.points.size - 1 + @count == @blocks.size,
    are_written(@kept, @blocks, @written, @builder.points)
  claim @count <= @blocks.size and are_in_slots(@blocks[@blocks.size - @count..], @slots, false)
  claim are_consecutive(@kept, @blocks)
  claim @builder.end.offset + @size == end_of(@blocks, @blocks.size).0

// Whether `written` is the first few blocks' stored forms, and these are the points between them.
pub spec fn are_written(kept: Kept, blocks: [Contents], written: [u8], points: [Point]) -> Bool {
  end = nth(points, points.size - 1)
  0 <= kept.count < points.size <= blocks.size + 1
    and points[kept.count] == kept.end
    and end.position == written.size
    and end.offset == end_of(blocks, points.size - 1).0
    and end.record == end_of(blocks, points.size - 1).1
    and every n in kept.count..points.size - 1 {
      is_written(blocks[n], written, Span { start: points[n], end: points[n + 1] })
    }
}

pub spec fn is_written(contents: Contents, stream: [u8], span: Span) -> Bool {
  span.start.position <= span.end.position <= stream.size
    and fills(contents, span)
    and block.spells(stored_at(stream, span), contents)
}

spec fn are_in_slots(blocks: [Contents], slots: [Slot], is_packed: Bool) -> Bool {
  blocks.size <= slots.size and every n in 0..blocks.size { slots[n].has(blocks[n], is_packed) }
}

spec fn are_consecutive(kept: Kept, blocks: [Contents]) -> Bool {
  every n in max(kept.count, 0)..blocks.size { is_next(blocks[n].place, blocks, n) }
}

// Whether a block at this place would start just where the first `count` of these end.
pub spec fn is_next(place: block.Place, blocks: [Contents], count: Int) -> Bool {
  place.offset == end_of(blocks, count).0 and place.first_record == end_of(blocks, count).1
}

// The offset and the record number at which the first `count` blocks end.
pub spec fn end_of(blocks: [Contents], count: Int) -> (Int, Int) {
  if count <= 0 or count > blocks.size { return (0, 0) }
  last = blocks[count - 1]
  (last.place.offset + last.data.size, last.place.first_record + last.ends.size)
}

pub fn Batch.new() -> Batch {
  claim result.blocks.is_empty(), result.written.is_empty(), result.kept == Kept {}

  Batch {}
}

// A batch whose blocks follow those that `builder` has indexed. An empty block at their end stands
// in for each of them.
pub fn Batch.after(take builder: index.Builder, stand_in: ProofOnly<Contents>) -> Batch {
  spec kept = Kept { count: (old builder).points.size - 1, end: (old builder).end }
  proved require fills(stand_in, Span { start: builder.end, end: builder.end })
  claim result.kept == kept, result.blocks == repeated(stand_in, kept.count)
  claim result.written.size == kept.end.position

  Batch {
    kept: proof_only(kept),
    blocks: proof_only(repeated(stand_in, kept.count)),
    written: proof_only(repeated(u8(0), kept.end.position)),
    builder,
  }
}

pub fn Batch.is_full(self) -> Bool { @size >= max_bytes or @count >= max_blocks }

// Adds a block of the first `size` bytes of `data`, with all of `ends`, and removes them from those
// lists. The block's bytes aren't copied.
internal fn Batch.add(
  edit self,
  stream_id: u32,
  place: block.Place,
  size: Size,
  edit data: List<u8>,
  edit ends: List<block.Length>,
) {
  require size <= data.size

  spec contents = Contents { stream_id, place, data: (old data)[..size], ends: old ends }
  proved require contents.is_valid(), is_next(place, @blocks, @blocks.size)
  claim never panics
  claim data == (old data)[size..] and ends.is_empty()
  claim @blocks == old @blocks + [contents], @written == old @written

  if @count == @slots.size { @slots.push(Slot { stream_id, place }) }
  edit slot = @slots[@count]
  slot.stream_id = stream_id
  slot.place = place
  slot.size = size
  slot.bytes.clear()
  slot.bytes.extend(data[size..])
  data.truncate(size)
  swap(edit slot.bytes, edit data)
  slot.ends.clear()
  swap(edit slot.ends, edit ends)
  @count += 1
  @size += size
  @blocks = proof_only(@blocks + [contents])
}

// Appends the blocks to `out` and adds them to the index, which leaves the batch empty.
pub fn Batch.put(edit self, edit out: List<u8>) {
  claim never panics except [block.add_to_total]
  claim @is_empty(), @blocks == old @blocks, gain_the_same(old out, out, old @written, @written)

  spec (done, waiting) = (@blocks.size - @count, @blocks[@blocks.size - @count..])
  is_parallel = @count > 1 and @size >= min_parallel_bytes
  if is_parallel { pack_all(edit @slots[..@count], proof_only(waiting)) }

  prove are_in_slots(waiting, @slots, is_parallel)
  for number, slot in @slots[..@count] {
    invariant @builder.points.size - 1 == done + number
    invariant are_written(@kept, @blocks, @written, @builder.points)
    invariant gain_the_same(old out, out, old @written, @written)

    prove slot.has(waiting[number], is_parallel), is_next(slot.place, @blocks, done + number)
    size_before = out.size
    if is_parallel { out.extend(slot.bytes) } else { slot.put(edit out) }
    end = Point {
      position: block.add_to_total(@builder.end.position, out.size - size_before),
      offset: slot.place.offset + slot.size,
      record: slot.place.first_record + slot.ends.size,
    }

    proof one_more_block(@kept, @blocks, @written, @builder.points, out[size_before..], end)
    @builder.add(end)
    @written = proof_only(@written + out[size_before..])
  }

  @count = 0
  @size = 0
}

pub spec fn Batch.is_empty(self) -> Bool { @count == 0 }

// Whether all that has come out is whole blocks, in which this many records end.
pub spec fn Batch.has_written_records(self, count: Int) -> Bool {
  are_written(@kept, @blocks, @written, @builder.points) and @builder.end.record == count
}

// Whether the same bytes have been appended to `out` and to `written`.
pub spec fn gain_the_same(old_out: [u8], out: [u8], old_written: [u8], written: [u8]) -> Bool {
  agree(out, old_out, old_out.size) and written == old_written + out[old_out.size..]
}

// Appends any blocks that are waiting, and then the index.
pub fn Batch.finish(take self, stream_id: u32, edit out: List<u8>) -> ProofOnly<index.Indexed> {
  claim never panics except [block.add_to_total]
  claim gain_the_same(old out, out, @written, result.stream)
  claim result.has_index(), result.stream_id == stream_id, result.points.size == @blocks.size + 1
  claim result.end().offset == end_of(@blocks, @blocks.size).0
  claim result.end().record == end_of(@blocks, @blocks.size).1
  claim 0 <= @kept.count <= @blocks.size, nth(result.points, @kept.count) == @kept.end
  claim every n in @kept.count..@blocks.size {
    is_written(@blocks[n], result.stream, result.span(n))
  }

  var batch = take self
  batch.put(edit out)
  spec (blocks, written, points) = (batch.blocks, batch.written, batch.builder.points)
  bytes = (take batch.builder).finish(stream_id)
  out.extend(bytes)
  proof_only(index.Indexed { stream: written + bytes, stream_id, points })
}

fn pack_all(edit slots: [Slot], blocks: ProofOnly<List<Contents>>) {
  proved require slots.size == blocks.size, are_in_slots(blocks, slots, false)
  claim never panics
  claim are_in_slots(blocks, slots, true)

  slots.parallel_each((at, edit slot) => {
    invariant every n in 0..slots.size { slots[n].has(blocks[n], n < at) }

    slot.pack()
  })
}

fn Slot.pack(edit self) {
  proved require @has(@contents(), false)
  claim never panics
  claim @has(old @contents(), true)

  var stored = List<u8>()
  stored.reserve(@size / 2)
  @put(edit stored)
  @bytes.clear()
  @bytes.extend(stored)
}

fn Slot.put(self, edit out: List<u8>) {
  proved require @contents().is_valid()
  claim never panics
  claim agree(out, old out, old out.size), block.spells(out[old out.size..], @contents())

  // allow(slow-guard): Checking the order of the ends costs little beside packing their records.
  block.put(@stream_id, @place, @bytes, @ends, edit out)
}

proof fn one_more_block(
  kept: Kept,
  blocks: [Contents],
  written: [u8],
  points: [Point],
  stored: [u8],
  end: Point,
) {
  require are_written(kept, blocks, written, points), points.size <= blocks.size

  spec (start, contents) = (points[points.size - 1], blocks[points.size - 1])

  require block.spells(stored, contents), fills(contents, Span { start, end })
  require end.position == written.size + stored.size

  claim are_written(kept, blocks, written + stored, points + [end])
}
