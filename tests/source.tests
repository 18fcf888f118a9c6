// What the package's own sources return, and what they ask of the disk.

import io
import seekable { InMemory, Reader, Source }
import system { FakeDisk }
import ./helpers/samples { blocks_of, id_of, text_of_size, text_sample }

with Fs, Disk, FileInfo, FileControl = FakeDisk.new()

test "a source returns just the bytes asked for, whatever the list that it reuses" {
  bytes = text_of_size(20)
  io.save("stream", bytes)
  (file, memory) = (io.open("stream"), InMemory { bytes })
  for (position, size) in [(0, 0), (0, 1), (0, 20), (0, 21), (7, 5), (7, 13), (7, 14), (20, 1)] {
    expected = bytes.slice(position, position + size).map(part => part.list())
    expect file.fetch(position, size) == expected and memory.fetch(position, size) == expected
    for spare_size in 0..30 {
      spare = List.filled(spare_size, u8('~'))
      expect file.fetch_reusing(position, size, spare) == expected
      expect memory.fetch_reusing(position, size, spare) == expected
    }
  }
}

test "a read from a file asks the disk for its block, once, and for nothing else" {
  sample = text_sample([100, 20, 90, 50], 100)
  blocks = blocks_of(sample.stream)
  io.save("stream", sample.stream)
  var reader = Reader.open(io.open("stream"))
  _ = reader.record(3)

  // Each record has a block to itself, which is larger or smaller than the one before.
  for number in [0, 1, 2, 3, 1, 0] {
    earlier = Disk.read_at.calls.size
    expect reader.record(number) == sample.record(number)
    block = blocks[number]
    expect Disk.read_at.calls[earlier..].map(call => (call.args.at, call.result))
      == [(block.position, some(:ok(block.end_position - block.position)))]
  }
}

test "a disk's failure isn't taken for damage, and the read can be tried again" {
  sample = text_sample([100, 100], 100)
  io.save("stream", sample.stream)
  var reader = Reader.open(io.open("stream"))
  _ = reader.record(0)
  Disk.read_at.answer_next(:failed(:busy))
  expect reader.record(1) fails io.Error { reason: :busy, .. }
  expect reader.record(1) == sample.record(1)
}

test "a rebuild of one stream reads little more than its headers" {
  sample = text_sample(List.filled(10, Size(100_000)), 100_000)
  io.save("stream", sample.stream)
  named = each(none, some(id_of(sample)))
  expect seekable.rebuild_index(io.open("stream"), named) is :complete(_)

  // The first header is searched for in 16 KiB, and the others are where they should be.
  total = Disk.read_at.calls.sum(call => if call.result is some(:ok(count)) { count } else { 0 })
  expect 16 << 10 < total < 18 << 10 and sample.stream.size > 100_000
}
