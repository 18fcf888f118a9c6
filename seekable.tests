test "a read stops unpacking once it has enough" {
  text = List.filled_by(2000, i => "line {i * i} of the text\n").join("")
  var writer = Writer.new(), stream = List<u8>()
  writer.write(text, edit stream)
  writer.finish(edit stream)

  var reader = Reader.open(InMemory { bytes: stream })
  for offset in [100, 5000, 30_000] {
    expect reader.read(offset, 50) == text.bytes[offset..offset + 50]
    expect offset + 50 <= (try reader.current).unpacked_size() < offset + 100
  }
}

test "a run stops unpacking at the end of its last record" {
  var writer = Writer.new(), stream = List<u8>()
  for i in 0..1000 {
    writer.write_record("line {i * i} of the text\n", edit stream)
  }

  writer.finish(edit stream)

  var reader = Reader.open(InMemory { bytes: stream })
  reader.records_with(5, 20, _ => {})
  end = reader.record_range(24).end
  expect end <= (try reader.current).unpacked_size() < end + 50
}
