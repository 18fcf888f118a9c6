// Reading a run of records.

import seekable { Error, InMemory, Range, Reader, Writer }
import ./helpers/calls { append, open, recover }
import ./helpers/samples {
  RecordSize, Sample, SmallBlockSize, blocks_of, numbered_record, part_of, sample_of, small_sample,
  text_of_size, text_sample,
}
import ./helpers/watched { Offline, Online, Store, Watched, fetched_blocks }

with Store = Online {}

// All that a run gave, and its failure if it had one.
data Outcome { bytes: List<u8> = [], failure: Error? = none }

fn run(edit reader: Reader<InMemory>, first: Int, count: Int) -> Outcome {
  var outcome = Outcome {}
  reader.records_with(first, count, piece => outcome.bytes.extend(piece)) catch e {
    outcome.failure = e
  }

  outcome
}

fn records(first: Int, last: Int) -> List<u8> {
  List.filled_by(last + 1 - first, n => numbered_record(first + n)).join([])
}

fn ten_records() -> Sample { sample_of(records(0, 9), List.filled(10, Size(30)), 100) }

fn damage(start: Size, end: Size, first_record: Size, end_record: Size) -> Error {
  :damaged_block(Range { start, end }, Range { start: first_record, end: end_record })
}

test "a run is its records' bytes, in order" {
  var reader = open(ten_records().stream)
  expect run(edit reader, 2, 5) == Outcome { bytes: records(2, 6) } and records(2, 6).size == 150
  expect run(edit reader, 0, 10) == Outcome { bytes: ten_records().original }
}

test "a run inside one block fetches just that, and is one piece" {
  sample = ten_records()
  var reader = Reader.open(Watched { bytes: sample.stream }), pieces = List<List<u8>>()
  reader.records_with(3, 3, piece => pieces.push(piece))
  expect pieces == [records(3, 5)]
  expect fetched_blocks(sample) == [blocks_of(sample.stream)[1].position]
}

test "a run of no records gives nothing, and one that isn't all there is refused" {
  var reader = open(ten_records().stream)
  for first in 0..=10 {
    reader.records_with(first, 0, _ => panic("nothing is visited"))
  }

  (largest, smallest) = (Int.max_value(), Int.min_value())
  for (first, count) in [
    (8, 3),
    (11, 0),
    (-1, 1),
    (0, -1),
    (1, largest),
    (largest, largest),
    (smallest, 0),
    (1, smallest),
  ] {
    expect reader.records_with(first, count, _ => panic("nothing is visited")) fails :out_of_range
  }
}

test "a run can have empty records, and one that's larger than a block" {
  large = text_of_size(250)
  original = concat([numbered_record(0), large, numbered_record(1)])
  var reader = open(sample_of(original, [30, 0, 250, 0, 30], 100).stream)
  expect run(edit reader, 1, 3) == Outcome { bytes: large }
  expect run(edit reader, 1, 1) == Outcome {}
  expect run(edit reader, 3, 2) == Outcome { bytes: numbered_record(1) }
}

test "a run gives the records before a damaged block, and the reader can still be used" {
  var stream = ten_records().stream
  damaged = blocks_of(stream)[1]
  stream[damaged.position..damaged.end_position].fill(0)
  var reader = open(stream)
  for count in [4, 8] {
    expect run(edit reader, 1, count)
      == Outcome { bytes: records(1, 2), failure: damage(90, 180, 3, 6) }
  }

  expect run(edit reader, 0, 3) == Outcome { bytes: records(0, 2) }
  expect run(edit reader, 6, 4) == Outcome { bytes: records(6, 9) }
}

test "a run stops at an interrupted record, and gives none of it" {
  var writer = Writer.new(100, 1), file = List<u8>()
  writer.write_record(numbered_record(0), edit file)
  writer.write(text_of_size(250), edit file)
  writer.make_safe(edit file)
  append(edit file, ["new"])

  var reader = open(file)
  expect run(edit reader, 0, 3)
    == Outcome { bytes: numbered_record(0), failure: damage(230, 230, 1, 2) }
  expect run(edit reader, 1, 2) == Outcome { failure: damage(230, 230, 1, 2) }
  expect run(edit reader, 0, 1) == Outcome { bytes: numbered_record(0) }
  expect run(edit reader, 2, 1) == Outcome { bytes: "new" }
}

test "a run doesn't step over a damaged block of empty records" {
  sample = text_sample([Size(3)].list() + List.filled(9000, Size(0)) + [4], 10)
  var stream = copy sample.stream
  stream[blocks_of(stream)[1].position] = 0
  var reader = open(stream)
  expect run(edit reader, 0, 9002)
    == Outcome { bytes: sample.record(0), failure: damage(3, 3, 4096, 8192) }
}

test "a failure of the source or the closure is passed on, and the run can be tried again" {
  var reader = Reader.open(Watched { bytes: ten_records().stream }), bytes = List<u8>()
  expect reader.records_with(0, 10, _ => fail Offline {}) fails Offline {}

  Store.fetched.answer_next(false)
  expect reader.records_with(0, 10, piece => bytes.extend(piece)) fails Offline {}
  reader.records_with(3, 7, piece => bytes.extend(piece))
  expect bytes == records(0, 9)
}

test "any run is what was written, in pieces no larger than a block" (
  sizes: List<RecordSize>,
  block_size: SmallBlockSize,
  runs: List<(u16, u16)>,
) {
  sample = small_sample(sizes, block_size)
  var reader = open(sample.stream)
  for (a, b) in runs {
    (first, count) = part_of(sizes.size, a, b)
    var pieces = List<List<u8>>()
    reader.records_with(first, count, piece => pieces.push(piece))
    expect pieces.join([]) == sample.original[sample.bounds[first]..sample.bounds[first + count]]
    expect pieces.all(piece => 0 < piece.size <= block_size)
  }
}

test "a run fetches just the blocks that hold its records" (
  sizes: List<RecordSize>,
  block_size: SmallBlockSize,
  a: u16,
  b: u16,
) {
  sample = small_sample(sizes, block_size)
  (first, count) = part_of(sizes.size, a, b)
  var reader = Reader.open(Watched { bytes: sample.stream })
  reader.records_with(first, count, _ => {})

  (start, end) = (sample.bounds[first], sample.bounds[first + count])
  var holding = List<Size>(), number = 0
  for block in blocks_of(sample.stream) {
    has_ends = max(first, number) < min(first + count, number + block.record_count)
    if has_ends or max(start, block.start) < min(end, block.end) { holding.push(block.position) }
    number += block.record_count
  }

  expect Set.of(fetched_blocks(sample)) == Set.of(holding)
  if sizes.all(size => size <= block_size) { expect fetched_blocks(sample) == holding }
}

test "damage to any block of a large record gives none of that record" {
  sample = text_sample([30, 350, 30], 100)
  damaged = blocks_of(sample.stream)[each(1..5)]
  var stream = copy sample.stream
  stream[damaged.end_position - 1] ^= 1
  var reader = open(stream)
  lost = damage(damaged.start, damaged.end, 1, 1 + damaged.record_count)
  expect run(edit reader, 0, 3) == Outcome { bytes: sample.record(0), failure: lost }
}

// What a run should give, by reading its records one at a time.
fn one_at_a_time(edit reader: Reader<InMemory>, first: Int, count: Int) -> Outcome {
  var bytes = List<u8>()
  for number in first..first + count {
    bytes.append(reader.record(number) catch e { return Outcome { bytes, failure: e } })
  }

  Outcome { bytes }
}

test "after any damage or crash, a run is its records one at a time, up to the first that fails" (
  sizes: List<RecordSize>,
  block_size: SmallBlockSize,
  crash: u16?,
  changed: List<u16>,
  runs: List<(u16, u16)>,
) {
  var file = small_sample(sizes, block_size).stream
  if crash is some(place) {
    file.truncate(57 + Int(place) % (file.size - 57))
    append(edit file, ["new", "", text_of_size(100)], block_size)
  }

  for place in changed.first_items(3) { file[Int(place) % file.size] ^= 1 }
  var reader = open(file) catch :damaged_index {
    recover(file) catch :no_blocks { return }
  }

  for (a, b) in runs {
    (first, count) = part_of(reader.record_count(), a, b)
    expect run(edit reader, first, count) == one_at_a_time(edit reader, first, count)
  }
}
