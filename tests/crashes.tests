// Carrying on after a crash.

import crc
import seekable { InMemory, Reader, Writer }
import ./helpers/calls { append, carry_on, open, recover, repaired }
import ./helpers/checks { expect_none_split }
import ./helpers/samples {
  RecordSize, SmallBlockSize, blocks_of, numbered_record, text_of_size, text_sample, without_index,
}

test "a record that never ended takes up its number, and is only read by offset" {
  var writer = Writer.new(100, 1), file = List<u8>()
  writer.write_record(numbered_record(0), edit file)
  writer.write(text_of_size(250), edit file)
  writer.make_safe(edit file)

  so_far = append(edit file, ["new"])
  expect so_far.is_cut_short and so_far.size == 230 and so_far.record_count == 2
  expect repaired(without_index(file)) == file

  var reader = each(open(file), recover(without_index(file)))
  expect reader.size() == 233
    and reader.record_count() == 3
    and reader.record(0) == numbered_record(0)
  expect reader.record(1) fails :damaged_block(_, seekable.Range { start: 1, end: 2 })
  expect reader.read(30, 200) == text_of_size(250)[..200]
  expect reader.record(2) == "new" and reader.record_range(2).start == 230
}

test "an interrupted record is noticed in a block where others end, even a damaged one" {
  // The first block has two empty records, and then the start of a third.
  sample = text_sample([0, 0, 11], 10)
  first = blocks_of(sample.stream)[0]

  // A block with damaged data only counts as whole if the next header is there.
  is_damaged = each(false, true)
  var file = copy sample.stream[..first.end_position + if is_damaged { 57 } else { 0 }]
  if is_damaged { file[first.end_position - 1] ^= 1 }
  expect append(edit file, ["new"]).record_count == 3

  var reader = each(open(file), recover(file))
  expect reader.record(2) fails :damaged_block(_, _)
  expect reader.record(3) == "new" and reader.record_range(3).start == 10
}

test "a damaged block that ends with a record costs no further number" {
  sample = text_sample([10, 10, 10], 10)
  second = blocks_of(sample.stream)[1]
  var file = copy sample.stream[..second.end_position + 57]
  file[second.end_position - 1] ^= 1
  expect append(edit file, ["new"]).record_count == 2

  var reader = each(open(file), recover(file))
  expect reader.record(0) == sample.record(0) and reader.record(2) == "new"
  expect reader.record(1) fails :damaged_block(_, _)
}

test "a header that leaves no number for its interrupted record is refused" {
  stream = text_sample([20], 10).stream
  var file = copy stream[..blocks_of(stream)[0].end_position]
  file.store_le64(22, 1 << 56)
  file.store_le32(6, crc.crc32c(0, file[10..57]))
  expect Writer.carry_on(InMemory { bytes: file }) fails :out_of_range
}

type Step = write(RecordSize) | record(RecordSize) | end_record | flush | make_safe
type Aftermath = nothing | zeros(u8) | repair

// One run of a service. It loses up to `lost` of the bytes that came out since it last made its
// records safe, and then something may be added to the file.
data Run {
  block_size: SmallBlockSize,
  steps: List<Step>,
  finishes: Bool,
  lost: u8,
  aftermath: Aftermath,
} where steps.size <= 12

type Runs = List<Run> where it.size <= 6

// What a log should hold: its bytes, where each record ends, and which were interrupted.
type Log { bytes: List<u8> = [], ends: List<Size> = [], interrupted: Set<Int> = Set() }

fn Log.has_open_record(self) -> Bool { @bytes.size > (@ends.last() else 0) }

fn Log.write(edit self, size: Size, edit writer: Writer, edit out: List<u8>) {
  bytes = text_of_size(size, @bytes.size)
  writer.write(bytes, edit out)
  @bytes.extend(bytes)
}

fn Log.end_record(edit self, edit writer: Writer, edit out: List<u8>) {
  writer.end_record(edit out)
  @ends.push(@bytes.size)
}

fn Log.expect_in(self, take opened: Reader<InMemory>) {
  var reader = opened
  expect reader.stream_id() == 1 and reader.record_count() == @ends.size
  expect reader.read(0, reader.size()) == @bytes
  for number, end in @ends {
    if @interrupted.has(number) {
      expect reader.record(number) fails :damaged_block(_, _)
    } else {
      expect reader.record(number) == @bytes[(@ends.get(number - 1) else 0)..end]
    }
  }
}

// The bytes and records in those of a run's blocks that are whole in `saved`, by the format's
// description alone.
fn survivors(out: [u8], saved: [u8]) -> (Size, Size) {
  var position = 0, size = 0, record_count = 0
  while position < out.size {
    end = position + 57 + out.load_le32(position + 48)
    if not saved.starts_with(out[..end]) or end == position + 57 { break }
    size += out.load_le32(position + 38)
    record_count += out.load_le16(position + 42)
    position = end
  }

  (size, record_count)
}

test "however often it crashes and carries on, a log keeps its safe records" (runs: Runs) {
  // A crash inside a file's very first header leaves nothing to carry on (README.md).
  var file = List<u8>(), log = Log { bytes: numbered_record(0), ends: [30] }
  append(edit file, [numbered_record(0)], stream_id: 1)

  for run in runs {
    var (writer, so_far) = carry_on(edit file, run.block_size)
    expect so_far.size == log.bytes.size and so_far.record_count == log.ends.size

    var out = List<u8>(), safe_size = 0, safe_count = log.ends.size
    for step in run.steps {
      if step is :write(size) | :record(size) { log.write(size, edit writer, edit out) }
      if step is :record(_) | :end_record { log.end_record(edit writer, edit out) }
      if step is :flush { writer.flush(edit out) }
      if step is :make_safe {
        writer.make_safe(edit out)
        (safe_size, safe_count) = (out.size, log.ends.size)
      }
    }

    if run.finishes {
      writer.finish(edit out)
      if log.has_open_record() { log.ends.push(log.bytes.size) }
      log.expect_in(open(file + out))
      new_ends = log.ends[so_far.record_count..].map(end => Size(end - so_far.size))
      expect_none_split(out, new_ends, run.block_size)
      log.expect_in(recover(file + out))
    }

    file.extend(out[..max(safe_size, out.size - run.lost)])
    match run.aftermath {
      :nothing => {}
      :zeros(count) => file.grow_by(count, 0)
      :repair => file = repaired(file)
    }

    (size, record_count) = survivors(out, file[so_far.bytes_to_keep..])
    log.bytes.truncate(so_far.size + size)
    log.ends.truncate(so_far.record_count + record_count)
    expect log.ends.size >= safe_count
    if log.has_open_record() {
      log.interrupted.add(log.ends.size)
      log.ends.push(log.bytes.size)
    }
  }

  append(edit file, [])
  log.expect_in(open(file))
  log.expect_in(recover(file))
}
