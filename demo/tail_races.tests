// Runs `tail` on a log that appends change between any two of its file operations. That takes
// a disk of its own, so these can't share a file with tests that run the whole command.

import random
import seekable { InMemory, Writer, rebuild_index }
import system { Disk, FakeDisk, FakeLog, FakeStdout, FileTime, OpenFile, Stat }
import ./tail { LineCount, print }

with Fs, Disk, FileInfo, FileControl = FakeDisk.new(),
  Stdout, Console = FakeStdout.new(),
  Log = FakeLog.new()

// What a log's file holds at one moment, and how many whole lines that is. The disk's clock is so
// coarse that `time` only moves on when an append is killed.
data State { bytes: List<u8> = [], line_count: Size = 0, time: Int = 0 }

// All the states that a log goes through, and its lines.
data History { states: List<State> = [State {}], lines: List<List<u8>> = [], kill_count: Int = 0 }

// An append saves each batch of lines, which fits in a block. Then it finishes, or is killed while
// it waits, or is killed just before the last byte of its last batch.
type Ending = finished | killed | killed_in_write

fn History.now(self) -> State { @states.last() else panic("it starts with one") }

fn History.append(edit self, batches: [List<Size>], ending: Ending) {
  var rng = random.new(@states.size)
  before = @now()
  id: u32? = if before.bytes.is_empty() { u32(@states.size) } else { none }
  var (writer, so_far) = Writer.carry_on(InMemory { bytes: before.bytes }, stream_id: id)
  @states.push(State { ..before, bytes: before.bytes[..so_far.bytes_to_keep], time: @kill_count })
  if ending is not :finished { @kill_count += 1 }

  var out = List<u8>()
  for number, sizes in batches {
    lines = sizes.map(size => rng.bytes(size))
    for line in lines { writer.write_record(line, edit out) }
    writer.make_safe(edit out)
    if ending is :killed_in_write and number == batches.size - 1 and not lines.is_empty() {
      @write(out[..out.size - 1], before.bytes.size)
      return
    }

    @lines.extend(lines)
    @write(out.take(), before.bytes.size)
  }

  if ending is :finished {
    writer.finish(edit out)
    @write(out, before.bytes.size)
  }
}

// A write can be seen before it's all there. The worst moment is when the file has its old size.
fn History.write(edit self, bytes: [u8], old_size: Size) {
  before = @now()
  all = before.bytes + bytes
  if before.bytes.size < old_size < all.size {
    @states.push(State { ..before, bytes: all[..old_size] })
  }

  @states.push(State { ..before, bytes: all, line_count: @lines.size })
}

// A disk whose file moves on through its states, by a few at random before each operation.
type Changing { states: List<State>, at: Size, rng: random.Rng }

fn Changing.move_on(edit self) {
  while @at + 1 < @states.size and @rng.below(5) < 2 { @at += 1 }
}

Changing is Disk {
  fn size(edit self, _file: OpenFile) -> Disk.size {
    @move_on()
    :ok(@states[@at].bytes.size)
  }

  fn stat_file(edit self, _file: OpenFile) -> Disk.stat_file {
    @move_on()
    state = @states[@at]
    modified = FileTime.from_seconds(state.time)
    :ok(Stat { kind: :file, size: state.bytes.size, modified, device: 1, inode: 1 })
  }

  fn read_at_yielding(
    edit self,
    _file: OpenFile,
    at: Int,
    edit into: [u8],
  ) -> Disk.read_at_yielding {
    @move_on()
    bytes = @states[@at].bytes[..]
    found = bytes[min(at, bytes.size)..].first_items(into.size)
    into[..found.size].copy_from(found)
    :ok(found.size)
  }

  forward open,
    open_like,
    open_to_change,
    open_above,
    save_target,
    draft,
    draft_in_turn,
    draft_like,
    create_to_replace,
    publish,
    copy_range,
    read_at,
    write_at,
    sync,
    sync_yielding,
    resize,
    reserve,
    truncate_and_reopen,
    lock,
    is_locked,
    sync_parent,
    unlink,
    keep_open,
    free_space,
    close,
    real_path
}

// However the changes fall, it succeeds, and prints the last lines of some moment while it ran.
fn expect_undisturbed(history: History, count: LineCount, tries: Size) {
  Fs.files["log.sk"] = []
  var disk = Changing { states: history.states, at: 0, rng: random.new(1) }
  for attempt in 0..tries {
    start = attempt % history.states.size
    disk.at = start
    Stdout.out = []
    exit_code = with Disk = edit disk { print("log.sk", count) }
    expect exit_code == 0 and Log.lines.is_empty()
    (fewest, most) = (history.states[start].line_count, history.states[disk.at].line_count)
    expect any end in fewest..=most {
      Stdout.out == history.lines[..end].last_items(count).join([])
    }
  }
}

// Small lines often give different blocks of the same size, and large ones take several reads.
table LineSize | bytes: Size {
  empty        | 0
  one          | 1
  two          | 2
  medium       | 150
  large        | 9000
}

type Batch = List<LineSize> where it.size <= 3
type Batches = List<Batch> where it.size <= 4
type Appends = List<(Batches, Ending)> where it.size <= 5

test "whenever appends start, go on or end, tail prints the last lines of an undamaged log" (
  appends: Appends,
  shows_all: Bool,
) {
  var history = History {}
  for (batches, ending) in appends {
    history.append(batches.map(batch => batch.map(size => size.bytes)), ending)
  }

  expect_undisturbed(history, if shows_all { 100 } else { 2 }, 100)
}

// A rebuild takes another path through the blocks that follow an interrupted line.
test "appends don't upset a tail of the lines after an interrupted one" (appends: Appends) {
  var writer = Writer.new(16), crashed = List<u8>()
  writer.write("a line of over 16 bytes", edit crashed)
  writer.flush(edit crashed)
  var history = History { states: [State { bytes: crashed }] }
  history.append([[1, 1]], :finished)
  history.states = [history.now()]
  for (batches, ending) in appends {
    history.append(batches.map(batch => batch.map(size => size.bytes)), ending)
  }

  expect_undisturbed(history, 2, 100)
}

// Drawn histories seldom have these coincidences, so each gets many more tries.
fn expect_race_won(appends: [(List<List<Size>>, Ending)]) {
  var history = History {}
  for (batches, ending) in appends { history.append(batches, ending) }
  expect_undisturbed(history, 100, 3000)
}

test "an append may bring the file back to its size, or put the same index back" {
  expect_race_won([([[1]], :finished), ([[150]], :killed)])
  expect_race_won([([[1]], :finished), ([], :finished), ([], :finished), ([[150]], :killed)])
  expect_race_won([([[1]], :finished), ([[150]], :killed_in_write), ([], :finished)])
}

test "an append may replace a repaired log's indexes, and finish at the same size" {
  var repaired = History {}
  repaired.append([[1]], :finished)
  var file = copy repaired.now().bytes
  for _ in 0..3 {
    :complete(index) = rebuild_index(InMemory { bytes: file }) else panic("it was finished")
    file.extend(index)
  }

  repaired.states = [State { bytes: file, line_count: 1 }]
  for size in 0..128 {
    var history = copy repaired
    history.append([[size]], :finished)
    if history.now().bytes.size == file.size { return expect_undisturbed(history, 100, 3000) }
  }

  panic("no line gave the same size")
}

test "an append may empty a log that has no whole block, and the next may give it a new id" {
  expect_race_won([([[150]], :killed_in_write), ([[1]], :finished)])
  expect_race_won([([[150]], :killed_in_write), ([], :killed), ([[1], [1]], :finished)])
}

test "an append may write blocks where a rebuild has already looked" {
  expect_race_won([([[1], [30_000]], :killed_in_write), ([[9000], [9000], [1]], :killed)])
}

test "an append may replace a broken block with another of the same size" {
  expect_race_won([([[1]], :finished), ([[1, 1]], :killed_in_write), ([[3]], :killed)])
}

test "a block isn't whole until it's all written, even if only a zero is missing" {
  expect_race_won([([[9000, 2], [2]], :killed_in_write), ([[0]], :killed_in_write)])
  expect_race_won([([[1]], :finished), ([[0]], :killed_in_write), ([], :killed)])
}

test "a damaged last line is named as lost, even if an append starts and a rebuild can't find it" {
  var history = History {}
  history.append([[1], [1]], :finished)
  history.append([], :killed)
  var states = history.states.last_items(2).list()
  last_byte = states[1].bytes.size - 1
  for edit state in states { state.bytes[last_byte] ^= 1 }

  Fs.files["log.sk"] = []
  var disk = Changing { states, at: 0, rng: random.new(1) }
  for _ in 0..100 {
    (disk.at, Stdout.out, Log.lines) = (0, [], [])
    exit_code = with Disk = edit disk { print("log.sk", 1) }

    // If the append came first, the log just ends a line sooner.
    expect (exit_code == 1 and Stdout.out == [] and Log.lines == ["line 1 is lost"])
      or (exit_code == 0 and Stdout.out == history.lines[0] and Log.lines == [] and disk.at == 1)
  }
}

// An output whose reader is so slow that the log's file has become `later` by the first write.
type SlowReader { later: List<u8>, printed: List<u8> = [] }

SlowReader is Stdout {
  fn write_unbuffered(edit self, data: [u8], _more_ms: Int) -> Stdout.write_unbuffered {
    Fs.files["log.sk"] = @later
    @printed.extend(data)
    :done
  }

  forward write, flush
}

test "if an append makes tail rebuild partway, it keeps to the stream that it began with" {
  var other = History {}
  other.append([[4]], :finished)

  // With a block for each line, the last of these needs a second page of the index.
  var writer = Writer.new(stream_id: 2), file = copy other.now().bytes
  lines = List.filled_by(129, n => "{n}\n")
  for line in lines {
    writer.write_record(line, edit file)
    writer.make_safe(edit file)
  }

  cut_by_append = copy file
  writer.finish(edit file)
  :complete(index) = rebuild_index(InMemory { bytes: file }, 2) else panic("it was finished")
  Fs.files["log.sk"] = file + index

  var output = SlowReader { later: cut_by_append }
  exit_code = with Stdout = edit output { print("log.sk", 129) }
  expect exit_code == 0 and output.printed == lines.join("").bytes and Log.lines.is_empty()
}
