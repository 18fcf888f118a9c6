// A command that uses the package on files, with each line as a record.

import cli
import io
import seekable { Error, FoundStream, Range, Reader, Source, Writer, rebuild_index }

// Packs a file so that any part of it can be read quickly.
data Demo { command: Command }

type Command =
  | pack(input: cli.File, stream: cli.File)  // compress a file
  | bytes(stream: cli.File, offset: Size, size: Size)  // print a range of the original
  | line(stream: cli.File, number: Size)  // print a line, counting from 0
  | tail(stream: cli.File, count: LineCount)  // print the last lines, even during an append
  | repair(stream: cli.File, id: u32?)  // append a new index to a stream that has lost its own
  | append(stream: cli.File, id: u32?)  // add the lines of standard input to a stream

type LineCount = Int where it >= 0

Demo is cli.Cli { command as "COMMAND" }

fn main() -> u8 {
  demo = cli.read<Demo>("demo") catch e { return cli.report(e) }
  match demo.command {
    :pack(input, stream) => pack(input.path(), stream.path())
    :bytes(stream, offset, size) => {
      var reader = Reader.open(io.open(stream.path()))
      reader.read_with(offset, size, piece => io.write_stdout(piece))
    }
    :line(stream, number) => {
      var reader = Reader.open(io.open(stream.path()))
      io.write_stdout(reader.record(number))
    }
    :tail(stream, count) => return tail(stream.path(), count)
    :repair(stream, id) => repair(stream.path(), id)
    :append(stream, id) => append(stream.path(), id)
  }

  0
}

fn pack(input: Path, stream: Path) {
  io.save_with(stream, add => {
    var writer = Writer.new(), out = List<u8>()
    io.open(input).read_with(chunk => {
      write_lines(chunk, edit writer, edit out)
      add(out)
      out.clear()
    })

    writer.finish(edit out)
    add(out)
  })
}

// A line may start in one chunk and end in another.
fn write_lines(chunk: [u8], edit writer: Writer, edit out: List<u8>) {
  for piece in chunk.split_inclusive('\n') {
    writer.write(piece, edit out)
    if piece.ends_with("\n") { writer.end_record(edit out) }
  }
}

// Returns the exit code, which is 1 if any of the lines was lost.
fn tail(stream: Path, count: LineCount) -> u8 {
  claim never uses files except [files.read]

  file = io.open(stream)
  at_start = FixedSize.of(file)
  var reader = Reader.open(at_start) catch Error.damaged_index {
    now = FixedSize.of(file)
    if now.size == 0 { return 0 }
    open_rebuilt(now, none)
  }

  end = reader.record_count()
  var lines = Lines { next: end - min(count, end), end }
  lines.print_all(edit reader) catch Error.damaged_index {
    if file.size() == at_start.size { fail Error.damaged_index }

    // An append has started and cut the index off, but the lines keep their numbers.
    reader = open_rebuilt(FixedSize.of(file), reader.stream_id())
    lines.print_all(edit reader)
  }

  if lines.has_lost_any { 1 } else { 0 }
}

// The lines from `next` up to `end` are left to show, apart from their first `printed` bytes.
// `unreported` is a stretch of lost lines that may yet grow.
data Lines {
  next: Size,
  end: Size,
  printed: Int = 0,
  unreported: Range? = none,
  has_lost_any: Bool = false,
}

// Prints the lines that can be read, and reports the others, even if it then fails.
fn Lines.print_all(edit self, edit reader: Reader<FixedSize>) {
  while @next < @end {
    @print_run(edit reader) catch e {
      Error.damaged_block(_, records) = e else {
        @report()
        fail e
      }

      @skip(records)
    }
  }

  @report()
}

// Prints the lines, or those before the first that's lost, and then fails.
fn Lines.print_run(edit self, edit reader: Reader<FixedSize>) {
  var seen = 0
  reader.records_with(@next, @end - @next, piece => {
    seen += piece.size
    if seen > @printed {
      @report()
      io.write_stdout(piece.last_items(seen - @printed))
      @printed = seen
    }
  })

  @next = @end
}

// Steps over the line at which a run stopped, and the others that end in the same damaged block.
// That line may only start in the block, or pass through it, and so not be among its `records`.
fn Lines.skip(edit self, records: Range) {
  first = max(@next, records.start)
  if first > @next { @report() }
  @next = min(max(first + 1, records.end), @end)
  @printed = 0
  @unreported = Range { start: @unreported?.start else first, end: @next }
  @has_lost_any = true
}

fn Lines.report(edit self) {
  lost = @unreported.take() else return
  if lost.end - lost.start == 1 {
    Log.line("line {lost.start} is lost")
  } else {
    Log.line("lines {lost.start} to {lost.end - 1} are lost")
  }
}

fn open_rebuilt(source: FixedSize, id: u32?) -> Reader<FixedSize> {
  rebuilt = rebuild_index(source, id) catch Error.several_streams(streams) { refuse(streams) }
  match rebuilt {
    :complete(index) | :cut_short(index) => Reader.open_with_index(source, index)
  }
}

// A file that seems to keep its size while an append changes it, since a rebuilt index only opens
// at the size that it was made for. Bytes that have been cut off held no lines, and read as zeros.
data FixedSize { file: read io.File, size: Size }

fn FixedSize.of(file: io.File) -> FixedSize { FixedSize { file, size: file.size() } }

FixedSize is Source {
  fn stream_size(self) -> Size { @size }

  fn fetch(self, position: Size, size: Size) -> List<u8>? fails io.Error uses files.read {
    if position + size > @size { return none }
    var bytes = List.filled(size, u8(0))
    _ = @file.read_at(position, edit bytes)
    bytes
  }
}

fn repair(stream: Path, id: u32?) {
  // An append holds the same lock while it runs. It's kept until the index is saved, since that's
  // only right for the file as it was read.
  file = io.open_to_write(stream, create: false)
  file.lock(0s) catch io.Error { reason: :busy, .. } { fail BeingWritten {} }

  rebuilt = rebuild_index(file, id) catch Error.several_streams(streams) { refuse(streams) }
  index = match rebuilt {
    :complete(bytes) => bytes
    :cut_short(bytes) => {
      Log.line("the stream was cut short, so only its start can be read")
      bytes
    }
  }

  file.add(index)
  file.sync()
}

type BeingWritten {}

BeingWritten is Shown {
  fn text(self) -> LogLine { "the stream is being written, so it can't be repaired now" }
}

fn append(stream: Path, id: u32?) {
  // An Appender makes a second run wait its turn, and takes back what a failed sync didn't save.
  var log = io.open_appender(stream)

  // The default id comes from the first block, which here is often a line that other logs have too.
  stream_id: u32? = if id is none and log.size == 0 { u32(Random.below(1 << 32)) } else { id }
  var (writer, so_far) = Writer.carry_on(
    log.file,
    stream_id: stream_id,
  ) catch Error.several_streams(streams) {
    refuse(streams)
  }

  // The cut is synced first, so that no crash leaves new blocks among the old bytes.
  log.cut_to(so_far.bytes_to_keep)
  log.sync()

  var out = List<u8>()
  while io.read_stdin_chunk() is some(chunk) {
    write_lines(chunk, edit writer, edit out)
    writer.make_safe(edit out)
    log.add(out.take())
    log.sync()
  }

  writer.finish(edit out)
  log.add(out)
  log.sync()
}

fn refuse(streams: [FoundStream]) -> never {
  for found in streams {
    Log.line("id {found.id}: position {found.position}, headers {found.header_count}")
  }

  fail Error.several_streams(streams)
}
