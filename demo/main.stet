// A command that uses the package on files, with each line as a record.

import cli
import io
import seekable { Error, Reader, Writer, rebuild_index }
import ./tail { LineCount }

// Packs a file so that any part of it can be read quickly.
data Demo { command: Command }

type Command =
  | pack(input: cli.File, stream: cli.File)  // compress a file
  | bytes(stream: cli.File, offset: Size, size: Size)  // print a range of the original
  | line(stream: cli.File, number: Size)  // print a line, counting from 0
  | tail(stream: cli.File, count: LineCount)  // print the last lines, even during an append
  | repair(stream: cli.File, id: u32?)  // append a new index to a stream that has lost its own
  | append(stream: cli.File, id: u32?)  // add the lines of standard input to a stream

Demo is cli.Cli { command as "COMMAND" }

fn main() -> u8 {
  demo = cli.read<Demo>("demo") catch e { return cli.report(e) }
  run(demo.command) catch Error.several_streams(streams) {
    for found in streams {
      Log.line("id {found.id}: position {found.position}, headers {found.header_count}")
    }

    fail Error.several_streams(streams)
  }
}

// Returns the exit code.
fn run(command: Command) -> u8 {
  match command {
    :pack(input, stream) => pack(input.path(), stream.path())
    :bytes(stream, offset, size) => {
      var reader = Reader.open(io.open(stream.path()))
      reader.read_with(offset, size, piece => io.write_stdout(piece))
    }
    :line(stream, number) => {
      var reader = Reader.open(io.open(stream.path()))
      io.write_stdout(reader.record(number))
    }
    :tail(stream, count) => return tail.print(stream.path(), count)
    :repair(stream, id) => repair(stream.path(), id)
    :append(stream, id) => append(stream.path(), id)
  }

  0
}

fn pack(input: Path, stream: Path) {
  io.save_with(stream, add => {
    var writer = Writer.new(), out = List<u8>()
    io.open(input).read_with(chunk => {
      write_lines(chunk, edit writer, edit out)
      add(out)
      out.clear()
    })

    writer.finish(edit out)
    add(out)
  })
}

// A line may start in one chunk and end in another.
fn write_lines(chunk: [u8], edit writer: Writer, edit out: List<u8>) {
  for piece in chunk.split_inclusive('\n') {
    writer.write(piece, edit out)
    if piece.ends_with("\n") { writer.end_record(edit out) }
  }
}

fn repair(stream: Path, id: u32?) {
  // An append holds the same lock while it runs. It's kept until the index is saved, since that's
  // only right for the file as it was read.
  file = io.open_to_write(stream, create: false)
  file.lock(0s) catch io.Error { reason: :busy, .. } { fail BeingWritten {} }

  index = match rebuild_index(file, id) {
    :complete(bytes) => bytes
    :cut_short(bytes) => {
      Log.line("the stream was cut short, so only its start can be read")
      bytes
    }
  }

  file.add(index)
  file.sync()
}

type BeingWritten {}

BeingWritten is Shown {
  fn text(self) -> LogLine { "the stream is being written, so it can't be repaired now" }
}

fn append(stream: Path, id: u32?) {
  // An Appender makes a second run wait its turn, and takes back what a failed sync didn't save.
  var log = io.open_appender(stream)

  // The default id comes from the first block, which here is often a line that other logs have too.
  stream_id: u32? = if id is none and log.size == 0 { u32(Random.below(1 << 32)) } else { id }
  var (writer, so_far) = Writer.carry_on(log.file, stream_id: stream_id)

  // The cut is synced first, so that no crash leaves new blocks among the old bytes.
  log.cut_to(so_far.bytes_to_keep)
  log.sync()

  var out = List<u8>()
  while io.read_stdin_chunk() is some(chunk) {
    write_lines(chunk, edit writer, edit out)
    writer.make_safe(edit out)
    log.add(out.take())
    log.sync()
  }

  writer.finish(edit out)
  log.add(out)
  log.sync()
}
