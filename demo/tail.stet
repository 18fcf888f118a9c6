// Prints a log's last lines, without changing it or waiting for an append.
//
// An append never changes the log's whole blocks. But it can cut off and rewrite all that follows
// them between any two reads, so a failure only counts once that's ruled out.

import io
import seekable { Error, Range, Reader, Source, rebuild_index }

pub type LineCount = Int where it >= 0

// Returns the exit code, which is 1 if any of the lines was lost.
pub fn print(stream: Path, count: LineCount) -> u8 {
  claim never uses files except [files.read]

  file = io.open(stream)
  var (reader, origin) = open(file) else return 0
  end = reader.record_count()
  var lines = Lines { next: end - min(count, end), end }
  {
    if not lines.print_by_first_index(edit reader, origin, file) {
      // These lines were all written before this rebuild, so no append can hide them from it.
      reader = open_rebuilt(file, reader.stream_id()) else fail Error.no_blocks
      lines.print_all(edit reader)
    }
  } catch e {
    lines.report()
    fail e
  }

  lines.report()
  if lines.has_lost_any { 1 } else { 0 }
}

// Where an index came from. If it's the file's own, this is how the file was then.
type Origin = own(io.Stat) | rebuilt

// Returns none if the file is empty.
fn open(file: io.File) -> (Reader<FixedSize>, Origin)? {
  stat = file.stat()
  if open_own(file) is some(reader) { return (reader, :own(stat)) }
  (try open_rebuilt(file, none), :rebuilt)
}

fn open_own(file: io.File) -> Reader<FixedSize>? {
  Reader.open(FixedSize { file, size: file.size() }) catch Error.damaged_index | CutOff(_) { none }
}

// Starts again if an append cuts the file meanwhile. Returns none if it's empty.
fn open_rebuilt(file: io.File, id: u32?) -> Reader<FixedSize>? {
  var size = file.size()
  while size > 0 {
    source = FixedSize { file, size }
    rebuilt = rebuild_index(source, id) catch e {
      size = match e {
        CutOff(cut) => cut.size

        // The other stream has gone, as when a log is emptied and starts again with a new id.
        Error.several_streams(streams) if streams.size < 2 => file.size()
        else => fail e
      }

      continue
    }

    match rebuilt {
      :complete(index) | :cut_short(index) => return Reader.open_with_index(source, index)
    }
  }

  none
}

// Whether the index that `reader` opened has been in the file all along. Opening it again misses
// one that was overwritten and put back. The file's size and time miss an append that brings it
// back to its size within one tick of the disk's clock.
fn still_has_index(file: io.File, before: io.Stat, reader: Reader<FixedSize>) -> Bool {
  again = open_own(file) else return false
  again.record_count() == reader.record_count() and file.stat() == before
}

// The lines from `next` up to `end` are left to show, apart from their first `printed` bytes.
// `unreported` is a stretch of lost lines that may yet grow.
data Lines {
  next: Size,
  end: Size,
  printed: Int = 0,
  unreported: Range? = none,
  has_lost_any: Bool = false,
}

// Prints the lines, but returns false at a failure that an append may have caused.
fn Lines.print_by_first_index(
  edit self,
  edit reader: Reader<FixedSize>,
  origin: Origin,
  file: io.File,
) -> Bool {
  match origin {
    :own(stat) => @print_all(edit reader) catch e {
      match e {
        CutOff(_) => return false
        Error.damaged_index if not still_has_index(file, stat, reader) => return false
        else => fail e
      }
    }

    // A rebuild misses any blocks that were written where it had already looked.
    :rebuilt => @print_run(edit reader, @end) catch Error.damaged_block(_, _) { return false }
  }

  true
}

// Prints the lines that can be read, and skips the others.
fn Lines.print_all(edit self, edit reader: Reader<FixedSize>) {
  // Once an append has cut the stream's end off, a rebuild leaves out lost lines just before it.
  found = min(@end, reader.record_count())
  while @next < found {
    @print_run(edit reader, found) catch Error.damaged_block(_, records) { @skip(records) }
  }

  if @next < @end { @skip(Range { start: found, end: @end }) }
}

// Prints the lines before `stop`. If one is lost, it prints those before that, and fails.
fn Lines.print_run(edit self, edit reader: Reader<FixedSize>, stop: Size) {
  var seen = 0
  reader.records_with(@next, stop - @next, piece => {
    seen += piece.size
    if seen > @printed {
      @report()
      io.write_stdout(piece.last_items(seen - @printed))
      @printed = seen
    }
  })

  @next = stop
}

// Steps over the line at which a run stopped, and the others that end in the same damaged block.
// That line may only start in the block, or pass through it, and so not be among its `records`.
fn Lines.skip(edit self, records: Range) {
  first = max(@next, records.start)
  if @unreported?.end != first { @report() }
  @next = min(max(first + 1, records.end), @end)
  @printed = 0
  @unreported = Range { start: @unreported?.start else first, end: @next }
  @has_lost_any = true
}

fn Lines.report(edit self) {
  lost = @unreported.take() else return
  if lost.end - lost.start == 1 {
    Log.line("line {lost.start} is lost")
  } else {
    Log.line("lines {lost.start} to {lost.end - 1} are lost")
  }
}

// A file that seems to keep its size while an append grows it, since an index only opens at the
// size that it was made for.
data FixedSize { file: read io.File, size: Size }

// The file no longer has the bytes that were asked for. This is a size that it has had since.
data CutOff { size: Size }

CutOff is Shown {
  fn text(self) -> LogLine { "the file was cut to {@size} bytes while it was being read" }
}

FixedSize is Source {
  fn stream_size(self) -> Size { @size }

  fn fetch(self, position: Size, size: Size) -> List<u8>? fails io.Error | CutOff uses files.read {
    if position + size > @size { return none }
    var bytes = List.filled(size, u8(0))
    count = @file.read_at(position, edit bytes)
    if count == size { return bytes }

    // Where the read stopped is best, if it shows, since a special file's size can stay too large.
    fail CutOff { size: if count > 0 or position == 0 { position + count } else { @file.size() } }
  }
}
