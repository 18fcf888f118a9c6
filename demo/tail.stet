// Prints a log's last lines, without changing it or waiting for an append.

import io
import seekable { Error, Range, Reader, Source, rebuild_index }

pub type LineCount = Int where it >= 0

// Returns the exit code, which is 1 if any of the lines was lost.
pub fn print(stream: Path, count: LineCount) -> u8 {
  claim never uses files except [files.read]

  file = io.open(stream)
  at_start = FixedSize.of(file)
  var reader = Reader.open(at_start) catch Error.damaged_index {
    now = FixedSize.of(file)
    if now.size == 0 { return 0 }
    open_rebuilt(now, none)
  }

  end = reader.record_count()
  var lines = Lines { next: end - min(count, end), end }
  lines.print_all(edit reader) catch Error.damaged_index {
    if file.size() == at_start.size { fail Error.damaged_index }

    // An append has started and cut the index off, but the lines keep their numbers.
    reader = open_rebuilt(FixedSize.of(file), reader.stream_id())
    lines.print_all(edit reader)
  }

  if lines.has_lost_any { 1 } else { 0 }
}

// The lines from `next` up to `end` are left to show, apart from their first `printed` bytes.
// `unreported` is a stretch of lost lines that may yet grow.
data Lines {
  next: Size,
  end: Size,
  printed: Int = 0,
  unreported: Range? = none,
  has_lost_any: Bool = false,
}

// Prints the lines that can be read, and reports the others, even if it then fails.
fn Lines.print_all(edit self, edit reader: Reader<FixedSize>) {
  while @next < @end {
    @print_run(edit reader) catch e {
      Error.damaged_block(_, records) = e else {
        @report()
        fail e
      }

      @skip(records)
    }
  }

  @report()
}

// Prints the lines, or those before the first that's lost, and then fails.
fn Lines.print_run(edit self, edit reader: Reader<FixedSize>) {
  var seen = 0
  reader.records_with(@next, @end - @next, piece => {
    seen += piece.size
    if seen > @printed {
      @report()
      io.write_stdout(piece.last_items(seen - @printed))
      @printed = seen
    }
  })

  @next = @end
}

// Steps over the line at which a run stopped, and the others that end in the same damaged block.
// That line may only start in the block, or pass through it, and so not be among its `records`.
fn Lines.skip(edit self, records: Range) {
  first = max(@next, records.start)
  if first > @next { @report() }
  @next = min(max(first + 1, records.end), @end)
  @printed = 0
  @unreported = Range { start: @unreported?.start else first, end: @next }
  @has_lost_any = true
}

fn Lines.report(edit self) {
  lost = @unreported.take() else return
  if lost.end - lost.start == 1 {
    Log.line("line {lost.start} is lost")
  } else {
    Log.line("lines {lost.start} to {lost.end - 1} are lost")
  }
}

fn open_rebuilt(source: FixedSize, id: u32?) -> Reader<FixedSize> {
  match rebuild_index(source, id) {
    :complete(index) | :cut_short(index) => Reader.open_with_index(source, index)
  }
}

// A file that seems to keep its size while an append changes it, since a rebuilt index only opens
// at the size that it was made for. Bytes that have been cut off held no lines, and read as zeros.
data FixedSize { file: read io.File, size: Size }

fn FixedSize.of(file: io.File) -> FixedSize { FixedSize { file, size: file.size() } }

FixedSize is Source {
  fn stream_size(self) -> Size { @size }

  fn fetch(self, position: Size, size: Size) -> List<u8>? fails io.Error uses files.read {
    if position + size > @size { return none }
    var bytes = List.filled(size, u8(0))
    _ = @file.read_at(position, edit bytes)
    bytes
  }
}
