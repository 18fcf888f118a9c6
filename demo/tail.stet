// Prints a log's last lines, without changing it or waiting for an append.
//
// An append never changes the log's whole blocks. But it can cut off and rewrite all that follows
// them between any two reads, so a failure only counts once `attempt` has ruled that out.

import io
import seekable { Error, Range, Reader, Source, rebuild_index }

pub type LineCount = Int where it >= 0

// Returns the exit code, which is 1 if any of the lines was lost.
pub fn print(stream: Path, count: LineCount) -> u8 {
  claim never uses files except [files.read]

  file = io.open(stream)
  log = Opened.of(file) else return 0
  end = log.reader.record_count()
  lines = Range { start: end - min(count, end), end }
  var losses = Losses {}
  print_lines(file, log, lines, edit losses) catch e {
    losses.report()
    fail e
  }

  losses.report()
  if losses.has_any { 1 } else { 0 }
}

// The line at which the current run starts, and how many of the run's bytes have been printed. If a
// run is disturbed, the next try starts at the same line, and leaves those bytes out. A run that
// starts anywhere else gets a new Progress.
data Progress { line: Size, printed: Int = 0 }

// Prints the lines that can be read, a run at a time, and adds the others to `losses`.
fn print_lines(file: io.File, take opened: Opened, lines: Range, edit losses: Losses) {
  var log = opened, progress = Progress { line: lines.start }
  loop {
    stop = min(lines.end, log.reader.record_count())
    if progress.line >= stop { break }
    attempt(:reading(log.origin), file, () => {
      print_run(edit log.reader, edit progress, stop, edit losses)
    }) catch e {
      match e {
        Disturbed(_) => log = Opened.again(file, log.reader.stream_id())
        Error.damaged_block(_, records) => {
          lost = lost_in_block(records, Range { start: progress.line, end: lines.end })
          losses.add(lost)
          progress = Progress { line: lost.end }
        }
        else => fail e
      }
    }
  }

  // Once an append has cut the stream's end off, a rebuild leaves out lost lines just before it.
  if progress.line < lines.end { losses.add(Range { start: progress.line, end: lines.end }) }
}

// Prints the lines before `stop`, apart from the bytes that an earlier try has printed. If one is
// lost, it prints those before that, and fails.
fn print_run(
  edit reader: Reader<FixedSize>,
  edit progress: Progress,
  stop: Size,
  edit losses: Losses,
) {
  var seen = 0
  reader.records_with(progress.line, stop - progress.line, piece => {
    seen += piece.size
    if seen > progress.printed {
      losses.report()
      io.write_stdout(piece.last_items(seen - progress.printed))
      progress.printed = seen
    }
  })

  progress = Progress { line: stop }
}

// Which of a run's lines are lost with the block in which these `records` ended. The line at which
// the run stopped always is, though it may only start in that block, or pass through it.
fn lost_in_block(records: Range, run: Range) -> Range {
  start = max(run.start, records.start)
  Range { start, end: min(max(start + 1, records.end), run.end) }
}

// The work that an append can disturb. Opening the file's own index isn't here, since a file that
// has none is rebuilt whatever the reason.
type Step = rebuilding | reading(Origin)

// Where a reader's index came from. If it's the file's own, this is what was seen at that time.
type Origin = own(stat: io.Stat, line_count: Size) | first_rebuild | second_rebuild

// A failure that an append may have caused. If the file was cut, this is a size that it has had.
data Disturbed { cut_to: Size? = none }

// Does a step's work, and fails with `Disturbed` in place of a failure that an append may have
// caused. Every other failure is real, and is passed on.
fn attempt<T>(step: Step, file: io.File, work: fn() -> T fails Error | CutOff | io.Error) -> T {
  work() catch e {
    may_be_from_append = match (step, e) {
      // An append begins by cutting the index off, and writes its blocks where that was.
      (:reading(:own(_, _)), CutOff(_)) => true
      (:reading(:own(stat, line_count)), Error.damaged_index) =>
        not still_has_index(file, stat, line_count)

      // A rebuild looks at the bytes that an append cuts off. If it met another stream and can't
      // list it, the log was emptied and has started again with a new id.
      (:rebuilding, CutOff(_)) => true
      (:rebuilding, Error.several_streams(streams)) => streams.size < 2

      // A rebuild misses any blocks that were written where it had already looked.
      (:reading(:first_rebuild), Error.damaged_block(_, _)) => true

      // The lines were all written before this rebuild began, so no append can hide them from it.
      (:reading(:second_rebuild), _) => false

      // Nothing else comes from an append, since it leaves whole blocks alone.
      else => false
    }

    if not may_be_from_append { fail e }
    fail Disturbed { cut_to: if e is CutOff(cut) { cut.size } else { none } }
  }
}

// Whether the index that was opened has been in the file all along. Opening it again misses one
// that was overwritten and put back. The file's size and time miss an append that brings it back to
// its size within one tick of the disk's clock.
fn still_has_index(file: io.File, stat: io.Stat, line_count: Size) -> Bool {
  again = open_own(file) else return false
  again.record_count() == line_count and file.stat() == stat
}

data Opened { reader: Reader<FixedSize>, origin: Origin }

// Opens the log by its own index, or else by a rebuilt one. Returns none if the file is empty.
fn Opened.of(file: io.File) -> Opened? {
  stat = file.stat()
  if open_own(file) is some(reader) {
    return Opened { origin: :own(stat, reader.record_count()), reader }
  }

  Opened { reader: try open_rebuilt(file, none), origin: :first_rebuild }
}

// Opens the same stream once more, after a read of it was disturbed.
fn Opened.again(file: io.File, id: u32) -> Opened {
  reader = open_rebuilt(file, id) else fail Error.no_blocks
  Opened { reader, origin: :second_rebuild }
}

// Returns none if the file doesn't end in an index.
fn open_own(file: io.File) -> Reader<FixedSize>? {
  Reader.open(FixedSize { file, size: file.size() }) catch Error.damaged_index | CutOff(_) { none }
}

// Starts again whenever it's disturbed. Returns none if the file is empty.
fn open_rebuilt(file: io.File, id: u32?) -> Reader<FixedSize>? {
  var size = file.size()
  while size > 0 {
    source = FixedSize { file, size }
    rebuilt = attempt(:rebuilding, file, () => rebuild_index(source, id)) catch Disturbed(since) {
      size = since.cut_to else file.size()
      continue
    }

    match rebuilt {
      :complete(index) | :cut_short(index) => return Reader.open_with_index(source, index)
    }
  }

  none
}

// The lost lines. The latest stretch of them isn't reported until it can't grow any more.
data Losses { unreported: Range? = none, has_any: Bool = false }

fn Losses.add(edit self, lost: Range) {
  if @unreported?.end != lost.start { @report() }
  @unreported = Range { start: @unreported?.start else lost.start, end: lost.end }
  @has_any = true
}

fn Losses.report(edit self) {
  lost = @unreported.take() else return
  if lost.end - lost.start == 1 {
    Log.line("line {lost.start} is lost")
  } else {
    Log.line("lines {lost.start} to {lost.end - 1} are lost")
  }
}

// A file that seems to keep its size while an append grows it, since an index only opens at the
// size that it was made for.
data FixedSize { file: read io.File, size: Size }

// The file no longer has the bytes that were asked for. This is a size that it has had since.
data CutOff { size: Size }

CutOff is Shown {
  fn text(self) -> LogLine { "the file was cut to {@size} bytes while it was being read" }
}

FixedSize is Source {
  fn stream_size(self) -> Size { @size }

  fn fetch(self, position: Size, size: Size) -> List<u8>? fails io.Error | CutOff uses files.read {
    if position + size > @size { return none }
    var bytes = List.filled(size, u8(0))
    count = @file.read_at(position, edit bytes)
    if count == size { return bytes }

    // Where the read stopped is best, if it shows, since a special file's size can stay too large.
    fail CutOff { size: if count > 0 or position == 0 { position + count } else { @file.size() } }
  }
}
