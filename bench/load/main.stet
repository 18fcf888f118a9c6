// Times the package on a large log, which it writes to a file and then reads in several ways.
// The log is made beforehand, so that making it counts toward neither the time nor the memory.

import cli
import io
import random
import seekable { Reader, Writer }
import ./logs

// Times writing and reading a stream of logs.
data Load { command: Command }

type Command =
  | make(log: cli.File, megabytes: Size)   // make up a log, with each record's size before it
  | run(log: cli.File, stream: cli.File)   // write that log as a stream, and read it
  | safe(log: cli.File, stream: cli.File)  // write it with its records made safe, and carry it on

Load is cli.Cli { command as "COMMAND" }

const run_length = 1000
const max_range = 4096

fn main() -> u8 {
  load = cli.read<Load>("load") catch e { return cli.report(e) }
  match load.command {
    :make(log, megabytes) => make_log(log.path(), megabytes * 1_000_000)
    :run(log, stream) => timed("all", () => {
      timed("write", () => write_stream(log.path(), stream.path()))
      read_stream(stream.path())
    })
    :safe(log, stream) => for interval in [100, 10, 1] {
      timed("each {interval}", () => write_stream(log.path(), stream.path(), interval))
      timed("rebuild", () => rebuild(stream.path()))
      timed("carry on", () => Writer.carry_on(io.open(stream.path())).1.record_count)
    }
  }

  0
}

fn make_log(path: Path, size: Int) {
  io.save_with(path, durable: false, add => {
    var rng = random.new(1), total = 0, number = 0
    while total < size {
      record = logs.record(number, edit rng)
      add(concat([u32(record.size).le_bytes(), record]))
      total += record.size
      number += 1
    }
  })
}

// Returns the stream's size. With a `safe_interval`, it makes the records safe after that many.
fn write_stream(log: Path, stream: Path, safe_interval: Int? = none) -> Int {
  io.save_with(stream, durable: false, add => {
    var writer = Writer.new(), input = List<u8>(), out = List<u8>(), count = 0
    io.open(log).read_with(chunk => {
      input.extend(chunk)
      var at = 0
      while input.le32(at) is some(size) and input.slice(at + 4, at + 4 + size) is some(record) {
        writer.write_record(record, edit out)
        count += 1
        if safe_interval is some(interval) and count % interval == 0 { writer.make_safe(edit out) }
        at += 4 + record.size
        if out.size >= 64 << 10 {
          add(out)
          out.clear()
        }
      }

      input.remove_range(0, at)
    })

    writer.finish(edit out)
    add(out)
  })

  io.open(stream).size()
}

// Returns the original's size.
fn read_stream(path: Path) -> Int {
  var reader = Reader.open(io.open(path)), rng = random.new(2)
  (size, count) = (reader.size(), reader.record_count())
  timed("records", () => sum_of(500_000, _ => digest(reader.record(rng.below(count)))))
  timed("ranges", () => sum_of(500_000, _ => {
    digest(reader.read(rng.below(size - max_range), rng.between(100, max_range)))
  }))

  timed("runs", () => sum_of(5000, _ => {
    first = rng.below(count - run_length)
    sum_of(run_length, n => digest(reader.record(first + n)))
  }))

  timed("opens", () => sum_of(5000, _ => {
    var fresh = Reader.open(io.open(path))
    digest(fresh.record(rng.below(count)))
  }))

  timed("whole", () => {
    var total = 0
    reader.read_with(0, size, piece => { total += digest(piece) })
    total
  })

  timed("pages", () => sum_of(5000, _ => {
    size_of_run(edit reader, rng.below(count - run_length), run_length)
  }))

  timed("one run", () => size_of_run(edit reader, 0, count))
  timed("rebuild", () => rebuild(path))
  size
}

fn size_of_run(edit reader: Reader<io.File>, first: Int, count: Int) -> Int {
  var total = 0
  reader.records_with(first, count, piece => { total += piece.size })
  total
}

// Returns the new index's size.
fn rebuild(path: Path) -> Int {
  match seekable.rebuild_index(io.open(path)) {
    :complete(index) | :cut_short(index) => index.size
  }
}

// A number that's quick to work out, and that two builds should agree on.
fn digest(bytes: [u8]) -> Int { bytes.size + bytes[0] + bytes[bytes.size / 2] }

fn sum_of<E>(count: Int, work: fn(Int) -> Int fails E) -> Int {
  var total = 0
  for n in 0..count { total += work(n) }
  total
}

fn timed<E>(name: Str, work: fn() -> Int fails E) {
  start = Clock.monotonic()
  answer = work()
  seconds = (Clock.monotonic() - start).float_seconds()
  Console.print("{name.pad_end(8)} {seconds.to_fixed(3).pad_start(7)} s  {answer}")
}
