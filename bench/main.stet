// Times the package on a file, with each line as a record.
// The stream is written to a temporary folder, and is read back from the page cache.

import cli
import io
import random
import seekable { BlockSize, Reader, Writer }

// Times writing and reading a stream of a file's lines.
data Bench { file: cli.File, block_size: BlockSize = seekable.default_block_size }

Bench is cli.Cli { file as "FILE" }

const reads = 100_000

fn main() -> u8 {
  bench = cli.read<Bench>("bench") catch e { return cli.report(e) }
  original = io.read(bench.file.path())
  if original.size < 100 { return io.report(2, "the file needs at least 100 bytes") }

  lines = original.split_inclusive('\n')
  var stream_size = 0
  start = Clock.monotonic()
  write_lines(lines, bench.block_size, bytes => { stream_size += bytes.size })
  print_rate("write", original.size, Clock.monotonic() - start)
  Console.print("{original.size} bytes in {lines.size} records became {stream_size}")

  io.with_temp_folder(folder => {
    path: Path = "{folder}/stream"
    io.save_with(path, durable: false, add => write_lines(lines, bench.block_size, add))
    time_reading(path)
  })

  0
}

fn write_lines<E>(lines: [[u8]], block_size: BlockSize, add: fn([u8]) fails E) {
  var writer = Writer.new(block_size), out = List<u8>()
  for line in lines {
    writer.write_record(line, edit out)
    if not out.is_empty() { add(out) }
    out.clear()
  }

  writer.finish(edit out)
  add(out)
}

fn time_reading(path: Path) {
  var rng = random.new(1)
  print_time("open", 100, _ => { _ = Reader.open(io.open(path)) })
  print_time("rebuild the index", 1, _ => { _ = seekable.rebuild_index(io.open(path)) })

  var reader = Reader.open(io.open(path)), total = 0
  start = Clock.monotonic()
  reader.read_with(0, reader.size(), piece => { total += piece.size })
  print_rate("read it all", total, Clock.monotonic() - start)

  print_time("100 bytes at random", reads, _ => { _ = reader.read(rng.below(total - 99), 100) })
  count = reader.record_count()
  print_time("a record at random", reads, _ => { _ = reader.record(rng.below(count)) })
  print_time("the next record", count, number => { _ = reader.record(number) })
}

fn print_rate(name: Str, bytes: Int, time: Duration) {
  Console.print("{name}: {(F64(bytes) / time.float_seconds() / 1e6).to_fixed(0)} MB/s")
}

fn print_time<E>(name: Str, count: Int, work: fn(Int) fails E) {
  start = Clock.monotonic()
  for number in 0..count { work(number) }
  seconds = (Clock.monotonic() - start).float_seconds()
  Console.print("{name}: {(seconds * 1e6 / F64(count)).to_fixed(2)} us")
}
