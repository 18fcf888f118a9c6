# seekable
A compressed stream with a block index, so that a reader can fetch any byte range or numbered record while unpacking only the blocks that it touches.

Add it to a program with `stet add DIR me/seekable`, where DIR is this folder.

```stet
import me/seekable { InMemory, Reader, Writer }

fn main() {
  var writer = Writer.new(), stream = List<u8>()
  for line in ["alpha\n", "beta\n", "gamma\n"] { writer.write_record(line, edit stream) }
  writer.finish(edit stream)

  var reader = Reader.open(InMemory { bytes: stream })
  Console.print(reader.record(1).utf8_lossy().trim())  // beta
  Console.print(reader.read(11, 3).utf8_lossy())  // gam

  // The index is at the end, so it's the first thing that a crash loses.
  stream.truncate(stream.size - 10)
  index = match seekable.rebuild_index(InMemory { bytes: stream }) {
    :complete(bytes) => bytes
    :cut_short(bytes) => {
      Log.line("the last blocks may be missing")
      bytes
    }
  }

  var recovered = Reader.open_with_index(InMemory { bytes: stream }, index)
  Console.print("{recovered.record_count()} records")  // 3 records
}
```

To read a file, write `Reader.open(io.open(path))`, and grant the package `may use files.read`. To read from anywhere else, give your own type the two methods of `Source`. To write more than fits in memory, save and clear the output list between any two calls.

| Call | What it does |
|-|-|
| `Writer.new(block_size)` | Starts a stream. A block holds up to 32 KiB by default, and you can choose from 1 byte to 16 MiB. |
| `write(bytes, edit out)`, `end_record(edit out)` | Add bytes to the current record, and end it. `write_record` does both. |
| `finish(edit out)` | Writes the last block and the index. |
| `Reader.open(source)` | Reads the index's top level. `size()` and `record_count()` come from that. |
| `read(offset, size)` | Returns a range of the original. `read_with` passes it to a closure in pieces instead. |
| `record(number)` | Returns a record, counting from 0. `record_range` returns where it is instead. |
| `rebuild_index(source)` | Makes a new index from the block headers. Append it to the stream, or pass it to `Reader.open_with_index`. |

A read fails with `:out_of_range`, `:damaged_index`, `:damaged_block(bytes, records)` or the source's own failure, and the reader can still be used afterward. Checksums catch accidents, but not forgery.

## The demo
demo/main.stet is a command that uses the package on files, with each line as a record.

    stet build demo/main.stet -o tmp/demo
    seq 1000000 > tmp/numbers
    tmp/demo pack tmp/numbers tmp/numbers.sk
    tmp/demo line tmp/numbers.sk 777776     # 777777
    tmp/demo bytes tmp/numbers.sk 18 6      # 10 and 11
    truncate -s -100 tmp/numbers.sk         # This loses the index.
    tmp/demo repair tmp/numbers.sk

## The format
A stream is its blocks, an empty block that marks their end, and a two-level index. A block has a 57-byte header that says where it belongs, a table of its records' sizes, and its data in LZ4's block format. The index takes about 7 bytes for each block, in pages of 128 blocks, and a reader keeps only the top level, one page and one block in memory. The top of each file in format/ has the details.

## Speed
bench/main.stet times the package on a file of yours. These are for a 98 MB web log of a million lines, on one core of a Xeon, with the stream in the page cache.

| Block size | Stream's size | A record at random |
|-|-|-|
| 16 KiB | 33% | 7 µs |
| 32 KiB | 31% | 12 µs |
| 64 KiB | 30% | 22 µs |

It writes at about 450 MB/s, reads at about 2 GB/s, and takes 0.1 µs for each record that's read in order. The demo packed 14.7 GB in 46 s with under 15 MB of memory, printed its last line in about 1 ms, and rebuilt its index in 0.5 s.

## What's proved
- The writer ends a block only between two records, or inside one that's larger than the block size. So a record that fits in one block is never split.

The rest is proved for a stream in memory, whatever bytes it holds (proved.stet). Other sources go through the same code, but are only tested.
- A range read fetches only blocks that overlap the range, and asks each only for bytes inside it.
- A range read that succeeds returns exactly as many bytes as were asked for.
- Opening a stream, reading a range or a record, and rebuilding an index never panic or loop forever, short of running out of memory.

## What's only tested
- That a read of an intact stream succeeds, and returns the bytes that were written. It's compared with the original on generated streams, and past 4 GiB. The codec is compared with a plain decoder.
- That the decoder stops once it has enough, which is at the end of an LZ4 sequence, and that reading a record fetches only its own blocks.
- That damage to a block is noticed, and leaves the other blocks readable.
- That a rebuilt index is the same as the lost one, and keeps every intact block when one is overwritten, shortened, lengthened or dropped.

The compressor's indexes and the writer's sums are checked at run time.
