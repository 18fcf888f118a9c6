# seekable
A compressed stream with a block index, so that a reader can fetch any byte range or numbered record while unpacking only the blocks that it touches.

Add it to a program with `stet add DIR me/seekable`, where DIR is this folder.

```stet
import me/seekable { InMemory, Reader, Writer }

fn main() {
  var writer = Writer.new(), stream = List<u8>()
  for line in ["alpha\n", "beta\n", "gamma\n"] { writer.write_record(line, edit stream) }
  writer.finish(edit stream)

  var reader = Reader.open(InMemory { bytes: stream })
  Console.print(reader.record(1).utf8_lossy().trim())  // beta
  Console.print(reader.read(11, 3).utf8_lossy())  // gam

  var page = List<u8>()
  reader.records_with(1, 2, piece => page.extend(piece))
  Console.print(page.utf8_lossy().trim())  // beta and gamma

  // The index is at the end, so it's the first thing that a crash loses.
  stream.truncate(stream.size - 10)
  index = match seekable.rebuild_index(InMemory { bytes: stream }) {
    :complete(bytes) => bytes
    :cut_short(bytes) => {
      Log.line("the last blocks may be missing")
      bytes
    }
  }

  var recovered = Reader.open_with_index(InMemory { bytes: stream }, index)
  Console.print("{recovered.record_count()} records")  // 3 records
}
```

To read a file, write `Reader.open(io.open(path))`, and grant the package `may use files.read`. To read from anywhere else, give your own type `Source`'s `stream_size` and `fetch`. To write more than fits in memory, save and clear the output list between any two calls.

| Call | What it does |
|-|-|
| `Writer.new(block_size, stream_id)` | Starts a stream. A block holds up to 32 KiB by default, and you can choose from 1 byte to 16 MiB. The id is any number from 0 to 4,294,967,295, and by default is a checksum of the first block's data. |
| `write(bytes, edit out)`, `end_record(edit out)` | Add bytes to the current record, and end it. `write_record` does both. |
| `flush(edit out)` | Writes the blocks that have ended. Otherwise they wait until there's about 512 KiB, to be packed on several cores. The current block stays in memory, even if it's exactly full. |
| `make_safe(edit out)` | Writes every record that has ended, in whole blocks. The current block ends with the last of them, and a record that you're still writing stays open. |
| `finish(edit out)` | Writes the last block and the index. |
| `Writer.carry_on(source, block_size, stream_id)` | Returns a writer that adds to the stream in a file, and a `SoFar` with `bytes_to_keep`, `is_cut_short`, `size` and `record_count`. The block size and the id are optional. |
| `Reader.open(source)` | Reads the index's top level. `size()`, `record_count()` and `stream_id()` come from that. |
| `read(offset, size)` | Returns a range of the original. `read_with` passes it to a closure in pieces instead. |
| `record(number)` | Returns a record, counting from 0. `record_range` returns where it is instead. |
| `records_with(first, count, visit)` | Passes the bytes of a run of records to a closure, in order and in pieces. Records can share a piece. If one is damaged or was interrupted, you get those before it, and then the run fails. |
| `rebuild_index(source, stream_id)` | Makes a new index from the block headers. Append it to the stream, or pass it to `Reader.open_with_index`. The id is optional, and names the stream that you want, wherever it lies in the file. |

A read fails with `:out_of_range`, `:damaged_index`, `:damaged_block(bytes, records)` or the source's own failure, and the reader can still be used afterward. Checksums catch accidents, but not forgery.

## A log that survives a crash
This adds three lines to a log each time that it runs, however the last run ended.

```stet
import io
import me/seekable { Writer }

fn main() {
  var log = io.open_appender("service.sk")  // This creates the file, and makes other runs wait.
  var (writer, so_far) = Writer.carry_on(log.file)
  if so_far.is_cut_short { Log.line("the last run didn't finish") }
  log.cut_to(so_far.bytes_to_keep)
  log.sync()

  var out = List<u8>()
  for number in so_far.record_count..so_far.record_count + 3 {
    writer.write_record("request {number}\n", edit out)
    writer.make_safe(edit out)
    log.add(out.take())
    log.sync()  // From here on, no crash loses this line.
  }

  writer.finish(edit out)
  log.add(out)
  log.sync()
}
```

`carry_on` finds the stream as `rebuild_index` does, whether it was finished, cut short or repaired, and fails in the same ways. But an empty file starts a new stream. It changes nothing itself, so cut the file where it says, and let only one writer add to a file at a time. Until the stream is finished, read it with a rebuilt index. That only opens at the size that it was made for, so if the file may be growing, use a source that keeps to one size, as the demo's `tail` does.

- You keep everything before the empty block at the stream's end. If that wasn't found, you keep up to the end of its last whole block, or failing that, up to its first intact header. **What follows is lost, even another stream.**
- The stream keeps its id, and its offsets and record numbers go on from where they stopped. Damaged blocks stay damaged, and keep theirs.
- If it stopped inside a record, that record's surviving bytes can be read by offset. It takes up its number, and reading it by number or in a run fails with `:damaged_block`.

Whatever you could read before carrying on, you can still read, at the same offset and record number. That has two limits:
- **Carrying on goes by the blocks, and never by an old index.** So it can cut off a block that only that index could find, as when a stray copy of the stream's end comes before its last block, and the real end is damaged too. And if an older copy of the file is written over its start, a rebuild stops at that copy's end, even though the real end and index are intact. `repair` then silently hides all that follows, and `append` cuts it off.
- **A reader that you opened before carrying on can fail with `:damaged_index` afterward,** since its index is cut off. Open it again.

Another limit is that **a file that isn't empty and has no intact header is refused,** since it may never have been a stream. A crash inside a new file's first 57 bytes leaves such a file, so `carry_on` fails with `:no_blocks` until you empty it. No safe record is lost.

Making records safe ends a block, and small blocks hardly compress. These are for the 1 GB of logs under Speed, whose lines average 189 bytes, from `tmp/load safe tmp/log tmp/log.sk`. Carrying on takes as long as a rebuild, since it visits every block.

| Made safe | Stream's size | Carrying on |
|-|-|-|
| After every line | 132% | 3.5 s |
| Every 10 lines | 62% | 0.56 s |
| Every 100 lines | 36% | 0.08 s |
| Never | 34% | 0.04 s |

## Streams that share a file
A file can end up with the blocks of several streams, as when a new one is written over an old one, or two are joined.

- `rebuild_index(source, stream_id: 2)` rebuilds that stream, and any other's blocks count as damage. It fails with `:no_blocks` if no intact header has that id.
- `rebuild_index(source)` fails with `:several_streams(streams)` if it finds intact headers with more than one id, even after a stream's end. The list is in the order that the streams first appear. Each has its `id`, the `position` of its first intact header, and its `header_count`, which includes the empty block at its end.

There are three limits:
- **Streams with the same id can't be told apart,** and by default two have the same id if their first blocks have the same data. So if you reuse a file or a device, give each stream a new id, as in `Writer.new(stream_id: 2)`.
- **A file that still ends in an older stream's intact index opens as that stream.** The reader's `stream_id()` shows which one you have.
- **With no id, a stream that lies wholly inside another's block data may go unnoticed.** To stay quick, a rebuild doesn't read a block's data if its header and the next one's are in place. The block that it overwrote fails as damaged, and naming the inner stream finds it.

## The demo
demo/main.stet is a command that uses the package on files, with each line as a record.

    stet build demo/main.stet -o tmp/demo
    seq 1000000 > tmp/numbers
    tmp/demo pack tmp/numbers tmp/numbers.sk
    tmp/demo line tmp/numbers.sk 777776     # 777777
    tmp/demo bytes tmp/numbers.sk 18 6      # 10 and 11
    truncate -s -100 tmp/numbers.sk         # This loses the index.
    tmp/demo repair tmp/numbers.sk

If the file has several streams, `repair` lists them and changes nothing. Add an id after the file's name to choose one. While an `append` or another `repair` is running, it fails at once, changes nothing, and says that the stream is being written.

`append STREAM [ID]` adds the lines of its standard input to a stream, and creates the file if need be. If it starts a stream and you name no id, it draws one at random, so that logs which begin alike can be told apart. Each whole line is safe on disk before it waits for more input, and it finishes the stream when the input ends. It refuses the same files as `repair`, and waits for a `repair` or another `append` to end.

    echo 1000001 | tmp/demo append tmp/numbers.sk
    tmp/demo line tmp/numbers.sk 1000000    # 1000001

`tail STREAM COUNT` prints the last COUNT lines, or all of them if there are fewer. It never changes the file, and doesn't wait for an `append` that's running. If the file doesn't open for lack of an index, it rebuilds one in memory, which visits every block, and refuses the same files as `repair`. But an empty file just has no lines.

    tmp/demo tail tmp/numbers.sk 2          # 1000000 and 1000001

A line is lost if `line` fails for it because of a damaged block or an interruption. Lost lines count toward COUNT, and `tail` prints no part of one, but prints all the others. For each unbroken stretch of them, it writes a line to standard error, such as "line 2 is lost" or "lines 5 to 9 are lost", counting from 0. It then exits with 1. If it had to rebuild the index, it does that once more before it calls a line lost, in case an `append` got in the way.

The demo has these limits:
- **`append` silently cuts off whatever follows the stream,** such as the rest of an archive that it's in.
- **Damage to a log's last block can be forgotten.** While an `append` has added nothing yet, `tail` sees the log as ending before that block. If that `append` is killed, the next gives the block's line numbers to new lines.
- **Killing an `append` on a stream with no whole block of data loses its id,** and the next draws a new one. If that stream's first header was damaged, the file is refused until you empty it.
- **A line that's unfinished when the input ends is kept as it is,** even if the program that was writing it died. `tail` prints it joined to the next, as a plain file would.
- **`append` doesn't refuse its own file as input,** and then never ends.
- **`pack` doesn't copy its input's permissions,** so a private file can give a stream that others can read.

## The format
A stream is its blocks, an empty block that marks their end, and a two-level index. A block has a 57-byte header that says where it belongs, a table of its records, and its packed data. A block of 1 to 64 KiB is packed in 8 KiB segments that can each be unpacked alone, and any other in LZ4's block format. The index takes about 7 bytes for each block, in pages of 128 blocks. A reader keeps the top level, one block, and up to 1,024 pages of 1.5 KB each in memory. A rebuild takes about 130 bytes for each block after the first damage or interrupted record, or for all of them if the stream isn't at the file's start. The top of each file in format/ has the details.

A record that a crash interrupted is a gap of no bytes in the index, and the next block's header skips its number. So streams that were made safe or carried on need nothing new of a reader.

Streams from before there were segments are still read. But that version of the package takes the newer blocks for damaged ones, so update readers before writers.

## Speed
bench/load makes up 1 GB of logs, writes them to a file a record at a time, and reads them back.

    stet build bench/load/main.stet -o tmp/load
    tmp/load make tmp/log 1000
    tmp/load run tmp/log tmp/log.sk

These are on a four-core Xeon, with the stream in the page cache. The stream is 34% of the original, and the whole run takes 5.4 MB of memory.

| Job | Time |
|-|-|
| Writing it | 1.5 s, or about 3 s on one core |
| 500,000 records at random | 2.5 s |
| 500,000 ranges of up to 4 KB at random | 2.6 s |
| 5,000 runs of 1,000 records, one record at a time | 0.7 s |
| The same, by `records_with` | 0.3 s |
| 5,000 opens, each for one record | 0.08 s |
| Reading it all, by offset or as one run | 0.34 s |
| Rebuilding the index | 0.03 s |

A writer's memory has no fixed bound. With large blocks, a mix of huge and one-byte records can take far more than a few blocks: 141 MB with blocks of 1 MiB, and 2.1 GB with 16 MiB, against 13 MB with the default.

A run costs more than the same bytes by offset in two cases. Records that average under 64 bytes add about 2 ns each, which is half as long again for the lines of `seq`. And a record that spans blocks has them fetched twice, since they're all checked before you get any of it. That adds about a quarter for text, and doubles the time for data that doesn't compress.

Reading a lost record or range is about as quick after a rebuild as before it, however much was lost. For that, a reader fetches a block's header first if the block is over 64 KiB and larger than any that it has found intact. Once a fetch has been wasted on damage, it does so for any block that's larger than those it has found intact since.

bench/main.stet times the package on a file of yours. These are for the first 100 MB of the same logs.

| Block size | Stream's size | A record at random |
|-|-|-|
| 16 KiB | 36% | 3 µs |
| 32 KiB | 34% | 4 µs |
| 64 KiB | 34% | 6 µs |
| 128 KiB | 30% | 55 µs |

## What's proved
These hold for all inputs. proved.stet makes the real calls, and has most of the claims. The proofs share three limits:
- They read streams that are in memory. Files and other sources go through the same code, but are only tested.
- Those that say a read is right need a finished stream with its own index, undamaged. **That you get the right bytes through a rebuilt index, as after a crash, is only tested.**
- None covers running out of memory.

**Writing a new stream,** with any block size, any id and any series of calls, on one core or several:
- A record that fits in one block is never split across two.
- Once records have been made safe, all that has come out is whole blocks, and every record that has ended is in them. That a rebuild then finds those blocks is only tested.
- The writer never loops forever, and only panics if the stream passes 2^56 bytes or records.

**Reading that stream,** after any earlier reads, even ones that failed:
- `read` gives any range of the original exactly, and refuses any other range. So does `read_with`, once its pieces are joined.
- `record` does the same for records, and `size()` and `record_count()` are right. If the writer was given an id, `stream_id()` is that id.
- A run succeeds if it's in range, and gives exactly as many bytes as its records have. Any other run is refused. That they're the right bytes, in order, is only tested.

**Reading it after damage** that leaves the other bytes where they were:
- Whatever overwrites one block, `read` still gives every range outside it. `record` still gives every record that has no bytes there and doesn't end there.
- If any one byte of any block is changed, `read` and `record` give the right bytes, or else fail.
- A run fails if one of its records ends in a damaged block, as long as the checksums notice all the damage. The rest is only tested for runs: that they still read the other blocks, and give no wrong bytes.

**Carrying on** any file that isn't refused, whatever it holds:
- The place to cut is within the file. If you cut there, and append all that the writer gives up to its finish, the file opens.
- Each new record, and each range of the new bytes, then reads just as it was written, counting on from the `record_count` and `size` that you were told. So no old byte is joined to a new record.
- That's all about the new records. **That the old ones are kept is only tested,** and so is which files are refused.

**Reading any bytes at all,** even ones that were never a stream:
- Reading a range fetches only the blocks that overlap it, and asks them only for its bytes.
- Reading a record or a run fetches only the blocks where its records end or have bytes, and asks them only for those bytes. Where a record's bytes are is whatever `record_range` says.
- Unpacking stops once it has enough. It does finish the stretch of bytes that it's copying, which in very repetitive data can be a whole block.
- A reader takes nothing from a block unless its size and both its checksums are right.
- If you give a rebuild an id, a reader that's opened with its index has that id, and takes nothing from a block with another. Which of the stream's own blocks the rebuild finds is only tested.
- If reading a range succeeds, it gives exactly as many bytes as you asked for.
- Opening a stream, reading a range, a record or a run, rebuilding an index and `carry_on` never panic or loop forever.

**The demo's `tail`** can only read files, and so never changes one. Nothing else about the demo is proved.

If you work on the proofs: each codec, the block and the index has a spec function, `spells`, that says what its bytes stand for, and format/layout.stet joins those. The code that writes and the code that reads are each proved against them, with lemmas in format/proofs/. `stet prove` calls some claims in reader.stet and carry_on.stet empty. That's only in the programs that read nothing but files, since a proof doesn't know a file's bytes. A program that imports the writer proves some of its claims again, which takes a while the first time.

## What's only tested
- That the bytes are laid out as the top of each file in format/ says, and that older streams still read. The proofs show that the writer and the reader agree, and not that the format has stayed the same.
- That data gets smaller.
- That a file source returns the right bytes, asks the disk for just the block that's needed, and passes its failures on.
- That a stream is the same on any number of cores, however the input is divided among calls, and however often it's flushed.
- That a record which isn't empty has some bytes in the block where it ends.
- That damage to the index, or to several bytes of a block, is noticed. A checksum can miss that, about once in 2^32.
- Which failure a read gives, and what it says was lost.
- That a run is its records one at a time, up to the first that's damaged or was interrupted, and gives none of that one.
- That a rebuilt index is the same as the lost one, and keeps every intact block when one is overwritten, shortened, lengthened or dropped, even across a gap of over 4 GiB.
- That a rebuild leaves out a block that was only partly written, keeps a whole one of any size, keeps as many misplaced blocks as are in order, and says `complete` only if it found the end.
- That a stream which is named keeps every block that no other overwrote.
- That a rebuild with no id refuses a file of several streams, and what it lists.
- That carrying on refuses just the files that a rebuild does, keeps the stream's id, and tells the right place to cut, size and record count.
- That it loses nothing that could be read before, and that no series of crashes loses a safe record or passes off an interrupted one.
- That a stream which is carried on is byte for byte one that was made safe at the same places, and that its new records that fit in a block aren't split.
- That the demo's `append` keeps its whole lines through a kill, a power loss or a failing disk, and takes turns with another.
- That each log which `append` starts has an id of its own, and keeps it.
- That the demo's `repair` gives way to an `append` that's running, and makes a later one wait.
- That the demo's `tail` prints the right lines, goes on past lost ones and names them, refuses what `repair` does, and neither waits for an `append` nor is upset by one, whenever that starts, goes on or ends.
- That a read of a lost stretch fetches no more than about a block.
- That a rebuild of one undamaged stream reads little more than its headers.
