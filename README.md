# seekable
This Stet package writes a compressed file that you can read from the middle. It packs your records in independent blocks and ends with an index, so fetching a record by its number, or a range of bytes by its offset, unpacks only the blocks that hold it. Damage to one block leaves the others readable, and a lost index can be rebuilt.

Choose it for large data that you write in order and read in small parts, such as logs. In [the benchmark](bench/README.md), 1 GB of logs packs to 34% of its size in 1.5 s, and a record at random takes 5 µs. Choose something else if you need to change records, to look them up by key, to get the smallest file, or to open it with standard tools.

## Writing and reading a file
Make a program, and add the package to it. DIR is the full path of this folder.

    stet new words tool empty
    cd words
    stet add DIR me/seekable

The program needs permission to write its file, and the package needs permission to read it. So add the two lines that are marked here to package.stet.

```
limits src/main.stet
  may run nothing
  may edit words.sk  // Add this.

package me/seekable sha384:…
  may use files.read  // Add this.
```

Put this in src/main.stet, and run it with `stet run`.

```stet
import io
import me/seekable { Reader, Writer }

fn main() {
  var writer = Writer.new(), out = List<u8>()
  for line in ["alpha\n", "beta\n", "gamma\n"] { writer.write_record(line, edit out) }
  writer.finish(edit out)
  io.save("words.sk", out)

  var reader = Reader.open(io.open("words.sk"))
  Console.print(reader.record(1).utf8_lossy().trim())  // Record 1 is "beta\n".
  Console.print(reader.read(11, 3).utf8_lossy())  // The 3 bytes from offset 11 are "gam".
}
```

The writer only appends to `out`. To write more than fits in memory, save and clear that list between any two calls. A reader also takes `InMemory { bytes }`, or a type of your own that has `Source`'s `stream_size` and `fetch`.

| Call | What it does |
|-|-|
| `Writer.new(block_size, stream_id)` | It starts a stream. A block holds 32 KiB, unless you choose from 1 byte to 16 MiB. The id is any `u32`, and by default is a checksum of the first block's data. |
| `write(bytes, edit out)`, `end_record(edit out)` | They add bytes to the current record, and end it. `write_record` does both. |
| `flush(edit out)` | It writes the blocks that have ended, which otherwise wait to be packed together on several cores. |
| `make_safe(edit out)` | It writes every record that has ended, in whole blocks. One that you're still writing stays open. |
| `finish(edit out)` | It writes the last block and the index. |
| `Reader.open(source)` | It opens a finished stream, and gives you its `size()`, `record_count()` and `stream_id()`. |
| `read(offset, size)` | It returns a range of the original. `read_with` passes it to a closure in pieces instead. |
| `record(number)` | It returns a record, counting from 0. `record_range` returns where it is instead. |
| `records_with(first, count, visit)` | It passes a *run* of records to a closure, in pieces that records can share. At a record that can't be read, it fails as `record` would, and gives none of that one. |

A read fails with `:out_of_range`, `:damaged_index`, `:damaged_block(bytes, records)` or the source's own failure. You can go on using the reader afterward.

## Recovering from a crash
The index comes last, so a stream that was never finished has none, and `Reader.open` fails. `rebuild_index(source)` makes a new one from the block headers, which you can append to the file or pass to `Reader.open_with_index`. It returns that as `:complete(index)` if it found the stream's end, and otherwise as `:cut_short(index)`.

A file can hold several streams, as when one is written over another. A rebuild then fails with `:several_streams`, which lists them. Name the one that you want, as in `rebuild_index(source, stream_id: 2)`, and the others' blocks count as damage. If no intact header fits, it fails with `:no_blocks`.

`Writer.carry_on(source, block_size, stream_id)` adds to a stream, whether that was finished, cut short or repaired. It finds the stream as a rebuild does, but an empty file starts a new one. It changes nothing itself, so cut the file where it says. This program adds three lines to a log each time that it runs, however the last run ended. It needs `may edit service.sk`, and the same grant as above.

```stet
import io
import me/seekable { Writer }

fn main() {
  var log = io.open_appender("service.sk")  // This creates the file, and makes other runs wait.
  var (writer, so_far) = Writer.carry_on(log.file)
  if so_far.is_cut_short { Log.line("the last run didn't finish") }
  log.cut_to(so_far.bytes_to_keep)
  log.sync()

  var out = List<u8>()
  for number in so_far.record_count..so_far.record_count + 3 {
    writer.write_record("request {number}\n", edit out)
    writer.make_safe(edit out)
    log.add(out.take())
    log.sync()  // From here on, no crash loses this line.
  }

  writer.finish(edit out)
  log.add(out)
  log.sync()
}
```

The stream keeps its id, and its offsets and record numbers go on from `so_far.size` and `so_far.record_count`. A record that a crash interrupted takes up its number, and reading that fails with `:damaged_block`, but its surviving bytes can be read by offset.

## The demo
demo/main.stet is a command that uses the package, with each line as a record.

    stet build demo/main.stet -o tmp/demo
    seq 1000000 > tmp/numbers
    tmp/demo pack tmp/numbers tmp/numbers.sk
    tmp/demo line tmp/numbers.sk 777776     # 777777
    tmp/demo bytes tmp/numbers.sk 18 6      # 10 and 11
    truncate -s -100 tmp/numbers.sk         # This loses the index.
    tmp/demo repair tmp/numbers.sk
    echo 1000001 | tmp/demo append tmp/numbers.sk
    tmp/demo tail tmp/numbers.sk 2          # 1000000 and 1000001

- `repair STREAM [ID]` appends a rebuilt index. If the file has several streams and you name none, it lists them and changes nothing. While an `append` or another `repair` is running, it fails at once, and says that the stream is being written.
- `append STREAM [ID]` adds the lines of its input, and makes each whole line safe before it waits for more. In a missing or empty file it starts a stream, with a random id unless you name one. Otherwise it refuses the same files as `repair`. It waits for a `repair` or another `append` to end.
- `tail STREAM COUNT` prints up to COUNT of the last lines, even during an `append`. If there's no index, it rebuilds one in memory, and refuses what `repair` does, though an empty file just has no lines. Lines that are damaged or were interrupted count toward COUNT. It prints all the others, says "lines 5 to 9 are lost" on standard error, counting from 0, and exits with 1.

## Limits
### Any stream
- Checksums catch accidents, but not forgery. They miss damage to several bytes about once in 2^32.
- A stream holds up to 2^56 bytes, and as many records. A writer panics past that.
- Streams from before blocks had segments are still read, but that version of the package takes newer blocks for damaged ones. So update readers before writers.

### Memory and speed
- A writer's memory has no fixed bound. A mix of huge and one-byte records took 13 MB with the default block size, 141 MB with blocks of 1 MiB, and 2.1 GB with 16 MiB.
- A reader keeps the index's top level, one block, and up to 1,024 index pages of 1.5 KB each. A rebuild takes about 130 bytes for each block after the first damage or interrupted record, or for every block if the stream isn't at the file's start.
- Making records safe ends a block, and small blocks hardly compress. Doing it after every line made the benchmark's stream 132% of the original. Rebuilding and carrying on visit every block, and took 3.5 s there.
- A run can cost more than the same bytes by offset. Records that average under 64 bytes add about 2 ns each. One that spans blocks has them fetched twice, which adds about a quarter for text, and doubles the time for data that doesn't compress.
- A program that imports the writer proves some of its claims again, which takes a while the first time.

### Rebuilding and carrying on
- Only one writer may add to a file at a time, and the package doesn't lock it for you.
- A rebuilt index only opens at the file size that it was made for. If the file may be growing, use a source that keeps to one size, as demo/tail.stet does.
- **Carrying on loses whatever follows the stream,** even another stream. The demo's `append` does that silently, as to the rest of an archive.
- **Carrying on goes by the blocks, and never by an old index.** So it can cut off a block that only that index could find, as when a stray copy of the stream's end comes before its last block, and the real end is damaged too.
- **If an older copy of the file is written over its start, a rebuild stops at that copy's end,** even though the real end and index are intact. `repair` then silently hides all that follows, and `append` cuts it off.
- A reader that you opened before carrying on can fail with `:damaged_index` afterward. Open it again.
- A file that isn't empty and has no intact header is refused with `:no_blocks` until you empty it. A crash inside a new file's first 57 bytes leaves one, though no safe record is lost.

### Streams that share a file
- **Streams with the same id can't be told apart,** and by default two have the same id if their first blocks have the same data. If you reuse a file or a device, give each stream a new id.
- A file that still ends in an older stream's intact index opens as that stream. `stream_id()` shows which one you have.
- If you name no id, a rebuild may miss a stream that lies wholly inside another's block data. The block that it overwrote fails as damaged, and naming the inner stream finds it.

### The demo
- Damage to a log's last block can be forgotten. Until a running `append` has added something, `tail` sees the log as ending before that block. If that `append` is killed, the next gives the block's line numbers to new lines.
- Killing an `append` on a stream with no whole block of data loses its id, and the next draws a new one. If that stream's first header was damaged, the file is refused until you empty it.
- A line that's unfinished when the input ends is kept as it is, even if its writer died. `tail` prints it joined to the next, as a plain file would.
- `append` doesn't refuse its own file as input, and then never ends.
- `pack` doesn't copy its input's permissions, so a private file can give a stream that others can read.
- A log has no index while an `append` runs. So `line` and `bytes` fail then, and so does a new `tail` if the file holds another stream too.
- One race remains in theory. Between two of `tail`'s reads, one `append` could overwrite the index and be killed in mid-write, and a second could restore it. If the file's time didn't change either, `tail` would call the index damaged.

## What's proved and what's only tested
What's proved holds for all inputs. proved.stet has the claims under these same headings, in the same order. No proof covers running out of memory, and all of them read streams that are in memory. Files go through the same code, but it's only tested that they give the right bytes and pass their failures on.

### Writing
These are proved of a new stream, with any block size, id and series of calls:
- A record that fits in one block is never split across two.
- The writer never loops forever, and only panics past 2^56 bytes or records.
- Once records have been made safe, all that has come out is whole blocks, and every record that has ended is in them.

It's only tested that data gets smaller, that the bytes are laid out as format/ says, and that older streams still read. Tests alone also show that a stream is the same however its input is divided or flushed, and on any number of cores, and that a record which isn't empty has bytes in the block where it ends.

### Reading an undamaged stream
These are proved of a finished stream with its own index, after any earlier reads:
- `read` gives any range of the original exactly, and refuses any other. So does `read_with`, once its pieces are joined.
- `record` does the same for records, and `size()` and `record_count()` are right. If the writer was given an id, `stream_id()` is that id.
- A run succeeds if it's in range, and gives as many bytes as its records have. Any other is refused.

It's only tested that a run gives the right bytes, in order.

### Reading after damage
These are proved of a finished stream if its own index is intact, and no bytes have moved:
- Whatever overwrites one block, `read` still gives every range outside it. `record` still gives every record that has no bytes there and doesn't end there.
- If any one byte of any block is changed, `read` and `record` give the right bytes, or else fail.
- A run fails if one of its records ends in a damaged block, as long as the checksums notice all the damage.

It's only tested that damage to the index or to several bytes is noticed, which failure a read gives, and what that says was lost. Tests alone also show that a run gives just the records before the first that can't be read.

### Reading no more than is needed
These are proved whatever bytes the stream has:
- Reading a range fetches only the blocks that overlap it, and asks them only for its bytes.
- Reading a record or a run fetches only the blocks where its records end or have bytes, and asks them only for those bytes. Where a record's bytes are is whatever `record_range` says.
- Unpacking stops once it has enough. It does finish the stretch that it's copying, which in very repetitive data can be a whole block.

It's only tested that the disk is asked for just the block that's needed, and that a read of a lost stretch fetches no more than about a block.

### Rebuilding an index
It's proved that if you name an id, a reader with the rebuilt index has that id, and takes nothing from a block with another.

**That you get the right bytes through a rebuilt index, as after a crash, is only tested.** So is all of this:
- A rebuilt index is the same as the lost one, and says `:complete` only if the end was found.
- It keeps every intact block when one is overwritten, shortened, lengthened or dropped, even across a gap of over 4 GiB. It keeps a whole block of any size and as many misplaced ones as are in order, and leaves out one that was only partly written.
- A stream that's named keeps every block that no other overwrote. With no id, a rebuild refuses a file of several streams, and lists them.
- A rebuild of one undamaged stream reads little more than its headers.

### Carrying on
These are proved of any file that isn't refused:
- The place to cut is within the file. If you cut there, and append all that the writer gives up to its finish, the file opens.
- Each new record, and each range of the new bytes, then reads as it was written, counting on from the `record_count` and `size` that you were told.

**That the old records are kept is only tested.** So is all of this:
- It refuses the same files as a rebuild, keeps the id, and tells the right place to cut, size and record count.
- No series of crashes loses a safe record, or passes off an interrupted one as whole.
- The result is byte for byte a stream that was made safe at the same places, and no new record that fits in a block is split.

### Files that hold anything at all
These are proved even of bytes that were never a stream:
- A reader takes nothing from a block unless its size and both its checksums are right.
- Opening, reading a range, a record or a run, rebuilding and `carry_on` never panic or loop forever.
- If reading a range succeeds, it gives exactly as many bytes as you asked for.

### The demo's commands
It's proved that `tail` can only read files, and so never changes one. Everything else is only tested, including kills, power losses, a failing disk, and commands that run at the same time.

## Working on the package
A stream is its blocks, an empty block that marks their end, and a two-level index of about 7 bytes for each block. The top of each file in format/ describes its part, and NOTES.md has the rules that a change must keep. The package's tests are in tests/, with their helpers in tests/helpers/. Before you commit, run `stet prove --thorough` and `stet test --thorough --scripts`.
