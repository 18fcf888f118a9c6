# Notes

## Open questions about the spec
There are none.

## Rules that must always hold
README.md lists the limits on 1, 5, 7, 9 and 12.

1. A range or a record that I read is exactly what I wrote there. If it can't be, the read fails.
2. A record that fits in one block is never split across two.
3. A read of a range, a record or a run decodes only the blocks that hold it, and stops once it has enough.
4. Damage to one block leaves all the others readable.
5. If I lose the index, I can rebuild it, and every byte and record keeps its number.
6. No stream, however damaged, crashes or hangs the program that reads it.
7. If the streams in a file have different ids, a rebuild never gives me one's bytes as another's, and never picks between them for me. If I name mine, the others cost me only the blocks that they overwrote.
8. Once I've made records safe and saved what came out, no later crash loses them, however often I carry on.
9. Whatever I could read of a stream before I carried it on, I can still read, at the same offset and record number.
10. A record that a crash interrupted is never passed off as whole, or joined to my next one.
11. A `repair` never disturbs an `append` that's running, or costs me any of its lines.
12. Whenever an `append` starts, goes on or ends, it never makes `tail` fail on an undamaged log.
13. `tail` never changes the file.
14. In `tail`, a lost line never hides a later one, and is never left out silently.

## Other rules
### Writing
- A record may be empty. The bytes after the last boundary that I mark are one last record, so a stream with no marks is a single record.
- A block ends when more input comes than it has room for, after 4,096 records, or when I make its records safe. A flush never ends one, even if it's exactly full. A record that's larger than a block starts a new one, and its last part shares a block with the records after it.
- Ended blocks come out of a writer once it has 500 KiB or 256 of them, at a flush, or when I make records safe. A crash loses whatever hasn't come out.
- The same records, block size and id, made safe at the same places, always give the same stream.
- A block of 1 to 64 KiB is packed in segments of 8 KiB, and any other by LZ4. Segments make logs about 7% larger, and a random read three times as quick. Those of 4 KiB would gain 5% more speed for 5% more size, which isn't worth it.

### Reading after damage
- A record's size is kept in the block where it ends. If that block is damaged, the record can't be read by number or in a run, even if it's empty, but its earlier bytes can be by offset.
- `read_with`, and so the demo's `bytes`, gives the bytes before a damaged block, and then fails.
- A damaged index page fails the reads of its 128 blocks with `damaged_index` until the index is rebuilt, unless the reader already has that page in memory. `tail` stops there too, and doesn't call those lines lost. If bytes are added to a stream or dropped from it, its whole index counts as damaged.
- A reader fetches a block's header first if the block is over 64 KiB and larger than any that it has found intact. Once one that didn't need that check turns out damaged, it does so for any that's larger than those it has found intact since.

### Rebuilding and carrying on
- A stream that was cut short ends at its last whole block, whatever comes after the cut. Bytes there of a record that never ended can be read by offset, but only take up a number once I carry on. That record's failure has an empty range of bytes, and one with no surviving bytes takes up no number. If there's no number left, carrying on fails with `out_of_range`.
- If blocks are out of order or repeated, a rebuild keeps as many as are in order, and the rest count as damaged. So `complete` doesn't mean that nothing was lost.
- A rebuild ignores blocks that follow the stream's end and go past it. But if as many blocks are in order without an end as with it, that end is a stray copy, and hides nothing.
- An id counts as a stream in the file if even one intact header has it, even after another stream's end. `several_streams` lists them in the order that they first appear, each with its id, the position of its first intact header, and how many it has, counting that of its end.
- Carrying on keeps everything before the stream's end. If that wasn't found, it keeps up to the end of the last whole block, or failing that, up to the first intact header. Damaged blocks in what's kept stay damaged, and keep their numbers. So a stream with no whole block goes on from offset 0 and record 0. An empty file doesn't count as cut short.

### The demo
- `append` syncs its cut of the file before it writes a block, and finishes the stream when its input ends. What `repair` has done is on disk once it succeeds.
- `tail` picks its stream and its lines before it prints any, and an `append` that starts or goes on meanwhile doesn't change them. It doesn't warn that a stream was cut short, since one that's being written always is.
- `tail` prints no part of a lost line, and names each unbroken stretch of them once. If it had to rebuild the index, it does that once more before it calls a line lost, in case an `append` got in the way.
