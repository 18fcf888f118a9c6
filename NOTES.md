# Notes

## Open questions about the spec
- **Should a rebuild with no id read every byte of the file?** It's meant to notice another id anywhere, and also to stay as quick as it was for one stream, and it can't quite do both. It steps over a block's data if that block's header and the next one's are in place, so it misses another stream that lies wholly inside such blocks' data. It then rebuilds the outer stream, where those blocks fail as damaged. No read is wrong, and naming the inner stream finds it, but this is an exception to rule 7. Closing it makes every rebuild with no id read the whole file, which takes about five times as long at the default block size, and far longer with large blocks. To do that, call `list_streams` first in `rebuild_index`.

## Rules that must always hold
1. A range or a record that I read is exactly what I wrote there. If it can't be, the read fails.
2. A record that fits in one block is never split across two.
3. A read decodes only the blocks that it overlaps, and stops once it has enough.
4. Damage to one block leaves all the others readable.
5. If I lose the index, I can rebuild it, and every byte and record keeps its number.
6. No stream, however damaged, crashes or hangs the program that reads it.
7. If the streams in a file have different ids, a rebuild never gives me one's bytes as another's, and never picks between them for me.
8. If I name my stream, other streams' blocks cost me only the blocks of mine that they overwrote.

## Other rules
- The bytes after the last boundary that the caller marks are one last record, so a stream with no marks is a single record.
- A range that runs past the end is refused, so that a short answer is never mistaken for a whole one.
- A reader doesn't rebuild a lost index by itself. That visits every block, and may find that the stream was cut short, so the caller asks for it.
- A flush doesn't end the current block, so that flushing never changes the stream. A crash after one still loses up to a block of the latest records.
- Segments are 8 KiB, which makes logs about 7% larger than LZ4 does, and a random read three times as quick. Those of 4 KiB would gain 5% more speed for 5% more size, which isn't worth it.
- A record may be empty. One that's larger than a block starts a new block, and its last part shares a block with the records after it.
- A block also ends after 4,096 records, so that finding one stays quick.
- The same records, block size and id always give the same stream, however the input is divided among calls, and on any number of cores.
- A block ends when more input comes than it has room for. Ended blocks come out of a writer once it has 500 KiB or 256 of them, or at a flush. A crash before then loses them.
- A stream can hold up to 2^56 bytes, and as many records. A writer panics past that.
- A record's size is kept in the block where it ends. If that block is damaged, the record's earlier bytes can still be read by offset, but not by number.
- A damaged index page fails the reads of its 128 blocks with `damaged_index`, until the index is rebuilt. A reader that already has the page in memory doesn't notice.
- If bytes are added to a stream or dropped from it, its index counts as damaged, and has to be rebuilt.
- A stream that was cut short ends at its last whole block, whatever comes after the cut. Bytes there of a record that never ended can be read by offset, but aren't a record.
- If blocks are out of order or repeated, a rebuild keeps as many as are in order. The rest count as damaged. `complete` only says that the stream's end was found, and not that nothing was lost.
- An id counts as a stream in the file if even one intact header has it, whether or not the rest of that block is there.
