# Notes

## Open questions about the spec
- **Should each stream get an id of its own, even for the same input?** Today the id is a checksum of the first block's data, so that the same input gives the same stream. But if a stream is written over an older one with the same first block, without emptying the file, and the writer crashes, a rebuild joins the two, says `complete`, and reads return the old bytes. That breaks rule 1. An id that's random, or that the caller passes, would stop it, with no change to the format.
- **Which stream is meant, if a file has blocks of several?** The rebuild guesses, by the rule at the end of this page, and doesn't say that it did. If another stream's first blocks land on this one's start, it looks just like a new stream that was cut short, so that one is rebuilt and read. Of two streams joined by `cat`, only the first is. It could fail instead, and have the caller name the stream.
- **Should a flush end the current block?** It doesn't, so that flushing never changes the stream. A crash after one still loses up to a block of the latest records.
- **What are the bytes after the last boundary that the caller marks?** They're taken to be one last record, so a stream with no marks is a single record.
- **What happens to a range that runs past the end?** It's refused, so that a short answer is never mistaken for a whole one.
- **Does a reader rebuild a lost index by itself?** No. That visits every block, and may find that the stream was cut short, so the caller asks for it.
- **How much larger may a stream be, to make small reads quick?** Segments of 8 KiB make logs about 7% larger than LZ4 does, and a random read three times as quick. Those of 4 KiB would gain 5% more speed for 5% more size, which wasn't taken to be worth it.

## Rules that must always hold
1. A range or a record that I read is exactly what I wrote there. If it can't be, the read fails.
2. A record that fits in one block is never split across two.
3. A read decodes only the blocks that it overlaps, and stops once it has enough.
4. Damage to one block leaves all the others readable.
5. If I lose the index, I can rebuild it, and every byte and record keeps its number.
6. No stream, however damaged, crashes or hangs the program that reads it.
7. If I name my stream, other streams' blocks cost me only the blocks of mine that they overwrote.

## Other rules
- A record may be empty. One that's larger than a block starts a new block, and its last part shares a block with the records after it.
- A block also ends after 4,096 records, so that finding one stays quick.
- The same records, block size and id always give the same stream, however the input is divided among calls, and on any number of cores.
- A block ends when more input comes than it has room for. Ended blocks come out of a writer once it has 500 KiB or 256 of them, or at a flush. A crash before then loses them.
- A stream can hold up to 2^56 bytes, and as many records. A writer panics past that.
- A record's size is kept in the block where it ends. If that block is damaged, the record's earlier bytes can still be read by offset, but not by number.
- A damaged index page fails the reads of its 128 blocks with `damaged_index`, until the index is rebuilt. A reader that already has the page in memory doesn't notice.
- If bytes are added to a stream or dropped from it, its index counts as damaged, and has to be rebuilt.
- A stream that was cut short ends at its last whole block, whatever comes after the cut. Bytes there of a record that never ended can be read by offset, but aren't a record.
- If blocks are out of order or repeated, a rebuild keeps as many as are in order. The rest count as damaged. `complete` only says that the stream's end was found, and not that nothing was lost.
- A rebuild keeps one stream's blocks, and ignores any other's. If none is named, that's the stream of the first intact header, unless another has more blocks and is missing some of its start, but no more of it than the first is.
