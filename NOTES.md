# Notes

## Open questions about the spec
There are none.

## Rules that must always hold
1. A range or a record that I read is exactly what I wrote there. If it can't be, the read fails.
2. A record that fits in one block is never split across two.
3. A read decodes only the blocks that it overlaps, and stops once it has enough.
4. Damage to one block leaves all the others readable.
5. If I lose the index, I can rebuild it, and every byte and record keeps its number.
6. No stream, however damaged, crashes or hangs the program that reads it.
7. If the streams in a file have different ids, a rebuild never gives me one's bytes as another's, and never picks between them for me. The limit is that a stream which lies wholly inside another's block data may go unnoticed when I name no id, so that a rebuild stays quick.
8. If I name my stream, other streams' blocks cost me only the blocks of mine that they overwrote.
9. Once I've made records safe and saved what came out, no later crash loses them, however often I carry on.
10. Whatever I could read of a stream before I carried it on, I can still read, at the same offset and record number. There are two limits. Carrying on goes by the blocks, and never by an old index, so it can lose a block that only that index could find. And a reader that I opened before carrying on can fail with `damaged_index` afterward, so I have to open it again.
11. A record that a crash interrupted is never passed off as whole, or joined to my next one.
12. A run unpacks only the blocks that hold its records.
13. `tail` never changes the file.
14. A `repair` never disturbs an `append` that's running, or costs me any of its lines.
15. In `tail`, a lost line never hides a later one, and is never left out silently.
16. Whenever an `append` starts, goes on or ends, it never makes `tail` fail on an undamaged log.

## Other rules
- The bytes after the last boundary that the caller marks are one last record, so a stream with no marks is a single record.
- A range that runs past the end is refused, so that a short answer is never mistaken for a whole one.
- A run stops at the first record that I couldn't read by its number, even an empty or an interrupted one, and fails as that read would. Damage never leaves me with just the start of a record, however many blocks it spans.
- A reader doesn't rebuild a lost index by itself. That visits every block, and may find that the stream was cut short, so the caller asks for it.
- A flush doesn't end the current block, so that flushing never changes the stream. A crash after one still loses up to a block of the latest records, unless I made them safe.
- Segments are 8 KiB, which makes logs about 7% larger than LZ4 does, and a random read three times as quick. Those of 4 KiB would gain 5% more speed for 5% more size, which isn't worth it.
- A record may be empty. One that's larger than a block starts a new block, and its last part shares a block with the records after it.
- A block also ends after 4,096 records, so that finding one stays quick.
- The same records, block size and id, made safe at the same places, always give the same stream, however the input is divided among calls, and on any number of cores.
- A block ends when more input comes than it has room for, or when I make its records safe. Ended blocks come out of a writer once it has 500 KiB or 256 of them, at a flush, or when I make records safe. A crash before then loses them.
- A stream can hold up to 2^56 bytes, and as many records. A writer panics past that, and carrying on fails with `out_of_range` if an interrupted record would pass it.
- A record's size is kept in the block where it ends. If that block is damaged, the record's earlier bytes can still be read by offset, but not by number.
- A damaged index page fails the reads of its 128 blocks with `damaged_index`, until the index is rebuilt. A reader that already has the page in memory doesn't notice.
- If bytes are added to a stream or dropped from it, its index counts as damaged, and has to be rebuilt.
- A stream that was cut short ends at its last whole block, whatever comes after the cut. Bytes there of a record that never ended can be read by offset, but aren't a record until I carry on. Then they take up a number, and reading that fails with `damaged_block`, whose range of bytes is empty. A record with no surviving bytes takes up none.
- If blocks are out of order or repeated, a rebuild keeps as many as are in order. The rest count as damaged. `complete` only says that the stream's end was found, and not that nothing was lost.
- A rebuild ignores blocks that follow the stream's end and go past it. But if as many blocks are in order without an end as with it, that end is a stray copy, and hides nothing.
- An id counts as a stream in the file if even one intact header has it, whether or not the rest of that block is there.
- When I carry on, damaged blocks at the end keep their numbers only if a whole block or the stream's end comes after them. So a stream with no whole block goes on from offset 0 and record 0.
- An empty file doesn't count as cut short.
- `append` only starts a stream in a file that's missing or empty. Any other keeps its id, even if it has no lines.
- `tail` picks its lines before it prints any, and an `append` that starts or goes on meanwhile doesn't change them. It doesn't warn that a stream was cut short, since one that's being written always is.
- If the file opens, but a page of its index is damaged, `tail` stops there, and fails as other reads do. That page's lines don't count as lost, since `repair` brings them back.
