# Notes

## Open questions about the spec
- **What are the bytes after the last boundary that the caller marks?** They're taken to be one last record, so a stream with no marks is a single record.
- **What happens to a range that runs past the end?** It's refused, so that a short answer is never mistaken for a whole one.
- **Does a reader rebuild a lost index by itself?** No. That visits every block, and may find that the stream was cut short, so the caller asks for it.

## Rules that must always hold
1. A range or a record that I read is exactly what I wrote there. If it can't be, the read fails.
2. A record that fits in one block is never split across two.
3. A read decodes only the blocks that it overlaps, and stops once it has enough.
4. Damage to one block leaves all the others readable.
5. If I lose the index, I can rebuild it, and every byte and record keeps its number.
6. No stream, however damaged, crashes or hangs the program that reads it.
