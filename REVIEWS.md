# Reviews

## 2027-01-07, at a932f62
I found two bugs, both in the demo, and none in the package.

### Bugs
**1. `repair` during an `append` destroys lines that were safe, and both commands succeed.**

    seq 300000 | demo append log.sk &     # log.sk is new
    until [ -s log.sk ]; do :; done
    demo repair log.sk
    wait
    demo tail log.sk 300000

- **The right answer** is all 300,000 lines, with `repair` waiting or refusing. README.md says that each whole line is safe on disk before `append` waits for more, and rule 5 that every record keeps its number. A user has reason to try this, since `line` and `bytes` say "the stream's index is missing or damaged" while an `append` runs.
- **What it did:** it's a race. In 9 of 100 runs of the above, and 208 of 1,500 from a tighter script, both commands exited with 0, and `tail` then failed, as with "the block with bytes 65532..90108 is damaged". That's 4,096 lines. In the file that I opened, `repair`'s index lay inside that block's data. A second `repair` doesn't bring them back.
- **In the other runs of that script, `repair` ended the log.** This needs no race. Give `append` "a\n" on an input that stays open, run `repair`, and then give it "b\n". `repair` succeeds and says that the stream was cut short. `append` exits with 1 and "it has changed since it was read", and "b\n" is never saved.

**2. `tail` fails partway if an `append` brings the file back to the size that it had.**

    seq 1000000 > numbers
    demo pack numbers log.sk              # 4,277,516 bytes
    demo tail log.sk 1000000 | { sleep 2; wc -l; } &
    sleep 1
    { head -c 2000 /dev/urandom | base64 -w0 | head -c 2017; echo; sleep 2; } | demo append log.sk

- **The right answer** is 1,000,000 lines. NOTES.md says that an `append` which starts or goes on meanwhile doesn't change `tail`'s lines, and README.md that `tail` isn't upset by one.
- **What it did:** it printed 524,288 lines, and exited with 1 and "the stream's index is missing or damaged". Nothing is damaged, and a later `tail` works. With a line that's one byte shorter or longer, it prints them all. So it takes a slow reader, such as a pager, and bad luck.

### For the owner to decide
I saw each of these. All but the last follow from a limit or a rule in README.md or NOTES.md.
- **Should logs that start with the same line share an id?** `append` ends a block whenever it waits, so the default id often comes from just the first line. I made two logs that each began with "started\n", and joined them with `cat`. `tail` showed only the first, and `append` cut the second away. When the first had crashed, `tail` printed "started, mon 0, mon 1, tue 2, tue 3" as one log. All of these succeeded with no warning.
- **Should one stale copy of a stream's end cost all that follows it?** I appended "a\n", kept a copy of the file, appended "b\n" to "f\n" one at a time, and wrote the copy over the file's start, as a restore in place or a lost disk write would. `tail 3` still printed d, e and f. Then `repair` left only "a\n", and `append` cut d, e and f away, both silently. README.md's example of this limit needs the real end to be damaged too, but here it and the index were intact.
- **Should `append` say when it cuts off other data?** On a tar file with a stream and then a text file in it, it succeeded silently, and the text file was gone.
- **Should a damaged last block stay damaged?** I appended "a\n", "b\n" and "c\n" one at a time, and flipped a bit of the c. `tail 1` failed, rightly. While a new `append` waited for input, `tail 1` printed "b\n" and succeeded. After that `append` was killed, the next one gave c's number to "d\n", and no sign of the loss was left.
- **Should `tail` go on past an interrupted line?** This is NOTES.md's open question. After one kill inside a 40,000-byte line, `tail 10` failed without showing the newer lines, and its error doesn't say which COUNT would work.
- **Should `append` refuse its own file as input?** `demo append log.sk < log.sk` doesn't end. A one-line log grew until it met the 200 MB limit that I'd set.

### What else I tried, and found right
- **The package,** against a model, in 200,000 random histories of up to five rounds of writing, making safe, crashing, repairing and carrying on. Blocks were of 1 to 65,537 bytes, and records were empty, at and around the block size, full of markers, or pieces of the stream itself. Bytes were zeroed, flipped, dropped and added. No record was wrong, no safe or readable one was lost, and each run equaled its records one at a time.
- **19,000 tails** beside appends that kept starting and finishing.
- **Odd data,** 50 to 200 MB each of zeros, newlines, markers, noise and streams inside a stream, through `pack`, `append`, `tail` and `repair`. All came back the same, and no command took over 1.5 s.
- **Odd files and arguments:** pipes, a folder, a link, a full or closed standard stream, the largest COUNT, `pack` onto its own input, `tail` piped into an `append` of the same file, and a file that's replaced during an `append`, which then fails and says so.
- **README.md's two programs.**
