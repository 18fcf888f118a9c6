# Reviews

## 2027-01-07, at a932f62
I found two bugs, both in the demo, and none in the package.

### Bugs
**1. `repair` during an `append` destroys lines that were safe, and both commands succeed.**

    seq 300000 | demo append log.sk &     # log.sk is new
    until [ -s log.sk ]; do :; done
    demo repair log.sk
    wait
    demo tail log.sk 300000

- **The right answer** is all 300,000 lines, with `repair` waiting or refusing. README.md says that each whole line is safe on disk before `append` waits for more, and rule 5 that every record keeps its number. A user has reason to try this, since `line` and `bytes` say "the stream's index is missing or damaged" while an `append` runs.
- **What it did:** it's a race. In 9 of 100 runs of the above, and 208 of 1,500 from a tighter script, both commands exited with 0, and `tail` then failed, as with "the block with bytes 65532..90108 is damaged". That's 4,096 lines. In the file that I opened, `repair`'s index lay inside that block's data. A second `repair` doesn't bring them back.
- **In the other runs of that script, `repair` ended the log.** This needs no race. Give `append` "a\n" on an input that stays open, run `repair`, and then give it "b\n". `repair` succeeds and says that the stream was cut short. `append` exits with 1 and "it has changed since it was read", and "b\n" is never saved.

**2. `tail` fails partway if an `append` brings the file back to the size that it had.**

    seq 1000000 > numbers
    demo pack numbers log.sk              # 4,277,516 bytes
    demo tail log.sk 1000000 | { sleep 2; wc -l; } &
    sleep 1
    { head -c 2000 /dev/urandom | base64 -w0 | head -c 2017; echo; sleep 2; } | demo append log.sk

- **The right answer** is 1,000,000 lines. NOTES.md says that an `append` which starts or goes on meanwhile doesn't change `tail`'s lines, and README.md that `tail` isn't upset by one.
- **What it did:** it printed 524,288 lines, and exited with 1 and "the stream's index is missing or damaged". Nothing is damaged, and a later `tail` works. With a line that's one byte shorter or longer, it prints them all. So it takes a slow reader, such as a pager, and bad luck.

### For the owner to decide
I saw each of these. All but the last follow from a limit or a rule in README.md or NOTES.md.
- **Should logs that start with the same line share an id?** `append` ends a block whenever it waits, so the default id often comes from just the first line. I made two logs that each began with "started\n", and joined them with `cat`. `tail` showed only the first, and `append` cut the second away. When the first had crashed, `tail` printed "started, mon 0, mon 1, tue 2, tue 3" as one log. All of these succeeded with no warning.
- **Should one stale copy of a stream's end cost all that follows it?** I appended "a\n", kept a copy of the file, appended "b\n" to "f\n" one at a time, and wrote the copy over the file's start, as a restore in place or a lost disk write would. `tail 3` still printed d, e and f. Then `repair` left only "a\n", and `append` cut d, e and f away, both silently. README.md's example of this limit needs the real end to be damaged too, but here it and the index were intact.
- **Should `append` say when it cuts off other data?** On a tar file with a stream and then a text file in it, it succeeded silently, and the text file was gone.
- **Should a damaged last block stay damaged?** I appended "a\n", "b\n" and "c\n" one at a time, and flipped a bit of the c. `tail 1` failed, rightly. While a new `append` waited for input, `tail 1` printed "b\n" and succeeded. After that `append` was killed, the next one gave c's number to "d\n", and no sign of the loss was left.
- **Should `tail` go on past an interrupted line?** This is NOTES.md's open question. After one kill inside a 40,000-byte line, `tail 10` failed without showing the newer lines, and its error doesn't say which COUNT would work.
- **Should `append` refuse its own file as input?** `demo append log.sk < log.sk` doesn't end. A one-line log grew until it met the 200 MB limit that I'd set.

### What else I tried, and found right
- **The package,** against a model, in 200,000 random histories of up to five rounds of writing, making safe, crashing, repairing and carrying on. Blocks were of 1 to 65,537 bytes, and records were empty, at and around the block size, full of markers, or pieces of the stream itself. Bytes were zeroed, flipped, dropped and added. No record was wrong, no safe or readable one was lost, and each run equaled its records one at a time.
- **19,000 tails** beside appends that kept starting and finishing.
- **Odd data,** 50 to 200 MB each of zeros, newlines, markers, noise and streams inside a stream, through `pack`, `append`, `tail` and `repair`. All came back the same, and no command took over 1.5 s.
- **Odd files and arguments:** pipes, a folder, a link, a full or closed standard stream, the largest COUNT, `pack` onto its own input, `tail` piped into an `append` of the same file, and a file that's replaced during an `append`, which then fails and says so.
- **README.md's two programs.**

## 2027-01-07, a second look, at 155d921
I found two more bugs, one in the package and a small one in the demo. Neither loses data. The code hasn't changed since the review above, so its bugs and questions still stand.

### Bugs
**1. Once a damaged stream is repaired, reading its records takes minutes in place of a second.**

    seq 1000000 > numbers
    demo pack numbers log.sk              # 4,277,516 bytes
    dd if=/dev/zero of=log.sk bs=1M seek=1 count=2 conv=notrunc
    demo repair log.sk

Then a caller saves what it can, with `Reader.open(io.open("log.sk"))`:

    for number in 0..reader.record_count() {
      bytes = reader.record(number) catch _ { continue }
      ...
    }

- **The right answer** is 483,904 records and 516,096 failures, in about a second. The same loop takes 1.0 s on the same file before the `repair`. SPEC.md says that small reads must stay quick, and README.md that a reader can still be used after a failure.
- **What it did:** it gave that answer in 216 s. A read of one lost line, such as `demo line log.sk 400000`, fetches 2,112,672 bytes before it fails, and it still does after an `append`. A source that sends range requests would be asked for about 1 TB of this 4 MB file.
- **Ordinary logs do it too.** These are for a million lines of 80 bytes, in a 38 MB stream. A caller that skips the records which the failure lists can avoid the cost, but README.md doesn't say that it has to.

| Zeroed | With its own index | After `repair` |
|-|-|-|
| 1 MiB | 0.1 s | 3.5 s |
| 4 MiB | 0.4 s | 107 s |
| 10 MiB | 0.6 s | stopped at 500 s |
| 20 MiB | 1.3 s | 0.2 s |

**2. `tail` can call a log no stream at all, if an `append` starts on it after a crash in its first block.**

    echo hello | demo append log.sk       # log.sk is new
    truncate -s 60 log.sk                 # The header is intact, and the block isn't whole.
    demo append log.sk < <(sleep 0.005) &
    demo tail log.sk 3

- **The right answer** is no lines, and success, which is what `tail` gives both before and after that `append` starts. README.md says that `tail` isn't upset by one.
- **What it did:** it's a race. In 4 of 5,000 runs, `tail` exited with 1 and "no block of a seekable stream was found". The next `tail` works.

### For the owner to decide
I saw each of these.
- **Should `tail` join an unfinished line to the next?** If the program that feeds `append` dies partway through a line, `append` only sees its input end, and keeps that part as a whole record. After `printf 'paid 1' | demo append log.sk` and `echo '50 refunded' | demo append log.sk`, `tail 2` printed the one line "paid 150 refunded", and succeeded. A plain file would do the same, but rule 11 may lead a user to expect better.
- **Should a writer's memory have a bound?** With 16 MiB blocks, I wrote 600 records of 16 MiB, each after up to 600,000 records of one byte, and cleared the output after each. That took 2.1 GB, against 68 MB for large records alone. With 1 MiB for both sizes it took 141 MB, and with the default, 13 MB. README.md only says that about 512 KiB waits to be packed.
- **Should a kill make a stream with no whole block of data forget what it was?** I made an empty log with `append log.sk 7`, and killed the next `append` while it waited. The file was left empty, a plain `append` gave it another id, and `append log.sk 7` was then refused. When a one-block log's first header was damaged, the same kill left a file that `append` refused from then on. No readable line was lost.
- **Should `pack` keep a private file private?** An input with mode 600 gave a new stream with mode 644.

### What else I tried, and found right
- **The format,** with a decoder that I wrote in Python from the tops of the files in format/, and the system's liblz4 for the LZ4 parts. It agreed with the writer and with `tail` on 19,500 random streams, with blocks of 1 byte to 1 MiB. A fifth of them were packed again on one core, to the same bytes.
- **Older versions.** A stream from the demo at 0e58e23, before segments, was read and carried on. The demo at be25e5d, before carrying on, then read its old bytes.
- **Another project** that adds the package and has a `Source` of its own passes `stet release`.
- **Speed.** Reading 100 MB by offset, as a run, and by record in both directions took under 0.3 s each, with blocks of 1 KiB to 16 MiB. On 5.3 million blocks with no index, `tail` and `repair` took 3 s each.
- **`append`,** stopped by SIGINT, SIGTERM, SIGHUP or a limit on the file's size, kept its safe lines and passed off no part of one. `touch`, `chmod`, `ln` and `cp` don't upset it. Moving or emptying its file makes it fail and say so. 600 appends, 30 at a time, by a name, a hard link and a symbolic link, each landed once.
