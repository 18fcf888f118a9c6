# Benchmarks
These times are from a four-core Xeon, with the stream in the page cache. Run the commands from the top of the project.

## Writing and reading
bench/load makes up 1 GB of logs, whose lines average 189 bytes. It writes them to a file a record at a time, and reads them back.

    stet build bench/load/main.stet -o tmp/load
    tmp/load make tmp/log 1000
    tmp/load run tmp/log tmp/log.sk

The stream is 34% of the original, and the whole run takes 5.4 MB of memory.

| Job | Time |
|-|-|
| Writing it | 1.5 s, or about 3 s on one core |
| 500,000 records at random | 2.5 s |
| 500,000 ranges of up to 4 KB at random | 2.6 s |
| 5,000 runs of 1,000 records, one record at a time | 0.7 s |
| The same, by `records_with` | 0.3 s |
| 5,000 opens, each for one record | 0.08 s |
| Reading it all, by offset or as one run | 0.34 s |
| Rebuilding the index | 0.03 s |

## Making records safe
These are for the same logs, from `tmp/load safe tmp/log tmp/log.sk`.

| Made safe | Stream's size | Carrying on |
|-|-|-|
| After every line | 132% | 3.5 s |
| Every 10 lines | 62% | 0.56 s |
| Every 100 lines | 36% | 0.08 s |
| Never | 34% | 0.04 s |

## Choosing a block size
bench/main.stet times the package on a file of yours. These are for the first 100 MB of the same logs.

| Block size | Stream's size | A record at random |
|-|-|-|
| 16 KiB | 36% | 3 µs |
| 32 KiB | 34% | 4 µs |
| 64 KiB | 34% | 6 µs |
| 128 KiB | 30% | 55 µs |
