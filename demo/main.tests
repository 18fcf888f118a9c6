import seekable { InMemory }
import system { FakeDisk, FakeStdin }
import server/scenarios { CommandResult, read_file_bytes, run_command, start_command, write_file }
import ./helpers {
  finish_append, numbered_lines, reader_of, safe_lines, saved, start_append, stream_of,
}

test "packs a file, and reads parts of it" with scenarios {
  scenarios.run(main, autostart: false, () => {
    write_file("log", "first\n\nthird\nno newline")
    expect run_command("pack log log.sk") == CommandResult {}
    expect run_command("line log.sk 2") == CommandResult { stdout: "third\n" }
    expect run_command("line log.sk 3") == CommandResult { stdout: "no newline" }
    expect run_command("bytes log.sk 3 6") == CommandResult { stdout: "st\n\nth" }
    expect run_command("line log.sk 4").exit_code == 1
  })
}

test "repairs a stream that was cut short" with scenarios {
  scenarios.run(main, autostart: false, () => {
    write_file("log", numbered_lines(10_000))
    expect run_command("pack log log.sk") == CommandResult {}
    stream = saved("log.sk")
    write_file("log.sk", stream[..stream.size * 2 / 3])
    expect run_command("line log.sk 7").stderr.contains("index is missing or damaged")
    expect run_command("repair log.sk").stderr.contains("cut short")
    expect run_command("line log.sk 7") == CommandResult { stdout: "this is line 7\n" }
  })
}

test "repairs a file of two streams only if it's told which" with scenarios {
  scenarios.run(main, autostart: false, () => {
    first = stream_of(7, ["first\n"])
    file = first + stream_of(4_294_967_295, ["second\n"])
    write_file("log.sk", file)
    refused = run_command("repair log.sk")
    expect refused.exit_code == 1
      and refused.stderr.starts_with(
        "id 7: position 0, headers 2\nid 4294967295: position {first.size}, headers 2\n"
      )
    expect run_command("repair log.sk 8").exit_code == 1
    expect run_command("repair log.sk 4294967296").exit_code == 2
    expect read_file_bytes("log.sk") == file

    expect run_command("repair log.sk 4294967295") == CommandResult {}
    expect run_command("line log.sk 0") == CommandResult { stdout: "second\n" }
    expect run_command("repair log.sk 7") == CommandResult {}
    expect run_command("line log.sk 0") == CommandResult { stdout: "first\n" }
  })
}

fn lines_of(path: Str) -> List<Text> {
  var reader = reader_of(path), lines = List<Text>()
  for number in 0..reader.record_count() { lines.push(reader.record(number).utf8_lossy()) }
  lines
}

test "whole lines outlast a kill or a power loss while it waits for more" with scenarios {
  loses_power = each(false, true)
  scenarios.run(main, autostart: false, () => {
    first = start_append("a\nb\nc")
    if loses_power { scenarios.power_loss() } else { first.signal(:kill) }
    expect run_command("append log.sk", input: "d\n") == CommandResult {}
    expect lines_of("log.sk") == ["a\n", "b\n", "d\n"]
  })
}

test "appends to a new or a finished stream, whose last line needs no newline" with scenarios {
  scenarios.run(main, autostart: false, () => {
    expect run_command("append log.sk 7") == CommandResult {}
    expect run_command("append log.sk", input: "a\nb") == CommandResult {}
    expect run_command("append log.sk 7", input: "c\n") == CommandResult {}
    expect lines_of("log.sk") == ["a\n", "b", "c\n"] and reader_of("log.sk").stream_id() == 7
  })
}

test "append refuses a file as repair does, and leaves it unchanged" with scenarios {
  scenarios.run(main, autostart: false, () => {
    two = stream_of(1, []) + stream_of(2, [])
    for (file, id) in [(two, ""), (two, " 3"), (copy "hello".bytes, "")] {
      write_file("log.sk", file)
      refused = run_command("append log.sk{id}", input: "a\n")
      expect refused.exit_code == 1 and refused == run_command("repair log.sk{id}")
      expect read_file_bytes("log.sk") == file
    }
  })
}

test "logs that begin with the same line are two streams once they're joined" with scenarios {
  scenarios.run(main, autostart: false, () => {
    var joined = List<u8>()
    for day in ["mon", "tue"] {
      expect run_command("append {day}.sk", input: "started\n") == CommandResult {}
      expect run_command("append {day}.sk", input: "{day}\n") == CommandResult {}
      joined.append(saved("{day}.sk"))
    }

    write_file("log.sk", joined)
    (first, second) = (reader_of("mon.sk").stream_id(), reader_of("tue.sk").stream_id())
    for command in ["tail log.sk 5", "append log.sk", "repair log.sk"] {
      refused = run_command(command, input: "wed\n")
      expect refused.exit_code == 1 and refused.stdout == "" and read_file_bytes("log.sk") == joined
      expect refused.stderr.starts_with("id {first}: position 0, headers 3\nid {second}: position")
    }

    expect run_command("repair log.sk {second}") == CommandResult {}
    expect run_command("tail log.sk 5") == CommandResult { stdout: "started\ntue\n" }
  })
}

type FewLines = List<u8> where it.size <= 3

test "each log that append starts has an id of its own, and keeps it" (
  line_counts: FewLines,
  starts_empty: Bool,
) with scenarios {
  scenarios.run(main, autostart: false, () => {
    var ids = Set<u32>()
    for path in ["a.sk", "b.sk"] {
      if starts_empty { write_file(path, "") }
      for count in line_counts {
        expect run_command("append {path}", input: numbered_lines(count)) == CommandResult {}
        ids.add(reader_of(path).stream_id())
      }
    }

    expect ids.size == if line_counts.is_empty() { 0 } else { 2 }
  })
}

test "packing one input twice gives the same bytes" with scenarios {
  scenarios.run(main, autostart: false, () => {
    write_file("log", "started\n")
    for name in ["a", "b"] { expect run_command("pack log {name}.sk") == CommandResult {} }
    expect read_file_bytes("a.sk") == read_file_bytes("b.sk")
  })
}

test "two appends at once take turns" with scenarios {
  scenarios.run(main, autostart: false, () => {
    expect run_command("append log.sk", input: "a\n") == CommandResult {}
    scenarios.check_concurrent(
      "append log.sk",
      "append log.sk",
      first_input: "b\n",
      second_input: "c\n",
    )
  })
}

test "repair fails at once while an append is running, and changes nothing" with scenarios {
  scenarios.run(main, autostart: false, () => {
    running = start_append("a\n")
    before = read_file_bytes("log.sk")
    repairing = start_command("repair log.sk")
    expect repairing.wait_for_exit(10ms) == 1 and repairing.stderr().contains("being written")
    expect read_file_bytes("log.sk") == before

    finish_append(running, "b\n")
    expect run_command("tail log.sk 5") == CommandResult { stdout: "a\nb\n" }
  })
}

test "a repair and another writer take turns, wherever one meets the other" with scenarios {
  (first, second) = each(("repair", "append"), ("append", "repair"), ("repair", "repair"))
  file = each(safe_lines(2), safe_lines(2)[..100].list())
  scenarios.run(main, autostart: false, () => {
    write_file("log.sk", file)
    scenarios.check_concurrent(
      "{first} log.sk",
      "{second} log.sk",
      busy: ["being written"],
      first_input: "new\n",
      second_input: "new\n",
    )
  })
}

test "repair works once an append has been killed, and never creates a file" with scenarios {
  scenarios.run(main, autostart: false, () => {
    expect run_command("repair log.sk").exit_code == 1 and read_file_bytes("log.sk") is none

    start_append("a\n").signal(:kill)
    expect run_command("repair log.sk").exit_code == 0
    expect run_command("line log.sk 0") == CommandResult { stdout: "a\n" }
  })
}

test "no crash or failing disk during an append loses an earlier line" with scenarios {
  scenarios.run(main, autostart: false, () => {
    expect run_command("append log.sk", input: "a\n") == CommandResult {}
    interrupted = simulate(() => run_command("append log.sk", input: "b\n"))

    expect run_command("append log.sk", input: "c\n") == CommandResult {}
    lines = lines_of("log.sk")
    expect lines == ["a\n", "b\n", "c\n"]
      or (interrupted.exit_code != 0 and lines == ["a\n", "c\n"])
  })
}

test "tail prints the last lines, or all of them if there are fewer" with scenarios {
  scenarios.run(main, autostart: false, () => {
    write_file("log", "a\nb")
    expect run_command("pack log log.sk") == CommandResult {}
    expect run_command("tail log.sk 0") == CommandResult {}
    expect run_command("tail log.sk 1") == CommandResult { stdout: "b" }
    for count in [2, 5, Int.max_value()] {
      expect run_command("tail log.sk {count}") == CommandResult { stdout: "a\nb" }
    }

    expect run_command("tail log.sk -- -1").exit_code == 2
  })
}

test "tail shows the whole lines of an append that's running" with scenarios {
  scenarios.run(main, autostart: false, () => {
    running = start_append("a\nb\nc\nd")
    before = read_file_bytes("log.sk")
    expect run_command("tail log.sk 2") == CommandResult { stdout: "b\nc\n" }
    expect read_file_bytes("log.sk") == before and running.exit_code() is none

    finish_append(running, "\n")
    expect run_command("tail log.sk 2") == CommandResult { stdout: "c\nd\n" }
  })
}

test "tail refuses a file as repair does, but an empty one has no lines" with scenarios {
  scenarios.run(main, autostart: false, () => {
    expect run_command("tail log.sk 1").exit_code == 1 and read_file_bytes("log.sk") is none
    write_file("log.sk", "")
    expect run_command("tail log.sk 1") == CommandResult {}

    var two = stream_of(1, ["line\n"]) + stream_of(2, ["line\n"])
    two.truncate(two.size - 10)
    for (file, said) in [(copy "hello".bytes, "no block"), (two, "headers 2\nid 2: position")] {
      write_file("log.sk", file)
      for count in [0, 5] {
        refused = run_command("tail log.sk {count}")
        expect refused.exit_code == 1 and refused.stdout == "" and refused.stderr.contains(said)
        expect read_file_bytes("log.sk") == file and refused == run_command("repair log.sk")
      }
    }
  })
}

test "tail goes on past an interrupted line and counts it, but shows no part of it" with scenarios {
  scenarios.run(main, autostart: false, () => {
    start_append("a\nb\n" + "x".repeat(40_000)).signal(:kill)
    expect run_command("tail log.sk 10") == CommandResult { stdout: "a\nb\n" }

    expect run_command("append log.sk", input: "c\nd\n") == CommandResult {}
    lost = CommandResult { exit_code: 1, stderr: "line 2 is lost\n" }
    expect run_command("tail log.sk 10") == CommandResult { ..lost, stdout: "a\nb\nc\nd\n" }
    expect run_command("tail log.sk 3") == CommandResult { ..lost, stdout: "c\nd\n" }
    expect run_command("tail log.sk 2") == CommandResult { stdout: "c\nd\n" }
  })
}

// What `tail` should give, by reading each line alone, as `line` does.
fn tail_by_lines(edit reader: Reader<InMemory>, count: Int) -> CommandResult {
  var stdout = "", stretches = List<(Int, Int)>()
  for number in max(reader.record_count() - count, 0)..reader.record_count() {
    line = reader.record(number) catch Error.damaged_block(_, _) {
      if edit stretches.last() is some(stretch) and stretch.1 == number - 1 {
        stretch.1 = number
      } else {
        stretches.push((number, number))
      }

      continue
    }

    stdout.add(line.utf8_lossy())
  }

  said = stretches.map(((first, last)) => {
    if first == last { "line {first} is lost\n" } else { "lines {first} to {last} are lost\n" }
  })

  CommandResult { exit_code: if said.is_empty() { 0 } else { 1 }, stdout, stderr: said.join("") }
}

// With blocks of 16 bytes, lines can share a block or span several. One that's interrupted is
// followed by a crash, and the log is then carried on.
type LineSize = Int where 0 <= it <= 50
type Entry = whole(LineSize) | interrupted(LineSize)

// Returns the log's blocks, and then its end and its index.
fn log_of(entries: [Entry]) -> (List<u8>, List<u8>) {
  var writer = Writer.new(16, 7), blocks = List<u8>()
  for number, entry in entries {
    text = "{number}\n".repeat(25)
    match entry {
      :whole(size) => writer.write_record(text[..size], edit blocks)
      :interrupted(size) => {
        writer.write(text[..size], edit blocks)
        writer.make_safe(edit blocks)
        writer = Writer.carry_on(InMemory { bytes: blocks }, 16, 7).0
      }
    }
  }

  writer.make_safe(edit blocks)
  var ending = List<u8>()
  writer.finish(edit ending)
  (blocks, ending)
}

test "whatever is lost, tail prints every other line, and names each lost stretch" (
  entries: List<Entry>,
  changed: List<u16>,
  has_index: Bool,
  count: u8,
) with scenarios {
  var (file, ending) = log_of(entries)
  if not file.is_empty() {
    for place in changed.first_items(5) { file[Int(place) * 37 % file.size] ^= 1 }
  }

  file.extend(ending)
  scenarios.run(main, autostart: false, () => {
    write_file("log.sk", if has_index { file[..] } else { file[..file.size - 1] })
    before_repair = run_command("tail log.sk {count}")
    if not has_index { expect run_command("repair log.sk") == CommandResult {} }

    var reader = reader_of("log.sk")
    expect before_repair == tail_by_lines(edit reader, count)
    expect run_command("tail log.sk {count}") == before_repair
  })
}

test "an append at any point in a tail doesn't spoil it" with scenarios {
  finished = safe_lines(129)

  // With zeros after the stream, the append leaves the file smaller than it was.
  file = each(finished, safe_lines(2)[..100].list(), safe_lines(2) + List.filled(500, u8(0)), [])
  scenarios.run(main, autostart: false, () => {
    write_file("log.sk", file)
    scenarios.check_concurrent("tail log.sk 3", "append log.sk", second_input: "new\n")
  })
}

test "a tail at any point in an append shows the lines before or after it" with scenarios {
  file = each(safe_lines(2), [])
  scenarios.run(main, autostart: false, () => {
    write_file("log.sk", file)
    scenarios.check_concurrent("append log.sk", "tail log.sk 3", first_input: "new\n")
  })
}

// An index ends with its last page, its top level, and a trailer that starts with the top level's
// size (format/index.stet).
const trailer_size = 26

fn damage_last_page(edit file: List<u8>) {
  trailer = file.size - trailer_size
  top_level = trailer - Int(file.load_le64(trailer))
  file[top_level - 1] ^= 1
}

test "tail fails at a damaged page of an index that opens" with scenarios {
  scenarios.run(main, autostart: false, () => {
    var file = safe_lines(1)
    damage_last_page(edit file)
    write_file("log.sk", file)
    expect reader_of("log.sk").record_count() == 1
    failed = run_command("tail log.sk 1")
    expect failed.exit_code == 1 and failed.stdout == "" and failed.stderr.contains("index")
  })
}

test "tail still names a lost line if it then meets a damaged page" with scenarios {
  scenarios.run(main, autostart: false, () => {
    var file = safe_lines(129)
    file[file.find_bytes("line 127") else panic("it's too short to be packed")] ^= 1
    damage_last_page(edit file)
    write_file("log.sk", file)
    expect run_command("tail log.sk 3") == CommandResult {
      exit_code: 1,
      stdout: "this is line 126\n",
      stderr: "line 127 is lost\nerror: the stream's index is missing or damaged\n",
    }
  })
}

test "a repair that has succeeded outlasts a power loss" with scenarios {
  scenarios.run(main, autostart: false, () => {
    write_file("log", "a\nb\n")
    expect run_command("pack log log.sk") == CommandResult {}
    stream = saved("log.sk")
    write_file("log.sk", stream[..stream.size - 10])
    scenarios.power_loss()

    expect run_command("repair log.sk") == CommandResult {}
    scenarios.power_loss()
    expect run_command("line log.sk 1") == CommandResult { stdout: "b\n" }
  })
}

test "append syncs its cut before it writes a block"
    with Fs, Disk, FileInfo, FileControl = FakeDisk.new(), Stdin = FakeStdin.new("b\n") {
  Fs.files["log.sk"] = stream_of(1, ["a\n"])
  append("log.sk", none)

  expect FileControl.append called
  expect before FileControl.append {
    Disk.resize called and after Disk.resize returned _ { Disk.sync_yielding returned :done }
  }
}

test "append needs one whole header to carry a log on, and keeps its id" with scenarios {
  scenarios.run(main, autostart: false, () => {
    expect run_command("append log.sk 7", input: "hello\n") == CommandResult {}
    stream = saved("log.sk")
    write_file("log.sk", stream[..56])
    refused = run_command("append log.sk", input: "x\n")
    expect refused.exit_code == 1 and refused.stderr.contains("no block")
    expect read_file_bytes("log.sk") == stream[..56].list()

    write_file("log.sk", stream[..57])
    expect run_command("append log.sk", input: "x\n") == CommandResult {}
    expect reader_of("log.sk").stream_id() == 7
    expect run_command("tail log.sk 5") == CommandResult { stdout: "x\n" }
  })
}

test "a line with no newline stays a line of its own, and is printed as it is" with scenarios {
  scenarios.run(main, autostart: false, () => {
    expect run_command("append log.sk", input: "paid 1") == CommandResult {}
    expect run_command("append log.sk", input: "50 refunded\n") == CommandResult {}
    expect run_command("line log.sk 0") == CommandResult { stdout: "paid 1" }
    expect run_command("tail log.sk 1") == CommandResult { stdout: "50 refunded\n" }
    expect run_command("tail log.sk 2") == CommandResult { stdout: "paid 150 refunded\n" }
  })
}

test "an empty file packs to a stream with no lines" with scenarios {
  scenarios.run(main, autostart: false, () => {
    write_file("log", "")
    expect run_command("pack log log.sk") == CommandResult {}
    expect read_file_bytes("log.sk")?.size == 95
    expect run_command("tail log.sk 5") == CommandResult {}
    expect run_command("bytes log.sk 0 0") == CommandResult {}
    expect run_command("line log.sk 0")
      == CommandResult { exit_code: 1, stderr: "error: that's past the end of the stream\n" }
  })
}
