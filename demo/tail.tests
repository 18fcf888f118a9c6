// The `tail` command.

import seekable { Error, InMemory, Reader, Writer }
import server/scenarios { CommandResult, read_file_bytes, run_command, write_file }
import ./helpers { finish_append, reader_of, safe_lines, start_append, stream_of }
import ./main as demo

test "tail prints the last lines, or all of them if there are fewer" with scenarios {
  scenarios.run(demo.main, autostart: false, () => {
    write_file("log", "a\nb")
    expect run_command("pack log log.sk") == CommandResult {}
    expect run_command("tail log.sk 0") == CommandResult {}
    expect run_command("tail log.sk 1") == CommandResult { stdout: "b" }
    for count in [2, 5, Int.max_value()] {
      expect run_command("tail log.sk {count}") == CommandResult { stdout: "a\nb" }
    }

    expect run_command("tail log.sk -- -1").exit_code == 2
  })
}

test "tail refuses a file as repair does, but an empty one has no lines" with scenarios {
  scenarios.run(demo.main, autostart: false, () => {
    expect run_command("tail log.sk 1").exit_code == 1 and read_file_bytes("log.sk") is none
    write_file("log.sk", "")
    expect run_command("tail log.sk 1") == CommandResult {}

    var two = stream_of(1, ["line\n"]) + stream_of(2, ["line\n"])
    two.truncate(two.size - 10)
    for (file, said) in [(copy "hello".bytes, "no block"), (two, "headers 2\nid 2: position")] {
      write_file("log.sk", file)
      for count in [0, 5] {
        refused = run_command("tail log.sk {count}")
        expect refused.exit_code == 1 and refused.stdout == "" and refused.stderr.contains(said)
        expect read_file_bytes("log.sk") == file and refused == run_command("repair log.sk")
      }
    }
  })
}

// Lost lines and a damaged index

test "tail goes on past an interrupted line and counts it, but shows no part of it" with scenarios {
  scenarios.run(demo.main, autostart: false, () => {
    start_append("a\nb\n" + "x".repeat(40_000)).signal(:kill)
    expect run_command("tail log.sk 10") == CommandResult { stdout: "a\nb\n" }

    expect run_command("append log.sk", input: "c\nd\n") == CommandResult {}
    lost = CommandResult { exit_code: 1, stderr: "line 2 is lost\n" }
    expect run_command("tail log.sk 10") == CommandResult { ..lost, stdout: "a\nb\nc\nd\n" }
    expect run_command("tail log.sk 3") == CommandResult { ..lost, stdout: "c\nd\n" }
    expect run_command("tail log.sk 2") == CommandResult { stdout: "c\nd\n" }
  })
}

// What `tail` should give, by reading each line alone, as `line` does.
fn tail_by_lines(edit reader: Reader<InMemory>, count: Int) -> CommandResult {
  var stdout = "", stretches = List<(Int, Int)>()
  for number in max(reader.record_count() - count, 0)..reader.record_count() {
    line = reader.record(number) catch Error.damaged_block(_, _) {
      if edit stretches.last() is some(stretch) and stretch.1 == number - 1 {
        stretch.1 = number
      } else {
        stretches.push((number, number))
      }

      continue
    }

    stdout.add(line.utf8_lossy())
  }

  said = stretches.map(((first, last)) => {
    if first == last { "line {first} is lost\n" } else { "lines {first} to {last} are lost\n" }
  })

  CommandResult { exit_code: if said.is_empty() { 0 } else { 1 }, stdout, stderr: said.join("") }
}

// With blocks of 16 bytes, lines can share a block or span several. One that's interrupted is
// followed by a crash, and the log is then carried on.
type LineSize = Int where 0 <= it <= 50
type Entry = whole(LineSize) | interrupted(LineSize)

// Returns the log's blocks, and then its end and its index.
fn log_of(entries: [Entry]) -> (List<u8>, List<u8>) {
  var writer = Writer.new(16, 7), blocks = List<u8>()
  for number, entry in entries {
    text = "{number}\n".repeat(25)
    match entry {
      :whole(size) => writer.write_record(text[..size], edit blocks)
      :interrupted(size) => {
        writer.write(text[..size], edit blocks)
        writer.make_safe(edit blocks)
        writer = Writer.carry_on(InMemory { bytes: blocks }, 16, 7).0
      }
    }
  }

  writer.make_safe(edit blocks)
  var ending = List<u8>()
  writer.finish(edit ending)
  (blocks, ending)
}

test "whatever is lost, tail prints every other line, and names each lost stretch" (
  entries: List<Entry>,
  changed: List<u16>,
  has_index: Bool,
  count: u8,
) with scenarios {
  var (file, ending) = log_of(entries)
  if not file.is_empty() {
    for place in changed.first_items(5) { file[Int(place) * 37 % file.size] ^= 1 }
  }

  file.extend(ending)
  scenarios.run(demo.main, autostart: false, () => {
    write_file("log.sk", if has_index { file[..] } else { file[..file.size - 1] })
    before_repair = run_command("tail log.sk {count}")
    if not has_index { expect run_command("repair log.sk") == CommandResult {} }

    var reader = reader_of("log.sk")
    expect before_repair == tail_by_lines(edit reader, count)
    expect run_command("tail log.sk {count}") == before_repair
  })
}

// An index ends with its last page, its top level, and a trailer that starts with the top level's
// size (format/index.stet).
const trailer_size = 26

fn damage_last_page(edit file: List<u8>) {
  trailer = file.size - trailer_size
  top_level = trailer - Int(file.load_le64(trailer))
  file[top_level - 1] ^= 1
}

test "tail fails at a damaged page of an index that opens" with scenarios {
  scenarios.run(demo.main, autostart: false, () => {
    var file = safe_lines(1)
    damage_last_page(edit file)
    write_file("log.sk", file)
    expect reader_of("log.sk").record_count() == 1
    failed = run_command("tail log.sk 1")
    expect failed.exit_code == 1 and failed.stdout == "" and failed.stderr.contains("index")
  })
}

test "tail still names a lost line if it then meets a damaged page" with scenarios {
  scenarios.run(demo.main, autostart: false, () => {
    var file = safe_lines(129)
    file[file.find_bytes("line 127") else panic("it's too short to be packed")] ^= 1
    damage_last_page(edit file)
    write_file("log.sk", file)
    expect run_command("tail log.sk 3") == CommandResult {
      exit_code: 1,
      stdout: "this is line 126\n",
      stderr: "line 127 is lost\nerror: the stream's index is missing or damaged\n",
    }
  })
}

// Beside an append. tail_races.tests has the finer races.

test "tail shows the whole lines of an append that's running" with scenarios {
  scenarios.run(demo.main, autostart: false, () => {
    running = start_append("a\nb\nc\nd")
    before = read_file_bytes("log.sk")
    expect run_command("tail log.sk 2") == CommandResult { stdout: "b\nc\n" }
    expect read_file_bytes("log.sk") == before and running.exit_code() is none

    finish_append(running, "\n")
    expect run_command("tail log.sk 2") == CommandResult { stdout: "c\nd\n" }
  })
}

test "an append at any point in a tail doesn't spoil it" with scenarios {
  finished = safe_lines(129)

  // With zeros after the stream, the append leaves the file smaller than it was.
  file = each(finished, safe_lines(2)[..100].list(), safe_lines(2) + List.filled(500, u8(0)), [])
  scenarios.run(demo.main, autostart: false, () => {
    write_file("log.sk", file)
    scenarios.check_concurrent("tail log.sk 3", "append log.sk", second_input: "new\n")
  })
}

test "a tail at any point in an append shows the lines before or after it" with scenarios {
  file = each(safe_lines(2), [])
  scenarios.run(demo.main, autostart: false, () => {
    write_file("log.sk", file)
    scenarios.check_concurrent("append log.sk", "tail log.sk 3", first_input: "new\n")
  })
}
