// Every command but `tail`, which has tail.tests.

import system { FakeDisk, FakeStdin }
import server/scenarios { CommandResult, read_file_bytes, run_command, start_command, write_file }
import ./helpers {
  finish_append, numbered_lines, reader_of, safe_lines, saved, start_append, stream_of,
}

// pack, bytes and line

test "packs a file, and reads parts of it" with scenarios {
  scenarios.run(main, autostart: false, () => {
    write_file("log", "first\n\nthird\nno newline")
    expect run_command("pack log log.sk") == CommandResult {}
    expect run_command("line log.sk 2") == CommandResult { stdout: "third\n" }
    expect run_command("line log.sk 3") == CommandResult { stdout: "no newline" }
    expect run_command("bytes log.sk 3 6") == CommandResult { stdout: "st\n\nth" }
    expect run_command("line log.sk 4").exit_code == 1
  })
}

test "packing one input twice gives the same bytes" with scenarios {
  scenarios.run(main, autostart: false, () => {
    write_file("log", "started\n")
    for name in ["a", "b"] { expect run_command("pack log {name}.sk") == CommandResult {} }
    expect read_file_bytes("a.sk") == read_file_bytes("b.sk")
  })
}

test "an empty file packs to a stream with no lines" with scenarios {
  scenarios.run(main, autostart: false, () => {
    write_file("log", "")
    expect run_command("pack log log.sk") == CommandResult {}
    expect read_file_bytes("log.sk")?.size == 95
    expect run_command("tail log.sk 5") == CommandResult {}
    expect run_command("bytes log.sk 0 0") == CommandResult {}
    expect run_command("line log.sk 0")
      == CommandResult { exit_code: 1, stderr: "error: that's past the end of the stream\n" }
  })
}

// repair

test "repairs a stream that was cut short" with scenarios {
  scenarios.run(main, autostart: false, () => {
    write_file("log", numbered_lines(10_000))
    expect run_command("pack log log.sk") == CommandResult {}
    stream = saved("log.sk")
    write_file("log.sk", stream[..stream.size * 2 / 3])
    expect run_command("line log.sk 7").stderr.contains("index is missing or damaged")
    expect run_command("repair log.sk").stderr.contains("cut short")
    expect run_command("line log.sk 7") == CommandResult { stdout: "this is line 7\n" }
  })
}

test "repairs a file of two streams only if it's told which" with scenarios {
  scenarios.run(main, autostart: false, () => {
    first = stream_of(7, ["first\n"])
    file = first + stream_of(4_294_967_295, ["second\n"])
    write_file("log.sk", file)
    refused = run_command("repair log.sk")
    expect refused.exit_code == 1
      and refused.stderr.starts_with(
        "id 7: position 0, headers 2\nid 4294967295: position {first.size}, headers 2\n"
      )
    expect run_command("repair log.sk 8").exit_code == 1
    expect run_command("repair log.sk 4294967296").exit_code == 2
    expect read_file_bytes("log.sk") == file

    expect run_command("repair log.sk 4294967295") == CommandResult {}
    expect run_command("line log.sk 0") == CommandResult { stdout: "second\n" }
    expect run_command("repair log.sk 7") == CommandResult {}
    expect run_command("line log.sk 0") == CommandResult { stdout: "first\n" }
  })
}

test "a repair that has succeeded outlasts a power loss" with scenarios {
  scenarios.run(main, autostart: false, () => {
    write_file("log", "a\nb\n")
    expect run_command("pack log log.sk") == CommandResult {}
    stream = saved("log.sk")
    write_file("log.sk", stream[..stream.size - 10])
    scenarios.power_loss()

    expect run_command("repair log.sk") == CommandResult {}
    scenarios.power_loss()
    expect run_command("line log.sk 1") == CommandResult { stdout: "b\n" }
  })
}

test "repair fails at once while an append is running, and changes nothing" with scenarios {
  scenarios.run(main, autostart: false, () => {
    running = start_append("a\n")
    before = read_file_bytes("log.sk")
    repairing = start_command("repair log.sk")
    expect repairing.wait_for_exit(10ms) == 1 and repairing.stderr().contains("being written")
    expect read_file_bytes("log.sk") == before

    finish_append(running, "b\n")
    expect run_command("tail log.sk 5") == CommandResult { stdout: "a\nb\n" }
  })
}

test "a repair and another writer take turns, wherever one meets the other" with scenarios {
  (first, second) = each(("repair", "append"), ("append", "repair"), ("repair", "repair"))
  file = each(safe_lines(2), safe_lines(2)[..100].list())
  scenarios.run(main, autostart: false, () => {
    write_file("log.sk", file)
    scenarios.check_concurrent(
      "{first} log.sk",
      "{second} log.sk",
      busy: ["being written"],
      first_input: "new\n",
      second_input: "new\n",
    )
  })
}

test "repair works once an append has been killed, and never creates a file" with scenarios {
  scenarios.run(main, autostart: false, () => {
    expect run_command("repair log.sk").exit_code == 1 and read_file_bytes("log.sk") is none

    start_append("a\n").signal(:kill)
    expect run_command("repair log.sk").exit_code == 0
    expect run_command("line log.sk 0") == CommandResult { stdout: "a\n" }
  })
}

// append

fn lines_of(path: Str) -> List<Text> {
  var reader = reader_of(path), lines = List<Text>()
  for number in 0..reader.record_count() { lines.push(reader.record(number).utf8_lossy()) }
  lines
}

test "appends to a new or a finished stream, whose last line needs no newline" with scenarios {
  scenarios.run(main, autostart: false, () => {
    expect run_command("append log.sk 7") == CommandResult {}
    expect run_command("append log.sk", input: "a\nb") == CommandResult {}
    expect run_command("append log.sk 7", input: "c\n") == CommandResult {}
    expect lines_of("log.sk") == ["a\n", "b", "c\n"] and reader_of("log.sk").stream_id() == 7
  })
}

test "a line with no newline stays a line of its own, and is printed as it is" with scenarios {
  scenarios.run(main, autostart: false, () => {
    expect run_command("append log.sk", input: "paid 1") == CommandResult {}
    expect run_command("append log.sk", input: "50 refunded\n") == CommandResult {}
    expect run_command("line log.sk 0") == CommandResult { stdout: "paid 1" }
    expect run_command("tail log.sk 1") == CommandResult { stdout: "50 refunded\n" }
    expect run_command("tail log.sk 2") == CommandResult { stdout: "paid 150 refunded\n" }
  })
}

test "append refuses a file as repair does, and leaves it unchanged" with scenarios {
  scenarios.run(main, autostart: false, () => {
    two = stream_of(1, []) + stream_of(2, [])
    for (file, id) in [(two, ""), (two, " 3"), (copy "hello".bytes, "")] {
      write_file("log.sk", file)
      refused = run_command("append log.sk{id}", input: "a\n")
      expect refused.exit_code == 1 and refused == run_command("repair log.sk{id}")
      expect read_file_bytes("log.sk") == file
    }
  })
}

test "append needs one whole header to carry a log on, and keeps its id" with scenarios {
  scenarios.run(main, autostart: false, () => {
    expect run_command("append log.sk 7", input: "hello\n") == CommandResult {}
    stream = saved("log.sk")
    write_file("log.sk", stream[..56])
    refused = run_command("append log.sk", input: "x\n")
    expect refused.exit_code == 1 and refused.stderr.contains("no block")
    expect read_file_bytes("log.sk") == stream[..56].list()

    write_file("log.sk", stream[..57])
    expect run_command("append log.sk", input: "x\n") == CommandResult {}
    expect reader_of("log.sk").stream_id() == 7
    expect run_command("tail log.sk 5") == CommandResult { stdout: "x\n" }
  })
}

type FewLines = List<u8> where it.size <= 3

test "each log that append starts has an id of its own, and keeps it" (
  line_counts: FewLines,
  starts_empty: Bool,
) with scenarios {
  scenarios.run(main, autostart: false, () => {
    var ids = Set<u32>()
    for path in ["a.sk", "b.sk"] {
      if starts_empty { write_file(path, "") }
      for count in line_counts {
        expect run_command("append {path}", input: numbered_lines(count)) == CommandResult {}
        ids.add(reader_of(path).stream_id())
      }
    }

    expect ids.size == if line_counts.is_empty() { 0 } else { 2 }
  })
}

test "logs that begin with the same line are two streams once they're joined" with scenarios {
  scenarios.run(main, autostart: false, () => {
    var joined = List<u8>()
    for day in ["mon", "tue"] {
      expect run_command("append {day}.sk", input: "started\n") == CommandResult {}
      expect run_command("append {day}.sk", input: "{day}\n") == CommandResult {}
      joined.append(saved("{day}.sk"))
    }

    write_file("log.sk", joined)
    (first, second) = (reader_of("mon.sk").stream_id(), reader_of("tue.sk").stream_id())
    for command in ["tail log.sk 5", "append log.sk", "repair log.sk"] {
      refused = run_command(command, input: "wed\n")
      expect refused.exit_code == 1 and refused.stdout == "" and read_file_bytes("log.sk") == joined
      expect refused.stderr.starts_with("id {first}: position 0, headers 3\nid {second}: position")
    }

    expect run_command("repair log.sk {second}") == CommandResult {}
    expect run_command("tail log.sk 5") == CommandResult { stdout: "started\ntue\n" }
  })
}

test "two appends at once take turns" with scenarios {
  scenarios.run(main, autostart: false, () => {
    expect run_command("append log.sk", input: "a\n") == CommandResult {}
    scenarios.check_concurrent(
      "append log.sk",
      "append log.sk",
      first_input: "b\n",
      second_input: "c\n",
    )
  })
}

test "whole lines outlast a kill or a power loss while it waits for more" with scenarios {
  loses_power = each(false, true)
  scenarios.run(main, autostart: false, () => {
    first = start_append("a\nb\nc")
    if loses_power { scenarios.power_loss() } else { first.signal(:kill) }
    expect run_command("append log.sk", input: "d\n") == CommandResult {}
    expect lines_of("log.sk") == ["a\n", "b\n", "d\n"]
  })
}

test "no crash or failing disk during an append loses an earlier line" with scenarios {
  scenarios.run(main, autostart: false, () => {
    expect run_command("append log.sk", input: "a\n") == CommandResult {}
    interrupted = simulate(() => run_command("append log.sk", input: "b\n"))

    expect run_command("append log.sk", input: "c\n") == CommandResult {}
    lines = lines_of("log.sk")
    expect lines == ["a\n", "b\n", "c\n"]
      or (interrupted.exit_code != 0 and lines == ["a\n", "c\n"])
  })
}

test "append syncs its cut before it writes a block"
    with Fs, Disk, FileInfo, FileControl = FakeDisk.new(), Stdin = FakeStdin.new("b\n") {
  Fs.files["log.sk"] = stream_of(1, ["a\n"])
  append("log.sk", none)

  expect FileControl.append called
  expect before FileControl.append {
    Disk.resize called and after Disk.resize returned _ { Disk.sync_yielding returned :done }
  }
}
