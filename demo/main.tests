import server/scenarios { CommandResult, read_file_bytes, run_command, write_file }

fn numbered_lines(count: Size) -> Text { List.filled_by(count, n => "this is line {n}\n").join("") }

test "packs a file, and reads parts of it" with scenarios {
  scenarios.run(main, autostart: false, () => {
    write_file("log", "first\n\nthird\nno newline")
    expect run_command("pack log log.sk") == CommandResult {}
    expect run_command("line log.sk 2") == CommandResult { stdout: "third\n" }
    expect run_command("line log.sk 3") == CommandResult { stdout: "no newline" }
    expect run_command("bytes log.sk 3 6") == CommandResult { stdout: "st\n\nth" }
    expect run_command("line log.sk 4").exit_code == 1
  })
}

test "repairs a stream that was cut short" with scenarios {
  scenarios.run(main, autostart: false, () => {
    write_file("log", numbered_lines(10_000))
    expect run_command("pack log log.sk") == CommandResult {}
    stream = read_file_bytes("log.sk") else panic("pack saved it")
    write_file("log.sk", stream[..stream.size * 2 / 3])
    expect run_command("line log.sk 7").stderr.contains("index is missing or damaged")
    expect run_command("repair log.sk").stderr.contains("cut short")
    expect run_command("line log.sk 7") == CommandResult { stdout: "this is line 7\n" }
  })
}

test "repairs a file of two streams only if it's told which" with scenarios {
  scenarios.run(main, autostart: false, () => {
    var file = List<u8>(), second = 0
    for (id, line) in [(u32(7), "first\n"), (4_294_967_295, "second\n")] {
      second = file.size
      var writer = Writer.new(stream_id: id)
      writer.write_record(line, edit file)
      writer.finish(edit file)
    }

    write_file("log.sk", file)
    refused = run_command("repair log.sk")
    expect refused.exit_code == 1
      and refused.stderr.starts_with(
        "id 7: position 0, headers 2\nid 4294967295: position {second}, headers 2\n"
      )
    expect run_command("repair log.sk 8").exit_code == 1
    expect run_command("repair log.sk 4294967296").exit_code == 2
    expect read_file_bytes("log.sk") == file

    expect run_command("repair log.sk 4294967295") == CommandResult {}
    expect run_command("line log.sk 0") == CommandResult { stdout: "second\n" }
    expect run_command("repair log.sk 7") == CommandResult {}
    expect run_command("line log.sk 0") == CommandResult { stdout: "first\n" }
  })
}
