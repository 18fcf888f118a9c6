// Files and steps that the tests of several commands use.

import seekable { InMemory, Reader, Writer }
import server/scenarios { HostProcess, read_file_bytes, start_command }

pub fn numbered_lines(count: Size) -> Text {
  List.filled_by(count, n => "this is line {n}\n").join("")
}

// A stream with a block for each line, so that 129 of them need two pages of index.
pub fn safe_lines(count: Size) -> List<u8> {
  var writer = Writer.new(), file = List<u8>()
  for line in numbered_lines(count).bytes.split_inclusive('\n') {
    writer.write_record(line, edit file)
    writer.make_safe(edit file)
  }

  writer.finish(edit file)
  file
}

// A finished stream with this id and these lines.
pub fn stream_of(id: u32, lines: [Str]) -> List<u8> {
  var writer = Writer.new(stream_id: id), stream = List<u8>()
  for line in lines { writer.write_record(line, edit stream) }
  writer.finish(edit stream)
  stream
}

// The bytes of a file that has to be there.
pub fn saved(path: Str) -> List<u8> { read_file_bytes(path) else panic("{path} wasn't saved") }

pub fn reader_of(path: Str) -> Reader<InMemory> { Reader.open(InMemory { bytes: saved(path) }) }

// Starts an append to log.sk, and returns once that has taken this input and waits for more.
pub fn start_append(input: Str) -> HostProcess {
  running = start_command("append log.sk")
  running.type_text(input)
  expect running.wait_for_exit(1s) is none
  running
}

// Gives such an append the last of its input. It has to succeed.
pub fn finish_append(running: HostProcess, input: Str) {
  running.type_text(input)
  running.close_input()
  expect running.wait_for_exit(1s) == 0
}
