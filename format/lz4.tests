import random

// A plain decoder that follows the format a byte at a time. It stops once it has `size` bytes.
fn plain_unpack(packed: [u8], size: Int) -> List<u8>? {
  var out = List<u8>(), at = 0
  while out.size < size {
    token = Int(try packed.get(at))
    at += 1
    for _ in 0..(try plain_length(token / 16, packed, edit at)) {
      out.push(try packed.get(at))
      at += 1
    }

    if out.size >= size { break }
    distance = Int(try packed.le16(at))
    at += 2
    for _ in 0..(try plain_length(token % 16, packed, edit at)) + 4 {
      byte = try out.get(out.size - distance)
      out.push(byte)
    }
  }

  if out.size == size { out } else { none }
}

fn plain_length(start: Int, packed: [u8], edit at: Int) -> Int? {
  var length = start, has_more = start == 15
  while has_more {
    byte = try packed.get(at)
    at += 1
    length += byte
    has_more = byte == 255
  }

  length
}

fn unpack(packed: [u8], size: Size) -> List<u8>? {
  var output = List.filled(size, u8(0)), decoder = Decoder.new()
  decoder.advance(packed, edit output, size) catch _ { return none }
  output
}

type Piece = noise(u8) | run(u8, u8) | repeat(distance: u8, size: u8)

// Random bytes hardly compress, so inputs are built from pieces that do.
fn build(pieces: [Piece]) -> List<u8> {
  var out = List<u8>(), rng = random.new(1)
  for piece in pieces {
    match piece {
      :noise(size) => out.extend(rng.bytes(size))
      :run(byte, size) => out.grow_by(Int(size) * 3, byte)
      :repeat(distance, size) => for _ in 0..size {
        byte = out.get(out.size - 1 - distance) else break
        out.push(byte)
      }
    }
  }

  out
}

fn expect_round_trip(input: [u8]) {
  var out: List<u8> = [7]
  if not pack_if_smaller(input, edit out) {
    expect out == [7]
    return
  }

  expect out[0] == 7 and out.size - 1 < input.size
  expect plain_unpack(out[1..], input.size) == input.list()
  expect unpack(out[1..], input.size) == input.list()
}

test "unpacks what the lz4 command wrote" {
  packed = concat([
    [0xff, 0x05],
    "the quick brown fox ",
    [0x14, 0x00, 0x15, 0x1f, 'a', 0x01, 0x00, 0xff, 0x19, 0xa1],
    "jumps over",
    [0x5f, 0x01, 0xd1],
    "lazy dog, and",
    [0x12, 0x00, 0x06, 0x85, 0x01, 0x50],
    "n fox",
  ])

  text = "the quick brown fox ".repeat(3)
    + "a".repeat(300)
    + "jumps over the lazy dog, and the quick brown fox"
  expect unpack(packed, text.size) == text.bytes.list()
}

test "unpacking undoes packing" (pieces: List<Piece>) { expect_round_trip(build(pieces)) }

test "a pattern of every short period, at every size near the end margins" {
  for period in 1..=40 {
    for size in 0..=110 { expect_round_trip(List.filled_by(size, i => u8(i % period))) }
  }
}

test "matches at the edge of the 64 KiB window" {
  distance = each(65_535, 65_536, 65_537)
  var rng = random.new(2)
  phrase = rng.bytes(300)
  expect_round_trip(concat([phrase, List.filled(distance - 300, u8(0)), phrase, phrase]))
}

test "noise isn't packed, and a long run is" {
  var rng = random.new(3), out = List<u8>()
  expect not pack_if_smaller(rng.bytes(70_000), edit out)
  expect pack_if_smaller(List.filled(70_000, u8(9)), edit out) and out.size < 300
}

test "decoding stops soon after it has enough, and carries on from there" {
  text = List.filled_by(400, i => "line {i * i} of the text\n").join("")
  var packed = List<u8>(), output = List.filled(text.size, u8(0)), decoder = Decoder.new()
  expect pack_if_smaller(text, edit packed)
  for wanted in 0..=text.size by 7 {
    decoder.advance(packed, edit output, wanted)
    expect wanted <= decoder.produced < wanted + 64
    expect output[..wanted] == text.bytes[..wanted]
  }
}

test "damaged input gets the plain decoder's answer" (pieces: List<Piece>, at: u16, byte: u8) {
  input = build(pieces + [Piece.run(0, 20)])
  var packed = List<u8>()
  if not pack_if_smaller(input, edit packed) { return }
  position = Int(at) % packed.size
  expect unpack(packed[..position], input.size) is none
  packed[position] = byte
  expect unpack(packed, input.size) == plain_unpack(packed, input.size)
}
