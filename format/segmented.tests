import random

// A plain decoder that follows the format a byte at a time.
fn plain_unpack(packed: [u8], size: Size) -> List<u8>? {
  count = size.ceil_div(8192)
  var literal_ends: List<Int> = [0], step_ends: List<Int> = [0], out = List<u8>()
  for number in 0..count {
    literal_ends.push(try packed.le16(4 * number))
    step_ends.push(try packed.le16(4 * number + 2))
  }

  literals = packed[4 * count..]
  steps = try literals.slice(literal_ends[count], literals.size)
  for number in 0..count {
    out.append(
      try plain_segment(
        try literals.slice(0, literal_ends[number]),
        try literals.slice(literal_ends[number], literal_ends[number + 1]),
        try steps.slice(step_ends[number], step_ends[number + 1]),
        min(8192, size - out.size),
      )
    )
  }

  out
}

fn plain_segment(earlier: [u8], literals: [u8], steps: [u8], size: Int) -> List<u8>? {
  var window = copy earlier.first_items(8192), used = 0, at = 0
  window.grow_to(8192, 0)
  while window.size < 8192 + size {
    step = Int(try steps.le16(at)) + Int(try steps.get(at + 2)) * 65_536
    at += 3
    var count = step % 16, match_size = step / 16 % 64
    source = step / 1024
    if match_size == 1 {
      count = try steps.le16(at)
      match_size = try steps.le16(at + 2)
      at += 4
    }

    window.extend(try literals.slice(used, used + count))
    used += count
    if match_size > 0 and source >= window.size { return none }
    for from in source..source + match_size {
      byte = window[from]
      window.push(byte)
    }
  }

  if window.size == 8192 + size { window.split_off(8192) } else { none }
}

// The last segment is unpacked first, to show that none of them needs those before it.
fn unpack(packed: [u8], size: Size) -> List<u8>? {
  var decoder = Decoder.new(), out = List.filled(size, u8(0))
  for segment in reverse 0..size.ceil_div(segment_size) {
    start = segment * segment_size
    end = min(start + segment_size, size)
    decoder.advance(packed, size, segment, end - start) catch _ { return none }
    out[start..end].copy_from(decoder.ready())
  }

  out
}

type Piece = noise(u8) | run(u8, u8) | repeat(distance: u16, size: u8) | nearly_fill_segment(u8)

// Random bytes hardly compress, so inputs are built from pieces that do.
fn build(pieces: [Piece]) -> List<u8> {
  var out = List<u8>(), rng = random.new(1)
  for piece in pieces {
    match piece {
      :noise(size) => out.extend(rng.bytes(size))
      :run(byte, size) => out.grow_by(size, byte)
      :repeat(distance, size) => {
        back = 1 + Int(distance) % max(out.size, 1)
        for _ in 0..size {
          byte = out.get(out.size - back) else break
          out.push(byte)
        }
      }
      :nearly_fill_segment(gap) => out.grow_to(out.size.round_up(segment_size) - gap % 32, '.')
    }
  }

  out.truncate(max_size)
  out
}

fn expect_round_trip(input: [u8]) {
  var out: List<u8> = [7]
  if not pack_if_smaller(input, edit out) {
    expect out == [7]
    return
  }

  expect out[0] == 7 and out.size - 1 < input.size
  expect plain_unpack(out[1..], input.size) == input.list()
  expect unpack(out[1..], input.size) == input.list()
}

fn numbered_lines(count: Size) -> Text {
  List.filled_by(count, i => "line {i * i} of the text\n").join("")
}

test "the format, worked by hand" {
  var packed = concat([[4, 0, 7, 0, 7, 0, 13, 0], "abcd-yz"])
  packed.extend([0x10, 0x00, 0x80, 4, 0, 0xfc, 0x1f])  // 4 literals, repeated for 8,188 bytes
  packed.extend([0x51, 0x04, 0x00])  // 1 literal, and 5 bytes from the dictionary's second
  packed.extend([0x02, 0x00, 0x00])  // 2 literals
  expect unpack(packed, 8200) == concat(["abcd".repeat(2048), "-bcd", [0, 0], "yz"])
}

test "unpacking undoes packing" (pieces: List<Piece>) { expect_round_trip(build(pieces)) }

const own_source: [u8] = embed "segmented.stet"

test "real text" {
  text = own_source.first_items(25_000)
  expect_round_trip(concat([text, numbered_lines(500), text]))
}

test "a pattern of every short period, at sizes near a segment's ends" {
  for period in 1..=70 {
    for size in [0, 1, 12, 63, 64, 65, 130, 8191, 8192, 8193, 8197] {
      expect_round_trip(List.filled_by(size, i => u8(i % period)))
    }
  }
}

test "the largest input, as it goes from noise to barely worth packing" {
  var rng = random.new(3), input = rng.bytes(max_size), out = List<u8>()
  expect not pack_if_smaller(input, edit out)
  for size in 50..120 {
    input[..size].fill(9)
    expect_round_trip(input)
  }

  expect pack_if_smaller(input, edit out)
}

test "a long run packs to a few bytes for each segment" {
  var out = List<u8>()
  expect pack_if_smaller(List.filled(max_size, u8(9)), edit out) and out.size <= 8 * 12
}

test "a segment can repeat an earlier one's literals" {
  var rng = random.new(4), out = List<u8>()
  noise = rng.bytes(2000)
  expect pack_if_smaller(concat([noise, ".".repeat(20_000), noise]), edit out) and out.size < 2100
}

test "decoding stops soon after it has enough, and carries on from there" {
  text = numbered_lines(1000)
  var packed = List<u8>(), decoder = Decoder.new()
  expect pack_if_smaller(text, edit packed)
  for wanted in 0..=segment_size by 7 {
    decoder.advance(packed, text.size, 1, wanted)
    expect decoder.ready()[..wanted] == text.bytes[8192..8192 + wanted]
    expect wanted <= decoder.produced < wanted + 64
  }
}

test "damaged input gets the plain decoder's answer" (pieces: List<Piece>, at: u16, byte: u8) {
  input = build(pieces + [Piece.run(0, 60)])
  var packed = List<u8>()
  if not pack_if_smaller(input, edit packed) { return }
  position = Int(at) % packed.size
  expect unpack(packed[..position], input.size) is none
  packed[each(position, packed.size - 1 - position)] = byte
  expect unpack(packed, input.size) == plain_unpack(packed, input.size)
}
