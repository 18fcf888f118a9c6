// The compression inside a block, which is LZ4's block format. The decoder can stop partway and
// carry on later, so that a read unpacks no more than it needs.
//
// Packed data is a series of sequences, each of which is:
//
//   1 byte    the number of literals in the high four bits, and the match's size less 4 in the low
//   0 or more bytes to add to the number of literals, if it's 15. The first below 255 is the last
//   the literals, which are copied to the output
//   2 bytes   how far back in the output the match starts
//   0 or more bytes to add to the match's size, in the same way
//
// The last sequence ends after its literals.

part proofs/lz4

import ./copies { agree, byte_at, is_copy, repeats, u16_at }

const min_match = 4
const long_length = 15

// Other decoders rely on these: a match starts at least 12 bytes before the end of the output, and
// the last 5 bytes are literals.
const last_match_margin = 12
const last_literals = 5

// Short copies move 16 or 32 bytes whatever their real size, so they need this much spare room.
const copy_margin = 64

const hash_bits = 13

pub data Corrupt {}

// Whether `packed` stands for `original`. The packer and the decoder are each proved against this.
pub spec fn spells(packed: [u8], original: [u8]) -> Bool { spells_from(packed, 0, original, 0) }

// Whether the sequences from `from` on stand for the original's bytes from `to` on.
spec fn spells_from(packed: [u8], from: Int, original: [u8], to: Int) -> Bool {
  opaque

  decreases max(packed.size - from, 0)

  Sequence { literals, count, distance, size, end } = sequence_at(packed, from)
  0 <= from < packed.size
    and is_copy(original, to, packed, literals, count)
    and (to + count == original.size
      or (end <= packed.size
        and repeats(original, to + count, distance, size)
        and spells_from(packed, end, original, to + count + size)))
}

// Where a sequence's literals are and how many it has, its match, and where the sequence ends.
spec data Sequence { literals: Int, count: Int, distance: Int, size: Int, end: Int }

spec fn sequence_at(packed: [u8], at: Int) -> Sequence {
  claim result.end > at

  token = byte_at(packed, at)
  literals = length_end(token / 16, packed, at + 1)
  count = length_at(token / 16, packed, at + 1)
  Sequence {
    literals,
    count,
    distance: u16_at(packed, literals + count),
    size: length_at(token % 16, packed, literals + count + 2) + min_match,
    end: length_end(token % 16, packed, literals + count + 2),
  }
}

// A length whose first four bits are `start` and whose other bytes are at `at`, and where they end.
spec fn length_at(start: Int, packed: [u8], at: Int) -> Int {
  claim result >= start

  last = skip_255s(packed, at)
  if start < long_length { start } else { start + 255 * (last - at) + byte_at(packed, last) }
}

spec fn length_end(start: Int, packed: [u8], at: Int) -> Int {
  if start < long_length { at } else { skip_255s(packed, at) + 1 }
}

spec fn skip_255s(packed: [u8], at: Int) -> Int {
  decreases max(packed.size - at, 0)
  claim result >= at

  if byte_at(packed, at) == 255 { skip_255s(packed, at + 1) } else { at }
}

// Appends the packed form of `input` to `out` and returns true, if that's smaller than `input`.
// Otherwise it leaves `out` as it was.
pub fn pack_if_smaller(input: [u8], edit out: List<u8>) -> Bool {
  claim never panics
  claim terminates
  claim agree(out, old out, old out.size)
  claim if result {
    out.size - old out.size < input.size and spells(out[old out.size..], input)
  } else {
    out == old out
  }

  if input.size <= last_match_margin { return false }
  start = out.size
  out.grow_by(input.size + copy_margin, 0)
  size = pack(input, edit out[start..])
  out.truncate(start + (size else 0))
  size is not none
}

// Returns the packed size, or none if packing saves next to nothing.
fn pack(input: [u8], edit out: [u8]) -> Size? {
  require input.size > last_match_margin, out.size == input.size + copy_margin

  claim never panics
  claim if result is some(size) { size < input.size and spells(out[..size], input) }

  // For each hash, the low 16 bits of where it was last seen. That's enough to give a distance.
  var seen = [u16(0); 1 << hash_bits]
  var at = 1, literals_start = 0, written = 0, misses = 0
  while at <= input.size - last_match_margin {
    invariant 0 <= literals_start <= at, literals_start < input.size, 0 <= misses <= at
    invariant 0 <= written <= out.size, leads_to(out, written, input, literals_start)

    word = input.load_le64(at)
    distance = Int(u16.wrap(at) -% seen[hash(word)])
    seen[hash(word)] = u16.wrap(at)
    if distance == 0 or distance > at or input.load_le32(at - distance) != u32.wrap(word) {
      // The steps grow, so that data which doesn't compress is passed over quickly.
      at += 1 + (misses >> 6)
      misses += 1
      continue
    }

    end = match_end(input, at + min_match, distance)
    while at > literals_start and at > distance and input[at - 1] == input[at - 1 - distance] {
      invariant repeats(input, at, distance, end - at), literals_start <= at <= end - min_match

      at -= 1
    }

    written = try put_sequence(input, literals_start, at, end, distance, edit out, written)
    at = end
    literals_start = end
    misses = 0
    if end <= input.size - last_match_margin {
      seen[hash(input.load_le64(end - 2))] = u16.wrap(end - 2)
    }
  }

  spec before = out
  size = try put_literals(input, literals_start, input.size, 0, edit out, written)
  proof last_sequence(before, written, out[..size], input, literals_start)
  if size < input.size { size } else { none }
}

// Hashes a word's low six bytes. Shorter matches save little, and slow the decoder down.
fn hash(word: u64) -> Int {
  Int(((word <<% 16) *% 0x9e37_79b1_85eb_ca87) >> (64 - hash_bits))
}

// Returns where the bytes from `start` on stop repeating those `distance` before them.
inline fn match_end(input: [u8], start: Int, distance: Int) -> Int {
  proved require 0 < distance <= start <= input.size - last_literals
  claim result <= input.size - last_literals, repeats(input, start, distance, result - start)

  limit = input.size - last_literals
  var at = start
  while at <= limit - 8 {
    invariant at <= limit, repeats(input, start, distance, at - start)

    difference = input.load_le64(at) ^ input.load_le64(at - distance)
    proof copies.low_zeros_repeat(input, at, distance)
    if difference != 0 { return at + (difference.trailing_zeros() >> 3) }
    at += 8
  }

  while at < limit and input[at] == input[at - distance] { at += 1 }

  at
}

// Writes a sequence of the literals from `start` up to `at`, and of a match from there up to `end`.
// Returns where it ends, or none if the output has outgrown the input.
inline fn put_sequence(
  input: [u8],
  start: Int,
  at: Int,
  end: Int,
  distance: Int,
  edit out: [u8],
  written: Int,
) -> Int? {
  proved require 0 <= start <= at <= end - min_match, end < input.size, distance < 1 << 16
  proved require repeats(input, at, distance, end - at), out.size == input.size + copy_margin
  proved require 0 <= written <= out.size, leads_to(out, written, input, start)
  claim never panics
  claim if result is some(size) { 0 <= size <= out.size and leads_to(out, size, input, end) }

  length = end - at - min_match
  literals_end = try put_literals(input, start, at, length, edit out, written)
  spec with_literals = out
  out.store_le16(literals_end, u16(distance))
  size = put_length(length, edit out, literals_end + 2)
  proof literals_are_kept(with_literals, out, written, input, start, at - start, length)
  proof one_more_sequence(old out, written, out, input, start, at - start, distance, length)
  size
}

// Writes a sequence as far as the end of its literals, and returns where that is. Returns none if
// the output has outgrown the input.
inline fn put_literals(
  input: [u8],
  start: Int,
  end: Int,
  match_length: Int,
  edit out: [u8],
  written: Int,
) -> Int? {
  proved require 0 <= start <= end <= input.size, 0 <= match_length <= input.size
  proved require 0 <= written <= out.size, out.size == input.size + copy_margin
  claim never panics
  claim if result is some(size) {
    size == written + 1 + length_size(end - start) + end - start
      and size + 2 + length_size(match_length) <= out.size
      and agree(out, old out, written)
      and has_literals(out, written, input, start, end - start, match_length)
  }

  count = end - start
  if written + count + ((count + match_length) >> 7) > input.size + 16 { return none }
  out[written] = u8(min(count, long_length) * 16 + min(match_length, long_length))
  at = put_length(count, edit out, written + 1)
  if count <= 16 and start <= input.size - 16 {
    out[at..at + 16].copy_from(input[start..start + 16])
  } else {
    out[at..at + count].copy_from(input[start..end])
  }

  at + count
}

// Writes the part of a length that doesn't fit in four bits, and returns where it ends.
inline fn put_length(length: Int, edit out: [u8], start: Int) -> Int {
  proved require 0 <= start, start + length_size(length) <= out.size
  claim never panics
  claim result == start + length_size(length)
  claim agree(out, old out, start), has_length(out, start, length)

  if length < long_length { return start }
  var at = start, rest = length - long_length
  while rest >= 255 {
    invariant at >= start, rest >= 0, rest == length - long_length - 255 * (at - start)

    out[at] = 255
    at += 1
    rest -= 255
  }

  out[at] = u8(rest)
  at + 1
}

// How far the decoding of one input has got. It's always between two sequences.
pub type Decoder { consumed: Size = 0, pub readonly produced: Size = 0 }

pub fn Decoder.new() -> Decoder { Decoder {} }

// Whether the output so far is the start of `original`, and the rest of the input spells the rest.
pub spec fn Decoder.follows(self, input: [u8], output: [u8], original: [u8]) -> Bool {
  is_midway(input, @consumed, output, @produced, original)
}

spec fn is_midway(input: [u8], from: Int, output: [u8], to: Int, original: [u8]) -> Bool {
  agree(output, original, to) and (to == original.size or spells_from(input, from, original, to))
}

// Decodes sequences until the first `wanted` bytes of `output` are ready. Every call has to pass
// the same input and output, and the output's size is that of the original.
pub fn Decoder.advance(edit self, input: [u8], edit output: [u8], wanted: Size) fails Corrupt {
  require wanted <= output.size

  claim if succeeds { @produced >= wanted }
  claim every original: List<u8> {
    if original.size == output.size and (old self).follows(input, old output, original) {
      succeeds and @follows(input, output, original)
    }
  }

  // No sequence is decoded once there's enough.
  claim before run_sequence(_, _, _, produced) { produced < wanted }

  var from: Int = @consumed, to: Int = @produced
  while to < wanted {
    invariant every original: List<u8> {
      if original.size == output.size and (old self).follows(input, old output, original) {
        is_midway(input, from, output, to, original)
      }
    }

    (from, to) = run_sequence(input, from, edit output, to)
  }

  @consumed = from
  @produced = to
}

// Decodes the sequence at `start`, and returns where it ends in the input and in the output.
inline fn run_sequence(input: [u8], start: Int, edit output: [u8], produced: Int) -> (Int, Int)
    fails Corrupt {
  proved require 0 <= start, 0 <= produced < output.size
  claim every original: List<u8> {
    if original.size == output.size and is_midway(input, start, old output, produced, original) {
      succeeds and is_midway(input, result.0, output, result.1, original)
    }
  }

  var from = start, to = produced
  if from >= input.size { fail Corrupt {} }
  token = input[from]
  from += 1

  var count = Int(token >> 4)
  if count < long_length and from <= input.size - 16 and to <= output.size - 16 {
    output[to..to + 16].copy_from(input[from..from + 16])
  } else {
    count = read_length(count, input, edit from)
    if count > input.size - from or count > output.size - to { fail Corrupt {} }
    output[to..to + count].copy_from(input[from..from + count])
    if to + count == output.size { return (from + count, to + count) }
    if from + count > input.size - 2 { fail Corrupt {} }
  }

  distance = Int(input.load_le16(from + count))
  from += count + 2
  to += count

  if distance == 0 or distance > to { fail Corrupt {} }

  spec before = output
  length = Int(token & 15)
  if length < long_length and distance >= 18 and to <= output.size - 32 {
    output.copy32(to - distance, to)
    return (from, to + length + min_match)
  }

  size = read_length(length, input, edit from) + min_match
  if size > output.size - to { fail Corrupt {} }
  copy_match(edit output, to, distance, size)
  proof copies.match_is_right(before, output, to, distance, size)
  (from, to + size)
}

// Returns a whole length, given the four bits of it that were in the sequence's first byte.
inline fn read_length(start: Int, input: [u8], edit from: Int) -> Int fails Corrupt {
  proved require 0 <= from <= input.size
  claim succeeds == (length_end(start, input, old from) <= input.size)
  claim if succeeds {
    result == length_at(start, input, old from) and from == length_end(start, input, old from)
  }

  if start < long_length { return start }
  var length = start
  loop {
    invariant length == start + 255 * (from - old from)

    byte = input.get(from) else fail Corrupt {}
    from += 1
    length += byte
    if byte < 255 { return length }
  }
}

// Fills `size` bytes at `to` with those `distance` before them, which may be among the new ones.
internal inline fn copy_match(edit output: [u8], to: Int, distance: Int, size: Int) {
  proved require 0 < distance <= to, 0 <= size <= output.size - to
  claim agree(output, old output, to), repeats(output, to, distance, size)

  if distance >= 32 and to + size <= output.size - 32 {
    for at in to..to + size by 32 { output.copy32(at - distance, at) }

    return
  }

  // The bytes repeat, so each copy can be twice as long as the last.
  var done = 0
  while done < size {
    invariant done == size or is_copy(output, to + done - distance, output, to - distance, distance)

    count = min(distance + done, size - done)
    output.copy_items(to - distance, to + done, count)
    done += count
  }
}
