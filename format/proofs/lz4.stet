// Why what the packer writes, a sequence at a time, spells its input.

part of lz4

// Whether the first `written` bytes of `out` stand for the first `done` of the input. That's so if
// they spell all of it whenever they're followed by something that spells the rest.
spec fn leads_to(out: [u8], written: Int, input: [u8], done: Int) -> Bool {
  opaque

  every packed: List<u8> {
    if agree(packed, out, written) and spells_from(packed, written, input, done) {
      spells(packed, input)
    }
  }
}

// How many bytes a length takes, beyond its first four bits.
spec fn length_size(length: Int) -> Int {
  if length < long_length { 0 } else { (length - long_length) / 255 + 1 }
}

// Whether those bytes are at `at`.
spec fn has_length(out: [u8], at: Int, length: Int) -> Bool {
  last = at + length_size(length) - 1
  length < long_length
    or (0 <= at <= last < out.size
      and out[last] == (length - long_length) % 255
      and every i in at..last { out[i] == 255 })
}

// Whether a sequence starts at `at` with these lengths, and with the input's literals from `start`.
spec fn has_literals(out: [u8], at: Int, input: [u8], start: Int, count: Int, length: Int) -> Bool {
  0 <= at < out.size
    and out[at] == min(count, long_length) * 16 + min(length, long_length)
    and has_length(out, at + 1, count)
    and is_copy(input, start, out, at + 1 + length_size(count), count)
}

proof fn literals_are_kept(
  out: [u8],
  later: [u8],
  at: Int,
  input: [u8],
  start: Int,
  count: Int,
  length: Int,
) {
  require has_literals(out, at, input, start, count, length)
  require agree(later, out, at + 1 + length_size(count) + count)
  claim has_literals(later, at, input, start, count, length)
}

proof fn length_reads_back(packed: [u8], at: Int, length: Int) {
  require has_length(packed, at, length)
  claim length_at(min(length, long_length), packed, at) == length
  claim length_end(min(length, long_length), packed, at) == at + length_size(length)
}

proof fn sequence_reads_back(
  packed: [u8],
  at: Int,
  input: [u8],
  start: Int,
  count: Int,
  distance: Int,
  length: Int,
) {
  spec literals_end = at + 1 + length_size(count) + count
  spec end = literals_end + 2 + length_size(length)

  require has_literals(packed, at, input, start, count, length), length >= 0, end <= packed.size
  require u16_at(packed, literals_end) == distance
  require has_length(packed, literals_end + 2, length)
  require repeats(input, start + count, distance, length + min_match)
  require spells_from(packed, end, input, start + count + length + min_match)

  claim spells_from(packed, at, input, start)
}

proof fn one_more_sequence(
  before: [u8],
  at: Int,
  out: [u8],
  input: [u8],
  start: Int,
  count: Int,
  distance: Int,
  length: Int,
) {
  spec literals_end = at + 1 + length_size(count) + count
  spec end = literals_end + 2 + length_size(length)
  spec done = start + count + length + min_match

  require leads_to(before, at, input, start), agree(out, before, at)
  require has_literals(out, at, input, start, count, length), length >= 0, end <= out.size
  require u16_at(out, literals_end) == distance
  require has_length(out, literals_end + 2, length)
  require repeats(input, start + count, distance, length + min_match)

  claim leads_to(out, end, input, done)

  prove every packed: List<u8> {
    if agree(packed, out, end) and spells_from(packed, end, input, done) { spells(packed, input) }
  } by {
    sequence_reads_back(packed, at, input, start, count, distance, length)
  }
}

proof fn last_sequence(before: [u8], at: Int, packed: [u8], input: [u8], start: Int) {
  require leads_to(before, at, input, start), agree(packed, before, at), packed.size <= 1 << 48
  require has_literals(packed, at, input, start, input.size - start, 0)
  claim spells(packed, input)

  length_reads_back(packed, at + 1, input.size - start)
}
