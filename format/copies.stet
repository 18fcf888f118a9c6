// Words for the format's claims, about what bytes hold and where they were copied from. Nothing
// here runs.

import leb128

// The byte at `at`, or 0 if there's none.
pub spec fn byte_at(bytes: [u8], at: Int) -> Int {
  if 0 <= at < bytes.size { bytes[at] } else { 0 }
}

// The same, for a little-endian u16.
pub spec fn u16_at(bytes: [u8], at: Int) -> Int {
  byte_at(bytes, at) + 256 * byte_at(bytes, at + 1)
}

// Whether the bytes from `at` up to `end` are read as a varint of this number.
pub spec fn has_varint(bytes: [u8], at: Int, number: Int, end: Int) -> Bool {
  0 <= at < end <= bytes.size
    and leb128.end(bytes[at..], 0) == end - at
    and leb128.first(bytes[at..]) == number
}

// Whether both start with the same `count` bytes.
pub spec fn agree(a: [u8], b: [u8], count: Int) -> Bool {
  0 <= count <= a.size and count <= b.size and every i in 0..count { a[i] == b[i] }
}

// Whether `target` has, at `to`, the `count` bytes that `source` has at `from`.
pub spec fn is_copy(target: [u8], to: Int, source: [u8], from: Int, count: Int) -> Bool {
  0 <= to <= to + count <= target.size
    and 0 <= from <= source.size - count
    and every i in to..to + count { target[i] == source[i - to + from] }
}

pub proof fn parts_are_copies(first: [u8], second: [u8], source: [u8], from: Int) {
  require is_copy(first + second, 0, source, from, first.size + second.size)
  claim is_copy(first, 0, source, from, first.size)
  claim is_copy(second, 0, source, from + first.size, second.size)
}

// Whether each of the `size` bytes at `at` is the same as the one `distance` before it.
pub spec fn repeats(bytes: [u8], at: Int, distance: Int, size: Int) -> Bool {
  0 < distance <= at <= at + size <= bytes.size
    and every i in at..at + size { bytes[i] == bytes[i - distance] }
}

// An output that was right up to a match is right up to its end, once the match has been copied.
pub proof fn match_is_right(before: [u8], after: [u8], at: Int, distance: Int, size: Int) {
  require agree(after, before, at), repeats(after, at, distance, size)
  claim every original: List<u8> {
    if agree(before, original, at) and repeats(original, at, distance, size) {
      agree(after, original, at + size)
    }
  } by {
    same_repeats(after, original, at, distance, size)
  }
}

pub proof fn same_repeats(a: [u8], b: [u8], at: Int, distance: Int, size: Int) {
  require agree(a, b, at), repeats(a, at, distance, size), repeats(b, at, distance, size)
  decreases size
  claim agree(a, b, at + size)

  if size > 0 { same_repeats(a, b, at, distance, size - 1) }
}

// If two words differ in none of their low bits, then the first bytes that they were loaded from
// are the same.
pub proof fn low_zeros_repeat(bytes: [u8], at: Int, distance: Int) {
  require 0 < distance <= at <= bytes.size - 8

  spec difference = bytes.load_le64(at) ^ bytes.load_le64(at - distance)
  claim repeats(bytes, at, distance, difference.trailing_zeros() >> 3)
  claim (difference == 0) == (difference.trailing_zeros() == 64)

  loaded_word_has_bytes(bytes, at)
  loaded_word_has_bytes(bytes, at - distance)
  prove every i in at..at + (difference.trailing_zeros() >> 3) {
    bytes[i] == bytes[i - distance]
  } by {
    same_byte(bytes.load_le64(at), bytes.load_le64(at - distance), i - at)
  }
}

proof fn same_byte(a: u64, b: u64, k: Int) {
  require 0 <= k < 8, k < (a ^ b).trailing_zeros() >> 3 or 7 - k < (a ^ b).leading_zeros() >> 3
  claim byte_of(a, k) == byte_of(b, k) by bits
}

// The same, for the high bits of the words that end at `at` and `distance` before it.
pub proof fn high_zeros_repeat(bytes: [u8], at: Int, distance: Int) {
  require 0 < distance <= at - 8, at <= bytes.size

  spec (later, earlier) = (bytes.load_le64(at - 8), bytes.load_le64(at - distance - 8))
  spec count = (later ^ earlier).leading_zeros() >> 3
  claim repeats(bytes, at - count, distance, count)

  loaded_word_has_bytes(bytes, at - 8)
  loaded_word_has_bytes(bytes, at - distance - 8)
  prove every i in at - count..at { bytes[i] == bytes[i - distance] } by {
    same_byte(later, earlier, i - at + 8)
  }
}
