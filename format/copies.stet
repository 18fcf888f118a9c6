// Words for the claims of both codecs, about bytes that were copied. Nothing here runs.

// The byte at `at`, or 0 if there's none.
pub spec fn byte_at(bytes: [u8], at: Int) -> Int {
  if 0 <= at < bytes.size { bytes[at] } else { 0 }
}

// Whether both start with the same `count` bytes.
pub spec fn agree(a: [u8], b: [u8], count: Int) -> Bool {
  0 <= count <= a.size and count <= b.size and every i in 0..count { a[i] == b[i] }
}

// Whether `target` has, at `to`, the `count` bytes that `source` has at `from`.
pub spec fn is_copy(target: [u8], to: Int, source: [u8], from: Int, count: Int) -> Bool {
  0 <= to <= to + count <= target.size
    and 0 <= from <= source.size - count
    and every i in to..to + count { target[i] == source[i - to + from] }
}

// Whether each of the `size` bytes at `at` is the same as the one `distance` before it.
pub spec fn repeats(bytes: [u8], at: Int, distance: Int, size: Int) -> Bool {
  0 < distance <= at <= at + size <= bytes.size
    and every i in at..at + size { bytes[i] == bytes[i - distance] }
}

// An output that was right up to a match is right up to its end, once the match has been copied.
pub proof fn match_is_right(before: [u8], after: [u8], at: Int, distance: Int, size: Int) {
  require agree(after, before, at), repeats(after, at, distance, size)
  claim every original: List<u8> {
    if agree(before, original, at) and repeats(original, at, distance, size) {
      agree(after, original, at + size)
    }
  } by {
    same_repeats(after, original, at, distance, size)
  }
}

pub proof fn same_repeats(a: [u8], b: [u8], at: Int, distance: Int, size: Int) {
  require agree(a, b, at), repeats(a, at, distance, size), repeats(b, at, distance, size)
  decreases size
  claim agree(a, b, at + size)

  if size > 0 { same_repeats(a, b, at, distance, size - 1) }
}
