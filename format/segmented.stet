// A compression that can be unpacked from the middle, so that a small read skips most of its block.
//
// The data is cut into segments of 8 KiB. Each is unpacked into the second half of a 16 KiB window.
// The first half is its dictionary: the first 8 KiB of the earlier segments' literals, and then
// zeros. Literals are stored as they are, so no other segment has to be unpacked to get those.
//
// Packed data is a directory, then all the literals, and then all the steps. For each segment, the
// directory has two little-endian u16s, which are how many bytes of literals and of steps there are
// up to its end.
//
// A step copies the next few literals to the window, and then a match from earlier in the window.
// It's a little-endian number of three bytes:
//
//   bits  0 to  3  the number of literals
//   bits  4 to  9  the match's size
//   bits 10 to 23  where in the window the match starts
//
// A size of 1 marks a long step. Its number of literals and its match's size follow it, as u16s.

import masks
import ./lz4 { Corrupt }

// Packed data is smaller than this, so the directory's numbers fit.
pub const max_size = 1 << 16

pub const segment_size = 8 << 10
const dictionary_size = 8 << 10
const window_size = dictionary_size + segment_size

const entry_size = 4
const step_size = 3
const max_literals = 15
const max_match = 63
const long_step = 1
const min_match = 4

// Short copies and comparisons go past their real end, so buffers have this much spare room.
const margin = 128

const hash_bits = 12

// After this many bytes with no match, the search takes ever longer strides, so that data which
// doesn't compress is passed over quickly.
const patience = 64

type Window = [u8; window_size + margin]

// Room for a segment's literals or its steps. Only a last step is larger than what it stands for.
type Scratch = [u8; segment_size + margin]

// Where in the window a match is looked for. The eight bytes before it are compared too.
const first_source = 8
type Start = u16 where first_source <= it < window_size

// For each hash, where it was last seen.
type Seen = [Start; 1 << hash_bits]

// How many bytes of literals and of steps there are before some point.
data Counts { literals: Size = 0, steps: Size = 0 }

// Appends the packed form of `input` to `out` and returns true, if that's smaller than `input`.
// Otherwise it leaves `out` as it was.
pub fn pack_if_smaller(input: [u8], edit out: List<u8>) -> Bool {
  require input.size <= max_size

  start = out.size
  segment_count = input.size.ceil_div(segment_size)
  out.grow_by(entry_size * segment_count, 0)

  var window: Window = [0; window_size + margin]
  var in_dictionary: Seen = [first_source; 1 << hash_bits]
  var literals: Scratch = [0; segment_size + margin], steps: Scratch = [0; segment_size + margin]
  var all_steps = List<u8>(), literal_count = 0
  all_steps.reserve(input.size / 4)
  for number in 0..segment_count {
    segment = input[number * segment_size..].first_items(segment_size)
    window[dictionary_size..dictionary_size + segment.size].copy_from(segment)
    counts = pack_segment(window, segment.size, in_dictionary, edit literals, edit steps)
    out.extend(literals[..counts.literals])
    all_steps.extend(steps[..counts.steps])
    if out.size - start + all_steps.size >= input.size { break }

    if number + 1 < segment_count and literal_count < dictionary_size {
      add_to_dictionary(literals[..counts.literals], literal_count, edit window, edit in_dictionary)
    }

    literal_count += counts.literals
    out.store_le16(start + entry_size * number, u16(literal_count))
    out.store_le16(start + entry_size * number + 2, u16(all_steps.size))
  }

  is_smaller = out.size - start + all_steps.size < input.size
  if is_smaller { out.extend(all_steps) } else { out.truncate(start) }
  is_smaller
}

// Adds as many of the literals as fit to a dictionary that has `start` bytes so far.
fn add_to_dictionary(literals: [u8], start: Size, edit window: Window, edit seen: Seen) {
  require start < dictionary_size

  end = min(start + literals.size, dictionary_size)
  window[start..end].copy_from(literals[..end - start])
  for at in max(start, first_source)..end { seen[hash(window.load_le64(at))] = Start(at) }
}

// Packs the `size` bytes that follow the window's dictionary.
simd fn pack_segment(
  window: Window,
  size: Size,
  in_dictionary: Seen,
  edit literals: Scratch,
  edit steps: Scratch,
) -> Counts {
  require size <= segment_size

  end = dictionary_size + size
  var seen = copy in_dictionary
  var literals_start = dictionary_size, literal_count = 0, written = 0
  while find_match(window, literals_start, end, edit seen) is some((at, found)) {
    before = window.load_le64(at - 8) ^ window.load_le64(found - 8)
    back = min(before.leading_zeros() >> 3, at - literals_start)
    match_end = min(at + common_size(window, found, at, end), end)
    count = at - back - literals_start
    copy_literals(window, literals_start, count, edit literals, literal_count)
    literal_count += count
    written = put_steps(count, match_end - at + back, found - back, edit steps, written)
    literals_start = match_end
  }

  if literals_start < end {
    copy_literals(window, literals_start, end - literals_start, edit literals, literal_count)
    literal_count += end - literals_start
    written = put_steps(end - literals_start, 0, 0, edit steps, written)
  }

  Counts { literals: literal_count, steps: written }
}

// Returns the next place from `start` on whose bytes were seen before, and where they were.
inline fn find_match(window: Window, start: Int, end: Int, edit seen: Seen) -> (Int, Start)? {
  limit = end - min_match + 1
  for at in start..min(start + patience, limit) {
    if look_up(window, at, edit seen) is some(found) { return (at, found) }
  }

  var at = start + patience
  while at < limit {
    if look_up(window, at, edit seen) is some(found) { return (at, found) }
    at += 1 + (at - start) / patience
  }

  none
}

inline fn look_up(window: Window, at: Int, edit seen: Seen) -> Start? {
  word = window.load_le64(at)
  found = replace(edit seen[hash(word)], Start(at))
  if window.load_le32(found) == u32.wrap(word) { found } else { none }
}

inline fn copy_literals(window: Window, from: Int, count: Int, edit literals: Scratch, to: Int) {
  literals[to..to + 32].copy_from(window[from..from + 32])
  for done in 32..count by 32 {
    literals[to + done..to + done + 32].copy_from(window[from + done..from + done + 32])
  }
}

// Writes the steps for some literals and a match, and returns where they end. Two short steps are
// both smaller and quicker than a long one.
inline fn put_steps(count: Int, size: Int, source: Int, edit steps: Scratch, at: Int) -> Int {
  if count <= max_literals and size <= max_match {
    steps.store_le32(at, step_of(count, size, source))
    at + step_size
  } else if count <= 2 * max_literals and size <= max_match {
    steps.store_le32(at, step_of(max_literals, 0, 0))
    steps.store_le32(at + step_size, step_of(count - max_literals, size, source))
    at + 2 * step_size
  } else if count <= max_literals and size <= 2 * max_match {
    half = size >> 1
    steps.store_le32(at, step_of(count, half, source))
    steps.store_le32(at + step_size, step_of(0, size - half, source + half))
    at + 2 * step_size
  } else {
    steps.store_le32(at, step_of(0, long_step, source))
    steps.store_le16(at + step_size, u16(count))
    steps.store_le16(at + step_size + 2, u16(size))
    at + step_size + 4
  }
}

inline fn step_of(count: Int, size: Int, source: Int) -> u32 {
  u32(count + size * 16 + source * 1024)
}

// Hashes a word's low six bytes. Shorter matches save little, and slow the decoder down.
inline fn hash(word: u64) -> Int { Int((word *% 0x79b1_85eb_ca87_0000) >> (64 - hash_bits)) }

// Returns how many bytes from `at` on repeat those from `source` on. It may count some past `end`.
inline fn common_size(window: Window, source: Int, at: Int, end: Int) -> Int {
  var size = 0
  loop {
    earlier = window[source + size..source + size + 64]
    later = window[at + size..at + size + 64]
    differences = masks.bitmask_x64(k => earlier[k] != later[k])
    if differences != 0 { return size + differences.trailing_zeros() }
    size += 64
    if at + size >= end { return size }
  }
}

// Unpacks one segment at a time. It can stop between any two steps, and carry on from there.
pub type Decoder {
  window: List<u8> = [],

  // The segment that's in the window.
  segment: Size? = none,

  // How many literals the window's dictionary has. The rest of it is zeros.
  known: Size where it <= dictionary_size = 0,

  // Where the next literal and the next step are in the packed data, and where the segment's end.
  next: Counts = Counts {},
  end: Counts = Counts {},

  // How many of the segment's bytes are ready.
  produced: Size = 0,
}
  claim @produced == 0 or dictionary_size + @produced <= @window.size
  claim @segment is none or @next.steps > 0

pub fn Decoder.new() -> Decoder { Decoder {} }

// Where in the original the decoder has stopped.
pub fn Decoder.position(self) -> Int { (@segment else 0) * segment_size + @produced }

// Gets ready for other packed data.
pub fn Decoder.reset(edit self) {
  @segment = none
  @produced = 0
}

// The start of the current segment, as far as it's been unpacked.
pub fn Decoder.ready(self) -> [u8] {
  if @produced == 0 { @window[..0] } else { @window[dictionary_size..dictionary_size + @produced] }
}

// Unpacks a segment until its first `wanted` bytes are ready. `size` is that of the whole original.
// Until the next `reset`, every call has to pass the same data.
pub fn Decoder.advance(edit self, packed: [u8], size: Size, segment: Size, wanted: Size)
    fails Corrupt {
  require wanted <= segment_size, segment * segment_size + wanted <= size

  claim if succeeds { @produced >= wanted }

  @window.grow_to(window_size + margin, 0)
  if @segment != segment { @start(packed, size.ceil_div(segment_size), segment) }
  if @produced < wanted {
    (next, produced) =
      run_steps(packed, @next, edit @window[..window_size + margin], @produced, wanted)
    if next.literals > @end.literals or next.steps > @end.steps { fail Corrupt {} }
    if produced > min(segment_size, size - segment * segment_size) { fail Corrupt {} }
    @next = next
    @produced = produced
  }
}

fn Decoder.start(edit self, packed: [u8], segment_count: Size, segment: Size) fails Corrupt {
  require @window.size >= window_size, segment < segment_count

  literals_start = entry_size * segment_count
  steps_start = literals_start + counts_before(packed, segment_count).literals
  (before, after) = (counts_before(packed, segment), counts_before(packed, segment + 1))
  if not (before.literals <= after.literals <= packed.size - literals_start) { fail Corrupt {} }
  if not (before.steps <= after.steps <= packed.size - steps_start) { fail Corrupt {} }

  known = min(before.literals, dictionary_size)
  @window[..known].copy_from(packed[literals_start..literals_start + known])
  if known < @known { @window[known..@known].fill(0) }
  @known = known

  @segment = segment
  @next = Counts { literals: literals_start + before.literals, steps: steps_start + before.steps }
  @end = Counts { literals: literals_start + after.literals, steps: steps_start + after.steps }
  @produced = 0
}

fn counts_before(packed: [u8], segment: Size) -> Counts fails Corrupt {
  if segment == 0 { return Counts {} }
  entry = packed.le32(entry_size * (segment - 1)) else fail Corrupt {}
  Counts { literals: entry & 0xffff, steps: entry >> 16 }
}

// Carries out steps until `wanted` bytes of the segment are ready. Returns where the next literal
// and step are, and how many bytes are ready.
simd fn run_steps(
  packed: [u8],
  next: Counts,
  edit window: [u8],
  produced: Size,
  wanted: Size,
) -> (Counts, Size) fails Corrupt {
  require window.size == window_size + margin, produced <= wanted <= segment_size
  require next.steps > 0

  var from: Int = next.literals, at: Int = next.steps, to: Int = dictionary_size + produced
  stop = dictionary_size + wanted
  while to < stop {
    // Nearly every step is short, and is copied in pieces of a fixed size.
    while to < stop and at <= packed.size - step_size and from <= packed.size - 16 {
      Step { count, size, source } = step_at(packed, at)
      if size == long_step or source + size > to + count { break }
      window[to..to + 16].copy_from(packed[from..from + 16])
      window.copy32(source, to + count)
      window.copy32(source + 32, to + count + 32)
      (from, at, to) = (from + count, at + step_size, to + count + size)
    }

    if to >= stop { break }
    Step { count, size, source } = read_step(packed, edit at)
    if count > packed.size - from or count + size > window_size - to { fail Corrupt {} }
    window[to..to + count].copy_from(packed[from..from + count])
    from += count
    to += count
    if size == 0 { continue }
    if source >= to { fail Corrupt {} }
    lz4.copy_match(edit window, to, to - source, size)
    to += size
  }

  (Counts { literals: from, steps: at }, to - dictionary_size)
}

data Step { count: Size, size: Size, source: Size }

// The byte before the step is loaded too, so that a last step needs none after it.
inline fn step_at(packed: [u8], at: Int) -> Step {
  bits = Int(packed.load_le32(at - 1) >> 8)
  Step { count: bits & 15, size: (bits >> 4) & 63, source: bits >> 10 }
}

// Reads a step of either kind, and moves past it.
inline fn read_step(packed: [u8], edit at: Int) -> Step fails Corrupt {
  if at > packed.size - step_size { fail Corrupt {} }
  step = step_at(packed, at)
  at += step_size
  if step.size != long_step { return step }

  sizes = packed.le32(at) else fail Corrupt {}
  at += 4
  Step { ..step, count: sizes & 0xffff, size: sizes >> 16 }
}
