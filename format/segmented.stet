// A compression that can be unpacked from the middle, so that a small read skips most of its block.
//
// The data is cut into segments of 8 KiB. Each is unpacked into the second half of a 16 KiB window.
// The first half is its dictionary: the first 8 KiB of the earlier segments' literals, and then
// zeros. Literals are stored as they are, so no other segment has to be unpacked to get those.
//
// Packed data is a directory, then all the literals, and then all the steps. For each segment, the
// directory has two little-endian u16s, which are how many bytes of literals and of steps there are
// up to its end.
//
// A step copies the next few literals to the window, and then a match from earlier in the window.
// It's a little-endian number of three bytes:
//
//   bits  0 to  3  the number of literals
//   bits  4 to  9  the match's size
//   bits 10 to 23  where in the window the match starts
//
// A size of 1 marks a long step. Its number of literals and its match's size follow it, as u16s.

part proofs/segmented

import masks
import ./copies { agree, byte_at, is_copy, repeats, u16_at }
import ./lz4 { Corrupt }

// Packed data is smaller than this, so the directory's numbers fit.
pub const max_size = 1 << 16

pub const segment_size = 8 << 10
const dictionary_size = 8 << 10
const window_size = dictionary_size + segment_size

const entry_size = 4
const step_size = 3
const max_literals = 15
const max_match = 63
const long_step = 1
const min_match = 4

// Short copies and comparisons go past their real end, so buffers have this much spare room. The
// packer's `never panics` proves that it's enough.
const margin = 128

const hash_bits = 12

// After this many bytes with no match, the search takes ever longer strides, so that data which
// doesn't compress is passed over quickly.
const patience = 64

type Window = [u8; window_size + margin]

// Room for a segment's literals or its steps. Only a last step is larger than what it stands for.
type Scratch = [u8; segment_size + margin]

// Where in the window a match is looked for. The eight bytes before it are compared too.
const first_source = 8
type Start = u16 where first_source <= it < window_size

// For each hash, where it was last seen.
type Seen = [Start; 1 << hash_bits]

// How many bytes of literals and of steps there are before some point.
data Counts { literals: Size = 0, steps: Size = 0 }

// Whether `packed` stands for `original`. The packer and the decoder are each proved against this.
pub spec fn spells(packed: [u8], original: [u8]) -> Bool {
  count = original.size.ceil_div(segment_size)
  steps_start = entry_size * count + literals_before(packed, count)
  steps_start <= packed.size and every number in 0..count {
    spells_segment(packed, packed[entry_size * count..], packed[steps_start..], original, number)
  }
}

spec fn spells_segment(
  directory: [u8],
  literals: [u8],
  steps: [u8],
  original: [u8],
  number: Int,
) -> Bool {
  opaque

  (literals_start, literals_end) =
    (literals_before(directory, number), literals_before(directory, number + 1))
  (steps_start, steps_end) = (steps_before(directory, number), steps_before(directory, number + 1))
  if not (literals_start <= literals_end <= literals.size) { return false }
  if not (steps_start <= steps_end <= steps.size) { return false }
  window = window_of(literals[..literals_start], original, number)
  steps_spell(
    literals[literals_start..literals_end],
    steps[steps_start..steps_end],
    window,
    dictionary_size,
    window.size,
  )
}

spec fn literals_before(directory: [u8], number: Int) -> Int {
  if number == 0 { 0 } else { u16_at(directory, entry_size * number - 4) }
}

spec fn steps_before(directory: [u8], number: Int) -> Int {
  if number == 0 { 0 } else { u16_at(directory, entry_size * number - 2) }
}

// The window once this segment of the original has been unpacked, after these earlier literals.
spec fn window_of(earlier: [u8], original: [u8], number: Int) -> [u8] {
  opaque

  claim dictionary_size <= result.size <= window_size, is_dictionary(result, earlier)
  claim if 0 <= number * segment_size <= original.size {
    result.size == dictionary_size + min(segment_size, original.size - number * segment_size)
      and is_copy(
        result,
        dictionary_size,
        original,
        number * segment_size,
        result.size - dictionary_size,
      )
  }

  known = min(earlier.size, dictionary_size)
  start = max(0, min(number * segment_size, original.size))
  earlier[..known]
    + repeated_byte(0, dictionary_size - known)
    + original[start..min(start + segment_size, original.size)]
}

// Whether a window's first half has these literals, and then zeros.
spec fn is_dictionary(window: [u8], literals: [u8]) -> Bool {
  window.size >= dictionary_size
    and every i in 0..dictionary_size { window[i] == byte_at(literals, i) }
}

// Whether the steps use up the literals, and stand for the window's bytes from `to` up to `end`.
spec fn steps_spell(literals: [u8], steps: [u8], window: [u8], to: Int, end: Int) -> Bool {
  opaque

  decreases steps.size

  if steps.is_empty() { return literals.is_empty() and to == end }
  step = step_in(steps, 0)
  width = step_width(steps, 0)
  width <= steps.size
    and has_step(window, to, step, literals, 0)
    and steps_spell(
      literals[step.count..],
      steps[width..],
      window,
      to + step.count + step.size,
      end,
    )
}

// Whether a window has what a step stands for at `to`, if its literals start at `from`.
spec fn has_step(window: [u8], to: Int, step: Step, literals: [u8], from: Int) -> Bool {
  at = to + step.count
  is_copy(window, to, literals, from, step.count)
    and (step.size == 0 or repeats(window, at, at - step.source, step.size))
}

// The step at `at`, and how many bytes it takes.
spec fn step_in(steps: [u8], at: Int) -> Step {
  bits = step_bits(steps, at)
  if bits / 16 % 64 == long_step {
    Step { count: u16_at(steps, at + 3), size: u16_at(steps, at + 5), source: bits / 1024 }
  } else {
    Step { count: bits % 16, size: bits / 16 % 64, source: bits / 1024 }
  }
}

spec fn step_width(steps: [u8], at: Int) -> Int {
  if step_bits(steps, at) / 16 % 64 == long_step { step_size + 4 } else { step_size }
}

spec fn step_bits(steps: [u8], at: Int) -> Int {
  u16_at(steps, at) + 65_536 * byte_at(steps, at + 2)
}

// Appends the packed form of `input` to `out` and returns true, if that's smaller than `input`.
// Otherwise it leaves `out` as it was.
pub fn pack_if_smaller(input: [u8], edit out: List<u8>) -> Bool {
  require input.size <= max_size

  claim never panics
  claim terminates
  claim agree(out, old out, old out.size)
  claim if result {
    out.size - old out.size < input.size and spells(out[old out.size..], input)
  } else {
    out == old out
  }

  start = out.size
  segment_count = input.size.ceil_div(segment_size)
  out.grow_by(entry_size * segment_count, 0)
  spec literals_start = out.size

  var window: Window = [0; window_size + margin]
  var in_dictionary: Seen = [first_source; 1 << hash_bits]
  var literals: Scratch = [0; segment_size + margin], steps: Scratch = [0; segment_size + margin]
  var all_steps = List<u8>(), literal_count = 0
  all_steps.reserve(input.size / 4)
  for number in 0..segment_count {
    invariant agree(out, old out, start),
      literal_count >= 0,
      out.size == literals_start + literal_count
    invariant number == segment_count or is_dictionary(window, out[literals_start..])

    // What's been written stands for the segments so far.
    invariant spells_first(out[start..], out[literals_start..], all_steps, input, number)

    spec (directory, earlier, earlier_steps) = (out[start..], out[literals_start..], all_steps)
    segment = input[number * segment_size..].first_items(segment_size)
    window[dictionary_size..dictionary_size + segment.size].copy_from(segment)
    counts = pack_segment(window, segment.size, in_dictionary, edit literals, edit steps)
    out.extend(literals[..counts.literals])
    all_steps.extend(steps[..counts.steps])
    if out.size - start + all_steps.size >= input.size { break }

    if number + 1 < segment_count and literal_count < dictionary_size {
      add_to_dictionary(literals[..counts.literals], literal_count, edit window, edit in_dictionary)
    }

    literal_count += counts.literals
    out.store_le16(start + entry_size * number, u16(literal_count))
    out.store_le16(start + entry_size * number + 2, u16(all_steps.size))
    proof one_more_segment(
      directory,
      earlier,
      earlier_steps,
      input,
      number,
      out[start..],
      literals[..counts.literals],
      steps[..counts.steps],
    )
  }

  if out.size - start + all_steps.size >= input.size {
    out.truncate(start)
    return false
  }

  spec (directory, all_literals) = (out[start..], out[literals_start..])
  out.extend(all_steps)
  proof all_segments(directory, all_literals, all_steps, input, out[start..])
  true
}

// Whether every place that's been seen is before `at`, so that a match can start there.
spec fn is_before(seen: Seen, at: Int) -> Bool {
  every i in 0..seen.size { seen[i] < at }
}

// Adds as many of the literals as fit to a dictionary that has `start` bytes so far.
fn add_to_dictionary(literals: [u8], start: Size, edit window: Window, edit seen: Seen) {
  require start < dictionary_size

  claim never panics
  claim if is_before(old seen, dictionary_size) { is_before(seen, dictionary_size) }
  claim every i in 0..dictionary_size {
    window[i]
      == if start <= i < start + literals.size { literals[i - start] } else { (old window)[i] }
  }

  end = min(start + literals.size, dictionary_size)
  window[start..end].copy_from(literals[..end - start])
  for at in max(start, first_source)..end { seen[hash(window.load_le64(at))] = Start(at) }
}

// Packs the `size` bytes that follow the window's dictionary.
simd fn pack_segment(
  window: Window,
  size: Size,
  in_dictionary: Seen,
  edit literals: Scratch,
  edit steps: Scratch,
) -> Counts {
  require size <= segment_size
  proved require is_before(in_dictionary, dictionary_size)

  spec whole = window[..dictionary_size + size]
  claim never panics
  claim spells_so_far(literals, result.literals, steps, result.steps, whole, whole.size)

  end = dictionary_size + size
  var seen = copy in_dictionary
  var literals_start = dictionary_size, literal_count = 0, written = 0
  while find_match(window, literals_start, end, edit seen) is some((at, found)) {
    // The literals and the steps each take no more room than the bytes that they stand for.
    invariant max(literal_count, written) <= literals_start - dictionary_size <= size

    // Together, they stand for the segment as far as the last match.
    invariant spells_so_far(literals, literal_count, steps, written, whole, literals_start)
    decreases end - literals_start

    back = min(common_size_before(window, found, at), at - literals_start)
    match_end = min(at + common_size(window, found, at, end), end)
    count = at - back - literals_start
    spec (earlier, earlier_steps) = (literals[..literal_count], steps[..written])
    copy_literals(window, literals_start, count, edit literals, literal_count)
    literal_count += count
    written = put_steps(count, match_end - at + back, found - back, edit steps, written)
    spec step = Step { count, size: match_end - at + back, source: found - back }
    proof one_more_step(
      earlier, earlier_steps, whole, literals_start, step, literals, steps, written,
    )
    literals_start = match_end
  }

  if literals_start < end {
    spec (earlier, earlier_steps) = (literals[..literal_count], steps[..written])
    copy_literals(window, literals_start, end - literals_start, edit literals, literal_count)
    literal_count += end - literals_start
    written = put_steps(end - literals_start, 0, 0, edit steps, written)
    spec step = Step { count: end - literals_start, size: 0, source: 0 }
    proof one_more_step(
      earlier, earlier_steps, whole, literals_start, step, literals, steps, written,
    )
  }

  Counts { literals: literal_count, steps: written }
}

// Returns the next place from `start` on whose bytes were seen before, and where they were.
inline fn find_match(window: Window, start: Int, end: Int, edit seen: Seen) -> (Int, Start)? {
  proved require dictionary_size <= start <= end <= window_size, is_before(seen, start)
  claim never panics
  claim if result is some((at, found)) {
    start <= at <= end - min_match
      and is_before(seen, at + 1)
      and repeats(window, at, at - found, min_match)
  }

  limit = end - min_match + 1
  for at in start..min(start + patience, limit) {
    if look_up(window, at, edit seen) is some(found) { return (at, found) }
  }

  var at = start + patience
  while at < limit {
    if look_up(window, at, edit seen) is some(found) { return (at, found) }
    at += 1 + (at - start) / patience
  }

  none
}

inline fn look_up(window: Window, at: Int, edit seen: Seen) -> Start? {
  proved require dictionary_size <= at < window_size, is_before(seen, at)
  claim is_before(seen, at + 1)
  claim if result is some(found) { repeats(window, at, at - found, min_match) }

  word = window.load_le64(at)
  found = replace(edit seen[hash(word)], Start(at))
  if window.load_le32(found) == u32.wrap(word) { found } else { none }
}

inline fn copy_literals(window: Window, from: Int, count: Int, edit literals: Scratch, to: Int) {
  proved require 0 <= from <= from + count <= window_size, 0 <= to <= segment_size - count
  claim never panics
  claim agree(literals, old literals, to), is_copy(literals, to, window, from, count)

  literals[to..to + 32].copy_from(window[from..from + 32])
  for done in 32..count by 32 {
    literals[to + done..to + done + 32].copy_from(window[from + done..from + done + 32])
  }
}

// Writes the steps for some literals and a match, and returns where they end. Two short steps are
// both smaller and quicker than a long one.
inline fn put_steps(count: Int, size: Int, source: Int, edit steps: Scratch, at: Int) -> Int {
  proved require 0 <= count <= segment_size, 0 <= size <= segment_size, size != long_step
  proved require 0 <= source <= window_size - max(size, 1), 0 <= at <= segment_size
  claim never panics
  claim at < result <= at + step_size + 4, size < min_match or result - at <= count + size
  claim agree(steps, old steps, at), stands_for(steps[at..result], Step { count, size, source })

  if count <= max_literals and size <= max_match {
    put_step(count, size, source, edit steps, at)
    at + step_size
  } else if count <= 2 * max_literals and size <= max_match {
    put_step(max_literals, 0, 0, edit steps, at)
    put_step(count - max_literals, size, source, edit steps, at + step_size)
    at + 2 * step_size
  } else if count <= max_literals and size <= 2 * max_match {
    half = size >> 1
    put_step(count, half, source, edit steps, at)
    put_step(0, size - half, source + half, edit steps, at + step_size)
    at + 2 * step_size
  } else {
    put_step(0, long_step, source, edit steps, at)
    steps.store_le16(at + step_size, u16(count))
    steps.store_le16(at + step_size + 2, u16(size))
    at + step_size + 4
  }
}

// Writes a step's three bytes, and one more.
inline fn put_step(count: Int, size: Int, source: Int, edit steps: Scratch, at: Int) {
  proved require 0 <= count <= max_literals, 0 <= size <= max_match, 0 <= source < window_size
  proved require 0 <= at <= steps.size - 4
  claim agree(steps, old steps, at), step_bits(steps, at) == count + size * 16 + source * 1024

  steps.store_le32(at, u32(count + size * 16 + source * 1024))
}

// Hashes a word's low six bytes. Shorter matches save little, and slow the decoder down.
inline fn hash(word: u64) -> Int { Int((word *% 0x79b1_85eb_ca87_0000) >> (64 - hash_bits)) }

// Returns how many of the eight bytes before `at` repeat those before `source`, counting back.
inline fn common_size_before(window: Window, source: Start, at: Int) -> Int {
  proved require source < at < window_size
  claim result <= 8, repeats(window, at - result, at - source, result)

  proof copies.high_zeros_repeat(window, at, at - source)
  (window.load_le64(at - 8) ^ window.load_le64(source - 8)).leading_zeros() >> 3
}

// Returns how many bytes from `at` on repeat those from `source` on. It may count some past `end`.
inline fn common_size(window: Window, source: Int, at: Int, end: Int) -> Int {
  proved require 0 <= source < at < end <= window_size
  claim never panics
  claim repeats(window, at, at - source, result)
  claim if repeats(window, at, at - source, min_match) { result >= min_match }

  var size = 0
  loop {
    earlier = window[source + size..source + size + 64]
    later = window[at + size..at + size + 64]
    differences = masks.bitmask_x64(k => earlier[k] != later[k])
    if differences != 0 { return size + differences.trailing_zeros() }
    size += 64
    if at + size >= end { return size }
  }
}

// Unpacks one segment at a time. It can stop between any two steps, and carry on from there.
pub type Decoder {
  window: List<u8> = [],

  // The segment that's in the window.
  segment: Size? = none,

  // How many literals the window's dictionary has. The rest of it is zeros.
  known: Size where it <= dictionary_size = 0,

  // Where the next literal and the next step are in the packed data, and where the segment's end.
  next: Counts = Counts {},
  end: Counts = Counts {},

  // How many of the segment's bytes are ready.
  produced: Size = 0,
}
  claim @produced == 0 or dictionary_size + @produced <= @window.size
  claim @segment is none or @next.steps > 0
  claim every i in @known..min(dictionary_size, @window.size) { @window[i] == 0 }

pub fn Decoder.new() -> Decoder { Decoder {} }

// Where in the original the decoder has stopped.
pub fn Decoder.position(self) -> Int { (@segment else 0) * segment_size + @produced }

// Whether it's in no segment, and so can start on any data.
pub spec fn Decoder.is_idle(self) -> Bool { @segment is none }

// Whether the window is right for `original` so far, and the segment's other steps spell the rest.
pub spec fn Decoder.follows(self, packed: [u8], original: [u8]) -> Bool {
  segment = @segment else return true
  is_midway(
    packed,
    @next,
    @end,
    @window,
    dictionary_size + @produced,
    window_in(packed, original, segment),
  )
}

// What `window_of` is for a segment of this packed data.
spec fn window_in(packed: [u8], original: [u8], segment: Int) -> [u8] {
  start = min(entry_size * original.size.ceil_div(segment_size), packed.size)
  window_of(
    packed[start..min(start + literals_before(packed, segment), packed.size)],
    original,
    segment,
  )
}

spec fn is_midway(
  packed: [u8],
  next: Counts,
  end: Counts,
  window: [u8],
  to: Int,
  whole: [u8],
) -> Bool {
  agree(window, whole, to)
    and next.literals <= end.literals <= packed.size
    and next.steps <= end.steps <= packed.size
    and steps_spell(
      packed[next.literals..end.literals],
      packed[next.steps..end.steps],
      whole,
      to,
      whole.size,
    )
}

// Gets ready for other packed data.
pub fn Decoder.reset(edit self) {
  claim @is_idle()

  @segment = none
  @produced = 0
}

// The start of the current segment, as far as it's been unpacked.
pub fn Decoder.ready(self) -> [u8] {
  if @produced == 0 { @window[..0] } else { @window[dictionary_size..dictionary_size + @produced] }
}

// Unpacks a segment until its first `wanted` bytes are ready. `size` is that of the whole original.
// Until the next `reset`, every call has to pass the same data.
pub fn Decoder.advance(edit self, packed: [u8], size: Size, segment: Size, wanted: Size)
    fails Corrupt {
  require wanted <= segment_size, segment * segment_size + wanted <= size

  claim if succeeds { @produced >= wanted }
  claim every original: List<u8> {
    if original.size == size
        and wanted > 0
        and spells(packed, original)
        and (old self).follows(packed, original) {
      succeeds
        and @follows(packed, original)
        and is_copy(@ready(), 0, original, segment * segment_size, wanted)
    }
  }

  // No step is carried out once there's enough.
  claim before copy_short_step(_, _, _, _, to) { to < dictionary_size + wanted }
  claim before copy_step(_, _, _, _, to) { to < dictionary_size + wanted }

  @window.grow_to(window_size + margin, 0)
  if @segment != segment { @start(packed, size.ceil_div(segment_size), segment) }

  if @produced < wanted {
    (next, produced) =
      run_steps(packed, @next, @end, edit @window[..window_size + margin], @produced, wanted)
    if produced > min(segment_size, size - segment * segment_size) { fail Corrupt {} }
    @next = next
    @produced = produced
  }
}

fn Decoder.start(edit self, packed: [u8], segment_count: Size, segment: Size) fails Corrupt {
  require @window.size >= window_size, segment < segment_count

  claim @window.size == old @window.size
  claim if succeeds { @segment == segment and @produced == 0 }
  claim every original: List<u8> {
    if original.size.ceil_div(segment_size) == segment_count and spells(packed, original) {
      succeeds and @follows(packed, original)
    }
  }

  literals_start = entry_size * segment_count
  steps_start = literals_start + counts_before(packed, segment_count).literals
  (before, after) = (counts_before(packed, segment), counts_before(packed, segment + 1))
  if not (before.literals <= after.literals <= packed.size - literals_start) { fail Corrupt {} }
  if not (before.steps <= after.steps <= packed.size - steps_start) { fail Corrupt {} }

  known = min(before.literals, dictionary_size)
  @window[..known].copy_from(packed[literals_start..literals_start + known])
  if known < @known { @window[known..@known].fill(0) }
  @known = known

  @segment = segment
  @next = Counts { literals: literals_start + before.literals, steps: steps_start + before.steps }
  @end = Counts { literals: literals_start + after.literals, steps: steps_start + after.steps }
  @produced = 0
}

fn counts_before(packed: [u8], segment: Size) -> Counts fails Corrupt {
  claim succeeds == (entry_size * segment <= packed.size)
  claim if succeeds {
    result.literals == literals_before(packed, segment)
      and result.steps == steps_before(packed, segment)
  }

  if segment == 0 { return Counts {} }
  entry = packed.le32(entry_size * (segment - 1)) else fail Corrupt {}
  Counts { literals: entry & 0xffff, steps: entry >> 16 }
}

// Carries out steps until `wanted` bytes of the segment are ready. Returns where the next literal
// and step are, and how many bytes are ready.
simd fn run_steps(
  packed: [u8],
  next: Counts,
  end: Counts,
  edit window: [u8],
  produced: Size,
  wanted: Size,
) -> (Counts, Size) fails Corrupt {
  require window.size == window_size + margin, produced <= wanted <= segment_size
  require next.steps > 0

  claim agree(window, old window, dictionary_size)
  claim if succeeds {
    wanted <= result.1 <= segment_size + margin and result.0.steps > 0
  }

  claim every whole: List<u8> {
    if dictionary_size + wanted <= whole.size <= window_size
        and is_midway(packed, next, end, old window, dictionary_size + produced, whole) {
      succeeds and is_midway(packed, result.0, end, window, dictionary_size + result.1, whole)
    }
  }

  var from: Int = next.literals, at: Int = next.steps, to: Int = dictionary_size + produced
  stop = dictionary_size + wanted
  while to < stop {
    invariant 0 <= from <= Size.largest(), 0 < at <= Size.largest()
    invariant every whole: List<u8> {
      if dictionary_size + wanted <= whole.size <= window_size
          and is_midway(packed, next, end, old window, dictionary_size + produced, whole) {
        is_midway(packed, Counts { literals: from, steps: at }, end, window, to, whole)
      }
    }

    // Nearly every step is short, and is copied in pieces of a fixed size.
    while to < stop and at <= packed.size - step_size and from <= packed.size - 16 {
      invariant 0 <= from <= Size.largest(), 0 < at <= Size.largest()
      invariant dictionary_size <= to <= window.size, agree(window, old window, dictionary_size)
      invariant every whole: List<u8> {
        if dictionary_size + wanted <= whole.size <= window_size
            and is_midway(packed, next, end, old window, dictionary_size + produced, whole) {
          is_midway(packed, Counts { literals: from, steps: at }, end, window, to, whole)
        }
      }

      step = step_at(packed, at)
      if step.size == long_step or step.source + step.size > to + step.count { break }
      spec before = window
      copy_short_step(packed, from, step, edit window, to)
      proof step_is_right(packed, Counts { literals: from, steps: at }, end, before, window, to)
      (from, at, to) = (from + step.count, at + step_size, to + step.count + step.size)
    }

    if to >= stop { break }
    spec (before, here) = (window, Counts { literals: from, steps: at })
    step = read_step(packed, edit at)
    copy_step(packed, from, step, edit window, to)
    proof step_is_right(packed, here, end, before, window, to)
    (from, to) = (from + step.count, to + step.count + step.size)
  }

  if from > end.literals or at > end.steps { fail Corrupt {} }
  (Counts { literals: from, steps: at }, to - dictionary_size)
}

// Carries out a short step whose match doesn't overlap itself. It writes past the step's end.
inline fn copy_short_step(packed: [u8], from: Int, step: Step, edit window: [u8], to: Int) {
  proved require 0 <= from <= packed.size - 16, 0 <= to <= window.size - margin
  proved require step.count <= max_literals, step.size <= max_match
  proved require step.source + step.size <= to + step.count
  claim agree(window, old window, to), has_step(window, to, step, packed, from)

  window[to..to + 16].copy_from(packed[from..from + 16])
  window.copy32(step.source, to + step.count)
  window.copy32(step.source + 32, to + step.count + 32)
}

// Carries out any step.
inline fn copy_step(packed: [u8], from: Int, step: Step, edit window: [u8], to: Int) fails Corrupt {
  proved require 0 <= from, 0 <= to, window.size >= window_size
  claim succeeds == can_run(step, packed, from, to)
  claim agree(window, old window, min(to, window_size))
  claim if succeeds { has_step(window, to, step, packed, from) }

  Step { count, size, source } = step
  if count > packed.size - from or count + size > window_size - to { fail Corrupt {} }
  window[to..to + count].copy_from(packed[from..from + count])
  if size == 0 { return }
  if source >= to + count { fail Corrupt {} }
  lz4.copy_match(edit window, to + count, to + count - source, size)
}

data Step { count: Size, size: Size, source: Size }

// The byte before the step is loaded too, so that a last step needs none after it.
inline fn step_at(packed: [u8], at: Int) -> Step {
  proved require 0 < at <= packed.size - step_size
  spec number = step_bits(packed, at)
  claim result == Step { count: number % 16, size: number / 16 % 64, source: number / 1024 }

  bits = Int(packed.load_le32(at - 1) >> 8)
  Step { count: bits & 15, size: (bits >> 4) & 63, source: bits >> 10 }
}

// Reads a step of either kind, and moves past it.
inline fn read_step(packed: [u8], edit at: Int) -> Step fails Corrupt {
  proved require at > 0
  claim succeeds == (old at + step_width(packed, old at) <= packed.size)
  claim if succeeds {
    result == step_in(packed, old at) and at == old at + step_width(packed, old at)
  }

  if at > packed.size - step_size { fail Corrupt {} }
  step = step_at(packed, at)
  at += step_size
  if step.size != long_step { return step }

  sizes = packed.le32(at) else fail Corrupt {}
  at += 4
  Step { ..step, count: sizes & 0xffff, size: sizes >> 16 }
}
