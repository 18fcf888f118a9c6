// The lemmas behind the segmented codec's claims.

part of segmented

// Whether a step stays inside the packed data and the window.
spec fn can_run(step: Step, packed: [u8], from: Int, to: Int) -> Bool {
  from + step.count <= packed.size
    and to + step.count + step.size <= window_size
    and (step.size == 0 or step.source < to + step.count)
}

// A step is the same wherever its bytes are.
proof fn step_is_moved(a: [u8], a_at: Int, b: [u8], b_at: Int) {
  require is_copy(a, a_at, b, b_at, step_width(a, a_at))
  claim step_width(a, a_at) == step_width(b, b_at), step_in(a, a_at) == step_in(b, b_at)

  prove step_bits(a, a_at) == step_bits(b, b_at)
}

// What `is_midway` says of the next step.
proof fn next_step(packed: [u8], next: Counts, end: Counts, window: [u8], to: Int, whole: [u8]) {
  spec step = step_in(packed, next.steps)
  spec (from, at) = (next.literals + step.count, next.steps + step_width(packed, next.steps))

  require is_midway(packed, next, end, window, to, whole), to < whole.size

  claim from <= end.literals, at <= end.steps, has_step(whole, to, step, packed, next.literals)
  claim steps_spell(
    packed[from..end.literals],
    packed[at..end.steps],
    whole,
    to + step.count + step.size,
    whole.size,
  )

  (literals, steps) = (packed[next.literals..end.literals], packed[next.steps..end.steps])
  unfold steps_spell(literals, steps, whole, to, whole.size)
  step_is_moved(steps, 0, packed, next.steps)
  prove literals[step.count..] == packed[from..end.literals]
  prove steps[step_width(steps, 0)..] == packed[at..end.steps]
}

proof fn step_fits(packed: [u8], next: Counts, end: Counts, window: [u8], to: Int) {
  claim every whole: List<u8> {
    if to < whole.size <= window_size and is_midway(packed, next, end, window, to, whole) {
      next.steps + step_width(packed, next.steps) <= packed.size
        and can_run(step_in(packed, next.steps), packed, next.literals, to)
    }
  } by {
    next_step(packed, next, end, window, to, whole)
  }
}

// A window that was right up to a step is right up to its end, once the step has been carried out.
proof fn step_is_right(
  packed: [u8],
  next: Counts,
  end: Counts,
  before: [u8],
  after: [u8],
  to: Int,
) {
  spec step = step_in(packed, next.steps)
  spec at = next.steps + step_width(packed, next.steps)

  require agree(after, before, to), has_step(after, to, step, packed, next.literals)
  require at <= packed.size <= Size.largest()

  claim every whole: List<u8> {
    if to < whole.size and is_midway(packed, next, end, before, to, whole) {
      is_midway(
        packed,
        Counts { literals: next.literals + step.count, steps: at },
        end,
        after,
        to + step.count + step.size,
        whole,
      )
    }
  } by {
    next_step(packed, next, end, before, to, whole)
    prove agree(after, whole, to + step.count)
    if step.size > 0 {
      copies.same_repeats(after, whole, to + step.count, to + step.count - step.source, step.size)
    }
  }
}

// What `spells_segment` says, by positions in the packed data.
spec fn has_segment(packed: [u8], count: Int, number: Int, whole: [u8]) -> Bool {
  literals = entry_size * count
  steps = literals + literals_before(packed, count)
  (from, literals_end) =
    (literals + literals_before(packed, number), literals + literals_before(packed, number + 1))
  (at, steps_end) = (steps + steps_before(packed, number), steps + steps_before(packed, number + 1))
  0 <= literals <= from <= literals_end <= packed.size
    and at <= steps_end <= packed.size
    and is_dictionary(whole, packed[literals..from])
    and steps_spell(
      packed[from..literals_end],
      packed[at..steps_end],
      whole,
      dictionary_size,
      whole.size,
    )
}

proof fn segment_is_there(packed: [u8], original: [u8], number: Int) {
  spec count = original.size.ceil_div(segment_size)

  require spells(packed, original), 0 <= number < count

  claim has_segment(packed, count, number, window_in(packed, original, number))

  literals = packed[entry_size * count..]
  steps = packed[entry_size * count + literals_before(packed, count)..]
  prove spells_segment(packed, literals, steps, original, number)
  unfold spells_segment(packed, literals, steps, original, number)
}
