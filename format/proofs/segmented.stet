// The lemmas behind the segmented codec's claims.

part of segmented

// Whether a step stays inside the packed data and the window.
spec fn can_run(step: Step, packed: [u8], from: Int, to: Int) -> Bool {
  from + step.count <= packed.size
    and to + step.count + step.size <= window_size
    and (step.size == 0 or step.source < to + step.count)
}

// A step is the same wherever its bytes are.
proof fn step_is_moved(a: [u8], a_at: Int, b: [u8], b_at: Int) {
  require is_copy(a, a_at, b, b_at, step_width(a, a_at))
  claim step_width(a, a_at) == step_width(b, b_at), step_in(a, a_at) == step_in(b, b_at)

  prove step_bits(a, a_at) == step_bits(b, b_at)
}

// What `is_midway` says of the next step.
proof fn next_step(packed: [u8], next: Counts, end: Counts, window: [u8], to: Int, whole: [u8]) {
  spec step = step_in(packed, next.steps)
  spec (from, at) = (next.literals + step.count, next.steps + step_width(packed, next.steps))

  require is_midway(packed, next, end, window, to, whole), to < whole.size

  claim from <= end.literals, at <= end.steps, has_step(whole, to, step, packed, next.literals)
  claim steps_spell(
    packed[from..end.literals],
    packed[at..end.steps],
    whole,
    to + step.count + step.size,
    whole.size,
  )

  (literals, steps) = (packed[next.literals..end.literals], packed[next.steps..end.steps])
  unfold steps_spell(literals, steps, whole, to, whole.size)
  step_is_moved(steps, 0, packed, next.steps)
  prove literals[step.count..] == packed[from..end.literals]
  prove steps[step_width(steps, 0)..] == packed[at..end.steps]
}

proof fn step_fits(packed: [u8], next: Counts, end: Counts, window: [u8], to: Int) {
  claim every whole: List<u8> {
    if to < whole.size <= window_size and is_midway(packed, next, end, window, to, whole) {
      next.steps + step_width(packed, next.steps) <= packed.size
        and can_run(step_in(packed, next.steps), packed, next.literals, to)
    }
  } by {
    next_step(packed, next, end, window, to, whole)
  }
}

// A window that was right up to a step is right up to its end, once the step has been carried out.
proof fn step_is_right(
  packed: [u8],
  next: Counts,
  end: Counts,
  before: [u8],
  after: [u8],
  to: Int,
) {
  spec step = step_in(packed, next.steps)
  spec at = next.steps + step_width(packed, next.steps)

  require agree(after, before, to), has_step(after, to, step, packed, next.literals)
  require at <= packed.size <= Size.largest()

  claim every whole: List<u8> {
    if to < whole.size and is_midway(packed, next, end, before, to, whole) {
      is_midway(
        packed,
        Counts { literals: next.literals + step.count, steps: at },
        end,
        after,
        to + step.count + step.size,
        whole,
      )
    }
  } by {
    next_step(packed, next, end, before, to, whole)
    prove agree(after, whole, to + step.count)
    if step.size > 0 {
      copies.same_repeats(after, whole, to + step.count, to + step.count - step.source, step.size)
    }
  }
}

// What `spells_segment` says, by positions in the packed data.
spec fn has_segment(packed: [u8], count: Int, number: Int, whole: [u8]) -> Bool {
  literals = entry_size * count
  steps = literals + literals_before(packed, count)
  (from, literals_end) =
    (literals + literals_before(packed, number), literals + literals_before(packed, number + 1))
  (at, steps_end) = (steps + steps_before(packed, number), steps + steps_before(packed, number + 1))
  0 <= literals <= from <= literals_end <= packed.size
    and at <= steps_end <= packed.size
    and is_dictionary(whole, packed[literals..from])
    and steps_spell(
      packed[from..literals_end],
      packed[at..steps_end],
      whole,
      dictionary_size,
      whole.size,
    )
}

proof fn segment_is_there(packed: [u8], original: [u8], number: Int) {
  spec count = original.size.ceil_div(segment_size)

  require spells(packed, original), 0 <= number < count

  claim has_segment(packed, count, number, window_in(packed, original, number))

  literals = packed[entry_size * count..]
  steps = packed[entry_size * count + literals_before(packed, count)..]
  prove spells_segment(packed, literals, steps, original, number)
  unfold spells_segment(packed, literals, steps, original, number)
}

// The rest is about the packer.

// The lowest bit of a mask of differences is where a match ends.
proof fn first_difference(window: [u8], source: Int, at: Int, differences: u64) {
  require 0 <= source < at <= window.size - 64
  require every k in 0..64 {
    has_bit(differences, k) == (window[source + k] != window[at + k])
  }

  spec size = differences.trailing_zeros()
  claim repeats(window, at, at - source, size)
  claim if differences == 0 {
    size == 64
  } else {
    size < 64 and window[at + size] != window[source + size]
  }

  prove every i in at..at + size { window[i] == window[i - (at - source)] } by {
    prove not has_bit(differences, i - at)
  }

  prove differences == 0 or has_bit(differences, size)
}

// Whether these bytes are this step, or two short ones that divide its literals or its match.
spec fn stands_for(steps: [u8], step: Step) -> Bool {
  (first, second) = (step_in(steps, 0), step_in(steps, step_size))
  if steps.size == step_width(steps, 0) { return first == step }
  steps.size == 2 * step_size
    and step_width(steps, 0) == step_size
    and step_width(steps, step_size) == step_size
    and first.count + second.count == step.count
    and first.size + second.size == step.size
    and second.source == step.source + first.size
    and (first.size == 0 or (second.count == 0 and first.source == step.source))
}

spec fn spells_so_far(
  literals: [u8],
  count: Int,
  steps: [u8],
  written: Int,
  whole: [u8],
  to: Int,
) -> Bool {
  0 <= count <= literals.size
    and 0 <= written <= steps.size
    and steps_spell(literals[..count], steps[..written], whole, dictionary_size, to)
}

proof fn one_step(literals: [u8], steps: [u8], whole: [u8], to: Int) {
  spec step = step_in(steps, 0)

  require steps.size == step_width(steps, 0), literals.size == step.count
  require has_step(whole, to, step, literals, 0)

  spec end = to + step.count + step.size
  claim steps_spell(literals, steps, whole, to, end)

  unfold steps_spell(literals, steps, whole, to, end) 2
}

proof fn one_or_two_steps(literals: [u8], steps: [u8], whole: [u8], to: Int, step: Step) {
  require stands_for(steps, step),
    literals.size == step.count,
    has_step(whole, to, step, literals, 0)

  spec end = to + step.count + step.size
  claim steps_spell(literals, steps, whole, to, end)

  if steps.size == step_width(steps, 0) {
    one_step(literals, steps, whole, to)
  } else {
    first = step_in(steps, 0)
    step_is_moved(steps, step_size, steps[step_size..], 0)
    one_step(literals[first.count..], steps[step_size..], whole, to + first.count + first.size)
    prove has_step(whole, to, first, literals, 0)
    unfold steps_spell(literals, steps, whole, to, end)
  }
}

proof fn steps_join(
  literals: [u8],
  steps: [u8],
  more_literals: [u8],
  more_steps: [u8],
  whole: [u8],
  to: Int,
  middle: Int,
  end: Int,
) {
  require steps_spell(literals, steps, whole, to, middle)
  require steps_spell(more_literals, more_steps, whole, middle, end)
  decreases steps.size
  claim steps_spell(literals + more_literals, steps + more_steps, whole, to, end)

  unfold steps_spell(literals, steps, whole, to, middle)
  if steps.is_empty() { return }
  (step, width) = (step_in(steps, 0), step_width(steps, 0))
  step_is_moved(steps, 0, steps + more_steps, 0)
  steps_join(
    literals[step.count..],
    steps[width..],
    more_literals,
    more_steps,
    whole,
    to + step.count + step.size,
    middle,
    end,
  )
  prove (literals + more_literals)[step.count..] == literals[step.count..] + more_literals
  prove (steps + more_steps)[width..] == steps[width..] + more_steps
  prove has_step(whole, to, step, literals + more_literals, 0)
  unfold steps_spell(literals + more_literals, steps + more_steps, whole, to, end)
}

proof fn one_more_step(
  earlier: [u8],
  earlier_steps: [u8],
  whole: [u8],
  to: Int,
  step: Step,
  literals: [u8],
  steps: [u8],
  written: Int,
) {
  require steps_spell(earlier, earlier_steps, whole, dictionary_size, to)
  require agree(literals, earlier, earlier.size), agree(steps, earlier_steps, earlier_steps.size)
  require earlier_steps.size <= written <= steps.size,
    stands_for(steps[earlier_steps.size..written], step)
  require has_step(whole, to, step, literals, earlier.size)

  spec end = to + step.count + step.size
  claim spells_so_far(literals, earlier.size + step.count, steps, written, whole, end)

  more = literals[earlier.size..earlier.size + step.count]
  more_steps = steps[earlier_steps.size..written]
  one_or_two_steps(more, more_steps, whole, to, step)
  steps_join(earlier, earlier_steps, more, more_steps, whole, dictionary_size, to, end)
  prove literals[..earlier.size + step.count] == earlier + more
  prove steps[..written] == earlier_steps + more_steps
}

proof fn window_is_ready(window: [u8], earlier: [u8], original: [u8], number: Int, size: Int) {
  require is_dictionary(window, earlier),
    size == min(segment_size, original.size - number * segment_size)
  require is_copy(window, dictionary_size, original, number * segment_size, size)
  claim window[..dictionary_size + size] == window_of(earlier, original, number)
}

// Whether these are all the literals and steps of the original's first `count` segments.
spec fn spells_first(
  directory: [u8],
  literals: [u8],
  steps: [u8],
  original: [u8],
  count: Int,
) -> Bool {
  literals_before(directory, count) == literals.size
    and steps_before(directory, count) == steps.size
    and every number in 0..count { spells_segment(directory, literals, steps, original, number) }
}

// A segment doesn't depend on the entries, the literals or the steps that come after its own.
proof fn segment_is_kept(
  directory: [u8],
  literals: [u8],
  steps: [u8],
  original: [u8],
  number: Int,
  later_directory: [u8],
  later_literals: [u8],
  later_steps: [u8],
) {
  require number >= 0, spells_segment(directory, literals, steps, original, number)
  require agree(later_directory, directory, entry_size * (number + 1))
  require agree(later_literals, literals, literals.size), agree(later_steps, steps, steps.size)
  claim spells_segment(later_directory, later_literals, later_steps, original, number)

  unfold spells_segment(directory, literals, steps, original, number)
  (from, literals_end) =
    (literals_before(directory, number), literals_before(directory, number + 1))
  (at, steps_end) = (steps_before(directory, number), steps_before(directory, number + 1))
  prove from == literals_before(later_directory, number),
    at == steps_before(later_directory, number)
  prove literals_end == literals_before(later_directory, number + 1)
  prove steps_end == steps_before(later_directory, number + 1)
  prove later_literals[..from] == literals[..from]
  prove later_literals[from..literals_end] == literals[from..literals_end]
  prove later_steps[at..steps_end] == steps[at..steps_end]
  unfold spells_segment(later_directory, later_literals, later_steps, original, number)
}

proof fn one_more_segment(
  directory: [u8],
  literals: [u8],
  steps: [u8],
  original: [u8],
  count: Int,
  later_directory: [u8],
  more_literals: [u8],
  more_steps: [u8],
) {
  spec (all_literals, all_steps) = (literals + more_literals, steps + more_steps)
  spec whole = window_of(literals, original, count)

  require count >= 0, spells_first(directory, literals, steps, original, count)
  require steps_spell(more_literals, more_steps, whole, dictionary_size, whole.size)
  require agree(later_directory, directory, entry_size * count)
  require literals_before(later_directory, count + 1) == all_literals.size
  require steps_before(later_directory, count + 1) == all_steps.size

  claim spells_first(later_directory, all_literals, all_steps, original, count + 1)

  prove every number in 0..count {
    spells_segment(later_directory, all_literals, all_steps, original, number)
  } by {
    segment_is_kept(
      directory, literals, steps, original, number, later_directory, all_literals, all_steps,
    )
  }

  prove literals_before(later_directory, count) == literals.size
  prove steps_before(later_directory, count) == steps.size
  prove all_literals[..literals.size] == literals, all_literals[literals.size..] == more_literals
  prove all_steps[steps.size..] == more_steps
  prove spells_segment(later_directory, all_literals, all_steps, original, count) by {
    unfold spells_segment(later_directory, all_literals, all_steps, original, count)
  }
}

proof fn all_segments(directory: [u8], literals: [u8], steps: [u8], original: [u8], packed: [u8]) {
  spec count = original.size.ceil_div(segment_size)

  require spells_first(directory, literals, steps, original, count)
  require entry_size * count <= directory.size, literals == directory[entry_size * count..]
  require packed == directory + steps

  claim spells(packed, original)

  prove literals_before(packed, count) == literals.size
  prove every number in 0..count {
    spells_segment(packed, packed[entry_size * count..], packed[directory.size..], original, number)
  } by {
    segment_is_kept(
      directory,
      literals,
      steps,
      original,
      number,
      packed,
      packed[entry_size * count..],
      packed[directory.size..],
    )
  }
}
