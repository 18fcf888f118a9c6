// The lemmas behind the segmented codec's claims.

part of segmented

// Whether a step stays inside the packed data and the window.
spec fn can_run(step: Step, packed: [u8], from: Int, to: Int) -> Bool {
  from + step.count <= packed.size
    and to + step.count + step.size <= window_size
    and (step.size == 0 or step.source < to + step.count)
}

// A window that was right up to a step is right up to its end, once the step has been carried out.
proof fn step_is_right(
  packed: [u8],
  next: Counts,
  end: Counts,
  before: [u8],
  after: [u8],
  to: Int,
) {
  spec step = step_in(packed, next.steps)
  spec at = next.steps + step_width(packed, next.steps)

  require agree(after, before, to), has_step(after, to, step, packed, next.literals)
  require at <= packed.size <= Size.largest()

  claim every whole: List<u8> {
    if to < whole.size and is_midway(packed, next, end, before, to, whole) {
      is_midway(
        packed,
        Counts { literals: next.literals + step.count, steps: at },
        end,
        after,
        to + step.count + step.size,
        whole,
      )
    }
  } by {
    if step.size > 0 {
      copies.same_repeats(after, whole, to + step.count, to + step.count - step.source, step.size)
    }
  }
}

// The rest is about the packer.

// Whether these bytes are this step, or two short ones that divide its literals or its match.
spec fn stands_for(steps: [u8], step: Step) -> Bool {
  (first, second) = (step_in(steps, 0), step_in(steps, step_size))
  if steps.size == step_width(steps, 0) { return first == step }
  steps.size == 2 * step_size
    and step_width(steps, 0) == step_size
    and step_width(steps, step_size) == step_size
    and first.count + second.count == step.count
    and first.size + second.size == step.size
    and second.source == step.source + first.size
    and (first.size == 0 or (second.count == 0 and first.source == step.source))
}

spec fn spells_so_far(
  literals: [u8],
  count: Int,
  steps: [u8],
  written: Int,
  whole: [u8],
  to: Int,
) -> Bool {
  0 <= count <= literals.size
    and 0 <= written <= steps.size
    and steps_spell(literals[..count], steps[..written], whole, dictionary_size, to)
}

proof fn steps_join(
  literals: [u8],
  steps: [u8],
  more_literals: [u8],
  more_steps: [u8],
  whole: [u8],
  to: Int,
  middle: Int,
  end: Int,
) {
  require steps_spell(literals, steps, whole, to, middle)
  require steps_spell(more_literals, more_steps, whole, middle, end)
  decreases steps.size
  claim steps_spell(literals + more_literals, steps + more_steps, whole, to, end)

  if steps.is_empty() { return }
  (step, width) = (step_in(steps, 0), step_width(steps, 0))
  steps_join(
    literals[step.count..],
    steps[width..],
    more_literals,
    more_steps,
    whole,
    to + step.count + step.size,
    middle,
    end,
  )
}

proof fn one_more_step(
  earlier: [u8],
  earlier_steps: [u8],
  whole: [u8],
  to: Int,
  step: Step,
  literals: [u8],
  steps: [u8],
  written: Int,
) {
  require steps_spell(earlier, earlier_steps, whole, dictionary_size, to)
  require agree(literals, earlier, earlier.size), agree(steps, earlier_steps, earlier_steps.size)
  require earlier_steps.size <= written <= steps.size,
    stands_for(steps[earlier_steps.size..written], step)
  require has_step(whole, to, step, literals, earlier.size)

  spec end = to + step.count + step.size
  claim spells_so_far(literals, earlier.size + step.count, steps, written, whole, end)

  more = literals[earlier.size..earlier.size + step.count]
  more_steps = steps[earlier_steps.size..written]
  steps_join(earlier, earlier_steps, more, more_steps, whole, dictionary_size, to, end)
}

// Whether these are all the literals and steps of the original's first `count` segments.
spec fn spells_first(
  directory: [u8],
  literals: [u8],
  steps: [u8],
  original: [u8],
  count: Int,
) -> Bool {
  literals_before(directory, count) == literals.size
    and steps_before(directory, count) == steps.size
    and every number in 0..count { spells_segment(directory, literals, steps, original, number) }
}

proof fn one_more_segment(
  directory: [u8],
  literals: [u8],
  steps: [u8],
  original: [u8],
  count: Int,
  later_directory: [u8],
  more_literals: [u8],
  more_steps: [u8],
) {
  spec (all_literals, all_steps) = (literals + more_literals, steps + more_steps)
  spec whole = window_of(literals, original, count)

  require count >= 0, spells_first(directory, literals, steps, original, count)
  require steps_spell(more_literals, more_steps, whole, dictionary_size, whole.size)
  require agree(later_directory, directory, entry_size * count)
  require literals_before(later_directory, count + 1) == all_literals.size
  require steps_before(later_directory, count + 1) == all_steps.size

  claim spells_first(later_directory, all_literals, all_steps, original, count + 1)

  prove every number in 0..count {
    spells_segment(later_directory, all_literals, all_steps, original, number)
  }
}

proof fn all_segments(directory: [u8], literals: [u8], steps: [u8], original: [u8], packed: [u8]) {
  spec count = original.size.ceil_div(segment_size)

  require spells_first(directory, literals, steps, original, count)
  require entry_size * count <= directory.size, literals == directory[entry_size * count..]
  require packed == directory + steps

  claim spells(packed, original)
}
