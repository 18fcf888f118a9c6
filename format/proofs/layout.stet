// What follows from a layout: that records are whole, and how far damage reaches.

part of layout

// What a record's block says of its bounds.
proof fn record_is_in_order(layout: Layout, number: Int) {
  require layout.is_valid(), layout.kept.end.record <= number < layout.indexed.end().record

  spec (start, end) = (layout.original.bound(number), layout.original.bound(number + 1))
  claim 0 <= start <= end <= layout.original.bytes.size
  spec place = layout.blocks[layout.indexed.number_of(:record(number))].place
  claim layout.is_in_one_block(number)
    or (place.first_record == number and place.record_start < place.offset)

  contents = layout.blocks[layout.indexed.number_of(:record(number))]
  within = number - contents.place.first_record
  prove layout.original.has(contents), 0 <= within < contents.ends.size
  prove start == contents.bound(within), end == contents.bound(within + 1)
}

// The same, for the records from `first` up to `end`.
proof fn run_is_in_order(layout: Layout, first: Int, end: Int) {
  require layout.is_valid(), layout.kept.end.record <= first < end <= layout.indexed.end().record
  decreases end - first
  claim 0
    <= layout.original.bound(first)
    <= layout.original.bound(end)
    <= layout.original.bytes.size

  record_is_in_order(layout, end - 1)
  if first < end - 1 { run_is_in_order(layout, first, end - 1) }
}

pub proof fn undamaged_runs_can_be_read(first: Int, end: Int) {
  claim every made: Layout {
    if made.is_undamaged() and 0 <= first < end <= made.original.record_count() {
      made.can_read(made.original.bound(first), made.original.bound(end))
    }
  } by {
    run_is_in_order(made, first, end)
  }
}

pub proof fn no_record_is_split(layout: Layout, block_size: Int) {
  require layout.is_valid(), layout.kept == Kept {}
  require keep_records_whole(layout.blocks, layout.original, block_size)
  claim layout.splits_no_record(block_size)
}

proof fn other_blocks_are_intact(made: Layout, which: Int, damaged: [u8]) {
  require made.differs_only_in(which, damaged)

  spec now = made.with_stream(damaged)
  claim now.is_valid(),
    every number in 0..made.blocks.size { number == which or now.is_intact(number) }

  prove every number in 0..made.blocks.size { number == which or now.is_intact(number) } by {
    prove now.stored(number) == made.stored(number)
  }
}

pub proof fn other_ranges_are_intact(which: Int, damaged: [u8], start: Int, end: Int) {
  claim every made: Layout {
    if made.differs_only_in(which, damaged) and made.has_range_outside(which, start, end) {
      made.with_stream(damaged).is_valid() and made.with_stream(damaged).can_read(start, end)
    }
  } by {
    other_blocks_are_intact(made, which, damaged)
  }
}

pub proof fn other_records_are_intact(which: Int, damaged: [u8], number: Int) {
  claim every made: Layout {
    if made.differs_only_in(which, damaged) and made.has_record_outside(which, number) {
      made.with_stream(damaged).is_valid() and made.with_stream(damaged).can_read_record(number)
    }
  } by {
    other_blocks_are_intact(made, which, damaged)
    record_is_in_order(made, number)
  }
}

proof fn is_intact_or_refused(made: Layout, at: Int, damaged: [u8], number: Int) {
  require made.differs_only_at(at, damaged), 0 <= number < made.blocks.size

  spec now = made.with_stream(damaged)
  claim now.is_intact(number) or not block.passes_checks(now.stored(number))

  within = at - made.indexed.span(number).start.position
  if 0 <= within < made.stored(number).size and damaged[at] != made.indexed.stream[at] {
    // The change is to one byte of this block, so its checks fail.
    prove now.stored(number) == made.stored(number).with_item_at(within, damaged[at])
    block.a_changed_byte_is_noticed(made.stored(number), within, damaged[at])
  } else {
    // The change missed this block, so it's still intact.
    prove now.stored(number) == made.stored(number)
  }
}

pub proof fn one_byte_forges_nothing(at: Int, damaged: [u8]) {
  claim every made: Layout {
    if made.differs_only_at(at, damaged) {
      made.with_stream(damaged).is_valid() and made.with_stream(damaged).has_no_forgery()
    }
  } by {
    now = made.with_stream(damaged)
    prove every number in 0..made.blocks.size {
      now.is_intact(number) or not block.passes_checks(now.stored(number))
    } by {
      is_intact_or_refused(made, at, damaged, number)
    }
  }
}

// The bytes that were kept make no difference to the new blocks or the index.
pub proof fn kept_bytes_may_be_any(stand_in: [u8], kept: [u8], new: [u8]) {
  require kept.size == stand_in.size

  claim every made: Layout {
    if made.spells_after(made.kept, stand_in + new, made.original)
        and made.kept.end.position == kept.size {
      made.with_stream(kept + new).spells_after(made.kept, kept + new, made.original)
    }
  } by {
    // The new blocks all come after the kept bytes, so they're stored as they were.
    now = made.with_stream(kept + new)
    prove every number in made.kept.count..made.blocks.size { now.is_intact(number) }
  }
}

pub proof fn added_records_are_intact(stream: [u8], point: Point, added: Original, number: Int) {
  claim every made: Layout {
    if made.adds(stream, point, added) and 0 <= number < added.record_count() {
      made.can_read_record(point.record + number)
    }
  } by {
    record_is_in_order(made, point.record + number)
  }
}
