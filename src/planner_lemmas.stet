// What's true each time that the planner takes a block. `loose` is the readings that are in no
// block, as far as the window needs them, and `rest` is those that it hasn't come to.
part of planner

// The blocks and the loose readings that are left come in order, and after all that were taken.
spec fn is_ready(runs: Runs, unread: [Block], rest: [Reading], loose: [Reading]) -> Bool {
  blocks.are_latest_first(unread)
    and runs.can_take(rest)
    and (every block in unread { runs.is_before(block.summary.first.time) })
    and (every reading in rest { loose.has(reading) })
    and every reading in loose {
      rest.has(reading) or every block in unread { reading.time < block.summary.first.time }
    }
}

// Each loose reading that's shown is used, and no summary that it made stale is.
spec fn uses_loose(used: Sources, timeline: Timeline, rest: [Reading], loose: [Reading]) -> Bool {
  (every reading in loose {
    rest.has(reading) or used.readings.has(reading) or not timeline.shows(reading.time)
  })
    and every block in used.blocks {
      timeline.fits(block) and every reading in loose { not block.spans(reading.time) }
    }
}

// No stored reading is skipped unless it's hidden or replaced, and none is made up.
spec fn uses_stored(
  used: Sources,
  timeline: Timeline,
  unread: [Block],
  stored: [Reading],
  loose: [Reading],
) -> Bool {
  opaque

  (every block in unread { matches(block.summary, stored) })
    and (every block in used.blocks { matches(block, stored) })
    and (every reading in used.readings {
      timeline.shows(reading.time) and is_kept(reading, stored.has(reading), loose)
    })
    and every reading in stored {
      blocks.cover(unread, reading.time)
        or divisions.cover(used.blocks, reading.time)
        or used.readings.has(reading)
        or not timeline.shows(reading.time)
        or series.has_time(loose, reading.time)
    }
}

spec fn is_on_course(
  pyramid: Pyramid,
  used: Sources,
  timeline: Timeline,
  unread: [Block],
  loose: [Reading],
) -> Bool {
  every stored: List<Reading> {
    if pyramid.has_in_blocks(stored) and opened_blocks_hold(stored) {
      uses_stored(used, timeline, unread, stored, loose)
    }
  }
}

proof fn starts_with_roots(pyramid: Pyramid, timeline: Timeline, roots: [Block], loose: [Reading]) {
  require every block: Block {
    roots.has(block) == any level in pyramid.levels { level.has(block) }
  }

  claim every stored: List<Reading> {
    if pyramid.has_in_blocks(stored) { uses_stored(Sources {}, timeline, roots, stored, loose) }
  } by {
    prove every level in pyramid.levels {
      every root in level { roots.has(root) }
    }

    prove every root in roots { matches(root.summary, stored) }
    prove every reading in stored { blocks.cover(roots, reading.time) }
  }
}

proof fn takes_loose(
  used: Sources,
  now: Sources,
  timeline: Timeline,
  unread: [Block],
  loose: [Reading],
) {
  require now.blocks == used.blocks, every reading in used.readings { now.readings.has(reading) }
  require every reading in now.readings {
    used.readings.has(reading) or (loose.has(reading) and timeline.shows(reading.time))
  }

  claim every stored: List<Reading> {
    if uses_stored(used, timeline, unread, stored, loose) {
      uses_stored(now, timeline, unread, stored, loose)
    }
  }
}

proof fn skips_hidden(
  used: Sources,
  timeline: Timeline,
  unread: [Block],
  block: Block,
  loose: [Reading],
) {
  require timeline.hides(block.summary)
  claim every stored: List<Reading> {
    if uses_stored(used, timeline, unread + [block], stored, loose) {
      uses_stored(used, timeline, unread, stored, loose)
    }
  }
}

proof fn uses_block(
  used: Sources,
  timeline: Timeline,
  unread: [Block],
  block: Block,
  loose: [Reading],
) {
  claim every stored: List<Reading> {
    if uses_stored(used, timeline, unread + [block], stored, loose) {
      uses_stored(used.followed_by(block.summary, []), timeline, unread, stored, loose)
    }
  }
}

proof fn uses_leaf(
  used: Sources,
  now: Sources,
  timeline: Timeline,
  unread: [Block],
  leaf: Block,
  readings: [Reading],
  late: [Reading],
  loose: [Reading],
) {
  require every reading in late { loose.has(reading) }
  require every reading in loose { late.has(reading) or not leaf.summary.spans(reading.time) }
  require now.blocks == used.blocks
  require every reading: Reading {
    now.readings.has(reading)
      == (used.readings.has(reading)
        or (is_kept(reading, readings.has(reading), late) and timeline.shows(reading.time)))
  }

  claim every stored: List<Reading> {
    if uses_stored(used, timeline, unread + [leaf], stored, loose)
        and readings == divisions.within(leaf.summary, stored) {
      uses_stored(now, timeline, unread, stored, loose)
    }
  }
}

proof fn opens_parent(
  used: Sources,
  timeline: Timeline,
  later: [Block],
  parent: Block,
  unread: [Block],
  loose: [Reading],
) {
  require later.is_prefix_of(unread), blocks.are_children_of(parent.summary, unread[later.size..])
  claim every stored: List<Reading> {
    if uses_stored(used, timeline, later + [parent], stored, loose)
        and blocks.hold_all_of(unread, parent.summary, stored) {
      uses_stored(used, timeline, unread, stored, loose)
    }
  }
}

proof fn all_is_used(used: Sources, timeline: Timeline, pyramid: Pyramid, loose: [Reading]) {
  require uses_loose(used, timeline, [], loose)
  require every reading: Reading {
    if timeline.window.has(reading.time) { loose.has(reading) == pyramid.has_loose(reading) }
  }

  claim every stored: List<Reading> {
    every shown: List<Reading> {
      if is_ascending(stored)
          and uses_stored(used, timeline, [], stored, loose)
          and is_all_shown(shown, timeline, pyramid, stored) {
        used.make_up(shown)
      }
    }
  } by {
    prove every reading: Reading {
      shown.has(reading)
        == (timeline.shows(reading.time) and is_kept(reading, stored.has(reading), loose))
    }

    prove every block in used.blocks { matches(block, shown) } by {
      prove every reading in stored {
        timeline.shows(reading.time) or not block.spans(reading.time)
      }

      divisions.matches_alike(block, stored, shown)
    }
  }
}
