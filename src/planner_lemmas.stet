// What's true of a walk between its steps.
part of planner

spec fn is_usable(summary: Summary, timeline: Timeline, loose: [Reading]) -> Bool {
  timeline.fits(summary) and every reading in loose { not summary.spans(reading.time) }
}

// These hold whatever the file has in it.
spec fn Walk.is_ready(self) -> Bool { @is_in_order() and @accounts_for_loose() }

// The blocks and the loose readings that are left come in order, and after all that were taken.
spec fn Walk.is_in_order(self) -> Bool {
  blocks.are_latest_first(@unread)
    and @runs.can_take(@loose.rest)
    and (every block in @unread { @runs.is_before(block.summary.first.time) })
    and (every reading in @loose.rest { @nearby.has(reading) })
    and every reading in @nearby {
      @loose.rest.has(reading) or every block in @unread { reading.time < block.summary.first.time }
    }
}

// No loose reading is skipped unless it's hidden, and no summary that one made stale is used.
spec fn Walk.accounts_for_loose(self) -> Bool {
  (timeline, used) = (@runs.timeline, @runs.sources)
  (every block in used.blocks { is_usable(block, timeline, @nearby) })
    and every reading in @nearby {
      @loose.rest.has(reading) or used.readings.has(reading) or not timeline.shows(reading.time)
    }
}

// No stored reading is skipped unless it's hidden or replaced, and none is made up.
spec fn Walk.accounts_for(self, stored: [Reading]) -> Bool {
  (timeline, used) = (@runs.timeline, @runs.sources)
  (every block in @unread { matches(block.summary, stored) })
    and (every block in used.blocks { matches(block, stored) })
    and (every reading in used.readings {
      timeline.shows(reading.time) and is_kept(reading, stored.has(reading), @nearby)
    })
    and every reading in stored {
      blocks.cover(@unread, reading.time)
        or divisions.cover(used.blocks, reading.time)
        or used.readings.has(reading)
        or not timeline.shows(reading.time)
        or series.has_time(@nearby, reading.time)
    }
}

spec fn Walk.has_same_goal(self, earlier: Walk) -> Bool {
  @runs.timeline == earlier.runs.timeline and @nearby == earlier.nearby
}

// Whether the steps since it was `earlier` have kept all of the above true.
spec fn Walk.follows(self, earlier: Walk) -> Bool {
  @is_ready() and @has_same_goal(earlier) and every stored: List<Reading> {
    if earlier.accounts_for(stored) { @accounts_for(stored) }
  }
}

spec fn Walk.is_on_course(self, pyramid: Pyramid, timeline: Timeline, nearby: [Reading]) -> Bool {
  @is_ready() and @runs.timeline == timeline and @nearby == nearby and every stored: List<Reading> {
    if pyramid.has_in_blocks(stored) and opened_blocks_hold(stored) { @accounts_for(stored) }
  }
}

// No loose reading is left before the next block.
spec fn Walk.is_at_next(self) -> Bool {
  @unread.last() is some(next)
    and every reading in @loose.rest { reading.time >= next.summary.first.time }
}

spec fn Walk.is_done(self) -> Bool {
  @unread.size == 0 and @loose.rest.size == 0 and @runs.unfinished is none
}

proof fn roots_have_all(pyramid: Pyramid, roots: [Block]) {
  require every block: Block {
    roots.has(block) == any level in pyramid.levels { level.has(block) }
  }

  claim every stored: List<Reading> {
    if pyramid.has_in_blocks(stored) {
      (every root in roots { matches(root.summary, stored) })
        and every reading in stored { blocks.cover(roots, reading.time) }
    }
  } by {
    prove every level in pyramid.levels {
      every root in level { roots.has(root) }
    }
  }
}

proof fn leaf_is_accounted_for(
  earlier: Walk,
  now: Walk,
  leaf: Block,
  readings: [Reading],
  late: [Reading],
) {
  require now.has_same_goal(earlier), earlier.unread == now.unread + [leaf]
  require now.runs.has_taken(earlier.runs, series.merged(readings, late))
  require every reading in late { now.nearby.has(reading) }
  require every reading in now.nearby { late.has(reading) or not leaf.summary.spans(reading.time) }
  claim every stored: List<Reading> {
    if earlier.accounts_for(stored) and readings == divisions.within(leaf.summary, stored) {
      now.accounts_for(stored)
    }
  }
}

proof fn all_is_used(walk: Walk, pyramid: Pyramid) {
  spec timeline = walk.runs.timeline

  require walk.accounts_for_loose(), walk.is_done()
  require every reading: Reading {
    if timeline.window.has(reading.time) { walk.nearby.has(reading) == pyramid.has_loose(reading) }
  }

  claim every stored: List<Reading> {
    every shown: List<Reading> {
      if is_ascending(stored)
          and walk.accounts_for(stored)
          and is_all_shown(shown, timeline, pyramid, stored) {
        walk.runs.sources.make_up(shown)
      }
    }
  } by {
    prove every reading: Reading {
      shown.has(reading)
        == (timeline.shows(reading.time) and is_kept(reading, stored.has(reading), walk.nearby))
    }

    prove every block in walk.runs.sources.blocks { matches(block, shown) } by {
      divisions.matches_alike(block, stored, shown)
    }
  }
}
