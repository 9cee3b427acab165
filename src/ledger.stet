// The proofs' record of what went into a plan's runs. None of this is compiled.
import ./divisions { cover, earlier_than, matches, within }
import ./series { Reading, is_ascending }
import ./summaries { Summary }

// The stored summaries that were used whole, and the readings that were used one by one.
pub spec data Sources { blocks: List<Summary> = [], readings: List<Reading> = [] }

// Whether they're all of these readings and nothing else.
pub spec fn Sources.make_up(self, readings: [Reading]) -> Bool {
  opaque

  is_ascending(readings)
    and (every block in @blocks { matches(block, readings) })
    and (every reading in @readings { readings.has(reading) })
    and every reading in readings { @readings.has(reading) or cover(@blocks, reading.time) }
}

pub spec fn Sources.are_before(self, micros: Int) -> Bool {
  (every block in @blocks {
    block.first.time <= block.last.time and block.last.time.micros() < micros
  }) and every reading in @readings { reading.time.micros() < micros }
}

// `next` is the summary of the readings `own`, or a stored one if there are none.
pub spec fn Sources.followed_by(self, next: Summary, own: [Reading]) -> Sources {
  if own.size == 0 {
    Sources { ..self, blocks: @blocks + [next] }
  } else {
    Sources { ..self, readings: @readings + own }
  }
}

// If the latest source leaves them right, the others were right without it.
pub proof fn latest_comes_off(
  sources: Sources,
  next: Summary,
  own: [Reading],
  readings: [Reading],
) {
  require sources.are_before(next.first.time.micros()), own.size == 0 or next.describes(own)
  require next.first.time <= next.last.time, sources.followed_by(next, own).make_up(readings)

  spec earlier = earlier_than(next.first.time, readings)
  claim sources.make_up(earlier)
  claim readings == earlier + within(next, readings) and next.describes(within(next, readings))
  claim own.size == 0 or within(next, readings) == own

  prove every block in sources.blocks { matches(block, earlier) } by {
    divisions.matches_alike(block, readings, earlier)
  }

  if own.size > 0 { series.same_members_are_equal(within(next, readings), own) }
  series.same_members_are_equal(readings, earlier + within(next, readings))
}
