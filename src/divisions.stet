// What it means for some summaries to stand for a list of readings. A parent's children do that for
// its readings, and a chart's runs do it for those that are shown. Only claims use this module.
import ./series { Reading, is_ascending }
import ./summaries { Summary }

pub spec fn are_in_order(parts: [Summary]) -> Bool {
  every j in 0..parts.size {
    parts[j].first.time <= parts[j].last.time
      and every i in 0..j { parts[i].last.time < parts[j].first.time }
  }
}

// The readings from a summary's first time to its last.
pub spec fn within(part: Summary, readings: [Reading]) -> [Reading] {
  opaque

  claim every reading in result { readings.has(reading) and part.spans(reading.time) }
  claim every reading in readings { result.has(reading) or not part.spans(reading.time) }
  claim if is_ascending(readings) { is_ascending(result) }

  readings.filter(reading => part.spans(reading.time))
}

pub spec fn matches(part: Summary, readings: [Reading]) -> Bool {
  opaque

  part.describes(within(part, readings))
}

pub spec fn cover(parts: [Summary], time: Moment) -> Bool {
  any part in parts { part.spans(time) }
}

// Each reading is in just one of the parts, and each part is the right summary of its readings.
pub spec fn divide(parts: [Summary], readings: [Reading]) -> Bool {
  is_ascending(readings)
    and are_in_order(parts)
    and (every part in parts { matches(part, readings) })
    and every reading in readings { cover(parts, reading.time) }
}

// Only the readings that a summary spans decide whether it matches.
pub proof fn matches_alike(part: Summary, a: [Reading], b: [Reading]) {
  require is_ascending(a), is_ascending(b), matches(part, a)
  require every reading in a { b.has(reading) or not part.spans(reading.time) }
  require every reading in b { a.has(reading) or not part.spans(reading.time) }
  claim matches(part, b)

  series.same_members_are_equal(within(part, a), within(part, b))
}

pub spec fn earlier_than(time: Moment, readings: [Reading]) -> [Reading] {
  opaque

  claim every reading in result { readings.has(reading) and reading.time < time }
  claim every reading in readings { result.has(reading) or reading.time >= time }
  claim if is_ascending(readings) { is_ascending(result) }

  readings.filter(reading => reading.time < time)
}

// This is the step of any induction over a division.
pub proof fn last_part_comes_off(parts: [Summary], readings: [Reading]) {
  require parts.size > 0, divide(parts, readings)

  spec last = parts[parts.size - 1]
  spec earlier = earlier_than(last.first.time, readings)
  claim divide(parts[..parts.size - 1], earlier)
  claim readings == earlier + within(last, readings) and last.describes(within(last, readings))

  prove every part in parts[..parts.size - 1] { matches(part, earlier) } by {
    matches_alike(part, readings, earlier)
  }

  series.same_members_are_equal(readings, earlier + within(last, readings))
}

// A part can go on the end of a division.
pub proof fn part_goes_on(parts: [Summary], earlier: [Reading], next: Summary, later: [Reading]) {
  require divide(parts, earlier), next.describes(later)
  require every part in parts { part.last.time < next.first.time }
  claim divide(parts + [next], earlier + later)

  series.same_members_are_equal(within(next, earlier + later), later)
  prove every part in parts { matches(part, earlier + later) } by {
    matches_alike(part, earlier, earlier + later)
  }
}

// Or it can be joined to the last part.
pub proof fn last_part_grows(
  parts: [Summary],
  last: Summary,
  earlier: [Reading],
  next: Summary,
  later: [Reading],
) {
  require divide(parts + [last], earlier), next.describes(later), last.last.time < next.first.time
  claim divide(parts + [last.followed_by(next)], earlier + later)

  (front, own) = (earlier_than(last.first.time, earlier), within(last, earlier))
  last_part_comes_off(parts + [last], earlier)

  // The last part is taken off, joined to the next, and put back.
  summaries.summaries_join(last, own, next, later)
  part_goes_on(parts, front, last.followed_by(next), own + later)
}

pub spec fn joined(parts: [Summary]) -> Summary {
  require parts.size > 0
  claim result.first == parts[0].first and result.last == parts[parts.size - 1].last

  last = parts[parts.size - 1]
  if parts.size == 1 { last } else { joined(parts[..parts.size - 1]).followed_by(last) }
}

// Joining the parts gives the summary of the whole.
pub proof fn joined_describes(parts: [Summary], readings: [Reading]) {
  require parts.size > 0, divide(parts, readings)
  claim joined(parts).describes(readings)

  last_part_comes_off(parts, readings)
  if parts.size > 1 {
    (others, last) = (parts[..parts.size - 1], parts[parts.size - 1])
    earlier = earlier_than(last.first.time, readings)
    joined_describes(others, earlier)
    summaries.summaries_join(joined(others), earlier, last, within(last, readings))
  }
}
