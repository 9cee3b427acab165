// A summary holds all that a chart needs to know about a stretch of readings in one column.
import ./series { Reading, is_ascending }

// Where several readings tie for lowest or highest, the earliest is kept.
pub data Summary {
  first: Reading,
  last: Reading,
  lowest: Reading,
  highest: Reading,
  longest_step: Duration,  // from one reading to the next
}

pub spec fn Summary.spans(self, time: Moment) -> Bool { @first.time <= time <= @last.time }

pub spec fn Summary.describes(self, readings: [Reading]) -> Bool {
  readings.size > 0
    and is_ascending(readings)
    and @first == readings[0]
    and @last == readings[readings.size - 1]
    and readings.has(@lowest)
    and readings.has(@highest)
    and (every reading in readings { @lowest.value <= reading.value <= @highest.value })
    and @has_earliest_extremes(readings)
    and is_longest_step(readings, @longest_step)
}

spec fn Summary.has_earliest_extremes(self, readings: [Reading]) -> Bool {
  every reading in readings {
    (reading.value != @lowest.value or @lowest.time <= reading.time)
      and (reading.value != @highest.value or @highest.time <= reading.time)
  }
}

spec fn is_longest_step(readings: [Reading], step: Duration) -> Bool {
  (every i in 1..readings.size { readings[i].time - readings[i - 1].time <= step })
    and if readings.size == 1 {
      step == 0s
    } else {
      any i in 1..readings.size { readings[i].time - readings[i - 1].time == step }
    }
}

// So any way of summarizing that's proved to describe the readings gives the same answer.
pub proof fn only_one_describes(a: Summary, b: Summary, readings: [Reading]) {
  require a.describes(readings), b.describes(readings)
  claim a == b
}

pub fn Summary.of_one(reading: Reading) -> Summary {
  claim result.describes([reading])

  Summary { first: reading, last: reading, lowest: reading, highest: reading, longest_step: 0s }
}

pub fn Summary.followed_by(self, next: Summary) -> Summary {
  Summary {
    first: @first,
    last: next.last,
    lowest: if next.lowest.value < @lowest.value { next.lowest } else { @lowest },
    highest: if next.highest.value > @highest.value { next.highest } else { @highest },
    longest_step: max(max(@longest_step, next.longest_step), next.first.time - @last.time),
  }
}

// Two summaries can be joined without going back to their readings.
pub proof fn summaries_join(a: Summary, earlier: [Reading], b: Summary, later: [Reading]) {
  require a.describes(earlier), b.describes(later), a.last.time < b.first.time
  claim a.followed_by(b).describes(earlier + later)
}

pub fn summarize(readings: [Reading]) -> Summary {
  require readings.size > 0
  claim if is_ascending(readings) { result.describes(readings) }

  var summary = Summary.of_one(readings[0])
  for at in 1..readings.size { summary = summary.followed_by(Summary.of_one(readings[at])) }

  summary
}

// Returns the first, lowest, highest and last readings, in order of time and each once.
pub fn Summary.key_readings(self) -> List<Reading> {
  claim 1 <= result.size <= 4 and result[0] == @first and result[result.size - 1] == @last
  claim result.has(@lowest) and result.has(@highest)
  claim every key in result {
    key == @first or key == @lowest or key == @highest or key == @last
  }

  claim every readings: List<Reading> {
    if @describes(readings) { is_ascending(result) }
  }

  (second, third) = if @lowest.time < @highest.time {
    (@lowest, @highest)
  } else {
    (@highest, @lowest)
  }

  var keys: List<Reading> = [@first]
  if second != @first { keys.push(second) }
  if third != second { keys.push(third) }
  if @last != third { keys.push(@last) }
  keys
}
