// Readings, and lists of them in order of time.

// `value` is in the digitizer's counts.
pub data Reading { time: Moment, value: i32 }

// In order of time, with no time twice.
pub spec fn is_ascending(readings: [Reading]) -> Bool {
  every j in 0..readings.size {
    every i in 0..j { readings[i].time < readings[j].time }
  }
}

pub proof fn same_members_are_equal(a: [Reading], b: [Reading]) {
  require is_ascending(a), is_ascending(b)
  require (every reading in a { b.has(reading) }), every reading in b { a.has(reading) }
  claim a == b
}

// Whether the reading is among the arrivals, and none with its time came after it.
spec fn is_last_word(arrivals: [Reading], reading: Reading) -> Bool {
  any at in 0..arrivals.size {
    arrivals[at] == reading
      and every later in at + 1..arrivals.size { arrivals[later].time != reading.time }
  }
}

// Sorts readings by time. Of several with the same time, the last to arrive is kept.
pub fn in_order(take arrivals: List<Reading>) -> List<Reading> {
  claim is_ascending(result)
  claim every arrival in old arrivals { has_time(result, arrival.time) }
  claim every reading in result { is_last_word(old arrivals, reading) }

  arrivals.sort_by_int(reading => reading.time.micros())
  prove every reading in arrivals {
    if is_last_word(arrivals, reading) { is_last_word(old arrivals, reading) }
  }

  var kept = List<Reading>()
  for at, reading in arrivals {
    invariant every done in kept { at > 0 and done.time <= arrivals[at - 1].time }
    invariant is_ascending(kept)
    invariant every done in kept { is_last_word(arrivals[..at], done) }

    if kept.last()?.time == reading.time { _ = kept.pop() }
    kept.push(reading)
  }

  kept
}

// A newer reading replaces an older one that has the same time.
pub fn merge(older: [Reading], newer: [Reading]) -> List<Reading> {
  claim if is_ascending(older) and is_ascending(newer) { is_ascending(result) }
  claim every reading in newer { result.has(reading) }
  claim every reading in older { result.has(reading) or has_time(newer, reading.time) }
  claim every reading in result { older.has(reading) or newer.has(reading) }
  claim if is_ascending(older) and is_ascending(newer) {
    every reading in result { newer.has(reading) or not has_time(newer, reading.time) }
  }

  var merged = List<Reading>(), i = 0, j = 0
  while i < older.size or j < newer.size {
    invariant if is_ascending(older) and is_ascending(newer) {
      is_ascending(merged) and every done in merged {
        (i == older.size or done.time < older[i].time)
          and (j == newer.size or done.time < newer[j].time)
      }
    }

    if j == newer.size or (i < older.size and older[i].time < newer[j].time) {
      merged.push(older[i])
      i += 1
    } else {
      if i < older.size and older[i].time == newer[j].time { i += 1 }
      merged.push(newer[j])
      j += 1
    }
  }

  merged
}

pub spec fn has_time(readings: [Reading], time: Moment) -> Bool {
  any reading in readings { reading.time == time }
}

// Whether a reading is there after some arrivals, given whether it was before.
pub spec fn is_kept(reading: Reading, was_there: Bool, arrivals: [Reading]) -> Bool {
  arrivals.has(reading) or (was_there and not has_time(arrivals, reading.time))
}

// The readings that `merge` gives, in no particular order.
pub spec fn merged(older: [Reading], newer: [Reading]) -> [Reading] {
  opaque

  claim every reading: Reading {
    result.has(reading) == is_kept(reading, older.has(reading), newer)
  }

  older.filter(reading => not has_time(newer, reading.time)) + newer
}

pub fn count_before(readings: [Reading], time: Moment) -> Int {
  claim 0 <= result <= readings.size
  claim if is_ascending(readings) {
    every at, reading in readings { (at < result) == (reading.time < time) }
  }

  readings.partition_point(reading => reading.time < time)
}

pub fn count_through(readings: [Reading], time: Moment) -> Int {
  claim 0 <= result <= readings.size
  claim if is_ascending(readings) {
    every at, reading in readings { (at < result) == (reading.time <= time) }
  }

  readings.partition_point(reading => reading.time <= time)
}

// Where to cut a list into as many parts of at least `min_size` as there can be.
pub fn even_cuts(size: Size, min_size: Int) -> List<Int> {
  require size >= min_size > 0
  claim result.size >= 2 and result[0] == 0 and result[result.size - 1] == size
  claim every cut in result { 0 <= cut <= size }
  claim every at in 1..result.size { result[at - 1] < result[at] }

  parts = size / min_size
  List.filled_by(parts + 1, part => size * part / parts)
}

// Hands out ascending readings from the front.
pub data Cursor { rest: [Reading] }

pub inline fn Cursor.take_before(edit self, time: Moment) -> [Reading] {
  claim old @rest == result + @rest
  claim if is_ascending(old @rest) {
    is_ascending(result)
      and is_ascending(@rest)
      and (every reading in result { reading.time < time })
      and every reading in @rest { reading.time >= time }
  }

  // Usually there are none, and that needs no search.
  if not (@rest.first() is some(next) and next.time < time) { return @rest[..0] }
  @take_first(count_before(@rest, time))
}

pub fn Cursor.take_through(edit self, time: Moment) -> [Reading] {
  claim old @rest == result + @rest
  claim if is_ascending(old @rest) {
    is_ascending(result)
      and is_ascending(@rest)
      and (every reading in result { reading.time <= time })
      and every reading in @rest { reading.time > time }
  }

  if not (@rest.first() is some(next) and next.time <= time) { return @rest[..0] }
  @take_first(count_through(@rest, time))
}

fn Cursor.take_first(edit self, count: Int) -> [Reading] {
  taken = @rest[..count]
  @rest = @rest[count..]
  taken
}
