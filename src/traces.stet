// Readings kept as a list of times and a list of values, which vector instructions can work on.
import leb128
import ./series { Reading }
import ./summaries { Summary }

// A Moment as a plain number, since a Moment's arithmetic is too slow for a vector loop.
pub type Micros = Int where -(1 << 59) <= it <= 1 << 59

pub fn moment_at(micros: Micros) -> Moment { Moment.epoch() + micros * 1us }

// The two lists have the same size.
pub data Trace { times: List<Micros> = [], values: List<i32> = [] }

pub fn Trace.of(readings: [Reading]) -> Trace {
  Trace {
    times: readings.map(reading => Micros(reading.time.micros())),
    values: readings.map(reading => reading.value),
  }
}

pub fn Trace.span(self) -> Span { Span { times: @times, values: @values } }

pub fn Trace.extend(edit self, span: Span) {
  @times.extend(span.times)
  @values.extend(span.values)
}

pub fn Trace.clear(edit self) {
  @times.clear()
  @values.clear()
}

// A part of a trace.
pub data Span { times: [Micros], values: [i32] } where times.size == values.size

pub fn Span.size(self) -> Size { @times.size }

pub fn Span.first(self, count: Int) -> Span {
  Span { times: @times[..count], values: @values[..count] }
}

pub fn Span.after(self, count: Int) -> Span {
  Span { times: @times[count..], values: @values[count..] }
}

pub fn Span.reading(self, at: Int) -> Reading {
  Reading { time: moment_at(@times[at]), value: @values[at] }
}

pub fn Span.readings(self) -> List<Reading> { List.filled_by(@size(), at => @reading(at)) }

pub simd fn Span.is_ascending(self) -> Bool {
  times = @times
  var disordered = 0
  for at in 1..times.size { disordered |= Int(times[at] <= times[at - 1]) }
  disordered == 0
}

// The span has to be in order of time, here and in the functions below.
pub fn Span.count_before(self, time: Moment) -> Int {
  @times.partition_point(micros => micros < time.micros())
}

pub simd fn Span.summary(self) -> Summary {
  require @times.size > 0
  tested claim result == summaries.summarize(@readings())

  (times, values) = (@times, @values)
  var low = values[0], high = values[0], longest = 0
  for value in values { (low, high) = (min(low, value), max(high, value)) }
  for at in 1..times.size { longest = max(longest, times[at] - times[at - 1]) }
  Summary {
    first: @reading(0),
    last: @reading(times.size - 1),
    lowest: @reading(position_of(values, low)),
    highest: @reading(position_of(values, high)),
    longest_step: longest * 1us,
  }
}

inline fn position_of(values: [i32], sought: i32) -> Int {
  for at in 0..values.size {
    if values[at] == sought { return at }
  }

  panic("the value is one of them")
}

// Appends the readings, given their summary, in this form:
// - their count and their first time
// - each step to the next time, doubled. If 1 is added, a count of the times that it's taken
//   follows.
// - the lowest value, and a width of 1, 2 or 4
// - how far each value is above the lowest, in that many bytes
// All but the last of those are in LEB128.
pub fn Span.pack(self, summary: Summary, edit out: List<u8>) {
  leb128.put(edit out, u64(@size()))
  leb128.put_zigzag(edit out, @times[0])
  pack_steps(@times, summary.longest_step.micros(), edit out)

  range = Int(summary.highest.value) - summary.lowest.value
  width = if range < 1 << 8 { 1 } else if range < 1 << 16 { 2 } else { 4 }
  leb128.put_zigzag(edit out, summary.lowest.value)
  leb128.put(edit out, u64(width))
  start = out.size
  out.grow_by(@size() * width, 0)
  pack_values(@values, summary.lowest.value, edit out[start..])
}

fn pack_steps(times: [Micros], longest: Int, edit out: List<u8>) {
  // Nearly always, the steps are all the same, and needn't be looked at.
  is_steady = longest.checked_mul(times.size - 1) == times[times.size - 1] - times[0]
  var at = 1
  while at < times.size {
    step = times[at] - times[at - 1]
    var end = if is_steady { times.size } else { at + 1 }
    while end < times.size and times[end] - times[end - 1] == step { end += 1 }

    is_repeated = end > at + 1
    leb128.put(edit out, u64(2 * step + Int(is_repeated)))
    if is_repeated { leb128.put(edit out, u64(end - at)) }
    at = end
  }
}

// Heights above the lowest value are taken modulo 2^32, so that they fit in a value's own width.
simd fn pack_values(values: [i32], lowest: i32, edit out: [u8]) {
  if out.size == values.size {
    for at, value in values { out[at] = u8.wrap(value -% lowest) }
  } else if out.size == 2 * values.size {
    for at, value in values { out.store_le16(2 * at, u16.wrap(value -% lowest)) }
  } else {
    for at, value in values { out.store_le32(4 * at, u32.wrap(value -% lowest)) }
  }
}

pub data Malformed {}

// Replaces the trace's readings with those that `pack` wrote.
pub fn Trace.unpack(edit self, packed: [u8]) {
  var at = 0
  count = read_number(packed, edit at)
  if not (1 <= count <= packed.size) { fail Malformed {} }
  @times.truncate(count)
  @times.grow_to(count, 0)
  @values.truncate(count)
  @values.grow_to(count, 0)

  @times[0] = Micros.of(read_signed(packed, edit at)) else fail Malformed {}
  var done = 1
  while done < count {
    code = read_number(packed, edit at)
    step = code >> 1
    repeats = if code & 1 == 0 { 1 } else { read_number(packed, edit at) }
    if step == 0 or not (1 <= repeats <= count - done) { fail Malformed {} }

    start = @times[done - 1]
    if i128(step) * repeats > (1 << 59) - start { fail Malformed {} }
    fill_steadily(edit @times[done..done + repeats], start, step)
    done += repeats
  }

  lowest = i32.of(read_signed(packed, edit at)) else fail Malformed {}
  width = read_number(packed, edit at)
  if width is not 1 | 2 | 4 or packed.size - at != count * width { fail Malformed {} }
  unpack_values(packed[at..], lowest, edit @values)
}

inline fn read_number(packed: [u8], edit at: Int) -> Int {
  Int.of(leb128.read(packed, edit at) else fail Malformed {}) else fail Malformed {}
}

inline fn read_signed(packed: [u8], edit at: Int) -> Int {
  leb128.from_zigzag(leb128.read(packed, edit at) else fail Malformed {})
}

simd fn fill_steadily(edit times: [Micros], start: Micros, step: Int) {
  var time: Int = start
  for edit slot in times {
    time += step
    slot = time
  }
}

simd fn unpack_values(packed: [u8], lowest: i32, edit values: [i32]) {
  if packed.size == values.size {
    for at in 0..values.size { values[at] = lowest +% i32(packed[at]) }
  } else if packed.size == 2 * values.size {
    for at in 0..values.size { values[at] = lowest +% i32(packed.load_le16(2 * at)) }
  } else {
    for at in 0..values.size { values[at] = lowest +% i32.wrap(packed.load_le32(4 * at)) }
  }
}
