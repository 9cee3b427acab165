// Readings kept as a list of times and a list of values, which vector instructions can work on.
import leb128
import masks
import ./series { Reading }
import ./summaries { Summary }

// A Moment as a plain number, since a Moment's arithmetic is too slow for a vector loop.
pub type Micros = Int where -(1 << 59) <= it <= 1 << 59

pub fn moment_at(micros: Micros) -> Moment { Moment.epoch() + micros * 1us }

// Times that are all the same step apart, as a working sensor's are.
pub data Steady { start: Micros, step: Step }

type Step = Int where 0 < it <= 1 << 60

// Whether there are this many times before Micros runs out.
fn Steady.has_room_for(self, count: Size) -> Bool { @start + i128(count - 1) * @step <= 1 << 59 }

// There's a time for each value, unless they're given by `steady`.
pub data Trace { steady: Steady? = none, times: List<Micros> = [], values: List<i32> = [] }

pub fn Trace.of(readings: [Reading]) -> Trace {
  claim result.items() == readings

  Trace {
    times: readings.map(reading => Micros(reading.time.micros())),
    values: readings.map(reading => reading.value),
  }
}

pub spec fn Trace.is_ascending(self) -> Bool {
  @steady is not none or every at in 1..@times.size { @times[at - 1] < @times[at] }
}

// The readings that a trace stands for. One that failed to unpack may have none.
pub spec fn Trace.items(self) -> [Reading] {
  opaque

  is_whole = match @steady {
    some(steady) => @times.is_empty() and steady.has_room_for(@values.size)
    none => @times.size == @values.size
  }

  if is_whole {
    Span { steady: @steady, times: @times, values: @values }.items()
  } else {
    []
  }
}

pub fn Trace.span(self) -> Span {
  require not (@steady is some(steady) and not steady.has_room_for(@values.size))
  claim result.items() == @items()
  claim if @is_ascending() { series.is_ascending(result.items()) }

  Span { steady: @steady, times: @times, values: @values }
}

// A part of a trace.
pub type Span { steady: Steady? = none, times: [Micros], values: [i32] }
  where times.size == if steady is none { values.size } else { 0 }
  claim if @steady is some(steady) { steady.has_room_for(@values.size) }

pub fn Span.of(times: [Micros], values: [i32]) -> Span { Span { times, values } }

// The readings that a span stands for.
pub spec fn Span.items(self) -> [Reading] {
  opaque

  claim result.size == @values.size
  claim every at in 0..result.size {
    result[at].time.micros() == @exact_micros(at) and result[at].value == @values[at]
  }

  range_list(0, @values.size)
    .map(at => Reading { time: moment_at(@exact_micros(at)), value: @values[at] })
}

spec fn Span.exact_micros(self, at: Int) -> Int {
  require 0 <= at < @values.size
  claim -(1 << 59) <= result <= 1 << 59

  if @steady is some(Steady { start, step }) { start + at * step } else { @times[at] }
}

pub fn Span.size(self) -> Size {
  claim result == @items().size

  @values.size
}

inline fn Span.micros(self, at: Int) -> Micros {
  if @steady is some(Steady { start, step }) { start + at * step } else { @times[at] }
}

pub inline fn Span.reading(self, at: Int) -> Reading {
  claim result == @items()[at]

  Reading { time: moment_at(@micros(at)), value: @values[at] }
}

pub fn Span.readings(self) -> List<Reading> {
  claim result == @items()

  List.filled_by(@size(), at => @reading(at))
}

pub inline fn Span.first(self, count: Int) -> Span {
  claim result.items() == @items()[..count]

  Span { steady: @steady, times: @times.first_items(count), values: @values[..count] }
}

pub inline fn Span.after(self, count: Int) -> Span {
  claim result.items() == @items()[count..]

  values = @values[count..]
  if @steady is some(steady) and not values.is_empty() {
    Span { steady: Steady { ..steady, start: @micros(count) }, times: [], values }
  } else {
    Span { times: @times.last_items(values.size), values }
  }
}

// Returns the same readings, and notes whether they're steady, which makes the rest quicker.
pub simd fn Span.noting_steadiness(self) -> Span {
  claim result.items() == @items()

  times = @times
  if @steady is not none or times.size < 2 { return self }
  step = Step.of(times[1] - times[0]) else return self
  var differences = 0
  for at in 2..times.size {
    invariant if differences == 0 {
      every done in 1..at { times[done] - times[done - 1] == step }
    }

    differences |= (times[at] - times[at - 1]) ^ step
  }

  if differences != 0 { return self }
  prove every at in 0..times.size { times[at] == times[0] + at * step }
  Span { steady: Steady { start: times[0], step }, times: [], values: @values }
}

pub fn Span.is_ascending(self) -> Bool {
  claim result == series.is_ascending(@items())

  @steady is not none or every at in 1..@times.size { @times[at - 1] < @times[at] }
}

pub inline fn Span.count_before(self, time: Moment) -> Int {
  claim 0 <= result <= @items().size
  claim if series.is_ascending(@items()) {
    every at, reading in @items() { (at < result) == (reading.time < time) }
  }

  if @steady is some(Steady { start, step }) {
    (time.micros() - start).ceil_div(step).clamp(0, @size())
  } else {
    @times.partition_point(micros => micros < time.micros())
  }
}

pub inline fn Span.count_through(self, time: Moment) -> Int {
  claim 0 <= result <= @items().size
  claim if series.is_ascending(@items()) {
    every at, reading in @items() { (at < result) == (reading.time <= time) }
  }

  count = @count_before(time)
  if count < @size() and @reading(count).time == time { count + 1 } else { count }
}

// How many readings at the front have this value, or lack it, as the first does.
pub fn Span.count_alike(self, value: i32) -> Int {
  require @values.size > 0
  claim 1 <= result <= @items().size
  claim every reading in @items()[..result] {
    (reading.value == value) == (@items()[0].value == value)
  }

  end = if @values[0] == value {
    @values.find_where(it => it != value)
  } else {
    @values.find(value)
  }

  end else @size()
}

pub fn Span.summary(self) -> Summary {
  require @values.size > 0
  claim if series.is_ascending(@items()) { result.describes(@items()) }

  (lowest, highest) = find_extremes(@values)
  longest = match @steady {
    some(Steady { step, .. }) => if @size() > 1 { step } else { 0 }
    none => longest_step(@times)
  }

  Summary {
    first: @reading(0),
    last: @reading(@size() - 1),
    lowest: @reading(lowest),
    highest: @reading(highest),
    longest_step: longest * 1us,
  }
}

simd fn longest_step(times: [Micros]) -> Int {
  claim result >= 0 and every at in 1..times.size { times[at] - times[at - 1] <= result }
  claim result == 0 or any at in 1..times.size { times[at] - times[at - 1] == result }

  var longest = 0
  for at in 1..times.size { longest = max(longest, times[at] - times[at - 1]) }
  longest
}

const lanes = 16

// The positions of the first of the lowest values and the first of the highest.
simd fn find_extremes(values: [i32]) -> (Size, Size) {
  require values.size > 0
  claim result.0 < values.size and result.1 < values.size
  claim every value in values { values[result.0] <= value <= values[result.1] }
  claim every at in 0..result.0 { values[at] != values[result.0] }
  claim every at in 0..result.1 { values[at] != values[result.1] }

  if values.size < lanes {
    var lowest: Size = 0, highest: Size = 0, low = values[0], high = values[0]
    for at, value in values {
      (lowest, low) = (if value < low { at } else { lowest }, min(low, value))
      (highest, high) = (if value > high { at } else { highest }, max(high, value))
    }

    return (lowest, highest)
  }

  // The last row overlaps the one before it, so that no values are left to do one at a time.
  last = values.size - lanes
  var lows = [i32.max_value(); lanes], highs = [i32.min_value(); lanes]
  for start in 0..values.size by lanes {
    invariant every at in 0..min(start, values.size) {
      (any k in 0..lanes { lows[k] <= values[at] }) and any k in 0..lanes { values[at] <= highs[k] }
    }

    row = values[min(start, last)..][..lanes]
    for k in 0..lanes {
      (lows[k], highs[k]) = (min(lows[k], row[k]), max(highs[k], row[k]))
    }
  }

  var low = i32.max_value(), high = i32.min_value()
  for k in 0..lanes { low = min(low, lows[k]) }
  for k in 0..lanes { high = max(high, highs[k]) }
  (position_of(values, low), position_of(values, high))
}

inline fn position_of(values: [i32], sought: i32) -> Size {
  claim result < values.size and values[result] == sought
  claim every at in 0..result { values[at] != sought }

  for start in 0..values.size by lanes {
    at = min(start, values.size - lanes)
    row = values[at..][..lanes]
    found = masks.bitmask_x16(k => row[k] == sought)
    if found != 0 { return at + found.trailing_zeros() }
  }

  panic("the value is one of them")
}

// Appends the readings, given their summary, in this form:
// - their count and their first time
// - for each step to the next time, how much it differs from the step before. That's in zigzag form
//   and doubled, and if 1 is added, a count of the times that the step is taken follows.
// - the lowest value, and a width of 1, 2 or 4
// - how far each value is above the lowest, in that many bytes
// All but the last of those are in LEB128.
pub fn Span.pack(self, summary: Summary, edit out: List<u8>) {
  leb128.put(edit out, u64(@size()))
  leb128.put_zigzag(edit out, @micros(0))
  match @steady {
    some(Steady { step, .. }) => if @size() > 1 { pack_step(step, @size() - 1, edit out) }
    none => pack_steps(@times, edit out)
  }

  range = Int(summary.highest.value) - summary.lowest.value
  width = if range < 1 << 8 { 1 } else if range < 1 << 16 { 2 } else { 4 }
  leb128.put_zigzag(edit out, summary.lowest.value)
  leb128.put(edit out, u64(width))
  start = out.size
  out.grow_by(@size() * width, 0)
  pack_values(@values, summary.lowest.value, edit out[start..])
}

fn pack_steps(times: [Micros], edit out: List<u8>) {
  var at = 1, previous = 0
  while at < times.size {
    step = times[at] - times[at - 1]
    var end = at + 1
    while end < times.size and times[end] - times[end - 1] == step { end += 1 }
    pack_step(step - previous, end - at, edit out)
    (at, previous) = (end, step)
  }
}

inline fn pack_step(change: Int, repeats: Int, edit out: List<u8>) {
  leb128.put(edit out, 2 * leb128.zigzag(change) + u64(Int(repeats > 1)))
  if repeats > 1 { leb128.put(edit out, u64(repeats)) }
}

// Heights above the lowest value are taken modulo 2^32, so that they fit in a value's own width.
simd fn pack_values(values: [i32], lowest: i32, edit out: [u8]) {
  if out.size == values.size {
    for at, value in values { out[at] = u8.wrap(value -% lowest) }
  } else if out.size == 2 * values.size {
    for at, value in values { out.store_le16(2 * at, u16.wrap(value -% lowest)) }
  } else {
    for at, value in values { out.store_le32(4 * at, u32.wrap(value -% lowest)) }
  }
}

pub data Malformed {}

// Replaces the trace's readings with those that `pack` wrote.
pub fn Trace.unpack(edit self, packed: [u8]) {
  claim if succeeds { @is_ascending() and @values.size > 0 }

  var at = 0
  count = read_number(packed, edit at)
  if not (1 <= count <= packed.size) { fail Malformed {} }

  var time = Micros.of(read_signed(packed, edit at)) else fail Malformed {}
  var previous = 0
  @steady = none
  @times.clear()
  @times.push(time)
  while @times.size < count {
    invariant @is_ascending() and @steady is none and @times.last() == time

    code = read_number(packed, edit at)
    step = Step.of(previous + leb128.from_zigzag(u64(code >> 1))) else fail Malformed {}
    previous = step
    repeats = if code & 1 == 0 { 1 } else { read_number(packed, edit at) }
    if not (1 <= repeats <= count - @times.size) { fail Malformed {} }
    if i128(step) * repeats > (1 << 59) - time { fail Malformed {} }

    if repeats == count - 1 {
      @steady = Steady { start: time, step }
      @times.clear()
      break
    }

    for _ in 0..repeats {
      invariant @is_ascending() and @times.last() == time

      time += step
      @times.push(time)
    }
  }

  lowest = i32.of(read_signed(packed, edit at)) else fail Malformed {}
  width = read_number(packed, edit at)
  if width is not 1 | 2 | 4 or packed.size - at != count * width { fail Malformed {} }
  @values.truncate(count)
  @values.grow_to(count, 0)
  unpack_values(packed[at..], lowest, edit @values)
}

inline fn read_number(packed: [u8], edit at: Int) -> Int {
  Int.of(leb128.read(packed, edit at) else fail Malformed {}) else fail Malformed {}
}

inline fn read_signed(packed: [u8], edit at: Int) -> Int {
  leb128.from_zigzag(leb128.read(packed, edit at) else fail Malformed {})
}

simd fn unpack_values(packed: [u8], lowest: i32, edit values: [i32]) {
  if packed.size == values.size {
    for at in 0..values.size { values[at] = lowest +% i32(packed[at]) }
  } else if packed.size == 2 * values.size {
    for at in 0..values.size { values[at] = lowest +% i32(packed.load_le16(2 * at)) }
  } else {
    for at in 0..values.size { values[at] = lowest +% i32.wrap(packed.load_le32(4 * at)) }
  }
}
