import random
import ./samples { each_second }

fn packed(readings: [Reading]) -> List<u8> {
  var out = List<u8>()
  trace = Trace.of(readings)
  trace.span().pack(trace.span().summary(), edit out)
  out
}

fn unpacked(bytes: [u8]) -> List<Reading> {
  var trace = Trace.of(each_second([7, 7, 7]))
  trace.unpack(bytes)
  trace.span().readings()
}

test "any readings unpack as they were packed" (first: Reading, others: List<Reading>) {
  readings = series.in_order(others + [first])
  expect unpacked(packed(readings)) == readings
}

type Ticks = Int where 1 <= it <= 3

test "readings whose steps repeat unpack as they were packed" (
  steps: List<(Ticks, u8)>,
  value: i16,
) {
  var readings = each_second([0])
  for (step, repeats) in steps {
    for n in 0..repeats % 40 {
      time = readings[readings.size - 1].time + step * 10ms
      readings.push(Reading { time, value: i32(value) * i32(n % 7) })
    }
  }

  expect unpacked(packed(readings)) == readings
}

test "values take the least width that holds their range, and steady times take none" {
  (range, width) = each((255, 1), (256, 2), (65_535, 2), (65_536, 4))
  readings = each_second(List.filled_by(100, n => i32(if n == 50 { range - 9 } else { -9 })))
  expect unpacked(packed(readings)) == readings
  expect packed(readings).size == 9 + 100 * width
}

test "any bytes either unpack to readings in order, or are refused" (bytes: List<u8>) {
  readings = unpacked(bytes) catch Malformed(_) { each_second([0]) }
  expect not readings.is_empty() and readings == series.in_order(readings)
}

test "bytes that are cut short or go on too long are refused" {
  bytes = packed(each_second([3, 900, -2]))
  expect unpacked(bytes[..each(0..bytes.size)]) fails Malformed {}
  expect unpacked(bytes + [0]) fails Malformed {}
}

test "a span acts like its readings, whether or not it's known to be steady" (seed: u64) {
  var rng = random.new(seed)
  readings = each_second(List.filled_by(1 + rng.below(70), _ => i32(rng.below(9))))
  trace = Trace.of(readings)
  whole = if each(false, true) { trace.span().noting_steadiness() } else { trace.span() }
  start = rng.below(readings.size)
  size = 1 + rng.below(readings.size - start)
  (span, expected) = (whole.after(start).first(size), readings[start..][..size])

  expect span.readings() == expected and span.summary() == summaries.summarize(expected)
  time = Moment.from_ms(500 * (rng.below(150) - 4))
  expect span.count_before(time) == series.count_before(expected, time)

  var out = List<u8>()
  span.pack(span.summary(), edit out)
  expect out == packed(expected)
}

test "a span has the plain summary, even if it's out of order" (
  first: Reading,
  others: List<Reading>,
) {
  readings = others + [first]
  expect Trace.of(readings).span().summary() == summaries.summarize(readings)
}
