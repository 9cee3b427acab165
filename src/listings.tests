import random
import ./bitmaps { Pixel }

fn plain_line(point: Point) -> Text {
  Point { stroke, pixel, value, .. } = point
  "{stroke},{pixel.column},{pixel.row},{Timestamp.of(point.time)},{axes.format(value)}\n"
}

fn check_against_plain(points: [Point]) {
  var listing = Listing.new(), written = List<u8>()
  for point in points { listing.add(point, lines => written.extend(lines)) }
  listing.flush(lines => written.extend(lines))
  expect written.utf8() == points.map(plain_line).join("")
}

type InRange = Int where -62_167_219_200_000_000 <= it < 253_402_300_800_000_000

test "lines are the plain ones" (points: List<(Size, Pixel, InRange, Scaled)>) {
  check_against_plain(points.map(((stroke, pixel, micros, value)) => {
    Point { stroke, pixel, time: Moment.epoch() + micros * 1us, value }
  }))
}

// A number with any count of digits, and any count of zeros at its end.
fn any_number(edit rng: random.Rng, max_digits: Int) -> Int {
  digits = rng.below(max_digits + 1)
  rng.below(Int(10).pow(digits)) * Int(10).pow(rng.below(max_digits + 1 - digits))
}

test "the lines of many points are the plain ones, with numbers of every length" (seed: u64) {
  var rng = random.new(seed)
  check_against_plain(List.filled_by(800, n => Point {
    stroke: any_number(edit rng, 10),
    pixel: Pixel { column: any_number(edit rng, 4), row: rng.below(16_384) },
    time: Moment.epoch() + any_number(edit rng, 16) * (1 - n % 3) * 1us,
    value: Scaled {
      value: any_number(edit rng, 18) * (1 - n % 2 * 2),
      factor: axes.Number.units(any_number(edit rng, 18) * (1 - n / 2 % 2 * 2)),
    },
  }))
}

test "the longest line fits" {
  pixel = Pixel { column: 16_383, row: 16_383 }
  time = Moment.epoch() - 1us
  value = Scaled { value: 1 << 95, factor: axes.Number.units(Int.min_value()) }
  check_against_plain([Point { stroke: Int.max_value(), pixel, time, value }])
}
