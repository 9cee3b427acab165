import ./samples { second, seconds }
import ./axes

type Tick = Int where 0 <= it < 12
type Length = Int where 1 <= it <= 4

// An amendment whose times often collide. Each period is a start and a length.
data SmallAmendment {
  no_max_gap: Bool,
  uncalibrate: List<Tick>,
  include: List<(Tick, Length)>,
  max_gap: Gap?,
  calibrate: List<(Tick, Length, i32)>,
  exclude: List<(Tick, Length)>,
} where uncalibrate.size <= 2

fn calibration_at(start: Int, factor: Int, zero: i32) -> Calibration {
  Calibration { start: second(start), factor: axes.Number.units(factor), zero }
}

fn SmallAmendment.in_full(self) -> Amendment {
  Amendment {
    no_max_gap: @no_max_gap,
    uncalibrate: @uncalibrate.map(start => second(start)),
    include: @include.map(((from, length)) => seconds(from, from + length)),
    max_gap: @max_gap,
    calibrate: @calibrate.map(((start, factor, zero)) => calibration_at(start, factor, zero)),
    exclude: @exclude.map(((from, length)) => seconds(from, from + length)),
  }
}

// A slow and obvious log, with a place for each second.
data PlainLog {
  max_gap: Gap? = none,
  calibrations: [Calibration?; 16] = [none; 16],
  is_excluded: [Bool; 16] = [false; 16],
}

fn PlainLog.amend(edit self, given: SmallAmendment) {
  if given.no_max_gap { @max_gap = none }
  for start in given.uncalibrate { @calibrations[start] = none }
  for (from, length) in given.include {
    for tick in from..from + length { @is_excluded[tick] = false }
  }

  if given.max_gap is some(gap) { @max_gap = gap }
  for (start, factor, zero) in given.calibrate {
    @calibrations[start] = calibration_at(start, factor, zero)
  }

  for (from, length) in given.exclude {
    for tick in from..from + length { @is_excluded[tick] = true }
  }
}

fn PlainLog.in_full(self) -> StationLog {
  var excluded = List<Period>(), from = 0
  for tick in 0..16 {
    if @is_excluded[tick] { continue }
    if from < tick { excluded.push(seconds(from, tick)) }
    from = tick + 1
  }

  StationLog { max_gap: @max_gap, calibrations: @calibrations.filter_map(it => it), excluded }
}

test "after any amendments, a log is the plain one" (amendments: List<SmallAmendment>) {
  var log = StationLog {}, plain = PlainLog {}
  for given in amendments {
    if given.uncalibrate.first_where(start => plain.calibrations[start] is none) is some(missing) {
      expect log.amended(given.in_full()) fails NoCalibration { start: second(missing) }
      continue
    }

    log = log.amended(given.in_full())
    plain.amend(given)
    expect log == plain.in_full()
  }
}

test "including a period shortens, splits or removes those that it overlaps" {
  log = StationLog { excluded: [seconds(0, 4), seconds(5, 6), seconds(7, 12), seconds(13, 14)] }
  expect log.amended(Amendment {
    include: [seconds(3, 8), seconds(9, 10), seconds(12, 13)],
  }).excluded == [seconds(0, 3), seconds(8, 9), seconds(10, 12), seconds(13, 14)]
}

test "a calibration that's removed twice only has to have been there" {
  log = StationLog { calibrations: [calibration_at(5, 1, 0)] }
  expect log.amended(Amendment { uncalibrate: [second(5), second(5)] }) == StationLog {}
}

test "a log is printed as options, with its gap limit in seconds" {
  expect StationLog {}.as_options() == ""
  expect StationLog { max_gap: 0s }.as_options() == "--max-gap 0s\n"
  expect StationLog { max_gap: 10m }.as_options() == "--max-gap 600s\n"

  noon = second(1_799_409_600)
  log = StationLog {
    max_gap: 50ms,
    calibrations: [Calibration { start: noon, factor: -0.125, zero: -9000 }],
    excluded: [Period { from: noon - 20m, to: noon + 10m }],
  }

  expect log.as_options() == """
    --max-gap 0.05s
    --calibrate 2027-01-08T12:00:00Z -0.125 -9000
    --exclude 2027-01-08T11:40:00Z 2027-01-08T12:10:00Z

    """
}
