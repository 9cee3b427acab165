// What a station knows about its readings, and every chart follows.
import time { Timestamp }
import ./calibrations { Calibration, Schedule }
import ./syntax { Seconds }
import ./timelines { Gap, Period }

// Periods in order of time, of which no two overlap or touch.
type SeparatePeriods = List<Period> where every i in 1..it.size { it[i - 1].to < it[i].from }

pub data StationLog {
  max_gap: Gap? = none,
  calibrations: Schedule = [],
  excluded: SeparatePeriods = [],
}

// The first three take things out of a log, and act before the others put things in.
pub data Amendment {
  no_max_gap: Bool = false,
  uncalibrate: List<Moment> = [],
  include: List<Period> = [],
  max_gap: Gap? = none,
  calibrate: List<Calibration> = [],
  exclude: List<Period> = [],
}

pub data NoCalibration { start: Moment }

NoCalibration is Shown {
  fn text(self) -> LogLine {
    "the log has no calibration that starts at {Timestamp.of(@start)}"
  }
}

spec fn cover(periods: [Period], time: Moment) -> Bool {
  any period in periods { period.has(time) }
}

// Whether it's among the calibrations, and none with its start came after it.
spec fn is_last_word(given: [Calibration], calibration: Calibration) -> Bool {
  any at in 0..given.size {
    given[at] == calibration
      and every later in at + 1..given.size { given[later].start != calibration.start }
  }
}

pub fn StationLog.amended(self, amendment: Amendment) -> StationLog {
  // It's refused just if it would remove a calibration that the log doesn't have.
  claim fails == any start in amendment.uncalibrate { not has_start(@calibrations, start) }

  // It has all that's put in, and all that was there and isn't taken out or replaced.
  claim every time: Moment {
    if succeeds {
      cover(result.excluded, time)
        == (cover(amendment.exclude, time)
          or (cover(@excluded, time) and not cover(amendment.include, time)))
    }
  }

  claim every calibration: Calibration {
    if succeeds {
      result.calibrations.has(calibration)
        == (is_last_word(amendment.calibrate, calibration)
          or (@calibrations.has(calibration)
            and not amendment.uncalibrate.has(calibration.start)
            and not has_start(amendment.calibrate, calibration.start)))
    }
  }

  claim if succeeds and (amendment.max_gap is not none or amendment.no_max_gap) {
    result.max_gap == amendment.max_gap
  }

  claim if succeeds and amendment.max_gap is none and not amendment.no_max_gap {
    result.max_gap == @max_gap
  }

  for start in amendment.uncalibrate {
    if not has_start(@calibrations, start) { fail NoCalibration { start } }
  }

  var calibrations: Schedule =
    @calibrations.filter(kept => not amendment.uncalibrate.has(kept.start))
  for calibration in amendment.calibrate {
    calibrations = with_calibration(calibrations, calibration)
  }

  var excluded = @excluded
  for period in amendment.include { excluded = without_period(excluded, period) }
  for period in amendment.exclude { excluded = with_period(excluded, period) }

  max_gap = amendment.max_gap else if amendment.no_max_gap { none } else { @max_gap }
  StationLog { max_gap, calibrations, excluded }
}

fn has_start(calibrations: [Calibration], start: Moment) -> Bool {
  calibrations.any(calibration => calibration.start == start)
}

// It replaces any that has the same start.
fn with_calibration(schedule: Schedule, added: Calibration) -> Schedule {
  claim every calibration: Calibration {
    result.has(calibration)
      == (calibration == added or (schedule.has(calibration) and calibration.start != added.start))
  }

  earlier = schedule.partition_point(other => other.start < added.start)
  later = schedule.partition_point(other => other.start <= added.start)
  schedule[..earlier] + [added] + schedule[later..]
}

// It becomes one with those that it overlaps or touches.
fn with_period(periods: SeparatePeriods, added: Period) -> SeparatePeriods {
  claim every time: Moment {
    cover(result, time) == (cover(periods, time) or added.has(time))
  }

  earlier = periods.partition_point(other => other.to < added.from)
  later = periods.partition_point(other => other.from <= added.to)
  joined = if earlier == later {
    added
  } else {
    Period {
      from: min(added.from, periods[earlier].from),
      to: max(added.to, periods[later - 1].to),
    }
  }

  periods[..earlier] + [joined] + periods[later..]
}

fn without_period(periods: SeparatePeriods, removed: Period) -> SeparatePeriods {
  claim every time: Moment {
    cover(result, time) == (cover(periods, time) and not removed.has(time))
  }

  earlier = periods.partition_point(other => other.from < removed.from)
  later = periods.partition_point(other => other.to <= removed.to)

  // A period that's split is in both lists.
  var before = copy periods[..earlier], after = copy periods[later..]
  if edit before.last() is some(last) { last = Period { ..last, to: min(last.to, removed.from) } }
  if edit after.first() is some(first) {
    first = Period { ..first, from: max(first.from, removed.to) }
  }

  prove every period in before { period.to <= removed.from }
  prove every period in after { period.from >= removed.to }
  before + after
}

// The options of `log` that would give an empty log the same contents, a line for each.
pub fn StationLog.as_options(self) -> Text {
  var lines = ""
  if @max_gap is some(gap) {
    lines.add("--max-gap {Seconds.units(gap.micros()).text().without_trailing_zeros()}s\n")
  }

  for Calibration { start, factor, zero } in @calibrations {
    lines.add("--calibrate {Timestamp.of(start)} {factor.text().without_trailing_zeros()} {zero}\n")
  }

  for Period { from, to } in @excluded {
    lines.add("--exclude {Timestamp.of(from)} {Timestamp.of(to)}\n")
  }

  lines
}
