// The time side of a request: which readings are shown, in which column and by which calibration,
// and which are joined.
import ./axes { Value }
import ./bitmaps { Side, is_between }
import ./calibrations { Schedule }
import ./series { Reading }
import ./summaries { Summary }

// It includes `from`, and stops just before `to`.
pub data Period { from: Moment, to: Moment } where from < to

pub fn Period.has(self, time: Moment) -> Bool { @from <= time < @to }

// Whether it has any time from `first` to `last`, both included.
pub fn Period.overlaps(self, first: Moment, last: Moment) -> Bool { @from <= last and first < @to }

// Periods in order of time, so that they can be searched. They may overlap, but none is inside
// another.
pub type OrderedPeriods = List<Period>
  where every i in 1..it.size { it[i - 1].from < it[i].from and it[i - 1].to < it[i].to }

// Sorts periods, and drops each one that's inside another.
pub fn in_order(take periods: List<Period>) -> OrderedPeriods {
  claim every kept in result { (old periods).has(kept) }
  claim every given in old periods {
    any kept in result { kept.from <= given.from and given.to <= kept.to }
  }

  periods.sort_by(period => period.from)
  var kept = List<Period>()
  for at, period in periods {
    invariant if kept.last() is some(latest) { at > 0 and latest.from <= periods[at - 1].from }
    invariant every done in 0..at {
      any outer in kept {
        outer.from <= periods[done].from and periods[done].to <= outer.to
      }
    }

    if kept.last() is some(last) and period.to <= last.to { continue }
    if kept.last()?.from == period.from { _ = kept.pop() }
    kept.push(period)
  }

  kept
}

pub type Gap = Duration where it >= 0s, "can't be negative"

// A reading whose count is `fill` stands for one that the digitizer missed. It's planned like any
// other that's shown, but only shares a run with its like, which the drawing then leaves out.
pub data Timeline {
  window: Period,
  width: Side,
  max_gap: Gap? = none,
  excluded: OrderedPeriods = [],
  calibrations: Schedule = [],
  fill: i32? = none,
}

pub fn Timeline.is_fill(self, reading: Reading) -> Bool { @fill == reading.value }

// Whether the summarized readings could have fill values among others.
pub fn Timeline.may_mix(self, summary: Summary) -> Bool {
  claim every readings: List<Reading> {
    if summary.describes(readings) and not result { @is_unmixed(readings) }
  }

  (lowest, highest) = (summary.lowest.value, summary.highest.value)
  @fill is some(fill) and lowest <= fill <= highest and lowest < highest
}

// Whether all of the readings are fill values, or none is.
pub spec fn Timeline.is_unmixed(self, readings: [Reading]) -> Bool {
  every reading in readings { @is_fill(reading) == @is_fill(readings[0]) }
}

// Whether that's so of each run's part of the readings.
pub spec fn Timeline.keeps_fill_apart(self, runs: [Summary], readings: [Reading]) -> Bool {
  every run in runs {
    every reading in readings {
      if run.spans(reading.time) { @is_fill(reading) == @is_fill(run.first) }
    }
  }
}

pub fn Timeline.value_of(self, reading: Reading) -> Value {
  calibrations.value_of(@calibrations, reading)
}

// The first excluded period that isn't over at this time.
fn Timeline.next_excluded(self, time: Moment) -> Period? {
  claim if result is some(next) { @excluded.has(next) and time < next.to }
  claim every period in @excluded {
    period.to <= time or (result is some(next) and next.from <= period.from)
  }

  @excluded.get(@excluded.partition_point(period => period.to <= time))
}

pub fn Timeline.column_of(self, time: Moment) -> Int {
  require @window.has(time)

  // The columns share the window equally.
  spec length = (@window.to - @window.from).micros()
  claim result * length <= (time - @window.from).micros() * @width < (result + 1) * length
  claim 0 <= result < @width

  Int(i128((time - @window.from).micros()) * @width / (@window.to - @window.from).micros())
}

pub fn Timeline.shows(self, time: Moment) -> Bool {
  claim result
    == (@window.from <= time < @window.to
      and every period in @excluded { time < period.from or time >= period.to })

  @window.has(time) and not @excludes_some(time, time)
}

pub fn Timeline.is_gap(self, step: Duration) -> Bool { @max_gap is some(limit) and step > limit }

fn Timeline.excludes_some(self, first: Moment, last: Moment) -> Bool {
  claim result == any period in @excluded { period.overlaps(first, last) }

  @next_excluded(first) is some(period) and period.from <= last
}

// Whether a line is drawn from one shown reading to the next.
pub fn Timeline.joins(self, earlier: Moment, later: Moment) -> Bool {
  // No line crosses a gap, or any moment of an excluded period.
  claim if result and @max_gap is some(limit) { later - earlier <= limit }
  claim every time: Moment {
    if result and earlier <= time <= later {
      every period in @excluded { time < period.from or time >= period.to }
    }
  }

  // Nothing else breaks the line.
  claim result
    or (@max_gap is some(limit) and later - earlier > limit)
    or any period in @excluded { period.from <= later and earlier < period.to }

  not @is_gap(later - earlier) and not @excludes_some(earlier, later)
}

// Whether a calibration starts after `first`, and no later than `last`.
pub fn Timeline.recalibrates(self, first: Moment, last: Moment) -> Bool {
  claim result == any calibration in @calibrations { first < calibration.start <= last }

  calibrations.next_start(@calibrations, first) is some(start) and start <= last
}

// A run is some readings that are all shown in one column and by one calibration, each joined to
// the one before.
pub spec fn Timeline.is_run(self, readings: [Reading]) -> Bool {
  (every reading in readings { @shows(reading.time) })
    and (every reading in readings { @column_of(reading.time) == @column_of(readings[0].time) })
    and (every reading in readings { not @recalibrates(readings[0].time, reading.time) })
    and every i in 1..readings.size { @joins(readings[i - 1].time, readings[i].time) }
}

// Tells from a summary alone whether its readings are a run.
pub fn Timeline.fits(self, summary: Summary) -> Bool {
  (first, last) = (summary.first.time, summary.last.time)
  @window.has(first)
    and @window.has(last)
    and @column_of(first) == @column_of(last)
    and not @is_gap(summary.longest_step)
    and not @excludes_some(first, last)
    and not @recalibrates(first, last)
}

pub proof fn what_fits_is_a_run(timeline: Timeline, summary: Summary, readings: [Reading]) {
  require summary.describes(readings), timeline.fits(summary)
  claim timeline.is_run(readings)
}

// No spike hides in a run: its lowest and highest counts give its most extreme values.
pub proof fn extremes_bound_a_run(timeline: Timeline, run: Summary, readings: [Reading]) {
  require run.describes(readings), timeline.fits(run)
  claim every reading in readings {
    is_between(
      timeline.value_of(reading),
      timeline.value_of(run.lowest),
      timeline.value_of(run.highest),
    )
  } by {
    calibrations.values_keep_order(timeline.calibrations, run.lowest, reading, run.highest)
  }
}

// Whether the summarized readings are all outside the window, or all in one excluded period.
pub fn Timeline.hides(self, summary: Summary) -> Bool {
  claim every time: Moment {
    if result and summary.first.time <= time <= summary.last.time { not @shows(time) }
  }

  (first, last) = (summary.first.time, summary.last.time)
  not @window.overlaps(first, last)
    or (@next_excluded(last) is some(period) and period.from <= first)
}

// The columns, the excluded periods and the calibrations divide time into cells. A cell is all
// hidden or all shown, and only a gap or a fill value can end a run inside it. It stops just
// before `to`.
pub data Cell { from: Moment, to: Moment, is_shown: Bool }

pub spec fn Timeline.has_cell(self, cell: Cell) -> Bool {
  opaque

  every time: Moment {
    if cell.from <= time < cell.to {
      if cell.is_shown {
        @shows(time)
          and @shows(cell.from)
          and @column_of(time) == @column_of(cell.from)
          and not @recalibrates(cell.from, time)
      } else {
        not @shows(time)
      }
    }
  }
}

// Returns what's left of the cell that has this time.
pub fn Timeline.cell_at(self, time: Moment) -> Cell {
  claim @has_cell(result) and result.from == time and result.is_shown == @shows(time)

  // One that's shown isn't cut short.
  claim if result.is_shown {
    time < result.to
      and (not @shows(result.to)
        or @column_of(result.to) > @column_of(time)
        or @recalibrates(time, result.to))
  }

  if time < @window.from {
    return Cell { from: time, to: @window.from, is_shown: false }
  }

  if time >= @window.to {
    return Cell { from: time, to: time + forever, is_shown: false }
  }

  column_end = @end_of_column(@column_of(time))
  end = min(column_end, calibrations.next_start(@calibrations, time) else column_end)
  match @next_excluded(time) {
    some(period) if period.from <= time => Cell { from: time, to: period.to, is_shown: false }
    some(period) => Cell { from: time, to: min(end, period.from), is_shown: true }
    none => Cell { from: time, to: end, is_shown: true }
  }
}

// So the planner can place a summary by its cell alone.
pub proof fn what_a_cell_holds_fits(timeline: Timeline, cell: Cell, summary: Summary) {
  require timeline.has_cell(cell), cell.is_shown, not timeline.is_gap(summary.longest_step)
  require cell.from <= summary.first.time <= summary.last.time < cell.to
  claim timeline.fits(summary)
}

// The first time that's in a later column, or else the window's end.
fn Timeline.end_of_column(self, column: Int) -> Moment {
  require 0 <= column < @width
  claim @window.from < result <= @window.to
  claim every time: Moment {
    if @window.has(time) { (time < result) == (@column_of(time) <= column) }
  }

  // The window's length is split up so that neither product overflows.
  length = (@window.to - @window.from).micros()
  micros = length / @width * (column + 1) + (length % @width * (column + 1)).ceil_div(@width)
  prove (micros - 1) * @width < length * (column + 1) <= micros * @width
  @window.from + micros * 1us
}
