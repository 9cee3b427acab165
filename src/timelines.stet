// The time side of a request: which readings are shown, in which column, and which are joined.
import ./bitmaps { Side }
import ./series { Reading }
import ./summaries { Summary }

// It includes `from`, and stops just before `to`.
pub data Period { from: Moment, to: Moment } where from < to

pub fn Period.has(self, time: Moment) -> Bool { @from <= time < @to }

// Whether it has any time from `first` to `last`, both included.
fn Period.overlaps(self, first: Moment, last: Moment) -> Bool { @from <= last and first < @to }

pub data Timeline {
  window: Period,
  width: Side,
  max_gap: Duration? = none,
  excluded: List<Period> = [],
}

pub fn Timeline.column_of(self, time: Moment) -> Int {
  require @window.has(time)

  // The columns share the window equally.
  spec length = (@window.to - @window.from).micros()
  claim result * length <= (time - @window.from).micros() * @width < (result + 1) * length
  claim 0 <= result < @width

  Int(i128((time - @window.from).micros()) * @width / (@window.to - @window.from).micros())
}

pub fn Timeline.shows(self, time: Moment) -> Bool {
  claim result
    == (@window.from <= time < @window.to
      and every period in @excluded { time < period.from or time >= period.to })

  @window.has(time) and not @excluded.any(period => period.has(time))
}

fn Timeline.is_gap(self, step: Duration) -> Bool { @max_gap is some(limit) and step > limit }

fn Timeline.excludes_some(self, first: Moment, last: Moment) -> Bool {
  @excluded.any(period => period.overlaps(first, last))
}

// Whether a line is drawn from one shown reading to the next.
pub fn Timeline.joins(self, earlier: Moment, later: Moment) -> Bool {
  // No line crosses a gap, or any moment of an excluded period.
  claim if result and @max_gap is some(limit) { later - earlier <= limit }
  claim every time: Moment {
    if result and earlier <= time <= later {
      every period in @excluded { time < period.from or time >= period.to }
    }
  }

  // Nothing else breaks the line.
  claim result
    or (@max_gap is some(limit) and later - earlier > limit)
    or any period in @excluded { period.from <= later and earlier < period.to }

  not @is_gap(later - earlier) and not @excludes_some(earlier, later)
}

// A run is some readings that are all shown in one column, each joined to the one before.
pub spec fn Timeline.is_run(self, readings: [Reading]) -> Bool {
  (every reading in readings { @shows(reading.time) })
    and (every reading in readings { @column_of(reading.time) == @column_of(readings[0].time) })
    and every i in 1..readings.size { @joins(readings[i - 1].time, readings[i].time) }
}

// Tells from a summary alone whether its readings are a run.
pub fn Timeline.fits(self, summary: Summary) -> Bool {
  (first, last) = (summary.first.time, summary.last.time)
  @window.has(first)
    and @window.has(last)
    and @column_of(first) == @column_of(last)
    and not @is_gap(summary.longest_step)
    and not @excludes_some(first, last)
}

pub proof fn what_fits_is_a_run(timeline: Timeline, summary: Summary, readings: [Reading]) {
  require summary.describes(readings), timeline.fits(summary)
  claim timeline.is_run(readings)
}

// Whether the summarized readings are all outside the window, or all in one excluded period.
pub fn Timeline.hides(self, summary: Summary) -> Bool {
  claim every time: Moment {
    if result and summary.first.time <= time <= summary.last.time { not @shows(time) }
  }

  (first, last) = (summary.first.time, summary.last.time)
  not @window.overlaps(first, last)
    or @excluded.any(period => period.has(first) and period.has(last))
}
