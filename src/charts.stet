// Answers a request for a chart with its reduced points and its bitmap.
import ./axes { Axis, Edges, Extent, Limits, Number, Scaled }
import ./bitmaps { Bitmap, Pixel, Side }
import ./canvases { Canvas, View }
import ./divisions { divide }
import ./planner
import ./runs { Work }
import ./series { Reading }
import ./station_logs { StationLog }
import ./stores { Store }
import ./summaries { Summary }
import ./timelines { Gap, Period, Timeline }

pub const default_width = 1000
pub const default_height = 300

const empty_log = StationLog {}

// A limit that's none is taken from the readings, or for `max_gap` from the store's log.
pub data Request {
  from: Moment? = none,
  to: Moment? = none,
  width: Side = default_width,
  height: Side = default_height,
  max_gap: Gap? = none,
  excluded: List<Period> = [],
  factor: Number = 1,
  limits: Limits? = none,
  is_raw: Bool = false,
  fill: i32? = none,
}

// Points with the same `stroke` are joined by lines. Strokes are numbered from 1.
pub data Point { stroke: Int, pixel: Pixel, time: Moment, value: Scaled }

pub data Chart { view: View, bitmap: Bitmap, work: Work }

// Passes each reduced point to `emit`, in order of time. One plan gives both the extent and the
// points, unless that would mean keeping more than `max_kept_runs`.
pub fn draw<E>(
  store: Store,
  request: Request,
  max_kept_runs: Size = 1 << 15,
  emit: fn(Point) fails E,
) -> Chart {
  Request { height, factor, .. } = request
  window = window_for(store.pyramid.time_span(), request)
  timeline = timeline_for(window, request, log_for(store, request))
  plan = if request.limits is none { Plan.of(store, timeline, max_kept_runs) } else { none }
  edges = match request.limits {
    some(limits) => Edges.given(limits)
    none => Edges.fitted(fitted_extent(store, timeline, plan))
  }

  var drawing = Drawing {
    canvas: Canvas.new(View { timeline, axis: Axis { factor, edges, height } }),
  }

  work = if plan is some(Plan { runs, work: planned }) {
    for run in runs { drawing.add(run, emit) }
    planned
  } else {
    planner.each_run(store.pyramid, store.file, timeline, run => drawing.add(run, emit)).work
  }

  Chart { view: drawing.canvas.view, bitmap: drawing.canvas.bitmap, work }
}

data Plan { runs: List<Summary>, work: Work }
data TooManyRuns {}

// Returns none if there are too many runs to keep.
fn Plan.of(store: Store, timeline: Timeline, max_runs: Size) -> Plan? {
  var runs = List<Summary>()
  runs.reserve(2 * timeline.width)
  planned = planner.each_run(store.pyramid, store.file, timeline, run => {
    if runs.size == max_runs { fail TooManyRuns {} }
    runs.push(run)
  }) catch TooManyRuns(_) {
    return none
  }

  Plan { runs, work: planned.work }
}

// `previous` is the time of the last point so far, unless a fill value has come since.
type Drawing {
  canvas: Canvas,
  stroke: Int = 0,
  previous: Moment? = none,
  runs: ProofOnly<List<Summary>> = proof_only([]),
}
  // Given the runs of some readings, as the planner's are, it has the pixels of every one of them.
  claim every readings: List<Reading> {
    if divide(@runs, readings) and @canvas.view.timeline.keeps_fill_apart(@runs, readings) {
      @canvas.depicts(readings)
    }
  }

fn Drawing.add<E>(edit self, run: Summary, emit: fn(Point) fails E) {
  claim @runs == old @runs + [run] and @canvas.view == old @canvas.view

  @canvas.draw_run(run)
  @runs = proof_only(@runs + [run])
  prove every readings: List<Reading> {
    if divide(@runs, readings) and @canvas.view.timeline.keeps_fill_apart(@runs, readings) {
      @canvas.depicts(readings)
    }
  } by {
    divisions.last_part_comes_off(@runs, readings)
  }

  view = @canvas.view
  if view.timeline.is_fill(run.first) {
    @previous = none
    return
  }

  is_joined = @previous is some(time) and view.timeline.joins(time, run.first.time)
  if not is_joined { @stroke += 1 }
  @previous = run.last.time
  column = view.timeline.column_of(run.first.time)
  for key in run.key_readings() {
    value = view.timeline.value_of(key)
    pixel = Pixel { column, row: view.axis.row_of(value) }
    emit(Point { stroke: @stroke, pixel, time: key.time, value: view.axis.scale(value) })
  }
}

// A chart reaches the store's log only through this.
fn log_for(store: Store, request: Request) -> read StationLog {
  claim result == if request.is_raw { StationLog {} } else { store.log }

  if request.is_raw { empty_log } else { store.log }
}

fn timeline_for(window: Period, request: Request, log: StationLog) -> Timeline {
  claim result.window == window and result.width == request.width
  claim result.max_gap == (request.max_gap else log.max_gap)
  claim result.calibrations == log.calibrations and result.fill == request.fill

  // It hides just what the request and the log do, though it keeps fewer periods.
  claim every time: Moment {
    result.shows(time)
      == (window.from <= time < window.to
        and (every period in request.excluded { time < period.from or time >= period.to })
        and every period in log.excluded { time < period.from or time >= period.to })
  }

  periods = request.excluded + log.excluded
  in_window = periods.filter(period => period.overlaps(window.from, window.to - 1us))
  excluded = timelines.in_order(in_window)
  Timeline {
    window,
    width: request.width,
    max_gap: request.max_gap else log.max_gap,
    excluded,
    calibrations: log.calibrations,
    fill: request.fill,
  }
}

// `time_span` has the times of the first and the last readings. If one end is given and no reading
// is on its side of it, the window is a microsecond long.
fn window_for(time_span: (Moment, Moment)?, request: Request) -> Period {
  (first, last) = time_span else (Moment.epoch(), Moment.epoch())
  match (request.from, request.to) {
    (some(from), some(to)) => Period { from, to }
    (some(from), none) => Period { from, to: max(from, last) + 1us }
    (none, some(to)) => Period { from: min(first, to - 1us), to }
    (none, none) => Period { from: first, to: last + 1us }
  }
}

// The lowest and the highest values that are drawn, or 0 if there are none.
fn fitted_extent(store: Store, timeline: Timeline, plan: Plan?) -> Extent {
  // It doesn't depend on columns or gaps, and a plan without those opens fewer blocks.
  one_column = Timeline { ..timeline, width: 1, max_gap: none }
  var fitting = Fitting { timeline: if plan is none { one_column } else { timeline } }
  if plan is some(Plan { runs, .. }) {
    for run in runs { fitting.add(run) }
  } else {
    _ = planner.each_run(store.pyramid, store.file, one_column, run => fitting.add(run))
  }

  fitting.extent else Extent.between(0, 0)
}

// Whether its ends are the lowest and the highest values of the readings that aren't fill values.
spec fn is_fitted(extent: Extent?, timeline: Timeline, readings: [Reading]) -> Bool {
  Extent { lowest, highest } = extent
    else return every reading in readings { timeline.is_fill(reading) }
  (every reading in readings {
    timeline.is_fill(reading) or lowest <= timeline.value_of(reading) <= highest
  })
    and (any reading in readings {
      not timeline.is_fill(reading) and timeline.value_of(reading) == lowest
    })
    and any reading in readings {
      not timeline.is_fill(reading) and timeline.value_of(reading) == highest
    }
}

// Finds an extent a run at a time, since there may be too many to keep.
type Fitting {
  timeline: read Timeline,
  extent: Extent? = none,
  runs: ProofOnly<List<Summary>> = proof_only([]),
}
  claim is_union(@extent, @timeline, @runs)

fn Fitting.add(edit self, run: Summary) {
  claim @runs == old @runs + [run] and @timeline == old @timeline

  // Given the runs of some readings, as the planner's are, it has their lowest and highest values.
  claim every readings: List<Reading> {
    if divide(@runs, readings)
        and @timeline.keeps_fill_apart(@runs, readings)
        and every part in @runs { @timeline.fits(part) } {
      is_fitted(@extent, @timeline, readings)
    }
  } by {
    runs_give_the_extent(@extent, @timeline, @runs, readings)
  }

  if not @timeline.is_fill(run.first) {
    own = extent_of_run(run, @timeline)
    @extent = @extent?.union(own) else own
  }

  @runs = proof_only(@runs + [run])
}

// A calibration with a negative factor gives the highest count the lowest value.
fn extent_of_run(run: Summary, timeline: Timeline) -> Extent {
  Extent.between(timeline.value_of(run.lowest), timeline.value_of(run.highest))
}

spec fn is_union(extent: Extent?, timeline: Timeline, runs: [Summary]) -> Bool {
  Extent { lowest, highest } = extent else return every run in runs { timeline.is_fill(run.first) }
  (every run in runs {
    timeline.is_fill(run.first)
      or (lowest <= extent_of_run(run, timeline).lowest
        and extent_of_run(run, timeline).highest <= highest)
  })
    and (any run in runs {
      not timeline.is_fill(run.first) and extent_of_run(run, timeline).lowest == lowest
    })
    and any run in runs {
      not timeline.is_fill(run.first) and extent_of_run(run, timeline).highest == highest
    }
}

proof fn runs_give_the_extent(
  extent: Extent?,
  timeline: Timeline,
  runs: [Summary],
  readings: [Reading],
) {
  require divide(runs, readings), is_union(extent, timeline, runs)
  require timeline.keeps_fill_apart(runs, readings), every run in runs { timeline.fits(run) }
  claim is_fitted(extent, timeline, readings)

  prove every run in runs { readings.has(run.lowest) and readings.has(run.highest) }
  prove every run in runs {
    every reading in readings {
      if run.spans(reading.time) {
        extent_of_run(run, timeline).lowest
          <= timeline.value_of(reading)
          <= extent_of_run(run, timeline).highest
      }
    }
  } by {
    timelines.extremes_bound_a_run(timeline, run, divisions.within(run, readings))
  }
}

// Draws the chart again from every reading, with no summary, and returns whether it's the same. It
// draws on the chart's axes, and then checks that those are the ones that the readings call for.
pub fn Chart.matches_every_reading(self, store: Store, request: Request) -> Bool {
  Request { width, height, factor, .. } = request
  log = log_for(store, request)
  (window, edges) = (@view.timeline.window, @view.axis.edges)
  timeline = Timeline {
    window,
    width,
    max_gap: request.max_gap else log.max_gap,
    excluded: timelines.in_order(request.excluded + log.excluded),
    calibrations: log.calibrations,
    fill: request.fill,
  }

  var canvas = Canvas.new(View { timeline, axis: Axis { factor, edges, height } })
  var time_span: (Moment, Moment)? = none, shown: Extent? = none
  store.pyramid.each_reading(store.file, reading => {
    time_span = (time_span?.0 else reading.time, reading.time)
    if timeline.shows(reading.time) {
      canvas.draw_reading(reading)
      if request.fill == reading.value { return }

      value = timeline.value_of(reading)
      shown = Extent {
        lowest: min(value, shown?.lowest else value),
        highest: max(value, shown?.highest else value),
      }
    }
  })

  canvas.bitmap == @bitmap
    and window == window_for(time_span, request)
    and edges == match request.limits {
      some(limits) => Edges.given(limits)
      none => Edges.fitted(shown else Extent.between(0, 0))
    }
}
