// Answers a request for a chart with its reduced points and its bitmap.
import ./axes { Axis, Extent, Number, Scaled }
import ./bitmaps { Bitmap, Pixel, Side }
import ./canvases { Canvas, View }
import ./planner { Work }
import ./stores { Store }
import ./summaries { Summary }
import ./timelines { Period, Timeline }

// A limit that's none is taken from the readings.
pub data Request {
  from: Moment?,
  to: Moment?,
  width: Side,
  height: Side,
  max_gap: Duration?,
  excluded: List<Period>,
  factor: Number,
  extent: Extent?,
}

// Points with the same `stroke` are joined by lines. Strokes are numbered from 1.
pub data Point { stroke: Int, pixel: Pixel, time: Moment, value: Scaled }

pub data Chart { view: View, bitmap: Bitmap, work: Work }

// Passes each reduced point to `emit`, in order of time.
pub fn draw<E>(store: Store, request: Request, emit: fn(Point) fails E) -> Chart {
  view = view_for(store, request)
  var canvas = Canvas.new(view), stroke = 0, previous: Moment? = none
  work = planner.each_run(store.pyramid, store.file, view.timeline, run => {
    canvas.draw_run(run)

    is_joined = previous is some(time) and view.timeline.joins(time, run.first.time)
    if not is_joined { stroke += 1 }
    previous = run.last.time
    for key in run.key_readings() {
      value = axes.scaled(key.value, request.factor)
      emit(Point { stroke, pixel: view.pixel_of(key), time: key.time, value })
    }
  })

  Chart { view, bitmap: canvas.bitmap, work }
}

fn view_for(store: Store, request: Request) -> View {
  Request { width, height, max_gap, factor, .. } = request
  excluded = timelines.in_order(request.excluded)
  timeline = Timeline { window: window_for(store, request), width, max_gap, excluded }
  extent = request.extent else fitted_extent(store, timeline, factor)
  View { timeline, axis: Axis { factor, extent, height } }
}

// If one end is given and no reading is on its side of it, the window is a microsecond long.
fn window_for(store: Store, request: Request) -> Period {
  (first, last) = store.pyramid.time_span() else (Moment.epoch(), Moment.epoch())
  match (request.from, request.to) {
    (some(from), some(to)) => Period { from, to }
    (some(from), none) => Period { from, to: max(from, last) + 1us }
    (none, some(to)) => Period { from: min(first, to - 1us), to }
    (none, none) => Period { from: first, to: last + 1us }
  }
}

// The lowest and the highest values that are shown, or 0 if there are none. They don't depend on
// columns or gaps, so a plan without those finds them from a few large summaries.
fn fitted_extent(store: Store, timeline: Timeline, factor: Number) -> Extent {
  var shown: Summary? = none
  one_column = Timeline { ..timeline, width: 1, max_gap: none }
  _ = planner.each_run(store.pyramid, store.file, one_column, run => {
    shown = shown?.followed_by(run) else run
  })

  summary = shown else return Extent { bottom: 0, top: 0 }
  Extent.of_summary(summary, factor)
}

// Draws the chart again from every reading, with no summary, and returns whether it's the same.
pub fn Chart.matches_every_reading(self, store: Store) -> Bool {
  var canvas = Canvas.new(@view)
  store.pyramid.each_reading(store.file, reading => {
    if @view.timeline.shows(reading.time) { canvas.draw_reading(reading) }
  })

  canvas.bitmap == @bitmap
}
