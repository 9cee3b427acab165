// Answers a request for a chart with its reduced points and its bitmap.
part chart_verifying

import ./axes { Axis, Edges, Extent }
import ./bitmaps { Bitmap }
import ./canvases { Canvas, View }
import ./drawings { Drawing, Point }
import ./fittings
import ./planner
import ./requests { Request }
import ./runs { Work }
import ./stores { Store }
import ./summaries { Summary }
import ./timelines { Timeline }

pub data Chart { view: View, bitmap: Bitmap, work: Work }

// Passes each reduced point to `emit`, in order of time.
pub fn draw<E>(
  store: Store,
  request: Request,
  max_kept_runs: Size = 1 << 15,
  emit: fn(Point) fails E,
) -> Chart {
  window = requests.window_for(store.pyramid.time_span(), request)
  timeline = requests.timeline_for(window, request, requests.log_for(store, request))

  // An axis has to be fitted before anything is drawn. One plan serves for both, if it can be kept.
  if request.limits is none and Plan.of(store, timeline, max_kept_runs) is some(plan) {
    var drawing = new_drawing(request, timeline, :fitted(fittings.of_runs(plan.runs, timeline)))
    for run in plan.runs { drawing.add(run, emit) }
    return Chart.of(drawing, plan.work)
  }

  edges = match request.limits {
    some(limits) => Edges.given(limits)
    none => Edges.fitted(fittings.of_store(store, timeline))
  }

  var drawing = new_drawing(request, timeline, edges)
  planned = planner.each_run(store.pyramid, store.file, timeline, run => drawing.add(run, emit))
  Chart.of(drawing, planned.work)
}

fn new_drawing(request: Request, timeline: Timeline, edges: Edges) -> Drawing {
  Drawing.new(View {
    timeline,
    axis: Axis { factor: request.factor, edges, height: request.height },
  })
}

fn Chart.of(take drawing: Drawing, work: Work) -> Chart {
  Chart { view: drawing.canvas.view, bitmap: drawing.canvas.bitmap, work }
}

data Plan { runs: List<Summary>, work: Work }
data TooManyRuns {}

// Returns none if there are too many runs to keep.
fn Plan.of(store: Store, timeline: Timeline, max_runs: Size) -> Plan? {
  var runs = List<Summary>()
  runs.reserve(2 * timeline.width)
  planned = planner.each_run(store.pyramid, store.file, timeline, run => {
    if runs.size == max_runs { fail TooManyRuns {} }
    runs.push(run)
  }) catch TooManyRuns(_) {
    return none
  }

  Plan { runs, work: planned.work }
}
