// `--verify`. It works out the timeline and the extent in its own way, on purpose, so that a slip
// in the code that it checks can't change it too.
part of charts

// Draws the chart again from every reading, with no summary, and returns whether it's the same. It
// draws on the chart's axes, and then checks that those are the ones that the readings call for.
pub fn Chart.matches_every_reading(self, store: Store, request: Request) -> Bool {
  Request { width, height, factor, .. } = request
  log = requests.log_for(store, request)
  (window, edges) = (@view.timeline.window, @view.axis.edges)
  timeline = Timeline {
    window,
    width,
    max_gap: request.max_gap else log.max_gap,
    excluded: timelines.in_order(request.excluded + log.excluded),
    calibrations: log.calibrations,
    fill: request.fill,
  }

  var canvas = Canvas.new(View { timeline, axis: Axis { factor, edges, height } })
  var time_span: (Moment, Moment)? = none, shown: Extent? = none
  store.pyramid.each_reading(store.file, reading => {
    time_span = (time_span?.0 else reading.time, reading.time)
    if timeline.shows(reading.time) {
      canvas.draw_reading(reading)
      if request.fill == reading.value { return }

      value = timeline.value_of(reading)
      shown = Extent {
        lowest: min(value, shown?.lowest else value),
        highest: max(value, shown?.highest else value),
      }
    }
  })

  canvas.bitmap == @bitmap
    and window == requests.window_for(time_span, request)
    and edges == match request.limits {
      some(limits) => Edges.given(limits)
      none => Edges.fitted(shown else Extent.between(0, 0))
    }
}
