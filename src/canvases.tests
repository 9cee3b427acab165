import ./samples { each_second, reading_at, seconds }

// Ten seconds to a column, and a row for each value from 0 to 4.
fn small_canvas() -> Canvas {
  edges = axes.Edges.given(axes.Limits { bottom: 0, top: 4 })
  timeline = Timeline { window: seconds(0, 50), width: 5, max_gap: 15s }
  Canvas.new(View { timeline, axis: Axis { factor: 1, edges, height: 5 } })
}

test "a run inks its whole span, and the line goes on from its last reading until a gap" {
  var canvas = small_canvas()
  canvas.draw_run(summaries.summarize(each_second([2, 3, 4, 2, 1, 3, 2])))
  canvas.draw_reading(reading_at(20, 0))
  canvas.draw_reading(reading_at(40, 4))
  expect canvas.bitmap.to_pbm() == "P1\n5 5\n10001\n10000\n10000\n11000\n00100\n"
}
