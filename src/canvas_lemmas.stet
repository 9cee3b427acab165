// Why four readings are enough. Every line inside a run is upright, so the run inks one unbroken
// span of rows, from its lowest reading to its highest.
part of canvases

// Whether the pixel is on a line from one of the readings to the next.
spec fn View.path_has(self, path: [Reading], pixel: Pixel) -> Bool {
  if path.size < 2 { return false }
  @path_has(path[..path.size - 1], pixel)
    or @line_has(path[path.size - 2], path[path.size - 1], pixel)
}

spec fn View.is_in_column(self, path: [Reading], column: Int) -> Bool {
  every reading in path {
    @timeline.window.has(reading.time) and @timeline.column_of(reading.time) == column
  }
}

// Whether the readings reach this row from both sides.
spec fn View.spans(self, path: [Reading], row: Int) -> Bool {
  (any reading in path { @row_of(reading) <= row })
    and any reading in path { @row_of(reading) >= row }
}

// A path that stays in one column inks the rows that it spans, and nothing else.
proof fn path_fills_its_span(view: View, path: [Reading], column: Int, pixel: Pixel) {
  require path.size > 0, view.is_in_column(path, column)
  claim (pixel == view.pixel_of(path[0]) or view.path_has(path, pixel))
    == (pixel.column == column and view.spans(path, pixel.row))

  if path.size > 1 {
    path_fills_its_span(view, path[..path.size - 1], column, pixel)
  }
}

proof fn run_is_a_path(view: View, earlier: [Reading], readings: [Reading], pixel: Pixel) {
  require readings.size > 0, view.timeline.is_run(readings)
  require every reading in readings { not view.timeline.is_fill(reading) }
  claim view.inks(earlier + readings, pixel)
    == (view.inks(earlier + [readings[0]], pixel) or view.path_has(readings, pixel))

  if readings.size > 1 {
    run_is_a_path(view, earlier, readings[..readings.size - 1], pixel)
  }
}

proof fn fill_inks_nothing(view: View, earlier: [Reading], fills: [Reading], pixel: Pixel) {
  require every reading in fills { view.timeline.is_fill(reading) }
  claim view.inks(earlier + fills, pixel) == view.inks(earlier, pixel)

  if fills.size > 0 {
    fill_inks_nothing(view, earlier, fills[..fills.size - 1], pixel)
  }
}

// Only the lowest and the highest readings decide which rows are spanned.
proof fn extremes_set_the_span(view: View, run: Summary, path: [Reading], row: Int) {
  require run.describes(path), view.timeline.fits(run)

  spec low = view.row_of(run.lowest)
  spec high = view.row_of(run.highest)
  claim view.spans(path, row) == is_between(row, low, high)

  timelines.extremes_bound_a_run(view.timeline, run, path)
  prove every reading in path { is_between(view.row_of(reading), low, high) } by {
    axes.rows_keep_order(
      view.axis,
      view.timeline.value_of(run.lowest),
      view.timeline.value_of(reading),
      view.timeline.value_of(run.highest),
    )
  }
}

proof fn span_inks_the_same(
  view: View,
  earlier: [Reading],
  run: Summary,
  readings: [Reading],
  pixel: Pixel,
) {
  require run.describes(readings), view.timeline.fits(run)
  require every reading in readings { not view.timeline.is_fill(reading) }
  require view.inks(earlier + [run.first], view.pixel_of(run.first))

  spec column = view.timeline.column_of(run.first.time)
  spec low = view.row_of(run.lowest)
  spec high = view.row_of(run.highest)
  claim view.inks(earlier + readings, pixel)
    == (view.inks(earlier + [run.first], pixel)
      or (pixel.column == column and is_between(pixel.row, low, high)))

  timelines.what_fits_is_a_run(view.timeline, run, readings)
  run_is_a_path(view, earlier, readings, pixel)
  path_fills_its_span(view, readings, column, pixel)
  extremes_set_the_span(view, run, readings, pixel.row)
}
