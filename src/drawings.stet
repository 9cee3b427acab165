// Turns a chart's runs into its pixels and its points.
import ./axes { Scaled }
import ./bitmaps { Pixel }
import ./canvases { Canvas, View }
import ./divisions { divide }
import ./series { Reading }
import ./summaries { Summary }

// Points with the same `stroke` are joined by lines. Strokes are numbered from 1.
pub data Point { stroke: Int, pixel: Pixel, time: Moment, value: Scaled }

// `previous` is the time of the last point so far, unless a fill value has come since.
pub type Drawing {
  pub readonly canvas: Canvas,
  stroke: Int = 0,
  previous: Moment? = none,
  runs: ProofOnly<List<Summary>> = proof_only([]),
}
  // Given the runs of some readings, as the planner's are, it has the pixels of every one of them.
  claim every readings: List<Reading> {
    if divide(@runs, readings) and @canvas.view.timeline.keeps_fill_apart(@runs, readings) {
      @canvas.depicts(readings)
    }
  }

pub fn Drawing.new(take view: View) -> Drawing { Drawing { canvas: Canvas.new(view) } }

pub fn Drawing.add<E>(edit self, run: Summary, emit: fn(Point) fails E) {
  claim @runs == old @runs + [run] and @canvas.view == old @canvas.view

  // The planner's runs are proved to fit its timeline, but no proof can follow that through the
  // closure that passes them here. So this call tests that each fits the canvas's.
  // allow(slow-guard): its only loops are binary searches of the periods and the calibrations
  @canvas.draw_run(run)
  @runs = proof_only(@runs + [run])
  prove every readings: List<Reading> {
    if divide(@runs, readings) and @canvas.view.timeline.keeps_fill_apart(@runs, readings) {
      @canvas.depicts(readings)
    }
  } by {
    divisions.last_part_comes_off(@runs, readings)
  }

  view = @canvas.view
  if view.timeline.is_fill(run.first) {
    @previous = none
    return
  }

  is_joined = @previous is some(time) and view.timeline.joins(time, run.first.time)
  if not is_joined { @stroke += 1 }
  @previous = run.last.time
  column = view.timeline.column_of(run.first.time)
  for key in run.key_readings() {
    value = view.timeline.value_of(key)
    pixel = Pixel { column, row: view.axis.row_of(value) }
    emit(Point { stroke: @stroke, pixel, time: key.time, value: view.axis.scale(value) })
  }
}
