// Draws a chart, either a reading at a time or from the summaries of runs. The two ways are proved
// to give the same pixels.
part canvas_lemmas

import ./axes { Axis }
import ./bitmaps { Bitmap, Line, Pixel, is_between }
import ./series { Reading }
import ./summaries { Summary }
import ./timelines { Timeline }

pub data View { timeline: Timeline, axis: Axis }

pub fn View.row_of(self, reading: Reading) -> Int { @axis.row_of(@timeline.value_of(reading)) }

pub fn View.pixel_of(self, reading: Reading) -> Pixel {
  require @timeline.window.has(reading.time)

  Pixel { column: @timeline.column_of(reading.time), row: @row_of(reading) }
}

spec fn View.line_has(self, from: Reading, to: Reading, pixel: Pixel) -> Bool {
  opaque

  @timeline.window.has(from.time)
    and @timeline.window.has(to.time)
    and Line { from: @pixel_of(from), to: @pixel_of(to) }.has(pixel)
}

// Where the line to a reading begins. One that isn't joined to the last, or that follows a fill
// value, is drawn as a dot.
spec fn View.line_start(self, previous: Reading?, reading: Reading) -> Reading {
  if previous is some(earlier)
      and not @timeline.is_fill(earlier)
      and @timeline.joins(earlier.time, reading.time) {
    earlier
  } else {
    reading
  }
}

// Whether drawing every one of the readings inks this pixel. A fill value inks none.
spec fn View.inks(self, readings: [Reading], pixel: Pixel) -> Bool {
  last = readings.last() else return false
  earlier = readings[..readings.size - 1]
  @inks(earlier, pixel)
    or (not @timeline.is_fill(last) and @line_has(@line_start(earlier.last(), last), last, pixel))
}

// `pen` is the reading that came last, even if it's a fill value, and its pixel.
pub type Canvas {
  pub readonly view: View,
  pub readonly bitmap: Bitmap,
  pen: (Reading, Pixel)? = none,
}
  claim if @pen is some((reading, pixel)) {
    @view.timeline.window.has(reading.time) and pixel == @view.pixel_of(reading)
  }

// The canvas has just the pixels that drawing every one of these readings gives.
pub spec fn Canvas.depicts(self, readings: [Reading]) -> Bool {
  @pen?.0 == readings.last()
    and every pixel: Pixel { @bitmap.has(pixel) == @view.inks(readings, pixel) }
}

pub fn Canvas.new(take view: View) -> Canvas {
  claim result.view == old view and result.depicts([])

  Canvas { bitmap: Bitmap.blank(view.timeline.width, view.axis.height), view }
}

fn Canvas.draw_line(edit self, to: Reading) {
  spec from = (old @view).line_start((old @pen)?.0, to)
  claim @pen?.0 == to and @view == old @view and @view.line_has(from, to, @view.pixel_of(to))
  claim every pixel: Pixel {
    @bitmap.has(pixel) == ((old @bitmap).has(pixel) or @view.line_has(from, to, pixel))
  }

  end = @view.pixel_of(to)
  start = if @pen is some((last, pixel))
      and not @view.timeline.is_fill(last)
      and @view.timeline.joins(last.time, to.time) {
    pixel
  } else {
    end
  }

  prove start == @view.pixel_of(from) and Line { from: start, to: end }.has(end)
  @bitmap.draw(Line { from: start, to: end })
  @pen = (to, end)
}

fn Canvas.pass_over(edit self, fill: Reading) { @pen = (fill, @view.pixel_of(fill)) }

pub fn Canvas.draw_reading(edit self, reading: Reading) {
  claim @view == old @view
  claim every earlier: List<Reading> {
    if (old self).depicts(earlier) { @depicts(earlier + [reading]) }
  }

  if @view.timeline.is_fill(reading) { @pass_over(reading) } else { @draw_line(reading) }
}

pub fn Canvas.draw_run(edit self, run: Summary) {
  require @view.timeline.fits(run)
  claim @view == old @view

  // It leaves the canvas as if every reading in the run had been drawn.
  claim every earlier: List<Reading> {
    every readings: List<Reading> {
      if (old self).depicts(earlier)
          and run.describes(readings)
          and @view.timeline.is_unmixed(readings) {
        @depicts(earlier + readings)
      }
    }
  } by {
    prove every pixel: Pixel { @bitmap.has(pixel) == @view.inks(earlier + readings, pixel) } by {
      if @view.timeline.is_fill(run.first) {
        fill_inks_nothing(@view, earlier, readings, pixel)
      } else {
        span_inks_the_same(@view, earlier, run, readings, pixel)
      }
    }
  }

  if @view.timeline.is_fill(run.first) { @pass_over(run.last) } else { @ink_run(run) }
}

fn Canvas.ink_run(edit self, run: Summary) {
  proved require @view.timeline.fits(run)

  @draw_line(run.first)
  if run.first.time == run.last.time { return }

  // One upright line covers all the lines inside the run.
  column = @view.timeline.column_of(run.first.time)
  @bitmap.draw(Line {
    from: Pixel { column, row: @view.row_of(run.lowest) },
    to: Pixel { column, row: @view.row_of(run.highest) },
  })

  @pen = (run.last, Pixel { column, row: @view.row_of(run.last) })
}
