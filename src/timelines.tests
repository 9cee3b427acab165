import ./samples { reading_at, second, seconds }

// Ten seconds to a column.
fn sample_timeline() -> Timeline {
  Timeline { window: seconds(0, 100), width: 10, max_gap: 5s, excluded: [seconds(42, 45)] }
}

fn summary_at(times: [Int]) -> Summary { summaries.summarize(times.map(n => reading_at(n, 0))) }

test "a column has its first moment, and not the next one's" {
  timeline = sample_timeline()
  expect timeline.column_of(second(0)) == 0
  expect timeline.column_of(second(10) - 1us) == 0
  expect timeline.column_of(second(10)) == 1
  expect timeline.column_of(second(100) - 1us) == 9
}

test "ten thousand years fit the widest chart" {
  window = seconds(-62_167_219_200, 253_402_300_800)
  expect Timeline { window, width: 16_384 }.column_of(window.to - 1us) == 16_383
}

test "a step of exactly the limit isn't a gap" {
  expect sample_timeline().joins(second(0), second(5))
  expect not sample_timeline().joins(second(0), second(5) + 1us)
}

test "an excluded period breaks the line even if it holds no reading" {
  expect not sample_timeline().joins(second(41), second(45))
  expect sample_timeline().joins(second(45), second(46))
}

test "a summary fits unless it straddles a column, a gap, an excluded period or the window's edge" {
  timeline = sample_timeline()
  expect timeline.fits(summary_at([10, 15, 19]))
  expect not timeline.fits(summary_at([15, 20]))
  expect not timeline.fits(summary_at([10, 16]))
  expect not timeline.fits(summary_at([41, 45]))
  expect not timeline.fits(summary_at([-1, 1]))
}

test "a summary is hidden outside the window, or inside an excluded period" {
  timeline = sample_timeline()
  expect timeline.hides(summary_at([-5, -1])) and timeline.hides(summary_at([100, 101]))
  expect timeline.hides(summary_at([42, 44]))
  expect not timeline.hides(summary_at([42, 45])) and not timeline.hides(summary_at([-1, 0]))
}

test "periods are sorted, and one that's inside another is dropped" {
  given: List<Period> = [seconds(5, 9), seconds(1, 2), seconds(6, 9), seconds(1, 6), seconds(1, 3)]
  expect in_order(given) == [seconds(1, 6), seconds(5, 9)]
}

test "a cell ends with its column, or where showing starts or stops" {
  end_from = [-5, 0, 39, 40, 43, 45, 99].map(n => sample_timeline().cell_at(second(n)).to.seconds())
  expect end_from == [0, 10, 40, 42, 45, 50, 100]
}

test "a column ends just where the next one starts" (window: Period, width: Side, time: Moment) {
  timeline = Timeline { window, width }
  start = min(max(time, window.from), window.to - 1us)
  end = timeline.cell_at(start).to
  expect timeline.column_of(end - 1us) == timeline.column_of(start)
  expect end == window.to or timeline.column_of(end) > timeline.column_of(start)
}
