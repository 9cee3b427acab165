import system { FakeDisk }
import ./calibrations { Calibration }
import ./model { Batch, Model, Query, Second }
import ./samples { add_to, each_second, new_file, reading_at, refresh, second, seconds }
import ./station_logs

with Fs, Disk, FileInfo, FileControl = FakeDisk.new()

type Fixture { pyramid: Pyramid, file: BlockFile }

fn Fixture.new(readings: [Reading]) -> Fixture {
  var fixture = Fixture {
    pyramid: Pyramid.new(pyramids.Shape { block_size: 2, fanout: 2, max_late: 100 }),
    file: new_file(),
  }

  fixture.add(readings)
  fixture
}

fn Fixture.add(edit self, readings: [Reading]) { add_to(edit @pyramid, edit @file, readings) }

fn Fixture.plan(self, timeline: Timeline) -> (List<Summary>, Work) {
  var runs = List<Summary>()
  work = each_run(@pyramid, @file, timeline, run => runs.push(run)).work
  (runs, work)
}

fn calm() -> List<Reading> { each_second([i32(0); 16]) }
fn one_column() -> Timeline { Timeline { window: seconds(0, 16), width: 1 } }

test "a block that fits one column isn't read" {
  expect Fixture(calm()).plan(one_column()).1 == Work { summaries_used: 1, readings_summarized: 16 }
}

test "a plan descends only where a block straddles columns" {
  (runs, work) = Fixture(calm()).plan(Timeline { window: seconds(0, 22), width: 2 })
  expect runs.size == 2
  expect work
    == Work { summaries_used: 3, readings_summarized: 14, blocks_read: 4, readings_used: 2 }
}

test "a plan descends at a gap" {
  readings = calm()[..4] + calm()[12..]
  (runs, work) = Fixture(readings).plan(Timeline { ..one_column(), max_gap: 1s })
  expect runs.size == 2
  expect work == Work { summaries_used: 2, readings_summarized: 8, blocks_read: 1 }
}

test "a plan descends at an excluded period, and skips the blocks inside it" {
  (runs, work) = Fixture(calm()).plan(Timeline { ..one_column(), excluded: [seconds(4, 8)] })
  expect runs.size == 2
  expect work == Work { summaries_used: 2, readings_summarized: 12, blocks_read: 2 }
}

test "a plan descends where a calibration starts, and uses the summaries on both sides" {
  schedule: List<Calibration> = [Calibration { start: second(4), factor: -1, zero: 0 }]
  (runs, work) = Fixture(calm()).plan(Timeline { ..one_column(), calibrations: schedule })
  expect runs.size == 2
  expect work == Work { summaries_used: 3, readings_summarized: 16, blocks_read: 2 }
}

test "a dropout is a run of its own, and only the blocks at its ends are opened" {
  fill: i32 = each(i32.min_value(), -12_345, i32.max_value())
  readings = each_second(List.filled_by(16, n => if 3 <= n < 12 { fill } else { i32(n) }))
  (runs, work) = Fixture(readings).plan(Timeline { ..one_column(), fill })
  expect runs == [(0, 3), (3, 12), (12, 16)].map(((a, b)) => summaries.summarize(readings[a..b]))
  expect work
    == Work { summaries_used: 2, readings_summarized: 6, blocks_read: 5, readings_used: 1 }
}

test "a fill value is found between the extremes, and a block that might have had one isn't split" {
  readings = each_second([-9, 5, 0, 9, -9, 9, -9, 9])
  (runs, _) = Fixture(readings).plan(Timeline { ..one_column(), fill: 5 })
  expect runs == [(0, 1), (1, 2), (2, 8)].map(((a, b)) => summaries.summarize(readings[a..b]))
}

test "a late spike shows, and the summaries beside it are still used" {
  var fixture = Fixture(calm())
  fixture.add([reading_at(5, 900)])
  (runs, work) = fixture.plan(one_column())
  expect runs.map(run => run.highest) == [reading_at(5, 900)]
  expect work.stale_blocks == 4 and work.readings_summarized == 14
}

test "after a refresh, a late spike comes from the summaries" {
  var fixture = Fixture(calm())
  fixture.add([reading_at(5, 900)])
  refresh(edit fixture.pyramid, edit fixture.file)
  (runs, work) = fixture.plan(one_column())
  expect runs.map(run => run.highest) == [reading_at(5, 900)]
  expect work == Work { summaries_used: 1, readings_summarized: 16 }
}

test "a correction takes away a spike that the summaries still have" {
  var fixture = Fixture(each_second([0, 900, 1, 0]))
  fixture.add([reading_at(1, 0)])
  expect fixture.plan(one_column()).0.map(run => run.highest) == [reading_at(2, 1)]
}

// The plain planner, which asks the timeline about every block and every reading.
fn Fixture.plain_work(self, timeline: Timeline) -> Work {
  var work = Work {}, unread = @pyramid.roots()
  loose = @pyramid.late.all() + @pyramid.recent
  var opened = List<Reading>()
  while unread.pop() is some(block) {
    (first, last) = (block.summary.first.time, block.summary.last.time)
    is_stale = loose.any(late => first <= late.time <= last)
    is_hidden = last < timeline.window.from
      or first >= timeline.window.to
      or timeline.excluded.any(period => period.has(first) and period.has(last))
    if is_hidden { continue }

    (lowest, highest) = (block.summary.lowest.value, block.summary.highest.value)
    is_all_fill = timeline.fill == lowest and timeline.fill == highest
    lacks_fill = not (timeline.fill is some(fill) and lowest <= fill <= highest)
    if timeline.fits(block.summary) and not is_stale and is_all_fill { continue }
    if timeline.fits(block.summary) and not is_stale and lacks_fill {
      work.summaries_used += 1
      work.readings_summarized += block.reading_count
      continue
    }

    work.blocks_read += 1
    if is_stale { work.stale_blocks += 1 }
    match @file.read(block) {
      :children(children) => unread.append(children)
      :readings(readings) => opened.extend(readings)
    }
  }

  used = series.in_order(opened + loose)
  Work {
    ..work,
    readings_used: used.count(it => timeline.shows(it.time) and timeline.fill != it.value),
  }
}

test "the runs are the model's, and the work is the plain planner's" (
  batches: List<Batch>,
  queries: List<Query>,
  starts: List<Second>,
) {
  var expected = Model {}, fixture = Fixture([]), log = station_logs.StationLog {}
  for start in starts { log = log.amended(expected.log(:calibrate(start, 1, 0))) }
  for batch in batches { fixture.add(expected.add(batch)) }
  for query in queries {
    timeline = Timeline {
      window: seconds(query.from, query.from + query.length),
      width: query.width,
      max_gap: query.max_gap.map(limit => limit * 1s),
      excluded: timelines.in_order(
        query.excluded.map(((from, length)) => seconds(from, from + length))
      ),
      calibrations: log.calibrations,
      fill: query.fill.map(fill => i32(fill)),
    }

    (runs, work) = fixture.plan(timeline)
    expect runs.filter(run => timeline.fill != run.first.value)
      == expected.runs(query).map(run => summaries.summarize(run))
    expect work == fixture.plain_work(timeline)
  }
}

test "the runs and the work are right when only some pages of late readings are unpacked" {
  var expected = Model {}
  var fixture = Fixture {
    pyramid: Pyramid.new(pyramids.Shape { block_size: 4, fanout: 3, max_late: 1000 }),
    file: new_file(),
  }

  fixture.add(expected.add(:steady(List.filled(1200, 0))))
  late = List.filled_by(600, n => reading_at(if n < 300 { n } else { n + 500 }, i32(n % 9)))
  for reading in late { expected.values[reading.time.seconds()] = reading.value }
  fixture.add(late)

  (from, to) = each((0, 1200), (140, 160), (298, 320), (400, 700), (790, 810), (1150, 1200))
  timeline = Timeline { window: seconds(from, to), width: 1 }
  (runs, work) = fixture.plan(timeline)
  expect runs == [summaries.summarize(expected.readings()[from..to])]
  expect work == fixture.plain_work(timeline)
}

test "the earliest and the latest years are planned like any others" {
  start = each(-62_167_219_200, 253_402_300_796)
  readings = List.filled_by(4, n => reading_at(start + n, 0))
  (runs, _) = Fixture(readings).plan(Timeline { window: seconds(start, start + 4), width: 2 })
  expect runs == [summaries.summarize(readings[..2]), summaries.summarize(readings[2..])]
}
